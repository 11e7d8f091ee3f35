// The options that every command takes. limits.tests has --max-parts.
import server/scenarios { read_file, run_command }
import /src/main { example, pole, refusal, run_on, with_tool }

test "--seed takes the place of the file's seed" with scenarios {
  with_tool(() => {
    (as_written, reseeded) = (run_on(example, "grow g"), run_on(example, "grow g --seed 2"))
    expect run_on(example, "grow g --seed 1") == as_written
    expect reseeded.stdout.last_bytes(500) != as_written.stdout.last_bytes(500)
    expect run_on(example.replace("seed 1", "seed 2"), "grow g") == reseeded
  })
}

test "--svg draws each week or each plan, and changes nothing that's printed" with scenarios {
  with_tool(() => {
    (command, panels) = each(("grow", 4), ("compare", 2), ("compare --runs 3", 2))
    expect run_command("{command} pole --svg out.svg") == run_command("{command} pole")
    expect read_file("out.svg") is some(svg) and svg.count("% cover") == panels
  })
}

test "--svg never replaces the garden file, and says if it can't be saved" with scenarios {
  with_tool(() => {
    expect run_command("grow pole --svg ./pole")
      == refusal(2, "--svg would overwrite the garden file")
    expect read_file("pole") == pole
    expect run_command("grow pole --svg nowhere/out.svg")
      == refusal(3, "the picture wasn't saved: \"nowhere/out.svg\": no such file or folder")
  })
}

test "no table is printed if the picture can't be saved" with scenarios {
  with_tool(() => {
    text = """
      trellis 100 by 100 weeks 1
      start Stem(length = 40) Tip
      """

    expect run_on(text, "compare g --svg nowhere/out.svg")
      == refusal(3, "the picture wasn't saved: \"nowhere/out.svg\": no such file or folder")
  })
}
