import ./samples { spelled }
import ./survey { Survey }

const low = Trellis { width: 100.0, height: 20.0 }

fn sheet(title: Str, letters: Str) -> Text {
  draw(title, low, [Panel { title, vine: Survey(spelled(letters)) }])
}

test "a picture shows what its caption counts" {
  svg = sheet("a", "S[L][F][ST]S[B]ST")
  expect svg.contains("2 tips, 1 flower, 1 shoot beyond, 10% cover")
  expect ["tip", "flower", "bud", "leaf"].map(name => svg.count("class=\"{name}\"")) == [2, 1, 1, 1]
  expect svg.count("#3f6b2f") == 3 and svg.count("#c8402b") == 1
}

test "the stem above the trellis is red, and reaches the top of the drawing" {
  expect sheet("a", "SSST").contains(`d="M200.0 40.0 L200.0 0.0" stroke="#c8402b"`)
}

expect sheet("<&", "").contains("&lt;&amp;")
