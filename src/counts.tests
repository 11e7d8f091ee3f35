import random { Rng }
import ./gardening { final_vine, final_vines, weeks_of }
import ./plant { Plant }
import ./samples { pick, spelled }

fn counted(letters: Str) -> Counts {
  of(Survey(spelled(letters)), Trellis { width: 50.0, height: 20.0 })
}

test "tips and flowers are counted wherever they are" {
  expect counted("S[F][B][ST]SS[F]T") == Counts { tips: 2, flowers: 2, shoots_beyond: 1, cover: 12 }
  expect counted("") == Counts { tips: 0, flowers: 0, shoots_beyond: 0, cover: 0 }
}

test "a shoot counts once, however much of it is beyond the trellis" {
  expect counted("SST").shoots_beyond == 0
  expect counted("SSS[L][B][F]SST").shoots_beyond == 1
  expect counted("S[SSS]ST").shoots_beyond == 1
  expect counted("S[SSS]SS[T]ST").shoots_beyond == 3
}

test "a shoot that hangs back into the trellis still counts" {
  expect counted("SSS[[SS]]").shoots_beyond == 2
}

fn cover(vine: Survey) -> Int { of(vine, Trellis { width: 100.0, height: 100.0 }).cover }

test "plans that are mirror images have the same cover" {
  vines = final_vines("""
    trellis 100 by 100 weeks 1
    start [Stem(length = 100, angle = 4)] [Stem(length = 100, angle = -4)] Stem(length = 100)
    plan keep-left week 1: cut Stem where angle > 0
    plan keep-right week 1: cut Stem where angle < 0
    """)

  expect vines.map(cover) == [20, 15, 15]
}

// Round lengths and angles put many stems on the grid's lines, or a rounding error off them.
fn squared_off(take symbols: Plant, edit dice: Rng) -> Plant {
  for edit symbol in symbols {
    if edit symbol is :part(part) and part.kind is :stem and dice.chance(0.8) {
      part.length = pick([3.0, 5.0, 10.0, 10.0, 20.0, 10.000001], edit dice)
      part.angle = pick([0.0, 0.0, 90.0, 90.0, 180.0, 270.0, 30.0, -60.0], edit dice)
    }
  }

  symbols
}

fn mirrored(take symbols: Plant) -> Plant {
  for edit symbol in symbols {
    if edit symbol is :part(part) { part.angle = -part.angle }
  }

  symbols
}

test "any vine has the same counts as its mirror image" (seed: u64) {
  var dice = random.new(seed)
  vine = squared_off(samples.tangle(edit dice), edit dice)
  for (width, height) in [(100.0, 100.0), (20.0, 50.0), (30.0, 25.0), (33.3, 7.0)] {
    frame = Trellis { width, height }
    expect of(Survey(vine), frame) == of(Survey(mirrored(vine)), frame)
  }
}

fn cover_of(start: Str) -> Int {
  cover(final_vine("trellis 100 by 100 weeks 0 start {start}"))
}

fn stem(length: Int, angle: Int) -> Text { "Stem(length = {length}, angle = {angle})" }

test "a side is half of each cell that it bounds, once, and even if a stem runs along it partway" {
  expect cover_of(stem(each(1, 10), 0)) == 1
  expect cover_of("{stem(30, 0)} {stem(30, 180)} {stem(25, 0)}") == 3

  // The arm's ends touch other sides at a point.
  expect cover_of("{stem(20, 0)} {stem(20, each(90, 270))}") == 4
}

test "a cell is never more than whole" {
  loop_of_stems = [0, 90, 180, 270].map(angle => stem(10, angle)).join(" ")
  expect cover_of("{stem(10, 0)} {loop_of_stems}") == 4
  expect cover_of("[{stem(10, 0)}] [{stem(5, 45)}] [{stem(5, -45)}]") == 2
}

test "a stem along the trellis's own edge counts its cells whole" {
  (turn, back) = each((90, -90), (-90, 90))
  expect cover_of(stem(50, turn)) == 5
  expect cover_of("{stem(50, turn)} {stem(100, 0)} {stem(100, back)}") == 23
}

test "a half that's left over is rounded up" {
  expect cover_of("[{stem(10, 0)}] {stem(5, each(45, -45))}") == 2
}

test "cover grows by whole cells and by sides, week by week" {
  weeks = weeks_of("""
    trellis 100 by 100 weeks 4
    start {stem(30, 0)} Tip
    rule Tip when week = 1 -> [{stem(20, -90)}] self
    rule Tip when week = 2 -> [{stem(5, 45)}] [{stem(20, 180)}] self
    rule Tip when week = 3 -> [{stem(30, 180)} {stem(50, -90)}] self
    rule Tip when week = 4 -> {stem(70, 0)} self
    """)

  expect weeks.map(week => cover(week.vine)) == [3, 5, 6, 11, 17]
}
