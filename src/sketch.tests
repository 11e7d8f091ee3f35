import ./plant { Part }
import ./samples { spelled }

const low = Trellis { width: 120.0, height: 20.0 }

fn panel(title: Str, letters: Str) -> Panel { Panel { title, vine: Survey(spelled(letters)) } }

test "each part is drawn in its place, beyond the trellis too" {
  expect draw(low, [panel("a", "S[SSF]S[B]ST")]) == """
    a
                            ^
                            |
    :.......................o.......................:
    :                       |                       :
    :                       |-------*               :
    :                       |                       :
    :.......................|.......................:

    {legend}
    """
}

test "a stem's stroke leans as it does, on either side" {
  var symbols: plant.Plant = []
  for (angle, kind) in [(-45.0, Kind.bud), (45.0, :tip), (-135.0, :flower), (135.0, :leaf)] {
    stem = Part { kind: :stem, length: 14.0, angle }
    symbols.append([:open, :part(stem), :part(Part { kind }), :close])
  }

  // Each stem ends about 10 cm across and 10 cm up or down, which is four columns and two rows.
  expect draw(low, [Panel { title: "a", vine: Survey(symbols) }]).lines()[3..8] == [
    `:                   o       ^                   :`,
    `:                    \\   //                    :`,
    `:....................../\\......................:`,
    `                     //   \\`,
    `                    *       \`,
  ]
}

test "a bud doesn't hide a tip or a flower in the same place" {
  expect draw(low, [panel("a", "S[F][B]S[T]B")]).lines()[1..=3].map(line => line[24..25])
    == ["^", "|", "*"]
}

test "sketches stand two abreast, to one scale" {
  lines = draw(low, [panel("a", "ST"), panel("b", "SSST"), panel("c", "")]).lines()
  expect lines[0].words().list() == ["a", "b"] and lines[9] == "c"
  expect lines[1].find('^') == 53 + 24 and lines[5].find('^') == 24
}

test "any vine fits its sketch" (stems: List<(u32, i16)>, width: u16, height: u16) {
  unit = each(1.0e-300, 1.0, 1.0e290)
  vine = Survey(stems.map(((length, angle)) => {
    plant.Symbol.part(Part { kind: :stem, length: F64(length) * unit, angle: F64(angle) })
  }))

  frame = Trellis { width: F64(width) + 0.5, height: F64(height) + 0.5 }
  lines = draw(frame, [Panel { title: "a", vine }]).lines()
  expect lines.size <= 28 and lines.all(line => line.size <= 49)
}
