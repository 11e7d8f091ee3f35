import ./plant { Part, Symbol }
import ./samples { spelled }

// Measures from the last tip. Each stem is 10 cm long.
fn site_in(letters: Str, length: F64) -> Site {
  site(Survey(spelled(letters)), letters.find_last('T') else panic("there's no tip"), length)
}

fn whole(at: Int) -> Site { Site { at, cut: :whole } }

test "a length that ends inside a stem leaves a stub" {
  expect site_in("SS[SS]LST", 4.0) == Site { at: 7, cut: :leaving(6.0) }
  expect site_in("SS[SS]LST", 12.5) == Site { at: 1, cut: :leaving(7.5) }
}

test "a length that ends within a millionth of a centimeter of a stem's foot takes it whole" {
  expect site_in("S[F]LST", each(9.9999991, 10.0, 10.0000009)) == whole(5)
  expect site_in("S[F]LST", 9.9999989) is Site { at: 5, cut: :leaving(_) }
  expect site_in("S[F]LST", 10.0000011) is Site { at: 0, cut: :leaving(_) }
}

test "stems of no length go only if the cut has to be below them" {
  (stem, knot) = (Part { kind: :stem, length: 10.0 }, Part { kind: :stem })
  parts = [stem, knot, knot, stem, knot, Part { kind: :tip }]
  vine = Survey(parts.map(part => Symbol.part(part)))
  expect site(vine, 5, each(0.0, 0.0000009)) == whole(5)
  expect site(vine, 5, 10.0) == whole(3)
  expect site(vine, 5, 11.0) == Site { at: 0, cut: :leaving(9.0) }
}

test "a shoot that's too short goes from its first part, and the cut goes no further" {
  (letters, first) = each(
    ("T", 0),
    ("LST", 0),
    ("SS[T]", 3),
    ("SS[FST]", 3),
    ("SS[[SS]LT]", 7),
    ("S[S][[ST]]", 6),
    ("[SS]ST", 4),
  )

  expect site_in(letters, each(10.0000011, 15.0, 1.0e300)) == whole(first)
}

test "a shoot of just that length keeps what's below its first stem" {
  expect site_in("S[FSST]", 20.0) == whole(3)
}
