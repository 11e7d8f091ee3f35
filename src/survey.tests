import ./samples { spelled, spelling }

fn is_near(point: Point, x: F64, y: F64) -> Bool { (point.x - x).hypot(point.y - y) < 1.0e-9 }

test "a side branch starts at its stem's end, and the main shoot carries on from there" {
  places = Survey(spelled("S[SS[F]]ST")).places
  expect is_near(places[2].foot, 0.0, 10.0) and places[2].order == 1
  expect is_near(places[5].end, 20.0, 10.0) and places[5].order == 2
  expect is_near(places[9].end, 0.0, 20.0) and places[9].order == 0
}

test "a plant that's too long to measure is refused" {
  stem = plant.Symbol.part(Part { kind: :stem, length: F64.max_value() })
  expect Survey([stem, stem]) fails TooLong {}
}

expect spelling(Survey(spelled("S[[][]][[]B]T")).symbols) == "S[B]T"
