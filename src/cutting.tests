import ./samples { spelled, spelling }

// `marks` has an x below each part to take off, and a / below each stem to cut down to 4 cm.
fn cut(letters: Str, marks: Str) -> Plant {
  cuts: List<Cut?> = marks.pad_end(letters.size).bytes.map(mark => match mark {
    'x' => some(Cut.whole)
    '/' => some(Cut.leaving(4.0))
    else => none
  })

  prune(Survey(spelled(letters)), cuts).left.symbols
}

test "a cut on the main stem takes the branches above it, and leaves those below" {
  expect spelling(cut("S[B]S[SF]ST", "    x")) == "S[B]"
}

test "a cut on a side branch leaves the main stem and the other branches" {
  expect spelling(cut("S[S[B]ST][L]ST", "      x")) == "S[S[B]][L]ST"
  expect spelling(cut("S[S[B]ST][L]ST", "  x")) == "S[L]ST"
}

test "a cut through a stem leaves a stub, with nothing on it" {
  stub = cut("S[B]ST", "/")
  expect stub == [:part(Part { kind: :stem, length: 4.0 })]
}

test "a cut beyond another makes no difference" {
  expect cut("SS[ST]ST", " x /  /") == cut("SS[ST]ST", " x")
}

expect cut("S[B]T", "x").is_empty()
expect cut("S[B]T", "") == spelled("S[B]T")
