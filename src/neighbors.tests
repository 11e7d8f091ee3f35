import ./samples { spelled }

test "neighbors skip side branches, however they nest" {
  vine = spelled("S[S[B]T][L]ST")
  expect all_above(vine)[0] == 11
  expect all_below(vine)[11] == 0
  expect all_above(vine)[2] == 6
  expect all_below(vine)[6] == 2
}

test "the foot of a side branch has the part that bears it below" {
  below = all_below(spelled("S[L][[B]F]T"))
  expect below[2] == 0 and below[6] == 0 and below[8] == 0
}

test "nothing is below the root, or above the end of a shoot" {
  vine = spelled("S[B]S[T]")
  expect all_below(vine)[0] is none
  expect all_above(vine)[2] is none
  expect all_above(vine)[4] is none
}
