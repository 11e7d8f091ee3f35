part of shortening

// Going down from one part of a shoot to the next passes over no other part of it.
proof fn none_is_skipped(vine: Survey, lower: Int, upper: Int, from: Int, length: F64) {
  require lower < upper, left_at(vine, upper, from, length) is not none
  decreases from - lower
  claim if left_at(vine, lower, from, length) is not none {
    neighbors.walk_down(vine.symbols, upper, 0) is some(below) and below >= lower
  }

  if left_at(vine, lower, from, length) is not none
      and neighbors.walk_up(vine.symbols, lower + 1, 0) is some(next) {
    neighbors.walk_down_goes_back(vine.symbols, lower + 1, 0)
    if next != upper {
      none_is_skipped(vine, min(next, upper), max(next, upper), from, length)
    }
  }
}
