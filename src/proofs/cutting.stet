part of cutting

proof fn brackets_stay(symbols: [Symbol], cuts: [Cut?], end: Int) {
  require cuts.size == symbols.size, 0 <= end <= symbols.size
  claim depth(remains(symbols, cuts, end)) == depth(symbols[..end])

  if end > 0 { brackets_stay(symbols, cuts, end - 1) }
}

proof fn walk_finds_the_same(symbols: [Symbol], cuts: [Cut?], end: Int, skipping: Int) {
  require cuts.size == symbols.size, 0 <= end <= symbols.size

  spec left = remains(symbols, cuts, end)
  claim match walk_down(symbols, end, skipping) {
    none => walk_down(left, left.size, skipping) is none
    some(found) => if remnant(symbols, cuts, found).size > 0 {
      walk_down(left, left.size, skipping) == remains(symbols, cuts, found).size
    }
  }

  if end > 0 {
    next = skipping_after(symbols[end - 1], skipping)
    before = remains(symbols, cuts, end - 1)
    walk_finds_the_same(symbols, cuts, end - 1, next)
    neighbors.walk_ignores_the_rest(before, left, before.size, next)
  }
}

proof fn remains_grow(symbols: [Symbol], cuts: [Cut?], from: Int, to: Int) {
  require 0 <= from <= to
  claim remains(symbols, cuts, from).is_prefix_of(remains(symbols, cuts, to))

  if from < to { remains_grow(symbols, cuts, from, to - 1) }
}

// No cut leaves a part hanging in the air, or grafts it onto another: each part that's left has the
// same part below it as before. `remains(…, at).size` is where the symbol at `at` ends up.
proof fn survivors_stay_attached(symbols: [Symbol], cuts: [Cut?], at: Int) {
  require cuts.size == symbols.size, 0 <= at < symbols.size
  require symbols[at] is :part(_), remnant(symbols, cuts, at).size > 0

  spec now_below =
    walk_down(remains(symbols, cuts, symbols.size), remains(symbols, cuts, at).size, 0)
  claim match walk_down(symbols, at, 0) {
    none => now_below is none
    some(below) =>
      remnant(symbols, cuts, below).size > 0 and now_below == remains(symbols, cuts, below).size
  }

  walk_finds_the_same(symbols, cuts, at, 0)
  remains_grow(symbols, cuts, at, symbols.size)
}

// Follows one part through both the cuts and the tidying.
proof fn survivor_keeps_its_bearer(vine: Survey, cuts: [Cut?], left: Survey, at: Int) {
  require cuts.size == vine.symbols.size, survives(vine.symbols, cuts, at)
  require identical(left.symbols, pruned(vine.symbols, cuts))

  spec now = new_position(vine.symbols, cuts, at)
  claim 0 <= now < left.symbols.size
  claim identical([left.symbols[now]], remnant(vine.symbols, cuts, at))
  claim left.places[now].order == vine.places[at].order
  claim match vine.below[at] {
    none => left.below[now] is none
    some(below) => survives(vine.symbols, cuts, below)
      and cuts[below] is none
      and left.below[now] == new_position(vine.symbols, cuts, below)
  }

  spec cut = remains(vine.symbols, cuts, vine.symbols.size)
  spec before = remains(vine.symbols, cuts, at)
  remains_grow(vine.symbols, cuts, at + 1, vine.symbols.size)
  survivors_stay_attached(vine.symbols, cuts, at)
  brackets_stay(vine.symbols, cuts, at)
  tidying.parts_keep_their_neighbors(cut, before.size)
}

proof fn survivor_stays(vine: Survey, cuts: [Cut?], left: Survey, at: Int) {
  require cuts.size == vine.symbols.size, survives(vine.symbols, cuts, at)
  require identical(left.symbols, pruned(vine.symbols, cuts))
  decreases at
  claim is_undisturbed(vine, cuts, left, at)

  survivor_keeps_its_bearer(vine, cuts, left, at)
  if vine.below[at] is some(below) { survivor_stays(vine, cuts, left, below) }
}
