// Finds each part's neighbors along its stem. The spec functions say what a neighbor is, by walking
// from one part. The code finds them for the whole plant in one pass.
import ./brackets { depth, is_balanced }
import ./plant { Symbol }

// The first part that's met on the way to the root from just before `at`. The walk passes over side
// branches, and `skipping` is how many it's inside. At the foot of its own branch it carries on
// down the stem that bears it.
pub spec fn walk_down(plant: [Symbol], at: Int, skipping: Int) -> Int? {
  claim if result is some(found) {
    0 <= found < at and found < plant.size and plant[found] is :part(_)
  }

  if at <= 0 or at > plant.size { return none }
  match plant[at - 1] {
    :part(_) => if skipping == 0 { at - 1 } else { walk_down(plant, at - 1, skipping) }
    :close => walk_down(plant, at - 1, skipping + 1)
    :open => walk_down(plant, at - 1, max(skipping - 1, 0))
  }
}

// How many side branches a walk down is inside once it has passed this symbol. It's for the lemmas
// that follow a walk one symbol at a time.
pub spec fn skipping_after(passed: Symbol, skipping: Int) -> Int {
  match passed {
    :part(_) => skipping
    :close => skipping + 1
    :open => max(skipping - 1, 0)
  }
}

pub proof fn walk_ignores_the_rest(start: [Symbol], whole: [Symbol], at: Int, skipping: Int) {
  require start.is_prefix_of(whole), at <= start.size
  claim walk_down(whole, at, skipping) == walk_down(start, at, skipping)
}

// The first part that's met on the way up from `at`. This walk passes over side branches too, and
// ends where its own branch does.
pub spec fn walk_up(plant: [Symbol], at: Int, skipping: Int) -> Int? {
  decreases plant.size - at
  claim if result is some(found) { at <= found < plant.size }

  if at < 0 or at >= plant.size { return none }
  match plant[at] {
    :part(_) => if skipping == 0 { at } else { walk_up(plant, at + 1, skipping) }
    :open => walk_up(plant, at + 1, skipping + 1)
    :close => if skipping == 0 { none } else { walk_up(plant, at + 1, skipping - 1) }
  }
}

// So a part is below the one that's above it.
pub proof fn walk_down_goes_back(plant: [Symbol], at: Int, skipping: Int) {
  require skipping >= 0
  decreases plant.size - at
  claim if walk_up(plant, at, skipping) is some(found) {
    walk_down(plant, found, 0) == walk_down(plant, at, skipping)
  }
}

// For each symbol, the position of the part below it.
pub fn all_below(plant: [Symbol]) -> List<Int?> {
  proved require is_balanced(plant)
  claim never panics
  claim result.size == plant.size
  claim every at in 0..plant.size { result[at] == walk_down(plant, at, 0) }

  proof brackets.never_closes_early(plant)
  var found = List<Int?>(), nearest: Int? = none, outer = List<Int?>()
  for at, symbol in plant {
    // `outer` holds what the walk would find if it had first to get out of one branch, two, and so
    // on.
    invariant depth(plant[..at]) == outer.size
    invariant nearest == walk_down(plant, at, 0)
    invariant every level in 0..outer.size {
      outer[level] == walk_down(plant, at, outer.size - level)
    }

    prove depth(plant[..at + 1]) is not none
    found.push(nearest)
    match symbol {
      :part(_) => nearest = at
      :open => outer.push(nearest)
      :close => nearest = outer.pop() else panic("a plant's brackets are balanced")
    }
  }

  found
}

// For each symbol, the position of the part above it.
pub fn all_above(plant: [Symbol]) -> List<Int?> {
  proved require is_balanced(plant)
  claim never panics
  claim result.size == plant.size
  claim every at in 0..plant.size { result[at] == walk_up(plant, at + 1, 0) }

  var nearest: Int? = none, outer = List<Int?>()
  var found = List.filled(plant.size, nearest)
  for at, symbol in reverse plant {
    invariant depth(plant[..at]) == outer.size
    invariant nearest == walk_up(plant, at, 0)
    invariant every level in 0..outer.size {
      outer[level] == walk_up(plant, at, outer.size - level)
    }

    found[at] = nearest
    match symbol {
      :part(_) => nearest = at
      :close => outer.push(nearest.take())
      :open => nearest = outer.pop() else panic("a plant's brackets are balanced")
    }
  }

  found
}
