// What a part leaves to chance as it grows. Each `chance` and `random` in the rules, the signals
// and the start has a number, and what it rolls depends only on that, the part and the week. None
// of these is used up, so none can shift another, and two plans differ only by their cuts.
//
// A `random` in a plan's step is different, and does use up a roll. rolls.stet has those.
import random

// One part's luck in one week.
pub data Luck { signals: Series, rules: Series, offspring: Series }

// As many independent rolls as are wanted, which can be looked up in any order.
pub type Series { seed: u64 }

pub fn Luck.new(seed: u64, week: Int) -> Luck {
  var source = random.stream(seed, week)
  Luck {
    signals: Series { seed: source.next() },
    rules: Series { seed: source.next() },
    offspring: Series { seed: source.next() },
  }
}

// At least 0, and less than 1.
pub fn Series.roll(self, number: Int) -> F64 {
  var dice = random.stream(@seed, number)
  dice.float()
}

// The seed of a new part's own luck.
pub fn Series.new_seed(self, number: Int) -> u64 {
  var dice = random.stream(@seed, number)
  dice.next()
}
