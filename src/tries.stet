// The numbers that an open plan tries, and their combinations.

pub const max_combinations = 100_000

// `try name from first to last every interval`. `after` is the position of an earlier try.
pub data Try { name: Text, first: Int, last: Int, interval: Int = 1, after: Int? = none }
  where 0 <= first <= last and interval >= 1

// A range of every whole number has one more than an Int can hold.
fn Try.size(self) -> i128 { i128((@last - @first) / @interval) + 1 }

// This counts those that `after` leaves out too. It's none if there are too many.
pub fn count_combinations(tries: [Try]) -> Int? {
  var count = 1
  for each in tries {
    product = i128(count) * each.size()
    if product > max_combinations { return none }
    count = Int(product)
  }

  count
}

// A number for each try, or none if `after` leaves this combination out. Combinations are counted
// from 0, with the last try varying fastest.
pub fn combination(tries: [Try], index: Size) -> List<Int>? {
  var numbers = List.filled(tries.size, 0), rest = i128(index)
  for at, each in reverse tries {
    numbers[at] = each.first + Int(rest % each.size()) * each.interval
    rest /= each.size()
  }

  for at, each in tries {
    if each.after is some(earlier) and numbers[at] <= numbers[earlier] { return none }
  }

  numbers
}
