fn all_kept(tries: [Try]) -> List<List<Int>> {
  count = count_combinations(tries) else panic("too many")
  List.filled_by(count, index => index).filter_map(index => combination(tries, index))
}

fn span(first: Int, last: Int, interval: Int = 1) -> Try {
  Try { name: "n", first, last, interval }
}

test "the last try varies fastest, and `after` keeps only greater numbers" {
  expect all_kept([span(1, 3), Try { ..span(2, 6, 2), after: 0 }])
    == [[1, 2], [1, 4], [1, 6], [2, 4], [2, 6], [3, 4], [3, 6]]
}

test "with no tries, there's one combination" { expect all_kept([]) == [[]] }

test "there may be just 100,000 combinations, counted before `after` leaves any out" {
  expect count_combinations([span(1, 1000), span(0, 199, 2)]) == 100_000
  expect count_combinations([span(0, 100_000)]) is none
  expect count_combinations([span(1, 317), Try { ..span(1, 317), after: 0 }]) is none
}

test "the largest numbers don't overflow" {
  most = Int.max_value()
  expect count_combinations([span(1, 100_000), span(0, most), span(0, most)]) is none
  expect all_kept([span(0, most, most), span(most - 1, most, 5)])
    == [[0, most - 1], [most, most - 1]]
}

type Few = Int where 0 <= it <= 5
data SomeTry { first: Few, more: Few, gap: Few, after: Few? }
type SomeTries = List<SomeTry> where it.size <= 4

test "the combinations are those of nested loops" (drawn: SomeTries) {
  var tries = List<Try>(), expected: List<List<Int>> = [[]]
  for at, each in drawn {
    after: Int? = if at > 0 { each.after.map(earlier => earlier % at) } else { none }
    tries.push(Try { ..span(each.first, each.first + each.more, each.gap + 1), after })

    var longer = List<List<Int>>()
    for before in expected {
      var number: Int = each.first
      while number <= each.first + each.more {
        if after is not some(earlier) or number > before[earlier] { longer.push(before + [number]) }
        number += each.gap + 1
      }
    }

    expected = longer
  }

  expect all_kept(tries) == expected
}
