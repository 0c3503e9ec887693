test "numbers are compared level by level, and written with periods" {
  var numbers = [Number([3]), Number([2, 10]), Number([2, 9, 1]), Number([2, 9]), Number([2])]
  numbers.sort()
  expect "{numbers}" == "[2, 2.9, 2.9.1, 2.10, 3]"
}

// Returns the numbers that come next, of all those with up to four levels from 0 to 4.
fn all_next_after(latest: [Int]) -> Text {
  var all = List.filled_by(5, level => Number([level]))
  for at in 0..5 + 25 + 125 {
    for level in 0..5 { all.push(Number(all[at].levels + [level])) }
  }

  "{all.filter(number => number.comes_next(latest)).sorted()}"
}

expect all_next_after([]) == "[1, 1.1, 1.1.1, 1.1.1.1]"
expect all_next_after([2, 3]) == "[2.3.1, 2.3.1.1, 2.4, 2.4.1, 2.4.1.1, 3, 3.1, 3.1.1, 3.1.1.1]"
expect not Number([0]).comes_next([Int.max_value()])
expect Number([Int.max_value()]).comes_next([Int.max_value() - 1])
