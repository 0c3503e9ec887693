import ./sample

fn doubts_in(text: Str) -> List<Doubt> { sample.review_of(text).doubts }

test "a plain procedure has no doubts" {
  expect doubts_in("Press\n1. Lock out air and ram\n2. Verify air and ram\n3. Remove it") == []
}

expect doubts_in("1. Lock out air\n2. Take the guard off") == [:no_work_step]

test "work in an aside is a doubt from the first label to the last line of a passing check" {
  parts = ["Press", "1. Lock out air", "2. Wait", "2.1 Verify air", "2.2 Wait", "3. Remove it"]
  at = each(0..=6)
  ending = each("\n\n", "\u{c}\u{c}")
  text = (parts[..at] + ["Remove the guard"] + parts[at..]).join(ending)
  line = if ending == "\n\n" { 2 * at + 1 } else { 1 }
  expected: List<Doubt> = if at is 2..=3 { [:work_in_aside(line)] } else { [] }
  expect doubts_in(text) == expected
}

test "work in an aside is measured against every source that passes, and no other" {
  start = "1. Lock out air, ram\n2. Verify air\n\nRemove the guard\n\n"
  expect doubts_in("{start}3. Verify ram\n4. Remove it") == [:work_in_aside(4)]
  expect doubts_in("{start}3. Remove it\n4. Verify ram") == []
}

test "each skipped number is a doubt, if the steps count from 0 or 1" {
  expect doubts_in("0. a\n2. b\n3. c\n7. Remove it")
    == [:skip(Number([2]), Number([0])), :skip(Number([7]), Number([3]))]
  expect doubts_in("1. a\n{Int.max_value()}. Remove it")
    == [:skip(Number([Int.max_value()]), Number([1]))]
  expect doubts_in("{each(2, 10)}. a\n20. b\n25. Remove it") == []
}

test "a skip to a sub-step is always a doubt, and one from a sub-step goes by the first level" {
  expect doubts_in("10. a\n10.2 B\n20. c\n30.1 Remove it")
    == [:skip(Number([10, 2]), Number([10])), :skip(Number([30, 1]), Number([20]))]
  expect doubts_in("1.4 A\n3. Remove it") == [:skip(Number([3]), Number([1, 4]))]
  expect doubts_in("2.3 A\n2.3.1 B\n2.4 C\n3.1 D\n5. Remove it") == []
}

test "an undoing verb is a doubt from the isolation through the last work step" {
  var parts: List<Text> = [
    "a", "Lock out air", "b", "Verify air", "c", "Remove", "d", "Remove", "e",
  ]
  at = each(0..9)
  parts[at].add(", unlock air, unlock air")
  text = List.filled_by(9, n => "{n}. {parts[n]}").join("\n")
  expected: List<Doubt> = if at is 1..=7 { [:undone(0, Number([at]))] } else { [] }
  expect doubts_in(text) == expected
}

test "an undoing verb is a doubt in every step under any work step, and in none after them" {
  numbers: List<Number> = [
    Number([2]),
    Number([2, 1]),
    Number([2, 1, 1]),
    Number([2, 2]),
    Number([3]),
    Number([3, 1]),
  ]
  last_under = [3, 2, 2, 3, 5, 5]  // the position of each step's last sub-step, or else its own
  work = [each(0..numbers.size), each(0..numbers.size)]
  at = each(0..numbers.size)

  // Each step names the ram, which is flagged, so that none takes the air from a step over it.
  var lines = numbers.map(number => "{number}. Ram")
  for step in work { lines[step].add(", remove it") }
  lines[at].add(", unlock air")
  text = "1. Lock out, verify air\n{lines.join("\n")}"
  is_in_stretch = work.any(step => at <= last_under[step])
  expected: List<Doubt> = if is_in_stretch { [:undone(0, numbers[at])] } else { [] }
  expect doubts_in(text) == expected
}

test "a step under a work step is a doubt for what it takes, unless the source is flagged" {
  start = "1. Lock out air, ram\n2. Verify air\n"
  expect doubts_in("{start}3. Remove the air, ram\n  1) Unlock it") == [:undone(0, Number([3, 1]))]
  expect doubts_in("{start}3. Remove it, and unlock:\n3.1 Ram\n3.2 Air")
    == [:undone(0, Number([3, 2]))]
}

test "with no work step, an undoing verb is a doubt to the end" {
  expect doubts_in("1. Lock out, verify air, ram\n2. a\n3. Unlock ram, air")
    == [:no_work_step, :undone(0, Number([3])), :undone(1, Number([3]))]
}

test "an undoing verb is no doubt for a source that's flagged, or that its step doesn't name" {
  expect doubts_in("1. Lock out air, ram\n2. Verify air\n3. Unlock ram\n4. Remove it") == []
}

test "undoing in an aside is a doubt if the nearest step above it is in the source's stretch" {
  parts = [
    "1. a", "2. Lock out air", "3. Verify air", "4. Remove it", "5. Remove it", "5.1 b", "6. c",
  ]
  at = each(0..=7)
  ending = each("\n\n", "\u{c}\u{c}")
  text = (parts[..at] + ["Unlock the air, air, ram"] + parts[at..]).join(ending)
  line = if ending == "\n\n" { 2 * at + 1 } else { 1 }
  expected: List<Doubt> = if at is 2..=6 { [:undone_in_aside(0, line)] } else { [] }
  expect doubts_in(text) == expected
}

test "an aside takes no verb or source from the text around it" {
  between = each("3. Unlock:\n\nAir", "3. Air\n\nUnlock it", "3. a\n\nUnlock:\n\nAir")
  expect doubts_in("1. Lock out air\n2. Verify air\n{between}\n4. Remove it") == []
}

test "doubts about undoing go by place and then by source, even where lines aren't counted" {
  parts = ["1. Lock out, verify, unlock ram, air", "Unlock ram, air", "Unlock air", "2. Unlock air"]
  expect doubts_in((parts[..] + ["Unlock ram"]).join("\u{c}\u{c}")) == [
    :no_work_step,
    :undone(0, Number([1])),
    :undone(1, Number([1])),
    :undone_in_aside(0, 1),
    :undone_in_aside(1, 1),
    :undone_in_aside(0, 1),
    :undone(0, Number([2])),
    :undone_in_aside(1, 1),
  ]
}
