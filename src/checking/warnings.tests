import ./sample

fn warnings_in(text: Str) -> List<Warning> { sample.review_of(text).warnings }

test "a plain procedure has no warnings" {
  expect warnings_in("Press\n1. Lock out air and ram\n2. Verify air and ram\n3. Remove it") == []
}

expect warnings_in("1. Lock out air\n2. Take the guard off") == []

test "work in an aside is pointed out, unless it's a doubt" {
  expect warnings_in("Press\n1. Lock out air\n\nRemove the guard\n2. Verify air\n3. Remove it")
    == []
  expect warnings_in("Press\n1. Lock out air\n\nRemove the guard\n2. Verify ram\n3. Remove it")
    == [:work_in_aside(4)]
}

test "a step that isolates and verifies is pointed out if it's cited and names several sources" {
  expect warnings_in("1. Lock out air and verify ram\n2. Remove it") == [:mixed_step(Number([1]))]
  expect warnings_in("1. Lock out air and verify air\n2. Remove it") == []
  expect warnings_in(
    "1. Lock out air, ram\n2. Verify air, ram\n3. Remove\n4. Lock out air, verify ram"
  ) == []
}

test "a check before the isolation is pointed out unless another comes in time" {
  expect warnings_in("1. Verify ram\n2. Lock out ram\n3. Remove it")
    == [:early_check(1, Number([1]))]
  expect warnings_in("1. Verify ram\n2. Lock out ram\n3. Verify ram\n4. Remove it") == []
}

test "a step that verifies and then isolates is an early check, and isn't taken to do both" {
  expect warnings_in("1. Verify ram\n2. Verify air, ram, lock out\n3. Remove it")
    == [:early_check(0, Number([2])), :early_check(1, Number([2]))]
  expect warnings_in("1. Verify air, ram, lock out\n2. Verify air, ram\n3. Remove it") == []
  expect warnings_in("1. Remove it\n2. Lock out and verify ram") == []
}
