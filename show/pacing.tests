test "the first question needn't wait, and the next waits for its share of a minute" {
  var pacer = Pacer.new(7)
  expect pacer.is_ready(0s)
  pacer.record_release(0s)
  expect not pacer.is_ready(8_571_428us) and pacer.is_ready(8_571_429us)
}

test "a quiet hour earns no burst" {
  var pacer = Pacer.new(6)
  pacer.record_release(0s)
  pacer.record_release(1h)
  expect not pacer.is_ready(1h + 9s)
}

test "a new pace counts from the last release" {
  var pacer = Pacer.new(60)
  pacer.record_release(5s)
  pacer.set_pace(2)
  expect not pacer.is_ready(34s) and pacer.is_ready(35s)
}

test "even the fastest pace allows one question at an instant" {
  var pacer = Pacer.new(Int.max_value())
  pacer.record_release(1s)
  expect not pacer.is_ready(1s) and pacer.is_ready(1s + 1us)
}
