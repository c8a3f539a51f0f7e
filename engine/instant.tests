test "waits that are each too small to show still add up" {
  var now = Instant.start().plus(1e16)
  for _ in 0..1000 { now = now.plus(0.25) }
  expect now.time == 1e16 + 250.0
}

test "a remainder outlasts a long wait" {
  expect Instant.start().plus(0.75).plus(1e16).plus(0.75).time == 1e16 + 2.0
}

test "time never runs backward" (waits: List<F64>) {
  var now = Instant.start()
  for wait in waits {
    if wait.is_nan() { continue }
    next = now.plus(wait.abs())
    expect next.time >= now.time
    now = next
  }
}

test "an endless wait never comes" {
  expect Instant.start().plus(F64.infinity()).time == F64.infinity()
}
