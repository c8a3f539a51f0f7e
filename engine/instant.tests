test "waits that are each too small to show still add up" {
  var now = Instant.start().plus(1e16)
  for _ in 0..1000 { now = now.plus(0.25) }
  expect now.time == 1e16 + 250.0
}

test "a remainder outlasts a long wait" {
  expect Instant.start().plus(0.75).plus(1e16).plus(0.75).time == 1e16 + 2.0
}

test "time never runs backward" (waits: List<F64>) {
  var now = Instant.start()
  for wait in waits {
    if wait.is_nan() { continue }
    next = now.plus(wait.abs())
    expect next.time >= now.time
    now = next
  }
}

test "time doesn't run backward after a sum that was rounded up" {
  rounded_up = Instant.start().plus(1e16).plus(each(1.0, 1.25, 3.0))
  expect rounded_up.plus(each(0.0, 5e-324, 0.25)).time >= rounded_up.time
}

test "the time is the exact sum of the waits, to its last digit" (waits: List<(u32, u8)>) {
  var now = Instant.start(), exact: i128 = 0
  for (digits, scale) in waits {
    wait = i128(digits) << (scale % 48)
    now = now.plus(F64(wait))
    exact += wait
    expect now.time.is_near(F64(exact), F64.epsilon() * F64(exact))
  }
}

test "an endless wait never comes" {
  expect Instant.start().plus(F64.infinity()).time == F64.infinity()
}

test "an instant just past the largest float never comes" {
  last = Instant.start().plus(F64.max_value())
  expect last.time == F64.max_value()
  expect last.plus(each(5e-324, 1e291, F64.max_value())).time == F64.infinity()
}

test "the time is the first float that isn't before the exact sum" (waits: List<(u32, u8)>) {
  // Floats are more than 1 apart from 2^53 on, so a long list passes that point.
  var exact = each(0, (1 << 53) - (1 << 32), 1 << 53, 1 << 61)
  var now = Instant.start().plus(F64(exact))
  for (digits, scale) in waits {
    wait = Int(digits) << (scale % 16)
    now = now.plus(F64(wait))
    exact += wait
    expect whole(now.time.nextafter(-1.0)) < exact <= whole(now.time)
  }
}

test "the time between two instants is that of the waits between them" (waits: List<(u32, u8)>) {
  from = Instant.start().plus(each(0.0, 1e16, 1e22, 1e300)).plus(12_345.0)
  var now = from, exact = 0
  for (digits, scale) in waits {
    wait = Int(digits) >> (scale % 32)
    before = now
    now = now.plus(F64(wait))
    exact += wait
    expect before.until(now) == F64(wait) and from.until(now) == F64(exact)
  }
}

test "the time until a later instant is never negative" (waits: List<F64>) {
  var now = Instant.start()
  for wait in waits {
    next = now.plus(wait.abs())
    if not next.time.is_finite() { continue }
    expect now.until(next) >= 0.0 and next.until(Instant.at(next.time)) >= 0.0
    now = next
  }
}

test "of two instants with the same time, the first is kept" {
  moment = Instant.at(1e16 + 2.0)
  event = Instant.at(1e16).plus(0.5)
  expect event.time == moment.time and moment.or_later(event) == moment
  expect Instant.at(1e16).or_later(event) == event and event.or_later(Instant.start()) == event
}

fn whole(time: F64) -> Int { time.floor().to_int() else panic("the sum is below 2^63") }
