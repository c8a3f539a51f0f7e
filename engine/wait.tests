fn from_1_to_5() -> Wait { Wait(Instant.at(1.0), 2.0, 0.5) }

test "the rest of a wait shrinks as its pace grows" {
  expect from_1_to_5().end.time == 5.0
  expect from_1_to_5().with_pace(2.0, 3.0).end.time == 3.5
  expect from_1_to_5().with_pace(0.25, 3.0).end.time == 7.0
  expect from_1_to_5().with_pace(0.25, 3.0).with_pace(1.0, 6.0).end.time == 6.25
}

test "the same pace leaves a wait exactly as it was" {
  wait = Wait(Instant.at(0.1).plus(0.2), 0.7, 0.3)
  expect wait.with_pace(0.3, F64(each(4..26)) / 10.0) == wait
}

test "a wait is paused at a pace of 0, and isn't lost at one too slow to end" {
  paused = from_1_to_5().with_pace(each(0.0, 5e-324), 3.0)
  expect paused.end.time == F64.infinity()
  expect paused.with_pace(0.5, 100.0).end.time == 102.0
}

test "an infinite pace uses up nothing in no time" {
  rushed = from_1_to_5().with_pace(F64.infinity(), 3.0)
  expect rushed.end.time == (3.0).nextafter(4.0)
  expect rushed.with_pace(0.5, 3.0).end.time == 5.0
}

test "a wait that was all but over still ends after its pace changes" (length: u16, pace: u16) {
  wait = Wait(Instant.at(0.1).plus(0.2), (F64(length) + 1.0) / 1e4, (F64(pace) + 1.0) / 1e4)
  time = wait.end.time.nextafter(0.0)
  expect wait.with_pace(each(0.0, 1e-300, 7.0, 1e300), time).end.time > time
}

test "what's used up counts from the exact start, and not from its rounded time" {
  wait = Wait(Instant.at(1e16).plus(0.5), 8.0, 1.0)
  expect wait.with_pace(0.0, 1e16 + 2.0).length == 6.5
}
