const start = MonotonicTime.distant_past()

// How many claims of the greatest length are let through. Each counts 332 with its reply, and the
// last may overdraw.
fn claims_allowed(edit meter: AllowanceMeter, now: MonotonicTime) -> Int {
  line = "CLAIM {Int.max_value()} {"x".repeat(32)} 64000000000000"
  var count = 0
  while meter.spend("ann", work_of(line.size) + work_of("OK\n".size), now) { count += 1 }
  count
}

test "an allowance covers a full rack each second, and can't be saved up" {
  var meter = AllowanceMeter()
  expect claims_allowed(edit meter, start) == 121
  expect claims_allowed(edit meter, start + 500ms) == 60
  expect claims_allowed(edit meter, start + 1h) == 121
}

test "a long reply overdraws its buyer's allowance, and nobody else's" {
  var meter = AllowanceMeter()
  expect meter.spend("ann", 3 * allowance, start)
  expect not meter.spend("ann", 1, start + 2s)
  expect meter.spend("bo", 1, start + 2s)
  expect meter.spend("ann", 1, start + 2001ms)
}
