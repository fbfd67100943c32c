test "lengths are told apart to the microsecond, even past what an i128 of those would hold" {
  timing = Timing { slot: 300_000_000h, pause: 1us }
  slots: i128 = 1 << 100
  expect timing.length(slots, 3000) < timing.length(slots, 3001)
  expect timing.length(slots, 3001) < timing.length(slots + 1, 1)
  expect not timing.is_within(slots, 3000, 300_000_000h)
}
