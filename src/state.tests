test "a tick that an earlier release saved keeps its meaning" {
  expect Tick.upgrade(TickV1 { round_id: "r" }) == Tick { round_ids: ["r"] }
  expect Tick.upgrade(TickV1 {}) == Tick { by_hand_at: Moment.from_ms(0) }
}
