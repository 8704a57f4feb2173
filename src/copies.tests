const asked_at: Moment = Moment.from_seconds(1_800_000_000)

// Returns a copy that has passed a question that was set at `asked_at`.
fn passed_copy() -> PieceCopy {
  var held = PieceCopy(1)
  held.receive(1)
  held.ask(asked_at, is_whole: true)
  held.record_answer(true, 2)
  held
}

test "a pass counts from the moment of its question until just before its days are up" {
  (age, counts) = each((-1ms, false), (0ms, true), (24h - 1ms, true), (24h, false))
  expect passed_copy().is_verified(1, asked_at + age) == counts
}

test "a question that's dated in the future gives no extra time to answer" {
  var held = passed_copy()
  held.ask(asked_at + 5h, is_whole: false)
  (age, counts) = each((4h, false), (5h, true), (6h - 1ms, true), (6h, false))
  expect held.is_verified(1, asked_at + age) == counts
}
