fn line_of_three() -> Line {
  var line = Line()
  for call in 0..3 { _ = line.join(call, now: call) }
  line
}

test "a callback is answered after those ahead of it, and before those behind" {
  var line = line_of_three()
  line.record_offer(1, :accepted)
  expect not line.is_holding(1)

  for call in 0..3 {
    expect line.first()?.call == call
    line.answer_first(10 + call, missed_callback: false)
  }

  expect line.first() is none
}

test "callers who hang up are passed over, and stay on record" {
  var line = line_of_three()
  line.record_offer(1, :declined)
  line.lose(1, :abandoned, 5)
  expect line.first()?.call == 0
  line.lose(0, :abandoned, 6)
  expect line.first()?.call == 2
  expect line.waits.map(wait => wait.status) == [:abandoned(6), :abandoned(5), :waiting]
}
