test "four calls about one problem are one problem, and its abandoned call stays" {
  var ledger = Ledger(2)
  for at, outcome in [Outcome.abandoned, :missed_callback, :not_fixed, :fixed] {
    expect ledger.histories[1].fate is :open
    call = ledger.dial(1, now: 10 * at)
    ledger.end(call, outcome, will_return: true, now: 10 * at + 1)
  }

  expect ledger.calls.map(call => (call.attempt, call.reason))
    == [(1, :new_problem), (2, :after_abandoning), (3, :after_missed_callback), (4, :after_no_fix)]
  expect ledger.calls[0].outcome is :abandoned
  expect ledger.histories
    == [History {}, History { calls: 4, abandoned_calls: 1, fate: :resolved(31) }]
}

test "a customer who won't return has given up" {
  var ledger = Ledger(1)
  call = ledger.dial(0, now: 0)
  ledger.end(
    call,
    each(Outcome.abandoned, :missed_callback, :not_fixed),
    will_return: false,
    now: 5,
  )
  expect ledger.histories[0].fate == :gave_up(5)
}

test "a transferred call keeps the time of its first answer" {
  var ledger = Ledger(1)
  call = ledger.dial(0, now: 0)
  ledger.record_answer(call, 3)
  ledger.record_transfer(call)
  ledger.record_answer(call, 9)
  expect ledger.calls[call].answered_at == 3 and ledger.calls[call].transfers == 1
}
