// The record of every call, and of the problem that caused it.

pub data Call {
  problem: Int,
  // This is 1 for the problem's first call.
  attempt: Int,
  reason: Reason,
  dialed_at: Int,
  // When the customer first spoke to an agent, whether they held or were called back.
  answered_at: Int? = none,
  ended_at: Int? = none,
  outcome: Outcome = :in_progress,
  transfers: Int = 0,
  took_callback: Bool = false,
}

// It was lost in a line or missed its callback, so its customer follows `after_no_service`.
pub spec fn Call.is_unserved(self) -> Bool {
  @outcome is :abandoned | :missed_callback | :turned_away | :cut_off
}

// Why the customer is calling.
pub type Reason =
  | new_problem
  | after_abandoning
  | after_missed_callback
  | after_no_fix
  | after_closed

// A call is `abandoned` if the customer hung up in any line, even after a transfer. It's
// `turned_away` if its first line was closed when it was dialed, and `cut_off` if it was left
// holding in a closed line later.
pub type Outcome =
  | in_progress
  | fixed
  | not_fixed
  | abandoned
  | missed_callback
  | turned_away
  | cut_off

// What has become of one problem.
pub data History {
  calls: Int = 0,
  abandoned_calls: Int = 0,
  // The calls that were turned away or cut off.
  closed_calls: Int = 0,
  fate: Fate = :open,
}

// An `open` problem's customer is on a call, or means to call. The number is when it was settled.
pub type Fate = open | resolved(Int) | gave_up(Int)

pub type Ledger {
  // These are in the order that they were dialed.
  pub readonly calls: List<Call>,
  // There's one for each of the scenario's problems.
  pub readonly histories: List<History>,
  // For each problem, the reason for its next call. It's none during a call, and once it's settled.
  next_reasons: List<Reason?>,
}
  claim is_each_counted_once(@calls, @histories.size)
  claim every problem, history in @histories { history.matches(@calls, problem) }
  claim every method { keeps_ended_calls(old @calls, @calls) }
  claim is_in_dialing_order(@calls)
  claim @next_reasons.size == @histories.size
  claim every call in @calls { 0 <= call.problem < @histories.size }
  claim every problem, reason in @next_reasons {
    (reason == :new_problem) == (@calls.count(call => call.problem == problem) == 0)
  }
  // An open problem has either one call in progress or one to come, and a settled one has neither.
  claim every problem, history in @histories {
    @calls.count(call => call.problem == problem and call.outcome is :in_progress)
        + Int(@next_reasons[problem] is not none)
      == Int(history.fate is :open)
  }

// However many calls a problem has caused, exactly one of them counts as a new problem.
pub spec fn is_each_counted_once(calls: [Call], problem_count: Int) -> Bool {
  every problem in 0..problem_count {
    calls.count(call => call.problem == problem and call.reason is :new_problem)
      == min(1, calls.count(call => call.problem == problem))
  }
}

pub spec fn History.matches(self, calls: [Call], problem: Int) -> Bool {
  @calls == calls.count(call => call.problem == problem)
    and @abandoned_calls
      == calls.count(call => call.problem == problem and call.outcome is :abandoned)
    and @closed_calls
      == calls.count(call => call.problem == problem and call.outcome is :turned_away | :cut_off)
    and Int(@fate is :resolved(_))
      == calls.count(call => call.problem == problem and call.outcome is :fixed)
}

pub spec fn is_in_dialing_order(calls: [Call]) -> Bool {
  every later in 0..calls.size {
    every earlier in 0..later { calls[earlier].dialed_at <= calls[later].dialed_at }
  }
}

// No call is removed, and one that has ended is never rewritten.
spec fn keeps_ended_calls(before: [Call], after: [Call]) -> Bool {
  before.size <= after.size
    and every index, call in before { call.outcome is :in_progress or after[index] == call }
}

pub fn Ledger.new(problem_count: Size) -> Ledger {
  claim result.histories.size == problem_count

  Ledger {
    calls: [],
    histories: List.filled(problem_count, History {}),
    next_reasons: List<Reason?>.filled(problem_count, Reason.new_problem),
  }
}

// Records a problem's next call, and returns its position.
pub fn Ledger.dial(edit self, problem: Int, now: Int) -> Int {
  require if @calls.last() is some(last) { last.dialed_at <= now }

  reason = @next_reasons[problem] else panic("only a customer who means to call is dialed")
  @next_reasons[problem] = none
  @histories[problem].calls += 1
  @calls.push(Call { problem, attempt: @histories[problem].calls, reason, dialed_at: now })
  @calls.size - 1
}

pub fn Ledger.record_answer(edit self, call: Int, now: Int) {
  require @calls[call].outcome is :in_progress

  if @calls[call].answered_at is none { @calls[call].answered_at = now }
}

pub fn Ledger.record_transfer(edit self, call: Int) {
  require @calls[call].outcome is :in_progress

  @calls[call].transfers += 1
}

pub fn Ledger.record_callback(edit self, call: Int) {
  require @calls[call].outcome is :in_progress

  @calls[call].took_callback = true
}

// `will_return` says whether the customer will call again, if the problem isn't fixed.
pub fn Ledger.end(edit self, call: Int, outcome: Outcome, will_return: Bool, now: Int) {
  require @calls[call].outcome is :in_progress and outcome is not :in_progress
  claim @calls[call].outcome == outcome

  @calls[call].outcome = outcome
  @calls[call].ended_at = now

  problem = @calls[call].problem
  if outcome is :abandoned { @histories[problem].abandoned_calls += 1 }
  if outcome is :turned_away | :cut_off { @histories[problem].closed_calls += 1 }

  if outcome is :fixed {
    @histories[problem].fate = :resolved(now)
  } else if will_return {
    @next_reasons[problem] = reason_after(outcome)
  } else {
    @histories[problem].fate = :gave_up(now)
  }
}

table reason_after(outcome: Outcome) -> Reason? {
  :abandoned               => :after_abandoning
  :missed_callback         => :after_missed_callback
  :turned_away or :cut_off => :after_closed
  :not_fixed               => :after_no_fix
  :fixed or :in_progress   => none
}
