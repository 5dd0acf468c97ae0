// Runs a scenario, jumping from each second when something happens to the next.
//
// Each event leaves the center sound, as invariants.stet defines that. A few end by proving a part
// of `is_sound` alone, because the prover is slow, or gives up, when it's asked for all at once.

part invariants, event_proofs

import ./agreement {
  lost_calls_have_lost_waits, first_calls_are_on_time, loss_of, lost_waits,
  lost_waits_end_their_calls, has_lost_wait, has_missed_callback,
  missed_callbacks_have_marked_waits, has_one_talk_per_answer, has_one_wait_per_step,
  leaves_nobody_waiting, nobody_holds_while_closed, only_closed_lines_shut_out,
  priority_follows_attempts, talks_answer_waits, talks_have_needed_skills, talks_of, visits,
  waits_from_dialing, waits_of,
}
import ./customer { Script, Stage }
import ./hours { Hours }
import ./ledger { Call, Ledger, Outcome }
import ./line { Line, Loss, Wait }
import ./rechecks { Recheck, is_due_sooner, watches }
import ./roster { Roster, Talk }
import ./scenario { Scenario, is_open }

pub type Center {
  pub readonly scenario: read Scenario,
  pub readonly ledger: Ledger,
  // These two have an item for each skill.
  pub readonly lines: List<Line>,
  pub readonly hours: List<Hours>,
  pub readonly roster: Roster,
  // The calls in progress, by their positions in the ledger.
  callers: Map<Int, Caller> = Map(),
  timers: Heap<Timer>,
  // The first calls still to come, latest first. Only the next one is among the timers, which keeps
  // that heap small.
  first_calls: List<Timer>,
  // There's one for the first caller in each line, unless nobody will ever answer them. Those of
  // callers who have left are discarded when they come up.
  rechecks: Heap<Recheck> = Heap(),
  now: Int = 0,
}
  // These hold even partway through an event. The rules that an event may break and then restore
  // are in `is_sound`.
  claim @lines.size == @scenario.skills.size and @hours.size == @scenario.skills.size
  claim @ledger.histories.size == @scenario.problems.size
  claim @roster.agents == @scenario.agents and @roster.skills == @scenario.skills
  claim is_heap(@timers.items(), is_sooner) and is_heap(@rechecks.items(), is_due_sooner)
  claim every skill, hours in @hours {
    every second: Int {
      hours.has(second) == is_open(@scenario.skills, skill, second)
    }
  }
  claim every talk in @roster.talks { is_open(@scenario.skills, talk.skill, talk.start) }
  claim first_calls_are_on_time(@ledger.calls, @scenario.problems)
  claim priority_follows_attempts(@lines, @ledger.calls, @scenario.skills)
  claim only_closed_lines_shut_out(@lines, @scenario.skills)
  claim lost_calls_have_lost_waits(@lines, @ledger.calls)
  claim missed_callbacks_have_marked_waits(@lines, @ledger.calls)
  // The helpers that do part of an event still keep these two parts of `is_sound`.
  claim every method except [caller, set_timer] {
    if (old self).timers_match_records() { @timers_match_records() }
  }
  claim every method except [caller, dial, record_call] {
    if (old self).will_dial_every_problem(:nothing) { @will_dial_every_problem(:nothing) }
  }

// `step` is how far the call has come along its route, and `place` is its place in that step's
// line.
type Caller { script: Script, step: Int, place: Int }

fn Caller.stage(self) -> Stage { @script.stages[@step] }

type Timer { at: Int, event: Event }

// `dials` names a problem, and the others name a call.
type Event =
  | talk_ends(Int)
  | rings_out(Int)
  | dials(Int)
  | offer_due(Hold)
  | patience_ends(Hold)
  | finds_line_closed(Hold)
  | line_closes(Hold)

// Names one step of one call, since its timers may go off after it's been answered.
type Hold { call: Int, step: Int }

// The order of things within one second. So at the very second that a caller's patience ends, they
// may still be answered or be offered a callback, but they hang up before they can be cut off.
type Phase = finishing | dialing | turning_away | answering | offering | hanging_up | closing

// The last number breaks ties, by the earlier call or the problem that was listed first.
fn Timer.order(self) -> (Int, Int, Int) {
  match @event {
    :talk_ends(call) | :rings_out(call) => (@at, Int(Phase.finishing), call)
    :dials(problem) => (@at, Int(Phase.dialing), problem)
    :finds_line_closed(hold) => (@at, Int(Phase.turning_away), hold.call)
    :offer_due(hold) => (@at, Int(Phase.offering), hold.call)
    :patience_ends(hold) => (@at, Int(Phase.hanging_up), hold.call)
    :line_closes(hold) => (@at, Int(Phase.closing), hold.call)
  }
}

fn is_sooner(a: Timer, b: Timer) -> Bool { a.order() < b.order() }

fn Timer.comes_after(self, recheck: Recheck) -> Bool {
  (recheck.at, Int(Phase.answering), 0) < @order()
}

pub fn Center.new(scenario: Scenario) -> Center {
  proved require scenario.is_valid()
  claim identical(result.scenario, scenario)
  claim result.is_sound()

  var first_calls = List<Timer>()
  for index, problem in scenario.problems {
    invariant every other in 0..scenario.problems.size {
      dials_for(first_calls, other) == Int(other < index)
    }

    invariant every timer in first_calls {
      timer.event is :dials(other)
        and 0 <= other < index
        and timer.at == scenario.problems[other].first_call_at
    }

    first_calls.push(Timer { at: problem.first_call_at, event: :dials(index) })
  }

  first_calls.sort_by_int(timer => timer.at)
  first_calls.reverse()
  var timers = Heap<Timer>()
  prove every other in 0..scenario.problems.size { dials_for(first_calls, other) == 1 }
  if first_calls.pop() is some(first) {
    timers.push(first, is_sooner)
    prove first.event is :dials(other)
      and dials_for(timers.items(), other) == 1
      and dials_for(first_calls, other) == 0
  }

  Center {
    scenario,
    ledger: Ledger(scenario.problems.size),
    lines: List.filled(scenario.skills.size, Line()),
    hours: scenario.skills.map(skill => Hours(skill.hours)),
    roster: Roster(scenario.skills, scenario.agents),
    timers,
    first_calls,
  }
}

// Makes the next thing happen. Returns false if nothing more does before the horizon.
pub fn Center.advance(edit self) -> Bool {
  proved require @is_sound()
  claim @is_sound()
  claim identical(@scenario, old @scenario)
  claim result or every history in @ledger.histories { history.calls > 0 }
  claim result or identical(@lines, old @lines)

  // No second goes by, or is left at the end, with a caller waiting whom an agent could answer.
  claim every second in (old @now)..(if result { @now } else { @scenario.horizon }) {
    leaves_nobody_waiting(old @roster, old @lines, @scenario.skills, second)
  }

  // Nor does one go by with a caller holding in a closed line, even if they take a callback later.
  claim nobody_holds_while_closed(
    old @lines,
    @scenario.skills,
    if result { @now } else { @scenario.horizon },
  )

  proof nobody_is_due_after_the_horizon(self)
  proof closed_lines_stay_clear_until_the_next_timer(self)
  if @rechecks.peek() is some(recheck)
      and (@timers.peek().map(timer => timer.comes_after(recheck)) else true) {
    if recheck.at >= @scenario.horizon { return false }
    @recheck_line()
    return true
  }

  timer = @timers.pop(is_sooner) else return false
  if timer.at >= @scenario.horizon { return false }
  if timer.at < @now { panic("no timer is set in the past") }
  prove if timer.event is :patience_ends(_) {
    leaves_nobody_waiting(old @roster, @lines, @scenario.skills, timer.at)
  }

  prove if timer.event is :patience_ends(_) {
    leaves_nobody_waiting(@roster, @lines, @scenario.skills, timer.at)
  }

  @now = timer.at
  match timer.event {
    :talk_ends(call) => @finish_talk(call)
    :rings_out(call) => @give_up_callback(call)
    :dials(problem) => @dial(problem)
    :offer_due(hold) => if @is_holding(hold) { @offer_callback(hold.call) }
    :patience_ends(hold) => if @is_holding(hold) { @hang_up(hold.call) }
    :finds_line_closed(hold) if hold.step == 0 => if @is_holding(hold) {
      @lose_caller(hold.call, :turned_away)
    }
    :finds_line_closed(hold) | :line_closes(hold) => if @is_holding(hold) { @close_on(hold) }
  }

  true
}

// Answers a caller in the next recheck's line, or else sets the time to look again.
fn Center.recheck_line(edit self) {
  proved require @is_sound()
  proved require @rechecks.peek() is some(next)
    and every timer in @timers.items() { next.at <= timer.at }
  claim @is_sound()
  claim (old @rechecks).peek()?.at == @now

  recheck = @rechecks.pop(is_due_sooner) else panic("a recheck is due")
  if recheck.at < @now { panic("no recheck is set in the past") }
  @now = recheck.at

  wait = @lines[recheck.skill].first() else return
  if not recheck.is_for(wait) { return }
  var at = @hours[recheck.skill].next_open(@now) else return
  if at == @now {
    at = @roster.earliest_answer(recheck.skill, wait.joined_at, @now) else return
  }

  if at == @now {
    place = @place_to_answer(recheck.skill)
    @answer(recheck.skill, place)
  } else {
    @rechecks.push(Recheck { ..recheck, at }, is_due_sooner)
  }
}

// Returns whom the agent for a line's first caller takes. That agent is the best one who's free,
// and a ring that admits a level admits those above it. So if anyone may answer the call with
// priority, they may, and the roster picks them for it too.
fn Center.place_to_answer(edit self, skill: Int) -> Int {
  // A call with priority is taken whenever it can be, and otherwise the first caller is.
  claim every place: Int {
    if (old self).can_go_ahead(skill, place) { result == place }
  }

  claim result == @lines[skill].front or (old self).can_go_ahead(skill, result)

  line = @lines[skill]
  place = line.next_with_priority() else return line.front
  is_admitted = @roster.earliest_answer(skill, line.waits[place].joined_at, @now) == @now
  if is_admitted { place } else { line.front }
}

// Call this once each time that a line answers a call or gets a new first caller. A second call
// would do no harm to the result, but it would double the work of watching them.
fn Center.watch_front(edit self, skill: Int) {
  claim if (old self).will_recheck_every_line(:line(skill)) { @will_recheck_every_line(:nothing) }

  wait = @lines[skill].first() else return
  @rechecks.push(
    Recheck { at: @now, skill, call: wait.call, joined_at: wait.joined_at },
    is_due_sooner,
  )
}

fn Center.dial(edit self, problem: Int) {
  proved require @is_sound_except(:dial(problem)) and @expects(:dials(problem), @now)
  claim @is_sound()

  call = @record_call(problem)
  profile = @scenario.profiles[@scenario.problems[problem].profile]
  script = Script.draw(profile, @scenario.seed, problem, @ledger.calls[call].attempt)
  stage = script.stages[0]
  place = @join_line(Hold { call, step: 0 }, stage)
  @callers[call] = Caller { script, step: 0, place }

  proof one_call_moves(old self, self, call, stage.skill, place)
  proof one_step_adds_one_wait(old self, self, call, stage.skill)
  prove @records_agree()
}

// Returns the call's position in the ledger. A first call brings the next one among the timers.
fn Center.record_call(edit self, problem: Int) -> Int {
  proved require @will_dial_every_problem(:dial(problem)) and @expects(:dials(problem), @now)
  claim @will_dial_every_problem(:nothing)
  claim keeps_hold_timers((old @timers).items(), @timers.items())
  claim have_same_endings((old @timers).items(), @timers.items())

  call = @ledger.dial(problem, @now)
  if @ledger.calls[call].attempt == 1 and @first_calls.pop() is some(next) {
    @timers.push(next, is_sooner)
    prove next.event is :dials(other)
      and dials_for(old @first_calls, other) == 1
      and dials_for(@first_calls, other) == 0
      and @ledger.histories[other].calls == 0
  }

  call
}

fn Center.join_line(edit self, hold: Hold, stage: Stage) -> Int {
  proved require @skill_for(hold) == stage.skill
  claim @has_added_hold_timers((old @timers).items(), hold, stage.skill)
  claim if (old self).will_recheck_every_line(:nothing) { @will_recheck_every_line(:nothing) }
  claim have_same_losses(old @lines, @lines)
  claim 0 <= stage.skill < @lines.size and result == (old @lines)[stage.skill].waits.size
  claim identical(@lines, (old @lines).with_item_at(stage.skill, @lines[stage.skill]))
  claim @lines[stage.skill].waits
    == (old @lines)[stage.skill].waits
      + [Wait { call: hold.call, joined_at: @now, offer: :not_offered, status: :waiting }]

  @set_hold_timers(hold, stage)
  has_priority = @scenario.skills[stage.skill].priority_from_attempt is some(attempt)
    and @ledger.calls[hold.call].attempt >= attempt
  place = @lines[stage.skill].join(hold.call, @now, has_priority)
  if @lines[stage.skill].is_first(place) { @watch_front(stage.skill) }
  place
}

// A closing is timed for each caller and not for the line, so one that nobody meets costs nothing.
fn Center.set_hold_timers(edit self, hold: Hold, stage: Stage) {
  proved require @skill_for(hold) == stage.skill
  claim @has_added_hold_timers((old @timers).items(), hold, stage.skill)

  closing = @hours[stage.skill].next_closed(@now)
  if closing == @now { return @set_timer(0, :finds_line_closed(hold)) }

  if @scenario.skills[stage.skill].callback is some(rule) {
    @set_timer(rule.offer_after, :offer_due(hold))
  }

  if closing is some(at) and at - @now < stage.patience {
    @set_timer(at - @now, :line_closes(hold))
  } else {
    @set_timer(stage.patience, :patience_ends(hold))
  }
}

fn Center.offer_callback(edit self, call: Int) {
  proved require @is_sound_except(:hold(call))
  claim @is_sound_except(:hold(call))
  claim if (old self).is_sound() { @is_sound() }

  caller = @caller(call)
  stage = caller.stage()
  @lines[stage.skill].record_offer(
    caller.place,
    if stage.accepts_callback { :accepted } else { :declined },
  )
  if stage.accepts_callback { @ledger.record_callback(call) }
}

fn Center.answer(edit self, skill: Int, place: Int) {
  proved require @is_sound_except(:line(skill))
  proved require @lines.get(skill) is some(line) and line.may_be_answered(place)
  proved require is_open(@scenario.skills, skill, @now)
  claim @is_sound()

  wait = @lines[skill].waits[place]
  stage = @caller(wait.call).stage()
  missed_callback = wait.offer is :accepted and stage.misses_callback
  @lines[skill].answer(place, @now, missed_callback)
  @watch_front(skill)
  proof one_call_moves(old self, self, wait.call, skill, place)

  if missed_callback {
    rule = @scenario.skills[skill].callback else panic("only a line with a rule offers callbacks")
    @occupy_agent(skill, wait, rule.no_answer_seconds, :rings_out(wait.call))
  } else {
    @ledger.record_answer(wait.call, @now)
    @occupy_agent(skill, wait, stage.talk, :talk_ends(wait.call))
  }

  prove talks_have_needed_skills(@roster.talks, @ledger.calls, @scenario)
  prove talks_answer_waits(@roster.talks, @lines, @scenario)
  prove @records_agree()
  prove @callers_match_records()
}

fn Center.occupy_agent(edit self, skill: Int, wait: Wait, seconds: Int, afterward: Event) {
  proved require @is_with_agent(wait.call) and endings_for(@timers.items(), wait.call) == 0
  proved require afterward
    == if @is_ringing(wait.call) { :rings_out(wait.call) } else { :talk_ends(wait.call) }
  proved require is_open(@scenario.skills, skill, @now)
  claim if (old self).will_recheck_every_line(:nothing) { @will_recheck_every_line(:nothing) }
  claim if (old self).ends_every_hold_by_closing(:nothing) { @ends_every_hold_by_closing(:nothing) }
  claim every call: Int {
    talks_of(@roster.talks, call) == talks_of((old @roster).talks, call) + Int(call == wait.call)
  }

  talk = @roster.assign(wait.call, skill, wait.joined_at, @now, seconds)
  if talk is none { panic("a caller is only answered when an agent is free") }
  @set_timer(seconds, afterward)
}

fn Center.finish_talk(edit self, call: Int) {
  proved require @is_sound() and @is_leaving_agent(call) and not @is_ringing(call)
  claim @is_sound()

  caller = @caller(call)
  step = caller.step + 1
  stage = caller.script.stages.get(step)
    else return @end_call(call, if caller.script.is_fixed { :fixed } else { :not_fixed })

  @ledger.record_transfer(call)
  place = @join_line(Hold { call, step }, stage)
  @caller(call).step = step
  @caller(call).place = place

  proof one_call_moves(old self, self, call, stage.skill, place)
  proof one_step_adds_one_wait(old self, self, call, stage.skill)
  prove @timers_match_records()
}

fn Center.give_up_callback(edit self, call: Int) {
  proved require @is_sound() and @is_leaving_agent(call) and @is_ringing(call)
  claim @is_sound()

  @end_call(call, :missed_callback)
}

fn Center.hang_up(edit self, call: Int) {
  proved require @is_sound_except(:hold(call)) and @is_on_hold(call)

  // Nobody hangs up while an agent is free to answer them, or anyone else.
  proved require leaves_nobody_waiting(@roster, @lines, @scenario.skills, @now)
  claim @is_sound()

  @lose_caller(call, :abandoned)
}

// Cuts off a caller who's holding in a closed line, unless they take its offer of a callback.
fn Center.close_on(edit self, hold: Hold) {
  proved require @is_sound_except(:hold(hold.call)) and @is_in_closed_line(hold.call)
  proved require @callers.get(hold.call)?.step == hold.step
  claim @is_sound()

  caller = @caller(hold.call)
  skill = caller.stage().skill
  has_had_offer = @lines[skill].waits[caller.place].offer is not :not_offered
  if @scenario.skills[skill].callback is not none and not has_had_offer {
    @offer_callback(hold.call)
  }

  if @is_holding(hold) { @lose_caller(hold.call, :cut_off) }
}

fn Center.lose_caller(edit self, call: Int, loss: Loss) {
  proved require @is_sound_except(:hold(call)) and @is_on_hold(call)
  proved require loss is :abandoned or @is_in_closed_line(call)
  claim @is_sound()

  caller = @caller(call)
  (skill, place) = (caller.stage().skill, caller.place)
  was_first = @lines[skill].is_first(place)
  @lines[skill].lose(place, loss, @now)
  if was_first { @watch_front(skill) }
  @end_call(call, outcome_of(loss))

  proof one_call_moves(old self, self, call, skill, place)
  proof one_loss_ends_one_call(old self, self, skill, place, loss)
}

table outcome_of(loss: Loss) -> Outcome {
  :abandoned   => :abandoned
  :turned_away => :turned_away
  :cut_off     => :cut_off
}

fn Center.end_call(edit self, call: Int, outcome: Outcome) {
  proved require endings_for(@timers.items(), call) == 0
  proved require if outcome is :missed_callback { has_missed_callback(@lines, call) }
  proved require if loss_of(outcome) is not none { has_lost_wait(@lines, call) }
  claim have_same_endings((old @timers).items(), @timers.items())
  claim keeps_hold_timers((old @timers).items(), @timers.items())
  claim every other: Int {
    @callers.get(other) == if other == call { none } else { (old @callers).get(other) }
  }

  claim @ledger.calls == (old @ledger.calls).with_item_at(call, Call {
    ..(old @ledger.calls)[call],
    outcome,
    ended_at: @now,
  })

  proof no_timer_ends(@timers.items(), call)
  caller = @callers.swap_remove(call) else panic("a call only ends once")
  delay = match outcome {
    :abandoned | :missed_callback | :turned_away | :cut_off => caller.script.delay_after_no_service
    :not_fixed => caller.script.delay_after_no_fix
    :fixed | :in_progress => none
  }

  @ledger.end(call, outcome, will_return: delay is not none, now: @now)
  if delay is some(seconds) and @dialing_time(caller.script, @now + seconds) is some(at) {
    @set_timer(at - @now, :dials(@ledger.calls[call].problem))
  }
}

// Returns when a repeat call is dialed, or none if its customer knows that the line won't reopen.
fn Center.dialing_time(self, script: Script, due: Int) -> Int? {
  delay = script.delay_after_opening else return due
  opens_at = try @hours[script.stages[0].skill].next_open(due)
  if opens_at == due { due } else { opens_at + delay }
}

fn Center.is_holding(self, hold: Hold) -> Bool {
  caller = @callers.get(hold.call) else return false
  caller.step == hold.step and @lines[caller.stage().skill].is_holding(caller.place)
}

fn Center.caller(self, call: Int) -> edit Caller {
  @callers.get(call) else panic("a call in progress has a caller")
}

fn Center.set_timer(edit self, seconds: Int, event: Event) {
  proved require @expects(event, @now + seconds)
  proved require if event is :dials(problem) { @ledger.calls.any(call => call.problem == problem) }
  claim keeps_hold_timers((old @timers).items(), @timers.items())

  @timers.push(Timer { at: @now + seconds, event }, is_sooner)
}
