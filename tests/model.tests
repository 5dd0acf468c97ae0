// A slow, plain call center to compare the real one with. It visits every second, and tries every
// caller against every agent. It shares the library's record types, and none of its code.
//
// It only handles customers who leave nothing to chance: fixed spreads, and chances of 0 or 1.

import /src/ledger { Call, History, Outcome, Reason }
import /src/line { Wait }
import /src/roster { Talk }
import /src/scenario { Profile, Scenario, Spread, Step }

pub type Model {
  pub scenario: Scenario,
  pub calls: List<Call> = [],
  pub talks: List<Talk> = [],
  pub histories: List<History>,
  // All of the lines together, as a skill and a wait.
  pub waits: List<(Int, Wait)> = [],
  next_calls: List<(Int, Reason)>,
  missed: Set<Int> = Set(),
}

pub fn Model.of(scenario: Scenario) -> Model {
  var model = Model {
    scenario,
    histories: scenario.problems.map(_ => History {}),
    next_calls: scenario.problems.map(problem => (problem.first_call_at, Reason.new_problem)),
  }

  for now in 0..scenario.horizon {
    model.finish_talks(now)
    model.dial(now)
    for index in model.waiting() { model.try_to_answer(index, now) }
    for index in model.waiting() { model.keep_waiting(index, now) }
  }

  model
}

// Says whether a problem's customer would call again after the horizon.
pub fn Model.means_to_call(self, problem: Int) -> Bool {
  @next_calls[problem].0 >= @scenario.horizon
}

fn seconds(spread: Spread) -> Int {
  :fixed(count) = spread else panic("the model draws nothing")
  count
}

fn Model.profile(self, call: Int) -> Profile {
  @scenario.profiles[@scenario.problems[@calls[call].problem].profile]
}

fn Model.step(self, call: Int) -> Step { @profile(call).route[@calls[call].transfers] }

fn Model.join(edit self, call: Int, now: Int) {
  @waits.push(
    (@step(call).skill, Wait { call, joined_at: now, offer: :not_offered, status: :waiting })
  )
}

fn Model.finish_talks(edit self, now: Int) {
  for call in @talks.filter(talk => talk.end == now).map(talk => talk.call).sorted() {
    if @missed.has(call) {
      @end(call, :missed_callback, now)
    } else if @calls[call].transfers + 1 < @profile(call).route.size {
      @calls[call].transfers += 1
      @join(call, now)
    } else {
      @end(call, if @profile(call).fix_chance == 1.0 { :fixed } else { :not_fixed }, now)
    }
  }
}

fn Model.dial(edit self, now: Int) {
  for problem, (at, reason) in copy @next_calls {
    if at != now { continue }
    @histories[problem].calls += 1
    @calls.push(Call { problem, attempt: @histories[problem].calls, reason, dialed_at: now })
    @join(@calls.size - 1, now)
  }
}

fn Model.waiting(self) -> List<Int> {
  List
    .filled_by(@waits.size, index => index)
    .filter(index => @waits[index].1.status is :waiting)
    .sorted_by(index => (@waits[index].1.joined_at, @waits[index].1.call))
}

fn Model.best_agent(self, skill: Int, waited: Int, now: Int) -> Int? {
  var ranked = List<(Int, Int, Int)>()
  for index, agent in @scenario.agents {
    level = agent.abilities.first_where(ability => ability.skill == skill)?.level else continue
    rings = @scenario.skills[skill].rings
    if not rings.any(ring => waited >= ring.after and level >= ring.min_level) { continue }

    shifts = agent.shifts.filter(shift => shift.start <= now < shift.end)
    var free_since = shifts.map(shift => shift.start).min() else continue
    for talk in @talks {
      if talk.agent == index { free_since = max(free_since, talk.end) }
    }

    if free_since <= now { ranked.push((-level, free_since, index)) }
  }

  ranked.min().map(best => best.2)
}

fn Model.try_to_answer(edit self, index: Int, now: Int) {
  (skill, wait) = @waits[index]
  agent = @best_agent(skill, now - wait.joined_at, now) else return
  @waits[index].1.status = :answered(now)

  var length = max(1, seconds(@step(wait.call).talk))
  if wait.offer is :accepted and @profile(wait.call).miss_callback_chance == 1.0 {
    @missed.add(wait.call)
    length = @scenario.skills[skill].callback?.no_answer_seconds else panic("no rule")
  } else if @calls[wait.call].transfers == 0 {
    @calls[wait.call].answered_at = now
  }

  @talks.push(Talk { agent, call: wait.call, skill, start: now, end: now + length })
}

fn Model.keep_waiting(edit self, index: Int, now: Int) {
  (skill, wait) = @waits[index]
  profile = @profile(wait.call)
  if @scenario.skills[skill].callback?.offer_after == now - wait.joined_at {
    accepts = profile.accept_callback_chance == 1.0
    @waits[index].1.offer = if accepts { :accepted } else { :declined }
    if accepts { @calls[wait.call].took_callback = true }
  }

  var patience = F64(seconds(profile.patience))
  for _ in 1..@calls[wait.call].attempt { patience -= patience * profile.patience_loss }
  if @waits[index].1.offer is not :accepted and F64(now - wait.joined_at) >= patience.round() {
    @waits[index].1.status = :abandoned(now)
    @histories[@calls[wait.call].problem].abandoned_calls += 1
    @end(wait.call, :abandoned, now)
  }
}

fn Model.end(edit self, call: Int, outcome: Outcome, now: Int) {
  @calls[call].outcome = outcome
  @calls[call].ended_at = now

  problem = @calls[call].problem
  profile = @profile(call)
  (comeback, reason) = match outcome {
    :abandoned => (profile.after_no_service, Reason.after_abandoning)
    :missed_callback => (profile.after_no_service, Reason.after_missed_callback)
    else => (profile.after_no_fix, Reason.after_no_fix)
  }

  if outcome is :fixed {
    @histories[problem].fate = :resolved(now)
  } else if comeback.chance == 1.0 and @calls[call].attempt < profile.max_calls {
    @next_calls[problem] = (now + max(1, seconds(comeback.delay)), reason)
  } else {
    @histories[problem].fate = :gave_up(now)
  }
}
