// A slow, plain call center to compare the real one with. It visits every second, and tries every
// caller against every agent. It shares the library's record types, and none of its code.
//
// It's told where each call's choices come from. `certain_script` works them out for customers who
// leave nothing to chance. For the others, it has to be given the library's own draws.

import /src/customer { Script, Stage }
import /src/ledger { Call, History, Outcome, Reason }
import /src/line { Wait }
import /src/roster { Talk }
import /src/scenario { Agent, Comeback, Profile, Scenario, Spread }

pub type Model {
  pub scenario: Scenario,
  script_for: fn(Profile, u64, Int, Int) -> Script,
  pub calls: List<Call> = [],
  // There's one for each call.
  scripts: List<Script> = [],
  pub talks: List<Talk> = [],
  pub histories: List<History>,
  // All of the lines together, as a skill and a wait.
  pub waits: List<(Int, Wait)> = [],
  next_calls: List<(Int, Reason)>,
  missed: Set<Int> = Set(),
  // The problems whose next call is waiting for its line to open, and those that have moved it.
  postponed: Set<Int> = Set(),
  moved: Set<Int> = Set(),
}

pub fn Model.of(
  scenario: Scenario,
  take script_for: fn(Profile, u64, Int, Int) -> Script,
) -> Model {
  var model = Model {
    scenario,
    script_for,
    histories: scenario.problems.map(_ => History {}),
    next_calls: scenario.problems.map(problem => (problem.first_call_at, Reason.new_problem)),
  }

  for now in 0..scenario.horizon {
    model.finish_talks(now)
    model.move_repeat_calls(now)
    model.dial(now)
    for index in model.waiting() { model.try_to_answer(index, now) }
    for index in model.waiting() { model.keep_waiting(index, now) }
    for index in model.waiting() { model.clear_if_closed(index, now) }
  }

  model
}

// Says whether a problem's customer would call again after the horizon.
pub fn Model.means_to_call(self, problem: Int) -> Bool {
  @next_calls[problem].0 >= @scenario.horizon
}

// Only for a profile with fixed spreads, and chances of 0 or 1.
pub fn certain_script(profile: Profile, _seed: u64, _problem: Int, attempt: Int) -> Script {
  var patience = F64(seconds(profile.patience))
  for _ in 1..attempt { patience -= patience * profile.patience_loss }

  has_calls_left = attempt < profile.max_calls
  Script {
    stages: profile.route.map(step => Stage {
      skill: step.skill,
      patience: patience.round().to_int() else panic("patience is a small number"),
      talk: max(1, seconds(step.talk)),
      accepts_callback: profile.accept_callback_chance == 1.0,
      misses_callback: profile.miss_callback_chance == 1.0,
    }),
    is_fixed: profile.fix_chance == 1.0,
    delay_after_no_service: certain_delay(profile.after_no_service, has_calls_left),
    delay_after_no_fix: certain_delay(profile.after_no_fix, has_calls_left),
    delay_after_opening: profile.after_opening.map(spread => seconds(spread)),
  }
}

fn certain_delay(comeback: Comeback, has_calls_left: Bool) -> Int? {
  if has_calls_left and comeback.chance == 1.0 { max(1, seconds(comeback.delay)) } else { none }
}

fn seconds(spread: Spread?) -> Int {
  some(:fixed(count)) = spread else panic("the model draws nothing")
  count
}

fn Model.stage(self, call: Int) -> Stage { @scripts[call].stages[@calls[call].transfers] }

fn Model.join(edit self, call: Int, now: Int) {
  @waits.push(
    (@stage(call).skill, Wait { call, joined_at: now, offer: :not_offered, status: :waiting })
  )
}

fn Model.finish_talks(edit self, now: Int) {
  for call in @talks.filter(talk => talk.end == now).map(talk => talk.call).sorted() {
    if @missed.has(call) {
      @end(call, :missed_callback, now)
    } else if @calls[call].transfers + 1 < @scripts[call].stages.size {
      @calls[call].transfers += 1
      @join(call, now)
      @clear_if_closed(@waits.size - 1, now)
    } else {
      @end(call, if @scripts[call].is_fixed { :fixed } else { :not_fixed }, now)
    }
  }
}

// A customer who knows the hours puts their call off a second at a time, until the line opens.
fn Model.move_repeat_calls(edit self, now: Int) {
  for problem, (at, _) in copy @next_calls {
    if at != now or @moved.has(problem) { continue }
    last = @calls.find_last_where(call => call.problem == problem) else continue
    delay = @scripts[last].delay_after_opening else continue
    profile = @scenario.profiles[@scenario.problems[problem].profile]
    if not @is_open(profile.route[0].skill, now) {
      @postponed.add(problem)
      @next_calls[problem].0 += 1
    } else if @postponed.has(problem) {
      @moved.add(problem)
      @next_calls[problem].0 += delay
    }
  }
}

fn Model.dial(edit self, now: Int) {
  for problem, (at, reason) in copy @next_calls {
    if at != now { continue }
    @postponed.swap_remove(problem)
    @moved.swap_remove(problem)
    @histories[problem].calls += 1
    @calls.push(Call { problem, attempt: @histories[problem].calls, reason, dialed_at: now })
    profile = @scenario.profiles[@scenario.problems[problem].profile]
    @scripts.push(@script_for(profile, @scenario.seed, problem, @histories[problem].calls))
    @join(@calls.size - 1, now)
    if not @is_open(profile.route[0].skill, now) {
      @waits[@waits.size - 1].1.status = :turned_away(now)
      @histories[problem].closed_calls += 1
      @end(@calls.size - 1, :turned_away, now)
    }
  }
}

fn Model.waiting(self) -> List<Int> {
  List
    .filled_by(@waits.size, index => index)
    .filter(index => @waits[index].1.status is :waiting)
    .sorted_by(index => (@waits[index].1.joined_at, @waits[index].1.call))
}

fn works_at(agent: Agent, second: Int) -> Bool {
  agent.shifts.any(shift => shift.start <= second < shift.end)
}

pub fn Model.is_open(self, skill: Int, second: Int) -> Bool {
  periods = @scenario.skills[skill].hours else return true
  periods.any(period => period.start <= second < period.end)
}

fn level_in(skill: Int, agent: Agent) -> Int? {
  agent.abilities.first_where(ability => ability.skill == skill)?.level
}

fn Model.admits(self, skill: Int, level: Int, waited: Int) -> Bool {
  @scenario.skills[skill].rings.any(ring => waited >= ring.after and level >= ring.min_level)
}

fn Model.best_agent(self, skill: Int, waited: Int, now: Int) -> Int? {
  var ranked = List<(Int, Int, Int)>()
  for index, agent in @scenario.agents {
    level = level_in(skill, agent) else continue
    if not @admits(skill, level, waited) { continue }

    if not works_at(agent, now) { continue }
    var free_since = now
    while works_at(agent, free_since - 1) { free_since -= 1 }
    for talk in @talks {
      if talk.agent == index { free_since = max(free_since, talk.end) }
    }

    if free_since <= now { ranked.push((-level, free_since, index)) }
  }

  ranked.min().map(best => best.2)
}

// A caller who's passed over has still waited the longest, so the next agent is found for them too.
fn Model.try_to_answer(edit self, index: Int, now: Int) {
  (skill, wait) = @waits[index]
  if not @is_open(skill, now) { return }
  while @waits[index].1.status is :waiting {
    agent = @best_agent(skill, now - wait.joined_at, now) else return
    @answer(@priority_call_for(agent, skill, now) else index, agent, now)
  }
}

// Returns the line's longest-waiting call with priority, if this agent should take it.
fn Model.priority_call_for(self, agent: Int, skill: Int, now: Int) -> Int? {
  from_attempt = try @scenario.skills[skill].priority_from_attempt
  level = try level_in(skill, @scenario.agents[agent])
  for index in @waiting() {
    (line, wait) = @waits[index]
    if line != skill { continue }
    if @calls[wait.call].attempt >= from_attempt {
      return if @admits(skill, level, now - wait.joined_at) { index } else { none }
    }

    if wait.offer is :accepted { return none }
  }

  none
}

fn Model.answer(edit self, index: Int, agent: Int, now: Int) {
  (skill, wait) = @waits[index]
  @waits[index].1.status = :answered(now)

  var length = @stage(wait.call).talk
  if wait.offer is :accepted and @stage(wait.call).misses_callback {
    @missed.add(wait.call)
    @waits[index].1.missed_callback = true
    length = @scenario.skills[skill].callback?.no_answer_seconds else panic("no rule")
  } else if @calls[wait.call].transfers == 0 {
    @calls[wait.call].answered_at = now
  }

  @talks.push(Talk { agent, call: wait.call, skill, start: now, end: now + length })
}

fn Model.offer(edit self, index: Int) {
  call = @waits[index].1.call
  accepts = @stage(call).accepts_callback
  @waits[index].1.offer = if accepts { :accepted } else { :declined }
  if accepts { @calls[call].took_callback = true }
}

fn Model.keep_waiting(edit self, index: Int, now: Int) {
  (skill, wait) = @waits[index]
  stage = @stage(wait.call)
  if @scenario.skills[skill].callback?.offer_after == now - wait.joined_at { @offer(index) }

  if @waits[index].1.offer is not :accepted and now - wait.joined_at >= stage.patience {
    @waits[index].1.status = :abandoned(now)
    @histories[@calls[wait.call].problem].abandoned_calls += 1
    @end(wait.call, :abandoned, now)
  }
}

fn Model.clear_if_closed(edit self, index: Int, now: Int) {
  (skill, wait) = @waits[index]
  if @is_open(skill, now) { return }
  if @scenario.skills[skill].callback is not none and wait.offer is :not_offered { @offer(index) }

  if @waits[index].1.offer is not :accepted {
    @waits[index].1.status = :cut_off(now)
    @histories[@calls[wait.call].problem].closed_calls += 1
    @end(wait.call, :cut_off, now)
  }
}

fn Model.end(edit self, call: Int, outcome: Outcome, now: Int) {
  @calls[call].outcome = outcome
  @calls[call].ended_at = now

  problem = @calls[call].problem
  script = @scripts[call]
  (delay, reason) = match outcome {
    :abandoned => (script.delay_after_no_service, Reason.after_abandoning)
    :missed_callback => (script.delay_after_no_service, Reason.after_missed_callback)
    :turned_away | :cut_off => (script.delay_after_no_service, Reason.after_closed)
    else => (script.delay_after_no_fix, Reason.after_no_fix)
  }

  if outcome is :fixed {
    @histories[problem].fate = :resolved(now)
  } else if delay is some(later) {
    @next_calls[problem] = (now + later, reason)
  } else {
    @histories[problem].fate = :gave_up(now)
  }
}
