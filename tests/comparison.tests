import random
import /callcenter { Run, simulate_center }
import /src/customer { Script }
import /src/period { Period }
import /src/scenario { Scenario, Shift }
import ./model { Model, certain_script }
import ./runs { waits_in }
import ./tally { tally_calls, tally_line, tally_problems }
import ./worlds { left_to_chance, outage_world, small_world, with_hours, with_priority }

fn expect_agreement(model: Model) {
  scenario = model.scenario
  run = simulate_center(scenario)
  expect run.talks() == model.talks
  expect run.calls() == model.calls
  expect run.histories() == model.histories
  for skill in 0..scenario.skills.size {
    expect waits_in(run, skill)
      == model.waits.filter(entry => entry.0 == skill).map(entry => entry.1)
  }

  // The second period may be empty or reversed, or reach outside the run.
  var rng = random.new(scenario.seed + 1)
  from = rng.between(-2, scenario.horizon)
  some_period = Period { from, until: from + rng.between(-2, scenario.horizon) }
  for period in [Period { from: 0, until: scenario.horizon }, some_period] {
    expect_same_figures(run, model, period, target_wait: rng.between(-1, 8))
  }
}

fn expect_same_figures(run: Run, model: Model, period: Period, target_wait: Int) {
  expect run.by_call(period, target_wait) == tally_calls(model, period, target_wait)
  expect run.by_problem(period) == tally_problems(model, period)
  for skill in 0..model.scenario.skills.size {
    expect run.by_line(skill, period, target_wait) == tally_line(model, skill, period, target_wait)
  }
}

table Rules | has_hours: Bool | has_priority: Bool {
  neither   | false           | false
  hours     | true            | false
  priority  | false           | true
  both      | true            | true
}

// Chance comes after the hours, so that it varies `after_opening`, and before priority, which makes
// more customers sure to come back.
fn under(rules: Rules, take scenario: Scenario, adds_chance: Bool = false) -> Scenario {
  if rules.has_hours { scenario = with_hours(scenario) }
  if adds_chance { scenario = left_to_chance(scenario) }
  if rules.has_priority { scenario = with_priority(scenario) }
  scenario
}

test "the library agrees with the plain model" {
  scenario = under(each(Rules.neither, :hours, :priority), small_world(u64(each(0..1000))))
  expect_agreement(Model.of(scenario, certain_script))
}

test "the library agrees with the plain model, when customers leave things to chance" {
  rules = each(Rules.neither, :hours, :both)
  scenario = under(rules, small_world(u64(each(0..500))), adds_chance: true)
  expect_agreement(Model.of(scenario, Script.draw))
}

test "the library agrees with the plain model, through a longer run with an outage" {
  scenario = under(each(Rules.all), outage_world(u64(each(0..4))))
  expect_agreement(Model.of(scenario, Script.draw))
}

test "the library agrees with the plain model, when many levels share a ring" {
  levels = [Int.min_value() + 1, -7, -1, 0, 1, 2, 50, 51, Int.max_value()]
  var scenario = small_world(u64(each(0..300)))
  var rng = random.stream(scenario.seed, 2)
  for edit agent in scenario.agents {
    for edit ability in agent.abilities { ability.level = levels[rng.below(levels.size)] }
  }

  for edit skill in scenario.skills {
    for edit ring in skill.rings { ring.min_level = levels[rng.below(levels.size)] }
  }

  expect_agreement(Model.of(scenario, certain_script))
}

test "the library agrees with the plain model, when shifts just touch or just miss each other" {
  var scenario = small_world(u64(each(0..300)))
  var rng = random.stream(scenario.seed, 4)
  for edit agent in scenario.agents {
    agent.shifts = List.filled_by(10, piece => Shift {
      start: 8 * piece + rng.below(2),
      end: 8 * piece + rng.between(8, 9),
    })

    rng.shuffle(edit agent.shifts)
  }

  expect_agreement(Model.of(scenario, certain_script))
}

test "taking callbacks changes nobody's turn, when everyone would have held" (seed: u64) {
  var holding = small_world(seed)
  for edit profile in holding.profiles {
    profile.patience = :fixed(1000)
    profile.patience_loss = 0.0
    profile.accept_callback_chance = 0.0
    profile.miss_callback_chance = 0.0
  }

  var mixed = copy holding
  for edit profile in mixed.profiles { profile.accept_callback_chance = 0.5 }

  expect simulate_center(mixed).talks() == simulate_center(holding).talks()
}

// Demand that's added at the end changes none of them either.
test "customers are the same when the staffing, the hours or the priority change" (seed: u64) {
  var scenario = small_world(seed)
  for edit profile in scenario.profiles {
    profile.route.truncate(1)
    profile.route[0].talk = :exponential(5)
    profile.miss_callback_chance = 0.0
  }

  var lengths = Map<(Int, Int), Int>()
  doubled = Scenario { ..scenario, agents: scenario.agents + scenario.agents }
  var repeats_first = copy scenario
  for edit skill in repeats_first.skills { skill.priority_from_attempt = 2 }
  busier = Scenario { ..scenario, problems: scenario.problems + scenario.problems }
  for plan in [scenario, doubled, with_hours(scenario), repeats_first, busier] {
    run = simulate_center(plan)
    for talk in run.talks() {
      call = run.calls()[talk.call]
      length = talk.end - talk.start
      expect lengths.get_or_insert((call.problem, call.attempt), length) == length
    }
  }
}

// The model borrows the library's draws, so it wouldn't notice if a new draw displaced the others.
test "a seed gives the run that's pinned here" {
  run = simulate_center(outage_world(1))
  dial_checksum = run.calls().sum(call => (call.problem + 1) * call.dialed_at)
  talk_checksum = run.talks().sum(talk => (talk.agent + 1) * talk.end)
  expect [run.calls().size, dial_checksum, talk_checksum] == [1027, 101_184_299, 4_087_945]
}
