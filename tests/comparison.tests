import /callcenter { simulate_center }
import ./model { Model }
import ./worlds { small_world }

fn expect_agreement(seed: u64) {
  scenario = small_world(seed)
  run = simulate_center(scenario)
  model = Model.of(scenario)
  expect run.talks() == model.talks
  expect run.calls() == model.calls
  expect run.histories() == model.histories
  for skill in 0..scenario.skills.size {
    waits = run.waits(skill) else panic("every skill has a line")
    expect waits == model.waits.filter(entry => entry.0 == skill).map(entry => entry.1)
  }
}

test "the library agrees with the plain model" { expect_agreement(u64(each(0..1000))) }

test "taking callbacks changes nobody's turn, when everyone would have held" (seed: u64) {
  var holding = small_world(seed)
  for edit profile in holding.profiles {
    profile.patience = :fixed(1000)
    profile.patience_loss = 0.0
    profile.accept_callback_chance = 0.0
    profile.miss_callback_chance = 0.0
  }

  var mixed = copy holding
  for edit profile in mixed.profiles { profile.accept_callback_chance = 0.5 }

  expect simulate_center(mixed).talks() == simulate_center(holding).talks()
}

test "customers are the same when the staffing changes" (seed: u64) {
  var scenario = small_world(seed)
  for edit profile in scenario.profiles {
    profile.route.truncate(1)
    profile.route[0].talk = :exponential(5)
    profile.miss_callback_chance = 0.0
  }

  var lengths = Map<(Int, Int), Int>()
  for _ in 0..2 {
    run = simulate_center(scenario)
    for talk in run.talks() {
      call = run.calls()[talk.call]
      length = talk.end - talk.start
      expect lengths.get_or_insert((call.problem, call.attempt), length) == length
    }

    scenario.agents = scenario.agents + scenario.agents
  }
}
