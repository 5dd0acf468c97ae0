// Makes crowded scenarios, in which many things happen in the same second.

import random { Rng }
import /src/scenario {
  Ability, Agent, Bounds, CallbackRule, Comeback, Problem, Profile, Ring, Scenario, Shift, Skill,
  Spread, Step,
}

// Its customers leave nothing to chance.
pub fn small_world(seed: u64) -> Scenario {
  var rng = random.new(seed)
  skill_count = rng.between(1, 3)
  horizon = rng.between(1, 80)
  Scenario {
    seed,
    horizon,
    skills: List.filled_by(skill_count, _ => some_skill(edit rng)),
    agents: List.filled_by(rng.below(8), _ => some_agent(skill_count, edit rng)),
    profiles: List.filled_by(4, _ => some_profile(skill_count, edit rng)),
    problems: List.filled_by(rng.below(30), _ => Problem {
      first_call_at: rng.below(horizon),
      profile: rng.below(4),
    }),
  }
}

// Gives every profile spreads that vary, and chances between 0 and 1.
pub fn left_to_chance(take scenario: Scenario) -> Scenario {
  var rng = random.stream(scenario.seed, 1)
  for edit profile in scenario.profiles {
    for edit step in profile.route { step.talk = some_spread(4, edit rng) }
    profile.patience = some_spread(10, edit rng)
    profile.patience_loss = rng.float()
    profile.accept_callback_chance = rng.float()
    profile.miss_callback_chance = rng.float()
    profile.fix_chance = rng.float()
    profile.after_no_service = Comeback { chance: rng.float(), delay: some_spread(6, edit rng) }
    profile.after_no_fix = Comeback { chance: rng.float(), delay: some_spread(6, edit rng) }
    if profile.after_opening is not none { profile.after_opening = some_spread(4, edit rng) }
  }

  scenario
}

// Gives most lines hours, in periods that may touch, overlap or run past the horizon. About half of
// the profiles know them.
pub fn with_hours(take scenario: Scenario) -> Scenario {
  var rng = random.stream(scenario.seed, 5)
  horizon = scenario.horizon
  for edit skill in scenario.skills {
    if rng.chance(0.2) { continue }
    skill.hours = List.filled_by(rng.below(3 + horizon / 6), _ => {
      start = rng.below(horizon)
      Shift { start, end: start + rng.between(1, 16) }
    })
  }

  for edit profile in scenario.profiles {
    if rng.chance(0.5) { profile.after_opening = :fixed(2 * rng.below(5)) }
  }

  scenario
}

// Gives most lines priority, and makes customers come back more so that many calls have it.
pub fn with_priority(take scenario: Scenario) -> Scenario {
  var rng = random.stream(scenario.seed, 7)
  for edit skill in scenario.skills {
    if rng.chance(0.8) { skill.priority_from_attempt = rng.between(2, 3) }
  }

  for edit profile in scenario.profiles {
    profile.max_calls += 2
    if rng.chance(0.5) { profile.after_no_service.chance = 1.0 }
    if rng.chance(0.5) { profile.after_no_fix.chance = 1.0 }
  }

  scenario
}

// 25 agents work eight days of 100 seconds, and a third of the problems come on the second day.
pub fn outage_world(seed: u64) -> Scenario {
  var rng = random.new(seed)
  var agents = List.filled_by(25, _ => some_agent(4, edit rng))
  for edit agent in agents {
    agent.shifts = agent.shifts.flat_map(shift => List.filled_by(8, day => Shift {
      start: shift.start + 100 * day,
      end: shift.end + 100 * day,
    }))
  }

  left_to_chance(Scenario {
    seed,
    horizon: 800,
    skills: List.filled_by(4, _ => some_skill(edit rng)),
    agents,
    profiles: List.filled_by(8, _ => some_profile(4, edit rng)),
    problems: List.filled_by(600, index => Problem {
      first_call_at: if index % 3 == 0 { rng.between(110, 130) } else { rng.below(800) },
      profile: rng.below(8),
    }),
  })
}

// Gives the same seconds as pieces in any order, which may touch, overlap or repeat.
pub fn recut(shifts: [Shift], edit rng: Rng) -> List<Shift> {
  var pieces = List<Shift>()
  for shift in shifts {
    var covered = shift.start
    while covered < shift.end {
      start = if rng.chance(0.7) { covered } else { rng.between(shift.start, covered) }
      end = rng.between(start + 1, min(shift.end, covered + 6))
      pieces.push(Shift { start, end })
      covered = max(covered, end)
    }
  }

  rng.shuffle(edit pieces)
  pieces
}

fn some_spread(mean: Int, edit rng: Rng) -> Spread {
  if rng.chance(0.5) { :exponential(mean) } else { :uniform(Bounds { low: 0, high: 2 * mean }) }
}

fn some_skill(edit rng: Rng) -> Skill {
  rings = List.filled_by(rng.between(1, 3), _ => Ring {
    after: 2 * rng.below(4),
    min_level: rng.below(4),
  })

  rule = CallbackRule { offer_after: rng.below(8), no_answer_seconds: rng.between(1, 3) }
  Skill { rings, callback: if rng.chance(0.6) { rule } else { none } }
}

fn some_agent(skill_count: Int, edit rng: Rng) -> Agent {
  var agent = Agent { abilities: [], shifts: [] }
  for skill in 0..skill_count {
    if rng.chance(0.7) {
      agent.abilities.push(Ability { skill, level: rng.between(1, 3) })
    }
  }

  for _ in 0..rng.below(5) {
    start = 5 * rng.below(10)
    agent.shifts.push(Shift { start, end: start + 5 * rng.between(1, 6) })
  }

  agent
}

fn some_profile(skill_count: Int, edit rng: Rng) -> Profile {
  Profile {
    route: List.filled_by(rng.between(1, 3), _ => Step {
      skill: rng.below(skill_count),
      talk: :fixed(rng.below(7)),
    }),
    patience: :fixed(rng.below(14)),
    patience_loss: F64(rng.below(3)) / 2.0,
    accept_callback_chance: F64(rng.below(2)),
    miss_callback_chance: F64(rng.below(2)),
    fix_chance: F64(rng.below(2)),
    after_no_service: Comeback { chance: F64(rng.below(2)), delay: :fixed(rng.below(9)) },
    after_no_fix: Comeback { chance: F64(rng.below(2)), delay: :fixed(rng.below(9)) },
    max_calls: rng.between(1, 5),
  }
}
