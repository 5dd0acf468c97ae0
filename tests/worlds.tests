// Makes small, crowded scenarios, in which many things happen in the same second.

import random { Rng }
import /src/scenario {
  Ability, Agent, CallbackRule, Comeback, Problem, Profile, Ring, Scenario, Shift, Skill, Step,
}

pub fn small_world(seed: u64) -> Scenario {
  var rng = random.new(seed)
  skill_count = rng.between(1, 3)
  horizon = rng.between(1, 80)
  Scenario {
    seed,
    horizon,
    skills: List.filled_by(skill_count, _ => some_skill(edit rng)),
    agents: List.filled_by(rng.below(8), _ => some_agent(skill_count, edit rng)),
    profiles: List.filled_by(4, _ => some_profile(skill_count, edit rng)),
    problems: List.filled_by(rng.below(30), _ => Problem {
      first_call_at: rng.below(horizon),
      profile: rng.below(4),
    }),
  }
}

fn some_skill(edit rng: Rng) -> Skill {
  rings = List.filled_by(rng.between(1, 3), _ => Ring {
    after: 2 * rng.below(4),
    min_level: rng.below(4),
  })

  rule = CallbackRule { offer_after: rng.below(8), no_answer_seconds: rng.between(1, 3) }
  Skill { rings, callback: if rng.chance(0.6) { rule } else { none } }
}

fn some_agent(skill_count: Int, edit rng: Rng) -> Agent {
  var agent = Agent { abilities: [], shifts: [] }
  for skill in 0..skill_count {
    if rng.chance(0.7) {
      agent.abilities.push(Ability { skill, level: rng.between(1, 3) })
    }
  }

  for _ in 0..rng.below(5) {
    start = 5 * rng.below(10)
    agent.shifts.push(Shift { start, end: start + 5 * rng.between(1, 6) })
  }

  agent
}

fn some_profile(skill_count: Int, edit rng: Rng) -> Profile {
  Profile {
    route: List.filled_by(rng.between(1, 3), _ => Step {
      skill: rng.below(skill_count),
      talk: :fixed(rng.below(7)),
    }),
    patience: :fixed(rng.below(14)),
    patience_loss: F64(rng.below(3)) / 2.0,
    accept_callback_chance: F64(rng.below(2)),
    miss_callback_chance: F64(rng.below(2)),
    fix_chance: F64(rng.below(2)),
    after_no_service: Comeback { chance: F64(rng.below(2)), delay: :fixed(rng.below(9)) },
    after_no_fix: Comeback { chance: F64(rng.below(2)), delay: :fixed(rng.below(9)) },
    max_calls: rng.between(1, 5),
  }
}
