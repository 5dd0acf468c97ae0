// Small scenarios for tests to start from.

import ./scenario { Ability, Agent, Problem, Profile, Ring, Scenario, Shift, Skill, Step }

// A skill that any agent who has it may answer at once. It has no callbacks, hours or priority.
pub fn plain_skill() -> Skill { Skill { rings: [Ring { after: 0, min_level: 1 }] } }

pub fn agent_with(skills: [Int], level: Int = 1, start: Int = 0, end: Int = 1000) -> Agent {
  Agent { abilities: skills.map(skill => Ability { skill, level }), shifts: [Shift { start, end }] }
}

// One agent, and customers who call at these times, hold for 60 seconds and talk for 100.
pub fn one_desk(first_calls: [Int]) -> Scenario {
  Scenario {
    seed: 1,
    horizon: 1000,
    skills: [plain_skill()],
    agents: [agent_with([0])],
    profiles: [Profile { route: [Step { skill: 0, talk: :fixed(100) }], patience: :fixed(60) }],
    problems: first_calls.map(first_call_at => Problem { first_call_at, profile: 0 }),
  }
}
