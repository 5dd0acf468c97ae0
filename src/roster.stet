// Gives calls to agents, and keeps the record of who talked to whom.

import ./desk { Desk }
import ./routing { Pool, has_skill, pools_for }
import ./scenario { Agent, Skill }

// The time that an agent spent on one step of a call, or on a callback that nobody picked up.
// It runs from `start` up to `end`, which may be after their shift or after the horizon.
pub data Talk { agent: Int, call: Int, skill: Int, start: Int, end: Int }

pub type Roster {
  pub readonly agents: ProofOnly<List<Agent>>,
  // These are in the order that they started.
  pub readonly talks: List<Talk>,
  desks: List<Desk>,
  pools_by_skill: List<List<Pool>>,
}
  claim is_one_at_a_time(@talks)
  claim every talk in @talks { is_skilled_and_on_shift(talk, @agents) }
  claim @desks.size == @agents.size
  claim every talk in @talks { talk.end <= @desks[talk.agent].busy_until }
  claim every agent, desk in @desks {
    every shift in desk.shifts { @agents[agent].shifts.has(shift) }
  }
  claim every skill, pools in @pools_by_skill {
    every pool in pools { pool.is_skilled(@agents, skill) }
  }

pub spec fn is_one_at_a_time(talks: [Talk]) -> Bool {
  every later in 0..talks.size {
    every earlier in 0..later {
      if talks[earlier].agent == talks[later].agent { talks[earlier].end <= talks[later].start }
    }
  }
}

pub spec fn is_skilled_and_on_shift(talk: Talk, agents: [Agent]) -> Bool {
  has_skill(agents, talk.agent, talk.skill)
    and any shift in agents[talk.agent].shifts { shift.start <= talk.start < shift.end }
}

pub fn Roster.new(skills: [Skill], agents: [Agent]) -> Roster {
  claim result.agents == agents

  Roster {
    agents: proof_only(agents),
    talks: [],
    desks: agents.map(agent => Desk(agent.shifts)),
    pools_by_skill: List.filled_by(
      skills.size,
      skill => pools_for(skill, skills[skill].rings, agents),
    ),
  }
}

// Returns `now` if somebody can answer a caller who joined this skill's line at `joined_at`.
// Otherwise it returns a later second before which nobody can, or none if nobody ever will.
pub fn Roster.next_opening(edit self, skill: Int, joined_at: Int, now: Int) -> Int? {
  var soonest: Int? = none
  for edit pool in @pools_by_skill[skill] {
    first = pool.first_free(@desks, now) else continue
    opening = max(first.free_from, joined_at + pool.wait)
    if opening <= now { return now }
    soonest = min(opening, soonest else opening)
  }

  soonest
}

// Gives a call to the free, eligible agent with the highest level. Among equals, it goes to the one
// who has been free the longest. Returns none if there's nobody.
pub fn Roster.assign(
  edit self,
  call: Int,
  skill: Int,
  joined_at: Int,
  now: Int,
  seconds: Int,
) -> Talk? {
  require seconds >= 1
  claim @talks == if result is some(talk) { old @talks + [talk] } else { old @talks }
  claim if result is some(talk) {
    talk.call == call and talk.skill == skill and talk.start == now and talk.end == now + seconds
  }

  agent = try @best_agent(skill, now - joined_at, now)
  talk = Talk { agent, call, skill, start: now, end: now + seconds }
  @desks[agent].busy_until = talk.end
  @talks.push(talk)
  talk
}

fn Roster.best_agent(edit self, skill: Int, waited: Int, now: Int) -> Int? {
  claim if result is some(agent) {
    has_skill(@agents, agent, skill) and @desks[agent].is_free(now)
  }

  for edit pool in @pools_by_skill[skill] {
    if waited < pool.wait { continue }
    first = pool.first_free(@desks, now) else continue
    if first.free_from <= now { return first.agent }
  }

  none
}
