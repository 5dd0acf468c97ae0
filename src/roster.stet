// Gives calls to agents, and keeps the record of who talked to whom.

import ./desk { Desk }
import ./routing {
  Pool, admits, has_every_pool, has_skill, is_above, is_eligible, level_of, are_in_order_of_wait,
  pools_for, teams_of,
}
import ./scenario { Agent, Skill }
import ./stretches { are_apart, have_same_seconds, is_on_shift }

// The time that an agent spent on one step of a call, or on a callback that nobody picked up.
// It runs from `start` up to `end`, which may be after their shift or after the horizon.
pub data Talk { agent: Int, call: Int, skill: Int, start: Int, end: Int }

pub type Roster {
  pub readonly agents: ProofOnly<List<Agent>>,
  pub readonly skills: ProofOnly<List<Skill>>,
  // These are in the order that they started.
  pub readonly talks: List<Talk>,
  desks: List<Desk>,
  pools_by_skill: List<List<Pool>>,
  // The pools forget the agents whose shifts are over, so time mustn't go back before this.
  latest: Size = 0,
}
  claim is_one_at_a_time(@talks)
  claim every talk in @talks { is_skilled_and_on_shift(talk, @agents) }
  claim @desks.size == @agents.size
  claim every talk in @talks { talk.end <= @desks[talk.agent].busy_until }
  claim @pools_by_skill.size == @skills.size
  claim every agent, desk in @desks {
    are_apart(desk.stretches) and have_same_seconds(desk.stretches, @agents[agent].shifts)
  }
  claim every agent, desk in @desks {
    desk.busy_until == 0
      or any talk in @talks { talk.agent == agent and talk.end == desk.busy_until }
  }
  claim every skill, pools in @pools_by_skill {
    are_in_order_of_wait(pools) and has_every_pool(pools, @agents, skill, @skills[skill].rings)
  }
  claim every skill, pools in @pools_by_skill {
    every pool in pools {
      pool.is_ordered() and pool.follows(@agents, skill, @skills[skill].rings)
    }
  }
  claim every skill, pools in @pools_by_skill {
    every pool in pools {
      pool.misses_nobody(@agents, skill, @skills[skill].rings, @desks, @latest)
    }
  }

pub spec fn is_one_at_a_time(talks: [Talk]) -> Bool {
  every later in 0..talks.size {
    every earlier in 0..later {
      if talks[earlier].agent == talks[later].agent { talks[earlier].end <= talks[later].start }
    }
  }
}

pub spec fn is_skilled_and_on_shift(talk: Talk, agents: [Agent]) -> Bool {
  has_skill(agents, talk.agent, talk.skill) and is_on_shift(agents[talk.agent].shifts, talk.start)
}

// The agent is on shift and done with their talks, and the rings admit them for this caller.
pub spec fn Roster.can_answer(self, agent: Int, skill: Int, joined_at: Int, second: Int) -> Bool {
  0 <= agent < @agents.size
    and 0 <= skill < @skills.size
    and is_eligible(@agents[agent], skill, @skills[skill].rings, second - joined_at)
    and is_on_shift(@agents[agent].shifts, second)
    and every talk in @talks { talk.agent != agent or talk.end <= second }
}

// `assign` and `earliest_answer` claim to follow `can_answer` exactly, so this holds for them too.
pub proof fn waiting_longer_loses_no_agent(
  roster: Roster,
  agent: Int,
  skill: Int,
  joined_at: Int,
  sooner: Int,
  now: Int,
) {
  require sooner <= joined_at
  claim if roster.can_answer(agent, skill, joined_at, now) {
    roster.can_answer(agent, skill, sooner, now)
  }
}

// The agent is free, and a pool that this wait admits expects them to be.
spec fn Roster.is_pooled(self, agent: Int, skill: Int, waited: Int, second: Int) -> Bool {
  @desks[agent].is_free(second)
    and any pool in @pools_by_skill[skill] { pool.wait <= waited and pool.expects(agent, second) }
}

// A ring that admits a level admits all those above it.
proof fn better_agents_are_pooled_no_later(roster: Roster, skill: Int, index: Int, level: Int) {
  require 0 <= skill < roster.skills.size and 0 <= index < roster.pools_by_skill[skill].size

  spec rings = roster.skills[skill].rings
  spec pools = roster.pools_by_skill[skill]

  require admits(rings, level, pools[index].wait)

  claim every agent, desk in roster.desks {
    if desk.is_free(roster.latest) and is_above(roster.agents[agent], skill, level) {
      any pool in pools[..index + 1] {
        pool.wait <= pools[index].wait and pool.expects(agent, roster.latest)
      }
    }
  }
}

pub fn Roster.new(skills: [Skill], agents: [Agent]) -> Roster {
  proved require every agent in agents { agent.is_valid(skills.size) }
  claim result.agents == agents and result.skills == skills and result.talks.is_empty()

  given_agents: ProofOnly<List<Agent>> = proof_only(agents)
  teams = teams_of(agents, skills.size)
  Roster {
    agents: given_agents,
    skills: proof_only(skills),
    talks: [],
    desks: agents.map(agent => Desk(agent.shifts)),
    pools_by_skill: List.filled_by(
      skills.size,
      skill => pools_for(skill, skills[skill].rings, teams, given_agents),
    ),
  }
}

// Returns `now` if somebody can answer a caller who joined this skill's line at `joined_at`.
// Otherwise it returns a later second before which nobody can, or none if nobody ever will.
pub fn Roster.earliest_answer(edit self, skill: Int, joined_at: Int, now: Int) -> Int? {
  require now >= @latest
  claim if result is some(at) { at >= now }
  claim if result == now {
    any agent in 0..@agents.size { @can_answer(agent, skill, joined_at, now) }
  }

  claim every agent in 0..@agents.size {
    every second: Int {
      if now <= second and @can_answer(agent, skill, joined_at, second) {
        result is some(at) and at <= second
      }
    }
  }

  prove every agent in 0..@agents.size {
    every second: Int {
      if now <= second and @can_answer(agent, skill, joined_at, second) {
        @is_pooled(agent, skill, second - joined_at, second)
      }
    }
  }

  @latest = now
  var soonest: Int? = none
  for index, edit pool in @pools_by_skill[skill] {
    invariant identical(@pools_by_skill[skill][index..], (old @pools_by_skill)[skill][index..])
    invariant every done in (old @pools_by_skill)[skill][..index] {
      every agent, desk in @desks {
        every second: Int {
          if now <= second
              and joined_at + done.wait <= second
              and desk.is_free(second)
              and done.expects(agent, second) {
            soonest is some(at) and at <= second
          }
        }
      }
    }

    first = pool.first_free(@desks, now) else continue
    ready_at = max(first.free_from, joined_at + pool.wait)
    prove if ready_at <= now {
      is_eligible(@agents[first.agent], skill, @skills[skill].rings, now - joined_at)
    }

    if ready_at <= now { return now }
    soonest = min(ready_at, soonest else ready_at)
  }

  soonest
}

// Gives a call to the free, eligible agent with the highest level. Among equals, it goes to the one
// who has been free the longest. Returns none if there's nobody.
pub fn Roster.assign(
  edit self,
  call: Int,
  skill: Int,
  joined_at: Int,
  now: Int,
  seconds: Int,
) -> Talk? {
  require seconds >= 1 and now >= @latest
  claim if result is some(talk) { (old self).can_answer(talk.agent, skill, joined_at, now) }
  claim every agent in 0..@agents.size {
    if (old self).can_answer(agent, skill, joined_at, now) { result is not none }
  }

  claim every agent in 0..@agents.size {
    if (old self).can_answer(agent, skill, joined_at, now) and result is some(talk) {
      level_of(@agents[talk.agent], skill) is some(level)
        and not is_above(@agents[agent], skill, level)
    }
  }

  claim @talks == if result is some(talk) { old @talks + [talk] } else { old @talks }
  claim if result is some(talk) {
    talk.call == call and talk.skill == skill and talk.start == now and talk.end == now + seconds
  }

  @latest = now
  agent = try @best_agent(skill, now - joined_at, now)
  talk = Talk { agent, call, skill, start: now, end: now + seconds }
  @desks[agent].busy_until = talk.end
  @talks.push(talk)
  talk
}

fn Roster.best_agent(edit self, skill: Int, waited: Int, now: Int) -> Int? {
  proved require now == @latest
  claim 0 <= skill < @skills.size
  claim if result is some(agent) {
    has_skill(@agents, agent, skill)
      and @desks[agent].is_free(now)
      and is_eligible(@agents[agent], skill, @skills[skill].rings, waited)
  }

  claim every agent, desk in @desks {
    if desk.is_free(now) and is_eligible(@agents[agent], skill, @skills[skill].rings, waited) {
      result is some(best)
        and level_of(@agents[best], skill) is some(level)
        and not is_above(@agents[agent], skill, level)
    }
  }

  for index, edit pool in @pools_by_skill[skill] {
    invariant identical(@pools_by_skill[skill][index..], (old @pools_by_skill)[skill][index..])
    invariant every done in (old @pools_by_skill)[skill][..index] {
      every agent, desk in @desks {
        not (done.wait <= waited and desk.is_free(now) and done.expects(agent, now))
      }
    }

    if waited < pool.wait { continue }
    first = pool.first_free(@desks, now) else continue
    if first.free_from > now { continue }

    // A better agent would be in this pool, which has put its best first.
    prove level_of(@agents[first.agent], skill) == first.level
    proof better_agents_are_pooled_no_later(old self, skill, index, first.level)

    return first.agent
  }

  none
}
