// Finds the agent for a caller, among those whom the caller's wait has made eligible.

import ./desk { Desk, is_in_order }
import ./scenario { Agent, Ring }

// Says whether the rings let this agent answer a caller who has waited this long in a skill's line.
pub spec fn is_eligible(agent: Agent, skill: Int, rings: [Ring], waited: Int) -> Bool {
  level_of(agent, skill) is some(level) and admits(rings, level, waited)
}

pub spec fn admits(rings: [Ring], level: Int, waited: Int) -> Bool {
  any ring in rings { ring.after <= waited and ring.min_level <= level }
}

// A valid scenario gives an agent each skill at most once.
pub spec fn level_of(agent: Agent, skill: Int) -> Int? {
  agent.abilities[try agent.abilities.find_where(ability => ability.skill == skill)].level
}

// Returns how long a caller waits before agents of this level may answer, or none if they never
// may.
pub fn wait_to_admit(rings: [Ring], level: Int) -> Int? {
  claim (result is none) == every ring in rings { level < ring.min_level }
  claim if result is some(wait) {
    any ring in rings { ring.min_level <= level and ring.after == wait }
  }

  // A later, stricter ring doesn't shut out an agent whom an earlier one admits.
  claim every ring in rings {
    if ring.min_level <= level { result is some(wait) and wait <= ring.after }
  }

  rings.filter(ring => ring.min_level <= level).min_by(ring => ring.after)?.after
}

// The agents who have one skill at one level. They may answer a caller who has waited `wait`.
pub data Pool { level: Int, wait: Int, members: Heap<Member> }

// `free_from` may be out of date, since the agent may have taken a call from another pool or ended
// a shift. It's never too late, so only the member on top of the heap needs to be corrected.
pub data Member { free_from: Int, agent: Int }

fn is_free_sooner(a: Member, b: Member) -> Bool { (a.free_from, a.agent) < (b.free_from, b.agent) }

pub spec fn has_skill(agents: [Agent], agent: Int, skill: Int) -> Bool {
  0 <= agent < agents.size and any ability in agents[agent].abilities { ability.skill == skill }
}

pub spec fn Pool.is_skilled(self, agents: [Agent], skill: Int) -> Bool {
  every member in @members.items() { has_skill(agents, member.agent, skill) }
}

pub spec fn Pool.has(self, agent: Int) -> Bool {
  any member in @members.items() { member.agent == agent }
}

// The pool has only agents of its level, and opens exactly when the rings admit that level.
pub spec fn Pool.follows(self, agents: [Agent], skill: Int, rings: [Ring]) -> Bool {
  admits(rings, @level, @wait)
    and (every ring in rings { @level < ring.min_level or @wait <= ring.after })
    and every member in @members.items() {
      0 <= member.agent < agents.size and level_of(agents[member.agent], skill) == @level
    }
}

// The agent is in the pool, and isn't thought to be busy at this second.
pub spec fn Pool.expects(self, agent: Int, second: Int) -> Bool {
  any member in @members.items() { member.agent == agent and member.free_from <= second }
}

// The pool overlooks nobody of its level who is free at `now` or later.
pub spec fn Pool.misses_nobody(self, agents: [Agent], skill: Int, desks: [Desk], now: Int) -> Bool {
  desks.size == agents.size and every agent, desk in desks {
    every second: Int {
      if level_of(agents[agent], skill) == @level and now <= second and desk.is_free(second) {
        @expects(agent, second)
      }
    }
  }
}

pub spec fn Pool.is_ordered(self) -> Bool { is_heap(@members.items(), is_free_sooner) }

// Each agent whom any ring admits has a pool for their level.
pub spec fn has_every_level(pools: [Pool], agents: [Agent], skill: Int, rings: [Ring]) -> Bool {
  every agent in agents {
    if level_of(agent, skill) is some(level) and (any ring in rings { ring.min_level <= level }) {
      any pool in pools { pool.level == level }
    }
  }
}

// Returns a skill's pools, with the highest level first.
pub fn pools_for(skill: Int, rings: [Ring], agents: [Agent]) -> List<Pool> {
  claim every pool in result { pool.is_skilled(agents, skill) }
  claim every pool in result { pool.follows(agents, skill, rings) and pool.is_ordered() }
  claim has_every_level(result, agents, skill, rings)
  claim every pool in result {
    every index, agent in agents {
      if level_of(agent, skill) == pool.level { pool.expects(index, 0) }
    }
  }

  var levels = agents.filter_map(agent => level_in(skill, agent)).sorted()
  levels.dedup()

  var pools = List<Pool>()
  for at, level in reverse levels {
    invariant every done in levels[at..] {
      if any ring in rings { ring.min_level <= done } {
        any pool in pools { pool.level == done }
      }
    }

    wait = wait_to_admit(rings, level) else continue
    pools.push(Pool { level, wait, members: members_at(skill, level, agents) })
  }

  pools
}

fn members_at(skill: Int, level: Int, agents: [Agent]) -> Heap<Member> {
  claim every member in result.items() { has_skill(agents, member.agent, skill) }
  claim is_heap(result.items(), is_free_sooner)
  claim every member in result.items() { level_of(agents[member.agent], skill) == level }
  claim every index, agent in agents {
    if level_of(agent, skill) == level { result.items().has(Member { free_from: 0, agent: index }) }
  }

  var members = Heap<Member>()
  for index, agent in agents {
    if level_in(skill, agent) == level {
      members.push(Member { free_from: 0, agent: index }, is_free_sooner)
    }
  }

  members
}

fn level_in(skill: Int, agent: Agent) -> Int? {
  claim result == level_of(agent, skill)

  agent.abilities.first_where(ability => ability.skill == skill)?.level
}

// Returns the member who has been free the longest, or else who will be free first.
pub fn Pool.first_free(edit self, desks: [Desk], now: Int) -> Member? {
  claim if result is some(first) { (old self).has(first.agent) }
  claim if result is some(first) and first.free_from <= now { desks[first.agent].is_free(now) }
  claim every member in @members.items() { (old self).has(member.agent) }
  proved require @is_ordered() and every desk in desks { is_in_order(desk.shifts) }
  claim @is_ordered() and @level == old @level and @wait == old @wait

  // Correcting the pool loses nobody who will be free, and none of them is free before the result.
  claim every agent, desk in desks {
    every second: Int {
      if now <= second and desk.is_free(second) and (old self).expects(agent, second) {
        @expects(agent, second)
      }
    }
  }

  claim every member in @members.items() {
    result is some(first) and first.free_from <= member.free_from
  }

  loop {
    top = try @members.peek()
    match desks[top.agent].free_from(now) {
      none => @members.pop(is_free_sooner)
      some(free_from) if free_from == top.free_from => return top
      some(free_from) => @members.replace_first(Member { ..top, free_from }, is_free_sooner)
    }
  }
}
