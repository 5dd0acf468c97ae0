// Finds the agent for a caller, among those whom the caller's wait has made eligible.

import ./desk { Desk }
import ./scenario { Agent, Ring }

// Returns how long a caller waits before agents of this level may answer, or none if they never
// may.
pub fn wait_to_admit(rings: [Ring], level: Int) -> Int? {
  claim (result is none) == every ring in rings { level < ring.min_level }
  claim if result is some(wait) {
    any ring in rings { ring.min_level <= level and ring.after == wait }
  }

  // A later, stricter ring doesn't shut out an agent whom an earlier one admits.
  claim every ring in rings {
    if ring.min_level <= level { result is some(wait) and wait <= ring.after }
  }

  rings.filter(ring => ring.min_level <= level).min_by(ring => ring.after)?.after
}

// The agents who have one skill at one level. They may answer a caller who has waited `wait`.
pub data Pool { wait: Int, members: Heap<Member> }

// `free_from` may be out of date, since the agent may have taken a call from another pool or ended
// a shift. It's never too late, so only the member on top of the heap needs to be corrected.
pub data Member { free_from: Int, agent: Int }

fn is_free_sooner(a: Member, b: Member) -> Bool { (a.free_from, a.agent) < (b.free_from, b.agent) }

pub spec fn has_skill(agents: [Agent], agent: Int, skill: Int) -> Bool {
  0 <= agent < agents.size and any ability in agents[agent].abilities { ability.skill == skill }
}

pub spec fn Pool.is_skilled(self, agents: [Agent], skill: Int) -> Bool {
  every member in @members.items() { has_skill(agents, member.agent, skill) }
}

pub spec fn Pool.has(self, agent: Int) -> Bool {
  any member in @members.items() { member.agent == agent }
}

// Returns a skill's pools, with the highest level first.
pub fn pools_for(skill: Int, rings: [Ring], agents: [Agent]) -> List<Pool> {
  claim every pool in result { pool.is_skilled(agents, skill) }

  var levels = agents.filter_map(agent => level_in(skill, agent)).sorted()
  levels.dedup()

  var pools = List<Pool>()
  for level in reverse levels {
    wait = wait_to_admit(rings, level) else continue
    pools.push(Pool { wait, members: members_at(skill, level, agents) })
  }

  pools
}

fn members_at(skill: Int, level: Int, agents: [Agent]) -> Heap<Member> {
  claim every member in result.items() { has_skill(agents, member.agent, skill) }

  var members = Heap<Member>()
  for index, agent in agents {
    if level_in(skill, agent) == level {
      members.push(Member { free_from: 0, agent: index }, is_free_sooner)
    }
  }

  members
}

fn level_in(skill: Int, agent: Agent) -> Int? {
  agent.abilities.first_where(ability => ability.skill == skill)?.level
}

// Returns the member who has been free the longest, or else who will be free first.
pub fn Pool.first_free(edit self, desks: [Desk], now: Int) -> Member? {
  claim if result is some(first) { (old self).has(first.agent) }
  claim if result is some(first) and first.free_from <= now { desks[first.agent].is_free(now) }
  claim every member in @members.items() { (old self).has(member.agent) }

  loop {
    top = try @members.peek()
    match desks[top.agent].free_from(now) {
      none => @members.pop(is_free_sooner)
      some(free_from) if free_from == top.free_from => return top
      some(free_from) => @members.replace_first(Member { ..top, free_from }, is_free_sooner)
    }
  }
}
