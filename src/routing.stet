// Finds the agent for a caller, among those whom the caller's wait has made eligible.

import ./desk { Desk }
import ./scenario { Agent, Ring }
import ./stretches { are_apart }

// Says whether the rings let this agent answer a caller who has waited this long in a skill's line.
pub spec fn is_eligible(agent: Agent, skill: Int, rings: [Ring], waited: Int) -> Bool {
  level_of(agent, skill) is some(level) and admits(rings, level, waited)
}

pub spec fn admits(rings: [Ring], level: Int, waited: Int) -> Bool {
  any ring in rings { ring.after <= waited and ring.min_level <= level }
}

// A valid scenario gives an agent each skill at most once.
pub spec fn level_of(agent: Agent, skill: Int) -> Int? {
  agent.abilities[try agent.abilities.find_where(ability => ability.skill == skill)].level
}

pub spec fn is_above(agent: Agent, skill: Int, level: Int) -> Bool {
  level_of(agent, skill) is some(own) and own > level
}

// Returns how long a caller waits before agents of this level may answer, or none if they never
// may.
pub fn wait_to_admit(rings: [Ring], level: Int) -> Int? {
  claim (result is none) == every ring in rings { level < ring.min_level }
  claim if result is some(wait) {
    any ring in rings { ring.min_level <= level and ring.after == wait }
  }

  // A later, stricter ring doesn't shut out an agent whom an earlier one admits.
  claim every ring in rings {
    if ring.min_level <= level { result is some(wait) and wait <= ring.after }
  }

  rings.filter(ring => ring.min_level <= level).min_by(ring => ring.after)?.after
}

// The agents with one skill whom the rings admit once a caller has waited `wait`, and no sooner.
// So a skill has no more pools than rings, however many levels its agents have.
pub data Pool {
  wait: Int,
  // Those who were free when they were last looked at, with the best on top.
  idle: Heap<Member>,
  // The others, with whoever will be free first on top.
  away: Heap<Member>,
}

// `free_from` may be out of date, since the agent may have taken a call or ended a stretch. It's
// never too late, so only the member on top of a heap needs to be corrected.
pub data Member { agent: Int, level: Int, free_from: Int }

fn is_free_sooner(a: Member, b: Member) -> Bool { (a.free_from, a.agent) < (b.free_from, b.agent) }

fn is_better(a: Member, b: Member) -> Bool {
  if a.level == b.level { is_free_sooner(a, b) } else { a.level > b.level }
}

pub spec fn has_skill(agents: [Agent], agent: Int, skill: Int) -> Bool {
  0 <= agent < agents.size and any ability in agents[agent].abilities { ability.skill == skill }
}

pub spec fn Pool.has(self, agent: Int, level: Int) -> Bool {
  (any member in @idle.items() { member.agent == agent and member.level == level })
    or any member in @away.items() { member.agent == agent and member.level == level }
}

// Each member has the skill at their level, and the rings admit them after the pool's wait.
pub spec fn Pool.follows(self, agents: [Agent], skill: Int, rings: [Ring]) -> Bool {
  every agent: Int {
    every level: Int {
      if @has(agent, level) {
        has_skill(agents, agent, skill)
          and level_of(agents[agent], skill) == level
          and admits(rings, level, @wait)
      }
    }
  }
}

// This is the shortest wait after which the rings admit the agent.
pub spec fn is_admitted_after(agent: Agent, skill: Int, rings: [Ring], wait: Int) -> Bool {
  is_eligible(agent, skill, rings, wait) and not is_eligible(agent, skill, rings, wait - 1)
}

// The agent is in the pool, and isn't thought to be busy at this second.
pub spec fn Pool.expects(self, agent: Int, second: Int) -> Bool {
  is_expected(@idle.items(), agent, second) or is_expected(@away.items(), agent, second)
}

spec fn is_expected(members: [Member], agent: Int, second: Int) -> Bool {
  any member in members { member.agent == agent and member.free_from <= second }
}

// The pool overlooks nobody who belongs in it and is free at `now` or later.
pub spec fn Pool.misses_nobody(
  self,
  agents: [Agent],
  skill: Int,
  rings: [Ring],
  desks: [Desk],
  now: Int,
) -> Bool {
  desks.size == agents.size and every agent, desk in desks {
    every second: Int {
      if is_admitted_after(agents[agent], skill, rings, @wait)
          and now <= second
          and desk.is_free(second) {
        @expects(agent, second)
      }
    }
  }
}

pub spec fn Pool.is_ordered(self) -> Bool {
  is_heap(@idle.items(), is_better) and is_heap(@away.items(), is_free_sooner)
}

// Each agent whom a ring admits belongs in a pool whose wait is no longer than that ring's.
pub spec fn has_every_pool(pools: [Pool], agents: [Agent], skill: Int, rings: [Ring]) -> Bool {
  every agent in agents {
    every ring in rings {
      if level_of(agent, skill) is some(level) and ring.min_level <= level {
        any pool in pools {
          pool.wait <= ring.after and is_admitted_after(agent, skill, rings, pool.wait)
        }
      }
    }
  }
}

pub spec fn are_in_order_of_wait(pools: [Pool]) -> Bool {
  every later in 0..pools.size {
    every earlier in 0..later { pools[earlier].wait <= pools[later].wait }
  }
}

// A skill's team is all of the agents who have it, at their levels, before any has taken a call.
pub spec fn is_team_for(team: [Member], agents: [Agent], skill: Int) -> Bool {
  (every member in team {
    has_skill(agents, member.agent, skill)
      and level_of(agents[member.agent], skill) == member.level
      and member.free_from == 0
  })
    and every index, agent in agents {
      if level_of(agent, skill) is not none { is_expected(team, index, 0) }
    }
}

// Returns each skill's team. It reads each ability once, so that no skill has to search the agents.
pub fn teams_of(agents: [Agent], skill_count: Size) -> List<List<Member>> {
  proved require every agent in agents { agent.is_valid(skill_count) }
  claim result.size == skill_count
  claim every skill, team in result { is_team_for(team, agents, skill) }

  var teams = List.filled(skill_count, List<Member>())
  for index, agent in agents {
    invariant every skill, team in teams { is_team_for(team, agents[..index], skill) }

    join_teams(edit teams, index, agent)
  }

  teams
}

fn join_teams(edit teams: List<List<Member>>, index: Int, agent: Agent) {
  proved require agent.is_valid(teams.size)
  claim teams.size == (old teams).size
  claim every skill, team in old teams {
    teams[skill]
      == if level_of(agent, skill) is some(level) {
        team + [Member { agent: index, level, free_from: 0 }]
      } else {
        team
      }
  }

  for ability in agent.abilities {
    teams[ability.skill].push(Member { agent: index, level: ability.level, free_from: 0 })
  }
}

// Returns a skill's pools in the order of their waits, which puts the highest levels first.
pub fn pools_for(
  skill: Int,
  rings: [Ring],
  teams: [List<Member>],
  agents: ProofOnly<List<Agent>>,
) -> List<Pool> {
  proved require 0 <= skill < teams.size and is_team_for(teams[skill], agents, skill)
  claim every pool in result { pool.follows(agents, skill, rings) and pool.is_ordered() }
  claim are_in_order_of_wait(result)
  claim has_every_pool(result, agents, skill, rings)
  claim every pool in result {
    every index, agent in agents {
      if is_admitted_after(agent, skill, rings, pool.wait) { pool.expects(index, 0) }
    }
  }

  team = teams[skill]
  admissions = team.map(member => wait_to_admit(rings, member.level))
  prove every at, member in team {
    every waited: Int {
      is_eligible(agents[member.agent], skill, rings, waited)
        == (admissions[at] is some(wait) and wait <= waited)
    }
  }

  var waits = admissions.filter_map(wait => wait).sorted()
  waits.dedup()
  pools =
    waits.map(wait => Pool { wait, idle: Heap(), away: members_after(wait, team, admissions) })
  prove every admission in admissions {
    if admission is some(wait) { waits.has(wait) }
  }

  prove every admission in admissions {
    if admission is some(wait) {
      any pool in pools { pool.wait == wait }
    }
  }

  pools
}

// `admissions` has the wait after which the rings admit each of the team.
fn members_after(wait: Int, team: [Member], admissions: [Int?]) -> Heap<Member> {
  proved require admissions.size == team.size
  claim is_heap(result.items(), is_free_sooner)
  claim every member in result.items() {
    any at, other in team { other == member and admissions[at] == wait }
  }

  claim every at, member in team {
    if admissions[at] == wait { result.items().has(member) }
  }

  var members = Heap<Member>()
  for at, member in team {
    if admissions[at] == wait { members.push(member, is_free_sooner) }
  }

  members
}

// Returns the free member with the highest level, and among equals the one who has been free the
// longest. If nobody is free, then nobody will be before the result's `free_from`.
pub fn Pool.first_free(edit self, desks: [Desk], now: Int) -> Member? {
  proved require @is_ordered() and every desk in desks { are_apart(desk.stretches) }
  claim if result is some(first) { (old self).has(first.agent, first.level) }
  claim if result is some(first) and first.free_from <= now { desks[first.agent].is_free(now) }
  claim every agent: Int {
    every level: Int { not @has(agent, level) or (old self).has(agent, level) }
  }

  claim @is_ordered() and @wait == old @wait

  // Correcting the pool loses nobody who will be free, and the result is free by the time they are.
  claim every agent, desk in desks {
    every second: Int {
      if now <= second and desk.is_free(second) and (old self).expects(agent, second) {
        @expects(agent, second) and result is some(first) and first.free_from <= second
      }
    }
  }

  // No free member has a higher level.
  claim every agent, desk in desks {
    if desk.is_free(now) and (old self).expects(agent, now) {
      result is some(first) and any member in @idle.items() {
        (old self).has(agent, member.level) and member.level <= first.level
      }
    }
  }

  loop {
    invariant every agent, desk in desks {
      every second: Int {
        if now <= second and desk.is_free(second) and (old self).expects(agent, second) {
          @expects(agent, second)
        }
      }
    }

    if @away.peek() is some(due) and due.free_from <= now {
      @away.pop(is_free_sooner)
      @put_back(due, desks[due.agent].free_from(now), now)
      continue
    }

    best = @idle.peek() else return try @away.peek()
    free_from = desks[best.agent].free_from(now)
    if free_from == best.free_from and best.free_from <= now { return best }
    @idle.pop(is_better)
    @put_back(best, free_from, now)
  }
}

// An agent who will never be free again leaves the pool.
fn Pool.put_back(edit self, member: Member, free_from: Int?, now: Int) {
  corrected = Member { ..member, free_from: free_from else return }
  if corrected.free_from <= now {
    @idle.push(corrected, is_better)
  } else {
    @away.push(corrected, is_free_sooner)
  }
}
