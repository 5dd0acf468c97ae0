// Finds the agent for a caller, among those whom the caller's wait has made eligible.

import ./desk { Desk }
import ./scenario { Agent, Ring }
import ./stretches { are_apart }

// Says whether the rings let this agent answer a caller who has waited this long in a skill's line.
pub spec fn is_eligible(agent: Agent, skill: Int, rings: [Ring], waited: Int) -> Bool {
  level_of(agent, skill) is some(level) and admits(rings, level, waited)
}

pub spec fn admits(rings: [Ring], level: Int, waited: Int) -> Bool {
  any ring in rings { ring.after <= waited and ring.min_level <= level }
}

// A valid scenario gives an agent each skill at most once.
pub spec fn level_of(agent: Agent, skill: Int) -> Int? {
  agent.abilities[try agent.abilities.find_where(ability => ability.skill == skill)].level
}

pub spec fn is_above(agent: Agent, skill: Int, level: Int) -> Bool {
  level_of(agent, skill) is some(own) and own > level
}

// Returns how long a caller waits before agents of this level may answer, or none if they never
// may.
pub fn wait_to_admit(rings: [Ring], level: Int) -> Int? {
  claim (result is none) == every ring in rings { level < ring.min_level }
  claim if result is some(wait) {
    any ring in rings { ring.min_level <= level and ring.after == wait }
  }

  // A later, stricter ring doesn't shut out an agent whom an earlier one admits.
  claim every ring in rings {
    if ring.min_level <= level { result is some(wait) and wait <= ring.after }
  }

  rings.filter(ring => ring.min_level <= level).min_by(ring => ring.after)?.after
}

// The agents with one skill whom the rings admit once a caller has waited `wait`, and no sooner.
// So a skill has no more pools than rings, however many levels its agents have.
pub data Pool {
  wait: Int,
  // Those who were free when they were last looked at, with the best on top.
  idle: Heap<Member>,
  // The others, with whoever will be free first on top.
  away: Heap<Member>,
}

// `free_from` may be out of date, since the agent may have taken a call or ended a stretch. It's
// never too late, so only the member on top of a heap needs to be corrected.
pub data Member { agent: Int, level: Int, free_from: Int }

fn is_free_sooner(a: Member, b: Member) -> Bool { (a.free_from, a.agent) < (b.free_from, b.agent) }

fn is_better(a: Member, b: Member) -> Bool {
  if a.level == b.level { is_free_sooner(a, b) } else { a.level > b.level }
}

pub spec fn has_skill(agents: [Agent], agent: Int, skill: Int) -> Bool {
  0 <= agent < agents.size and any ability in agents[agent].abilities { ability.skill == skill }
}

pub spec fn Pool.has(self, agent: Int, level: Int) -> Bool {
  (any member in @idle.items() { member.agent == agent and member.level == level })
    or any member in @away.items() { member.agent == agent and member.level == level }
}

// Each member has the skill at their level, and the rings admit them by the time the pool opens.
pub spec fn Pool.follows(self, agents: [Agent], skill: Int, rings: [Ring]) -> Bool {
  every agent: Int {
    every level: Int {
      if @has(agent, level) {
        has_skill(agents, agent, skill)
          and level_of(agents[agent], skill) == level
          and admits(rings, level, @wait)
      }
    }
  }
}

// This is the shortest wait after which the rings admit the agent.
pub spec fn is_admitted_after(agent: Agent, skill: Int, rings: [Ring], wait: Int) -> Bool {
  is_eligible(agent, skill, rings, wait) and not is_eligible(agent, skill, rings, wait - 1)
}

// The agent is in the pool, and isn't thought to be busy at this second.
pub spec fn Pool.expects(self, agent: Int, second: Int) -> Bool {
  is_expected(@idle.items(), agent, second) or is_expected(@away.items(), agent, second)
}

spec fn is_expected(members: [Member], agent: Int, second: Int) -> Bool {
  any member in members { member.agent == agent and member.free_from <= second }
}

// The pool overlooks nobody who belongs in it and is free at `now` or later.
pub spec fn Pool.misses_nobody(
  self,
  agents: [Agent],
  skill: Int,
  rings: [Ring],
  desks: [Desk],
  now: Int,
) -> Bool {
  desks.size == agents.size and every agent, desk in desks {
    every second: Int {
      if is_admitted_after(agents[agent], skill, rings, @wait)
          and now <= second
          and desk.is_free(second) {
        @expects(agent, second)
      }
    }
  }
}

pub spec fn Pool.is_ordered(self) -> Bool {
  is_heap(@idle.items(), is_better) and is_heap(@away.items(), is_free_sooner)
}

// Each agent whom a ring admits belongs in a pool that opens no later than that ring.
pub spec fn has_every_pool(pools: [Pool], agents: [Agent], skill: Int, rings: [Ring]) -> Bool {
  every agent in agents {
    every ring in rings {
      if level_of(agent, skill) is some(level) and ring.min_level <= level {
        any pool in pools {
          pool.wait <= ring.after and is_admitted_after(agent, skill, rings, pool.wait)
        }
      }
    }
  }
}

pub spec fn opens_in_order(pools: [Pool]) -> Bool {
  every later in 0..pools.size {
    every earlier in 0..later { pools[earlier].wait <= pools[later].wait }
  }
}

// Returns a skill's pools in the order that they open, which puts the highest levels first.
pub fn pools_for(skill: Int, rings: [Ring], agents: [Agent]) -> List<Pool> {
  claim every pool in result { pool.follows(agents, skill, rings) and pool.is_ordered() }
  claim opens_in_order(result)
  claim has_every_pool(result, agents, skill, rings)
  claim every pool in result {
    every index, agent in agents {
      if is_admitted_after(agent, skill, rings, pool.wait) { pool.expects(index, 0) }
    }
  }

  admissions = agents.map(agent => admission_of(agent, skill, rings))
  var waits = admissions.filter_map(admission => admission?.wait).sorted()
  waits.dedup()
  pools = waits.map(wait => Pool { wait, idle: Heap(), away: members_after(wait, admissions) })
  prove every admission in admissions {
    if admission is some(admitted) { waits.has(admitted.wait) }
  }

  prove every admission in admissions {
    if admission is some(admitted) {
      any pool in pools { pool.wait == admitted.wait }
    }
  }

  pools
}

// An agent's level in a skill, and the wait after which its rings admit them.
type Admission { level: Int, wait: Int }

fn admission_of(agent: Agent, skill: Int, rings: [Ring]) -> Admission? {
  claim if result is some(admission) { level_of(agent, skill) == admission.level }
  claim every waited: Int {
    is_eligible(agent, skill, rings, waited)
      == (result is some(admission) and admission.wait <= waited)
  }

  level = try level_in(skill, agent)
  Admission { level, wait: try wait_to_admit(rings, level) }
}

fn members_after(wait: Int, admissions: [Admission?]) -> Heap<Member> {
  claim is_heap(result.items(), is_free_sooner)
  claim every member in result.items() {
    0 <= member.agent < admissions.size
      and admissions[member.agent] == Admission { level: member.level, wait }
  }

  claim every agent, admission in admissions {
    if admission?.wait == wait { is_expected(result.items(), agent, 0) }
  }

  var members = Heap<Member>()
  for agent, admission in admissions {
    if admission is some(admitted) and admitted.wait == wait {
      members.push(Member { agent, level: admitted.level, free_from: 0 }, is_free_sooner)
    }
  }

  members
}

fn level_in(skill: Int, agent: Agent) -> Int? {
  claim result == level_of(agent, skill)

  agent.abilities.first_where(ability => ability.skill == skill)?.level
}

// Returns the free member with the highest level, and among equals the one who has been free the
// longest. If nobody is free, then nobody will be before the result's `free_from`.
pub fn Pool.first_free(edit self, desks: [Desk], now: Int) -> Member? {
  proved require @is_ordered() and every desk in desks { are_apart(desk.stretches) }
  claim if result is some(first) { (old self).has(first.agent, first.level) }
  claim if result is some(first) and first.free_from <= now { desks[first.agent].is_free(now) }
  claim every agent: Int {
    every level: Int { not @has(agent, level) or (old self).has(agent, level) }
  }

  claim @is_ordered() and @wait == old @wait

  // Correcting the pool loses nobody who will be free, and the result is free by the time they are.
  claim every agent, desk in desks {
    every second: Int {
      if now <= second and desk.is_free(second) and (old self).expects(agent, second) {
        @expects(agent, second) and result is some(first) and first.free_from <= second
      }
    }
  }

  // No free member has a higher level.
  claim every agent, desk in desks {
    if desk.is_free(now) and (old self).expects(agent, now) {
      result is some(first) and any member in @idle.items() {
        (old self).has(agent, member.level) and member.level <= first.level
      }
    }
  }

  loop {
    invariant every agent, desk in desks {
      every second: Int {
        if now <= second and desk.is_free(second) and (old self).expects(agent, second) {
          @expects(agent, second)
        }
      }
    }

    if @away.peek() is some(due) and due.free_from <= now {
      @away.pop(is_free_sooner)
      @put_back(due, desks[due.agent].free_from(now), now)
      continue
    }

    best = @idle.peek() else return try @away.peek()
    free_from = desks[best.agent].free_from(now)
    if free_from == best.free_from and best.free_from <= now { return best }
    @idle.pop(is_better)
    @put_back(best, free_from, now)
  }
}

// An agent who will never be free again leaves the pool.
fn Pool.put_back(edit self, member: Member, free_from: Int?, now: Int) {
  corrected = Member { ..member, free_from: free_from else return }
  if corrected.free_from <= now {
    @idle.push(corrected, is_better)
  } else {
    @away.push(corrected, is_free_sooner)
  }
}
