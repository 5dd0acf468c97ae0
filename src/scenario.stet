// What the staffing tool supplies: skills, routing rules, agents, shifts and demand.
//
// Times are whole seconds from the start of the run. Skills, agents, profiles and problems are
// named by their positions in the Scenario's lists. The fields have plain types, because a broken
// `where` would stop the host's call without saying which item was wrong. validation.stet says.

// The latest time and the longest duration, which is about 136 years. It keeps totals within 64
// bits.
export const max_seconds = 4_294_967_295

pub data Scenario {
  // The same scenario with the same seed always gives the same run.
  seed: u64,
  // The run covers the seconds from 0 up to, but not including, this one.
  horizon: Int,
  skills: List<Skill>,
  agents: List<Agent>,
  profiles: List<Profile>,
  // They may be in any order.
  problems: List<Problem>,
}

pub spec fn Scenario.starts_every_problem(self) -> Bool {
  every problem in @problems { 0 <= problem.first_call_at < @horizon }
}

// It's empty if there's no such problem or profile.
pub spec fn Scenario.route_for(self, problem: Int) -> [Step] {
  if @problems.get(problem) is some(found) and @profiles.get(found.profile) is some(profile) {
    profile.route
  } else {
    []
  }
}

// A kind of work. Each skill has one line of callers, and these are its routing rules.
pub data Skill {
  // An agent with the skill may answer once any of these admits them.
  rings: List<Ring>,
  // With none, this line offers no callbacks.
  callback: CallbackRule? = none,
  // The periods when the line is open, in any order. With none it's always open, and with an empty
  // list it never is.
  hours: List<Shift>? = none,
  // A call whose `attempt` is at least this, which is 2 or more, has priority in this line. It goes
  // ahead of those who are holding without priority, but never of an accepted callback.
  priority_from_attempt: Int? = none,
}

pub spec fn is_open(skills: [Skill], skill: Int, second: Int) -> Bool {
  0 <= skill < skills.size and is_within_hours(skills[skill].hours, second)
}

pub spec fn is_within_hours(hours: List<Shift>?, second: Int) -> Bool {
  periods = hours else return true
  any period in periods { period.start <= second < period.end }
}

// Admits the agents of at least `min_level`, once a caller has waited `after` seconds.
pub data Ring { after: Int, min_level: Int }

pub data CallbackRule {
  // A caller who has waited this long is offered a callback.
  offer_after: Int,
  // The time that an agent loses when the customer doesn't pick up.
  no_answer_seconds: Int,
}

pub data Agent { abilities: List<Ability>, shifts: List<Shift> }

// A skill that an agent has. A higher level is better.
pub data Ability { skill: Int, level: Int }

// An agent takes calls, or a line is open, from `start` up to, but not including, `end`. Those in
// one list that touch or overlap are one stretch.
pub data Shift { start: Int, end: Int }

// One underlying problem, which one customer has.
pub data Problem { first_call_at: Int, profile: Int }

// A kind of problem, and how the customers who have it behave. Chances are from 0 to 1.
pub data Profile {
  // The skills that a call needs, in order. Each step after the first is a transfer.
  route: List<Step>,
  // How long the customer holds in one line before hanging up.
  patience: Spread,
  // The share of their remaining patience that they lose with each repeat call, from 0 to 1.
  patience_loss: F64 = 0.0,
  accept_callback_chance: F64 = 0.0,
  miss_callback_chance: F64 = 0.0,
  // The chance that a call which completes its route fixes the problem.
  fix_chance: F64 = 1.0,
  // What they do after hanging up, missing their callback, or being turned away or cut off.
  after_no_service: Comeback = Comeback {},
  // What they do after a complete call that didn't fix the problem.
  after_no_fix: Comeback = Comeback {},
  // They give up after this many calls, including the first.
  max_calls: Int = 1,
  // For customers who know the hours. A repeat call that's due while the route's first line is
  // closed moves, just once, to this long after it next opens. With none, they dial when due.
  after_opening: Spread? = none,
}

// A step with no talk is refused. It's optional so that a host's zeros can't pass for `fixed(0)`.
pub data Step { skill: Int, talk: Spread? }

// How likely a customer is to call again, and how long after the last call ended. With neither,
// they never do. One without the other is refused, except that a chance of 0 needs no delay.
pub data Comeback { chance: F64? = none, delay: Spread? = none }

// A distribution of seconds. An exponential one is given by its mean.
pub type Spread = fixed(Int) | uniform(Bounds) | exponential(Int)

// Both ends are included.
pub data Bounds { low: Int, high: Int }

// These are exactly the scenarios that the library accepts.
pub spec fn Scenario.is_valid(self) -> Bool {
  is_seconds(@horizon)
    and (every skill in @skills { skill.is_valid() })
    and (every agent in @agents { agent.is_valid(@skills.size) })
    and (every profile in @profiles { profile.is_valid(@skills.size) })
    and (every problem in @problems { 0 <= problem.profile < @profiles.size })
    and @starts_every_problem()
}

spec fn Skill.is_valid(self) -> Bool {
  not @rings.is_empty()
    and (every ring in @rings { is_seconds(ring.after) })
    and (if @hours is some(periods) { are_valid_shifts(periods) } else { true })
    and (if @priority_from_attempt is some(attempt) { attempt >= 2 } else { true })
    and if @callback is some(rule) {
      is_seconds(rule.offer_after) and 1 <= rule.no_answer_seconds <= max_seconds
    } else {
      true
    }
}

pub spec fn Agent.is_valid(self, skill_count: Int) -> Bool {
  are_valid_shifts(@shifts) and every index, ability in @abilities {
    0 <= ability.skill < skill_count
      and every earlier in @abilities[..index] { earlier.skill != ability.skill }
  }
}

spec fn are_valid_shifts(shifts: [Shift]) -> Bool {
  every shift in shifts { 0 <= shift.start < shift.end <= max_seconds }
}

spec fn Profile.is_valid(self, skill_count: Int) -> Bool {
  not @route.is_empty()
    and (every step in @route {
      0 <= step.skill < skill_count and step.talk is some(talk) and talk.is_valid()
    })
    and @patience.is_valid()
    and is_fraction(@patience_loss)
    and is_fraction(@accept_callback_chance)
    and is_fraction(@miss_callback_chance)
    and is_fraction(@fix_chance)
    and @after_no_service.is_valid()
    and @after_no_fix.is_valid()
    and @max_calls >= 1
    and if @after_opening is some(spread) { spread.is_valid() } else { true }
}

spec fn Comeback.is_valid(self) -> Bool {
  match (@chance, @delay) {
    (some(chance), some(delay)) => is_fraction(chance) and delay.is_valid()
    (some(chance), none) => chance == 0.0
    (none, some(_)) => false
    (none, none) => true
  }
}

spec fn Spread.is_valid(self) -> Bool {
  match self {
    :fixed(seconds) | :exponential(seconds) => is_seconds(seconds)
    :uniform(bounds) => 0 <= bounds.low <= bounds.high <= max_seconds
  }
}

spec fn is_seconds(seconds: Int) -> Bool { 0 <= seconds <= max_seconds }

spec fn is_fraction(fraction: F64) -> Bool { 0.0 <= fraction <= 1.0 }
