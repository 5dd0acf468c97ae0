// Draws what a customer will do on one call. All of the run's randomness is here.
//
// Each call is drawn in full, from a generator of its own, whatever then happens to it. So two runs
// that differ only in staffing, routing or hours meet the same customers, and can be compared
// fairly.

import random
import ./scenario { Comeback, Profile, Spread, Step }

pub data Script {
  stages: List<Stage>,
  // Whether the problem is fixed, if the call completes its route.
  is_fixed: Bool,
  // The seconds until they call again in each case, or none if they would give up.
  delay_after_no_service: Int?,
  delay_after_no_fix: Int?,
  // If their line is closed when that call is due, they dial this long after it opens. It's none if
  // they don't know the hours.
  delay_after_opening: Int?,
}

pub spec fn Script.follows(self, route: [Step]) -> Bool {
  @stages.size == route.size and every index, stage in @stages { stage.skill == route[index].skill }
}

// One step of the route.
pub data Stage {
  skill: Int,
  patience: Int,
  talk: Int,
  accepts_callback: Bool,
  misses_callback: Bool,
}

// `attempt` is 1 for a problem's first call.
pub fn Script.draw(profile: Profile, seed: u64, problem: Int, attempt: Int) -> Script {
  claim result.follows(profile.route)

  var rng = random.stream(customer_seed(seed, problem), attempt)
  patience_left = (1.0 - profile.patience_loss).pow(F64(attempt - 1))

  // A talk and a delay each last at least a second, so that time moves on.
  stages = profile.route.map(step => Stage {
    skill: step.skill,
    patience: whole_seconds(F64(draw_seconds(profile.patience, edit rng)) * patience_left),
    talk: max(1, draw_seconds(step.talk else panic("a valid step has a talk"), edit rng)),
    accepts_callback: rng.chance(profile.accept_callback_chance),
    misses_callback: rng.chance(profile.miss_callback_chance),
  })

  may_return = attempt < profile.max_calls
  Script {
    stages,
    is_fixed: rng.chance(profile.fix_chance),
    delay_after_no_service: if may_return {
      draw_delay(profile.after_no_service, edit rng)
    } else {
      none
    },
    delay_after_no_fix: if may_return { draw_delay(profile.after_no_fix, edit rng) } else { none },
    // This is drawn last, so that giving a profile the spread changes none of the other choices.
    delay_after_opening: profile.after_opening.map(spread => draw_seconds(spread, edit rng)),
  }
}

// One seed's streams are another's, at other indexes. Scrambling the seed first would only change
// which seeds those are, so it's mixed in again after the stream is picked.
fn customer_seed(seed: u64, problem: Int) -> u64 {
  var stream = random.stream(seed, problem)
  var mixer = random.new(stream.next() ^ seed)
  mixer.next()
}

fn draw_delay(comeback: Comeback, edit rng: random.Rng) -> Int? {
  delay = comeback.delay.map(spread => max(1, draw_seconds(spread, edit rng)))
  if rng.chance(comeback.chance else 0.0) { delay } else { none }
}

fn draw_seconds(spread: Spread, edit rng: random.Rng) -> Int {
  match spread {
    :fixed(seconds) => seconds
    :uniform(bounds) => rng.between(bounds.low, bounds.high)
    :exponential(mean) => whole_seconds(-F64(mean) * (1.0 - rng.float()).ln())
  }
}

fn whole_seconds(seconds: F64) -> Int {
  seconds.round().to_int() else panic("a draw is at most 37 times max_seconds")
}
