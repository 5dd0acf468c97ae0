import ./scenario { Bounds, max_seconds }

fn varied_profile() -> Profile {
  Profile {
    route: [Step { skill: 0, talk: :uniform(Bounds { low: 10, high: 20 }) }],
    patience: :exponential(300),
    accept_callback_chance: 0.6,
    miss_callback_chance: 0.1,
    fix_chance: 0.8,
    after_no_service: Comeback { chance: 0.7, delay: :fixed(5) },
    after_no_fix: Comeback { chance: 0.3, delay: :fixed(9) },
    max_calls: 3,
  }
}

test "many customers behave as their profile says" {
  profile = varied_profile()
  scripts = List.filled_by(20_000, problem => Script.draw(profile, 7, problem, 1))
  stages = scripts.map(script => script.stages[0])

  // Each tolerance is about four standard errors.
  expect (stages.sum(stage => stage.patience) / stages.size - 300).abs() <= 9
  expect (stages.count(stage => stage.patience > 300) - 7345).abs() <= 280
  expect (stages.count(stage => stage.accepts_callback) - 12_000).abs() <= 280
  expect (stages.count(stage => stage.misses_callback) - 2000).abs() <= 170
  expect (scripts.count(script => script.is_fixed) - 16_000).abs() <= 230
  expect (scripts.count(script => script.delay_after_no_service == 5) - 14_000).abs() <= 260
  expect (scripts.count(script => script.delay_after_no_fix == 9) - 6000).abs() <= 260

  talks = stages.map(stage => stage.talk)
  expect talks.min() == 10 and talks.max() == 20
}

// The share of a spread's draws that round to at most this many seconds.
fn share_within(spread: Spread, seconds: Int) -> F64 {
  match spread {
    :fixed(only) => if only <= seconds { 1.0 } else { 0.0 }
    :uniform(bounds) =>
      (F64(seconds - bounds.low + 1) / F64(bounds.high - bounds.low + 1)).clamp(0.0, 1.0)
    :exponential(mean) => 1.0 - (-(F64(seconds) + 0.5) / F64(mean)).exp()
  }
}

test "every length of time follows its spread, second by second" {
  spread = each(Spread.fixed(7), :uniform(Bounds { low: 0, high: 9 }), :exponential(4))
  comeback = Comeback { chance: 1.0, delay: spread }
  profile = Profile {
    route: [Step { skill: 0, talk: spread }],
    patience: spread,
    after_no_service: comeback,
    after_no_fix: comeback,
    max_calls: 2,
    after_opening: spread,
  }

  scripts = List.filled_by(10_000, problem => Script.draw(profile, 7, problem, 1))
  samples = [
    scripts.map(script => script.stages[0].patience),
    scripts.map(script => script.stages[0].talk),
    scripts.filter_map(script => script.delay_after_no_service),
    scripts.filter_map(script => script.delay_after_no_fix),
    scripts.filter_map(script => script.delay_after_opening),
  ]

  // The tolerance is at least four standard errors.
  for lengths in samples {
    for seconds in 1..=30 {
      share = F64(lengths.count(length => length <= seconds)) / F64(scripts.size)
      expect (share - share_within(spread, seconds)).abs() <= 0.02
    }
  }
}

test "patience shrinks with each repeat call" {
  profile = Profile { ..varied_profile(), patience: :fixed(400), patience_loss: 0.25 }
  expect [1, 2, 3].map(attempt => Script.draw(profile, 0, 0, attempt).stages[0].patience)
    == [400, 300, 225]
}

test "nobody comes back after their last call" (seed: u64) {
  script = Script.draw(varied_profile(), seed, 0, 3)
  expect script.delay_after_no_service is none and script.delay_after_no_fix is none
}

test "a talk and a delay last at least a second" {
  profile = Profile {
    ..varied_profile(),
    route: [Step { skill: 0, talk: :fixed(0) }],
    after_no_service: Comeback { chance: 1.0, delay: :exponential(0) },
  }

  script = Script.draw(profile, 0, 0, 1)
  expect script.stages[0].talk == 1 and script.delay_after_no_service == 1
}

test "knowing the hours changes none of a customer's other choices" (seed: u64) {
  attempt = each(1..=3)
  knowing = Profile { ..varied_profile(), after_opening: :exponential(900) }
  expect Script { ..Script.draw(knowing, seed, 0, attempt), delay_after_opening: none }
    == Script.draw(varied_profile(), seed, 0, attempt)
}

test "each way to say that nobody comes back gives the same customer" (seed: u64) {
  after_no_service = each(Comeback { chance: 0.0 }, Comeback { chance: 0.0, delay: :fixed(10) })
  expect Script.draw(Profile { ..varied_profile(), after_no_service }, seed, 0, 1)
    == Script.draw(Profile { ..varied_profile(), after_no_service: Comeback {} }, seed, 0, 1)
}

test "the seed, the problem and the attempt each change the draw" {
  (seed, problem, attempt) = each((u64(1), 0, 1), (u64(0), 1, 1), (u64(0), 0, 2))
  expect Script.draw(varied_profile(), seed, problem, attempt)
    != Script.draw(varied_profile(), 0, 0, 1)
}

fn expect_no_shared_luck(seeds: [u64], problems: Int, attempts: Int) {
  // Two unrelated calls draw the same three numbers about once in 2^96 times.
  any_length = Spread.uniform(Bounds { low: 1, high: max_seconds })
  profile = Profile {
    route: List.filled(2, Step { skill: 0, talk: any_length }),
    patience: any_length,
  }

  var seen = Set<(Int, Int, Int)>()
  for seed in seeds {
    for problem in 0..problems {
      for attempt in 1..=attempts {
        stages = Script.draw(profile, seed, problem, attempt).stages
        seen.add((stages[0].patience, stages[0].talk, stages[1].talk))
      }
    }
  }

  expect seen.size == seeds.size * problems * attempts
}

test "no two calls share their luck, whatever their seeds, problems and attempts" {
  expect_no_shared_luck(List.filled_by(12, seed => u64(seed)), problems: 300, attempts: 12)
}

// Hosts often space their seeds by this, and `random` spaces its streams by four times as much.
const golden_ratio: u64 = 0x9E37_79B9_7F4A_7C15

test "no two calls share their luck, however the seeds are spaced" (first: u64, other: u64) {
  // An odd number, doubled up to 60 times, gives sixteen different seeds.
  odd = each(u64(1), golden_ratio, golden_ratio *% 3, other | 1)
  for doublings in [0, 1, 2, 3, 32, 60] {
    seeds = List.filled_by(16, run => first +% u64(run) *% (odd <<% doublings))
    expect_no_shared_luck(seeds, problems: 8, attempts: 2)
  }
}

test "no two calls share their luck, when the host draws its seeds as the library does" (
  first: u64,
) {
  drawn = List.filled_by(16, run => {
    var rng = random.stream(first, run)
    rng.next()
  })

  expect_no_shared_luck([first] + drawn, problems: 16, attempts: 2)
}

// Draws a call in which each of twelve choices is an even chance.
fn coin_tosses(problem: Int, attempt: Int, seed: u64 = 7) -> List<Bool> {
  coin = Spread.uniform(Bounds { low: 1, high: 2 })
  comeback = Comeback { chance: 0.5, delay: :fixed(1) }
  profile = Profile {
    route: List.filled(2, Step { skill: 0, talk: coin }),
    patience: coin,
    accept_callback_chance: 0.5,
    miss_callback_chance: 0.5,
    fix_chance: 0.5,
    after_no_service: comeback,
    after_no_fix: comeback,
    max_calls: 9,
    after_opening: coin,
  }

  script = Script.draw(profile, seed, problem, attempt)
  var tosses: List<Bool> = [
    script.is_fixed,
    script.delay_after_no_service is none,
    script.delay_after_no_fix is none,
    script.delay_after_opening == 1,
  ]
  for stage in script.stages {
    tosses.extend([
      stage.patience == 1,
      stage.talk == 1,
      stage.accepts_callback,
      stage.misses_callback,
    ])
  }

  tosses
}

test "no choice predicts another, in the same call, the next call or the next customer's" {
  samples = List.filled_by(4000, pair => {
    coin_tosses(2 * pair, 1) + coin_tosses(2 * pair, 2) + coin_tosses(2 * pair + 1, 1)
  })

  // The tolerance is five standard errors, since there are 630 comparisons.
  for later in 0..samples[0].size {
    for earlier in 0..later {
      expect (samples.count(tosses => tosses[earlier] == tosses[later]) - 2000).abs() <= 158
    }
  }
}

test "no choice predicts the same one in a run with another seed" {
  seed = 7 +% each(u64(1), 1 << 63, golden_ratio, golden_ratio *% 4)
  offset = each(0, 1)
  pairs = List.filled_by(
    4000,
    problem => (coin_tosses(problem + offset, 1), coin_tosses(problem, 1, seed)),
  )

  // The tolerance is five standard errors, since there are 96 comparisons.
  for choice in 0..pairs[0].0.size {
    expect (pairs.count(((ours, theirs)) => ours[choice] == theirs[choice]) - 2000).abs() <= 158
  }
}
