type Tick = Int where 0 <= it <= 20
type Second = Int where 0 <= it <= 110

fn periods_of(spans: [(Tick, Tick)]) -> List<Shift> {
  spans.map(((start, more)) => Shift { start: 4 * start, end: 4 * start + more + 1 })
}

fn covers(periods: [Shift], second: Int) -> Bool {
  periods.any(period => period.start <= second < period.end)
}

test "a search of the hours finds what a walk through the seconds does" (
  spans: [(Tick, Tick)],
  now: Second,
) {
  periods = periods_of(spans)
  hours = Hours(periods)
  seconds = List.filled_by(120, later => now + later)
  expect hours.next_open(now) == seconds.first_where(second => covers(periods, second))
  expect hours.next_closed(now) == seconds.first_where(second => not covers(periods, second))

  earlier = List.filled_by(now, second => second)
  expect hours.closed_before(now) == earlier.count(second => not covers(periods, second))
}

test "a line without hours is always open" (now: Second) {
  expect Hours(none).next_open(now) == now
  expect Hours(none).next_closed(now) is none
  expect Hours(none).closed_before(now) == 0
}
