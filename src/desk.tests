type Tick = Int where 0 <= it <= 20

test "an agent is next free at the first second on shift after their call" (
  spans: [(Tick, Tick)],
  busy_until: Tick,
  now: Tick,
) {
  shifts = spans.map(((start, more)) => Shift { start, end: start + more + 1 })
  desk = Desk { ..Desk(shifts), busy_until }

  var expected: Int? = none
  for second in reverse max(now, busy_until)..50 {
    if shifts.any(shift => shift.start <= second < shift.end) { expected = second }
  }

  expect desk.free_from(now).map(from => max(from, now)) == expected
}

test "an idle agent has been free since their last call, or since their stretch began" {
  desk = Desk {
    ..Desk([Shift { start: 50, end: 90 }, Shift { start: 0, end: 40 }]),
    busy_until: 10,
  }

  expect desk.free_from(39) == 10
  expect desk.free_from(60) == 50
  expect desk.free_from(90) is none
}

test "the stretches are the unbroken runs of working seconds" (spans: [(Tick, Tick)]) {
  shifts = spans.map(((start, more)) => Shift { start: 4 * start, end: 4 * start + more + 1 })
  seconds = List.filled_by(102, second => second)
  working = seconds.map(second => shifts.any(shift => shift.start <= second < shift.end))
  starts = seconds.filter(second => working[second] and working.get(second - 1) != true)
  ends = seconds.filter(second => not working[second] and working.get(second - 1) == true)

  stretches = Desk(shifts).stretches
  expect stretches.map(stretch => stretch.start) == starts
  expect stretches.map(stretch => stretch.end) == ends
}
