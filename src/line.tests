fn line_of_three() -> Line {
  var line = Line()
  for call in 0..3 { _ = line.join(call, now: call) }
  line
}

test "a callback is answered after those ahead of it, and before those behind" {
  var line = line_of_three()
  line.record_offer(1, :accepted)
  expect not line.is_holding(1)

  for call in 0..3 {
    expect line.first()?.call == call
    line.answer(line.front, 10 + call, missed_callback: false)
  }

  expect line.first() is none
}

test "callers who hang up are passed over, and stay on record" {
  var line = line_of_three()
  line.record_offer(1, :declined)
  line.lose(1, :abandoned, 5)
  expect line.first()?.call == 0
  line.lose(0, :abandoned, 6)
  expect line.first()?.call == 2
  expect line.waits.map(wait => wait.status) == [:abandoned(6), :abandoned(5), :waiting]
}

fn line_with(priorities: [Bool]) -> Line {
  var line = Line()
  for call, has_priority in priorities { _ = line.join(call, call, has_priority) }
  line
}

// Answers everyone, by priority wherever the line allows it, and returns their places in turn.
fn Line.answer_all(edit self) -> List<Int> {
  var places = List<Int>()
  while @first() is not none {
    place = @next_with_priority() else @front
    @answer(place, 10, missed_callback: false)
    places.push(place)
  }

  places
}

test "calls with priority come first, and each kind keeps its order" {
  var line = line_with([false, true, false, true, true])
  line.lose(1, :abandoned, 5)
  line.record_offer(2, :declined)
  expect line.answer_all() == [3, 4, 0, 2]
}

test "a call with priority waits for a callback ahead of it, but not for one behind" {
  var line = line_with([false, true, false, false, true])
  line.record_offer(2, :accepted)
  expect line.answer_all() == [1, 0, 2, 4, 3]
}

test "a callback with priority goes ahead, and then holds nobody back" {
  var line = line_with([false, true, true, true])
  line.record_offer(2, :accepted)
  line.record_offer(1, :accepted)
  expect line.answer_all() == [1, 2, 3, 0]
}
