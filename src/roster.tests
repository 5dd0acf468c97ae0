import ./samples { agent_with, plain_skill }
import ./scenario { Ring }

// Offers a call of 100 seconds, and returns who took it.
fn Roster.offer(edit self, now: Int, skill: Int = 0) -> Int? {
  @assign(call: 0, skill: skill, joined_at: 0, now: now, seconds: 100)?.agent
}

test "an agent with two skills is busy for both" {
  var roster = Roster([plain_skill(), plain_skill()], [agent_with([0, 1])])
  expect roster.offer(0, skill: 0) == 0
  expect roster.earliest_answer(1, 0, 0) == 100
  expect roster.offer(99, skill: 1) is none
  expect roster.offer(100, skill: 1) == 0
}

test "an idle agent without the skill never answers, however wide the ring" {
  anyone = Skill { rings: [Ring { after: 0, min_level: Int.min_value() }] }
  var roster = Roster([anyone, anyone], [agent_with([1])])
  expect roster.earliest_answer(0, 0, 0) is none
  expect roster.offer(500) is none
}

test "the rings widen as the wait grows, in whatever order they're listed" {
  rings = [
    Ring { after: 30, min_level: 2 },
    Ring { after: 0, min_level: 3 },
    Ring { after: 40, min_level: 9 },
  ]
  var roster = Roster([Skill { rings }], [1, 2, 3].map(level => agent_with([0], level)))
  expect roster.offer(0) == 2
  expect roster.earliest_answer(0, 0, 0) == 30
  expect roster.offer(29) is none
  expect roster.offer(each(30, 50)) == 1
  expect roster.offer(99) is none
}

test "the highest level answers first, and then whoever has been free the longest" {
  agents = [agent_with([0], start: 5), agent_with([0]), agent_with([0], level: 2, start: 9)]
  var roster = Roster([plain_skill()], agents)
  expect roster.offer(10) == 2
  expect roster.offer(10) == 1
  expect roster.offer(10) == 0
}

test "a call may run past the shift, but can't start outside it" {
  var roster = Roster([plain_skill()], List.filled(2, agent_with([0], start: 10, end: 20)))
  expect roster.offer(9) is none
  expect roster.offer(19) == 0
  expect roster.offer(20) is none
  expect roster.talks == [Talk { agent: 0, call: 0, skill: 0, start: 19, end: 119 }]
}
