// Says which line to look at next, so that an event doesn't have to look at them all.
//
// Only the first in each line matters, since any agent who may answer the others may answer them.

import ./line { Wait }
import ./roster { Roster }
import ./scenario { Skill, is_open }

// A caller who came to the front of a skill's line can't be answered before `at`. By then they may
// have left, their agent may have been taken or the line may have closed, so it's only a time to
// look again.
pub data Recheck { at: Int, skill: Int, call: Int, joined_at: Int }

pub fn Recheck.is_for(self, wait: Wait) -> Bool {
  @call == wait.call and @joined_at == wait.joined_at
}

// If several lines want the same agent, whoever has waited the longest wins.
pub fn is_due_sooner(a: Recheck, b: Recheck) -> Bool {
  (a.at, a.joined_at, a.call) < (b.at, b.joined_at, b.call)
}

// The caller will be looked at by the time that anyone can answer them.
pub spec fn watches(
  rechecks: [Recheck],
  skill: Int,
  call: Int,
  joined_at: Int,
  roster: Roster,
  skills: [Skill],
  now: Int,
) -> Bool {
  every agent in 0..roster.agents.size {
    every second: Int {
      if now <= second
          and is_open(skills, skill, second)
          and roster.can_answer(agent, skill, joined_at, second) {
        any recheck in rechecks {
          recheck.skill == skill
            and recheck.call == call
            and recheck.joined_at == joined_at
            and recheck.at <= second
        }
      }
    }
  }
}
