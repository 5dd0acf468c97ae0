# Notes

## Open questions about the spec
None.

## Rules that must always hold
1. An agent never has two calls at once, only takes a call that they have the skill for, and only starts one within a shift that the staffing tool gave them.
2. Waiting longer never leaves a caller with fewer agents who may answer.
3. Nobody in an open line hangs up, or waits another second, while an agent who may answer them is free, with or without priority.
4. Within a line, calls with priority are answered in the order that they joined, and so are calls without it.
5. A customer who accepts a callback keeps their place, even through a closing: from when they accept it, nobody who joined the line later is answered first.
6. No talk starts in a closed line, and nobody holds in one past the second when it closes or they join it.
7. Each problem in the scenario is counted once, however many calls it causes and however they end.
8. A call that's abandoned, turned away or cut off always stays in the figures, under its own ending, however short it was, and even if the problem is fixed later.
9. No call counts as served in time unless every one of its waits was answered in time, and no wait whose callback wasn't picked up counts as answered in time.
10. Each call's choices are drawn independently, so no two customers share their luck, in one run or in runs with different seeds, however the seeds are spaced.
11. Hours, `after_opening` and priority change none of a customer's other choices.
12. Two scenarios that differ only in how each agent's same working seconds are cut into shifts, or each line's same open seconds into periods, give the same run.
13. The library never makes up a talk's length or a repeat call's delay that the staffing tool left out.

## Other rules that a user would notice

### Time
- Within one second, talks end, then calls are dialed, then answered, then offered callbacks, then abandoned, and last cut off. So a caller with no patience is still answered if an agent is free, and one whose patience ends as the line closes hangs up before its last offer.
- Of two callers who joined lines in the same second, the call that was dialed first goes first. Calls in the same second are dialed in the order of the scenario's problems.
- A talk, and the delay before calling again, each last at least a second. There's no separate wrap-up time.

### Agents and transfers
- Of two agents with the same level and idle time, the one who's listed first answers.
- A gap of even one second between an agent's shifts starts a new stretch. The order of the shifts doesn't matter.
- An agent finishes a call that runs past their shift.
- A transferred caller joins the next line at the back, with fresh patience, even if they were called back in the last one.
- A transfer may go back to the same agent, if they have the next skill too.
- Only its hours close a line. If nobody is on shift, or no agent has the skill at all, its callers still wait, hang up or accept a callback.
- A call is let in if its first line is open, even if a later line on its route is closed.

### Callbacks and repeat calls
- A callback is offered at most once in each wait, so a caller who declined isn't asked again when the line closes. It's dialed once, and never expires.
- A call with priority keeps it after accepting a callback.
- `after_opening` moves a repeat call whatever its reason, and the call keeps that reason.

### Figures
- A wait whose callback isn't picked up ends at the second that it's dialed, and is marked from then on, even if the phone is still ringing at the horizon. The same call's earlier waits aren't marked, even in the same line.
- `by_call` counts a call in `missed_callbacks` only once the ringing ends, and until then in `in_progress`. The ringing counts as waiting if the call hadn't yet reached an agent.
- A period that ends before it begins is empty.

### Refusals
- A shift or a period of a line's hours that starts before second 0, or doesn't end after it starts, is refused, even if another covers it. Both have the same faults, so the message for a skill also says "shift".
- A problem whose first call is outside the run is refused, since it would be missing from the figures.
- A talk, a delay or a comeback's chance that's set to `{}` counts as left out. A value of type `Spread` is always given, so `Spread{}` is `fixed(0)`, and so is a patience that's set to `{}`.
- A delay that's given is checked even if its chance is 0.
- A refusal names the first fault that's found, looking at the horizon and then the skills, agents, profiles and problems.
