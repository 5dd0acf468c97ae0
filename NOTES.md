# Notes

## Open questions about the spec
None.

## Rules that must always hold
1. An agent never has two calls at once.
2. An agent only takes a call that they have the skill for, and every talk starts within a shift that the staffing tool gave its agent.
3. Waiting longer never leaves a caller with fewer agents who may answer.
4. A customer who accepts a callback keeps their place: from when they accept it, nobody who joined the line later is answered first.
5. Each problem in the scenario is counted once, however many calls it causes.
6. An abandoned call always stays in the figures, however short it was, and even if the problem is fixed later.
7. Nobody in an open line hangs up, or waits another second, while an agent who may answer them is free.
8. Each call's choices are drawn independently, so no two customers share their luck.
9. Two scenarios that differ only in how each agent's same working seconds are cut into shifts, or each line's same open seconds into periods, give the same run.
10. No wait whose callback wasn't picked up counts as answered in time.
11. No talk starts in a closed line, and nobody holds in one past the second when it closes or they join it.
12. Closing never costs an accepted callback its place.
13. Every call that's turned away or cut off stays in the figures, apart from the abandoned ones, and its problem is still counted once.
14. Hours, `after_opening` and priority change none of a customer's other choices.
15. Within a line, calls with priority are answered in the order that they joined, and so are calls without it.
16. Priority never leaves an agent free while someone whom they may answer waits in an open line.
17. No call counts as served in time unless every one of its waits was answered in time.
18. Runs with different seeds have unrelated customers, however the seeds are spaced.
19. The library never makes up a talk's length or a repeat call's delay that the staffing tool left out.

## Other rules that a user would notice
- Within one second, talks end, then calls are dialed, then answered, then offered callbacks, then abandoned, and last cut off. So a caller with no patience is still answered if an agent is free, and one whose patience ends as the line closes hangs up before its last offer.
- Of two callers who joined lines in the same second, the call that was dialed first goes first. Calls in the same second are dialed in the order of the scenario's problems.
- An agent's shifts that touch or overlap are one stretch of work, however many they are and in whatever order. A gap of even one second starts a new stretch.
- An agent's idle time starts at the end of their last call or the start of their stretch, whichever is later. A tie goes to the agent who's listed first.
- An agent finishes a call that runs past their shift.
- A shift or a period of a line's hours that starts before second 0, or doesn't end after it starts, is refused, even if another covers it. Both have the same faults, so the message for a skill also says "shift".
- Only its hours close a line. In an open line with nobody on shift, callers still wait, hang up or accept a callback.
- A call is let in if its first line is open, even if a later line on its route is closed.
- A caller who declined a callback isn't asked again when the line closes.
- An accepted callback in a line that never reopens waits until the horizon, and its problem stays open.
- `after_opening` moves a repeat call whatever its reason, and the call keeps that reason.
- Until a caller accepts a callback they're holding, and may be passed over, as may one who declined.
- A call with priority keeps it after accepting a callback.
- A talk, and the delay before calling again, each last at least a second. There's no separate wrap-up time.
- A talk, a delay or a comeback's chance that's set to `{}` counts as left out. A value of type `Spread` is always given, and `Spread{}` is `fixed(0)`. A delay that's given is checked even if its chance is 0.
- A callback is offered at most once in each line, is dialed once, and never expires. A customer who's called back and then transferred joins the next line like anyone else.
- A callback is part of the call that asked for it, and not a second call, so that offering callbacks doesn't look like repeat demand.
- A wait whose callback isn't picked up is marked from the second that it's dialed, so even if the phone is still ringing at the horizon. `by_line` counts it in `answered`, with a wait that ends at the dialing, and never in `answered_in_time`. The same call's earlier waits aren't affected, even in the same line.
- `by_call` counts a call in `missed_callbacks` only once the ringing ends. Until then it's in `in_progress`, and not in `served_in_time`. The ringing counts as waiting if the call hadn't yet reached an agent.
- A transferred caller joins the next line at the back, with fresh patience. Only a callback is promised its place.
- A transfer may go back to the same agent, if they have the next skill too.
- A skill that no agent has is allowed, and its callers are never answered.
- A problem whose first call is outside the run is refused, since it would be missing from the figures.
- The staffing tool says when each problem first calls, and how each kind of customer tends to behave. The library draws each customer's choices from a seed.
- A run has no limit on its calls, other than `max_calls` and the horizon.
- A call belongs to the time when it was dialed. A problem belongs to the time of its first call, along with all that came of it later.
- A period for figures that ends before it begins is empty.
