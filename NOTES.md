# Notes

## Open questions about the spec
None.

## Rules that must always hold
1. An agent never has two calls at once.
2. An agent only takes a call that they have the skill for, and every talk starts within a shift that the staffing tool gave its agent.
3. Waiting longer never leaves a caller with fewer agents who may answer.
4. A customer who accepts a callback keeps their place: nobody who joined the line later is answered first.
5. Each problem in the scenario is counted once, however many calls it causes.
6. An abandoned call always stays in the figures, however short it was, and even if the problem is fixed later.
7. Nobody hangs up, or waits another second, while an agent who may answer them is free.
8. Each call's choices are drawn independently, so no two customers share their luck.
9. Two scenarios that differ only in how each agent's same working seconds are cut into shifts give the same run.
10. No wait whose callback wasn't picked up counts as answered in time.

## Other rules that a user would notice
- Within one second, talks end, then calls are dialed, then answered, then offered callbacks, and last abandoned. So a caller with no patience is still answered if an agent is free.
- Of two callers who joined lines in the same second, the call that was dialed first goes first. Calls in the same second are dialed in the order of the scenario's problems.
- An agent's shifts that touch or overlap are one stretch of work, however many they are and in whatever order. A gap of even one second starts a new stretch.
- An agent's idle time starts at the end of their last call or the start of their stretch, whichever is later. A tie goes to the agent who's listed first.
- An agent finishes a call that runs past their shift.
- A shift that starts before second 0, or doesn't end after it starts, is refused, even if another shift covers it.
- The center never closes. With nobody on shift, callers still wait, hang up or accept a callback.
- A talk, and the delay before calling again, each last at least a second. There's no separate wrap-up time.
- A callback is offered at most once in each line, is dialed once, and never expires. A customer who's called back and then transferred holds in the next line like anyone else.
- A callback is part of the call that asked for it, and not a second call, so that offering callbacks doesn't look like repeat demand.
- A wait whose callback isn't picked up is marked from the second that it's dialed, so even if the phone is still ringing at the horizon. `by_line` counts it in `answered`, with a wait that ends at the dialing, and never in `answered_in_time`. The same call's earlier waits aren't affected, even in the same line.
- `by_call` counts a missed callback only once the ringing ends, and counts the ringing as waiting if the call hadn't yet reached an agent.
- A transferred caller joins the next line at the back, with fresh patience. Only a callback is promised its place.
- A transfer may go back to the same agent, if they have the next skill too.
- A skill that no agent has is allowed, and its callers are never answered.
- A problem whose first call is outside the run is refused, since it would be missing from the figures.
- The staffing tool says when each problem first calls, and how each kind of customer tends to behave. The library draws each customer's choices from a seed.
- A run has no limit on its calls, other than `max_calls` and the horizon.
- A call belongs to the time when it was dialed. A problem belongs to the time of its first call, along with all that came of it later.
- A period that ends before it begins is empty.
