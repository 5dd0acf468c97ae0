# Notes

## Open questions about the spec
- **Are two shifts that touch or overlap one stretch of work?** No. Each restarts the agent's idle time, and ties go to whoever is listed first. So if a day is given as quarter-hour shifts, the last agents listed may get no calls while it's quiet. The alternative is to merge such shifts.
- **Is a callback that nobody picks up good service?** `by_call` says no, and counts the ringing as waiting. `by_line` counts it as answered when the agent dials, and so it may be in `answered_in_time`. The alternative is to leave it out there too.
- **Should a run have a limit on its calls?** It has none. Customers with no patience, no delay and a huge `max_calls` can redial every second until memory runs out. The alternative is a limit that the staffing tool sets.
- **Where does a transferred caller join the next line?** At the back, with fresh patience. Only a callback is promised its place.
- **Is a callback a second call?** No. It's part of the call that asked for it, so that offering callbacks doesn't look like repeat demand.
- **Which day does a figure belong to?** A call belongs to the time when it was dialed. A problem belongs to the time of its first call, along with all that came of it later.
- **Who invents what?** The staffing tool says when each problem first calls, and how each kind of customer tends to behave. The library draws each customer's choices from a seed.
- **Does the center close?** No. With nobody on shift, callers still wait, hang up or accept a callback.

## Rules that must always hold
1. An agent never has two calls at once.
2. An agent only takes a call that they have the skill for, and only while on shift.
3. Waiting longer never leaves a caller with fewer agents who may answer.
4. A customer who accepts a callback keeps their place: nobody who joined the line later is answered first.
5. Each problem in the scenario is counted once, however many calls it causes.
6. An abandoned call always stays in the figures, however short it was, and even if the problem is fixed later.
7. Nobody hangs up, or waits another second, while an agent who may answer them is free.
8. Each call's choices are drawn independently, so no two customers share their luck.

## Other rules that a user would notice
- Within one second, talks end, then calls are dialed, then answered, then offered callbacks, and last abandoned. So a caller with no patience is still answered if an agent is free.
- Of two callers who joined lines in the same second, the call that was dialed first goes first. Calls in the same second are dialed in the order of the scenario's problems.
- An agent's idle time starts at the end of their last call or the start of their shift, whichever is later. A tie goes to the agent who's listed first.
- An agent finishes a call that runs past their shift. Shifts may overlap, and be in any order. One that starts before second 0 is refused.
- A talk, and the delay before calling again, each last at least a second. There's no separate wrap-up time.
- A callback is offered at most once in each line, is dialed once, and never expires. A customer who's called back and then transferred holds in the next line like anyone else.
- A transfer may go back to the same agent, if they have the next skill too.
- A skill that no agent has is allowed, and its callers are never answered.
- A problem whose first call is outside the run is refused, since it would be missing from the figures.
- A period that ends before it begins is empty.
