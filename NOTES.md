# Notes

## Open questions about the spec
- **Where does a transferred caller join the next line?** At the back, with fresh patience. Only a callback is promised its place.
- **Is a callback a second call?** No. It's part of the call that asked for it, so that offering callbacks doesn't look like repeat demand.
- **Which day does a figure belong to?** A call belongs to the time when it was dialed. A problem belongs to the time of its first call, along with all that came of it later.
- **Who invents what?** The staffing tool says when each problem first calls, and how each kind of customer tends to behave. The library draws each customer's choices from a seed.
- **Does the center close?** No. With nobody on shift, callers still wait, hang up or accept a callback.

## Rules that must always hold
1. An agent never has two calls at once.
2. An agent only takes a call that they have the skill for, and only while on shift.
3. Waiting longer never leaves a caller with fewer agents who may answer.
4. A customer who accepts a callback keeps their place: nobody who joined the line later is answered first.
5. Each problem is counted once, however many calls it causes.
6. An abandoned call always stays in the figures, however short it was, and even if the problem is fixed later.
