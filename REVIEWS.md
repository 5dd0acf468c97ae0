# Reviews

## 2027-01-08, at 64b7353

**No bug was found.**

### What was tried

All of it went through the C++ interface.

- 200,000 small scenarios (6.7 million calls) against a newly written second-by-second model, comparing the records and every figure, with both `stet build` and `stet release`. They mix priority, callbacks, hours, `after_opening`, rings, transfers and broken shifts, with many ties, and the extreme levels, periods and targets. They leave nothing to chance. Each gave the same talks when moved to the end of the 136 years.
- Odd input: an empty scenario, NaN, -0, the longest spreads, a spread of no known kind, the extreme priority settings, and six ways to write `.hours` in braces.
- Chance: 40 neighboring or extreme seeds shared none of 20,000 talk lengths.
- Eight threads making runs while they all read another, whose scenario had been freed. The answers agreed, and memory didn't grow.
- The million-problem month (3.5 s), and the same with hours and priority, no agents, endless patience, a year of shifts, 100 rings, 20 skills for each agent, or a profile for each problem. The slowest had every first call in one second: 3.1 million calls in 10.5 s and 859 MB.
- README.md's example and demo, which print what it says.

### For the owner to decide

These follow NOTES.md or could fairly be wanted, but each could mislead a planner. A, B and R are as in case 1 of the ticket for priority: one agent, talks of 100, and priority from attempt 2. A and B call at 0 and 10. R calls at 20, hangs up after 40, and calls again 10 later, up to three calls.

1. **One waiting callback suspends priority for everyone behind it, even over callers who are only holding.** Offer callbacks after 30, which B and R decline, and add C, who calls at 15 and accepts. B is answered at 100 and C at 200, and R hangs up three times and gives up. By the ticket's words, R would go ahead of B. This can hide what priority does. In the demo's week, with repeat calls 1 to 30 minutes after no service, priority from attempt 3 cuts the share of third and later calls that hang up from 90% to 84%. With the demo's callbacks, it's 69% with or without priority. This is the open question in NOTES.md.
2. **A customer who accepts a callback may already have been passed over.** Offer callbacks after 90, and let B accept. R joined at 70 and is answered at 100, the very second when B accepts, and B is called back at 200. In the demo's week with callbacks and priority from attempt 2, somebody who joined later was answered first for 118 of 2,381 accepted callbacks. NOTES.md allows this among its other rules, but its rule 4 reads as if it couldn't happen.
3. **In C++, a step or a comeback that leaves out a field gets 0, and isn't refused.** With `.route = {{.skill = 0}}`, A and B talk for one second each, and every call is served in time. With `.after_no_service = {.chance = 1}`, R calls again after one second, and with `{.delay = fixed(10)}` never. GCC warns under `-Wextra`, which README.md's commands don't use. A profile that leaves out `patience` is refused, so should these be too?
4. **The horizon can flatter the service level.** A call that was answered in time and then transferred is in `served_in_time` while its missed callback is still ringing. With ringing from 200 to 230, it counts at a horizon of 210, and not at 231.
5. **Hours that stop before the horizon leave problems open for good.** With the hours 0–50, B accepts a callback at closing that's never dialed, and R, given `after_opening`, never calls again. Both count as `still_open`, so `gave_up` doesn't show that they're lost.

### What's called proved

In scratch copies, `stet prove` still passed when the line always answered its first caller and ignored priority, when `attempt` stopped at 2, when nobody called again, when nobody accepted a callback, and when `served_in_time` counted the late calls. The tests catch each of the five. README.md now says that these are only tested.
