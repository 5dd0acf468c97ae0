# Reviews

## 2027-01-08, at 64b7353

**No bug was found.**

### What was tried

All of it went through the C++ interface.

- 200,000 small scenarios (6.7 million calls) against a newly written second-by-second model, comparing the records and every figure, with both `stet build` and `stet release`. They mix priority, callbacks, hours, `after_opening`, rings, transfers and broken shifts, with many ties, and the extreme levels, periods and targets. They leave nothing to chance. Each gave the same talks when moved to the end of the 136 years.
- Odd input: an empty scenario, NaN, -0, the longest spreads, a spread of no known kind, the extreme priority settings, and six ways to write `.hours` in braces.
- Chance: 40 neighboring or extreme seeds shared none of 20,000 talk lengths.
- Eight threads making runs while they all read another, whose scenario had been freed. The answers agreed, and memory didn't grow.
- The million-problem month (3.5 s), and the same with hours and priority, no agents, endless patience, a year of shifts, 100 rings, 20 skills for each agent, or a profile for each problem. The slowest had every first call in one second: 3.1 million calls in 10.5 s and 859 MB.
- README.md's example and demo, which print what it says.

### For the owner to decide

These follow NOTES.md or could fairly be wanted, but each could mislead a planner. A, B and R are as in case 1 of the ticket for priority: one agent, talks of 100, and priority from attempt 2. A and B call at 0 and 10. R calls at 20, hangs up after 40, and calls again 10 later, up to three calls.

1. **One waiting callback suspends priority for everyone behind it, even over callers who are only holding.** Offer callbacks after 30, which B and R decline, and add C, who calls at 15 and accepts. B is answered at 100 and C at 200, and R hangs up three times and gives up. By the ticket's words, R would go ahead of B. This can hide what priority does. In the demo's week, with repeat calls 1 to 30 minutes after no service, priority from attempt 3 cuts the share of third and later calls that hang up from 90% to 84%. With the demo's callbacks, it's 69% with or without priority. This is the open question in NOTES.md.
2. **A customer who accepts a callback may already have been passed over.** Offer callbacks after 90, and let B accept. R joined at 70 and is answered at 100, the very second when B accepts, and B is called back at 200. In the demo's week with callbacks and priority from attempt 2, somebody who joined later was answered first for 118 of 2,381 accepted callbacks. NOTES.md allows this among its other rules, but its rule 4 reads as if it couldn't happen.
3. **In C++, a step or a comeback that leaves out a field gets 0, and isn't refused.** With `.route = {{.skill = 0}}`, A and B talk for one second each, and every call is served in time. With `.after_no_service = {.chance = 1}`, R calls again after one second, and with `{.delay = fixed(10)}` never. GCC warns under `-Wextra`, which README.md's commands don't use. A profile that leaves out `patience` is refused, so should these be too?
4. **The horizon can flatter the service level.** A call that was answered in time and then transferred is in `served_in_time` while its missed callback is still ringing. With ringing from 200 to 230, it counts at a horizon of 210, and not at 231.
5. **Hours that stop before the horizon leave problems open for good.** With the hours 0–50, B accepts a callback at closing that's never dialed, and R, given `after_opening`, never calls again. Both count as `still_open`, so `gave_up` doesn't show that they're lost.

### What's called proved

In scratch copies, `stet prove` still passed when the line always answered its first caller and ignored priority, when `attempt` stopped at 2, when nobody called again, when nobody accepted a callback, and when `served_in_time` counted the late calls. The tests catch each of the five. README.md now says that these are only tested.

## 2027-01-08, at 40c8d89

**One bug was found.** It only affects comparing runs with certain seeds.

### The bug: some different seeds give the same customers

**Input.** One agent answers six patient problems that all call at 0, with talks of `uniform(100, 999)`. Run number `k` has the seed `k * 0x9E3779B97F4A7C15`. That's the golden-ratio constant, which is a common way to spread out seeds in C++.

**The right answer** is unrelated talks in each run. By NOTES.md's rule 8, no two customers share their luck. The rule doesn't mention seeds, but its test in src/customer.tests says "whatever their seeds", and a new seed is how a planner gets a fresh sample.

**What it did.** Runs that are four apart have the same customers, moved up by one problem:

| `k` | Seed | Talks |
|-|-|-|
| 0 | `0` | 898, 360, 434, 596, 573, 222 |
| 4 | `0x78DDE6E5FD29F054` | 360, 434, 596, 573, 222, 695 |
| 8 | `0xF1BBCDCBFA53E0A8` | 434, 596, 573, 222, 695, 154 |

With 10,000 problems and no agents, 9,999 customers in run 4 hung up at the same six seconds as one in run 0. It's the same with 1 or 2,027 added to each seed. So thirty such runs have only four sets of customers, and their average is much less sure than it looks. For the demo's week as staffed, a 95% confidence interval for the mean of `abandoned`, from 30 such runs, held the long-run mean in only 52 of 100 trials. With consecutive seeds, it did in 97.

### What else was tried

All of it went through the C++ interface, and found nothing wrong.

- Known answers, on two million problems each: Erlang B with each kind of spread, Erlang C before and after a transfer, one agent with fixed talks, and Cobham's waits with and without priority. All were within 1%.
- 400 large scenarios with chance and many ties (7.4 million calls). Their calls and talks were the same with a later horizon and later demand, with the skills and rings reversed, and with an unrelated center in the same scenario. Every choice of agent matched a plain search.
- Seven other steps between seeds, and extreme values of `patience_loss` with no limit on calls.
- Odd hosts: a run before `main`, after `fork`, on a 32 KB stack, with other rounding modes and with floating-point traps. Also runs moved between threads and shuffled in a vector, 100,000 runs alive at once, and 400,000 runs and refusals with no growth in memory.
- Size: a route of 100,000 steps, a year of hours that never meet the shifts, a year's figures by the quarter-hour (0.2 s), and 60 million calls (201 s and 7.5 GB, so the usual time for a call).

### For the owner to decide

These follow the rules as they're written. A, B and R are as in the first review.

1. **Priority in one line can cost another line its callers.** Give the agent a second skill, for which C calls at 15 with a patience of 600. Let six customers like R first call at 20, 120 and so on. Without priority, C is answered at 200. With it, C hangs up at 615. B is passed over each time, so B's long wait keeps winning the agent for repeat calls that came after C. The ticket asks for this, but "Priority works within a line" suggests that other lines don't pay.
2. **The service level hides any wait after a transfer.** Answer 100 calls at once, and transfer them to a skill that no agent has. If they accept callbacks there, then a week later `served_in_time` is 100 and `longest_wait` is 0, with nothing resolved. Without callbacks they hang up, and `served_in_time` is 0. In the demo's week with callbacks, 28 calls count as in time that then waited over an hour, and up to 5.7 hours. `by_line` does count these waits.
3. **Two shapes of center are slow.** A million-problem month with 3,000 agents and 200 skills takes 2.7 s if each agent has three skills, and 44 s if each has all 200. README.md warns of that, but not of this: with a personal line for each agent, just 1,000 calls take 0.5 s for 10,000 agents, and 11 s for 40,000.
