# Callers Who Call Back

A call center simulator, as a library for a staffing tool in C++. You give it shifts, skills, opening hours, routing rules and demand. It queues callers, widens the eligible agents as waits grow, transfers calls, offers callbacks and sends unresolved customers back later. It counts service both by call and by underlying problem, so you can tell new demand from repeat attempts.

## Build it

You need Stet, and GCC with C++20. This builds the library and runs the demo, which compares four plans for the week of a network outage:

```sh
stet build --lib c callcenter.stet -o dist/c
(cd dist/c && cc -O2 -c callcenter_rt.c callcenter_try.c)
c++ -std=c++20 -Idist/c -Ihosts/cpp hosts/cpp/outage.cpp dist/c/*.o dist/c/libcallcenter.a -pthread -o dist/outage
dist/outage
```

To ship the library, write `release` in place of `build`. The demo begins like this. The outage is over on Tuesday, but nearly half of Wednesday's calls are repeats:

```text
As staffed
        calls  repeats  hung up  in time | problems resolved  gave up     open  one call
Mon      1409       59       21      98% |     1350     1322       28        0       88%
Tue      2693      143     1288      41% |     2550     2130      420        0       44%
Wed      2624     1274      857      46% |     1350     1307       43        0       79%
```

Its last plan closes at night, and customers save their repeat calls for the morning:

```text
With callbacks, and open from 08:00 to 20:00 ("in time" leaves out the calls turned away)
        calls  repeats  hung up  turned away  cut off  in time | problems resolved  gave up     open  one call
Mon      1372       22        5          383        0      99% |     1350     1203      147        0       64%
Tue      2916      366     1148          384        2      27% |     2550     1868      682        0       34%
Wed      2905     1555      968          387        0      34% |     1350     1166      177        7       50%
```

## Call it

```cpp
#include <iostream>

#include "callcenter.hpp"

int main() {
  using namespace callcenter;
  constexpr int64_t day = 86'400;

  // Two customers call one agent at once. The second hangs up, and tries again tomorrow.
  const Run run({
      .seed = 1,
      .horizon = 2 * day,
      .skills = {Skill{}},
      .agents = {{.abilities = {{.skill = 0, .level = 1}}, .shifts = {{.start = 0, .end = 2 * day}}}},
      .profiles = {{.route = {{.skill = 0, .talk = uniform(200, 400)}},
                    .patience = fixed(60),
                    .after_no_service = {.chance = 1, .delay = fixed(day)},
                    .max_calls = 3}},
      .problems = {{.first_call_at = 0, .profile = 0}, {.first_call_at = 0, .profile = 0}},
  });

  const Period both_days = {.from = 0, .until = 2 * day};
  const CallFigures calls = run.by_call(both_days, /* target_wait */ 20);
  const ProblemFigures problems = run.by_problem(both_days);

  // Prints "3 calls, 1 abandoned, 2 problems, 2 resolved".
  std::cout << calls.offered << " calls, " << calls.abandoned << " abandoned, "
            << problems.opened << " problems, " << problems.resolved << " resolved\n";
}
```

Times are whole seconds from the start of the run, up to about 136 years. Things name each other by their positions in the scenario's lists. A scenario that makes no sense throws `InvalidScenario`, which names the item at fault. [src/scenario.stet](src/scenario.stet) describes every setting.

- A **skill** has one line. Its *rings* say which levels of agent may answer after how long a wait, and it may offer callbacks. The longest-waiting caller who can be answered gets the free, eligible agent with the highest level, and among equals the one who has been idle longest. That clock starts at the end of their last call or the start of their stretch of work, whichever is later. Shifts that touch or overlap are one stretch, so it doesn't matter how you cut up the same hours.
- A skill's **`priority_from_attempt`** answers repeat callers first. A call has priority in that line if its `attempt` is at least this number, whatever its reason, and whether it was dialed or transferred there. A number below 2 is refused.
  - The line that's served next, and its agent, are still settled by whoever has waited longest. That agent takes the line's longest-waiting call with priority instead, if the rings admit them after that call's own wait.
  - Only callers who are holding are passed over, and they keep their patience and their clock. A call with priority never goes ahead of an accepted callback. While one waits ahead of that call, the agent takes whoever has waited longest, even a caller who's holding. So priority does less in a line where many accept callbacks.
  - Priority in one line can lengthen the waits in another that shares its agents, since a caller who's passed over keeps winning those agents for their line.
  - It doesn't get a call into a closed line. To see what it costs everyone else, group `calls()` by `attempt` in runs with and without it.
- A skill's **hours** say when its line is open, as in `.hours = std::vector<Shift>{{8 * 3600, 20 * 3600}}`, and are joined and checked like shifts. Without them it's always open, and with an empty list never. A closed line answers nobody and dials no callback, though talks and ringing finish, and its agents serve their other lines.
  - A call that's dialed while its first line is closed is `turned_away`, with a wait of no length and no offer of a callback.
  - A line is closed from the second at which its period ends. Those still holding are then offered a callback, if the line has callbacks and they haven't had the offer, and whoever is left is `cut_off`. A transfer into a closed line is treated that way at once.
  - Accepted callbacks keep their places through any number of closings, and closed seconds count as waiting.
  - After either ending, a customer behaves as after any call with no service, and their next call's reason is `after_closed`.
  - Hours that stop before the horizon can leave problems in `still_open` for good, since a callback is never dialed, and a customer who knows the hours never calls again.
- A **profile** is a kind of problem. It has a *route* of skills, with a transfer between each two, and says how patient its customers are and whether they come back. You have to give its `patience` and each step's `talk`. A comeback, which is `after_no_service` or `after_no_fix`, means never if it's left out or empty, or has a `chance` of 0. Any other is refused unless it has both a `chance` and a `delay`. Nobody comes back unless `max_calls` is over 1. With `after_opening`, its customers know the hours: a repeat call that's due while their first line is closed moves, just once, to its next opening plus a draw from that spread. If it never reopens they don't call, and the problem stays open.
- A **problem** is one customer's first call. Their choices depend only on their profile, the seed and the problem's position, so you can change the staffing, the hours or the priority and meet the same customers. Add extra demand at the end of the list. Different seeds give unrelated customers, however you space them.

| Ask a `Run` for | To get |
|-|-|
| `by_call(period, target_wait)` | The calls dialed in the period: first or repeat, how they ended, and their waits. The service level is `served_in_time / offered`, so abandoned calls count against it. To leave out the calls made while you're closed, divide by `offered - turned_away`. A call that's turned away or cut off is never abandoned or served in time. |
| `by_problem(period)` | The problems that first called in the period: resolved, given up or open, and the calls that they caused. `ever_closed_out` counts those that had a call turned away or cut off. |
| `by_line(skill, period, target_wait)` | One skill's waits, including transfers into it. `wait_while_closed` is the part of `total_wait` when the line was closed. A callback that nobody picks up is in `answered`, but never in `answered_in_time`, and its record in `waits(skill)` has `missed_callback` set. |
| `calls()`, `histories()`, `talks()`, `waits(skill)` | Every call, problem, talk and wait, for your own dashboards. These point into the `Run`, so keep it in a variable while you read them. |

A call counts in `served_in_time` exactly when each of its waits counts in its line's `answered_in_time`, for the same target. Each wait is measured alone, and the call belongs to the period when it was dialed. So a call that's talking at the horizon may count, but not one that's waiting in any line, or whose missed callback is ringing. By call, `total_wait` and `longest_wait` measure only the wait for the first agent. Ask `by_line` about the waits after a transfer.

[src/figures.stet](src/figures.stet) describes every figure. Calls and problems that are unfinished at the horizon are counted as in progress or open.

A month with a million problems, 3,000 agents and 20 skills takes about 5 seconds and 400 MB. Both follow the number of calls, which only `max_calls` and the horizon limit. More skills, agents or levels, a year of daily hours, or priority over a backlog of 100,000 add little to the time for a call, though many rings in one skill do add to it. Giving each agent hundreds of skills makes a run slow. Setting up takes time in proportion to the center's size, and under a tenth of a second for 40,000 agents with a line each. If an allocation fails, you get `std::bad_alloc`.

## What's proved

These hold for every run that the library returns. The claims are in [callcenter.stet](callcenter.stet), and [src/agreement.stet](src/agreement.stet) defines those that join one record to another. Those about each event and each choice of agent are in [src/center.stet](src/center.stet) and [src/roster.stet](src/roster.stet).

They share one gap: what customers do is only tested. That includes how long they hold and talk, whether they're offered a callback, accept it and pick it up, whether a call fixes their problem, and whether and when they call again.

**Scenarios**

- A scenario is refused exactly when it breaks one of the rules at the end of [src/scenario.stet](src/scenario.stet). Which item and fault the refusal names is only tested.

**Agents**

- No agent's talks overlap. Each talk is for a skill that you gave its agent, and starts in one of their shifts. A call only leaves an agent at a second when one of its talks ends.
- A call's talks have the skills on its route, in order. Each talk starts when that call's wait in that skill's line is answered, and its agent is one whom the rings admit after that wait. A line has as many answers as its skill has talks.
- An agent's stretches cover exactly the seconds of the shifts that you gave, and are the same however you cut those seconds into shifts. That the whole run is then the same is only tested. An agent's idle time starts at the end of their last call or the start of their stretch, whichever is later. These claims are in [src/desk.stet](src/desk.stet).
- Waiting longer never leaves a caller with fewer agents. Nobody in an open line hangs up, or waits another second, while an agent whom the rings admit is free and on shift. That holds with or without priority.
- The agent who's picked has the highest level of those who could answer. The choice among equals, and among lines that want the same agent, is only tested.

**Lines and callbacks**

- A line is in the order that its callers joined. Nobody in it is answered until everyone ahead of them has been answered, has hung up, or has been turned away or cut off, except that a call with priority needn't wait for one without. So calls with priority are answered in order, and so are calls without it.
- From when a callback is accepted until it's dialed, nobody behind it is answered, even with priority. That claim is in [src/line.stet](src/line.stet). A caller can still be passed over before they accept.
- A wait has priority exactly when its line has the setting and its call's `attempt` has reached it. That `attempt` counts the customer's calls correctly is only tested.
- A line picks its longest-waiting call with priority, if no callback waits ahead of that call and a free agent may answer it. Otherwise it picks its first caller. That the call it picks is the one that's then answered, and by the agent whom the first caller would have had, is only tested.
- A call has one wait for the first step of its route and one for each transfer, each in that step's line, whether or not it takes a callback. Its first line has a wait that dates from when it was dialed. When a transfer joins its line is only tested.
- A line never removes, moves or restarts a wait. A caller who accepts a callback never hangs up in that line, and is never turned away or cut off by it.
- `answered_in_time` counts exactly the period's waits that were answered within the target and aren't marked `missed_callback`. Only a callback that was accepted and dialed is marked. Every call that ended as a missed callback has a marked wait, and no call that ended otherwise has one. That a callback still ringing at the horizon is marked, and that its call's earlier waits aren't, is only tested.
- `served_in_time` counts exactly the period's calls whose waits on record, in every line, were all answered within the target and aren't marked `missed_callback`. It rests on two things above that are only tested: when a transfer joins its line, and the mark on a callback that's still ringing.

**Opening hours**

- No talk starts, and no callback is dialed, outside the hours that you gave its line.
- Nobody holds in a line past the second when it closes, or when they join it closed. Nobody is turned away or cut off by a line that's open. Which of the two endings a caller gets, and the offer of a callback at closing, are only tested.
- A wait that's turned away or cut off ends its call in the same way at that second, and each ending has as many calls as waits. `by_call` and `by_line` count every one in their period, apart from the abandoned ones.
- The seconds for which a line has been closed are counted exactly, as [src/hours.stet](src/hours.stet) claims. Working out `wait_while_closed` from that count is only tested.

**Problems**

- Every problem that you give has exactly one call that's marked as new, dialed at the time that you gave. So `by_problem` counts just the problems that you started in its period, and that equals the resolved, given up and open problems together.
- A history's numbers of calls, abandoned calls and closed calls match the calls on record. So do `called_again`, `ever_abandoned` and `ever_closed_out`.
- A problem counts as resolved exactly when one of its calls fixed it. Whether any other is open or given up is only tested.

**Abandoned calls**

- A hang-up in any line ends its call as abandoned at that second, and there are as many abandoned calls as hang-ups. The record of calls never loses a call, or changes one that has ended.
- `by_call` counts every call dialed in its period, and every abandoned one. Its totals add up, and the calls served in time never outnumber those that weren't lost to a hang-up, a missed callback or a closed line.
- `by_line` counts every wait that began in its period, every answer and every hang-up, however short. Its totals add up, and those answered in time never outnumber those answered.

## What's only tested or checked

- **What customers do, when things happen, and how a call ends.** This also covers the choice among equal agents and among lines, that a call with priority does go ahead, and the repeat calls that `after_opening` moves. The records are compared with a plain second-by-second model on 3,600 small scenarios that leave nothing to chance, 1,500 with chance, and twelve of 600 problems. About 2,000 of these are drawn with hours, and 1,500 with priority. With chance, the model uses the library's own draws, so repeat demand is also checked by arithmetic. Long runs are compared with the Erlang A formula.
- **How shifts and hours are cut.** 300 scenarios give the same records when their shifts are cut into shuffled pieces that touch, overlap or repeat, and so do 300 whose hours are.
- **The other figures.** Every figure is compared with a plain tally of the model's records, on the same scenarios.
- **The random draws.** Tests check their distributions, that no two calls share their luck, even in runs with seeds at many spacings, that no choice predicts another, and that `after_opening` changes no other choice.
- **Speed.** A test times a call as the numbers of skills, agents, levels, shifts and problems each grow, with a year of daily hours, and with priority over a backlog of 100,000. It also times centers whose skills and agents grow together.
- **The C++ interface.** Passing your scenario in and the results out is only tested. One test makes each of the library's allocations fail in turn, in a run of 5,000 problems, and expects `std::bad_alloc` with nothing leaked.
- **That a run finishes.** The proofs say nothing of one that doesn't. The library checks its own indexes, sums and bookkeeping as it runs, and a failed check throws `std::runtime_error`. The proofs rely on these checks, which are made at each event: time never goes back, only a caller who's holding is offered a callback, an ended call isn't changed, and a caller who's answered does get an agent.

`test/hosts.sh` builds and runs the C++ tests and the demo.
