# Callers Who Call Back

After an outage, a call center can't tell how many of its calls are new problems and how many are repeat attempts. This library simulates the center for a staffing tool in C++, so that a planner can see both. You give it shifts, skills, routing rules and demand. It queues callers, widens the eligible agents as waits grow, transfers calls, offers callbacks and sends unresolved customers back later. It then counts the service both by call and by underlying problem.

## Run a scenario

You need Stet, and GCC with C++20. Save this as `example.cpp`:

```cpp
#include <iostream>

#include "callcenter.hpp"

int main() {
  using namespace callcenter;
  constexpr int64_t day = 86'400;

  // Two customers call one agent at once. The second hangs up, and tries again tomorrow.
  const Run run({
      .seed = 1,
      .horizon = 2 * day,
      .skills = {Skill{}},
      .agents = {{.abilities = {{.skill = 0, .level = 1}}, .shifts = {{.start = 0, .end = 2 * day}}}},
      .profiles = {{.route = {{.skill = 0, .talk = uniform(200, 400)}},
                    .patience = fixed(60),
                    .after_no_service = {.chance = 1, .delay = fixed(day)},
                    .max_calls = 3}},
      .problems = {{.first_call_at = 0, .profile = 0}, {.first_call_at = 0, .profile = 0}},
  });

  const Period both_days = {.from = 0, .until = 2 * day};
  const CallFigures calls = run.by_call(both_days, /* target_wait */ 20);
  const ProblemFigures problems = run.by_problem(both_days);

  std::cout << calls.offered << " calls, " << calls.abandoned << " abandoned, "
            << problems.opened << " problems, " << problems.resolved << " resolved\n";
}
```

Then build the library and run the example. To ship the library, write `release` in place of `build`.

```sh
stet build --lib c callcenter.stet -o dist/c
(cd dist/c && cc -O2 -c callcenter_rt.c callcenter_try.c)
c++ -std=c++20 -Idist/c -Ihosts/cpp example.cpp dist/c/*.o dist/c/libcallcenter.a -pthread -o dist/example
dist/example
```

It shows that two problems caused three calls, and that the abandoned call still counts although its problem was fixed the next day:

```text
3 calls, 1 abandoned, 2 problems, 2 resolved
```

## Describe your center

Times are whole seconds from the start of the run, up to about 136 years, and the run stops at its `horizon`. Things name each other by their positions in the scenario's lists. A scenario that makes no sense throws `InvalidScenario`, which names the item at fault. [src/scenario.stet](src/scenario.stet) describes every setting.

- A **problem** is one customer's reason for calling. You say when it first calls and which profile it has, and the library works out any later calls. A call's `attempt` is 1 for the problem's first call, 2 for its second, and so on.
- A **profile** is a kind of problem. Its `route` lists the skills that a call needs, with a transfer between each two. You have to give each step's `talk`, and the `patience` for which its customers will hold. Each is a *spread* of seconds, which is `fixed`, `uniform` or `exponential`.
- A profile's two **comebacks** say whether its customers call again. `after_no_service` follows a hang-up, a missed callback or a closed line, and `after_no_fix` follows a complete call that didn't fix the problem. A comeback means never if it's left out or empty, or has a `chance` of 0. Any other is refused unless it has both a `chance` and a `delay`. Nobody comes back unless `max_calls` is over 1.
- An **agent** has shifts, and a level in each of their skills. Shifts that touch or overlap are one *stretch* of work.
- A **skill** is a kind of work, with one *line* of callers. Its *rings* say which levels of agent may answer after how long a wait. It may also offer a callback to those who have waited long enough.

The longest-waiting caller who can be answered gets the free, eligible agent with the highest level, and among equals the one who has been idle longest. That clock starts at the end of their last call or the start of their stretch, whichever is later.

A customer's choices are drawn at random, and depend only on their profile, the `seed` and the problem's position. So you can change the staffing or the routing and meet the same customers, as long as you add any extra demand at the end of the list. Different seeds give unrelated customers, however you space them.

## Read the figures

| Ask a `Run` for | To get |
|-|-|
| `by_call(period, target_wait)` | The calls dialed in the period: first or repeat, how they ended, and their waits. A transfer or a callback is part of its call, so neither looks like repeat demand. |
| `by_problem(period)` | The problems that first called in the period, with all that came of them later: resolved, given up or open, and the calls that they caused. |
| `by_line(skill, period, target_wait)` | The waits that began in one skill's line in the period, including transfers into it. |
| `calls()`, `histories()`, `talks()`, `waits(skill)` | Every call, problem, talk and wait, for your own dashboards. These point into the `Run`, so keep it in a variable while you read them. |

[src/figures.stet](src/figures.stet) describes every figure. Calls and problems that are unfinished at the horizon are counted as in progress or open.

The service level is `served_in_time / offered`. A call is served in time when each of its waits, measured alone, was answered within the target, and so counts in its line's `answered_in_time`. These points can surprise a planner:

- An abandoned call counts against the service level, however short it was.
- A callback that nobody picks up is in its line's `answered`, but never in `answered_in_time`. Its record in `waits(skill)` has `missed_callback` set.
- A call that's talking at the horizon may be served in time, but not one that's waiting in any line, or whose missed callback is ringing.
- By call, `total_wait` and `longest_wait` measure only the wait for the first agent. Ask `by_line` about the waits after a transfer.

For a larger example, build [hosts/cpp/outage.cpp](hosts/cpp/outage.cpp) in place of `example.cpp`. This demo compares four plans for the week of a network outage. The outage is over on Tuesday, but nearly half of Wednesday's calls are repeats:

```text
As staffed
        calls  repeats  hung up  in time | problems resolved  gave up     open  one call
Mon      1409       59       21      98% |     1350     1322       28        0       88%
Tue      2693      143     1288      41% |     2550     2130      420        0       44%
Wed      2624     1274      857      46% |     1350     1307       43        0       79%
```

## Close a line at night

A skill's `hours` say when its line is open, as in `.hours = std::vector<Shift>{{8 * 3600, 20 * 3600}}`, and are joined and checked like shifts. Without them it's always open, and with an empty list it never is. A closed line answers nobody and dials no callback, though talks and ringing finish, and its agents serve their other lines.

- A call that's dialed while its first line is closed is `turned_away`, with a wait of no length and no offer of a callback.
- A line is closed from the second at which its period ends. Those still holding are then offered a callback, if the line has callbacks and they haven't had the offer, and whoever is left is `cut_off`. A transfer into a closed line is treated that way at once.
- Neither ending counts as abandoned or as served in time. The problem counts in `ever_closed_out`, and its next call's reason is `after_closed`. To leave the calls made while you're closed out of the service level, divide by `offered - turned_away`.
- An accepted callback waits through any number of closings. The closed seconds count in its line's `total_wait`, and `wait_while_closed` says how many they were.
- If a profile has `after_opening`, its customers know the hours. A repeat call that's due while their first line is closed moves, just once, to its next opening plus a draw from that spread.
- Hours that stop before the horizon can leave problems in `still_open` for good, since a callback is never dialed, and a customer who knows the hours never calls again.

The demo's last plan closes at night, and customers save their repeat calls for the morning:

```text
With callbacks, and open from 08:00 to 20:00 ("in time" leaves out the calls turned away)
        calls  repeats  hung up  turned away  cut off  in time | problems resolved  gave up     open  one call
Mon      1372       22        5          383        0      99% |     1350     1203      147        0       64%
Tue      2916      366     1148          384        2      27% |     2550     1868      682        0       34%
Wed      2905     1555      968          387        0      34% |     1350     1166      177        7       50%
```

## Answer repeat callers first

A call has priority in a line if its `attempt` is at least that skill's `priority_from_attempt`, whatever its reason, and whether it was dialed or transferred there. A number below 2 is refused. To see what priority costs everyone else, group `calls()` by `attempt` in runs with and without it.

- The line that's served next, and its agent, are still settled by whoever has waited longest. That agent takes the line's longest-waiting call with priority instead, if the rings admit them after that call's own wait.
- Only callers who are holding are passed over, and they keep their patience and their clock. That includes those who declined a callback, and those who will accept one later.
- While an accepted callback waits ahead of the call with priority, the agent takes whoever has waited longest, even a caller who's holding. So priority does less in a line where many accept callbacks.
- Priority in one line can lengthen the waits in another that shares its agents, since a caller who's passed over keeps winning those agents for their line.
- Priority doesn't get a call into a closed line.

## Speed and memory

A month with a million problems, 3,000 agents and 20 skills takes about 5 seconds and 425 MB. Both follow the number of calls, which only `max_calls` and the horizon limit. If an allocation fails, you get `std::bad_alloc`.

More skills, agents or levels, a year of daily hours, or priority over a backlog of 100,000 add little to the time for a call. Many rings in one skill do add to it, and giving each agent hundreds of skills makes a run slow. Setting up takes time in proportion to the center's size, and under a tenth of a second for 40,000 agents with a line each.

## What's proved

These hold for every run that the library returns. The claims about a whole run are in [callcenter.stet](callcenter.stet), and the others are beside their code in src/. The first four are the rules of [SPEC.md](SPEC.md).

1. **An agent handles one call at a time, and only with the required skill.** No agent's talks overlap, and a call only leaves an agent at a second when one of its talks ends. A call's talks have the skills on its route, in order. Each talk is for a skill that you gave its agent, and starts in one of their shifts.
2. **Accepting a callback keeps the customer's place in line.** From when it's accepted until it's dialed, nobody behind it is answered, even with priority. A line never removes, moves or restarts a wait. A wait with an accepted callback is never abandoned, turned away or cut off.
3. **Each problem is counted once.** It has exactly one call that's marked as new, dialed at the time that you gave. So `by_problem` counts just the problems that you started in its period, and that equals the resolved, given up and open problems together.
4. **Abandoned calls always remain in the figures,** and so do those that are turned away or cut off. A wait that ends in one of these ways ends its call in the same way at that second, and each ending has as many calls as waits. `by_call` and `by_line` count every one in their period, under its own ending. No call is removed from the record, or changed once it has ended.

**Routing**

- Waiting longer never leaves a caller with fewer agents. Nobody in an open line hangs up, or waits another second, while an agent whom the rings admit is free and on shift.
- Each talk starts when its call's wait in that line is answered, and a line has as many answers as its skill has talks. The agent is one whom the rings admit after that wait, and has the highest level of those who could answer.
- A call has one wait for the first step of its route and one for each transfer, each in that step's line. Its first line has a wait that dates from when it was dialed.
- A line is in the order that its callers joined. Nobody in it is answered until everyone ahead of them has left it, except that a call with priority needn't wait for one without.
- A wait has priority exactly when its line has the setting and its call's `attempt` has reached it. A line picks its longest-waiting call with priority, if no callback waits ahead of that call and a free agent may answer it. Otherwise it picks its first caller.

**Shifts and hours**

- An agent's stretches cover exactly the seconds of their shifts, and are the same however you cut those seconds up. Their idle time starts at the end of their last call or the start of their stretch.
- No talk starts, and no callback is dialed, outside its line's hours. Nobody holds in a line past the second when it closes, or when they join it closed. Nobody is turned away or cut off by a line that's open.
- The seconds for which a line has been closed are counted exactly.

**Figures and refusals**

- `by_call` counts every call dialed in its period, and `by_line` every wait that began in its period and every answer. Their totals add up. The waits answered in time never outnumber those answered, and the calls served in time never outnumber those that didn't end in a hang-up, a missed callback or a closed line.
- `answered_in_time` counts exactly the period's waits that were answered within the target and aren't marked `missed_callback`. `served_in_time` counts exactly the period's calls whose waits on record, in every line, are all like that.
- Only a callback that was accepted and dialed is marked. Every call that ended as a missed callback has a marked wait, and no call that ended otherwise has one.
- A problem counts as resolved exactly when one of its calls fixed it. Its history's numbers of calls, abandoned calls and closed calls match the calls on record. So do `called_again`, `ever_abandoned` and `ever_closed_out`.
- A scenario is refused exactly when it breaks one of the rules at the end of [src/scenario.stet](src/scenario.stet).

## What's only tested

The records are compared with a plain second-by-second model, and every figure with a plain tally of the model's records. That's done on 3,600 small scenarios that leave nothing to chance, 1,500 with chance, and sixteen of 600 problems. About 2,000 of these are drawn with hours, and 1,500 with priority. It covers these things, which no proof does:

- **What customers do.** That's how long they hold and talk, whether they're offered a callback (at a closing too), accept it and pick it up, whether a call fixes their problem, and whether and when they call again. So it's also whether an unresolved problem is open or given up.
- **Who is served next.** That's the choice among equal agents, and among lines that want the same agent. For priority, it's that `attempt` counts a customer's calls, and that the call which a line picks is then answered, by the agent whom its first caller would have had.
- **Two things that the service level rests on.** One is when a transfer joins its line. The other is that a missed callback is marked while it's still ringing, and that its call's earlier waits aren't.
- **Whether a caller in a closed line is turned away or cut off.**
- **The other figures,** including the total waits and `wait_while_closed`.

Other tests cover the rest, and `test/hosts.sh` runs those in C++, along with the example and the demo.

- **The random draws.** The model borrows these from the library, so they have their own tests. Those check their distributions, that no two calls share their luck, even in runs with seeds at many spacings, that no choice predicts another, and that `after_opening` changes no other choice. Repeat demand is checked by arithmetic, and long runs against the Erlang A formula.
- **How shifts and hours are cut.** 300 scenarios give the same whole run when their shifts are cut into shuffled pieces that touch, overlap or repeat, and so do 300 whose hours are.
- **Which item and fault a refusal names.**
- **Speed.** A test times a call as the numbers of skills, agents, levels, shifts and problems grow, with daily hours and with priority. It also times centers whose skills and agents grow together.
- **The C++ interface,** which passes your scenario in and the results out. One test makes each of the library's allocations fail in turn, in a run of 5,000 problems, and checks that nothing leaks.

Nothing proves that a run finishes. The library checks its own indexes, sums and bookkeeping as it runs, and a failed check throws `std::runtime_error`. The proofs rely on these checks, which are made at each event: time never goes back, only a caller who's holding is offered a callback, an ended call isn't changed, and a caller who's answered does get an agent.
