# embargo

Astronomers get a period of private access to their space telescope data before it becomes public.
This library, and the small command that drives it, work out when that period ends. An operations
center supplies its policy and a history of events. The report says when each piece of data is
released, who may read it today, and which teams are owed another try.

## How it works
- A **set** is a group of observations that one team has linked, so that they share one period. An
  observation that's in several sets is **shared**.
- An **attempt** is one try at an observation. It can deliver data, which is its **dataset**. It can
  also fail, with or without data.
- A **repeat** is a further attempt. If an attempt fails for a cause that qualifies, the team has a
  limited time to ask for one. The repeat is then **open** until it's delivered or fails.
- A set is **complete** when it has no attempt or repeat left to wait for. Its **period** begins that
  day, and its data is released when the period ends. A later failure can reopen the set, but data
  that's already public stays public.
- The **outer limit** is the longest that a set can keep data private, complete or not. It starts on
  the day of the link if the set includes private data, and otherwise with the set's next delivery.

## An example
Run `stet build`, which writes the command to tmp/main. Then run this in the same folder:

```sh
cat > tmp/policy.json <<'END'
{"exclusive_days": 365, "outer_limit_days": 730, "request_days": 90, "shared_release": "latest",
 "earns_repeat": {"guide_star": true, "wrong_target": false}}
END

cat > tmp/history.jsonl <<'END'
{"date":"2025-01-01","type":"link","set":"pulsars","team":"bell","observations":["crab"]}
{"date":"2025-01-01","type":"link","set":"spirals","team":"rubin","observations":["m31","m33"]}
{"date":"2025-02-01","type":"delivery","observation":"crab"}
{"date":"2025-02-01","type":"delivery","observation":"m31"}
{"date":"2025-03-01","type":"failure","observation":"m33","cause":"guide_star"}
{"date":"2025-03-10","type":"request_repeat","set":"spirals","observation":"m33"}
END

tmp/main tmp/policy.json tmp/history.jsonl --today 2026-03-01
```

It prints this report:

```text
As of 2026-03-01

Sets
set      team   completed   access ends  by
pulsars  bell   2025-02-01  2026-02-01   period
spirals  rubin  unfinished  2027-02-01   outer limit

Outstanding repeats
observation  attempt  cause       status  owed to
m33          2        guide_star  open    spirals

Datasets
observation  attempt  quality  delivered   release     readers
crab         1        good     2025-02-01  2026-02-01  everyone
m31          1        good     2025-02-01  2027-02-01  only rubin

Declined events: none
```

The set pulsars was complete when crab arrived, so crab became public 365 days later. The set spirals
is still waiting for its repeat of m33, so m31 stays private, but no longer than the outer limit.

A release date is the first public day, and one in the future holds if nothing else happens. It can
differ from the set's `access ends` if the dataset is shared, or was public before the set was
reopened. That column says "not started" until the outer limit starts. [demo/](demo) has a larger
example.

## The command
    tmp/main POLICY HISTORY [--today DATE] [--json] [--last-report FILE]

Without `--today`, the day is today in UTC. A HISTORY of `-` is standard input. `--json` prints JSON,
which leaves out any field that has no value.
`--last-report` is for [the daily routine](#the-daily-routine).

The exit code is 1 for a mistake in one of the files, or for a run that's refused. It's 2 for a wrong
command line, or a file that can't be read or was saved while it was being read. It's 3 if output was
lost, and 141 if its pipe was closed.

### The policy
Every field but the last two is required.

| Field | Meaning |
|-|-|
| `exclusive_days` | The period of a set that has no program. |
| `outer_limit_days` | The length of the outer limit. |
| `request_days` | A repeat can be requested up to and including this many days after a failure, or after a correction that makes it qualify. |
| `shared_release` | Whether shared data follows the `earliest` or the `latest` of its sets' dates. Each set's outer limit applies either way. |
| `earns_repeat` | Every cause of failure, and whether it qualifies for a repeat. |
| `programs` | Named periods that a link can choose, from 0 to `outer_limit_days`, as in `{"survey": 0, "small": 180}`. A program of 0 days gives no exclusive access, even while its set is unfinished. |
| `extension_days` | The most that one set's extensions may add up to. It's 0 if it's left out. |

### The history
Each line is a JSON event with a `date` and a `type`. Events have to be in date order, and those on one
day take effect in the order of their lines.

| `type` | Fields | Meaning |
|-|-|-|
| `link` | `set`, `team`, `observations`, and perhaps `program` | Declares a set. |
| `delivery` | `observation`, `attempt` | The attempt's dataset has arrived. |
| `failure` | `observation`, `attempt`, `cause` | The attempt failed. |
| `correct_cause` | `observation`, `attempt`, `cause` | Gives the attempt's failure a new cause. |
| `request_repeat` | `set`, `observation` | Asks for a repeat, which serves every set that shares the observation. |
| `waive_repeat` | `set`, `observation` | The set gives up further attempts. |
| `waive_access` | `set` | The set gives up its exclusive access. |
| `extend_access` | `set`, `days` | Adds 1 or more days to the set's period. Two identical lines are two grants. |

`attempt` is 1 if it's left out, and the first repeat is 2. An event that has no effect, such as a late
request, is **declined**, and the report lists it. One that doesn't fit the history, such as one with
an unknown name, is **refused**, and stops the run. [NOTES.md](NOTES.md) has the finer rules.

A `correct_cause` can be given as often as needed:
- If the cause now qualifies and didn't before, it's as if the failure were reported that day.
- If it qualified and now earns nothing, nobody can ask for a repeat. A set that could still have
  asked stops waiting that day, and one that had stopped waiting keeps its dates.
- But while the attempt's repeat is open, a correction to a cause that earns nothing is declined, even
  if every set has waived the repeat. Enter it again if the repeat is delivered or fails.

## The daily routine
The command writes no file, so a late entry, a lost line or a change of policy could make a run
contradict an earlier one. To prevent that, give it what the earlier run printed with `--json`. Make
the first last.json with `--json` alone. Then run this each day, and publish from last.json:

```sh
tmp/main policy.json history.jsonl --json --last-report last.json > next.json &&
  mv next.json last.json
```

Don't send the output straight to last.json, since the shell would empty it before it's read. A run
that's accepted prints just what it would without the option. One that's refused prints no report,
leaves last.json as it was, and says on standard error which of these it found:
- **An event is too far ahead.** It's dated more than one day after both the run's day and the last
  report's, as with a mistyped year. The spare day allows for time zones.
- **Data would be taken back.** It's public in the last report, and would be private or missing. To go
  on, date the late event no earlier than that report's day, or undo the change.
- **Data would be released too early.** It's private in the last report, and would be public from
  before that report's day. To go on, restore any lost lines or the policy, date a late event no
  earlier than that day, or start a new last report if the earlier release is meant.

## How private data can get published
A release can't be undone, so know these before you publish from a report.

**The outer limit can leave a team with no exclusive period at all.** A set's limit binds every
dataset that the set includes, even a repeat that it waived or that came late. So data that arrives
after the limit is public at once, whoever caused the delay. If the observation is shared, that's so
for the other teams too, even when the set whose limit has passed finished long ago, or has a
program of 0 days.

**Under `earliest`, another team can publish your shared data,** even if your set is unfinished. Its
period may end first, it may waive its access, or it may link the data in a program of 0 days. A
correction that ends its wait can also bring your release forward.

**Without `--last-report`, nothing is checked against an earlier run.** An event after the run's day
is then checked only for its form and order, so an extension with a mistyped year is skipped.

**Even with it, a lost line can go unnoticed.** If an extension's line is lost while the data would
still be private without it, the run is accepted, and the data is published on the earlier date.
Nothing checks that the last report is the latest one, or that nobody has edited it. A new one is
checked against nothing, so deal with any data that would be taken back before you start one.

**Save the history by appending whole lines, or by renaming a new file over it** from the same folder,
as `mv` does. `cp`, `>` and many editors save in place. If such a save begins while a run is reading
one of its files, even as `- < FILE`, the run reports on one whole version, or exits with 2 and can be
run again. But these can't be noticed, and can give the run only part of a history:
- A save in place was already under way when the run began to read, or never finished.
- A save stalls when it has written at least the file's old length, with nothing changed in what the
  run has read. That looks like appending.
- The history is saved while it comes through a pipe, as in `cat FILE |`, or through standard input
  that has been partly read or is open for writing too.

**An `Archive` believes every event's date until it's told the real day,** so one mistyped year would
publish all of its data. The next section shows how to tell it.

## The library
Add it to a Stet project with `stet add PATH ops/embargo`, under any scope in place of `ops`.
[embargo.stet](embargo.stet) lists what it offers. `replay(policy, events, today)` returns all that
the command prints. `report.check_keeps_public(last)` and `report.check_none_early(last)` compare two
reports as `--last-report` does, and `Replay.parse` reads a saved one.

To follow events as they come, keep an `Archive`, which refuses to go back in time. Call `set_real_day`
at the start, and again as each day begins. `record` and `advance` then refuse any later date. This
example needs a copy of demo/ in your project:

```stet
import ops/embargo { Archive, Event, Policy, Report }
import time

const policy_json: Str = embed "../demo/policy.json"
const history_json: Str = embed "../demo/history.jsonl"

fn main() {
  today = time.Date.of(2027, 1, 9) else panic("that's a date")  // or time.date(Clock.now())
  var archive = Archive.new(Policy.parse(policy_json))
  archive.set_real_day(today)
  for line in history_json.lines() { _ = archive.record(Event.parse(line)) }

  archive.advance(today)
  Console.print("{archive.may_read("bell", "m32", 1)}")  // false
  Console.print("{Report.of(archive).repeats.size}")  // 2
}
```

## Speed
The program is meant for up to a few thousand observations in a set, or a few thousand sets that share
a handful of private observations. A history of 200,000 observations in sets of 1,000 takes about 1 s
and 190 MB. A last report can be of any size that fits in memory, and checking it adds little time.

A delivery, a failure, a correction or a granted request can cost as much as the size of all its
observation's sets. A link, a waiver or an extension can cost the size of its one set. So one set of
20,000 that's delivered in reverse order takes about 4 s, and 3,000 sets of 100 that each waive one
shared repeat take about 2 s.

**Sharing many private observations is slow,** since an event also looks at each set that shares
private data with the sets that it moves. Public data costs nothing. The times vary with the machine:

| Sets | Private observations that they all share | Events | Time |
|-|-|-|-|
| 3,000 | 5 | The sets are completed one by one. | 1 s |
| 1,000 | 100 | The same. | 5 s |
| 3,000 | 100 | The same. | 20 to 75 s |
| 2,000 | 500 | The same. | 1 to 3 minutes |
| 20,000 | 5 | The same. | 20 s to 6 minutes |
| 100 | 1,000 | The observations are delivered in reverse order. | 12 s |
| 100 | 3,000 | The same. | 1 to 3 minutes |

## What's proved
These hold under any policy and any events, for every call that returns. The numbers are those of the
rules in [NOTES.md](NOTES.md), and `stet prove --list-claims` prints the claims themselves.

- **Public data stays public (1).** Its release date never changes either. From one replay to a later
  one, that needs the same policy, and a history that has only grown at its end, by events from the
  first report's day on.
- **No data is private past the outer limit** of a set that includes it. The limit starts just when the
  set links private data, or else with its next delivery, and never moves (2).
- **Private data is released on the first day that its sets allow,** by their periods, waivers and
  outer limits (5). Until then, `may_read` allows just the teams whose sets include it (4).
- **An observation has at most one open repeat,** and only for a cause that qualifies (3). A set that
  asks in time gets the repeat that it has earned, unless the request is refused for its date, and no
  other set can waive it (6).
- **An extension** brings no release forward when it's granted, delays none by more than its days, and
  stays within the allowance (8). **A correction** that earns a repeat gives the whole time to ask (6),
  and none shortens a period that has begun (9).
- **An event is refused or declined just when the rules say so,** and then changes no set or
  observation (7). Any other records just what it names. None takes an `Archive` past the real day (12).
- **The report is true to the history.** It lists every set, every dataset and every repeat that's
  owed, with their dates and readers.
- **With `--last-report`,** the command accepts no run that has one of the three faults above (11). The
  library's two checks fail just for data that's taken back or too early. Under the same policy, events
  from the last report's day on never make data too early.

## What's only tested
- **That the rules mean what they should.** The claims could share a misreading with the code, so the
  library is compared on random histories with a separate model that lives through each day.
- **The rest of the command.** That covers reading its files, even during a save (10), choosing the
  day, printing and the exit codes. It also covers that `--last-report` accepts the runs that it should.
- **Some details of the answer.** These are the list of declined events, most of the reasons that are
  given, the order of repeats and datasets, and that no team or set is named twice in one list.

It isn't proved that a call never panics. Lookups by name and date arithmetic are checked at run time.
To run the proofs and the tests, use `stet prove --thorough` and `stet test --thorough --scripts`.
