# embargo

A library and a small command that decide when a team's exclusive access to its telescope data ends.
Given a policy and a history of events, it reports release dates, outstanding repeats and who may
read each dataset today.

    stet build
    tmp/main demo/policy.json demo/history.jsonl --today 2027-01-09

That prints [demo/report.txt](demo/report.txt). Add `--json` for JSON, in which a field with no value
is left out. Without `--today`, the day is today in UTC, and a history of `-` is standard input.
The exit code is 1 for a mistake in the policy, the history or the last report, or for a run that's
refused. It's 2 for a wrong command line, or a file that can't be read or was saved while it was being
read. It's 3 if output was lost, and 141 if its pipe was closed.

## The policy
[demo/policy.json](demo/policy.json) is an example. Every field but the last two is required.

| Field | Meaning |
|-|-|
| `exclusive_days` | The period of a set with no program. A set's data is public this many days after the set is complete. |
| `outer_limit_days` | Complete or not, it's public this many days after the set's outer limit starts. |
| `request_days` | A repeat can be requested up to and including this many days after a failure, or after a correction that makes it qualify. |
| `shared_release` | Whether data in several sets follows the `earliest` or the `latest` of their dates. Each set's outer limit applies either way. |
| `earns_repeat` | Every cause of failure, and whether it qualifies for a repeat. |
| `programs` | Each program's period, from 0 to `outer_limit_days`, as in `{"survey": 0, "small": 180}`. It replaces `exclusive_days` for the program's sets. |
| `extension_days` | The most that one set's extensions may add up to. It's 0 if it's left out. |

A set's outer limit starts on the day that it's linked, if any of its data is private just before the
link. Otherwise it starts with the next delivery to any of its observations, so data that's already
public uses up none of it. Until then the set has no end of access, unless its program has 0 days: the
table says "not started", and JSON leaves out `access_ends` and `basis`.

**The outer limit can leave a team with no exclusive period at all.** A set's limit binds every
dataset that the set includes, even a repeat that it waived or that came late. So data that arrives
after the limit is public at once, whoever caused the delay. If the observation is shared, that's so
for the other teams too, even when the set whose limit has passed finished long ago, or is a survey.

## The history
Each line is a JSON event with a `date` and a `type`, as in [demo/history.jsonl](demo/history.jsonl).
Events have to be in date order, and those on one day take effect in the order of their lines. Those
after `--today` are checked only for their form and order, unless `--last-report` is given.

| `type` | Fields | Meaning |
|-|-|-|
| `link` | `set`, `team`, `observations`, and perhaps `program` | Declares a set. An observation in several sets is shared. |
| `delivery` | `observation`, `attempt` | The attempt's dataset has arrived. |
| `failure` | `observation`, `attempt`, `cause` | The attempt failed, with or without data. |
| `correct_cause` | `observation`, `attempt`, `cause` | Gives the attempt's failure a new cause. |
| `request_repeat` | `set`, `observation` | Asks for another attempt, for every set that shares it. |
| `waive_repeat` | `set`, `observation` | The set gives up further attempts. |
| `waive_access` | `set` | The set gives up its exclusive access. |
| `extend_access` | `set`, `days` | Adds 1 or more days to the set's period. |

`attempt` is 1 if it's left out, and the first repeat is 2. An event that has no effect, such as a late
request, is listed as declined. One that doesn't fit, such as an unknown name, stops the replay.

A release date is the first public day. One in the future holds if nothing else happens. A dataset's
can differ from its set's `access ends`, if it's shared or was public before the set was reopened.

[NOTES.md](NOTES.md) has the finer rules, and says what to do if an older version's report is refused.

## Saving the history
**The safe ways are to append whole lines, or to write a new file in the same folder and rename it
over the old one,** as `mv` does. Neither disturbs a run.

`cp`, `>` and many editors save in place. If such a save begins while a run is reading the file, the
run reports on one whole version, or prints no report and exits with 2. Then run it again. That's also
so for the policy, the last report, and a history that's given as `- < FILE`.

These can't be noticed, and can publish private data, since the run may get only part of a history:
- A save in place that was already under way when the run began to read, or that never finished. The
  file then looks like a shorter history, or an empty one.
- A save that stalls when it has written at least the file's old length, with nothing changed in what
  the run has read. That looks like appending.
- Any save of a history that comes through a pipe, as in `cat FILE |`. The same goes for standard
  input that has been partly read, or that's open for writing too.

## Programs and extensions
**A program of 0 days, such as a survey, gives no exclusive access.** Its set holds nothing back, even
while it's unfinished: its access ends on the day of its link, by `no_period`. So under `earliest`, its
link publishes any private data that it includes. Its completion, repeats, readers and outer limit
work as any set's do. A set with no program waits until it's complete, even if `exclusive_days` is 0.

An extension lasts for good, and **two identical lines are two grants.** It can come before the set has
data, and it counts again whenever the period restarts. It moves only private data, and never an outer
limit, which still ends the access. It's declined whole, and uses up nothing, for the first of these
that applies:
- `access_ended`: the set has waived its access, or its access ends on that day or earlier. A set
  that has been reopened can be extended again.
- `over_allowance`: the set's total would pass `extension_days`.

The table "Periods" lists the sets that have a program or an extension, and is left out if there are
none. In JSON such a set has `period_days`, which includes its extensions. It also has `program` and
`extended_days`, where they apply.

## Correcting a cause
A second `failure` for an attempt is declined. To change its cause, add a `correct_cause`, as often as
needed. From then on the failure has the new cause.
- If it now qualifies and didn't before, it's as if the failure were reported that day, so the time to
  ask runs from then. That reopens its sets, but data that's already public stays public.
- If it qualified and now earns nothing, nobody can ask for a repeat. A set that could still have asked
  stops waiting that day, even if its data came earlier. One that had stopped waiting keeps its dates.
- If both causes qualify, or neither does, only the name changes. That's also so once the attempt's
  repeat has been delivered or has failed.

A correction is declined for the first of these that applies:
- `no_failure`: no failure was reported for the attempt.
- `same_cause`: it names the cause that stands.
- `repeat_already_open`: the attempt's repeat is open, and the new cause earns nothing. **The team
  keeps the repeat that it asked for.** That's so even if every set has waived the repeat. Enter the
  correction again once it's delivered or has failed.

## Checking against the last report
The command writes no file, so a late entry, a lost line or a change of policy could make a run
contradict an earlier one. To prevent that, give it `--last-report FILE`, where FILE is what the
earlier run printed with `--json`, in this version or an older one. **Without the option, nothing of
this is checked.**

A run that's refused exits with 1, prints no report, and says why on standard error. First, an event
that's dated more than one day after both the run's day and FILE's is taken for a mistake, such as a
mistyped year. The first one's line and date are given. The spare day allows for time zones.

Otherwise the datasets are compared. Those of these two kinds are named, in a list for each:
- **Taken back:** it's public in FILE, and would be private or missing. To go on, date the late event
  no earlier than FILE's day, or undo the change to the policy or the history.
- **Released too early:** it's private in FILE, and would be public, with a release date before FILE's
  day. Lines may be missing. To go on, restore them or the policy, date a late event no earlier than
  FILE's day, or start a new last report if the earlier release is meant.

Nothing else is compared, so **other lost lines go unnoticed.** If an extension's line is lost while
the data would still be private without it, the run is accepted, and the data is published on the
earlier date. A run that's accepted prints just what it would without the option.

Make the first last.json, or start a new one, with `--json` alone. Then run this each day, and publish
from last.json:

```sh
tmp/main policy.json history.jsonl --json --last-report last.json > next.json &&
  mv next.json last.json
```

A run that's refused or fails leaves last.json as it was. Don't send the output straight to
last.json, since the shell would empty it before it's read. A new last report is checked against
nothing, so deal with any data that would be taken back before you start one.

## The library
Add it to a Stet project with `stet add PATH ops/embargo`, under any scope in place of `ops`.
[embargo.stet](embargo.stet) lists what it offers. `replay(policy, events, today)` returns all that
the command prints. `report.check_keeps_public(last)` and `report.check_none_early(last)` compare two
reports as `--last-report` does, and `Replay.parse` reads a saved one. To follow events as they come,
keep an `Archive`, which refuses to go back in time.

**Tell an `Archive` what day it really is,** by `set_real_day`, and again as each day begins. `record`
and `advance` then refuse any later date, and change nothing. Otherwise it believes every event's date,
so one mistyped year publishes all of its data. This example needs a copy of demo/ in your project:

```stet
import ops/embargo { Archive, Event, Policy, Report }
import time

const policy_json: Str = embed "../demo/policy.json"
const history_json: Str = embed "../demo/history.jsonl"

fn main() {
  today = time.Date.of(2027, 1, 9) else panic("that's a date")  // or time.date(Clock.now())
  var archive = Archive.new(Policy.parse(policy_json))
  archive.set_real_day(today)
  for line in history_json.lines() { _ = archive.record(Event.parse(line)) }

  archive.advance(today)
  Console.print("{archive.may_read("bell", "m32", 1)}")  // false
  Console.print("{Report.of(archive).repeats.size}")  // 2
}
```

## Speed
A history of 200,000 observations in sets of 1,000 takes about 1 s and 180 MB. A delivery, a failure,
a correction or a granted request can cost as much as the size of all its observation's sets. A link,
a waiver or an extension can cost the size of its one set. So one set of 20,000 that's delivered in
reverse order takes about 4 s, and 3,000 sets of 100 that each waive one shared repeat take about 2 s.
A last report can be of any size that fits in memory, and checking it adds little time.

**Sharing many private observations is slow,** since an event also looks at each set that shares
private data with the sets that it moves. Public data costs nothing. The times vary with the machine:

| Sets | Private observations that they all share | Events | Time |
|-|-|-|-|
| 3,000 | 5 | The sets are completed one by one. | 1 s |
| 1,000 | 100 | The same. | 5 s |
| 3,000 | 100 | The same. | 20 to 75 s |
| 2,000 | 500 | The same. | 1 to 3 minutes |
| 20,000 | 5 | The same. | 20 s to 6 minutes |
| 100 | 1,000 | The observations are delivered in reverse order. | 12 s |
| 100 | 3,000 | The same. | 1 to 3 minutes |

## What's proved
These hold under any policy and any events, for every call that returns. Reading the command's files
and printing its answer are only tested. The numbers are those of the rules in [NOTES.md](NOTES.md),
and `stet prove --list-claims` prints the claims themselves.

**Public data stays public (1)**
- Once an `Archive` has made a dataset public, it stays public, and its release date never changes.
- The same holds from one replay to another for the same or a later day. That needs the same policy,
  and a history that has only grown at its end, by events dated no earlier than the first report's day.
- `check_keeps_public` fails exactly when a dataset that's public in the last report is private or
  missing in the new one, and lists just those. With `--last-report`, the command accepts no report
  that has such a dataset.

**Slips that would publish private data**
- `check_none_early` fails exactly when a dataset that's private in the last report is public in the
  new one from before the last one's day, and lists just those. With `--last-report`, the command
  accepts no report that has such a dataset (13).
- Under the same policy, no dataset is too early if the history before the last report's day is
  unchanged. Events from that day on can be added anywhere, and the new report can be for any day.
- With `--last-report`, the command accepts no history with an event that's more than a day after both
  reports' days (14). That it allows the spare day is only tested.
- Once an `Archive` has been told the real day, nothing takes it past that day, or any further if it's
  past it already. Only `set_real_day` changes that day (15).

**A set's access**
- A set's period is the days of the program that its link named, or else `exclusive_days`, plus the
  extensions that it has been granted. Those never add up to more than `extension_days` (9).
- A set is complete, and its period begins, on the first day that it has nothing more to wait for.
- Its outer limit starts just when it links private data, or else with its next delivery, and never
  moves. Data that was public before the link doesn't start it (8).
- Once its limit has started, its access ends at the first of its period's end, its outer limit and
  its waiver.
- But if its program has 0 days, its access ends on the day of its link. Its data is then private only
  under `latest`, and only if it's shared with a set that isn't in such a program.

**Releases**
- A dataset is public by the outer limit of every set that includes it, or on delivery if that's
  later. A set with private data always has its limit running (2).
- A private dataset is released on the first day that one of its sets has reached its outer limit, or
  that access has ended: for all of its sets under `latest`, or for any one under `earliest`. Nothing
  publishes it sooner (5).
- From its delivery, a dataset is private for at least the longest of its sets' periods under
  `latest`, and the shortest under `earliest`. A set that has waived its access counts as 0 days, and
  any of their outer limits can cut that time short. A link or an extension that comes after the
  release doesn't count (5).
- When it's granted, an extension brings no release forward, and delays none by more than its days
  (9). Later events can add to that: a failure during the extra days can reopen the set, and so hold
  back data that would have been public by then.
- A correction never makes a set's access end sooner once its period has begun, and moves no set's
  completion into the past. It brings no dataset's release forward if the periods of all its sets have
  begun (11). **Under `earliest`, it can still bring your shared data forward,** by ending another
  set's wait.
- `may_read` is true exactly for a dataset that's public or is in one of the team's sets (4).

**Events,** for `Archive.record`
- It refuses just the events that are backdated, are after the real day, are too near the year 9999,
  or name something wrongly. A refused event changes nothing, and a declined one changes no set or
  observation (7).
- It declines just these:
  - a second delivery, failure report or waiver
  - a request or waiver of a repeat that isn't owed to the set, or a request for one that's open
  - a correction, for one of the three reasons under "Correcting a cause"
  - an extension, for the first of the two reasons under "Programs and extensions" that applies
- Any other event records what it names, and no other delivery, failure, cause, attempt, waiver,
  extension or link.

**Repeats**
- An observation has at most one open repeat. A repeat is granted only after a failure whose cause
  qualifies, and that cause qualifies for as long as the repeat is open (3).
- If a set asks in time for a repeat that it has earned and hasn't waived, that repeat is then open,
  unless the request is backdated, after the real day or too near the year 9999 (6).
- A repeat stays owed to a set until that set waives it, or the repeat is delivered or fails. One that
  nobody has asked for also ends after its last day, or with a correction to a cause that earns
  nothing. No other event brings that last day forward (6).
- When a correction makes the latest attempt's failure qualify, each set that hasn't waived the repeat
  gets the whole of `request_days` from that day to ask, unless the cause is corrected again (10).

**The report and `replay`**
- The report lists just the repeats that are owed, each once, with its attempt, its cause, its last
  day to ask and exactly the sets that it's owed to.
- It lists every dataset once, with its dates. Each says "everyone" exactly from its release date, and
  until then names all the teams whose sets include it, and no others.
- It lists every set, with its team, the day that it was completed, and when and why its access ends.
  It gives the program, period and extended days of just the sets that they apply to.
- `replay` returns that report for the day asked, of an `Archive` that has recorded each event up to
  that day. It fails only at an event that's out of order, or that the `Archive` refuses.

## What's only tested
- **That the rules mean what they should.** The claims define "nothing more to wait for" and "owed"
  from NOTES.md, so they could share a misreading with the code. A separate model, which lives through
  each day, is compared with the library on random histories, even at the ends of the calendar.
- **The rest of the command:** reading the policy, the history and the last report, choosing the day,
  printing tables, JSON or a refusal, and the exit codes. These have example tests. `--last-report` is
  also tried on random pairs of runs, and random reports are written and read back. Random edits of
  the history are saved before each of a run's file operations.
- **Some details of its answer:** the list of declined events, the reason that's given for a refused
  event or for a declined one that isn't an extension, the order of repeats and datasets, that no team
  or set is named twice in one list, and which reason is shown when two end a set's access on the
  same day.

It isn't proved that a call never panics. Lookups by name and date arithmetic are checked at run time.
Nothing checks that the last report is the latest one, or that nobody has edited it.
