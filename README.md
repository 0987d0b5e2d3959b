# embargo

A library and a small command that decide when a team's exclusive access to its telescope data ends.
Given a policy and a history of events, it reports release dates, outstanding repeats and who may
read each dataset today.

    stet build
    tmp/main demo/policy.json demo/history.jsonl --today 2027-01-09

That prints [demo/report.txt](demo/report.txt). Add `--json` for JSON, in which a field with no value
is left out. Without `--today`, the day is today in UTC, and a history of `-` is standard input.
The exit code is 1 for a mistake in the policy or the history, 2 for a wrong command line or a file
that can't be read, and 3 if output was lost.

## The policy
[demo/policy.json](demo/policy.json) is an example. Every field is required.

| Field | Meaning |
|-|-|
| `exclusive_days` | A set's data is public this many days after the set is complete. |
| `outer_limit_days` | Complete or not, it's public this many days after the set first has data. |
| `request_days` | A repeat can be requested up to and including this many days after a failure. |
| `shared_release` | Whether data in several sets follows the `earliest` or the `latest` of their dates. Each set's outer limit applies either way. |
| `earns_repeat` | Every cause of failure, and whether it qualifies for a repeat. |

## The history
Each line is a JSON event with a `date` and a `type`, as in [demo/history.jsonl](demo/history.jsonl).
Events have to be in date order, and those on one day take effect in the order of their lines. Those
after `--today` are checked only for their form and order.

| `type` | Fields | Meaning |
|-|-|-|
| `link` | `set`, `team`, `observations` | Declares a set. An observation in several sets is shared. |
| `delivery` | `observation`, `attempt` | The attempt's dataset has arrived. |
| `failure` | `observation`, `attempt`, `cause` | The attempt failed, with or without data. |
| `request_repeat` | `set`, `observation` | Asks for another attempt, for every set that shares it. |
| `waive_repeat` | `set`, `observation` | The set gives up further attempts. |
| `waive_access` | `set` | The set gives up its exclusive access. |

`attempt` is 1 if it's left out, and the first repeat is 2. An event that has no effect, such as a late
request, is listed as declined. One that doesn't fit, such as an unknown name, stops the replay.

A release date is the first public day. One in the future holds if nothing else happens. A dataset's
can differ from its set's `access ends`, if it's shared or was public before the set was reopened.

**The command keeps no state.** Public data stays public from one run to the next only if the policy
stays the same, and events are only added, with dates no earlier than the last day reported on.

[NOTES.md](NOTES.md) has the finer rules, and the questions that the spec left open.

## The library
`replay(policy, events, today)` in src/replay.stet returns all that the command prints. To follow
events as they come, keep an `Archive`, which refuses to go back in time. From a file in src/:

```stet
import time
import ./archive { Archive }
import ./history { Event }
import ./policy { Policy }
import ./report { Report }

const policy_json: Str = embed "../demo/policy.json"
const history_json: Str = embed "../demo/history.jsonl"

fn main() {
  var archive = Archive.new(Policy.parse(policy_json))
  for line in history_json.lines() { _ = archive.record(Event.parse(line)) }

  archive.advance(time.Date.of(2027, 1, 9) else panic("that's a date"))
  Console.print("{archive.may_read("bell", "m32", 1)}")  // false
  Console.print("{Report.of(archive).repeats.size}")  // 2
}
```

A history of 200,000 observations in sets of 1,000 takes about 1.5 s and 180 MB. An event can cost as
much as the size of its sets, so one set of 20,000 that's delivered in reverse order takes about 6 s.

## What's proved
These hold for an `Archive` under any policy and any events.
- Once a dataset is public, it stays public, and its release date never changes.
- A dataset is public by the outer limit of every set that includes it, or on delivery if that's later.
- An observation has at most one open repeat, and every repeat follows a failure whose cause
  qualifies. The report lists no observation's repeat twice, and none for a cause that doesn't qualify.
- An observation grants a repeat exactly when its latest attempt failed for a qualifying cause and a
  set that hasn't waived it asks in time. A waiver cancels no attempt, and waives for no other set.
- `may_read` is true exactly for a dataset that's public or is in one of the team's sets. Each dataset
  in the report says "everyone" exactly from its release date, and until then names no other team.
- An event that's refused changes nothing, and one that's declined changes no set or observation.
- A set's access ends at the first of its period's end, its outer limit and its waiver, given the days
  that it started and was completed.

## What's only tested
Finding the day that a set is complete, and passing its date on to its datasets, are only tested. So
it isn't proved that data is never released too early. Nor is it proved that each event reaches the
right set and observation, or that the report leaves nothing out. All of these are compared with a
separate day-by-day model on random histories. Reading the input and printing have example tests.
Lookups by name and date arithmetic are checked at run time.
