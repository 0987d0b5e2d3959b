# Notes

## Rules that must always hold
1. Data that has become public never becomes private again.
2. No set's data stays private beyond its outer limit, whether or not the set is finished, and a set
   with private data always has one running. No program or extension moves that limit, and data that
   was public before I linked it uses up none of mine.
3. Each failed observation earns at most one open repeat, and only when the cause qualifies.
4. Until my data is public, only the teams whose sets include it can read it.
5. My set's period is its program's days, or else `exclusive_days`, plus its extensions. Its access
   lasts for that period after the set is complete, unless my waiver or its outer limit ends it
   sooner. A program of 0 days gives no access: it ends on the day of the link, finished or not.
   Private data becomes public on the day below, and never before it.
   - Data that's only in my set is public when my set's access ends.
   - Under `latest`, shared data is public when all of its sets' access has ended, or when any one
     of them reaches its outer limit. Under `earliest`, it's public when any one set's access ends.
   - So from its own delivery, a dataset is private for at least the longest of its sets' periods
     under `latest`, and the shortest under `earliest`. A set that has waived its access counts as
     0 days, and any of their outer limits can cut that short.
   - Data that was public before my set was reopened or linked gets no new period. An event on the
     release day is already too late, even if an earlier event on that day made the release.
6. If I ask in time for a repeat that I've earned, I get it, and no other team can waive it for me.
   When a correction earns it, I get the whole of `request_days` to ask, unless the cause is corrected
   again. A correction earns none for a set that has waived the repeat.
7. An event that's refused or declined changes no release date and no repeat, and uses up none of a
   set's `extension_days`.
8. When it's granted, an extension brings no release forward, and delays none by more than its days.
   A set's extensions never add up to more than `extension_days`.
9. A correction never shortens a period that has already begun. Under `earliest`, it can still bring
   my shared data forward, by ending another set's wait.
10. A run reports on one whole version of each of its files, or prints no report. README.md has the
    saves that can't be noticed.
11. Given its last report, no run does any of these:
    - It shows as private, or leaves out, a dataset that the last report showed as public.
    - It shows as public, from before that report's day, a dataset that it showed as private. Under
      the same policy, adding events dated from that day on never counts as that.
    - It skips an event that's dated more than one day after both its own day and that report's.
12. Once I've told an archive what day it really is, no event takes it past that day. An event after
    it is refused, and doesn't even change the archive's day.

## Other rules
### Periods and the outer limit
- A set is complete once each of its observations has good data, has failed for a cause that earns
  nothing, or has had its repeat waived by the set or left unrequested past the last day. So a repeat
  that's never asked for delays release. A set with no program waits even if `exclusive_days` is 0.
- Any delivery restarts the period of each set that includes it, even late data from a failed attempt,
  which is released with the rest. It starts the outer limit even if the data is public at once. One
  that's declined does neither.
- A failure that earns no repeat doesn't restart the period of data that was already delivered,
  unless its cause qualified until it was corrected.
- A set that finishes late gets only what's left of its outer limit. Otherwise a team could publish
  its data on the spot, by reporting a failure that reopened the set.
- A set whose program has 0 days is completed, is owed repeats and has an outer limit as any set does.
  Its first waiver of access is accepted, and moves nothing.

### Failures, repeats and corrections
- A second delivery or failure for one attempt is declined, and so is a second waiver. No waiver can
  be taken back.
- A failure can be reported at any time, even after the release. A repeat that fails is judged by its
  own cause, with no limit on the number of attempts.
- A repeat is still owed after the outer limit, and after a waiver of access. A set that joins later
  is owed one that's still open.
- A set can waive a repeat only while one is open or can be requested. It can still read the data if
  the repeat is made anyway.
- A correction changes only the name if both causes qualify, if neither does, or if the attempt's
  repeat has been delivered or has failed.
- A correction gives a new time to ask to a set that let an earlier one run out, if the cause earned
  nothing in between.
- A correction is declined for the first of these that applies: `no_failure`, `same_cause`, and
  `repeat_already_open`.

### Extensions
- An extension can come before the set has data, and counts again whenever the period restarts. It
  uses up its days even if it moves no release. A failure during those days can still reopen the set.
- It's declined whole, as `access_ended`, if the set has waived its access or that access ends on the
  day or earlier, as it always has in a program of 0 days. Otherwise it's `over_allowance` if the set's
  total would pass `extension_days`.
- A set that has been reopened can be extended again. So can one whose outer limit hasn't started,
  even if it was complete long ago.

### The policy, dates and the report
- The policy applies to the whole history. So lowering `extension_days` can decline an extension that
  an earlier run granted, and a program has to stay listed for as long as a link names it.
- Each of the policy's spans is at most 3,652,424 days, the length of the calendar. An event is
  refused if the outer limit or the time to ask, counted from it, would pass 9999-12-31.
- An archive has no spare day after the real day. The real day can be moved back, as to mend a slip.
  If the archive is then past it, every event is refused until the real day catches up.
- The table "Periods" lists the sets that have a program or an extension, and is left out if there are
  none. In JSON such a set has `period_days`, which includes its extensions, and has `program` and
  `extended_days` where they apply.
- In JSON a set has no `access_ends` or `basis` until its outer limit starts, unless its program has
  0 days. Its basis is then `no_period`.

### The last report
- It has to have the form that `--json` prints, in this version or an older one, with no unknown field.
  A dataset in it is public if its readers are "everyone", and is matched by observation and attempt.
- It may be for a later day than the run. Data that was released in between then refuses the run.
- The first event that's too far ahead is reported by its line, before any that doesn't fit the history
  or is out of order. If there's none, one refusal lists all that's taken back and all that's too early.
- Data that an older version published, because a link of public data started the limit, can now work
  out as private. Given that version's report, the run is refused, and there are two ways out. A
  `waive_access` for the set keeps the data public, but gives up the set's other data too. Or, if the
  data was never handed out, start a new last report.
