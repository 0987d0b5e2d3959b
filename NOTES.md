# Notes

There's no open question about the spec.

## Rules that must always hold
1. Data that has become public never becomes private again. Given its last report, the command never
   shows as private, or leaves out, a dataset that that report showed as public.
2. No set's data stays private beyond its outer limit, whether or not the set is finished, and a set
   with private data always has one running. No program or extension moves that limit.
3. Each failed observation earns at most one open repeat, and only when the cause qualifies.
4. Until my data is public, only the teams whose sets include it can read it.
5. My set's period is its program's days, or else `exclusive_days`, plus its extensions. Its access
   lasts for that period after the set is complete, unless my waiver or its outer limit ends it
   sooner. A program of 0 days gives no access: it ends on the day of the link, finished or not.
   Private data becomes public on the day below, and never before it.
   - Data that's only in my set is public when my set's access ends.
   - Under `latest`, shared data is public when all of its sets' access has ended, or when any one
     of them reaches its outer limit. So another set's shorter period never publishes my data before
     my own access ends.
   - Under `earliest`, shared data is public when any one of its sets' access ends. That can be
     before my period ends, or even begins.
   - Data that was public before my set was reopened or linked stays public, and gets no new period.
     An event on the release day is already too late to hold it back.
   - From its own delivery, a dataset is private for the longest of its sets' periods under `latest`,
     and the shortest under `earliest`. A set that has waived its access counts as 0 days, and any
     of their outer limits can cut that short.
6. If I ask in time for a repeat that I've earned, I get it, and no other team can waive it for me.
7. An event that's refused or declined changes no release date and no repeat, and uses up none of a
   set's `extension_days`.
8. Data that was public before I linked it uses up none of my outer limit.
9. When it's granted, an extension brings no release forward, and delays none by more than its days.
   A set's extensions never add up to more than `extension_days`.
10. When a correction earns my team a repeat, we get the whole of `request_days` to ask for it, unless
    the cause is corrected again. It earns none for a set that has waived the repeat.
11. A correction never shortens a period that has already begun. A period begins when its set is
    complete. Under `earliest`, a correction can still bring my shared data forward, by ending another
    set's wait.
12. A run reports on one whole version of each of its files, or prints no report. README.md has the
    saves that can't be noticed.
13. Given its last report, no run shows data as public from before that report's day, if that report
    showed it as private. Under the same policy, adding events dated from that day on never counts as
    releasing data too early.
14. Given its last report, no run skips an event that's dated more than one day after both its own day
    and that report's. It stops instead.
15. Once I've told an archive what day it really is, no event takes it past that day. An event after
    it is refused, and changes nothing, not even the archive's day.

## Other rules
- The outer limit binds a finished set too, so one that finishes late gets only what's left of it.
  Otherwise a team could publish its data on the spot, by reporting a failure that reopened the set.
- Under `earliest`, one team's waiver of access publishes shared data, even if another's set is
  unfinished. So does the link of a set whose program has 0 days.
- A set whose program has 0 days can't be extended, since its access has always ended. Its first
  waiver of access is accepted, and moves nothing.
- A set whose outer limit hasn't started has no end of access, so it can be extended even if it was
  complete long ago, unless it has waived its access.
- An extension that's granted uses up its days even if it moves no release, as when the outer limit
  or another set decides the day.
- Two identical extensions are two grants, even on one day.
- The policy applies to the whole history. So lowering `extension_days` can decline an extension that
  an earlier run granted, and a program has to stay listed for as long as a link names it.
- Like the policy's other spans, `extension_days` is at most 3,652,424, the length of the calendar.
- A waiver gives up either a set's exclusive access, or its right to further tries at one observation.
  Neither can be taken back.
- A repeat that's never asked for delays release. The full period runs from when the team waives it,
  or its time to ask runs out.
- A set is complete once each of its observations has good data, has failed for a cause that earns
  nothing, or has had its repeat waived by the set or left unrequested past the last day.
- Any delivery restarts the period of each set that includes it, even late data from a failed attempt.
- A failure that earns no repeat doesn't restart the period of data that was already delivered,
  unless its cause qualified until it was corrected.
- Data from a failed attempt is released with the rest of its set.
- A failure can be reported at any time. If that's after release, only the repeat's data is private.
- A repeat that fails is judged by its own cause, with no limit on the number of attempts.
- A repeat is still owed after the outer limit, and after a waiver of access.
- A set can waive a repeat only while one is open or can be requested. It can still read the data if
  the repeat is made anyway, and a set that joins later is owed a repeat that's still open.
- Of two deliveries or two failure reports for one attempt, the first stands. Only `correct_cause`
  changes a cause.
- Once an attempt's repeat has been delivered or has failed, a correction of that attempt changes only
  the name. It earns no second repeat, and takes none from a later attempt.
- An open repeat blocks a correction to a cause that earns nothing, even if every set has waived it.
  The old cause then stands until the repeat is delivered or fails, which may be never.
- A correction gives no repeat to a set that has waived it. It does give a new time to ask to a set
  that let an earlier one run out, if the cause earned nothing in between.
- Data is public for a link from its release day on, including data that an earlier event on the same
  day released.
- A delivery starts a set's outer limit even if that data is public at once. A declined one doesn't.
- An event is refused if the outer limit or the time to ask, counted from it, would pass 9999-12-31.
- An archive has no spare day after the real day. The real day can be moved back, as to mend a slip.
  If the archive is then past it, every event is refused until the real day catches up.
- A last report has to have the form that `--json` prints, with no unknown field. A dataset in it is
  public if its readers are "everyone", and is matched by its observation and attempt.
- A last report may be for a later day than the run. Data that was released in between refuses it.
- An event that's too far ahead for the last report is reported before any that doesn't fit the
  history, or is out of order.
- A dataset that the last report doesn't list is never too early, whatever its release date.
- Data that an older version published, because a link of public data started the limit, can now work
  out as private. Given that version's report, the run is refused, and there are two ways out. A
  `waive_access` for the set keeps the data public, but gives up the set's other data too. Or, if the
  data was never handed out, start a new last report.
- The program is meant for up to a few thousand observations in a set, or a few thousand sets that
  share a handful of private observations. It takes 20 s or more once 3,000 sets share 100 of them, or
  100 sets share 3,000. README.md has more sizes.
