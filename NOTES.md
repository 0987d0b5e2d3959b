# Notes

## Open question for the owner
**What about data that an older version has already published, because a link of public data started
the limit?** This version can work it out as still private, which breaks rule 1 if it was really
handed out. Given the older version's report, the run is refused, and there's no edit to undo. A
`waive_access` for the set keeps the data public, but gives up the set's other data too. If it was
never handed out, start a new last report.

## Rules that must always hold
1. Data that has become public never becomes private again. Given its last report, the command never
   shows as private, or leaves out, a dataset that that report showed as public.
2. No set's data stays private beyond its outer limit, whether or not the set is finished, and a set
   with private data always has one running.
3. Each failed observation earns at most one open repeat, and only when the cause qualifies.
4. Until my data is public, only the teams whose sets include it can read it.
5. My set's access lasts until `exclusive_days` after the set is complete, unless my waiver or its
   outer limit ends it sooner. Private data becomes public on the day below, and never before it.
   - Data that's only in my set is public when my set's access ends.
   - Under `latest`, shared data is public when all of its sets' access has ended, or when any one
     of them reaches its outer limit.
   - Under `earliest`, shared data is public when any one of its sets' access ends. That can be
     before my period ends, or even begins.
   - Data that was public before my set was reopened or linked stays public, and gets no new period.
     An event on the release day is already too late to hold it back.
   - However it's shared, a dataset is private for `exclusive_days` from its own delivery, unless one
     of its sets has waived its access or reached its outer limit.
6. If I ask in time for a repeat that I've earned, I get it, and no other team can waive it for me.
7. An event that's refused or declined changes no release date and no repeat.
8. Data that was public before I linked it uses up none of my outer limit.

## Other rules
- The outer limit binds a finished set too, so one that finishes late gets only what's left of it.
  Otherwise a team could publish its data on the spot, by reporting a failure that reopened the set.
- Under `earliest`, one team's waiver of access publishes shared data, even if another's set is
  unfinished.
- A waiver gives up either a set's exclusive access, or its right to further tries at one observation.
  Neither can be taken back.
- A repeat that's never asked for delays release. The full period runs from when the team waives it,
  or its time to ask runs out.
- A set is complete once each of its observations has good data, has failed for a cause that earns
  nothing, or has had its repeat waived by the set or left unrequested past the last day.
- Any delivery restarts the period of each set that includes it, even late data from a failed attempt.
- A failure that earns no repeat doesn't restart the period of data that was already delivered.
- Data from a failed attempt is released with the rest of its set.
- A failure can be reported at any time. If that's after release, only the repeat's data is private.
- A repeat that fails is judged by its own cause, with no limit on the number of attempts.
- A repeat is still owed after the outer limit, and after a waiver of access.
- A set can waive a repeat only while one is open or can be requested. It can still read the data if
  the repeat is made anyway, and a set that joins later is owed a repeat that's still open.
- Of two deliveries or two failure reports for one attempt, the first stands. So a cause can't be
  corrected, even if the wrong one costs a team its repeat.
- Data is public for a link from its release day on, including data that an earlier event on the same
  day released.
- A delivery starts a set's outer limit even if that data is public at once. A declined one doesn't.
- An event is refused if the outer limit or the time to ask, counted from it, would pass 9999-12-31.
- A last report has to have the form that `--json` prints, with no unknown field. A dataset in it is
  public if its readers are "everyone", and is matched by its observation and attempt.
- A last report may be for a later day than the run. Data that was released in between refuses it.
- The program is meant for up to a few thousand observations in a set, or sets that share private
  data. Past that, its time can grow with the square of the number.
