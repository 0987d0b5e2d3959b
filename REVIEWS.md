# Reviews

## 2027-01-09, of commit c6d0fc0
**No bug was found.**

### What was tried
- 40,000 random histories with every kind of event, through the built command, against a new
  day-by-day model of the rules in NOTES.md. They had ties, spans of 0 days, both sharing rules,
  programs and repeated corrections. All dates, repeats, readers and reasons for declining agreed.
- Odd input: byte-order marks, CR LF, files cut short, repeated and unknown fields, control characters
  and bad UTF-8 in names, extreme numbers and dates, and a link of a million observations.
- Last reports that were cut short, doubled, empty, piped in, reached through a link, or printed by
  the first version of the command. Closed input and output, and a full disk.
- The library from another project: `may_read` and `replay` agreed with an `Archive`'s report on each
  of 400 days.
- Size: 200,000 observations in sets of 1,000 took 0.5 s, or 2.5 s in reverse order. With 40,000 late
  failures, each of them corrected, they took 7 s.

### Gaps for the owner to decide
README.md or NOTES.md allows each of these, but they could hurt a user. All use the demo's policy.
Gaps that earlier tickets settled are left out.

1. **A correction can be declined for good, and the wrong cause then earns another team a repeat.**
   This is NOTES.md's open question. Set a's x fails for `guide_star`, and a asks for the repeat and
   then waives it. A correction to `wrong_target` is declined with "a repeat is already open", in a
   report that says "Outstanding repeats: none". Later, b links x and y. It's owed x's repeat for
   `guide_star`, and stays unfinished. So y, delivered on 2025-07-01, is private until b's outer limit
   on 2027-07-01, a year longer than if the correction had been accepted. Should a repeat that every
   set has waived still block a correction?
2. **Under `earliest`, a correction can bring forward the data of a set whose period has begun.** Set
   a has x. Set b, in the program `small`, has x and y. x is delivered on 2025-02-01, which begins a's
   period, and y fails for `guide_star` on 2025-03-01. Correcting y to `wrong_target` the next day
   moves x's release from 2025-11-27 to 2025-08-29, though a's `access ends` stays at 2026-02-01. Does
   "never shortens a period that has already begun" cover shared data?
3. **A set that waived a repeat gets none from a later correction.** x fails for `guide_star`, and a
   waives the repeat. The cause is corrected to `wrong_target`, and then to `safe_mode`. A request the
   next day is declined as `already_waived`. A set that had let its time run out would get a new time
   to ask. Is that what "as if the failure had been reported on the day of the correction" means?
4. **A mistyped year on the history's last line is skipped without a word.** x is delivered on
   2025-01-02, and an extension of 100 days is dated 2052-12-01 in place of 2025-12-01. The run for
   2026-01-02 publishes x, and doesn't mention the event. Should a report say that it left events out?
5. **Sharing many private observations is slow, even within NOTES.md's "few thousand".** 3,000 sets
   that are completed one by one took 0.6 s when they shared 5 private observations, and 21 s when
   they shared 100. 2,000 sets that shared 500 took 50 s. So did 100 sets that shared 3,000, delivered
   in reverse order. Is data ever shared that widely?

## 2027-01-09, second review, of commit 3f679bf
**One bug was found.** It's in reading the history, and not in the rules.

### Bug: a history that's saved during a run can publish private data, with no warning
**Input.** Each of 20,000 sets has one dataset and an extension of 60 days. While the command reads
that history, a late entry is inserted, and the file is saved in place, as `cp` and many editors do.
The pause only makes the timing sure: the save has to come partway through the read.

```sh
each() { seq 10000 29999 | sed "s/.*/{\"date\":\"$1\",\"type\":$2}/"; }
each 2025-01-01 '"link","set":"s&","team":"red","observations":["o&"]' > old.jsonl
each 2025-01-02 '"delivery","observation":"o&"' >> old.jsonl
each 2025-12-01 '"extend_access","set":"s&","days":60' >> old.jsonl
sed '40000a{"date":"2025-11-01","type":"extend_access","set":"s10000","days":10}' old.jsonl > new.jsonl
cp old.jsonl history.jsonl
tmp/main demo/policy.json history.jsonl --today 2026-01-10 > report & sleep 0.02
kill -STOP $!; cp new.jsonl history.jsonl; kill -CONT $!; wait $!; echo "exit $?"
grep everyone report
```

**The right answer** is the report for old.jsonl or for new.jsonl, or an error. Both files keep every
dataset private, and o29999 is "only red" until 2026-03-03. Rule 5 of NOTES.md says that private data
is never public before its day.

**What it did.** It exited with 0, and showed o29999 as released on 2026-01-02 to "everyone". The
report has s10000's new extension, but lacks s29999's, which is in both files. `--last-report` accepts
that run, so the daily routine would publish the data. The next day's run, on the intact history, is
then refused for taking it back.

It's rare, but can't be undone. With the pause it happened in 20 runs of 20. Without it, and with the
save in the run's first 40 ms, it happened in 2 of 400, and 373 stopped with "it's busy". The inserted
line here is as long as the last one. Appending to the file, or replacing it by `mv`, did no harm.

### What else was tried
- 5,000 random histories, in 190,000 runs of the command, with no difference in any of these:
  - The tables agree with the JSON, and each future release date and last day to ask holds on its day.
  - The dates, repeats and readers stay the same if declined events are removed, a link's list is
    reversed, or an event other than a link or an extension is entered twice.
  - A late entry is refused just when it takes back public data, and following the advice then works.
  - A history that uses none of the last ticket's features, or of the last two, prints byte for byte
    what the version before them did.
- Odd command lines, time zones, repeated keys and nulls in the policy, fields of another kind of
  event, numbers such as `1.0`, and names that imitate a table's rows.
- Each input through a pipe that stalls for 135 s, a reader as slow as that, and nonblocking pipes.
- The library from another project: extreme attempt numbers, and trying to change an `Archive` through
  a copy, a returned `Dataset` or its fields.
- Size: 5,000 attempts at one observation, 500,000 declined events, 200,000 sets of one, and a survey
  of 200,000 that's delivered in random order. Each took under 2 s.

### More gaps for the owner to decide
README.md or NOTES.md allows each of these. All use the demo's policy.

6. **One mistyped year publishes all of a kept `Archive`, even if the event is declined.** x is
   delivered on 2025-01-02. `record` is then given that delivery again, dated 2052-01-03. It answers
   `already_delivered`, but the date moves on. So any team may read x, and an event of 2025 is refused
   as backdated. Should a caller be able to say what day it really is?
7. **A history that has lost its last lines passes `--last-report`.** x is delivered on 2025-01-02 and
   extended by 100 days, and the report of 2026-01-09 shows that. Without the extension's line, the
   next day's run is accepted, and publishes x. Once the line is restored, runs are refused. An earlier
   ticket settled that nothing else is compared, for the sake of late entries. Does that cover lost ones?
8. **An extension that's entered twice counts twice.** Two identical lines of 60 days give 120, and
   can't be told from two real grants. Any other doubled line is declined, or stops the replay.
9. **Many waivers of one shared repeat are slow, within NOTES.md's "few thousand".** Each set has 100
   delivered observations of its own, and all share one more, which fails for `guide_star` with no
   data. Each set then waives that repeat. 2,000 sets took 51 s, and 3,000 took 105 s. Without the
   waivers they took about 1 s. Unlike gap 5, this needs no shared private data.
