# Reviews

## 2027-01-09, of commit c6d0fc0
**No bug was found.**

### What was tried
- 40,000 random histories with every kind of event, through the built command, against a new
  day-by-day model of the rules in NOTES.md. They had ties, spans of 0 days, both sharing rules,
  programs and repeated corrections. All dates, repeats, readers and reasons for declining agreed.
- Odd input: byte-order marks, CR LF, files cut short, repeated and unknown fields, control characters
  and bad UTF-8 in names, extreme numbers and dates, and a link of a million observations.
- Last reports that were cut short, doubled, empty, piped in, reached through a link, or printed by
  the first version of the command. Closed input and output, and a full disk.
- The library from another project: `may_read` and `replay` agreed with an `Archive`'s report on each
  of 400 days.
- Size: 200,000 observations in sets of 1,000 took 0.5 s, or 2.5 s in reverse order. With 40,000 late
  failures, each of them corrected, they took 7 s.

### Gaps for the owner to decide
README.md or NOTES.md allows each of these, but they could hurt a user. All use the demo's policy.
Gaps that earlier tickets settled are left out.

1. **A correction can be declined for good, and the wrong cause then earns another team a repeat.**
   This is NOTES.md's open question. Set a's x fails for `guide_star`, and a asks for the repeat and
   then waives it. A correction to `wrong_target` is declined with "a repeat is already open", in a
   report that says "Outstanding repeats: none". Later, b links x and y. It's owed x's repeat for
   `guide_star`, and stays unfinished. So y, delivered on 2025-07-01, is private until b's outer limit
   on 2027-07-01, a year longer than if the correction had been accepted. Should a repeat that every
   set has waived still block a correction?
2. **Under `earliest`, a correction can bring forward the data of a set whose period has begun.** Set
   a has x. Set b, in the program `small`, has x and y. x is delivered on 2025-02-01, which begins a's
   period, and y fails for `guide_star` on 2025-03-01. Correcting y to `wrong_target` the next day
   moves x's release from 2025-11-27 to 2025-08-29, though a's `access ends` stays at 2026-02-01. Does
   "never shortens a period that has already begun" cover shared data?
3. **A set that waived a repeat gets none from a later correction.** x fails for `guide_star`, and a
   waives the repeat. The cause is corrected to `wrong_target`, and then to `safe_mode`. A request the
   next day is declined as `already_waived`. A set that had let its time run out would get a new time
   to ask. Is that what "as if the failure had been reported on the day of the correction" means?
4. **A mistyped year on the history's last line is skipped without a word.** x is delivered on
   2025-01-02, and an extension of 100 days is dated 2052-12-01 in place of 2025-12-01. The run for
   2026-01-02 publishes x, and doesn't mention the event. Should a report say that it left events out?
5. **Sharing many private observations is slow, even within NOTES.md's "few thousand".** 3,000 sets
   that are completed one by one took 0.6 s when they shared 5 private observations, and 21 s when
   they shared 100. 2,000 sets that shared 500 took 50 s. So did 100 sets that shared 3,000, delivered
   in reverse order. Is data ever shared that widely?
