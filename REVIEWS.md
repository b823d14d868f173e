# Reviews

## 2027-01-07, at 6a3691e
**No bug found.**

### What was tried
- A separate day-by-day model, on 1,000 random scenarios with 1 to 6 offices, network faults and crashes. It agreed on totals, disputes, notes, report lists, which actions are refused, and 77,000 `says` lines, of which 4,700 were reworded. All 1,895 reruns printed the table and notes that were issued. The model took what each office knew from the program's `knowing up to` lines.
- The edges of dates, values and ids: years 0000 and 9999, 2^63 - 1 on every day, and ids such as `hq#0`, `hq#01` and one of a million digits. Also odd spaces, line endings and invisible characters, and names and reasons that look like commands or output.
- A scenario given twice, cut short at every byte, and read through a link or a pipe. The program's output was piped back in, and 100 generated scenarios were run.
- Ten years of daily readings for 20 sources. With 20,000 wide concurrent corrections at 20 offices, that took 5 s. With 100 offices and `delay 50`, it took 11 s and 1.6 GB. With 242 restatements in rival pairs, it took 14 s. Loss 99, reverse date order, a dispute among 1,000 offices and a chain of 5,000 restatements each took under 6 s.

### For the owner to decide
Each of these follows README.md or NOTES.md, but could hurt a user. JAN stands for `2026-01-01..2026-01-31`. Unless a case says otherwise, every office starts with a gas use of 100 and a factor of 400 for JAN, which total 1,240,000.

1. **Should a rerun say that a reason has been mended since?** North says 420 for "invoice 1147", south says 370, and hq issues a report with that dispute. North then rewords to "invoice 1174". After `settle`, hq's `rerun` still prints `north#1 says 420: invoice 1147`, `explain` says `nothing is restated`, and `reports` says `unchanged`. An auditor who works from that report follows up the wrong invoice. `show` has the new reason, but only until the dispute is settled. The rewording ticket says that a `says` line has the new reason once it's known, and an earlier one says that a rerun prints what was issued. The program follows the earlier one.
2. **Should `reports` warn of figures that the totals leave out?** Issue a report for JAN, and then enter `hq: use coal JAN 9000` and the misspelt `hq: factor Gas JAN 800`. `reports 0` says only `unchanged`. The `incomplete:` and `unused:` lines are in `explain`, which someone who trusts the list won't run.
3. **Should missing readings be flagged?** With the factor for all of JAN and a use only for its first day, `issue` gives 40,000. The other 30 days have `none` in their row, and there's no warning under the table.
4. **Should sources with nearly the same name be flagged?** Correcting both figures under a misspelt name, by `use Gas JAN 110` and `factor Gas JAN 400`, counts the gas twice: 2,604,000, where 1,364,000 was meant. There's no `unused:` or `incomplete:` line. With a Cyrillic а, both rows even read `gas`.
5. **Should an office keep what it has shown?** After `north: factor gas JAN 420` and `settle`, hq shows 1,302,000. After `crash hq` and `restart hq`, it issues a report for 1,240,000 (two offices, seed 1). Its next correction, to 410, is then in dispute with the 420 that its staff had seen. The crash's line does say that an entry was lost, and `reports` notices once that arrives again.
6. **Should there be a way to look up any revision's reason?** A reason is printed only for a side of a dispute or a cause in `explain`. So no request shows the reason of an undisputed figure that every report already knew, before or after it's reworded.
7. **Will there ever be thousands of sources?** A `show` goes through every source, even those with nothing in the period. With the same 73,000 readings, 1,000 shows of one empty day took 0.1 s for 20 sources, and 12 s for 20,000.

Two more gaps are still there, and earlier tickets accept them: `12 34 567` is read as 12, and so is `12 500` with a plain space and then a no-break one.

### What README.md calls proved
Each sentence was read against its claims. "No message crosses a split" said more than they do: in a scratch copy where `split north` cuts nobody off, every claim is still proved, though tests fail. README.md named that gap only in its last paragraph, and now has it beside the rule.
