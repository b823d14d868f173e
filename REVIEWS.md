# Reviews

## 2027-01-07, at 6a3691e
**No bug found.**

### What was tried
- A separate day-by-day model, on 1,000 random scenarios with 1 to 6 offices, network faults and crashes. It agreed on totals, disputes, notes, report lists, which actions are refused, and 77,000 `says` lines, of which 4,700 were reworded. All 1,895 reruns printed the table and notes that were issued. The model took what each office knew from the program's `knowing up to` lines.
- The edges of dates, values and ids: years 0000 and 9999, 2^63 - 1 on every day, and ids such as `hq#0`, `hq#01` and one of a million digits. Also odd spaces, line endings and invisible characters, and names and reasons that look like commands or output.
- A scenario given twice, cut short at every byte, and read through a link or a pipe. The program's output was piped back in, and 100 generated scenarios were run.
- Ten years of daily readings for 20 sources. With 20,000 wide concurrent corrections at 20 offices, that took 5 s. With 100 offices and `delay 50`, it took 11 s and 1.6 GB. With 242 restatements in rival pairs, it took 14 s. Loss 99, reverse date order, a dispute among 1,000 offices and a chain of 5,000 restatements each took under 6 s.

### For the owner to decide
Each of these follows README.md or NOTES.md, but could hurt a user. JAN stands for `2026-01-01..2026-01-31`. Unless a case says otherwise, every office starts with a gas use of 100 and a factor of 400 for JAN, which total 1,240,000.

1. **Should a rerun say that a reason has been mended since?** North says 420 for "invoice 1147", south says 370, and hq issues a report with that dispute. North then rewords to "invoice 1174". After `settle`, hq's `rerun` still prints `north#1 says 420: invoice 1147`, `explain` says `nothing is restated`, and `reports` says `unchanged`. An auditor who works from that report follows up the wrong invoice. `show` has the new reason, but only until the dispute is settled. The rewording ticket says that a `says` line has the new reason once it's known, and an earlier one says that a rerun prints what was issued. The program follows the earlier one.
2. **Should `reports` warn of figures that the totals leave out?** Issue a report for JAN, and then enter `hq: use coal JAN 9000` and the misspelt `hq: factor Gas JAN 800`. `reports 0` says only `unchanged`. The `incomplete:` and `unused:` lines are in `explain`, which someone who trusts the list won't run.
3. **Should missing readings be flagged?** With the factor for all of JAN and a use only for its first day, `issue` gives 40,000. The other 30 days have `none` in their row, and there's no warning under the table.
4. **Should sources with nearly the same name be flagged?** Correcting both figures under a misspelt name, by `use Gas JAN 110` and `factor Gas JAN 400`, counts the gas twice: 2,604,000, where 1,364,000 was meant. There's no `unused:` or `incomplete:` line. With a Cyrillic а, both rows even read `gas`.
5. **Should an office keep what it has shown?** After `north: factor gas JAN 420` and `settle`, hq shows 1,302,000. After `crash hq` and `restart hq`, it issues a report for 1,240,000 (two offices, seed 1). Its next correction, to 410, is then in dispute with the 420 that its staff had seen. The crash's line does say that an entry was lost, and `reports` notices once that arrives again.
6. **Should there be a way to look up any revision's reason?** A reason is printed only for a side of a dispute or a cause in `explain`. So no request shows the reason of an undisputed figure that every report already knew, before or after it's reworded.
7. **Will there ever be thousands of sources?** A `show` goes through every source, even those with nothing in the period. With the same 73,000 readings, 1,000 shows of one empty day took 0.1 s for 20 sources, and 12 s for 20,000.

Two more gaps are still there, and earlier tickets accept them: `12 34 567` is read as 12, and so is `12 500` with a plain space and then a no-break one.

### What README.md calls proved
Each sentence was read against its claims. "No message crosses a split" said more than they do: in a scratch copy where `split north` cuts nobody off, every claim is still proved, though tests fail. README.md named that gap only in its last paragraph, and now has it beside the rule.

## 2027-01-07, second review, at 475645a
**No bug found.**

### What was tried
- A new model that works out by itself what each office knows, which the last review's took from the program. It played 3,000 scenarios with 1 to 7 offices, splits, network faults and crashes of synced offices, with values up to 2^63 - 1 and names such as `total`, `settle` and `東京`. All 712,000 lines agreed, apart from padding and the `network:` and `settled` lines, which weren't compared. That covers where rows are cut, and all that `explain` prints.
- Cutting those scenarios off after a random line changed nothing earlier in the output. In 300 generated ones, adding shows, lists, reruns, audits and refused actions changed no entry, crash or `settle`, and all offices ended with the same table and list.
- Every Unicode character in a name, a reason and a comment. Also malformed dates and numbers, the options at their limits, the rates of loss and repeats, and a full disk for the output, which gives a message and exit code 101.
- Ten years of daily readings for 20 sources, entered twice and disputed on every day (1 s), or missed by an office that was down (1 s), or with 120 reports each explained, restated and rerun (21 s). With `delay 1000` they took up to 57 s and 1.3 GB. An audit with monthly reports took 42 to 70 s, where README.md says half a minute. The slowest run, at 143 s, was a `settle` after each of the 3,652 days at `loss 99` and 20 offices.

### For the owner to decide
These are new, and the seven above are still open. JAN and the starting figures are as above, and the offices are hq, north and south.

1. **May a rewording hold up a correction?** In the scenario below, JAN ends disputed, at 1,271,000 to 1,333,000. Without the `reword` line it ends undisputed, at 1,271,000. That's so for each of 50 seeds. The split stops the rewording, and hq can't take in the 430 without it, so hq writes 410 without having seen the 430. The dispute is real, and the ticket calls a rewording "an entry like any other", so this isn't counted as a bug. But "neither starts nor settles a dispute" doesn't mean that a scenario ends the same with and without one. On a faulty network, its messages also change which later ones are lost: adding one `reword` early in 300 generated scenarios, with the same seeds, changed the final totals in 197.

       north: factor gas JAN 420 invoice 1147
       settle
       split north
       north: reword north#1 invoice 1174
       heal
       north: factor gas JAN 430
       wait 1
       hq: factor gas JAN 410
       settle
       hq: show JAN

2. **Should a revision say when it settles a dispute?** North says 420 and south says 370 for JAN. After `settle`, `hq: factor gas 2026-01-01..2026-12-31 400 annual default` replaces both, and prints only its usual `sets` line. That's the accident in the rewording ticket, by another route.
3. **Should `explain` name the revision that first moved a figure?** After a report, north says 420 for "coal plant back". South sees that, and enters 420 for the whole year as "carried forward". `explain` puts all of the +62,000 down to `south#1 says 420: carried forward`, so an auditor never sees north's reason.
4. **Should a refused revision be harder to miss?** `north: use gas JAN 150` while north is down prints `refused: north is down`, and is dropped. After `restart north` and `settle`, hq issues 1,240,000 where 1,860,000 was meant, the audit passes, and the exit code is 0. North's later ids are also one lower than the scenario's writer counted. So a `reword north#1` that was meant for the refused revision rewords north's next one, and its line doesn't say which figure that is.
5. **Should more slips in a reason be caught?** `factor gas JAN 400 -> 420`, as `explain` prints it, records 400, and `12 million` records 12. If two files are joined and the first has no final line ending, `hq: use gas JAN 100 meternorth: factor gas JAN 420` loses north's correction in hq's reason. The `sets` line doesn't print the reason, which would show these.
6. **Should two reports issued for the same period be flagged?** If hq and north each `issue` JAN, restating one leaves the other standing with the old total. `reports` still says whether it has moved, but nothing ties the two together.
7. **Should `reports` notice changes that leave both totals the same?** Moving all of JAN from gas to coal (use 50, factor 800) leaves a report `unchanged`, though every row of it is out of date. And if a third office's 390 joins a dispute of 370 to 420 after the report, even `explain` says `nothing is restated`.
