# Backdated figures from many offices

A sustainability office works out emissions by multiplying each day's energy *use* by an emission *factor*, for each *source* of energy, such as gas. Regional offices correct those *figures* for past days, often while they're cut off from each other, so their corrections can overlap and disagree.

`backdated` merges the corrections. It picks out the days on which offices disagree, and gives a low and a high total. It can reproduce any earlier report from what was known at the time, and explain why the totals have moved since. The offices, their disks and their faulty network are all simulated, so nothing is kept between runs.

## Run a scenario
A *scenario* is a file that says what the offices and the network do. In examples/january.txt, head office issues a report, and two regions then correct the factor:

    offices hq north south
    hq: use gas 2026-01-01..2026-01-31 100
    hq: factor gas 2026-01-01..2026-01-31 400
    hq: issue Jan 2026-01-01..2026-01-31
    wait 5

    # Neither region has heard of the other's correction.
    north: factor gas 2026-01-01..2026-01-20 420 invoice 1147
    south: factor gas 2026-01-11..2026-01-31 370 new contract
    wait 5

    hq: explain hq/Jan
    hq: restate hq/Jan Jan2
    south: rerun hq/Jan

Build the program with `stet build`, and then run:

    tmp/main run examples/january.txt

It prints:

    hq#1 sets gas use to 100 on 2026-01-01..2026-01-31
    hq#2 sets gas factor to 400 on 2026-01-01..2026-01-31
    hq#3 issues hq/Jan for 2026-01-01..2026-01-31, knowing up to hq#2
      source  days                    daily use  factor        low       high
      gas     2026-01-01..2026-01-31        100     400  1,240,000  1,240,000
      total                                              1,240,000  1,240,000
    waited 5 ticks
    north#1 sets gas factor to 420 on 2026-01-01..2026-01-20
    south#1 sets gas factor to 370 on 2026-01-11..2026-01-31
    waited 5 ticks
    hq explains hq/Jan for 2026-01-01..2026-01-31
      source  days                    daily use             factor        low       high  because of
      issued                                                        1,240,000  1,240,000
      gas     2026-01-01..2026-01-10        100         400 -> 420    +20,000    +20,000  north#1
      gas     2026-01-11..2026-01-20        100  400 -> 370 to 420    -30,000    +20,000  north#1, south#1
      gas     2026-01-21..2026-01-31        100         400 -> 370    -33,000    -33,000  south#1
      today                                                         1,197,000  1,247,000
      restated by:
        north#1 says 420: invoice 1147
        south#1 says 370: new contract
    hq#4 issues hq/Jan2 for 2026-01-01..2026-01-31, knowing up to hq#3, north#1, south#1
      source  days                    daily use      factor        low       high
      gas     2026-01-01..2026-01-10        100         420    420,000    420,000
      gas     2026-01-11..2026-01-20        100  370 to 420    370,000    420,000  disputed
      gas     2026-01-21..2026-01-31        100         370    407,000    407,000
      total                                                  1,197,000  1,247,000
      disputed: gas factor on 2026-01-11..2026-01-20 (10 days)
        north#1 says 420: invoice 1147
        south#1 says 370: new contract
      replaces hq/Jan
      source   cause         low       high
      hq/Jan           1,240,000  1,240,000
      gas      factor    -43,000     +7,000
      hq/Jan2          1,197,000  1,247,000
    south reruns hq/Jan for 2026-01-01..2026-01-31, knowing up to hq#2
      source  days                    daily use  factor        low       high
      gas     2026-01-01..2026-01-31        100     400  1,240,000  1,240,000
      total                                              1,240,000  1,240,000
      same totals as issued

Only the ten days that both corrections cover are in dispute. `explain` traces each change to the corrections behind it, `restate` issues a report that replaces the first, and `rerun` still gives the first exactly as it was.

examples/first-quarter.txt adds lost messages and a crash, and `--seed N` chooses other faults. With no file, `run` reads standard input, so this plays a random scenario:

    tmp/main generate --offices 5 --steps 200 --seed 7 | tmp/main run

| Exit code | Meaning |
|-|-|
| 0 | The scenario ran. An action that couldn't be done printed `refused:` and why. |
| 1 | A `rerun` or an `audit` found that the program had broken one of its own rules. |
| 2 | The options or the scenario couldn't be read, or a line had a mistake, so nothing ran. |
| 101 | The output couldn't be written. |

## Terms
- A *revision* sets one figure for a range of days, and may give a *reason*. A *rewording* changes only that reason.
- An *entry* is a revision, a rewording or a report. Each office numbers its own, as in `north#1`, and they spread to the others. Each records which entries its office had seen, and two are *concurrent* if neither had seen the other.
- A revision *stands* on each of its days until one that had seen it replaces it there.
- A figure is *disputed* on a day when revisions with different values stand there. They're the dispute's *sides*.
- A *warning* is a line that says what the totals leave out, such as days with a use and no factor.
- A *restatement* is a report that replaces another, and its *note* is the table under `replaces`. Unreplaced reports that go back to the same original are *rivals*, as when two offices restate it concurrently.
- A *request* is a line that begins with an office's name and a colon. An office *syncs* when it makes all that it holds safe on its disk.

## What's proved
The compiler proves these for any number of offices, after any run of entries, network faults, crashes and restarts.

**Figures**
- A revision changes only its own figure, on the days that it covers. Revisions never cancel out and leave a day without a value.
- A day's figure comes from exactly the revisions that stand there. It's listed as disputed, once, exactly when two of them differ, and its sides are all concurrent.
- At its own office, a revision settles exactly the disputes that were listed for its figure and days just before.
- The low and high totals are exactly the day-by-day sums of use times factor. Any choice among the sides gives a total between them.
- Each day on which a source has a figure is in exactly one of its rows, and those rows add up to its totals.
- The facts behind the warnings are exact: how many days have a use and no factor, how many lack a use for a source that has some, and which sources have a factor and no use at all.

**Reasons**
- A revision's reason, as an office or a report knew it, is that of the latest rewording that it knew, or else the revision's own.
- An office that's up accepts a rewording exactly when it wrote that revision, and a refused one takes no number. No entry changes the reason of another office's revision.
- Taking in a rewording leaves an office's figures exactly as they were.

**Offices**
- An office that's up accepts any revision, and any report whose name it hasn't used. The entry records exactly what the office knew.
- No two entries share an id, and no office holds an entry that its author didn't write.
- No crash loses an office's own entries, or any that it held at its last request, even a refused one. A restart recovers all that's on the disk.
- Offices that know the same entries have the same standing revisions, reasons, totals and table of reports, in whatever order those arrived.
- No message passes between offices that are cut off from each other, even one that was already on its way.
- When an office tells another what it knows, the answer has all of the other's entries that it lacks. If it has learned and forgotten nothing meanwhile, it takes them all in.
- Once `settle` has ended, offices that are up and can reach each other have the same entries.

**Reports**
- At any office that holds a report, its name finds that very report, and `rerun` gives the totals that it was issued with, whatever has arrived since. What it knew also gives the same reasons, facts behind the warnings, and note.
- `explain` lists exactly the days on which a figure's low or high value has changed, each once, with the old and new figures. Those changes lead exactly from the issued totals to today's.
- Each change names at least one cause. Its causes are exactly the revisions that stand there for a changed figure, and that the report didn't know.
- An office that's up restates a report exactly when it holds that report and no replacement for it, and hasn't used the new name. The restatement has the same period, and replaces exactly that report and the rivals that the office holds. Neither of two concurrent restatements replaces the other.
- A note's rows are exactly the day-by-day sums for each source and cause. They lead from the old report's totals to the restatement's.
- `reports` lists each report that the office holds once, in order, with the right changes, status, replacements and rivals.

The proofs assume the simulated disk and network, which never damage or forge an entry. They say nothing of a call that panics, runs out of memory or never ends.

## What's only tested
- **Reading and printing.** That covers reading a scenario, passing its actions to the offices, and all of the text. So it's only tested that the right warnings, reasons, settled disputes and reworded sides are chosen for printing, that several replacements or rivals are in order, and that a rerun prints the very lines that were issued.
- **The simulation.** It's only tested that messages do get through, so that `settle` ends, and that `split` cuts off the right offices. So are the rates of faults, the time between syncs and `generate`.
- **The audit and exit code 1.** No scenario can break a rule, so their tests tamper with the disks.
- **A few definitions that the proofs share with the code,** such as an entry's id, whether an office knows an id, whether a range has a day, and which original a report goes back to.

Random scenarios are played under every kind of fault, and each line that a request prints is compared with a slow day-by-day model's. Those have three offices, two sources, six days and small values, and the model asks the program which entries an office holds. Examples and other random inputs test the rest.

## Writing a scenario
Each line has one action, and a line that starts with `#` is a comment. DAYS is a date, or a range that includes both ends. Names are case-sensitive, and sources needn't be declared.

| Line | What it does |
|-|-|
| `offices hq north south` | Names the offices. It comes first. |
| `hq: use SOURCE DAYS VALUE [REASON]` | Sets a source's use for each of those days. |
| `hq: factor SOURCE DAYS VALUE [REASON]` | Sets its factor for those days. |
| `hq: reword hq#1 [REASON]` | Gives a new reason, or none, to a revision that hq wrote. |
| `hq: show DAYS` | Prints the totals, disputes and warnings that hq can see now. |
| `hq: issue NAME DAYS` | Issues those as the report hq/NAME. |
| `north: rerun hq/NAME` | Works the report out again from what it knew, and compares the totals. |
| `north: explain hq/NAME` | Lists the changes from the issued totals to today's, and who made them. |
| `north: restate hq/NAME NEW` | Issues north/NEW for the same period, to replace that report. |
| `north: reports PERCENT` | Lists the reports that north holds, and says which have moved by at least that percentage (0 to 100). |
| `network loss 30 repeat 10 delay 4` | Loses 30% of messages (0 to 99), repeats 10%, and has each take 1 to 4 *ticks* of simulated time (up to 1,000). |
| `split north / south`, `heal` | Cuts each group off from the rest, or joins them all again. |
| `crash north`, `restart north` | Loses north's memory and some of what it hadn't synced, or starts it from its disk. An office syncs at each of its requests, and every 20 ticks. While it's down, it refuses every request. |
| `wait TICKS`, `settle` | Lets time pass, or waits until offices that can reach each other know the same. Nothing else takes any time. |
| `audit` | Checks that no entry is lost or altered, that every report reruns exactly, and that offices that know the same have the same totals. |

A value is a whole number without commas or spaces, in any units that the offices share. So that `12 500` isn't read as 12 with the reason "500", a reason that begins with exactly three digits is a mistake. That also rules out `1 250kg` and `420 365 day average`, but not `420 2025 audit`.

## The finer rules
NOTES.md has the rules that must always hold, and the edge cases and limits that aren't given here.

### Settling and rewording
Any office can settle a dispute, by revising its days after it has seen the sides. Its `sets` line is then followed by the dispute as `show` would have printed it, with `settles:` for `disputed:`.

To mend a reason without settling anything, use `reword`. A revision can be reworded any number of times, even if it no longer stands. `rerun` keeps the reasons that the report knew, so `explain` lists under `reworded since:` each side of the report's disputes whose reason has changed, whether or not it still stands.

### Warnings
A day that lacks a use or a factor adds nothing to the totals, and no figure is guessed. There are three warnings of that:

| Warning | When it's printed |
|-|-|
| `incomplete:` | The source has a use and no factor on some days, which it counts. |
| `missing:` | The source has a use on some of the period's days. It counts the rest, with or without a factor. |
| `unused:` | The source has a factor in the period, and no use at all. That catches a correction to `Gas` when the readings are for `gas`. |

`rerun` gives the warnings that the report had. `show`, `issue`, `restate` and `explain` give today's, and so does `reports`, below its table, for each report that isn't replaced.

### Restating
`restate` issues a report even if nothing has changed. It's refused if the office is down, doesn't hold the report, holds a replacement for it, or has used the new name, in that order. Being replaced changes nothing in a report's `rerun` or `explain`.

Its note splits each source's change by cause. The low column takes each figure's low value and the high column its high value, and a row that's 0 in both is left out.

| Cause | What it adds up over the period |
|-|-|
| `added` | New use × new factor, on days when the old report lacked either. A figure that's still missing counts as 0. |
| `use` | (New use − old use) × old factor, on the other days. |
| `factor` | New use × (new factor − old factor), on those other days. |

### The list of reports
`reports` lists them by issuer, as on the `offices` line, and then oldest first. Each has its issued totals, the changes from those to today's, and the first status that applies, followed by any rivals:
- It's `replaced by` the reports held here that replace it directly.
- It's `material` if either total has moved, up or down, by at least the percentage of its own issued value. Any move from 0 is material.
- It's `changed` if either total has moved, and otherwise `unchanged`.

## Speed
All of these timings are rough. Twenty sources with ten years of daily readings and 20,000 corrections take a second or two. A `reword`, or a `show` or an `issue` for one day, stays quick as the history grows, and `reports` takes no longer than showing each report's period. These cases are slower:
- `show` goes through every source, even those with nothing in its period, which matters once there are thousands.
- `restart`, `rerun`, `explain` and `restate` replay the office's entries. A generated run of 100,000 steps, with its thousands of crashes, takes about a minute.
- A revision may have to move its figure's later readings along. With 400,000 of them, that takes about a millisecond.
- `audit` reruns every report at every office. For those ten years, with 20 offices and monthly reports, it has taken from 15 to 70 seconds.
- Offices send each other all that they lack, even if it's already on its way. With `delay 1000`, those ten years at 20 offices take about a minute and 1 to 1.5 GB.

## The code
To check a change, run `stet prove --thorough` and then `stet test --thorough --scripts`.

| In src/ | What it does |
|-|-|
| main, scenario, driver, generator | Reads a scenario and carries out its actions, or writes a random one. |
| cluster, network, audit | Simulates the offices' machines and network, and checks them. |
| node | Holds the rules that each office follows. It syncs an entry before sending it, and tells its peers what it knows so that they send the rest. |
| ledger, entries, knowledge | Keeps an office's entries. Each carries a version vector of what it had seen, and is accepted only after all of that. |
| figures, timeline, reasons | Cuts each figure's days into pieces at the ends of its revisions, and finds a revision's reason. |
| totals, statement, warnings, reports, explanation, lineage, note, listing | Works out the answers to requests. |
| display | Lays those answers out as text. |
| agreement, and the files that end in _proofs | Holds the longer proofs. |

A module's tests are beside it, and src/end_to_end/ has whole scenarios by subject. src/model.tests is the slow model, src/oracle.tests turns it into text, and src/printing.tests compares that with the program's. The scripts in test/ run the built program on the examples and on large histories.
