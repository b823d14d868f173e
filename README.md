# Backdated figures from many offices

Offices record daily energy use and emission factors, and correct past date ranges while they're cut off from each other. `backdated` runs a node for each office on a simulated network that loses, repeats, delays and splits, with crashes. It prints totals, gives low and high figures for disputed days, reruns issued reports, explains how they have moved, and finds and restates those that are out of date. Disks are simulated too, so nothing is kept between runs.

    stet build                                  # writes tmp/main
    tmp/main run examples/first-quarter.txt     # add --seed N for other faults
    tmp/main generate --offices 5 --steps 200 --seed 7 | tmp/main run

In the example, two regions correct overlapping parts of February after head office has issued its report:

    hq explains hq/Q1 for 2026-01-01..2026-03-31
      source  days                    daily use             factor         low        high  because of
      issued                                                        36,000,000  36,000,000
      grid    2026-02-01..2026-02-09      1,000         400 -> 420    +180,000    +180,000  north#1
      grid    2026-02-10..2026-02-14      1,000         400 -> 420    +100,000    +100,000  north#1, south#1
      grid    2026-02-15..2026-02-20      1,000  400 -> 370 to 420    -180,000    +120,000  north#1, south#2
      grid    2026-02-21..2026-02-28      1,000         400 -> 370    -240,000    -240,000  south#2
      today                                                         35,860,000  36,160,000
      restated by:
        north#1 says 420: coal plant back in service
        south#1 says 420: supplier's notice
        south#2 says 370: new wind contract

## Scenarios
A scenario has one action on each line, and a line that starts with `#` is a comment. DAYS is a date, or a range such as `2026-01-01..2026-03-31` that includes both ends. Values are whole numbers, in any units that the offices share.

| Line | What it does |
|-|-|
| `offices hq north south` | Names the offices. It comes first. |
| `hq: use SOURCE DAYS VALUE [REASON]` | Sets a source's energy use for each of those days. |
| `hq: factor SOURCE DAYS VALUE [REASON]` | Sets its emission factor for those days. |
| `hq: reword hq#1 [REASON]` | Gives a new reason, or none, to a revision that hq wrote. |
| `hq: show DAYS` | Prints the totals that hq can see now, and both sides of each dispute. |
| `hq: issue NAME DAYS` | Issues a report, which records what hq knows and spreads like a revision. |
| `north: rerun hq/NAME` | Works the report out again from that knowledge, and compares the totals. |
| `north: explain hq/NAME` | Lists the changes from the issued totals to today's, and who made them. |
| `north: reports PERCENT` | Lists the reports that north holds, and says which have moved by at least that percentage (0 to 100). |
| `north: restate hq/NAME NEW` | Issues north/NEW for the same period, which replaces that report, with a note of what changed. |
| `network loss 30 repeat 10 delay 4` | Loses 30% of messages (0 to 99), repeats 10%, and takes 1 to 4 ticks (up to 1,000). |
| `split north / south`, `heal` | Cuts each group off from the rest, or joins them all again. |
| `crash north`, `restart north` | Loses north's memory and some of what it hadn't synced, or starts it from its disk. An office syncs at each of its requests, even one that it refuses, and every 20 ticks. |
| `wait TICKS`, `settle` | Lets time pass, or waits until offices that can reach each other know the same. |
| `audit` | Checks that no confirmed entry is lost or altered, that every report reruns exactly, and that offices that know the same have the same totals. |

Write a value without commas or spaces. So that `12 500` isn't read as 12 with the reason "500", a reason that begins with exactly three digits (0 to 9, with no fourth straight after them) is a mistake, whatever the value is. So `1 250kg` and `420 365 day average` are mistakes too, while `420 2025 audit` and `420 average of 365 days` aren't. The rule goes no further: other groupings, such as `12 34 567`, are still read as a value and a reason, and so is a reason that has an invisible character or a no-break space before its digits.

Names are case-sensitive, and sources needn't be declared, so a correction to `Gas` changes no total if the readings are for `gas`. To catch that, `show`, `issue`, `restate`, `rerun` and `explain` print a line for each source that has a factor on some day of the period, and a use on none of its days:

      unused: Gas has a factor but no use in this period

A day with no reading adds nothing to the totals. So the same commands count those days, for each source that has a use on some of the period's days but not all, with or without a factor:

      missing: gas has no use on 30 days

A source with no figure in the period isn't flagged, even if it has readings on other days.

A use of 0 is a use, and a disputed figure counts like any other. `rerun` goes by what the report knew, and `explain` by what its office knows today.

A scenario with a mistake in any line doesn't run at all. An action that can't be done prints `refused:` and why, and the run goes on. Time passes only in `wait` and `settle`.

The exit code is 1 if a rerun or an audit finds a broken rule, and 2 if the options or the scenario can't be read.

## Settling a dispute
A revision replaces all that its office has seen on its days, so it settles any dispute there. Its `sets` line is followed by the `disputed:` and `says` lines that `show` would have printed just before, for that use or factor on those days, with `settles:` for `disputed:`:

    hq#4 sets grid factor to 390 on 2026-02-15..2026-02-20
      settles: grid factor on 2026-02-15..2026-02-20 (6 days)
        north#1 says 420: coal plant back in service
        south#2 says 370: new wind contract

## Rewording a reason
Entering a revision again replaces each rival that its office has seen. To mend only its reason, write `north: reword north#1 invoice 1174`, which prints:

    north#2 rewords north#1: invoice 1174

A rewording takes the office's next number, survives crashes and spreads like any entry. It changes no figure, total or dispute, and `explain` never names it as a cause. A revision can be reworded any number of times, even if it no longer stands, and its `says` line has the latest wording that the office knows. `rerun` keeps the wording that the report knew. So `explain` lists each side of the report's own disputes whose reason now differs from the one that the report printed, even if it no longer stands:

      reworded since:
        north#1 says 420: invoice 1174

Each comes once, in the same order as under `restated by:`. The block follows the causes, comes before any warnings, and is left out if it's empty.

REASON is read like any other, and leaving it out removes the reason. The id is an office's name, `#` and a whole number from 1. It's refused, and takes no number, if the office is down, or else if the id is another office's, a report's, a rewording's or not yet used.

## Restating reports
`restate` issues a report like any other, even if nothing has changed. It prints what `issue` would and then a note, which every rerun repeats:

      replaces hq/Q1
      source     cause          low        high
      hq/Q1              36,000,000  36,000,000
      grid       use     +2,240,000  +2,240,000
      grid       factor  +3,230,000  +3,230,000
      north/Q1b          41,470,000  41,470,000

| Cause | What it adds up over the period |
|-|-|
| `added` | New use × new factor, on days when the named report lacked the use, the factor or both. A figure that's still missing counts as 0. |
| `use` | (New use − old use) × old factor, on the other days. |
| `factor` | New use × (new factor − old factor), on those other days. |

The low column takes each figure's low value, and the high column its high value. A row whose two sums are both 0 is left out.

Unreplaced reports that go back to the same original are *rivals*, as when two offices restate concurrently. A restatement replaces the report that it names, and each rival of it that the office holds. It's refused if the office is down, doesn't hold the report, holds a replacement for it, or has used the new name, in that order. Being replaced changes nothing in a report's `rerun` or `explain`.

`reports` lists them by issuer, as on the `offices` line, and then oldest first. Low and high are as issued, and the changes lead to today's totals:

    hq checks reports at 5%
      report     days                           low        high  low change  high change  status
      hq/Q1      2026-01-01..2026-03-31  36,000,000  36,000,000  +5,470,000   +5,470,000  replaced by north/Q1b
      north/Q1b  2026-01-01..2026-03-31  41,470,000  41,470,000           0            0  unchanged

The status is the first of these that applies, followed by any rivals, as in `changed, rival of south/Q1c`:
- `replaced by` the reports held here that replace it directly.
- `material`, if either total has moved, up or down, by at least that percentage of its own issued value. Any move from 0 is material.
- `changed`, if either total has moved.
- `unchanged`.

A status goes only by the totals. So below the table, each report that isn't replaced has the `incomplete:`, `missing:` and `unused:` lines that `explain` would print, in the table's order:

      north/Q1b: incomplete: coal has use but no factor on 31 days

## How it works
Each revision, rewording or report is an entry, such as `north#1`, which carries a version vector of all that its office had seen. A node (src/node.stet) syncs its own entry before it sends it, accepts an entry only after those it had seen, and sends summaries so that peers fill its gaps. Each figure has a timeline (src/timeline.stet) that's cut at the ends of its revisions. A revision *stands* on a day that it covers, unless a revision that had seen it covers that day too. Reasons are found apart from the figures (src/reasons.stet). A restatement's entry names the reports that it replaces and their original (src/lineage.stet), and its note is worked out from what it and the named report knew (src/note.stet).

Twenty sources with ten years of daily readings and 20,000 corrections take under 2 seconds, and a `reword`, or a `show` or an `issue` for one day, doesn't get slower as the history grows. A revision looks only at its own days for the disputes that it settles. `reports` takes about as long as showing each report's period. Some runs do take much longer:
- `restart`, `rerun`, `explain` and `restate` replay the office's entries, and `restate` also goes through its reports. A generated run of 100,000 steps, with its thousands of crashes, takes about a minute.
- A revision that adds or removes a cut in its figure's timeline moves the later pieces along. That only shows in a huge history: 400,000 later readings of one figure make it take about a millisecond.
- `show` goes through every source, even those with nothing in its period.
- `audit` reruns every report at every office. Those ten years, with 20 offices and a report each month, take half a minute for each audit.
- Every summary is answered with all that its sender lacks, even if that's already on its way. With `delay 1000`, those ten years at 20 offices take up to a minute and 1 GB.

## What's proved
These hold for any number of offices, after any run of revisions, rewordings, reports, restatements, network faults, crashes and restarts. An *entry* is a revision, a rewording or a report, and a revision *stands* on each of its days until one that had seen it replaces it there.

**Revisions and disputes**
- A revision changes only the days that it covers, and only its own figure. Revisions never cancel out: if an office holds any that covers a day, that day has a value.
- A day's figure comes from exactly the revisions that stand there. It's listed as disputed, once, exactly when two of them have different values. Those revisions are the dispute's sides, and none of them had seen another.
- At its own office, a revision settles exactly the disputes that were listed for its figure and days just before. That it prints that list is only tested.
- The low and high totals are exactly the day-by-day sums of use times factor, where a day that lacks either adds nothing. Any choice among the rival values gives a total between them.
- Each day of the period on which a source has a figure is in exactly one of its rows, and those rows add up to its totals. Its incomplete count is exactly the number of days with a use and no factor.
- If a source has a use on any day of the period, its missing count is exactly the number of the period's days with no use. Otherwise it's 0.
- A source is found to be unused exactly when it has a factor on some day of the period, and a use on none.

**Offices**
- An office that's up accepts any revision, and any report whose name it hasn't used. The entry records exactly what the office knew.
- No two entries share an id, and no office holds an entry that its author didn't write. An entry stays on its author's disk through every crash, and a restart recovers all that's on the disk.
- Once an office has answered or refused a request, all that it held stays on its disk through every crash, whoever wrote it.
- No message passes between the sides of a split, even one that was already on its way. That `split` puts each office on the right side is only tested.
- Offices that know the same entries have the same revisions standing and the same totals, in whatever order those arrived.
- When an office tells another what it knows, the answer has all of the other's entries that it lacks. If that answer arrives before the office has learned or forgotten anything, all of it is taken in.
- Once `settle` has ended, offices that are up and on the same side of any split have the same entries.

**Reports**
- At any office that holds a report, its name finds that very report, and `rerun` gives the totals that it was issued with, whatever has arrived since.
- Replaying the entries that a report knew gives the same unused sources, and as many incomplete and missing days, as when it was issued.
- The changes that `explain` lists lead exactly from the issued totals to today's, even if a source has appeared since.
- It lists exactly the period's days on which a figure's low or high value has changed, each once, with the old and new figures.
- Each change names at least one cause. Its causes are exactly the revisions that stand there for a changed figure, and that the report didn't know.

**Restatements**
- An office that's up restates a report exactly when it holds that report and no replacement for it, and hasn't used the new name. The restatement has the same period, and replaces exactly that report and the rivals of it that the office holds.
- A report is replaced only by a restatement whose office held it, so neither of two concurrent restatements replaces the other.
- A note's rows are exactly the day-by-day sums for each source and cause, without those that are 0 in both columns. They add up from the named report's totals to the restatement's.
- A restatement has the same note at any office that holds it, whatever has arrived since.
- `reports` lists each report that the office holds once, by issuer and then oldest first, with the right changes, status, replacements and rivals. The order of several replacements or rivals is only tested.
- Offices that know the same entries have the same table of reports, in whatever order those arrived. The warnings under it are only tested.

**Rewordings**
- Taking in a rewording leaves an office's figures exactly as they were, and so its totals and disputes too.
- An office that's up accepts a rewording exactly when it wrote that revision, and a refused one takes no number. No entry changes the wording of another office's revision.
- Of the rewordings that an office holds for a revision, the latest counts. Offices that know the same entries have the same wordings, in whatever order those arrived.
- Replaying the entries that a report knew gives the same wordings as when it was issued, whatever has arrived since.

### Where the proofs stop
- They're about the code that works out figures, and not about the text. Reading a scenario, passing its actions to the offices, and choosing what to print are only tested. So it's only tested that a refusal gives the right message, that a `says` line has the right reason, that `explain` finds the sides that have been reworded, and that `rerun` prints the rows, disputes, reasons and warnings that were issued.
- They're about the simulated disk and network. A crash loses only the unsynced end of a disk, and no entry is ever damaged or forged. That end may hold other offices' entries that have arrived since its last request, which the office then lacks until they arrive again.
- They say nothing of a call that panics, runs out of memory or never ends. In particular, it's only tested that summaries and their answers do get through, so that `settle` ends.
- The claims share a few small definitions with the code, such as an entry's id, whether a version vector has an id, whether a range has a day, and which original a report goes back to. Tests check those.

`rerun` and `audit` also check their rules when they run. Each reason is checked against the three-digit rule as it's read, and no revision or rewording can hold one that breaks it.

## What's only tested
Whole clusters are compared with a slow day-by-day model (src/model.tests), under loss, repeats, delays, splits and crashes. The model has no pieces and no version vectors, but it asks the cluster which entries an office holds. That tests that entries reach every office.

Random scenarios are also played from their text, and every line that `use`, `factor`, `reword`, `show`, `issue`, `restate`, `rerun`, `explain` and `reports` print is compared with the model's (src/printing.tests). That covers the rows and where they're cut, the sides of each dispute, the reasons, the incomplete and missing counts, the unused sources, the "because of" column, the `reworded since:` block, the notes, the lists of replacements and rivals, and the warnings under the list of reports, for three offices, two sources, six days and small values.

Random values and reasons test that a value in thousands, with one kind of separator, is recorded whole or refused, and that no other reason is refused for its digits (src/scenario.tests).

Examples test the rest: the padding of tables, large numbers, mistakes in a scenario, the spellings of names, line endings, the rates of faults, the sides of a split, the time between syncs, the generator and the audit. No scenario can break a rule, so the audit, and the exit code 1 after a rerun or an audit, are tested on disks that have been tampered with. It's proved that `run` passes that code on.
