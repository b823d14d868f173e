# Backdated figures from many offices

Offices record daily energy use and emission factors, and correct past date ranges while they're cut off from each other. `backdated` runs a node for each office on a simulated network that loses, repeats, delays and splits, with crashes. It prints totals, gives low and high figures for disputed days, reruns issued reports and explains restatements. Disks are simulated too, so nothing is kept between runs.

    stet build                                  # writes tmp/main
    tmp/main run examples/first-quarter.txt     # add --seed N for other faults
    tmp/main generate --offices 5 --steps 200 --seed 7 | tmp/main run

In the example, two regions correct overlapping parts of February after head office has issued its report:

    hq explains hq/Q1 for 2026-01-01..2026-03-31
      source  days                    daily use             factor         low        high  because of
      issued                                                        36,000,000  36,000,000
      grid    2026-02-01..2026-02-09      1,000         400 -> 420    +180,000    +180,000  north#1
      grid    2026-02-10..2026-02-14      1,000         400 -> 420    +100,000    +100,000  north#1, south#1
      grid    2026-02-15..2026-02-20      1,000  400 -> 370 to 420    -180,000    +120,000  north#1, south#2
      grid    2026-02-21..2026-02-28      1,000         400 -> 370    -240,000    -240,000  south#2
      today                                                         35,860,000  36,160,000
      restated by:
        north#1 says 420: coal plant back in service
        south#1 says 420: supplier's notice
        south#2 says 370: new wind contract

## Scenarios
A scenario has one action on each line, and a line that starts with `#` is a comment. DAYS is a date, or a range such as `2026-01-01..2026-03-31` that includes both ends. Values are whole numbers, in any units that the offices share.

| Line | What it does |
|-|-|
| `offices hq north south` | Names the offices. It comes first. |
| `hq: use SOURCE DAYS VALUE [REASON]` | Sets a source's energy use for each of those days. |
| `hq: factor SOURCE DAYS VALUE [REASON]` | Sets its emission factor for those days. |
| `hq: show DAYS` | Prints the totals that hq can see now, and both sides of each dispute. |
| `hq: issue NAME DAYS` | Issues a report, which records what hq knows and spreads like a revision. |
| `north: rerun hq/NAME` | Works the report out again from that knowledge, and compares the totals. |
| `north: explain hq/NAME` | Lists the changes from the issued totals to today's, and who made them. |
| `network loss 30 repeat 10 delay 4` | Loses 30% of messages (0 to 99), repeats 10%, and takes 1 to 4 ticks (up to 1,000). |
| `split north / south`, `heal` | Cuts each group off from the rest, or joins them all again. |
| `crash north`, `restart north` | Loses north's memory and some of what it hadn't synced, or starts it from its disk. |
| `wait TICKS`, `settle` | Lets time pass, or waits until offices that can reach each other know the same. |
| `audit` | Checks that no confirmed entry is lost or altered, that every report reruns exactly, and that offices that know the same have the same totals. |

The exit code is 1 if a rerun or an audit finds a broken rule, and 2 if the options or the scenario can't be read.

## How it works
Each revision or report is an entry, such as `north#1`, which carries a version vector of all that its office had seen. A node (src/node.stet) syncs its own entry before it sends it, accepts an entry only after those it had seen, and sends summaries so that peers fill its gaps. Each figure has a timeline (src/timeline.stet) that's cut at the ends of its revisions. A revision *stands* on a day that it covers, unless a revision that had seen it covers that day too.

Twenty sources with ten years of daily readings and 20,000 corrections take about 2 seconds. A restart or a rerun replays the office's entries, so a generated run of 100,000 steps, with its thousands of crashes, takes about a minute.

## What's proved
- A revision changes only the days that it covers, and only its own figure. A day that has been given a value always has one.
- The revisions on each day's piece are exactly those that stand. A day is listed as disputed exactly when two of them have different values.
- The low and high totals are exactly the day-by-day sums of use times factor. Any choice among the rival values gives a total between them.
- A report reruns to the totals that it was issued with, in any ledger that has what its issuer knew, whatever else has arrived and in whatever order. Ledgers that know the same entries give the same totals. Both proofs suppose that no id stands for two different entries, which is only tested for a whole cluster.
- A crash of the simulated disk keeps all of the office's own entries. That a restart accepts everything on the disk is checked on every restart.
- A restatement's changes add up to today's totals minus those from the report's knowledge, over today's sources. That these are the issued totals even when a source has appeared since is only tested.

## What's only tested
Whole clusters are compared with a slow day-by-day model (src/model.tests), under loss, repeats, delays, splits and crashes. That tests that entries reach every office, that no id is reused, that a restatement's causes are revisions that the report didn't know, and that a statement's rows add up. Reading scenarios, finding a report by name, the audit and the printed text are tested by examples.
