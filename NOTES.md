# Notes
README.md explains the terms that are used here.

## Rules that must always hold
1. A revision changes only the days that it covers, and names exactly the disputes that it settles at its office.
2. A day is disputed only where concurrent revisions both cover it and their values differ. Neither is dropped until a revision that had seen it replaces it.
3. The low and high totals are exact, and whichever side of each dispute is right, the total lies between them.
4. Rerunning a report prints exactly the table, totals, disputes, reasons, warnings and note that it was issued with, at any office, whatever has arrived since, even a rewording.
5. Offices that know the same entries show the same figures and the same list of reports, in whatever order those arrived.
6. No crash makes an office forget an entry that it wrote, or that it held when it last answered or refused a request. Every entry reaches every office once the network lets it.
7. The changes that `explain` lists lead exactly from the issued totals to today's, and a note's rows from the named report's totals to the restatement's.
8. A report is replaced only by a restatement whose office held it, so concurrent restatements both stand until one that had seen them replaces them.
9. Only the office that wrote a revision can change its reason. A rewording changes no figure or total, and neither starts nor settles a dispute.
10. A source is called unused exactly when the period has a factor for it and no use. If it has a use, its missing count is exactly the period's days without one.
11. A scenario with a reason that begins with exactly three digits never runs.

## Other rules
### Reading a scenario
- Lines end with LF or CR LF, and any other line ending inside a comment is a mistake. So is a text direction mark in an action, or any control character there but a tab.
- A name has no `/`, `:`, `#` or space of any kind. Invisible characters are dropped from it, and an accented letter is the same whether it's typed as one character or two. Different letters that look alike, such as a Latin and a Cyrillic a, make different names.
- A use or a factor is from 0 to 2^63 - 1, and totals have no limit.
- A reason is the rest of its line. Each run of spaces and tabs inside it becomes one space, those at its ends are dropped, and every other character is kept.
- The three-digit rule is the only check for a slip in a value, and counts only the digits 0 to 9. `400 -> 420`, `12 million` and `12 34 567` are each a value and a reason. So is `12 500` with a no-break space or an invisible character after its plain space.
- The id in a `reword` is an office, `#` and a whole number from 1. The number may have leading zeros, which aren't printed. One that's too large for any entry is refused like any other that hasn't been used.

### Figures and warnings
- No office outranks another, and the later of two concurrent revisions doesn't win.
- Concurrent revisions that agree both stand. Replacing one without having seen the other starts a dispute.
- A day whose figure is disputed is listed as disputed even if its low and high totals are equal, as when the use is 0.
- A `settles:` line goes by what the revision's own office holds. A side that hasn't arrived isn't named and isn't replaced, and no office prints anything when the revision reaches it.
- The warnings are the `incomplete:` lines, then the `missing:` lines and then the `unused:` lines, each in the table's order of sources. They follow the disputes, and come before any note and `same totals as issued`.
- For the warnings, a use of 0 is a use, and a disputed figure counts like any other. A source with no figure in the period gets none, even if it has readings on other days.
- A use and a factor that are both entered under a misspelt name count as another source, with no warning of the slip.

### Reports
- A report may be issued despite disputes or warnings. It covers every source that its office knows.
- `explain` compares only each figure's low and high values. So it lists nothing for a revision that repeats the old value, or that joins a dispute between its ends.
- `explain` names only standing revisions as causes, so it leaves out the one that first moved a figure if another has replaced it. It names all that stand for a changed figure and that the report didn't know, even one that keeps the old value in a new dispute.
- `reworded since:` compares the text, so a reason that has been changed back to the report's isn't listed, and one that has been removed is. Each side comes once, in the same order as under `restated by:`. The block follows the causes, comes before any warnings, and is left out if it's empty.
- `reports` judges only the two totals. A report is `unchanged` if its corrections cancel out, or if it has only gained a warning or a rewording. A total that hasn't moved is never material, even at 0% or if it's 0.
- `reports` doesn't tie together two reports that were each issued with `issue` for one period. They're never rivals, so restating one leaves the other standing.
- What a restatement replaces is fixed when it's issued. A rival that arrives later stays a rival, and isn't added to the note.

### The simulation
- Crashing an office that's down is refused, and so are restarting one that's up, naming a report that hasn't arrived, and issuing under a name that the office has used. The run goes on.
- A refused revision is dropped. Like any refused action, it takes no number, and leaves the exit code at 0.
- An entry that's held up, even a rewording, holds up its office's later ones.
- If a crash makes an office forget a revision, its next one counts as not having seen that one.
- `network` turns off any fault that it doesn't name. `split` replaces the previous split, keeps the offices that it doesn't name together, and stops messages that are already on their way.
- A run has no limit on its size, so `generate --offices` with billions runs out of memory, and `wait` simulates every tick.
