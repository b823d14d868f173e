# Notes

## Open questions about the spec
REVIEWS.md has the reviewers' questions for the owner. The first review's 4, 6 and 7 are still open, and so are all of the second's but 2.

## Rules that must always hold
1. A revision changes only the days that it covers.
2. A day is disputed only where concurrent revisions both cover it and their values differ. Neither is dropped until a revision that had seen it replaces it.
3. The low and high totals are exact, and however the disputes are settled among the rival values, the total lies between them.
4. Rerunning an issued report prints exactly the totals, table, reasons and notes that it was issued with, at any office, whatever has arrived since, even a rewording.
5. Offices that know the same revisions show the same figures, in whatever order those arrived.
6. A revision, report or rewording that an office has confirmed survives every crash, and reaches every office once the network lets it.
7. The changes that `explain` lists add up to the difference between the issued totals and today's.
8. A scenario with a reason that begins with exactly three digits never runs.
9. A source is called unused exactly when the period has a factor for it and no use.
10. A note's rows add up exactly from the named report's totals to the restatement's, and every rerun prints the same note, whatever has arrived since.
11. A report is replaced only by a restatement whose office held it, so concurrent restatements both stand until one that had seen them replaces them.
12. Offices that know the same entries print the same list of reports, in whatever order those arrived.
13. A rewording changes no figure or total, and neither starts nor settles a dispute.
14. Only the office that wrote a revision can change its reason.
15. A source's missing count is exactly the period's days without a use.
16. A revision names exactly the disputes that it settles at its office.
17. No crash makes an office forget an entry that it held when it last answered a request.

## Other rules
- Daily use is recorded, replicated and disputed in the same way as a factor.
- A day with use and no factor is left out of the totals, and the output says that they're incomplete. No factor is guessed.
- Any office can settle a dispute, by revising the days after it has seen the rival revisions. No office outranks another, and the later of two concurrent revisions doesn't win.
- An action that can't be done prints `refused:` and why. The run goes on, and the exit code stays 0. That covers an office that's down or already up, a report that hasn't arrived, restating a report that the office knows to be replaced, a report name that its office has used, and rewording anything but the office's own revision. A refused revision isn't tried again.
- A scenario with a mistake in any line doesn't run at all. Lines end with LF or CR LF, and any other line ending inside a comment is a mistake. So is a text direction mark in an action, or any control character there but a tab.
- A `settles:` line goes by what the revision's own office holds. A rival that hasn't arrived isn't named and isn't replaced, and no office prints anything when the revision reaches it.
- Time passes only in `wait` and `settle`, so revisions at different offices with neither between them are concurrent.
- Concurrent revisions that agree both stand. Replacing one without having seen the other starts a dispute.
- An office that's up syncs whenever it's given an `OFFICE:` request, even one that it refuses, and every 20 ticks. `settle` and `audit` aren't requests. If a crash makes it forget a revision that it had received since, its next revision counts as not having seen that one.
- A report may be issued while days are disputed or incomplete. It covers every source that its office knows.
- A day with a factor and no use adds nothing, and isn't called incomplete.
- The warnings are the `incomplete:` lines, then the `missing:` lines and then the `unused:` lines, each in the table's order of sources. They come before `same totals as issued`. They change no row or total, and nothing is refused.
- A day whose figure is disputed is listed as disputed even if its low and high totals are equal, as when the use is 0.
- `explain` lists the days on which a figure's low or high value has changed, so a revision that only repeats the old value lists none. The causes of a listed day are all the revisions of a changed figure that stand there and that the report didn't know, even one that keeps the old value in a new dispute.
- `reworded since:` compares the text, so a reason that has been changed back to the report's isn't listed, and one that has been removed is. `reports` says nothing of rewordings.
- What a restatement replaces is fixed when it's issued. A rival that arrives later stays a rival, and isn't added to the note.
- Two reports that were each issued with `issue` are never rivals, even if they have the same period.
- `reports` judges only the two totals, so a report whose corrections cancel out is `unchanged`, and so is one that has only gained a warning. A total that hasn't moved is never material, even at 0% or if it's 0.
- A reason is taken as it was typed, so the three-digit rule doesn't look past invisible characters. `12 500` with a plain space and then a no-break or zero-width one is 12 with a reason.
- The number in a `reword`'s id may have leading zeros, which aren't printed, and may be of any size. One that's too large for any entry is refused like any other that hasn't been used.
- `network` turns off any fault that it doesn't name. `split` replaces the previous split, keeps the offices that it doesn't name together, and stops messages that are already on their way.
- No figure is negative. A use or a factor is a whole number from 0 to 2^63 - 1, and totals have no limit.
- A run has no limit on its size, so `generate --offices` with billions runs out of memory, and `wait` simulates every tick. The slow cases that README.md lists may stay slow.
- Names are case-sensitive, and have no `/`, `:`, `#` or space of any kind. Invisible characters are dropped from a name, and an accented letter is the same whether it's typed as one character or two. Different letters that look alike, such as a Latin and a Cyrillic a, make different names.
