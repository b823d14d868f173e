# Notes

## Open questions about the spec
- **Is energy use revised too?** The spec only speaks of revising factors. A late meter reading would also change a rerun, so daily use is recorded, replicated and disputed in the same way as a factor.
- **What is a day worth if it has use and no factor?** It's left out of the totals, and the output says that they're incomplete. No factor is guessed.
- **Can a figure be negative, as for exported power?** No. Use and factors are whole numbers from 0 up.
- **Who settles a dispute?** Any office can, by revising the days after it has seen the rival revisions. No office outranks another, and the later of two concurrent revisions doesn't win.

## Rules that must always hold
1. A revision changes only the days that it covers.
2. A day is disputed only where concurrent revisions both cover it and their values differ. Neither is dropped until a revision that had seen it replaces it.
3. The low and high totals are exact, and however the disputes are settled among the rival values, the total lies between them.
4. Rerunning an issued report gives exactly the totals that it was issued with, at any office, whatever has arrived since.
5. Offices that know the same revisions show the same figures, in whatever order those arrived.
6. A revision or report that an office has confirmed survives every crash, and reaches every office once the network lets it.
7. The changes listed for a restatement add up to the difference between the issued totals and today's.
