# Notes

## Open questions about the spec

- **What is the department's limit?** The brief gives no number or unit. Here it's a whole
  percentage of a machine's full charge, the same for every machine. It starts at 10%, and a
  supervisor can change it.
- **Is a finished job refused if it mixed gases or overfilled a cylinder?** The brief only refuses
  *planned* recoveries. A finished job has already happened, and refusing it would leave a hole in
  the cylinder's history. So it's recorded, with a warning.
- **Where does a first fill end?** Technicians only say "added" or "recovered". So a machine is
  registered as empty or as already charged. An empty machine's first fill is all of its first
  addition, and as much of later ones as brings it to its full charge. If a fill from several
  cylinders goes past the full charge, the excess counts as loss.
- **May an empty cylinder take another gas?** Not until a supervisor relabels it, since it still
  holds some of the last one.

## Rules that must always hold

1. Gas that's recovered from a machine and put back never counts as a leak, and neither does its
   first fill.
2. No leak is hidden: all other gas that's added to a machine counts as its loss.
3. A machine whose loss over a year passes the limit gets a repair case, and never has two open.
4. Every cylinder's history balances to the gram, and weight that vanished between jobs shows in it.
5. A planned recovery is refused if it would mix gases or pass the cylinder's fill limit, even when
   several people plan at once.
6. A recorded weight is never changed or erased.
7. Only supervisors see the reports, or do anything that could explain away a loss.
