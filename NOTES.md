# Notes

## Rules that must always hold

1. Gas that's recovered from a machine and put back never counts as a leak, however much it is, and
   neither does its first fill. Nothing that's added in the first 24 hours of a first fill counts
   as a leak. But any of that gas can be part of a final loss, once the machine is retired.
2. No leak is hidden: all other gas that's added to a machine counts as its loss. From 30 days
   after a first fill began, every gram that's added is either returned gas or loss.
3. A machine whose loss over a year passes the limit gets a repair case, and never has two open.
   If it's only over because an upgrade reads its saved jobs by a new rule, its next loss opens one.
   A machine that has lost nothing since its last repair gets none from a new limit, or from a
   correction to the machine that adds to none of its losses.
   Closing a false alarm never leaves a machine that's over its limit, and has lost gas since its
   last repair, without an open case, and nor does reinstating it. The same goes for one that was over
   both that time's limit and today's at a loss that's under a year old and since its last repair. The
   exception is a machine that's retired and wasn't converted, for which nothing opens a case.
4. Every cylinder's history balances to the gram, and weight that vanished between jobs shows in it.
5. A planned recovery is refused if it would mix gases or pass the cylinder's fill limit, even when
   several people plan at once. A cylinder that's relabeled with gas in it takes no plan until a
   supervisor clears its mark.
6. A recorded weight, a void, and what was sent for a retirement or its undoing are never changed or
   erased. Nor is a case, except that an open one can be closed.
7. Only supervisors see the reports, void an entry, correct a job, record a refill or a reclaim, close
   a case, retire or reinstate a machine, or change the limit, a machine or a cylinder.
8. Every gram of a retired machine's charge counts exactly once, as recovered, handed over or lost,
   whatever is entered, voided or corrected later.
9. A retired machine has no open plan, and no unvoided job that was done after its `retired_at`, even
   when requests race.
10. Retiring, converting or reinstating never changes a job's split or a cylinder's history.
11. A job's correction happens whole or not at all, and a job is replaced at most once, even when
    requests race.
12. A corrected job's mistaken weights stay on record, among the voided entries.
13. Correcting a job that moved gas never changes a mark.

## Other rules

- The department's limit is one whole percentage of a machine's full charge, the same for every
  machine. It starts at 10%, and a supervisor can change it.
- An empty cylinder keeps its gas until a supervisor relabels it. It's empty if its latest weight
  is its tare. If one request changes both its gas and its tare, it has to be empty by both.
- Gas that's never replaced isn't counted as loss until its machine is retired.
- A year is 365 days. A loss is dated by the job that replaced it, or a final loss by `retired_at`,
  and drops out exactly a year later.
- Recovered gas is credited to its machine by weight. It may come back from any cylinder, at any
  later time. It never cancels an earlier top-up.
- Entries count in the order of `done_at`, and then in the order in which they were recorded, except
  that a corrected job's replacement takes its place. None can be in the future, before its
  cylinder's `opened_at`, or under its tare. Those two times are kept to the millisecond.
- A replacement keeps its job's `done_at` exactly, even if a copy of the server whose clock is ahead
  gave it that.
- A job's correction that's malformed, as with a blank reason or a negative weight, gets its 400 ahead
  of any 404 or 409.
- The vanished report names a replacement's weighings by its own id, and by the supervisor who
  recorded it. Who first recorded the job is among the voided entries.
- A job warns of `over_fill_limit` if it leaves its cylinder over that, even if it took gas out. A
  refill gives no warning.
- A job may move 0 g. That mixes nothing, and doesn't begin a first fill. It's still a job that can't
  be done after a retirement.
- `retired_at` is kept to the millisecond, and a job that's done at that very one isn't after it.
- A request that's malformed or names something that doesn't exist gets its 400 or 404, even if the
  machine is retired.
- A retired machine can still be corrected, and may be given any name, even one that's in service.
- A conversion's new machine takes jobs of any date, like any other.
- A machine's retirements are listed in the order in which they were recorded, so the one in force is
  last.
- Undoing a conversion does nothing to the machine that it registered. So a supervisor first renames
  or retires that one, and closes any case that the final loss opened.
- Every gram between two weighings is a gap. There's no allowance for the scale.
- A loss that's exactly at the limit opens no case, and a plan may exactly reach the fill limit.
- A job, a void, a correction, a conversion or a new limit opens a case if it takes a machine over the
  limit, or adds to the loss of one that's over, except as rule 3 says. So a repaired machine only gets
  another if it has lost gas since, or one of its losses is new or larger. A corrected machine is
  judged by the losses that it has once it's corrected. A job's correction is one change, from the
  old weights to the new, and its void isn't judged alone.
- A late job also opens a case if the machine passed the limit on any day since then, going back at
  most a year. A new limit only applies from when it's set, so each day is judged by the limit that
  it had. But a limit that's set before any job is recorded applies to all the past, and so does the
  one that was in force when the service began to keep past limits.
- A case's `passed_at` is never after its `opened_at`, even if its job was recorded by a copy of the
  server whose clock is ahead.
- Only a supervisor closes a case. That's so even if a void or a late recovery shows that it was a
  false alarm.
- A loss that's dated at the very millisecond when a repair was closed isn't after that repair.
- A plan has no expiry. A machine and a cylinder have at most one open plan, which ends with the
  next recovery between them that was done after it was made. Voiding that job doesn't reopen it, so
  until the job is entered again, another plan can take the room that its gas fills. If that job is
  corrected, the plan's `job_id` is still the old one.
- A job is judged by the gases and the marks that its machine and cylinder have when it's recorded,
  and by its source's last clearing. If it's late and brings in another gas, it also marks whatever
  that has reached since, even if a supervisor has cleared it in the meantime. Voiding a job doesn't
  clear its marks, and nor does correcting it, so a supervisor clears each one.
- A job that's done at the very millisecond of a clearing isn't before it. A mark that was cleared
  from the side that took the gas in doesn't count. No reply shows when a mark was cleared.
- A gas's name that's sent needs a digit, and has at most 40 characters. With its `R` added, it may be
  shown with 41.
- A correction to a machine applies to its whole history. A cylinder's opening weight can't be
  corrected, so a wrong one shows once as a gap.
- Only the two reports are kept from technicians. They can read each machine's loss and each
  cylinder's gaps, with the ids of who weighed it.
- Any supervisor can issue a token for any account but the admin's. So when a supervisor leaves,
  replace the tokens that they issued too.
- A technician has no quota of plans or entries.
- `GET /healthz` only says that the server is up, and doesn't ask the database.
- No weight may be over 1,000 tonnes, no name over 200 characters, and no request over 64 KiB.
