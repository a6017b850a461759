# Notes

## Rules that must always hold

1. Gas that's recovered from a machine and put back never counts as a leak, however much it is. Nor does
   its first fill, or anything that's added in that fill's first 24 hours. But any of that gas can be part
   of a final loss.
2. No leak is hidden: all other gas that's added to a machine counts as its loss. From 30 days after a
   first fill began, every gram that's added is either returned gas or loss.
3. A machine whose loss over a year passes the limit gets a repair case, and never has two open. Neither
   a false alarm nor a mistaken retirement swallows a real leak, and a repaired machine only gets another
   case for a loss that's later, new or larger. README.md's "Repair cases" has the exact rules, with
   their exceptions.
4. Every cylinder's history balances to the gram, and weight that vanished between jobs shows in it.
   There's no allowance for the scale.
5. A planned recovery is refused if it would mix gases or pass the cylinder's fill limit, even when
   several people plan at once. A cylinder that's relabeled with gas in it takes no plan until a
   supervisor clears its mark.
6. A recorded weight, even a voided or corrected one, is never changed or erased. Nor is a void, what was
   sent for a retirement or its undoing, or a case, except that an open one can be closed.
7. Only supervisors see the reports, void an entry, correct a job, record a refill or a reclaim, close
   a case, retire or reinstate a machine, or change the limit, a machine or a cylinder.
8. Every gram of a retired machine's charge counts exactly once, as recovered, handed over or lost,
   whatever is entered, voided or corrected later.
9. A retired machine has no open plan, and no unvoided job that was done after its `retired_at`, even
   when requests race.
10. Retiring, converting or reinstating never changes a job's split or a cylinder's history.
11. A job's correction happens whole or not at all, and a job is replaced at most once, even when
    requests race. Correcting a job that moved gas never changes a mark.

## Other rules

Times

- `done_at`, `opened_at` and `retired_at` are kept to the millisecond, and can't be sent in the future.
- What happens at the very millisecond of a retirement or a repair isn't after it, and a job at that of
  a clearing isn't before it.
- If another copy's clock is ahead, what it dated still counts for a case, whose `passed_at` is never
  after its `opened_at`. A replacement keeps such a `done_at` exactly.

Entries

- An entry can't be before its cylinder's `opened_at`, or under its tare.
- A job may move 0 g. That mixes nothing and begins no first fill, but it still can't be done after a
  retirement.
- Only a job has `warnings`, so a refill past the fill limit gives none.
- A cylinder's opening weight can't be corrected, so a wrong one shows once as a gap.
- The vanished report names a replacement's weighings by its own id and its supervisor. Who first
  recorded the job is among the voided entries.

Losses

- A loss is dated by the job that replaced it, and drops out exactly 365 days later. Gas that's never
  replaced isn't counted until its machine is retired.
- A recovery never cancels an earlier top-up.
- A machine that's moved to another building takes its loss and its case along.

Plans

- A plan has no expiry, and may exactly reach the fill limit.
- A machine and a cylinder have at most one open plan, which ends with the next recovery between them
  that was done after it was made. Its `job_id` stays that job's, even if the job is corrected or voided.
  So after a void, another plan can take the room until the job is entered again.

Gases and marks

- A gas's name that's sent needs a digit, and has at most 40 characters. With its `R` added, it may be
  shown with 41. Sending another spelling of the same gas is no change.
- An empty cylinder keeps its gas until it's relabeled. If one request changes both its gas and its
  tare, it has to be empty by both to stay unmarked.
- A late job that brings in another gas marks all that it has reached, even what has been cleared since.
- Only the last clearing of the side that gave the gas counts. Sending `is_mixed: false` for something
  unmarked isn't a clearing, and no reply shows when one was.

Retirements

- Names only have to be unique among a building's machines in service. So a retired machine, which can
  still be corrected, may be given any name.
- A history lists retirements in the order in which they were recorded, so the one in force is last.
- A conversion's new machine takes jobs of any date, and undoing the conversion does nothing to it. So a
  supervisor first renames or retires it, and closes any case that the final loss opened.

Data from older builds

- A case that was closed before there were false alarms is a repair.
- A clearing from before their times were kept doesn't count against a late job.
- The limit that was in force when past limits began to be kept applies to all the time before.

Requests

- A request that's malformed, or names something that doesn't exist, gets its 400 or 404 ahead of 409
  `retired`.
- A job's correction is refused in this order: 400 if it's malformed, 404, 409 `not_a_job` for another
  kind of entry, 409 `already_void`, and 400 for weights that the cylinder or the kind of job rules out.
- No weight may be over 1,000 tonnes, no name over 200 characters, and no request over 64 KiB. A
  technician has no quota of plans or entries.
- Any supervisor can issue a token for any account but the admin's. So when a supervisor leaves,
  replace the tokens that they issued too.
- `GET /healthz` only says that the server is up, and doesn't ask the database.
