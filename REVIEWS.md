# Reviews

## 2027-01-07, of c6669c1

**No bug found.** Everything below was seen over HTTP, in a development build.

### What I tried

- 4,500 random jobs, corrections, voids, corrected machines and conversions, with ties and dates at
  each edge, against a model written apart. Losses, gas out, order and gaps all agreed. So did the
  cases, but for four that a briefly raised limit opened, by the rule for past limits.
- Odd text, times, ids and paging, unknown fields, a stranger and a technician on supervisors' routes,
  and 20 writes of different kinds repeated with their keys.
- Up to 12 callers at once: corrections and a void of one job, corrections on one machine, one key
  sent six times, and plans for the last of a cylinder's room.
- Killing the server during 300 corrections. None was half saved, and each retry had one effect.
- 200,000 jobs, with 28,000 on one machine and 50,000 on one cylinder, and a new limit while jobs
  arrive at one copy or another.

### For the owner to decide

These follow README.md or NOTES.md, but could hurt a user. The worst is first. Machines have a full
charge of 10,000 g, and the limit is 10%.

1. **Correcting a job can mark pure gas as mixed.** Recover 4,000 g of R-410A into an empty cylinder
   and put it all back. Relabel the cylinder R-22, refill it, and top up an R-22 machine. Now correct
   the recovery, even to the same weights. The cylinder and both machines are marked, and a plan for
   the R-22 machine gets 409 `mixed_gases`. Likewise, correcting a top-up from 30 days ago marks its
   machine if the cylinder was first mixed 2 days ago. The reply warns, but doesn't say what it marked.
   Should a correction be judged as its job was?
2. **A mislabeled cylinder's machines still take plans.** Top up an R-410A machine, and then relabel
   that cylinder, with gas in it, as R-22. The machine isn't marked, and a plan to recover it into a
   pure R-410A cylinder gets 201.
3. **A false alarm can swallow a real breach.** Add 800 g 400 days ago. Open a case with a mistyped
   job, and void that. Enter a late 800 g, done 100 days ago, and close the false alarm. No case opens,
   though without the typo one does, for 1,600 g. The same happens if the late job is entered while
   the machine is retired by mistake, and it's then reinstated.
4. **Old credit hides a new leak.** Recover 4,000 g 800 days ago, and never put it back. Add 4,000 g
   from another cylinder yesterday. `lost_g` is 0.
5. **So does a factory charge.** Register a factory-charged unit as starting empty, as README.md says.
   Add 500 g to install it, and 5,000 g 19 days later. `lost_g` is 0.
6. **A repaired machine can get another case without losing more.** Add 1,500 g, and close the case as
   a repair. Set the limit to 20% and back to 10%, or the full charge to 100,000 g and back. A second
   case opens for the same 1,500 g. NOTES.md says both that such a change opens a case and that "a
   repaired machine only gets another if it loses more", so one of those has to give.
7. **A job that's entered over a year late opens no case.** Enter 3,000 g, done 366 days ago. The machine
   was over its limit until yesterday, and gets none.
8. **A plan's room can be held twice, or not at all.** If a recovery's typed time is a moment before its
   plan was made, the plan stays open, and 6,000 g counts both as contents and as reserved. If a
   10,000 g recovery is voided to be entered again, a second plan for 10,000 g gets 201 meanwhile, with
   only 3,000 g of real room.

### Also seen

- **A new limit can fail on a large, busy campus.** With 1,000 machines and 200,000 jobs, `PUT /limit`
  takes 1.7 s alone and about 9 s while a job arrives each second. With 2,000 machines it takes 2 to 3 s
  alone, and at that rate of jobs it got 503 after 30 s, three times in three, with the limit unchanged.
  That's well past the spec's hundreds of machines, but 1.7 s is close to the 2 s for which the
  database library will hold other writes back.
- A PATCH that gives a machine a name, or a cylinder a serial, while a POST takes the same one gets 409
  "it already exists" with no `code`, in place of `name_taken` or `serial_taken`. That was 299 of 300
  races. Nothing wrong is saved.

## 2027-01-07, of 6b3ca2c

**One bug found, a small one.** The code is the same as in the review above, so I looked where that
didn't. Everything was seen over HTTP, in a development build. Machines have a full charge of 10,000 g,
and the limit is 10%.

### Bug: correcting a repaired machine's full charge opens a case for the leak that was repaired

- **Input.** On a machine that's already charged, add 960 g 100 days ago and 540 g 50 days ago. A case
  opens for 1,500 g. Close it as a repair. Then send `PATCH /machines/:id` with `{"full_charge_g": 9500}`.
- **The right answer** is no new case. The machine was over its limit already, its `lost_g` is still
  1500, and all of that came before the repair. NOTES.md says that "a repaired machine only gets another
  if it loses more". If the same 1,500 g went in as one top-up, even a full charge of 8,000 g opens none.
- **The program** opens a second case, with `lost_g` 960, `limit_g` 950 and a `passed_at` 100 days ago.
  So someone is sent to repair part of a leak that has been repaired.

This differs from gap 6 above, since it takes one honest correction, and the machine is never under its
limit in between. README.md's proved rule on which years count does allow it.

### What I tried

- 4,800 random jobs, checks, refills, reclaims, corrections, voids, corrected gases, retirements,
  reinstatements and plans, out of order and with ties, against a model written apart. Each plan's answer
  and both reports' losses and gaps agreed, and all that really held a mixture was marked. No cylinder
  was relabeled and no mark cleared in those.
- Upgrading the data of two older builds (99ddf55 and bc1d2a7), with three copies starting at once, and
  then correcting each job to its own weights. Figures, cases, a token and a retry's key were all kept.
  `pg_dump` and `pg_restore` then kept the histories and cases too.
- Cutting the database's connections several times a second during 1,640 jobs, corrections and
  conversions. There were 96 replies of 503, and each write had one effect once it was retried.
- 200 races each of a job against closing a false alarm, a relabeling, a smaller full charge and a late
  mixture, and of a check against a new tare.
- With 800 machines and 100,000 jobs: 30 of either report at once, 100 jobs at once, four new limits at
  once, and 3,000 past limits. All succeeded. One report alone took under 2 s.
- Nulls and repeated fields in a PATCH, another account's key, a retry with a revoked token, and eight
  new tokens for one account at once.

I didn't try copies whose clocks differ, or a release build.

### For the owner to decide

These follow the documents' rules, but could hurt a user. The worst is first.

1. **A time that's typed to the minute can free room that isn't there.** Check a cylinder at 15,000 g.
   Seconds later, record a recovery from 15,000 to 27,000 g, with that minute as its `done_at`. It counts
   before the check, so `weight_g` stays 15000 and 12,000 g shows as vanished. A plan for 12,000 g gets
   201, with only 1,000 g of real room.
2. **Four ways for a mixture to take a plan.** Each ends in a 201.
   - Recover a machine into a cylinder, and then mark the machine as mixed by hand. The cylinder isn't
     marked. README.md doesn't say that a mark by hand isn't followed.
   - Empty an R-22 cylinder and relabel it R-410A. Then enter an earlier top-up from it to an R-410A
     machine. There's no warning, and the machine isn't marked.
   - Recover an "R-410A" machine into an R-410A cylinder, empty that into a second machine, and relabel
     it R-22. Then correct the first machine to R-22. The second isn't marked.
   - Mistype a check as the tare, relabel the cylinder, and void the check. It has 7,000 g of the old gas.
3. **A final loss can be gas that the machine never had.** Give an empty machine a first fill of 8,500 g,
   recover all 8,500 g, and convert it. It has a final loss of 1,500 g, and gets a case.
4. **Some paperwork still raises an alarm.**
   - A recovery to 20,000 g and the add that followed, from 20,000 to 14,600 g, should both say 19,000 g.
     Correcting the recovery first opens a case for 1,400 g. After both, the machine has lost 400 g.
   - A job's date can't be corrected. Void a repaired machine's 1,500 g top-up and enter it a day earlier,
     and a second case opens.
   - On a machine that starts empty, add 500 g 800 days ago and 12,000 g 700 days ago. Recover 8,000 g,
     convert it, and close its case as a repair. Correcting the 500 g down to 0 moves the first fill, so the
     final loss goes from 2,000 to 4,000 g, and a second case opens.
5. **`410A` and `HFC-410A` are accepted as other gases than `R-410A`.** A top-up from an R-410A cylinder
   marks a `410A` machine as mixed, and it stays marked once its spelling is corrected.
