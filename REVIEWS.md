# Reviews

## 2027-01-07, of c6669c1

**No bug found.** Everything below was seen over HTTP, in a development build.

### What I tried

- 4,500 random jobs, corrections, voids, corrected machines and conversions, with ties and dates at
  each edge, against a model written apart. Losses, gas out, order and gaps all agreed. So did the
  cases, but for four that a briefly raised limit opened, by the rule for past limits.
- Odd text, times, ids and paging, unknown fields, a stranger and a technician on supervisors' routes,
  and 20 writes of different kinds repeated with their keys.
- Up to 12 callers at once: corrections and a void of one job, corrections on one machine, one key
  sent six times, and plans for the last of a cylinder's room.
- Killing the server during 300 corrections. None was half saved, and each retry had one effect.
- 200,000 jobs, with 28,000 on one machine and 50,000 on one cylinder, and a new limit while jobs
  arrive at one copy or another.

### For the owner to decide

These follow README.md or NOTES.md, but could hurt a user. The worst is first. Machines have a full
charge of 10,000 g, and the limit is 10%.

1. **Correcting a job can mark pure gas as mixed.** Recover 4,000 g of R-410A into an empty cylinder
   and put it all back. Relabel the cylinder R-22, refill it, and top up an R-22 machine. Now correct
   the recovery, even to the same weights. The cylinder and both machines are marked, and a plan for
   the R-22 machine gets 409 `mixed_gases`. Likewise, correcting a top-up from 30 days ago marks its
   machine if the cylinder was first mixed 2 days ago. The reply warns, but doesn't say what it marked.
   Should a correction be judged as its job was?
2. **A mislabeled cylinder's machines still take plans.** Top up an R-410A machine, and then relabel
   that cylinder, with gas in it, as R-22. The machine isn't marked, and a plan to recover it into a
   pure R-410A cylinder gets 201.
3. **A false alarm can swallow a real breach.** Add 800 g 400 days ago. Open a case with a mistyped
   job, and void that. Enter a late 800 g, done 100 days ago, and close the false alarm. No case opens,
   though without the typo one does, for 1,600 g. The same happens if the late job is entered while
   the machine is retired by mistake, and it's then reinstated.
4. **Old credit hides a new leak.** Recover 4,000 g 800 days ago, and never put it back. Add 4,000 g
   from another cylinder yesterday. `lost_g` is 0.
5. **So does a factory charge.** Register a factory-charged unit as starting empty, as README.md says.
   Add 500 g to install it, and 5,000 g 19 days later. `lost_g` is 0.
6. **A repaired machine can get another case without losing more.** Add 1,500 g, and close the case as
   a repair. Set the limit to 20% and back to 10%, or the full charge to 100,000 g and back. A second
   case opens for the same 1,500 g. NOTES.md says both that such a change opens a case and that "a
   repaired machine only gets another if it loses more", so one of those has to give.
7. **A job that's entered over a year late opens no case.** Enter 3,000 g, done 366 days ago. The machine
   was over its limit until yesterday, and gets none.
8. **A plan's room can be held twice, or not at all.** If a recovery's typed time is a moment before its
   plan was made, the plan stays open, and 6,000 g counts both as contents and as reserved. If a
   10,000 g recovery is voided to be entered again, a second plan for 10,000 g gets 201 meanwhile, with
   only 3,000 g of real room.

### Also seen

- **A new limit can fail on a large, busy campus.** With 1,000 machines and 200,000 jobs, `PUT /limit`
  takes 1.7 s alone and about 9 s while a job arrives each second. With 2,000 machines it takes 2 to 3 s
  alone, and at that rate of jobs it got 503 after 30 s, three times in three, with the limit unchanged.
  That's well past the spec's hundreds of machines, but 1.7 s is close to the 2 s for which the
  database library will hold other writes back.
- A PATCH that gives a machine a name, or a cylinder a serial, while a POST takes the same one gets 409
  "it already exists" with no `code`, in place of `name_taken` or `serial_taken`. That was 299 of 300
  races. Nothing wrong is saved.
