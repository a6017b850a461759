# Where the Refrigerant Goes

An HTTP service, on Postgres, that follows refrigerant between cylinders and campus cooling
equipment. Technicians record what a cylinder weighed before and after each job. The service works
out each machine's true loss over a rolling year, opens a repair case when that passes the
department's limit, and shows supervisors the losses by building and the weight that vanished
between jobs. SPEC.md is the brief. NOTES.md has the rules.

## Running it

`stet release` builds it into out/. It needs Postgres 14 or later, and creates its own tables.

    export ADMIN_TOKEN=$(openssl rand -hex 16)
    DATABASE_URL=postgres://localhost/refrigerant out/main

It listens on 127.0.0.1:8080, unless you set HOST or PORT. Set HOSTS to the names that it's called
by. Several copies can share a database. ADMIN_TOKEN signs in the first supervisor:

    api() { curl -s "127.0.0.1:8080$1" -H "Authorization: Bearer $ADMIN_TOKEN" ${2:+--json "$2"}; echo; }

    api /buildings '{"name": "Library"}'
    api /machines '{"building_id": 1, "name": "Roof", "gas": "R-410A", "full_charge_g": 10000, "starts_empty": false}'
    api /cylinders '{"serial": "C-1", "gas": "R-410A", "tare_g": 8000, "fill_limit_g": 20000, "opening_g": 15000}'

    # A repair takes out 8.5 kg and puts back 10 kg. In between, the cylinder loses 200 g.
    api /plans '{"machine_id": 1, "cylinder_id": 1, "expected_g": 10000}'
    api /jobs '{"kind": "recover", "machine_id": 1, "cylinder_id": 1, "before_g": 15000, "after_g": 23500}'
    api /jobs '{"kind": "add", "machine_id": 1, "cylinder_id": 1, "before_g": 23300, "after_g": 13300}'

    api /reports/losses      # The Library lost 1500 g, and has an open case.
    api /reports/vanished    # 200 g vanished from C-1.

## Routes

Weights are whole grams. A cylinder's are what the scale reads, except that `fill_limit_g` is gas
alone. Times are RFC 3339, and one that's left out is now. A `?` marks an optional field.

| Anyone who's signed in | Body or query |
|-|-|
| `POST /jobs` | `kind` (`add` or `recover`), `cylinder_id`, `machine_id`, `before_g`, `after_g`, `done_at?` |
| `POST /cylinders/:id/checks` | `weight_g`, `done_at?`, for a weighing with no job |
| `POST /plans` | `machine_id`, `cylinder_id`, `expected_g` |
| `POST /plans/:id/cancel` | For its maker or a supervisor |
| `GET /plans`, `/plans/:id` | `status?` (`open`, `done` or `canceled`), `cylinder_id?` |
| `GET /machines`, `/machines/:id` | `building_id?`, `status?` (`in_service` or `retired`). Each has its last year's `lost_g`, its `limit_g`, `out_g`, the recovered gas that hasn't gone back, and its `retirement` if it's retired |
| `GET /machines/:id/history` | Each job, split into returned gas, first fill and loss, and its `retirements`, oldest first |
| `GET /cylinders`, `/cylinders/:id` | Each has its `weight_g`, `contents_g`, `reserved_g` and `room_g` |
| `GET /cylinders/:id/history` | Its balance, and each entry with the gap before it |
| `GET /cases`, `/cases/:id` | `status?` (`open` or `closed`), `machine_id?` |
| `GET /buildings`, `/limit` | |

| Supervisors | Body or query |
|-|-|
| `GET /reports/losses` | The last year's losses, by building. It lists each machine that has a loss or an open case, each in service whose `out_g` is over its full charge, and each with a surplus whose `retired_at` is under a year old |
| `GET /reports/vanished` | `since?`, which is a year ago by default. Each gap, and who weighed on each side of it |
| `POST /cases/:id/close` | `resolution`, `false_alarm?`, which is false by default |
| `PUT /limit` | `percent` of a machine's full charge |
| `POST /buildings` | `name` |
| `POST /machines` | `building_id`, `name`, `gas`, `full_charge_g`, `starts_empty`, `is_mixed?` |
| `PATCH /machines/:id` | Any of those |
| `POST /machines/:id/retire` | `reason`, `retired_at?`, `handed_over_g?`, which is 0 by default, and `convert_to?`, with a `gas` and a `full_charge_g` |
| `POST /machines/:id/reinstate` | `reason` |
| `POST /cylinders` | `serial`, `gas`, `tare_g`, `fill_limit_g`, `opening_g`, `opened_at?`. To enter past jobs, open it before them |
| `PATCH /cylinders/:id` | Any of `serial`, `gas`, `tare_g`, `fill_limit_g` and `is_mixed` |
| `POST /cylinders/:id/refills`, `/cylinders/:id/reclaims` | `before_g`, `after_g`, `done_at?`, for gas from a supplier or gas that's sent away |
| `POST /entries/:id/void` | `reason`, for a mistaken job, check, refill or reclaim |
| `POST /entries/:id/correct` | `reason`, `before_g`, `after_g`, for a job whose weights were mistyped |
| `GET /entries/voided` | |
| `POST /accounts`, `GET /accounts` | `name`, `role` (`technician` or `supervisor`) |
| `POST /accounts/:id/token`, `DELETE /accounts/:id/token` | Issues a bearer token in place of the last, or revokes it. The admin's gets 409: restart with another ADMIN_TOKEN |

- A plan that isn't safe gets 409, with the `code` `mixed_gases` or `over_fill_limit`. One that's
  accepted holds its room in the cylinder, and shows a `hazard` if a later job spoils it.
- Typed times can't settle which entry came last. So `room_g`, new plans and a `hazard` go by the
  heaviest `after_g` among the cylinder's last entry and any unvoided ones that were recorded after it
  and done less than an hour before it. A replacement counts as recorded when its original was.
  `weight_g`, `contents_g` and the history go by the times alone. Weighing the cylinder again settles
  it. An entry whose time is an hour or more before the last one's takes up no room, even if it really
  came later.
- A finished job is recorded even if it mixed gases or passed the fill limit, and its reply has those
  in `warnings`. Whatever took in another gas is marked `is_mixed`, until a supervisor clears that.
- A recovery that moves gas, and leaves more than the full charge out at its place in the history,
  warns `over_full_charge`, after any other warnings. It's still credited, since a machine can really
  be overcharged, so correct it if it was mistyped. Plans are unaffected.
- Every case shows `false_alarm`. Closing a false alarm opens a new case, with today's figures and a
  `passed_at` of now, if the machine is over its limit, unless it has been repaired and has no loss
  that's dated after its last repair was closed. So void or correct the mistake before you close
  its case. Any other closing, past ones included, is a repair, and opens nothing. Nor does any closing
  for a machine that's retired and wasn't converted.
- If that opens no case, closing a false alarm looks at the machine's losses that are under a year old
  and dated after any last repair was closed. A case opens for the earliest whose year was over both
  the limit of that time and today's, with that loss's date, that year's loss and that time's limit.
- If a machine has been repaired, and has no loss that's dated after its last repair was closed, a new
  limit opens no case for it. Nor does a correction to the machine that adds to none of its losses.
- Lists have up to 100 `items`. Pass a reply's `next` as `after` for the following page.
- Send an `Idempotency-Key` header with a write, so that a retry doesn't record it twice.
- `GET /healthz` needs no token.

## Correcting a job

One step voids the job, with that reason, and records a new one with those weights and the same kind,
machine, cylinder and `done_at`. The reply is that of `POST /jobs`.

- The new job is recorded by that supervisor, and has `corrects_id`, the id of the job that it replaced.
  Other entries have none. Among entries with the same `done_at`, it takes that job's place.
- The void opens no case. The machine's loss with the new weights is compared with what it was with
  the old, so a repaired machine gets no new case for a top-up that's corrected downward.
- It has the same checks and warnings as any late job. But if the old job moved gas, it sets no mark,
  clears none, and never warns `mixed_gases`. Correcting a job of 0 g can set marks and warn of them,
  even if that job is itself a replacement.
- It can be corrected in its turn, or voided, which doesn't bring the old one back.
- A check, refill or reclaim gets 409 `not_a_job`, even if it's void, and a voided job gets 409
  `already_void`. Those come ahead of a 400 for weights that the cylinder or the kind of job rules out.

When you upgrade from a build that can't correct a job, stop its copies first. One that's still running
counts a replacement last among entries with its `done_at`. One that's stopped won't start again.

## Gases

Case, hyphens and spaces aside, a name that begins with a digit, or with `R`, `CFC`, `HCFC`, `HFC`, `HFO`
or `HC` and then a digit, is the gas `R` followed by all from that digit on. So `410A`, `hfc-410a` and
`R 410A` are all shown as `R410A`. Other names are compared as before, without their case, hyphens and
spaces, so `CO2` is another gas than `R-744`.

Upgrading respells the saved names, which sets and clears no mark. A copy of an older build that's still
running can't save a name like `410A`, so stop those first.

## Marks

Besides a job that mixes gases, three things can mark a machine or a cylinder as `is_mixed`.

- Changing the gas of a cylinder that has gas in it marks it, even if that request sends
  `is_mixed: false`. A later request can clear the mark. Another spelling is no change.
- When a machine's gas changes, each of its unvoided jobs that moved gas, with a cylinder that's now
  labeled otherwise, marks whatever took the gas in and all that this has reached since. That's so
  even if the request sends `is_mixed: false`.
- A job that was done before the mark on its source, cylinder or machine, was last cleared is judged
  as if that mark were still there. Sending `is_mixed: false` for something unmarked clears nothing,
  and clearings from before the service kept their times don't count.

The marks have limits:

- They err on the safe side, so what's marked may really be pure.
- Relabeling a cylinder marks nothing else. A supervisor marks by hand the machines that a mislabeled
  cylinder filled.
- A relabeling is judged once, by the latest weight that's on record then, and not by the heaviest. So
  if a void, a late entry or one that was typed as just before the last shows that the cylinder wasn't
  empty, a supervisor marks it by hand.
- A mark that's set by hand doesn't follow gas that has already moved. A supervisor marks by hand
  whatever took that gas in, too.
- A late job is judged by today's labels.
- A correction to a machine applies to its whole history. So if a machine really changes to another
  gas, convert it, as below.

## First fills

Gas that's added counts first as returned, up to what's still out of the machine. The rest is new
gas. For a machine that's registered as already charged, all new gas is loss. For one that
`starts_empty`, its first fill begins at the `done_at` of the earliest job that adds any new gas.

| Time since it began | New gas is |
|-|-|
| Less than 24 hours | First fill, however much it is and however many cylinders it comes from |
| From 24 hours until less than 30 days (of 24 hours each) | First fill as far as it brings the first fill's total up to the full charge, and the rest is loss |
| From 30 days on | Loss |

So a leak that's made up inside those times may go unseen, and a fill that's finished after them
counts as loss. A late job, a void or a correction can move the beginning, and the machine's history,
its loss and the report follow.

Register a factory-charged unit as starting empty if its installation will add gas. Otherwise
register it as already charged, or its first top-up will be taken for its first fill.

## Retiring and converting

Retiring and reinstating both reply with the machine. Its `retirement` has `reason`, `retired_at`,
`handed_over_g` (gas that a buyer or a contractor took), `retired_by`, `final_loss_g` and `surplus_g`.

A machine's charge is its full charge, or its first fill's total if that's more. One that starts empty
and has had no first fill has none. Its final loss is that charge, less `out_g` and `handed_over_g`.
If that's negative it's a surplus instead, which cancels no loss. Late jobs, voids and corrections
rework both. The final loss is dated `retired_at`, and counts in `lost_g` and the report like any other.

A final loss includes whatever the last recovery left behind, and is only as right as the full charge.

- Retiring gets 409 `retired` if it's been done, or else `later_jobs` if an unvoided job was done
  after `retired_at`.
- It cancels the machine's open plans. New plans, and jobs that were done after `retired_at`, get 409
  `retired`, ahead of any other 409. Earlier jobs are still recorded.
- Its name is free, since names only have to be unique among a building's machines in service.
- An open case stays until a supervisor closes it, and nothing opens a new one.
- `convert_to` also registers a machine with the same building and name, unmarked and starting empty,
  which the retirement shows as `replaced_by_id`. No credit or loss carries over. The pipework stays,
  so the old machine does still get cases, and its final loss counts for them.
- Reinstating puts the machine back in service, with no final loss. It gets 409 `not_retired`, or
  `name_taken` if a machine in service there has its name. Plans stay canceled. It opens a case just
  when closing a false alarm would. The history keeps the retirement, with `undone_at`, `undone_by`
  and `undo_reason` in place of its two figures.

When you upgrade from a build that has no retirements, stop its copies first. One that's still running
can't register a machine, and doesn't know of final losses. One that's stopped won't start again.

## What's proved, and what isn't

Proved, for any list of weighings:

- Gas that's added counts first as returned, up to what's still out of the machine, then as its
  first fill, by the table above, and the rest as loss. Nothing in a first fill's first 24 hours is
  a leak, and from 30 days on every gram is returned gas or loss (src/loss.stet).
- A machine that only ever got its own gas back has lost nothing. If it started empty, it may also
  get up to its full charge in those 30 days (src/loss.stet).
- The yearly loss is the sum of the last 365 days. The gas that's out is all that was recovered, less
  what counted as returned (src/loss.stet).
- Every gram of a retired machine's charge counts exactly once, as out, handed over or finally lost,
  and whatever is beyond the charge is its surplus. Over its whole life, its charge, its surplus and
  the gas added beyond its first fill equal all that was recovered, handed over and lost
  (src/loss.stet).
- A change calls for a case exactly when it takes a year's loss over the limit, or adds to a year
  that's already over. The years that count are the one that ends now, and each that ended with a loss
  or a new limit, since the change took effect and less than a year ago. Each is judged by the limit
  at its end. That end is the case's `passed_at`, which is never in the future (src/breaches.stet).
- A change that leaves the limits alone, and adds to no year's loss, calls for no case. A machine
  that's under its limit, with no loss dated in the future, can't pass it just as time goes by
  (src/breaches.stet).
- A repaired machine is spared a case exactly when it has no loss since its last repair, and the change
  leaves it the same losses, with none larger. That never hides more loss in any year, and never keeps
  a case from a change that leaves the limits alone (src/breaches.stet).
- A false alarm calls for a new case if its machine is over today's limit, and either was never
  repaired or has lost gas since. That case has the last year's loss and today's limit, and its
  `passed_at` is now. It also calls for one if such a machine is over at a time ahead of this server's
  clock, because another copy dated a job or a limit then (src/breaches.stet).
- Otherwise a false alarm calls for a case exactly when a loss that's under a year old, and after any
  last repair, ended a year that was over both the limit of that time and today's. The case has the
  earliest such loss's date, its year's loss and its time's limit (src/breaches.stet).
- A cylinder's opening weight, its entries and its gaps add up to its last weight, and each gap is
  exactly the difference between two weighings in a row (src/ledger.stet).
- A recovery passes its check exactly when both sides have the same unmixed gas, and it fits beside
  what other plans hold (src/recovery.stet).
- A building's loss and open cases are the totals of the machines that it's given, and the campus's
  loss is the total of its buildings'. A cylinder's vanished and appeared grams are all those
  between its weighings in the period, with neither offsetting the other, and the report's are the
  totals of its cylinders'. A list has just the machines that the table of routes says, or the
  cylinders with a gap, and the worst come first (src/reports.stet).

Proved of the routes:

- Whenever a job is recorded, voided or corrected, or a machine is corrected or retired, that machine's
  case is reviewed. A new limit reviews every machine that was loaded. The review compares the loss and
  the limit before the change with those after it, and sends the statement that opens a case exactly
  when they call for one and a repair doesn't spare the machine.
- Closing a false alarm and reinstating a machine succeed only after looking at the machine again, and
  send the statement that opens a case exactly when that calls for one. No other closing opens a case.
  Finding the last repair is only tested.
- The exception to both rules is a machine that's retired and wasn't converted. Nothing opens a case
  for it.
- No other code can write an entry, a void, a machine, a retirement, the limit, a case or a plan
  without being listed in src/main.stet.
- A retired machine's losses are those of its jobs, split as they'd be in service, and its final loss
  at `retired_at`. That's worked out from the jobs, the machine and the last retirement that were read.
- A machine is only retired if it was in service, none of the jobs that were read is later, and the
  function that cancels its plans was called. The machine that retiring or reinstating saves differs
  only in its `retired_at`, and neither writes an entry or a void.
- A cylinder is only saved with another gas if it's marked, or if the latest weight that was read
  shows it to be empty. That it isn't marked needlessly is only tested.
- A correction to a machine has its jobs judged again exactly when its gas changes, and only after
  it's saved. What that marks is only tested.
- If `POST /jobs` records a job, it has the cylinder, the machine, the kind, the weights and the time
  that were sent. That every job that gets 201 was recorded is only tested. A void and a new limit
  only succeed after calling the function that saves them.
- A job's correction only succeeds after voiding that job, with the reason that was sent, and then
  recording one replacement, by that supervisor, with the weights that were sent and the job's kind,
  machine and cylinder. Its review compares the machine before the void with the machine after the
  replacement, and never looks in between. That lowering a top-up adds to no job's loss is only tested.
- Correcting a job that moved gas writes no mark, and doesn't warn `mixed_gases`. That correcting a
  job of 0 g can do both is only tested.
- Each loss that the losses report asks for is for the year up to one moment, which is its `until`.
- `POST /plans` only saves a plan that's safe by the machine, the cylinder, the heaviest weight and the
  reserved room that it read for that plan, and whose machine is in service. If those show that, it
  does try to save it.
- The reports, and every write but a job, a check, a plan or its cancellation, are routes that ask
  for a supervisor.

The proofs stop at the functions that load and save. They don't know which rows those read or write,
or that transactions are kept apart. Nor do they cover writing a reply as JSON, or a request that panics.

Checked as it runs:

- The database refuses a weight that moves the wrong way, any change to an opening weight, and
  changing or erasing an entry or a void.
- It refuses a second replacement for a job, one for a job that isn't void, and one whose kind,
  machine, cylinder, `done_at` or place isn't that job's.
- It refuses a second open case for a machine, erasing a case, and any change to one but closing it.
- It refuses a new plan that would mix gases or pass the fill limit, by its own reading of the rows,
  and a plan can't be enlarged, moved or reopened.
- It refuses an open plan or an unvoided later job for a retired machine, whichever is written last.
- It refuses changing or erasing a retirement or its undoing, a machine whose `retired_at` isn't that
  of its retirement in force, and two machines in service with one name in a building.
- It refuses a machine's or a cylinder's gas that's saved as `410A` or `HFC410A` in place of `R410A`.
- It refuses to store a token for the admin.
- Sums are checked for overflow.

Only tested:

- That the statements load the right rows in the right order, and save what they're given, and that
  the reports are given every machine and cylinder. src/model.tests compares the cases, the room in
  cylinders, the machines in the losses report and both reports' totals with a plain model, after
  each of 2,880 random steps. The runs with 1,600 of those also retire, convert and reinstate machines,
  and compare their final losses, and the runs with 640 correct jobs.
- Finding the heaviest weight. src/room.tests compares the room with a plain model on 8 drawn
  histories, and with the real gas on 6 whose times are rounded.
- That a machine's or a cylinder's history shows the proved figures, each beside its own entry.
- That a job's correction is saved whole or not at all, when it's refused or the server crashes.
- The machine that a conversion registers, the `retirements` in a history, and which 409 is given.
- Keeping each past limit, and which job a case's `passed_at` is when several would do.
- The spelling of gases, following mixtures, keeping when a mark was cleared, a job's warnings and a
  plan's `hazard`. So a plan is refused if either side is marked as mixed, but setting that mark is
  only tested, except on a relabeled cylinder. src/mixtures.tests does so with 92 drawn histories
  that are recorded out of order, 32 of them with a corrected machine and 12 with clearings.
- Signing in, who may cancel a plan or list accounts and voids, retries and crashes.
- Requests that race. src/races.tests tries 21 pairs at 121 offsets each, a round trip to the
  database apart, from one request wholly first to the other. Three simulations also sample some
  orders, one of them with three plans at once. That isn't every possible order.
- Size. test/campus.py sends 600 machines' jobs to two copies at once, out of order.
  test/twenty-years.sh has 1,000 machines and 200,000 jobs. With those, on four idle cores, either
  report or a new limit took 0.6 to 1.7 s in an optimized build. The losses report took 1.9 s in a
  development build beside the other script, and about 3 s in one earlier run. All three read the
  whole history, so they slow as it grows. The script prints the times, and doesn't check them. It
  also corrects a machine with 30,000 top-ups in one year, and records, voids and corrects its jobs. It
  corrects a gas, and then a job, whose mixture reaches every machine and cylinder, and each took 4 s
  in a development build. Then it retires, reinstates and converts the machine with those top-ups,
  and asks for the losses report with 1,000 machines retired. It also plans into a cylinder with 30,000
  checks in one hour, and finds a missed year among 30,000 top-ups.
