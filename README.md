# Where the Refrigerant Goes

This HTTP service tells a maintenance department which of its air conditioners and chillers are
leaking. Technicians weigh a cylinder before and after each job, and say whether they added gas to a
machine or recovered it. The service separates real leaks from gas that was taken out and put back,
and opens a repair case when a machine loses too much in a year. It also refuses unsafe plans to
recover gas, and shows supervisors the losses by building and the weight that vanished between jobs.

SPEC.md is the owner's brief. NOTES.md has the rules that must always hold, and some finer points.

## Trying it

With Stet and Postgres 14 or later installed, this starts the service on a development database:

    ADMIN_TOKEN=[REDACTED] stet run

Once it's listening, run these in another terminal. The ids assume that the database is new.

    api() { curl -s "127.0.0.1:8080$1" -H "Authorization: Bearer [REDACTED]" ${2:+--json} ${2:+"$2"}; echo; }

    api /buildings '{"name": "Library"}'
    api /machines '{"building_id": 1, "name": "Roof", "gas": "R-410A", "full_charge_g": 10000, "starts_empty": false}'
    api /cylinders '{"serial": "C-1", "gas": "R-410A", "tare_g": 8000, "fill_limit_g": 20000, "opening_g": 15000}'

    api /plans '{"machine_id": 1, "cylinder_id": 1, "expected_g": 10000}'
    api /jobs '{"kind": "recover", "machine_id": 1, "cylinder_id": 1, "before_g": 15000, "after_g": 23500}'
    api /jobs '{"kind": "add", "machine_id": 1, "cylinder_id": 1, "before_g": 23300, "after_g": 13300}'

    api /reports/losses
    api /reports/vanished

That repair took 8,500 g out of the machine and put 10,000 g back. So the first report shows that the
Library lost 1,500 g, which is over the limit of 10% and has opened a case. The second shows that 200 g
vanished from the cylinder between the two jobs.

## Running and upgrading it

`stet release` builds out/main, which creates its own tables in the database that DATABASE_URL names.
Several copies can share one. ADMIN_TOKEN is a secret of at least 16 bytes that signs in the first
supervisor, who adds the other accounts. The service listens on 127.0.0.1:8080 unless you set HOST or
PORT. Set HOSTS to the names that it's called by.

Stop every old copy before you upgrade. One that keeps running may misplace corrected jobs, miss final
losses, or fail to save a machine or a gas's name. A build from before retirements or job corrections
won't start again afterwards. An upgrade respells saved gas names, but changes no mark and opens no
case, so a machine that's only over its limit by a new rule gets its case with its next loss.

## Routes

Send a bearer token with every request but `GET /healthz`. Send an `Idempotency-Key` header with a
write, so that a retry doesn't record it twice. A list has up to 100 `items`, and you pass its `next` as
`after` for the following page.

Weights are whole grams. A cylinder's are what the scale reads, except that `fill_limit_g` is gas
alone. Times are RFC 3339, and one that's left out is now. A `?` marks an optional field.

| Anyone who's signed in | Body or query | Notes |
|-|-|-|
| `POST /jobs` | `kind` (`add` or `recover`), `cylinder_id`, `machine_id`, `before_g`, `after_g`, `done_at?` | |
| `POST /cylinders/:id/checks` | `weight_g`, `done_at?` | It records a weighing with no job. |
| `POST /plans` | `machine_id`, `cylinder_id`, `expected_g` | |
| `POST /plans/:id/cancel` | | Only its maker or a supervisor may. |
| `GET /plans`, `/plans/:id` | `status?` (`open`, `done` or `canceled`), `cylinder_id?` | |
| `GET /machines`, `/machines/:id` | `building_id?`, `status?` (`in_service` or `retired`) | Each shows `lost_g`, `limit_g`, `out_g` and any `retirement`. |
| `GET /machines/:id/history` | | It splits each job into returned gas, first fill and loss, and lists `retirements`. |
| `GET /cylinders`, `/cylinders/:id` | | Each shows `weight_g`, `contents_g`, `reserved_g` and `room_g`. |
| `GET /cylinders/:id/history` | | It has the balance, and each entry with the gap before it. |
| `GET /cases`, `/cases/:id` | `status?` (`open` or `closed`), `machine_id?` | |
| `GET /buildings`, `/limit` | | |

| Supervisors | Body or query | Notes |
|-|-|-|
| `GET /reports/losses` | | It has the last year's losses, by building. |
| `GET /reports/vanished` | `since?` (a year ago) | It has each gap, and who weighed on each side of it. |
| `POST /cases/:id/close` | `resolution`, `false_alarm?` (false) | |
| `PUT /limit` | `percent` | |
| `POST /buildings` | `name` | |
| `POST /machines` | `building_id`, `name`, `gas`, `full_charge_g`, `starts_empty`, `is_mixed?` | |
| `PATCH /machines/:id` | Any of those | It corrects the machine's whole history. |
| `POST /machines/:id/retire` | `reason`, `retired_at?`, `handed_over_g?` (0), `convert_to?` (`gas` and `full_charge_g`) | It replies with the machine. |
| `POST /machines/:id/reinstate` | `reason` | It replies with the machine. |
| `POST /cylinders` | `serial`, `gas`, `tare_g`, `fill_limit_g`, `opening_g`, `opened_at?` | To enter past jobs, open it before them. |
| `PATCH /cylinders/:id` | Any of `serial`, `gas`, `tare_g`, `fill_limit_g` and `is_mixed` | |
| `POST /cylinders/:id/refills`, `/cylinders/:id/reclaims` | `before_g`, `after_g`, `done_at?` | They record gas from a supplier, and gas that's sent away. |
| `POST /entries/:id/void` | `reason` | |
| `POST /entries/:id/correct` | `reason`, `before_g`, `after_g` | It replies as `POST /jobs` does. |
| `GET /entries/voided` | | |
| `POST /accounts`, `GET /accounts` | `name`, `role` (`technician` or `supervisor`) | |
| `POST /accounts/:id/token`, `DELETE /accounts/:id/token` | | They replace or revoke a token. The admin's gets 409, so restart with another ADMIN_TOKEN. |

## Jobs and other entries

Jobs, checks, refills and reclaims are all entries. They count in the order of `done_at`, and then in
the order in which they were recorded, so one that's entered late takes its proper place.

A job has already happened, so it's recorded even if it was unsafe. Its reply has `warnings`, in this
order:

- `mixed_gases` means that it moved gas, and its two sides had different gases or either was a mixture.
- `over_fill_limit` means that it left the cylinder over its limit, even if it took gas out.
- `over_full_charge` means that a recovery moved gas, and left more than the full charge out at its place
  in the history. It's still credited, since a machine can be overcharged, so correct it if it's a typo.

A supervisor voids a mistaken entry, which then stops counting. If only a job's weights are wrong,
correct it instead. That voids the job and records a replacement in one step, with the same kind,
machine, cylinder, `done_at` and place in the order. The replacement is recorded by that supervisor,
names the old job in `corrects_id`, and is checked like any late job. It can be corrected in its turn, or
voided, which doesn't bring the old one back.

## A machine's loss

Gas that's added counts first as returned, up to `out_g`, the recovered gas that hasn't gone back. It may
come back from any cylinder, however much later. The rest is new gas, which is loss unless it's part of
a first fill. `lost_g` is the loss of the last 365 days.

Only a machine that `starts_empty` has a first fill, which begins at the `done_at` of the earliest job
that adds new gas. A late job, a void or a correction can move that beginning.

| Time since it began | New gas is |
|-|-|
| Less than 24 hours | First fill, however much it is and however many cylinders it comes from |
| From 24 hours until less than 30 days (of 24 hours each) | First fill until that totals the full charge, and then loss |
| From 30 days on | Loss |

So a leak that's made up inside those times may go unseen, and a fill that's finished after them counts
as loss. Register a factory-charged unit as starting empty only if its installation will add gas, or its
first top-up will be taken for its first fill.

The losses report lists each machine that has a loss or an open case, each in service whose `out_g` is
over its full charge, and each with a surplus that was retired under a year ago. The worst come first.

## Repair cases

The limit is one whole percentage of a machine's full charge, and starts at 10%. A loss that's exactly at
the limit isn't over it. A case stays open until a supervisor closes it, either as a `false_alarm` or as
a repair. A scrapped machine, which is one that's retired and wasn't converted, never gets a new case.
For any other that has none open, these three rules decide.

1. **A change opens a case** if it takes a year's loss over the limit, or adds to a year that's already
   over. The changes are a job, a void, a correction to a job or a machine, a conversion and a new limit.
   A job's correction is one change, from the old weights to the new, so its void isn't judged alone.
   The years that count are the one that ends now, and each that ended with a loss or a new limit, since
   the change took effect and under a year ago. Each is judged by the limit at its end, and that end is
   the case's `passed_at`. A new limit applies from when it's set, or to all the past if no job has been
   recorded yet.
2. **A repaired leak gets no second case.** If a machine has no loss that's dated after its last repair
   was closed, a new limit opens no case for it. Nor does a correction, if that's still so afterwards
   and none of its losses is new or larger.
3. **Closing a false alarm or reinstating a machine takes a second look,** unless the machine has been
   repaired and has lost nothing since. If it's over its limit, a case opens with today's figures and a
   `passed_at` of now. So void or correct a mistake before you close its case. Otherwise, the look goes
   to its losses that are under a year old and after any last repair. The earliest whose year was over
   both that time's limit and today's opens a case, with that date, that year's loss and that limit.

## Planning a recovery

A plan gets 409 `mixed_gases` if the machine and the cylinder have different gases or either is marked as
mixed, and 409 `over_fill_limit` if it doesn't fit in `room_g`. One that's accepted holds its room in the
cylinder, and shows a `hazard` if something later spoils it.

Typed times can't settle which entry came last. So `room_g`, new plans and hazards go by the heaviest
`after_g` among the cylinder's last entry and any unvoided ones that were recorded after it and done less
than an hour before it. A replacement counts as recorded when its original was. Weighing the cylinder
again settles it. An entry whose time is an hour or more before the last one's takes up no room, even if
it really came later. `weight_g`, `contents_g` and the history go by the times alone.

## Gases and marks

Case, hyphens and spaces don't count in a gas's name. One that begins with a digit, or with `R`, `CFC`,
`HCFC`, `HFC`, `HFO` or `HC` and then a digit, is known by its R number, so `410A`, `hfc-410a` and
`R 410A` are all `R410A`. Other names keep their letters, so `CO2` is another gas than `R-744`.

A machine or a cylinder that has taken in another gas is marked `is_mixed` until a supervisor clears
that. A supervisor can set a mark by hand, and three things set one by themselves.

- A job that moves gas from a different gas or from a mixture marks the side that took it in, and all
  that this has reached since. If the job was done before its source's mark was last cleared, it's judged
  as if that mark were still there.
- Changing a machine's gas does the same for each of its unvoided jobs that moved gas with a cylinder
  that's now labeled otherwise.
- Changing a cylinder's gas marks it, unless its latest weight is its tare.

The last two apply even if the request sends `is_mixed: false`, though a later one can clear the mark.
Voiding or correcting a job clears no mark. A replacement can only set one, or warn `mixed_gases`, if
the job that it replaces moved 0 g.

Marks have these limits:

- They err on the safe side, so what's marked may really be pure.
- A late job is judged by today's labels.
- A mark that's set by hand doesn't follow gas that has already moved, and relabeling a cylinder marks
  nothing else. A supervisor marks by hand whatever took that gas in.
- A relabeling is judged once, by the latest weight that's on record then, and not by the heaviest. So
  if a void, a late entry or one that was typed as just before the last shows that the cylinder wasn't
  empty, a supervisor marks it by hand.
- Changing a machine's gas says that it always had that gas. If it really changes to another, convert it.

## Retiring and converting

A retired machine's `retirement` has `reason`, `retired_at`, `retired_by`, `handed_over_g` (gas that a
buyer or a contractor took), `final_loss_g` and `surplus_g`.

Its final loss is its charge, less `out_g` and `handed_over_g`. If that's negative it's a surplus instead,
which cancels no loss. The charge is the full charge, or the first fill's total if that's more, or nothing
if the machine starts empty and has had no first fill. The final loss is dated `retired_at`, and counts like
any other. It includes whatever the last recovery left behind, and is only as right as the full charge.

- Retiring gets 409 `retired` if it's been done, or else `later_jobs` if an unvoided job was done after
  `retired_at`. It cancels the machine's open plans, and frees its name in its building.
- New plans, and jobs that were done after `retired_at`, then get 409 `retired` ahead of any other 409.
  Earlier jobs, voids and corrections are still recorded, and rework the final loss.
- `convert_to` also registers a machine with the same building and name, unmarked and starting empty,
  which the retirement shows as `replaced_by_id`. No credit or loss carries over.
- Reinstating puts a machine back in service with no final loss, and its plans stay canceled. It gets 409
  `not_retired`, or `name_taken` if a machine in service there has its name. The history keeps the
  retirement, with `undone_at`, `undone_by` and `undo_reason` in place of its two figures.

## What's proved, and what's only tested

`stet prove` checks the proofs, and `stet test --scripts` runs the tests. The proofs hold for any input,
but they stop at the functions that load and save. They don't know which rows those read or write, or
that transactions are kept apart. Nor do they cover writing a reply as JSON, or a request that panics.

| Subject | What's proved | What's only tested |
|-|-|-|
| Loss | Added gas is split into returned gas, first fill and loss as above. `lost_g` is the last 365 days' loss, and `out_g` is all that was recovered and not returned. Every gram of a retired machine's charge counts once. | A history shows each figure beside its own entry. Lowering a top-up adds to no job's loss. |
| Cases | The three rules find a case just when they should, with the right figures. Each change and each second look applies them, and tries to open the case that they call for. Time alone can't take a machine over its limit, unless a loss is dated in the future. | The last repair and the past limits are kept and found. A change's case is dated by the first year that was over. |
| Cylinders | A history balances to the gram, and each gap is the difference between two weighings in a row. | The history shows each gap beside its own entry. |
| Plans | A plan is sent to be saved just when the rows that were read show it to be safe, and its machine in service. | The heaviest weight is found, and a plan shows its `hazard`. |
| Marks | A relabeled cylinder is marked unless it was found empty. A machine's jobs are judged again just when its gas changes. Correcting a job that moved gas sets no mark, and warns of none. | All else about marks is only tested, including what a job marks and when a mark was cleared. So is the spelling of gases. |
| Jobs | A job is only recorded as it was sent. A correction voids that job and records one replacement, with the weights that were sent. | Every job that gets 201 was recorded, with the right warnings. A correction is saved whole or not at all. |
| Retiring | Only a machine in service with no later job is retired. Retiring and reinstating change nothing of the machine but its `retired_at`, and write no entry or void. | Plans are canceled, a conversion registers its machine, the history lists `retirements`, and the right 409 is given. |
| Reports | Their totals are those of the machines and cylinders that they're given. They list the right ones, worst first. | They're given every machine and cylinder. |
| Access | The reports ask for a supervisor, and so does every write but a job, a check, a plan or its cancellation. Only the functions that src/main.stet lists can write an entry, a void, a machine, a retirement, the limit, a case or a plan. | Signing in works, and only the right people can cancel a plan or list accounts and voids. |

The database checks some rules again on every write (src/database.stet). Among other things, it refuses
a weight that moves the wrong way, an unsafe plan, a second open case, a replacement that doesn't take a
voided job's place, a later job or an open plan for a retired machine, and changing or erasing what has
to stay on record. The service checks its sums for overflow as it runs.

The SQL is only tested, chiefly by comparing the server with plain models on random histories
(src/model.tests, src/mixtures.tests and src/room.tests). So are retries, crashes and requests that race.
src/races.tests tries pairs of requests at every offset of one round trip to the database, which isn't
every possible order.

Size is only tested too. test/campus.py sends 600 machines' jobs to two copies at once, and
test/twenty-years.sh has 1,000 machines and 200,000 jobs. It prints its times, and doesn't check them. On
four idle cores, either report or a new limit took 0.6 to 1.7 s there in an optimized build, and up to
about 3 s in a development one. All three read the whole history, so they slow as it grows. Following a
mixture through every machine and cylinder took 4 s in a development build.
