// Technicians record their jobs, by what the cylinder weighed before and after, and supervisors
// correct those weights.
import error
import format { Flat }
import json { Json }
import server/db { Tx }
import server/http { Created, SignedIn, Staff }
import server/verbs { Verbs }
import ./access
import ./cases
import ./cylinders { Cylinder }
import ./entries { NewEntry }
import ./fields { Grams, Note }
import ./ledger { Entry, Kind }
import ./loss
import ./machines { Machine }
import ./mixtures
import ./plans
import ./voids

pub fn add_routes(edit router: http.Router<Text>) {
  router.change("POST /jobs", record_job)
  router.change("POST /entries/:id/correct", correct_job)
}

table JobKind | in_ledger: Kind {
  add         | :add
  recover     | :recover
}

data NewJob is Json {
  kind: JobKind,
  cylinder_id: Int,
  machine_id: Int,
  before_g: Grams,
  after_g: Grams,
  done_at: Moment? = none,
}

type Warning = mixed_gases | over_fill_limit | over_full_charge
Warning is Json

data RecordedJob is Json { job: Flat<Entry>, warnings: List<Warning>, open_case_id: Int? }

fn record_job(caller: SignedIn<Text>, edit tx: Tx, new: NewJob) -> Created<RecordedJob> {
  // The machine's case is reviewed, by its standing before the job and after it.
  claim before machines.standing(_, machine) { machines.find(id: new.machine_id) returned machine }
  claim before entries.record(_, _, _, entry) {
    not entries.record called
      and machines.standing.calls.size == 1
      and entry.machine is some(machine)
      and machines.find(id: new.machine_id) returned machine
  }

  claim before cases.review(_, machine_id, before, after, since) {
    machine_id == new.machine_id
      and cases.are_both_standings(before, after)
      and last entries.record returned job
      and since == job.done_at
  }

  claim if succeeds {
    after entries.record returned _ { cases.review returned _ }
  }

  // The job that's recorded is the one that was sent.
  claim before entries.record(_, _, cylinder, entry) {
    cylinders.find(id: new.cylinder_id) returned cylinder
      and entry.kind == (if new.kind == :add { Kind.add } else { Kind.recover })
      and (entry.before_g, entry.after_g, entry.done_at) == (new.before_g, new.after_g, new.done_at)
      and entry.replaces is none
  }

  cylinder = cylinders.find(edit tx, new.cylinder_id)
  machine = machines.find(edit tx, new.machine_id)
  before = machines.standing(edit tx, machine)
  job = entries.record(edit tx, caller, cylinder, NewEntry {
    kind: new.kind.in_ledger,
    machine,
    before_g: new.before_g,
    after_g: new.after_g,
    done_at: new.done_at,
  })

  after = machines.standing(edit tx, machine)
  cases.review(edit tx, new.machine_id, before, after, since: job.done_at)
  Created(follow_up(edit tx, job, replaced: none, cylinder, machine, after.jobs))
}

data Correction is Json { reason: Note, before_g: Grams, after_g: Grams }

// Voids a job, and records another in its place. The machine's case is only reviewed once both are
// done, since without the job it may seem to have leaked.
fn correct_job(
  supervisor: Staff<Text>,
  edit tx: Tx,
  id: Int,
  new: Correction,
) -> Created<RecordedJob> {
  // That job is voided, with the reason that was sent, and then replaced just once.
  claim before voids.save(_, _, entry_id, reason) { entry_id == id and reason == new.reason }
  claim before entries.record(_, by, cylinder, entry) {
    voids.save returned _
      and not entries.record called
      and by == http.caller_of_staff(supervisor)
      and (entry.before_g, entry.after_g) == (new.before_g, new.after_g)
      and last voids.find(id: id) returned mistake
      and entry.replaces == mistake
      and entry.kind == mistake.kind
      and cylinders.find(id: mistake.cylinder_id) returned cylinder
      and mistake.machine_id is some(machine_id)
      and entry.machine is some(machine)
      and machines.find(id: machine_id) returned machine
  }

  // Its machine's case is reviewed, by its standing before the void and after the new job. It's
  // never looked at in between, so the void can't raise an alarm.
  claim before machines.standing(_, machine) {
    (not voids.save called or entries.record returned _)
      and last voids.find(id: id) returned mistake
      and mistake.machine_id is some(machine_id)
      and machines.find(id: machine_id) returned machine
  }

  claim before voids.save { machines.standing.calls.size == 1 }
  claim before cases.review(_, machine_id, before, after, since) {
    cases.are_both_standings(before, after)
      and last voids.find(id: id) returned mistake
      and mistake.machine_id == machine_id
      and since == mistake.done_at
  }

  claim if succeeds {
    entries.record returned _ and after entries.record returned _ { cases.review returned _ }
  }

  claim never uses access.cases_to_open except [cases.review]

  // Correcting a job that moved gas changes no mark, and doesn't warn of one. By main.stet's
  // claims, these are its only ways to write a machine or a cylinder.
  claim before machines.mark_mixed { moved_nothing(id) }
  claim before cylinders.mark_mixed { moved_nothing(id) }
  claim if succeeds and result.value.warnings.has(:mixed_gases) { moved_nothing(id) }

  mistake = voids.find(edit tx, supervisor, id)
  machine_id =
    mistake.machine_id else fail error.conflict("that entry isn't a job", code: "not_a_job")

  cylinder = cylinders.find(edit tx, mistake.cylinder_id)
  machine = machines.find(edit tx, machine_id)
  before = machines.standing(edit tx, machine)
  voids.save(edit tx, supervisor, id, new.reason)
  job = entries.record(edit tx, http.caller_of_staff(supervisor), cylinder, NewEntry {
    kind: mistake.kind,
    machine,
    before_g: new.before_g,
    after_g: new.after_g,
    done_at: none,
    replaces: mistake,
  })

  after = machines.standing(edit tx, machine)
  cases.review(edit tx, machine_id, before, after, since: mistake.done_at)
  Created(follow_up(edit tx, job, replaced: mistake, cylinder, machine, after.jobs))
}

spec fn moved_nothing(entry_id: Int) -> Bool {
  last voids.find(id: entry_id) returned mistake and mistake.before_g == mistake.after_g
}

// Sets a new job's marks, finishes its plan and works out its reply. `history` is its machine's,
// with the job in it. A job has already happened, so one that no plan would have allowed is still
// recorded.
fn follow_up(
  edit tx: Tx,
  job: Entry,
  replaced: Entry?,
  cylinder: Cylinder,
  machine: Machine,
  history: [Entry],
) -> RecordedJob {
  mixing = mixtures.judge(job, replaced, cylinder, machine)
  if mixing == :other_gas { mixtures.mark_from(edit tx, [job]) }
  plans.finish(edit tx, job)

  var warnings = List<Warning>()
  if mixing != :no_mixing { warnings.push(:mixed_gases) }
  if job.after_g - cylinder.tare_g > cylinder.fill_limit_g { warnings.push(:over_fill_limit) }
  if takes_out_too_much(job, machine, history) { warnings.push(:over_full_charge) }
  RecordedJob {
    job: Flat(job),
    warnings,
    open_case_id: cases.open_case_id(edit tx, machine.id.value),
  }
}

// Such a recovery is probably mistyped. It's still credited, since a machine can be overcharged.
fn takes_out_too_much(job: Entry, machine: Machine, history: [Entry]) -> Bool {
  if job.kind != :recover or job.moved_g() == 0 { return false }
  place = history.find_last_where(each => each.id == job.id) else panic("the job has been recorded")
  loss.gas_out(history[..place + 1]) > machine.full_charge_g
}
