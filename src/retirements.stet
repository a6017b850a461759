// A machine's end of service. What was sent is kept as it was, and its final loss is worked out
// from the jobs each time.
import error
import format { Flat }
import json { Json }
import sql { Row }
import server/db { Tx }
import server/http { Staff }
import server/row
import server/row_ids
import server/verbs { Verbs }
import ./access
import ./cases
import ./fields { Grams, Note, PositiveGrams }
import ./gases { GasName }
import ./ledger { Entry }
import ./loss { FinalLoss }
import ./machines { Machine, MachineView }
import ./plans

pub fn add_routes(edit router: http.Router<Text>) {
  router.change("POST /machines/:id/retire", retire_machine)
  router.change("POST /machines/:id/reinstate", reinstate_machine)
}

// A retirement as it's saved: what was sent for it, and for its undoing if it has been undone.
pub data Retirement is Json, Row {
  reason: Text,
  retired_at: Moment,
  handed_over_g: Grams,  // A buyer or a contractor took this.
  retired_by: Int,
  replaced_by_id: Int?,  // It was converted, and goes on as this machine.
  undone_at: Moment?,
  undone_by: Int?,
  undo_reason: Text?,
}

// It's never erased, so a repeated reply needs no id to look for.
pub Retirement is row_ids.Searchable { skip reason, undo_reason }

// The retirement that hasn't been undone, with the figures that are worked out for it. This is what
// the rules on losses, cases and reports read, and what a retired machine shows.
pub data RetirementInForce is Json {
  reason: Text,
  retired_at: Moment,
  handed_over_g: Grams,
  retired_by: Int,
  replaced_by_id: Int?,
  final_loss_g: Size,
  surplus_g: Size,
}

pub RetirementInForce is row_ids.Searchable { skip reason }

// Returns none for a machine that's in service.
pub fn in_force(edit tx: Tx, machine: Machine, jobs: [Entry]) -> RetirementInForce? {
  claim if succeeds { (result is none) == (machine.retired_at is none) }
  claim if succeeds and result is some(found) {
    last of_machine(machine: machine) returned all
      and all.last() is some(saved)
      and (found.reason, found.retired_at, found.handed_over_g)
        == (saved.reason, saved.retired_at, saved.handed_over_g)
      and (found.retired_by, found.replaced_by_id) == (saved.retired_by, saved.replaced_by_id)
      and FinalLoss { final_loss_g: found.final_loss_g, surplus_g: found.surplus_g }
        == loss.final_loss(machine.full_charge_g, machine.starts_empty, jobs, saved.handed_over_g)
  }

  if machine.retired_at is none { return none }
  all = of_machine(edit tx, machine)
  Retirement { reason, retired_at, handed_over_g, retired_by, replaced_by_id, .. } =
    row.required(all.last())
  FinalLoss { final_loss_g, surplus_g } =
    loss.final_loss(machine.full_charge_g, machine.starts_empty, jobs, handed_over_g)
  RetirementInForce {
    reason,
    retired_at,
    handed_over_g,
    retired_by,
    replaced_by_id,
    final_loss_g,
    surplus_g,
  }
}

// They're in the order in which they were recorded.
fn of_machine(edit tx: Tx, machine: Machine) -> List<Retirement> {
  tx.all<Retirement>("""
    select * from {access.retirements()}
    left join {access.reinstatements()} on retirement_id = retirement.id
    where machine_id = {machine.id} order by id
    """)
}

// How a machine's history lists each of its retirements. One that was undone has no figures.
pub data ListedRetirement is Json { saved: Flat<Retirement>, final_loss_g: Size?, surplus_g: Size? }

pub fn history(edit tx: Tx, machine: Machine, jobs: [Entry]) -> List<ListedRetirement> {
  current = in_force(edit tx, machine, jobs)
  of_machine(edit tx, machine).map(saved => {
    own: RetirementInForce? = if saved.undone_at is none { current } else { none }
    ListedRetirement {
      saved: Flat(saved),
      final_loss_g: own?.final_loss_g,
      surplus_g: own?.surplus_g,
    }
  })
}

pub fn already_retired() -> error.Error {
  error.conflict("that machine has been retired", code: "retired")
}

data Conversion is Json { gas: GasName, full_charge_g: PositiveGrams }

data NewRetirement is Json {
  reason: Note,
  retired_at: Moment? = none,
  handed_over_g: Grams = 0,
  convert_to: Conversion? = none,
}

fn retire_machine(
  supervisor: Staff<Text>,
  edit tx: Tx,
  id: Int,
  new: NewRetirement,
) -> MachineView {
  // Only a machine that's in service and has no later job is retired, once its plans are canceled.
  claim before machines.save(_, _, machine, retired) {
    machines.find(id: id) returned machine
      and machine.retired_at is none
      and last fields.past_or_now(given: new.retired_at) returned at
      and retired == Machine { ..machine, retired_at: at }
      and last machines.standing(machine: machine) returned found
      and found.jobs.all(job => job.done_at <= at)
      and plans.cancel_all(machine_id: id) returned _
  }

  // Its case is reviewed, by its standing in service and once the retirement is saved.
  claim before machines.standing(_, machine) { machine.retired_at is none or save returned _ }
  claim before cases.review(_, machine_id, before, after, since) {
    machine_id == id
      and last machines.save(_, _, machine, retired) returned _
      and machines.standing(machine: machine) returned before
      and machines.standing(machine: retired) returned after
      and retired.retired_at == since
      and save(machine_id: id, new: new, retired_at: since) returned _
  }

  claim if succeeds { cases.review returned _ }

  machine = machines.find(edit tx, id)
  retired_at = fields.past_or_now("retired_at", new.retired_at)
  if machine.retired_at is not none { fail already_retired() }

  before = machines.standing(edit tx, machine)
  if before.jobs.any(job => job.done_at > retired_at) {
    fail error.conflict("a job was done on that machine after that time", code: "later_jobs")
  }

  plans.cancel_all(edit tx, supervisor, id)
  retired = Machine { ..machine, retired_at }
  machines.save(edit tx, supervisor, machine, retired)
  replaced_by_id = new.convert_to.map(to => register_converted(edit tx, supervisor, machine, to))
  save(edit tx, supervisor, id, new, retired_at, replaced_by_id)
  after = machines.standing(edit tx, retired)
  cases.review(edit tx, id, before, after, since: retired_at)
  machines.view(edit tx, retired, fields.now())
}

// Registers the machine that a converted one goes on as, and returns its id.
fn register_converted(
  edit tx: Tx,
  supervisor: Staff<Text>,
  machine: Machine,
  to: Conversion,
) -> Int {
  added = machines.register(edit tx, supervisor, machines.Details {
    building_id: machine.building_id,
    name: machine.name,
    gas: to.gas,
    full_charge_g: to.full_charge_g,
    starts_empty: true,
  })

  added.id.value
}

fn save(
  edit tx: Tx,
  supervisor: Staff<Text>,
  machine_id: Int,
  new: NewRetirement,
  retired_at: Moment,
  replaced_by_id: Int?,
) {
  tx.execute("""
    insert into {access.retirements_for(supervisor)} (machine_id, reason, retired_at, handed_over_g,
      retired_by, replaced_by_id, new_gas, new_full_charge_g)
    values ({machine_id}, {new.reason}, {retired_at}, {new.handed_over_g},
      {access.supervisor_id(supervisor)}, {replaced_by_id}, {new.convert_to?.gas},
      {new.convert_to?.full_charge_g})
    """)
}

const unique_violation: Str = "23505"  // Postgres's code for it

data Undoing is Json { reason: Note }

fn reinstate_machine(
  supervisor: Staff<Text>,
  edit tx: Tx,
  id: Int,
  undoing: Undoing,
) -> MachineView {
  // Nothing about the machine changes, except that it's back in service.
  claim before machines.save(_, _, machine, reinstated) {
    machines.find(id: id) returned machine
      and machine.retired_at is not none
      and reinstated == Machine { ..machine, retired_at: none }
  }

  // Once that's saved, it's looked at again as it would be after a false alarm.
  claim before cases.review_unrepaired(_, machine_id, now) {
    machine_id == id
      and machines.save returned _
      and save_undoing(machine_id: id, reason: undoing.reason, now: now) returned _
      and fields.now returned now
  }

  claim if succeeds { cases.review_unrepaired returned _ }

  machine = machines.find(edit tx, id)
  if machine.retired_at is none {
    fail error.conflict("that machine is in service", code: "not_retired")
  }

  // The index judges its name, since a read would miss a machine that's being registered meanwhile.
  reinstated = Machine { ..machine, retired_at: none }
  tx.savepoint(same => machines.save(edit same, supervisor, machine, reinstated)) catch e {
    fail if e.code == unique_violation { machines.name_taken() } else { e }
  }

  now = fields.now()
  save_undoing(edit tx, supervisor, id, undoing.reason, now)
  cases.review_unrepaired(edit tx, id, now)
  machines.view(edit tx, reinstated, now)
}

fn save_undoing(edit tx: Tx, supervisor: Staff<Text>, machine_id: Int, reason: Note, now: Moment) {
  id = row.required(
    tx.one<Int>(
      "select id from {access.retirements()} where machine_id = {machine_id} order by id desc limit 1"
    )
  )
  tx.execute("""
    insert into {access.reinstatements_for(supervisor)}
      (retirement_id, undone_at, undone_by, undo_reason)
    values ({id}, {now}, {access.supervisor_id(supervisor)}, {reason})
    """)
}
