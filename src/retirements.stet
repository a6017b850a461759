// A machine's end of service. What was sent is kept as it was, and its final loss is worked out
// from the jobs each time.
import error
import format { Flat }
import json { Json }
import sql { Row }
import server/db { Tx }
import server/http { Staff }
import server/row
import server/row_ids
import server/verbs { Verbs }
import ./access
import ./entries
import ./fields { Grams, Note }
import ./ledger { Entry }
import ./loss { FinalLoss }
import ./machines { Machine, MachineView }
import ./plans

pub fn add_routes(edit router: http.Router<Text>) {
  router.change("POST /machines/:id/retire", retire_machine)
}

pub data Retirement is Json, Row {
  reason: Text,
  retired_at: Moment,
  handed_over_g: Grams,  // A buyer or a contractor took this.
  retired_by: Int,
}

// It's never erased, so a repeated reply needs no id to look for.
pub Retirement is row_ids.Searchable { skip reason }

// The retirement that's in force, and what it comes to.
pub data Retired is Json { sent: Flat<Retirement>, figures: Flat<FinalLoss> }

// Returns none for a machine that's in service.
pub fn in_force(edit tx: Tx, machine: Machine, jobs: [Entry]) -> Retired? {
  claim if succeeds { (result is none) == (machine.retired_at is none) }
  claim if succeeds and result is some(retired) {
    last of_machine(machine: machine) returned all
      and all.last() == retired.sent.value
      and retired.figures.value == loss.final_loss(
        machine.full_charge_g, machine.starts_empty, jobs, retired.sent.value.handed_over_g,
      )
  }

  if machine.retired_at is none { return none }
  all = of_machine(edit tx, machine)
  sent = row.required(all.last())
  figures = loss.final_loss(machine.full_charge_g, machine.starts_empty, jobs, sent.handed_over_g)
  Retired { sent: Flat(sent), figures: Flat(figures) }
}

// They're in the order in which they were recorded.
fn of_machine(edit tx: Tx, machine: Machine) -> List<Retirement> {
  tx.all<Retirement>(
    "select * from {access.retirements()} where machine_id = {machine.id} order by id"
  )
}

pub fn already_retired() -> error.Error {
  error.conflict("that machine has been retired", code: "retired")
}

data NewRetirement is Json { reason: Note, retired_at: Moment? = none, handed_over_g: Grams = 0 }

fn retire_machine(
  supervisor: Staff<Text>,
  edit tx: Tx,
  id: Int,
  new: NewRetirement,
) -> MachineView {
  machine = machines.find(edit tx, id)
  retired_at = fields.past_or_now("retired_at", new.retired_at)
  if machine.retired_at is not none { fail already_retired() }
  if entries.of_machine(edit tx, machine).any(job => job.done_at > retired_at) {
    fail error.conflict("a job was done on that machine after that time", code: "later_jobs")
  }

  plans.cancel_all(edit tx, supervisor, id)
  retired = Machine { ..machine, retired_at }
  machines.save(edit tx, supervisor, machine, retired)
  save(edit tx, supervisor, id, new, retired_at)
  machines.view(edit tx, retired, fields.now())
}

fn save(
  edit tx: Tx,
  supervisor: Staff<Text>,
  machine_id: Int,
  new: NewRetirement,
  retired_at: Moment,
) {
  tx.execute("""
    insert into {access.retirements_for(supervisor)}
      (machine_id, reason, retired_at, handed_over_g, retired_by)
    values ({machine_id}, {new.reason}, {retired_at}, {new.handed_over_g},
      {access.supervisor_id(supervisor)})
    """)
}
