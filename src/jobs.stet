// Technicians record their jobs, by what the cylinder weighed before and after.
import format { Flat }
import json { Json }
import server/db { Tx }
import server/http { Created, SignedIn }
import server/verbs { Verbs }
import ./cases
import ./cylinders
import ./entries { NewEntry }
import ./fields { Grams }
import ./ledger { Entry, Kind }
import ./machines
import ./plans

pub fn add_routes(edit router: http.Router<Text>) { router.change("POST /jobs", record_job) }

table JobKind | in_ledger: Kind {
  add         | :add
  recover     | :recover
}

data NewJob is Json {
  kind: JobKind,
  cylinder_id: Int,
  machine_id: Int,
  before_g: Grams,
  after_g: Grams,
  done_at: Moment? = none,
}

data RecordedJob is Json { job: Flat<Entry>, open_case_id: Int? }

fn record_job(caller: SignedIn<Text>, edit tx: Tx, new: NewJob) -> Created<RecordedJob> {
  cylinder = cylinders.find(edit tx, new.cylinder_id)
  machine = machines.find(edit tx, new.machine_id)
  before = machines.standing(edit tx, machine)
  job = entries.record(edit tx, caller, cylinder, NewEntry {
    kind: new.kind.in_ledger,
    machine_id: machine.id.value,
    before_g: new.before_g,
    after_g: new.after_g,
    done_at: new.done_at,
  })

  after = machines.standing(edit tx, machine)
  cases.review(edit tx, new.machine_id, before, after, since: job.done_at)
  plans.finish(edit tx, job)
  Created(RecordedJob { job: Flat(job), open_case_id: cases.open_case_id(edit tx, new.machine_id) })
}
