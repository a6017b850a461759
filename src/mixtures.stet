// Marks the machines and cylinders that another gas has gone into.
import server/db { Tx }
import ./cylinders
import ./entries
import ./ledger { Entry }
import ./machines { Machine }

type Vessel = machine(Int) | cylinder(Int)

fn receiver(job: Entry) -> Vessel {
  if job.kind == :recover { return :cylinder(job.cylinder_id) }
  :machine(job.machine_id else panic("every job has a machine"))
}

fn is_before(one: Entry, other: Entry) -> Bool {
  (one.done_at, one.place()) < (other.done_at, other.place())
}

// Once a machine's gas is corrected, its jobs with cylinders of any other gas turn out to have
// mixed the two.
pub fn mark_after_correction(edit tx: Tx, machine: Machine) {
  others = Set.of(
    cylinders.all(edit tx).filter(each => each.gas != machine.gas).map(each => each.id.value)
  )
  jobs = entries.of_machine(edit tx, machine)
  mark_from(edit tx, jobs.filter(job => job.moved_g() > 0 and others.has(job.cylinder_id)))
}

// Marks whichever side of each job took in another gas. If that's only known late, the mixture may
// have been passed on since, so this also marks all that it has reached.
pub fn mark_from(edit tx: Tx, take jobs: List<Entry>) {
  // Jobs are taken earliest first, so each vessel is followed from when the mixture first came.
  var arrivals = Heap.of(jobs, is_before), marked = Set<Vessel>()
  var earliest = Map<Vessel, Entry>()
  while arrivals.pop(is_before) is some(arrival) {
    vessel = receiver(arrival)
    if not marked.add(vessel) { continue }

    mark(edit tx, vessel)
    for job in jobs_drawing_from(edit tx, vessel) {
      if job.moved_g() == 0 or not is_before(arrival, job) { continue }

      // A vessel's later arrivals add nothing, and a long history has too many to queue.
      if earliest.get(receiver(job)) is some(known) and is_before(known, job) { continue }
      earliest[receiver(job)] = job
      arrivals.push(job, is_before)
    }
  }
}

fn mark(edit tx: Tx, vessel: Vessel) {
  match vessel {
    :machine(id) => machines.mark_mixed(edit tx, id)
    :cylinder(id) => cylinders.mark_mixed(edit tx, id)
  }
}

fn jobs_drawing_from(edit tx: Tx, vessel: Vessel) -> List<Entry> {
  match vessel {
    :machine(id) => {
      machine = machines.find(edit tx, id)
      entries.of_machine(edit tx, machine).filter(each => each.kind == :recover)
    }
    :cylinder(id) => {
      cylinder = cylinders.find(edit tx, id)
      entries.of_cylinder(edit tx, cylinder).filter(each => each.kind == :add)
    }
  }
}
