// Marks the machines and cylinders that another gas has gone into. No recovery can be planned with
// one until a supervisor clears its mark.
import server/db { Tx }
import ./cylinders { Cylinder }
import ./entries
import ./fields { Grams }
import ./ledger { Entry }
import ./machines { Machine }
import ./recovery

// ## A mark, and its clearing

// `cleared_at` is when a supervisor last cleared it.
pub data Mark { is_mixed: Bool, cleared_at: Moment? }

// What a correction leaves. Only taking off a mark that's there is a clearing.
pub fn Mark.corrected_to(self, is_mixed: Bool, now: Moment) -> Mark {
  Mark { is_mixed, cleared_at: if @is_mixed and not is_mixed { now } else { @cleared_at } }
}

// A mark that has been cleared still counts for a job that was done before then.
fn Mark.counts_for(self, job: Entry) -> Bool {
  @is_mixed or (@cleared_at is some(at) and job.done_at < at)
}

// ## Whether gases were mixed

type Vessel = machine(Int) | cylinder(Int)

// The side of a job that gave the gas, and the side that took it in.
data Flow { giver: Vessel, receiver: Vessel }

fn flow(job: Entry) -> Flow {
  machine = Vessel.machine(job.machine_id else panic("every job has a machine"))
  cylinder = Vessel.cylinder(job.cylinder_id)
  if job.kind == :recover {
    Flow { giver: machine, receiver: cylinder }
  } else {
    Flow { giver: cylinder, receiver: machine }
  }
}

pub type Mixing =
  | no_mixing
  // Pure gas went into something that's already marked, which starts no new mixture.
  | into_mixture
  | other_gas  // The side that took the gas in has to be marked.

// Judges a new job by the labels and the marks that its two sides have now. `replaced` is the job
// that it corrects. If that moved gas it has been judged already, and its weights don't change
// which gas that was.
pub fn judge(job: Entry, replaced: Entry?, cylinder: Cylinder, machine: Machine) -> Mixing {
  if job.moved_g() == 0 { return :no_mixing }
  if replaced is some(mistake) and mistake.moved_g() > 0 { return :no_mixing }

  givers_mark = if flow(job).giver is :machine(_) { machine.mark() } else { cylinder.mark() }
  if givers_mark.counts_for(job) or machine.gas != cylinder.gas { return :other_gas }
  if recovery.would_mix(machine.contents(), cylinder.contents()) {
    :into_mixture
  } else {
    :no_mixing
  }
}

// Whether labeling a cylinder as `gas` would pass off what's in it as that. If its tare is
// corrected too, it's only taken to be empty if it's so by both.
pub fn holds_other_gas(edit tx: Tx, cylinder: Cylinder, gas: Str, new_tare_g: Grams) -> Bool {
  gas != cylinder.gas
    and entries.latest_weight(edit tx, cylinder) > min(cylinder.tare_g, new_tare_g)
}

// ## Setting marks

fn is_before(one: Entry, other: Entry) -> Bool {
  (one.done_at, one.place()) < (other.done_at, other.place())
}

// Once a machine's gas is corrected, its jobs with cylinders of any other gas turn out to have
// mixed the two.
pub fn mark_after_correction(edit tx: Tx, machine: Machine) {
  others = Set.of(
    cylinders.all(edit tx).filter(each => each.gas != machine.gas).map(each => each.id.value)
  )
  jobs = entries.of_machine(edit tx, machine)
  mark_from(edit tx, jobs.filter(job => job.moved_g() > 0 and others.has(job.cylinder_id)))
}

// Marks whichever side of each job took in another gas. If that's only known late, the mixture may
// have been passed on since, so this also marks all that it has reached.
pub fn mark_from(edit tx: Tx, take jobs: List<Entry>) {
  // Jobs are taken earliest first, so each vessel is followed from when the mixture first came.
  var arrivals = Heap.of(jobs, is_before), marked = Set<Vessel>()
  var earliest = Map<Vessel, Entry>()
  while arrivals.pop(is_before) is some(arrival) {
    vessel = flow(arrival).receiver
    if not marked.add(vessel) { continue }

    mark(edit tx, vessel)
    for job in jobs_drawing_from(edit tx, vessel) {
      if job.moved_g() == 0 or not is_before(arrival, job) { continue }

      // A vessel's later arrivals add nothing, and a long history has too many to queue.
      receiver = flow(job).receiver
      if earliest.get(receiver) is some(known) and is_before(known, job) { continue }
      earliest[receiver] = job
      arrivals.push(job, is_before)
    }
  }
}

fn mark(edit tx: Tx, vessel: Vessel) {
  match vessel {
    :machine(id) => machines.mark_mixed(edit tx, id)
    :cylinder(id) => cylinders.mark_mixed(edit tx, id)
  }
}

fn jobs_drawing_from(edit tx: Tx, vessel: Vessel) -> List<Entry> {
  history = match vessel {
    :machine(id) => {
      machine = machines.find(edit tx, id)
      entries.of_machine(edit tx, machine)
    }
    :cylinder(id) => {
      cylinder = cylinders.find(edit tx, id)
      entries.of_cylinder(edit tx, cylinder)
    }
  }

  history.filter(each => each.machine_id is not none and flow(each).giver == vessel)
}
