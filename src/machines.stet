// The cooling equipment.
import error
import format { Flat }
import json { Json }
import sql { Row }
import server/db { Page, Tx }
import server/http { Created, SignedIn, Staff }
import server/row_ids { Id }
import server/verbs { Verbs }
import ./access { Machines }
import ./buildings { Building }
import ./cases
import ./entries
import ./fields { Grams, Name, Paging, PositiveGrams }
import ./gases { GasName }
import ./ledger { Entry }
import ./limits { PastLimit, Standing }
import ./loss { Leak, Split }
import ./mixtures { Mark }
import ./policy
import ./recovery { Contents }
import ./retirements { ListedRetirement, RetirementInForce }

pub fn add_routes(edit router: http.Router<Text>) {
  router.query("GET /machines", list_machines)
  router.query("GET /machines/:id", show_machine)
  router.query("GET /machines/:id/history", show_history)
  router.change("POST /machines", add_machine)
  router.change("PATCH /machines/:id", correct_machine)
}

pub data Machine is Row {
  id: Id<Machines>,
  building_id: Int,
  name: Name,
  gas: Text,                   // It's in its standard spelling.
  is_mixed: Bool,              // Some other gas has gone into it.
  cleared_at: Moment? = none,  // When a supervisor last cleared that mark.
  full_charge_g: PositiveGrams,
  starts_empty: Bool,  // It still needed gas for its installation when its records began.
  retired_at: Moment? = none,
}

pub Machine is Json { skip cleared_at, retired_at }
pub Machine is row_ids.Searchable { skip cleared_at, retired_at }

pub fn find(edit tx: Tx, id: Int) -> Machine {
  tx.find<Machine>(access.machines(), id) else fail error.not_found("there's no such machine")
}

pub fn all(edit tx: Tx) -> List<Machine> {
  tx.all<Machine>("select * from {access.machines()} order by id")
}

pub fn in_building(edit tx: Tx, building: Building) -> List<Machine> {
  tx.all<Machine>("select * from {access.machines()} where building_id = {building.id} order by id")
}

pub fn mark_mixed(edit tx: Tx, id: Int) {
  tx.must_change("update {access.machines_to_mark()} set is_mixed = true where id = {id}")
}

pub fn Machine.contents(self) -> Contents { Contents { gas: @gas, is_mixed: @is_mixed } }
pub fn Machine.mark(self) -> Mark { Mark { is_mixed: @is_mixed, cleared_at: @cleared_at } }

fn Machine.first_charge_g(self) -> Grams {
  if @starts_empty { @full_charge_g } else { 0 }
}

spec fn final_leaks(retirement: RetirementInForce?) -> [Leak] {
  retired = retirement else return []
  [Leak { at: retired.retired_at, grams: retired.final_loss_g }]
}

pub fn standing(edit tx: Tx, machine: Machine) -> Standing {
  claim if succeeds {
    any entries.of_machine(_, whose) returned jobs {
      whose == machine
        and result.jobs == jobs
        and retirements.in_force(machine: machine, jobs: jobs) returned result.retirement
        and result.leaks
          == loss.find_leaks(if machine.starts_empty { machine.full_charge_g } else { 0 }, jobs)
            + final_leaks(result.retirement)
    }
  }

  claim if succeeds {
    any policy.limit_percent(_) returned percent {
      result.limit_g == machine.full_charge_g * percent / 100
    }
  }

  claim if succeeds {
    any policy.past_percents(_) returned past {
      result.past_limits.size == past.size and every at in 0..past.size {
        result.past_limits[at].until == past[at].until
          and result.past_limits[at].limit_g == machine.full_charge_g * past[at].percent / 100
      }
    }
  }

  jobs = entries.of_machine(edit tx, machine)
  var leaks = loss.find_leaks(machine.first_charge_g(), jobs)
  retirement = retirements.in_force(edit tx, machine, jobs)
  if retirement is some(retired) {
    leaks.push(Leak { at: retired.retired_at, grams: retired.final_loss_g })
  }

  Standing {
    jobs,
    leaks,
    retirement,
    limit_g: limits.limit_in_grams(machine.full_charge_g, policy.limit_percent(edit tx)),
    past_limits: policy.past_percents(edit tx).map(past => PastLimit {
      until: past.until,
      limit_g: limits.limit_in_grams(machine.full_charge_g, past.percent),
    }),
  }
}

// `out_g` is the recovered gas that hasn't gone back, and `lost_g` is its loss over the last year.
pub data MachineView is Json {
  machine: Flat<Machine>,
  out_g: Size,
  lost_g: Size,
  limit_g: Grams,
  open_case_id: Int?,
  retirement: RetirementInForce?,
}

pub fn view(edit tx: Tx, machine: Machine, now: Moment) -> MachineView {
  claim if succeeds {
    last standing(machine: machine) returned found
      and result.out_g == loss.gas_out(found.jobs)
      and result.lost_g == loss.lost_in_year(found.leaks, now)
      and result.limit_g == found.limit_g
      and result.retirement == found.retirement
  }

  Standing { jobs, leaks, limit_g, retirement, .. } = standing(edit tx, machine)
  MachineView {
    machine: Flat(machine),
    out_g: loss.gas_out(jobs),
    lost_g: loss.yearly_loss(leaks, now),
    limit_g,
    open_case_id: cases.open_case_id(edit tx, machine.id.value),
    retirement,
  }
}

type Status = in_service | retired
data Filter is http.Query { building_id: Int? = none, status: Status? = none }

fn list_machines(
  _: SignedIn<Text>,
  edit tx: Tx,
  filter: Filter,
  paging: Paging,
) -> Page<MachineView> {
  var rows = access.machines()
  if filter.building_id is some(id) { rows = rows.where("building_id = {id}") }
  if filter.status == :in_service { rows = rows.where("retired_at is null") }
  if filter.status == :retired { rows = rows.where("retired_at is not null") }
  page = tx.page<Machine>(rows, "id", paging.page())
  Page { items: page.items.map(machine => view(edit tx, machine, fields.now())), next: page.next }
}

fn show_machine(_: SignedIn<Text>, edit tx: Tx, id: Int) -> MachineView {
  machine = find(edit tx, id)
  view(edit tx, machine, fields.now())
}

data HistoryLine is Json { job: Flat<Entry>, split: Split }
data History is Json { jobs: List<HistoryLine>, retirements: List<ListedRetirement> }

fn show_history(_: SignedIn<Text>, edit tx: Tx, id: Int) -> History {
  machine = find(edit tx, id)
  jobs = entries.of_machine(edit tx, machine)
  splits = loss.split_jobs(machine.first_charge_g(), jobs)
  History {
    jobs: List.filled_by(jobs.size, at => HistoryLine { job: Flat(jobs[at]), split: splits[at] }),
    retirements: retirements.history(edit tx, machine, jobs),
  }
}

// `starts_empty` has no default, since a wrong guess either hides a leak or invents one.
pub data Details is Json {
  building_id: Int,
  name: Name,
  gas: GasName,
  full_charge_g: PositiveGrams,
  starts_empty: Bool,
  is_mixed: Bool = false,
}

fn add_machine(supervisor: Staff<Text>, edit tx: Tx, new: Details) -> Created<Machine> {
  Created(register(edit tx, supervisor, new))
}

pub fn register(edit tx: Tx, supervisor: Staff<Text>, new: Details) -> Machine {
  building = buildings.find(edit tx, new.building_id)
  added = tx.execute_one<Machine>("""
    insert into {access.machines_for(supervisor)}
      (building_id, name, gas, full_charge_g, starts_empty, is_mixed)
    values ({building.id}, {new.name}, {gases.standard_spelling(new.gas)}, {new.full_charge_g},
      {new.starts_empty}, {new.is_mixed})
    on conflict (building_id, name) where retired_at is null do nothing returning *
    """)
  added else fail name_taken()
}

// A correction applies to the machine's whole history, so it may call for a repair case, or show
// that gases were mixed.
fn correct_machine(
  supervisor: Staff<Text>,
  edit tx: Tx,
  id: Int,
  patch: http.Patch<Details>,
) -> Machine {
  // Its case is reviewed, by its standing as it was and as it's saved.
  claim before save(_, _, machine, _) { find(id: id) returned machine and not save called }
  claim before cases.review(_, machine_id, before, after, since) {
    machine_id == id and since == Moment.epoch() and any save(_, _, machine, corrected) returned _ {
      standing(machine: machine) returned before and standing(machine: corrected) returned after
    }
  }

  claim if succeeds { cases.review returned _ }

  // Its jobs are judged again exactly when its gas has changed, and the save can't undo the marks.
  claim before mixtures.mark_after_correction(_, judged) {
    last save(_, _, machine, corrected) returned _
      and judged == corrected
      and corrected.gas != machine.gas
  }

  claim if succeeds {
    last save(_, _, machine, corrected) returned _
      and (corrected.gas == machine.gas or mixtures.mark_after_correction returned _)
  }

  machine = find(edit tx, id)
  new = patch.applied_to(Details {
    building_id: machine.building_id,
    name: machine.name,
    gas: gases.sendable_name(machine.gas),
    full_charge_g: machine.full_charge_g,
    starts_empty: machine.starts_empty,
    is_mixed: machine.is_mixed,
  })

  mark = machine.mark().corrected_to(new.is_mixed, fields.now())
  corrected = Machine {
    id: machine.id,
    building_id: new.building_id,
    name: new.name,
    gas: gases.standard_spelling(new.gas),
    full_charge_g: new.full_charge_g,
    starts_empty: new.starts_empty,
    is_mixed: mark.is_mixed,
    cleared_at: mark.cleared_at,
    retired_at: machine.retired_at,
  }

  check_name(edit tx, corrected)
  save(edit tx, supervisor, machine, corrected)
  (before, after) = (standing(edit tx, machine), standing(edit tx, corrected))
  cases.review(edit tx, id, before, after, since: Moment.epoch())
  if corrected.gas == machine.gas { return corrected }

  // The machine itself may be among those that are marked.
  mixtures.mark_after_correction(edit tx, corrected)
  find(edit tx, id)
}

// Saves a correction, a retirement or a reinstatement.
pub fn save(edit tx: Tx, supervisor: Staff<Text>, machine: Machine, changed: Machine) {
  tx.save(access.machines_for(supervisor), machine, changed)
}

// A name only has to be unique among a building's machines in service.
fn check_name(edit tx: Tx, machine: Machine) {
  building = buildings.find(edit tx, machine.building_id)
  if machine.retired_at is not none { return }
  in_service = in_building(edit tx, building).filter(other => other.retired_at is none)
  if in_service.any(other => other.id != machine.id and other.name == machine.name) {
    fail name_taken()
  }
}

pub fn name_taken() -> error.Error {
  error.conflict("another machine in that building has that name", code: "name_taken")
}
