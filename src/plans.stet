// Planned recoveries. An open plan holds its room in the cylinder, so that two can't overfill it.
import error
import format { Flat }
import json { Json }
import sql { Row }
import server/db { Page, Tx }
import server/http { Created, MaybeStaff, SignedIn, Staff }
import server/row
import server/verbs { Verbs }
import ./access
import ./cylinders
import ./entries
import ./fields { Paging, PositiveGrams }
import ./ledger { Entry }
import ./machines
import ./recovery { Hazard }
import ./retirements

pub fn add_routes(edit router: http.Router<Text>) {
  router.query("GET /plans", list_plans)
  router.query("GET /plans/:id", show_plan)
  router.change("POST /plans", add_plan)
  router.change("POST /plans/:id/cancel", cancel_plan)
}

type Status = open | done | canceled
Status is Json
Status is Row

data Plan is Json, Row {
  id: Int,
  machine_id: Int,
  cylinder_id: Int,
  expected_g: PositiveGrams,
  status: Status,
  planned_by: Int,
  planned_at: Moment,
  job_id: Int?,
}

pub fn reserved_in(edit tx: Tx, cylinder_id: Int) -> Size {
  row.required(tx.one<Size>("""
    select coalesce(sum(expected_g), 0)::bigint from {access.plans()}
    where cylinder_id = {cylinder_id} and status = 'open'
    """))
}

// A recovery finishes the plan for its machine and cylinder, unless it was done before that was
// made.
pub fn finish(edit tx: Tx, job: Entry) {
  if job.kind != :recover { return }
  tx.execute("""
    update {access.plans_to_finish()} set status = 'done', job_id = {job.id}
    where cylinder_id = {job.cylinder_id} and machine_id = {job.machine_id} and status = 'open'
      and planned_at <= {job.done_at}
    """)
}

// Cancels a machine's open plans, whoever made them.
pub fn cancel_all(edit tx: Tx, supervisor: Staff<Text>, machine_id: Int) {
  tx.execute("""
    update {access.plans_for(supervisor)} set status = 'canceled'
    where machine_id = {machine_id} and status = 'open'
    """)
}

data NewPlan is Json { machine_id: Int, cylinder_id: Int, expected_g: PositiveGrams }

// Whether the plan's own machine, cylinder, weight and reserved room were read, and show that it's
// safe.
spec fn was_found_safe(plan: NewPlan) -> Bool {
  last machines.find(id: plan.machine_id) returned machine
    and last cylinders.find(id: plan.cylinder_id) returned cylinder
    and last entries.heaviest_weight(cylinder: cylinder) returned weight_g
    and last reserved_in(cylinder_id: cylinder.id.value) returned reserved_g
    and machine.retired_at is none
    and machine.gas == cylinder.gas
    and not machine.is_mixed
    and not cylinder.is_mixed
    and weight_g - cylinder.tare_g + reserved_g + plan.expected_g <= cylinder.fill_limit_g
}

fn add_plan(caller: SignedIn<Text>, edit tx: Tx, new: NewPlan) -> Created<Plan> {
  claim before save(_, _, saved) { saved == new and was_found_safe(new) and not save called }
  claim if succeeds { save returned _ }

  // A safe plan isn't turned away.
  claim not was_found_safe(new) or save called

  machine = machines.find(edit tx, new.machine_id)
  cylinder = cylinders.find(edit tx, new.cylinder_id)
  if machine.retired_at is not none { fail retirements.already_retired() }

  space = cylinders.space(edit tx, cylinder)
  match recovery.find_hazard(machine.contents(), cylinder.contents(), space, new.expected_g) {
    none => Created(save(edit tx, caller, new))
    some(:mixed_gases) => fail error.conflict("that would mix different gases", code: "mixed_gases")
    some(:over_fill_limit) => fail error.conflict(
      "the cylinder only has room for {max(space.room_g(), 0)} g",
      code: "over_fill_limit",
    )
  }
}

fn save(edit tx: Tx, caller: SignedIn<Text>, new: NewPlan) -> Plan {
  added = tx.execute_one<Plan>("""
    insert into {access.own_plans(caller)} (machine_id, cylinder_id, expected_g, planned_by, planned_at)
    values ({new.machine_id}, {new.cylinder_id}, {new.expected_g}, {access.account_id(caller)},
      {fields.now()})
    on conflict (cylinder_id, machine_id) where status = 'open' do nothing returning *
    """)
  added else fail error.conflict(
    "that machine and cylinder already have a plan",
    code: "already_planned",
  )
}

fn find(edit tx: Tx, id: Int) -> Plan {
  tx.find<Plan>(access.plans(), id) else fail error.not_found("there's no such plan")
}

fn cancel_plan(user: MaybeStaff<Text>, edit tx: Tx, id: Int) -> Plan {
  if find(edit tx, id).status != :open {
    fail error.conflict("that plan is no longer open", code: "not_open")
  }

  canceled = tx.execute_one<Plan>(
    "update {access.plans_to_cancel(user)} set status = 'canceled' where id = {id} returning *"
  )
  canceled else fail error.forbidden("only its maker or a supervisor can cancel a plan")
}

// An open plan is judged again each time it's read, since an unplanned job may have spoiled it.
data PlanView is Json { plan: Flat<Plan>, hazard: Hazard? }

fn view(edit tx: Tx, plan: Plan) -> PlanView {
  if plan.status != :open { return PlanView { plan: Flat(plan), hazard: none } }

  machine = machines.find(edit tx, plan.machine_id)
  cylinder = cylinders.find(edit tx, plan.cylinder_id)
  var space = cylinders.space(edit tx, cylinder)
  space.reserved_g -= plan.expected_g
  hazard = recovery.find_hazard(machine.contents(), cylinder.contents(), space, plan.expected_g)
  PlanView { plan: Flat(plan), hazard }
}

data Filter is http.Query { status: Status? = none, cylinder_id: Int? = none }

fn list_plans(_: SignedIn<Text>, edit tx: Tx, filter: Filter, paging: Paging) -> Page<PlanView> {
  var rows = access.plans()
  if filter.status is some(status) { rows = rows.where("status = {status}") }
  if filter.cylinder_id is some(id) { rows = rows.where("cylinder_id = {id}") }
  page = tx.page<Plan>(rows, "id", paging.page())
  Page { items: page.items.map(plan => view(edit tx, plan)), next: page.next }
}

fn show_plan(_: SignedIn<Text>, edit tx: Tx, id: Int) -> PlanView {
  plan = find(edit tx, id)
  view(edit tx, plan)
}
