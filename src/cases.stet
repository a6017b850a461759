// Repair cases. The service opens them, and a supervisor closes them.
import error
import json { Json }
import sql { Row }
import server/db { Page, Tx }
import server/http { SignedIn, Staff }
import server/row
import server/row_ids { Id }
import server/verbs { Verbs }
import ./access { Cases }
import ./breaches { Breach }
import ./fields { Note, Paging }
import ./limits { Standing }
import ./machines

pub fn add_routes(edit router: http.Router<Text>) {
  router.read("GET /cases", list_cases)
  router.query("GET /cases/:id", show_case)
  router.change("POST /cases/:id/close", close_case)
}

// `lost_g` and `limit_g` are as they were known when it opened, for the year up to `passed_at`.
data Case is Json, Row {
  id: Id<Cases>,
  machine_id: Int,
  opened_at: Moment,
  passed_at: Moment,
  lost_g: Int,
  limit_g: Int,
  closed_at: Moment?,
  closed_by: Int?,
  resolution: Text?,
  false_alarm: Bool,  // Any other closed case is a repair.
}

// Opens a case if a change calls for one, unless the machine has one open or is scrapped. Call this
// in the same transaction as any change to a machine's loss or its limit. `since` is when that took
// effect.
pub fn review(edit tx: Tx, machine_id: Int, before: Standing, after: Standing, since: Moment) {
  // A case is opened exactly when there's a breach that isn't just a repaired leak, for that
  // machine and with that breach.
  claim before open(_, id, breach, now) {
    id == machine_id and breaches.find_breach(before, after, since, now) returned some(breach)
  }

  // Nobody is sent back to a leak that has been repaired.
  claim before open {
    last last_repaired_at(machine_id: machine_id) returned repaired_at
      and not breaches.is_only_repaired_loss(before, after, repaired_at)
  }

  claim if after.is_scrapped() { open never called }
  claim fails or after.is_scrapped() or any fields.now() returned now {
    breaches.find_breach(before, after, since, now) returned none
      or open(now: now) returned _
      or (last last_repaired_at(machine_id: machine_id) returned repaired_at
        and breaches.is_only_repaired_loss(before, after, repaired_at))
  }

  if after.is_scrapped() { return }
  now = fields.now()
  breach = breaches.find_breach(before, after, since, now) else return
  if breaches.stays_repaired(before, after, last_repaired_at(edit tx, machine_id)) { return }
  open(edit tx, machine_id, breach, now)
}

// Whether a route has worked out just two standings, and these are they, in order.
pub spec fn are_both_standings(before: Standing, after: Standing) -> Bool {
  machines.standing.calls.size == 2
    and machines.standing.calls[0].result == before
    and machines.standing.calls[1].result == after
}

fn open(edit tx: Tx, machine_id: Int, breach: Breach, now: Moment) {
  tx.execute("""
    insert into {access.cases_to_open()} (machine_id, opened_at, passed_at, lost_g, limit_g)
    values ({machine_id}, {now}, {breach.passed_at}, {breach.lost_g}, {breach.limit_g})
    on conflict (machine_id) where closed_at is null do nothing
    """)
}

pub fn open_case_id(edit tx: Tx, machine_id: Int) -> Int? {
  tx.one<Int>(
    "select id from {access.cases()} where machine_id = {machine_id} and closed_at is null"
  )
}

type Status = open | closed
data Filter is http.Query { status: Status? = none, machine_id: Int? = none }

fn list_cases(_: SignedIn<Text>, filter: Filter, paging: Paging) -> Page<Case> {
  var rows = access.cases()
  if filter.status == :open { rows = rows.where("closed_at is null") }
  if filter.status == :closed { rows = rows.where("closed_at is not null") }
  if filter.machine_id is some(id) { rows = rows.where("machine_id = {id}") }
  db.page<Case>(rows, "id", paging.page())
}

fn find(edit tx: Tx, id: Int) -> Case {
  tx.find<Case>(access.cases(), id) else fail error.not_found("there's no such case")
}

fn show_case(_: SignedIn<Text>, edit tx: Tx, id: Int) -> Case { find(edit tx, id) }

data Closing is Json { resolution: Note, false_alarm: Bool = false }

fn close_case(supervisor: Staff<Text>, edit tx: Tx, id: Int, closing: Closing) -> Case {
  // Once a false alarm is closed, its machine is looked at again. A repair opens nothing.
  claim before save_closing(_, _, case_id, saved, _) { case_id == id and saved == closing }
  claim before review_unrepaired(_, machine_id, now) {
    closing.false_alarm
      and last save_closing(now: now) returned closed
      and machine_id == closed.machine_id
      and fields.now returned now
  }

  claim if succeeds and closing.false_alarm { review_unrepaired returned _ }

  if find(edit tx, id).closed_at is not none {
    fail error.conflict("that case is already closed", code: "already_closed")
  }

  now = fields.now()
  closed = save_closing(edit tx, supervisor, id, closing, now)
  if closing.false_alarm { review_unrepaired(edit tx, closed.machine_id, now) }
  closed
}

fn save_closing(
  edit tx: Tx,
  supervisor: Staff<Text>,
  id: Int,
  closing: Closing,
  now: Moment,
) -> Case {
  row.required(tx.execute_one<Case>("""
    update {access.cases_for(supervisor)}
    set closed_at = {now}, closed_by = {access.supervisor_id(supervisor)},
      resolution = {closing.resolution}, false_alarm = {closing.false_alarm}
    where id = {id} returning *
    """))
}

// The second look, for closing a false alarm and for reinstating a machine. While the false alarm
// was open, or the machine was scrapped, a real leak couldn't get a case of its own.
pub fn review_unrepaired(edit tx: Tx, machine_id: Int, now: Moment) {
  // A case is opened exactly when that machine has a breach that's unrepaired, and with that
  // breach.
  claim before open(_, id, breach, at) {
    id == machine_id and at == now and breaches.find_unrepaired returned some(breach)
  }

  claim before breaches.find_unrepaired(standing, repaired_at, at) {
    last machines.find(id: machine_id) returned machine
      and machines.standing(machine: machine) returned standing
      and last_repaired_at(machine_id: machine_id) returned repaired_at
      and at == now
      and not standing.is_scrapped()
  }

  claim if succeeds {
    last machines.find(id: machine_id) returned machine
      and last machines.standing(machine: machine) returned standing
      and (standing.is_scrapped() or breaches.find_unrepaired returned none or open returned _)
  }

  machine = machines.find(edit tx, machine_id)
  standing = machines.standing(edit tx, machine)
  if standing.is_scrapped() { return }
  breach =
    breaches.find_unrepaired(standing, last_repaired_at(edit tx, machine_id), now) else return
  open(edit tx, machine_id, breach, now)
}

fn last_repaired_at(edit tx: Tx, machine_id: Int) -> Moment? {
  tx.one<Moment>("""
    select closed_at from {access.cases()}
    where machine_id = {machine_id} and closed_at is not null and not false_alarm
    order by id desc limit 1
    """)
}
