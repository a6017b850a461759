// The stored weighings. Rows are only ever added, and everything else is worked out from them.
import error
import sql { Sql }
import server/db { Tx }
import server/http { SignedIn }
import server/row
import ./access
import ./cylinders { Cylinder }
import ./fields { Grams }
import ./ledger { Entry, Kind }
import ./machines { Machine }
import ./retirements

pub data NewEntry {
  kind: Kind,
  before_g: Grams,
  after_g: Grams,
  done_at: Moment?,
  machine: Machine? = none,
  replaces: Entry? = none,  // A voided job, whose time and place it takes. `done_at` isn't used.
}

// `Entry.place`, for a statement.
const place: Sql = "coalesce(original_id, id)"

// An entry may be recorded late, and then takes its place by when it was done.
pub fn record(edit tx: Tx, by: SignedIn<Text>, cylinder: Cylinder, new: NewEntry) -> Entry {
  if not new.kind.allows(new.before_g, new.after_g) {
    fail error.bad_request(
      "the cylinder's weight moved the wrong way for that",
      code: "wrong_direction",
    )
  }

  cylinders.check_not_under_tare(min(new.before_g, new.after_g), cylinder.tare_g)
  done_at = new.replaces?.done_at else fields.past_or_now("done_at", new.done_at)
  if done_at < cylinder.opened_at {
    fail error.bad_request(
      "that's before the cylinder's history was opened",
      code: "before_opening",
    )
  }

  if new.machine?.retired_at is some(retired_at) and done_at > retired_at {
    fail retirements.already_retired()
  }

  row.required(tx.execute_one<Entry>("""
    insert into {access.entries_to_add()}
      (kind, cylinder_id, machine_id, before_g, after_g, done_at, recorded_by, corrects_id,
        original_id)
    values ({new.kind}, {cylinder.id}, {new.machine?.id}, {new.before_g}, {new.after_g},
      {done_at}, {access.account_id(by)}, {new.replaces?.id}, {new.replaces?.place()})
    returning *
    """))
}

pub fn of_cylinder(edit tx: Tx, cylinder: Cylinder) -> List<Entry> {
  tx.all<Entry>(
    "select * from {access.entries()} where cylinder_id = {cylinder.id} order by done_at, {place}"
  )
}

pub fn of_machine(edit tx: Tx, machine: Machine) -> List<Entry> {
  tx.all<Entry>(
    "select * from {access.entries()} where machine_id = {machine.id} order by done_at, {place}"
  )
}

// What the cylinder weighed when it was last on a scale.
pub fn latest_weight(edit tx: Tx, cylinder: Cylinder) -> Grams {
  latest = tx.one<Grams>("""
    select after_g from {access.entries()} where cylinder_id = {cylinder.id}
    order by done_at desc, {place} desc limit 1
    """)
  latest else cylinder.opening_g
}

// The most that the cylinder may weigh now. Times are typed, so an entry that was recorded after
// the last one, and done less than an hour before it, may really have come later. The database's
// `check_new_plan` has the same rule.
pub fn heaviest_weight(edit tx: Tx, cylinder: Cylinder) -> Grams {
  heaviest = tx.one<Grams>("""
    select after_g from {access.entries()}, (
      select done_at as last_at, {place} as last_place from {access.entries()}
      where cylinder_id = {cylinder.id} order by done_at desc, {place} desc limit 1
    ) last
    where cylinder_id = {cylinder.id}
      and done_at > last_at - interval '1 hour' and {place} >= last_place
    order by after_g desc limit 1
    """)
  heaviest else cylinder.opening_g
}
