// The shared cylinders. Every weight is what the scale reads, with the cylinder itself included,
// except the fill limit, which is a weight of gas.
import error
import format { Flat }
import json { Json }
import sql { Row }
import server/db { Page, Tx }
import server/http { Created, SignedIn, Staff }
import server/row_ids { Id }
import server/verbs { Verbs }
import ./access { Cylinders }
import ./entries
import ./fields { Grams, Name, Paging, PositiveGrams }
import ./gases { GasName }
import ./ledger { Balance, Entry, Gap }
import ./mixtures { Mark }
import ./plans
import ./recovery { Contents, Space }

pub fn add_routes(edit router: http.Router<Text>) {
  router.query("GET /cylinders", list_cylinders)
  router.query("GET /cylinders/:id", show_cylinder)
  router.query("GET /cylinders/:id/history", show_history)
  router.change("POST /cylinders", add_cylinder)
  router.change("PATCH /cylinders/:id", correct_cylinder)
}

pub data Cylinder is Row {
  id: Id<Cylinders>,
  serial: Name,
  gas: Text,                   // It's in its standard spelling.
  is_mixed: Bool,              // Some other gas has gone into it.
  cleared_at: Moment? = none,  // When a supervisor last cleared that mark.
  tare_g: Grams,
  fill_limit_g: PositiveGrams,
  opening_g: Grams,  // Its history starts with this weight, at `opened_at`.
  opened_at: Moment,
}

pub Cylinder is Json { skip cleared_at }
pub Cylinder is row_ids.Searchable { skip cleared_at }

pub fn find(edit tx: Tx, id: Int) -> Cylinder {
  tx.find<Cylinder>(access.cylinders(), id) else fail error.not_found("there's no such cylinder")
}

pub fn all(edit tx: Tx) -> List<Cylinder> {
  tx.all<Cylinder>("select * from {access.cylinders()} order by id")
}

pub fn mark_mixed(edit tx: Tx, id: Int) {
  tx.must_change("update {access.cylinders_to_mark()} set is_mixed = true where id = {id}")
}

pub fn Cylinder.contents(self) -> Contents { Contents { gas: @gas, is_mixed: @is_mixed } }
pub fn Cylinder.mark(self) -> Mark { Mark { is_mixed: @is_mixed, cleared_at: @cleared_at } }

pub fn space(edit tx: Tx, cylinder: Cylinder) -> Space {
  Space {
    heaviest_g: entries.heaviest_weight(edit tx, cylinder),
    tare_g: cylinder.tare_g,
    fill_limit_g: cylinder.fill_limit_g,
    reserved_g: plans.reserved_in(edit tx, cylinder.id.value),
  }
}

// A weight under the tare can only be a mistake, such as kilograms typed for grams.
pub fn check_not_under_tare(weight_g: Grams, tare_g: Grams) {
  if weight_g < tare_g {
    fail error.bad_request(
      "{weight_g} g is less than the empty cylinder's {tare_g} g",
      code: "under_tare",
    )
  }
}

data CylinderView is Json {
  cylinder: Flat<Cylinder>,
  weight_g: Grams,
  contents_g: Int,
  reserved_g: Int,
  room_g: Int,
}

fn view(edit tx: Tx, cylinder: Cylinder) -> CylinderView {
  weight_g = entries.latest_weight(edit tx, cylinder)
  free_space = space(edit tx, cylinder)
  CylinderView {
    cylinder: Flat(cylinder),
    weight_g,
    contents_g: weight_g - cylinder.tare_g,
    reserved_g: free_space.reserved_g,
    room_g: free_space.room_g(),
  }
}

fn list_cylinders(_: SignedIn<Text>, edit tx: Tx, paging: Paging) -> Page<CylinderView> {
  page = tx.page<Cylinder>(access.cylinders(), "id", paging.page())
  Page { items: page.items.map(cylinder => view(edit tx, cylinder)), next: page.next }
}

fn show_cylinder(_: SignedIn<Text>, edit tx: Tx, id: Int) -> CylinderView {
  cylinder = find(edit tx, id)
  view(edit tx, cylinder)
}

data HistoryLine is Json { entry: Flat<Entry>, gap: Gap }
data History is Json { balance: Balance, entries: List<HistoryLine> }

fn show_history(_: SignedIn<Text>, edit tx: Tx, id: Int) -> History {
  cylinder = find(edit tx, id)
  history = entries.of_cylinder(edit tx, cylinder)
  statement = ledger.statement(cylinder.opening_g, history)
  History {
    balance: statement.balance,
    entries: List.filled_by(history.size, at => HistoryLine {
      entry: Flat(history[at]),
      gap: statement.gaps[at],
    }),
  }
}

data NewCylinder is Json {
  serial: Name,
  gas: GasName,
  tare_g: Grams,
  fill_limit_g: PositiveGrams,
  opening_g: Grams,
  opened_at: Moment? = none,
}

fn add_cylinder(supervisor: Staff<Text>, edit tx: Tx, new: NewCylinder) -> Created<Cylinder> {
  check_not_under_tare(new.opening_g, new.tare_g)
  opened_at = fields.past_or_now("opened_at", new.opened_at)
  added = tx.execute_one<Cylinder>("""
    insert into {access.cylinders_for(supervisor)}
      (serial, gas, tare_g, fill_limit_g, opening_g, opened_at)
    values ({new.serial}, {gases.standard_spelling(new.gas)}, {new.tare_g}, {new.fill_limit_g},
      {new.opening_g}, {opened_at})
    on conflict (serial) do nothing returning *
    """)
  Created(added else fail serial_taken())
}

// The opening weight isn't here, since changing it could hide a gap.
data Details is Json {
  serial: Name,
  gas: GasName,
  is_mixed: Bool,
  tare_g: Grams,
  fill_limit_g: PositiveGrams,
}

fn correct_cylinder(
  supervisor: Staff<Text>,
  edit tx: Tx,
  id: Int,
  patch: http.Patch<Details>,
) -> Cylinder {
  // Gas never passes for another: a cylinder with a new label is marked, or was found to be empty.
  claim before save(_, _, cylinder, corrected) {
    find(id: id) returned cylinder
      and (corrected.gas == cylinder.gas
        or corrected.is_mixed
        or (last entries.latest_weight(cylinder: cylinder) returned weight_g
          and weight_g <= cylinder.tare_g
          and weight_g <= corrected.tare_g))
  }

  cylinder = find(edit tx, id)
  new = patch.applied_to(Details {
    serial: cylinder.serial,
    gas: gases.sendable_name(cylinder.gas),
    is_mixed: cylinder.is_mixed,
    tare_g: cylinder.tare_g,
    fill_limit_g: cylinder.fill_limit_g,
  })

  namesake =
    tx.one<Int>("select id from {access.cylinders()} where serial = {new.serial} and id <> {id}")
  if namesake is not none { fail serial_taken() }

  check_not_under_tare(cylinder.opening_g, new.tare_g)
  for entry in entries.of_cylinder(edit tx, cylinder) {
    check_not_under_tare(min(entry.before_g, entry.after_g), new.tare_g)
  }

  gas = gases.standard_spelling(new.gas)
  holds_other_gas = mixtures.holds_other_gas(edit tx, cylinder, gas, new.tare_g)
  mark = cylinder.mark().corrected_to(new.is_mixed or holds_other_gas, fields.now())
  corrected = Cylinder {
    ..cylinder,
    serial: new.serial,
    gas,
    is_mixed: mark.is_mixed,
    cleared_at: mark.cleared_at,
    tare_g: new.tare_g,
    fill_limit_g: new.fill_limit_g,
  }

  save(edit tx, supervisor, cylinder, corrected)
  corrected
}

fn save(edit tx: Tx, supervisor: Staff<Text>, cylinder: Cylinder, corrected: Cylinder) {
  tx.save(access.cylinders_for(supervisor), cylinder, corrected)
}

fn serial_taken() -> error.Error {
  error.conflict("another cylinder has that serial", code: "serial_taken")
}
