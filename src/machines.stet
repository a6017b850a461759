// The cooling equipment.
import error
import json { Json }
import sql { Row }
import server/db { Page, Tx }
import server/http { Created, SignedIn, Staff }
import server/row_ids { Id }
import server/verbs { Verbs }
import ./access { Machines }
import ./buildings
import ./fields { Name, Paging, PositiveGrams }
import ./gases { GasName }

pub fn add_routes(edit router: http.Router<Text>) {
  router.read("GET /machines", list_machines)
  router.query("GET /machines/:id", show_machine)
  router.change("POST /machines", add_machine)
}

pub data Machine is Json, Row {
  id: Id<Machines>,
  building_id: Int,
  name: Text,
  gas: Text,
  full_charge_g: PositiveGrams,
  starts_empty: Bool,  // It still needed its first fill when its records began.
}

pub fn find(edit tx: Tx, id: Int) -> Machine {
  tx.find<Machine>(access.machines(), id) else fail error.not_found("there's no such machine")
}

data Filter is http.Query { building_id: Int? = none }

fn list_machines(_: SignedIn<Text>, filter: Filter, paging: Paging) -> Page<Machine> {
  var rows = access.machines()
  if filter.building_id is some(id) { rows = rows.where("building_id = {id}") }
  db.page<Machine>(rows, "id", paging.page())
}

fn show_machine(_: SignedIn<Text>, edit tx: Tx, id: Int) -> Machine { find(edit tx, id) }

// `starts_empty` has no default, since a wrong guess either hides a leak or invents one.
data Details is Json {
  building_id: Int,
  name: Name,
  gas: GasName,
  full_charge_g: PositiveGrams,
  starts_empty: Bool,
}

fn add_machine(supervisor: Staff<Text>, edit tx: Tx, new: Details) -> Created<Machine> {
  building = buildings.find(edit tx, new.building_id)
  added = tx.execute_one<Machine>("""
    insert into {access.machines_for(supervisor)}
      (building_id, name, gas, full_charge_g, starts_empty)
    values ({building.id}, {new.name}, {gases.standard_spelling(new.gas)}, {new.full_charge_g},
      {new.starts_empty})
    on conflict (building_id, name) do nothing returning *
    """)
  Created(added else fail name_taken())
}

fn name_taken() -> error.Error {
  error.conflict("another machine in that building has that name", code: "name_taken")
}
