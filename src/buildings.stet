// The campus's buildings, by which losses are reported.
import error
import json { Json }
import sql { Row }
import server/db { Page, Tx }
import server/http { Created, SignedIn, Staff }
import server/row_ids { Id }
import server/verbs { Verbs }
import ./access { Buildings }
import ./fields { Name, Paging }

pub fn add_routes(edit router: http.Router<Text>) {
  router.read("GET /buildings", list_buildings)
  router.change("POST /buildings", add_building)
}

pub data Building is Json, Row { id: Id<Buildings>, name: Text }

pub fn find(edit tx: Tx, id: Int) -> Building {
  tx.find<Building>(access.buildings(), id) else fail error.not_found("there's no such building")
}

pub fn all(edit tx: Tx) -> List<Building> {
  tx.all<Building>("select * from {access.buildings()} order by id")
}

fn list_buildings(_: SignedIn<Text>, paging: Paging) -> Page<Building> {
  db.page<Building>(access.buildings(), "id", paging.page())
}

data NewBuilding is Json { name: Name }

fn add_building(supervisor: Staff<Text>, edit tx: Tx, new: NewBuilding) -> Created<Building> {
  added = tx.execute_one<Building>("""
    insert into {access.buildings_for(supervisor)} (name) values ({new.name})
    on conflict (name) do nothing returning *
    """)
  Created(added else fail error.conflict("another building has that name", code: "name_taken"))
}
