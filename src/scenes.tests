// Steps for the tests that run the real server beside an empty database, on a simulated network
// and clock. The clock starts on 2027-03-01, just after 09:00 UTC.
import json
import sql { Sql }
import server/db { Schema }
import server/scenarios { Reply, TestClient, as_user }
import server/test_db
import ./database
import ./main

const admin_token: Str = "the admin's token for tests"

pub fn with_server(scene: fn()) { with_saved_rows([], scene) }

pub fn with_saved_rows(inserts: [Sql], scene: fn()) {
  with_rows_before(database.Migrations.steps.size, inserts, scene)
}

// The migrations that tests upgrade from, by their names in database.stet. A step's name can't be
// read from outside the library, but its position never changes.
pub table Migration         | position: Size {
  admin_has_no_stored_token | 21
  mark_false_alarms         | 23
  date_clearings            | 24
  respell_machine_gases     | 39
}

// The rows are saved before that migration, and the server runs the rest as it starts.
pub fn with_upgrade(from: Migration, inserts: [Sql], scene: fn()) {
  with_rows_before(from.position, inserts, scene)
}

fn with_rows_before(position: Size, inserts: [Sql], scene: fn()) {
  (settings, steps) = (["ADMIN_TOKEN={admin_token}"], database.Migrations.steps)
  test_db.run(main.main, steps[..position], settings: settings, inserts: inserts, scene)
}

pub fn with_token(name: Str, token: Str) -> TestClient {
  as_user(name).with_header("authorization", "Bearer {token}")
}

pub fn supervisor() -> TestClient { with_token("admin", admin_token) }

pub fn technician(name: Str) -> TestClient {
  body = json.object().put("name", name).put("role", "technician").finish()
  id = created(supervisor().post("/accounts", body))
  with_token(name, supervisor().post("/accounts/{id}/token", "").text_at("token"))
}

// Returns the id of what a request has made.
pub fn created(reply: Reply) -> Int {
  expect reply.status() == 201
  reply.int_at("id")
}

// Returns the code of a 409.
pub fn conflict(reply: Reply) -> Text {
  expect reply.status() == 409
  reply.text_at("code")
}

// Calls `read_item` with the path of each item in one of a reply's lists.
pub fn read_each<T: Owned>(reply: Reply, list: Str, read_item: fn(Str) -> T) -> List<T> {
  List.filled_by(reply.int_at("{list}.size"), at => read_item("{list}.{at}"))
}

pub fn ids_in(reply: Reply, list: Str = "items") -> List<Int> {
  read_each(reply, list, item => reply.int_at("{item}.id"))
}

pub fn new_building(name: Str) -> Int {
  created(supervisor().post("/buildings", json.object().put("name", name).finish()))
}

pub fn machine_body(
  building_id: Int,
  name: Str,
  gas: Str = "R-410A",
  full_charge_g: Int = 10_000,
  starts_empty: Bool = false,
) -> Text {
  json.object()
    .put("building_id", building_id)
    .put("name", name)
    .put("gas", gas)
    .put("full_charge_g", full_charge_g)
    .put("starts_empty", starts_empty)
    .finish()
}

// Its full charge is 10 kg.
pub fn new_machine(
  building_id: Int,
  name: Str,
  gas: Str = "R-410A",
  starts_empty: Bool = false,
) -> Int {
  created(
    supervisor().post("/machines", machine_body(building_id, name, gas, starts_empty: starts_empty))
  )
}

// It weighs 8 kg when it's empty, and may hold 20 kg of gas.
pub fn cylinder_body(
  serial: Str,
  opening_g: Int,
  gas: Str = "R-410A",
  opened_at: Str = "2024-01-01T00:00:00Z",
) -> Text {
  json.object()
    .put("serial", serial)
    .put("gas", gas)
    .put("tare_g", 8_000)
    .put("fill_limit_g", 20_000)
    .put("opening_g", opening_g)
    .put("opened_at", opened_at)
    .finish()
}

pub fn new_cylinder(serial: Str, opening_g: Int, gas: Str = "R-410A") -> Int {
  created(supervisor().post("/cylinders", cylinder_body(serial, opening_g, gas)))
}

// It was opened 500 days ago, at 15 kg.
pub fn usual_cylinder() -> Int {
  body = cylinder_body("C-1", 15_000, opened_at: "{Clock.now() - 24h * 500}")
  created(supervisor().post("/cylinders", body))
}

pub fn weigh(client: TestClient, cylinder_id: Int, weight_g: Int, done_at: Str? = none) -> Reply {
  var body = json.object().put("weight_g", weight_g)
  if done_at is some(at) { body = body.put("done_at", at) }
  client.post("/cylinders/{cylinder_id}/checks", body.finish())
}

// A technician, a cylinder that weighs 20 kg, and a machine that's already charged.
pub fn workshop() -> (TestClient, Int, Int) {
  (technician("ann"), new_cylinder("C-1", 20_000), new_machine(new_building("Library"), "Roof"))
}

pub fn job(
  client: TestClient,
  kind: Str,
  cylinder_id: Int,
  machine_id: Int,
  before_g: Int,
  after_g: Int,
  done_at: Str? = none,
) -> Reply {
  var body = json.object()
    .put("kind", kind)
    .put("cylinder_id", cylinder_id)
    .put("machine_id", machine_id)
    .put("before_g", before_g)
    .put("after_g", after_g)
  if done_at is some(at) { body = body.put("done_at", at) }
  client.post("/jobs", body.finish())
}

// It was opened 500 days ago, and may hold 100 kg of gas.
pub fn large_cylinder(serial: Str, contents_g: Int) -> Int {
  body = json.object()
    .put("serial", serial)
    .put("gas", "R-410A")
    .put("tare_g", 8_000)
    .put("fill_limit_g", 100_000)
    .put("opening_g", 8_000 + contents_g)
    .put("opened_at", "{Clock.now() - 24h * 500}")
  created(supervisor().post("/cylinders", body.finish()))
}

// A large cylinder, and a machine that's already charged with 10 kg and may lose 1,000 g.
pub fn cylinder_and_machine(contents_g: Int = 50_000) -> (Int, Int) {
  (large_cylinder("C-1", contents_g), new_machine(new_building("Library"), "Roof"))
}

pub fn add_gas(cylinder_id: Int, machine_id: Int, grams: Int, days_ago: Int = 0) -> Reply {
  job_from_last_weight("add", cylinder_id, machine_id, -grams, days_ago)
}

pub fn recover_gas(cylinder_id: Int, machine_id: Int, grams: Int, days_ago: Int = 0) -> Reply {
  job_from_last_weight("recover", cylinder_id, machine_id, grams, days_ago)
}

fn job_from_last_weight(
  kind: Str,
  cylinder_id: Int,
  machine_id: Int,
  gain_g: Int,
  days_ago: Int,
) -> Reply {
  before_g = supervisor().get("/cylinders/{cylinder_id}").int_at("weight_g")
  at = "{Clock.now() - 24h * days_ago}"
  done_at: Str? = if days_ago == 0 { none } else { at[..] }
  job(supervisor(), kind, cylinder_id, machine_id, before_g, before_g + gain_g, done_at)
}

pub fn void(id: Int) -> Reply {
  supervisor().post("/entries/{id}/void", `{"reason":"Mistyped."}`)
}

pub fn correct_job(id: Int, before_g: Int, after_g: Int, by: TestClient? = none) -> Reply {
  body = json.object().put("reason", "Misread.").put("before_g", before_g).put("after_g", after_g)
  (by else supervisor()).post("/entries/{id}/correct", body.finish())
}

// `path` is a machine's or a cylinder's.
pub fn is_marked(path: Str) -> Bool { supervisor().get(path).json_at("is_mixed") == "true" }

// Patches a machine or a cylinder, which has to succeed.
pub fn is_marked_after_patch(path: Str, body: Str) -> Bool {
  reply = supervisor().patch(path, body)
  expect reply.status() == 200 and reply.json_at("is_mixed") == "{is_marked(path)}"
  is_marked(path)
}

pub fn put_limit(percent: Int) -> Reply { supervisor().put("/limit", "\{\"percent\":{percent}}") }

pub fn open_cases() -> Int { supervisor().get("/cases?status=open").int_at("items.size") }

pub fn close(case_id: Int) -> Reply {
  supervisor().post("/cases/{case_id}/close", `{"resolution":"Brazed the suction line."}`)
}

pub fn close_false_alarm(case_id: Int) -> Reply {
  supervisor().post("/cases/{case_id}/close", `{"resolution":"A typo.","false_alarm":true}`)
}

pub fn plan_recovery(
  client: TestClient,
  cylinder_id: Int,
  machine_id: Int,
  expected_g: Int,
) -> Reply {
  body = json.object().put("cylinder_id", cylinder_id).put("machine_id", machine_id)
  client.post("/plans", body.put("expected_g", expected_g).finish())
}

// If it's converted to a gas, the new machine's full charge is 9 kg.
pub fn retire(
  machine_id: Int,
  days_ago: Int = 0,
  handed_over_g: Int? = none,
  convert_to: Str? = none,
) -> Reply {
  var body = json.object().put("reason", "Scrapped.")
  if days_ago != 0 {
    body = body.put("retired_at", "{Clock.now() - 24h * days_ago}")
  }

  if handed_over_g is some(grams) { body = body.put("handed_over_g", grams) }
  if convert_to is some(gas) {
    body = body.object("convert_to", json.object().put("gas", gas).put("full_charge_g", 9_000))
  }

  supervisor().post("/machines/{machine_id}/retire", body.finish())
}

pub fn reinstate(machine_id: Int) -> Reply {
  supervisor().post("/machines/{machine_id}/reinstate", `{"reason":"Wrong machine."}`)
}

pub fn lost_g(machine_id: Int) -> Int {
  supervisor().get("/machines/{machine_id}").int_at("lost_g")
}

// Two figures of each machine that the losses report lists for its first building.
pub fn reported(one: Str, other: Str) -> List<(Int, Int)> {
  report = supervisor().get("/reports/losses")
  read_each(
    report,
    "buildings.0.machines",
    item => (report.int_at("{item}.{one}"), report.int_at("{item}.{other}")),
  )
}

// A retired machine's final loss and its surplus.
pub fn final_figures(machine_id: Int) -> (Int, Int) {
  shown = supervisor().get("/machines/{machine_id}")
  (shown.int_at("retirement.final_loss_g"), shown.int_at("retirement.surplus_g"))
}
