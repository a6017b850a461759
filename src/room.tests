// A cylinder's room, when typed times can't settle which of its entries came last.
import server/scenarios { Reply }
import ./scenes {
  conflict, correct_job, created, job, new_building, new_cylinder, new_machine, plan_recovery,
  supervisor, void, weigh, with_server,
}

with scenarios

// Each scene has these.
const cylinder = 1
const machine = 1
const other_machine = 2

// The cylinder weighs 15 kg, and is full at 28 kg.
fn set_up() {
  building = new_building("Library")
  expect new_cylinder("C-1", 15_000) == cylinder and new_machine(building, "Roof") == machine
  expect new_machine(building, "Attic") == other_machine
}

fn shown() -> Reply { supervisor().get("/cylinders/{cylinder}") }
fn room_g() -> Int { shown().int_at("room_g") }

// Checks the cylinder at 15 kg, and then records a recovery of 12 kg with an earlier time. Returns
// the recovery's id.
fn check_then_recover(earlier_by: Duration) -> Int {
  now = Clock.now()
  _ = created(weigh(supervisor(), cylinder, 15_000, "{now}"))
  created(job(supervisor(), "recover", cylinder, machine, 15_000, 27_000, "{now - earlier_by}"))
}

test "a recovery that's typed as just before a check takes up room, until the next weighing" {
  with_server(() => {
    set_up()
    _ = check_then_recover(earlier_by: 30s)
    expect shown().int_at("weight_g") == 15_000 and shown().int_at("contents_g") == 7_000
    expect supervisor().get("/cylinders/{cylinder}/history").int_at("balance.vanished_g") == 12_000
    expect room_g() == 1_000

    expect conflict(plan_recovery(supervisor(), cylinder, machine, 1_001)) == "over_fill_limit"
    plan = created(plan_recovery(supervisor(), cylinder, machine, 1_000))
    expect supervisor().post("/plans/{plan}/cancel", "").status() == 200

    _ = created(weigh(supervisor(), cylinder, 15_000))
    expect room_g() == 13_000
  })
}

test "such a recovery spoils an open plan, until it's voided" {
  with_server(() => {
    set_up()
    path = "/plans/{created(plan_recovery(supervisor(), cylinder, other_machine, 12_000))}"
    recovery = check_then_recover(earlier_by: 30s)
    expect supervisor().get(path).text_at("hazard") == "over_fill_limit"
    expect void(recovery).status() == 204 and not supervisor().get(path).contains("hazard")
  })
}

test "a recovery that was done an hour or more before a check takes up no room" {
  (earlier_by, expected_g) = each((1h - 1ms, 1_000), (1h, 13_000))
  with_server(() => {
    set_up()
    _ = check_then_recover(earlier_by)
    expect room_g() == expected_g
  })
}

test "a replacement counts as recorded when its original was" {
  with_server(() => {
    set_up()
    at = "{Clock.now() - 24h}"
    typo = created(job(supervisor(), "recover", cylinder, machine, 15_000, 23_800, at))
    _ = created(job(supervisor(), "add", cylinder, machine, 23_300, 14_600, at))
    _ = created(correct_job(typo, 15_000, 23_300))
    expect room_g() == 13_400
  })
}
