// Closing a case that a mistake opened, while the machine may really be leaking.
import sql { Sql }
import server/scenarios { move_clock }
import ./scenes {
  cylinder_and_machine, add_gas, close, close_false_alarm, created, large_cylinder, lost_g,
  new_building, new_machine, open_cases, recover_gas, retire, supervisor, void, with_server,
  with_upgrade,
}

with scenarios

// Records a top-up and voids it. Returns the case that it leaves open.
fn mistype(cylinder: Int, machine: Int, grams: Int, days_ago: Int = 0) -> Int {
  reply = add_gas(cylinder, machine, grams, days_ago)
  expect void(created(reply)).status() == 204
  reply.int_at("open_case_id")
}

test "closing a false alarm opens a case for the real leak that followed it" {
  with_server(() => {
    (cylinder, machine) = cylinder_and_machine()
    id = mistype(cylinder, machine, 5_000, days_ago: 10)
    _ = created(add_gas(cylinder, machine, 1_500, days_ago: 5))
    move_clock(1h)

    closed = close_false_alarm(id)
    expect closed.status() == 200 and closed.int_at("id") == id
    expect closed.json_at("false_alarm") == "true"
    expect supervisor().get("/cases/{id}").json_at("false_alarm") == "true"

    open = supervisor().get("/cases?status=open")
    expect open.int_at("items.size") == 1 and open.int_at("items.0.id") != id
    expect open.int_at("items.0.lost_g") == 1_500 and open.int_at("items.0.limit_g") == 1_000
    expect open.text_at("items.0.passed_at") == closed.text_at("closed_at")
    expect open.json_at("items.0.false_alarm") == "false"
  })
}

test "after a repair, closing a false alarm only opens a case if gas was lost since" {
  with_server(() => {
    (cylinder, machine) = cylinder_and_machine()
    first = mistype(cylinder, machine, 5_000, days_ago: 10)
    _ = created(add_gas(cylinder, machine, 1_500, days_ago: 5))
    expect close_false_alarm(first).status() == 200

    _ = created(recover_gas(cylinder, machine, 8_000))
    repaired = close(add_gas(cylinder, machine, 8_400).int_at("open_case_id"))
    expect repaired.json_at("false_alarm") == "false" and open_cases() == 0
    expect supervisor().get("/machines/{machine}").int_at("lost_g") == 1_900

    move_clock(1s)
    expect close_false_alarm(mistype(cylinder, machine, 300)).status() == 200 and open_cases() == 0

    last = mistype(cylinder, machine, 300)
    _ = created(add_gas(cylinder, machine, 100))
    expect close_false_alarm(last).status() == 200 and open_cases() == 1
    expect supervisor().get("/cases?status=open").int_at("items.0.lost_g") == 2_000
  })
}

test "a loss between two repairs isn't one since the last" {
  with_server(() => {
    (cylinder, machine) = cylinder_and_machine()
    for grams in [1_500, 100] {
      expect close(add_gas(cylinder, machine, grams).int_at("open_case_id")).status() == 200
      move_clock(1h)
    }

    expect close_false_alarm(mistype(cylinder, machine, 300)).status() == 200 and open_cases() == 0
  })
}

test "closing a false alarm opens nothing for a machine that's exactly at its limit" {
  with_server(() => {
    (cylinder, machine) = cylinder_and_machine()
    id = mistype(cylinder, machine, 5_000, days_ago: 10)
    _ = created(add_gas(cylinder, machine, 1_000, days_ago: 5))
    expect close_false_alarm(id).status() == 200 and open_cases() == 0
  })
}

test "a false alarm doesn't swallow a year that a late job took over the limit" {
  with_server(() => {
    (cylinder, machine) = cylinder_and_machine()
    _ = created(add_gas(cylinder, machine, 800, days_ago: 400))
    id = mistype(cylinder, machine, 5_000, days_ago: 1)
    late = add_gas(cylinder, machine, 800, days_ago: 100)
    expect close_false_alarm(id).status() == 200 and lost_g(machine) == 800 and open_cases() == 1

    open = supervisor().get("/cases?status=open")
    expect open.int_at("items.0.lost_g") == 1_600 and open.int_at("items.0.limit_g") == 1_000
    expect open.text_at("items.0.passed_at") == late.text_at("done_at")

    // Once that's repaired, the next false alarm doesn't bring it back.
    expect close(open.int_at("items.0.id")).status() == 200
    expect close_false_alarm(mistype(cylinder, machine, 5_000)).status() == 200
    expect open_cases() == 0
  })
}

test "a false alarm opens nothing for a year that a late job only took up to the limit" {
  with_server(() => {
    (cylinder, machine) = cylinder_and_machine()
    _ = created(add_gas(cylinder, machine, 800, days_ago: 400))
    id = mistype(cylinder, machine, 5_000, days_ago: 1)
    _ = created(add_gas(cylinder, machine, 200, days_ago: 100))
    expect close_false_alarm(id).status() == 200 and open_cases() == 0
  })
}

test "a past year only gets its case from a false alarm if its machine wasn't scrapped" {
  convert_to: Str? = each(none, "R-32")
  with_server(() => {
    (cylinder, machine) = cylinder_and_machine()
    _ = created(add_gas(cylinder, machine, 800, days_ago: 400))
    id = mistype(cylinder, machine, 5_000, days_ago: 1)
    _ = created(add_gas(cylinder, machine, 800, days_ago: 100))
    expect retire(machine, handed_over_g: 10_000, convert_to: convert_to).status() == 200
    expect close_false_alarm(id).status() == 200
    expect open_cases() == if convert_to is none { 0 } else { 1 }
  })
}

test "a case that was closed before the upgrade is a repair" {
  saved: List<Sql> = [
    "insert into building (name) values ('Library')",
    """
      insert into machine (building_id, name, gas, full_charge_g, starts_empty)
      values (1, 'Roof', 'R410A', 10000, false)
      """,
    """
      insert into repair_case
        (machine_id, opened_at, passed_at, lost_g, limit_g, closed_at, closed_by, resolution)
      values (1, now(), now(), 1500, 1000, now(), 1, 'A typo.'),
        (1, now(), now(), 1800, 1000, null, null, null)
      """,
  ]

  with_upgrade(from: :mark_false_alarms, saved, () => {
    _ = created(add_gas(large_cylinder("C-1", 50_000), 1, 1_500, days_ago: 5))
    expect supervisor().get("/cases/1").json_at("false_alarm") == "false"
    expect close_false_alarm(2).status() == 200 and open_cases() == 0
  })
}
