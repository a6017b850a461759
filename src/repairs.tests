// A leak that has been repaired stays in its machine's total for a year, and mustn't get a second
// case.
import json
import server/scenarios { move_clock }
import ./scenes {
  cylinder_and_machine, add_gas, close, created, large_cylinder, new_building, new_machine,
  open_cases, put_limit, retire, supervisor, with_server,
}

with scenarios

fn repair(machine: Int) {
  expect close(supervisor().get("/machines/{machine}").int_at("open_case_id")).status() == 200
  move_clock(1s)
}

fn set_charge(machine: Int, grams: Int) {
  body = json.object().put("full_charge_g", grams).finish()
  expect supervisor().patch("/machines/{machine}", body).status() == 200
}

test "correcting a repaired machine's full charge opens no case, and its next loss does" {
  with_server(() => {
    (cylinder, machine) = cylinder_and_machine()
    _ = created(add_gas(cylinder, machine, 960, days_ago: 100))
    _ = created(add_gas(cylinder, machine, 540, days_ago: 50))
    repair(machine)
    for grams in [9_500, 100_000, 10_000] {
      set_charge(machine, grams)
      expect open_cases() == 0
    }

    id = add_gas(cylinder, machine, 1).int_at("open_case_id")
    expect supervisor().get("/cases/{id}").int_at("lost_g") == 1_501
  })
}

test "putting the limit back only opens a case for a repaired machine that has lost more since" {
  with_server(() => {
    (cylinder, first) = cylinder_and_machine()
    second = new_machine(1, "Attic")
    for machine in [first, second] {
      _ = created(add_gas(cylinder, machine, 1_500, days_ago: 5))
      repair(machine)
    }

    expect put_limit(20).status() == 200
    expect not add_gas(cylinder, second, 100).contains("open_case_id")
    expect put_limit(10).status() == 200 and open_cases() == 1

    open = supervisor().get("/cases?status=open")
    expect open.int_at("items.0.machine_id") == second
    expect open.int_at("items.0.lost_g") == 1_600 and open.int_at("items.0.limit_g") == 1_000
  })
}

test "a correction that shows more loss still opens a repaired machine's case" {
  with_server(() => {
    (cylinder, converted) = cylinder_and_machine()
    expect retire(converted, days_ago: 5, convert_to: "R-32").status() == 200
    repair(converted)
    set_charge(converted, 9_999)
    expect open_cases() == 0
    set_charge(converted, 10_000)
    expect open_cases() == 1

    // What was taken for its first fill turns out to be a loss.
    machine = new_machine(1, "Attic", starts_empty: true)
    _ = created(add_gas(cylinder, machine, 10, days_ago: 100))
    _ = created(add_gas(cylinder, machine, 1_500, days_ago: 50))
    repair(machine)
    expect supervisor().patch("/machines/{machine}", `{"starts_empty":false}`).status() == 200
    expect open_cases() == 2
  })
}

test "a late job from before a repair still opens a case" {
  with_server(() => {
    (cylinder, machine) = cylinder_and_machine()
    _ = created(add_gas(cylinder, machine, 1_500, days_ago: 5))
    repair(machine)
    expect add_gas(cylinder, machine, 1, days_ago: 10).contains("open_case_id")
  })
}
