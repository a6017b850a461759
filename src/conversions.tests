// Retiring a machine whose pipework goes on with another gas.
import server/scenarios { move_clock }
import server/test_db
import ./scenes {
  cylinder_and_machine, add_gas, close, close_false_alarm, conflict, is_marked_after_patch, created,
  final_figures, is_marked, large_cylinder, lost_g, new_building, new_cylinder, new_machine,
  open_cases, put_limit, recover_gas, reinstate, retire, supervisor, void, with_server,
}

with scenarios

fn case_of(machine: Int) -> Int {
  supervisor().get("/machines/{machine}").int_at("open_case_id")
}

test "a converted machine's final loss opens a case, and the new machine starts afresh" {
  with_server(() => {
    _ = new_building("Gym")
    library = new_building("Library")
    machine = new_machine(library, "Roof", "R-22")
    _ = created(recover_gas(new_cylinder("C-1", 8_000, "R-22"), machine, 8_000, days_ago: 60))
    expect is_marked_after_patch("/machines/{machine}", `{"is_mixed":true}`)

    retired = retire(machine, days_ago: 59, convert_to: "R-407C")
    expect retired.body == supervisor().get("/machines/{machine}").body
    expect final_figures(machine) == (2_000, 0) and open_cases() == 1
    case = supervisor().get("/cases/{retired.int_at("open_case_id")}")
    expect case.int_at("lost_g") == 2_000 and case.int_at("limit_g") == 1_000
    expect case.text_at("passed_at") == retired.text_at("retirement.retired_at")

    new = retired.int_at("retirement.replaced_by_id")
    shown = supervisor().get("/machines/{new}")
    expect shown.text_at("name") == "Roof" and shown.int_at("building_id") == library
    expect shown.text_at("gas") == "R407C" and shown.int_at("full_charge_g") == 9_000
    expect shown.int_at("out_g") == 0 and not shown.contains("retirement")

    supply = new_cylinder("C-2", 28_000, "R-407C")
    _ = created(add_gas(supply, new, 9_000, days_ago: 58))
    _ = created(add_gas(supply, new, 500))
    expect lost_g(new) == 500 and open_cases() == 1 and not is_marked("/machines/{new}")
    expect conflict(reinstate(machine)) == "name_taken"

    // Once the name is free, undoing the conversion leaves the case for a supervisor to close.
    expect retire(new).status() == 200
    expect reinstate(machine).int_at("open_case_id") == case.int_at("id") and lost_g(machine) == 0
  })
}

test "a void, a late job, a correction and a new limit each open a converted machine's case" {
  change = each(0..4)
  with_server(() => {
    (cylinder, machine) = cylinder_and_machine()
    _ = created(recover_gas(cylinder, machine, 8_999, days_ago: 20))
    last_gram = created(recover_gas(cylinder, machine, 1, days_ago: 20))
    expect retire(machine, days_ago: 10, convert_to: "R-410A").int_at("lost_g") == 1_000
    expect open_cases() == 0

    match change {
      0 => expect void(last_gram).status() == 204
      1 => _ = created(add_gas(cylinder, machine, 1, days_ago: 15))
      2 => expect supervisor().patch("/machines/{machine}", `{"full_charge_g":10001}`).status()
        == 200
      else => expect put_limit(9).status() == 200
    }

    expect supervisor().get("/cases/{case_of(machine)}").int_at("lost_g") == lost_g(machine)
  })
}

test "a converted machine's final loss outlasts a false alarm, and ends with a repair" {
  with_server(() => {
    (cylinder, machine) = cylinder_and_machine()
    first = retire(machine, days_ago: 10, convert_to: "R-32").int_at("open_case_id")
    expect close_false_alarm(first).status() == 200 and case_of(machine) != first
    expect close(case_of(machine)).status() == 200

    move_clock(1h)
    _ = created(recover_gas(cylinder, machine, 500, days_ago: 20))
    expect lost_g(machine) == 9_500 and open_cases() == 0
  })
}

test "a conversion that's a year old opens no case" {
  with_server(() => {
    (_, machine) = cylinder_and_machine()
    expect retire(machine, days_ago: 365, convert_to: "R-32").status() == 200 and open_cases() == 0
  })
}

test "a conversion is saved whole or not at all, and keeps what was sent" {
  with_server(() => {
    (_, machine) = cylinder_and_machine()
    expect retire(machine, convert_to: "").status() == 400
    expect supervisor().get("/machines?status=retired").int_at("items.size") == 0

    new = retire(machine, convert_to: "R-32").int_at("retirement.replaced_by_id")
    expect not is_marked_after_patch("/machines/{new}", `{"gas":"R-22","full_charge_g":5}`)
    expect test_db.rows("select new_gas || ' ' || new_full_charge_g from retirement")[0][0]
      == "R-32 9000"
  })
}
