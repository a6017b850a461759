// Undoing a retirement.
import server/scenarios { move_clock }
import ./scenes {
  cylinder_and_machine, add_gas, close, conflict, created, large_cylinder, lost_g, new_building,
  new_machine, open_cases, plan_recovery, recover_gas, reinstate, retire, supervisor, technician,
  with_server,
}

with scenarios

test "a reinstated machine has no final loss, and gets the case that it missed" {
  with_server(() => {
    (cylinder, machine) = cylinder_and_machine()
    path = "/machines/{machine}"
    expect retire(machine).int_at("lost_g") == 10_000
    _ = created(add_gas(cylinder, machine, 1_500, days_ago: 5))
    expect lost_g(machine) == 11_500 and open_cases() == 0

    move_clock(1h)
    expect technician("ann").post("{path}/reinstate", `{"reason":"Mine."}`).status() == 403
    expect supervisor().post("{path}/reinstate", `{"reason":""}`).status() == 400
    back = reinstate(machine)
    expect back.status() == 200 and back.body == supervisor().get(path).body
    expect not back.contains("retirement") and back.int_at("lost_g") == 1_500 and open_cases() == 1
    case = supervisor().get("/cases/{back.int_at("open_case_id")}")
    expect case.int_at("lost_g") == 1_500 and case.int_at("limit_g") == 1_000

    history = supervisor().get("{path}/history")
    expect history.int_at("retirements.size") == 1
    expect history.text_at("retirements.0.undone_at") == case.text_at("passed_at")
    expect conflict(reinstate(machine)) == "not_retired" and reinstate(99).status() == 404
    _ = created(add_gas(cylinder, machine, 100))
  })
}

test "a mistaken retirement doesn't swallow a year that a late job took over the limit" {
  with_server(() => {
    (cylinder, machine) = cylinder_and_machine()
    _ = created(add_gas(cylinder, machine, 800, days_ago: 400))
    expect retire(machine).status() == 200
    late = add_gas(cylinder, machine, 800, days_ago: 100)

    case = supervisor().get("/cases/{reinstate(machine).int_at("open_case_id")}")
    expect case.int_at("lost_g") == 1_600 and case.int_at("limit_g") == 1_000
    expect case.text_at("passed_at") == late.text_at("done_at") and open_cases() == 1
  })
}

test "reinstating opens no case for a machine that has lost nothing since its repair" {
  with_server(() => {
    (cylinder, machine) = cylinder_and_machine()
    expect close(add_gas(cylinder, machine, 1_500).int_at("open_case_id")).status() == 200
    move_clock(1h)
    expect retire(machine).status() == 200
    expect reinstate(machine).int_at("lost_g") == 1_500 and open_cases() == 0
  })
}

test "a reinstated machine's plans stay canceled, and it takes new ones" {
  with_server(() => {
    (cylinder, machine) = cylinder_and_machine()
    id = created(plan_recovery(supervisor(), cylinder, machine, 500))
    expect retire(machine).status() == 200 and reinstate(machine).status() == 200
    expect supervisor().get("/plans/{id}").text_at("status") == "canceled"
    _ = created(plan_recovery(supervisor(), cylinder, machine, 500))
  })
}

test "a machine's history has each retirement as it was sent, and the figures of the one in force" {
  with_server(() => {
    (_, machine) = cylinder_and_machine()
    path = "/machines/{machine}/history"
    expect supervisor().get(path).json_at("retirements") == "[]"
    first_at = retire(machine, handed_over_g: 100).json_at("retirement.retired_at")
    expect reinstate(machine).status() == 200
    second = retire(machine, days_ago: 3, handed_over_g: 200)
    expect second.int_at("retirement.final_loss_g") == 9_800

    history = supervisor().get(path)
    expect history.int_at("retirements.size") == 2
    expect history.json_at("retirements.0")
      == `{"reason":"Scrapped.","retired_at":`
        + first_at
        + `,"handed_over_g":100,"retired_by":1,`
        + `"undone_at":`
        + history.json_at("retirements.0.undone_at")
        + `,"undone_by":1,"undo_reason":"Wrong machine."}`
    expect history.json_at("retirements.1") == second.json_at("retirement")
  })
}

test "retiring, converting and reinstating change no job's split and no cylinder's history" {
  convert_to: Str? = each(none, "R-32")
  with_server(() => {
    (cylinder, _) = cylinder_and_machine()
    machine = new_machine(1, "Attic", starts_empty: true)
    _ = created(add_gas(cylinder, machine, 11_000, days_ago: 90))
    _ = created(recover_gas(cylinder, machine, 3_000, days_ago: 20))
    _ = created(add_gas(cylinder, machine, 3_500, days_ago: 10))
    before = histories(cylinder, machine)

    expect retire(machine, convert_to: convert_to).status() == 200
    expect histories(cylinder, machine) == before
    expect supervisor().patch("/machines/{machine}", `{"name":"Old attic"}`).status() == 200
    expect reinstate(machine).status() == 200 and histories(cylinder, machine) == before
  })
}

fn histories(cylinder: Int, machine: Int) -> (Text, Text) {
  (
    supervisor().get("/cylinders/{cylinder}/history").body,
    supervisor().get("/machines/{machine}/history").json_at("jobs"),
  )
}
