import json
import server/scenarios
import ./scenes {
  ids_in, conflict, created, job, open_cases, workshop, machine_body, new_building, new_machine,
  supervisor, with_server, add_gas, is_marked_after_patch, is_marked, large_cylinder, plan_recovery,
  recover_gas, void, usual_cylinder,
}

with scenarios

test "machines are listed by building, with one spelling of their gas" {
  with_server(() => {
    (library, gym) = (new_building("Library"), new_building("Gym"))
    _ = new_machine(library, "Roof")
    id = new_machine(gym, "Roof", gas: "r 134a")
    listed = supervisor().get("/machines?building_id={gym}")
    expect listed.int_at("items.size") == 1 and listed.int_at("items.0.id") == id
    expect supervisor().get("/machines/{id}").text_at("gas") == "R134A"
  })
}

test "a machine needs a building, a name of its own there, a gas and a charge" {
  with_server(() => {
    library = new_building("Library")
    _ = new_machine(library, "Roof")
    expect conflict(supervisor().post("/machines", machine_body(library, "Roof"))) == "name_taken"
    expect supervisor().post("/machines", machine_body(99, "Attic")).status() == 404
    expect supervisor().post("/machines", machine_body(library, "Attic", gas: "")).status() == 400
    no_charge = machine_body(library, "Attic", full_charge_g: 0)
    expect supervisor().post("/machines", no_charge).status() == 400
  })
}

test "correcting a machine's charge, or how it started, opens the case that it should have had" {
  with_server(() => {
    (ann, cylinder, machine) = workshop()
    other = new_machine(1, "Attic", starts_empty: true)
    _ = created(job(ann, "add", cylinder, machine, 20_000, 19_200))
    _ = created(job(ann, "add", cylinder, other, 19_200, 17_000))
    expect supervisor().patch("/machines/{machine}", `{"gas":"r-32"}`).text_at("gas") == "R32"
    expect conflict(supervisor().patch("/machines/{machine}", `{"name":"Attic"}`)) == "name_taken"
    expect open_cases() == 0

    expect supervisor().patch("/machines/{machine}", `{"full_charge_g":5000}`).status() == 200
    expect open_cases() == 1 and ann.get("/machines/{machine}").int_at("limit_g") == 500
    expect supervisor().patch("/machines/{other}", `{"starts_empty":false}`).status() == 200
    expect open_cases() == 2
  })
}

test "correcting a machine's gas marks the cylinder that took it, and what that has filled since" {
  with_server(() => {
    (library, cylinder) = (new_building("Library"), large_cylinder("C", 5_000))
    (a, b) = (new_machine(library, "A"), new_machine(library, "B"))
    _ = created(recover_gas(cylinder, a, 3_000, days_ago: 10))
    _ = created(add_gas(cylinder, b, 500, days_ago: 5))

    expect not is_marked_after_patch("/machines/{a}", `{"gas":"R-22"}`)
    expect is_marked("/cylinders/{cylinder}") and is_marked("/machines/{b}")
    expect conflict(plan_recovery(supervisor(), cylinder, new_machine(library, "Third"), 100))
      == "mixed_gases"
  })
}

test "a machine that was topped up with what's now another gas is marked, whatever the request says" {
  with_server(() => {
    (_, cylinder, machine) = workshop()
    path = "/machines/{machine}"
    _ = created(add_gas(cylinder, machine, 500))
    expect is_marked_after_patch(path, `{"gas":"R-22","is_mixed":false}`)
      and not is_marked("/cylinders/{cylinder}")

    // A request that doesn't change the gas can clear it.
    expect not is_marked_after_patch(path, `{"gas":"r22","is_mixed":false}`)
    expect not is_marked_after_patch(path, `{"name":"Attic"}`)
  })
}

test "a correction skips a void job, one that moved nothing, and a cylinder with the new gas" {
  with_server(() => {
    (_, cylinder, machine) = workshop()
    expect void(created(recover_gas(cylinder, machine, 500))).status() == 204
    _ = created(recover_gas(cylinder, machine, 0))
    relabeled = large_cylinder("C-2", 0)
    _ = created(recover_gas(relabeled, machine, 500))
    expect is_marked_after_patch("/cylinders/{relabeled}", `{"gas":"R-22"}`)
    expect not is_marked_after_patch("/cylinders/{relabeled}", `{"is_mixed":false}`)

    expect not is_marked_after_patch("/machines/{machine}", `{"gas":"R-22"}`)
    expect not is_marked("/cylinders/{cylinder}") and not is_marked("/cylinders/{relabeled}")
  })
}

test "a building's machines are listed a hundred at a time, in the order of their ids" {
  with_server(() => {
    (library, gym) = (new_building("Library"), new_building("Gym"))
    ids = List.filled_by(101, n => new_machine(library, "M-{101 - n}"))
    _ = new_machine(gym, "Roof")

    first = supervisor().get("/machines?building_id={library}")
    expect ids.is_sorted() and ids_in(first) == ids[..100]

    last = supervisor().get("/machines?building_id={library}&after={first.text_at("next")}")
    expect ids_in(last) == ids[100..] and not last.contains(`"next"`)
  })
}

test "a machine that's moved needs a name that's free there, and takes its loss and its case along" {
  with_server(() => {
    (library, gym) = (new_building("Library"), new_building("Gym"))
    (machine, _) = (new_machine(library, "Roof"), new_machine(gym, "Roof"))
    case_id = add_gas(usual_cylinder(), machine, 1_500, days_ago: 5).int_at("open_case_id")

    (path, move) = ("/machines/{machine}", json.object().put("building_id", gym))
    expect conflict(supervisor().patch(path, move.finish())) == "name_taken"
    expect supervisor().patch(path, move.put("name", "Attic").finish()).status() == 200
    expect supervisor().get(path).int_at("open_case_id") == case_id

    report = supervisor().get("/reports/losses")
    figures = ["id", "lost_g", "open_cases", "machines.size"]
    expect figures.map(field => report.int_at("buildings.0.{field}")) == [gym, 1_500, 1, 1]
    expect figures.map(field => report.int_at("buildings.1.{field}")) == [library, 0, 0, 0]
  })
}

test "a mark that's set by hand only follows the gas that moves afterwards" {
  with_server(() => {
    (library, cylinder) = (new_building("Library"), usual_cylinder())
    machine = new_machine(library, "Roof")
    _ = created(recover_gas(cylinder, machine, 4_000, days_ago: 5))
    expect is_marked_after_patch("/machines/{machine}", `{"is_mixed":true}`)
    expect not is_marked("/cylinders/{cylinder}")
    _ = created(plan_recovery(supervisor(), cylinder, new_machine(library, "Attic"), 1_000))

    expect recover_gas(cylinder, machine, 1).json_at("warnings") == `["mixed_gases"]`
    expect is_marked("/cylinders/{cylinder}")
  })
}
