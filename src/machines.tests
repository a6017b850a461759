import server/scenarios
import ./scenes {
  conflict, created, job, open_cases, workshop, machine_body, new_building, new_machine, supervisor,
  with_server,
}

with scenarios

test "machines are listed by building, with one spelling of their gas" {
  with_server(() => {
    (library, gym) = (new_building("Library"), new_building("Gym"))
    _ = new_machine(library, "Roof")
    id = new_machine(gym, "Roof", gas: "r 134a")
    listed = supervisor().get("/machines?building_id={gym}")
    expect listed.int_at("items.size") == 1 and listed.int_at("items.0.id") == id
    expect supervisor().get("/machines/{id}").text_at("gas") == "R134A"
  })
}

test "a machine needs a building, a name of its own there, a gas and a charge" {
  with_server(() => {
    library = new_building("Library")
    _ = new_machine(library, "Roof")
    expect conflict(supervisor().post("/machines", machine_body(library, "Roof"))) == "name_taken"
    expect supervisor().post("/machines", machine_body(99, "Attic")).status() == 404
    expect supervisor().post("/machines", machine_body(library, "Attic", gas: "")).status() == 400
    no_charge = machine_body(library, "Attic", full_charge_g: 0)
    expect supervisor().post("/machines", no_charge).status() == 400
  })
}

test "correcting a machine's charge, or how it started, opens the case that it should have had" {
  with_server(() => {
    (ann, cylinder, machine) = workshop()
    other = new_machine(1, "Attic", starts_empty: true)
    _ = created(job(ann, "add", cylinder, machine, 20_000, 19_200))
    _ = created(job(ann, "add", cylinder, other, 19_200, 17_000))
    expect supervisor().patch("/machines/{machine}", `{"gas":"r-32"}`).text_at("gas") == "R32"
    expect conflict(supervisor().patch("/machines/{machine}", `{"name":"Attic"}`)) == "name_taken"
    expect open_cases() == 0

    expect supervisor().patch("/machines/{machine}", `{"full_charge_g":5000}`).status() == 200
    expect open_cases() == 1 and ann.get("/machines/{machine}").int_at("limit_g") == 500
    expect supervisor().patch("/machines/{other}", `{"starts_empty":false}`).status() == 200
    expect open_cases() == 2
  })
}
