import tasks
import server/scenarios
import ./scenes {
  conflict, created, job, new_cylinder, new_machine, plan_recovery, supervisor, technician, weigh,
  with_server, workshop, is_marked_after_patch, new_building, usual_cylinder,
}

with scenarios

// The workshop's cylinder has room for 8 kg.

test "a plan is refused if it would mix gases, even in an empty cylinder" {
  with_server(() => {
    (ann, _, machine) = workshop()
    expect conflict(plan_recovery(ann, new_cylinder("C-2", 8_000, "R-22"), machine, 1))
      == "mixed_gases"
    _ = created(plan_recovery(ann, new_cylinder("C-3", 8_000, "r410a"), machine, 1))
  })
}

test "a plan may fill a cylinder to its limit, and not a gram more" {
  with_server(() => {
    (ann, cylinder, machine) = workshop()
    _ = created(weigh(ann, cylinder, 21_000))
    refused = plan_recovery(ann, cylinder, machine, 7_001)
    expect conflict(refused) == "over_fill_limit" and refused.contains("room for 7000 g")
    id = created(plan_recovery(ann, cylinder, machine, 7_000))
    expect not ann.get("/plans/{id}").contains("hazard")
  })
}

test "a plan holds its room until its maker or a supervisor cancels it" {
  with_server(() => {
    (ann, cylinder, machine) = workshop()
    (bo, other) = (technician("bo"), new_machine(1, "Attic"))
    id = created(plan_recovery(ann, cylinder, machine, 5_000))
    expect conflict(plan_recovery(bo, cylinder, machine, 1)) == "already_planned"
    expect conflict(plan_recovery(bo, cylinder, other, 3_001)) == "over_fill_limit"
    expect bo.post("/plans/{id}/cancel", "").status() == 403

    expect ann.post("/plans/{id}/cancel", "").text_at("status") == "canceled"
    expect conflict(ann.post("/plans/{id}/cancel", "")) == "not_open"
    second = created(plan_recovery(bo, cylinder, other, 8_000))
    expect supervisor().post("/plans/{second}/cancel", "").status() == 200
    expect ann.get("/plans?status=open").int_at("items.size") == 0
  })
}

test "a recovery finishes its own plan, and what it really took replaces what was held" {
  with_server(() => {
    (ann, cylinder, machine) = workshop()
    id = created(plan_recovery(ann, cylinder, machine, 5_000))
    _ = created(job(ann, "recover", cylinder, machine, 20_000, 20_100, "2027-02-01T00:00:00Z"))
    _ = created(job(ann, "add", cylinder, machine, 20_100, 19_900))
    _ = created(job(ann, "recover", cylinder, new_machine(1, "Attic"), 19_900, 20_000))
    expect ann.get("/cylinders/{cylinder}").int_at("room_g") == 3_000

    job_id = created(job(ann, "recover", cylinder, machine, 20_000, 24_000))
    expect ann.get("/plans/{id}").int_at("job_id") == job_id
    expect ann.get("/cylinders/{cylinder}").int_at("room_g") == 4_000
  })
}

test "a plan shows a hazard once an unplanned job has taken its room" {
  with_server(() => {
    (ann, cylinder, machine) = workshop()
    _ = created(plan_recovery(ann, cylinder, machine, 5_000))
    _ = created(job(ann, "recover", cylinder, new_machine(1, "Attic"), 20_000, 23_001))
    expect ann.get("/plans?cylinder_id={cylinder}").text_at("items.0.hazard") == "over_fill_limit"
  })
}

test "when three people plan at once, only as many as fit are accepted" {
  with_server(() => {
    (ann, cylinder, first) = workshop()
    people = [ann, technician("bo"), technician("cy")]
    sources = [first, new_machine(1, "Attic"), new_machine(1, "Cellar")]
    statuses = simulate(only: [], () => {
      tasks.map_index(3, i => plan_recovery(people[i], cylinder, sources[i], 3_000).status())
    })

    expect statuses.sorted() == [201, 201, 409]
    expect supervisor().get("/cylinders/{cylinder}").int_at("reserved_g") == 6_000
  })
}

fn hazards(plan_ids: [Int]) -> List<Text> {
  plan_ids.map(id => {
    shown = supervisor().get("/plans/{id}")
    if shown.contains("hazard") { shown.text_at("hazard") } else { "" }
  })
}

test "every plan into a cylinder shows a hazard while its limit is too low or it's marked" {
  with_server(() => {
    (library, cylinder) = (new_building("Library"), usual_cylinder())
    path = "/cylinders/{cylinder}"
    ids = [
      created(plan_recovery(supervisor(), cylinder, new_machine(library, "Roof"), 6_000)),
      created(plan_recovery(supervisor(), cylinder, new_machine(library, "Attic"), 7_000)),
    ]
    expect hazards(ids) == ["", ""] and supervisor().get(path).int_at("room_g") == 0

    expect supervisor().patch(path, `{"fill_limit_g":19999}`).status() == 200
    expect supervisor().get(path).int_at("room_g") == -1
    expect hazards(ids) == ["over_fill_limit", "over_fill_limit"]

    expect is_marked_after_patch(path, `{"is_mixed":true}`)
    expect hazards(ids) == ["mixed_gases", "mixed_gases"]

    expect not is_marked_after_patch(path, `{"is_mixed":false,"fill_limit_g":20000}`)
    expect hazards(ids) == ["", ""]
  })
}
