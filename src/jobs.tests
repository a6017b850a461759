import server/scenarios { kill, move_clock, start }
import ./scenes {
  conflict, plan_recovery, created, job, new_building, new_cylinder, new_machine, technician,
  with_server, workshop,
}

with scenarios

test "a repair counts only the gas that had leaked, whichever cylinders it uses" {
  with_server(() => {
    (ann, machine) =
      (technician("ann"), new_machine(new_building("Gym"), "Roof", starts_empty: true))
    (supply, spare) = (new_cylinder("C-1", 28_000), new_cylinder("C-2", 8_000))
    _ = created(job(ann, "add", supply, machine, 28_000, 18_000, "2027-02-27T12:00:00Z"))
    _ = created(job(ann, "recover", spare, machine, 8_000, 17_400))
    _ = created(job(ann, "add", spare, machine, 17_400, 8_100))
    expect ann.get("/machines/{machine}").int_at("lost_g") == 0

    _ = created(job(ann, "add", supply, machine, 18_000, 17_300))
    kill()
    start([])
    expect ann.get("/machines/{machine}").int_at("lost_g") == 600
    history = ann.get("/machines/{machine}/history")
    expect history.int_at("jobs.0.split.first_fill_g") == 10_000
    expect history.json_at("jobs.3.split") == `{"returned_g":100,"first_fill_g":0,"lost_g":600}`
  })
}

test "a loss drops out after 365 days, but recovered gas can be returned at any time" {
  with_server(() => {
    (ann, cylinder, machine) = workshop()
    _ = created(job(ann, "add", cylinder, machine, 20_000, 19_700, "2026-03-01T10:00:00Z"))
    _ = created(job(ann, "recover", cylinder, machine, 19_700, 24_700, "2026-03-01T11:00:00Z"))
    expect ann.get("/machines/{machine}").int_at("lost_g") == 300

    move_clock(3h)
    _ = created(job(ann, "add", cylinder, machine, 24_700, 19_700))
    expect ann.get("/machines").int_at("items.0.lost_g") == 0
  })
}

test "a recovery that's recorded late explains both the machine and the cylinder" {
  with_server(() => {
    (ann, cylinder, machine) = workshop()
    _ = created(job(ann, "add", cylinder, machine, 20_500, 20_000))
    expect ann.get("/machines/{machine}").int_at("lost_g") == 500
    expect ann.get("/cylinders/{cylinder}/history").int_at("balance.appeared_g") == 500

    _ = created(job(ann, "recover", cylinder, machine, 20_000, 20_500, "2027-02-27T12:00:00Z"))
    expect ann.get("/machines/{machine}").int_at("lost_g") == 0
    expect ann.get("/cylinders/{cylinder}/history").int_at("balance.appeared_g") == 0
  })
}

test "a job whose weights contradict its kind is refused" {
  with_server(() => {
    (ann, cylinder, machine) = workshop()
    expect job(ann, "add", cylinder, machine, 20_000, 20_001).text_at("code") == "wrong_direction"
    expect job(ann, "recover", cylinder, machine, 20_000, 19_999).text_at("code")
      == "wrong_direction"
    expect job(ann, "reclaim", cylinder, machine, 20_000, 19_000).status() == 400
    expect job(ann, "add", cylinder, machine + 1, 20_000, 19_000).status() == 404
    expect ann.get("/cylinders/{cylinder}").int_at("weight_g") == 20_000
  })
}

test "a retry doesn't record a job twice, even if a reply is lost" {
  with_server(() => {
    (ann, cylinder, machine) = workshop()
    retrying = ann.with_header("idempotency-key", "k")
    _ = simulate(only: [:lost_reply], () => job(retrying, "add", cylinder, machine, 20_000, 19_700))
    _ = created(job(retrying, "add", cylinder, machine, 20_000, 19_700))
    expect ann.get("/machines/{machine}").int_at("lost_g") == 300
  })
}

test "a job that overfilled a cylinder is recorded, with a warning" {
  with_server(() => {
    (ann, cylinder, machine) = workshop()
    expect job(ann, "recover", cylinder, machine, 20_000, 28_000).json_at("warnings") == "[]"
    overfilled = job(ann, "recover", cylinder, machine, 28_000, 28_001)
    expect overfilled.json_at("warnings") == `["over_fill_limit"]`
    expect ann.get("/cylinders/{cylinder}").int_at("room_g") == -1
  })
}

test "a mixture is followed wherever it goes, and no recovery can be planned with it" {
  with_server(() => {
    (ann, cylinder, machine) = workshop()
    (old_unit, clean) = (new_machine(1, "Old unit", "R-22"), new_cylinder("C-2", 8_000))
    expect job(ann, "recover", clean, old_unit, 8_000, 8_000).json_at("warnings") == "[]"

    mixed = job(ann, "recover", cylinder, old_unit, 20_000, 20_500)
    expect mixed.json_at("warnings") == `["mixed_gases"]`
    expect ann.get("/machines/{old_unit}").json_at("is_mixed") == "false"
    expect conflict(plan_recovery(ann, cylinder, machine, 100)) == "mixed_gases"

    spread = job(ann, "add", cylinder, machine, 20_500, 20_400)
    expect spread.json_at("warnings") == `["mixed_gases"]`
    expect conflict(plan_recovery(ann, clean, machine, 100)) == "mixed_gases"
    _ = created(plan_recovery(ann, clean, new_machine(1, "Attic"), 100))
  })
}

test "pure gas that's recorded late into a mixed cylinder doesn't spread its mark" {
  with_server(() => {
    (ann, cylinder, machine) = workshop()
    (old_unit, other) = (new_machine(1, "Old unit", "R-22"), new_machine(1, "Attic"))
    _ = created(job(ann, "add", cylinder, machine, 20_500, 20_000, "2027-02-23T12:00:00Z"))
    _ = created(job(ann, "recover", cylinder, old_unit, 20_000, 20_500))
    _ = created(job(ann, "recover", cylinder, other, 20_000, 20_500, "2027-02-22T12:00:00Z"))
    expect ann.get("/machines/{machine}").json_at("is_mixed") == "false"
  })
}

test "no recovery can be planned from a machine that a late job shows to hold a mixture" {
  with_server(() => {
    (ann, cylinder, machine) = workshop()
    (old_unit, clean) = (new_machine(1, "Old unit", "R-22"), new_cylinder("C-2", 8_000))
    _ = created(job(ann, "add", cylinder, machine, 20_500, 20_000, "2027-02-23T12:00:00Z"))
    _ = created(job(ann, "recover", cylinder, old_unit, 20_000, 20_500, "2027-02-22T12:00:00Z"))
    expect conflict(plan_recovery(ann, clean, machine, 100)) == "mixed_gases"
  })
}
