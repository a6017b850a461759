import server/scenarios
import ./scenes {
  created, job, new_building, new_cylinder, new_machine, supervisor, technician, weigh, with_server,
  workshop,
}

with scenarios

test "losses are added up by building, with the worst first" {
  with_server(() => {
    (ann, cylinder, library_roof) = workshop()
    (_, gym) = (new_building("Chapel"), new_building("Gym"))
    (pool, court) = (new_machine(gym, "Pool"), new_machine(gym, "Court"))
    sauna = new_machine(gym, "Sauna", starts_empty: true)
    _ = created(job(ann, "add", cylinder, library_roof, 20_000, 19_500, "2025-01-01T00:00:00Z"))
    _ = created(job(ann, "add", cylinder, library_roof, 19_500, 19_200))
    _ = created(job(ann, "add", cylinder, pool, 19_200, 19_000))
    _ = created(job(ann, "add", cylinder, court, 19_000, 17_500))
    _ = created(job(ann, "add", cylinder, sauna, 17_500, 8_000))

    report = supervisor().get("/reports/losses")
    expect report.int_at("lost_g") == 2_000
    expect [0, 1, 2].map(at => report.text_at("buildings.{at}.name"))
      == ["Gym", "Library", "Chapel"]
    expect [0, 1, 2].map(at => report.int_at("buildings.{at}.lost_g")) == [1_700, 300, 0]
    expect report.int_at("buildings.0.open_cases") == 1
    expect report.int_at("buildings.0.machines.size") == 2
    expect report.text_at("buildings.0.machines.0.name") == "Court"
  })
}

test "weight that vanished is shown with the weighings on each side of it" {
  with_server(() => {
    (ann, cylinder, machine) = workshop()
    (bo, other, sound) = (technician("bo"), new_cylinder("C-2", 9_000), new_cylinder("C-3", 9_000))
    _ = created(job(ann, "add", cylinder, machine, 20_000, 19_900, "2027-01-01T00:00:00Z"))
    _ = created(job(bo, "add", cylinder, machine, 19_650, 19_600, "2027-02-01T00:00:00Z"))
    _ = created(weigh(ann, other, 8_000, done_at: "2025-01-01T00:00:00Z"))
    _ = created(weigh(ann, other, 8_001))
    _ = created(weigh(ann, sound, 9_000))

    report = supervisor().get("/reports/vanished")
    expect report.int_at("vanished_g") == 250 and report.int_at("appeared_g") == 1
    expect report.int_at("cylinders.size") == 2 and report.int_at("cylinders.0.gaps.size") == 1
    expect report.json_at("cylinders.0.gaps.0.left")
      == `{"weight_g":19900,"at":"2027-01-01T00:00:00.000Z","entry_id":1,"by":2}`
    expect report.json_at("cylinders.0.gaps.0.found")
      == `{"weight_g":19650,"at":"2027-02-01T00:00:00.000Z","entry_id":2,"by":3}`

    longer = supervisor().get("/reports/vanished?since=2025-01-01T00:00:00Z")
    expect longer.int_at("vanished_g") == 1_250 and longer.text_at("cylinders.0.serial") == "C-2"
    expect longer.json_at("cylinders.0.gaps.0.left")
      == `{"weight_g":9000,"at":"2024-01-01T00:00:00.000Z"}`
  })
}
