import server/scenarios
import ./scenes {
  conflict, created, job, new_machine, plan_recovery, weigh, workshop, cylinder_body, new_cylinder,
  is_marked_after_patch, large_cylinder, new_building, supervisor, void, with_server,
  usual_cylinder,
}

with scenarios

test "a cylinder is registered once, at a weight and a time that are possible" {
  with_server(() => {
    id = new_cylinder("C-1", 20_000)
    expect supervisor().get("/cylinders/{id}").int_at("opening_g") == 20_000
    expect conflict(supervisor().post("/cylinders", cylinder_body("C-1", 20_000))) == "serial_taken"

    too_light = supervisor().post("/cylinders", cylinder_body("C-2", 7_999))
    expect too_light.status() == 400 and too_light.text_at("code") == "under_tare"
    for opened_at in ["2027-03-02T00:00:00Z", "0000-01-01T00:00:00Z"] {
      reply = supervisor().post("/cylinders", cylinder_body("C-2", 8_000, opened_at: opened_at))
      expect reply.status() == 400 and reply.text_at("field") == "opened_at"
    }

    expect supervisor().get("/cylinders").int_at("items.size") == 1
  })
}

test "a mixed cylinder is used again once a supervisor has cleared it" {
  with_server(() => {
    (ann, cylinder, _) = workshop()
    old_unit = new_machine(1, "Old unit", "R-22")
    _ = created(job(ann, "recover", cylinder, old_unit, 20_000, 20_500))
    _ = created(
      supervisor().post("/cylinders/{cylinder}/reclaims", `{"before_g":20500,"after_g":8000}`)
    )

    expect supervisor().patch("/cylinders/{cylinder}", `{"gas":"R-22"}`).status() == 200
    expect conflict(plan_recovery(ann, cylinder, old_unit, 100)) == "mixed_gases"
    expect supervisor().patch("/cylinders/{cylinder}", `{"is_mixed":false}`).status() == 200
    _ = created(plan_recovery(ann, cylinder, old_unit, 20_000))
  })
}

test "a correction can't contradict a cylinder's history" {
  with_server(() => {
    (id, _) = (new_cylinder("C-1", 20_000), new_cylinder("C-2", 20_000))
    _ = created(weigh(supervisor(), id, 8_200))
    path = "/cylinders/{id}"
    expect supervisor().patch(path, `{"tare_g":8201}`).text_at("code") == "under_tare"
    expect supervisor().patch(path, `{"opening_g":8200}`).status() == 400
    expect conflict(supervisor().patch(path, `{"serial":"C-2"}`)) == "serial_taken"
    expect supervisor().patch(path, `{"tare_g":8200,"fill_limit_g":900}`).status() == 200
    expect supervisor().get(path).int_at("room_g") == 900
  })
}

test "a cylinder that's relabeled with gas in it takes no plan until its mark is cleared" {
  with_server(() => {
    (id, old_unit) =
      (large_cylinder("C-1", 12_000), new_machine(new_building("Gym"), "Roof", "R-22"))
    expect not is_marked_after_patch("/cylinders/{id}", `{"gas":"r410a"}`)
    expect is_marked_after_patch("/cylinders/{id}", `{"gas":"R-22","is_mixed":false}`)
    expect conflict(plan_recovery(supervisor(), id, old_unit, 100)) == "mixed_gases"
    expect not is_marked_after_patch("/cylinders/{id}", `{"is_mixed":false}`)
    _ = created(plan_recovery(supervisor(), id, old_unit, 100))

    empty = large_cylinder("C-2", 0)
    expect not is_marked_after_patch("/cylinders/{empty}", `{"gas":"R-22"}`)
    _ = created(plan_recovery(supervisor(), empty, old_unit, 100))
  })
}

test "a relabeled cylinder is empty if its latest weight is its tare, both as it was and as it's sent" {
  (weight_g, tare_g) = (each(8_000, 8_001), each(7_999, 8_000, 8_001))
  with_server(() => {
    id = large_cylinder("C-1", 12_000)
    _ = created(weigh(supervisor(), id, weight_g))
    _ = created(weigh(supervisor(), id, 9_000, done_at: "2027-01-01T00:00:00Z"))
    expect void(created(weigh(supervisor(), id, 10_000))).status() == 204

    (path, body) = ("/cylinders/{id}", "\{\"gas\":\"R-22\",\"tare_g\":{tare_g}}")
    if weight_g < tare_g {
      expect supervisor().patch(path, body).text_at("code") == "under_tare"
    } else {
      expect is_marked_after_patch(path, body) == ((weight_g, tare_g) != (8_000, 8_000))
    }
  })
}

test "relabeling a cylinder doesn't mark the machines that it has filled" {
  with_server(() => {
    (ann, cylinder, machine) = workshop()
    _ = created(job(ann, "add", cylinder, machine, 20_000, 19_500))
    expect is_marked_after_patch("/cylinders/{cylinder}", `{"gas":"R-22"}`)
    expect ann.get("/machines/{machine}").json_at("is_mixed") == "false"
  })
}

test "a relabeling goes by the latest weight, even if the room goes by a heavier one" {
  with_server(() => {
    (id, machine) = (usual_cylinder(), new_machine(new_building("Library"), "Roof"))
    now = Clock.now()
    _ = created(weigh(supervisor(), id, 8_000, "{now}"))
    _ = created(job(supervisor(), "recover", id, machine, 8_000, 12_000, "{now - 30s}"))
    shown = supervisor().get("/cylinders/{id}")
    expect shown.int_at("weight_g") == 8_000 and shown.int_at("room_g") == 16_000
    expect not is_marked_after_patch("/cylinders/{id}", `{"gas":"R-22"}`)
  })
}
