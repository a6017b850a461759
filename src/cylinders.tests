import server/scenarios
import ./scenes {
  conflict, created, job, new_machine, plan_recovery, weigh, workshop, cylinder_body, new_cylinder,
  supervisor, with_server,
}

with scenarios

test "a cylinder is registered once, at a weight and a time that are possible" {
  with_server(() => {
    id = new_cylinder("C-1", 20_000)
    expect supervisor().get("/cylinders/{id}").int_at("opening_g") == 20_000
    expect conflict(supervisor().post("/cylinders", cylinder_body("C-1", 20_000))) == "serial_taken"

    too_light = supervisor().post("/cylinders", cylinder_body("C-2", 7_999))
    expect too_light.status() == 400 and too_light.text_at("code") == "under_tare"
    for opened_at in ["2027-03-02T00:00:00Z", "0000-01-01T00:00:00Z"] {
      reply = supervisor().post("/cylinders", cylinder_body("C-2", 8_000, opened_at: opened_at))
      expect reply.status() == 400 and reply.text_at("field") == "opened_at"
    }

    expect supervisor().get("/cylinders").int_at("items.size") == 1
  })
}

test "a mixed cylinder is used again once a supervisor has cleared it" {
  with_server(() => {
    (ann, cylinder, _) = workshop()
    old_unit = new_machine(1, "Old unit", "R-22")
    _ = created(job(ann, "recover", cylinder, old_unit, 20_000, 20_500))
    _ = created(
      supervisor().post("/cylinders/{cylinder}/reclaims", `{"before_g":20500,"after_g":8000}`)
    )

    expect supervisor().patch("/cylinders/{cylinder}", `{"gas":"R-22"}`).status() == 200
    expect conflict(plan_recovery(ann, cylinder, old_unit, 100)) == "mixed_gases"
    expect supervisor().patch("/cylinders/{cylinder}", `{"is_mixed":false}`).status() == 200
    _ = created(plan_recovery(ann, cylinder, old_unit, 20_000))
  })
}

test "a correction can't contradict a cylinder's history" {
  with_server(() => {
    (id, _) = (new_cylinder("C-1", 20_000), new_cylinder("C-2", 20_000))
    _ = created(weigh(supervisor(), id, 8_200))
    path = "/cylinders/{id}"
    expect supervisor().patch(path, `{"tare_g":8201}`).text_at("code") == "under_tare"
    expect supervisor().patch(path, `{"opening_g":8200}`).status() == 400
    expect conflict(supervisor().patch(path, `{"serial":"C-2"}`)) == "serial_taken"
    expect supervisor().patch(path, `{"tare_g":8200,"fill_limit_g":900}`).status() == 200
    expect supervisor().get(path).int_at("room_g") == 900
  })
}
