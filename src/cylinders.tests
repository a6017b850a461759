import server/scenarios
import ./scenes { conflict, cylinder_body, new_cylinder, supervisor, with_server }

with scenarios

test "a cylinder is registered once, at a weight and a time that are possible" {
  with_server(() => {
    id = new_cylinder("C-1", 20_000)
    expect supervisor().get("/cylinders/{id}").int_at("opening_g") == 20_000
    expect conflict(supervisor().post("/cylinders", cylinder_body("C-1", 20_000))) == "serial_taken"

    too_light = supervisor().post("/cylinders", cylinder_body("C-2", 7_999))
    expect too_light.status() == 400 and too_light.text_at("code") == "under_tare"
    for opened_at in ["2027-03-02T00:00:00Z", "0000-01-01T00:00:00Z"] {
      reply = supervisor().post("/cylinders", cylinder_body("C-2", 8_000, opened_at: opened_at))
      expect reply.status() == 400 and reply.text_at("field") == "opened_at"
    }

    expect supervisor().get("/cylinders").int_at("items.size") == 1
  })
}
