import json
import server/scenarios { Reply, TestClient }
import ./scenes {
  created, new_cylinder, supervisor, technician, weigh, with_server, job, new_building, new_machine,
  usual_cylinder,
}

with scenarios

fn post_weights(client: TestClient, path: Str, before_g: Int, after_g: Int) -> Reply {
  client.post(path, json.object().put("before_g", before_g).put("after_g", after_g).finish())
}

test "a refill and a reclaim explain a change of weight, and a check doesn't" {
  with_server(() => {
    (ann, id) = (technician("ann"), new_cylinder("C-1", 9_000))
    _ = created(post_weights(supervisor(), "/cylinders/{id}/refills", 9_000, 25_000))
    _ = created(weigh(ann, id, 24_700))
    _ = created(post_weights(supervisor(), "/cylinders/{id}/reclaims", 24_700, 8_000))

    history = ann.get("/cylinders/{id}/history")
    expect json.decode<ledger.Balance>(history.json_at("balance")) == ledger.Balance {
      opening_g: 9_000,
      refilled_g: 16_000,
      vanished_g: 300,
      reclaimed_g: 16_700,
      closing_g: 8_000,
    }

    expect history.int_at("entries.1.gap.vanished_g") == 300
    expect history.int_at("entries.1.recorded_by") == 2
    expect ann.get("/cylinders/{id}").int_at("weight_g") == 8_000
  })
}

test "a weighing that's recorded late takes its place in the history" {
  with_server(() => {
    (ann, id) = (technician("ann"), new_cylinder("C-1", 9_000))
    _ = created(weigh(ann, id, 8_500))
    _ = created(weigh(ann, id, 8_900, done_at: "2026-06-01T00:00:00Z"))
    history = ann.get("/cylinders/{id}/history")
    expect history.int_at("entries.0.gap.vanished_g") == 100
    expect history.int_at("entries.1.gap.vanished_g") == 400
    expect ann.get("/cylinders").int_at("items.0.contents_g") == 500
  })
}

test "an impossible weighing is refused" {
  with_server(() => {
    (ann, id) = (technician("ann"), new_cylinder("C-1", 9_000))
    backward = post_weights(supervisor(), "/cylinders/{id}/refills", 9_000, 8_999)
    expect backward.text_at("code") == "wrong_direction"
    expect weigh(ann, id, 7_999).text_at("code") == "under_tare"
    expect weigh(ann, id, 9_000, done_at: "2023-12-31T23:59:59Z").text_at("code")
      == "before_opening"
    expect weigh(ann, id, 9_000, done_at: "2027-03-02T00:00:00Z").text_at("field") == "done_at"
    expect weigh(ann, id + 1, 9_000).status() == 404
    expect ann.get("/cylinders/{id}/history").int_at("entries.size") == 0
  })
}

test "a refill past the fill limit gives no warning, and a job that leaves it over does" {
  with_server(() => {
    (ann, cylinder) = (technician("ann"), usual_cylinder())
    machine = new_machine(new_building("Library"), "Roof")
    refill = post_weights(supervisor(), "/cylinders/{cylinder}/refills", 15_000, 29_000)
    expect refill.status() == 201 and not refill.contains("warnings")

    expect job(ann, "add", cylinder, machine, 29_000, 28_500).json_at("warnings")
      == `["over_fill_limit"]`
    expect job(ann, "add", cylinder, machine, 28_500, 28_000).json_at("warnings") == "[]"
  })
}
