import server/scenarios
import ./scenes {
  conflict, created, job, open_cases, supervisor, void, weigh, with_server, workshop,
}

with scenarios

test "a voided job stays on record, and counts for neither its machine nor its cylinder" {
  with_server(() => {
    (ann, cylinder, machine) = workshop()
    id = created(job(ann, "add", cylinder, machine, 20_000, 19_100))
    expect void(id).status() == 204
    expect conflict(void(id)) == "already_void" and void(id + 1).status() == 404

    expect ann.get("/machines/{machine}").int_at("lost_g") == 0
    expect ann.get("/cylinders/{cylinder}").int_at("weight_g") == 20_000
    expect ann.get("/cylinders/{cylinder}/history").int_at("entries.size") == 0
    listed = supervisor().get("/entries/voided")
    expect listed.int_at("items.0.entry.after_g") == 19_100
    expect listed.text_at("items.0.reason") == "Mistyped."
      and listed.int_at("items.0.voided_by") == 1
  })
}

test "voiding a recovery uncovers the leak that it excused, and the weight that it explained" {
  with_server(() => {
    (ann, cylinder, machine) = workshop()
    id = created(job(ann, "recover", cylinder, machine, 20_000, 22_000))
    _ = created(job(ann, "add", cylinder, machine, 22_000, 20_000))
    expect open_cases() == 0

    expect void(id).status() == 204 and open_cases() == 1
    expect ann.get("/cylinders/{cylinder}/history").int_at("balance.appeared_g") == 2_000
  })
}

test "a mistyped check can be voided, with a reason" {
  with_server(() => {
    (ann, cylinder, _) = workshop()
    id = created(weigh(ann, cylinder, 10_000))
    expect supervisor().post("/entries/{id}/void", `{"reason":" "}`).status() == 400
    expect void(id).status() == 204
    expect ann.get("/cylinders/{cylinder}/history").int_at("balance.vanished_g") == 0
  })
}

test "a void opens a case for a year that has ended since the voided job" {
  with_server(() => {
    (ann, cylinder, machine) = workshop()
    _ = created(job(ann, "add", cylinder, machine, 20_000, 19_400, "2026-01-01T00:00:00Z"))
    id = created(job(ann, "recover", cylinder, machine, 19_400, 20_000, "2026-06-01T00:00:00Z"))
    _ = created(job(ann, "add", cylinder, machine, 20_000, 19_400, "2026-06-02T00:00:00Z"))
    expect open_cases() == 0

    expect void(id).status() == 204 and ann.get("/machines/{machine}").int_at("lost_g") == 600
    case = ann.get("/cases/1")
    expect case.int_at("lost_g") == 1_200
      and case.text_at("passed_at") == "2026-06-02T00:00:00.000Z"
  })
}
