import server/scenarios
import ./scenes {
  conflict, created, job, open_cases, supervisor, void, weigh, with_server, workshop, is_marked,
  new_building, new_machine, plan_recovery, technician, usual_cylinder,
}

with scenarios

test "a voided job stays on record, and counts for neither its machine nor its cylinder" {
  with_server(() => {
    (ann, cylinder, machine) = workshop()
    id = created(job(ann, "add", cylinder, machine, 20_000, 19_100))
    expect void(id).status() == 204
    expect conflict(void(id)) == "already_void" and void(id + 1).status() == 404

    expect ann.get("/machines/{machine}").int_at("lost_g") == 0
    expect ann.get("/cylinders/{cylinder}").int_at("weight_g") == 20_000
    expect ann.get("/cylinders/{cylinder}/history").int_at("entries.size") == 0
    listed = supervisor().get("/entries/voided")
    expect listed.int_at("items.0.entry.after_g") == 19_100
    expect listed.text_at("items.0.reason") == "Mistyped."
      and listed.int_at("items.0.voided_by") == 1
  })
}

test "voiding a recovery uncovers the leak that it excused, and the weight that it explained" {
  with_server(() => {
    (ann, cylinder, machine) = workshop()
    id = created(job(ann, "recover", cylinder, machine, 20_000, 22_000))
    _ = created(job(ann, "add", cylinder, machine, 22_000, 20_000))
    expect open_cases() == 0

    expect void(id).status() == 204 and open_cases() == 1
    expect ann.get("/cylinders/{cylinder}/history").int_at("balance.appeared_g") == 2_000
  })
}

test "a mistyped check can be voided, with a reason" {
  with_server(() => {
    (ann, cylinder, _) = workshop()
    id = created(weigh(ann, cylinder, 10_000))
    expect supervisor().post("/entries/{id}/void", `{"reason":" "}`).status() == 400
    expect void(id).status() == 204
    expect ann.get("/cylinders/{cylinder}/history").int_at("balance.vanished_g") == 0
  })
}

test "a void opens a case for a year that has ended since the voided job" {
  with_server(() => {
    (ann, cylinder, machine) = workshop()
    _ = created(job(ann, "add", cylinder, machine, 20_000, 19_400, "2026-01-01T00:00:00Z"))
    id = created(job(ann, "recover", cylinder, machine, 19_400, 20_000, "2026-06-01T00:00:00Z"))
    _ = created(job(ann, "add", cylinder, machine, 20_000, 19_400, "2026-06-02T00:00:00Z"))
    expect open_cases() == 0

    expect void(id).status() == 204 and ann.get("/machines/{machine}").int_at("lost_g") == 600
    case = ann.get("/cases/1")
    expect case.int_at("lost_g") == 1_200
      and case.text_at("passed_at") == "2026-06-02T00:00:00.000Z"
  })
}

test "voiding a recovery doesn't reopen its plan, or clear its mark" {
  with_server(() => {
    (ann, cylinder, library) = (technician("ann"), usual_cylinder(), new_building("Library"))
    machine = new_machine(library, "Roof")
    plan = created(plan_recovery(ann, cylinder, machine, 5_000))
    recovery = created(job(ann, "recover", cylinder, machine, 15_000, 19_000))
    expect void(recovery).status() == 204
    shown = ann.get("/plans/{plan}")
    expect shown.text_at("status") == "done" and shown.int_at("job_id") == recovery
    expect ann.get("/cylinders/{cylinder}").int_at("room_g") == 13_000

    old_unit = new_machine(library, "Old unit", "R-22")
    expect void(created(job(ann, "recover", cylinder, old_unit, 15_000, 16_000))).status() == 204
    expect is_marked("/cylinders/{cylinder}")
  })
}
