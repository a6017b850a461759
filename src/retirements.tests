// Scrapping a machine, and what it's then found to have lost.
import json
import server/scenarios { move_clock }
import ./scenes {
  reported, ids_in, cylinder_and_machine, add_gas, close_false_alarm, conflict, created,
  final_figures, job, large_cylinder, lost_g, machine_body, new_building, new_cylinder, new_machine,
  open_cases, plan_recovery, put_limit, recover_gas, retire, supervisor, technician, void,
  with_server,
}

with scenarios

fn retire_at(machine: Int, at: Str) -> scenarios.Reply {
  body = json.object().put("reason", "Scrapped.").put("retired_at", at)
  supervisor().post("/machines/{machine}/retire", body.finish())
}

fn listed(query: Str) -> List<Int> { ids_in(supervisor().get("/machines{query}")) }

test "what wasn't recovered from a scrapped machine is lost, and later entries rework that" {
  with_server(() => {
    (cylinder, machine) = cylinder_and_machine()
    path = "/machines/{machine}"
    _ = created(add_gas(cylinder, machine, 400, days_ago: 30))
    recovery = created(recover_gas(cylinder, machine, 3_000, days_ago: 10))
    expect technician("ann").post("{path}/retire", `{"reason":"Scrapped."}`).status() == 403
    expect not supervisor().get(path).contains("retire")

    at = "2027-02-20T09:00:00.000Z"
    retired = retire_at(machine, at)
    expect retired.status() == 200 and retired.body == supervisor().get(path).body
    expect retired.json_at("retirement")
      == `{"reason":"Scrapped.","retired_at":"`
        + at
        + `","handed_over_g":0,"retired_by":1,`
        + `"final_loss_g":7000,"surplus_g":0}`
    expect retired.int_at("lost_g") == 7_400 and retired.int_at("out_g") == 3_000
    expect supervisor().get("/machines").json_at("items.0") == retired.body
    report = supervisor().get("/reports/losses")
    expect report.int_at("buildings.0.lost_g") == 7_400
    expect report.json_at("buildings.0.machines.0") == retired.body
    expect conflict(retire(machine, days_ago: 20)) == "retired"

    replacement = new_machine(1, "Roof")
    expect listed("?status=retired") == [machine] and listed("?status=in_service") == [replacement]
    expect listed("") == [machine, replacement]

    expect conflict(add_gas(cylinder, machine, 100)) == "retired"
    other_gas = new_cylinder("C-2", 8_000, "R-22")
    expect conflict(plan_recovery(supervisor(), other_gas, machine, 100)) == "retired"

    _ = created(recover_gas(cylinder, machine, 6_500, days_ago: 10))
    expect final_figures(machine) == (500, 0) and lost_g(machine) == 900
    expect void(recovery).status() == 204
    expect final_figures(machine) == (3_500, 0) and lost_g(machine) == 3_900
    expect supervisor().patch(path, `{"full_charge_g":6000}`).status() == 200
    expect final_figures(machine) == (0, 500) and lost_g(machine) == 400
    expect open_cases() == 0
  })
}

test "a machine can't be retired as of a time before one of its jobs, unless that's void" {
  with_server(() => {
    (cylinder, machine) = cylinder_and_machine()
    recovery = recover_gas(cylinder, machine, 12_000, days_ago: 3)
    expect conflict(retire(machine, days_ago: 4)) == "later_jobs"
    done_at = json.decode<Moment>(recovery.json_at("done_at"))
    expect conflict(retire_at(machine, "{done_at - 1ms}")) == "later_jobs"

    nothing = created(add_gas(cylinder, machine, 0))
    expect conflict(retire_at(machine, "{done_at}")) == "later_jobs"
    expect void(nothing).status() == 204 and retire_at(machine, "{done_at}").status() == 200
    expect final_figures(machine) == (0, 2_000)
  })
}

test "a job is recorded up to the millisecond of its machine's retirement, and no later" {
  with_server(() => {
    (cylinder, machine) = cylinder_and_machine()
    expect retire_at(machine, "2027-02-01T00:00:00.0009Z").status() == 200
    (last, late) = ("2027-02-01T00:00:00.0005Z", "2027-02-01T00:00:00.001Z")
    _ = created(job(supervisor(), "recover", cylinder, machine, 58_000, 59_000, last))
    for kind in ["add", "recover"] {
      expect conflict(job(supervisor(), kind, cylinder, machine, 59_000, 59_000, late)) == "retired"
    }

    expect supervisor().get("/cylinders/{cylinder}/history").int_at("entries.size") == 1
  })
}

test "retiring a machine cancels its open plans, and no others" {
  with_server(() => {
    (cylinder, machine) = cylinder_and_machine()
    (ann, spare) = (technician("ann"), new_cylinder("C-2", 8_000))
    done = created(plan_recovery(ann, cylinder, machine, 100))
    _ = created(recover_gas(cylinder, machine, 0))
    (first, second) = (
      created(plan_recovery(ann, cylinder, machine, 5_000)),
      created(plan_recovery(ann, spare, machine, 500)),
    )
    other = created(plan_recovery(ann, spare, new_machine(1, "Attic"), 700))

    expect retire(machine, handed_over_g: 10_000).status() == 200
    expect [done, first, second, other].map(id => ann.get("/plans/{id}").text_at("status"))
      == ["done", "canceled", "canceled", "open"]
    expect ann.get("/cylinders/{cylinder}").int_at("reserved_g") == 0
    expect final_figures(machine) == (0, 0)
    expect reported("id", "lost_g") == []
  })
}

test "only machines in service compete for a name" {
  with_server(() => {
    (_, first) = cylinder_and_machine()
    expect retire(first).status() == 200
    second = new_machine(1, "Attic")
    expect supervisor().patch("/machines/{second}", `{"name":"Roof"}`).status() == 200
    expect conflict(supervisor().post("/machines", machine_body(1, "Roof"))) == "name_taken"

    _ = new_machine(1, "Cellar")
    expect supervisor().patch("/machines/{first}", `{"name":"Cellar"}`).status() == 200
    expect supervisor().patch("/machines/{first}", `{"building_id":99}`).status() == 404
    expect listed("?status=retired&building_id=1") == [first]
    expect supervisor().get("/machines?status=scrapped").status() == 400
  })
}

test "a retirement needs a machine, a reason, a time that has come and a possible weight" {
  with_server(() => {
    (_, machine) = cylinder_and_machine()
    expect retire(99).status() == 404
    expect supervisor().post("/machines/{machine}/retire", `{"reason":" "}`).status() == 400
    expect retire(machine, days_ago: -1).status() == 400
    expect retire(machine, handed_over_g: -1).status() == 400
    expect retire(machine, handed_over_g: 2_500).status() == 200
    expect final_figures(machine) == (7_500, 0)
  })
}

test "a machine that starts empty has no charge, its first fill, or its full charge" {
  with_server(() => {
    (cylinder, _) = cylinder_and_machine()
    [unused, long_pipes, precharged] =
      ["A", "B", "C"].map(name => new_machine(1, name, starts_empty: true)) else panic("three")
    _ = created(add_gas(cylinder, long_pipes, 11_500, days_ago: 100))
    _ = created(add_gas(cylinder, precharged, 1_200, days_ago: 100))
    _ = created(recover_gas(cylinder, long_pipes, 11_000, days_ago: 1))
    _ = created(recover_gas(cylinder, precharged, 9_000, days_ago: 1))

    for machine in [unused, long_pipes, precharged] { expect retire(machine).status() == 200 }
    expect final_figures(unused) == (0, 0)
    expect final_figures(long_pipes) == (500, 0)
    expect final_figures(precharged) == (1_000, 0)
  })
}

test "a final loss can be more than any one weight may be" {
  with_server(() => {
    (cylinder, _) = cylinder_and_machine()
    machine = new_machine(1, "Huge", starts_empty: true)
    for _ in 0..2 {
      _ = created(job(supervisor(), "add", cylinder, machine, 1_000_000_000, 8_000))
    }

    expect retire(machine).int_at("lost_g") == 1_999_984_000
  })
}

test "a final loss drops out a year after its retirement's date" {
  with_server(() => {
    (_, machine) = cylinder_and_machine()
    expect retire(machine, days_ago: 364).int_at("lost_g") == 10_000
    move_clock(24h)
    expect lost_g(machine) == 0 and final_figures(machine) == (10_000, 0)
  })
}

test "a scrapped machine's case stays until it's closed, and a false alarm opens no other" {
  with_server(() => {
    (cylinder, machine) = cylinder_and_machine()
    id = add_gas(cylinder, machine, 1_500, days_ago: 5).int_at("open_case_id")
    _ = created(recover_gas(cylinder, machine, 10_000))
    expect retire(machine).int_at("open_case_id") == id
    expect final_figures(machine) == (0, 0) and lost_g(machine) == 1_500
    expect close_false_alarm(id).status() == 200 and open_cases() == 0
  })
}

test "a lower limit opens no case for a scrapped machine" {
  with_server(() => {
    (cylinder, machine) = cylinder_and_machine()
    _ = created(add_gas(cylinder, machine, 800, days_ago: 5))
    expect retire(machine, handed_over_g: 10_000).status() == 200
    expect put_limit(5).status() == 200 and open_cases() == 0
  })
}

test "the losses report lists a surplus for a year, and no longer the gas that's out" {
  with_server(() => {
    (cylinder, machine) = cylinder_and_machine()
    _ = created(recover_gas(cylinder, machine, 12_000, days_ago: 3))
    expect retire(machine).status() == 200 and final_figures(machine) == (0, 2_000)

    earlier = new_machine(1, "Attic")
    done_at = recover_gas(cylinder, earlier, 12_000, days_ago: 400).text_at("done_at")
    expect reported("id", "lost_g") == [(machine, 0), (earlier, 0)]
    expect retire_at(earlier, done_at).status() == 200 and final_figures(earlier) == (0, 2_000)
    expect reported("id", "lost_g") == [(machine, 0)]

    move_clock(24h * 365 - 1m)
    expect reported("id", "lost_g") == [(machine, 0)]
    move_clock(1m)
    expect reported("id", "lost_g") == []
  })
}
