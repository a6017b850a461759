// A supervisor corrects a job's weights.
import sql { Sql }
import server/scenarios { Reply, TestClient }
import server/test_db
import ./scenes {
  ids_in, close, conflict, is_marked_after_patch, correct_job, created, usual_cylinder, is_marked,
  job, lost_g, final_figures, new_building, new_cylinder, new_machine, open_cases, plan_recovery,
  retire, supervisor, technician, void, weigh, with_saved_rows, with_server,
}

with scenarios

// Each scene has one of each.
const cylinder = 1
const machine = 1

fn days_ago(days: Int) -> Text { "{Clock.now() - 24h * days}" }

// The cylinder was opened 500 days ago at 15 kg, and the machine is already charged. Returns a
// technician.
fn set_up() -> TestClient {
  expect usual_cylinder() == cylinder
  expect new_machine(new_building("Library"), "Roof") == machine
  technician("ann")
}

fn machine_history() -> Reply { supervisor().get("/machines/{machine}/history") }
fn cylinder_history() -> Reply { supervisor().get("/cylinders/{cylinder}/history") }
fn out_g() -> Int { supervisor().get("/machines/{machine}").int_at("out_g") }
fn weight_g() -> Int { supervisor().get("/cylinders/{cylinder}").int_at("weight_g") }
fn cases_ever_opened() -> Int { supervisor().get("/cases").int_at("items.size") }

fn bad_request(reply: Reply) -> Text {
  expect reply.status() == 400
  reply.text_at("code")
}

test "a mistyped recovery is replaced without an alarm, and stays on record" {
  with_server(() => {
    ann = set_up()
    typo = job(ann, "recover", cylinder, machine, 15_000, 23_800, days_ago(10))
    _ = created(job(ann, "add", cylinder, machine, 23_300, 14_600, days_ago(9)))
    expect cylinder_history().int_at("balance.vanished_g") == 500

    reply = correct_job(created(typo), 15_000, 23_300)
    expect created(reply) != created(typo) and reply.int_at("corrects_id") == created(typo)
    for field in ["kind", "machine_id", "cylinder_id", "done_at"] {
      expect reply.json_at(field) == typo.json_at(field)
    }

    expect reply.int_at("recorded_by") == 1 and reply.json_at("warnings") == "[]"
    expect lost_g(machine) == 400 and out_g() == 0 and cases_ever_opened() == 0

    history = cylinder_history()
    expect history.int_at("entries.size") == 2
    expect history.int_at("balance.vanished_g") == 0 and history.int_at("balance.appeared_g") == 0

    voided = supervisor().get("/entries/voided")
    expect voided.int_at("items.size") == 1 and voided.int_at("items.0.entry.id") == created(typo)
    expect voided.int_at("items.0.entry.after_g") == 23_800
    expect voided.text_at("items.0.reason") == "Misread."
  })
}

test "a replacement has `corrects_id` wherever it's shown, and no other entry does" {
  with_server(() => {
    ann = set_up()
    typo = job(ann, "add", cylinder, machine, 15_000, 14_500, days_ago(2))
    other = job(ann, "add", cylinder, machine, 14_500, 14_400, days_ago(1))
    expect not typo.contains("corrects_id") and not other.contains("corrects_id")

    // The same weights are accepted.
    id = created(correct_job(created(typo), 15_000, 14_500))
    for (history, list) in [(machine_history(), "jobs"), (cylinder_history(), "entries")] {
      expect history.int_at("{list}.0.corrects_id") == created(typo)
      expect not history.json_at("{list}.1").contains("corrects_id")
    }

    expect void(id).status() == 204
    voided = supervisor().get("/entries/voided")
    expect not voided.json_at("items.0").contains("corrects_id")
    expect voided.int_at("items.1.entry.corrects_id") == created(typo)
  })
}

test "a replacement's gap is its supervisor's, and the voided job is still its technician's" {
  with_server(() => {
    typo = job(set_up(), "add", cylinder, machine, 14_700, 14_500)
    replacement = created(correct_job(created(typo), 14_800, 14_500))
    (supervisor_id, technician_id) = (1, 2)

    report = supervisor().get("/reports/vanished")
    expect report.int_at("cylinders.size") == 1 and report.int_at("cylinders.0.gaps.size") == 1
    expect report.int_at("cylinders.0.gaps.0.vanished_g") == 200
    expect report.int_at("cylinders.0.gaps.0.found.entry_id") == replacement
    expect report.int_at("cylinders.0.gaps.0.found.by") == supervisor_id

    voided = supervisor().get("/entries/voided")
    expect voided.int_at("items.0.entry.id") == created(typo)
    expect voided.int_at("items.0.entry.recorded_by") == technician_id
  })
}

test "a repaired machine only gets another case if its top-up is corrected upward" {
  with_server(() => {
    top_up = job(set_up(), "add", cylinder, machine, 15_000, 13_500, days_ago(5))
    expect close(top_up.int_at("open_case_id")).status() == 200

    lower = created(correct_job(created(top_up), 15_000, 13_600))
    expect lost_g(machine) == 1_400 and open_cases() == 0
    same = created(correct_job(lower, 15_000, 13_600))
    expect open_cases() == 0

    expect correct_job(same, 15_000, 13_599).int_at("open_case_id") == 2
  })
}

test "a correction that uncovers a leak opens a case, even for a year that has since ended" {
  with_server(() => {
    ann = set_up()
    _ = created(job(ann, "add", cylinder, machine, 15_000, 14_400, days_ago(400)))
    typo = created(job(ann, "recover", cylinder, machine, 14_400, 16_400, days_ago(300)))
    refill = job(ann, "add", cylinder, machine, 15_900, 13_900, days_ago(299))
    expect cases_ever_opened() == 0

    case = ann.get("/cases/{correct_job(typo, 14_400, 15_900).int_at("open_case_id")}")
    expect case.int_at("lost_g") == 1_100 and case.text_at("passed_at") == refill.text_at("done_at")
    expect lost_g(machine) == 500
  })
}

test "a correction that's refused changes nothing" {
  with_server(() => {
    ann = set_up()
    id = created(job(ann, "add", cylinder, machine, 15_000, 14_500))
    check_id = created(weigh(ann, cylinder, 14_500))
    expect correct_job(id, 15_000, 14_600, by: ann).status() == 403
    expect bad_request(correct_job(id, 15_000, 15_500)) == "wrong_direction"
    expect bad_request(correct_job(id, 15_000, 7_999)) == "under_tare"
    expect conflict(correct_job(check_id, 14_400, 14_400)) == "not_a_job"
    expect correct_job(999, 15_000, 14_600).status() == 404

    blank = `{"reason":" ","before_g":15000,"after_g":14600}`
    for entry in [id, check_id, 999] {
      expect supervisor().post("/entries/{entry}/correct", blank).status() == 400
    }

    expect supervisor().get("/entries/voided").int_at("items.size") == 0
    expect lost_g(machine) == 500 and cylinder_history().int_at("entries.size") == 2
  })
}

test "an entry that's no job, or is void, is refused ahead of its weights" {
  with_server(() => {
    ann = set_up()
    path = "/cylinders/{cylinder}"
    others = [
      created(weigh(ann, cylinder, 15_000)),
      created(supervisor().post("{path}/refills", `{"before_g":15000,"after_g":16000}`)),
      created(supervisor().post("{path}/reclaims", `{"before_g":16000,"after_g":15000}`)),
    ]
    for id in others {
      expect conflict(correct_job(id, 1, 2)) == "not_a_job" and void(id).status() == 204
      expect conflict(correct_job(id, 1, 2)) == "not_a_job"
    }

    // Nor does it matter that its machine was retired before it was done.
    voided = created(job(ann, "add", cylinder, machine, 15_000, 14_500))
    expect void(voided).status() == 204 and retire(machine, days_ago: 1).status() == 200
    for after_g in [14_600, 15_500, 7_999] {
      expect conflict(correct_job(voided, 15_000, after_g)) == "already_void"
    }
  })
}

test "a replacement warns like any job, and voiding it doesn't bring the old one back" {
  with_server(() => {
    typo = created(job(set_up(), "recover", cylinder, machine, 15_000, 20_000, days_ago(1)))
    reply = correct_job(typo, 15_000, 29_000)
    expect reply.json_at("warnings") == `["over_fill_limit","over_full_charge"]`
    expect out_g() == 14_000

    expect void(created(reply)).status() == 204
    expect machine_history().int_at("jobs.size") == 0 and weight_g() == 15_000
    expect conflict(correct_job(typo, 15_000, 20_000)) == "already_void"
  })
}

test "correcting a job of 0 g marks what it mixed, and correcting it back clears no mark" {
  with_server(() => {
    typo = created(job(set_up(), "recover", cylinder, machine, 15_000, 15_000, days_ago(1)))
    expect not is_marked_after_patch("/machines/{machine}", `{"gas":"R-22"}`)
    expect not is_marked("/cylinders/{cylinder}")

    reply = correct_job(typo, 15_000, 15_500)
    expect reply.json_at("warnings") == `["mixed_gases"]` and is_marked("/cylinders/{cylinder}")
    expect correct_job(created(reply), 15_000, 15_000).json_at("warnings") == "[]"
    expect is_marked("/cylinders/{cylinder}")
  })
}

test "correcting a job that moved gas marks nothing, whatever has been marked or cleared since" {
  with_server(() => {
    (ann, path) = (set_up(), "/cylinders/{cylinder}")
    top_up = created(job(ann, "add", cylinder, machine, 15_000, 14_500, days_ago(100)))
    old_unit = new_machine(1, "Old unit", "R-22")
    recovery = created(job(ann, "recover", cylinder, old_unit, 14_500, 15_500, days_ago(5)))
    expect is_marked(path)

    expect correct_job(top_up, 15_000, 14_490).json_at("warnings") == "[]"
    expect not is_marked("/machines/{machine}") and is_marked(path)
    _ = created(plan_recovery(ann, new_cylinder("C-2", 15_000), machine, 1_000))

    _ = created(supervisor().post("{path}/reclaims", `{"before_g":15500,"after_g":8000}`))
    expect not is_marked_after_patch(path, `{"is_mixed":false}`)
    expect correct_job(recovery, 14_500, 15_510).json_at("warnings") == "[]" and not is_marked(path)
  })
}

test "a job of 0 g is judged when it's first corrected to move gas, and not again" {
  with_server(() => {
    (ann, other_gas) = (set_up(), new_cylinder("C-2", 15_000, "R-22"))
    typo = created(job(ann, "add", other_gas, machine, 15_000, 15_000, days_ago(10)))
    expect not is_marked("/machines/{machine}") and not is_marked("/cylinders/{other_gas}")

    first = correct_job(typo, 15_000, 14_500)
    expect first.json_at("warnings") == `["mixed_gases"]` and is_marked("/machines/{machine}")
    expect correct_job(created(first), 15_000, 14_400).json_at("warnings") == "[]"
    expect is_marked("/machines/{machine}")
  })
}

test "a corrected recovery's plan stays done, and a later plan stays open" {
  with_server(() => {
    ann = set_up()
    first = created(plan_recovery(ann, cylinder, machine, 3_000))
    typo = created(job(ann, "recover", cylinder, machine, 15_000, 18_000))
    scenarios.move_clock(1h)
    second = created(plan_recovery(ann, cylinder, machine, 3_000))

    _ = created(correct_job(typo, 15_000, 17_000))
    expect ann.get("/plans/{first}").int_at("job_id") == typo
    expect ann.get("/plans/{second}").text_at("status") == "open"
  })
}

test "correcting a retired machine's job reworks its final loss" {
  with_server(() => {
    typo = created(job(set_up(), "recover", cylinder, machine, 15_000, 24_000, days_ago(10)))
    expect retire(machine).int_at("retirement.final_loss_g") == 1_000

    lower = created(correct_job(typo, 15_000, 24_600))
    expect final_figures(machine) == (400, 0)

    // It was scrapped, so even a loss that's over the limit opens no case.
    _ = created(correct_job(lower, 15_000, 20_000))
    expect final_figures(machine) == (5_000, 0) and cases_ever_opened() == 0
  })
}

test "a converted machine only gets a case if its corrected final loss is over the limit" {
  with_server(() => {
    typo = created(job(set_up(), "recover", cylinder, machine, 15_000, 24_500, days_ago(10)))
    expect retire(machine, convert_to: "R-32").status() == 200

    at_limit = created(correct_job(typo, 15_000, 24_000))
    expect cases_ever_opened() == 0
    expect correct_job(at_limit, 15_000, 23_999).int_at("open_case_id") == 1
  })
}

test "a job that was dated by a clock that's ahead can be corrected, and keeps that time" {
  saved: List<Sql> = [
    """
      insert into building (name) values ('Library');
      insert into machine (building_id, name, gas, full_charge_g, starts_empty)
      values (1, 'Roof', 'R410A', 10000, false);
      insert into cylinder (serial, gas, tare_g, fill_limit_g, opening_g, opened_at)
      values ('C-1', 'R410A', 8000, 20000, 15000, '2024-01-01Z');
      insert into entry (kind, cylinder_id, machine_id, before_g, after_g, done_at, recorded_by)
      values ('add', 1, 1, 15000, 14500, '2027-03-01T09:30:00Z', 1)
      """,
  ]

  with_saved_rows(saved, () => {
    expect correct_job(1, 15_000, 14_600).text_at("done_at") == "2027-03-01T09:30:00.000Z"
  })
}

// ## Entries with the same `done_at`

// The ids in the machine's history, and in the cylinder's.
fn orders() -> (List<Int>, List<Int>) {
  (ids_in(machine_history(), "jobs"), ids_in(cylinder_history(), "entries"))
}

test "a replacement takes its job's place in a visit, however often it's corrected" {
  with_server(() => {
    (ann, at) = (set_up(), days_ago(10))
    first = job(ann, "recover", cylinder, machine, 15_000, 23_800, at)
    add = created(job(ann, "add", cylinder, machine, 23_300, 14_600, at))
    expect cylinder_history().int_at("balance.vanished_g") == 500

    second = correct_job(created(first), 15_000, 23_300)
    expect second.int_at("corrects_id") == created(first)
    expect second.text_at("done_at") == first.text_at("done_at")
    expect orders() == ([created(second), add], [created(second), add])
    expect lost_g(machine) == 400 and out_g() == 0 and cases_ever_opened() == 0
    expect weight_g() == 14_600 and cylinder_history().int_at("balance.vanished_g") == 0
    expect cylinder_history().int_at("balance.appeared_g") == 0
    expect supervisor().get("/entries/voided").int_at("items.0.entry.after_g") == 23_800

    third = correct_job(created(second), 15_000, 23_400)
    expect third.int_at("corrects_id") == created(second) and not third.contains("original_id")
    expect orders() == ([created(third), add], [created(third), add])
    expect lost_g(machine) == 300 and cylinder_history().int_at("balance.vanished_g") == 100
    for earlier in [first, second] {
      expect conflict(correct_job(created(earlier), 15_000, 23_300)) == "already_void"
    }
  })
}

test "a replacement stays between its neighbors, and is warned about at that place" {
  with_server(() => {
    (ann, at) = (set_up(), days_ago(10))
    before = created(job(ann, "recover", cylinder, machine, 15_000, 21_000, at))
    typo = created(job(ann, "recover", cylinder, machine, 21_000, 22_000, at))
    after = created(job(ann, "add", cylinder, machine, 25_001, 15_001, at))

    reply = correct_job(typo, 21_000, 25_001)
    expect reply.json_at("warnings") == `["over_full_charge"]`
    again = created(correct_job(before, 15_000, 21_000))
    expect orders() == ([again, created(reply), after], [again, created(reply), after])
  })
}

test "a replacement's mixture reaches what came after its job in a visit, and nothing before" {
  with_server(() => {
    (ann, at) = (set_up(), days_ago(10))
    (old_unit, earlier) = (new_machine(1, "Old unit", "R-22"), new_machine(1, "Attic"))
    before = created(job(ann, "add", cylinder, earlier, 15_100, 15_000, at))
    typo = created(job(ann, "recover", cylinder, old_unit, 15_000, 15_000, at))
    _ = created(job(ann, "add", cylinder, machine, 15_500, 15_400, at))

    _ = created(correct_job(before, 15_200, 15_000))
    _ = created(correct_job(typo, 15_000, 15_500))
    expect is_marked("/machines/{machine}") and not is_marked("/machines/{earlier}")
  })
}

test "a plan's room goes by a visit's last job, even if an earlier one was corrected" {
  with_server(() => {
    (ann, at) = (set_up(), days_ago(10))
    typo = created(job(ann, "recover", cylinder, machine, 15_000, 23_800, at))
    _ = created(job(ann, "add", cylinder, machine, 23_300, 14_600, at))
    _ = created(correct_job(typo, 15_000, 23_300))

    expect conflict(plan_recovery(ann, cylinder, machine, 13_401)) == "over_fill_limit"
    _ = created(plan_recovery(ann, cylinder, machine, 13_400))
  })
}

// ## Failures

test "a correction's void, job and case are saved together, and once, whatever fails" {
  set_time_limit(5m)
  with_server(() => {
    typo = created(job(set_up(), "add", cylinder, machine, 15_000, 14_500))
    retrying = supervisor().with_header("idempotency-key", "k")
    _ = simulate(() => correct_job(typo, 15_000, 13_500, by: retrying))
    counts = test_db.rows("""
      select (select count(*) from entry_void), (select count(*) - 1 from entry),
        (select count(*) from repair_case)
      """)
    expect counts[0][0] == counts[0][1] and counts[0][1] == counts[0][2]

    expect correct_job(typo, 15_000, 13_500, by: retrying).int_at("corrects_id") == typo
    expect lost_g(machine) == 1_500 and cases_ever_opened() == 1
  })
}
