// The rules that no route can break, tried with statements of the test's own.
import error
import json
import sql { Statement }
import server/db { Db }
import server/scenarios
import server/test_db
import ./scenes {
  close, correct_job, created, job, new_cylinder, new_machine, plan_recovery, reinstate, retire,
  supervisor, void, weigh, with_server, workshop,
}

with scenarios

fn refusal(statement: Statement) -> error.Error? {
  with db.Pool = db.new_pool(), Db = test_db.of_scene() {
    db.transaction(tx => tx.execute(statement)) catch e { return e }
  }

  none
}

fn breaks(rule: Str, statement: Statement) -> Bool {
  refusal(statement) is some(e) and "{e}".contains(rule)
}

test "the database refuses to change or erase a weight" {
  with_server(() => {
    _ = created(weigh(supervisor(), new_cylinder("C-1", 9_000), 8_900))
    expect breaks("entry_is_never_changed", "update entry set before_g = 9000, after_g = 9000")
    expect breaks("entry_is_never_erased", "delete from entry")
    expect breaks("opening_is_never_changed", "update cylinder set opening_g = 8900")
    expect refusal("update cylinder set serial = 'C-2'") is none
    expect supervisor().get("/cylinders/1/history").int_at("balance.vanished_g") == 100
  })
}

test "the database refuses to change or erase a void" {
  with_server(() => {
    (ann, cylinder, _) = workshop()
    (id, other) = (created(weigh(ann, cylinder, 10_000)), created(weigh(ann, cylinder, 19_000)))
    expect void(id).status() == 204
    expect breaks("void_is_never_changed", "update entry_void set reason = 'Other'")
    expect breaks("void_is_never_changed", "update entry_void set entry_id = {other}")
    expect breaks("void_is_never_erased", "delete from entry_void")
  })
}

test "the database lets a case be closed once, and refuses any other change to it" {
  with_server(() => {
    (ann, cylinder, machine) = workshop()
    (rule, other) = ("case_only_changes_by_closing", new_machine(1, "Attic"))
    id = job(ann, "add", cylinder, machine, 20_000, 18_000).int_at("open_case_id")
    expect breaks(rule, "update repair_case set id = 9")
    expect breaks(rule, "update repair_case set machine_id = {other}")
    expect breaks(rule, "update repair_case set opened_at = '2027-03-02Z'")
    expect breaks(rule, "update repair_case set passed_at = '2027-01-01Z'")
    expect breaks(rule, "update repair_case set lost_g = 1001")
    expect breaks(rule, "update repair_case set limit_g = 1999")
    expect refusal("update repair_case set false_alarm = true") is not none
    expect breaks("case_is_never_erased", "delete from repair_case")

    expect close(id).status() == 200
    expect breaks(rule, "update repair_case set resolution = 'Other'")
    expect breaks(rule, "update repair_case set false_alarm = true")
    expect breaks(
      rule,
      "update repair_case set closed_at = null, closed_by = null, resolution = null",
    )
    expect breaks("case_is_never_erased", "delete from repair_case")
  })
}

// P0001 is the code of a trigger's `raise`.
fn refuses_plan(cylinder_id: Int, machine_id: Int, expected_g: Int) -> Bool {
  refused = refusal("""
    insert into plan (cylinder_id, machine_id, expected_g, planned_by, planned_at)
    values ({cylinder_id}, {machine_id}, {expected_g}, 1, now())
    """)
  refused is some(e) and e.code == "P0001"
}

test "the database refuses a plan that doesn't fit beside the latest weight and the open plans" {
  with_server(() => {
    (ann, cylinder, machine) = workshop()
    other = new_machine(1, "Attic")
    expect refuses_plan(cylinder, machine, 8_001)

    _ = created(weigh(ann, cylinder, 22_000))
    _ = created(weigh(ann, cylinder, 9_000, done_at: "2027-01-01T00:00:00Z"))
    expect void(created(weigh(ann, cylinder, 10_000))).status() == 204
    canceled = created(plan_recovery(ann, cylinder, other, 500))
    expect ann.post("/plans/{canceled}/cancel", "").status() == 200
    _ = created(plan_recovery(ann, cylinder, other, 1_000))

    expect refuses_plan(cylinder, machine, 5_001) and not refuses_plan(cylinder, machine, 5_000)
    expect ann.get("/cylinders/{cylinder}").int_at("room_g") == 0
  })
}

test "the database judges a plan by the last weight, and not by an earlier job's replacement" {
  with_server(() => {
    (ann, cylinder, machine) = workshop()
    at: Str = "2027-01-01T00:00:00Z"
    typo = created(job(ann, "add", cylinder, machine, 20_000, 19_500, at))
    _ = created(job(ann, "recover", cylinder, machine, 19_400, 25_000, at))
    _ = created(correct_job(typo, 20_000, 19_400))
    expect refuses_plan(cylinder, machine, 3_001) and not refuses_plan(cylinder, machine, 3_000)
  })
}

test "the database judges a plan by a heavier entry that may really have come last" {
  with_server(() => {
    (ann, cylinder, machine) = workshop()
    at = Clock.now() - 24h
    typo = created(job(ann, "recover", cylinder, machine, 20_000, 27_000, "{at - 1m}"))
    _ = created(weigh(ann, cylinder, 20_000, "{at}"))
    _ = created(weigh(ann, cylinder, 25_000, "{at - 1h + 1ms}"))

    // None of these counts.
    _ = created(correct_job(typo, 20_000, 27_500))
    _ = created(weigh(ann, cylinder, 26_000, "{at - 1h}"))
    _ = created(weigh(ann, new_cylinder("C-2", 20_000), 26_000, "{at}"))
    expect void(created(weigh(ann, cylinder, 26_000, "{at - 1m}"))).status() == 204
    expect refuses_plan(cylinder, machine, 3_001) and not refuses_plan(cylinder, machine, 3_000)
  })
}

test "the database refuses a plan that would mix gases" {
  with_server(() => {
    (_, cylinder, machine) = workshop()
    expect refuses_plan(cylinder, new_machine(1, "Old unit", "R-22"), 1)

    expect supervisor().patch("/cylinders/{cylinder}", `{"is_mixed":true}`).status() == 200
    expect refuses_plan(cylinder, machine, 1)
    expect supervisor().patch("/machines/{machine}", `{"is_mixed":true}`).status() == 200
    expect refuses_plan(new_cylinder("C-2", 8_000), machine, 1)
  })
}

test "the database refuses a gas that's spelled as an older build would save it" {
  with_server(() => {
    _ = workshop()
    for gas in ["410A", "CFC12", "HCFC22", "HFC410A", "HFO1234YF", "HC290"] {
      expect refusal("update machine set gas = {gas}") is not none
      expect refusal("update cylinder set gas = {gas}") is not none
    }

    expect refusal("update machine set gas = 'CO2'") is none
    expect refusal("update cylinder set gas = 'CO2'") is none
  })
}

test "the database refuses to enlarge, move or reopen a plan" {
  with_server(() => {
    (ann, cylinder, machine) = workshop()
    (rule, id) =
      ("plan_only_changes_by_ending", created(plan_recovery(ann, cylinder, machine, 500)))
    (spare, other) = (new_cylinder("C-2", 8_000), new_machine(1, "Attic"))
    expect breaks(rule, "update plan set expected_g = 9000")
    expect breaks(rule, "update plan set cylinder_id = {spare}")
    expect breaks(rule, "update plan set machine_id = {other}")

    expect ann.post("/plans/{id}/cancel", "").status() == 200
    expect breaks(rule, "update plan set status = 'open'")
  })
}

test "the database refuses to change or erase a retirement, or its undoing" {
  with_server(() => {
    (_, _, machine) = workshop()
    expect retire(machine).status() == 200
    expect breaks("retirement_is_never_changed", "update retirement set handed_over_g = 1")
    expect breaks("retirement_is_never_erased", "delete from retirement")

    expect reinstate(machine).status() == 200
    expect breaks(
      "reinstatement_is_never_changed",
      "update reinstatement set undo_reason = 'Other'",
    )
    expect breaks("reinstatement_is_never_erased", "delete from reinstatement")
  })
}

test "the database keeps a machine in step with its retirements" {
  with_server(() => {
    (_, _, machine) = workshop()
    rule = "machine_agrees_with_its_retirements"
    expect breaks(rule, "update machine set retired_at = now()")
    expect retire(machine).status() == 200
    expect breaks(rule, "update machine set retired_at = null")
    expect breaks(rule, "insert into reinstatement values (1, now(), 1, 'Other')")
  })
}

fn refuses_job(cylinder_id: Int, machine_id: Int, done_at: Moment) -> Bool {
  refused = refusal("""
    insert into entry (kind, cylinder_id, machine_id, before_g, after_g, done_at, recorded_by)
    values ('add', {cylinder_id}, {machine_id}, 20000, 20000, {done_at}, 1)
    """)
  refused is some(e) and e.code == "P0001"
}

test "the database refuses a plan or a later job for a retired machine" {
  with_server(() => {
    (_, cylinder, machine) = workshop()
    retired_at = json.decode<Moment>(retire(machine, days_ago: 1).json_at("retirement.retired_at"))
    expect refuses_plan(cylinder, machine, 1)
    expect refuses_job(cylinder, machine, retired_at + 1ms)
    expect not refuses_job(cylinder, machine, retired_at)
  })
}

test "the database refuses to retire a machine that has an open plan or a later job" {
  with_server(() => {
    (ann, cylinder, machine) = workshop()
    other = new_machine(1, "Attic")
    _ = created(plan_recovery(ann, cylinder, machine, 500))
    _ = created(job(ann, "add", cylinder, other, 20_000, 19_900))
    for id in [machine, other] {
      expect refusal("update machine set retired_at = '2027-01-01Z' where id = {id}") is some(e)
        and e.code == "P0001"
    }
  })
}

data Replacement {
  corrects_id: Int? = 1,
  original_id: Int? = 1,
  kind: Text = "add",
  cylinder_id: Int = 1,
  machine_id: Int? = 1,
  done_at: Text = "2027-01-01T00:00:00Z",
}

// Returns the code of the refusal, if there's one.
fn save_replacement(new: Replacement) -> Text? {
  refused = refusal("""
    insert into entry (kind, cylinder_id, machine_id, before_g, after_g, done_at, recorded_by,
      corrects_id, original_id)
    values ({new.kind}, {new.cylinder_id}, {new.machine_id}, 20000, 20000,
      {new.done_at}::text::timestamptz, 1, {new.corrects_id}, {new.original_id})
    """)
  refused.map(e => "{e.code}")
}

test "the database only lets a voided job be replaced, once, and by one that takes its place" {
  with_server(() => {
    (ann, cylinder, machine) = workshop()
    id = created(job(ann, "add", cylinder, machine, 20_000, 19_500, "2027-01-01T00:00:00Z"))
    check_id = created(weigh(ann, cylinder, 19_500, "2027-01-01T00:00:00Z"))
    expect save_replacement(Replacement {}) == "P0001"

    expect void(id).status() == 204 and void(check_id).status() == 204
    wrong = [
      Replacement { kind: "recover" },
      Replacement { cylinder_id: new_cylinder("C-2", 8_000) },
      Replacement { machine_id: new_machine(1, "Attic") },
      Replacement { done_at: "2027-01-01T00:00:01Z" },
      Replacement { corrects_id: none },
      Replacement { original_id: none },
      Replacement { original_id: check_id },
      Replacement { corrects_id: check_id, original_id: check_id, kind: "check", machine_id: none },
    ]
    for new in wrong { expect save_replacement(new) == "P0001" }

    // 23505 is the code of a unique index.
    expect save_replacement(Replacement {}) is none and save_replacement(Replacement {}) == "23505"
  })
}
