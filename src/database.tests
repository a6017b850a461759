// The rules that no route can break, tried with statements of the test's own.
import sql { Statement }
import server/db { Db }
import server/scenarios
import server/test_db
import ./scenes { close, created, job, new_machine, void, weigh, with_server, workshop }

with scenarios

fn breaks(rule: Str, statement: Statement) -> Bool {
  with db.Pool = db.new_pool(), Db = test_db.of_scene() {
    db.transaction(tx => tx.execute(statement)) catch e { return "{e}".contains(rule) }
  }

  false
}

test "the database refuses to change or erase a void" {
  with_server(() => {
    (ann, cylinder, _) = workshop()
    (id, other) = (created(weigh(ann, cylinder, 10_000)), created(weigh(ann, cylinder, 19_000)))
    expect void(id).status() == 204
    expect breaks("void_is_never_changed", "update entry_void set reason = 'Other'")
    expect breaks("void_is_never_changed", "update entry_void set entry_id = {other}")
    expect breaks("void_is_never_erased", "delete from entry_void")
  })
}

test "the database lets a case be closed once, and refuses any other change to it" {
  with_server(() => {
    (ann, cylinder, machine) = workshop()
    (rule, other) = ("case_only_changes_by_closing", new_machine(1, "Attic"))
    id = job(ann, "add", cylinder, machine, 20_000, 18_000).int_at("open_case_id")
    expect breaks(rule, "update repair_case set id = 9")
    expect breaks(rule, "update repair_case set machine_id = {other}")
    expect breaks(rule, "update repair_case set opened_at = '2027-03-02Z'")
    expect breaks(rule, "update repair_case set passed_at = '2027-01-01Z'")
    expect breaks(rule, "update repair_case set lost_g = 1001")
    expect breaks(rule, "update repair_case set limit_g = 1999")
    expect breaks("case_is_never_erased", "delete from repair_case")

    expect close(id).status() == 200
    expect breaks(rule, "update repair_case set resolution = 'Other'")
    expect breaks(
      rule,
      "update repair_case set closed_at = null, closed_by = null, resolution = null",
    )
    expect breaks("case_is_never_erased", "delete from repair_case")
  })
}
