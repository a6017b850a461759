import tasks
import server/scenarios { move_clock }
import server/test_db
import ./scenes {
  close, conflict, created, job, new_cylinder, open_cases, technician, with_server, workshop,
}

with scenarios

test "a case opens at the first gram over the limit, and stays the only one" {
  with_server(() => {
    (ann, cylinder, machine) = workshop()
    _ = created(job(ann, "add", cylinder, machine, 20_000, 19_000, "2026-05-01T00:00:00Z"))
    expect open_cases() == 0 and ann.get("/machines/{machine}").int_at("limit_g") == 1_000

    id = job(ann, "add", cylinder, machine, 19_000, 18_999).int_at("open_case_id")
    case = ann.get("/cases/{id}")
    expect case.int_at("machine_id") == machine
    expect case.int_at("lost_g") == 1_001 and case.int_at("limit_g") == 1_000

    expect job(ann, "add", cylinder, machine, 18_999, 18_000).int_at("open_case_id") == id
    expect open_cases() == 1
  })
}

test "leaks that are over a year apart don't open a case" {
  with_server(() => {
    (ann, cylinder, machine) = workshop()
    _ = created(job(ann, "add", cylinder, machine, 20_000, 19_100, "2026-02-28T00:00:00Z"))
    _ = created(job(ann, "add", cylinder, machine, 19_100, 18_200))
    expect open_cases() == 0
  })
}

test "a case stays open until it's closed, even once its leak has dropped out" {
  with_server(() => {
    (ann, cylinder, machine) = workshop()
    id = job(ann, "add", cylinder, machine, 20_000, 18_000).int_at("open_case_id")
    move_clock(24h * 366)
    shown = ann.get("/machines/{machine}")
    expect shown.int_at("lost_g") == 0 and shown.int_at("open_case_id") == id
  })
}

test "after a repair, only a new leak opens another case" {
  with_server(() => {
    (ann, cylinder, machine) = workshop()
    id = job(ann, "add", cylinder, machine, 20_000, 18_000).int_at("open_case_id")
    expect close(id).int_at("closed_by") == 1
    expect conflict(close(id)) == "already_closed"

    _ = created(job(ann, "recover", cylinder, machine, 18_000, 27_000))
    _ = created(job(ann, "add", cylinder, machine, 27_000, 18_000))
    expect open_cases() == 0

    expect job(ann, "add", cylinder, machine, 18_000, 17_990).int_at("open_case_id") != id
    expect open_cases() == 1 and ann.get("/cases?status=closed").int_at("items.size") == 1
  })
}

test "top-ups that only pass the limit together open one case, even at the same moment" {
  with_server(() => {
    (ann, first, machine) = workshop()
    (people, used) = ([ann, technician("bo")], [first, new_cylinder("C-2", 20_000)])
    statuses = simulate(only: [], () => {
      tasks.map_index(2, i => job(people[i], "add", used[i], machine, 20_000, 19_400).status())
    })

    expect statuses == [201, 201] and open_cases() == 1
  })
}

test "a job and its case are saved together, whatever fails" {
  set_time_limit(5m)
  with_server(() => {
    (ann, cylinder, machine) = workshop()
    _ = simulate(() => job(ann, "add", cylinder, machine, 20_000, 18_000))
    counts = test_db.rows("select (select count(*) from entry), (select count(*) from repair_case)")
    expect counts[0][0] == counts[0][1]
  })
}
