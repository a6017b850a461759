import tasks
import server/scenarios { move_clock }
import ./scenes { close, created, job, open_cases, put_limit, with_server, workshop }

with scenarios

test "a lower limit opens cases at once, but not again for a machine that was repaired" {
  with_server(() => {
    (ann, cylinder, machine) = workshop()
    _ = created(job(ann, "add", cylinder, machine, 20_000, 19_200, "2027-01-01T00:00:00Z"))
    expect put_limit(8).status() == 200 and open_cases() == 0
    expect put_limit(7).status() == 200 and open_cases() == 1
    expect ann.get("/cases/1").int_at("limit_g") == 700

    expect close(1).status() == 200
    expect put_limit(5).status() == 200 and open_cases() == 0
    expect put_limit(101).status() == 400 and ann.get("/limit").int_at("percent") == 5
  })
}

test "a job that's recorded while the limit is lowered still gets its case" {
  with_server(() => {
    (ann, cylinder, machine) = workshop()
    statuses = simulate(only: [], () => {
      tasks.all(
        () => put_limit(5).status(),
        () => job(ann, "add", cylinder, machine, 20_000, 19_200).status(),
      )
    })

    expect statuses == (200, 201) and open_cases() == 1
  })
}

test "a lower limit opens a case even if the clock has gone back since the job" {
  with_server(() => {
    (ann, cylinder, machine) = workshop()
    _ = created(job(ann, "add", cylinder, machine, 20_000, 19_200))
    move_clock(-1m)
    expect put_limit(7).status() == 200 and open_cases() == 1
    case = ann.get("/cases/1")
    expect case.int_at("lost_g") == 800 and case.text_at("passed_at") == case.text_at("opened_at")
  })
}

// Ten days before each scene begins.
const before_the_change: Str = "2027-02-19T09:00:00Z"

test "a higher limit doesn't excuse a late job that passed the limit of its day" {
  with_server(() => {
    (ann, cylinder, machine) = workshop()
    _ = created(job(ann, "add", cylinder, machine, 20_000, 19_900, "2027-01-01T00:00:00Z"))
    expect put_limit(50).status() == 200

    _ = created(job(ann, "add", cylinder, machine, 19_900, 18_000, before_the_change))
    expect open_cases() == 1
    expect ann.get("/cases/1").int_at("limit_g") == 1_000
  })
}

test "a lower limit isn't held against a year that ended before it was set" {
  with_server(() => {
    (ann, cylinder, machine) = workshop()
    _ = created(job(ann, "add", cylinder, machine, 20_000, 19_600, "2026-02-25T00:00:00Z"))
    expect put_limit(5).status() == 200

    _ = created(job(ann, "add", cylinder, machine, 19_600, 19_200, before_the_change))
    expect ann.get("/machines/{machine}").int_at("lost_g") == 400 and open_cases() == 0
  })
}

test "past jobs are judged by the limit that the department set before it recorded any" {
  with_server(() => {
    (ann, cylinder, machine) = workshop()
    expect put_limit(20).status() == 200
    _ = created(job(ann, "add", cylinder, machine, 20_000, 18_000, before_the_change))
    expect open_cases() == 0
  })
}
