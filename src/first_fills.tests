// Where a first fill ends. Each machine starts empty, holds 10,000 g and may lose 1,000 g a year.
import sql { Sql }
import server/scenarios
import ./scenes {
  lost_g, read_each, created, job, new_building, new_cylinder, new_machine, open_cases, supervisor,
  void, with_saved_rows, with_server,
}

with scenarios

const day = 24h

// Returns a new machine, and the time 100 days ago.
fn empty_machine() -> (Int, Moment) {
  (new_machine(new_building("Gym"), "Roof", starts_empty: true), Clock.now() - day * 100)
}

// Each job has a cylinder of its own.
fn add(machine: Int, grams: Int, at: Moment) -> Int {
  cylinder = new_cylinder("C-{at}", 28_000)
  created(job(supervisor(), "add", cylinder, machine, 28_000, 28_000 - grams, "{at}"))
}

// Each job's returned gas, first fill and loss.
fn splits(machine: Int) -> List<(Int, Int, Int)> {
  history = supervisor().get("/machines/{machine}/history")
  read_each(
    history,
    "jobs",
    item => (
      history.int_at("{item}.split.returned_g"),
      history.int_at("{item}.split.first_fill_g"),
      history.int_at("{item}.split.lost_g"),
    ),
  )
}

test "a top-up years after a short first fill is a leak" {
  with_server(() => {
    (machine, _) = empty_machine()
    _ = add(machine, 8_500, Clock.now() - day * 900)
    _ = add(machine, 1_500, Clock.now() - day * 2)
    expect splits(machine) == [(0, 8_500, 0), (0, 0, 1_500)]
    expect lost_g(machine) == 1_500 and open_cases() == 1

    case = supervisor().get("/cases/1")
    expect case.int_at("lost_g") == 1_500 and case.int_at("limit_g") == 1_000
  })
}

test "a factory-charged unit's installation is its first fill, and its next top-up is a leak" {
  with_server(() => {
    (machine, start) = empty_machine()
    _ = add(machine, 1_200, start)
    expect open_cases() == 0

    _ = add(machine, 3_000, start + day * 90)
    expect splits(machine) == [(0, 1_200, 0), (0, 0, 3_000)]
    report = supervisor().get("/reports/losses")
    expect report.int_at("buildings.0.lost_g") == 3_000
    expect report.int_at("buildings.0.open_cases") == 1
  })
}

test "a first fill ends at exactly 30 days" {
  with_server(() => {
    (machine, start) = empty_machine()
    _ = add(machine, 6_000, start)
    _ = add(machine, 3_000, start + day * 10)
    _ = add(machine, 400, start + day * 30 - 1ms)
    _ = add(machine, 500, start + day * 30)
    expect splits(machine) == [(0, 6_000, 0), (0, 3_000, 0), (0, 400, 0), (0, 0, 500)]
    expect lost_g(machine) == 500 and open_cases() == 0
  })
}

test "a late job moves the beginning, and voiding it moves it back but leaves the case open" {
  with_server(() => {
    (machine, start) = empty_machine()
    _ = add(machine, 8_000, start)
    _ = add(machine, 1_200, start + day * 25)
    expect lost_g(machine) == 0 and open_cases() == 0

    late = add(machine, 500, start - day * 10)
    expect splits(machine) == [(0, 500, 0), (0, 8_000, 0), (0, 0, 1_200)]
    expect lost_g(machine) == 1_200 and open_cases() == 1

    expect void(late).status() == 204
    expect lost_g(machine) == 0 and open_cases() == 1
  })
}

test "a first fill that passes the full charge isn't a leak when it takes two cylinders" {
  with_server(() => {
    (machine, start) = empty_machine()
    _ = add(machine, 6_000, start)
    _ = add(machine, 5_500, start + 15m)
    expect splits(machine) == [(0, 6_000, 0), (0, 5_500, 0)]
    expect lost_g(machine) == 0 and open_cases() == 0
  })
}

test "a first fill can pass the full charge until exactly 24 hours" {
  with_server(() => {
    (machine, start) = empty_machine()
    _ = add(machine, 10_000, start)
    _ = add(machine, 300, start + day - 1ms)
    _ = add(machine, 200, start + day)
    expect splits(machine) == [(0, 10_000, 0), (0, 300, 0), (0, 0, 200)]
    expect lost_g(machine) == 200 and open_cases() == 0
  })
}

test "after its first day, a first fill only goes up to the full charge" {
  with_server(() => {
    (machine, start) = empty_machine()
    _ = add(machine, 6_000, start)
    _ = add(machine, 5_200, start + day * 3)
    expect splits(machine) == [(0, 6_000, 0), (0, 4_000, 1_200)]
    expect lost_g(machine) == 1_200 and open_cases() == 1
  })
}

test "a job of 0 g doesn't begin a first fill, and gas that's put back isn't part of one" {
  with_server(() => {
    (machine, start) = empty_machine()
    _ = add(machine, 0, start - day * 50)
    _ = add(machine, 9_000, start)
    spare = new_cylinder("Spare", 8_000)
    _ = created(job(supervisor(), "recover", spare, machine, 8_000, 10_000, "{start + 2h}"))
    _ = add(machine, 3_500, start + 3h)
    expect splits(machine) == [(0, 0, 0), (0, 9_000, 0), (0, 0, 0), (2_000, 1_500, 0)]
    expect lost_g(machine) == 0 and open_cases() == 0
  })
}

test "voiding a recovery can begin the first fill sooner, and open a case" {
  with_server(() => {
    (machine, start) = empty_machine()
    spare = new_cylinder("Spare", 8_000)
    recovery = created(job(supervisor(), "recover", spare, machine, 8_000, 8_500, "{start}"))
    _ = add(machine, 500, start + 1h)
    _ = add(machine, 1_200, start + day * 40)
    expect splits(machine) == [(0, 0, 0), (500, 0, 0), (0, 1_200, 0)] and open_cases() == 0

    expect void(recovery).status() == 204
    expect splits(machine) == [(0, 500, 0), (0, 0, 1_200)] and open_cases() == 1
  })
}

test "a unit that's corrected to start empty has its installation for a first fill" {
  with_server(() => {
    (machine, start) = (new_machine(new_building("Gym"), "Roof"), Clock.now() - day * 100)
    _ = add(machine, 600, start)
    _ = add(machine, 300, start + day * 90)
    expect splits(machine) == [(0, 0, 600), (0, 0, 300)]

    expect supervisor().patch("/machines/{machine}", `{"starts_empty":true}`).status() == 200
    expect splits(machine) == [(0, 600, 0), (0, 0, 300)]
    expect supervisor().get("/reports/losses").int_at("lost_g") == 300 and open_cases() == 0
  })
}

test "a leak that was saved without a case is reported, and the next loss opens one" {
  saved: List<Sql> = [
    "insert into building (name) values ('Gym')",
    """
      insert into machine (building_id, name, gas, full_charge_g, starts_empty)
      values (1, 'Roof', 'R410A', 10000, true)
      """,
    """
      insert into cylinder (serial, gas, tare_g, fill_limit_g, opening_g, opened_at)
      values ('C-1', 'R410A', 8000, 20000, 28000, '2024-01-01Z')
      """,
    """
      insert into entry (kind, cylinder_id, machine_id, before_g, after_g, done_at, recorded_by)
      values ('add', 1, 1, 28000, 19500, '2024-09-12Z', 1),
        ('add', 1, 1, 19500, 18000, '2027-02-27Z', 1)
      """,
  ]

  with_saved_rows(saved, () => {
    expect supervisor().get("/reports/losses").int_at("lost_g") == 1_500 and open_cases() == 0

    _ = add(1, 1, Clock.now() - 1h)
    expect supervisor().get("/cases/1").int_at("lost_g") == 1_501
  })
}
