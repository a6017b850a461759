// Requests that overlap. `simulate` only samples a few orders of a scene, so these tests slow the
// database down, and start each request at every point between the other's round trips to it.
import tasks
import server/scenarios { Reply, kill, set_peer, start, wait }
import ./scenes {
  close, close_false_alarm, is_marked_after_patch, correct_job, created, lost_g, is_marked,
  new_building, job, new_cylinder, new_machine, open_cases, plan_recovery, put_limit, machine_body,
  reinstate, retire, supervisor, technician, void, with_server, workshop,
}

with scenarios

const round_trip = 10ms
const most_trips = 60

// How many round trips go by before the second request starts. If it's negative, that starts first.
fn each_lag() -> Int { each(-most_trips..=most_trips) }

// Returns the requests' statuses.
fn race(lag: Int, first: concurrent fn() -> Reply, second: concurrent fn() -> Reply) -> (Int, Int) {
  // Without a restart, the request that starts first gets the connection whose statements are
  // already prepared, and the other never catches up with it.
  kill()
  start([])

  set_peer("sql", :slow(round_trip))
  (one, other) = tasks.all(
    () => send_after(round_trip * max(-lag, 0), first),
    () => send_after(round_trip * max(lag, 0) + round_trip / 2, second),
  )
  set_peer("sql", :ok)

  // The lags have to reach from one order to the other. If a route has grown, raise `most_trips`.
  overlaps = one.began_at < other.ended_at and other.began_at < one.ended_at
  if lag.abs() == most_trips { expect not overlaps }
  if lag.abs() <= 1 { expect overlaps }
  (one.status, other.status)
}

data Sent { status: Int, began_at: Moment, ended_at: Moment }

fn send_after(delay: Duration, request: fn() -> Reply) -> Sent {
  if delay > 0s { wait(delay) }
  began_at = Clock.now()
  status = request().status()
  Sent { status, began_at, ended_at: Clock.now() }
}

// Passes a reply on. If it's a 409, it has to have that code.
fn only_conflict(code: Str, take reply: Reply) -> Reply {
  if reply.status() == 409 { expect reply.text_at("code") == code }
  reply
}

test "racing top-ups that only pass the limit together open one case" {
  lag = each_lag()
  with_server(() => {
    (ann, cylinder, machine) = workshop()
    (bo, other) = (technician("bo"), new_cylinder("C-2", 20_000))
    statuses = race(
      lag,
      () => job(ann, "add", cylinder, machine, 20_000, 19_400),
      () => job(bo, "add", other, machine, 20_000, 19_400),
    )
    expect statuses == (201, 201) and open_cases() == 1
  })
}

test "a top-up that's racing a lower limit gets its case" {
  lag = each_lag()
  with_server(() => {
    (ann, cylinder, machine) = workshop()
    statuses =
      race(lag, () => job(ann, "add", cylinder, machine, 20_000, 19_200), () => put_limit(5))
    expect statuses == (201, 200) and open_cases() == 1
  })
}

test "a repaired machine's top-up that's racing the return of its limit gets its case" {
  lag = each_lag()
  with_server(() => {
    (ann, cylinder, machine) = workshop()
    id = job(ann, "add", cylinder, machine, 20_000, 18_500).int_at("open_case_id")
    expect close(id).status() == 200 and put_limit(20).status() == 200
    statuses =
      race(lag, () => job(ann, "add", cylinder, machine, 18_500, 18_400), () => put_limit(10))
    expect statuses == (201, 200) and open_cases() == 1
  })
}

test "a top-up that's racing a correction to the machine's charge gets its case" {
  lag = each_lag()
  with_server(() => {
    (ann, cylinder, machine) = workshop()
    statuses = race(
      lag,
      () => job(ann, "add", cylinder, machine, 20_000, 19_200),
      () => supervisor().patch("/machines/{machine}", `{"full_charge_g":5000}`),
    )
    expect statuses == (201, 200) and open_cases() == 1
  })
}

test "a top-up that's racing the void of the recovery that would excuse it gets its case" {
  lag = each_lag()
  with_server(() => {
    (ann, cylinder, machine) = workshop()
    recovery = created(job(ann, "recover", cylinder, machine, 20_000, 22_000))
    statuses =
      race(lag, () => job(ann, "add", cylinder, machine, 22_000, 20_000), () => void(recovery))
    expect statuses == (201, 204) and open_cases() == 1
  })
}

test "of two plans that are racing for the last of the room, one is accepted" {
  lag = each_lag()
  with_server(() => {
    (ann, cylinder, machine) = workshop()
    (bo, other) = (technician("bo"), new_machine(1, "Attic"))
    _ = created(plan_recovery(ann, cylinder, new_machine(1, "Cellar"), 3_000))
    statuses = race(
      lag,
      () => plan_recovery(ann, cylinder, machine, 3_000),
      () => plan_recovery(bo, cylinder, other, 3_000),
    )
    expect statuses == (201, 409) or statuses == (409, 201)
    expect ann.get("/cylinders/{cylinder}").int_at("reserved_g") == 6_000
  })
}

test "of two closings that are racing, one closes the case and the other is refused" {
  lag = each_lag()
  with_server(() => {
    (ann, cylinder, machine) = workshop()
    id = job(ann, "add", cylinder, machine, 20_000, 18_000).int_at("open_case_id")
    statuses = race(lag, () => close(id), () => close(id))
    expect (statuses == (200, 409) or statuses == (409, 200)) and open_cases() == 0
  })
}

test "a top-up that's racing the closing of a false alarm gets its case" {
  lag = each_lag()
  with_server(() => {
    (ann, cylinder, machine) = workshop()
    typo = job(ann, "add", cylinder, machine, 20_000, 15_000)
    expect void(created(typo)).status() == 204
    id = typo.int_at("open_case_id")
    statuses = race(
      lag,
      () => job(ann, "add", cylinder, machine, 20_000, 18_500),
      () => close_false_alarm(id),
    )
    expect statuses == (201, 200) and open_cases() == 1
  })
}

test "a late top-up that's racing the clearing of its cylinder marks its machine" {
  lag = each_lag()
  with_server(() => {
    (ann, cylinder, machine) = workshop()
    expect is_marked_after_patch("/cylinders/{cylinder}", `{"is_mixed":true}`)
    statuses = race(
      lag,
      () => job(ann, "add", cylinder, machine, 20_000, 19_500, "2027-02-01T00:00:00Z"),
      () => supervisor().patch("/cylinders/{cylinder}", `{"is_mixed":false}`),
    )
    expect statuses == (201, 200) and is_marked("/machines/{machine}")
  })
}

test "a recovery that's racing a new label, on either side, leaves its cylinder marked" {
  (lag, list) = (each_lag(), each("/cylinders", "/machines"))
  set_time_limit(5m)
  with_server(() => {
    (cylinder, machine) = (new_cylinder("C-1", 8_000), new_machine(new_building("Gym"), "Roof"))
    statuses = race(
      lag,
      () => job(supervisor(), "recover", cylinder, machine, 8_000, 9_000),
      () => supervisor().patch("{list}/1", `{"gas":"R-22"}`),
    )
    expect statuses == (201, 200) and is_marked("/cylinders/{cylinder}")
  })
}

test "a plan whose recovery is racing its cancellation ends just one way" {
  lag = each_lag()
  with_server(() => {
    (ann, cylinder, machine) = workshop()
    id = created(plan_recovery(ann, cylinder, machine, 3_000))
    statuses = race(
      lag,
      () => job(ann, "recover", cylinder, machine, 20_000, 23_000),
      () => supervisor().post("/plans/{id}/cancel", ""),
    )
    outcome = (statuses, ann.get("/plans/{id}").text_at("status"))
    expect outcome == ((201, 409), "done") or outcome == ((201, 200), "canceled")
    expect ann.get("/cylinders/{cylinder}").int_at("room_g") == 5_000
  })
}

test "of a job and an earlier retirement that are racing, just one is recorded" {
  lag = each_lag()
  with_server(() => {
    (ann, cylinder, machine) = workshop()
    statuses = race(
      lag,
      () => job(ann, "recover", cylinder, machine, 20_000, 23_000),
      () => retire(machine, days_ago: 1),
    )
    history = ann.get("/machines/{machine}/history")
    outcome = (statuses, history.int_at("jobs.size"), history.int_at("retirements.size"))
    expect outcome == ((201, 409), 1, 0) or outcome == ((409, 200), 0, 1)
  })
}

test "a plan that's racing its machine's retirement is refused or canceled" {
  lag = each_lag()
  with_server(() => {
    (ann, cylinder, machine) = workshop()
    statuses = race(lag, () => plan_recovery(ann, cylinder, machine, 3_000), () => retire(machine))
    expect statuses == (201, 200) or statuses == (409, 200)
    expect ann.get("/plans?status=open").int_at("items.size") == 0
  })
}

test "of two conversions that are racing, one registers a machine and the other is refused" {
  lag = each_lag()
  with_server(() => {
    (ann, _, machine) = workshop()
    statuses = race(
      lag,
      () => retire(machine, convert_to: "R-32"),
      () => retire(machine, convert_to: "R-454B"),
    )
    expect statuses == (200, 409) or statuses == (409, 200)
    expect ann.get("/machines").int_at("items.size") == 2 and open_cases() == 1
  })
}

test "a late top-up that's racing its machine's reinstatement gets its case" {
  lag = each_lag()
  with_server(() => {
    (ann, cylinder, machine) = workshop()
    expect retire(machine).status() == 200
    statuses = race(
      lag,
      () => job(ann, "add", cylinder, machine, 20_000, 18_500, "2027-02-01T00:00:00Z"),
      () => reinstate(machine),
    )
    expect statuses == (201, 200) and open_cases() == 1
  })
}

test "of a new machine and a reinstated one that are racing for a name, one gets it" {
  lag = each_lag()
  with_server(() => {
    (ann, _, machine) = workshop()
    expect retire(machine).status() == 200
    statuses = race(
      lag,
      () => only_conflict("name_taken", supervisor().post("/machines", machine_body(1, "Roof"))),
      () => only_conflict("name_taken", reinstate(machine)),
    )
    expect statuses == (201, 409) or statuses == (409, 200)
    expect ann.get("/machines?status=in_service").int_at("items.size") == 1
  })
}

test "of two corrections of a job that are racing, one replaces it and the other is refused" {
  lag = each_lag()
  with_server(() => {
    (ann, cylinder, machine) = workshop()
    id = created(job(ann, "add", cylinder, machine, 20_000, 19_500))
    statuses = race(
      lag,
      () => only_conflict("already_void", correct_job(id, 20_000, 19_600)),
      () => only_conflict("already_void", correct_job(id, 20_000, 19_700)),
    )
    outcome = (statuses, lost_g(machine))
    expect outcome == ((201, 409), 400) or outcome == ((409, 201), 300)
  })
}

test "of a job's correction and its void that are racing, just one is recorded" {
  lag = each_lag()
  with_server(() => {
    (ann, cylinder, machine) = workshop()
    id = created(job(ann, "add", cylinder, machine, 20_000, 19_500))
    statuses = race(
      lag,
      () => only_conflict("already_void", correct_job(id, 20_000, 19_600)),
      () => only_conflict("already_void", void(id)),
    )
    outcome =
      (statuses, lost_g(machine), supervisor().get("/entries/voided").text_at("items.0.reason"))
    expect outcome == ((201, 409), 400, "Misread.") or outcome == ((409, 204), 0, "Mistyped.")
  })
}

test "a top-up that's racing its recovery's correction gets a case only if it's really over" {
  (lag, leaked_g) = (each_lag(), each(1_000, 1_001))
  set_time_limit(5m)
  with_server(() => {
    (ann, cylinder, machine) = workshop()
    id = created(job(ann, "recover", cylinder, machine, 20_000, 25_000))
    statuses = race(
      lag,
      () => job(ann, "add", cylinder, machine, 24_000, 20_000 - leaked_g),
      () => correct_job(id, 20_000, 24_000),
    )
    expect statuses == (201, 201) and lost_g(machine) == leaked_g
    expect open_cases() == if leaked_g > 1_000 { 1 } else { 0 }
  })
}

test "a job that's being corrected still stops an earlier retirement" {
  lag = each_lag()
  with_server(() => {
    (ann, cylinder, machine) = workshop()
    id = created(job(ann, "add", cylinder, machine, 20_000, 19_500))
    statuses = race(lag, () => correct_job(id, 20_000, 19_600), () => retire(machine, days_ago: 1))
    expect statuses == (201, 409)
  })
}
