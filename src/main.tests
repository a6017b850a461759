// Tests that find each route by themselves, including any that's added later.
import server/access_test { Customer }
import server/request_search
import server/scenarios
import ./scenes {
  close, correct_job, created, job, new_building, new_cylinder, new_machine, plan_recovery,
  reinstate, retire, supervisor, technician, weigh, with_server,
}

with scenarios

// Sends each route that needs one a request that works.
fn set_up(name: Str) -> Customer {
  (person, boss) = (technician(name), supervisor())
  (cylinder, machine) = (new_cylinder(name, 20_000), new_machine(new_building(name), name))
  _ = created(plan_recovery(person, cylinder, machine, 500))
  _ = created(job(person, "recover", cylinder, machine, 20_000, 20_500))
  _ = close(job(person, "add", cylinder, machine, 20_400, 18_000).int_at("open_case_id"))
  typo = created(job(person, "add", cylinder, machine, 18_000, 17_800))
  _ = created(correct_job(typo, 18_000, 17_900))
  _ = created(job(person, "add", cylinder, machine, 17_900, 17_900))
  _ = boss.post(
    "/entries/{created(weigh(person, cylinder, 17_000))}/void",
    `{"reason":"Mistyped."}`,
  )
  _ = boss.post("/cylinders/{cylinder}/refills", `{"before_g":17900,"after_g":21000}`)
  _ = boss.post("/cylinders/{cylinder}/reclaims", `{"before_g":21000,"after_g":20000}`)
  _ = person.post("/plans/{created(plan_recovery(person, cylinder, machine, 500))}/cancel", "")
  _ = created(plan_recovery(person, cylinder, machine, 500))
  spare = new_machine(new_building("Old {name}"), name)
  _ = retire(spare)
  _ = reinstate(spare)
  _ = retire(spare)

  Customer {
    people: [boss, person],
    refused: [
      (person, "GET /reports/* /accounts /entries/voided"),
      (person, "POST PUT PATCH DELETE /* except /jobs /plans/* /cylinders/:id/checks"),
    ],
  }
}

test "technicians only record their work, and only supervisors see the reports" {
  set_time_limit(5m)
  access_test.run(with_server, set_up, [:shared("/*")])
}

test "no sequence of requests breaks a rule of the database, or panics" (
  seed: request_search.Seed,
) {
  set_time_limit(5m)
  request_search.run(with_server, seed, set_up)
}
