// Follows refrigerant between cylinders and cooling equipment. Any number of copies can share the
// database. database.stet has the tables, and access.stet says who may do what. NOTES.md lists the
// rules that must always hold, and README.md says what checks each of them.

import cores
import keys
import settings
import system
import server/config
import server/db { Db, Tx }
import server/http
import ./access { Role }
import ./accounts
import ./buildings
import ./cases
import ./cylinders
import ./database
import ./entries
import ./jobs
import ./machines
import ./plans
import ./policy
import ./reports
import ./retirements
import ./stock
import ./voids

// Only these functions can change a machine's loss or its limit. Each has claims that it reviews
// the machine's case, except `register`, whose machine has no jobs yet. Give a new one such
// claims before you list it here.
claim never uses access.entries_to_add except [entries.record]
claim never uses entries.record except [jobs.record_job, jobs.correct_job, stock.record]
claim never uses access.voids_for except [voids.save]
claim never uses voids.save except [voids.void_entry, jobs.correct_job]
claim never uses access.machines_to_mark except [machines.mark_mixed]
claim never uses access.machines_for except [machines.save, machines.register]

claim never uses machines.save except [
  machines.correct_machine,
  retirements.retire_machine,
  retirements.reinstate_machine,
]

claim never uses access.retirements_for except [retirements.save]
claim never uses retirements.save except [retirements.retire_machine]
claim never uses access.reinstatements_for except [retirements.save_undoing]
claim never uses retirements.save_undoing except [retirements.reinstate_machine]
claim never uses access.policy_for except [policy.save]
claim never uses access.past_limits_for except [policy.save]
claim never uses policy.save except [policy.set_limit]

// A case is only written by a review, or by closing it.
claim never uses access.cases_to_open except [cases.review, cases.review_unrepaired]
claim never uses access.cases_for except [cases.save_closing]
claim never uses cases.save_closing except [cases.close_case]

// Only `correct_cylinder` relabels a cylinder, and its claims say when that marks it.
claim never uses access.cylinders_to_mark except [cylinders.mark_mixed]
claim never uses access.cylinders_for except [cylinders.save, cylinders.add_cylinder]
claim never uses cylinders.save except [cylinders.correct_cylinder]

// Only `add_plan` saves a plan, and its claims say that the plan is safe.
claim never uses plans.save except [plans.add_plan]
claim never uses access.own_plans except [plans.save, access.plans_to_cancel]
claim never uses access.plans_to_cancel except [plans.cancel_plan]
claim never uses access.plans_for except [plans.cancel_all]
claim never uses access.plans_to_finish except [plans.finish]

fn add_routes(edit router: http.Router<Text>) {
  // Any write but a technician's own work is for supervisors, and so are the reports.
  claim before http.Router.adds(_, route, _) {
    route.entry is :staff
      or if route.writes {
        route.text is "POST /jobs" | "POST /cylinders/:id/checks" | "POST /plans"
          | "POST /plans/:id/cancel"
      } else {
        not route.text.starts_with("GET /reports/")
      }
  }

  accounts.add_routes(edit router)
  buildings.add_routes(edit router)
  machines.add_routes(edit router)
  retirements.add_routes(edit router)
  cylinders.add_routes(edit router)
  stock.add_routes(edit router)
  jobs.add_routes(edit router)
  cases.add_routes(edit router)
  policy.add_routes(edit router)
  plans.add_routes(edit router)
  voids.add_routes(edit router)
  reports.add_routes(edit router)
  router.health("/healthz", () => true)
}

// HOSTS lists the names that the server answers to, and DATABASE_URL names the database.
pub fn main() {
  system.private_file_modes()  // so that this machine's other users can't read what it saves
  host = settings.host("HOST") else "127.0.0.1"
  port = settings.port("PORT") else 8080
  admin_token = Keys.get("ADMIN_TOKEN") else fail config.invalid("ADMIN_TOKEN", "it isn't set")
  if not keys.has_min_size(admin_token, 16) {
    fail config.invalid("ADMIN_TOKEN", "it's under 16 bytes, so it could be guessed")
  }

  http_config = http.Config { max_body: 65_536, staff_role: Int(Role.supervisor) }

  // Check the settings first, since a migration can't be undone.
  http_config.validate(host)

  // Transactions behave as if they ran one at a time, across all copies of the server. So what a
  // handler has checked is still true when it commits.
  var opened = db.open_from_settings(db.all_serializable())
  opened.migrate<database.Migrations>()

  // Up to four cores serve requests. They share what's created above, and the database's
  // connections. Each has its own copy of anything that's created inside this call.
  cores.each(config.core_count(port), _ => {
    with Db = opened {
      http.serve(
        host,
        port,
        http_config,
        request => access.sign_in(request, admin_token),
        http.json_errors,
        add_routes,
      )
    }
  })
}
