// Finds locomotives for cane collection runs. Any number of copies can share the database.
// NOTES.md lists the rules that must always hold, and README.md says what checks each of them.

import cores
import keys
import settings
import system
import server/config
import server/db { Db, Tx }
import server/http
import ./access { Role }
import ./accounts
import ./bookings
import ./completions
import ./database
import ./fleet
import ./plan_endpoint
import ./proposals
import ./records
import ./reports
import ./runs
import ./survey
import ./track
import ./trains_endpoint
import ./warnings

// Whichever route books a run, the locomotive that's saved is free, and its own class is safe with
// the bins that are saved, going by what the same transaction read for that run. Every place where
// it collects is still a siding.
claim before bookings.save_booking(_, _, run, saved) inside db.change {
  any survey.read_facts(_, _, run_id) returned facts {
    run_id == run.id
      and facts.is_safe_for(saved.locomotive_id, saved.load)
      and every pickup in saved.load { facts.lots.has(pickup.lot) }
      and every stop in facts.route { stop.has_siding or not stop.collects }
  }
}

// There's no other way to put bins or a locomotive on a run, or to change its route.
claim never uses access.pickups_to_edit except [bookings.save_booking]
claim never uses access.collections_to_edit except [completions.save_completion]
claim never uses completions.save_completion except [completions.record_completion]
claim never uses access.runs_to_edit except [proposals.add_run, bookings.save_booking, runs.end]
claim never uses runs.end except [runs.cancel, completions.save_completion]
claim never uses access.stops_to_edit except [proposals.propose, proposals.propose_again]

fn add_routes(edit router: http.Router<Text>) {
  accounts.add_routes(edit router)
  fleet.add_routes(edit router)
  track.add_routes(edit router)
  reports.add_routes(edit router)
  runs.add_routes(edit router)
  proposals.add_routes(edit router)
  plan_endpoint.add_routes(edit router)
  trains_endpoint.add_routes(edit router)
  bookings.add_routes(edit router)
  completions.add_routes(edit router)
  records.add_routes(edit router)
  warnings.add_routes(edit router)
  router.health("/healthz", () => true)
}

// HOSTS lists the names that the server answers to, and DATABASE_URL names the database.
fn main() {
  system.private_file_modes()  // so that this machine's other users can't read what it saves
  host = settings.host("HOST") else "127.0.0.1"
  port = settings.port("PORT") else 8080
  admin_token = Keys.get("ADMIN_TOKEN") else fail config.invalid("ADMIN_TOKEN", "it isn't set")
  if not keys.has_min_size(admin_token, 16) {
    fail config.invalid("ADMIN_TOKEN", "it's under 16 bytes, so it could be guessed")
  }

  http_config = http.Config { max_body: 65_536, staff_role: Int(Role.admin) }

  // Check the settings first, since a migration can't be undone.
  http_config.validate(host)

  // Transactions behave as if they ran one at a time, across all copies of the server. So what a
  // handler has checked is still true when it commits.
  var opened = db.open_from_settings(db.all_serializable())
  opened.migrate<database.Migrations>()

  // Up to four cores serve requests. They share what's created above, and the database's
  // connections. Each has its own copy of anything that's created inside this call
  // (`stet doc SERVICE.cores`).
  cores.each(config.core_count(port), _ => {
    with Db = opened {
      http.serve(
        host,
        port,
        http_config,
        request => access.sign_in(request, admin_token),
        http.json_errors,
        add_routes,
      )
    }
  })
}
