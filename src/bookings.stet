// Books a locomotive and bins for a run, which keeps them out of other runs' plans until it ends.
import error
import json { Json }
import sql { Row }
import server/db { Tx }
import server/http
import server/verbs { Verbs }
import ./access { Officer }
import ./runs { Run, Status }
import ./survey
import ./train { Class, Lot, Pickup, Stop }
import ./units { Bins }

pub fn add_routes(edit router: http.Router<Text>) {
  // A booking lists each report that it collects from, and there may be thousands.
  router.with(
    http.Options { max_body: 2 << 20, cpu: 2s },
    group => group.change("POST /runs/:id/book", book),
  )

  router.change("POST /runs/:id/complete", complete)
  router.change("POST /runs/:id/cancel", cancel)
}

// ## Booking

// The officer names the bins, so that a report which came after the plan can't change the train.
data Wanted is Json { report_id: Int, collect: Bins }
data Booking is Json { locomotive_id: Int, pickups: List<Wanted> }

fn load_for(wanted: [Wanted], lots: [Lot]) -> List<Pickup> {
  waiting = Map.of(lots, lot => (lot.report_id, lot))
  var load = List<Pickup>(), seen = Set<Int>()
  for Wanted { report_id, collect } in wanted {
    if seen.has(report_id) { fail error.bad_request("report {report_id} is listed twice") }
    seen.add(report_id)
    if collect == 0 { continue }

    if waiting.get(report_id) is some(lot) and collect <= lot.bins {
      load.push(Pickup { lot, collect })
    } else {
      fail error.conflict(
        "report {report_id} doesn't have {collect} bins waiting where this run collects",
        code: "not_waiting",
      )
    }
  }

  load
}

// The plan may be out of date, or the officer may have changed it, so the train is checked afresh.
fn book(officer: Officer, edit tx: Tx, id: Int, booking: Booking) -> Run {
  run = runs.find(edit tx, officer, id)
  run.must_be(:proposed)
  facts = survey.read_facts(edit tx, officer, id)
  locomotive = facts.locomotives.first_where(each => each.id == booking.locomotive_id)
    else fail error.conflict("that locomotive isn't in service and free", code: "not_free")
  (route, class) = (facts.route, facts.class_of(locomotive))
  load = load_for(booking.pickups, facts.lots)

  if train.first_breach(route, class, load) is some(breach) {
    limit = breach.limit
    fail error.conflict(
      "the {limit.kind} limit at stop {limit.stop} allows {limit.allowed}, and this train needs {breach.needed}",
      code: "over_limit",
    )
  }

  booked = Run { id, status: :booked, locomotive_id: locomotive.id }
  tx.save(access.runs(officer), run, booked)
  hold_bins(edit tx, officer, id, route, class, load)
  booked
}

data PickupRow is Row { run_id: Int, report_id: Int, bins: Int }

// This is the only way that bins join a run. It takes the route and the class just to require that
// the train is safe, which each caller has to prove.
fn hold_bins(
  edit tx: Tx,
  officer: Officer,
  run_id: Int,
  route: [Stop],
  class: Class,
  load: [Pickup],
) {
  proved require train.is_safe(route, class, load)

  rows =
    load.map(pickup => PickupRow { run_id, report_id: pickup.lot.report_id, bins: pickup.collect })
  _ = tx.insert_all(access.pickups(officer), rows)
  recount(edit tx, officer, run_id)
}

// Brings the totals of a run's reports up to date. The database refuses a change that forgets to.
fn recount(edit tx: Tx, officer: Officer, run_id: Int) {
  pickups = access.pickups(officer)
  tx.execute("""
    update {access.all_reports(officer)}
    set (booked, collected) = (
      select coalesce(sum(pickup.bins) filter (where run.status = 'booked'), 0),
        coalesce(sum(pickup.bins) filter (where run.status = 'completed'), 0)
      from {pickups} join {access.runs(officer)} on run.id = pickup.run_id
      where pickup.report_id = report.id)
    where id in (select pickup.report_id from {pickups} where pickup.run_id = {run_id})
    """)
}

// ## Ending a run

fn complete(officer: Officer, edit tx: Tx, id: Int) -> Run {
  run = runs.find(edit tx, officer, id)
  run.must_be(:booked)
  end(edit tx, officer, run, :completed)
}

fn cancel(officer: Officer, edit tx: Tx, id: Int) -> Run {
  run = runs.find(edit tx, officer, id)
  if run.status is :completed | :canceled {
    fail error.conflict("the run is already {run.status}", code: "wrong_status")
  }

  end(edit tx, officer, run, :canceled)
}

// A completed run's bins are collected, and a canceled run's go back to waiting.
fn end(edit tx: Tx, officer: Officer, run: Run, status: Status) -> Run {
  ended = Run { ..run, status }
  tx.save(access.runs(officer), run, ended)
  recount(edit tx, officer, run.id)
  ended
}
