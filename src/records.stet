// Shows a run's record: its stops, what it booked and what came in, with any warning.
import json { Json }
import server/db { Tx }
import server/http
import server/verbs { Verbs }
import ./access { Officer }
import ./pickup_lists { ListedPickup, PickupRow }
import ./proposals { Call }
import ./runs { Run, Status }
import ./views { LimitView }
import ./warnings

pub fn add_routes(edit router: http.Router<Text>) {
  router.with(warnings.request_limits, group => group.query("GET /runs/:id", show_run))
}

// What a report said when its bins were booked, or when they came in.
data Source is Json { report_id: Int, siding_id: Int, bin_type_id: Int }

fn source_of(saved: PickupRow) -> Source {
  Source { report_id: saved.report_id, siding_id: saved.siding_id, bin_type_id: saved.bin_type_id }
}

data RunView {
  id: Int,
  status: Status,
  locomotive_id: Int?,
  stops: List<Call>,
  pickups: List<ListedPickup>,
  booked_as: List<Source>,
  collected: List<ListedPickup>?,
  collected_as: List<Source>?,
  over_limit: LimitView?,
  out_of_service: Bool,
  closed_sidings: List<Int>,
}

RunView is Json { writes_null = true }

fn collected_by(edit tx: Tx, officer: Officer, run: Run) -> List<PickupRow>? {
  if run.status is not :completed { return none }
  tx.all<PickupRow>(
    "select * from {access.collections(officer)} where run_id = {run.id} order by report_id"
  )
}

fn show_run(officer: Officer, edit tx: Tx, id: Int) -> RunView {
  run = runs.find(edit tx, officer, id)
  stops =
    tx.all<Call>("select * from {access.stops(officer)} where run_id = {id} order by position")
  booked = tx.all<PickupRow>(
    "select * from {access.pickups(officer)} where run_id = {id} order by report_id"
  )
  collected = collected_by(edit tx, officer, run)
  warning = warnings.warning_for(edit tx, officer, run)
  RunView {
    id,
    status: run.status,
    locomotive_id: run.locomotive_id,
    stops,
    pickups: booked.map(each => each.listed()),
    booked_as: booked.map(source_of),
    collected: collected.map(all => all.map(each => each.listed())),
    collected_as: collected.map(all => all.map(source_of)),
    over_limit: warning?.over_limit,
    out_of_service: warning?.out_of_service else false,
    closed_sidings: warning?.closed_sidings else [],
  }
}
