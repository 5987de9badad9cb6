// A traffic officer proposes a run: the places that it passes, and where it collects or waits.
import error
import json { Json }
import sql { Row }
import server/db { Page, Tx }
import server/http { Created }
import server/row
import server/verbs { Verbs }
import ./access { Officer }
import ./api { Added, Paging }
import ./pickup_lists { ListedPickup, PickupRow }
import ./reports
import ./survey
import ./track { Place, Section }
import ./train { Class, Pickup, Stop }
import ./views { LimitView }

pub fn add_routes(edit router: http.Router<Text>) {
  router.read("GET /runs", list_runs)
  router.change("POST /runs", propose)
  router.change("POST /runs/:id/cancel", cancel)

  // These check a booked train again, so they get the time that its booking had.
  router.with(http.Options { cpu: 2s }, group => {
    group.query("GET /runs/:id", show_run)
    group.query("GET /warnings", list_warnings)
  })
}

pub type Status = proposed | booked | completed | canceled
pub Status is Json
pub Status is Row

pub data Run is Row { id: Int, status: Status, locomotive_id: Int? }
pub Run is Json { writes_null = true }

pub fn find(edit tx: Tx, officer: Officer, id: Int) -> Run {
  error.found(tx.find<Run>(access.runs(officer), id))
}

pub fn Run.must_be(self, status: Status) {
  if @status != status {
    fail error.conflict("the run is {@status}, and not {status}", code: "wrong_status")
  }
}

pub fn Run.booked_locomotive(self) -> Int {
  @locomotive_id else panic("a constraint gives a booked run a locomotive")
}

// ## Ending

fn cancel(officer: Officer, edit tx: Tx, id: Int) -> Run {
  run = find(edit tx, officer, id)
  if run.status is :completed | :canceled {
    fail error.conflict("the run is already {run.status}", code: "wrong_status")
  }

  end(edit tx, officer, run, :canceled, none)
}

// Cancels or completes a run. Its bins are no longer booked, so any that weren't collected go back
// to waiting.
pub fn end(edit tx: Tx, officer: Officer, run: Run, status: Status, collected_bins: Int?) -> Run {
  tx.must_change("""
    update {access.runs_to_edit(officer)} set status = {status}, collected_bins = {collected_bins}
    where id = {run.id}
    """)
  reports.recount(edit tx, officer, run.id)
  Run { ..run, status }
}

// ## Proposing

const max_stops = 200

data Call is Json, Row { place_id: Int, collects: Bool = false, waits: Bool = false }
type Calls = List<Call> where 2 <= it.size <= max_stops, "must have 2 to 200 stops"
data Proposal is Json { stops: Calls }

// `section_id` leads to the next stop.
data StopRow is Row { run_id: Int, position: Int, call: Call, section_id: Int? }

fn bad_stop(at: Int, reason: error.Sentence) -> error.Error {
  error.with_field(error.bad_request(reason), "stops[{at}]")
}

fn check_calls(calls: [Call], places: [Place]) {
  for at, call in calls {
    place =
      places.first_where(each => each.id == call.place_id) else fail bad_stop(at, "names no place")
    if call.waits and place.loop_cm is none { fail bad_stop(at, "has no loop to wait in") }
    if not call.collects { continue }
    if not place.has_siding { fail bad_stop(at, "has no siding to collect from") }

    // No section follows, so nothing would limit the weight of these bins.
    if at == calls.size - 1 { fail bad_stop(at, "collects where the run ends") }

    // A route may pass a siding twice, but its bins would then be counted twice.
    if calls[..at].any(earlier => earlier.collects and earlier.place_id == place.id) {
      fail bad_stop(at, "collects from a siding that an earlier stop collects from")
    }
  }
}

// The id of the section after each stop but the last.
fn sections_between(calls: [Call], sections: [Section]) -> List<Int> {
  var ids = List<Int>()
  for at in 1..calls.size {
    (from, to) = (calls[at - 1].place_id, calls[at].place_id)
    section = sections.first_where(each => each.joins(from, to))
      else fail bad_stop(at, "has no section from the stop before it")
    ids.push(section.id)
  }

  ids
}

fn add_run(edit tx: Tx, officer: Officer) -> Run {
  row.required(
    tx.execute_one<Run>(
      "insert into {access.runs_to_edit(officer)} (status) values ('proposed') returning *"
    )
  )
}

fn propose(officer: Officer, edit tx: Tx, new: Proposal) -> Created<Added> {
  place_ids = new.stops.map(call => call.place_id)
  check_calls(
    new.stops,
    tx.all<Place>("select * from {access.places()} where id = any({place_ids})"),
  )
  section_ids = sections_between(new.stops, tx.all<Section>("""
    select * from {access.sections()} where from_id = any({place_ids}) and to_id = any({place_ids})
    """))

  run = add_run(edit tx, officer)
  stops = List.filled_by(new.stops.size, at => {
    StopRow { run_id: run.id, position: at, call: new.stops[at], section_id: section_ids.get(at) }
  })

  _ = tx.insert_all(access.stops_to_edit(officer), stops)
  Created(Added { id: run.id })
}

// Proposes a new run with the same stops as another.
pub fn propose_again(edit tx: Tx, officer: Officer, original: Run) -> Run {
  stops = tx.all<StopRow>("select * from {access.stops(officer)} where run_id = {original.id}")
  run = add_run(edit tx, officer)
  _ = tx.insert_all(
    access.stops_to_edit(officer),
    stops.map(stop => StopRow { ..stop, run_id: run.id }),
  )
  run
}

// ## Looking

data Filter is http.Query { status: Status? = none }

fn list_runs(officer: Officer, filter: Filter, paging: Paging) -> Page<Run> {
  var rows = access.runs(officer)
  if filter.status is some(status) { rows = rows.where("status = {status}") }
  db.page<Run>(rows, "id", paging.page())
}

// What a report said when its bins were booked, or when they came in.
data Source is Json { report_id: Int, siding_id: Int, bin_type_id: Int }

fn source_of(saved: PickupRow) -> Source {
  Source { report_id: saved.report_id, siding_id: saved.siding_id, bin_type_id: saved.bin_type_id }
}

data RunView {
  id: Int,
  status: Status,
  locomotive_id: Int?,
  stops: List<Call>,
  pickups: List<ListedPickup>,
  booked_as: List<Source>,
  collected: List<ListedPickup>?,
  collected_as: List<Source>?,
  over_limit: LimitView?,
  out_of_service: Bool,
  closed_sidings: List<Int>,
}

RunView is Json { writes_null = true }

fn collected_by(edit tx: Tx, officer: Officer, run: Run) -> List<PickupRow>? {
  if run.status is not :completed { return none }
  tx.all<PickupRow>(
    "select * from {access.collections(officer)} where run_id = {run.id} order by report_id"
  )
}

fn show_run(officer: Officer, edit tx: Tx, id: Int) -> RunView {
  run = find(edit tx, officer, id)
  stops =
    tx.all<Call>("select * from {access.stops(officer)} where run_id = {id} order by position")
  booked = tx.all<PickupRow>(
    "select * from {access.pickups(officer)} where run_id = {id} order by report_id"
  )
  collected = collected_by(edit tx, officer, run)
  warning = warning_for(edit tx, officer, run)
  RunView {
    id,
    status: run.status,
    locomotive_id: run.locomotive_id,
    stops,
    pickups: booked.map(each => each.listed()),
    booked_as: booked.map(source_of),
    collected: collected.map(all => all.map(each => each.listed())),
    collected_as: collected.map(all => all.map(source_of)),
    over_limit: warning?.over_limit,
    out_of_service: warning?.out_of_service else false,
    closed_sidings: warning?.closed_sidings else [],
  }
}

// ## Changes after a booking
// Track staff are never refused a lower limit, a withdrawn locomotive or a closed siding, since the
// railway is as it is. The officers are shown which booked runs it affects.

data Warning {
  run_id: Int,
  over_limit: LimitView?,
  out_of_service: Bool,
  closed_sidings: List<Int>,
}

Warning is Json { writes_null = true }

// The load has bins from this stop, which is no longer a siding.
spec fn is_cut_off(route: [Stop], load: [Pickup], at: Int) -> Bool {
  0 <= at < route.size
    and not route[at].has_siding
    and any pickup in load { pickup.lot.stop == at and pickup.collect > 0 }
}

spec fn cut_off_places(route: [Stop], load: [Pickup]) -> [Int] {
  range_list(0, route.size).filter(at => is_cut_off(route, load, at)).map(at => route[at].place_id)
}

spec fn can_go(route: [Stop], class: Class, load: [Pickup], in_service: Bool) -> Bool {
  train.is_safe(route, class, load)
    and in_service
    and every at in 0..route.size { not is_cut_off(route, load, at) }
}

spec fn Warning.is_true_of(
  self,
  route: [Stop],
  class: Class,
  load: [Pickup],
  in_service: Bool,
) -> Bool {
  views.is_verdict_on(@over_limit, route, class, load)
    and @out_of_service == not in_service
    and @closed_sidings == cut_off_places(route, load)
}

fn closed_sidings(route: [Stop], load: [Pickup]) -> List<Int> {
  claim result == cut_off_places(route, load)
  claim result.is_empty() == every at in 0..route.size { not is_cut_off(route, load, at) }

  var ids = List<Int>()
  for at, stop in route {
    if not stop.has_siding and load.any(pickup => pickup.lot.stop == at and pickup.collect > 0) {
      ids.push(stop.place_id)
    }
  }

  ids
}

fn warning_for(edit tx: Tx, officer: Officer, run: Run) -> Warning? {
  // A booked run has a warning exactly if it can't go, and all that the warning says is true.
  claim if succeeds and run.status is :booked {
    any survey.class_of(_, locomotive_id) returned class {
      any survey.is_in_service(_, serviced_id) returned in_service {
        any survey.route(_, _, routed_id) returned route {
          any survey.booked_load(_, _, loaded_id) returned load {
            run.locomotive_id == locomotive_id
              and serviced_id == locomotive_id
              and routed_id == run.id
              and loaded_id == run.id
              and (result is none) == can_go(route, class, load, in_service)
              and if result is some(warning) {
                warning.run_id == run.id and warning.is_true_of(route, class, load, in_service)
              }
          }
        }
      }
    }
  }

  claim if succeeds and run.status is not :booked { result is none }

  if run.status is not :booked { return none }
  locomotive_id = run.booked_locomotive()
  class = survey.class_of(edit tx, locomotive_id)
  route = survey.route(edit tx, officer, run.id)
  load = survey.booked_load(edit tx, officer, run.id)
  warning = Warning {
    run_id: run.id,
    over_limit: views.over_limit(route, class, load),
    out_of_service: not survey.is_in_service(edit tx, locomotive_id),
    closed_sidings: closed_sidings(route, load),
  }

  if warning.over_limit is none
      and not warning.out_of_service
      and warning.closed_sidings.is_empty() {
    return none
  }

  warning
}

data Warnings is Json { items: List<Warning> }

// This isn't paged, since there's at most one booked run for each locomotive.
fn list_warnings(officer: Officer, edit tx: Tx) -> Warnings {
  var items = List<Warning>()
  for run in tx.all<Run>(
    "select * from {access.runs(officer)} where status = 'booked' order by id"
  ) {
    warning = warning_for(edit tx, officer, run) else continue
    items.push(warning)
  }

  Warnings { items }
}
