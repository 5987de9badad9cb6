// A traffic officer proposes a run: the places that it passes, and where it collects or waits.
import error
import json { Json }
import sql { Row }
import server/db { Tx }
import server/http { Created }
import server/row
import server/verbs { Verbs }
import ./access { Officer }
import ./api { Added }
import ./runs { Run }
import ./track { Place, Section }

pub fn add_routes(edit router: http.Router<Text>) { router.change("POST /runs", propose) }

const max_stops = 200

pub data Call is Json, Row { place_id: Int, collects: Bool = false, waits: Bool = false }
type Calls = List<Call> where 2 <= it.size <= max_stops, "must have 2 to 200 stops"
data Proposal is Json { stops: Calls }

// `section_id` leads to the next stop.
data StopRow is Row { run_id: Int, position: Int, call: Call, section_id: Int? }

fn bad_stop(at: Int, reason: error.Sentence) -> error.Error {
  error.with_field(error.bad_request(reason), "stops[{at}]")
}

fn check_calls(calls: [Call], places: [Place]) {
  for at, call in calls {
    place =
      places.first_where(each => each.id == call.place_id) else fail bad_stop(at, "names no place")
    if call.waits and place.loop_cm is none { fail bad_stop(at, "has no loop to wait in") }
    if not call.collects { continue }
    if not place.has_siding { fail bad_stop(at, "has no siding to collect from") }

    // No section follows, so nothing would limit the weight of these bins.
    if at == calls.size - 1 { fail bad_stop(at, "collects where the run ends") }

    // A route may pass a siding twice, but its bins would then be counted twice.
    if calls[..at].any(earlier => earlier.collects and earlier.place_id == place.id) {
      fail bad_stop(at, "collects from a siding that an earlier stop collects from")
    }
  }
}

// The id of the section after each stop but the last.
fn sections_between(calls: [Call], sections: [Section]) -> List<Int> {
  var ids = List<Int>()
  for at in 1..calls.size {
    (from, to) = (calls[at - 1].place_id, calls[at].place_id)
    section = sections.first_where(each => each.joins(from, to))
      else fail bad_stop(at, "has no section from the stop before it")
    ids.push(section.id)
  }

  ids
}

fn add_run(edit tx: Tx, officer: Officer) -> Run {
  row.required(
    tx.execute_one<Run>(
      "insert into {access.runs_to_edit(officer)} (status) values ('proposed') returning *"
    )
  )
}

fn propose(officer: Officer, edit tx: Tx, new: Proposal) -> Created<Added> {
  place_ids = new.stops.map(call => call.place_id)
  check_calls(
    new.stops,
    tx.all<Place>("select * from {access.places()} where id = any({place_ids})"),
  )
  section_ids = sections_between(new.stops, tx.all<Section>("""
    select * from {access.sections()} where from_id = any({place_ids}) and to_id = any({place_ids})
    """))

  run = add_run(edit tx, officer)
  stops = List.filled_by(new.stops.size, at => {
    StopRow { run_id: run.id, position: at, call: new.stops[at], section_id: section_ids.get(at) }
  })

  _ = tx.insert_all(access.stops_to_edit(officer), stops)
  Created(Added { id: run.id })
}

// Proposes a new run with the same stops as another.
pub fn propose_again(edit tx: Tx, officer: Officer, original: Run) -> Run {
  stops = tx.all<StopRow>("select * from {access.stops(officer)} where run_id = {original.id}")
  run = add_run(edit tx, officer)
  _ = tx.insert_all(
    access.stops_to_edit(officer),
    stops.map(stop => StopRow { ..stop, run_id: run.id }),
  )
  run
}
