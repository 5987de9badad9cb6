// Warns officers of booked runs that can't go. Nothing stops a lower limit, a withdrawn locomotive,
// a closed siding or a corrected bin type, since the railway is as it is.
import json { Json }
import server/db { Tx }
import server/http
import server/verbs { Verbs }
import ./access { Officer }
import ./runs { Run }
import ./survey
import ./train { Class, Pickup, Stop }
import ./views { LimitView }

// A warning checks a booked train again, so it gets the time that its booking had.
pub const request_limits = http.Options { cpu: 2s }

pub fn add_routes(edit router: http.Router<Text>) {
  router.with(request_limits, group => group.query("GET /warnings", list_warnings))
}

pub data Warning {
  run_id: Int,
  over_limit: LimitView?,
  out_of_service: Bool,
  closed_sidings: List<Int>,
}

Warning is Json { writes_null = true }

// The load has bins from this stop, which is no longer a siding.
spec fn is_cut_off(route: [Stop], load: [Pickup], at: Int) -> Bool {
  0 <= at < route.size
    and not route[at].has_siding
    and any pickup in load { pickup.lot.stop == at and pickup.collect > 0 }
}

spec fn cut_off_places(route: [Stop], load: [Pickup]) -> [Int] {
  range_list(0, route.size).filter(at => is_cut_off(route, load, at)).map(at => route[at].place_id)
}

spec fn can_go(route: [Stop], class: Class, load: [Pickup], in_service: Bool) -> Bool {
  train.is_safe(route, class, load)
    and in_service
    and every at in 0..route.size { not is_cut_off(route, load, at) }
}

spec fn Warning.is_true_of(
  self,
  route: [Stop],
  class: Class,
  load: [Pickup],
  in_service: Bool,
) -> Bool {
  views.is_verdict_on(@over_limit, route, class, load)
    and @out_of_service == not in_service
    and @closed_sidings == cut_off_places(route, load)
}

fn closed_sidings(route: [Stop], load: [Pickup]) -> List<Int> {
  claim result == cut_off_places(route, load)
  claim result.is_empty() == every at in 0..route.size { not is_cut_off(route, load, at) }

  var ids = List<Int>()
  for at, stop in route {
    if not stop.has_siding and load.any(pickup => pickup.lot.stop == at and pickup.collect > 0) {
      ids.push(stop.place_id)
    }
  }

  ids
}

pub fn warning_for(edit tx: Tx, officer: Officer, run: Run) -> Warning? {
  // A booked run has a warning exactly if it can't go, and all that the warning says is true.
  claim if succeeds and run.status is :booked {
    any survey.read_class(_, locomotive_id) returned class {
      any survey.is_in_service(_, serviced_id) returned in_service {
        any survey.route(_, _, routed_id) returned route {
          any survey.booked_load(_, _, loaded_id) returned load {
            run.locomotive_id == locomotive_id
              and serviced_id == locomotive_id
              and routed_id == run.id
              and loaded_id == run.id
              and (result is none) == can_go(route, class, load, in_service)
              and if result is some(warning) {
                warning.run_id == run.id and warning.is_true_of(route, class, load, in_service)
              }
          }
        }
      }
    }
  }

  claim if succeeds and run.status is not :booked { result is none }

  if run.status is not :booked { return none }
  locomotive_id = run.booked_locomotive()
  class = survey.read_class(edit tx, locomotive_id)
  route = survey.route(edit tx, officer, run.id)
  load = survey.booked_load(edit tx, officer, run.id)
  warning = Warning {
    run_id: run.id,
    over_limit: views.over_limit(route, class, load),
    out_of_service: not survey.is_in_service(edit tx, locomotive_id),
    closed_sidings: closed_sidings(route, load),
  }

  if warning.over_limit is none
      and not warning.out_of_service
      and warning.closed_sidings.is_empty() {
    return none
  }

  warning
}

data Warnings is Json { items: List<Warning> }

// This isn't paged, since there's at most one booked run for each locomotive.
fn list_warnings(officer: Officer, edit tx: Tx) -> Warnings {
  var items = List<Warning>()
  for run in tx.all<Run>(
    "select * from {access.runs(officer)} where status = 'booked' order by id"
  ) {
    warning = warning_for(edit tx, officer, run) else continue
    items.push(warning)
  }

  Warnings { items }
}
