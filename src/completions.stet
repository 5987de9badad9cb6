// Completes a booked run, and records the bins that really came in.
import json { Json }
import sql
import server/db { Tx }
import server/http
import server/verbs { Verbs }
import ./access { Officer }
import ./pickup_lists { ListedPickup, PickupRow, are_available, are_rows_of, is_as_wanted }
import ./runs { Run, Status }
import ./survey
import ./train { Pickup }
import ./views { LimitView }

pub fn add_routes(edit router: http.Router<Text>) {
  router.with(
    pickup_lists.request_limits,
    group => group.change("POST /runs/:id/complete", complete),
  )
}

// `pickups` is everything that came in. A null is refused, since it may stand for an empty list.
data Completion { pickups: List<ListedPickup>? = none }
Completion is Json { null_is_none = false }

data Completed { id: Int, status: Status, locomotive_id: Int, over_limit: LimitView? }
Completed is Json { writes_null = true }

fn complete(
  officer: Officer,
  edit tx: Tx,
  id: Int,
  body: http.Body,
  sent: http.Later<Completion>,
) -> Completed {
  completion = if body.bytes.is_empty() { Completion {} } else { sent.read() }
  record_completion(edit tx, officer, id, completion)
}

fn record_completion(edit tx: Tx, officer: Officer, id: Int, completion: Completion) -> Completed {
  // What's saved is what the officer listed, from the bins that this run booked or that were
  // waiting. With no list, it's what was booked.
  claim before save_completion(_, _, run, saved) {
    run.status is :booked and match completion.pickups {
      some(listed) => any survey.collectable_lots(_, _, run_id, _) returned lots {
        run_id == run.id and are_available(listed, lots) and is_as_wanted(saved, listed, lots)
      }
      none => any survey.booked_load(_, _, run_id) returned booked {
        run_id == run.id and saved == booked
      }
    }
  }

  // It's saved, and the reply names a limit exactly if the train that was saved isn't safe.
  claim if succeeds {
    any save_completion(_, _, run, saved) returned _ {
      any survey.read_class(_, locomotive_id) returned class {
        any survey.route(_, _, routed_id) returned route {
          run.locomotive_id == locomotive_id
            and routed_id == run.id
            and views.is_verdict_on(result.over_limit, route, class, saved)
        }
      }
    }
  }

  run = runs.find(edit tx, officer, id)
  run.must_be(:booked)
  load = match completion.pickups {
    none => survey.booked_load(edit tx, officer, run.id)
    some(listed) => {
      report_ids = listed.map(each => each.report_id)
      pickup_lists.load_for(listed, survey.collectable_lots(edit tx, officer, run.id, report_ids))
    }
  }

  // No limit refuses it, since the train has already run.
  locomotive_id = run.booked_locomotive()
  route = survey.route(edit tx, officer, run.id)
  over_limit = views.over_limit(route, survey.read_class(edit tx, locomotive_id), load)
  ended = save_completion(edit tx, officer, run, load)
  Completed { id: ended.id, status: ended.status, locomotive_id, over_limit }
}

// This is the only way that bins are collected.
fn save_completion(edit tx: Tx, officer: Officer, run: Run, load: [Pickup]) -> Run {
  claim before Tx.insert_all<access.Collections, sql.Everyone, PickupRow>(_, _, added, _) {
    are_rows_of(added, run.id, load)
  }

  _ = tx.insert_all(access.collections_to_edit(officer), pickup_lists.rows_of(run.id, load))
  runs.end(edit tx, officer, run, :completed, load.sum(pickup => Int(pickup.collect)))
}
