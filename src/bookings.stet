// Books a locomotive and bins for a run, which keeps them out of other runs' plans until it ends.
import error
import json { Json }
import sql
import server/db { Tx }
import server/http
import server/verbs { Verbs }
import ./access { Officer }
import ./pickup_lists { ListedPickup, PickupRow, are_available, are_rows_of, is_as_wanted }
import ./reports
import ./runs { Run, Status }
import ./sharing
import ./survey { Facts }
import ./train { Pickup }
import ./views { LimitView }

pub fn add_routes(edit router: http.Router<Text>) {
  // These list each report that a run collects from, and there may be thousands.
  router.with(http.Options { max_body: 2 << 20, cpu: 2s }, group => {
    group.change("POST /runs/:id/book", book)
    group.change("POST /runs/:id/trains", book_trains)
    group.change("POST /runs/:id/complete", complete)
  })

  router.change("POST /runs/:id/cancel", cancel)
}

// ## Booking

// The officer names the bins, so that a report which came after the plan can't change the train.
data Booking is Json { locomotive_id: Int, pickups: List<ListedPickup> }

// What's saved for a booking.
pub data Train { locomotive_id: Int, load: List<Pickup> }

// The plan may be out of date, or the officer may have changed it, so the train is checked afresh.
fn checked_train(facts: Facts, booking: Booking) -> Train {
  claim if succeeds {
    result.locomotive_id == booking.locomotive_id
      and are_available(booking.pickups, facts.lots)
      and is_as_wanted(result.load, booking.pickups, facts.lots)
      and facts.is_safe_for(result.locomotive_id, result.load)
  }

  // A safe train is never refused.
  claim every load: List<Pickup> {
    if are_available(booking.pickups, facts.lots)
        and is_as_wanted(load, booking.pickups, facts.lots)
        and facts.is_safe_for(booking.locomotive_id, load) {
      succeeds
    }
  }

  proof survey.ids_are_keys(facts)
  locomotive = facts.free_locomotive(booking.locomotive_id)
  load = pickup_lists.load_for(booking.pickups, facts.lots)
  prove every other: List<Pickup> {
    if is_as_wanted(other, booking.pickups, facts.lots) { other == load }
  }

  if train.first_breach(facts.route, facts.class_of(locomotive), load) is some(breach) {
    limit = breach.limit
    fail error.conflict(
      "the {limit.kind} limit at stop {limit.stop} allows {limit.allowed}, and this train needs {breach.needed}",
      code: "over_limit",
    )
  }

  Train { locomotive_id: locomotive.id, load }
}

fn book(officer: Officer, edit tx: Tx, id: Int, booking: Booking) -> Run {
  // What's saved is what the officer asked for.
  claim before save_booking(_, _, _, saved) {
    saved.locomotive_id == booking.locomotive_id and any survey.read_facts(_, _, _) returned facts {
      is_as_wanted(saved.load, booking.pickups, facts.lots)
    }
  }

  claim if succeeds { save_booking returned _ }

  run = runs.find(edit tx, officer, id)
  run.must_be(:proposed)
  facts = survey.read_facts(edit tx, officer, run.id)
  save_booking(edit tx, officer, run, checked_train(facts, booking))
}

type Bookings = List<Booking> where 1 <= it.size <= sharing.max_trains, "must have 1 to 10 trains"
data Trains is Json { trains: Bookings }
data Booked is Json { runs: List<Run> }

// The facts are read again for each train, so it can't have an earlier one's locomotive or bins. A
// refusal rolls back the whole transaction.
fn book_trains(officer: Officer, edit tx: Tx, id: Int, sent: Trains) -> Booked {
  // Each train that's saved is one that the officer asked for, and the reply has them all, in
  // order.
  claim before save_booking(_, _, _, saved) {
    any booking in sent.trains {
      saved.locomotive_id == booking.locomotive_id
        and any survey.read_facts(_, _, _) returned facts {
          is_as_wanted(saved.load, booking.pickups, facts.lots)
        }
    }
  }

  claim if succeeds {
    result.runs.size == sent.trains.size
      and every at, run in result.runs { run.locomotive_id == sent.trains[at].locomotive_id }
  }

  first = runs.find(edit tx, officer, id)
  first.must_be(:proposed)
  var booked = List<Run>()
  for at, booking in sent.trains {
    run = if at == 0 { first } else { runs.propose_again(edit tx, officer, first) }
    facts = survey.read_facts(edit tx, officer, run.id)
    checked = checked_train(facts, booking) catch e { fail error.with_field(e, "trains[{at}]") }
    booked.push(save_booking(edit tx, officer, run, checked))
  }

  Booked { runs: booked }
}

// This is the only way that a locomotive or bins are booked. main.stet has the rule for its
// callers.
fn save_booking(edit tx: Tx, officer: Officer, run: Run, saved: Train) -> Run {
  claim before Tx.save<access.Runs, sql.Everyone, Run>(_, _, _, after) {
    after.id == run.id and after.locomotive_id == saved.locomotive_id
  }

  claim before Tx.insert_all<access.Pickups, sql.Everyone, PickupRow>(_, _, added, _) {
    are_rows_of(added, run.id, saved.load)
  }

  booked = Run { id: run.id, status: :booked, locomotive_id: saved.locomotive_id }
  tx.save(access.runs_to_edit(officer), run, booked)
  _ = tx.insert_all(access.pickups_to_edit(officer), pickup_lists.rows_of(run.id, saved.load))
  reports.recount(edit tx, officer, run.id)
  booked
}

// ## Ending a run

// `pickups` is everything that came in. A null is refused, since it may stand for an empty list.
data Completion { pickups: List<ListedPickup>? = none }
Completion is Json { null_is_none = false }

data Completed { id: Int, status: Status, locomotive_id: Int, over_limit: LimitView? }
Completed is Json { writes_null = true }

fn complete(
  officer: Officer,
  edit tx: Tx,
  id: Int,
  body: http.Body,
  sent: http.Later<Completion>,
) -> Completed {
  completion = if body.bytes.is_empty() { Completion {} } else { sent.read() }
  record_completion(edit tx, officer, id, completion)
}

fn record_completion(edit tx: Tx, officer: Officer, id: Int, completion: Completion) -> Completed {
  // What's saved is what the officer listed, from the bins that this run booked or that were
  // waiting. With no list, it's what was booked.
  claim before save_completion(_, _, run, saved) {
    run.status is :booked and match completion.pickups {
      some(listed) => any survey.collectable_lots(_, _, run_id, _) returned lots {
        run_id == run.id and are_available(listed, lots) and is_as_wanted(saved, listed, lots)
      }
      none => any survey.booked_load(_, _, run_id) returned booked {
        run_id == run.id and saved == booked
      }
    }
  }

  // It's saved, and the reply names a limit exactly if the train that was saved isn't safe.
  claim if succeeds {
    any save_completion(_, _, run, saved) returned _ {
      any survey.class_of(_, locomotive_id) returned class {
        any survey.route(_, _, routed_id) returned route {
          run.locomotive_id == locomotive_id
            and routed_id == run.id
            and views.is_verdict_on(result.over_limit, route, class, saved)
        }
      }
    }
  }

  run = runs.find(edit tx, officer, id)
  run.must_be(:booked)
  load = match completion.pickups {
    none => survey.booked_load(edit tx, officer, run.id)
    some(listed) => {
      report_ids = listed.map(each => each.report_id)
      pickup_lists.load_for(listed, survey.collectable_lots(edit tx, officer, run.id, report_ids))
    }
  }

  // No limit refuses it, since the train has already run.
  locomotive_id = run.booked_locomotive()
  route = survey.route(edit tx, officer, run.id)
  over_limit = views.over_limit(route, survey.class_of(edit tx, locomotive_id), load)
  ended = save_completion(edit tx, officer, run, load)
  Completed { id: ended.id, status: ended.status, locomotive_id, over_limit }
}

// This is the only way that bins are collected.
fn save_completion(edit tx: Tx, officer: Officer, run: Run, load: [Pickup]) -> Run {
  claim before Tx.insert_all<access.Collections, sql.Everyone, PickupRow>(_, _, added, _) {
    are_rows_of(added, run.id, load)
  }

  _ = tx.insert_all(access.collections_to_edit(officer), pickup_lists.rows_of(run.id, load))
  end(edit tx, officer, run, :completed, load.sum(pickup => Int(pickup.collect)))
}

fn cancel(officer: Officer, edit tx: Tx, id: Int) -> Run {
  run = runs.find(edit tx, officer, id)
  if run.status is :completed | :canceled {
    fail error.conflict("the run is already {run.status}", code: "wrong_status")
  }

  end(edit tx, officer, run, :canceled, none)
}

// The run's bins are no longer booked, so any that weren't collected go back to waiting.
fn end(edit tx: Tx, officer: Officer, run: Run, status: Status, collected_bins: Int?) -> Run {
  tx.must_change("""
    update {access.runs_to_edit(officer)} set status = {status}, collected_bins = {collected_bins}
    where id = {run.id}
    """)
  reports.recount(edit tx, officer, run.id)
  Run { ..run, status }
}
