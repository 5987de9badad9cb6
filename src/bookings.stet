// Books a locomotive and bins for a run, which keeps them out of other runs' plans until it ends.
import error
import json { Json }
import sql
import server/db { Tx }
import server/http
import server/verbs { Verbs }
import ./access { Officer }
import ./choose_trains
import ./pickup_lists { ListedPickup, PickupRow, are_available, are_rows_of, is_as_wanted }
import ./proposals
import ./reports
import ./runs { Run }
import ./survey { Facts }
import ./train { Pickup }

pub fn add_routes(edit router: http.Router<Text>) {
  router.with(pickup_lists.request_limits, group => {
    group.change("POST /runs/:id/book", book)
    group.change("POST /runs/:id/trains", book_trains)
  })
}

// The officer names the bins, so that a report which came after the plan can't change the train.
data Booking is Json { locomotive_id: Int, pickups: List<ListedPickup> }

// What's saved for a booking.
pub data Train { locomotive_id: Int, load: List<Pickup> }

// The plan may be out of date, or the officer may have changed it, so the train is checked afresh.
fn checked_train(facts: Facts, booking: Booking) -> Train {
  claim if succeeds {
    result.locomotive_id == booking.locomotive_id
      and are_available(booking.pickups, facts.lots)
      and is_as_wanted(result.load, booking.pickups, facts.lots)
      and facts.is_safe_for(result.locomotive_id, result.load)
  }

  // A safe train is never refused.
  claim every load: List<Pickup> {
    if are_available(booking.pickups, facts.lots)
        and is_as_wanted(load, booking.pickups, facts.lots)
        and facts.is_safe_for(booking.locomotive_id, load) {
      succeeds
    }
  }

  proof survey.ids_are_keys(facts)
  locomotive = facts.free_locomotive(booking.locomotive_id)
  load = pickup_lists.load_for(booking.pickups, facts.lots)
  prove every other: List<Pickup> {
    if is_as_wanted(other, booking.pickups, facts.lots) { other == load }
  }

  if train.first_breach(facts.route, facts.class_of(locomotive), load) is some(breach) {
    limit = breach.limit
    fail error.conflict(
      "the {limit.kind} limit at stop {limit.stop} allows {limit.allowed}, and this train needs {breach.needed}",
      code: "over_limit",
    )
  }

  Train { locomotive_id: locomotive.id, load }
}

fn book(officer: Officer, edit tx: Tx, id: Int, booking: Booking) -> Run {
  // What's saved is what the officer asked for.
  claim before save_booking(_, _, _, saved) {
    saved.locomotive_id == booking.locomotive_id and any survey.read_facts(_, _, _) returned facts {
      is_as_wanted(saved.load, booking.pickups, facts.lots)
    }
  }

  claim if succeeds { save_booking returned _ }

  run = runs.find(edit tx, officer, id)
  run.must_be(:proposed)
  facts = survey.read_facts(edit tx, officer, run.id)
  save_booking(edit tx, officer, run, checked_train(facts, booking))
}

type Bookings = List<Booking>
  where 1 <= it.size <= choose_trains.max_trains, "must have 1 to 10 trains"

data Trains is Json { trains: Bookings }
data Booked is Json { runs: List<Run> }

// The facts are read again for each train, so it can't have an earlier one's locomotive or bins. A
// refusal rolls back the whole transaction.
fn book_trains(officer: Officer, edit tx: Tx, id: Int, sent: Trains) -> Booked {
  // Each train that's saved is one that the officer asked for, and the reply has them all, in
  // order.
  claim before save_booking(_, _, _, saved) {
    any booking in sent.trains {
      saved.locomotive_id == booking.locomotive_id
        and any survey.read_facts(_, _, _) returned facts {
          is_as_wanted(saved.load, booking.pickups, facts.lots)
        }
    }
  }

  claim if succeeds {
    result.runs.size == sent.trains.size
      and every at, run in result.runs { run.locomotive_id == sent.trains[at].locomotive_id }
  }

  first = runs.find(edit tx, officer, id)
  first.must_be(:proposed)
  var booked = List<Run>()
  for at, booking in sent.trains {
    run = if at == 0 { first } else { proposals.propose_again(edit tx, officer, first) }
    facts = survey.read_facts(edit tx, officer, run.id)
    checked = checked_train(facts, booking) catch e { fail error.with_field(e, "trains[{at}]") }
    booked.push(save_booking(edit tx, officer, run, checked))
  }

  Booked { runs: booked }
}

// This is the only way that a locomotive or bins are booked. main.stet has the rule for its
// callers.
fn save_booking(edit tx: Tx, officer: Officer, run: Run, saved: Train) -> Run {
  claim before Tx.save<access.Runs, sql.Everyone, Run>(_, _, _, after) {
    after.id == run.id and after.locomotive_id == saved.locomotive_id
  }

  claim before Tx.insert_all<access.Pickups, sql.Everyone, PickupRow>(_, _, added, _) {
    are_rows_of(added, run.id, saved.load)
  }

  booked = Run { id: run.id, status: :booked, locomotive_id: saved.locomotive_id }
  tx.save(access.runs_to_edit(officer), run, booked)
  _ = tx.insert_all(access.pickups_to_edit(officer), pickup_lists.rows_of(run.id, saved.load))
  reports.recount(edit tx, officer, run.id)
  booked
}
