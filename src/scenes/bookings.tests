// Booking one train, and canceling a run.
import ../fixtures/branch { with_branch }
import ../fixtures/line { with_line }
import ../fixtures/replies { bins_of, is_refused, offered, pickups, sources_of, tally }
import ../fixtures/requests {
  add_account, at_once, book, collect, correct, pass, plan_for, propose, report,
}
import ../main

with main

test "a booking takes its bins and its locomotive out of later plans" {
  with_line(people => {
    officer = people.officer
    _ = report(people.grower, line.ridge, 14)
    expect pickups(plan_for(officer, line.to_the_mill)) == [(1, 10, 4)]
    expect book(officer, 1, line.babinda, [(1, 10)]).text_at("status") == "booked"
    expect officer.get("/runs/1").json_at("pickups") == `[{"report_id":1,"collect":10}]`
    expect tally(people.grower, 1) == (4, 10, 0)
    expect correct(people.grower, 1, bins: 9).text_at("code") == "bins_taken"
    expect book(officer, 1, line.tully, [(1, 1)]).text_at("code") == "wrong_status"
    expect officer.get("/runs/1/plan").text_at("code") == "wrong_status"

    second = plan_for(officer, line.to_the_mill)
    expect offered(second) == ["Tully"] and pickups(second) == [(1, 4, 0)]
    expect book(officer, 2, line.babinda, [(1, 4)]).text_at("code") == "not_free"
    expect book(officer, 2, line.tully, [(1, 5)]).text_at("code") == "not_waiting"
  })
}

test "a booking is checked against the limits and the bins as they are now" {
  with_line(people => {
    officer = people.officer
    _ = report(people.grower, line.ridge, 10)
    _ = report(people.grower, line.flat, 1)
    expect offered(plan_for(officer, [collect(line.ridge), pass(line.creek), pass(line.flat)]))
      == ["Tully", "Babinda"]
    _ = people.staff.put("/sections/2", `{"name":"Creek Bridge","bridge_kg":99999}`)

    expect book(officer, 1, line.babinda, [(1, 10)]).text_at("error")
      == "the bridge limit at stop 1 allows 99999, and this train needs 100000"
    expect book(officer, 1, line.tully, [(1, 5), (1, 5)]).status() == 400
    expect book(officer, 1, line.tully, [(1, -1)]).status() == 400
    expect book(officer, 1, line.tully, [(1, 5), (2, 1)]).text_at("code") == "not_waiting"
    expect tally(officer, 1) == (10, 0, 0)
    expect book(officer, 1, line.tully, [(1, 10), (2, 0)]).status() == 200
  })
}

test "the first fault in a booking's list decides the reply, and its record is in order of report" {
  with_branch(people => {
    officer = people.officer
    expect is_refused(book(officer, 1, branch.tully, [(99, 1), (1, 1), (1, 1)]), "not_waiting")
    expect book(officer, 1, branch.tully, [(1, 1), (1, 1), (99, 1)]).status() == 400
    expect book(officer, 1, branch.tully, [(2, 22), (99, 0), (1, 24)]).status() == 200
    expect bins_of(officer, 1, "pickups") == [(1, 24), (2, 22)]
    expect sources_of(officer, 1, "booked_as")
      == [(1, branch.end, branch.standard), (2, branch.flat, branch.standard)]
  })
}

test "a canceled run gives back its own bins, and no others" {
  with_line(people => {
    officer = people.officer
    _ = report(people.grower, line.ridge, 14)
    for _ in 0..3 { _ = propose(officer, line.to_the_mill) }
    _ = book(officer, 1, line.babinda, [(1, 10)])
    _ = book(officer, 2, line.tully, [(1, 3)])
    for id in [1, 3] {
      expect officer.post("/runs/{id}/cancel", "").text_at("status") == "canceled"
    }

    expect officer.post("/runs/1/cancel", "").status() == 409
    expect book(officer, 3, line.babinda, [(1, 1)]).status() == 409
    expect tally(people.grower, 1) == (11, 3, 0)
  })
}

// ## Races and failures

test "officers who book at once can't share bins, a locomotive or a run" {
  // The second officer's run, locomotive and report. The first books 1 of each.
  (run_id, locomotive_id, report_id) =
    each((2, line.babinda, 1), (2, line.tully, 2), (1, line.babinda, 2))
  with_line(people => {
    other = add_account("omar", :traffic_officer)
    for _ in 0..2 {
      _ = report(people.grower, line.ridge, 8)
      _ = propose(other, line.to_the_mill)
    }

    statuses = at_once(at => {
      if at == 0 { return book(people.officer, 1, line.tully, [(1, 5)]) }
      book(other, run_id, locomotive_id, [(report_id, 5)])
    })

    expect statuses.sorted() == [200, 409]
    expect [tally(other, 1), tally(other, 2)].sorted() == [(3, 5, 0), (8, 0, 0)]
  })
}

test "two runs that share a report at once are both booked, and both counted" {
  with_line(people => {
    _ = report(people.grower, line.ridge, 8)
    for _ in 0..2 { _ = propose(people.officer, line.to_the_mill) }
    statuses =
      at_once(at => book(people.officer, at + 1, [line.tully, line.babinda][at], [(1, 3 + 2 * at)]))
    expect statuses == [200, 200] and tally(people.grower, 1) == (0, 8, 0)
  })
}

test "a run that's booked and canceled at once keeps no bins" {
  with_line(people => {
    _ = report(people.grower, line.ridge, 8)
    _ = propose(people.officer, line.to_the_mill)
    statuses = at_once(at => {
      if at == 0 { return book(people.officer, 1, line.tully, [(1, 5)]) }
      people.officer.post("/runs/1/cancel", "")
    })

    run = people.officer.get("/runs/1")
    expect statuses == [if run.int_at("pickups.size") == 1 { 200 } else { 409 }, 200]
    expect run.text_at("status") == "canceled" and tally(people.grower, 1) == (8, 0, 0)
  })
}

test "bins are booked and collected once, whatever fails along the way" {
  set_time_limit(5m)
  with_line(people => {
    _ = report(people.grower, line.ridge, 8)
    _ = propose(people.officer, line.to_the_mill)
    booker = people.officer.with_header("idempotency-key", "book")
    completer = people.officer.with_header("idempotency-key", "complete")
    simulate(() => {
      _ = book(booker, 1, line.tully, [(1, 5)])
      _ = completer.post("/runs/1/complete", "")
    })

    expect book(booker, 1, line.tully, [(1, 5)]).status() == 200
    expect completer.post("/runs/1/complete", "").status() == 200
    expect tally(people.grower, 1) == (3, 0, 5)
  })
}
