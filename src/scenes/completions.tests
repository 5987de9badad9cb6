// Completing a run, and recording what really came in.
import ../fixtures/branch { book_from_end, with_branch, with_two_runs }
import ../fixtures/example { with_booked_example }
import ../fixtures/line { with_line }
import ../fixtures/replies { bins_of, is_refused, offered, over_limit, pickups, sources_of, tally }
import ../fixtures/requests {
  Stop, at_once, book, close_place, collect, complete, correct, locomotive, pass, plan_for, propose,
  report,
}
import ../main

with main

test "a completed run's bins are collected once, and its locomotive is free again" {
  with_line(people => {
    officer = people.officer
    _ = report(people.grower, line.ridge, 14)
    _ = propose(officer, line.to_the_mill)
    expect officer.post("/runs/1/complete", "").status() == 409
    _ = book(officer, 1, line.babinda, [(1, 10)])
    expect officer.get("/runs/1").json_at("collected") == "null"
    expect officer.post("/runs/1/complete", "").text_at("status") == "completed"
    expect officer.get("/runs/1").json_at("collected") == `[{"report_id":1,"collect":10}]`
    expect officer.post("/runs/1/complete", "").status() == 409
    expect officer.post("/runs/1/cancel", "").status() == 409
    expect tally(people.grower, 1) == (4, 0, 10)

    next = plan_for(officer, line.to_the_mill)
    expect offered(next) == ["Tully", "Babinda"] and pickups(next) == [(1, 4, 0)]
  })
}

test "a run came in as booked if there's no body, or no list in it" {
  body = each("", `{}`)
  with_booked_example(people => {
    expect people.officer.post("/runs/1/complete", body).status() == 200
    expect bins_of(people.officer, 1, "collected") == [(1, 4), (2, 9)]
  })
}

// ## A list of what came in

test "booked bins that didn't come in go back to waiting, and the record can't be changed" {
  with_booked_example(people => {
    officer = people.officer
    reply = complete(officer, 1, [(2, 7)])
    expect reply.status() == 200
    expect reply.body == `{"id":1,"status":"completed","locomotive_id":1,"over_limit":null}`
    expect is_refused(complete(officer, 1, [(2, 9), (1, 1)]), "wrong_status")
    expect tally(officer, 2) == (2, 0, 7) and tally(officer, 1) == (8, 0, 0)
    expect bins_of(officer, 1, "pickups") == [(1, 4), (2, 9)]
    expect bins_of(officer, 1, "collected") == [(2, 7)]
  })
}

test "extra bins are recorded, even if they put the train over a limit" {
  with_booked_example(people => {
    // A retry is told of the limit too.
    officer = people.officer.with_header("idempotency-key", "k")
    for _ in 0..2 {
      reply = complete(officer, 1, [(2, 9), (1, 6)])
      expect reply.status() == 200 and over_limit(reply) == ("bridge", 1, 100_000, 108_000)
    }

    expect tally(people.grower, 1) == (2, 0, 6)
    expect people.officer.get("/warnings").json_at("items") == "[]"
    expect over_limit(people.officer.get("/runs/1")) is none
  })
}

test "what came in can't include bins that another run has booked" {
  with_booked_example(people => {
    officer = people.officer
    babinda = people.staff.post("/locomotives", locomotive("Babinda", 1)).int_at("id")
    _ = propose(officer, example.to_creek_and_back)
    expect book(officer, 2, babinda, [(1, 3)]).status() == 200

    expect is_refused(complete(officer, 1, [(2, 9), (1, 6)]), "not_waiting")
    expect officer.get("/runs/1").text_at("status") == "booked"
    expect tally(officer, 1) == (1, 7, 0) and tally(officer, 2) == (0, 9, 0)

    expect complete(officer, 1, [(2, 9), (1, 5)]).status() == 200
    expect tally(officer, 1) == (0, 3, 5)
  })
}

test "bins that were reported after the booking can come in" {
  with_booked_example(people => {
    officer = people.officer
    expect report(people.grower, example.creek, 2).int_at("id") == 3
    expect complete(officer, 1, [(3, 1), (3, 1)]).status() == 400
    for body in [
      `{"pickup":[]}`,
      `{"pickups":[],"locomotive_id":1}`,
      `{"pickups":null}`,
      `{"pickups":[{"report_id":1,"collect":-1}]}`,
      `{"pickups":[{"report_id":1,"collect":1,"leave":7}]}`,
      `{"pickups":[`,
    ] {
      expect (body, officer.post("/runs/1/complete", body).status()) == (body, 400)
    }

    expect complete(officer, 1, [(2, 9), (1, 0), (3, 2)]).status() == 200
    expect tally(officer, 1) == (8, 0, 0) and tally(officer, 3) == (0, 0, 2)
    expect bins_of(officer, 1, "collected") == [(2, 9), (3, 2)]
  })
}

test "a run may come in with no bins" {
  with_booked_example(people => {
    officer = people.officer
    expect complete(officer, 1, []).status() == 200
    expect tally(officer, 1) == (8, 0, 0) and tally(officer, 2) == (9, 0, 0)
    expect officer.get("/runs/1").json_at("collected") == "[]"
    _ = propose(officer, example.to_creek_and_back)
    expect book(officer, 2, example.tully, [(2, 9)]).status() == 200
  })
}

// ## Where the bins came from

test "bins come in only from a place that the route leaves, even if that siding has closed" {
  with_line(people => {
    officer = people.officer
    _ = people.staff.put("/places/{line.mill}", `{"name":"Mill","has_siding":true,"loop_cm":null}`)
    for siding_id in [line.ridge, line.mill, line.flat, line.creek] {
      _ = report(people.grower, siding_id, 2)
    }

    _ = propose(officer, [
      collect(line.ridge),
      pass(line.creek),
      collect(line.flat),
      pass(line.mill),
    ])
    _ = book(officer, 1, line.tully, [(1, 2)])
    close_place(people.staff, line.flat, "Flat")
    close_place(people.staff, line.creek, "Creek")
    expect is_refused(complete(officer, 1, [(2, 1)]), "not_waiting")
    expect is_refused(complete(officer, 1, [(99, 1)]), "not_waiting")
    expect complete(officer, 1, [(3, 2), (2, 0), (1, 1), (4, 1)]).status() == 200
    expect bins_of(officer, 1, "collected") == [(1, 1), (3, 2), (4, 1)]
  })
}

test "bins from a siding that a run only passed can come in, but can't be booked" {
  with_two_runs(people => {
    officer = people.officer
    expect is_refused(book(officer, 2, branch.tully, [(1, 24), (2, 1)]), "not_waiting")
    expect book(officer, 2, branch.tully, [(1, 24)]).status() == 200

    // Flat's bins join on the way home, so they never cross the bridge.
    reply = complete(officer, 2, [(1, 24), (2, 10)])
    expect reply.status() == 200 and over_limit(reply) is none
    expect tally(officer, 2) == (20, 0, 10)
    expect sources_of(officer, 2, "collected_as")
      == [(1, branch.end, branch.standard), (2, branch.flat, branch.standard)]
    plan = officer.get("/runs/1/plan")
    expect plan.text_at("outcome") == "collects_all" and pickups(plan) == [(1, 6, 0), (2, 20, 0)]
  })
}

test "bins from a siding that a run only passed have to be waiting, and are weighed with the train" {
  with_two_runs(people => {
    officer = people.officer
    _ = book(officer, 2, branch.tully, [(1, 24)])
    expect report(people.grower, branch.spur, 5).int_at("id") == 3
    expect is_refused(complete(officer, 2, [(3, 1)]), "not_waiting")
    expect is_refused(complete(officer, 2, [(2, 31)]), "not_waiting")
    reply = complete(officer, 2, [(1, 24), (2, 30)])
    expect reply.status() == 200 and over_limit(reply) == ("haul", 3, 350_000, 405_000)
  })
}

test "bins from a siding that a run only passed join at the last stop there, before any wait" {
  with_line(people => {
    officer = people.officer
    _ = report(people.grower, line.creek, 12)
    wait = Stop { place_id: line.creek, waits: true }
    _ = propose(officer, [wait, pass(line.ridge), wait, pass(line.flat), wait])
    _ = book(officer, 1, line.tully, [])
    reply = complete(officer, 1, [(1, 12)])
    expect reply.status() == 200 and over_limit(reply) == ("loop_length", 2, 4_000, 4_200)
  })
}

test "bins join where the run was due to collect them, even if it passes there again" {
  with_branch(people => {
    officer = people.officer
    (mill, flat, end) = (branch.mill, branch.flat, branch.end)
    _ = propose(officer, [pass(mill), collect(flat), collect(end), pass(flat), pass(mill)])
    expect book(officer, 2, branch.tully, [(1, 24)]).status() == 200
    reply = complete(officer, 2, [(1, 24), (2, 10)])
    expect reply.status() == 200 and over_limit(reply) == ("bridge", 2, 200_000, 273_000)
  })
}

// ## Bins whose type is corrected

test "a completion goes by the corrected type, and its record outlasts a later correction" {
  is_listed = each(false, true)
  with_branch(people => {
    (grower, officer) = (people.grower, people.officer)
    book_from_end(officer)
    expect correct(grower, 1, bin_type_id: branch.large).status() == 200
    if is_listed {
      expect over_limit(complete(officer, 1, [(1, 18)])) is none
    } else {
      expect over_limit(officer.post("/runs/1/complete", "")) == ("bridge", 2, 200_000, 258_000)
    }

    expect sources_of(officer, 1, "booked_as") == [(1, branch.end, branch.standard)]
    expect sources_of(officer, 1, "collected_as") == [(1, branch.end, branch.large)]
    run = officer.get("/runs/1").body
    expect correct(grower, 1, bin_type_id: branch.standard).status() == 200
    expect officer.get("/runs/1").body == run
    expect is_refused(correct(grower, 1, siding_id: branch.flat), "bins_taken")
  })
}

// ## Races

test "a run that's completed and canceled at once ends just one way" {
  with_line(people => {
    _ = report(people.grower, line.ridge, 8)
    _ = propose(people.officer, line.to_the_mill)
    _ = book(people.officer, 1, line.tully, [(1, 5)])
    paths = ["/runs/1/complete", "/runs/1/cancel"]
    statuses = at_once(at => people.officer.post(paths[at], ""))
    expect statuses.sorted() == [200, 409]
    expect tally(people.grower, 1) == if statuses[0] == 200 { (3, 0, 5) } else { (8, 0, 0) }
  })
}

test "a run that's completed twice at once keeps just one list" {
  with_booked_example(people => {
    lists = [(1, 8), (2, 3)]
    statuses = at_once(at => complete(people.officer, 1, [lists[at]]))
    expect statuses.sorted() == [200, 409]
    expect bins_of(people.officer, 1, "collected")
      == [lists[if statuses[0] == 200 { 0 } else { 1 }]]
  })
}

type Rival = booking | completion | withdrawal

test "a waiting bin that's recorded as it's taken some other way goes just one way" {
  // What else happens to report 1's four waiting bins, and its tally if that comes first.
  (rival, if_lost) =
    each((Rival.booking, (0, 8, 0)), (Rival.completion, (0, 4, 4)), (Rival.withdrawal, (0, 4, 0)))
  with_booked_example(people => {
    officer = people.officer
    babinda = people.staff.post("/locomotives", locomotive("Babinda", 1)).int_at("id")
    _ = propose(officer, example.to_creek_and_back)
    if rival is :completion { _ = book(officer, 2, babinda, []) }
    statuses = at_once(at => {
      if at == 0 { return complete(officer, 1, [(1, 5)]) }
      match rival {
        :booking => book(officer, 2, babinda, [(1, 4)])
        :completion => complete(officer, 2, [(1, 4)])
        :withdrawal => correct(people.grower, 1, bins: 4)
      }
    })

    expect statuses.sorted() == [200, 409]
    expect tally(officer, 1) == if statuses[0] == 200 { (3, 0, 5) } else { if_lost }
  })
}

test "a run that's completed as its bins' type is corrected records the type that it was weighed by" {
  with_branch(people => {
    officer = people.officer
    book_from_end(officer)
    completer = officer.with_header("idempotency-key", "k")
    statuses = at_once(at => {
      if at == 0 {
        correct(people.grower, 1, bin_type_id: branch.large)
      } else {
        completer.post("/runs/1/complete", "")
      }
    })

    expect statuses == [200, 200]
    is_over = over_limit(completer.post("/runs/1/complete", "")) is not none
    weighed_as = if is_over { branch.large } else { branch.standard }
    expect sources_of(officer, 1, "collected_as") == [(1, branch.end, weighed_as)]
  })
}
