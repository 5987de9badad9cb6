// Sharing a run's bins among several trains.
import json
import server/scenarios { TestClient }
import ../fixtures/branch
import ../fixtures/busy_branch { crowd_the_branch, unrate_heaviest, with_busy_branch, withdraw }
import ../fixtures/replies {
  bins_of, is_refused, left_in, limit_at, names_closed_stop, tally, trains_in,
}
import ../fixtures/requests {
  Trains, at_once, book_trains, close_place, collect, correct, pass, propose,
}
import ../main

with main

// ## Planning them

test "a second train takes what the first leaves, behind the lightest locomotive that can" {
  with_busy_branch(people => {
    reply = people.officer.get("/runs/1/trains")
    expect trains_in(reply) == [(3, [(1, 24), (2, 22)]), (1, [(1, 6), (2, 63)])]
    expect reply.text_at("trains.0.name") == "No. 3"
    expect limit_at(reply, "trains.0.limiting") == ("haul", 3, 350_000, 862_500)
    expect limit_at(reply, "trains.1.limiting") is none
    expect reply.json_at("trains.1.train.3")
      == `{"place_id":2,"bins":69,"weight_kg":517500,"length_cm":24150}`
    expect reply.json_at("bins") == `{"reported":115,"collected":115,"left":0}`
    expect reply.json_at("left") == "[]"
    expect tally(people.grower, 1) == (30, 0, 0)

    _ = correct(people.grower, 2, bins: 50)
    expect trains_in(people.officer.get("/runs/1/trains"))
      == [(3, [(1, 24), (2, 22)]), (2, [(1, 6), (2, 28)])]
  })
}

test "each train has to fit the loop by itself" {
  with_busy_branch(people => {
    _ = propose(people.officer, [
      pass(branch.mill),
      pass(branch.flat),
      collect(branch.end),
      collect(branch.flat, waits: true),
      pass(branch.mill),
    ])
    reply = people.officer.get("/runs/2/trains")
    expect trains_in(reply) == [(3, [(1, 24), (2, 14)]), (2, [(1, 6), (2, 31)]), (1, [(2, 36)])]
    expect limit_at(reply, "trains.2.limiting") == ("loop_length", 3, 14_000, 15_100)
    expect reply.json_at("bins") == `{"reported":115,"collected":111,"left":4}`
    expect reply.json_at("left")
      == `[{"report_id":2,"siding_id":2,"cut_at":"2027-03-01T06:00:00.000Z","leave":4}]`
  })
}

test "a locomotive that's unrated or out of service gets no train" {
  with_busy_branch(people => {
    officer = people.officer
    unrate_heaviest(people.staff)
    reply = officer.get("/runs/1/trains")
    expect trains_in(reply) == [(3, [(1, 24), (2, 22)]), (2, [(1, 6), (2, 60)])]
    expect left_in(reply) == [(2, 3)]
    expect trains_in(officer.get("/runs/1/trains?locomotive_ids=1,3")) == [(3, [(1, 24), (2, 22)])]

    for id in 1..=3 { withdraw(people.staff, id) }
    none_free = officer.get("/runs/1/trains")
    expect trains_in(none_free) == [] and left_in(none_free) == [(1, 30), (2, 85)]
    expect none_free.json_at("bins") == `{"reported":115,"collected":0,"left":115}`
    expect is_refused(officer.get("/runs/1/trains?locomotive_ids=3"), "not_free")
  })
}

test "there are at most ten trains, and the lowest id goes first among equals" {
  with_busy_branch(people => {
    crowd_the_branch(people)
    reply = people.officer.get("/runs/1/trains")
    expect trains_in(reply).map(train => train.0) == [3, 4, 5, 6, 7, 8, 9, 10, 11, 12]
    expect left_in(reply) == [(1, 760)]
  })
}

test "named locomotives are the only ones used, in the order given" {
  with_busy_branch(people => {
    expect trains_in(people.officer.get("/runs/1/trains?locomotive_ids=1,2,3"))
      == [(1, [(1, 21), (2, 85)]), (2, [(1, 9)])]

    alone = people.officer.get("/runs/1/trains?locomotive_ids=2")
    expect trains_in(alone) == [(2, [(1, 23), (2, 43)])] and left_in(alone) == [(1, 7), (2, 42)]

    // No bins would be left for the last of these.
    expect is_refused(people.officer.get("/runs/1/trains?locomotive_ids=1,2,9"), "not_free")
  })
}

test "a list of locomotives has 1 to 10 different ids" {
  with_busy_branch(people => {
    crowd_the_branch(people)
    ten = "12,11,10,9,8,7,6,5,4,1"
    for ids in ["2,2", "2,02", "", ",", "1,", "1,x", "1, 2", "1&locomotive_ids=2", "{ten},2"] {
      reply = people.officer.get("/runs/1/trains?locomotive_ids={ids.replace(" ", "%20")}")
      expect (ids, reply.status(), reply.text_at("field")) == (ids, 400, "locomotive_ids")
    }

    reply = people.officer.get("/runs/1/trains?locomotive_ids={ten.percent_encode()}")
    expect trains_in(reply).map(train => "{train.0}").join(",") == ten
  })
}

test "several trains are planned only for a proposed run whose sidings are open" {
  with_busy_branch(people => {
    officer = people.officer
    expect officer.get("/runs/2/trains").status() == 404
    close_place(people.staff, branch.end, "End")
    expect names_closed_stop(officer.get("/runs/1/trains"), 2)
    expect names_closed_stop(officer.get("/runs/1/trains?locomotive_ids=9"), 2)
    _ = officer.post("/runs/1/cancel", "")
    expect is_refused(officer.get("/runs/1/trains"), "wrong_status")
  })
}

// ## Booking them

const two_trains: Trains = [(3, [(1, 24), (2, 22)]), (1, [(1, 6), (2, 63)])]

fn is_untouched(officer: TestClient) -> Bool {
  officer.get("/runs").json_at("items") == `[{"id":1,"status":"proposed","locomotive_id":null}]`
    and [1, 2].map(id => tally(officer, id)) == [(30, 0, 0), (85, 0, 0)]
}

test "trains that are booked together are booked once, and are then ordinary runs" {
  with_busy_branch(people => {
    officer = people.officer
    for _ in 0..2 {
      reply = book_trains(officer.with_header("idempotency-key", "k"), 1, two_trains)
      expect reply.status() == 200
      expect reply.json_at("runs")
        == `[{"id":1,"status":"booked","locomotive_id":3},{"id":2,"status":"booked","locomotive_id":1}]`
      expect officer.get("/runs").json_at("items") == reply.json_at("runs")
    }

    for at, (_, wanted) in two_trains {
      expect officer.get("/runs/{at + 1}").json_at("stops") == json.encode(branch.out_and_back)
      expect bins_of(officer, at + 1, "pickups") == wanted
    }

    expect tally(officer, 1) == (0, 30, 0) and tally(officer, 2) == (0, 85, 0)
    expect is_refused(book_trains(officer, 1, two_trains), "wrong_status")

    withdraw(people.staff, 1)
    expect officer.get("/warnings").json_at("items")
      == `[{"run_id":2,"over_limit":null,"out_of_service":true,"closed_sidings":[]}]`
    expect officer.post("/runs/2/cancel", "").status() == 200
    expect tally(officer, 1) == (6, 24, 0) and tally(officer, 2) == (63, 22, 0)
    expect officer.get("/runs/1").text_at("status") == "booked"
  })
}

test "the first train that's refused is named, and none is booked" {
  with_busy_branch(people => {
    officer = people.officer
    seconds: Trains = [(1, [(1, 7), (2, 63)]), (3, [(1, 6), (2, 10)]), (2, [(1, 6), (2, 63)])]
    for at, code in ["not_waiting", "not_free", "over_limit"] {
      for rest in [seconds[..0], seconds[1..2]] {
        reply = book_trains(officer, 1, [two_trains[0], seconds[at]] + rest)
        expect is_refused(reply, code) and reply.text_at("field") == "trains[1]"
      }
    }

    expect book_trains(officer, 1, [(9, []), (9, [])]).text_at("field") == "trains[0]"
    twice = book_trains(officer, 1, two_trains + [(2, [(1, 0), (1, 0)])])
    expect twice.status() == 400 and twice.text_at("field") == "trains[2]"
    expect is_untouched(officer)

    close_place(people.staff, branch.end, "End")
    expect names_closed_stop(book_trains(officer, 1, two_trains), 2)
    expect names_closed_stop(book_trains(officer, 1, [(9, [])]), 2)
  })
}

test "1 to 10 trains are sent, each with just a locomotive and pickups" {
  with_busy_branch(people => {
    officer = people.officer
    for second in [
      `{"locomotive_id":1}`,
      `{"locomotive_id":1,"pickups":null}`,
      `{"locomotive_id":1,"pickups":[],"name":"No. 1"}`,
      `{"locomotive_id":1,"pickups":[{"report_id":1,"collect":-1}]}`,
    ] {
      reply = officer.post(
        "/runs/1/trains",
        `{"trains":[{"locomotive_id":3,"pickups":[]},` + second + "]}",
      )
      expect reply.status() == 400 and reply.text_at("field").starts_with("trains[1]")
    }

    for body in [`{"trains":[]}`, `{"trains":null}`, `{}`] {
      expect (body, officer.post("/runs/1/trains", body).status()) == (body, 400)
    }

    expect is_untouched(officer)

    crowd_the_branch(people)
    planned = trains_in(officer.get("/runs/1/trains"))
    expect book_trains(officer, 1, planned + [(1, [])]).status() == 400
    expect book_trains(officer, 1, planned).int_at("runs.size") == 10
  })
}

// ## Races and failures

// The reports' booked bins, and the number of runs.
fn bookings_made(officer: TestClient) -> (Int, Int, Int) {
  (tally(officer, 1).1, tally(officer, 2).1, officer.get("/runs").int_at("items.size"))
}

test "trains that race with another booking are all booked, or none is" {
  // The rival wants the same run, the second train's locomotive, or one of the bins.
  (run_id, locomotive_id, bins) = each((1, 2, 0), (2, 1, 0), (2, 2, 1))
  with_busy_branch(people => {
    officer = people.officer
    _ = propose(officer, branch.out_and_back)
    statuses = at_once(at => {
      if at == 0 { return book_trains(officer, 1, two_trains) }
      book_trains(officer, run_id, [(locomotive_id, [(2, bins)])])
    })

    expect statuses.sorted() == [200, 409]
    expect bookings_made(officer) == if statuses[0] == 200 { (30, 85, 3) } else { (0, bins, 2) }
  })
}

test "trains are booked together and once, whatever fails along the way" {
  set_time_limit(5m)
  with_busy_branch(people => {
    booker = people.officer.with_header("idempotency-key", "k")
    _ = simulate(() => book_trains(booker, 1, two_trains))
    expect bookings_made(people.officer) is (0, 0, 1) | (30, 85, 2)
    expect book_trains(booker, 1, two_trains).int_at("runs.size") == 2
    expect bookings_made(people.officer) == (30, 85, 2)
  })
}
