// Warnings of booked runs that can't go.
import server/scenarios { Reply, TestClient }
import ../fixtures/branch { book_from_end, with_branch }
import ../fixtures/example { book_example, set_creek, with_example }
import ../fixtures/line { with_line }
import ../fixtures/replies {
  bins_of, is_refused, over_limit, pickups, sources_of, tally, trains_in,
}
import ../fixtures/requests {
  at_once, book, book_trains, close_place, collect, correct, locomotive, pass, plan_for, propose,
  report, vehicle,
}
import ../main

with main

// What a run or a warning says under `out_of_service`, `closed_sidings` and `over_limit`.
fn trouble(reply: Reply, prefix: Str = "") -> (Text, Text, (Text, Int, Int, Int)?) {
  (
    reply.json_at("{prefix}out_of_service"),
    reply.json_at("{prefix}closed_sidings"),
    over_limit(reply, prefix),
  )
}

// Expects just one warning, and returns its run's id and its `over_limit`.
fn only_warning(officer: TestClient) -> (Int, (Text, Int, Int, Int)?) {
  warnings = officer.get("/warnings")
  expect warnings.int_at("items.size") == 1
  (warnings.int_at("items.0.run_id"), over_limit(warnings, "items.0."))
}

// ## Limits that change

test "officers are warned of a booked run that no longer fits" {
  (path, change, kind, needed) = each(
    ("/sections/2", `{"name":"Creek Bridge","bridge_kg":47999}`, "bridge", 48_000),
    ("/sections/1/ratings/1", `{"forward_kg":29999,"backward_kg":30000}`, "haul", 30_000),
    ("/places/2", `{"name":"Creek","has_siding":false,"loop_cm":null}`, "loop_length", 2_100),
    ("/bin-types/1", `{"name":"Standard","weight_kg":6000,"length_cm":700}`, "loop_length", 4_100),
  )
  with_line(people => {
    officer = people.officer
    _ = report(people.grower, line.ridge, 20)
    stops = [
      pass(line.creek),
      pass(line.ridge),
      pass(line.creek),
      collect(line.ridge),
      collect(line.creek, waits: true),
      pass(line.flat),
    ]
    _ = propose(officer, stops)
    _ = book(officer, 1, line.tully, [(1, 5)])
    expect officer.get("/warnings").int_at("items.size") == 0
    expect officer.get("/runs/1").json_at("over_limit") == "null"

    expect people.staff.put(path, change).status() == 204
    run = officer.get("/runs/1")
    expect run.text_at("over_limit.kind") == kind and run.int_at("over_limit.needed") == needed
    expect officer.get("/warnings").json_at("items.0.over_limit") == run.json_at("over_limit")

    _ = officer.post("/runs/1/cancel", "")
    expect officer.get("/warnings").int_at("items.size") == 0
  })
}

// Babinda's train is exactly at the limits of the bridge and the loop, and Tully's run is empty.
test "a warning follows the booked locomotive's class, and ends when the change is undone" {
  as_built = Map.of_pairs([
    ("/classes/2", vehicle("Heavy", 40_000, 1_000)),
    ("/locomotives/2", locomotive("Babinda", 2)),
  ])
  (path, change, expected) = each(
    ("/classes/2", vehicle("Heavy", 40_001, 1_000), ("bridge", 2, 1, 100_001)),
    ("/classes/2", vehicle("Heavy", 40_000, 1_001), ("loop_length", 2, 1, 4_001)),
    ("/locomotives/2", locomotive("Babinda", 1), ("haul", 1, 2, 66_000)),
    ("/locomotives/2", locomotive("Babinda", 3), ("unrated", 3, 0, 70_000)),
  )
  with_line(people => {
    officer = people.officer
    _ = people.staff.post("/classes", vehicle("Unrated", 10_000, 500))
    _ = report(people.grower, line.ridge, 10)
    _ = report(people.grower, line.flat, 1)
    stops = [
      collect(line.ridge),
      collect(line.creek, waits: true),
      collect(line.flat),
      pass(line.mill),
    ]
    for _ in 0..2 { _ = propose(officer, stops) }
    expect book(officer, 1, line.babinda, [(1, 10), (2, 1)]).status() == 200
    expect book(officer, 2, line.tully, []).status() == 200
    expect officer.get("/warnings").int_at("items.size") == 0

    expect people.staff.put(path, change).status() == 204
    run = officer.get("/runs/1")
    expect (
      run.text_at("over_limit.kind"),
      run.int_at("over_limit.class_id"),
      run.int_at("over_limit.stop"),
      run.int_at("over_limit.needed"),
    ) == expected
    expect officer.get("/warnings").json_at("items")
      == `[{"run_id":1,"over_limit":`
        + run.json_at("over_limit")
        + `,"out_of_service":false,"closed_sidings":[]}]`

    expect people.staff.put(path, as_built[path]).status() == 204
    expect officer.get("/warnings").int_at("items.size") == 0
  })
}

// ## Withdrawn locomotives and closed sidings

test "a booked run is warned of its locomotive's withdrawal, and may end with a warning" {
  with_line(people => {
    officer = people.officer
    _ = report(people.grower, line.ridge, 10)
    _ = propose(officer, line.to_the_mill)
    _ = book(officer, 1, line.babinda, [(1, 10)])
    _ = people.staff.put("/locomotives/2", locomotive("Babinda", 2, in_service: false))
    expect officer.get("/warnings").int_at("items.size") == 1

    _ = people.staff.put("/classes/2", vehicle("Heavy", 40_001, 1_000))
    expect officer.get("/warnings").int_at("items.size") == 1
    expect officer.post("/runs/1/complete", "").text_at("status") == "completed"
    expect officer.get("/warnings").int_at("items.size") == 0
    expect tally(people.grower, 1) == (0, 0, 10)
  })
}

test "a run that can't go is listed once, with every reason, until it ends" {
  with_example(people => {
    (staff, officer) = (people.staff, people.officer)
    _ = book_example(officer)
    _ = staff.put("/locomotives/1", locomotive("Tully", 1, in_service: false))
    expect officer.get("/warnings").json_at("items")
      == `[{"run_id":1,"over_limit":null,"out_of_service":true,"closed_sidings":[]}]`

    set_creek(staff, has_siding: false)
    _ = staff.put("/sections/1", `{"name":"Creek Bridge","bridge_kg":90000}`)
    (warnings, run) = (officer.get("/warnings"), officer.get("/runs/1"))
    expect warnings.int_at("items.size") == 1 and run.text_at("status") == "booked"
    expect trouble(warnings, "items.0.") == ("true", "[1]", ("bridge", 1, 90_000, 96_000))
    expect trouble(run) == trouble(warnings, "items.0.")

    reply = officer.post("/runs/1/complete", "")
    expect reply.status() == 200 and reply.json_at("over_limit") == run.json_at("over_limit")
    expect bins_of(officer, 1, "collected") == bins_of(officer, 1, "pickups")
    expect trouble(officer.get("/runs/1")) == ("false", "[]", none)
    expect officer.get("/warnings").json_at("items") == "[]"
  })
}

test "a warning lists the closed sidings that have bins booked, in the order of collecting" {
  with_line(people => {
    (staff, officer) = (people.staff, people.officer)
    for siding_id in [line.ridge, line.ridge, line.creek, line.flat] {
      _ = report(people.grower, siding_id, 1)
    }

    stops = [
      pass(line.ridge),
      collect(line.creek),
      collect(line.flat),
      pass(line.creek),
      collect(line.ridge),
      pass(line.creek),
    ]
    for _ in 0..2 { _ = propose(officer, stops) }
    expect book(officer, 1, line.tully, [(1, 1), (2, 1), (3, 0), (4, 1)]).status() == 200

    close_place(staff, line.creek, "Creek")
    expect officer.get("/warnings").json_at("items") == "[]"

    close_place(staff, line.ridge, "Ridge")
    close_place(staff, line.flat, "Flat")
    expect officer.get("/warnings").json_at("items")
      == `[{"run_id":1,"over_limit":null,"out_of_service":false,"closed_sidings":[3,1]}]`
    expect trouble(officer.get("/runs/2")) == ("false", "[]", none)

    _ = officer.post("/runs/1/cancel", "")
    expect trouble(officer.get("/runs/1")) == ("false", "[]", none)
  })
}

// ## Bins whose type is corrected

test "a booked run is warned of while its bins' corrected type puts it over a limit" {
  with_branch(people => {
    (grower, officer) = (people.grower, people.officer)
    book_from_end(officer)
    expect correct(grower, 1, bin_type_id: branch.large).status() == 200
      and tally(grower, 1) == (6, 24, 0)
    expect only_warning(officer) == (1, ("bridge", 2, 200_000, 258_000))
    expect officer.get("/runs/1").text_at("status") == "booked"
    expect sources_of(officer, 1, "booked_as") == [(1, branch.end, branch.standard)]

    expect correct(grower, 1, bin_type_id: branch.standard).status() == 200
    expect officer.get("/warnings").json_at("items") == "[]"
    expect is_refused(
      correct(grower, 1, siding_id: branch.flat, bin_type_id: branch.large),
      "bins_taken",
    )
    expect grower.get("/reports/1").int_at("bin_type_id") == branch.standard
  })
}

test "of the trains that share a corrected report, only one that's over a limit is warned of" {
  with_branch(people => {
    officer = people.officer
    _ = people.staff.post("/locomotives", locomotive("Babinda", 1))
    planned = trains_in(officer.get("/runs/1/trains"))
    expect planned == [(1, [(1, 24), (2, 22)]), (2, [(1, 6), (2, 8)])]
    expect book_trains(officer, 1, planned).status() == 200
    expect correct(people.grower, 2, bin_type_id: branch.large).status() == 200

    expect only_warning(officer) == (1, ("haul", 3, 350_000, 400_000))
    for run_id in [1, 2] {
      expect sources_of(officer, run_id, "booked_as")
        == [(1, branch.end, branch.standard), (2, branch.flat, branch.standard)]
    }
  })
}

test "a train that just fits its loop is warned of once its bins are corrected to a longer type" {
  with_branch(people => {
    officer = people.officer
    with_loop = `{"name":"Flat","has_siding":true,"loop_cm":7650}`
    expect people.staff.put("/places/{branch.flat}", with_loop).status() == 204
    var stops = copy branch.out_and_back
    stops[3].waits = true
    _ = propose(officer, stops)
    expect book(officer, 2, branch.tully, [(2, 20)]).status() == 200
    expect officer.get("/warnings").json_at("items") == "[]"

    expect correct(people.grower, 2, bin_type_id: branch.large).status() == 200
    expect only_warning(officer) == (2, ("loop_length", 3, 7_650, 8_650))
  })
}

test "a completed run isn't weighed again, but the bins that it left are planned as corrected" {
  with_branch(people => {
    officer = people.officer
    book_from_end(officer)
    expect officer.post("/runs/1/complete", "").status() == 200
    expect correct(people.grower, 1, bin_type_id: branch.large).status() == 200
    expect officer.get("/warnings").json_at("items") == "[]"
    expect over_limit(officer.get("/runs/1")) is none
    expect sources_of(officer, 1, "collected_as") == [(1, branch.end, branch.standard)]

    plan = plan_for(officer, branch.out_and_back)
    expect plan.text_at("outcome") == "collects_all" and pickups(plan) == [(1, 6, 0), (2, 30, 0)]
    expect plan.int_at("train.3.weight_kg") == 285_000
  })
}

test "a train that's booked as its bins are corrected to a heavier type is refused or warned of" {
  with_branch(people => {
    statuses = at_once(at => {
      if at == 0 {
        correct(people.grower, 1, bin_type_id: branch.large)
      } else {
        book(people.officer, 1, branch.tully, [(1, 24)])
      }
    })

    warnings = people.officer.get("/warnings").int_at("items.size")
    expect (statuses[0], statuses[1], warnings) is (200, 409, 0) | (200, 200, 1)
  })
}
