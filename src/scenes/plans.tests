// Planning one train.
import sim
import server/scenarios { Reply }
import ../fixtures/branch
import ../fixtures/busy_branch { unrate_heaviest, with_busy_branch, withdraw }
import ../fixtures/example { book_example, set_creek, with_example }
import ../fixtures/line { with_line }
import ../fixtures/replies { is_refused, limit_at, names_closed_stop, offered, pickups }
import ../fixtures/requests {
  Stop, book, close_place, collect, commits, locomotive, pass, plan_for, propose, report, vehicle,
}
import ../main

with main

test "a plan follows the train as it grows, and says why a locomotive won't do" {
  with_line(people => {
    _ = report(people.grower, line.ridge, 10)
    _ = report(people.grower, line.flat, 10)
    plan = plan_for(people.officer, line.to_the_mill)

    // The whole train is 160 t, but it's exactly 100 t at the bridge.
    expect plan.text_at("outcome") == "collects_all" and offered(plan) == ["Babinda"]
    expect plan.json_at("limiting") == "null"
    expect plan.json_at("bins") == `{"reported":20,"collected":20,"left":0}`
    expect plan.json_at("train.1") == `{"place_id":2,"bins":10,"weight_kg":60000,"length_cm":3000}`
    expect plan.json_at("train.2") == `{"place_id":3,"bins":20,"weight_kg":120000,"length_cm":6000}`
    expect plan.text_at("unsuitable.0.name") == "Tully"
    expect plan.json_at("unsuitable.0.limit")
      == `{"kind":"haul","class_id":1,"stop":2,"place":{"id":3,"name":"Flat"},`
        + `"section":{"id":3,"name":"Mill Straight"},"unit":"kg","allowed":60000,"needed":120000}`
  })
}

test "when none fits, a plan names the section and leaves the youngest cane" {
  with_line(people => {
    _ = report(people.grower, line.ridge, 8, "2027-03-01T06:00:00Z")
    _ = report(people.grower, line.creek, 7, "2027-03-01T02:00:00Z")
    _ = report(people.grower, line.flat, 3, "2027-03-01T08:00:00Z")
    plan = plan_for(people.officer, line.to_the_mill)

    expect plan.text_at("outcome") == "leaves_bins" and offered(plan) == ["Babinda"]
    expect pickups(plan) == [(2, 7, 0), (1, 3, 5), (3, 3, 0)]
    expect plan.json_at("bins") == `{"reported":18,"collected":13,"left":5}`
    expect plan.text_at("limiting.section.name") == "Creek Bridge"
    expect plan.text_at("limiting.kind") == "bridge" and plan.int_at("limiting.needed") == 130_000
  })
}

test "a plan doesn't blame a section that has room for the bins that are left" {
  with_line(people => {
    _ = people.staff.post("/bin-types", vehicle("Small", 3_000, 200))
    _ = report(people.grower, line.ridge, 15, "2027-03-01T02:00:00Z")
    small = `{"siding_id":3,"bin_type_id":2,"bins":18,"cut_at":"2027-03-01T06:00:00Z"}`
    _ = people.grower.post("/reports", small)
    plan = plan_for(people.officer, line.to_the_mill)

    // Every bin would be too much for Mill Straight, but the bridge has stopped five by then.
    expect offered(plan) == ["Babinda"] and pickups(plan) == [(1, 10, 5), (2, 18, 0)]
    expect plan.text_at("limiting.section.name") == "Creek Bridge"
  })
}

test "a loop limits a train only if it waits there" {
  with_line(people => {
    _ = people.staff.put(
      "/places/{line.creek}",
      `{"name":"Creek","has_siding":true,"loop_cm":2100}`,
    )
    _ = report(people.grower, line.creek, 6)
    expect offered(plan_for(people.officer, line.to_the_mill)) == ["Tully", "Babinda"]

    plan = plan_for(people.officer, [collect(line.creek, waits: true), pass(line.flat)])
    expect offered(plan) == ["Tully"] and pickups(plan) == [(1, 5, 1)]
    expect plan.json_at("limiting")
      == `{"kind":"loop_length","class_id":1,"stop":0,"place":{"id":2,"name":"Creek"},`
        + `"section":null,"unit":"cm","allowed":2100,"needed":2400}`
  })
}

test "a section's rating is the one for the direction of travel" {
  with_line(people => {
    _ = report(people.grower, line.flat, 12)
    homeward = [
      pass(line.mill),
      pass(line.flat),
      pass(line.creek),
      collect(line.flat),
      pass(line.mill),
    ]
    expect pickups(plan_for(people.officer, homeward)) == [(1, 12, 0)]

    _ = people.staff.put("/sections/2", `{"name":"Creek Bridge","bridge_kg":null}`)
    outward = [
      pass(line.mill),
      collect(line.flat),
      pass(line.creek),
      pass(line.flat),
      pass(line.mill),
    ]
    expect pickups(plan_for(people.officer, outward)) == [(1, 10, 2)]
  })
}

test "no locomotive is offered that's unrated or out of service" {
  with_line(people => {
    _ = report(people.grower, line.ridge, 2)
    _ = people.staff.put("/locomotives/2", locomotive("Babinda", 2, in_service: false))
    _ = people.staff.put("/sections/3/ratings/1", `{"forward_kg":null,"backward_kg":30000}`)
    plan = plan_for(people.officer, line.to_the_mill)
    expect plan.text_at("outcome") == "no_locomotive" and pickups(plan) == [(1, 0, 2)]
    expect plan.text_at("limiting.kind") == "unrated" and plan.int_at("limiting.section.id") == 3

    _ = people.staff.put("/locomotives/1", locomotive("Tully", 1, in_service: false))
    none_free = people.officer.get("/runs/1/plan")
    expect none_free.text_at("outcome") == "no_locomotive"
      and none_free.json_at("limiting") == "null"
  })
}

// ## A locomotive's own plan

// Each unsuitable locomotive's id, with the bins that it could collect.
fn unsuitable(plan: Reply) -> List<(Int, Int)> {
  List.filled_by(plan.int_at("unsuitable.size"), at => {
    (plan.int_at("unsuitable.{at}.id"), plan.int_at("unsuitable.{at}.could_collect"))
  })
}

test "a locomotive's own plan is made as if no other were free" {
  with_busy_branch(people => {
    plan = people.officer.get("/runs/1/plan")
    expect offered(plan) == ["No. 3"] and pickups(plan) == [(1, 24, 6), (2, 22, 63)]
    expect unsuitable(plan) == [(1, 106), (2, 66)]

    own = people.officer.get("/runs/1/plan?locomotive_id=1")
    expect own.text_at("outcome") == "leaves_bins" and offered(own) == ["No. 1"]
    expect own.json_at("unsuitable") == "[]" and pickups(own) == [(1, 21, 9), (2, 85, 0)]
    expect limit_at(own, "limiting") == ("bridge", 2, 200_000, 265_000)
  })
}

test "a locomotive that can't run the route has a plan with no bins" {
  with_busy_branch(people => {
    unrate_heaviest(people.staff)
    expect unsuitable(people.officer.get("/runs/1/plan")) == [(1, 0), (2, 66)]
    own = people.officer.get("/runs/1/plan?locomotive_id=1")
    expect own.text_at("outcome") == "no_locomotive" and own.int_at("bins.collected") == 0
    expect limit_at(own, "limiting") == ("unrated", 1, 0, 40_000)
  })
}

test "only a free locomotive has a plan of its own" {
  with_busy_branch(people => {
    officer = people.officer
    for id in ["x", "", "1.5", "1,2", "99999999999999999999", "1&locomotive_id=2"] {
      expect (id, officer.get("/runs/1/plan?locomotive_id={id}").status()) == (id, 400)
    }

    withdraw(people.staff, 2)
    _ = propose(officer, branch.out_and_back)
    _ = book(officer, 2, 3, [])
    for id in [9, 0, 2, 3] {
      expect is_refused(officer.get("/runs/1/plan?locomotive_id={id}"), "not_free")
    }

    close_place(people.staff, branch.end, "End")
    expect names_closed_stop(officer.get("/runs/1/plan?locomotive_id=9"), 2)
    expect is_refused(officer.get("/runs/2/plan?locomotive_id=9"), "wrong_status")
  })
}

// ## Runs that are neither planned nor booked

test "a run that collects at a closed siding is neither planned nor booked until it reopens" {
  with_example(people => {
    officer = people.officer
    set_creek(people.staff, has_siding: false)
    expect names_closed_stop(officer.get("/runs/1/plan"), 1)
    expect names_closed_stop(book_example(officer), 1)
    expect names_closed_stop(book(officer, 1, 99, []), 1)

    only_waits = plan_for(officer, [
      pass(example.mill),
      Stop { place_id: example.creek, waits: true },
      pass(example.mill),
    ])
    expect only_waits.json_at("bins") == `{"reported":0,"collected":0,"left":0}`

    set_creek(people.staff, has_siding: true)
    expect officer.get("/runs/1/plan").json_at("bins") == `{"reported":17,"collected":13,"left":4}`
    expect book_example(officer).status() == 200
  })
}

test "the first stop that collects at a closed siding is named, even if it has no bins" {
  with_line(people => {
    stops = [
      pass(line.ridge),
      pass(line.creek),
      collect(line.flat),
      pass(line.creek),
      collect(line.ridge),
      pass(line.creek),
    ]
    _ = propose(people.officer, stops)
    close_place(people.staff, line.ridge, "Ridge")
    expect names_closed_stop(people.officer.get("/runs/1/plan"), 4)
    close_place(people.staff, line.flat, "Flat")
    expect names_closed_stop(people.officer.get("/runs/1/plan"), 2)
  })
}

test "a route that has lost a section is neither planned nor booked" {
  Sim.allow_panics(2)
  with_line(people => {
    _ = report(people.grower, line.ridge, 11)
    _ = propose(people.officer, [collect(line.ridge), pass(line.creek), pass(line.flat)])
    expect book(people.officer, 1, line.babinda, [(1, 11)]).text_at("code") == "over_limit"
    expect commits(["update stop set section_id = null where position = 1"])
    expect people.officer.get("/runs/1/plan").status() == 500
    expect book(people.officer, 1, line.babinda, [(1, 11)]).status() == 500
  })
}
