// Correcting a report. What that does to a run that has its bins is in warnings.tests,
// completions.tests and records.tests.
import ../fixtures/branch { book_from_end, end_run, with_branch }
import ../fixtures/line { with_line }
import ../fixtures/replies { is_bad_field, is_refused, limit_at, pickups, tally }
import ../fixtures/requests {
  add_account, admin, at_once, book, close_place, complete, correct, propose, report,
}
import ../main

with main

const first_report: Str =
  `{"id":1,"grower_id":3,"siding_id":3,"bin_type_id":1,"cut_at":"2026-08-02T19:00:00.000Z",`
    + `"bins":30,"waiting":30,"booked":0,"collected":0}`

// ## Bins that are waiting

test "a report that's moved is listed and planned at its new siding" {
  with_branch(people => {
    (grower, officer) = (people.grower, people.officer)
    reply = correct(grower, 1, siding_id: branch.flat)
    expect reply.status() == 200
    expect reply.body == first_report.replace(`"siding_id":3`, `"siding_id":2`)
    expect [branch.flat, branch.end].map(
      id => grower.get("/reports?siding_id={id}").int_at("items.size")
    ) == [2, 0]
    expect pickups(officer.get("/runs/1/plan")) == [(1, 30, 0), (2, 16, 14)]
  })
}

test "a report that's moved off the route leaves the plan" {
  with_branch(people => {
    expect correct(people.grower, 1, siding_id: branch.spur).status() == 200
    plan = people.officer.get("/runs/1/plan")
    expect plan.text_at("outcome") == "collects_all" and plan.int_at("bins.reported") == 30
    expect pickups(plan) == [(2, 30, 0)]
  })
}

test "bins are weighed and measured as their corrected type, even if they were planned before" {
  with_branch(people => {
    expect correct(people.grower, 1, bin_type_id: branch.large).status() == 200
    plan = people.officer.get("/runs/1/plan")
    expect pickups(plan) == [(1, 18, 12), (2, 22, 8)]
    expect plan.json_at("train.3")
      == `{"place_id":2,"bins":40,"weight_kg":345000,"length_cm":14900}`
    expect is_refused(book(people.officer, 1, branch.tully, [(1, 24), (2, 22)]), "over_limit")
  })
}

test "an officer corrects every field at once, and the report is still its grower's" {
  with_branch(people => {
    reply = correct(
      people.officer,
      2,
      siding_id: branch.end,
      bin_type_id: branch.large,
      bins: 10,
      cut_at: "2026-08-03T04:00:00+10:00",
    )
    expect reply.body
      == `{"id":2,"grower_id":3,"siding_id":3,"bin_type_id":2,"cut_at":"2026-08-02T18:00:00.000Z",`
        + `"bins":10,"waiting":10,"booked":0,"collected":0}`
    expect people.grower.get("/reports/2").body == reply.body

    plan = people.officer.get("/runs/1/plan")
    expect pickups(plan) == [(2, 10, 0), (1, 10, 20)]
    expect limit_at(plan, "limiting") == ("bridge", 2, 200_000, 343_000)
  })
}

test "a corrected time of cutting decides a report's turn, and a tie goes to the first reported" {
  with_branch(people => {
    (grower, officer) = (people.grower, people.officer)
    expect correct(grower, 2, cut_at: "2026-08-03T04:00:00+10:00").status() == 200
    expect pickups(officer.get("/runs/1/plan")) == [(2, 30, 0), (1, 16, 14)]

    for id in [2, 1] {
      expect correct(grower, id, cut_at: "2026-08-03T05:00:00+10:00").status() == 200
      expect pickups(officer.get("/runs/1/plan")) == [(1, 24, 6), (2, 22, 8)]
    }
  })
}

test "a time of cutting that's left out of a correction stays exactly as it is" {
  year = each("0000", "0026", "2026")
  with_branch(people => {
    for (id, fraction) in [(1, "000002"), (2, "000001")] {
      cut_at = "{year}-01-01T00:00:00.{fraction}Z"
      before = correct(people.grower, id, cut_at: cut_at).text_at("cut_at")
      expect before.starts_with("{year}-01-01T00:00:00.000")
      expect correct(people.grower, id, bins: 1).text_at("cut_at") == before
    }

    expect pickups(people.officer.get("/runs/1/plan")) == [(2, 1, 0), (1, 1, 0)]
  })
}

// ## Refusals

test "a correction with a bad field or with none changes nothing" {
  with_branch(people => {
    // Place 1 is the mill, and 2 is a siding. No place or type of bin has the id 9.
    for (body, field) in [
      (`{"bins":20,"siding_id":1}`, "siding_id"),
      (`{"bin_type_id":2,"siding_id":9}`, "siding_id"),
      (`{"siding_id":null}`, "siding_id"),
      (`{"siding_id":2,"bin_type_id":9}`, "bin_type_id"),
      (`{"siding_id":2,"bin_type_id":null}`, "bin_type_id"),
      (`{"siding_id":2,"bin_type_id":2,"cut_at":"2999-08-03T05:00:00+10:00"}`, "cut_at"),
      (`{"cut_at":"2999-08-03T05:00:00+10:00"}`, "cut_at"),
      (`{"bins":20,"cut_at":"2027-03-01T09:06:00Z"}`, "cut_at"),
      (`{"bins":20,"cut_at":"0000-01-01T00:00:00+10:00"}`, "cut_at"),
      (`{"bins":20,"cut_at":"yesterday"}`, "cut_at"),
      (`{"bins":20,"cut_at":null}`, "cut_at"),
      (`{"bins":null,"cut_at":"2026-08-01T00:00:00Z"}`, "bins"),
      (`{"bins":-1,"cut_at":"2026-08-01T00:00:00Z"}`, "bins"),
      (`{"bins":10001,"cut_at":"2026-08-01T00:00:00Z"}`, "bins"),
    ] {
      expect (body, is_bad_field(people.grower.patch("/reports/1", body), field)) == (body, true)
    }

    for body in [`{}`, "", "null", `{"bins":20,"grower_id":4}`] {
      expect (body, people.grower.patch("/reports/1", body).status()) == (body, 400)
    }

    expect people.grower.get("/reports/1").body == first_report
    expect correct(people.grower, 1, cut_at: "2027-03-01T09:04:00Z").status() == 200
  })
}

test "a correction is refused for its body, then its report, then its siding, then its bin type" {
  with_branch(people => {
    grower = people.grower
    expect grower.patch("/reports/99", `{}`).status() == 400
    expect correct(grower, 99, siding_id: branch.mill).status() == 404

    cut_at: Text = "2999-08-03T05:00:00+10:00"
    all_bad = correct(grower, 1, siding_id: branch.mill, bin_type_id: 99, cut_at: cut_at)
    expect is_bad_field(all_bad, "siding_id")
    expect is_bad_field(correct(grower, 1, bin_type_id: 99, cut_at: cut_at), "bin_type_id")
  })
}

test "a report at a closed siding can be corrected or moved away, and none is moved to it" {
  with_branch(people => {
    grower = people.grower
    close_place(people.staff, branch.end, "End")
    for id in [2, 1] {
      expect is_bad_field(correct(grower, id, siding_id: branch.end), "siding_id")
    }

    expect correct(grower, 1, bin_type_id: branch.large).int_at("bin_type_id") == branch.large
    expect correct(grower, 1, siding_id: branch.flat).int_at("siding_id") == branch.flat
  })
}

test "nobody but its grower or an officer moves a report" {
  with_branch(people => {
    others = [add_account("ned", :grower), people.staff, admin()]
    expect others.map(other => correct(other, 1, siding_id: branch.flat).status())
      == [404, 403, 403]
    expect people.grower.get("/reports/1").body == first_report
  })
}

test "bins that are booked or collected keep their siding, but not their time of cutting" {
  has_come_in = each(false, true)
  with_branch(people => {
    (grower, officer) = (people.grower, people.officer)
    book_from_end(officer)
    if has_come_in { end_run(officer, :came_in_short) }
    (before, run) = (grower.get("/reports/1").body, officer.get("/runs/1").body)
    cut_at: Text = "2026-08-01T00:00:00Z"
    for caller in [grower, officer] {
      replies = [
        correct(caller, 1, siding_id: branch.flat),
        correct(caller, 1, siding_id: branch.spur, bins: 40),
        correct(caller, 1, siding_id: branch.flat, bin_type_id: branch.large, cut_at: cut_at),
        correct(caller, 1, bins: 0, cut_at: cut_at),
      ]
      for at, reply in replies { expect (at, is_refused(reply, "bins_taken")) == (at, true) }
    }

    expect is_bad_field(correct(grower, 1, siding_id: branch.mill, bins: 0), "siding_id")
    expect grower.get("/reports/1").body == before

    reply = correct(
      grower,
      1,
      siding_id: branch.end,
      bin_type_id: branch.standard,
      bins: 40,
      cut_at: cut_at,
    )
    expect reply.int_at("bins") == 40 and reply.text_at("cut_at") == "2026-08-01T00:00:00.000Z"
    expect officer.get("/runs/1").body == run
  })
}

// ## Races

test "a grower can't withdraw bins while an officer books them" {
  with_line(people => {
    _ = report(people.grower, line.ridge, 8)
    _ = propose(people.officer, line.to_the_mill)
    statuses = at_once(at => {
      if at == 0 { return book(people.officer, 1, line.tully, [(1, 5)]) }
      correct(people.grower, 1, bins: 0)
    })

    expect statuses.sorted() == [200, 409]
    expect tally(people.grower, 1) == if statuses[0] == 200 { (3, 5, 0) } else { (0, 0, 0) }
  })
}

test "a report that's moved as its bins are taken goes just one way" {
  is_completion = each(false, true)
  with_branch(people => {
    officer = people.officer
    if is_completion { _ = book(officer, 1, branch.tully, []) }
    statuses = at_once(at => {
      if at == 0 { return correct(people.grower, 1, siding_id: branch.spur) }
      if is_completion {
        complete(officer, 1, [(1, 24)])
      } else {
        book(officer, 1, branch.tully, [(1, 24)])
      }
    })

    expect statuses.sorted() == [200, 409]
    after = officer.get("/reports/1")
    expect (after.int_at("siding_id") == branch.end) == (statuses[0] == 409)
    expect after.int_at("waiting") == if statuses[0] == 409 { 6 } else { 30 }
  })
}

test "corrections of different fields at once are both kept" {
  with_branch(people => {
    statuses = at_once(at => {
      if at == 0 { return correct(people.grower, 1, siding_id: branch.flat) }
      correct(people.officer, 1, bin_type_id: branch.large)
    })

    expect statuses == [200, 200]
    expect people.grower.get("/reports/1").body
      == first_report.replace(`"siding_id":3,"bin_type_id":1`, `"siding_id":2,"bin_type_id":2`)
  })
}
