// Reporting bins. corrections.tests has more on correcting a report.
import time
import ../fixtures/line { with_line }
import ../fixtures/replies { is_refused, tally }
import ../fixtures/requests { add_account, book, correct, plan_for, propose, report }
import ../main

with main

test "a report needs a siding, some bins and a time that has passed" {
  with_line(people => {
    expect report(people.grower, line.mill, 5).text_at("field") == "siding_id"
    expect report(people.grower, line.ridge, 0).text_at("field") == "bins"
    expect report(people.grower, line.ridge, 10_001).text_at("field") == "bins"
    expect report(people.grower, line.ridge, 5, "2027-03-01T10:00:00Z").text_at("field") == "cut_at"
    expect report(people.grower, line.ridge, 5, "2027-03-01T18:00:00+10:00").int_at("id") == 1
    expect tally(people.grower, 1) == (5, 0, 0)
  })
}

test "a report is seen and corrected by its grower and by officers, and by nobody else" {
  with_line(people => {
    neighbor = add_account("ned", :grower)
    _ = report(people.grower, line.ridge, 5)
    _ = report(neighbor, line.creek, 2)
    expect neighbor.get("/reports").int_at("items.size") == 1
    expect neighbor.get("/reports/1").status() == 404
    expect correct(neighbor, 1, bins: 0).status() == 404
    expect people.staff.get("/reports").status() == 403

    expect correct(people.grower, 1, bins: 7).int_at("waiting") == 7
    expect correct(people.officer, 2, bins: 0).int_at("waiting") == 0
    expect people.officer.get("/reports").int_at("items.size") == 2
    expect people.officer.get("/reports?open=true").int_at("items.size") == 1
    expect people.officer.get("/reports?siding_id={line.creek}").int_at("items.0.id") == 2
  })
}

test "a grower's open reports are limited, even by reopening one" {
  set_time_limit(120s)
  with_line(people => {
    for _ in 0..500 { expect report(people.grower, line.ridge, 1).status() == 201 }
    expect report(people.grower, line.ridge, 1).text_at("code") == "over_quota"
    _ = correct(people.grower, 1, bins: 0)
    expect report(people.grower, line.ridge, 1).status() == 201
    expect correct(people.grower, 1, bins: 1).text_at("code") == "over_quota"

    expect is_refused(correct(people.officer, 1, siding_id: line.creek, bins: 1), "over_quota")
    expect people.grower.get("/reports/1").int_at("siding_id") == line.ridge

    // A correction that reopens nothing is allowed at the limit.
    for id in [1, 2] {
      expect correct(people.grower, id, cut_at: "2027-03-01T04:00:00Z").status() == 200
    }

    // A canceled run gives its bins back even if that takes their grower over the limit.
    _ = propose(people.officer, line.to_the_mill)
    expect book(people.officer, 1, line.tully, [(2, 1)]).status() == 200
    expect report(people.grower, line.ridge, 1).status() == 201
    expect people.officer.post("/runs/1/cancel", "").status() == 200
    expect tally(people.grower, 2) == (1, 0, 0)
    expect report(people.grower, line.ridge, 1).text_at("code") == "over_quota"
  })
}

test "a retry doesn't report bins twice, even if a reply is lost" {
  with_line(people => {
    grower = people.grower.with_header("idempotency-key", "k")
    _ = simulate(only: [:lost_reply], () => report(grower, line.ridge, 5))
    expect report(grower, line.ridge, 5).status() == 201
    expect grower.get("/reports").int_at("items.size") == 1
  })
}

// ## Times of cutting

test "a time of cutting from long ago reads back" {
  with_line(people => {
    for cut_at in ["0000-01-01T00:00:00.000Z", "1969-12-31T23:59:59.000Z"] {
      id = report(people.grower, line.ridge, 5, cut_at).int_at("id")
      expect people.officer.get("/reports/{id}").text_at("cut_at") == cut_at
    }
  })
}

test "a time of cutting that's before the year 0 in UTC is refused" {
  with_line(people => {
    reply = report(people.grower, line.ridge, 5, "0000-01-01T00:00:00+10:00")
    expect reply.status() == 400 and reply.text_at("field") == "cut_at"
  })
}

type MinutesAhead = Int where -1_439 <= it <= 1_439

test "an officer can read any time of cutting that's accepted" (ahead: MinutesAhead) {
  sign = if ahead < 0 { "-" } else { "+" }
  offset = "{sign}{(ahead.abs() / 60).zero_pad(2)}:{(ahead.abs() % 60).zero_pad(2)}"
  with_line(people => {
    // In order of age, so that the plan lists them as they were sent.
    var accepted = List<Moment?>()
    for date in ["-000001-06-01", "0000-01-01", "0000-01-02", "1970-01-01", "9999-12-31"] {
      cut_at = "{date}T00:00:00{offset}"
      is_past = time.parse(cut_at) is some(moment) and moment <= Clock.now()
      expect report(people.grower, line.ridge, 1, cut_at).status()
        == if is_past { 201 } else { 400 }
      if is_past { accepted.push(time.parse(cut_at)) }
    }

    plan = plan_for(people.officer, line.to_the_mill)
    for at, moment in accepted {
      expect time.parse(plan.text_at("pickups.{at}.cut_at")) == moment
    }
  })
}
