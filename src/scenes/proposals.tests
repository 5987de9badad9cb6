// Proposing a run.
import json
import ../fixtures/branch { with_branch }
import ../fixtures/line { with_line }
import ../fixtures/replies { is_bad_field }
import ../fixtures/requests { collect, pass, propose }
import ../main

with main

test "a run follows the track, collects once at a siding, and waits only in a loop" {
  with_line(people => {
    officer = people.officer
    expect propose(officer, [pass(line.mill)]).text_at("field") == "stops"
    expect propose(officer, [pass(line.mill), pass(9)]).text_at("field") == "stops[1]"
    expect propose(officer, [pass(line.mill), pass(line.creek)]).contains("no section")
    expect propose(officer, [pass(line.mill), pass(line.mill)]).contains("no section")
    expect propose(officer, [pass(line.flat), collect(line.mill)]).contains("no siding")
    expect propose(officer, [collect(line.flat, waits: true), pass(line.mill)]).contains("no loop")
    expect propose(officer, [pass(line.mill), collect(line.flat)]).contains("where the run ends")
    twice =
      propose(officer, [collect(line.flat), pass(line.creek), collect(line.flat), pass(line.mill)])
    expect twice.text_at("field") == "stops[2]" and twice.contains("an earlier stop")

    stops = [
      pass(line.mill),
      pass(line.flat),
      collect(line.creek, waits: true),
      collect(line.flat),
      pass(line.mill),
    ]
    expect propose(people.grower, stops).status() == 403
    id = propose(officer, stops).int_at("id")
    expect officer.get("/runs/{id}").json_at("stops") == json.encode(stops)
    expect officer.get("/runs?status=proposed").int_at("items.size") == 1
  })
}

test "a run has at most 200 stops" {
  with_branch(people => {
    stops = List.filled_by(201, at => pass(if at % 2 == 0 { branch.mill } else { branch.flat }))
    expect propose(people.officer, stops[..200]).status() == 201
    expect is_bad_field(propose(people.officer, stops), "stops")
  })
}
