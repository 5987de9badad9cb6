// A run's record, which no correction changes.
import ../fixtures/branch { Ending, book_from_end, end_run, with_branch, with_two_runs }
import ../fixtures/replies { pickups, sources_of }
import ../fixtures/requests { correct, plan_for }
import ../main

with main

test "a report whose bins were given back can be corrected, and the run's record stays" {
  ending = each(Ending.canceled, Ending.came_in_empty)
  with_branch(people => {
    officer = people.officer
    book_from_end(officer)
    end_run(officer, ending)
    run = officer.get("/runs/1").body
    expect correct(people.grower, 1, siding_id: branch.flat, bin_type_id: branch.large).status()
      == 200
    expect officer.get("/runs/1").body == run
    expect pickups(plan_for(officer, branch.out_and_back)) == [(1, 30, 0), (2, 6, 24)]
  })
}

test "an ended run shows the siding and bin type that it was booked with" {
  (ending, collected_as) = each((Ending.canceled, "null"), (Ending.came_in_empty, "[]"))
  with_two_runs(people => {
    officer = people.officer
    book_from_end(officer)
    end_run(officer, ending)
    expect correct(people.grower, 1, siding_id: branch.spur, bin_type_id: branch.large).status()
      == 200
    run = officer.get("/runs/1")
    expect run.json_at("pickups") == `[{"report_id":1,"collect":24}]`
    expect run.json_at("booked_as") == `[{"report_id":1,"siding_id":3,"bin_type_id":1}]`
    expect run.json_at("collected_as") == collected_as
    expect sources_of(officer, 2, "booked_as") == []
  })
}
