// These tests run the real server beside an empty database, on a simulated network and clock.
import error
import keys { FakeKeys }
import sim
import sql
import tasks
import server/db { Schema }
import server/scenarios { Reply, TestClient, anonymous, as_user }
import server/test_db
import ./railway { Clients, Railway }
import ./fixtures/branch { Ending, book_from_end, end_run, with_branch, with_two_runs }
import ./fixtures/example { book_example, set_creek, with_example }
import ./fixtures/line { with_line }
import ./fixtures/replies { bins_of, is_refused, over_limit, pickups, sources_of, tally }
import ./fixtures/requests {
  add_account, at_once, book, close_place, collect, commits, correct, locomotive, pass, plan_for,
  propose, report, vehicle,
}

with main

pub fn with_server(scene: fn()) { test_db.run(main, database.Migrations.steps, scene) }

// ## Ending a run

test "the database itself refuses to lose or invent a bin" {
  with_line(people => {
    _ = report(people.grower, line.ridge, 8)
    _ = propose(people.officer, line.to_the_mill)
    _ = book(people.officer, 1, line.tully, [(1, 5)])
    with db.Pool = db.new_pool(), db.Db = test_db.of_scene() {
      expect db.execute("update report set bins = 4") fails error.Error { .. }
      expect db.execute("update report set booked = 4") fails error.Error { .. }
      expect db.execute("update report set collected = 1") fails error.Error { .. }
      expect db.execute("delete from pickup") fails error.Error { .. }
      expect db.execute(
        "update run set status = 'completed', collected_bins = 0"
      ) fails error.Error { .. }
      expect db.execute("update report set bins = 5") == 1
    }
  })
}

test "the database itself refuses to store a token for the first admin" {
  with_server(() => {
    _ = add_account("ada", :admin)
    expect not commits(["update account set token_hash = 'a' where id = 1"])
    expect commits(["update account set token_hash = 'a' where id = 2"])
  })
}

test "the database itself refuses a booked run with no locomotive" {
  with_line(people => {
    _ = propose(people.officer, line.to_the_mill)
    expect not commits(["update run set status = 'booked'"])
    expect not commits(["insert into run (status) values ('booked')"])
    expect not commits(["insert into run (status, collected_bins) values ('completed', 0)"])
    expect commits(["update run set status = 'booked', locomotive_id = 1"])
    expect not commits(["update run set locomotive_id = null"])
  })
}

test "the database itself refuses to collect where no section follows" {
  with_line(people => {
    _ = propose(people.officer, [pass(line.creek), pass(line.flat)])
    expect not commits(["update stop set collects = true where position = 1"])
    expect commits(["update stop set collects = true where position = 0"])
  })
}

// Each of these keeps the bins' totals right, so it isn't refused just for those.
test "the database itself refuses to edit a booked train, or to reopen a run" {
  with_line(people => {
    _ = report(people.grower, line.ridge, 8)
    for _ in 0..2 { _ = propose(people.officer, line.to_the_mill) }
    _ = book(people.officer, 1, line.tully, [(1, 5)])
    expect not commits(["update run set locomotive_id = 2 where id = 1"])
    expect not commits(["update pickup set bins = 6", "update report set booked = 6"])
    expect not commits([
      "update run set status = 'proposed' where id = 1",
      "update report set booked = 0",
    ])

    expect commits([
      "update run set status = 'completed', collected_bins = 5 where id = 1",
      "insert into collection values (1, 1, 5, 1, 1)",
      "update report set booked = 0, collected = 5",
    ])
    expect not commits([
      "update run set status = 'canceled', collected_bins = null where id = 1",
      "delete from collection",
      "update report set collected = 0",
    ])

    expect commits(["update run set status = 'canceled', locomotive_id = 2 where id = 2"])
    expect not commits(["update run set status = 'booked' where id = 2"])
  })
}

test "the database itself refuses to change what a completed run booked or brought in" {
  with_line(people => {
    for _ in 0..2 {
      _ = report(people.grower, line.ridge, 8)
      _ = propose(people.officer, line.to_the_mill)
    }

    _ = book(people.officer, 1, line.tully, [(1, 5)])
    _ = people.officer.post("/runs/1/complete", "")
    expect not commits(["delete from pickup"])
    expect not commits(["insert into pickup values (1, 2, 1, 1, 1)"])
    expect not commits(["update report set collected = 4 where id = 1"])
    expect not commits(["update pickup set siding_id = 2"])
    expect not commits(["update collection set siding_id = 2"])

    // Each of these keeps the reports' totals right.
    swap_totals: sql.Statement = "update report set collected = 5 - collected"
    expect not commits(["update collection set report_id = 2", swap_totals])
    expect not commits([
      "delete from collection",
      "insert into collection values (1, 2, 5, 1, 1)",
      swap_totals,
    ])

    one_more: sql.Statement = "update report set collected = 1 where id = 2"
    expect not commits(["insert into collection values (1, 2, 1, 1, 1)", one_more])
    expect not commits(["insert into collection values (2, 2, 1, 1, 1)", one_more])
    expect not commits([
      "insert into collection values (1, 2, 1, 1, 1)",
      "update run set collected_bins = 6 where id = 1",
      one_more,
    ])
  })
}

// Run 1 was completed, 2 is booked, 3 was canceled, and 4 was completed with no bins.
const runs_from_before_collections: Sql = """
  insert into place (name, has_siding) values ('Creek', true), ('Mill', false);
  insert into section (name, from_id, to_id) values ('Line', 1, 2);
  insert into locomotive_class (name, weight_kg, length_cm) values ('Light', 18000, 600);
  insert into bin_type (name, weight_kg, length_cm) values ('Standard', 6000, 300);
  insert into locomotive (name, class_id, in_service) values ('Tully', 1, true);
  insert into report (grower_id, siding_id, bin_type_id, cut_at, bins)
    values (1, 1, 1, now(), 8), (1, 1, 1, now(), 9);
  insert into run (status, locomotive_id)
    values ('completed', 1), ('booked', 1), ('canceled', 1), ('completed', 1);
  insert into stop select id, 0, 1, true, false, 1 from run;
  insert into stop select id, 1, 2, false, false, null from run;
  with added as (insert into pickup values (1, 2, 9), (1, 1, 4), (2, 1, 3), (3, 1, 1))
  update report set booked = totals.booked, collected = totals.collected
    from (values (1, 3, 4), (2, 0, 9)) totals (id, booked, collected) where totals.id = report.id
  """

test "a run that was completed before collections were recorded came in as booked" {
  test_db.run(
    main,
    database.Migrations.steps[..17],
    inserts: [runs_from_before_collections],
    () => {
      officer = add_account("tess", :traffic_officer)
      expect [1, 2, 3, 4].map(id => officer.get("/runs/{id}").json_at("collected"))
        == [`[{"report_id":1,"collect":4},{"report_id":2,"collect":9}]`, "null", "null", "[]"]
      expect tally(officer, 1) == (1, 3, 4)
      expect officer.post("/runs/2/complete", "").status() == 200
      expect tally(officer, 1) == (1, 0, 7) and tally(officer, 2) == (0, 0, 9)
    },
  )
}

// ## Limits that change after a booking

test "officers are warned of a booked run that no longer fits" {
  (path, change, kind, needed) = each(
    ("/sections/2", `{"name":"Creek Bridge","bridge_kg":47999}`, "bridge", 48_000),
    ("/sections/1/ratings/1", `{"forward_kg":29999,"backward_kg":30000}`, "haul", 30_000),
    ("/places/2", `{"name":"Creek","has_siding":false,"loop_cm":null}`, "loop_length", 2_100),
    ("/bin-types/1", `{"name":"Standard","weight_kg":6000,"length_cm":700}`, "loop_length", 4_100),
  )
  with_line(people => {
    officer = people.officer
    _ = report(people.grower, line.ridge, 20)
    stops = [
      pass(line.creek),
      pass(line.ridge),
      pass(line.creek),
      collect(line.ridge),
      collect(line.creek, waits: true),
      pass(line.flat),
    ]
    _ = propose(officer, stops)
    _ = book(officer, 1, line.tully, [(1, 5)])
    expect officer.get("/warnings").int_at("items.size") == 0
    expect officer.get("/runs/1").json_at("over_limit") == "null"

    expect people.staff.put(path, change).status() == 204
    run = officer.get("/runs/1")
    expect run.text_at("over_limit.kind") == kind and run.int_at("over_limit.needed") == needed
    expect officer.get("/warnings").json_at("items.0.over_limit") == run.json_at("over_limit")

    _ = officer.post("/runs/1/cancel", "")
    expect officer.get("/warnings").int_at("items.size") == 0
  })
}

// Babinda's train is exactly at the limits of the bridge and the loop, and Tully's run is empty.
test "a warning follows the booked locomotive's class, and ends when the change is undone" {
  as_built = Map.of_pairs([
    ("/classes/2", vehicle("Heavy", 40_000, 1_000)),
    ("/locomotives/2", locomotive("Babinda", 2)),
  ])
  (path, change, expected) = each(
    ("/classes/2", vehicle("Heavy", 40_001, 1_000), ("bridge", 2, 1, 100_001)),
    ("/classes/2", vehicle("Heavy", 40_000, 1_001), ("loop_length", 2, 1, 4_001)),
    ("/locomotives/2", locomotive("Babinda", 1), ("haul", 1, 2, 66_000)),
    ("/locomotives/2", locomotive("Babinda", 3), ("unrated", 3, 0, 70_000)),
  )
  with_line(people => {
    officer = people.officer
    _ = people.staff.post("/classes", vehicle("Unrated", 10_000, 500))
    _ = report(people.grower, line.ridge, 10)
    _ = report(people.grower, line.flat, 1)
    stops = [
      collect(line.ridge),
      collect(line.creek, waits: true),
      collect(line.flat),
      pass(line.mill),
    ]
    for _ in 0..2 { _ = propose(officer, stops) }
    expect book(officer, 1, line.babinda, [(1, 10), (2, 1)]).status() == 200
    expect book(officer, 2, line.tully, []).status() == 200
    expect officer.get("/warnings").int_at("items.size") == 0

    expect people.staff.put(path, change).status() == 204
    run = officer.get("/runs/1")
    expect (
      run.text_at("over_limit.kind"),
      run.int_at("over_limit.class_id"),
      run.int_at("over_limit.stop"),
      run.int_at("over_limit.needed"),
    ) == expected
    expect officer.get("/warnings").json_at("items")
      == `[{"run_id":1,"over_limit":`
        + run.json_at("over_limit")
        + `,"out_of_service":false,"closed_sidings":[]}]`

    expect people.staff.put(path, as_built[path]).status() == 204
    expect officer.get("/warnings").int_at("items.size") == 0
  })
}

test "a booked run is warned of its locomotive's withdrawal, and may end with a warning" {
  with_line(people => {
    officer = people.officer
    _ = report(people.grower, line.ridge, 10)
    _ = propose(officer, line.to_the_mill)
    _ = book(officer, 1, line.babinda, [(1, 10)])
    _ = people.staff.put("/locomotives/2", locomotive("Babinda", 2, in_service: false))
    expect officer.get("/warnings").int_at("items.size") == 1

    _ = people.staff.put("/classes/2", vehicle("Heavy", 40_001, 1_000))
    expect officer.get("/warnings").int_at("items.size") == 1
    expect officer.post("/runs/1/complete", "").text_at("status") == "completed"
    expect officer.get("/warnings").int_at("items.size") == 0
    expect tally(people.grower, 1) == (0, 0, 10)
  })
}

// ## Booked runs that can't go

// What a run or a warning says under `out_of_service`, `closed_sidings` and `over_limit`.
fn trouble(reply: Reply, prefix: Str = "") -> (Text, Text, (Text, Int, Int, Int)?) {
  (
    reply.json_at("{prefix}out_of_service"),
    reply.json_at("{prefix}closed_sidings"),
    over_limit(reply, prefix),
  )
}

test "a run that can't go is listed once, with every reason, until it ends" {
  with_example(people => {
    (staff, officer) = (people.staff, people.officer)
    _ = book_example(officer)
    _ = staff.put("/locomotives/1", locomotive("Tully", 1, in_service: false))
    expect officer.get("/warnings").json_at("items")
      == `[{"run_id":1,"over_limit":null,"out_of_service":true,"closed_sidings":[]}]`

    set_creek(staff, has_siding: false)
    _ = staff.put("/sections/1", `{"name":"Creek Bridge","bridge_kg":90000}`)
    (warnings, run) = (officer.get("/warnings"), officer.get("/runs/1"))
    expect warnings.int_at("items.size") == 1 and run.text_at("status") == "booked"
    expect trouble(warnings, "items.0.") == ("true", "[1]", ("bridge", 1, 90_000, 96_000))
    expect trouble(run) == trouble(warnings, "items.0.")

    reply = officer.post("/runs/1/complete", "")
    expect reply.status() == 200 and reply.json_at("over_limit") == run.json_at("over_limit")
    expect bins_of(officer, 1, "collected") == bins_of(officer, 1, "pickups")
    expect trouble(officer.get("/runs/1")) == ("false", "[]", none)
    expect officer.get("/warnings").json_at("items") == "[]"
  })
}

test "a warning lists the closed sidings that have bins booked, in the order of collecting" {
  with_line(people => {
    (staff, officer) = (people.staff, people.officer)
    for siding_id in [line.ridge, line.ridge, line.creek, line.flat] {
      _ = report(people.grower, siding_id, 1)
    }

    stops = [
      pass(line.ridge),
      collect(line.creek),
      collect(line.flat),
      pass(line.creek),
      collect(line.ridge),
      pass(line.creek),
    ]
    for _ in 0..2 { _ = propose(officer, stops) }
    expect book(officer, 1, line.tully, [(1, 1), (2, 1), (3, 0), (4, 1)]).status() == 200

    close_place(staff, line.creek, "Creek")
    expect officer.get("/warnings").json_at("items") == "[]"

    close_place(staff, line.ridge, "Ridge")
    close_place(staff, line.flat, "Flat")
    expect officer.get("/warnings").json_at("items")
      == `[{"run_id":1,"over_limit":null,"out_of_service":false,"closed_sidings":[3,1]}]`
    expect trouble(officer.get("/runs/2")) == ("false", "[]", none)

    _ = officer.post("/runs/1/cancel", "")
    expect trouble(officer.get("/runs/1")) == ("false", "[]", none)
  })
}

// ## Correcting a report

test "a report whose bins were given back can be corrected, and the run's record stays" {
  ending = each(Ending.canceled, Ending.came_in_empty)
  with_branch(people => {
    officer = people.officer
    book_from_end(officer)
    end_run(officer, ending)
    run = officer.get("/runs/1").body
    expect correct(people.grower, 1, siding_id: branch.flat, bin_type_id: branch.large).status()
      == 200
    expect officer.get("/runs/1").body == run
    expect pickups(plan_for(officer, branch.out_and_back)) == [(1, 30, 0), (2, 6, 24)]
  })
}

test "the database itself refuses to change the siding of bins that a run has taken" {
  ending = each(none, some(Ending.came_in_short), some(Ending.canceled))
  with_branch(people => {
    book_from_end(people.officer)
    if ending is some(how) { end_run(people.officer, how) }
    expect commits(["update report set siding_id = {branch.flat} where id = 1"])
      == (ending == :canceled)
    expect commits(["update report set bin_type_id = {branch.large} where id = 1"])
    expect commits([
      "update report set siding_id = {branch.spur}, bin_type_id = {branch.large} where id = 2",
    ])
  })
}

// ## What a run's record means

test "an ended run shows the siding and bin type that it was booked with" {
  (ending, collected_as) = each((Ending.canceled, "null"), (Ending.came_in_empty, "[]"))
  with_two_runs(people => {
    officer = people.officer
    book_from_end(officer)
    end_run(officer, ending)
    expect correct(people.grower, 1, siding_id: branch.spur, bin_type_id: branch.large).status()
      == 200
    run = officer.get("/runs/1")
    expect run.json_at("pickups") == `[{"report_id":1,"collect":24}]`
    expect run.json_at("booked_as") == `[{"report_id":1,"siding_id":3,"bin_type_id":1}]`
    expect run.json_at("collected_as") == collected_as
    expect sources_of(officer, 2, "booked_as") == []
  })
}

// Run 1 was booked with 24 bins of report 1, and came in with 20 of those and 5 of report 2. Run 2
// was canceled, and report 3 has since been moved to Spur. Run 3 is booked.
const runs_from_before_sources: List<Sql> = [
  """
    insert into place (name, has_siding)
      values ('Mill', false), ('Flat', true), ('End', true), ('Spur', true);
    insert into section (name, from_id, to_id) values ('Main', 1, 2), ('Branch', 2, 3);
    insert into locomotive_class (name, weight_kg, length_cm) values ('Light', 18000, 650);
    insert into bin_type (name, weight_kg, length_cm)
      values ('Standard', 7500, 350), ('Large', 10000, 400);
    insert into locomotive (name, class_id, in_service) values ('Tully', 1, true), ('Babinda', 1, true);
    insert into report (grower_id, siding_id, bin_type_id, cut_at, bins)
      values (1, 3, 1, now(), 30), (1, 2, 1, now(), 30), (1, 4, 2, now(), 30);
    insert into run (status, locomotive_id) values ('booked', 1), ('booked', 2), ('proposed', null);
    insert into stop select id, 0, 3, true, false, 2 from run;
    insert into stop select id, 1, 2, true, false, 1 from run;
    insert into stop select id, 2, 1, false, false, null from run
    """,
  """
    with added as (insert into pickup values (1, 1, 24), (2, 3, 1))
    update report set booked = (array[24, 0, 1])[id]
    """,
  """
    with ended as (
      update run set status = (array['completed', 'canceled'])[id], collected_bins = (array[25])[id]
      where id < 3),
    added as (insert into collection values (1, 2, 5), (1, 1, 20))
    update report set booked = 0, collected = (array[20, 5, 0])[id]
    """,
  """
    with booked as (update run set status = 'booked', locomotive_id = 1 where id = 3),
    added as (insert into pickup values (3, 2, 7))
    update report set booked = 7 where id = 2
    """,
]

test "a run from before sidings and bin types were recorded has those of its reports at the upgrade" {
  test_db.run(main, database.Migrations.steps[..28], inserts: runs_from_before_sources, () => {
    officer = add_account("tess", :traffic_officer)
    expect correct(officer, 1, bin_type_id: branch.large).status() == 200
    expect correct(officer, 3, siding_id: branch.flat, bin_type_id: branch.standard).status() == 200
    expect [1, 2, 3].map(id => sources_of(officer, id, "booked_as")) == [
      [(1, branch.end, branch.standard)],
      [(3, branch.spur, branch.large)],
      [(2, branch.flat, branch.standard)],
    ]
    expect sources_of(officer, 1, "collected_as")
      == [(1, branch.end, branch.standard), (2, branch.flat, branch.standard)]
    expect bins_of(officer, 1, "collected") == [(1, 20), (2, 5)]

    expect officer.post("/runs/3/complete", "").status() == 200
    expect sources_of(officer, 3, "collected_as") == [(2, branch.flat, branch.standard)]
  })
}

// ## Correcting the type of bins that a run has taken

test "a booked run is warned of while its bins' corrected type puts it over a limit" {
  with_branch(people => {
    (grower, officer) = (people.grower, people.officer)
    book_from_end(officer)
    expect correct(grower, 1, bin_type_id: branch.large).status() == 200
      and tally(grower, 1) == (6, 24, 0)
    warnings = officer.get("/warnings")
    expect warnings.int_at("items.size") == 1 and warnings.int_at("items.0.run_id") == 1
    expect over_limit(warnings, "items.0.") == ("bridge", 2, 200_000, 258_000)
    expect officer.get("/runs/1").text_at("status") == "booked"
    expect sources_of(officer, 1, "booked_as") == [(1, branch.end, branch.standard)]

    expect correct(grower, 1, bin_type_id: branch.standard).status() == 200
    expect officer.get("/warnings").json_at("items") == "[]"
    expect is_refused(
      correct(grower, 1, siding_id: branch.flat, bin_type_id: branch.large),
      "bins_taken",
    )
    expect grower.get("/reports/1").int_at("bin_type_id") == branch.standard
  })
}

test "a train that's booked as its bins are corrected to a heavier type is refused or warned of" {
  with_branch(people => {
    statuses = at_once(at => {
      if at == 0 {
        correct(people.grower, 1, bin_type_id: branch.large)
      } else {
        book(people.officer, 1, branch.tully, [(1, 24)])
      }
    })

    warnings = people.officer.get("/warnings").int_at("items.size")
    expect (statuses[0], statuses[1], warnings) is (200, 409, 0) | (200, 200, 1)
  })
}

// ## Random railways

fn with_random_railway(seed: u64, scene: fn(edit Railway)) {
  with_server(() => {
    clients = Clients {
      staff: add_account("trevor", :track_staff),
      officer: add_account("tess", :traffic_officer),
      growers: [add_account("gina", :grower), add_account("ned", :grower)],
    }

    var built = railway.build(clients, seed)
    scene(edit built)
  })
}

test "plans on a random railway agree with the model" (seed: u64) {
  set_time_limit(120s)
  with_random_railway(seed, built => {
    for _ in 0..8 { built.propose() }
    built.expect_agreement()
  })
}

test "a random railway agrees with the model as runs are booked and limits change" (seed: u64) {
  set_time_limit(120s)
  with_random_railway(seed, built => {
    for _ in 0..40 {
      built.step()
      built.expect_agreement()
    }
  })
}

test "a random railway agrees with the model as reports are corrected" (seed: u64) {
  set_time_limit(120s)
  with_random_railway(seed, built => {
    for _ in 0..20 {
      built.step()
      for _ in 0..2 { built.correct_report() }
      built.expect_agreement()
    }
  })
}

test "a random railway agrees with the model as booked bins are corrected and come in" (seed: u64) {
  set_time_limit(120s)
  with_random_railway(seed, built => {
    for _ in 0..8 { built.book_correct_and_complete() }
    built.expect_agreement()
  })
}

test "several trains on a random railway agree with the model, and are accepted" (seed: u64) {
  set_time_limit(120s)
  with_random_railway(seed, built => {
    for _ in 0..12 {
      built.clear_a_branch()
      built.step()
    }
  })
}
