// These tests run the real server beside an empty database, on a simulated network and clock.
import error
import keys { FakeKeys }
import sim
import sql
import tasks
import server/db { Schema }
import server/scenarios { Reply, TestClient, anonymous, as_user }
import server/test_db
import ./railway { Clients, Railway }
import ./fixtures/branch { Ending, book_from_end, end_run, with_branch }
import ./fixtures/line { with_line }
import ./fixtures/replies { bins_of, sources_of, tally }
import ./fixtures/requests { add_account, book, commits, correct, pass, propose, report }

with main

pub fn with_server(scene: fn()) { test_db.run(main, database.Migrations.steps, scene) }

// ## Ending a run

test "the database itself refuses to lose or invent a bin" {
  with_line(people => {
    _ = report(people.grower, line.ridge, 8)
    _ = propose(people.officer, line.to_the_mill)
    _ = book(people.officer, 1, line.tully, [(1, 5)])
    with db.Pool = db.new_pool(), db.Db = test_db.of_scene() {
      expect db.execute("update report set bins = 4") fails error.Error { .. }
      expect db.execute("update report set booked = 4") fails error.Error { .. }
      expect db.execute("update report set collected = 1") fails error.Error { .. }
      expect db.execute("delete from pickup") fails error.Error { .. }
      expect db.execute(
        "update run set status = 'completed', collected_bins = 0"
      ) fails error.Error { .. }
      expect db.execute("update report set bins = 5") == 1
    }
  })
}

test "the database itself refuses to store a token for the first admin" {
  with_server(() => {
    _ = add_account("ada", :admin)
    expect not commits(["update account set token_hash = 'a' where id = 1"])
    expect commits(["update account set token_hash = 'a' where id = 2"])
  })
}

test "the database itself refuses a booked run with no locomotive" {
  with_line(people => {
    _ = propose(people.officer, line.to_the_mill)
    expect not commits(["update run set status = 'booked'"])
    expect not commits(["insert into run (status) values ('booked')"])
    expect not commits(["insert into run (status, collected_bins) values ('completed', 0)"])
    expect commits(["update run set status = 'booked', locomotive_id = 1"])
    expect not commits(["update run set locomotive_id = null"])
  })
}

test "the database itself refuses to collect where no section follows" {
  with_line(people => {
    _ = propose(people.officer, [pass(line.creek), pass(line.flat)])
    expect not commits(["update stop set collects = true where position = 1"])
    expect commits(["update stop set collects = true where position = 0"])
  })
}

// Each of these keeps the bins' totals right, so it isn't refused just for those.
test "the database itself refuses to edit a booked train, or to reopen a run" {
  with_line(people => {
    _ = report(people.grower, line.ridge, 8)
    for _ in 0..2 { _ = propose(people.officer, line.to_the_mill) }
    _ = book(people.officer, 1, line.tully, [(1, 5)])
    expect not commits(["update run set locomotive_id = 2 where id = 1"])
    expect not commits(["update pickup set bins = 6", "update report set booked = 6"])
    expect not commits([
      "update run set status = 'proposed' where id = 1",
      "update report set booked = 0",
    ])

    expect commits([
      "update run set status = 'completed', collected_bins = 5 where id = 1",
      "insert into collection values (1, 1, 5, 1, 1)",
      "update report set booked = 0, collected = 5",
    ])
    expect not commits([
      "update run set status = 'canceled', collected_bins = null where id = 1",
      "delete from collection",
      "update report set collected = 0",
    ])

    expect commits(["update run set status = 'canceled', locomotive_id = 2 where id = 2"])
    expect not commits(["update run set status = 'booked' where id = 2"])
  })
}

test "the database itself refuses to change what a completed run booked or brought in" {
  with_line(people => {
    for _ in 0..2 {
      _ = report(people.grower, line.ridge, 8)
      _ = propose(people.officer, line.to_the_mill)
    }

    _ = book(people.officer, 1, line.tully, [(1, 5)])
    _ = people.officer.post("/runs/1/complete", "")
    expect not commits(["delete from pickup"])
    expect not commits(["insert into pickup values (1, 2, 1, 1, 1)"])
    expect not commits(["update report set collected = 4 where id = 1"])
    expect not commits(["update pickup set siding_id = 2"])
    expect not commits(["update collection set siding_id = 2"])

    // Each of these keeps the reports' totals right.
    swap_totals: sql.Statement = "update report set collected = 5 - collected"
    expect not commits(["update collection set report_id = 2", swap_totals])
    expect not commits([
      "delete from collection",
      "insert into collection values (1, 2, 5, 1, 1)",
      swap_totals,
    ])

    one_more: sql.Statement = "update report set collected = 1 where id = 2"
    expect not commits(["insert into collection values (1, 2, 1, 1, 1)", one_more])
    expect not commits(["insert into collection values (2, 2, 1, 1, 1)", one_more])
    expect not commits([
      "insert into collection values (1, 2, 1, 1, 1)",
      "update run set collected_bins = 6 where id = 1",
      one_more,
    ])
  })
}

// Run 1 was completed, 2 is booked, 3 was canceled, and 4 was completed with no bins.
const runs_from_before_collections: Sql = """
  insert into place (name, has_siding) values ('Creek', true), ('Mill', false);
  insert into section (name, from_id, to_id) values ('Line', 1, 2);
  insert into locomotive_class (name, weight_kg, length_cm) values ('Light', 18000, 600);
  insert into bin_type (name, weight_kg, length_cm) values ('Standard', 6000, 300);
  insert into locomotive (name, class_id, in_service) values ('Tully', 1, true);
  insert into report (grower_id, siding_id, bin_type_id, cut_at, bins)
    values (1, 1, 1, now(), 8), (1, 1, 1, now(), 9);
  insert into run (status, locomotive_id)
    values ('completed', 1), ('booked', 1), ('canceled', 1), ('completed', 1);
  insert into stop select id, 0, 1, true, false, 1 from run;
  insert into stop select id, 1, 2, false, false, null from run;
  with added as (insert into pickup values (1, 2, 9), (1, 1, 4), (2, 1, 3), (3, 1, 1))
  update report set booked = totals.booked, collected = totals.collected
    from (values (1, 3, 4), (2, 0, 9)) totals (id, booked, collected) where totals.id = report.id
  """

test "a run that was completed before collections were recorded came in as booked" {
  test_db.run(
    main,
    database.Migrations.steps[..17],
    inserts: [runs_from_before_collections],
    () => {
      officer = add_account("tess", :traffic_officer)
      expect [1, 2, 3, 4].map(id => officer.get("/runs/{id}").json_at("collected"))
        == [`[{"report_id":1,"collect":4},{"report_id":2,"collect":9}]`, "null", "null", "[]"]
      expect tally(officer, 1) == (1, 3, 4)
      expect officer.post("/runs/2/complete", "").status() == 200
      expect tally(officer, 1) == (1, 0, 7) and tally(officer, 2) == (0, 0, 9)
    },
  )
}

// ## Correcting a report

test "the database itself refuses to change the siding of bins that a run has taken" {
  ending = each(none, some(Ending.came_in_short), some(Ending.canceled))
  with_branch(people => {
    book_from_end(people.officer)
    if ending is some(how) { end_run(people.officer, how) }
    expect commits(["update report set siding_id = {branch.flat} where id = 1"])
      == (ending == :canceled)
    expect commits(["update report set bin_type_id = {branch.large} where id = 1"])
    expect commits([
      "update report set siding_id = {branch.spur}, bin_type_id = {branch.large} where id = 2",
    ])
  })
}

// ## What a run's record means

// Run 1 was booked with 24 bins of report 1, and came in with 20 of those and 5 of report 2. Run 2
// was canceled, and report 3 has since been moved to Spur. Run 3 is booked.
const runs_from_before_sources: List<Sql> = [
  """
    insert into place (name, has_siding)
      values ('Mill', false), ('Flat', true), ('End', true), ('Spur', true);
    insert into section (name, from_id, to_id) values ('Main', 1, 2), ('Branch', 2, 3);
    insert into locomotive_class (name, weight_kg, length_cm) values ('Light', 18000, 650);
    insert into bin_type (name, weight_kg, length_cm)
      values ('Standard', 7500, 350), ('Large', 10000, 400);
    insert into locomotive (name, class_id, in_service) values ('Tully', 1, true), ('Babinda', 1, true);
    insert into report (grower_id, siding_id, bin_type_id, cut_at, bins)
      values (1, 3, 1, now(), 30), (1, 2, 1, now(), 30), (1, 4, 2, now(), 30);
    insert into run (status, locomotive_id) values ('booked', 1), ('booked', 2), ('proposed', null);
    insert into stop select id, 0, 3, true, false, 2 from run;
    insert into stop select id, 1, 2, true, false, 1 from run;
    insert into stop select id, 2, 1, false, false, null from run
    """,
  """
    with added as (insert into pickup values (1, 1, 24), (2, 3, 1))
    update report set booked = (array[24, 0, 1])[id]
    """,
  """
    with ended as (
      update run set status = (array['completed', 'canceled'])[id], collected_bins = (array[25])[id]
      where id < 3),
    added as (insert into collection values (1, 2, 5), (1, 1, 20))
    update report set booked = 0, collected = (array[20, 5, 0])[id]
    """,
  """
    with booked as (update run set status = 'booked', locomotive_id = 1 where id = 3),
    added as (insert into pickup values (3, 2, 7))
    update report set booked = 7 where id = 2
    """,
]

test "a run from before sidings and bin types were recorded has those of its reports at the upgrade" {
  test_db.run(main, database.Migrations.steps[..28], inserts: runs_from_before_sources, () => {
    officer = add_account("tess", :traffic_officer)
    expect correct(officer, 1, bin_type_id: branch.large).status() == 200
    expect correct(officer, 3, siding_id: branch.flat, bin_type_id: branch.standard).status() == 200
    expect [1, 2, 3].map(id => sources_of(officer, id, "booked_as")) == [
      [(1, branch.end, branch.standard)],
      [(3, branch.spur, branch.large)],
      [(2, branch.flat, branch.standard)],
    ]
    expect sources_of(officer, 1, "collected_as")
      == [(1, branch.end, branch.standard), (2, branch.flat, branch.standard)]
    expect bins_of(officer, 1, "collected") == [(1, 20), (2, 5)]

    expect officer.post("/runs/3/complete", "").status() == 200
    expect sources_of(officer, 3, "collected_as") == [(2, branch.flat, branch.standard)]
  })
}

// ## Random railways

fn with_random_railway(seed: u64, scene: fn(edit Railway)) {
  with_server(() => {
    clients = Clients {
      staff: add_account("trevor", :track_staff),
      officer: add_account("tess", :traffic_officer),
      growers: [add_account("gina", :grower), add_account("ned", :grower)],
    }

    var built = railway.build(clients, seed)
    scene(edit built)
  })
}

test "plans on a random railway agree with the model" (seed: u64) {
  set_time_limit(120s)
  with_random_railway(seed, built => {
    for _ in 0..8 { built.propose() }
    built.expect_agreement()
  })
}

test "a random railway agrees with the model as runs are booked and limits change" (seed: u64) {
  set_time_limit(120s)
  with_random_railway(seed, built => {
    for _ in 0..40 {
      built.step()
      built.expect_agreement()
    }
  })
}

test "a random railway agrees with the model as reports are corrected" (seed: u64) {
  set_time_limit(120s)
  with_random_railway(seed, built => {
    for _ in 0..20 {
      built.step()
      for _ in 0..2 { built.correct_report() }
      built.expect_agreement()
    }
  })
}

test "a random railway agrees with the model as booked bins are corrected and come in" (seed: u64) {
  set_time_limit(120s)
  with_random_railway(seed, built => {
    for _ in 0..8 { built.book_correct_and_complete() }
    built.expect_agreement()
  })
}

test "several trains on a random railway agree with the model, and are accepted" (seed: u64) {
  set_time_limit(120s)
  with_random_railway(seed, built => {
    for _ in 0..12 {
      built.clear_a_branch()
      built.step()
    }
  })
}
