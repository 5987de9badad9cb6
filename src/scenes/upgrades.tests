// Starting on a database that an older build wrote.
import sql
import ../fixtures/branch
import ../fixtures/replies { bins_of, sources_of, tally }
import ../fixtures/requests { add_account, correct }
import ../main { with_upgraded_server }

with main

// Run 1 was completed, 2 is booked, 3 was canceled, and 4 was completed with no bins.
const runs_from_before_collections: Sql = """
  insert into place (name, has_siding) values ('Creek', true), ('Mill', false);
  insert into section (name, from_id, to_id) values ('Line', 1, 2);
  insert into locomotive_class (name, weight_kg, length_cm) values ('Light', 18000, 600);
  insert into bin_type (name, weight_kg, length_cm) values ('Standard', 6000, 300);
  insert into locomotive (name, class_id, in_service) values ('Tully', 1, true);
  insert into report (grower_id, siding_id, bin_type_id, cut_at, bins)
    values (1, 1, 1, now(), 8), (1, 1, 1, now(), 9);
  insert into run (status, locomotive_id)
    values ('completed', 1), ('booked', 1), ('canceled', 1), ('completed', 1);
  insert into stop select id, 0, 1, true, false, 1 from run;
  insert into stop select id, 1, 2, false, false, null from run;
  with added as (insert into pickup values (1, 2, 9), (1, 1, 4), (2, 1, 3), (3, 1, 1))
  update report set booked = totals.booked, collected = totals.collected
    from (values (1, 3, 4), (2, 0, 9)) totals (id, booked, collected) where totals.id = report.id
  """

test "a run that was completed before collections were recorded came in as booked" {
  with_upgraded_server(steps_run: 17, [runs_from_before_collections], () => {
    officer = add_account("tess", :traffic_officer)
    expect [1, 2, 3, 4].map(id => officer.get("/runs/{id}").json_at("collected"))
      == [`[{"report_id":1,"collect":4},{"report_id":2,"collect":9}]`, "null", "null", "[]"]
    expect tally(officer, 1) == (1, 3, 4)
    expect officer.post("/runs/2/complete", "").status() == 200
    expect tally(officer, 1) == (1, 0, 7) and tally(officer, 2) == (0, 0, 9)
  })
}

// The places and types of bin have the ids of those in branch.tests.
//
// Run 1 was booked with 24 bins of report 1, and came in with 20 of those and 5 of report 2. Run 2
// was canceled, and report 3 has since been moved to Spur. Run 3 is booked.
const runs_from_before_sources: List<Sql> = [
  """
    insert into place (name, has_siding)
      values ('Mill', false), ('Flat', true), ('End', true), ('Spur', true);
    insert into section (name, from_id, to_id) values ('Main', 1, 2), ('Branch', 2, 3);
    insert into locomotive_class (name, weight_kg, length_cm) values ('Light', 18000, 650);
    insert into bin_type (name, weight_kg, length_cm)
      values ('Standard', 7500, 350), ('Large', 10000, 400);
    insert into locomotive (name, class_id, in_service) values ('Tully', 1, true), ('Babinda', 1, true);
    insert into report (grower_id, siding_id, bin_type_id, cut_at, bins)
      values (1, 3, 1, now(), 30), (1, 2, 1, now(), 30), (1, 4, 2, now(), 30);
    insert into run (status, locomotive_id) values ('booked', 1), ('booked', 2), ('proposed', null);
    insert into stop select id, 0, 3, true, false, 2 from run;
    insert into stop select id, 1, 2, true, false, 1 from run;
    insert into stop select id, 2, 1, false, false, null from run
    """,
  """
    with added as (insert into pickup values (1, 1, 24), (2, 3, 1))
    update report set booked = (array[24, 0, 1])[id]
    """,
  """
    with ended as (
      update run set status = (array['completed', 'canceled'])[id], collected_bins = (array[25])[id]
      where id < 3),
    added as (insert into collection values (1, 2, 5), (1, 1, 20))
    update report set booked = 0, collected = (array[20, 5, 0])[id]
    """,
  """
    with booked as (update run set status = 'booked', locomotive_id = 1 where id = 3),
    added as (insert into pickup values (3, 2, 7))
    update report set booked = 7 where id = 2
    """,
]

test "a run from before sidings and bin types were recorded has those of its reports at the upgrade" {
  with_upgraded_server(steps_run: 28, runs_from_before_sources, () => {
    officer = add_account("tess", :traffic_officer)
    expect correct(officer, 1, bin_type_id: branch.large).status() == 200
    expect correct(officer, 3, siding_id: branch.flat, bin_type_id: branch.standard).status() == 200
    expect [1, 2, 3].map(id => sources_of(officer, id, "booked_as")) == [
      [(1, branch.end, branch.standard)],
      [(3, branch.spur, branch.large)],
      [(2, branch.flat, branch.standard)],
    ]
    expect sources_of(officer, 1, "collected_as")
      == [(1, branch.end, branch.standard), (2, branch.flat, branch.standard)]
    expect bins_of(officer, 1, "collected") == [(1, 20), (2, 5)]

    expect officer.post("/runs/3/complete", "").status() == 200
    expect sources_of(officer, 3, "collected_as") == [(2, branch.flat, branch.standard)]
  })
}
