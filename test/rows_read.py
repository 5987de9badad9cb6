#!/usr/bin/env python3
"""Whatever its statistics say, Postgres reads rows in proportion to a run's pickups, and not their square."""
import time
from branch import add_reports, build_railway, make_small_runs, planned_booking, propose
from harness import add_account, call, sql, with_server

# One statement that scanned a run's rows for each pickup would read ten times the limit.
PICKUPS, MAX_ROWS_PER_PICKUP = 2_000, 200
TABLES = ["report", "run", "stop", "pickup", "collection"]


def use_large_runs(earlier_reports, is_listed):
    """The statistics are left as the small runs made them."""
    sql("; ".join(f"alter table {table} set (autovacuum_enabled = false)" for table in TABLES))
    officer = add_account("traffic_officer")
    build_railway()
    if earlier_reports:
        make_small_runs(officer, earlier_reports)
    sql(f"analyze {', '.join(TABLES)}")
    add_reports(PICKUPS)

    run = propose(officer)
    booking = planned_booking(officer, run)
    assert call(officer, "GET", f"{run}/trains")["trains"][0]["pickups"] == booking["pickups"]
    call(officer, "POST", f"{run}/trains", {"trains": [booking]})
    call(officer, "POST", f"{run}/cancel")

    run = propose(officer)
    call(officer, "POST", f"{run}/book", booking)
    assert call(officer, "GET", "/warnings") == {"items": []}
    call(officer, "POST", f"{run}/complete", {"pickups": booking["pickups"]} if is_listed else None)
    assert len(call(officer, "GET", run)["collected"]) == PICKUPS


def rows_read():
    """Counts those of the tables that grow with a run's pickups, once the server has stopped."""
    # A connection has handed in all its counts by the time that it's gone.
    others = "datname = current_database() and backend_type = 'client backend' and pid <> pg_backend_pid()"
    while sql(f"select pid from pg_stat_activity where {others}"):
        time.sleep(0.1)
    grown = "schemaname = current_schema and relname in ('report', 'pickup', 'collection')"
    return int(sql(f"""
        select (select sum(seq_tup_read) from pg_stat_user_tables where {grown})
          + (select sum(idx_tup_read) from pg_stat_user_indexes where {grown})"""))


per_pickup = {}
for earlier_reports in (0, 1, 2, 60):
    for is_listed in (False, True):
        with_server(lambda: use_large_runs(earlier_reports, is_listed))
        per_pickup[earlier_reports, is_listed] = rows_read() // PICKUPS
print(per_pickup)
assert all(1 <= rows <= MAX_ROWS_PER_PICKUP for rows in per_pickup.values())
