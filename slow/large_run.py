#!/usr/bin/env python3
"""Completes a run of 40,000 pickups within 10 s, on a database that has only seen small runs.

    stet build && DATA=$(mktemp -d) PROGRAM=tmp/main PORT=8101 kit/bin/with-database slow/large_run.py
"""
import pathlib, sys, time

sys.path.insert(0, str(pathlib.Path(__file__).resolve().parent.parent / "test"))
from branch import add_reports, build_railway, make_small_runs, planned_booking, propose
from harness import add_account, sql, timed, with_server

PICKUPS = 40_000


def complete_large_run(earlier_reports, is_listed):
    officer = add_account("traffic_officer")
    build_railway()
    make_small_runs(officer, earlier_reports)
    add_reports(PICKUPS)

    # Each `analyze` is what Postgres would do by itself in a wait of 70 s.
    sql("analyze report, run, stop, pickup, collection")
    run = propose(officer)
    booking = planned_booking(officer, run)
    timed(officer, "POST", f"{run}/book", booking)
    sql("analyze report, pickup")

    start = time.monotonic()
    timed(officer, "POST", f"{run}/complete", {"pickups": booking["pickups"]} if is_listed else None)
    assert time.monotonic() - start < 10
    assert sum(each["collect"] for each in timed(officer, "GET", run)["collected"]) == PICKUPS


for earlier_reports in (2, 1):
    for is_listed in (False, True):
        with_server(lambda: complete_large_run(earlier_reports, is_listed))
