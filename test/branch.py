"""A branch from Mill through Flat to End, whose one locomotive can pull 66,666 bins."""
from harness import add_account, call, sql

MILL, FLAT, END = 1, 2, 3
STOPS = [{"place_id": id, "collects": at in (2, 3)} for at, id in enumerate([MILL, FLAT, END, FLAT, MILL])]


def build_railway():
    staff = add_account("track_staff")
    for name in ("Mill", "Flat", "End"):
        call(staff, "POST", "/places", {"name": name, "has_siding": name != "Mill"})
    call(staff, "POST", "/bin-types", {"name": "bin", "weight_kg": 1_500, "length_cm": 350})
    call(staff, "POST", "/classes", {"name": "class", "weight_kg": 18_000, "length_cm": 650})
    call(staff, "POST", "/locomotives", {"name": "Tully", "class_id": 1, "in_service": True})
    for n in (1, 2):
        call(staff, "POST", "/sections", {"name": f"s{n}", "from_id": n, "to_id": n + 1, "bridge_kg": None})
        call(staff, "PUT", f"/sections/{n}/ratings/1", {"forward_kg": 100_000_000, "backward_kg": 100_000_000})


def propose(officer):
    return f"/runs/{call(officer, 'POST', '/runs', {'stops': STOPS})['id']}"


def make_small_runs(officer, reports):
    """Books and completes 60 runs of one bin each, which clears this many new reports."""
    grower, bins = add_account("grower"), 60 // reports
    for n in range(reports):
        report = {"siding_id": (END, FLAT)[n % 2], "bin_type_id": 1, "bins": bins, "cut_at": "2020-08-01T00:00:00Z"}
        pickups = [{"report_id": call(grower, "POST", "/reports", report)["id"], "collect": 1}]
        for _ in range(bins):
            run = propose(officer)
            call(officer, "POST", f"{run}/book", {"locomotive_id": 1, "pickups": pickups})
            call(officer, "POST", f"{run}/complete")


def add_reports(count):
    """New growers each get 500 reports of one bin. Sending them one at a time would take minutes."""
    sql(f"""
        with grower as (
          insert into account (name, role) select 'grower', 'grower' from generate_series(1, {count // 500})
          returning id)
        insert into report (grower_id, siding_id, bin_type_id, cut_at, bins)
        select id, (array[{FLAT}, {END}])[n % 2 + 1], 1, now(), 1 from grower, generate_series(1, 500) n""")


def planned_booking(officer, run):
    planned = call(officer, "GET", f"{run}/plan")["pickups"]
    return {"locomotive_id": 1, "pickups": [{key: each[key] for key in ("report_id", "collect")} for each in planned]}
