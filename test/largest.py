#!/usr/bin/env python3
"""Plans, books and completes the longest run allowed, with 10,000 reports, 20 classes and 10 trains."""
from harness import add_account, call, timed, with_server

STOPS, CLASSES, GROWERS, REPORTS_EACH = 200, 20, 20, 500
BIN_KG, BIN_CM, BINS_EACH = 6_000, 300, 1


def build_line(staff):
    """A line whose limits are all wide enough, so that the last section's bridge decides."""
    call(staff, "POST", "/bin-types", {"name": "bin", "weight_kg": BIN_KG, "length_cm": BIN_CM})
    for n in range(1, CLASSES + 1):
        call(staff, "POST", "/classes", {"name": f"c{n}", "weight_kg": 20_000 + n, "length_cm": 700})
        call(staff, "POST", "/locomotives", {"name": f"l{n}", "class_id": n, "in_service": True})
    for n in range(1, STOPS + 1):
        call(staff, "POST", "/places", {"name": f"p{n}", "has_siding": True, "loop_cm": 10_000_000})
    for n in range(1, STOPS):
        section = {"name": f"s{n}", "from_id": n, "to_id": n + 1, "bridge_kg": 100_000_000}
        call(staff, "POST", "/sections", section)
        for class_id in range(1, CLASSES + 1):
            rating = {"forward_kg": 100_000_000, "backward_kg": None}
            call(staff, "PUT", f"/sections/{n}/ratings/{class_id}", rating)


def set_bridges(staff, sections, bridge_kg):
    for n in sections:
        call(staff, "PUT", f"/sections/{n}", {"name": f"s{n}", "bridge_kg": bridge_kg})


def set_sidings(staff, has_siding):
    for n in range(1, STOPS + 1):
        place = {"name": f"p{n}", "has_siding": has_siding, "loop_cm": 10_000_000}
        call(staff, "PUT", f"/places/{n}", place)


def as_shown(pickups):
    return sorted((each for each in pickups if each["collect"]), key=lambda each: each["report_id"])


def report_bins():
    for _ in range(GROWERS):
        grower = add_account("grower")
        for n in range(REPORTS_EACH):
            cut_at = f"2020-08-01T{n % 24:02}:{n % 59:02}:00Z"
            report = {"siding_id": n % 10 + 1, "bin_type_id": 1, "bins": BINS_EACH, "cut_at": cut_at}
            call(grower, "POST", "/reports", report)


def plan_trains(officer, run, total, query=""):
    reply = timed(officer, "GET", f"{run}/trains{query}")
    taken = [each["report_id"] for train in reply["trains"] for each in train["pickups"]]
    assert len(set(taken + [each["report_id"] for each in reply["left"]])) == total
    assert reply["bins"] == {"reported": total, "collected": len(taken), "left": total - len(taken)}
    return reply["trains"]


def share_among_trains(staff, officer, stops, total):
    """Plans and books ten trains, and then cancels them."""
    run = f"/runs/{call(officer, 'POST', '/runs', {'stops': stops})['id']}"

    # Every bridge holds each train back. The lightest class is always among those that take the most.
    set_bridges(staff, range(1, STOPS), 20_000 + CLASSES + 10 * BIN_KG)
    assert [len(train["pickups"]) for train in plan_trains(officer, run, total)] == [10] * 10

    # Only the last bridge does, and ten trains just take everything.
    set_bridges(staff, range(1, STOPS - 1), 100_000_000)
    set_bridges(staff, [STOPS - 1], 20_000 + CLASSES + total // 10 * BIN_KG)
    named = plan_trains(officer, run, total, "?locomotive_ids=20,19,18,17,16,15,14,13,12,11")
    assert [train["locomotive_id"] for train in named] == list(range(20, 10, -1))
    trains = plan_trains(officer, run, total)
    assert [train["locomotive_id"] for train in trains] == list(range(1, 11))
    assert [len(train["pickups"]) for train in trains] == [total // 10] * 10

    bookings = [{key: train[key] for key in ("locomotive_id", "pickups")} for train in trains]
    booked = timed(officer, "POST", f"{run}/trains", {"trains": bookings})["runs"]
    assert call(officer, "GET", "/reports?open=true")["items"] == []
    assert timed(officer, "GET", "/warnings") == {"items": []}
    for each in booked:
        call(officer, "POST", f"/runs/{each['id']}/cancel")


def main():
    staff, officer = add_account("track_staff"), add_account("traffic_officer")
    build_line(staff)
    report_bins()
    total = GROWERS * REPORTS_EACH * BINS_EACH
    stops = [{"place_id": n, "collects": n < STOPS, "waits": True} for n in range(1, STOPS + 1)]
    run = f"/runs/{timed(officer, 'POST', '/runs', {'stops': stops})['id']}"
    share_among_trains(staff, officer, stops, total)

    # Every bridge holds the train back, so each has to be weighed against the others.
    set_bridges(staff, range(1, STOPS), 20_001 + 10 * BIN_KG)
    plan = timed(officer, "GET", f"{run}/plan")
    assert plan["bins"]["collected"] == 10 and plan["limiting"]["section"]["id"] == 10

    # No locomotive can cross any bridge.
    set_bridges(staff, range(1, STOPS), 1)
    plan = timed(officer, "GET", f"{run}/plan")
    assert plan["outcome"] == "no_locomotive" and plan["bins"]["left"] == total

    # Only the lightest class can take all but 100 bins over the last bridge.
    set_bridges(staff, range(1, STOPS - 1), 100_000_000)
    set_bridges(staff, [STOPS - 1], 20_001 + (total - 100) * BIN_KG)
    plan = timed(officer, "GET", f"{run}/plan")
    assert plan["bins"] == {"reported": total, "collected": total - 100, "left": 100}
    assert plan["limiting"]["section"]["id"] == STOPS - 1
    assert plan["locomotives"] == [{"id": 1, "name": "l1"}]
    assert [each["could_collect"] for each in plan["unsuitable"]] == [total - 101] * (CLASSES - 1)
    own = timed(officer, "GET", f"{run}/plan?locomotive_id={CLASSES}")
    assert own["bins"]["collected"] == total - 101
    pickups = plan["pickups"]
    newest_collected = max(each["cut_at"] for each in pickups if each["collect"])
    assert all(each["cut_at"] >= newest_collected for each in pickups if each["leave"])

    wanted = [{"report_id": each["report_id"], "collect": each["collect"]} for each in pickups]
    timed(officer, "POST", f"{run}/book", {"locomotive_id": 1, "pickups": wanted})
    assert timed(officer, "GET", run)["over_limit"] is None
    assert timed(officer, "GET", "/warnings") == {"items": []}

    # Every siding closes, though only the first ten have bins.
    set_sidings(staff, False)
    closed = {"over_limit": None, "out_of_service": False, "closed_sidings": list(range(1, 11))}
    assert timed(officer, "GET", "/warnings") == {"items": [{"run_id": 1, **closed}]}

    # The crew left the 50 oldest bins and took all the others, which is 50 too many for the bridge.
    came_in = [{"report_id": each["report_id"], "collect": BINS_EACH} for each in pickups[50:]]
    limit = timed(officer, "POST", f"{run}/complete", {"pickups": came_in})["over_limit"]
    assert limit["stop"] == STOPS - 2 and limit["needed"] - limit["allowed"] == 50 * BIN_KG
    shown = timed(officer, "GET", run)
    assert shown["pickups"] == as_shown(wanted) and shown["collected"] == as_shown(came_in)

    set_sidings(staff, True)
    again = call(officer, "POST", "/runs", {"stops": stops})["id"]
    plan = call(officer, "GET", f"/runs/{again}/plan")
    assert plan["bins"] == {"reported": 50, "collected": 50, "left": 0}

    # The youngest of those becomes the oldest, with the most bins allowed, at the last siding.
    report_id = plan["pickups"][-1]["report_id"]
    correction = {"siding_id": STOPS - 1, "bin_type_id": 1, "bins": 10_000, "cut_at": "0000-01-01T00:00:00Z"}
    timed(officer, "PATCH", f"/reports/{report_id}", correction)
    first = call(officer, "GET", f"/runs/{again}/plan")["pickups"][0]
    assert (first["report_id"], first["siding_id"], first["leave"]) == (report_id, STOPS - 1, 100)


with_server(main)
