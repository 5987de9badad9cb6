import ./fixtures/samples { lot, mill, stop_before }

const class = Class { id: 1, weight_kg: 20_000, length_cm: 700 }

fn bins_at(stop: Size, bins: Bins) -> Pickup { Pickup { lot: lot(stop, bins), collect: bins } }

fn broken(route: [Stop], load: [Pickup]) -> (Int, Kind, Int)? {
  breach = try first_breach(route, class, load)
  (breach.limit.stop, breach.limit.kind, breach.needed)
}

test "a section only bears the bins that were collected before it" {
  route = [stop_before(10_000), stop_before(50_000), mill]
  expect broken(route, [bins_at(0, 2), bins_at(1, 8)]) is none
  expect broken(route, [bins_at(0, 3), bins_at(1, 1)]) == (0, :haul, 15_000)
  expect broken(route, [bins_at(0, 2), bins_at(1, 9)]) == (1, :haul, 55_000)
}

test "a bridge bears the locomotive too" {
  route = [stop_before(90_000, bridge_kg: 30_000), mill]
  expect broken(route, [bins_at(0, 2)]) is none
  expect broken(route, [bins_at(0, 3)]) == (0, :bridge, 35_000)
}

test "a loop only matters to a train that waits, and has to hold the bins collected there" {
  passing = Stop { ..stop_before(90_000), loop_cm: 1_300 }
  waiting = Stop { ..passing, waits: true }
  expect broken([passing, mill], [bins_at(0, 3)]) is none
  expect broken([waiting, mill], [bins_at(0, 2)]) is none
  expect broken([waiting, mill], [bins_at(0, 3)]) == (0, :loop_length, 1_600)
}

test "a locomotive alone can't wait where there's no loop, or run where it has no rating" {
  expect broken([Stop { ..mill, waits: true }], []) == (0, :loop_length, 700)
  unrated = Stop {
    ..mill,
    onward: Section { id: 1, name: "Bank", bridge_kg: none, haul_kg: Map() },
  }

  expect broken([unrated, mill], []) == (0, :unrated, 20_000)
}
