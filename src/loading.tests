fn lot(stop: Size, bins: Bins, tonnes: Int = 5) -> Lot {
  Lot { report_id: 1, stop, cut_at: Moment.epoch(), bins, bin_kg: tonnes * 1_000, bin_cm: 300 }
}

fn haul(stop: Size, tonnes: Int) -> Limit {
  Limit { stop, kind: :haul, allowed: tonnes * 1_000, locomotive: 0 }
}

fn counts(limits: [Limit], lots: [Lot]) -> List<Int> {
  load = fill(limits, lots) else panic("the locomotive alone breaks a limit")
  load.map(pickup => Int(pickup.collect))
}

test "room is kept for an earlier lot that's further along the route" {
  expect counts([haul(0, 100), haul(1, 50)], [lot(1, 8), lot(0, 8)]) == [8, 2]
}

test "a weak section doesn't hold back the bins beyond it" {
  expect counts([haul(0, 10), haul(1, 100)], [lot(0, 8), lot(1, 8)]) == [2, 8]
}

test "a light bin may use room that a heavy one can't" {
  expect counts([haul(0, 24)], [lot(0, 3, tonnes: 10), lot(0, 3, tonnes: 4)]) == [2, 1]
}

test "the limiting section is the one that costs the most bins, and the first of equals" {
  lots = [lot(0, 3), lot(1, 20)]
  expect limiting([haul(0, 10), haul(1, 50)], lots)
    == Breach { limit: haul(1, 50), needed: 115_000 }
  expect limiting([haul(1, 54), haul(2, 50)], lots)?.limit == haul(1, 54)
  expect limiting([haul(0, 15), haul(1, 115)], lots) is none
}

test "a limit that stops the locomotive itself outranks any other" {
  bridge = Limit { stop: 1, kind: :bridge, allowed: 18_000, locomotive: 20_000 }
  expect fill([haul(0, 1), bridge], [lot(0, 3)]) is none
  expect limiting([haul(0, 1), bridge], [lot(0, 3)])?.limit == bridge
}
