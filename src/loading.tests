import ./fixtures/samples { lot }

fn haul(stop: Size, tonnes: Int) -> Limit {
  Limit { stop, kind: :haul, allowed: tonnes * 1_000, locomotive: 0 }
}

fn counts(limits: [Limit], lots: [Lot]) -> List<Int> {
  load = fill(limits, lots) else panic("the locomotive alone breaks a limit")
  load.map(pickup => Int(pickup.collect))
}

test "room is kept for an earlier lot that's further along the route" {
  expect counts([haul(0, 100), haul(1, 50)], [lot(1, 8), lot(0, 8)]) == [8, 2]
}

test "a weak section doesn't hold back the bins beyond it" {
  expect counts([haul(0, 10), haul(1, 100)], [lot(0, 8), lot(1, 8)]) == [2, 8]
}

test "a light bin may use room that a heavy one can't" {
  expect counts([haul(0, 24)], [lot(0, 3, tonnes: 10), lot(0, 3, tonnes: 4)]) == [2, 1]
}

fn blamed(limits: [Limit], lots: [Lot]) -> Limit? {
  limiting(limits, fill(limits, lots) else panic("the locomotive alone breaks a limit"))
}

test "the limiting section is the one that costs the most bins, and the first of equals" {
  lots = [lot(0, 3), lot(1, 20)]
  expect blamed([haul(0, 10), haul(1, 50)], lots) == haul(1, 50)
  expect blamed([haul(1, 54), haul(2, 50)], lots) == haul(1, 54)
  expect blamed([haul(0, 15), haul(1, 115)], lots) is none
}

test "a limit isn't blamed for being filled by later lots that are all collected" {
  lots = [lot(0, 20, tonnes: 10), lot(1, 15, tonnes: 4)]
  expect counts([haul(0, 100), haul(1, 160)], lots) == [10, 15]
  expect blamed([haul(0, 100), haul(1, 160)], lots) == haul(0, 100)
}

test "a locomotive that breaks a limit by itself has no load" {
  bridge = Limit { stop: 1, kind: :bridge, allowed: 18_000, locomotive: 20_000 }
  expect fill([haul(0, 1), bridge], [lot(0, 3)]) is none
}
