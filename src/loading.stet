// Chooses the bins that one class of locomotive collects, and finds the limit that holds it back.
import ./train { Breach, Limit, Lot, Pickup, demand, meets }
import ./units { Bins }

// No bin that a lot leaves could have joined the bins of the lots before it. So a later lot never
// takes room that an earlier one could have used.
pub spec fn favors_earlier(limits: [Limit], load: [Pickup]) -> Bool {
  every at in 0..load.size {
    load[at].collect == load[at].lot.bins or any limit in limits {
      demand(limit, load[..at + 1]) + limit.per_bin(load[at].lot) > limit.allowed
    }
  }
}

pub spec fn is_load_of(lots: [Lot], load: [Pickup]) -> Bool {
  load.size == lots.size and every at in 0..lots.size { load[at].lot == lots[at] }
}

// `a` has more of the first lot that the two loads differ on.
pub spec fn is_better(a: [Pickup], b: [Pickup]) -> Bool {
  any at in 0..min(a.size, b.size) {
    a[at].collect > b[at].collect
      and every before in 0..at { a[before].collect == b[before].collect }
  }
}

// What `favors_earlier` is for: no load that meets the limits does better by the earlier lots.
pub proof fn none_is_better(limits: [Limit], lots: [Lot], load: [Pickup], other: [Pickup]) {
  require is_load_of(lots, load) and favors_earlier(limits, load)
  require is_load_of(lots, other) and meets(limits, other)
  claim not is_better(other, load)

  prove every at in 0..lots.size {
    if every before in 0..at { other[before].collect == load[before].collect } {
      other[at].collect <= load[at].collect
    }
  } by {
    prove other[..at] == load[..at]
    prove every limit in limits {
      demand(limit, load[..at]) + other[at].collect * limit.per_bin(lots[at]) <= limit.allowed
    } by {
      prove demand(limit, other[..at + 1]) <= demand(limit, other)
    }
  }
}

// The bin that's left could have had the place of the one that's taken, since it's no heavier, no
// longer, and at the same siding or a later one.
pub spec fn displaces(taken: Pickup, left: Pickup) -> Bool {
  taken.collect > 0
    and left.collect < left.lot.bins
    and left.lot.stop >= taken.lot.stop
    and left.lot.bin_kg <= taken.lot.bin_kg
    and left.lot.bin_cm <= taken.lot.bin_cm
}

pub spec fn keeps_the_queue(load: [Pickup]) -> Bool {
  every later in 0..load.size {
    every at in 0..later { not displaces(load[later], load[at]) }
  }
}

pub proof fn none_is_displaced(limits: [Limit], load: [Pickup]) {
  require favors_earlier(limits, load) and meets(limits, load)
  claim keeps_the_queue(load)

  prove every later in 0..load.size {
    every at in 0..later { not displaces(load[later], load[at]) }
  } by {
    prove every limit in limits {
      demand(limit, load[..at + 1]) + load[later].collect * limit.per_bin(load[later].lot)
        <= limit.allowed
    }
  }
}

// `spare` has what's left of each limit.
fn bins_that_fit(limits: [Limit], spare: [Size], lot: Lot) -> Bins {
  require spare.size == limits.size
  claim result <= lot.bins
  claim every at in 0..limits.size { result * limits[at].per_bin(lot) <= spare[at] }
  claim result == lot.bins
    or any at in 0..limits.size { (result + 1) * limits[at].per_bin(lot) > spare[at] }

  var bins = lot.bins
  for at, limit in limits {
    per_bin = limit.per_bin(lot)
    if bins * per_bin > spare[at] { bins = spare[at] / per_bin }
  }

  bins
}

// Takes as many bins as fit from each lot in turn. Returns none if even the locomotive alone
// breaks a limit.
pub fn fill(limits: [Limit], lots: [Lot]) -> List<Pickup>? {
  claim (result is not none) == meets(limits, [])
  claim if result is some(load) {
    is_load_of(lots, load) and meets(limits, load) and favors_earlier(limits, load)
  }

  if limits.any(limit => limit.locomotive > limit.allowed) { return none }
  var spare: List<Size> = limits.map(limit => Size(limit.allowed - limit.locomotive))
  var load = List<Pickup>()
  for done, lot in lots {
    invariant is_load_of(lots[..done], load) and favors_earlier(limits, load)
    invariant every at in 0..limits.size {
      spare[at] == limits[at].allowed - demand(limits[at], load)
    }

    collect = bins_that_fit(limits, spare, lot)
    for at, limit in limits { spare[at] -= collect * limit.per_bin(lot) }
    load.push(Pickup { lot, collect })
  }

  load
}

// The claims about a full train call this, so it has its own.
pub fn everything(lots: [Lot]) -> List<Pickup> {
  claim is_load_of(lots, result) and every pickup in result { pickup.collect == pickup.lot.bins }

  lots.map(lot => Pickup { lot, collect: lot.bins })
}

// How many bins this limit would leave behind if it were the only one. If it stops the locomotive
// itself, that counts as more than all of them.
fn severity(limit: Limit, lots: [Lot]) -> Int {
  load = fill([limit], lots) else return Int.max_value()
  load.sum(pickup => Int(pickup.leave()))
}

// Of the limits that a train with every bin would break, returns the one that by itself leaves the
// most bins behind, or the first such on the route.
pub fn limiting(limits: [Limit], lots: [Lot]) -> Breach? {
  claim (result is none) == meets(limits, everything(lots))
  claim if result is some(breach) {
    limits.has(breach.limit)
      and breach.needed == demand(breach.limit, everything(lots))
      and breach.needed > breach.limit.allowed
  }

  full = everything(lots)
  broken = limits.filter(limit => limit.needed_by(full) > limit.allowed)
  worst = try broken.max_by(limit => severity(limit, lots))
  Breach { limit: worst, needed: worst.needed_by(full) }
}
