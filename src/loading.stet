// Chooses the bins that one class of locomotive collects, and finds the limit that holds it back.
import ./train { Limit, Lot, Pickup, demand, meets }
import ./units { Bins }

// No bin that a lot leaves could have joined the bins of the lots before it. So a later lot never
// takes room that an earlier one could have used.
pub spec fn favors_earlier(limits: [Limit], load: [Pickup]) -> Bool {
  every at in 0..load.size {
    load[at].collect == load[at].lot.bins or any limit in limits {
      demand(limit, load[..at + 1]) + limit.per_bin(load[at].lot) > limit.allowed
    }
  }
}

pub spec fn is_load_of(lots: [Lot], load: [Pickup]) -> Bool {
  load.size == lots.size and every at in 0..lots.size { load[at].lot == lots[at] }
}

// `a` has more of the first lot that the two loads differ on.
pub spec fn is_better(a: [Pickup], b: [Pickup]) -> Bool {
  any at in 0..min(a.size, b.size) {
    a[at].collect > b[at].collect
      and every before in 0..at { a[before].collect == b[before].collect }
  }
}

// What `favors_earlier` is for: no load that meets the limits does better by the earlier lots.
pub proof fn none_is_better(limits: [Limit], lots: [Lot], load: [Pickup], other: [Pickup]) {
  require is_load_of(lots, load) and favors_earlier(limits, load)
  require is_load_of(lots, other) and meets(limits, other)
  claim not is_better(other, load)

  prove every at in 0..lots.size {
    if every before in 0..at { other[before].collect == load[before].collect } {
      other[at].collect <= load[at].collect
    }
  } by {
    prove other[..at] == load[..at]
    prove every limit in limits {
      demand(limit, load[..at]) + other[at].collect * limit.per_bin(lots[at]) <= limit.allowed
    } by {
      prove demand(limit, other[..at + 1]) <= demand(limit, other)
    }
  }
}

// The bin that's left could have had the place of the one that's taken, since it's no heavier, no
// longer, and at the same siding or a later one.
pub spec fn displaces(taken: Pickup, left: Pickup) -> Bool {
  taken.collect > 0
    and left.collect < left.lot.bins
    and left.lot.stop >= taken.lot.stop
    and left.lot.bin_kg <= taken.lot.bin_kg
    and left.lot.bin_cm <= taken.lot.bin_cm
}

pub spec fn keeps_the_queue(load: [Pickup]) -> Bool {
  every later in 0..load.size {
    every at in 0..later { not displaces(load[later], load[at]) }
  }
}

pub proof fn none_is_displaced(limits: [Limit], load: [Pickup]) {
  require favors_earlier(limits, load) and meets(limits, load)
  claim keeps_the_queue(load)

  prove every later in 0..load.size {
    every at in 0..later { not displaces(load[later], load[at]) }
  } by {
    prove every limit in limits {
      demand(limit, load[..at + 1]) + load[later].collect * limit.per_bin(load[later].lot)
        <= limit.allowed
    }
  }
}

// `spare` has what's left of each limit.
fn bins_that_fit(limits: [Limit], spare: [Size], lot: Lot) -> Bins {
  require spare.size == limits.size
  claim result <= lot.bins
  claim every at in 0..limits.size { result * limits[at].per_bin(lot) <= spare[at] }
  claim result == lot.bins
    or any at in 0..limits.size { (result + 1) * limits[at].per_bin(lot) > spare[at] }

  var bins = lot.bins
  for at, limit in limits {
    per_bin = limit.per_bin(lot)
    if bins * per_bin > spare[at] { bins = spare[at] / per_bin }
  }

  bins
}

// Takes as many bins as fit from each lot in turn. Returns none if even the locomotive alone
// breaks a limit.
pub fn fill(limits: [Limit], lots: [Lot]) -> List<Pickup>? {
  claim (result is not none) == meets(limits, [])
  claim if result is some(load) {
    is_load_of(lots, load) and meets(limits, load) and favors_earlier(limits, load)
  }

  if limits.any(limit => limit.locomotive > limit.allowed) { return none }
  var spare: List<Size> = limits.map(limit => Size(limit.allowed - limit.locomotive))
  var load = List<Pickup>(), tight = 0
  for done, lot in lots {
    invariant is_load_of(lots[..done], load) and favors_earlier(limits, load)
    invariant every at in 0..limits.size {
      spare[at] == limits[at].allowed - demand(limits[at], load)
    }

    // A limit that turned one lot's bins away usually does the next's too, so it's tried first.
    // That matters for several trains, where most lots are already taken or don't fit.
    if lot.bins == 0 or (limits.get(tight) is some(limit) and limit.per_bin(lot) > spare[tight]) {
      load.push(Pickup { lot, collect: 0 })
      continue
    }

    collect = bins_that_fit(limits, spare, lot)
    for at, limit in limits { spare[at] -= collect * limit.per_bin(lot) }
    if collect < lot.bins {
      for at, limit in limits {
        if limit.per_bin(lot) > spare[at] { tight = at }
      }
    }

    load.push(Pickup { lot, collect })
  }

  load
}

// The load of the full train, which collects every bin of each lot.
pub fn everything(lots: [Lot]) -> List<Pickup> {
  claim is_load_of(lots, result) and every pickup in result { pickup.collect == pickup.lot.bins }

  lots.map(lot => Pickup { lot, collect: lot.bins })
}

// A bin that's left would break this limit, even with none of the later lots' bins.
pub spec fn holds_back(limit: Limit, load: [Pickup]) -> Bool {
  any at in 0..load.size {
    load[at].collect < load[at].lot.bins
      and demand(limit, load[..at + 1]) + limit.per_bin(load[at].lot) > limit.allowed
  }
}

fn holds_back_a_bin(limit: Limit, load: [Pickup]) -> Bool {
  claim result == holds_back(limit, load)

  var needed: Int = limit.locomotive
  for pickup in load {
    per_bin = limit.per_bin(pickup.lot)
    needed += pickup.collect * per_bin
    if pickup.leave() > 0 and needed + per_bin > limit.allowed { return true }
  }

  false
}

// How many bins this limit would leave behind if it were the only one.
fn severity(limit: Limit, lots: [Lot]) -> Int {
  load = fill([limit], lots) else panic("the locomotive alone meets each limit that its load does")
  load.sum(pickup => Int(pickup.leave()))
}

// Of the limits that hold back some of a load from `fill`, returns the one that by itself would
// leave the most bins behind, or the first such on the route. A train with every bin may break
// others too, which never come into it because these have already turned its bins away.
pub fn limiting(limits: [Limit], load: [Pickup]) -> Limit? {
  claim (result is none) == every limit in limits { not holds_back(limit, load) }
  claim if result is some(worst) { limits.has(worst) and holds_back(worst, load) }

  lots = load.map(pickup => pickup.lot)
  limits.filter(limit => holds_back_a_bin(limit, load)).max_by(limit => severity(limit, lots))
}
