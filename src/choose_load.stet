// Chooses a run's load among all the classes on offer, oldest cane first.
part proofs/choose_load

import ./loading { everything, favors_earlier, is_better, is_load_of, keeps_the_queue }
import ./train {
  Breach, Class, Limit, Lot, Pickup, Stop, demand, is_safe, limits_for, weigh_the_same,
}

// `breach` is the first limit that the class would break with the plan's load, if there is one.
// `could_collect` is the number of bins in the plan that it would have by itself.
pub data Verdict { class: Class, breach: Breach?, could_collect: Int }

// What keeps `class` from collecting every bin.
pub data Limiting { class: Class, breach: Breach }

pub spec fn Limiting.turns_away(self, load: [Pickup]) -> Bool {
  limit = @breach.limit
  train.turns_away(@class, load, limit.stop, limit.kind, limit.allowed)
}

pub spec fn Limiting.stops_locomotive(self) -> Bool {
  limit = @breach.limit
  train.stops_locomotive(@class, limit.stop, limit.kind, limit.allowed)
}

pub data Plan {
  load: List<Pickup>,       // One for each lot, oldest first.
  verdicts: List<Verdict>,  // One for each class.
  limiting: Limiting?,
}

// There's a verdict on each class, and it's true of the plan's load.
pub spec fn Plan.judges(self, route: [Stop], classes: [Class]) -> Bool {
  @verdicts.size == classes.size and every at, verdict in @verdicts {
    verdict.class == classes[at]
      and (verdict.breach is none) == is_safe(route, classes[at], @load)
      and if verdict.breach is some(breach) { breach.is_by(route, classes[at], @load) }
  }
}

// Cane that was cut at the same time goes in the order that it was reported.
pub fn oldest_first(lots: [Lot]) -> List<Lot> {
  claim is_permutation(result, lots)
  claim every at in 1..result.size { result[at - 1].cut_at <= result[at].cut_at }

  lots.sorted_by(lot => (lot.cut_at, lot.report_id))
}

fn beats(a: [Pickup], b: [Pickup]) -> Bool {
  require a.size == b.size
  claim result == is_better(a, b)

  for at in 0..a.size {
    if a[at].collect != b[at].collect { return a[at].collect > b[at].collect }
  }

  false
}

fn best_load(route: [Stop], class: Class, lots: [Lot]) -> List<Pickup>? {
  claim (result is none) == not is_safe(route, class, [])
  claim if result is some(load) {
    is_load_of(lots, load)
      and is_safe(route, class, load)
      and keeps_the_queue(load)
      and favors_earlier(limits_for(route, class), load)
  }

  claim every other: List<Pickup> {
    if is_load_of(lots, other) and is_safe(route, class, other) {
      result is some(load) and not is_better(other, load)
    }
  }

  limits = limits_for(route, class)
  load = try loading.fill(limits, lots)
  proof loading.none_is_displaced(limits, load)
  prove every other: List<Pickup> {
    if is_load_of(lots, other) and train.meets(limits, other) { not is_better(other, load) }
  } by {
    loading.none_is_better(limits, lots, load, other)
  }

  load
}

// How many bins the class's own best load has.
spec fn own_bins(route: [Stop], class: Class, queue: [Lot]) -> Int {
  if best_load(route, class, queue) is some(load) { load.sum(pickup => pickup.collect) } else { 0 }
}

// What `own_bins` is for lots in any order. `plan` claims that it's what the class's own plan
// collects.
pub spec fn could_collect(route: [Stop], class: Class, lots: [Lot]) -> Int {
  own_bins(route, class, oldest_first(lots))
}

data Choice { class: Class, load: List<Pickup> }

// `could_collect` is the number of bins in the class's own best load.
data Candidate { class: Class, could_collect: Int }

data Comparison {
  candidates: List<Candidate>,  // One for each class.
  best: Choice?,                // None if no class can run the route, even with no bins.
}

// Loads each class by itself, and chooses the first one with the best load.
fn compare_classes(route: [Stop], classes: [Class], lots: [Lot]) -> Comparison {
  claim result.candidates.size == classes.size
  claim every at, candidate in result.candidates {
    candidate.class == classes[at] and candidate.could_collect == own_bins(route, classes[at], lots)
  }

  claim if result.best is some(best) { best_load(route, best.class, lots) == best.load }
  claim (result.best is none) == every class in classes { not is_safe(route, class, []) }
  claim if result.best is some(best) {
    classes.has(best.class)
      and is_load_of(lots, best.load)
      and is_safe(route, best.class, best.load)
      and keeps_the_queue(best.load)
      and favors_earlier(limits_for(route, best.class), best.load)
  }

  claim every other: List<Pickup> {
    if result.best is some(best) and is_load_of(lots, other) and is_better(other, best.load) {
      every class in classes { not is_safe(route, class, other) }
    }
  }

  var best: Choice? = none, candidates = List<Candidate>()
  for done, class in classes {
    invariant every other: List<Pickup> {
      if is_load_of(lots, other) and any tried in classes[..done] { is_safe(route, tried, other) } {
        best is some(leader) and not is_better(other, leader.load)
      }
    }

    load = best_load(route, class, lots) else {
      candidates.push(Candidate { class, could_collect: 0 })
      continue
    }

    candidates.push(Candidate { class, could_collect: load.sum(pickup => Int(pickup.collect)) })
    if best is some(leader) and not beats(load, leader.load) {
      prove every other: List<Pickup> {
        if other.size == lots.size and not is_better(other, load) {
          not is_better(other, leader.load)
        }
      } by {
        if other.size == lots.size { no_better_chains(other, load, leader.load) }
      }

      continue
    }

    best = Choice { class, load }
  }

  Comparison { candidates, best }
}

// The officer is shown how far a train with every bin would be over the limit.
fn blame(class: Class, limit: Limit, lots: [Lot]) -> Limiting {
  Limiting { class, breach: Breach { limit, needed: limit.needed_by(everything(lots)) } }
}

fn limiting_for(route: [Stop], best: Choice, lots: [Lot]) -> Limiting? {
  proved require is_load_of(lots, best.load) and is_safe(route, best.class, best.load)
  proved require favors_earlier(limits_for(route, best.class), best.load)
  claim (result is none) == every pickup in best.load { pickup.leave() == 0 }
  claim if result is some(named) {
    named.class == best.class
      and named.breach.is_by(route, best.class, everything(lots))
      and limits_for(route, best.class).has(named.breach.limit)
      and named.turns_away(best.load)
  }

  limit = try loading.limiting(limits_for(route, best.class), best.load)
  proof full_train_is_over(limit, lots, best.load)
  proof holding_back_turns_away(route, best.class, limit, best.load)
  blame(best.class, limit, lots)
}

// The load and the limit that a plan would have if this were the only class.
pub data OwnPlan { class: Class, load: List<Pickup>, limiting: Limiting? }

pub spec fn OwnPlan.full(self) -> [Pickup] {
  @load.map(pickup => Pickup { lot: pickup.lot, collect: pickup.lot.bins })
}

// A train with one more bin of this lot wouldn't be safe, even with none of the later lots' bins.
pub spec fn has_no_room(route: [Stop], class: Class, load: [Pickup], at: Int) -> Bool {
  0 <= at < load.size and load[at].collect < load[at].lot.bins and every more: Pickup {
    if more.lot == load[at].lot and more.collect > load[at].collect {
      not is_safe(route, class, load[..at] + [more])
    }
  }
}

// The train is safe, and has no room for any bin that it leaves. A limit is named exactly if it
// leaves one. That limit is really in the way, and a train with every bin breaks it.
pub spec fn OwnPlan.is_sound(self, route: [Stop]) -> Bool {
  is_safe(route, @class, @load)
    and (every at, pickup in @load { pickup.leave() == 0 or has_no_room(route, @class, @load, at) })
    and (@limiting is none) == (every pickup in @load { pickup.leave() == 0 })
    and if @limiting is some(named) {
      named.class == @class
        and named.turns_away(@load)
        and named.breach.is_by(route, @class, @full())
    }
}

// The own plan of the first class that can take the best load. `queue` is already oldest first.
pub fn best_own_plan(route: [Stop], classes: [Class], queue: [Lot]) -> OwnPlan? {
  claim (result is none) == every class in classes { not is_safe(route, class, []) }
  claim if result is some(own) {
    classes.has(own.class) and is_load_of(queue, own.load) and own.is_sound(route)
  }

  claim every other: List<Pickup> {
    if result is some(own) and is_load_of(queue, other) and is_better(other, own.load) {
      every class in classes { not is_safe(route, class, other) }
    }
  }

  best = try compare_classes(route, classes, queue).best
  prove OwnPlan { class: best.class, load: best.load, limiting: none }.full() == everything(queue)
  proof leaves_only_for_want_of_room(route, best.class, best.load)
  OwnPlan { class: best.class, limiting: limiting_for(route, best, queue), load: best.load }
}

// The first limit that the class breaks even with no bins.
fn obstacle_for(route: [Stop], class: Class, lots: [Lot]) -> Limiting? {
  claim (result is none) == is_safe(route, class, [])
  claim if result is some(named) {
    named.class == class
      and named.breach.is_by(route, class, everything(lots))
      and limits_for(route, class).has(named.breach.limit)
      and named.stops_locomotive()
  }

  limit = try limits_for(route, class).first_where(each => each.locomotive > each.allowed)
  blame(class, limit, lots)
}

// When no class can run the route, this is what stops the one that gets furthest.
fn furthest_obstacle(route: [Stop], classes: [Class], lots: [Lot]) -> Limiting? {
  claim (result is none) == every class in classes { is_safe(route, class, []) }
  claim if result is some(named) {
    classes.has(named.class)
      and named.breach.is_by(route, named.class, everything(lots))
      and limits_for(route, named.class).has(named.breach.limit)
      and named.stops_locomotive()
  }

  obstacles = classes.filter_map(class => obstacle_for(route, class, lots))
  obstacles.max_by(obstacle => obstacle.breach.limit.stop)
}

pub fn plan(route: [Stop], classes: [Class], lots: [Lot]) -> Plan {
  spec full = everything(lots)

  // Every bin is either collected or left.
  claim is_permutation(result.load.map(pickup => pickup.lot), lots)
  claim result.load.sum(pickup => pickup.collect) + result.load.sum(pickup => pickup.leave())
    == lots.sum(lot => lot.bins)

  // A class is offered exactly if it's safe with the load, and bins are only collected if one is.
  claim result.judges(route, classes)
  claim (any class in classes { is_safe(route, class, result.load) })
    or every pickup in result.load { pickup.collect == 0 }

  // No class could safely collect more of one lot without collecting less of an older one.
  claim every at in 1..result.load.size {
    result.load[at - 1].lot.cut_at <= result.load[at].lot.cut_at
  }

  claim every other: List<Pickup> {
    if is_load_of(result.load.map(pickup => pickup.lot), other) and is_better(other, result.load) {
      every class in classes { not is_safe(route, class, other) }
    }
  }

  // No grower's cane is left while younger cane takes a place that it could have had.
  claim every taken in result.load {
    every left in result.load {
      if left.lot.cut_at < taken.lot.cut_at { not loading.displaces(taken, left) }
    }
  }

  // A verdict says how many bins a plan would collect if its class were the only one.
  claim every verdict in result.verdicts {
    verdict.could_collect == could_collect(route, verdict.class, lots)
  }

  claim if classes.size == 1 {
    result.load.sum(pickup => pickup.collect) == could_collect(route, classes[0], lots)
  }

  // If some class can run the route at all, one is offered.
  claim (any class in classes { is_safe(route, class, []) })
    == any class in classes { is_safe(route, class, result.load) }

  // Nothing is left if some class can collect it all, and otherwise a real limit is named.
  claim if any class in classes { is_safe(route, class, full) } {
    result.limiting is none and every pickup in result.load { pickup.leave() == 0 }
  } else {
    classes.is_empty() or result.limiting is not none
  }

  claim if every pickup in result.load { pickup.leave() == 0 } { weigh_the_same(result.load, full) }
  claim if result.limiting is some(named) {
    classes.has(named.class)
      and limits_for(route, named.class).has(named.breach.limit)
      and named.breach.is_by(route, named.class, full)
  }

  // That limit is really in the way.
  claim if result.limiting is some(named) {
    if any class in classes { is_safe(route, class, []) } {
      is_safe(route, named.class, result.load) and named.turns_away(result.load)
    } else {
      named.stops_locomotive()
    }
  }

  queue = oldest_first(lots)
  comparison = compare_classes(route, classes, queue)
  (load, limiting) = match take comparison.best {
    some(best) => (best.load, limiting_for(route, best, queue))
    none => (queue.map(lot => Pickup { lot, collect: 0 }), furthest_obstacle(route, classes, queue))
  }

  proof order_is_ignored(queue, lots)
  proof queue_is_by_age(load)
  proof adds_up(queue, load)
  proof everything_is_best(queue, load)
  verdicts = comparison.candidates.map(each => {
    breach = train.first_breach(route, each.class, load)
    Verdict { class: each.class, breach, could_collect: each.could_collect }
  })

  Plan { load, verdicts, limiting }
}
