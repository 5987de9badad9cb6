// Shares a run's waiting bins among several trains, which are loaded in turn.
part proofs/choose_trains

import ./choose_load { OwnPlan }
import ./fleet { Locomotive }
import ./loading
import ./survey { Facts }
import ./train { Class, Lot, Pickup }

pub const max_trains = 10

// The locomotives that an officer names, in the order that they're to be loaded.
pub type Ids = List<Int>
  where 1 <= it.size <= max_trains,
    every at in 0..it.size {
      every earlier in 0..at { it[earlier] != it[at] }
    }

// One train: a locomotive, and its own plan for the bins that the earlier trains leave.
pub data Share { locomotive: Locomotive, plan: OwnPlan }

// `left` and each train's load have an item for every report, oldest first, even if it has no bins.
pub data Sharing { trains: List<Share>, left: List<Lot> }

// The two are the same report's bins, though there may be more of one.
spec fn is_same_cane(a: Lot, b: Lot) -> Bool { Lot { ..a, bins: b.bins } == b }

// The locomotive is free, the plan is for its class and is sound, and it has some bins.
pub spec fn Share.is_sound(self, facts: Facts) -> Bool {
  facts.locomotives.has(@locomotive)
    and facts.classes.has(@plan.class)
    and @plan.class.id == @locomotive.class_id
    and @plan.is_sound(facts.route)
    and any pickup in @plan.load { pickup.collect > 0 }
}

pub spec fn Share.takes(self, at: Int) -> Int {
  if 0 <= at < @plan.load.size { @plan.load[at].collect } else { 0 }
}

// Each bin of `queue` is on just one train, or else is left, and then every train has left it.
pub spec fn Sharing.divides(self, queue: [Lot]) -> Bool {
  @left.size == queue.size
    and (every at, lot in @left {
      is_same_cane(lot, queue[at])
        and @trains.sum(each => each.takes(at)) + lot.bins == queue[at].bins
    })
    and every each in @trains {
      each.plan.load.size == queue.size and every at, pickup in each.plan.load {
        is_same_cane(pickup.lot, queue[at]) and @left[at].bins <= pickup.leave()
      }
    }
}

pub spec fn Sharing.collected(self) -> Int {
  @trains.sum(each => each.plan.load.sum(pickup => pickup.collect))
}

pub spec fn Sharing.is_sound(self, facts: Facts, queue: [Lot]) -> Bool {
  (every each in @trains { each.is_sound(facts) })
    and @trains.all_distinct(each => each.locomotive.id)
    and @divides(queue)
    and @collected() + @left.sum(lot => lot.bins) == queue.sum(lot => lot.bins)
}

spec fn Sharing.uses(self, id: Int) -> Bool {
  any each in @trains { each.locomotive.id == id }
}

// The locomotive isn't safe with any of these bins.
spec fn can_take_none(facts: Facts, locomotive_id: Int, lots: [Lot]) -> Bool {
  every load: List<Pickup> {
    if loading.is_load_of(lots, load) and facts.is_safe_for(locomotive_id, load) {
      every pickup in load { pickup.collect == 0 }
    }
  }
}

fn Sharing.new(facts: Facts) -> Sharing {
  claim result.trains.is_empty() and result.is_sound(facts, choose_load.oldest_first(facts.lots))

  Sharing { trains: [], left: choose_load.oldest_first(facts.lots) }
}

fn Sharing.add(edit self, take next: Share) {
  proved require loading.is_load_of(@left, next.plan.load) and not @uses(next.locomotive.id)
  claim @trains == old @trains + [old next]
  claim every facts: Facts {
    every queue: List<Lot> {
      if (old self).is_sound(facts, queue) and (old next).is_sound(facts) {
        @is_sound(facts, queue)
      }
    }
  }

  @left = next.plan.load.map(pickup => Lot { ..pickup.lot, bins: pickup.leave() })
  @trains.push(next)
}

// Each class is listed once, so that its load is worked out once.
fn classes_in_order(facts: Facts, locomotives: [Locomotive]) -> List<Class> {
  claim every class in result { facts.classes.has(class) }
  claim every each in locomotives {
    any class in result { class.id == each.class_id }
  }

  var classes = List<Class>()
  for locomotive in locomotives { classes.push_unique(facts.class_of(locomotive)) }

  classes
}

// The first of the candidates that can take the best load. Returns none if that has no bins.
fn next_train(facts: Facts, candidates: [Locomotive], lots: [Lot]) -> Share? {
  proved require every each in candidates { facts.locomotives.has(each) }
  claim if result is some(next) {
    candidates.has(next.locomotive)
      and next.is_sound(facts)
      and loading.is_load_of(lots, next.plan.load)
  }

  claim if result is none {
    every each in candidates { can_take_none(facts, each.id, lots) }
  }

  proof survey.ids_are_keys(facts)
  classes = classes_in_order(facts, candidates)
  plan = try choose_load.best_own_plan(facts.route, classes, lots)
  if plan.load.all(pickup => pickup.collect == 0) {
    proof any_bin_is_better(plan.load)
    return none
  }

  locomotive = candidates.first_where(each => each.class_id == plan.class.id)
    else panic("each class is a candidate's")
  Share { locomotive, plan }
}

// Each train has the lightest of the unused locomotives that a plan would offer.
fn among_all(facts: Facts) -> Sharing {
  spec queue = choose_load.oldest_first(facts.lots)

  claim result.is_sound(facts, queue) and result.trains.size <= max_trains

  // It only stops early if no other free locomotive could take a bin.
  claim result.trains.size == max_trains or every each in facts.locomotives {
    result.uses(each.id) or can_take_none(facts, each.id, result.left)
  }

  lightest_first = facts.locomotives.sorted_by(each => (facts.class_of(each).weight_kg, each.id))
  var sharing = Sharing(facts)
  while sharing.trains.size < max_trains {
    invariant sharing.is_sound(facts, queue) and sharing.trains.size <= max_trains

    unused =
      lightest_first.filter(each => not sharing.trains.any(used => used.locomotive.id == each.id))
    sharing.add(next_train(facts, unused, sharing.left) else break)
  }

  sharing
}

// Only these locomotives are used, in this order. One that would take no bins gets no train.
fn among(facts: Facts, ids: Ids) -> Sharing {
  spec queue = choose_load.oldest_first(facts.lots)

  claim succeeds == every id in ids {
    any each in facts.locomotives { each.id == id }
  }

  claim if succeeds { result.trains.size <= ids.size }
  claim if succeeds {
    result.is_sound(facts, queue) and every each in result.trains { ids.has(each.locomotive.id) }
  }

  named = ids.map(id => facts.free_locomotive(id))
  var sharing = Sharing(facts)
  for done, locomotive in named {
    invariant sharing.is_sound(facts, queue)
    invariant every each in sharing.trains { ids[..done].has(each.locomotive.id) }

    sharing.add(next_train(facts, [locomotive], sharing.left) else continue)
  }

  sharing
}

// Refuses any of `ids` that isn't a free locomotive's.
pub fn share(facts: Facts, ids: Ids?) -> Sharing {
  claim if succeeds {
    result.is_sound(facts, choose_load.oldest_first(facts.lots))
      and result.trains.size <= max_trains
  }

  if ids is some(listed) { among(facts, listed) } else { among_all(facts) }
}
