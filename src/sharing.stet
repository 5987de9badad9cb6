// Shares a run's waiting bins among several trains, which are loaded in turn.
import ./fleet { Locomotive }
import ./planning { OwnPlan }
import ./survey { Facts }
import ./train { Class, Lot }

pub const max_trains = 10

// One train: a locomotive, and its own plan for the bins that the earlier trains leave.
pub data Share { locomotive: Locomotive, plan: OwnPlan }

// `left` and each train's load have an item for every report, oldest first, even if it has no bins.
pub data Sharing { trains: List<Share>, left: List<Lot> }

fn Sharing.new(facts: Facts) -> Sharing {
  Sharing { trains: [], left: planning.oldest_first(facts.lots) }
}

fn Sharing.add(edit self, take next: Share) {
  @left = next.plan.load.map(pickup => Lot { ..pickup.lot, bins: pickup.leave() })
  @trains.push(next)
}

// The first of the candidates that can take the best load. Returns none if that has no bins.
fn next_train(facts: Facts, candidates: [Locomotive], lots: [Lot]) -> Share? {
  var classes = List<Class>()
  for candidate in candidates { classes.push_unique(facts.class_of(candidate)) }

  plan = try planning.best_own_plan(facts.route, classes, lots)
  if plan.load.all(pickup => pickup.collect == 0) { return none }
  locomotive = candidates.first_where(each => each.class_id == plan.class.id)
    else panic("each class is a candidate's")
  Share { locomotive, plan }
}

// Each train has the lightest of the unused locomotives that a plan would offer.
fn among_all(facts: Facts) -> Sharing {
  lightest_first = facts.locomotives.sorted_by(each => (facts.class_of(each).weight_kg, each.id))
  var sharing = Sharing(facts)
  while sharing.trains.size < max_trains {
    unused =
      lightest_first.filter(each => not sharing.trains.any(used => used.locomotive.id == each.id))
    sharing.add(next_train(facts, unused, sharing.left) else break)
  }

  sharing
}

// Only these locomotives are used, in this order. One that would take no bins gets no train.
fn among(facts: Facts, ids: [Int]) -> Sharing {
  named = ids.map(id => facts.free_locomotive(id))
  var sharing = Sharing(facts)
  for locomotive in named {
    sharing.add(next_train(facts, [locomotive], sharing.left) else continue)
  }

  sharing
}

// Refuses any of `ids` that isn't a free locomotive's.
pub fn share(facts: Facts, ids: List<Int>?) -> Sharing {
  if ids is some(listed) { among(facts, listed) } else { among_all(facts) }
}
