// Lemmas for the claims about a plan.
part of choose_load

// Loads are ranked in one order, so a class that loses to the leader can be set aside.
proof fn no_better_chains(a: [Pickup], b: [Pickup], c: [Pickup]) {
  require a.size == b.size == c.size
  claim if not is_better(a, b) and not is_better(b, c) { not is_better(a, c) }
}

// The first lot that a load doesn't collect in full is one that `everything` has more of.
proof fn everything_is_best(lots: [Lot], load: [Pickup]) {
  require is_load_of(lots, load)
  claim load == everything(lots) or is_better(everything(lots), load)
}

proof fn adds_up(lots: [Lot], load: [Pickup]) {
  require is_load_of(lots, load)
  claim load.sum(pickup => pickup.collect) + load.sum(pickup => pickup.leave())
    == lots.sum(lot => lot.bins)

  if lots.size > 0 { adds_up(lots[..lots.size - 1], load[..load.size - 1]) }
}

// Sorting the lots doesn't change the full train.
proof fn order_is_ignored(a: [Lot], b: [Lot]) {
  require is_permutation(a, b)
  claim weigh_the_same(everything(a), everything(b))
}

proof fn queue_is_by_age(load: [Pickup]) {
  require keeps_the_queue(load)
  require every at in 1..load.size { load[at - 1].lot.cut_at <= load[at].lot.cut_at }
  claim every taken in load {
    every left in load {
      if left.lot.cut_at < taken.lot.cut_at { not loading.displaces(taken, left) }
    }
  }
}

proof fn full_train_is_over(limit: Limit, lots: [Lot], load: [Pickup]) {
  spec full = everything(lots)

  require is_load_of(lots, load) and loading.holds_back(limit, load)

  claim demand(limit, full) > limit.allowed

  prove every at in 0..load.size {
    if load[at].collect < load[at].lot.bins {
      demand(limit, load[..at + 1]) + limit.per_bin(load[at].lot) <= demand(limit, full)
    }
  } by {
    full_is_heaviest(limit, load, full, at)
    prove demand(limit, full[..at + 1]) <= demand(limit, full)
  }
}

proof fn full_is_heaviest(limit: Limit, load: [Pickup], full: [Pickup], count: Int) {
  require 0 <= count <= load.size and load.size == full.size
  require every at in 0..load.size {
    load[at].lot == full[at].lot and load[at].collect <= full[at].collect
  }

  claim demand(limit, load[..count]) <= demand(limit, full[..count])

  if count > 0 { full_is_heaviest(limit, load, full, count - 1) }
}

// Restates what a limit does to a load in the terms of the route.
proof fn holding_back_turns_away(route: [Stop], class: Class, limit: Limit, load: [Pickup]) {
  require limits_for(route, class).has(limit)
  require demand(limit, load) <= limit.allowed and loading.holds_back(limit, load)
  claim train.turns_away(class, load, limit.stop, limit.kind, limit.allowed)

  prove every at in 0..load.size { demand(limit, load[..at + 1]) <= demand(limit, load) }
}

proof fn leaves_only_for_want_of_room(route: [Stop], class: Class, load: [Pickup]) {
  require favors_earlier(limits_for(route, class), load)
  claim every at, pickup in load { pickup.leave() == 0 or has_no_room(route, class, load, at) }
}
