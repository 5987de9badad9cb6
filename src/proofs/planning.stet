// Lemmas for the claims about a plan.
part of planning

proof fn no_better_chains(a: [Pickup], b: [Pickup], c: [Pickup]) {
  require a.size == b.size == c.size
  claim if not is_better(a, b) and not is_better(b, c) { not is_better(a, c) }

  differs = range_list(0, a.size)
    .find_where(at => a[at].collect != b[at].collect or b[at].collect != c[at].collect)
  if differs is some(first) {
    prove every before in 0..first { a[before].collect == b[before].collect == c[before].collect }
    prove if a[first].collect > b[first].collect { is_better(a, b) }
    prove if b[first].collect > c[first].collect { is_better(b, c) }
  }
}

// The first lot that a load doesn't collect in full is one that `everything` has more of.
proof fn everything_is_best(lots: [Lot], load: [Pickup]) {
  require is_load_of(lots, load)
  claim load == everything(lots) or is_better(everything(lots), load)

  if load.find_where(pickup => pickup.collect < pickup.lot.bins) is some(at) {
    prove every before in 0..at { everything(lots)[before].collect == load[before].collect }
    prove everything(lots)[at].collect > load[at].collect
  }
}

proof fn adds_up(lots: [Lot], load: [Pickup]) {
  require is_load_of(lots, load)
  claim load.sum(pickup => pickup.collect) + load.sum(pickup => pickup.leave())
    == lots.sum(lot => lot.bins)

  if lots.size > 0 { adds_up(lots[..lots.size - 1], load[..load.size - 1]) }
}
