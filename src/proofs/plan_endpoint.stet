// Lemmas for the claims about a plan's reply.
part of plan_endpoint

// A plan's claims are about classes, and the reply's are about locomotives.
proof fn classes_stand_for_locomotives(facts: Facts, load: [Pickup]) {
  claim can_run(facts, load)
    == any class in facts.classes { train.is_safe(facts.route, class, load) }
}

proof fn offers_any(facts: Facts, load: [Pickup], offered: [Named], refused: [Unsuitable]) {
  require every each in offered { facts.is_safe_for(each.id, load) }
  require every locomotive in facts.locomotives {
    is_listed(locomotive, facts.is_safe_for(locomotive.id, load), offered, refused)
  }

  claim offered.is_empty() == not can_run(facts, load)
}

proof fn outcomes(facts: Facts, load: [Pickup]) {
  spec plan = choose_load.plan(facts.route, facts.classes, facts.lots)
  spec full = loading.everything(facts.lots)
  spec left = load.sum(pickup => pickup.leave())

  require load == plan.load

  claim can_run(facts, load) == can_run(facts, [])
  claim can_run(facts, load) or load.sum(pickup => pickup.collect) == 0
  claim can_run(facts, full) == (can_run(facts, load) and left == 0)
  claim if left == 0 {
    every id: Int { facts.is_safe_for(id, load) == facts.is_safe_for(id, full) }
  }

  claim (plan.limiting is none) == (can_run(facts, full) or facts.locomotives.is_empty())

  classes_stand_for_locomotives(facts, full)
  classes_stand_for_locomotives(facts, [])
  counts_of(load)
  prove facts.locomotives.is_empty() == facts.classes.is_empty()
  prove if left == 0 {
    every class in facts.classes {
      train.is_safe(facts.route, class, load) == train.is_safe(facts.route, class, full)
    }
  }
}

proof fn blames_a_locomotive(facts: Facts) {
  claim every limit: LimitView {
    every load: List<Pickup> {
      if any class in facts.classes { limit.is_true_of(facts.route, class, load) } {
        any locomotive in facts.locomotives { is_stopped_by(facts, locomotive.id, limit, load) }
      }
    }
  }
}

proof fn all_are_aboard(facts: Facts, load: [Pickup]) {
  require is_permutation(load.map(pickup => pickup.lot), facts.lots)
  claim every pickup in load { pickup.lot.stop <= facts.route.size - 2 }
  claim load.sum(pickup => if pickup.lot.stop <= facts.route.size - 2 { pickup.collect } else { 0 })
    == load.sum(pickup => pickup.collect)
}

proof fn counts_of(load: [Pickup]) {
  claim (load.sum(pickup => pickup.leave()) == 0) == every pickup in load { pickup.leave() == 0 }
  claim (load.sum(pickup => pickup.collect) == 0) == every pickup in load { pickup.collect == 0 }
}

proof fn blames_a_cause(facts: Facts, load: [Pickup]) {
  spec plan = choose_load.plan(facts.route, facts.classes, facts.lots)

  require load == plan.load

  claim if plan.limiting is some(named) {
    is_in_the_way(facts, views.limit(facts.route, named.class, named.breach), load)
  }

  classes_stand_for_locomotives(facts, [])
}
