// Answers which locomotives can make a proposed run, and which bins to leave if none can take all.
// choose_load.stet chooses the bins, and this reads the request and makes the reply.
part proofs/plan_endpoint

import json { Json }
import server/db
import server/http
import server/verbs { Verbs }
import ./access { Officer }
import ./choose_load
import ./fleet { Locomotive }
import ./loading
import ./runs
import ./survey { Facts }
import ./train { Pickup, Stop }
import ./views { LimitView, Named, Trailing }

pub fn add_routes(edit router: http.Router<Text>) {
  // A long run with thousands of reports takes more than a request's usual share of the CPU.
  router.with(http.Options { slow: :cut }, group => group.read("GET /runs/:id/plan", show_plan))
}

// A plan saves nothing, and is worked out afresh each time.
pub fn facts_to_plan(officer: Officer, run_id: Int) -> Facts {
  db.snapshot(tx => {
    run = runs.find(edit tx, officer, run_id)
    run.must_be(:proposed)
    survey.read_facts(edit tx, officer, run.id)
  })
}

data PlanQuery { locomotive_id: Int? = none }
PlanQuery is http.Query { null_is_none = false }

fn show_plan(officer: Officer, request: http.Request, id: Int, query: PlanQuery) -> PlanView {
  var facts = facts_to_plan(officer, id)
  if query.locomotive_id is some(locomotive_id) {
    facts = facts.with_only(facts.free_locomotive(locomotive_id))
  }

  request.compute(() => answer(facts))
}

type Outcome = collects_all | leaves_bins | no_locomotive
pub data Totals { reported: Int, collected: Int, left: Int }
data Unsuitable { id: Int, name: Text, limit: LimitView, could_collect: Int }
data PickupView { report_id: Int, siding_id: Int, cut_at: Moment, collect: Int, leave: Int }

data PlanView {
  outcome: Outcome,
  locomotives: List<Named>,
  unsuitable: List<Unsuitable>,
  limiting: LimitView?,
  bins: Totals,
  pickups: List<PickupView>,
  train: List<Trailing>,
}

PlanView is Json { writes_null = true }

fn pickup_view(route: [Stop], pickup: Pickup) -> PickupView {
  lot = pickup.lot
  PickupView {
    report_id: lot.report_id,
    siding_id: route[lot.stop].place_id,
    cut_at: lot.cut_at,
    collect: pickup.collect,
    leave: pickup.leave(),
  }
}

// Some free locomotive is safe with this load.
spec fn can_run(facts: Facts, load: [Pickup]) -> Bool {
  any locomotive in facts.locomotives { facts.is_safe_for(locomotive.id, load) }
}

// The locomotive is free, and its class breaks this limit with the load.
spec fn is_stopped_by(facts: Facts, locomotive_id: Int, limit: LimitView, load: [Pickup]) -> Bool {
  any locomotive in facts.locomotives {
    locomotive.id == locomotive_id and any class in facts.classes {
      class.id == locomotive.class_id and limit.is_true_of(facts.route, class, load)
    }
  }
}

// The locomotive is free, and a plan with only its class collects this many bins.
spec fn own_plan_collects(facts: Facts, locomotive_id: Int, bins: Int) -> Bool {
  any locomotive in facts.locomotives {
    locomotive.id == locomotive_id and any class in facts.classes {
      class.id == locomotive.class_id
        and bins == choose_load.could_collect(facts.route, class, facts.lots)
    }
  }
}

// The limit leaves a bin behind a locomotive that's offered, or if no locomotive can run the route,
// it stops one that has no bins.
spec fn is_in_the_way(facts: Facts, limit: LimitView, load: [Pickup]) -> Bool {
  any class in facts.classes {
    class.id == limit.class_id
      and if can_run(facts, []) {
        train.is_safe(facts.route, class, load)
          and train.turns_away(class, load, limit.stop, limit.kind, limit.allowed)
      } else {
        train.stops_locomotive(class, limit.stop, limit.kind, limit.allowed)
      }
  }
}

spec fn is_listed(
  locomotive: Locomotive,
  is_safe: Bool,
  offered: [Named],
  refused: [Unsuitable],
) -> Bool {
  if is_safe {
    any each in offered { each.id == locomotive.id and each.name == locomotive.name }
  } else {
    any each in refused { each.id == locomotive.id and each.name == locomotive.name }
  }
}

// Each free locomotive is either offered or unsuitable, as the plan's verdict on its class says.
fn split_locomotives(facts: Facts, plan: choose_load.Plan) -> (List<Named>, List<Unsuitable>) {
  proved require plan.judges(facts.route, facts.classes)
  proved require every verdict in plan.verdicts {
    verdict.could_collect == choose_load.could_collect(facts.route, verdict.class, facts.lots)
  }

  claim every refused in result.1 { own_plan_collects(facts, refused.id, refused.could_collect) }
  claim result.0.size + result.1.size == facts.locomotives.size
  claim every offered in result.0 { facts.is_safe_for(offered.id, plan.load) }
  claim every refused in result.1 { is_stopped_by(facts, refused.id, refused.limit, plan.load) }
  claim every locomotive in facts.locomotives {
    is_listed(locomotive, facts.is_safe_for(locomotive.id, plan.load), result.0, result.1)
  }

  proof survey.ids_are_keys(facts)
  var locomotives = List<Named>(), unsuitable = List<Unsuitable>()
  for Locomotive { id, name, class_id, .. } in facts.locomotives {
    verdict = plan.verdicts.first_where(each => each.class.id == class_id)
      else panic("a plan has a verdict on each free locomotive's class")
    match verdict.breach {
      none => locomotives.push(Named { id, name })
      some(breach) => {
        unsuitable.push(Unsuitable {
          id,
          name,
          limit: views.limit(facts.route, verdict.class, breach),
          could_collect: verdict.could_collect,
        })
      }
    }
  }

  (locomotives, unsuitable)
}

fn answer(facts: Facts) -> PlanView {
  spec load = choose_load.plan(facts.route, facts.classes, facts.lots).load
  spec full = loading.everything(facts.lots)

  // The reply shows the planned load, and the train that it makes.
  claim result.pickups.size == load.size
  claim every at, shown in result.pickups {
    shown.report_id == load[at].lot.report_id
      and shown.collect == load[at].collect
      and shown.collect + shown.leave == load[at].lot.bins
  }

  claim every at, shown in result.pickups {
    shown.cut_at == load[at].lot.cut_at
      and shown.siding_id == facts.route.get(load[at].lot.stop)?.place_id
  }

  claim result.train.size == facts.route.size
  claim every at, shown in result.train { shown.is_true_of(facts.route[at], at, load) }

  // No bin is lost, and each one that's collected is behind the locomotive on the last section.
  claim result.bins.reported == facts.lots.sum(lot => lot.bins)
  claim result.bins.collected == load.sum(pickup => pickup.collect)
  claim result.bins.collected + result.bins.left == result.bins.reported
  claim if result.train.size >= 2 {
    result.train[result.train.size - 2].bins == result.bins.collected
  }

  // A free locomotive is offered exactly if it's safe with that load. Otherwise the reply says why.
  claim result.locomotives.size + result.unsuitable.size == facts.locomotives.size
  claim every offered in result.locomotives { facts.is_safe_for(offered.id, load) }
  claim every refused in result.unsuitable { is_stopped_by(facts, refused.id, refused.limit, load) }
  claim every locomotive in facts.locomotives {
    is_listed(
      locomotive,
      facts.is_safe_for(locomotive.id, load),
      result.locomotives,
      result.unsuitable,
    )
  }

  // An unsuitable locomotive's `could_collect` is what the reply collects when it's the only one.
  claim every refused in result.unsuitable {
    own_plan_collects(facts, refused.id, refused.could_collect)
  }

  claim if facts.locomotives.size == 1 {
    own_plan_collects(facts, facts.locomotives[0].id, result.bins.collected)
  }

  // If a free locomotive can collect everything, the officer is told so, and is offered that one.
  claim (result.outcome is :collects_all) == can_run(facts, full)
  claim every locomotive in facts.locomotives {
    if facts.is_safe_for(locomotive.id, full) {
      result.bins.left == 0 and any offered in result.locomotives { offered.id == locomotive.id }
    }
  }

  // The reply only gives up if no free locomotive could run the route even with no bins.
  claim (result.outcome is :no_locomotive) == not can_run(facts, [])
  claim (result.outcome is :no_locomotive) == result.locomotives.is_empty()
  claim if result.outcome is :no_locomotive { result.bins.collected == 0 }
  claim if result.outcome is :leaves_bins { result.bins.left > 0 }

  // Whenever there's a locomotive to hold back, a limit is blamed, and the full train breaks it.
  claim (result.limiting is none)
    == (result.outcome is :collects_all or facts.locomotives.is_empty())
  claim if result.limiting is some(limit) {
    any locomotive in facts.locomotives { is_stopped_by(facts, locomotive.id, limit, full) }
  }

  // The officer is never sent to a limit that isn't in the way.
  claim if result.limiting is some(limit) { is_in_the_way(facts, limit, load) }

  plan = choose_load.plan(facts.route, facts.classes, facts.lots)
  (locomotives, unsuitable) = split_locomotives(facts, plan)
  bins = Totals {
    reported: facts.lots.sum(lot => Int(lot.bins)),
    collected: plan.load.sum(pickup => Int(pickup.collect)),
    left: plan.load.sum(pickup => Int(pickup.leave())),
  }

  proof all_are_aboard(facts, plan.load)
  proof outcomes(facts, plan.load)
  proof blames_a_locomotive(facts)
  proof blames_a_cause(facts, plan.load)
  proof offers_any(facts, plan.load, locomotives, unsuitable)
  PlanView {
    outcome: if locomotives.is_empty() {
      :no_locomotive
    } else if bins.left > 0 {
      :leaves_bins
    } else {
      :collects_all
    },
    locomotives,
    unsuitable,
    limiting: plan.limiting.map(named => views.limit(facts.route, named.class, named.breach)),
    bins,
    pickups: plan.load.map(pickup => pickup_view(facts.route, pickup)),
    train: views.train_along(facts.route, plan.load),
  }
}
