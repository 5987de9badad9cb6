// Answers which locomotives can make a proposed run, and which bins to leave if none can take all.
import json { Json }
import server/db
import server/http
import server/verbs { Verbs }
import ./access { Officer }
import ./fleet { Locomotive }
import ./planning
import ./runs
import ./survey { Facts }
import ./train { Class, Lot, Pickup, Stop }
import ./views { LimitView, Named, Trailing }

pub fn add_routes(edit router: http.Router<Text>) {
  // A long run with thousands of reports takes more than a request's usual share of the CPU.
  router.with(http.Options { slow: :cut }, group => group.read("GET /runs/:id/plan", show_plan))
}

// A plan saves nothing, and is worked out afresh each time.
fn show_plan(officer: Officer, request: http.Request, id: Int) -> PlanView {
  facts = db.snapshot(tx => {
    run = runs.find(edit tx, officer, id)
    run.must_be(:proposed)
    survey.read_facts(edit tx, officer, run.id)
  })

  request.compute(() => answer(facts))
}

type Outcome = collects_all | leaves_bins | no_locomotive
data Totals { reported: Int, collected: Int, left: Int }
data Unsuitable { id: Int, name: Text, limit: LimitView }
data PickupView { report_id: Int, siding_id: Int, cut_at: Moment, collect: Int, leave: Int }

data PlanView {
  outcome: Outcome,
  locomotives: List<Named>,
  unsuitable: List<Unsuitable>,
  limiting: LimitView?,
  bins: Totals,
  pickups: List<PickupView>,
  train: List<Trailing>,
}

PlanView is Json { writes_null = true }

fn pickup_view(route: [Stop], pickup: Pickup) -> PickupView {
  lot = pickup.lot
  PickupView {
    report_id: lot.report_id,
    siding_id: route[lot.stop].place_id,
    cut_at: lot.cut_at,
    collect: pickup.collect,
    leave: pickup.leave(),
  }
}

spec fn is_safe_for(facts: Facts, locomotive_id: Int, load: [Pickup]) -> Bool {
  any locomotive in facts.locomotives {
    locomotive.id == locomotive_id and any class in facts.classes {
      class.id == locomotive.class_id and train.is_safe(facts.route, class, load)
    }
  }
}

fn answer(facts: Facts) -> PlanView {
  spec load = planning.plan(facts.route, facts.classes, facts.lots).load

  // The reply shows the planned load, and offers only locomotives that are safe with it.
  claim result.pickups.size == load.size
  claim every at, shown in result.pickups {
    shown.report_id == load[at].lot.report_id
      and shown.collect == load[at].collect
      and shown.collect + shown.leave == load[at].lot.bins
  }

  claim every offered in result.locomotives { is_safe_for(facts, offered.id, load) }
  claim result.bins.reported == facts.lots.sum(lot => lot.bins)
  claim result.bins.collected == load.sum(pickup => pickup.collect)
  claim result.bins.collected + result.bins.left == result.bins.reported

  plan = planning.plan(facts.route, facts.classes, facts.lots)
  var locomotives = List<Named>(), unsuitable = List<Unsuitable>()
  for Locomotive { id, name, class_id, .. } in facts.locomotives {
    verdict = plan.verdicts.first_where(each => each.class.id == class_id)
      else panic("a plan has a verdict on each free locomotive's class")
    match verdict.breach {
      none => locomotives.push(Named { id, name })
      some(breach) => {
        unsuitable.push(Unsuitable {
          id,
          name,
          limit: views.limit(facts.route, verdict.class, breach),
        })
      }
    }
  }

  bins = Totals {
    reported: facts.lots.sum(lot => Int(lot.bins)),
    collected: plan.load.sum(pickup => Int(pickup.collect)),
    left: plan.load.sum(pickup => Int(pickup.leave())),
  }

  PlanView {
    outcome: if locomotives.is_empty() {
      :no_locomotive
    } else if bins.left > 0 {
      :leaves_bins
    } else {
      :collects_all
    },
    locomotives,
    unsuitable,
    limiting: plan.limiting.map(named => views.limit(facts.route, named.class, named.breach)),
    bins,
    pickups: plan.load.map(pickup => pickup_view(facts.route, pickup)),
    train: views.train_along(facts.route, plan.load),
  }
}
