// Answers how several trains could share the bins that are waiting for a proposed run.
// choose_trains.stet chooses the trains, and this reads the request and makes the reply.
import error
import json { Json }
import server/http
import server/verbs { Verbs }
import ./access { Officer }
import ./choose_load
import ./choose_trains { Ids, Share, Sharing }
import ./pickup_lists { ListedPickup }
import ./plan_endpoint { Totals }
import ./survey { Facts }
import ./train { Lot, Stop }
import ./views { LimitView, Trailing }

pub fn add_routes(edit router: http.Router<Text>) {
  // This is a plan's work for each train.
  router.with(http.Options { slow: :cut }, group => group.read("GET /runs/:id/trains", show_trains))
}

data TrainsQuery { locomotive_ids: Text? = none }
TrainsQuery is http.Query { null_is_none = false }

// Reads a list such as "3,1".
fn parse_ids(text: Str) -> Ids? {
  var ids = List<Int>()
  for part in text.split(',') { ids.push(try part.to_int()) }

  Ids.of(ids)
}

fn TrainsQuery.ids(self) -> Ids? {
  text = try @locomotive_ids
  error.check_field("locomotive_ids", parse_ids(text), "must have 1 to 10 different ids")
}

fn show_trains(officer: Officer, request: http.Request, id: Int, query: TrainsQuery) -> TrainsView {
  ids = query.ids()
  facts = plan_endpoint.facts_to_plan(officer, id)
  request.compute(() => answer(facts, ids))
}

data TrainView {
  locomotive_id: Int,
  name: Text,
  pickups: List<ListedPickup>,
  limiting: LimitView?,
  train: List<Trailing>,
}

TrainView is Json { writes_null = true }

data LeftView { report_id: Int, siding_id: Int, cut_at: Moment, leave: Int }
data TrainsView is Json { trains: List<TrainView>, bins: Totals, left: List<LeftView> }

// The reply names the train's locomotive, lists just the bins that it has, and is true of them.
spec fn TrainView.shows(self, route: [Stop], share: Share) -> Bool {
  load = share.plan.load
  aboard = load.filter(pickup => pickup.collect > 0)
  @locomotive_id == share.locomotive.id
    and @name == share.locomotive.name
    and @pickups.size == aboard.size
    and (every at, shown in @pickups {
      shown.report_id == aboard[at].lot.report_id and shown.collect == aboard[at].collect
    })
    and @train.size == route.size
    and (every at, shown in @train { shown.is_true_of(route[at], at, load) })
    and (@limiting is none) == (every pickup in load { pickup.leave() == 0 })
    and if @limiting is some(limit) {
      train.turns_away(share.plan.class, load, limit.stop, limit.kind, limit.allowed)
        and limit.is_true_of(route, share.plan.class, share.plan.full())
    }
}

fn train_view(route: [Stop], share: Share) -> TrainView {
  claim if share.plan.is_sound(route) { result.shows(route, share) }

  plan = share.plan
  aboard = plan.load.filter(pickup => pickup.collect > 0)
  TrainView {
    locomotive_id: share.locomotive.id,
    name: share.locomotive.name,
    pickups: aboard.map(pickup => ListedPickup {
      report_id: pickup.lot.report_id,
      collect: pickup.collect,
    }),
    limiting: plan.limiting.map(named => views.limit(route, named.class, named.breach)),
    train: views.train_along(route, plan.load),
  }
}

fn left_view(route: [Stop], lot: Lot) -> LeftView {
  siding_id = route[lot.stop].place_id
  LeftView { report_id: lot.report_id, siding_id, cut_at: lot.cut_at, leave: lot.bins }
}

fn answer(facts: Facts, ids: Ids?) -> TrainsView {
  // The reply shows trains that are sound, and the bins that they leave.
  claim if succeeds {
    any choose_trains.share(_, _) returned made {
      waiting = made.left.filter(lot => lot.bins > 0)
      made.is_sound(facts, choose_load.oldest_first(facts.lots))
        and result.trains.size == made.trains.size
        and (every at, shown in result.trains { shown.shows(facts.route, made.trains[at]) })
        and result.bins.collected == made.collected()
        and result.left.size == waiting.size
        and every at, shown in result.left {
          shown.report_id == waiting[at].report_id and shown.leave == waiting[at].bins
        }
    }
  }

  // No bin is lost.
  claim if succeeds {
    result.bins.reported == facts.lots.sum(lot => lot.bins)
      and result.bins.collected + result.bins.left == result.bins.reported
  }

  made = choose_trains.share(facts, ids)
  TrainsView {
    trains: made.trains.map(share => train_view(facts.route, share)),
    bins: Totals {
      reported: facts.lots.sum(lot => Int(lot.bins)),
      collected: made.trains.sum(share => share.plan.load.sum(pickup => Int(pickup.collect))),
      left: made.left.sum(lot => Int(lot.bins)),
    },
    left: made.left.filter(lot => lot.bins > 0).map(lot => left_view(facts.route, lot)),
  }
}
