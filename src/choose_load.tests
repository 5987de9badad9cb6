import ./fixtures/samples { lot, mill, stop_before }
import ./model { Broken, Cane, Leg, Track, Vehicle, World }
import ./train { Section }
import ./units { Bins, Cm, Kg }

// On a sample section, these can pull 50 and 100 tonnes.
const light = Class { id: 1, weight_kg: 18_000, length_cm: 600 }
const heavy = Class { id: 2, weight_kg: 40_000, length_cm: 1_000 }

fn Plan.collected(self) -> List<(Int, Int)> {
  @load.map(pickup => (pickup.lot.report_id, Int(pickup.collect)))
}

fn Plan.offered(self) -> List<Int> {
  @verdicts.filter(verdict => verdict.breach is none).map(verdict => verdict.class.id)
}

test "each class that can collect everything is offered" {
  route = [stop_before(), mill]
  expect plan(route, [light, heavy], [lot(0, 10)]).offered() == [1, 2]
  expect plan(route, [light, heavy], [lot(0, 11)]).offered() == [2]
}

test "the youngest cane is left, and cane of the same age goes in the order reported" {
  lots = [
    lot(0, 9, report_id: 3, hour: 5),
    lot(0, 9, report_id: 1, hour: 7),
    lot(1, 15, report_id: 4, hour: 1),
    lot(1, 3, report_id: 2, hour: 5),
  ]
  made = plan([stop_before(), stop_before(), mill], [light, heavy], lots)
  expect made.collected() == [(4, 15), (2, 3), (3, 2), (1, 0)]
  expect made.limiting?.class == heavy and made.limiting?.breach.limit.stop == 1
}

test "a class that gets the old cane over a weak bridge beats one that collects more" {
  route = [stop_before(bridge_kg: 45_000), stop_before(), mill]
  made = plan(
    route,
    [heavy, light],
    [lot(0, 2, report_id: 1, hour: 0), lot(1, 30, report_id: 2, hour: 9)],
  )
  expect made.offered() == [1] and made.collected() == [(1, 2), (2, 8)]
}

test "if no class can run the route, the obstacle is the one that's furthest along" {
  route = [stop_before(bridge_kg: 20_000), stop_before(bridge_kg: 10_000), mill]
  made = plan(route, [heavy, light], [lot(0, 2)])
  expect made.offered() == [] and made.collected() == [(1, 0)]
  expect made.limiting?.class == light and made.limiting?.breach.limit.stop == 1
}

test "a limit that stops the locomotive itself outranks any other" {
  route = [stop_before(), stop_before(bridge_kg: 17_000), mill]
  named = plan(route, [light], [lot(0, 30)]).limiting?.breach
  expect (named?.limit.stop, named?.limit.kind, named?.needed) == (1, :bridge, 168_000)
}

test "a plan may have no classes, or no bins" {
  route = [stop_before(), mill]
  expect plan(route, [], [lot(0, 2)]).collected() == [(1, 0)]
  expect plan(route, [light], []).offered() == [1]
}

// ## Against the model

type Tiny = Int where 1 <= it <= 3
type Room = Int where 1 <= it <= 14
data SmallLeg { waits: Bool, loop_cm: Room, bridge_kg: Room?, haul_kg: [Room; 2] }
data SmallLot { stop: Tiny, hour: Tiny, bins: Tiny, kg: Tiny, cm: Tiny }
data SmallWorld { legs: [SmallLeg; 3], sizes: [(Tiny, Tiny); 2], lots: [SmallLot; 3] }

// These are drawn apart from the legs, since with one on every other leg hardly a train would run.
type ClassId = Int where 0 <= it <= 1
type Gap = no_loop(Tiny) | unrated(Tiny, ClassId)
type Gaps = List<Gap> where it.size <= 3

fn SmallWorld.with_gaps(self, gaps: [Gap]) -> World {
  legs = List.filled_by(3, at => {
    leg = @legs[at]
    haul_kg: List<Int?> =
      [0, 1].map(id => if gaps.has(:unrated(at + 1, id)) { none } else { Int(leg.haul_kg[id]) })
    Leg {
      waits: leg.waits,
      loop_cm: if gaps.has(:no_loop(at + 1)) { none } else { leg.loop_cm },
      onward: Track { bridge_kg: leg.bridge_kg, haul_kg },
    }
  })

  cane = [2, 0, 1].map(report_id => {
    SmallLot { stop, hour, bins, kg, cm } = @lots[report_id]
    Cane { report_id, stop: stop - 1, hour, bins, bin: Vehicle { kg, cm } }
  })

  World { legs, classes: @sizes.map(((kg, cm)) => Vehicle { kg, cm }), cane }
}

fn plan_in(world: World) -> Plan {
  route = world.legs.map(leg => {
    onward = leg.onward.map(track => {
      var haul_kg = Map<Int, Kg>()
      for id, rating in track.haul_kg {
        if rating is some(kg) { haul_kg[id] = kg }
      }

      Section { id: 1, name: "Bank", bridge_kg: track.bridge_kg.map(kg => Kg(kg)), haul_kg }
    })

    Stop { ..mill, waits: leg.waits, loop_cm: leg.loop_cm.map(cm => Cm(cm)), onward }
  })

  classes =
    [0, 1].map(id => Class { id, weight_kg: world.classes[id].kg, length_cm: world.classes[id].cm })
  lots = world.cane.map(each => {
    Lot {
      ..lot(each.stop, each.bins, each.report_id, each.hour),
      bin_kg: each.bin.kg,
      bin_cm: each.bin.cm,
    }
  })

  plan(route + [mill], classes, lots)
}

fn as_broken(class: Class, breach: Breach) -> Broken {
  train.Limit { stop, kind, allowed, .. } = breach.limit
  Broken { class: class.id, stop, kind: kind.name, allowed, needed: breach.needed }
}

fn expect_agreement(drawn: World) {
  made = plan_in(drawn)
  world = World { ..drawn, cane: model.oldest_first(drawn.cane) }
  best = world.best([0, 1])
  expect made.collected() == List.filled_by(3, at => (world.cane[at].report_id, best.load[at]))
  expect made.limiting.map(named => as_broken(named.class, named.breach)) == best.limiting
  for id, verdict in made.verdicts {
    expect verdict.breach.map(breach => as_broken(verdict.class, breach))
      == world.broken(id, best.load).first()
    expect verdict.could_collect == world.best([id]).load.sum()
  }

  expect made.verdicts.size == 2
}

test "a plan agrees with trying every load" (world: SmallWorld) {
  expect_agreement(world.with_gaps([]))
}

test "a plan agrees with the model where loops and ratings are missing" (
  world: SmallWorld,
  gaps: Gaps,
) {
  expect_agreement(world.with_gaps(gaps))
}
