import ./train { Section }
import ./units { Bins, Kg }

const light = Class { id: 1, weight_kg: 18_000, length_cm: 600 }
const heavy = Class { id: 2, weight_kg: 40_000, length_cm: 1_000 }
const mill = Stop { place_id: 9, name: "Place", waits: false, loop_cm: none, onward: none }

// The light class can pull 50 tonnes over this, and the heavy one 100.
fn stop_before(bridge_kg: Kg? = none) -> Stop {
  haul_kg: Map<Int, Kg> = Map.of_pairs([(light.id, 50_000), (heavy.id, 100_000)])
  Stop { ..mill, onward: Section { id: 1, name: "Bank", bridge_kg, haul_kg } }
}

fn lot(report_id: Int, stop: Size, bins: Bins, hour: Int) -> Lot {
  cut_at = Moment.epoch() + 1h * hour
  Lot { report_id, stop, cut_at, bins, bin_kg: 5_000, bin_cm: 300 }
}

fn Plan.collected(self) -> List<(Int, Int)> {
  @load.map(pickup => (pickup.lot.report_id, Int(pickup.collect)))
}

fn Plan.offered(self) -> List<Int> {
  @verdicts.filter(verdict => verdict.breach is none).map(verdict => verdict.class.id)
}

test "each class that can collect everything is offered" {
  route = [stop_before(), mill]
  expect plan(route, [light, heavy], [lot(1, 0, 10, hour: 0)]).offered() == [1, 2]
  expect plan(route, [light, heavy], [lot(1, 0, 11, hour: 0)]).offered() == [2]
}

test "the youngest cane is left, and cane of the same age goes in the order reported" {
  lots = [
    lot(3, 0, 9, hour: 5),
    lot(1, 0, 9, hour: 7),
    lot(4, 1, 15, hour: 1),
    lot(2, 1, 3, hour: 5),
  ]
  made = plan([stop_before(), stop_before(), mill], [light, heavy], lots)
  expect made.collected() == [(4, 15), (2, 3), (3, 2), (1, 0)]
  expect made.limiting?.class == heavy and made.limiting?.breach.limit.stop == 1
}

test "a class that gets the old cane over a weak bridge beats one that collects more" {
  route = [stop_before(bridge_kg: 45_000), stop_before(), mill]
  made = plan(route, [heavy, light], [lot(1, 0, 2, hour: 0), lot(2, 1, 30, hour: 9)])
  expect made.offered() == [1] and made.collected() == [(1, 2), (2, 8)]
}

test "if no class can run the route, the obstacle is the one that's furthest along" {
  route = [stop_before(bridge_kg: 20_000), stop_before(bridge_kg: 10_000), mill]
  made = plan(route, [heavy, light], [lot(1, 0, 2, hour: 0)])
  expect made.offered() == [] and made.collected() == [(1, 0)]
  expect made.limiting?.class == light and made.limiting?.breach.limit.stop == 1
}

test "a plan may have no classes, or no bins" {
  route = [stop_before(), mill]
  expect plan(route, [], [lot(1, 0, 2, hour: 0)]).collected() == [(1, 0)]
  expect plan(route, [light], []).offered() == [1]
}

// ## A model
// It tries every load on every class, and drives each train along the route stop by stop.

type Tiny = Int where 1 <= it <= 3
type Room = Int where 1 <= it <= 14
data SmallLeg { waits: Bool, loop_cm: Room, bridge_kg: Room?, haul_kg: [Room; 2] }
data SmallLot { stop: Tiny, hour: Tiny, bins: Tiny, kg: Tiny, cm: Tiny }
data World { legs: [SmallLeg; 3], sizes: [(Tiny, Tiny); 2], lots: [SmallLot; 3] }

fn World.gets_through(self, class: Int, counts: [Int]) -> Bool {
  (own_kg, own_cm) = @sizes[class]
  var kg = 0, cm = 0
  for at, leg in @legs {
    for index, each in @lots {
      if each.stop - 1 != at { continue }
      kg += counts[index] * each.kg
      cm += counts[index] * each.cm
    }

    if leg.waits and own_cm + cm > leg.loop_cm { return false }
    if leg.bridge_kg is some(limit) and own_kg + kg > limit { return false }
    if kg > leg.haul_kg[class] { return false }
  }

  true
}

// The bins to collect from each lot, oldest lot first, and the classes that can pull them.
fn World.best(self) -> (List<Int>, List<Int>) {
  order = [0, 1, 2].sorted_by(index => @lots[index].hour)
  var best: (List<Int>, List<Int>) = ([0, 0, 0], [])
  for code in 0..64 {
    counts = [code % 4, code / 4 % 4, code / 16]
    if order.any(index => counts[index] > @lots[index].bins) { continue }
    by_age = order.map(index => counts[index])
    able = [0, 1].filter(class => @gets_through(class, counts))
    if not able.is_empty() and by_age >= best.0 { best = (by_age, able) }
  }

  best
}

test "a plan agrees with trying every load" (world: World) {
  route = world.legs.map(leg => {
    haul_kg: Map<Int, Kg> = Map.of_pairs([(0, leg.haul_kg[0]), (1, leg.haul_kg[1])])
    onward = Section { id: 1, name: "Bank", bridge_kg: leg.bridge_kg, haul_kg }
    Stop { place_id: 1, name: "Place", waits: leg.waits, loop_cm: leg.loop_cm, onward }
  })

  classes =
    [0, 1].map(id => Class { id, weight_kg: world.sizes[id].0, length_cm: world.sizes[id].1 })
  lots = [2, 0, 1].map(id => {
    small = world.lots[id]
    Lot { ..lot(id, small.stop - 1, small.bins, small.hour), bin_kg: small.kg, bin_cm: small.cm }
  })

  made = plan(route + [mill], classes, lots)
  expect (made.collected().map(pair => pair.1), made.offered()) == world.best()
}
