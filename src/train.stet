// A train's weight and length along its route, and the limits that it has to meet there.
import json { Json }
import sql { Row }
import ./units { Bins, Cm, Kg }

// ## Routes and loads

pub data Section {
  id: Int,
  name: Text,
  bridge_kg: Kg?,
  haul_kg: Map<Int, Kg>,  // What each class, by its id, can pull in the direction of travel.
}

// A route is a list of these, in the order that the train reaches them.
pub data Stop {
  place_id: Int,
  name: Text,
  collects: Bool,
  has_siding: Bool,
  waits: Bool,
  loop_cm: Cm?,
  onward: Section?,  // The last stop has none.
}

// A class of locomotive.
pub data Class is Row { id: Int, weight_kg: Kg, length_cm: Cm }

// The bins of one report that a train could take. For a plan or a booking, they're those that are
// waiting. For a booked run they're those that it booked, and a completion may add the waiting
// ones. `stop` is the position in the route where they join the train.
pub data Lot is Row {
  report_id: Int,
  siding_id: Int,
  bin_type_id: Int,
  stop: Size,
  cut_at: Moment,
  bins: Bins,
  bin_kg: Kg,
  bin_cm: Cm,
}

// How many of a lot's bins a train collects. A load is a list of these.
pub data Pickup { lot: Lot, collect: Bins } where collect <= lot.bins

pub fn Pickup.leave(self) -> Bins { @lot.bins - @collect }

// ## The rule
// This says what's safe in the spec's own terms. It's never run, and the code is proved against it.

// The weight of the bins behind the locomotive as it leaves a stop.
pub spec fn trailing_kg(load: [Pickup], stop: Int) -> Int {
  load.sum(pickup => if pickup.lot.stop <= stop { pickup.collect * pickup.lot.bin_kg } else { 0 })
}

pub spec fn trailing_cm(load: [Pickup], stop: Int) -> Int {
  load.sum(pickup => if pickup.lot.stop <= stop { pickup.collect * pickup.lot.bin_cm } else { 0 })
}

// The two loads make trains of the same weight and length all the way.
pub spec fn weigh_the_same(a: [Pickup], b: [Pickup]) -> Bool {
  every stop: Int {
    trailing_kg(a, stop) == trailing_kg(b, stop) and trailing_cm(a, stop) == trailing_cm(b, stop)
  }
}

spec fn can_cross(section: Section, class: Class, bins_kg: Int) -> Bool {
  can_pull = section.haul_kg.get(class.id) is some(haul_kg) and bins_kg <= haul_kg
  can_pull and if section.bridge_kg is some(bridge_kg) { class.weight_kg + bins_kg <= bridge_kg }
}

spec fn is_safe_at(stop: Stop, at: Int, class: Class, load: [Pickup]) -> Bool {
  fits_loop = stop.loop_cm is some(loop_cm) and class.length_cm + trailing_cm(load, at) <= loop_cm
  (fits_loop or not stop.waits)
    and if stop.onward is some(section) { can_cross(section, class, trailing_kg(load, at)) }
}

pub spec fn is_safe(route: [Stop], class: Class, load: [Pickup]) -> Bool {
  every at in 0..route.size { is_safe_at(route[at], at, class, load) }
}

pub type Kind = loop_length | bridge | haul | unrated
pub Kind is Json

// What a limit of this kind allows, or none if there's no such limit at the stop.
spec fn recorded(stop: Stop, kind: Kind, class: Class) -> Int? {
  match kind {
    :loop_length => if stop.waits { stop.loop_cm else 0 } else { none }
    :bridge => try (try stop.onward).bridge_kg
    :haul => try (try stop.onward).haul_kg.get(class.id)
    :unrated => if (try stop.onward).haul_kg.has(class.id) { none } else { 0 }
  }
}

// The length or weight that a limit of this kind is compared with.
spec fn measured(at: Int, kind: Kind, class: Class, load: [Pickup]) -> Int {
  match kind {
    :loop_length => class.length_cm + trailing_cm(load, at)
    :bridge | :unrated => class.weight_kg + trailing_kg(load, at)
    :haul => trailing_kg(load, at)
  }
}

// The route has this limit at this stop, the train has that length or weight there, and it's more.
pub spec fn breaks(
  route: [Stop],
  class: Class,
  load: [Pickup],
  at: Int,
  kind: Kind,
  allowed: Int,
  needed: Int,
) -> Bool {
  0 <= at < route.size
    and recorded(route[at], kind, class) == allowed
    and measured(at, kind, class, load) == needed
    and needed > allowed
}

// The locomotive would break this limit with no bins at all.
pub spec fn stops_locomotive(class: Class, at: Int, kind: Kind, allowed: Int) -> Bool {
  measured(at, kind, class, []) > allowed
}

// This limit is a reason that the load leaves a bin. That bin would break it, even if the train had
// none of the bins that come later in the load.
pub spec fn turns_away(class: Class, load: [Pickup], at: Int, kind: Kind, allowed: Int) -> Bool {
  any turn in 0..load.size {
    lot = load[turn].lot
    one_more = if kind is :loop_length { lot.bin_cm } else { lot.bin_kg }
    load[turn].collect < lot.bins
      and lot.stop <= at
      and measured(at, kind, class, load[..turn + 1]) + one_more > allowed
  }
}

// ## Limits
// The code works with one list of all that restricts a class on a route.

// A loop's limit is in centimetres and applies at its stop. The others are in kilograms, and apply
// to the section after it. `locomotive` is how much of `allowed` the locomotive itself uses.
pub data Limit { stop: Size, kind: Kind, allowed: Size, locomotive: Size }

// How much of the limit one of the lot's bins uses.
pub fn Limit.per_bin(self, lot: Lot) -> Int {
  claim 0 <= result <= 100_000_000

  if lot.stop > @stop { 0 } else if @kind is :loop_length { lot.bin_cm } else { lot.bin_kg }
}

pub spec fn demand(limit: Limit, load: [Pickup]) -> Int {
  limit.locomotive + load.sum(pickup => pickup.collect * limit.per_bin(pickup.lot))
}

pub spec fn meets(limits: [Limit], load: [Pickup]) -> Bool {
  every limit in limits { demand(limit, load) <= limit.allowed }
}

pub fn Limit.needed_by(self, load: [Pickup]) -> Int {
  claim result == demand(self, load)

  @locomotive + load.sum(pickup => pickup.collect * @per_bin(pickup.lot))
}

// The limit says what's recorded at its stop, and measures any load as its kind should.
spec fn describes(limit: Limit, stop: Stop, class: Class) -> Bool {
  recorded(stop, limit.kind, class) == limit.allowed and every load: List<Pickup> {
    demand(limit, load) == measured(limit.stop, limit.kind, class, load)
  }
}

// A missing loop or a missing rating allows nothing, so even a locomotive alone breaks it.
fn limits_at(stop: Stop, at: Size, class: Class) -> List<Limit> {
  claim every load: List<Pickup> { meets(result, load) == is_safe_at(stop, at, class, load) }
  claim every limit in result { limit.stop == at and describes(limit, stop, class) }

  var limits = List<Limit>()
  if stop.waits {
    allowed = stop.loop_cm else 0
    limits.push(Limit { stop: at, kind: :loop_length, allowed, locomotive: class.length_cm })
  }

  section = stop.onward else return limits
  if section.bridge_kg is some(allowed) {
    limits.push(Limit { stop: at, kind: :bridge, allowed, locomotive: class.weight_kg })
  }

  limits.push(match section.haul_kg.get(class.id) {
    some(allowed) => Limit { stop: at, kind: :haul, allowed, locomotive: 0 }
    none => Limit { stop: at, kind: :unrated, allowed: 0, locomotive: class.weight_kg }
  })

  limits
}

// In the order that the train meets them.
pub fn limits_for(route: [Stop], class: Class) -> List<Limit> {
  claim every load: List<Pickup> { meets(result, load) == is_safe(route, class, load) }
  claim every limit in result {
    limit.stop < route.size and describes(limit, route[limit.stop], class)
  }

  var limits = List<Limit>()
  for at, stop in route { limits.append(limits_at(stop, at, class)) }

  limits
}

// A limit that a train breaks, and the weight or length that the train has there.
pub data Breach { limit: Limit, needed: Int }

pub spec fn Breach.is_by(self, route: [Stop], class: Class, load: [Pickup]) -> Bool {
  breaks(route, class, load, @limit.stop, @limit.kind, @limit.allowed, @needed)
}

pub fn first_breach(route: [Stop], class: Class, load: [Pickup]) -> Breach? {
  claim (result is none) == is_safe(route, class, load)
  claim if result is some(breach) { breach.is_by(route, class, load) }

  limit = try limits_for(route, class).first_where(each => each.needed_by(load) > each.allowed)
  Breach { limit, needed: limit.needed_by(load) }
}
