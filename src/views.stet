// How a train and its limits are shown to a traffic officer.
import json { Json }
import server/row_ids
import ./train { Breach, Class, Kind, Pickup, Stop, trailing_cm, trailing_kg }

pub data Named is Json { id: Int, name: Text }

// A write that's repeated with the same `Idempotency-Key` is sent its first reply again. The server
// library won't keep a reply with text that it can't trace to a row, in case that row is deleted.
// This exempts the names in a completion's `over_limit`, since no place or section is ever deleted.
pub Named is row_ids.Searchable { skip name }

// `place` is the loop's, or where the section begins.
pub data LimitView {
  kind: Kind,
  class_id: Int,
  stop: Int,
  place: Named,
  section: Named?,
  unit: Literal,
  allowed: Int,
  needed: Int,
}

pub LimitView is Json { writes_null = true }

// All that the officer is told is true: this train breaks that limit, by that much, at that place.
pub spec fn LimitView.is_true_of(self, route: [Stop], class: Class, load: [Pickup]) -> Bool {
  if not train.breaks(route, class, load, @stop, @kind, @allowed, @needed) { return false }
  stop = route[@stop]
  is_labeled = if @kind is :loop_length {
    @section is none and @unit == "cm"
  } else {
    @section?.id == stop.onward?.id and @section?.name == stop.onward?.name and @unit == "kg"
  }

  is_labeled and @class_id == class.id and @place.id == stop.place_id and @place.name == stop.name
}

pub fn limit(route: [Stop], class: Class, breach: Breach) -> LimitView {
  claim every load: List<Pickup> {
    if breach.is_by(route, class, load) { result.is_true_of(route, class, load) }
  }

  stop = route[breach.limit.stop]
  is_loop = breach.limit.kind is :loop_length
  LimitView {
    kind: breach.limit.kind,
    class_id: class.id,
    stop: breach.limit.stop,
    place: Named { id: stop.place_id, name: stop.name },
    section: if is_loop {
      none
    } else {
      stop.onward.map(each => Named { id: each.id, name: each.name })
    },
    unit: if is_loop { "cm" } else { "kg" },
    allowed: breach.limit.allowed,
    needed: breach.needed,
  }
}

// A limit is shown exactly if the train isn't safe, and then it's one that the train breaks.
pub spec fn is_verdict_on(shown: LimitView?, route: [Stop], class: Class, load: [Pickup]) -> Bool {
  (shown is none) == train.is_safe(route, class, load)
    and if shown is some(broken) { broken.is_true_of(route, class, load) }
}

// The first limit on the route that the train breaks.
pub fn over_limit(route: [Stop], class: Class, load: [Pickup]) -> LimitView? {
  claim is_verdict_on(result, route, class, load)

  limit(route, class, try train.first_breach(route, class, load))
}

// What's behind the locomotive once it has collected at a stop.
pub data Trailing is Json { place_id: Int, bins: Int, weight_kg: Int, length_cm: Int }

pub spec fn Trailing.is_true_of(self, stop: Stop, at: Int, load: [Pickup]) -> Bool {
  @place_id == stop.place_id
    and @bins == load.sum(pickup => if pickup.lot.stop <= at { pickup.collect } else { 0 })
    and @weight_kg == trailing_kg(load, at)
    and @length_cm == trailing_cm(load, at)
}

fn trailing(stop: Stop, at: Int, load: [Pickup]) -> Trailing {
  claim result.is_true_of(stop, at, load)

  aboard = load.filter(pickup => pickup.lot.stop <= at)
  Trailing {
    place_id: stop.place_id,
    bins: aboard.sum(pickup => Int(pickup.collect)),
    weight_kg: aboard.sum(pickup => pickup.collect * pickup.lot.bin_kg),
    length_cm: aboard.sum(pickup => pickup.collect * pickup.lot.bin_cm),
  }
}

pub fn train_along(route: [Stop], load: [Pickup]) -> List<Trailing> {
  claim result.size == route.size
  claim every at, shown in result { shown.is_true_of(route[at], at, load) }

  List.filled_by(route.size, at => trailing(route[at], at, load))
}
