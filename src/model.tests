// A slow model of a plan, which tries every load on every class and drives each train along the
// route stop by stop. It's written from SPEC.md and NOTES.md, and mustn't call the program's code.

// `haul_kg` has a rating, or none, for each class.
pub data Track { bridge_kg: Int?, haul_kg: List<Int?> }
pub data Leg { waits: Bool, loop_cm: Int?, onward: Track? }

// A class of locomotive, or a type of bin.
pub data Vehicle { kg: Int, cm: Int }
pub data Cane { report_id: Int, stop: Int, hour: Int, bins: Int, bin: Vehicle }

// A class's id is its position. A load is the bins to collect from each of `cane`, in its order.
pub data World { legs: List<Leg>, classes: List<Vehicle>, cane: List<Cane> }

pub data Broken { class: Int, stop: Int, kind: Text, allowed: Int, needed: Int }

fn Broken.is_same_limit(self, other: Broken) -> Bool { (@stop, @kind) == (other.stop, other.kind) }

pub fn oldest_first(cane: [Cane]) -> List<Cane> {
  cane.sorted_by(each => each.report_id).sorted_by(each => each.hour)
}

// The number, weight and length of the bins behind the locomotive after each stop.
pub fn World.drive(self, load: [Int]) -> List<(Int, Int, Int)> {
  var train = List<(Int, Int, Int)>(), bins = 0, kg = 0, cm = 0
  for stop in 0..@legs.size {
    for at, each in @cane {
      if each.stop != stop { continue }
      bins += load[at]
      kg += load[at] * each.bin.kg
      cm += load[at] * each.bin.cm
    }

    train.push((bins, kg, cm))
  }

  train
}

// Every limit that the train breaks, in the order that it meets them.
pub fn World.broken(self, class: Int, load: [Int]) -> List<Broken> {
  own = @classes[class]
  var met = List<Broken>()
  for stop, (_, kg, cm) in @drive(load) {
    leg = @legs[stop]
    if leg.waits {
      allowed = leg.loop_cm else 0
      met.push(Broken { class, stop, kind: "loop_length", allowed, needed: own.cm + cm })
    }

    track = leg.onward else continue
    if track.bridge_kg is some(allowed) {
      met.push(Broken { class, stop, kind: "bridge", allowed, needed: own.kg + kg })
    }

    met.push(match track.haul_kg[class] {
      some(allowed) => Broken { class, stop, kind: "haul", allowed, needed: kg }
      none => Broken { class, stop, kind: "unrated", allowed: 0, needed: own.kg + kg }
    })
  }

  met.filter(limit => limit.needed > limit.allowed)
}

// From every bin down to none. A load with more of earlier cane comes first.
fn World.loads(self) -> List<List<Int>> {
  var loads: List<List<Int>> = [[]]
  for each in @cane {
    loads = loads.flat_map(load => List.filled_by(each.bins + 1, left => load + [each.bins - left]))
  }

  loads
}

// How many bins the limit would leave if it were the only one.
fn World.cost(self, limit: Broken) -> Int {
  load = @loads()
      .first_where(load => not @broken(limit.class, load).any(each => each.is_same_limit(limit)))
    else panic("the class can run with no bins")
  @cane.sum(each => each.bins) - load.sum()
}

// The limits that one more bin of some cane would break, with no younger cane on the train.
fn World.in_the_way(self, class: Int, load: [Int]) -> List<Broken> {
  var found = List<Broken>()
  for at, each in @cane {
    if load[at] == each.bins { continue }
    found.append(@broken(class, load[..at] + [load[at] + 1] + List.filled(load.size - at - 1, 0)))
  }

  found
}

pub data Best { load: List<Int>, limiting: Broken? }

// `cane` has to be oldest first, and `free` lists classes in the order that they were recorded.
pub fn World.best(self, free: [Int]) -> Best {
  (full, empty) = (@cane.map(each => each.bins), @cane.map(_ => 0))
  for load in @loads() {
    class = free.first_where(class => @broken(class, load).is_empty()) else continue
    in_the_way = @in_the_way(class, load)
    causes = @broken(class, full).filter(limit => in_the_way.any(each => each.is_same_limit(limit)))
    limiting = causes.sorted_by(limit => -@cost(limit)).first()
    return Best { load, limiting }
  }

  // No class can run the route even with no bins.
  obstacles = free.filter_map(class => @broken(class, empty).first())
  limiting = obstacles.sorted_by(limit => -limit.stop).first().map(furthest => {
    @broken(furthest.class, full).first_where(each => each.is_same_limit(furthest))
      else panic("bins only make a train heavier and longer")
  })

  Best { load: empty, limiting }
}
