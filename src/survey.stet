// Reads what a run depends on, as it stands now, into the terms of train.stet.
import error
import sql { Row }
import server/db { Tx }
import server/row
import ./access { Officer }
import ./fleet { Locomotive }
import ./loading
import ./train { Class, Lot, Pickup, Section, Stop }
import ./units { Cm, Kg }

// In order of report, so that none is listed twice.
pub type DistinctLots = List<Lot>
  where every at in 1..it.size { it[at - 1].report_id < it[at].report_id }

// All that a plan or a booking is decided from: a run's route, the bins that are waiting for it,
// and the free locomotives with their classes. A proof can't see what a query returns, so what the
// proofs take for granted about the rows is checked here, each time that they're read.
pub data Facts {
  route: List<Stop>,
  lots: DistinctLots,
  locomotives: List<Locomotive>,
  classes: List<Class>,
}
  // No section goes unchecked, and every bin has at least one to cross.
  where every at in 0..route.size { (route[at].onward is none) == (at == route.size - 1) },
    every lot in lots { lot.stop < route.size - 1 },
    // No locomotive or class is listed twice.
    every at in 1..locomotives.size { locomotives[at - 1].id < locomotives[at].id },
    every at in 1..classes.size { classes[at - 1].id < classes[at].id },
    // The classes are just those of the locomotives.
    every locomotive in locomotives {
      any class in classes { class.id == locomotive.class_id }
    },
    every class in classes {
      any locomotive in locomotives { class.id == locomotive.class_id }
    }

// The lists are in order of id, so an id names just one item.
pub proof fn ids_are_keys(facts: Facts) {
  claim facts.lots.all_distinct(lot => lot.report_id)
  claim every a in facts.classes {
    every b in facts.classes {
      if a.id == b.id { a == b }
    }
  }

  claim every a in facts.locomotives {
    every b in facts.locomotives {
      if a.id == b.id { a.class_id == b.class_id }
    }
  }
}

pub fn Facts.class_of(self, locomotive: Locomotive) -> Class {
  claim @classes.has(result) and result.id == locomotive.class_id

  @classes.first_where(class => class.id == locomotive.class_id)
    else panic("each free locomotive's class was read")
}

// Refuses a locomotive that's unknown, out of service or on a booked run.
pub fn Facts.free_locomotive(self, id: Int) -> Locomotive {
  claim succeeds == any locomotive in @locomotives { locomotive.id == id }
  claim if succeeds { @locomotives.has(result) and result.id == id }

  @locomotives.first_where(each => each.id == id)
    else fail error.conflict("that locomotive isn't in service and free", code: "not_free")
}

// The facts as they'd be if no other locomotive were free.
pub fn Facts.with_only(take self, locomotive: Locomotive) -> Facts {
  claim identical(result.route, old @route) and result.lots == old @lots
  claim result.locomotives == [locomotive] and result.classes == [(old self).class_of(locomotive)]

  class = @class_of(locomotive)
  Facts { route: take @route, lots: take @lots, locomotives: [locomotive], classes: [class] }
}

// The locomotive is free, and its own class is safe on the route with this load.
pub spec fn Facts.is_safe_for(self, locomotive_id: Int, load: [Pickup]) -> Bool {
  any locomotive in @locomotives {
    locomotive.id == locomotive_id and any class in @classes {
      class.id == locomotive.class_id and train.is_safe(@route, class, load)
    }
  }
}

// The first stop that collects at a place which is no longer a siding.
fn first_closed_stop(stops: [Stop]) -> Int? {
  claim (result is none) == every stop in stops { stop.has_siding or not stop.collects }
  claim if result is some(at) {
    stops[at].collects
      and not stops[at].has_siding
      and every stop in stops[..at] { stop.has_siding or not stop.collects }
  }

  stops.find_where(stop => stop.collects and not stop.has_siding)
}

// Refuses a run that collects at a closed siding, so that it's neither planned nor booked.
pub fn read_facts(edit tx: Tx, officer: Officer, run_id: Int) -> Facts {
  claim if succeeds {
    every stop in result.route { stop.has_siding or not stop.collects }
  }

  stops = route(edit tx, officer, run_id)
  if first_closed_stop(stops) is some(at) {
    fail error.conflict(
      "stop {at} collects at a place that's no longer a siding",
      code: "siding_closed",
    )
  }

  locomotives = free_locomotives(edit tx, officer)
  Facts {
    route: stops,
    lots: waiting_lots(edit tx, officer, run_id),
    classes: read_classes(edit tx, locomotives),
    locomotives,
  }
}

data RouteRow is Row {
  place_id: Int,
  name: Text,
  collects: Bool,
  has_siding: Bool,
  waits: Bool,
  loop_cm: Cm?,
  section_id: Int?,
  section_name: Text?,
  bridge_kg: Kg?,
}

data HaulRow is Row { position: Size, class_id: Int, haul_kg: Kg? }

fn RouteRow.onward(self) -> Section? {
  id = try @section_id
  name = @section_name else panic("a foreign key keeps a stop's section")
  Section { id, name, bridge_kg: @bridge_kg, haul_kg: Map() }
}

pub fn route(edit tx: Tx, officer: Officer, run_id: Int) -> List<Stop> {
  rows = tx.all<RouteRow>("""
    select stop.place_id, place.name, stop.collects, place.has_siding, stop.waits, place.loop_cm,
      stop.section_id, section.name as section_name, section.bridge_kg
    from {access.stops(officer)}
    join {access.places()} on place.id = stop.place_id
    left join {access.sections()} on section.id = stop.section_id
    where stop.run_id = {run_id} order by stop.position
    """)
  hauls = tx.all<HaulRow>("""
    select stop.position, rating.class_id,
      case when section.from_id = stop.place_id then forward_kg else backward_kg end as haul_kg
    from {access.stops(officer)}
    join {access.sections()} on section.id = stop.section_id
    join {access.ratings()} on rating.section_id = section.id
    where stop.run_id = {run_id}
    """)

  var stops = rows.map(stop => {
    Stop {
      place_id: stop.place_id,
      name: stop.name,
      collects: stop.collects,
      has_siding: stop.has_siding,
      waits: stop.waits,
      loop_cm: stop.loop_cm,
      onward: stop.onward(),
    }
  })

  for haul in hauls {
    edit section = stops[haul.position].onward else panic("the query joined this stop's section")
    if haul.haul_kg is some(kg) { section.haul_kg[haul.class_id] = kg }
  }

  stops
}

// The columns of a `Lot` that come from `report` and `bin_type`. Each query adds its own `stop` and
// `bins`.
const lot_columns: Sql = """
  report.id as report_id, report.siding_id, report.bin_type_id, report.cut_at,
  bin_type.weight_kg as bin_kg, bin_type.length_cm as bin_cm
  """

// The bins that no run has booked, at the stops where this one collects.
fn waiting_lots(edit tx: Tx, officer: Officer, run_id: Int) -> List<Lot> {
  tx.all<Lot>("""
    select {lot_columns}, stop.position as stop, report.waiting as bins
    from {access.stops(officer)}
    join {access.all_reports(officer)} on report.siding_id = stop.place_id
    join {access.bin_types()} on bin_type.id = report.bin_type_id
    where stop.run_id = {run_id} and stop.collects and report.waiting > 0
    order by report.id
    """)
}

// The bins that a run has booked, of the types that their reports now give. Each lot is just those,
// and not all that its report has.
pub fn booked_load(edit tx: Tx, officer: Officer, run_id: Int) -> List<Pickup> {
  lots = tx.all<Lot>("""
    select {lot_columns}, stop.position as stop, pickup.bins
    from {access.pickups(officer)}
    join {access.all_reports(officer)} on report.id = pickup.report_id
    join {access.stops(officer)} on stop.run_id = pickup.run_id and stop.place_id = report.siding_id
    join {access.bin_types()} on bin_type.id = report.bin_type_id
    where pickup.run_id = {run_id} and stop.collects
    """)
  loading.everything(lots)
}

// The bins that a booked run can have brought in from these reports: what it booked from each, and
// what that has waiting. A report has to be at a place that the route leaves, even a closed siding.
// If the run doesn't collect there, its bins are taken to join at the last stop that leaves it.
pub fn collectable_lots(
  edit tx: Tx,
  officer: Officer,
  run_id: Int,
  report_ids: [Int],
) -> DistinctLots {
  tx.all<Lot>("""
    select {lot_columns}, joining.position as stop, report.waiting + coalesce(pickup.bins, 0) as bins
    from (
      select distinct on (stop.place_id) stop.place_id, stop.position from {access.stops(officer)}
      where stop.run_id = {run_id} and stop.section_id is not null
      order by stop.place_id, stop.collects desc, stop.position desc) joining
    join {access.all_reports(officer)} on report.siding_id = joining.place_id
    join {access.bin_types()} on bin_type.id = report.bin_type_id
    left join {access.pickups(officer)} on pickup.run_id = {run_id} and pickup.report_id = report.id
    where report.id = any({report_ids})
    order by report.id
    """)
}

fn free_locomotives(edit tx: Tx, officer: Officer) -> List<Locomotive> {
  tx.all<Locomotive>("""
    select * from {access.locomotives()}
    where in_service and not exists (
      select 1 from {access.runs(officer)} where run.locomotive_id = locomotive.id and status = 'booked')
    order by id
    """)
}

pub fn is_in_service(edit tx: Tx, locomotive_id: Int) -> Bool {
  row.required(tx.find<Locomotive>(access.locomotives(), locomotive_id)).in_service
}

pub fn read_class(edit tx: Tx, locomotive_id: Int) -> Class {
  row.required(tx.one<Class>("""
    select * from {access.classes()}
    where id = (select class_id from {access.locomotives()} where locomotive.id = {locomotive_id})
    """))
}

fn read_classes(edit tx: Tx, locomotives: [Locomotive]) -> List<Class> {
  ids = locomotives.map(locomotive => locomotive.class_id)
  tx.all<Class>("select * from {access.classes()} where id = any({ids}) order by id")
}
