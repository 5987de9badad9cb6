// Builds a random railway through the server's routes, keeps a copy in plain lists, and compares
// the server's replies with the model's. The proofs start from what was read from the database, so
// this is what checks the reading.
import json { Json }
import random
import server/scenarios { Reply, TestClient }
import ./fixtures/replies { Source }
import ./fixtures/requests { Booking, Stop, Wanted }
import ./model { Broken, Cane, Leg, Track, Vehicle, World }

// ## The copy
// Everything here is named by its position in a list, and the server's id is one more. Only a run
// keeps its own id, since trains that are refused may use some up.

const place_count = 4
const class_count = 3
const bin_type_count = 2
const locomotive_count = 4
const report_count = 7

// A ring, with one section across it.
const joined_places = [(0, 1), (1, 2), (2, 3), (3, 0), (0, 2)]

data Place { has_siding: Bool, loop_cm: Int? }

// `haul_kg` is by class and by the place that the train leaves.
data Section { from: Int, to: Int, bridge_kg: Int?, haul_kg: Map<(Int, Int), Int?> }
data Locomotive { class: Int, in_service: Bool }
data Report { siding: Int, bin_type: Int, hour: Int, bins: Int }
data Call { place: Int, collects: Bool, waits: Bool }
type Status = proposed | booked | completed | canceled

// `held` has the bins that the run was booked with, by report, and `came_in` those that it brought.
// It keeps all the reports as they were when it was booked, and when it was completed.
data Run {
  id: Int,
  calls: List<Call>,
  status: Status = :proposed,
  locomotive: Int? = none,
  held: Map<Int, Int> = Map(),
  came_in: Map<Int, Int> = Map(),
  when_booked: List<Report> = [],
  when_completed: List<Report> = [],
}

fn Run.holds(self, report: Int) -> Int { @held.get(report) else 0 }

// The stop where a place's bins join the train, if any can.
fn Run.joining_stop(self, place: Int) -> Int? {
  leaving = @calls[..@calls.size - 1]
  leaving.find_where(call => call.collects and call.place == place)
    else leaving.find_last_where(call => call.place == place)
}

pub data Clients { staff: TestClient, officer: TestClient, growers: List<TestClient> }

pub type Railway {
  clients: Clients,
  rng: random.Rng,
  places: List<Place> = [],
  sections: List<Section> = [],
  classes: List<Vehicle> = [],
  bin_types: List<Vehicle> = [],
  locomotives: List<Locomotive> = [],
  reports: List<Report> = [],
  runs: List<Run> = [],
}

fn Railway.section_after(self, run: Run, stop: Int) -> Int? {
  ends = (run.calls[stop].place, (try run.calls.get(stop + 1)).place)
  @sections.find_where(each => ends == (each.from, each.to) or ends == (each.to, each.from))
}

fn Railway.is_free(self, locomotive: Int) -> Bool {
  @locomotives[locomotive].in_service
    and not @runs.any(run => run.status is :booked and run.locomotive == locomotive)
}

fn Railway.collects_at_closed_siding(self, run: Run) -> Bool {
  run.calls.any(call => call.collects and not @places[call.place].has_siding)
}

fn Railway.is_on_run(self, run: Run, report: Int) -> Bool {
  run.calls.any(call => call.collects and call.place == @reports[report].siding)
}

fn Railway.booked(self, report: Int) -> Int {
  @runs.filter(run => run.status is :booked).sum(run => run.holds(report))
}

fn Railway.collected(self, report: Int) -> Int { @runs.sum(run => run.came_in.get(report) else 0) }

fn Railway.taken(self, report: Int) -> Int { @booked(report) + @collected(report) }

fn Railway.waiting(self, report: Int) -> Int { @reports[report].bins - @taken(report) }

// The run's route, and the reports whose bins can join it. `bins_of` says how many each has.
fn Railway.world(self, run: Run, bins_of: fn(Int) -> Int) -> World {
  legs = List.filled_by(run.calls.size, stop => {
    call = run.calls[stop]
    onward = @section_after(run, stop).map(at => {
      section = @sections[at]
      haul_kg =
        List.filled_by(class_count, class => section.haul_kg.get((class, call.place)) else none)
      Track { bridge_kg: section.bridge_kg, haul_kg }
    })

    Leg { waits: call.waits, loop_cm: @places[call.place].loop_cm, onward }
  })

  var cane = List<Cane>()
  for at, report in @reports {
    stop = run.joining_stop(report.siding) else continue
    bin = @bin_types[report.bin_type]
    cane.push(Cane { report_id: at + 1, stop, hour: report.hour, bins: bins_of(at), bin })
  }

  World { legs, classes: @classes, cane: model.oldest_first(cane.filter(each => each.bins > 0)) }
}

// The first limit that a locomotive breaks on the run's route, with these bins of each report.
fn Railway.first_broken(self, run: Run, locomotive: Int, bins: Map<Int, Int>) -> Broken? {
  world = @world(run, report => bins.get(report) else 0)
  world.broken(@locomotives[locomotive].class, world.cane.map(each => each.bins)).first()
}

// ## What the server should say

data Named is Json { id: Int, name: Text }

data LimitReply is Json {
  kind: Text,
  class_id: Int,
  stop: Int,
  place: Named,
  section: Named?,
  unit: Text,
  allowed: Int,
  needed: Int,
}

data Unsuitable { id: Int, name: Text, limit: LimitReply, could_collect: Int }
data Totals { reported: Int, collected: Int, left: Int }
data Pickup { report_id: Int, siding_id: Int, cut_at: Moment, collect: Int, leave: Int }
data Trailing { place_id: Int, bins: Int, weight_kg: Int, length_cm: Int }

data PlanReply is Json {
  outcome: Text,
  locomotives: List<Named>,
  unsuitable: List<Unsuitable>,
  limiting: LimitReply?,
  bins: Totals,
  pickups: List<Pickup>,
  train: List<Trailing>,
}

data TrainReply {
  locomotive_id: Int,
  name: Text,
  pickups: List<Wanted>,
  limiting: LimitReply?,
  train: List<Trailing>,
}

data Left { report_id: Int, siding_id: Int, cut_at: Moment, leave: Int }
data TrainsReply is Json { trains: List<TrainReply>, bins: Totals, left: List<Left> }

data RunReply is Json {
  status: Status,
  locomotive_id: Int?,
  pickups: List<Wanted>,
  booked_as: List<Source>,
  collected: List<Wanted>?,
  collected_as: List<Source>?,
  over_limit: LimitReply?,
  out_of_service: Bool,
  closed_sidings: List<Int>,
}

data Warning is Json {
  run_id: Int,
  over_limit: LimitReply?,
  out_of_service: Bool,
  closed_sidings: List<Int>,
}

data ReportReply is Json {
  siding_id: Int,
  bin_type_id: Int,
  cut_at: Moment,
  bins: Int,
  waiting: Int,
  booked: Int,
  collected: Int,
}

fn named(path: Str, at: Int) -> Named { Named { id: at + 1, name: "{path} {at}" } }

fn cut_at(hour: Int) -> Moment { Moment.epoch() + 1h * hour }

fn Railway.limit_reply(self, run: Run, broken: Broken) -> LimitReply {
  is_loop = broken.kind == "loop_length"
  section = if is_loop { none } else { @section_after(run, broken.stop) }
  LimitReply {
    kind: broken.kind,
    class_id: broken.class + 1,
    stop: broken.stop,
    place: named("/places", run.calls[broken.stop].place),
    section: section.map(at => named("/sections", at)),
    unit: if is_loop { "cm" } else { "kg" },
    allowed: broken.allowed,
    needed: broken.needed,
  }
}

fn Railway.free(self) -> List<Int> {
  List.filled_by(locomotive_count, at => at).filter(at => @is_free(at))
}

fn Railway.waiting_for(self, run: Run) -> World {
  @world(run, report => if @is_on_run(run, report) { @waiting(report) } else { 0 })
}

fn Railway.plan_reply(self, run: Run) -> PlanReply { @plan_among(run, @waiting_for(run), @free()) }

// The plan for the world's cane, if just these locomotives were free.
fn Railway.plan_among(self, run: Run, world: World, free: [Int]) -> PlanReply {
  best = world.best(free.map(at => @locomotives[at].class).sorted())

  var locomotives = List<Named>(), unsuitable = List<Unsuitable>()
  for at in free {
    Named { id, name } = named("/locomotives", at)
    class = @locomotives[at].class
    match world.broken(class, best.load).first() {
      none => locomotives.push(Named { id, name })
      some(broken) => {
        could_collect = world.best([class]).load.sum()
        unsuitable.push(Unsuitable { id, name, limit: @limit_reply(run, broken), could_collect })
      }
    }
  }

  var pickups = List<Pickup>(), train = List<Trailing>()
  for at, Cane { report_id, hour, bins, .. } in world.cane {
    (siding_id, collect) = (@reports[report_id - 1].siding + 1, best.load[at])
    pickups.push(Pickup {
      report_id,
      siding_id,
      cut_at: cut_at(hour),
      collect,
      leave: bins - collect,
    })
  }

  for stop, (bins, weight_kg, length_cm) in world.drive(best.load) {
    train.push(Trailing { place_id: run.calls[stop].place + 1, bins, weight_kg, length_cm })
  }

  (reported, collected) = (world.cane.sum(each => each.bins), best.load.sum())
  outcome = if collected == reported { "collects_all" } else { "leaves_bins" }
  PlanReply {
    outcome: if locomotives.is_empty() { "no_locomotive" } else { outcome },
    locomotives,
    unsuitable,
    limiting: best.limiting.map(broken => @limit_reply(run, broken)),
    bins: Totals { reported, collected, left: reported - collected },
    pickups,
    train,
  }
}

// The lightest of the locomotives that a plan would offer, and then the one with the lowest id.
fn Railway.lightest_offered(self, run: Run, world: World, free: [Int]) -> Int? {
  offered = @plan_among(run, world, free).locomotives.map(each => each.id - 1)
  offered.min_by(at => (@classes[@locomotives[at].class].kg, at))
}

fn Railway.trains_reply(self, run: Run, listed: List<Int>?) -> TrainsReply {
  var world = @waiting_for(run), unused = copy (listed else @free()), trains = List<TrainReply>()
  reported = world.cane.sum(each => each.bins)
  loop {
    next = if listed is none { @lightest_offered(run, world, unused) } else { unused.first() }
    locomotive = next else break
    unused.retain(at => at != locomotive)
    own = @plan_among(run, world, [locomotive])
    if own.bins.collected == 0 {
      if listed is none { break }
      continue
    }

    for at, pickup in own.pickups { world.cane[at].bins = pickup.leave }
    world.cane.retain(each => each.bins > 0)
    taken = own.pickups.filter(each => each.collect > 0)
    trains.push(TrainReply {
      locomotive_id: locomotive + 1,
      name: named("/locomotives", locomotive).name,
      pickups: taken.map(each => Wanted { report_id: each.report_id, collect: each.collect }),
      limiting: own.limiting,
      train: own.train,
    })
  }

  left = world.cane.map(each => {
    siding_id = @reports[each.report_id - 1].siding + 1
    Left { report_id: each.report_id, siding_id, cut_at: cut_at(each.hour), leave: each.bins }
  })

  waiting = left.sum(each => each.leave)
  TrainsReply {
    trains,
    bins: Totals { reported, collected: reported - waiting, left: waiting },
    left,
  }
}

// The `over_limit` of the run's locomotive with these bins of each report.
fn Railway.over_limit(self, run: Run, bins: Map<Int, Int>) -> LimitReply? {
  @limit_reply(run, try @first_broken(run, try run.locomotive, bins))
}

fn Railway.is_out_of_service(self, run: Run) -> Bool {
  run.status is :booked and run.locomotive is some(at) and not @locomotives[at].in_service
}

fn Railway.closed_sidings(self, run: Run) -> List<Int> {
  if run.status is not :booked { return [] }
  closed = run.calls.filter(call => call.collects and not @places[call.place].has_siding)
  closed
    .filter(
      call => run.held.any((report, bins) => bins > 0 and @reports[report].siding == call.place)
    )
    .map(call => call.place + 1)
}

fn as_sent(bins: Map<Int, Int>) -> List<Wanted> {
  bins.map((report, collect) => Wanted { report_id: report + 1, collect })
}

fn as_shown(bins: Map<Int, Int>) -> List<Wanted> {
  as_sent(bins).filter(each => each.collect > 0).sorted_by(each => each.report_id)
}

fn sources(bins: Map<Int, Int>, reports: [Report]) -> List<Source> {
  as_shown(bins).map(each => {
    Report { siding, bin_type, .. } = reports[each.report_id - 1]
    Source { report_id: each.report_id, siding_id: siding + 1, bin_type_id: bin_type + 1 }
  })
}

fn Railway.run_reply(self, run: Run) -> RunReply {
  is_completed = run.status is :completed
  RunReply {
    status: run.status,
    locomotive_id: run.locomotive.map(at => at + 1),
    pickups: as_shown(run.held),
    booked_as: sources(run.held, run.when_booked),
    collected: if is_completed { as_shown(run.came_in) } else { none },
    collected_as: if is_completed { sources(run.came_in, run.when_completed) } else { none },
    over_limit: if run.status is :booked { @over_limit(run, run.held) } else { none },
    out_of_service: @is_out_of_service(run),
    closed_sidings: @closed_sidings(run),
  }
}

fn Railway.report_reply(self, report: Int) -> ReportReply {
  ReportReply {
    siding_id: @reports[report].siding + 1,
    bin_type_id: @reports[report].bin_type + 1,
    cut_at: cut_at(@reports[report].hour),
    bins: @reports[report].bins,
    waiting: @waiting(report),
    booked: @booked(report),
    collected: @collected(report),
  }
}

// Compares each proposed run's plan, each run that was ever booked, the warnings, and every report.
pub fn Railway.expect_agreement(self) {
  officer = @clients.officer
  var warnings = List<Warning>()
  for run in @runs {
    if run.status is :proposed {
      plan = officer.get("/runs/{run.id}/plan")
      if @collects_at_closed_siding(run) {
        expect_reply(plan, "siding_closed")
      } else {
        expect json.decode_strict<PlanReply>(plan.body) == @plan_reply(run)
      }
    } else if run.locomotive is not none {
      expect json.decode<RunReply>(officer.get("/runs/{run.id}").body) == @run_reply(run)
    }

    RunReply { over_limit, out_of_service, closed_sidings, .. } = @run_reply(run)
    if over_limit is not none or out_of_service or not closed_sidings.is_empty() {
      warnings.push(Warning { run_id: run.id, over_limit, out_of_service, closed_sidings })
    }
  }

  expect json.decode<List<Warning>>(officer.get("/warnings").json_at("items")) == warnings
  expect json.decode<List<ReportReply>>(officer.get("/reports").json_at("items"))
    == List.filled_by(report_count, report => @report_reply(report))
}

// ## Track staff
// Each of these draws new values for a row, or adds it if it's the next one. The numbers are small,
// so that a train is often exactly at a limit.

fn Railway.draw(edit self, low: Int, high: Int) -> Int { low + @rng.below(high - low + 1) }

fn Railway.one_in(edit self, n: Int) -> Bool { @rng.below(n) == 0 }

fn Railway.draw_limit(edit self, missing_one_in: Int) -> Int? {
  if @one_in(missing_one_in) { none } else { @draw(3, 24) }
}

fn record<T>(
  staff: TestClient,
  path: Str,
  edit rows: List<T>,
  at: Int,
  take row: T,
  take body: json.Writer,
) {
  text = body.put("name", named(path, at).name).finish()
  if at == rows.size {
    expect staff.post(path, text).int_at("id") == at + 1
    rows.push(row)
  } else {
    expect staff.put("{path}/{at + 1}", text).status() == 204
    rows[at] = row
  }
}

fn Railway.record_place(edit self, at: Int, place: Place) {
  body = json.object().put("has_siding", place.has_siding).put("loop_cm", place.loop_cm)
  record(@clients.staff, "/places", edit @places, at, place, body)
}

fn Railway.set_place(edit self, at: Int) {
  @record_place(at, Place { has_siding: true, loop_cm: @draw_limit(missing_one_in: 4) })
}

fn Railway.close_or_reopen_siding(edit self) {
  closed = @places.find_where(place => not place.has_siding)
  at = if closed is some(first) and @one_in(2) { first } else { @rng.below(place_count) }
  @record_place(at, Place { ..@places[at], has_siding: not @places[at].has_siding })
}

fn Railway.draw_vehicle(edit self) -> (Vehicle, json.Writer) {
  vehicle = Vehicle { kg: @draw(1, 4), cm: @draw(1, 4) }
  (vehicle, json.object().put("weight_kg", vehicle.kg).put("length_cm", vehicle.cm))
}

fn Railway.set_class(edit self, at: Int) {
  (vehicle, body) = @draw_vehicle()
  record(@clients.staff, "/classes", edit @classes, at, vehicle, body)
}

fn Railway.set_bin_type(edit self, at: Int) {
  (vehicle, body) = @draw_vehicle()
  record(@clients.staff, "/bin-types", edit @bin_types, at, vehicle, body)
}

fn Railway.set_locomotive(edit self, at: Int) {
  locomotive = Locomotive { class: @rng.below(class_count), in_service: not @one_in(6) }
  body =
    json.object().put("class_id", locomotive.class + 1).put("in_service", locomotive.in_service)
  record(@clients.staff, "/locomotives", edit @locomotives, at, locomotive, body)
}

fn Railway.add_section(edit self, ends: (Int, Int)) {
  (from, to) = if @one_in(2) { ends } else { (ends.1, ends.0) }
  section = Section { from, to, bridge_kg: @draw_limit(missing_one_in: 2), haul_kg: Map() }
  body =
    json.object().put("from_id", from + 1).put("to_id", to + 1).put("bridge_kg", section.bridge_kg)
  record(@clients.staff, "/sections", edit @sections, @sections.size, section, body)
}

fn Railway.set_bridge(edit self, at: Int) {
  bridge_kg = @draw_limit(missing_one_in: 4)
  section = Section { ..@sections[at], bridge_kg }
  body = json.object().put("bridge_kg", bridge_kg)
  record(@clients.staff, "/sections", edit @sections, at, section, body)
}

fn Railway.set_rating(edit self, at: Int, class: Int) {
  (forward, backward) = (@draw_limit(missing_one_in: 12), @draw_limit(missing_one_in: 12))
  body = json.object().put("forward_kg", forward).put("backward_kg", backward).finish()
  expect @clients.staff.put("/sections/{at + 1}/ratings/{class + 1}", body).status() == 204
  edit section = @sections[at]
  section.haul_kg[(class, section.from)] = forward
  section.haul_kg[(class, section.to)] = backward
}

// ## Growers and officers

fn Railway.grower_of(self, report: Int) -> TestClient {
  @clients.growers[report % @clients.growers.size]
}

fn Railway.add_report(edit self) {
  report = Report {
    siding: @rng.below(place_count),
    bin_type: @rng.below(bin_type_count),
    hour: @rng.below(4),
    bins: @draw(1, 3),
  }

  body = json.object()
    .put("siding_id", report.siding + 1)
    .put("bin_type_id", report.bin_type + 1)
    .put("bins", report.bins)
    .put("cut_at", "{cut_at(report.hour)}")
  expect @grower_of(@reports.size).post("/reports", body.finish()).status() == 201
  @reports.push(report)
}

// `refusal` is the code that the request should be refused with, if any.
fn expect_reply(reply: Reply, refusal: Str?) {
  if refusal is some(code) {
    expect (reply.status(), reply.text_at("code")) == (409, code)
  } else {
    expect reply.status() == 200
  }
}

// The fields that a correction sends.
data Change { siding: Int? = none, bin_type: Int? = none, hour: Int? = none, bins: Int? = none }

// Only runs keep a trace of what the report said before, so later plans are compared with those for
// bins that were reported this way.
fn Railway.send_correction(edit self, caller: TestClient, at: Int, change: Change) {
  reply = requests.correct(
    caller,
    at + 1,
    siding_id: change.siding.map(each => each + 1),
    bin_type_id: change.bin_type.map(each => each + 1),
    bins: change.bins,
    cut_at: change.hour.map(hour => "{cut_at(hour)}"),
  )
  if change == Change {} or (change.siding is some(place) and not @places[place].has_siding) {
    expect reply.status() == 400
    return
  }

  before = @reports[at]
  after = Report {
    siding: change.siding else before.siding,
    bin_type: change.bin_type else before.bin_type,
    hour: change.hour else before.hour,
    bins: change.bins else before.bins,
  }

  taken = @taken(at)
  if after.bins < taken or (taken > 0 and after.siding != before.siding) {
    return expect_reply(reply, "bins_taken")
  }

  @reports[at] = after
  expect_reply(reply, none)
  expect json.decode<ReportReply>(reply.body) == @report_reply(at)
}

// The new count is close to the bins that runs have taken, and sometimes one too few.
fn Railway.correct_count(edit self, at: Int) {
  bins = max(@taken(at) + @draw(-1, 3), 0)
  @send_correction(@grower_of(at), at, Change { bins })
}

fn Railway.sometimes(edit self, low: Int, high: Int) -> Int? {
  if @one_in(2) { none } else { @draw(low, high) }
}

// Usually the report has bins booked or collected, since a run then depends on it.
fn Railway.draw_report(edit self) -> Int {
  taken = List.filled_by(report_count, at => at).filter(at => @taken(at) > 0)
  if taken.is_empty() or @one_in(3) { return @rng.below(report_count) }
  taken[@rng.below(taken.size)]
}

// Sends any of the four fields, as the report's grower or as an officer.
pub fn Railway.correct_report(edit self) {
  at = @draw_report()
  change = Change {
    siding: @sometimes(0, place_count - 1),
    bin_type: @sometimes(0, bin_type_count - 1),
    hour: @sometimes(0, 3),
    bins: @sometimes(0, 4),
  }

  caller = if @one_in(2) { @grower_of(at) } else { @clients.officer }
  @send_correction(caller, at, change)
}

// The run wanders, so it often turns back or passes a place again.
pub fn Railway.propose(edit self) {
  size = @draw(2, 6)
  var calls = List<Call>(), place = @rng.below(place_count)
  for stop in 0..size {
    is_collected = calls.any(call => call.collects and call.place == place)
    collects = stop < size - 1 and @places[place].has_siding and not is_collected and not @one_in(3)
    calls.push(Call { place, collects, waits: @places[place].loop_cm is not none and @one_in(3) })

    sections = @sections.filter(each => each.from == place or each.to == place)
    section = sections[@rng.below(sections.size)]
    place = if section.from == place { section.to } else { section.from }
  }

  stops = calls.map(call => {
    Stop { place_id: call.place + 1, collects: call.collects, waits: call.waits }
  })

  reply = requests.propose(@clients.officer, stops)
  expect reply.status() == 201
  @runs.push(Run { id: reply.int_at("id"), calls })
}

fn Railway.plan_refusal(self, run: Run, locomotives: [Int]) -> Literal? {
  if run.status is not :proposed { return "wrong_status" }
  if @collects_at_closed_siding(run) { return "siding_closed" }
  if locomotives.all(at => @is_free(at)) { none } else { "not_free" }
}

fn Railway.booking_refusal(self, run: Run, locomotive: Int, held: Map<Int, Int>) -> Literal? {
  if @plan_refusal(run, [locomotive]) is some(code) { return code }
  for report, bins in held {
    if bins > (if @is_on_run(run, report) { @waiting(report) } else { 0 }) { return "not_waiting" }
  }

  if @first_broken(run, locomotive, held) is none { none } else { "over_limit" }
}

// Starts from the plan, and then often asks for another locomotive or other bins.
fn Railway.book(edit self, at: Int) {
  plan = @plan_reply(@runs[at])
  var locomotive = @rng.below(locomotive_count)
  if plan.locomotives.last() is some(offered) and not @one_in(4) { locomotive = offered.id - 1 }
  var held = Map.of(plan.pickups, each => (each.report_id - 1, each.collect))
  for each in plan.pickups {
    if @one_in(2) {
      held[each.report_id - 1] = @draw(0, each.collect + each.leave)
    }
  }

  if @one_in(4) { held.increment(@rng.below(report_count)) }

  body = json.object().put("locomotive_id", locomotive + 1).put("pickups", as_sent(held)).finish()
  refusal = @booking_refusal(@runs[at], locomotive, held)
  expect_reply(@clients.officer.post("/runs/{@runs[at].id}/book", body), refusal)
  if refusal is none {
    @runs[at] = Run { ..@runs[at], status: :booked, locomotive, held, when_booked: @reports }
  }
}

// ## Several trains

fn Railway.ask_for_own_plan(edit self, run: Run) {
  locomotive = @rng.below(locomotive_count)
  reply = @clients.officer.get("/runs/{run.id}/plan?locomotive_id={locomotive + 1}")
  refusal = @plan_refusal(run, [locomotive])
  expect_reply(reply, refusal)
  if refusal is not none { return }
  expect json.decode_strict<PlanReply>(reply.body)
    == @plan_among(run, @waiting_for(run), [locomotive])
}

// Half of the time, this names some locomotives in any order. Returns the trains that are offered.
fn Railway.ask_for_trains(edit self, run: Run) -> List<TrainReply> {
  var order = List.filled_by(locomotive_count, at => at)
  @rng.shuffle(edit order)
  order.truncate(@draw(1, locomotive_count))
  listed = if @one_in(2) { none } else { some(order) }
  query = listed.map(all => "?locomotive_ids={all.map(at => "{at + 1}").join(",")}") else ""
  reply = @clients.officer.get("/runs/{run.id}/trains{query}")
  refusal = @plan_refusal(run, listed else [])
  expect_reply(reply, refusal)
  if refusal is not none { return [] }

  shown = json.decode_strict<TrainsReply>(reply.body)
  expect shown == @trains_reply(run, listed)
  shown.trains
}

// Returns whether they were booked.
fn Railway.send_trains(edit self, at: Int, trains: [Booking]) -> Bool {
  before = copy @runs
  run = before[at]
  body = json.object().put("trains", trains).finish()
  reply = @clients.officer.post("/runs/{run.id}/trains", body)
  for position, train in trains {
    locomotive = train.locomotive_id - 1
    held = Map.of(train.pickups, each => (each.report_id - 1, each.collect))
    if @booking_refusal(run, locomotive, held) is some(code) {
      expect_reply(reply, code)
      expect reply.text_at("field") == "trains[{position}]"
      @runs = before
      return false
    }

    booked = Run { ..run, status: :booked, locomotive, held, when_booked: @reports }
    if position == 0 { @runs[at] = booked } else { @runs.push(booked) }
  }

  expect_reply(reply, none)
  expect reply.int_at("runs.size") == trains.size and reply.int_at("runs.0.id") == run.id
  for added in before.size..@runs.size {
    @runs[added].id = reply.int_at("runs.{added - before.size + 1}.id")
    expect @runs[added].id > @runs[added - 1].id
  }

  true
}

// The planned trains have to be accepted. Often they're first sent with one of them changed.
fn Railway.plan_and_book_trains(edit self, at: Int) {
  planned = @ask_for_trains(@runs[at]).map(train => {
    Booking { locomotive_id: train.locomotive_id, pickups: train.pickups }
  })

  if planned.is_empty() { return }
  var changed = copy planned
  edit train = changed[@rng.below(planned.size)]
  if @one_in(2) {
    train.locomotive_id = @draw(1, locomotive_count)
  } else {
    train.pickups[@rng.below(train.pickups.size)].collect += 1
  }

  if @one_in(2) and @send_trains(at, changed) { return }
  expect @send_trains(at, planned)
}

// ## Ending runs, and taking turns

fn Railway.most_from(self, run: Run, report: Int) -> Int {
  if run.joining_stop(@reports[report].siding) is none { return 0 }
  run.holds(report) + @waiting(report)
}

fn Railway.completion_refusal(self, run: Run, came_in: Map<Int, Int>) -> Str? {
  if run.status is not :booked { return "wrong_status" }
  if came_in.any((report, bins) => bins > @most_from(run, report)) { "not_waiting" } else { none }
}

// Leaves out some reports, and sometimes has a bin more than there could be.
fn Railway.draw_came_in(edit self, run: Run) -> Map<Int, Int> {
  var came_in = Map<Int, Int>()
  for report in reverse 0..report_count {
    most = @most_from(run, report)
    if not @one_in(4) {
      came_in[report] = if @one_in(2) { most } else { @draw(0, most) }
    }
  }

  if @one_in(3) { came_in.increment(@rng.below(report_count)) }
  came_in
}

fn Railway.complete(edit self, at: Int) {
  run = @runs[at]
  is_listed = not @one_in(3)
  came_in = if is_listed { @draw_came_in(run) } else { run.held }
  body = if is_listed { json.object().put("pickups", as_sent(came_in)).finish() } else { "" }
  refusal = @completion_refusal(run, came_in)
  reply = @clients.officer.post("/runs/{@runs[at].id}/complete", body)
  expect_reply(reply, refusal)
  if refusal is not none { return }

  // The reply weighs the train that came in, and not the one that was booked.
  expect json.decode<LimitReply?>(reply.json_at("over_limit")) == @over_limit(run, came_in)
  @runs[at] = Run { ..run, status: :completed, came_in, when_completed: @reports }
}

fn Railway.cancel(edit self, at: Int) {
  is_allowed = @runs[at].status is :proposed | :booked
  reply = @clients.officer.post("/runs/{@runs[at].id}/cancel", "")
  expect_reply(reply, if is_allowed { none } else { "wrong_status" })
  if is_allowed { @runs[at].status = :canceled }
}

// Usually the run has this status, but sometimes it's any run.
fn Railway.draw_run(edit self, status: Status) -> Int {
  fitting = List.filled_by(@runs.size, at => at).filter(at => @runs[at].status == status)
  if fitting.is_empty() or @one_in(8) { return @rng.below(@runs.size) }
  fitting[@rng.below(fitting.size)]
}

fn Railway.keep_two_runs_to_plan(edit self) {
  while @runs.count(run => run.status is :proposed and not @collects_at_closed_siding(run)) < 2 {
    @propose()
  }
}

// An officer tries some plans and books several trains. Most such runs are then canceled, so that
// there are locomotives for the next.
pub fn Railway.clear_a_branch(edit self) {
  @keep_two_runs_to_plan()
  @ask_for_own_plan(@runs[@draw_run(:proposed)])
  _ = @ask_for_trains(@runs[@draw_run(:proposed)])
  @plan_and_book_trains(@draw_run(:proposed))
  @expect_agreement()
  for at in 0..@runs.size {
    if @runs[at].status is :booked and not @one_in(8) { @cancel(at) }
  }
}

// Planned trains are often at a limit, so a correction often puts one over it.
pub fn Railway.book_correct_and_complete(edit self) {
  @propose()
  first = @runs.size - 1
  @plan_and_book_trains(first)
  for _ in 0..4 { @correct_report() }
  @expect_agreement()
  for at in first..@runs.size { @complete(at) }
}

// Someone makes one change.
pub fn Railway.step(edit self) {
  @keep_two_runs_to_plan()
  match @rng.below(22) {
    0 => @set_place(@rng.below(place_count))
    1 => @set_class(@rng.below(class_count))
    2 => @set_bin_type(@rng.below(bin_type_count))
    3 => @set_locomotive(@rng.below(locomotive_count))
    4 => @set_bridge(@rng.below(@sections.size))
    5 => @set_rating(@rng.below(@sections.size), @rng.below(class_count))
    6..=8 => @correct_count(@rng.below(report_count))
    9..=11 => @complete(@draw_run(:booked))
    12 => @cancel(@draw_run(:booked))
    13 => @cancel(@draw_run(:proposed))
    14 => @close_or_reopen_siding()
    else => @book(@draw_run(:proposed))
  }
}

pub fn build(take clients: Clients, seed: u64) -> Railway {
  var railway = Railway { clients, rng: random.new(seed) }
  for at in 0..place_count { railway.set_place(at) }
  for at in 0..class_count { railway.set_class(at) }
  for at in 0..bin_type_count { railway.set_bin_type(at) }
  for at in 0..locomotive_count { railway.set_locomotive(at) }
  for at, ends in joined_places {
    railway.add_section(ends)
    for class in 0..class_count {
      if not railway.one_in(12) { railway.set_rating(at, class) }
    }
  }

  for _ in 0..report_count { railway.add_report() }
  railway
}
