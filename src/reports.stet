// Growers report the full bins that are waiting at sidings, and correct their reports. Each report
// counts how many of its bins are waiting, booked and collected.
import error
import json { Json }
import sql { Row }
import server/db { Page, Tx }
import server/http { Created }
import server/row
import server/verbs { Verbs }
import ./access { Grower, GrowerOrOfficer, Officer }
import ./api { Added, Paging }
import ./track { Place }
import ./units { Bins }

pub fn add_routes(edit router: http.Router<Text>) {
  router.read("GET /reports", list_reports)
  router.change("POST /reports", add_report)
  router.read("GET /reports/:id", show_report)
  router.change("PATCH /reports/:id", correct_report)
}

// A plan reads every open report on its route, so one grower mustn't be able to swamp it.
const max_open_reports = 500

// Allows for a grower's clock that runs a little fast.
const clock_allowance = 5m

// Each of `bins` is waiting, booked on a run, or collected. A report is open while any is waiting.
data Report is Json, Row {
  id: Int,
  grower_id: Int,
  siding_id: Int,
  bin_type_id: Int,
  cut_at: Moment,
  bins: Bins,
  waiting: Bins,
  booked: Bins,
  collected: Bins,
}

data Filter is http.Query { siding_id: Int? = none, open: Bool? = none }

fn list_reports(caller: GrowerOrOfficer, filter: Filter, paging: Paging) -> Page<Report> {
  var rows = access.reports_seen_by(caller).read_only()
  if filter.siding_id is some(siding_id) { rows = rows.where("siding_id = {siding_id}") }
  if filter.open is some(is_open) { rows = rows.where("(waiting > 0) = {is_open}") }
  db.page<Report>(rows, "id", paging.page())
}

fn show_report(caller: GrowerOrOfficer, id: Int) -> Report {
  error.found(db.find<Report>(access.reports_seen_by(caller), id))
}

fn check_quota(edit tx: Tx, rows: sql.Rows<access.Reports>, grower_id: Int) {
  open = row.required(
    tx.one<Int>("select count(*) from {rows} where grower_id = {grower_id} and waiting > 0")
  )
  if open >= max_open_reports {
    fail error.conflict("a grower may have {max_open_reports} open reports", code: "over_quota")
  }
}

// ## New reports

type SomeBins = Bins where it >= 1, "must be at least 1"

// Replies show times in UTC, and RFC 3339 can't write one before this.
const start_of_year_0 = Moment.from_seconds(-62_167_219_200)
type CutAt = Moment where it >= start_of_year_0, "is before the year 0"

fn check_siding(edit tx: Tx, id: Int) {
  siding = tx.find<Place>(access.places().where("has_siding"), id)
  _ = error.check_field("siding_id", siding, "names no siding")
}

fn check_bin_type(edit tx: Tx, id: Int) {
  bin_type = tx.one<Int>("select id from {access.bin_types()} where id = {id}")
  _ = error.check_field("bin_type_id", bin_type, "names no type of bin")
}

fn check_cut_at(cut_at: CutAt) {
  if cut_at > Clock.now() + clock_allowance {
    fail error.with_field(error.bad_request("is in the future"), "cut_at")
  }
}

data NewReport is Json { siding_id: Int, bin_type_id: Int, bins: SomeBins, cut_at: CutAt }

fn add_report(grower: Grower, edit tx: Tx, new: NewReport) -> Created<Added> {
  check_siding(edit tx, new.siding_id)
  check_bin_type(edit tx, new.bin_type_id)
  check_cut_at(new.cut_at)

  reports = access.own_reports(grower)
  check_quota(edit tx, reports.read_only(), grower.id)
  Created(row.required(tx.execute_one<Added>("""
    insert into {reports} (grower_id, siding_id, bin_type_id, cut_at, bins)
    values ({grower.id}, {new.siding_id}, {new.bin_type_id}, {new.cut_at}, {new.bins}) returning id
    """)))
}

// ## Corrections

// A field that's left out stays as it is. A count of 0 withdraws the report.
data Correction {
  siding_id: Int? = none,
  bin_type_id: Int? = none,
  bins: Bins? = none,
  cut_at: CutAt? = none,
}

Correction is Json { null_is_none = false }

spec fn Report.keeps_taken_bins(self, new: Correction) -> Bool {
  (@booked == 0 and @collected == 0)
    or ((new.bins else @bins) >= @booked + @collected
      and (new.siding_id is none or new.siding_id == @siding_id))
}

fn Report.corrected(self, new: Correction) -> Report {
  // A field that's sent is taken, and one that's left out stays, as do the id and the grower.
  claim if succeeds {
    result.id == @id
      and result.grower_id == @grower_id
      and result.siding_id == (new.siding_id else @siding_id)
      and result.bin_type_id == (new.bin_type_id else @bin_type_id)
      and result.bins == (new.bins else @bins)
      and result.cut_at == (new.cut_at else @cut_at)
  }

  // No bin that a run has taken is lost or moved, and nothing else is refused.
  claim succeeds == @keeps_taken_bins(new)
  claim if succeeds {
    result.booked == @booked
      and result.collected == @collected
      and result.waiting + result.booked + result.collected == result.bins
  }

  taken = @booked + @collected
  bins = new.bins else @bins
  if bins < taken {
    fail error.conflict("{taken} of its bins are booked or collected", code: "bins_taken")
  }

  siding_id = new.siding_id else @siding_id
  if taken > 0 and siding_id != @siding_id {
    fail error.conflict(
      "{taken} of its bins are booked or collected, so its siding can't change",
      code: "bins_taken",
    )
  }

  Report {
    ..self,
    siding_id,
    bin_type_id: new.bin_type_id else @bin_type_id,
    cut_at: new.cut_at else @cut_at,
    bins,
    waiting: bins - taken,
  }
}

fn correct_report(caller: GrowerOrOfficer, edit tx: Tx, id: Int, new: Correction) -> Report {
  if new == Correction {} {
    fail error.bad_request("a correction needs at least one field")
  }

  reports = access.reports_seen_by(caller)
  report = error.found(tx.find<Report>(reports, id))
  if new.siding_id is some(siding_id) { check_siding(edit tx, siding_id) }
  if new.bin_type_id is some(bin_type_id) { check_bin_type(edit tx, bin_type_id) }
  if new.cut_at is some(cut_at) { check_cut_at(cut_at) }

  after = report.corrected(new)
  if report.waiting == 0 and after.waiting > 0 {
    check_quota(edit tx, reports.read_only(), report.grower_id)
  }

  row.required(tx.execute_one<Report>("""
    update {reports}
    set siding_id = {after.siding_id}, bin_type_id = {after.bin_type_id}, cut_at = {after.cut_at},
      bins = {after.bins}
    where id = {id} returning *
    """))
}

// ## Bins that runs take

// Turns off table scans and compiling for the rest of the transaction, including the checks that
// the database makes as it commits. Postgres's statistics can't know of rows that were just added.
// Going by earlier runs, it may scan a whole table for each report, or stop to compile a small sum.
fn prefer_indexes_until_commit(edit tx: Tx) {
  tx.execute("set local enable_seqscan = off")
  tx.execute("set local jit = off")
}

// Brings the totals of a run's reports up to date. The database refuses a change that forgets to.
// This also changes how Postgres runs every later statement in the caller's transaction.
pub fn recount(edit tx: Tx, officer: Officer, run_id: Int) {
  prefer_indexes_until_commit(edit tx)
  (pickups, collections) = (access.pickups(officer), access.collections(officer))
  tx.execute("""
    update {access.all_reports(officer)}
    set booked = (
        select coalesce(sum(pickup.bins), 0)
        from {pickups} join {access.runs(officer)} on run.id = pickup.run_id
        where pickup.report_id = report.id and run.status = 'booked'),
      collected = (
        select coalesce(sum(collection.bins), 0) from {collections}
        where collection.report_id = report.id)
    where id in (
      select pickup.report_id from {pickups} where pickup.run_id = {run_id}
      union select collection.report_id from {collections} where collection.run_id = {run_id})
    """)
}
