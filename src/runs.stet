// A run and its status. It's made in proposals.stet, booked in bookings.stet, and then completed in
// completions.stet, unless it's canceled here.
import error
import json { Json }
import sql { Row }
import server/db { Page, Tx }
import server/http
import server/verbs { Verbs }
import ./access { Officer }
import ./api { Paging }
import ./reports

pub fn add_routes(edit router: http.Router<Text>) {
  router.read("GET /runs", list_runs)
  router.change("POST /runs/:id/cancel", cancel)
}

pub type Status = proposed | booked | completed | canceled
pub Status is Json
pub Status is Row

pub data Run is Row { id: Int, status: Status, locomotive_id: Int? }
pub Run is Json { writes_null = true }

pub fn find(edit tx: Tx, officer: Officer, id: Int) -> Run {
  error.found(tx.find<Run>(access.runs(officer), id))
}

pub fn Run.must_be(self, status: Status) {
  if @status != status {
    fail error.conflict("the run is {@status}, and not {status}", code: "wrong_status")
  }
}

pub fn Run.booked_locomotive(self) -> Int {
  @locomotive_id else panic("a constraint gives a booked run a locomotive")
}

// ## Listing

data Filter is http.Query { status: Status? = none }

fn list_runs(officer: Officer, filter: Filter, paging: Paging) -> Page<Run> {
  var rows = access.runs(officer)
  if filter.status is some(status) { rows = rows.where("status = {status}") }
  db.page<Run>(rows, "id", paging.page())
}

// ## Ending

fn cancel(officer: Officer, edit tx: Tx, id: Int) -> Run {
  run = find(edit tx, officer, id)
  if run.status is :completed | :canceled {
    fail error.conflict("the run is already {run.status}", code: "wrong_status")
  }

  end(edit tx, officer, run, :canceled, none)
}

// Cancels or completes a run. Its bins are no longer booked, so any that weren't collected go back
// to waiting.
pub fn end(edit tx: Tx, officer: Officer, run: Run, status: Status, collected_bins: Int?) -> Run {
  tx.must_change("""
    update {access.runs_to_edit(officer)} set status = {status}, collected_bins = {collected_bins}
    where id = {run.id}
    """)
  reports.recount(edit tx, officer, run.id)
  Run { ..run, status }
}
