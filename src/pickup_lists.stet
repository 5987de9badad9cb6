// A list of the bins that a train takes from each report, as it's sent, shown and saved.
import error
import json { Json }
import sql { Row }
import server/http
import ./train { Lot, Pickup }
import ./units { Bins }

// ## In requests and replies

// A list has each report that a run collects from, and there may be thousands.
pub const request_limits = http.Options { max_body: 2 << 20, cpu: 2s }

// Some of a report's bins, in a booking, a completion, a planned train or a run's record.
pub data ListedPickup is Json { report_id: Int, collect: Bins }

// No report is listed twice, and each one's lot has at least the bins that are asked for.
pub spec fn are_available(wanted: [ListedPickup], lots: [Lot]) -> Bool {
  wanted.all_distinct(each => each.report_id) and every each in wanted {
    each.collect == 0
      or any lot in lots { lot.report_id == each.report_id and each.collect <= lot.bins }
  }
}

// The load has the bins that were asked for and no others, weighed as their reports say.
pub spec fn is_as_wanted(load: [Pickup], wanted: [ListedPickup], lots: [Lot]) -> Bool {
  asked = wanted.filter(each => each.collect > 0)
  load.size == asked.size and every at, pickup in load {
    lots.has(pickup.lot)
      and pickup.lot.report_id == asked[at].report_id
      and pickup.collect == asked[at].collect
  }
}

// Refuses a list that has a report twice, or more bins than its lot has.
pub fn load_for(wanted: [ListedPickup], lots: [Lot]) -> List<Pickup> {
  proved require lots.all_distinct(lot => lot.report_id)
  claim succeeds == are_available(wanted, lots)
  claim if succeeds { is_as_wanted(result, wanted, lots) }

  by_report = Map.of(lots, lot => (lot.report_id, lot))
  var load = List<Pickup>(), seen = Set<Int>()
  for done, ListedPickup { report_id, collect } in wanted {
    invariant every id: Int {
      seen.has(id) == any at in 0..done { wanted[at].report_id == id }
    }

    invariant are_available(wanted[..done], lots)

    if seen.has(report_id) { fail error.bad_request("report {report_id} is listed twice") }
    seen.add(report_id)
    if collect == 0 { continue }

    if by_report.get(report_id) is some(lot) and collect <= lot.bins {
      load.push(Pickup { lot, collect })
    } else {
      fail error.conflict(
        "report {report_id} doesn't have {collect} bins waiting where this run collects",
        code: "not_waiting",
      )
    }
  }

  load
}

// ## In the database

// A row of what a run booked, or of what it brought in. It has its own copy of the siding and the
// bin type, since the report may be corrected later.
pub data PickupRow is Row {
  run_id: Int,
  report_id: Int,
  bins: Int,
  siding_id: Int,
  bin_type_id: Int,
}

pub fn PickupRow.listed(self) -> ListedPickup {
  ListedPickup { report_id: @report_id, collect: @bins }
}

pub spec fn are_rows_of(rows: [PickupRow], run_id: Int, load: [Pickup]) -> Bool {
  rows.size == load.size and every at, row in rows {
    row.run_id == run_id
      and row.report_id == load[at].lot.report_id
      and row.bins == load[at].collect
      and row.siding_id == load[at].lot.siding_id
      and row.bin_type_id == load[at].lot.bin_type_id
  }
}

pub fn rows_of(run_id: Int, load: [Pickup]) -> List<PickupRow> {
  load.map(pickup => {
    Lot { report_id, siding_id, bin_type_id, .. } = pickup.lot
    PickupRow { run_id, report_id, bins: pickup.collect, siding_id, bin_type_id }
  })
}
