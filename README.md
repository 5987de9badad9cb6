# Locomotives for Cane Runs

An HTTP service, on Postgres, that finds the locomotives able to complete a cane collection run. It follows the train's weight and length from siding to siding, against each section's bridge limit, the load that each class can pull there, and each loop where the train waits. If no locomotive can take everything, it names the limiting section and proposes which bins to leave, collecting the oldest cane first. It can also share the bins among several trains, and book those together.

## Running it

Postgres 14 or later has to be installed.

    export ADMIN_TOKEN=$(openssl rand -hex 16)
    stet run        # serves http://127.0.0.1:8080, on a development database
    stet release    # builds out/, which runs on the Postgres that DATABASE_URL names

`HOST`, `PORT` and `HOSTS` say where it listens and which names it answers to. With the server running on an empty database, and the same `ADMIN_TOKEN`:

```sh
api() { curl -sS -H "Authorization: Bearer $1" -X "$2" "127.0.0.1:8080$3" ${4:+--json "$4"}; echo; }
account() {
  id=$(api "$ADMIN_TOKEN" POST /accounts "{\"name\":\"$1\",\"role\":\"$2\"}" | tr -dc 0-9)
  api "$ADMIN_TOKEN" POST "/accounts/$id/token" | cut -d'"' -f4
}
track=$(account Trevor track_staff) grower=$(account Gina grower) officer=$(account Tess traffic_officer)

api $track POST /places '{"name":"Creek","has_siding":true,"loop_cm":9000}'
api $track POST /places '{"name":"Mill"}'
api $track POST /sections '{"name":"Creek Bridge","from_id":1,"to_id":2,"bridge_kg":100000}'
api $track POST /classes '{"name":"Clyde 18t","weight_kg":18000,"length_cm":600}'
api $track POST /locomotives '{"name":"Tully","class_id":1,"in_service":true}'
api $track PUT /sections/1/ratings/1 '{"forward_kg":300000,"backward_kg":200000}'
api $track POST /bin-types '{"name":"Standard","weight_kg":6000,"length_cm":300}'

api $grower POST /reports '{"siding_id":1,"bin_type_id":1,"bins":8,"cut_at":"2026-08-03T09:00:00+10:00"}'
api $grower POST /reports '{"siding_id":1,"bin_type_id":1,"bins":9,"cut_at":"2026-08-03T05:00:00+10:00"}'

api $officer POST /runs '{"stops":[{"place_id":2},{"place_id":1,"collects":true,"waits":true},{"place_id":2}]}'
api $officer GET /runs/1/plan  # Creek Bridge limits it: collect 9 of report 2 and 4 of report 1, and leave 4
api $officer POST /runs/1/book '{"locomotive_id":1,"pickups":[{"report_id":2,"collect":9},{"report_id":1,"collect":4}]}'
api $officer POST /runs/1/complete
api $grower GET /reports/1     # 8 bins: 4 waiting and 4 collected
```

## Routes

Weights are whole kilograms, and lengths whole centimetres. A list takes `limit` and `after`, which is the last page's `next`. A write that's repeated with the same `Idempotency-Key` header within a day is done once, except that each request for a token makes a new one.

| Who | Routes | Notes |
|-|-|-|
| `admin` | `GET /accounts`, `POST /accounts`, `POST /accounts/:id/token` | The list has each account's `id`, `name` and `role`. A new token ends the last one. Account 1's token is `ADMIN_TOKEN`, and is replaced only by changing that |
| `track_staff` | `POST /places`, `/sections`, `/classes`, `/locomotives` and `/bin-types`, and `PUT` on each with `/:id` | Anyone who's signed in may `GET` these lists. `PUT` needs and replaces all the fields, except a section's ends. A missing one gets 400, with its name in `field`. `loop_cm` is null if there's no loop, and `bridge_kg` if there's no bridge. A bin's weight is that of a full one |
| `track_staff` | `PUT /sections/:id/ratings/:class_id` | The weight of bins that the class can pull. It needs both `forward_kg`, which is from `from_id` to `to_id`, and `backward_kg`. A null means that the class may not run that way. Anyone who's signed in may `GET /sections/:id/ratings` |
| `grower` | `POST /reports` | |
| `grower`, `traffic_officer` | `GET /reports?siding_id=&open=`, `GET /reports/:id`, `PATCH /reports/:id` | A grower reaches only their own. `PATCH` is a correction, which is described below |
| `traffic_officer` | `POST /runs`, `GET /runs?status=`, `GET /runs/:id`, `GET /runs/:id/plan?locomotive_id=` | A run's record is described below. A plan saves nothing. With `locomotive_id`, it's that locomotive's *own plan*, made as if no other were free. If a run collects at a place that's no longer a siding, its plan and any booking get 409 `siding_closed`, naming the first such stop |
| `traffic_officer` | `POST /runs/:id/book`, `/complete` and `/cancel` | A run is `proposed`, `booked`, and then `completed`, unless it's `canceled`. A completion is described below |
| `traffic_officer` | `GET /runs/:id/trains?locomotive_ids=`, `POST /runs/:id/trains` | Plans or books several trains for a proposed run, as described below |
| `traffic_officer` | `GET /warnings` | Booked runs that can't go. Each has `over_limit`, the first limit that its train now breaks, or null; `out_of_service`, for its locomotive; and `closed_sidings`, the places where it has bins booked that are no longer sidings. `GET /runs/:id` has the same three, which are null, false and empty unless the run is booked |
| Anyone | `GET /healthz` | |

A correction has any of `siding_id`, `bin_type_id`, `cut_at` and `bins`, and its reply is the whole report.
- A field that's left out stays as it is. A null, or a body with none of them, gets 400.
- Each that's sent is checked as in a new report, except that `bins` may be 0, which withdraws the report. So a report at a closed siding can be corrected or moved away, if that siding isn't sent.
- The report keeps its id and its grower, and so its turn among cane of the same age.
- **While any of its bins are booked or collected, its siding can't change,** and its count can't go below those bins. That gets 409 `bins_taken`. Cancel the run first, or lower the count and report the rest again.
- Its bin type can always be corrected. A run that has booked its bins stays booked, and that run's warning and its completion's `over_limit` go by the corrected type.

A completion may have a body with `pickups`, in the form of a booking's, to say what really came in. With no body, or no `pickups`, the run came in as booked.
- The list is everything that came in, and may be empty. Booked bins that it leaves out go back to waiting.
- It may name any report at a place that the route leaves, even a later report, or one at a closed siding. A report can give what this run booked from it, plus what it has waiting. More gets 409 `not_waiting`, as do bins from any other place, and a report that's listed twice gets 400.
- If the run wasn't due to collect at that place, its bins count as joining the train at the last stop that leaves it, before any wait. **That's a guess.** If the crew took them on an earlier pass, the train may have broken a limit that `over_limit` doesn't show.
- No limit refuses it. The reply's `over_limit` is the first limit on the route that the real train breaks, as limits now stand, or null.

A run's record, in `GET /runs/:id`, is never changed by a correction.
- `pickups` are as they were booked, and `collected` is what came in, or null unless the run is completed.
- `booked_as` has the `report_id` of each item of `pickups`, in the same order, with that report's `siding_id` and `bin_type_id` when the run was booked. `collected_as` does the same for `collected`, as they were when the run was completed, and is null until then.
- A run from before those two fields existed has what its reports said at the upgrade.

A plan has:

| Field | Meaning |
|-|-|
| `outcome` | `collects_all`, `leaves_bins` or `no_locomotive` |
| `locomotives` | The free locomotives that can pull the planned load |
| `unsuitable` | The other free ones, each with the first limit that it would break with that load, and `could_collect`, the number of bins in its own plan |
| `limiting` | What stops a train from taking every bin, or null. Its `kind` is `bridge`, `haul`, `loop_length` or `unrated`, and `stop` counts from 0 |
| `bins` | Those `reported` and still waiting where the run collects, and how many are `collected` and `left` |
| `pickups` | How many to `collect` and to `leave` from each report, oldest first |
| `train` | The bins behind the locomotive after each stop, with their weight and length |

`GET /runs/:id/trains` shares the waiting bins among up to 10 trains, each with a different free locomotive, and saves nothing. Each runs the whole route by itself.
- Trains are loaded in turn. Each takes its locomotive's own plan for the bins that the earlier ones leave. **Loading in turn may not find the fewest trains, or leave the fewest bins.**
- Each has the lightest of the unused locomotives that a plan of those bins would offer, and then the one with the lowest id. Planning stops when the next train would have no bins.
- With `locomotive_ids=3,1`, only those are used, in that order, and one that would take no bins gets no train. The list has 1 to 10 different ids. Here and in a plan, a malformed id gets 400, and a locomotive that's unknown or not free gets 409 `not_free`.

| Field | Meaning |
|-|-|
| `trains` | Each has `locomotive_id`, `name`, `pickups`, and the `limiting` and `train` of its own plan. Its `pickups` are in a booking's form, oldest first, without zeros |
| `bins` | As in a plan, for all the trains together |
| `left` | The `report_id`, `siding_id`, `cut_at` and `leave` of each report that would still have bins waiting, oldest first |

`POST /runs/:id/trains` takes `trains`, a list of 1 to 10 bookings, each with just `locomotive_id` and `pickups`. They needn't be the planned ones.
- The first is booked on this run, and each other on a new run with the same stops. The reply's `runs` has a booking's reply for each, in order. From then on they're ordinary runs.
- Each is judged as a booking would be once those before it were booked. The first that's refused gives the reply its status and code, with a `field` such as `trains[1]`, counting from 0. Then none is booked, and no run is made.

## What's proved and what's tested

The numbers are those of the rules in NOTES.md. A train is *safe* if it meets every bridge and haul limit with the bins that it has at that point, and fits every loop where it waits. A locomotive is *free* if it's in service and not on a booked run. The *full train* has every bin that's waiting where the run collects.

**Proved of a plan's reply,** for any route, free locomotives and waiting bins:
- Each free locomotive is offered if it's safe with the planned load. Otherwise it's listed as unsuitable, with a limit that it breaks (1, 2).
- Bins collected and bins left equal the bins waiting, for each report and in total. `train` has the true number, weight and length of the bins after each stop (3).
- The outcome is `collects_all` exactly if a free locomotive can safely collect everything. Then no bin is left, and each such locomotive is offered. It's `no_locomotive` exactly if none could run the route even with no bins (4).
- The oldest cane goes first. No free locomotive could safely collect more from one report without collecting less from one that's at least as old (5).
- If a bin is left, no younger bin that's at least as heavy and as long is taken from its siding or an earlier one (5).
- If there's a free locomotive and none can collect everything, a limit is named, and otherwise none is. The full train would break it behind one of the free locomotives, and its kind, place, section and figures are true.
- That limit is really in the way. Behind a locomotive that's offered, one of the bins that are left would break it, even with no younger cane on the train. If none is offered, it stops a locomotive that has no bins (6).
- An unsuitable locomotive's `could_collect` is the number of bins that a plan collects when no other is free.

**Proved of the reply for several trains,** whether or not their locomotives are named:
- There are at most 10. Each has some bins, and a different free locomotive whose own class is safe with them. Its `pickups` are just those bins, and its `train` is true of them (1 to 3).
- Each report's bins on the trains and in `left` add up to those that it has waiting, and so do the totals in `bins` (3).
- If a report has bins left, no train would be safe with one more of them, even with its younger cane taken off (5).
- A train has a `limiting` exactly if it leaves some of the bins that were waiting at its turn. That limit is really in the way, and its figures are true (6).

A reply with too few trains, or none, would meet all of those. Two more rules are proved of the code that loads the trains, but it's only tested that the reply follows them:
- If locomotives are named, no others are used.
- If none are named, there are fewer than 10 trains only when no other free locomotive could safely take a bin.

**Proved of a booking:**
- The locomotive and the bins that are saved are exactly those that the officer asked for. The locomotive is free, and the bins are waiting where the run collects (3). Each pickup is saved with the siding and bin type that were read for its report.
- The train is safe, by the limits as they stand when it's booked (1, 2).
- Every place where the run collects is still a siding (10).
- The check of the train never refuses a safe one whose locomotive is free and whose bins are waiting, if each report is listed once.
- When trains are sent together, each that's saved is one that the officer sent, and the three points just above hold for it. The reply has each train's locomotive, in order.

An HTTP route that's added later can't book an unsafe train either, since only the code that books, proposes or ends a run may change one. That proposing and ending don't book a locomotive is only tested.

**Proved of a warning:**
- A run has one exactly if it's booked, and its train is no longer safe, its locomotive is out of service, or it has bins booked at a closed siding (9).
- Its `over_limit` is set exactly if the train isn't safe, and names a limit that the train breaks. `out_of_service` is as it was read, and `closed_sidings` has just those places, in route order. Copying these into `GET /warnings` and `GET /runs/:id` is only tested.

**Proved of a completion:**
- Only a booked run's bins are recorded, and no other code records any.
- The bins that are saved are exactly those that the officer listed, or with no list, those that were booked, with the siding and bin type that were read for each report. No report gives more bins than it has available. Working that number out, as what this run booked from it plus what it has waiting, is only tested (3). So are which places may give bins, and the stop where those join the train.
- The reply's `over_limit` is set exactly if the train that was saved isn't safe, and names a limit that it breaks.

**Proved of the code that applies a correction to a report:**
- Each field that's sent is taken. Those left out stay, as do the id, the grower, and the booked and collected bins, and the bins still add up (3).
- It refuses exactly if the count would be less than the booked and collected bins, or if there are some and the siding would change (8). Checking the fields and the grower's quota, and saving the result, are only tested.

**Where the proofs stop.** They start once the request, and the route, locomotives and bins, have been read. They end at the reply before it's written as JSON, or at the rows that are handed to the database. So they show that what a booking or a completion saves is right, but not that it does get saved. They can't see what a SQL statement does, and say nothing of a request that panics or runs out of time.

**Checked each time that a plan or a booking reads the database:** every stop but the last has a section, no bins are collected at the last, no report, locomotive or class is read twice, and the classes are just those of the free locomotives. A completion checks that no listed report is read twice. Otherwise the request fails with 500.

**Checked by the database at every change:**
- Each report's waiting, booked and collected bins add up to its count, and agree with what booked runs hold and completed runs brought in (3).
- A booked or completed run has a locomotive, which can't be swapped, and the bins that it booked from a report can't be edited or deleted. Nothing can be added to an ended run's booking, and what came in can't be edited, deleted or added to. That covers the sidings and bin types on record (8). A run's status never goes back, and an ended run's never changes (8).
- A report's siding doesn't change while it has bins booked or collected (8).
- A locomotive is booked on one run at a time, and no run collects where no section follows.
- Account 1 has no token but `ADMIN_TOKEN`.

**Only tested:**
- That a request acts on the run that it names, that only a proposed run is booked, and telling a completion that has a list from one that hasn't.
- Reading from the database, saving a booking or the end of a run, and the list of warnings. src/railway.tests builds random railways through the routes, books and completes runs, changes limits and closes sidings, and compares the replies with a model. Those have ratings that differ by direction, places that are passed twice, reports that are split between runs, and two types of bin.
- Which limit is named when several are in the way, that an unsuitable locomotive's, a warning's or a completion's limit is the first on the route, and how ties are settled. The model, in src/model.tests, tries every load, including where a loop or a rating is missing.
- Which locomotive each of several trains gets, and that a named one gets a train if it can take a bin. That each train's load and limit are exactly those of its own plan, and the `siding_id` and `cut_at` in `left`. That `locomotive_id` and `locomotive_ids` are read and obeyed. The random railways compare these with the model.
- That trains which are sent together are all booked or none is, that planned ones are accepted, that each new run has the same stops, and which train a refusal names (11). That they share no locomotive or bin is tested, and the database's checks above also refuse it (3).
- That a plan gets `siding_closed` just when it should, and which stop is named (10). That no limit refuses a completion.
- That plans treat corrected bins as if they had been reported that way (12), and that a refused correction changes nothing (12). The random railways correct reports between other changes, and compare the plans, runs and reports with the model.
- That a warning and a completion go by a corrected bin type (9), and that `booked_as` and `collected_as` show what was saved (8). The random railways compare these too.
- That runs which were completed before `collected` existed came in as booked, and that runs from before `booked_as` have what their reports said at the upgrade.
- That every `PUT` needs each of its fields.
- Who may do what (7). Each role is tried on every route, including any that's added. Two tests check that a grower's replies are the same whatever another has reported, apart from a new report's id.
- Races, retries and crashes.
- A large input. test/largest.py runs 200 stops, 20 classes and 10,000 reports through the built server, where a plan takes about a second, and so does planning ten trains. Nothing limits how many reports a route has, but a booking, a completion, or all the trains that are sent together, can list only about 60,000. A longer list gets 413, even if it was planned.
- A large run on a database that has only seen small ones. test/rows_read.py checks that the rows which Postgres reads stay in proportion to the pickups. slow/large_run.py, which is run by hand as it describes, completes 40,000 pickups, which takes about 6 s. Both need `psql`.

The rule for a safe train is in src/train.stet, and src/loading.stet and src/choose_load.stet choose the load, which src/choose_trains.stet does for each of several trains. The claims on a plan's reply are in src/plan_endpoint.stet, those on several trains in src/trains_endpoint.stet and src/choose_trains.stet, those on a booking or a completion in src/bookings.stet, src/completions.stet and src/main.stet, those on a warning in src/warnings.stet, and those on a correction in src/reports.stet. NOTES.md has the open questions and the smaller rules.
