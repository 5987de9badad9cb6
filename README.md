# Locomotives for Cane Runs

This is an HTTP service, on Postgres, for a railway that carries sugarcane to a mill. A train grows heavier and longer each time that it picks up cane, and the service finds the locomotives that can take it all the way. If none can, it names the limit that's in the way and proposes what to leave, collecting the oldest cane first.

- A **bin** is a wagon of cut cane. Full bins wait at a **siding**, which is a short track beside the line. A grower's **report** says how many are there, and when their cane was cut.
- A **loop** is a second track, where a train waits for another to pass. The whole train has to fit in it.
- A **section** is the track between two places. It may have a bridge limit, which counts the locomotive as well as the bins. It also has a **rating** for each class of locomotive, which is the weight of bins that the class can pull there. Track staff record all of these limits.
- A **run** is one train's journey. Its **stops** are the places on its route, and at each it may collect bins or wait in a loop. A traffic officer proposes a run, reads its **plan**, books a locomotive and bins for it, and completes it when the train comes in.

A train is **safe** if it meets each section's limits with the bins that it has there, and fits each loop where it waits. A locomotive is **free** if it's in service and not on a booked run.

## Planning a run

You need Stet, Postgres 14 or later, and curl 7.82 or later. Run these commands in one shell, from this folder. The first ones start the server on a new, empty database.

```sh
export ADMIN_TOKEN=$(openssl rand -hex 16)
stet build
DATA=$(mktemp -d) kit/bin/with-database tmp/main 2> server.log &
curl -s --retry 30 --retry-delay 1 --retry-connrefused 127.0.0.1:8080/healthz; echo

api() { curl -sS -H "Authorization: Bearer $1" -X "$2" "127.0.0.1:8080$3" ${4:+--json "$4"}; echo; }
account() {
  id=$(api "$ADMIN_TOKEN" POST /accounts "{\"name\":\"$1\",\"role\":\"$2\"}" | tr -dc 0-9)
  api "$ADMIN_TOKEN" POST "/accounts/$id/token" | cut -d'"' -f4
}
track=$(account Trevor track_staff) grower=$(account Gina grower) officer=$(account Tess traffic_officer)
```

Track staff record a siding that's joined to the mill by a 100 t bridge, and a grower reports 17 bins there. An officer then plans a run to fetch them.

```sh
api $track POST /places '{"name":"Creek","has_siding":true,"loop_cm":9000}'
api $track POST /places '{"name":"Mill"}'
api $track POST /sections '{"name":"Creek Bridge","from_id":1,"to_id":2,"bridge_kg":100000}'
api $track POST /classes '{"name":"Clyde 18t","weight_kg":18000,"length_cm":600}'
api $track POST /locomotives '{"name":"Tully","class_id":1,"in_service":true}'
api $track PUT /sections/1/ratings/1 '{"forward_kg":300000,"backward_kg":200000}'
api $track POST /bin-types '{"name":"Standard","weight_kg":6000,"length_cm":300}'

api $grower POST /reports '{"siding_id":1,"bin_type_id":1,"bins":8,"cut_at":"2026-08-03T09:00:00+10:00"}'
api $grower POST /reports '{"siding_id":1,"bin_type_id":1,"bins":9,"cut_at":"2026-08-03T05:00:00+10:00"}'

api $officer POST /runs '{"stops":[{"place_id":2},{"place_id":1,"collects":true,"waits":true},{"place_id":2}]}'
api $officer GET /runs/1/plan
```

The plan offers Tully, and says that Creek Bridge limits the train to 13 bins. It collects all 9 of report 2, whose cane is older, and 4 of report 1. The officer books that train and completes the run, so report 1 ends with 4 bins collected and 4 waiting. The last command stops the server.

```sh
api $officer POST /runs/1/book '{"locomotive_id":1,"pickups":[{"report_id":2,"collect":9},{"report_id":1,"collect":4}]}'
api $officer POST /runs/1/complete
api $grower GET /reports/1
kill $!
```

For real use, `stet release` builds out/, which runs on the Postgres that `DATABASE_URL` names. `HOST` and `PORT` say where it listens, and `HOSTS` lists the names that it answers to.

## What's proved and what's tested

The numbers are those of the rules in NOTES.md. A proof holds for any route, locomotives and bins, but it starts once they've been read from the database, and ends at the reply or at the rows that are handed back to it. It can't see what a SQL statement does, and says nothing of a request that panics or runs out of time.

**These are proved.**
- A plan offers just the free locomotives that are safe with its load, and gives each other a limit that it would break (1, 2). Its counts, weights and lengths are true, and the bins collected and left add up to those waiting (3).
- A plan says that it collects everything exactly if a free locomotive safely can, and then it leaves no bin. It gives up only if none could run the route even with no bins (4).
- No free locomotive could safely collect more from one report without collecting less from one that's at least as old (5).
- If there's a free locomotive and none can collect everything, the plan names a limit. One of the bins that are left would break it, even with no younger cane on the train, or else it stops a locomotive that has no bins (6).
- When several trains share the bins, each is safe and has a different free locomotive, and every bin is on just one train or is left (1 to 3). None of them could take a bin that's left, even with its younger cane taken off (5), and any limit that's named is really in the way (6).
- A booking hands the database exactly the locomotive and bins that were asked for. Whatever code books a run, the locomotive is free, the bins are waiting, the train is safe, and each place where it collects is still a siding (1 to 3, 10). The check of the train never refuses one that meets all of that and lists each report once.
- A booked run gets a warning exactly if its train isn't safe, its locomotive is out of service, or it has bins booked at a closed siding. All that the warning says is true (9).
- Bins are recorded as collected only for a booked run. They're exactly those that were listed, or with no list those that were booked, and no more than were found to be available (3). The completion's reply names a limit exactly if that train wasn't safe.
- A correction takes the fields that are sent, keeps the others, and never loses or moves a bin that a run has taken (3).

**These are checked as the server runs.** The database refuses any change after which a report's bins wouldn't add up (3), a locomotive would be on two booked runs (3), or a run's record would be edited or the run reopened (8). The top of src/database.stet lists all of its rules. A plan or a booking fails with 500 if what it reads doesn't fit together, as when a route lacks a section.

**These are only tested.**
- Reading and saving rows is only tested, as is acting on the right run and booking only a proposed one. So is that proposing or ending a run books nothing.
- For a completion, it's only tested whether it has a list, which bins are available, and where they join the train. Copying warnings into replies is only tested, as is checking a correction's fields and the grower's quota (12).
- How ties are settled is only tested, as is which limit is named when there are several, and that a plan is refused at a closed siding (10).
- A reply with too few trains would meet the proofs. It's only tested that the reply has as many as it should, with the right locomotives and each one's own plan, and that trains are booked all together or not at all (11).
- It's only tested that plans, warnings and completions follow a correction (9, 12), and that a run's record shows what was saved (8).
- Who may do what (7) is tested by trying each role on every route. Races, retries, crashes and upgrades are tested too.

The tests include random railways, whose replies are compared with a slow model that tries every load. test/largest.py runs 200 stops, 20 classes and 10,000 reports through the built server, where a plan takes about a second.

## What it doesn't do

- Runs have no times, so several trains can be booked to wait in a loop that holds one.
- A train sets nothing down, even at the mill.
- One older bin outranks any number of younger ones, both in loading a train and in choosing a locomotive. The grower's time of cutting is trusted, so a mistyped year can put a report first.
- A completion is final, and an officer can't report bins for a grower.
- Nothing warns of unbooked cane at a closed siding.
- An admin can get a token for any other account, apart from account 1.
- An unknown name in a query is ignored, and `/healthz` doesn't check the database.
- Several trains are loaded in turn, which may not find the fewest trains or leave the fewest bins.
- A booking, a completion, or all the trains that are sent together, can list only about 60,000 reports. A longer list gets 413, even if it was planned.

## The API

Weights are whole kilograms, lengths are whole centimetres, and stops count from 0. A list takes `limit` and `after`, which is the last page's `next`. A write that's repeated within a day with the same `Idempotency-Key` header is done once, except that each request for a token makes a new one.

| Who | Requests |
|-|-|
| `admin` | `GET /accounts`, `POST /accounts`, `POST /accounts/:id/token` |
| `track_staff` | `POST /places`, `/sections`, `/classes`, `/locomotives` and `/bin-types`, `PUT` on each with `/:id`, and `PUT /sections/:id/ratings/:class_id` |
| Anyone who's signed in | `GET` on each of those five lists, and `GET /sections/:id/ratings` |
| `grower` | `POST /reports` |
| `traffic_officer`, or a `grower` for their own | `GET /reports?siding_id=&open=`, `GET /reports/:id`, `PATCH /reports/:id` |
| `traffic_officer` | `POST /runs`, `GET /runs?status=`, `GET /runs/:id`, `GET /runs/:id/plan`, `GET` and `POST /runs/:id/trains`, `POST /runs/:id/book`, `/complete` and `/cancel`, and `GET /warnings` |
| Anyone | `GET /healthz` |

**Accounts.** A new token ends the account's last one. Account 1's token is `ADMIN_TOKEN`, and is replaced only by changing that.

**The railway.** A `PUT` needs and replaces every field except a section's ends, and a missing one gets 400 with its name in `field`. `loop_cm` is null if there's no loop, and `bridge_kg` if there's no bridge. A rating's `forward_kg` is from `from_id` to `to_id`, and a class may not run in a direction whose rating is null or missing. A bin's weight is that of a full one.

**Corrections.** `PATCH /reports/:id` takes one or more of `siding_id`, `bin_type_id`, `cut_at` and `bins`, and replies with the whole report. Each is checked as in a new report, except that 0 bins withdraws it. While any of its bins are booked or collected, a new siding or a count below those bins gets 409 `bins_taken`.

**Plans.** A run is `proposed`, `booked` and then `completed`, unless it's `canceled`. Only a proposed run has a plan, which saves nothing. With `?locomotive_id=`, it's that locomotive's *own plan*, made as if no other were free. If the run collects at a place that's no longer a siding, a plan or a booking gets 409 `siding_closed`, which names the first such stop.

| Field | Meaning |
|-|-|
| `outcome` | It's `collects_all`, `leaves_bins` or `no_locomotive`. |
| `locomotives` | These are free, and safe with the planned load. |
| `unsuitable` | Each other free locomotive has the first `limit` that it would break, and `could_collect`, the number of bins in its own plan. |
| `limiting` | This stops a train from taking every bin, or is null. Its `kind` is `bridge`, `haul` for a rating, `loop_length` or `unrated`. |
| `bins` | Those `reported` are still waiting where the run collects, and each is `collected` or `left`. |
| `pickups` | Each report has the bins to `collect` and to `leave`, and the oldest is first. |
| `train` | Each stop has the number, weight and length of the bins behind the locomotive as it leaves. |

**Several trains.** `GET /runs/:id/trains` shares the bins among up to 10 trains, which each run the whole route, and saves nothing. Each takes its locomotive's own plan for the bins that the earlier ones leave. That locomotive is the lightest unused one that a plan would offer, and then the one with the lowest id. `?locomotive_ids=3,1` names 1 to 10 to use instead, in that order. One that would take no bins gets no train. The reply has `trains`, with each one's `pickups`, `limiting` and `train`, then `bins` for them all, and what's `left` of each report.

`POST /runs/:id/trains` takes `trains`, a list of 1 to 10 bookings, and replies with their `runs`. The first is booked on this run, and each other on a new run with the same stops. Each is judged as if those before it were booked. If one is refused, `field` names it, as in `trains[1]`, and none is booked.

**Completions.** A completion may send `pickups`, as a booking does, to list everything that really came in. With no list, the run came in as booked, and booked bins that a list leaves out go back to waiting. No limit refuses a completion, but its reply's `over_limit` is the first that the real train breaks, as limits now stand.

The list may name any report at a place that the route leaves, even a closed siding, for up to what this run booked from it plus what it has waiting. Any other bins get 409 `not_waiting`. If the run wasn't due to collect at that place, the bins count as joining at the last stop that leaves it, before any wait. That's a guess, so if the crew took them on an earlier pass, `over_limit` may miss a limit.

**Records.** `GET /runs/:id` has the `pickups` that were booked, and those that were `collected`, which is null until the run is completed. `booked_as` and `collected_as` give each of those reports' `siding_id` and `bin_type_id` as they were at the time.

**Warnings.** A run stays booked when a limit is lowered, its locomotive is withdrawn, a siding is closed or a bin type is corrected. `GET /warnings` lists those that then can't go. Each has `over_limit`, the first limit that its train now breaks, `out_of_service`, and the `closed_sidings` where it has bins booked. `GET /runs/:id` has the same three, which are null, false and empty unless the run is booked.

## Where things are

- src/train.stet has the rule for a safe train. src/loading.stet loads one class of locomotive, src/choose_load.stet chooses among the classes, and src/choose_trains.stet does that for several trains.
- src/plan_endpoint.stet and src/trains_endpoint.stet reply with those choices. Other requests are in files named for their subjects, such as src/bookings.stet, src/completions.stet and src/warnings.stet. Each claim is beside its code, and those about all requests are in src/main.stet.
- src/scenes/ tests the server, with helpers from src/fixtures/. src/railway.tests builds the random railways, and src/model.tests is the model.
- .ci/run runs the proofs and tests. test/rows_read.py is among them, and checks that a large run stays cheap for Postgres. slow/large_run.py times one, and is run by hand. Both need `psql`.
