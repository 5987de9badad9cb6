# Reviews

## 2027-01-07, at e439501

**No bug was found.**

### What was tried
All of it went through the built server, on Postgres.
- **A separate model.** 250 random railways had 60 changes each: reports, corrections, plans, several trains, completions, cancellations, and changes to ratings, loops, sidings, classes and bin types. Routes passed places twice, and times of cutting often tied. Every load, choice of locomotive, count and warning agreed with a model that adds one bin at a time.
- **Odd input.** Times from the year 0 to 9999, a leap second and nanoseconds; nulls, repeated and unknown fields, and the largest ids; names with emoji, a NUL or SQL; malformed queries and cursors. README.md's example does as it says.
- **Strangers and repeats.** No token, a wrong one, another grower's report, and an `Idempotency-Key` that's reused by another grower or with another body.
- **Many callers, and restarts.** 40 growers reported and corrected while 4 officers booked and ended runs, and the server was killed twice. No report was lost or doubled, and every bin added up. Ten trains with 10,000 pickups were booked in under 5 s while growers sent up to 10 reports a second.
- **The largest input.** With 200 stops, 20 classes and 55,000 reports, a plan took 2 s and booking ten trains 7 s. A list of 60,000 pickups was accepted, and 66,000 got 413.

### For the owner to decide
README.md or NOTES.md names each of these, so none is counted as a bug. Each was seen, and could hurt a user. The worst is first, and the first four use the ticket's railway.
1. **A wrong bin type that's noticed after booking leaves an overweight train with no warning.** Book 24 bins of report 1, and have its grower send `{"bin_type_id":2}`. That gets 409 `bins_taken`, and `GET /warnings` stays empty, though the real train is 258,000 kg on a 200,000 kg bridge. Only the grower sees the refusal. NOTES.md's first remedy, canceling the run, works if an officer is told. Its second, lowering the count to 24, leaves that train booked. The ticket makes no such exception, and this is NOTES.md's open question. Should the correction be taken and the run be warned of, as when track staff change a bin type's weight?
2. **Once any bin has come in, an officer can't correct the rest of its report.** After 20 of report 1's 30 bins are collected, a new siding or bin type for the other 10 gets 409. The officer can lower the count, but gets 403 for reporting them again. Until the grower acts, those bins are either planned wrongly or not at all.
3. **Any grower can jump the queue, even by a slip.** A `cut_at` in the year 0026 is accepted, in a correction too. It moved all 24 places on a train from one grower's cane to another's that was a day younger. Should there be a limit on the age of cane?
4. **A mistaken completion is final.** One that's sent with no body records every booked bin as collected. If some are still at the siding, the run can't be corrected, and an officer can't report them again. Raising the report's count gets them planned, but then they're counted twice.
5. **Several trains can leave cane that the same locomotives could take.** Two locomotives pull 30,000 kg and 20,000 kg. Two older bins of 10,000 kg are waiting, and four younger ones of 7,500 kg. `GET /runs/:id/trains` leaves one bin, and naming the weaker locomotive first leaves none. The reply gives no hint of that.
6. **An admin can act as anyone.** `POST /accounts/:id/token` gave the admin a working traffic officer's token, although "an admin only manages accounts". The officer's own token ends, so they would notice.

### What's called proved
These slips were made together in a scratch copy, and every claim was still proved. The committed code has none of them. README.md now says that these jobs are only tested.
- Planning several trains ignored the named locomotives, skipped one of them, or gave no trains at all.
- A booking went to a different run than the one asked for, without checking that it was proposed.
- A booking or a completion didn't write its bins.
- A completion ignored a short list, and took the run to have come in as booked.

## 2027-01-07, second review, at 3736561

**One bug was found.** It needs a run that's within README.md's limits, but far larger than a real train.

### The bug
**A very large run can be planned and booked, and then can't be completed.**
- **Input.** Start from the ticket's railway. Remove the bridge limit, raise the ratings to 100,000,000 kg, and make bin type 1 weigh 1,500 kg.
  1. Book and complete 60 runs of one bin each, which clears both reports.
  2. Have 80 growers each make 500 reports of one bin, half at Flat and half at End. Wait 70 s.
  3. Propose a run on the ticket's route, and book its plan, which has 40,000 pickups. That gets 200 in 3 s. Wait 70 s.
  4. Send `POST /runs/61/complete`, with no body or with the booked list.
- **The right answer** is 200, in seconds. README.md says that a completion can list about 60,000 reports. On a new database, without step 1 or the waits, one of this size takes 3 s.
- **What it did.** It gave 503 "it can't be done now" after 30 s, three times running, and again after a restart. The run stayed booked. Canceling it worked, but put all 40,000 bins back to waiting.
- **Other sizes.** After the same steps, completing 2,000 pickups took 0.4 s, 10,000 took 5 s, and 20,000 took 15 s. With 5,000 earlier runs in place of 60, 40,000 still got 503.

### What else was tried
All of it went through the built server, on Postgres, and none of it showed a bug.
- **An upgrade and a restore.** The build at 5cbbf4f booked, completed and canceled runs, and then two copies of this one started together beside it. The records and the replies to old idempotency keys were kept. The old build could no longer complete a run, or start again. A `pg_dump` was restored and used, with Brisbane's time zone and another date style.
- **Two copies, and a failing database.** 20 growers, 4 officers and track staff retried keyed writes on either copy, while connections to Postgres were cut 789 times and it was out of reach for 7 s. None of 4,581 reports or 1,501 runs was lost or doubled, and every bin added up.
- **Races across copies.** One key sent 20 times at once and again with a new token, 30 callers at one grower's quota, and 300 growers reporting at once.
- **A season's history.** Through 8,000 runs and 80,000 reports, a plan, a booking or a completion stayed under 20 ms, and paging listed each report once. With 200 booked runs of 200 stops, `GET /warnings` took 0.5 s.
- **Odd requests.** Completions that were chunked, compressed, cut short, blank or misspelled, none of which was taken to mean "as booked". Bridge limits of the wrong type, names that are already in use, and dates at the calendar's edges.

### For the owner to decide
These are in addition to the first review's six. Each was seen on the ticket's railway, and the worst is first. README.md or NOTES.md gives the rule behind each of the first six.
1. **Trains that are booked together may all wait in a loop that holds only one.** Add a second locomotive, and wait at stop 3 in a 12,000 cm loop. Trains of 11,850 cm and 10,450 cm are both booked to wait there, with no warning. Runs have no times, so the officer has to keep them apart.
2. **A `PUT` that leaves a field out closes a siding or a direction.** Changing Flat's loop with `{"name":"Flat","loop_cm":19000}` gets 204. Reports there then get 400, and plans `siding_closed`. A rating with only `forward_kg` turns the plan into `no_locomotive`. Should these fields be required, as `bridge_kg` is?
3. **A run can't record bins from a siding that it was only due to pass.** If it collects only at End, and the crew also brings 10 bins from Flat, that list gets 409 `not_waiting`. Leaving them out keeps them waiting, and out of the train's weight.
4. **Nothing warns of unbooked cane at a closed siding.** Close End, and no run may collect its 30 bins. `GET /warnings` is empty, and the grower just sees them as waiting.
5. **One older bin can nearly halve a train.** Add a 12,000 kg locomotive that pulls 190,000 kg. The plan offers only that one, with 25 bins in place of 46, since it takes one more bin that's an hour older. The other's `could_collect` does show the 46.
6. **A train doesn't unload when it passes the mill.** A run that collects at Flat, returns to Mill and then goes to End leaves all 30 of Flat's bins. It blames the bridge, which those would never cross.
7. **A misspelled query name is ignored.** `GET /runs/1/trains?locomotive_id=9` and `GET /runs/1/plan?locomotive_ids=9`, each with the other's name, get 200 and use locomotive 1. An unknown name in a body gets 400.
8. **`GET /healthz` says `ok` while the database is out of reach,** and other requests get 503.
