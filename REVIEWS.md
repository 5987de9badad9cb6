# Reviews

## 2027-01-07, at e439501

**No bug was found.**

### What was tried
All of it went through the built server, on Postgres.
- **A separate model.** 250 random railways had 60 changes each: reports, corrections, plans, several trains, completions, cancellations, and changes to ratings, loops, sidings, classes and bin types. Routes passed places twice, and times of cutting often tied. Every load, choice of locomotive, count and warning agreed with a model that adds one bin at a time.
- **Odd input.** Times from the year 0 to 9999, a leap second and nanoseconds; nulls, repeated and unknown fields, and the largest ids; names with emoji, a NUL or SQL; malformed queries and cursors. README.md's example does as it says.
- **Strangers and repeats.** No token, a wrong one, another grower's report, and an `Idempotency-Key` that's reused by another grower or with another body.
- **Many callers, and restarts.** 40 growers reported and corrected while 4 officers booked and ended runs, and the server was killed twice. No report was lost or doubled, and every bin added up. Ten trains with 10,000 pickups were booked in under 5 s while growers sent up to 10 reports a second.
- **The largest input.** With 200 stops, 20 classes and 55,000 reports, a plan took 2 s and booking ten trains 7 s. A list of 60,000 pickups was accepted, and 66,000 got 413.

### For the owner to decide
README.md or NOTES.md names each of these, so none is counted as a bug. Each was seen, and could hurt a user. The worst is first, and the first four use the ticket's railway.
1. **A wrong bin type that's noticed after booking leaves an overweight train with no warning.** Book 24 bins of report 1, and have its grower send `{"bin_type_id":2}`. That gets 409 `bins_taken`, and `GET /warnings` stays empty, though the real train is 258,000 kg on a 200,000 kg bridge. Only the grower sees the refusal. NOTES.md's first remedy, canceling the run, works if an officer is told. Its second, lowering the count to 24, leaves that train booked. The ticket makes no such exception, and this is NOTES.md's open question. Should the correction be taken and the run be warned of, as when track staff change a bin type's weight?
2. **Once any bin has come in, an officer can't correct the rest of its report.** After 20 of report 1's 30 bins are collected, a new siding or bin type for the other 10 gets 409. The officer can lower the count, but gets 403 for reporting them again. Until the grower acts, those bins are either planned wrongly or not at all.
3. **Any grower can jump the queue, even by a slip.** A `cut_at` in the year 0026 is accepted, in a correction too. It moved all 24 places on a train from one grower's cane to another's that was a day younger. Should there be a limit on the age of cane?
4. **A mistaken completion is final.** One that's sent with no body records every booked bin as collected. If some are still at the siding, the run can't be corrected, and an officer can't report them again. Raising the report's count gets them planned, but then they're counted twice.
5. **Several trains can leave cane that the same locomotives could take.** Two locomotives pull 30,000 kg and 20,000 kg. Two older bins of 10,000 kg are waiting, and four younger ones of 7,500 kg. `GET /runs/:id/trains` leaves one bin, and naming the weaker locomotive first leaves none. The reply gives no hint of that.
6. **An admin can act as anyone.** `POST /accounts/:id/token` gave the admin a working traffic officer's token, although "an admin only manages accounts". The officer's own token ends, so they would notice.

### What's called proved
These slips were made together in a scratch copy, and every claim was still proved. The committed code has none of them. README.md now says that these jobs are only tested.
- Planning several trains ignored the named locomotives, skipped one of them, or gave no trains at all.
- A booking went to a different run than the one asked for, without checking that it was proposed.
- A booking or a completion didn't write its bins.
- A completion ignored a short list, and took the run to have come in as booked.
