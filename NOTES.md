# Notes

## Open questions about the spec
None.

## Rules that must always hold
1. No train is offered or booked, alone or as one of several, that's too heavy for a bridge, or for its locomotive to pull, with the load that it carries on that section.
2. No train is offered or booked, alone or as one of several, that's too long for a loop where it's due to wait.
3. Bins collected and bins left always equal the bins reported, for one train or several. Each bin is waiting, booked or collected, exactly once. No bin or locomotive is on two trains, and recording what came in never takes a bin from another run.
4. If a free locomotive can collect everything, the officer is told so, and a plan leaves no bin. Where the officer names locomotives, only those count.
5. A plan never leaves older cane to make room for younger. Several trains leave a bin only if none of them could take it, even with its younger cane taken off.
6. When a plan leaves bins, the limit that it blames is really in the way: one of those bins would break it, even with no younger cane on the train.
7. Only track staff change the limits, only traffic officers book runs, only admins list accounts, and no grower sees or changes another's reports.
8. A booked run has a locomotive, and a run that has ended is never reopened. Nothing changes a run's record of its locomotive, what it booked or what came in, not even a correction to a report.
9. A booked run is in the warnings exactly when it's over a limit by its reports as they now stand, its locomotive is out of service, or it has bins booked at a closed siding.
10. No run is planned or booked while it collects at a place that's no longer a siding.
11. Trains that are sent together are all booked, or nothing changes and no run is made. If nothing has changed since they were planned, they're accepted, provided that they fit in a booking's body.
12. After a correction, plans treat a report's waiting bins just as if they had been reported that way. A correction that's refused changes nothing, even in its good fields.

## Other rules
- A bridge limit weighs the whole train, locomotive included. A train starts as a locomotive alone, and sets nothing down.
- A class with no recorded load for a section may not run there in that direction, even with no bins.
- A train that collects and waits at the same stop collects first, so it has to fit the loop with the new bins on.
- One more old bin outweighs any number of younger ones, both in loading a train and in choosing a locomotive.
- Of the limits that are in the way of the class with the best load, a plan names the one that would by itself leave the most bins. Its `needed` is for a train with every bin. Ties go to the first class recorded, and then the first limit on the route.
- If no class can run the route even with no bins, the plan names what stops the class that gets furthest. If no locomotive is free, it names nothing.
- Cane's age is the `cut_at` that its grower gives, which is trusted, and may be from the year 0 in UTC to 5 minutes ahead of the server's clock. Cane of the same age goes in the order reported.
- A report may be split between runs. A younger bin is collected where an older one can't be, if it's lighter, shorter or beyond the limit.
- A run has 2 to 200 stops, each joined to the next by a section, and at most one section joins two places. It may pass a place again, but collects from a siding only once, and never at its last stop.
- A run can't be proposed to wait where there's no loop. If its loop is removed later, that counts as a loop of length 0.
- Runs have no times. The officer says where a train waits, and a locomotive is free if it's in service and not on a booked run.
- An officer may book other bins than the plan's, even younger ones. The limits still apply.
- Track staff may lower a limit, withdraw the locomotive or close a siding under a booked run. The run stays booked, with a warning, and can still be completed.
- A `PUT` that lacks a field gets 400, even if its path names no row.
- If a run passes a closed siding twice, its place in `closed_sidings` is that of the stop that collects there.
- A plan or a booking, of one train or several, gets 400 for a query or a body that can't be read, then `wrong_status`, then `siding_closed`. Only then are its locomotives, bins and limits looked at. Those two codes are about the run, so they name no train in `field`.
- Every locomotive in `locomotive_ids` has to be free, even one that would get no train. An empty `locomotive_id` is malformed, and an id such as 0 is just unknown.
- Trains that are sent together have a booking's body, of 2 MiB, so over about 60,000 pickups between them get 413, even if they were planned. They can be sent in smaller groups, each on a run of its own.
- Trains that are refused together may use up run ids, so ids can have gaps.
- `"pickups": null` gets 400, in a completion as in a booking.
- A booking or a completion may list any report with 0 bins. If its list has several faults, the first one decides the reply.
- A report has one bin type, so a correction applies to all its bins. A run that's already completed isn't weighed again, and gets no warning.
- A report's count can't be corrected to less than its booked and collected bins.
- While a report has bins booked or collected, its `cut_at` can still be corrected, and its siding may be sent as it is. Bins that a run gave back, by being canceled or coming in short, don't hold up a correction.
- A correction gets 400 for a body that can't be read or has no field, then 404, then 400 for a bad siding, bin type or time, in that order, and then any 409. A closed siding is bad even if the report is already there.
- A grower who has 500 reports with bins waiting can't add or reopen another. A run that's canceled, or comes in short, still gives its bins back, which may take them past 500.
- A report has up to 10,000 bins. A weight is at most 100,000 t, and a length 100 km.
- Reports are numbered from one counter, so the id of a new one shows a grower how many others have been made.
- An account has one role, and an admin only manages accounts. Nothing is ever deleted.
