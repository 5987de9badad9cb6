# Notes

## Rules that must always hold
1. No train is offered or booked, alone or as one of several, that's too heavy for a bridge, or for its locomotive to pull, with the load that it carries on that section.
2. No train is offered or booked, alone or as one of several, that's too long for a loop where it's due to wait.
3. Bins collected and bins left always equal the bins reported, for one train or several. Each bin is waiting, booked or collected, exactly once. No bin or locomotive is on two trains, and recording what came in never takes a bin from another run.
4. If a free locomotive can collect everything, the officer is told so, and a plan leaves no bin. Where the officer names locomotives, only those count.
5. A plan never leaves older cane to make room for younger. Several trains leave a bin only if none of them could take it, even with its younger cane taken off.
6. When a plan leaves bins, the limit that it blames is really in the way: one of those bins would break it, even with no younger cane on the train.
7. Only track staff change the limits, only traffic officers book runs, only admins list accounts, and no grower sees or changes another's reports.
8. A booked run has a locomotive, and a run that has ended is never reopened. Nothing changes a run's record of its locomotive, what it booked or what came in, not even a correction to a report.
9. A booked run is in the warnings exactly when it's over a limit by its reports as they now stand, its locomotive is out of service, or it has bins booked at a closed siding.
10. No run is planned or booked while it collects at a place that's no longer a siding.
11. Trains that are sent together are all booked, or nothing changes and no run is made. If nothing has changed since they were planned, they're accepted, provided that they fit in a booking's body.
12. After a correction, plans treat a report's waiting bins just as if they had been reported that way. A correction that's refused changes nothing, even in its good fields.

## Other rules
These are the ones that neither SPEC.md nor README.md gives.

### Reports
- A report has up to 10,000 bins, all of one type. Its `cut_at` may be from the year 0 in UTC to 5 minutes ahead of the server's clock.
- A grower who has 500 reports with bins waiting can't add or reopen another. A run that's canceled, or comes in short, still gives its bins back, which may take them past 500.
- Reports are numbered from one counter, so the id of a new one shows a grower how many others have been made.
- A correction gets 400 for a body that can't be read, has a null or has no field, then 404, then 400 for a bad siding, bin type or time, in that order, and then any 409.
- A correction that sends a closed siding is refused, even if the report is already there. A report at one can be moved away, or corrected in other ways.

### Runs and plans
- A run has 2 to 200 stops, each joined to the next by a section, and at most one section joins two places. It may pass a place again, but collects from a siding only once, and never at its last stop.
- A run can't be proposed to wait where there's no loop. If its loop is removed later, that counts as a loop of length 0.
- A train starts as a locomotive alone. If it collects and waits at the same stop, it collects first, so it has to fit the loop with the new bins on.
- Cane of the same age goes in the order that it was first reported, even after a correction.
- A report may be split between runs. A younger bin is collected where an older one can't be, if it's lighter, shorter or beyond the limit.
- Of the limits that are in the way of the class with the best load, a plan names the one that would by itself leave the most bins. Its `needed` is for a train with every bin. Ties go to the first class recorded, and then the first limit on the route.
- If no class can run the route even with no bins, the plan names what stops the class that gets furthest. If no locomotive is free, it names nothing.
- Each of several trains lists its `pickups` as a booking does, oldest first and without zeros. `left` is oldest first too.
- A locomotive that's named in a plan or a booking gets 409 `not_free` if it's unknown or isn't free, even one in `locomotive_ids` that would get no train. In a query, an id that's empty, malformed or repeated gets 400, and one such as 0 is just unknown.
- A plan or a booking, of one train or several, gets 400 for a query or a body that can't be read, then `wrong_status`, then `siding_closed`. Only then are its locomotives, bins and limits looked at. Those two codes are about the run, so they name no train in `field`.

### Bookings and completions
- An officer may book other trains and bins than the planned ones, even younger ones. The limits still apply.
- A list of pickups may be empty, but not null, and may have any report with 0 bins. A report that's listed twice gets 400. If a list has several faults, the first one decides the reply.
- Of trains that are sent together, the first that's refused decides the reply. A refusal may use up run ids, so those can have gaps.
- A run that has a warning can still be completed. After that it isn't weighed again, even if its bins' type is corrected.
- `closed_sidings` is in route order. If a run passes a closed siding twice, its position there is that of the stop that collects.
- A run's record lists its reports in order of id, without zeros. A run from before `collected` existed came in as booked, and one from before `booked_as` has what its reports said at the upgrade.

### Everything else
- A weight is at most 100,000 t, and a length 100 km.
- A `PUT` that lacks a field gets 400, even if its path names no row.
- An account has one role, and the list of accounts shows just each one's `id`, `name` and `role`.
- Nothing is ever deleted.
