# Notes

## Open questions about the spec
- **What does a bridge limit weigh?** Taken as the whole train, locomotive included. That errs on the safe side for a short bridge. Axle loads aren't recorded.
- **What if a class has no recorded load for a section?** Taken to mean that it may not run there in that direction, even with no bins.
- **If a train collects and waits at the same stop, which comes first?** Taken as collecting, so it has to fit the loop with the new bins on.
- **Is it the oldest cane or the most cane?** Taken as the oldest: one more old bin outweighs any number of younger ones, both in loading a train and in choosing a locomotive.
- **Do empty bins and brake vans count?** The spec's train only grows, so it starts as a locomotive alone and sets nothing down.
- **May a grower learn how many reports there are?** Taken as yes. Reports are numbered from one counter, which also orders cane of the same age, so the id of a new one shows how many others have been made, but not whose they are or what they say.

## Rules that must always hold
1. No train is offered or booked that's too heavy for a bridge, or for its locomotive to pull, with the load that it carries on that section.
2. No train is offered or booked that's too long for a loop where it's due to wait.
3. Bins collected and bins left always equal the bins reported. No bin is lost, or given to two runs.
4. If a free locomotive can collect everything, the officer is told so, and a plan leaves no bin.
5. A plan never leaves older cane to make room for younger.
6. When a plan leaves bins, the limit that it blames is really in the way: one of those bins would break it, even with no younger cane on the train.
7. Only track staff change the limits, only traffic officers book runs, and no grower sees or changes another's reports.
8. A booked run has a locomotive, and keeps the locomotive and bins that were checked. A run that has ended is never reopened.

## Other rules
- Of the limits that are in the way of the class with the best load, a plan names the one that would by itself leave the most bins. Its `needed` is for a train with every bin. Ties go to the first class recorded, and then the first limit on the route.
- If no class can run the route even with no bins, the plan names what stops the class that gets furthest. If no locomotive is free, it names nothing.
- Cane's age is the `cut_at` that its grower gives, which may be from the year 0 in UTC to 5 minutes ahead of the server's clock. Cane of the same age goes in the order reported.
- A report may be split between runs. A younger bin is collected where an older one can't be, if it's lighter, shorter or beyond the limit.
- A run has 2 to 200 stops, each joined to the next by a section, and at most one section joins two places. It may pass a place again, but collects from a siding only once, and never at its last stop.
- A run can't be proposed to wait where there's no loop. If its loop is removed later, that counts as a loop of length 0.
- Runs have no times. The officer says where a train waits, and a locomotive is free if it's in service and not on a booked run.
- An officer may book other bins than the plan's, even younger ones. The limits still apply.
- A run is completed exactly as it was booked. If the crew took other bins, cancel it, and book what they took on a new run.
- Track staff may lower a limit under a booked run. The run stays booked, with a warning, and can still be completed. Taking its locomotive out of service gives no warning.
- A report's count can't be corrected to less than its booked and collected bins.
- If a place stops being a siding, its bins stay waiting, and no new run can collect there.
- A grower who has 500 reports with bins waiting can't add or reopen another. A canceled run still gives its bins back, which may take them past 500.
- A report has up to 10,000 bins. A weight is at most 100,000 t, and a length 100 km.
- An account has one role, and an admin only manages accounts. Nothing is ever deleted.
