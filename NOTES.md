# Notes

## Open questions about the spec
- **Should a booked run be warned when its locomotive is taken out of service?** Taken as no, so the run looks fine though its locomotive may be in the workshop. It could be listed in `GET /warnings`.
- **May a run that's already proposed collect at a place that has stopped being a siding?** Taken as yes: it's still planned and booked, with no warning, and only a new proposal is refused. The bins there stay waiting. A booking could be refused instead.
- **Is a grower's `cut_at` to be trusted?** Taken as yes, however long ago it is. So a wrong year puts their bins ahead of everyone's, as does adding bins to an old report. There could be a greatest age.
- **What if the crew took other bins than were booked?** A run is completed exactly as it was booked, so the officer cancels it, and books what they took on a new run. That's refused if the real train broke a limit, and its bins then show as waiting. Completing could take the real counts instead.
- **Does an admin need to list accounts?** Taken as no. Access is ended by issuing a token and discarding it, which needs the account's id. So an account that was added with a stolen admin's token outlasts that token, unseen.
- **What does a bridge limit weigh?** Taken as the whole train, locomotive included. That errs on the safe side for a short bridge. Axle loads aren't recorded.
- **What if a class has no recorded load for a section?** Taken to mean that it may not run there in that direction, even with no bins.
- **If a train collects and waits at the same stop, which comes first?** Taken as collecting, so it has to fit the loop with the new bins on.
- **Is it the oldest cane or the most cane?** Taken as the oldest: one more old bin outweighs any number of younger ones, both in loading a train and in choosing a locomotive.
- **Do empty bins and brake vans count?** The spec's train only grows, so it starts as a locomotive alone and sets nothing down.
- **May a grower learn how many reports there are?** Taken as yes. Reports are numbered from one counter, which also orders cane of the same age, so the id of a new one shows how many others have been made, but not whose they are or what they say.

## Rules that must always hold
1. No train is offered or booked that's too heavy for a bridge, or for its locomotive to pull, with the load that it carries on that section.
2. No train is offered or booked that's too long for a loop where it's due to wait.
3. Bins collected and bins left always equal the bins reported. No bin is lost, or given to two runs.
4. If a free locomotive can collect everything, the officer is told so, and a plan leaves no bin.
5. A plan never leaves older cane to make room for younger.
6. When a plan leaves bins, the limit that it blames is really in the way: one of those bins would break it, even with no younger cane on the train.
7. Only track staff change the limits, only traffic officers book runs, and no grower sees or changes another's reports.
8. A booked run has a locomotive, and keeps the locomotive and bins that were checked. A run that has ended is never reopened.

## Other rules
- Of the limits that are in the way of the class with the best load, a plan names the one that would by itself leave the most bins. Its `needed` is for a train with every bin. Ties go to the first class recorded, and then the first limit on the route.
- If no class can run the route even with no bins, the plan names what stops the class that gets furthest. If no locomotive is free, it names nothing.
- Cane's age is the `cut_at` that its grower gives, which may be from the year 0 in UTC to 5 minutes ahead of the server's clock. Cane of the same age goes in the order reported.
- A report may be split between runs. A younger bin is collected where an older one can't be, if it's lighter, shorter or beyond the limit.
- A run has 2 to 200 stops, each joined to the next by a section, and at most one section joins two places. It may pass a place again, but collects from a siding only once, and never at its last stop.
- A run can't be proposed to wait where there's no loop. If its loop is removed later, that counts as a loop of length 0.
- Runs have no times. The officer says where a train waits, and a locomotive is free if it's in service and not on a booked run.
- An officer may book other bins than the plan's, even younger ones. The limits still apply.
- Track staff may lower a limit under a booked run. The run stays booked, with a warning, and can still be completed.
- A report's count can't be corrected to less than its booked and collected bins.
- A grower who has 500 reports with bins waiting can't add or reopen another. A canceled run still gives its bins back, which may take them past 500.
- A report has up to 10,000 bins. A weight is at most 100,000 t, and a length 100 km.
- An account has one role, and an admin only manages accounts. Nothing is ever deleted.
