# Notes

## Open questions about the spec
- **What does a bridge limit weigh?** Taken as the whole train, locomotive included. That errs on the safe side for a short bridge. Axle loads aren't recorded.
- **What if a class has no recorded load for a section?** Taken to mean that it may not run there in that direction, even with no bins.
- **If a train collects and waits at the same stop, which comes first?** Taken as collecting, so it has to fit the loop with the new bins on.
- **Is it the oldest cane or the most cane?** Taken as the oldest: one more old bin outweighs any number of younger ones, both in loading a train and in choosing a locomotive.
- **Do empty bins and brake vans count?** The spec's train only grows, so it starts as a locomotive alone and sets nothing down.

## Rules that must always hold
1. No train is offered or booked that's too heavy for a bridge, or for its locomotive to pull, with the load that it carries on that section.
2. No train is offered or booked that's too long for a loop where it's due to wait.
3. Bins collected and bins left always equal the bins reported. No bin is lost, or given to two runs.
4. If a free locomotive can collect everything, the officer is told so, and a plan leaves no bin.
5. A plan never leaves older cane to make room for younger.
6. When a plan leaves bins, the limit that it blames is one that the full train would really break.
7. Only track staff change the limits, only traffic officers book runs, and no grower sees or changes another's reports.
