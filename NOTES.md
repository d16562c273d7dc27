# Notes

## Open questions
- **When is a parcel outside refrigeration?** The spec doesn't say. Here it's warm from the minute it reaches a depot until it's sorted. It's also warm while it waits at a depot, or rides in a truck, that is marked `unchilled`.
- **Which way does a parcel go?** The spec doesn't say. Here each depot has a fixed sort plan, which sends a parcel along the route with the least travel time. The plan doesn't look at departure times, so a parcel that misses its link's last truck is stranded, even if a slower route is still running.
- **How low is low promise traffic?** The spec gives no number. Rule 6 is our reading. It counts trucks and not parcels: two parcels, with trucks each way every minute for five million minutes, cost 2.5 million messages with only a promise. Sending fewer would need the threads to agree when no parcel is on its way.
- **How long is a stranded parcel warm?** The spec doesn't say. At an `unchilled` depot it's counted up to the end of the whole schedule, so a late truck anywhere in the file can flag it. The alternative is to count it as warm for good, and always flag it.
- **Should a thread that's far ahead wait?** The spec only limits a thread by its neighbors' promises, so here it doesn't, and what it sends takes memory until the receiver catches up. README.md has the figures. A limit would bound that, but would be a second way to wait, which the proof that the groups can't all be waiting doesn't cover.

## Rules that must always hold
1. No depot ever receives an event from its past.
2. No thread breaks a promise: once it has said that nothing will arrive before a time, nothing does.
3. Every parcel's history is exactly that of a single-threaded run, however the depots are grouped and however the threads are timed.
4. A parcel is flagged precisely when its warm minutes exceed the limit.
5. A network with a loop that takes no travel time is refused. Every network that's accepted runs to its end, with each parcel delivered or stranded exactly once.
6. Promise traffic stays low: every message promises more than the last one did, and a thread never sends a neighbor more messages than trucks.

## Other rules
- In one minute at one depot, trucks leave first, then trucks are unloaded, and then parcels are handed in.
- Trucks that arrive together are unloaded in the order that they left. Other ties go by the order of the lines in the file.
- A link's travel time, for routes and for loops, is that of its quickest truck.
- Of two routes with the same travel time, the one with fewer links wins, and then the one whose next link comes first in the file.
- If some depots name a group, those that don't share one more thread, called `(others)`.
- The parcels of a line are called NAME/1, NAME/2 and so on, or just NAME if there's one.
- A name has letters, digits, `-`, `_` and `.`, and may have printable characters outside ASCII.
