# Notes

## Rules that must always hold
1. No thread breaks a promise, and no depot ever receives an event from its past. Once a thread has said that nothing will arrive before a time, nothing does.
2. Every parcel's history is exactly that of a single-threaded run, on both kinds of routes, however the depots are grouped and however the threads are timed.
3. A parcel is flagged precisely when its warm minutes exceed the limit.
4. A network with a loop that takes no travel time is refused. Every network that's accepted runs to its end, with each parcel delivered or stranded exactly once, even one that's handed in after a long lull.
5. Promise traffic stays low: every message promises more than the last one did, and a thread never sends a neighbor more messages than trucks.
6. No truck carries more than it holds.
7. On timetable routes, a parcel only boards a truck that starts a journey for it, and with no such truck it's stranded where it is. If it's never left behind, and is sorted within the transfer wherever it changes trucks, it arrives no later than the best journey that it first had.
8. A sorter never works faster than its rate, counting all of the depots that share it together, and never sorts a parcel in an earlier minute than one that's ahead of it in its queue.
9. A line is read as it looks, or refused: no word is cut short by a `#`, and no name hides white space.

## Other rules
- In one minute at one sorter, trucks leave first, then trucks are unloaded in the order that they left, whichever of the sorter's depots they come to, and then parcels are handed in. Other ties go by the order of the lines in the file.
- Only trucks make a link, so sharing a sorter is never part of a route or a loop. A link's travel time, for fixed routes and for loops, is that of its quickest truck.
- Of two fixed routes with the same travel time, the one with fewer links wins, and then the one whose next link comes first in the file.
- If some depots name a group, those that are left without one have one more thread, called `(others)`. A group whose depots all run with other groups' sorters gets no thread.
- The parcels of a line are called NAME/1, NAME/2 and so on, or just NAME if there's one.
- A name has letters, digits, `-`, `_` and `.`, and may have printable characters outside ASCII.
- These are refused by their line, on both kinds of routes: a depot with both `rate` and `shares` or with neither, one that shares with itself, a `transfer` of zero, a second `routes` line, and a `routes` line with anything but one `timetable` or `fixed`. Fixed routes otherwise ignore `transfer`.

On timetable routes:
- A journey is a series of trucks that ends on reaching the parcel's destination. Each leaves the depot that the previous one reached, no sooner than that arrival plus the depot's transfer. Journeys ignore queues and room.
- Of the journeys that arrive earliest, the best has the fewest trucks, then the first truck that leaves earliest, and then that truck's line first in the file.
- A parcel chooses once it's sorted, among the journeys that leave in that minute or later, so the transfer doesn't hold it back. It may go back through a depot that it has passed.
- Room on a truck goes to the parcels that choose it, in the order that they were sorted, and they're unloaded in that order.
- A parcel that's left behind chooses among the trucks that leave in the full truck's minute or later and haven't turned it away, so those that left while it waited are gone. It isn't sorted again, and stays ahead of every parcel that was sorted after it.
- Parcels are refused for having no route only if no links lead to their destination, whatever the times.
- "Left behind by full trucks" counts a parcel once for each stop at which its first choice was full, against that truck's link, even if it's then stranded. The highest count comes first, ties go by the link's first line in the file, and links with no count are left out.
