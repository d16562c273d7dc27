# Notes

## Open questions
- Should trucks after the last parcel be free to plan, on timetable routes? They cost next to nothing to run. But journeys are planned before the run, when any truck might still be needed, so planning still goes by all of the trucks, up to their limit. README.md gives the times.
- Should a name be refused for a character that's invisible, but isn't white space to Unicode, such as U+200B or U+3164? The ticket says that other names stay allowed, so they are. With U+3164 as its last space, `group x unchilled` is one name, and the depot is chilled.

## Rules that must always hold
1. No depot ever receives an event from its past.
2. No thread breaks a promise: once it has said that nothing will arrive before a time, nothing does, whichever way parcels go.
3. Every parcel's history is exactly that of a single-threaded run, whichever way parcels go, however the depots are grouped and however the threads are timed.
4. A parcel is flagged precisely when its warm minutes exceed the limit.
5. A network with a loop that takes no travel time is refused. Every network that's accepted runs to its end, with each parcel delivered or stranded exactly once, even one that's handed in after a long lull.
6. Promise traffic stays low: every message promises more than the last one did, and a thread never sends a neighbor more messages than trucks.
7. No truck carries more than it holds.
8. On timetable routes, a parcel only boards a truck that starts a journey for it. If it's never left behind, and is sorted within the transfer wherever it changes trucks, it arrives no later than the best journey that it first had.
9. A sorter never works faster than its rate, counting all of the depots that share it together.
10. No parcel is sorted in an earlier minute than one that's ahead of it in its sorter's queue.
11. A line is read as it looks, or refused: no word is cut short by a `#`, and no name hides a space.

## Other rules
- In one minute at one sorter, trucks leave first, then trucks are unloaded, and then parcels are handed in.
- Trucks that arrive together are unloaded in the order that they left, whichever of the sorter's depots they come to. Other ties go by the order of the lines in the file.
- A link's travel time, for fixed routes and for loops, is that of its quickest truck.
- Of two fixed routes with the same travel time, the one with fewer links wins, and then the one whose next link comes first in the file.
- A group that's left with no depots, because they share other groups' sorters, gets no thread.
- If some depots name a group, those that are left without one have one more thread, called `(others)`.
- A depot's line is refused, with its number, if it has both `rate` and `shares`, or neither, or if it shares with a depot that no earlier line gives. That includes sharing with itself.
- Sharing a sorter isn't a link. It gives parcels no route between the depots, and is never part of a loop.
- The parcels of a line are called NAME/1, NAME/2 and so on, or just NAME if there's one.
- A name has letters, digits, `-`, `_` and `.`, and may have printable characters outside ASCII, other than white space.
- A second `routes` line, any word on one but a single `timetable` or `fixed`, and a `transfer` of zero are refused, naming the line. That's so for fixed routes too, which otherwise ignore `transfer`.

On timetable routes:
- A journey is a series of trucks that ends on reaching the parcel's destination. Each leaves the depot that the previous one reached, no sooner than that arrival plus the depot's transfer. Journeys ignore queues and room.
- The best journey arrives earliest. Ties go to the fewest trucks, then to the first truck that leaves earliest, and then to that truck's line in the file.
- Once it's sorted anywhere but its destination, a parcel chooses the first truck of the best journey that leaves in that minute or later. The transfer doesn't hold it back. It chooses afresh at every depot, and may go back through one that it has passed.
- Room on a truck goes to the parcels that choose it, in the order that they were sorted, and they're unloaded in that order.
- A parcel that's left behind chooses again, among the trucks that leave in the full truck's minute or later and haven't turned it away. It isn't sorted again, and stays ahead of every parcel that was sorted after it. Trucks that left while it waited are gone.
- A parcel with no journey to choose is stranded where it is, even if a truck could take it part of the way. Parcels are refused only if no links lead to their destination, whatever the times.
- "Left behind by full trucks" counts a parcel once for each stop at which its first choice was full, against that truck's link, even if it's then stranded. The highest count comes first, ties go by the link's first line in the file, and links with no count are left out.
