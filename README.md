# depots

Simulates a chilled parcel network, to find how long parcels sit outside refrigeration. Groups of depots run on separate threads with separate clocks, by the Chandy-Misra-Bryant method.

    stet build
    tmp/main report examples/britain.txt --top 3

| Command | What it prints |
|-|-|
| `report FILE` | Warm minutes, promise traffic and the links that held threads back, and on timetable routes, the links whose full trucks left parcels behind. `--top N` sets the rows in each ranking |
| `parcels FILE` | Every parcel's warm minutes and flag, as CSV |
| `history FILE` | Every parcel's stops, as CSV |
| `verify FILE` | Whether every history matches a single-threaded run |

FILE may be `-`, for standard input. Each group in the file gets a thread. With `--threads N`, or if the file names no groups, the depots are divided by their work among at most N threads, or one for each core. Depots that share a sorter always run on one thread. They may name different groups, and run in the first that any of them names. The file is read, and the CSV is written, on as many cores, and `verify` has one more thread for its single-threaded run. Only the report's last two sections depend on the threads, and they vary from run to run.

The exit code is 1 if `verify` finds a difference, 2 for input that's refused, and 3 if output was lost. If the reader stops early, as `head` does, it's 141, with no message. Flagged parcels don't change it.

## The file

    limit 40  # A parcel is flagged if it's warm for more minutes than this.
    depot grimsby rate 360 group north
    depot london rate 600 group south unchilled
    depot london-vans shares london
    truck grimsby london at 5:00 travel 4:30 every 2:00 until 15:00 holds 300
    parcels haddock grimsby london at 4:30 count 80

| Line | It needs | It may have |
|-|-|-|
| `limit MINUTES` | | |
| `routes fixed` (the default) or `routes timetable` | | |
| `depot NAME` | `rate`, in parcels an hour, or else `shares DEPOT` | `group NAME`, `unchilled`, `transfer` |
| `truck FROM TO` | `at`, `travel` | `every` with `until`, `holds` (otherwise no limit), `unchilled` |
| `parcels NAME FROM TO` | `at` | `every` with `until`, `count` (otherwise 1) |

A time is a number of minutes, or H:MM, and the second day begins at 24:00. **`1430` means 1,430 minutes, which is 23:50,** so write half past two as `14:30`. A time, a duration or a limit that begins with a zero and has no colon, such as `0530`, is refused, unless it's just `0`. The CSV files give times in minutes. A depot's line comes before any that use it, and the `routes` line may be anywhere.

A comment starts with a `#` that begins its line or follows a space or a tab. A line whose first `#` is anywhere else, as in `bay#2` or `unchilled# yard`, is refused. Only LF and CR LF end a line, so a comment goes on past U+2028, and one that goes on past a CR is refused. Outside comments, white space that isn't ASCII, such as a pasted no-break space, is refused with its place and its code. A group can't be called `unchilled`. **A name may have invisible characters that Unicode doesn't count as white space,** such as U+200B and U+3164, so one of those can still hide `unchilled`.

At each depot, including its first and last, a parcel queues for the depot's sorter, and is **warm** until the end of the minute in which it's sorted. Then it waits for a truck. The wait is warm only at an `unchilled` depot, and the ride only in an `unchilled` truck. A parcel with no truck left is **stranded**, and its wait is counted up to the last scheduled arrival or hand-in.

A depot that **shares** uses an earlier depot's sorter, which that one may share too. All of a sorter's depots have one queue. Each keeps its own trucks, `unchilled` mark and `transfer`, and a parcel's stop and warm minutes go under the depot that it came to. A parcel that goes from one of them to another still needs a truck, and is sorted at both.

On **fixed routes**, a parcel takes the first truck with room along the route with the least travel time, whenever that leaves.

On **timetable routes**, it chooses the truck that starts the journey which arrives earliest. It chooses afresh at each depot, and again if its truck is full. A journey allows a depot's `transfer` time between two trucks. That defaults to the time to sort one parcel there, rounded up to whole minutes. **The default allows for no queue,** so a batch can miss its connection, and be stranded, unless you set a longer `transfer`. A file with more than ten million trucks, counting repeats, is refused. NOTES.md has these rules in full.

A link may have no travel time, but a loop of such links is refused. So are parcels with no route. NOTES.md has the rules for ties.

## How the threads stay in step

Parcels only move on scheduled trucks. So a thread promises each neighbor that nothing will arrive before the earliest arrival of the trucks it has yet to send there, however far off that is. A thread handles events up to the earliest promise that it holds, and then waits. That wait is charged to the link of the truck that set the promise. If several arrive together, that's the last to leave.

Promises travel with the loads, and a message is sent only when it promises more than the last. The report's "promise only" column counts the messages that carried no parcels. src/crossings.stet works out the promises, src/outbox.stet keeps them, and src/neighbor.stet ties the two together. src/inbox.stet holds the clock to them, and src/group.stet drives it all.

A run ends soon after its last parcel has reached its last depot, however long the trucks go on, so trucks that run for good can have `until 999999999`. A thread rests once its clock has passed every hand-in and every arrival of a parcel that's known so far, and goes on if another thread finds a later one (src/finish_line.stet). A rest isn't charged to a link. A stranded parcel's wait still runs to the end of the schedule, and the report's "trucks to others" still counts all of it.

## Where the speed comes from

- Parcels move in lots of up to 64, which are split only where their parcels part (src/lot.stet).
- A lot is given its truck when it reaches a depot, so a departure isn't an event (src/dock.stet). It then waits in that service's queue until it's unloaded (src/lanes.stet).
- On timetable routes, one pass over the trucks finds every best journey to a destination (src/timetable.stet). That leaves each depot with one list of choices for it (src/journeys.stet), which its parcels go through just once (src/bookings.stet). Lots may then get a service's trucks out of order, so they wait in src/yard.stet first.
- The repeats of an `every` are worked out as they come due (src/repeats.stet).
- The file is read in pieces, side by side (src/pieces.stet), with a short cut for lines that are written in the usual way (src/quick_lines.stet).
- A lot's stop is kept in one word (src/journal.stet), and the cores turn those into rows a few thousand parcels at a time (src/tables.stet).
- `verify` compares its two runs as they go, and keeps only the stops that its single thread is ahead by (src/comparison.stet).

src/plain/ has a plain version, which does none of this. Only the tests use it.

## What's proved, checked and tested

The proofs are about calls that return, so they don't show that a run never stops on a failed check. Longer arguments are in src/proofs/.

The rules for sorting and warm minutes start once a parcel has reached a depot. That it's handed in when and where the file says, and that a truck brings it to the right depot, are only tested. So is reading the file, including `shares`.

**Proved, of promises** (src/neighbor.stet, src/group.stet):
- A promise is exactly the earliest arrival of the trucks that have yet to leave, including those with `every`. It leaves out links that the routes say no parcel takes.
- A promise names the link of the last truck to leave, of those that arrive in its minute. Timing the waits, and adding them up by link, are only tested.
- No lot in a message arrives before the sender's last promise. Each message promises more than the last, and there are never more messages than trucks that have left.
- The lots of a truck that's received join one lane just as they were sent. That it's the right lane, and that every truck of a message is received, are only tested.
- A sender and a receiver that are given the same network start from the same promise.
- The groups can't all be waiting for each other's promises, once each has sent its promises and they've all been received. That the threads do send them before they wait, and that the mail gets there in order, are only tested.

**Proved, of the end of a run** (src/finish_line.stet):
- A group that reports a parcel at or ahead of its clock is told to go on. That it reports its latest parcel is only tested, and the checks below stop a run that ends too soon.
- A group is told to rest only while another's last reported clock is still at or before the last known parcel, and each resting group is named for waking as soon as it should go on or stop. That the threads do wake, and that later trucks cost next to nothing, are only tested.

**Proved, of time** (src/group.stet, src/depots.stet). These rely on the first three checks below:
- A group's clock never passes a promise that it holds, or a lot that's on its way to one of its depots. It handles a minute only when every promise is past it.
- On timetable routes, no lot is still in the yard once the clock has reached its truck's departure. That the yard keeps one truck's lots in order is only tested.
- A lot is unloaded only in the minute when its truck arrives, and none is left over from that minute. That truck is on the timetable, and a lane gives its lots back in the order that they went in.
- Every parcel leaves the sorter in a later minute than it arrived, and no later than its truck leaves. That's the minute in which the sorter would finish it, however its lot is split. Which parcel goes first, and that it gets the right truck, are only tested.

**Proved, of sorters** (src/proofs/sorter.stet, src/depots.stet, src/grouping.stet):
- A parcel is sorted by its depot's sorter, whether or not that's shared, and takes a full parcel's share of its time.
- A sorter never works faster than its rate, counting all of its depots together. Parcels that follow each other in its queue take at least as long as the rate says, counting from when the first arrived. In any stretch of minutes, it finishes no more parcels than the rate allows, rounded up to a whole one.
- No parcel is sorted in an earlier minute than one that joined the sorter's queue before it. The order in which one minute's parcels join is only tested.
- Both ways of choosing threads keep a sorter's depots together.

**Proved, of timetable routes** (src/timetable.stet, src/bookings.stet):
- The arrival and the count of trucks that are worked out for a truck are those of a real journey that it starts, with the network's transfers, and no journey that it starts is better. Listing the trucks from the file's lines is only tested.
- A truck counts as worth taking exactly when it starts a journey, and no truck that leaves its depot later starts a better one. That parcels board only those trucks, and try them in the right order, is only tested.
- If a parcel is sorted within the transfer at each change, and then takes a best truck, it always has a journey, and arrives no later than any that its first truck starts. That a parcel which isn't left behind does take a best truck is only tested.
- No truck is booked for more parcels than it holds. That a lot rides the truck that was booked for it is only tested, and so is the room on fixed routes' trucks.

**Proved, of warm minutes** (src/warmth.stet):
- Warm minutes and flags are worked out with the network's own rates, limit and `unchilled` depots. That a ride counts as warm just when its truck is `unchilled` is only tested. So is working out when the schedule ends, which sets a stranded parcel's wait.
- At each stop, a parcel's warm minutes go up by just what the rule says for its stay, plus those of its ride. That it keeps them when it's loaded, and so that its final count is right, is only tested.
- The report's total for a depot goes up by the warm minutes of each stay there. The total for the trucks, and adding up the threads' totals, are only tested.
- A stop's record gives each parcel's time of sorting and of departure, and `history` applies the same rule to those. Chaining a parcel's stops together, looking up the truck that it took, and carrying its count from one row to the next, are only tested.
- The report's count of flagged parcels, and each flag that `parcels` chooses, go by whether that parcel's warm minutes exceed the limit. That the report counts every parcel is only tested, and so are the flags in its ranking and the writing of the rows.
- A stop or a finish that's packed into a page reads back exactly, except for a delivery's depot, which its order gives. Filing the pages, and gathering a shelf from them, are only tested.

**Checked on every run,** which stops if a check fails:
- Each message that's received keeps its sender's last promise. Each of its trucks is on the receiver's timetable, and is no earlier than those that are waiting in its lane. On timetable routes, each truck that's chosen is on the timetable too.
- Hand-ins come in order of time, and a clock never goes back.
- No lot goes back into the lane that it came by, and none is left in a lane at the end.
- As many parcels end as were handed in. `parcels` and `history` also check that they end each parcel once, in order.
- No sorter is split between two threads.
- The search for loops with no travel time gives evidence for either answer. It's proved that an answer which passes the check is right.

**What `verify` shows:**
- It compares every stop exactly, along with a 64-bit fingerprint of the stop's depot, time of arrival and warm minutes, and then the totals. It's proved that two pages of those pass exactly when they're equal. Pairing the pages is only tested.
- Its two runs share their code for depots and routes, so it can only find a difference that the threads make. It prints no tables, and has its own copy of the depots' loops. A test compares that copy with those of the other commands.

**Only tested,** on both kinds of routes, with and without shared sorters:
- Histories match a single-threaded run, and every run ends, with random groups, delays and orders of threads, and on real threads with a million parcels, or 100,000 if sorters are shared.
- Histories, warm minutes, flags and the counts of parcels left behind match a separate minute-by-minute model, on small random networks.
- The CSV files, the report's totals and rankings, and the refusals match the plain version's, on random and damaged files and on the example.
- On two networks of over 100,000 parcels each, test/audit.sh checks every row of the history against the timetable, the routes, the sorters' rates, the order of their queues from minute to minute and the rule for warm minutes, with none of the program's code. It then holds `parcels` and the report's totals to that. It audits one of them with shared sorters too, and on timetable routes, all but the choice of trucks.
- On random networks whose trucks run for good, with lulls and stranded parcels, every command ends, and prints what the plain version does with a short timetable.
- A `#` or a space outside ASCII at random places in a file, and a zero before each kind of number, are either refused by their line or read as they look.
- Reading the file, routes, grouping and the rest of the report.

## Size

These are for 1,000 depots on fixed routes and four threads, with the output thrown away. The times vary by about 30%. Through a pipe or to a disk, writing it takes longer than the rest: the history of the standing orders is 3.2 GB.

    awk -v regions=40 -v days=14 -f test/country.awk                   # standing orders, 16 million parcels
    awk -v regions=40 -v days=7 -v orders=2000000 -f test/country.awk  # single orders, 6 million parcels

| Command | Standing orders | Single orders |
|-|-|-|
| `report --threads 1` | 0.26 s, 14 MB | 0.65 s, 73 MB |
| `report` | 0.11 s, 16 MB | 0.25 s, 84 MB |
| `parcels` | 0.18 s, 41 MB | 0.32 s, 116 MB |
| `history` | 0.36 s, 69 MB | 0.46 s, 155 MB |
| `verify` | 0.48 s, 28 MB | 0.83 s, 99 MB |

Planning routes takes longer with many hubs: a report takes 0.7 s on 10,000 depots with 400 hubs, and 1.2 s on a mesh of 5,000 depots. Two million orders on a grid of 1,024 depots take under 3 s, in any order (test/grid.awk). **Planning one warehouse's rounds to 100,000 stops takes minutes.** A time can be up to a billion minutes, and there can be two billion parcels and 256 threads. `parcels` and `history` keep every lot's record until the run ends. A timetable that's written out truck by truck takes about 330 bytes a line, where one line with `every` would do.

On timetable routes, nearly all of the time is planning, which goes by the number of trucks times the number of destinations. **Planning goes by all of the trucks, including those after the last parcel.** A report on the standing orders takes 7 s and 160 MB, or about 25 s with `--threads 1`. The single orders take 12 s and 370 MB. With 88 days of standing orders, which is nearly ten million trucks, it takes 50 s and 870 MB. **It can take 9 GB when ten million trucks all leave at the same time of night.**

If every third depot shares a sorter, these take up to about twice as long, and `parcels` on the standing orders takes 140 MB. A sorter is never split between threads, so a network with only one sorter runs on one thread.

Nothing holds back a thread that's ahead. If a group sends parcels to a busier one and never waits for it, its lots pile up there: 20 million took 1.6 GB, against 3 MB with `--threads 1`. In the same way, `verify` keeps about 30 bytes for each stop that its single thread is ahead by. Empty trucks before the last parcel still take time, so a lull costs as much as its trucks.
