# depots

`depots` tells the planners of a chilled delivery service how long their parcels sit outside refrigeration. You give it a file of depots, sorting rates, truck schedules and parcels. It follows every parcel to its destination, and flags those that were warm for too long.

A **warm minute** is a minute that one parcel spends outside refrigeration. At each depot, including its first and last, a parcel queues for the depot's sorter, and is warm until the end of the minute in which it's sorted. Then it waits for a truck. That wait is warm only at an `unchilled` depot, and the ride only in an `unchilled` truck. A parcel with no truck left is **stranded**, and its wait is counted up to the last scheduled arrival or hand-in.

## A first run

This network is in examples/dairy.txt. Three parcels of milk are handed in at an unchilled dairy, whose hourly truck holds two.

    limit 30
    depot dairy rate 60 unchilled
    depot city rate 600
    truck dairy city at 6:00 travel 1:30 every 1:00 until 8:00 holds 2
    parcels milk dairy city at 5:45 count 3

Build the program, and ask for a report:

    stet build
    tmp/main report examples/dairy.txt --threads 1

It prints this:

    Parcels: 3 (3 delivered, 0 stranded)
    Flagged: 1 (warm for more than 30 minutes)
    Warm minutes: 108 (36.0 for each parcel)

    Warmest parcels
      parcel  warm minutes  flagged  from   to    status
      milk/3            76  yes      dairy  city  delivered at 8:31
      milk/1            16  no       dairy  city  delivered at 7:31
      milk/2            16  no       dairy  city  delivered at 7:31

    Where parcels were warm
      place  warm minutes
      dairy           105
      city              3

    Promise traffic
      thread  depots  trucks to others  messages  promise only
      1            2                 0         0             0

    Links that held threads back: none

The first two parcels are warm for 15 minutes at the dairy, and for one more while they're sorted in the city. The third has to wait an hour for the next truck, which takes it over the limit of 30. The last two sections are about the program's own threads. To see those at work, try `tmp/main report examples/britain.txt`.

## The commands

| Command | What it prints |
|-|-|
| `report FILE` | Warm minutes, promise traffic and the links that held threads back, and on timetable routes, the links whose full trucks left parcels behind. `--top N` sets the rows in each ranking |
| `parcels FILE` | Every parcel's warm minutes and flag, as CSV |
| `history FILE` | Every parcel's stops, as CSV |
| `verify FILE` | Whether every history matches a single-threaded run |

FILE may be `-`, for standard input. The exit code is 1 if `verify` finds a difference, 2 for input that's refused, and 3 if output was lost. If the reader stops early, as `head` does, it's 141, with no message. Flagged parcels don't change it.

## The file

    limit 40  # A parcel is flagged if it's warm for more minutes than this.
    depot grimsby rate 360 group north
    depot london rate 600 group south unchilled
    depot london-vans shares london
    truck grimsby london at 5:00 travel 4:30 every 2:00 until 15:00 holds 300
    parcels haddock grimsby london at 4:30 count 80

| Line | It needs | It may have |
|-|-|-|
| `limit MINUTES` | | |
| `routes fixed` (the default) or `routes timetable` | | |
| `depot NAME` | `rate`, in parcels an hour, or else `shares DEPOT` | `group NAME`, `unchilled`, `transfer` |
| `truck FROM TO` | `at`, `travel` | `every` with `until`, `holds` (otherwise no limit), `unchilled` |
| `parcels NAME FROM TO` | `at` | `every` with `until`, `count` (otherwise 1) |

A time is a number of minutes, or H:MM, and the second day begins at 24:00. **`1430` means 1,430 minutes, which is 23:50,** so write half past two as `14:30`. A time, a duration or a limit that begins with a zero and has no colon, such as `0530`, is refused, unless it's just `0`. The CSV files give times in minutes. A depot's line comes before any that use it, and the `routes` line may be anywhere.

A comment starts with a `#` that begins its line or follows a space or a tab. A line whose first `#` is anywhere else, as in `bay#2` or `unchilled# yard`, is refused. Only LF and CR LF end a line, so a comment goes on past U+2028, and one that goes on past a CR is refused. Outside comments, white space that isn't ASCII, such as a pasted no-break space, is refused with its place and its code. A group can't be called `unchilled`. **A name may have invisible characters that Unicode doesn't count as white space,** such as U+200B and U+3164, so one of those can still hide `unchilled`.

A depot that **shares** uses an earlier depot's sorter, which that one may share too. All of a sorter's depots have one queue. Each keeps its own trucks, `unchilled` mark and `transfer`, and a parcel's stop and warm minutes go under the depot that it came to. A parcel that goes from one of them to another still needs a truck, and is sorted at both.

On **fixed routes**, a parcel takes the first truck with room along the route with the least travel time, whenever that leaves.

On **timetable routes**, it chooses the truck that starts the journey which arrives earliest. It chooses afresh at each depot, and again if its truck is full. A journey allows a depot's `transfer` time between two trucks. That defaults to the time to sort one parcel there, rounded up to whole minutes. **The default allows for no queue,** so a batch can miss its connection, and be stranded, unless you set a longer `transfer`. A file with more than ten million trucks, counting repeats, is refused. NOTES.md has these rules in full.

A link may have no travel time, but a loop of such links is refused. So are parcels with no route. NOTES.md has the rules for ties.

## The threads

Groups of depots run on separate threads with separate clocks, by the Chandy-Misra-Bryant method. Only the report's last two sections depend on the threads, and they vary from run to run.

Each group in the file gets a thread. With `--threads N`, or if the file names no groups, the depots are divided by their work among at most N threads, or one for each core. Depots that share a sorter always run on one thread. They may name different groups, and run in the first that any of them names. The file is read, and the CSV is written, on as many cores, and `verify` has one more thread for its single-threaded run.

Parcels only move on scheduled trucks. So a thread **promises** each neighbor that nothing will arrive before the earliest arrival of the trucks it has yet to send there, however far off that is. A thread handles events up to the earliest promise that it holds, and then waits. The report charges that wait to the link of the truck that set the promise. If several arrive together, that's the last to leave. Promises travel with the loads, and the report's "promise only" column counts the messages that carried no parcels.

A run ends soon after its last parcel has reached its last depot, however long the trucks go on, so trucks that run for good can have `until 999999999`. A thread that's past every parcel known so far rests, and a rest isn't charged to a link. A stranded parcel's wait still runs to the end of the schedule, and the report's "trucks to others" still counts all of it.

## What's proved

The compiler proves these for every network. The proofs are about calls that return, so they don't show that a run never stops on a failed check. Each file that's named here begins by saying just what its claims cover, and what they leave to the tests.

- **A thread keeps its promises,** and each is as far ahead as the trucks allow. It never sends a neighbor more messages than trucks (src/neighbor.stet).
- **No depot gets an event from its past.** This relies on checks that every run makes on its messages, trucks and hand-ins (src/group.stet, src/depots.stet).
- **The threads can't all be waiting for each other,** once their promises have been sent and received. A thread is told to rest only while another's last reported clock leaves it free to go on (src/proofs/group.stet, src/pacing.stet).
- **A sorter never works faster than its rate,** even if it's shared, and never sorts a parcel in an earlier minute than one that's ahead of it (src/proofs/sorter.stet, src/floor.stet). Both ways of choosing threads keep its depots together.
- **At each stop, a parcel's warm minutes go up by just what the rule says,** and so does the report's total for that depot (src/warmth.stet, src/history_table.stet).
- **A flag goes by whether the parcel's warm minutes exceed the limit,** in `parcels` and in the report's count (src/parcels_table.stet, src/summary.stet).
- **On timetable routes, the best journey that each truck starts is found,** and no truck is booked for more parcels than it holds (src/timetable.stet, src/bookings.stet).

Some more rules are checked on every run, which stops if one fails. As many parcels have to end as were handed in, and `parcels` and `history` have to end each one once, in order. No sorter may be split between two threads. The search for loops with no travel time has to give evidence for its answer.

## What's only tested

- **Every history matches a single-threaded run, and every run ends,** soon after its last parcel. The tests use random groups, delays and orders of threads, and real threads with a million parcels, or 100,000 if sorters are shared.
- **The file is read correctly,** including `shares`, or is refused for the right reason. The tests use random and damaged files.
- **A parcel is handed in when and where the file says, and takes the right trucks to the right depots.** That includes the choice of routes, the order of one minute's parcels in a queue, and the room on fixed routes' trucks.
- **A parcel's final count of warm minutes is right.** The proofs cover one stop at a time. They don't cover carrying the count between stops, which rides are warm, or when a stranded parcel's wait ends.
- **The rows and the rest of the report are right,** including the totals over trucks and threads, the rankings and their flags, the counts of parcels left behind, and the times of the threads' waits (src/journal.stet, src/report.stet).
- **The depots are divided sensibly among the threads.**

The tests cover both kinds of routes, with and without shared sorters. On small random networks, they compare the output with a minute-by-minute model, and with a plain version of the program. On two networks of over 100,000 parcels each, test/audit.sh checks every row of the history with none of the program's code, and holds `parcels` and the report's totals to that. It tries one of the two with shared sorters, and on timetable routes, where it checks all but the choice of trucks.

**`verify` can only find a difference that the threads make,** since its two runs share their code for depots and routes. It compares every stop exactly, along with a 64-bit fingerprint of the stop's depot, time of arrival and warm minutes, and then the totals (src/comparison.stet).

## Size and limits

The figures below are for 1,000 depots on fixed routes and four threads, with the output thrown away. The times vary by about 30%. Through a pipe or to a disk, writing it takes longer than the rest: the history of the standing orders is 3.2 GB.

    awk -v regions=40 -v days=14 -f test/country.awk                   # standing orders, 16 million parcels
    awk -v regions=40 -v days=7 -v orders=2000000 -f test/country.awk  # single orders, 6 million parcels

| Command | Standing orders | Single orders |
|-|-|-|
| `report --threads 1` | 0.26 s, 14 MB | 0.65 s, 73 MB |
| `report` | 0.11 s, 16 MB | 0.25 s, 84 MB |
| `parcels` | 0.18 s, 41 MB | 0.32 s, 116 MB |
| `history` | 0.36 s, 69 MB | 0.46 s, 155 MB |
| `verify` | 0.48 s, 28 MB | 0.83 s, 99 MB |

Planning routes takes longer with many hubs: a report takes 0.7 s on 10,000 depots with 400 hubs, and 1.2 s on a mesh of 5,000 depots. Two million orders on a grid of 1,024 depots take under 3 s, in any order (test/grid.awk). **Planning one warehouse's rounds to 100,000 stops takes minutes.** A time can be up to a billion minutes, and there can be two billion parcels and 256 threads. `parcels` and `history` keep every lot's record until the run ends. A timetable that's written out truck by truck takes about 330 bytes a line, where one line with `every` would do.

On timetable routes, nearly all of the time is planning, which goes by the number of trucks times the number of destinations. **Planning goes by all of the trucks, including those after the last parcel.** A report on the standing orders takes 7 s and 160 MB, or about 25 s with `--threads 1`. The single orders take 12 s and 370 MB. With 88 days of standing orders, which is nearly ten million trucks, it takes 50 s and 870 MB. **It can take 9 GB when ten million trucks all leave at the same time of night.**

If every third depot shares a sorter, these take up to about twice as long, and `parcels` on the standing orders takes 140 MB. A sorter is never split between threads, so a network with only one sorter runs on one thread.

Nothing holds back a thread that's ahead. If a group sends parcels to a busier one and never waits for it, its lots pile up there: 20 million took 1.6 GB, against 3 MB with `--threads 1`. In the same way, `verify` keeps about 30 bytes for each stop that its single thread is ahead by. Empty trucks before the last parcel still take time, so a lull costs as much as its trucks.

## A map of src/

Start at main.stet, which takes a file through the rows of this table in order.

| Job | Where it's done |
|-|-|
| Reading the file | network_file.stet has a quick and a careful reading, of the file's pieces (pieces.stet). The rules are in words.stet, fields.stet and reader.stet, and the short cut in quick_lines.stet has to keep them too. The result is in network.stet and orders.stet. |
| Planning routes | routes.stet plans fixed routes. On timetable routes, timetable.stet finds the best journeys, and journeys.stet lists each depot's choices. |
| Running threads | grouping.stet divides the depots, and threads.stet drives each group (group.stet). pacing.stet says when a group goes on, waits, rests and stops. single_thread.stet runs without any of that. |
| Making promises | borders.stet finds a group's neighbors and first promises. neighbor.stet ties the trucks to come (crossings.stet) to the messages (outbox.stet), and inbox.stet holds the clock back. |
| Moving parcels | Parcels move in lots of up to 64 (lot.stet). depots.stet takes a minute's events from agenda.stet, and floor.stet sorts each lot (sorter.stet), counts its warm minutes (warmth.stet) and loads it (lanes.stet). |
| Choosing trucks | dispatcher.stet is all that a run knows of the two kinds of routes. fixed_dispatcher.stet uses dock.stet, and timetable_dispatcher.stet uses bookings.stet and yard.stet. |
| Recording and printing | recorder.stet keeps what the command needs, in journal.stet's pages or summary.stet's totals. report.stet, tables.stet and comparison.stet turn that into output. |

Longer proofs are in proofs/. A module's tests are beside it, and those that run the whole program are in end_to_end/, by subject. The scripts in test/ run the built program on large networks. The plain version in plain/, the model in model.tests, the spec functions and test/audit.awk are there to check the program, so **never merge them with the code that they check.** NOTES.md has the rules that must always hold.

To check a change, run `stet prove --thorough` and `stet test --thorough --scripts`.
