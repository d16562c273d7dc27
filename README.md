# depots

Simulates a chilled parcel network, to find how long parcels sit outside refrigeration. Groups of depots run on separate threads with separate clocks, by the Chandy-Misra-Bryant method.

    stet build
    tmp/main report examples/britain.txt --top 3

| Command | What it prints |
|-|-|
| `report FILE` | Warm minutes, promise traffic and the links that held threads back. `--top N` sets the rows in each ranking |
| `parcels FILE` | Every parcel's warm minutes and flag, as CSV |
| `history FILE` | Every parcel's stops, as CSV |
| `verify FILE` | Whether every history matches a single-threaded run |

FILE may be `-`, for standard input. Each group in the file gets a thread. With `--threads N`, or if the file names no groups, the depots are divided by their work among at most N threads, or one for each core. Only the report's last two sections depend on the threads, and they vary from run to run.

The exit code is 1 if `verify` finds a difference, 2 for input that's refused, and 3 if output was lost. Flagged parcels don't change it.

## The file

    limit 40  # A parcel is flagged if it's warm for more minutes than this.
    depot grimsby rate 360 group north
    depot london rate 600 group south unchilled
    truck grimsby london at 5:00 travel 4:30 every 2:00 until 15:00 holds 300
    parcels haddock grimsby london at 4:30 count 80

| Line | It needs | It may have |
|-|-|-|
| `limit MINUTES` | | |
| `depot NAME` | `rate`, in parcels an hour | `group NAME`, `unchilled` |
| `truck FROM TO` | `at`, `travel` | `every` with `until`, `holds` (otherwise no limit), `unchilled` |
| `parcels NAME FROM TO` | `at` | `every` with `until`, `count` (otherwise 1) |

A time is a number of minutes, or H:MM, and the second day begins at 24:00. The CSV files give times in minutes. A depot's line comes before any that use it.

At each depot, including its first and last, a parcel queues for the one sorter, and is **warm** until the end of the minute in which it's sorted. Then it waits for the first truck with room, along the route with the least travel time. The wait is warm only at an `unchilled` depot, and the ride only in an `unchilled` truck. A parcel with no truck left is **stranded**, and its wait is counted up to the last scheduled arrival or hand-in.

A link may have no travel time, but a loop of such links is refused. So are parcels with no route. NOTES.md has the rules for ties.

## How the threads stay in step

Parcels only move on scheduled trucks. So a thread promises each neighbor that nothing will arrive before the earliest arrival of the trucks it has yet to send there, however far off that is. A thread handles events up to the earliest promise that it holds, and then waits. That wait is charged to the link of the truck that set the promise.

Promises travel with the loads, and a message is sent only when it promises more than the last. The report's "promise only" column counts the messages that carried no parcels. src/outbox.stet makes the promises, src/inbox.stet holds the clock to them, and src/group.stet handles the events.

## What's proved, checked and tested

**Proved:**
- A group's outbox never sends a load that arrives before its last promise. Each message promises more than the last, and exactly as far as its timetable allows, and there are never more messages than trucks. Building that timetable is only tested.
- A parcel leaves the sorter in a later minute than it arrived.
- The count of flagged parcels goes up exactly when a parcel ends with more warm minutes than the limit. Adding up its minutes, and printing the flags, are only tested.

**Checked on every run,** which stops if a check fails:
- Each message that's received keeps its sender's last promise, and a clock never goes back, or past a promise or a waiting load. Given those checks, it's proved that a group is never handed a load from its past.
- The search for loops with no travel time gives evidence for either answer. It's proved that an answer which passes the check is right.

**Only tested:**
- Histories, warm minutes and flags match a separate minute-by-minute model, on random networks.
- Histories match a single-threaded run, and no run deadlocks, with random groups, delays and orders of threads, and with a million parcels on real threads.
- Reading the file, routes, grouping and the report.

## Size

On four cores, with 1,000 depots, 16 million parcels and 64 million stops (test/country.awk, with 40 regions and 14 days):

| Command | Time | Memory |
|-|-|-|
| `report --threads 1` | 1.9 s | |
| `report` | 0.7 s | 160 MB |
| `parcels` | 4 s | 900 MB |
| `history` | 17 s | 5.5 GB |
| `verify` | 17 s | 8.5 GB |

Planning routes takes longer with many destinations: a report on 10,000 depots takes 9 s. A time can be up to a billion minutes, and there can be two billion parcels and 256 threads. Every repeat of an `every` is held in memory, so hundreds of millions of them can use it all up.
