# Reviews

## 2027-01-07, at f541a00

A second review of the same code. One more bug, of speed. No wrong history, flag or total was found. The bug and the questions in the first review, below, still stand.

### Bug: trucks with no end date take minutes, even on one thread

`every` needs an `until`, so a planner whose trucks run for good will write a very large one. This is README.md's network of standing orders, with only that changed:

    awk -v regions=40 -v days=14 -f test/country.awk > usual.txt
    sed '/^truck/s/until [0-9]*/until 999999999/' usual.txt > forever.txt
    tmp/main report forever.txt --threads 1

**The right answer:** the same report as for usual.txt, in seconds. The last parcel is delivered in minute 20,893, and no truck after that carries anything.

**What it did:** it printed that same report after 425 s, against 0.15 s for usual.txt. Without `--threads 1`, it took 259 s on four cores. The owner has accepted that threads exchange promises until the timetable ends, and README.md says so. But a run on one thread has no promises to exchange, and nothing warns of its cost.

### For the owner to decide

- **Delivery rounds are slow to plan.** README.md says that planning takes longer "with many hubs", but this file has one warehouse, with 10,000 rounds of ten stops. `report` takes 287 s on four cores, or 0.4 s if the same parcels go from the stops to the warehouse. With 3,000 rounds it takes 17 s, and with 1,000 it takes 1.6 s. Do networks of that size matter?

      awk 'BEGIN {
        print "limit 45\ndepot w rate 600000"
        for (r = 0; r < 10000; r++) {
          from = "w"
          for (s = 0; s < 10; s++) {
            to = "s" r "." s
            print "depot", to, "rate 600\ntruck", from, to, "at", 300 + s * 30, "travel 20"
            print "parcels p" to, "w", to, "at 0 count 10"; from = to
          }
          print "truck", from, "w at 700 travel 20"
        }
      }' > rounds.txt

- **Timetable routes can take ten times README.md's memory.** It gives 870 MB for nearly ten million trucks. Take 500 depots, with a truck from each to every other at 22:00 for 40 nights, travel times of 60 to 459 minutes, and a standing order to each depot. That's just under the limit, and `report` takes 9.2 GB. With the departures spread over two hours, it takes 1 GB. Should README.md warn of that?
- **`0530` is read as 530 minutes, which is 8:50.** Timetables are often written that way. With `limit 45`, `depot a rate 60 unchilled`, `depot b rate 60`, `truck a b at 0600 travel 5` and `parcels p a b at 0530`, p has 71 warm minutes and is flagged. With `6:00` and `5:30`, it has 31 and isn't. Should a number of minutes with a leading zero be refused?
- **A `#` in a group's name hides the rest of the line.** `depot a rate 60 group bay#2 unchilled` is accepted as a chilled depot. In the first review's example of a no-break space, that too gives 2 warm minutes and no flag, in place of 101. Should a comment need a space before it?
- **The default `transfer` can strand most of a batch on timetable routes.** NOTES.md says that journeys ignore queues, and that `transfer` defaults to one parcel's sorting. Below, all 100 parcels go by h to save a minute, though the direct truck has room. Ten make the connection, and 90 are stranded and flagged. That follows the rules, but the report doesn't say that they missed a connection. Should it?

      limit 45
      routes timetable
      depot a rate 6000
      depot h rate 600 unchilled
      depot b rate 6000
      truck a h at 10 travel 10
      truck h b at 21 travel 10
      truck a b at 10 travel 22
      truck b a at 600 travel 22
      parcels p a b at 0 count 100

### What was tried

- A new model that moves one parcel at a time, with departures as events, on 443 random networks with 18 million parcels in all. `history`, `parcels`, the report's totals, its warmest parcels and its counts of parcels left behind all matched, and `verify` passed. They were drawn to cross the program's inner limits: files of several pieces, over 65,536 depots, over 256 truck lines from a depot, routes of over 16 stops, counts around 64, 256 and 4,096, rates around 3,840, times around 100,000, a million and 2^24, and names around 16 and 32 bytes. They had both kinds of routes, shared sorters, shuffled lines and up to 41 groups.
- The ticket's rule for files that share no sorter, against a build of 26f7a97. `history` and `parcels` were the same, byte for byte, on 229 of those networks. On README.md's two networks, no command was more than 8% slower, and some were quicker.
- Input and output: a reader and a writer that pause for 150 s, a pipe that doesn't block, closed input and output, a folder, UTF-16, a 1.3 GB file by name and through pipes, and a file that's replaced, removed or cut short while it's read. SIGINT, SIGTERM and SIGHUP each end a run at once.
- Size: 256 threads, four threads on one core, `--top 1000000`, and a year of nightly trucks among 2,500 depots on timetable routes (41 s).

## 2027-01-07, at d210ec8

One bug, of speed. No wrong history, flag or total was found.

### Bug: a large file takes minutes or seconds, depending on the order of its lines

The input is a grid of 2,025 depots on fixed routes, with four million single orders (135 MB). The first half all leave one warehouse, and the rest go between any two depots. fast.txt has the same lines, with the orders reversed.

    awk -v w=45 -v orders=4000000 '
      function below(n) { seed = (seed * 16807) % 2147483647; return seed % n }
      function road(a, b) {
        print "truck d" a, "d" b, "at 0 travel 20 every 60 until 10000"
        print "truck d" b, "d" a, "at 0 travel 20 every 60 until 10000"
      }
      BEGIN {
        seed = 1; n = w * w; print "limit 45"
        for (i = 0; i < n; i++) print "depot d" i, "rate 60000"
        for (i = 0; i < n; i++) { if (i % w < w - 1) road(i, i + 1); if (i < n - w) road(i, i + w) }
        for (k = 0; k < orders; k++)
          print "parcels o" k, "d" (k < orders / 2 ? 0 : below(n)), "d" below(n), "at", below(1440)
      }' > slow.txt
    { grep -v ^parcels slow.txt; grep ^parcels slow.txt | tac; } > fast.txt
    tmp/main report slow.txt

**The right answer:** both take seconds. They have the same depots, trucks, parcels and routes, and the order of the lines only breaks ties. A planner gets such a file by listing a warehouse's orders ahead of everyone else's.

**What it did,** on four cores:

| Input | fast.txt | slow.txt |
|-|-|-|
| `w=45`, `orders=4000000` | 7.7 s | 225 s |
| `w=32`, `orders=2000000`, about the size of README.md's single orders | 2.5 s | 72 s |

The smaller slow run used only one core for nearly all of that time. Each slow run did finish, with every parcel delivered.

### For the owner to decide

- **A no-break space can hide `unchilled`.** NOTES.md lets a name have printable characters outside ASCII, and U+00A0 counts as one. So if that's the space after `x` in `depot a rate 60 group x unchilled`, as it may be in pasted text, the last two words are one group's name and the depot is chilled, with no warning. With `limit 10`, `depot b rate 60`, `truck a b at 100 travel 5` and `parcels p a b at 0`, p has 2 warm minutes and no flag, where an unchilled depot gives 101. `group unchilled`, with the name forgotten, does the same. Should those lines be refused?
- **A comment goes on past U+2028,** which some editors show as a line break. A `parcels` line after one is dropped with no warning, though the same thing after a CR is refused.

### What was tried

- A separate model, written from README.md, NOTES.md and the ticket, that moves one parcel at a time. On about 20,000 random networks, `history`, `parcels` and the report's totals and rankings matched it, and `verify` passed. They had both kinds of routes, chains of `shares`, shared sorters in different groups, full trucks, ties, links with no travel time, rates from 1 to two billion, times up to a billion, long and non-ASCII names, and 1 to 6 threads.
- Reading: an empty file, a byte order mark, CR LF, depots called `shares`, `rate` and `unchilled`, bad `shares` lines, loops through a shared sorter, the same file twice, a name repeated in a later piece of a large file, a file cut short, a link, a pipe, standard input that's partly read, the program's own output, and a full disk.
- Size: two billion parcels on one shared sorter with a rate of 1 (6 s, with the right totals), 200 threads, and grids of up to 4,900 depots.
- The open question in NOTES.md: depots that share a sorter and name different groups run as it says, and no history changes.
- Two gaps that the owner has already settled, which behave as described. Two parcels, with trucks each way every half hour until minute one billion, take 30 s and 33 million messages on two threads, against 1 s on one. An unrelated late truck takes a stranded parcel from 1 warm minute to 885, and flags it.
