# Reviews

## 2027-01-07, at d210ec8

One bug, of speed. No wrong history, flag or total was found.

### Bug: a large file takes minutes or seconds, depending on the order of its lines

The input is a grid of 2,025 depots on fixed routes, with four million single orders (135 MB). The first half all leave one warehouse, and the rest go between any two depots. fast.txt has the same lines, with the orders reversed.

    awk -v w=45 -v orders=4000000 '
      function below(n) { seed = (seed * 16807) % 2147483647; return seed % n }
      function road(a, b) {
        print "truck d" a, "d" b, "at 0 travel 20 every 60 until 10000"
        print "truck d" b, "d" a, "at 0 travel 20 every 60 until 10000"
      }
      BEGIN {
        seed = 1; n = w * w; print "limit 45"
        for (i = 0; i < n; i++) print "depot d" i, "rate 60000"
        for (i = 0; i < n; i++) { if (i % w < w - 1) road(i, i + 1); if (i < n - w) road(i, i + w) }
        for (k = 0; k < orders; k++)
          print "parcels o" k, "d" (k < orders / 2 ? 0 : below(n)), "d" below(n), "at", below(1440)
      }' > slow.txt
    { grep -v ^parcels slow.txt; grep ^parcels slow.txt | tac; } > fast.txt
    tmp/main report slow.txt

**The right answer:** both take seconds. They have the same depots, trucks, parcels and routes, and the order of the lines only breaks ties. A planner gets such a file by listing a warehouse's orders ahead of everyone else's.

**What it did,** on four cores:

| Input | fast.txt | slow.txt |
|-|-|-|
| `w=45`, `orders=4000000` | 7.7 s | 225 s |
| `w=32`, `orders=2000000`, about the size of README.md's single orders | 2.5 s | 72 s |

The smaller slow run used only one core for nearly all of that time. Each slow run did finish, with every parcel delivered.

### For the owner to decide

- **A no-break space can hide `unchilled`.** NOTES.md lets a name have printable characters outside ASCII, and U+00A0 counts as one. So if that's the space after `x` in `depot a rate 60 group x unchilled`, as it may be in pasted text, the last two words are one group's name and the depot is chilled, with no warning. With `limit 10`, `depot b rate 60`, `truck a b at 100 travel 5` and `parcels p a b at 0`, p has 2 warm minutes and no flag, where an unchilled depot gives 101. `group unchilled`, with the name forgotten, does the same. Should those lines be refused?
- **A comment goes on past U+2028,** which some editors show as a line break. A `parcels` line after one is dropped with no warning, though the same thing after a CR is refused.

### What was tried

- A separate model, written from README.md, NOTES.md and the ticket, that moves one parcel at a time. On about 20,000 random networks, `history`, `parcels` and the report's totals and rankings matched it, and `verify` passed. They had both kinds of routes, chains of `shares`, shared sorters in different groups, full trucks, ties, links with no travel time, rates from 1 to two billion, times up to a billion, long and non-ASCII names, and 1 to 6 threads.
- Reading: an empty file, a byte order mark, CR LF, depots called `shares`, `rate` and `unchilled`, bad `shares` lines, loops through a shared sorter, the same file twice, a name repeated in a later piece of a large file, a file cut short, a link, a pipe, standard input that's partly read, the program's own output, and a full disk.
- Size: two billion parcels on one shared sorter with a rate of 1 (6 s, with the right totals), 200 threads, and grids of up to 4,900 depots.
- The open question in NOTES.md: depots that share a sorter and name different groups run as it says, and no history changes.
- Two gaps that the owner has already settled, which behave as described. Two parcels, with trucks each way every half hour until minute one billion, take 30 s and 33 million messages on two threads, against 1 s on one. An unrelated late truck takes a stranded parcel from 1 warm minute to 885, and flags it.
