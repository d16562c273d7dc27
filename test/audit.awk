# Checks a history against its network file by the rules alone, with none of the program's code.
# It prints each parcel's ending, as `parcels` should without its `from` and `to`.
#
#   awk -f audit.awk network.txt history.csv
#
# The file has to be like those of country.awk, with times in minutes and one line for each link.
# On timetable routes, it doesn't check which truck a parcel chose.

function refuse(why) {
  print "line " FNR ": " why ": " $0 > "/dev/stderr"
  failed = 1
  exit 1
}

function field(key, otherwise,    i) {
  for (i = 3; i < NF; i++) if ($i == key) return $(i + 1) + 0
  return otherwise
}

function max(a, b) { return a > b ? a : b }

function last_time(    first, interval) {
  first = field("at")
  interval = field("every", 1)
  return first + int((field("until", first) - first) / interval) * interval
}

function find_distances(    via, from, to, through) {
  for (via in rate) for (from in rate) if ((from, via) in distance) {
    for (to in rate) if ((via, to) in distance) {
      through = distance[from, via] + distance[via, to]
      if (!((from, to) in distance) || through < distance[from, to]) distance[from, to] = through
    }
  }
}

# A parcel that waits at `link` from `sorted` until `leaves` must have found each truck full.
function note_missed(link, sorted, leaves,    departs) {
  departs = first[link] + max(0, int((sorted - first[link] + every[link] - 1) / every[link])) * every[link]
  for (; departs < leaves && departs <= last[link]; departs += every[link]) missed[link, departs] = holds[link]
}

NR == FNR {
  if ($1 == "limit") limit = $2
  if ($1 == "routes") by_timetable = $2 == "timetable"
  if ($1 == "depot") {
    owner[$2] = $3 == "shares" ? owner[$4] : $2
    rate[$2] = $3 == "shares" ? rate[$4] : field("rate")
    is_unchilled[$2] = $NF == "unchilled"
    distance[$2, $2] = 0
  }

  if ($1 == "truck") {
    link = $2 SUBSEP $3
    first[link] = field("at")
    every[link] = field("every", 1)
    last[link] = last_time()
    holds[link] = field("holds", 2e9)
    distance[link] = travel[link] = field("travel")
    warm_ride[link] = $NF == "unchilled" ? travel[link] : 0
    end = max(end, last[link] + travel[link])
  }

  if ($1 == "parcels") {
    origin[$2] = $3
    destination[$2] = $4
    handed_in[$2] = field("at")
    interval[$2] = field("every", 1)
    count[$2] = field("count", 1)
    expected += count[$2] * ((last_time() - field("at")) / interval[$2] + 1)
    end = max(end, last_time())
  }

  next
}

FNR == 1 {
  find_distances()
  next
}

{
  split($0, cell, ",")
  depot = cell[2]
  arrived = cell[3] + 0
  sorted = cell[4] + 0
  status = cell[5]
  leaves = cell[6] + 0
  if (cell[1] != parcel) {
    if (is_riding) refuse("the last parcel never ended")
    parcel = cell[1]
    if (seen[parcel]++) refuse("it ended twice")
    number = split(parcel, name, "/") == 2 ? name[2] - 1 : 0
    order = name[1]
    goal = destination[order]
    warm = 0
    if (depot != origin[order]) refuse("that isn't its origin")
    if (arrived != handed_in[order] + int(number / count[order]) * interval[order]) refuse("it wasn't handed in then")
  } else {
    if (!is_riding) refuse("it had ended")
    link = previous SUBSEP depot
    if (!(link in travel) || departed < first[link] || departed > last[link]) refuse("there's no such truck")
    if ((departed - first[link]) % every[link] || arrived != departed + travel[link]) refuse("there's no such truck")
    if (!by_timetable && distance[previous, goal] != travel[link] + distance[depot, goal]) refuse("there's a quicker way")
    if (++load[link, departed] > holds[link]) refuse("the truck was full")
    if (!by_timetable) note_missed(link, docked, departed)
    warm += warm_ride[link]
  }

  if (sorted <= arrived || leaves < sorted) refuse("its times are out of order")
  if ((status == "delivered") != (depot == goal)) refuse("that isn't where it's delivered")
  if (status == "delivered" && leaves != sorted) refuse("it's delivered late")
  if (status == "stranded" && leaves != max(sorted, end)) refuse("its wait ends at the wrong time")
  warm += (is_unchilled[depot] ? leaves : sorted) - arrived
  if (warm != cell[7]) refuse("it has been warm for " warm " minutes")

  sorter = owner[depot]
  if (!arrivals[sorter, arrived]++ || sorted < first_sorted[sorter, arrived]) first_sorted[sorter, arrived] = sorted
  last_sorted[sorter, arrived] = max(last_sorted[sorter, arrived], sorted)
  departures[sorter, sorted]++
  busy_until[sorter] = max(busy_until[sorter], sorted)
  is_riding = status == "departed"
  previous = depot
  docked = sorted
  departed = leaves
  if (!is_riding) {
    ended++
    print parcel "," status "," depot "," leaves "," warm "," (warm > limit ? "yes" : "no")
  }
}

END {
  if (failed) exit 1
  if (is_riding || ended != expected) refuse(ended " parcels ended, and not " expected)
  for (truck in missed) if (load[truck] != missed[truck]) refuse("a truck with room left a parcel behind")

  # A sorter does `rate` units of work in each minute that it has a queue, and a parcel takes 60.
  for (sorter in busy_until) {
    queue = work = latest = 0
    for (minute = 0; minute < busy_until[sorter]; minute++) {
      if ((sorter, minute) in arrivals) {
        if (first_sorted[sorter, minute] < latest) refuse("a parcel jumps the queue of " sorter " in minute " minute)
        latest = last_sorted[sorter, minute]
        queue += arrivals[sorter, minute]
      }

      work += rate[sorter]
      done = int(work / 60) < queue ? int(work / 60) : queue
      queue -= done
      work = queue ? work - 60 * done : 0
      if (done != ((sorter, minute + 1) in departures ? departures[sorter, minute + 1] : 0)) {
        refuse(sorter " sorts " done " parcels in minute " minute)
      }
    }
  }
}
