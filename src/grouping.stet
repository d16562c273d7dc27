// Decides which depots share a thread. The choice changes a run's speed, and never its results.
//
// A queue needs one clock, so it's the sorters that are shared out, and each takes its depots
// along.
import ./network { Link, Network, Refusal, max_minutes }
import ./routes { Routes }

// The most threads that the runtime can start.
pub const max_groups = 256

pub type GroupCount = Int where 1 <= it <= max_groups

// `group_of` has a position in `names` for each depot.
pub data Grouping { names: List<Text>, group_of: List<Size> }

spec fn Grouping.splits_no_sorter(self, network: Network) -> Bool {
  @group_of.size == network.depots.size and every a, one in network.depots {
    every b, other in network.depots {
      if one.sorter == other.sorter { @group_of[a] == @group_of[b] }
    }
  }
}

pub fn Grouping.keeps_sorters_whole(self, network: Network) -> Bool {
  claim if result and @group_of.size == network.depots.size { @splits_no_sorter(network) }

  for depot, group in @group_of {
    if group != @group_of[network.host_of(depot)] { return false }
  }

  true
}

fn Grouping.by_sorter(
  network: Network,
  take names: List<Text>,
  group_of_sorter: [Size],
) -> Grouping {
  Grouping { names, group_of: network.depots.map(depot => group_of_sorter[depot.sorter]) }
}

// Uses the file's groups. A sorter is in the first that any of its depots names, and those with
// none form one more.
pub fn Grouping.from_names(network: Network) -> Grouping {
  claim if succeeds { result.splits_no_sorter(network) }

  var names = List<Text?>.filled(network.sorters.size, none)
  for depot in network.depots {
    if names[depot.sorter] is none { names[depot.sorter] = depot.group }
  }

  var numbers = Map<Text, Size>(), group_of = List<Size>()
  for name in names {
    group_of.push(numbers.get_or_insert(name else "(others)", numbers.size))
  }

  if numbers.size > max_groups {
    fail Refusal { message: "at most {max_groups} groups can have threads, so pass --threads" }
  }

  Grouping.by_sorter(network, numbers.keys(), group_of)
}

// Makes at most `count` groups with about equal work. Depots that are close together are kept
// together, since a promise over a short link can't reach far ahead.
pub fn Grouping.balanced(network: Network, routes: Routes, count: GroupCount) -> Grouping {
  claim result.splits_no_sorter(network)

  work = work_per_sorter(network, routes)
  used = List.filled_by(network.links.size, link => link).filter(link => routes.is_used(link))
  links =
    used.map(link => between_sorters(network, network.links[link])).sorted_by(link => link.travel)

  // The slack keeps a natural region whole when it's only a little over its share. Smaller clusters
  // can be shared out more evenly, and are better unless they cut much shorter links.
  coarse = share_out(work, links, count, max_work: work.sum() * 11 / (10 * count))
  fine = share_out(work, links, count, max_work: work.sum() / (6 * count))
  is_fine_better =
    fine.most_work < coarse.most_work and fine.shortest_cut * 4 >= coarse.shortest_cut * 3
  best = if is_fine_better { fine } else { coarse }
  Grouping.by_sorter(network, best.names, best.group_of)
}

fn between_sorters(network: Network, link: Link) -> Link {
  Link { ..link, from: network.depots[link.from].sorter, to: network.depots[link.to].sorter }
}

// `group_of` is by sorter. `shortest_cut` is the least travel time between two groups.
data Division { names: List<Text>, group_of: List<Size>, most_work: Int, shortest_cut: Int }

// `links` are between sorters, in order of travel time.
fn share_out(work_by_sorter: [Int], links: [Link], count: GroupCount, max_work: Int) -> Division {
  var clusters = Clusters.new(work_by_sorter)
  for link in links { clusters.join(link.from, link.to, max_work) }

  // The heaviest cluster goes first, and each goes to the group that has the least work so far.
  var roots = List<Size>()
  for sorter in 0..work_by_sorter.size { roots.push(clusters.root_of(sorter)) }
  var group_work = List.filled(count, 0), groups = Map<Size, Size>()
  for root in Set.of(roots).keys().sorted_by(root => -clusters.work[root]) {
    lightest = group_work.find_min_by(work => work) else panic("there's at least one group")
    groups[root] = lightest
    group_work[lightest] += clusters.work[root]
  }

  names = List.filled_by(min(count, groups.size), group => "{group + 1}")
  group_of = roots.map(root => groups.get(root) else panic("every cluster has a group"))
  first_cut = links.first_where(link => group_of[link.from] != group_of[link.to])
  shortest_cut: Int = first_cut?.travel else max_minutes
  Division { names, group_of, most_work: group_work.max() else 0, shortest_cut }
}

// Counts the parcels that each sorter sorts, and one more, so that no cluster weighs nothing.
fn work_per_sorter(network: Network, routes: Routes) -> List<Int> {
  var work = List.filled(network.sorters.size, 1)
  for depot, parcels in routes.parcels_per_origin { work[network.depots[depot].sorter] += parcels }
  for link, parcels in routes.parcels_per_link {
    work[network.depots[network.links[link].to].sorter] += parcels
  }

  work
}

// A union-find forest of sorters. A root's `work` is that of its whole cluster.
type Clusters { parents: List<Size>, work: List<Int> }

fn Clusters.new(take work: List<Int>) -> Clusters {
  Clusters { parents: List.filled_by(work.size, sorter => sorter), work }
}

fn Clusters.root_of(edit self, sorter: Size) -> Size {
  var at = sorter
  while @parents[at] != at {
    @parents[at] = @parents[@parents[at]]
    at = @parents[at]
  }

  at
}

fn Clusters.join(edit self, a: Size, b: Size, max_work: Int) {
  first = @root_of(a)
  second = @root_of(b)
  if first == second or @work[first] + @work[second] > max_work { return }
  @parents[second] = first
  @work[first] += @work[second]
}
