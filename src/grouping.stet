// Decides which depots share a thread. The choice changes a run's speed, and never its results.
import ./network { Link, Network, Refusal, max_minutes }
import ./routes { Routes }

// The most threads that the runtime can start.
pub const max_groups = 256

pub type GroupCount = Int where 1 <= it <= max_groups

// `group_of` has a position in `names` for each depot.
pub data Grouping { names: List<Text>, group_of: List<Size> }

// Uses the file's groups. Depots that name none form one more.
pub fn Grouping.from_names(network: Network) -> Grouping {
  var numbers = Map<Text, Size>(), group_of = List<Size>()
  for depot in network.depots {
    group_of.push(numbers.get_or_insert(depot.group else "(others)", numbers.size))
  }

  if numbers.size > max_groups {
    fail Refusal { message: "at most {max_groups} groups can have threads, so pass --threads" }
  }

  Grouping { names: numbers.keys(), group_of }
}

// Makes at most `count` groups with about equal work. Depots that are close together are kept
// together, since a promise over a short link can't reach far ahead.
pub fn Grouping.balanced(network: Network, routes: Routes, count: GroupCount) -> Grouping {
  work = work_per_depot(network, routes)
  used = List.filled_by(network.links.size, link => link).filter(link => routes.is_used(link))
  links = used.map(link => network.links[link]).sorted_by(link => link.travel)

  // The slack keeps a natural region whole when it's only a little over its share. Smaller clusters
  // can be shared out more evenly, and are better unless they cut much shorter links.
  coarse = share_out(work, links, count, max_work: work.sum() * 11 / (10 * count))
  fine = share_out(work, links, count, max_work: work.sum() / (6 * count))
  is_fine_better =
    fine.most_work < coarse.most_work and fine.shortest_cut * 4 >= coarse.shortest_cut * 3
  if is_fine_better { fine.grouping } else { coarse.grouping }
}

// `shortest_cut` is the least travel time between two groups.
data Division { grouping: Grouping, most_work: Int, shortest_cut: Int }

// `links` are in order of travel time.
fn share_out(work_by_depot: [Int], links: [Link], count: GroupCount, max_work: Int) -> Division {
  var clusters = Clusters.new(work_by_depot)
  for link in links { clusters.join(link.from, link.to, max_work) }

  // The heaviest cluster goes first, and each goes to the group that has the least work so far.
  var roots = List<Size>()
  for depot in 0..work_by_depot.size { roots.push(clusters.root_of(depot)) }
  var group_work = List.filled(count, 0), groups = Map<Size, Size>()
  for root in Set.of(roots).keys().sorted_by(root => -clusters.work[root]) {
    lightest = group_work.find_min_by(work => work) else panic("there's at least one group")
    groups[root] = lightest
    group_work[lightest] += clusters.work[root]
  }

  names = List.filled_by(min(count, groups.size), group => "{group + 1}")
  group_of = roots.map(root => groups.get(root) else panic("every cluster has a group"))
  first_cut = links.first_where(link => group_of[link.from] != group_of[link.to])
  shortest_cut: Int = first_cut?.travel else max_minutes
  Division {
    grouping: Grouping { names, group_of },
    most_work: group_work.max() else 0,
    shortest_cut,
  }
}

// Counts the parcels that each depot sorts, and one more, so that no cluster weighs nothing.
fn work_per_depot(network: Network, routes: Routes) -> List<Int> {
  var work = routes.parcels_per_origin.map(parcels => parcels + 1)
  for link, parcels in routes.parcels_per_link { work[network.links[link].to] += parcels }
  work
}

// A union-find forest of depots. A root's `work` is that of its whole cluster.
type Clusters { parents: List<Size>, work: List<Int> }

fn Clusters.new(take work: List<Int>) -> Clusters {
  Clusters { parents: List.filled_by(work.size, depot => depot), work }
}

fn Clusters.root_of(edit self, depot: Size) -> Size {
  var at = depot
  while @parents[at] != at {
    @parents[at] = @parents[@parents[at]]
    at = @parents[at]
  }

  at
}

fn Clusters.join(edit self, a: Size, b: Size, max_work: Int) {
  first = @root_of(a)
  second = @root_of(b)
  if first == second or @work[first] + @work[second] > max_work { return }
  @parents[second] = first
  @work[first] += @work[second]
}
