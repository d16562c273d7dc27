// Finds a loop of links that takes no travel time.
//
// Proved: an answer which passes its check is right. The search gives evidence for either answer,
// and that's checked on every run.
import ./network { Link }

// Returns the depots of one such loop, with the first repeated at the end.
pub fn find_instant_loop(depot_count: Size, links: [Link]) -> List<Size>? {
  require links.all(link => link.from < depot_count and link.to < depot_count)
  claim if result is some(stops) { is_instant_loop(links, stops) }
  claim if result is none {
    every stops: List<Size> { not is_instant_loop(links, stops) }
  }

  // The search only proposes. Either answer comes with evidence, which is checked here.
  instant = links.filter(link => link.travel == 0)
  match search(depot_count, instant) {
    :loop_of(path) => {
      if not follows_loop(links, path) { panic("the search found a loop that isn't one") }
      path
    }
    :ranks(ranks) => {
      if not only_descends(links, ranks) { panic("the search missed a loop") }
      prove every stops: List<Size> { not is_instant_loop(links, stops) } by {
        no_loop_descends(links, ranks, stops)
      }

      none
    }
  }
}

spec fn is_instant_loop(links: [Link], stops: [Size]) -> Bool {
  stops.size >= 2 and stops[0] == stops[stops.size - 1] and is_instant_path(links, stops)
}

spec fn is_instant_path(links: [Link], stops: [Size]) -> Bool {
  every i in 1..stops.size {
    any link in links {
      link.from == stops[i - 1] and link.to == stops[i] and link.travel == 0
    }
  }
}

spec fn descends(links: [Link], ranks: [Int]) -> Bool {
  every link in links {
    if link.travel == 0 {
      link.from < ranks.size and link.to < ranks.size and ranks[link.to] < ranks[link.from]
    }
  }
}

proof fn no_loop_descends(links: [Link], ranks: [Int], stops: [Size]) {
  require descends(links, ranks)
  claim not is_instant_loop(links, stops)

  if is_instant_loop(links, stops) { path_descends(links, ranks, stops, stops.size - 1) }
}

proof fn path_descends(links: [Link], ranks: [Int], stops: [Size], end: Int) {
  require descends(links, ranks), is_instant_path(links, stops), 1 <= end < stops.size
  claim stops[0] < ranks.size and stops[end] < ranks.size and ranks[stops[end]] < ranks[stops[0]]

  if end > 1 { path_descends(links, ranks, stops, end - 1) }
}

fn only_descends(links: [Link], ranks: [Int]) -> Bool {
  claim if result { descends(links, ranks) }

  links.all(link => link.travel > 0 or ranks[link.to] < ranks[link.from])
}

fn follows_loop(links: [Link], stops: [Size]) -> Bool {
  claim if result { is_instant_loop(links, stops) }

  known = Set.of(links)
  for i in 1..stops.size {
    if not known.has(Link { from: stops[i - 1], to: stops[i], travel: 0 }) { return false }
  }

  stops.size >= 2 and stops[0] == stops[stops.size - 1]
}

// With no loop, the depots can be ranked so that every link leads to a lower rank.
type Evidence = loop_of(List<Size>) | ranks(List<Int>)

// A depth-first search, which ranks each depot once all that it leads to have been ranked.
fn search(depot_count: Size, links: [Link]) -> Evidence {
  var untried = List.filled(depot_count, List<Size>())
  for link in links { untried[link.from].push(link.to) }

  var is_seen = List.filled(depot_count, false), path = List<Size>()
  var ranks = List.filled(depot_count, 0), ranked_count = 0
  for start in 0..depot_count {
    if is_seen[start] { continue }
    is_seen[start] = true
    path.push(start)
    while path.last() is some(depot) {
      next = untried[depot].pop() else {
        ranked_count += 1
        ranks[depot] = ranked_count
        path.pop()
        continue
      }

      if not is_seen[next] {
        is_seen[next] = true
        path.push(next)
      } else if ranks[next] == 0 {
        first = path.find(next) else panic("a depot that's seen and unranked is on the path")
        return :loop_of(path[first..] + [next])
      }
    }
  }

  :ranks(ranks)
}
