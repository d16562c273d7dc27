const depot_count = 4

type SmallDepot = Int where 0 <= it < depot_count

// Whether any depot can reach itself in no time, by Warshall's method.
fn has_instant_loop(links: [Link]) -> Bool {
  var reaches = [[false; depot_count]; depot_count]
  for link in links {
    if link.travel == 0 { reaches[link.from][link.to] = true }
  }

  for via in 0..depot_count {
    for from in 0..depot_count {
      for to in 0..depot_count {
        if reaches[from][via] and reaches[via][to] { reaches[from][to] = true }
      }
    }
  }

  List.filled_by(depot_count, depot => reaches[depot][depot]).has(true)
}

test "a loop is found exactly when there is one" (roads: List<(SmallDepot, SmallDepot, Bool)>) {
  links = roads.map(((from, to, is_slow)) => Link { from, to, travel: if is_slow { 1 } else { 0 } })
  expect (find_instant_loop(depot_count, links) is not none) == has_instant_loop(links)
}

fn instant(pairs: [(Size, Size)]) -> List<Link> {
  pairs.map(((from, to)) => Link { from, to, travel: 0 })
}

test "the way into a loop isn't part of it" {
  expect find_instant_loop(4, instant([(0, 1), (1, 2), (2, 3), (3, 1)])) == [1, 2, 3, 1]
}

test "two ways to the same depot aren't a loop" {
  expect find_instant_loop(4, instant([(0, 1), (0, 2), (1, 3), (2, 3)])) is none
}

test "a long chain doesn't use up the stack" {
  chain = List.filled_by(100_000, i => Link { from: i, to: i + 1, travel: 0 })
  expect find_instant_loop(100_001, chain) is none
}
