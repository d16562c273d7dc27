import ./network_file

// a and c are close, and so are b and d.
const two_regions = """
  limit 5
  depot a rate 1 group north
  depot b rate 1
  depot c rate 1 group south
  depot d rate 1 group north
  truck a b at 0 travel 300
  truck c a at 0 travel 5
  truck b d at 0 travel 5
  parcels p c d at 0 count 100
  """

fn balanced(count: GroupCount) -> Grouping {
  network = network_file.parse(two_regions)
  Grouping.balanced(network, Routes.plan(network), count)
}

test "the file's groups are used as they're written" {
  expect Grouping.from_names(network_file.parse(two_regions))
    == Grouping { names: ["north", "(others)", "south"], group_of: [0, 1, 2, 0] }
}

test "the longest link is the one that's cut" {
  expect balanced(2) == Grouping { names: ["1", "2"], group_of: [0, 1, 0, 1] }
}

test "no group is empty" {
  expect balanced(1) == Grouping { names: ["1"], group_of: [0, 0, 0, 0] }
  expect balanced(9) == Grouping { names: ["1", "2", "3", "4"], group_of: [0, 1, 2, 3] }
}

fn named_groups(count: Size) -> Grouping {
  lines = List.filled_by(count, i => "depot d{i} rate 1 group g{i}\n")
  Grouping.from_names(network_file.parse("limit 5\n" + lines.join("")))
}

expect named_groups(256).names.size == 256
expect named_groups(257) fails Refusal { .. }

// Each region is a hub and a town. Whole regions would fit a share with its slack eleven at a time.
test "regions are shared out evenly, and kept whole" {
  var text = "limit 5\n"
  for r in 0..20 { text.add("depot hub{r} rate 1\ndepot town{r} rate 1\n") }
  for r in 0..20 {
    text.add("truck town{r} hub{r} at 0 travel 5\ntruck hub{r} hub{(r + 1) % 20} at 0 travel 100\n")
    text.add("parcels p{r} town{r} hub{(r + 1) % 20} at 0 count 9\n")
  }

  network = network_file.parse(text)
  group_of = Grouping.balanced(network, Routes.plan(network), 2).group_of
  expect group_of.count(group => group == 0) == 20
  expect group_of.chunks(2).all(region => region[0] == region[1])
}

test "a shared sorter is in the first group that one of its depots names" {
  network = network_file.parse("""
    limit 5
    depot a rate 1
    depot b rate 1 group south
    depot c shares a group north
    depot d shares c group west
    depot e shares b
    depot f rate 1
    """)
  expect Grouping.from_names(network)
    == Grouping { names: ["north", "south", "(others)"], group_of: [0, 1, 0, 0, 1, 2] }
}

test "a shared sorter is never cut, however many threads there are" {
  network = network_file.parse(two_regions.replace("d rate 1", "d shares c"))
  expect Grouping.balanced(network, Routes.plan(network), 9)
    == Grouping { names: ["1", "2", "3"], group_of: [1, 2, 0, 0] }
}
