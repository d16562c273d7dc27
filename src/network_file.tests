import random
import ./network { Batch, Depot, Link, Order, Service, SorterSetup, Times, max_count }
import ./plain/network_file as plain_file
import ./samples

const sample = """
  limit 0:30  # A comment.

  depot leeds rate 600 group north transfer 0:20
  depot zürich unchilled rate 60
  truck leeds zürich at 6:00 travel 45 every 2:00 until 9:59 holds 400
  truck leeds zürich at 7:00 travel 40 unchilled
  parcels brie leeds zürich at 20 count 3 every 10 until 30
  routes timetable
  parcels cod zürich leeds at 25
  """

test "every part of the format is read" {
  network = parse(sample)
  expect network.warm_limit == 30 and network.routing == :timetable
  expect network.sorters == [
    SorterSetup { depot: 0, parcels_per_hour: 600 },
    SorterSetup { depot: 1, parcels_per_hour: 60 },
  ]
  expect network.depots == [
    Depot { name: "leeds", sorter: 0, transfer: 20, is_chilled: true, group: "north" },
    Depot { name: "zürich", sorter: 1, transfer: 1, is_chilled: false, group: none },
  ]
  expect network.links == [Link { from: 0, to: 1, travel: 40 }]
  expect network.services == [
    Service {
      link: 0,
      exit: 0,
      departures: times(360, 120, 2),
      travel: 45,
      capacity: 400,
      is_chilled: true,
    },
    Service {
      link: 0,
      exit: 1,
      departures: times(420),
      travel: 40,
      capacity: max_count,
      is_chilled: false,
    },
  ]

  brie = Order { times: times(20, 10, 2), first_parcel: 0, count: 3, origin: 0, destination: 1 }
  cod = Order { times: times(25), first_parcel: 6, count: 1, origin: 1, destination: 0 }
  expect network.batch_of(5) == Batch { name: "brie", order: brie }
  expect network.batch_of(6) == Batch { name: "cod", order: cod }
  expect network.orders.map(piece => piece.line_count()) == [2]
}

fn times(first: u32, interval: u32 = 1, count: u32 = 1) -> Times {
  Times { first, interval, count }
}

test "a file that was saved on Windows reads the same" {
  expect parse("\u{feff}" + sample.replace("\n", "\r\n")) == parse(sample)
}

test "a comment doesn't swallow a file whose lines end with CR alone" {
  expect parse(sample.replace("\n", "\r")) fails Refusal {
    message: "line 1: a line has to end with LF or CR LF, and not with CR alone",
  }
}

fn mistake_in(line: Str) -> Text {
  _ = parse("limit 5\ndepot a rate 1\nparcels p a a at 0\n{line}") catch refusal {
    return refusal.message.strip_prefix("line 4: ") else "wrong line"
  }

  "accepted"
}

test mistake_in {
  "limit 6"                                 => "the limit is given twice"
  "depot a rate 1"                          => "there's already a depot `a`"
  "depot b"                                 => "`rate` is missing"
  "depot b rate"                            => "`rate` has no value after it"
  "depot b rate 0"                          => "`rate` needs a whole number from 1 to 2000000000, not `0`"
  "depot b shares a"                        => "accepted"
  "depot b shares a rate 1"                 => "a depot has `rate` or `shares`, but not both"
  "depot b shares b"                        => "no earlier line has a depot `b`"
  "depot b shares c\ndepot c rate 1"        => "no earlier line has a depot `c`"
  "depot b shares"                          => "`shares` has no value after it"
  "depot b rate 1 rate 2"                   => "`rate` is given twice"
  "depot b rate 1 holds 2"                  => "`holds` doesn't belong on this line"
  "depot b rate 1 transfer 0"               => "`transfer` needs at least a minute"
  "depot b rate 1 transfer 0:00"            => "`transfer` needs at least a minute"
  "routes fixed"                            => "accepted"
  "routes"                                  => "expected `routes timetable` or `routes fixed`"
  "routes quickest"                         => "expected `routes timetable` or `routes fixed`"
  "routes timetable fixed"                  => "expected `routes timetable` or `routes fixed`"
  "depot b,c rate 1"                        => "a name has only letters, digits, `-`, `_` and `.`, unlike `b,c`"
  "truck a b at 0 travel 1"                 => "no earlier line has a depot `b`"
  "truck a a at 0"                          => "`travel` is missing"
  "truck a a travel 1"                      => "`at` is missing"
  "truck a a at 0 travel -1"                => "`-1` isn't a time such as 90 or 1:30, of at most 1000000000 minutes"
  "truck a a at 0 travel 1 every 5"         => "`every` and `until` go together"
  "truck a a at 0 travel 1 every 0 until 5" => "`every` needs at least a minute"
  "truck a a at 6 travel 1 every 1 until 5" => "`until` is earlier than `at`"
  "parcels p a a at 0"                      => "there are already parcels `p`"
  "parcels q a a at 0 unchilled"            => "`unchilled` doesn't belong on this line"
  "parcels q a a at 0 count 1999999999"     => "accepted"
  "parcels q a a at 0 count 2000000000"     => "there are more than 2000000000 parcels"
}

expect mistake_in("depot b" + " k 1".repeat(20)) == "`k` is given twice"
expect mistake_in("lorry a a").starts_with("expected `limit MINUTES`")
expect parse("") fails Refusal { message: "there's no `limit` line" }

expect parse("limit 5").routing == :fixed

expect parse("routes fixed\nlimit 5\nroutes {each("fixed", "timetable")}") fails Refusal {
  message: "line 3: `routes` is given twice",
}

fn default_transfer(rate: Int) -> Int { parse("limit 5\ndepot a rate {rate}").depots[0].transfer }

test default_transfer {
  1             => 60
  12            => 5
  59            => 2
  60            => 1
  2_000_000_000 => 1
}

test "a depot that shares a sorter keeps its own mark, group and transfer" {
  network = parse("""
    limit 5
    depot farm rate 600
    depot hall rate 25 transfer 30 group leeds unchilled
    depot yard shares hall
    depot shed unchilled shares yard transfer 9 group york
    depot shop rate 60
    """)
  expect network.sorters.map(sorter => (sorter.depot, sorter.parcels_per_hour))
    == [(0, 600), (1, 25), (4, 60)]
  expect network.depots[2..] == [
    Depot { name: "yard", sorter: 1, transfer: 3, is_chilled: true, group: none },
    Depot { name: "shed", sorter: 1, transfer: 9, is_chilled: false, group: "york" },
    Depot { name: "shop", sorter: 2, transfer: 1, is_chilled: true, group: none },
  ]
}

test "only timetable routes are limited to ten million trucks" {
  full = "limit 5\ndepot a rate 1\ntruck a a at 1 travel 1 every 1 until 10000000\n"
  one_more = "truck a a at 0 travel 1\n"
  expect parse(full + "routes timetable") succeeds
  expect parse(full + one_more) succeeds
  expect parse(full + one_more + "routes timetable") fails Refusal {
    message: "there are too many trucks: timetable routes allow 10000000, counting repeats",
  }
}

test "a loop with no travel time is refused, even if its links have slower trucks too" {
  one_way = "limit 5\ndepot a rate 1\ndepot b rate 1\ntruck a b at 0 travel 0\n"
  round_trip = one_way + "truck b a at 0 travel 1\n"
  expect parse(round_trip) succeeds
  expect parse(round_trip + "truck b a at 9 travel 0") fails Refusal {
    message: "the loop a -> b -> a has no travel time",
  }

  expect parse(one_way + "truck b b at 0 travel 0") fails Refusal {
    message: "the loop b -> b has no travel time",
  }
}

// Damage can give a line millions of repeats. Its first few and its last determine the rest.
const max_listed = 1000

// Describes all that was read, a truck and a hand-in at a time.
fn contents(file: Str, piece_size: Size) -> Text {
  network = read(Pieces.of(file.bytes, piece_size)) catch refusal { return refusal.message }
  trucks = network.services.flat_map(service => {
    Service { link, departures, travel, capacity, is_chilled, .. } = service
    plain_file.listed_repeats(departures.count, max_listed).map(i => {
      (departures.first + i * departures.interval, link, travel, capacity, is_chilled)
    })
  })

  var hand_ins = List<(Int, Text, Int, Int, Int, Int)>()
  for piece in network.orders {
    for line in 0..piece.line_count() {
      Order { times, first_parcel, count, origin, destination } = piece.order(line)
      for i in plain_file.listed_repeats(times.count, max_listed) {
        minute = times.first + i * times.interval
        hand_ins.push(
          (minute, piece.name(line), origin, destination, first_parcel + i * count, count)
        )
      }
    }
  }

  depots = network.depots.map(d => {
    sorter = network.sorters[d.sorter]
    (d.name, sorter.depot, sorter.parcels_per_hour, d.is_chilled, d.group else "")
  })

  "{network.routing is :timetable} {network.depots.map(d => d.transfer)} "
    + "{network.warm_limit} {depots} {network.links} {trucks.sorted_by(truck => truck.0)} "
    + "{hand_ins.sorted_by(hand_in => hand_in.0)} {network.end_of_schedule()}"
}

fn plain_contents(file: Str) -> Text {
  network = plain_file.parse_abridged(file, max_listed) catch refusal { return refusal.message }
  depots =
    network.depots.map(d => (d.name, d.owner, d.parcels_per_hour, d.is_chilled, d.group else ""))
  trucks = network.trucks.map(t => (t.departs, t.link, t.travel, t.capacity, t.is_chilled))
  hand_ins = network.hand_ins.map(hand_in => {
    batch = network.batches[hand_in.batch]
    (
      hand_in.minute,
      batch.name,
      batch.origin,
      batch.destination,
      hand_in.first_parcel,
      hand_in.count,
    )
  })

  "{network.follows_timetable} {network.depots.map(d => d.transfer)} "
    + "{network.warm_limit} {depots} {network.links} {trucks} {hand_ins} {network.end_of_schedule()}"
}

test "a damaged file is read or refused as the plain version does, wherever it's cut" (seed: Int) {
  var rng = random.new(seed)
  unshared = samples.random_file(seed)
  original = each(unshared, samples.with_sharing(unshared, seed))
  for _ in 0..8 {
    file = samples.damage(original, edit rng)
    expect contents(file, [40, 300, 100_000][rng.below(3)]) == plain_contents(file)
  }
}

test "comments and line endings never change the network that a file is read as" (seed: Int) {
  var rng = random.new(seed)
  original = samples.random_file(seed)
  lines = original.lines()
  lone_return = rng.below(2 * lines.size)
  var file = ""
  for at, line in lines {
    file.add(line + ["", " ", "\t#", " # A comment.\t"][rng.below(4)])
    file.add(if at == lone_return { "\r" } else { ["\n", "\r\n", "\r\r\n"][rng.below(3)] })
  }

  // A lone CR between two lines may be refused.
  piece_size = [40, 300, 100_000][rng.below(3)]
  if lone_return < lines.size - 1 {
    _ = parse(file) catch _ { return }
  }

  expect contents(file, piece_size) == contents(original, piece_size)
}

test "lines with millions of repeats are read as the plain version does" {
  file = """
    limit 5
    depot a rate 1
    truck a a travel 2000000 at 26000000 every 4 holds 2000000 until 534000000 unchilled
    parcels p a a at 3 every 4 until 534000000 count 2
    parcels q a a at 7
    """
  expect read(Pieces.of(file.bytes, 40)).services[0].departures.count == 127_000_001
  expect contents(file, each(40, 1000)) == plain_contents(file)
}

test "too many parcels are refused, even if no piece has too many" {
  lines = List.filled_by(9, i => "parcels p{i} a a at 0 count 500000000\n")
  expect contents("limit 5\ndepot a rate 1\n" + lines.join(""), each(30, 100, 1000))
    == "line 7: there are more than 2000000000 parcels"
}

test "a file that isn't UTF-8 is refused for that, whatever else is wrong" {
  start = "{each("limit 5", "lorry")}\ndepot a rate 1\nparcels p a a at 0 #"
  expect read(
    Pieces.of(concat([start, [u8(255)], "\n".repeat(99)]), each(20, 1000))
  ) fails Refusal { message: "the file isn't UTF-8" }
}

// A place in one of a file's lines, where some text can be put.
data Insertion { line_number: Int, above: Text, before: Text, after: Text, below: Text }

fn Insertion.anywhere(file: Str, edit rng: random.Rng) -> Insertion {
  lines = file.lines().map(line => copy line)
  at = rng.below(lines.size)
  chars = lines[at].char_list().map(char => "{char}")
  cut = rng.below(chars.size + 1)
  Insertion {
    line_number: at + 1,
    above: lines[..at].map(line => "{line}\n").join(""),
    before: chars[..cut].join(""),
    after: chars[cut..].join(""),
    below: "\n" + lines[at + 1..].join("\n") + "\n{samples.padding}",
  }
}

test "a `#` hides only whole words, or else its line is refused" (seed: Int) {
  var rng = random.new(seed)
  original = samples.random_file_by_timetable(seed)
  for _ in 0..8 {
    Insertion { line_number, above, before, after, below } = Insertion.anywhere(original, edit rng)
    gap = ["", "", "", " ", "\t", "\r", "\u{c}"][rng.below(7)]
    found = contents("{above}{before}{gap}#{after}{below}", 300)
    if " {before}{gap}".ends_with(" ") or gap == "\t" {
      expect found == contents("{above}{before}{below}", 300)
    } else {
      expect found.starts_with("line {line_number}: ")
    }
  }
}

// Unicode's White_Space characters, apart from those in ASCII.
const other_spaces = "\u{85}\u{a0}\u{1680}\u{2000}\u{2001}\u{2002}\u{2003}\u{2004}\u{2005}\u{2006}"
  + "\u{2007}\u{2008}\u{2009}\u{200a}\u{2028}\u{2029}\u{202f}\u{205f}\u{3000}"

test "a space outside ASCII is refused by its code, anywhere but in a comment" (seed: Int) {
  var rng = random.new(seed)
  original = samples.random_file(seed)
  expected = contents(original, 300)
  for space in other_spaces.chars {
    Insertion { line_number, above, before, after, below } = Insertion.anywhere(original, edit rng)
    code = "U+{Int(space).hex(4).upper_ascii()}"
    expect contents("{above}{before}{space}{after}{below}", 300)
      .starts_with("line {line_number}: character {before.char_count() + 1} is {code},")
    if rng.chance(0.1) {
      expect contents("{above}{before}{after} #{space}lorry{below}", 300) == expected
    }
  }
}

test "a depot is unchilled if its line looks that way, whichever word is left out" {
  settings = each("rate 60 group x", "group x shares first", "group x rate 60 transfer 5")
  var words = "depot a {settings}".words().map(word => copy word)
  left_out = each(0..=words.size)
  if left_out < words.size { words.remove(left_out) }
  words.insert(each(2..=words.size), "{each("", "x\u{a0}", "x\u{3000}")}unchilled")
  network = parse("limit 5\ndepot first rate 1\n{words.join(" ")}") catch _ { return }
  expect not network.depots[1].is_chilled
}

test "a zero before any number changes nothing, unless it's a time with no colon" (seed: Int) {
  var rng = random.new(seed)
  original = samples.random_file_by_timetable(seed) + samples.padding
  expected = contents(original, 300)
  lines = original.lines().map(line => copy line)
  for key in ["limit", "transfer", "at", "travel", "every", "until", "rate", "holds", "count"] {
    places = List.filled_by(lines.size, at => at).filter(at => lines[at].words().has(key))
    at = rng.choice(places) else continue
    var words = lines[at].words().map(word => copy word), changed = copy lines
    value = 1 + (words.find(key) else panic("the line has it"))
    words[value] = "0".repeat(1 + rng.below(2)) + words[value]
    changed[at] = words.join(" ")
    found = contents(changed.join("\n"), [300, 100_000][rng.below(2)])
    if key is "rate" | "holds" | "count" or words[value].has(':') {
      expect found == expected
    } else {
      expect found.starts_with("line {at + 1}: `{words[value]}` ") and found.contains("H:MM")
    }
  }
}
