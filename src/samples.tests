// Inputs that several modules' tests share. Most are random network files.
import random
import ./lot { Lot, flat }
import ./model { World }

// A lot of one parcel, for tests that only carry it about.
pub fn cheese(arrives: u32, first: u32 = 0) -> Lot {
  Lot { first, count: 1, step: 0, destination: 1, arrives, stairs: flat, warm: 0 }
}

// The short cut in quick_lines.stet stops well before the end of a file. After this comment, it can
// reach the last lines too.
pub const padding = "#" + " ".repeat(300)

// Tries the model's worlds and the files below, each on both kinds of routes.
pub fn each_kind_of_file(seed: Int) -> Text {
  each(
    World.random(seed).file(),
    random_file(seed),
    World.random_by_timetable(seed).file(),
    random_file_by_timetable(seed),
  )
}

// This has what the model's worlds lack: repeats, large orders, towns that hang off a hub, long
// names, and very large times and rates.
pub fn random_file(seed: Int) -> Text {
  var rng = random.new(seed)
  unit = pick(edit rng, [1, 1, 1, 7, 300, 2_000_000])
  hubs = 1 + rng.below(pick(edit rng, [3, 5, 24]))
  names = List.filled_by(hubs + rng.below(6), i => "{any_prefix(edit rng)}{i}")
  var text = "limit {rng.below(60)}\n"
  for name in names {
    rate = pick(edit rng, [1, 7, 59, 60, 61, 200, 431, 3839, 3841, 9000, 2_000_000_000])
    text.add("depot {name} rate {rate}{any_mark(edit rng)}\n")
  }

  // A ring of hubs and a pair of links for each town give every order a route.
  var roads = List.filled_by(hubs, hub => (hub, (hub + 1) % hubs))
  for town in hubs..names.size {
    hub = rng.below(town)
    roads.extend([(town, hub), (hub, town)])
  }

  for _ in 0..rng.below(8) { roads.push((rng.below(names.size), rng.below(names.size))) }
  for _ in 0..rng.below(8) { roads.push(roads[rng.below(roads.size)]) }
  rng.shuffle(edit roads)
  for (from, to) in roads {
    // Only a truck to a later depot may take no time, so no loop does.
    travel = (pick(edit rng, [0, 0, 1, 2, 3, 9]) + Int(to <= from)) * unit
    holds = pick(edit rng, [0, 0, 0, 1, 5, 70])
    text.add(
      "truck {names[from]} {names[to]} travel {travel} {any_times(edit rng, unit, 0.9, 400)}"
    )
    text.add("{if holds > 0 { " holds {holds}" } else { "" }}{any_mark(edit rng)}\n")
  }

  for i in 0..rng.below(12) {
    (from, to) = (names[rng.below(names.size)], names[rng.below(names.size)])
    count = 1 + rng.below(pick(edit rng, [1, 5, 5, 30, 140, 400]))
    text.add("parcels {any_prefix(edit rng)}{i} {from} {to} {any_times(edit rng, unit, 0.3, 30)}")
    text.add(if count > 1 { " count {count}\n" } else { "\n" })
  }

  text
}

// The same file, but on timetable routes, and with a transfer at some depots.
pub fn random_file_by_timetable(seed: Int) -> Text {
  var rng = random.stream(seed, 2), text = "routes timetable\n"
  for line in random_file(seed).lines() {
    has_transfer = line.starts_with("depot") and rng.chance(0.4)
    minutes = pick(edit rng, [1, 2, 9, 40, 3000, 1_000_000_000])
    text.add(if has_transfer { "{line} transfer {minutes}\n" } else { "{line}\n" })
  }

  text
}

// The same file, but some depots share an earlier one's sorter.
pub fn with_sharing(file: Str, seed: Int) -> Text {
  var rng = random.stream(seed, 3), text = "", names = List<Text>()
  for line in file.lines() {
    var words = line.words().map(word => copy word)
    if words[0] == "depot" {
      if not names.is_empty() and rng.chance(0.5) {
        (words[2], words[3]) = ("shares", names[rng.below(names.size)])
      }

      names.push(words[1])
    }

    text.add("{words.join(" ")}\n")
  }

  text
}

// No parcel of `random_row_of_depots` reaches a depot after this minute.
pub const long_enough = 2500

// A few depots in a row, in random groups, whose trucks mostly run until that minute. A group may
// only send, only receive or be cut off from the others, and there are lulls between the parcels.
pub fn random_row_of_depots(seed: Int, until: Int) -> Text {
  var rng = random.new(seed), text = "limit 20\n"
  count = 2 + rng.below(5)
  for i in 0..count {
    rate = pick(edit rng, [30, 600])
    text.add("depot d{i} rate {rate} group g{rng.below(4)}{any_mark(edit rng)}\n")
  }

  // This one ends the schedule, so a stranded parcel's wait doesn't depend on `until`.
  text.add("truck d0 d0 at 1000000000 travel 1000000000\n")
  var routes = List<(Int, Int)>(), start = 0
  for to in 1..count {
    if rng.chance(0.15) {
      start = to
      continue
    }

    for from in start..to { routes.push((from, to)) }
    has_way_back = rng.chance(0.5)
    if has_way_back { routes.push((to, to - 1)) }
    for (a, b) in [(to - 1, to), (to, to - 1)][..1 + Int(has_way_back)] {
      travel = pick(edit rng, [0, 1, 5, 99]) + Int(b < a)
      text.add("truck d{a} d{b} at {pick(edit rng, [0, 3, 300])} travel {travel} ")
      text.add("every {1 + rng.below(9)} until {if rng.chance(0.15) { 310 } else { until }}")
      text.add(if rng.chance(0.4) { " holds 1\n" } else { "\n" })
    }
  }

  for i in 0..rng.below(5) {
    (from, to) = rng.choice(routes) else (0, 0)
    at = pick(edit rng, [0, 0, 7, 600])
    text.add("parcels p{i} d{from} d{to} at {at} count {1 + rng.below(6)}\n")
  }

  text
}

const scraps: List<Text> = [
  "",
  " ",
  "  ",
  "\t",
  "\r",
  "\n",
  "\r\n",
  "#",
  " #",
  ":",
  ":5",
  ":60",
  ":07",
  ",",
  "/",
  "0",
  "é",
  "\u{0}",
  "\u{b}",
  "\u{a0}",
  "\u{2028}",
  "\u{202e}",
  " at 3",
  " count 0",
  " count 2",
  " count 2000000000",
  " count 000000002",
  " every 0",
  " every 9",
  " until 0",
  " until 9",
  " unchilled",
  " holds 2",
  " group g",
  " group unchilled",
  " rate 7",
  " shares n0",
  " transfer 0",
  " transfer 1:05",
  "\ndepot late rate 5\n",
  "\nroutes ",
  "\nroutes fixed\n",
  "\nroutes timetable\n",
]

// Repeats a line, or changes a character or two. It mostly picks on the `parcels` lines.
pub fn damage(file: Str, edit rng: random.Rng) -> Text {
  var lines = file.lines().map(line => copy line)
  for _ in 0..rng.below(3) {
    at = lines.size - 1 - rng.below(if rng.chance(0.7) { min(lines.size, 6) } else { lines.size })
    if rng.chance(0.1) {
      lines.insert(rng.below(lines.size + 1), copy lines[at])
      continue
    }

    chars = lines[at].char_list().map(char => "{char}")
    cut = if rng.chance(0.4) { chars.size } else { rng.below(chars.size + 1) }
    rest = chars[min(cut + rng.below(2), chars.size)..]
    lines[at] = chars[..cut].join("") + scraps[rng.below(scraps.size)] + rest.join("")
  }

  lines.join("\n") + if rng.chance(0.8) { "\n{padding}" } else { "" }
}

fn pick(edit rng: random.Rng, choices: [Int]) -> Int { choices[rng.below(choices.size)] }

fn any_prefix(edit rng: random.Rng) -> Text {
  if rng.chance(0.1) {
    "zürich"
  } else {
    "n".repeat(pick(edit rng, [1, 1, 2, 7, 13, 14, 15, 31, 70]))
  }
}

fn any_mark(edit rng: random.Rng) -> Str {
  if rng.chance(0.3) { " unchilled" } else { "" }
}

fn any_times(edit rng: random.Rng, unit: Int, repeat_chance: F64, longest: Int) -> Text {
  at = rng.below(20) * unit
  start = if rng.chance(0.3) { "at {at / 60}:{(at % 60).zero_pad(2)}" } else { "at {at}" }
  if not rng.chance(repeat_chance) { return start }
  "{start} every {(3 + rng.below(20)) * unit} until {at + rng.below(longest) * unit}"
}
