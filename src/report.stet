// The report for planners: warm minutes, and then how the threads got on.
import unicode
import ./grouping { Grouping }
import ./network { Link, Network }
import ./outcome { Outcome, is_flagged }
import ./summary { Summary }
import ./threads { Hold, Run, ThreadStats }

// `top` limits the rows of each ranking.
pub fn report(network: Network, grouping: Grouping, run: Run, top: Size) -> Text {
  require run.threads.size == grouping.names.size

  var sections: List<Text> = [
    overview(network, run.outcome),
    warmest_parcels(network, run.outcome),
    warmest_places(network, run.outcome, top),
  ]

  if network.routing is :timetable { sections.push(left_behind(network, run.outcome, top)) }
  sections.push(promise_traffic(network, grouping, run.threads))
  sections.push(holding_links(network, grouping, run.threads, top))
  sections.join("\n")
}

fn overview(network: Network, outcome: Outcome) -> Text {
  Summary { parcels: count, stranded, flagged, .. } = outcome.summary
  warm_minutes = outcome.warm_minutes()
  var text = "Parcels: {count} ({count - stranded} delivered, {stranded} stranded)\n"
  text.add(
    "Flagged: {flagged} (warm for more than {network.warm_limit.with_noun("minute", "minutes")})\n"
  )
  text.add("Warm minutes: {warm_minutes}")
  if count > 0 {
    text.add(" ({(F64(warm_minutes) / F64(count)).to_fixed(1)} for each parcel)")
  }

  text + "\n"
}

fn warmest_parcels(network: Network, outcome: Outcome) -> Text {
  var rows: List<List<Text>> = [["parcel", "warm minutes", "flagged", "from", "to", "status"]]
  for finish in outcome.summary.warmest() {
    batch = network.batch_of(finish.parcel)
    var name = ""
    batch.add_parcel_name(finish.parcel, edit name)
    status = if finish.is_stranded {
      "stranded at {network.depots[finish.depot].name}"
    } else {
      "delivered at {finish.minute / 60}:{(finish.minute % 60).zero_pad(2)}"
    }

    flag = if is_flagged(finish.warm, network.warm_limit) { "yes" } else { "no" }
    from = network.depots[batch.order.origin].name
    rows.push([
      name,
      "{finish.warm}",
      flag,
      from,
      network.depots[batch.order.destination].name,
      status,
    ])
  }

  section("Warmest parcels", rows, [:left, :right])
}

fn warmest_places(network: Network, outcome: Outcome, top: Size) -> Text {
  var places = List<(Text, i128)>()
  for depot, warm in outcome.warm_at_depot { places.push((network.depots[depot].name, warm)) }
  places.push(("(unchilled trucks)", i128(outcome.warm_on_trucks)))
  places.retain(((_, warm)) => warm > 0)
  places.sort_with((a, b) => a.1 > b.1)

  var rows: List<List<Text>> = [["place", "warm minutes"]]
  for (name, warm) in places.first_items(top) { rows.push([name, "{warm}"]) }
  section("Where parcels were warm", rows, [:left, :right])
}

fn left_behind(network: Network, outcome: Outcome, top: Size) -> Text {
  counts = outcome.left_behind
  links = List.filled_by(counts.size, link => link).filter(link => counts[link] > 0)
  var rows: List<List<Text>> = [["link", "parcels"]]
  for link in links.sorted_by(link => -counts[link]).first_items(top) {
    rows.push([link_name(network, network.links[link]), "{counts[link]}"])
  }

  section("Left behind by full trucks", rows, [:left, :right])
}

fn promise_traffic(network: Network, grouping: Grouping, threads: [ThreadStats]) -> Text {
  var crossings = List.filled(threads.size, 0)
  for service in network.services {
    link = network.links[service.link]
    sender = grouping.group_of[link.from]
    if sender != grouping.group_of[link.to] { crossings[sender] += service.departures.count }
  }

  var rows: List<List<Text>> = [
    ["thread", "depots", "trucks to others", "messages", "promise only"],
  ]
  for number, stats in threads {
    depots = grouping.group_of.count(group => group == number)
    figures = [depots, crossings[number], stats.messages, stats.null_messages]
    rows.push([grouping.names[number]] + figures.map(figure => "{figure}"))
  }

  section("Promise traffic", rows, [:left, :right, :right, :right, :right])
}

fn holding_links(network: Network, grouping: Grouping, threads: [ThreadStats], top: Size) -> Text {
  var holds = List<(Size, Hold)>()
  for stats in threads {
    for link, hold in stats.holds_by_link { holds.push((link, hold)) }
  }

  holds.sort_with((a, b) => a.1.time > b.1.time)
  var rows: List<List<Text>> = [["link", "thread held", "waits", "time"]]
  for (index, hold) in holds.first_items(top) {
    link = network.links[index]
    rows.push([
      link_name(network, link),
      grouping.names[grouping.group_of[link.to]],
      "{hold.count}",
      "{(hold.time.float_seconds() * 1000.0).to_fixed(2)} ms",
    ])
  }

  section("Links that held threads back", rows, [:left, :left, :right, :right])
}

fn link_name(network: Network, link: Link) -> Text {
  "{network.depots[link.from].name} -> {network.depots[link.to].name}"
}

// The first row has the headings.
fn section(title: Str, rows: [List<Text>], alignments: [unicode.Align]) -> Text {
  if rows.size == 1 { return "{title}: none\n" }
  var text = "{title}\n"
  for line in unicode.format_table(rows, alignments).lines() { text.add("  {line}\n") }
  text
}
