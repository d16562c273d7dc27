// These tests carry the messages themselves, so that they can try any timing and watch every one.
import random
import sim
import tasks
import ./network_file
import ./pacing { FinishLine }
import ./samples { cheese }
import ./single_thread
import ./unpacked

// The messages on their way from one group to another, and what has been seen to pass.
data Channel { in_flight: Deque<Message> = Deque(), promised: Int = 0, message_count: Int = 0 }

fn Channel.carry(edit self, take message: Message) {
  expect message.loads.all(load => load.arrives >= @promised)
  expect message.lots.all(lot => lot.arrives >= @promised)
  expect message.promise.minute > @promised
  @promised = message.promise.minute
  @message_count += 1
  @in_flight.push_back(message)
}

// Runs the groups in a random order, with random delays to their messages. Returns how many
// messages each group sent to each, once it has compared the outcome with a single thread's.
fn run_shuffled(network: Network, grouping: Grouping, seed: Int) -> List<List<Int>> {
  routes = Routes.plan(network)
  count = grouping.names.size
  var rng = random.new(seed)
  var groups = List<Group>()
  for number in 0..count {
    groups.push(Group.new(network, routes, grouping, number, :histories))
  }

  var channels = List.filled(count, List.filled(count, Channel {}))
  var moves = List.filled(count, Move.go_on)
  var line = FinishLine.new(count), is_resting = List.filled(count, false)
  while not line.is_over() {
    is_deadlocked = List.filled_by(count, number => number).all(number => {
      is_resting[number]
        or (moves[number] is :wait_for(_) and channels.all(row => row[number].in_flight.is_empty()))
    })

    expect not is_deadlocked

    number = rng.below(count)
    edit group = groups[number]
    if is_resting[number] { continue }
    if moves[number] is :check_in {
      :go_on_to(minute) = line.verdict(number) else panic("a group was woken for nothing")
      group.go_on_to(minute)
    }

    if channels[rng.below(count)][number].in_flight.pop_front() is some(message) {
      expect message.loads.all(load => load.arrives >= group.inbox.clock)
      expect message.lots.all(lot => lot.arrives >= group.inbox.clock)
      group.receive(message)
    }

    moves[number] = group.advance([1, 3, 1000][rng.below(3)])
    group.send_messages((receiver, take message) => channels[number][receiver].carry(message))
    if moves[number] is :check_in {
      for woken in line.check_in(number, group.clock(), group.last_parcel_minute()) {
        is_resting[woken] = false
      }

      is_resting[number] = line.verdict(number) is :rest
    }
  }

  for number, group in groups {
    expect group.clock() != end_of_time or channels.all(row => row[number].in_flight.is_empty())
  }

  var outcome = Outcome.new(network, :histories)
  expected = single_thread.run(network, routes, :histories)
  for group in take groups {
    outcome.merge(group.close(_ => {}))
  }

  expect unpacked.stops(outcome, network) == unpacked.stops(expected, network)
  expect outcome.has_same_totals(expected) and outcome.ended == network.parcel_count()
  channels.map(row => row.map(channel => channel.message_count))
}

fn expect_any_grouping_works(network: Network, seed: Int) {
  var rng = random.stream(seed, 1)
  count = 1 + rng.below(5)
  group_of_sorter = network.sorters.map(_ => Size(rng.below(count)))
  group_of = network.depots.map(depot => group_of_sorter[depot.sorter])
  sent = run_shuffled(network, Grouping { names: List.filled(count, "g"), group_of }, seed)
  for sender in 0..count {
    for receiver in 0..count {
      expect sent[sender][receiver] <= network.services.sum(service => {
        link = network.links[service.link]
        is_between = group_of[link.from] == sender and group_of[link.to] == receiver
        if is_between { Int(service.departures.count) } else { 0 }
      })
    }
  }
}

test "any grouping and any timing give a single thread's histories, with few messages" (seed: Int) {
  expect_any_grouping_works(network_file.parse(samples.each_kind_of_file(seed)), seed)
}

test "with shared sorters, any grouping and timing give a single thread's histories" (seed: Int) {
  file = samples.with_sharing(samples.each_kind_of_file(seed), seed)
  expect_any_grouping_works(network_file.parse(file), seed)
}

fn run_named(text: Str, seed: Int) -> List<List<Int>> {
  network = network_file.parse(text)
  run_shuffled(network, Grouping.from_names(network), seed)
}

test "groups that reach each other in no time don't deadlock" (seed: Int) {
  text = """
    limit 5
    depot a rate 60 group west
    depot b rate 60 group east
    depot c rate 60 group east
    depot d rate 60 group west
    truck a b at 0 travel 0 every 1 until 9
    truck b c at 0 travel 0 every 1 until 9
    truck c d at 0 travel 0 every 1 until 9
    parcels p a d at 0 count 5
    """
  expect run_named(text, seed)[0][1] <= 10
}

const two_depots = """
  limit 5
  depot a rate 60 group west
  depot b rate 60 group east
  parcels p a b at 0 every 1 until 50

  """

// Promises of the clock plus the travel time would need a million messages here.
test "a long quiet spell costs at most one message for each truck" (seed: Int) {
  text = two_depots + """
    parcels q b a at 0
    truck a b at 10 travel 1 every 1000000 until 1000010
    truck b a at 10 travel 1 every 1000000 until 1000010
    """

  // A group that hears from the other first can send off both of its trucks in one message.
  sent = run_named(text, seed)
  expect (sent[0][1], sent[1][0]) is (2, 2) | (1, 2) | (2, 1)
}

test "a link that's on no route costs no messages" (seed: Int) {
  text = two_depots + "truck a b at 60 travel 1\ntruck b a at 0 travel 1 every 1 until 100"
  expect run_named(each("", "routes timetable\n") + text, seed) == [[0, 1], [0, 0]]
}

type Stray = off_timetable | own_truck | overtaken

test "a load that the receiver's timetable doesn't have stops the run" {
  stray = each(Stray.all)
  network = network_file.parse("""
    limit 5
    routes {each("fixed", "timetable")}
    depot a rate 60 group west
    depot b rate 60 group east
    depot c rate 60 group east
    truck a b at 10 travel 5 every 10 until 50
    truck b c at 10 travel 5 every 10 until 50
    parcels p a c at 0
    """)
  routes = Routes.plan(network)
  var group = Group.new(network, routes, Grouping.from_names(network), 1, :histories)
  group.depots.receive(0, 25, [cheese(25)])
  (service, arrives) = match stray {
    :off_timetable => (0, u32(26))
    :own_truck => (1, u32(35))
    :overtaken => (0, u32(15))
  }

  sim.allow_panics(1)
  expect tasks.isolated(() => {
    var depots = copy group.depots
    depots.receive(service, arrives, [cheese(arrives)])
  }) fails tasks.StopReport(_)
}

test "a grouping that splits a sorter stops the run" {
  network = network_file.parse("limit 5\ndepot a rate 60\ndepot b shares a")
  (routes, split) = (Routes.plan(network), Grouping { names: ["1", "2"], group_of: [0, 1] })
  sim.allow_panics(1)
  expect tasks.isolated(() => {
    _ = Group.new(network, routes, split, 0, :histories)
  }) fails tasks.StopReport(_)
}

// The slow truck leaves at once, so it's the quick one that the east has to wait for.
test "a wait is charged to the truck that has yet to leave, of two that arrive together" {
  (slow, quick) = ("truck far b at 1 travel 99\n", "truck near b at 99 travel 1\n")
  earlier = each("", "truck far b at 0 travel 99\n")
  network = network_file.parse("""
    limit 5
    depot far rate 60 group west
    depot near rate 60 group west
    depot b rate 60 group east
    parcels p far b at 0
    parcels q near b at 0
    parcels busy far far at 0 every 1 until 200
    {each(slow + quick, quick + slow)}{earlier}
    """)
  (routes, grouping) = (Routes.plan(network), Grouping.from_names(network))
  var west = Group.new(network, routes, grouping, 0, :histories)
  var east = Group.new(network, routes, grouping, 1, :histories)
  _ = west.advance(50)
  west.send_messages((_, take message) => east.receive(message))

  near = network.links.find_where(link => link.from == 1)
  expect east.advance(1000) == :wait_for(Promise { minute: 100, link: near })
}

test "groups stop soon after the last parcel, and not before, whatever the timing" (seed: Int) {
  expect_any_grouping_works(
    network_file.parse(samples.random_row_of_depots(seed, 999_999_999)),
    seed,
  )
}
