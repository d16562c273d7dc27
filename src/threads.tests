import ./model { World }
import ./network { end_of_time }
import ./network_file
import ./outbox { final_promise }
import ./samples
import ./single_thread
import ./unpacked

test "however the threads take turns, the histories are those of a single thread" {
  seed = each(0..6)
  network = network_file.parse(each(World.random(seed), World.random_by_timetable(seed)).file())
  routes = Routes.plan(network)
  grouping = Grouping.balanced(network, routes, 3)
  threaded = simulate(only: [], () => run(network, routes, grouping, :histories).outcome)
  expected = single_thread.run(network, routes, :histories)
  expect unpacked.stops(threaded, network) == unpacked.stops(expected, network)
    and threaded.has_same_totals(expected)
}

test "a network with no depots needs no threads" {
  network = network_file.parse("limit 5")
  routes = Routes.plan(network)
  expect run(network, routes, Grouping.balanced(network, routes, 4), :histories)
    == Run { outcome: Outcome.new(network, :histories), threads: [] }
}

type Act = sleep(Duration) | promise(Promise) | check_in(clock: Int, last_parcel: Int)

// Drives one of two groups, and plays the other one's thread by `acts`.
fn drive_beside(edit group: Group, number: Size, acts: [Act]) -> ThreadStats {
  other = 1 - number
  notices = List.filled_by(2, _ => tasks.Notify.new())
  var mailboxes = notices.map(posted => Mailbox { posted })
  with Mail = edit mailboxes, Referee = SharedLine.new(notices) {
    (stats, _) = tasks.all(
      () => drive(edit group, number, notices[number], _ => {}),
      () => {
        for act in acts {
          match act {
            :sleep(time) => { expect tasks.sleep(time) == :woke }
            :promise(promise) => Mail.post(number, Message.new(other, [], [], promise))
            :check_in(clock, last_parcel) => Referee.check_in(other, clock, last_parcel)
          }
        }
      },
    )

    stats
  }
}

// The test plays the west, which makes the east wait a known time for each promise.
test "a thread counts its messages, and charges each wait to its link" {
  network = network_file.parse("""
    limit 5
    depot far rate 60 group west
    depot near rate 60 group west
    depot b rate 60 group east
    truck far b at 10 travel 5 every 10 until 20
    truck near b at 30 travel 5
    truck b far at 20 travel 100 every 10 until 30
    parcels p far b at 0
    parcels q near b at 0
    parcels r b far at 0
    """)
  routes = Routes.plan(network)
  var east = Group.new(network, routes, Grouping.from_names(network), 1, :histories)
  stats = drive_beside(edit east, 1, [
    :sleep(2s),
    :promise(Promise { minute: 25, link: 0 }),
    :sleep(3s),
    :promise(Promise { minute: 35, link: 1 }),
    :sleep(7s),
    :promise(final_promise),
    :check_in(end_of_time, 0),
  ])

  holds_by_link =
    Map.of_pairs([(Size(0), Hold { count: 2, time: 5s }), (Size(1), Hold { count: 1, time: 7s })])
  expect stats == ThreadStats { messages: 2, null_messages: 1, holds_by_link }
}

test "however the threads take turns, each that rests is woken for a later parcel or the end" {
  network = network_file.parse(samples.random_row_of_depots(each(0..12), 999_999_999))
  routes = Routes.plan(network)
  grouping = Grouping.from_names(network)
  threaded = simulate(only: [], () => run(network, routes, grouping, :histories).outcome)
  expected = single_thread.run(network, routes, :histories)
  expect unpacked.stops(threaded, network) == unpacked.stops(expected, network)
}

// The west has nothing to wait for, so it could send promises for as long as the east is busy.
test "a thread with no parcels left doesn't run on while another works" {
  network = network_file.parse("""
    limit 5
    depot a rate 60 group west
    depot b rate 60 group east
    truck a b at 0 travel 5 every 1 until 999999999
    parcels p a b at 0
    """)
  var west = Group.new(network, Routes.plan(network), Grouping.from_names(network), 0, :histories)
  stats = drive_beside(edit west, 0, [:sleep(1h), :check_in(7, 6)])
  expect stats.messages == 1 and west.clock() < 100
}
