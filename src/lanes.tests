import sim
import tasks
import ./network_file
import ./samples { cheese }

test "trucks of one minute are unloaded in the order that they left, whoever sent them" {
  network = network_file.parse("""
    limit 5
    depot a rate 60
    depot b rate 60
    depot c rate 60
    truck a b at 9 travel 1
    truck c b at 5 travel 5
    truck b a at 0 travel 9
    truck a b at 5 travel 5
    parcels p a b at 0
    parcels q c a at 0
    """)
  lanes = Lanes.new(network, Routes.plan(network), [true, true, false])
  expect lanes.services == [2, 1, 3, 0]
}

test "a lot that's added after its truck was unloaded stops the run" {
  sim.allow_panics(1)
  expect tasks.isolated(() => {
    var lane = Lane { to: 0, last_minute: 6 }
    lane.add(cheese(5))
    lane.end_minute(6)
  }) fails tasks.StopReport(_)
}

type Step = add | drop_front | lend

type Headroom = u32 where it <= 9

test "a lane is a queue, even as its counters wrap" (steps: List<Step>, headroom: Headroom) {
  start = u32.max_value() - headroom
  var lane = Lane { to: 0, last_minute: 0, taken: start, added: start }, model = Deque<Lot>()
  for number, step in steps {
    match step {
      :add => {
        lot = cheese(5, u32(number))
        lane.add(lot)
        model.push_back(lot)
      }
      :drop_front => if model.pop_front() is not none { lane.drop_front() }
      :lend => {
        lent = lane.lend()
        lane.take_back(lent)
      }
    }

    expect lane.has_due(5) == not model.is_empty()
    if model.first() is some(lot) { expect lane.front() == lot }
  }
}
