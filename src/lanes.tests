import sim
import tasks
import ./network_file

test "trucks of one minute are unloaded in the order that they left, whoever sent them" {
  network = network_file.parse("""
    limit 5
    depot a rate 60
    depot b rate 60
    depot c rate 60
    truck a b at 9 travel 1
    truck c b at 5 travel 5
    truck b a at 0 travel 9
    truck a b at 5 travel 5
    parcels p a b at 0
    parcels q c a at 0
    """)
  lanes = Lanes.new(network, Routes.plan(network), [true, true, false])
  expect lanes.services == [2, 1, 3, 0]
}

test "a lot that's added after its truck was unloaded stops the run" {
  sim.allow_panics(1)
  expect tasks.isolated(() => {
    var lane = Lane { to: 0, last_minute: 6 }
    lane.add(Lot { first: 0, count: 1, step: 0, destination: 0, arrives: 5, stairs: flat, warm: 0 })

    lane.end_minute(6)
  }) fails tasks.StopReport(_)
}
