import sim
import tasks
import ./journal { Page }
import ./lot { flat }
import ./network_file
import ./outcome { FinishedLot, Outcome, Stop }

const three_parcels = "limit 5\ndepot a rate 6000\nparcels p a a at 0 count 3"

// Writes a table from lots that are each a first parcel and a count, and returns how many rows it
// has.
fn count_rows(table: Table, lots: [(u32, u32)]) -> Int {
  var page = Page.new(), desk = Desk {}
  for (first, count) in lots {
    match table {
      :parcels => page.add_finish(FinishedLot {
        first,
        count,
        depot: 0,
        is_stranded: false,
        minute: 1,
        warm: 1,
        first_stairs: flat,
        last_stairs: flat,
      })
      :history => page.add_stop(Stop {
        first,
        count,
        depth: 0,
        phase: 0,
        ending: :delivered,
        queued: 1,
        docked: 0,
        exit: 0,
      })
    }
  }

  network = network_file.parse(three_parcels)
  pages = [page.file(1)]
  table.write_shelf(Kit.new(network, pages), 0, edit desk)
  desk.sheet.bytes[..desk.sheet.size].count(byte => byte == '\n')
}

test "a table with a parcel missing or repeated stops the run" {
  table = each(Table.all)
  expect count_rows(table, [(2, 1), (0, 2)]) == 3

  wrong: List<List<(u32, u32)>> = [[(0, 2)], [(0, 1), (2, 1)], [(0, 2), (1, 2)], [(0, 3), (0, 3)]]
  lots = wrong[each(0..4)]
  sim.allow_panics(1)
  expect tasks.isolated(() => count_rows(table, lots)) fails tasks.StopReport(_)
}

test "ending too few parcels or too many stops the run" {
  network = network_file.parse(three_parcels)
  outcome = Outcome { ..Outcome.new(network, :finishes), ended: each(2, 4) }
  sim.allow_panics(1)
  expect tasks.isolated(() => outcome.check_all_ended(network)) fails tasks.StopReport(_)
}
