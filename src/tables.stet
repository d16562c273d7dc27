// Prints an outcome as CSV. Names need no quotes, since they can't hold commas.
//
// The cores write a shelf of parcels each, and the shelves are printed in order.
import cores
import io
import ./history_table
import ./journal { FiledPage, Shelf }
import ./lot { pace_of, shelf_size }
import ./network { Depot, Network }
import ./parcels_table
import ./sheet { Block, Sheet, Word, no_word, numerals }

pub type Table = parcels | history

// `label` is a comma and the depot's name. Its services are in `Kit.exits`, from `first_exit` on.
pub data DepotFacts { label: Block?, first_exit: u32, pace: u16, is_chilled: Bool }

pub data Exit { to: u32, travel: u32, warm_ride: u32 }

// What every shelf's rows are made from.
pub data Kit {
  network: read Network,
  pages: [FiledPage],
  end_of_schedule: Int,
  depot_facts: List<DepotFacts>,
  exits: List<Exit>,
  // These have "/5", ",5" and ",5\n" for each small number. A parcel that's alone is number 0.
  parcel_numbers: List<Word>,
  cells: List<Word>,
  last_cells: List<Word>,
}

pub fn Kit.new(network: Network, pages: [FiledPage]) -> Kit {
  // The history applies the rule for warm minutes to what the planners supplied.
  claim result.end_of_schedule == network.end_of_schedule()
  claim result.depot_facts.size == network.depots.size
  claim every number, facts in result.depot_facts {
    facts.is_chilled == network.depots[number].is_chilled
      and facts.pace == pace_of(network.sorters[network.depots[number].sorter].parcels_per_hour)
  }

  var exits_by_depot = List.filled(network.depots.size, List<Exit>())
  for service in network.services {
    link = network.links[service.link]
    exit = Exit { to: u32(link.to), travel: u32(service.travel), warm_ride: service.warm_ride() }
    exits_by_depot[link.from].push(exit)
  }

  var depot_facts = List<DepotFacts>(), exits = List<Exit>()
  for number, Depot { name, sorter, is_chilled, .. } in network.depots {
    depot_facts.push(DepotFacts {
      label: Block.of(",{name}"),
      first_exit: u32(exits.size),
      pace: pace_of(network.sorters[sorter].parcels_per_hour),
      is_chilled,
    })

    exits.extend(exits_by_depot[number])
  }

  // Don't get more numbers ready than a small table would use.
  end_of_schedule = network.end_of_schedule()
  minutes = min(end_of_schedule, 4 * network.parcel_count()) + 4096
  largest_order = network.orders.map(piece => piece.largest_total()).max() else 0
  var parcel_numbers = numerals("/", "", largest_order + 1)
  parcel_numbers[0] = no_word
  Kit {
    network,
    pages,
    end_of_schedule,
    depot_facts,
    exits,
    parcel_numbers,
    cells: numerals(",", "", minutes),
    last_cells: numerals(",", "\n", minutes),
  }
}

// The memory that writing a shelf needs.
pub data Desk { shelf: Shelf = Shelf.new(), sheet: Sheet = Sheet {} }

// Checks that a shelf's rows end each of its parcels once, in order.
pub type RollCall { next: Int, end: Int }

pub fn RollCall.new(network: Network, first_parcel: Size) -> RollCall {
  RollCall { next: first_parcel, end: min(first_parcel + shelf_size, network.parcel_count()) }
}

pub inline fn RollCall.tick_off(edit self, first: u32, count: u32) {
  if first != @next { panic("a parcel was lost, or ended twice") }
  @next += count
}

pub fn RollCall.finish(self) {
  if @next != @end { panic("a parcel was lost, or ended twice") }
}

pub fn Table.write_shelf(self, kit: Kit, number: Size, edit desk: Desk) {
  desk.sheet.size = 0
  match self {
    :parcels => parcels_table.write_shelf(kit, number, number * shelf_size, edit desk)
    :history => history_table.write_shelf(kit, number, number * shelf_size, edit desk)
  }
}

// Clearing a new sheet would take about as long as filling it, so desks are used again.
type SpareDesks { desks: List<Desk> = [] }

fn SpareDesks.borrow(edit self) -> Desk { @desks.pop() else Desk {} }

fn SpareDesks.give_back(edit self, take desk: Desk) { @desks.push(desk) }

locked port Spares = SpareDesks { borrow, give_back }

pub fn Table.print(self, network: Network, pages: [FiledPage]) {
  io.write_stdout(match self {
    :parcels => parcels_table.heading
    :history => history_table.heading
  })

  kit = Kit.new(network, pages)
  numbers = List.filled_by(network.shelf_count(), number => number)
  with Spares = SpareDesks {} {
    _ = cores.fold(
      numbers,
      :in_order,
      0,
      number => {
        var desk = Spares.borrow()
        @write_shelf(kit, number, edit desk)
        desk
      },
      (edit _, take desk) => {
        io.write_stdout(desk.sheet.bytes[..desk.sheet.size])
        Spares.give_back(desk)
      },
    )
  }
}
