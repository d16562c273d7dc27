// Prints an outcome as CSV. Names need no quotes, since they can't hold commas.
//
// The cores write a shelf of parcels each, and the shelves are printed in order.
import cores
import io
import ./history_table
import ./journal { FiledPage, Shelf }
import ./lot { pace_of, shelf_size }
import ./network { Depot, Network }
import ./parcels_table
import ./sheet { Labels, Numerals }

pub type Table = parcels | history

// A depot's services are in `Kit.exits`, from `first_exit` on.
pub data Site { first_exit: Size, pace: u16, is_chilled: Bool }

pub data Exit { to: u32, travel: u32, warm_ride: u32 }

// What every shelf's rows are made from.
pub data Kit {
  network: read Network,
  pages: [FiledPage],
  end_of_schedule: Int,
  sites: List<Site>,
  exits: List<Exit>,
  labels: Labels,
  parcel_numbers: Numerals,
  cells: Numerals,
  last_cells: Numerals,
}

pub fn Kit.new(network: Network, pages: [FiledPage]) -> Kit {
  var exits_by_depot = List.filled(network.depots.size, List<Exit>())
  for service in network.services {
    link = network.links[service.link]
    exit = Exit { to: u32(link.to), travel: u32(service.travel), warm_ride: service.warm_ride() }
    exits_by_depot[link.from].push(exit)
  }

  var sites = List<Site>(), exits = List<Exit>()
  for number, Depot { parcels_per_hour, is_chilled, .. } in network.depots {
    sites.push(Site { first_exit: exits.size, pace: pace_of(parcels_per_hour), is_chilled })
    exits.extend(exits_by_depot[number])
  }

  // Don't get more numbers ready than a small table would use.
  end_of_schedule = network.end_of_schedule()
  few = min(network.parcel_count() + 1, 10_000)
  var parcel_numbers = Numerals.new("/", "", few)
  parcel_numbers.hide_zero()
  Kit {
    network,
    pages,
    end_of_schedule,
    sites,
    exits,
    labels: Labels.new(network),
    parcel_numbers,
    cells: Numerals.new(",", "", min(network.parcel_count(), end_of_schedule + few)),
    last_cells: Numerals.new(",", "\n", few),
  }
}

// The memory that writing a shelf needs. Its rows are the first `size` bytes of `sheet`.
pub data Desk {
  shelf: Shelf = Shelf.new(),
  scratch: List<u8> = [],
  sheet: List<u8> = [],
  size: Size = 0,
}

pub fn Table.write_shelf(self, kit: Kit, number: Size, edit desk: Desk) {
  match self {
    :parcels => parcels_table.write_shelf(kit, number, number * shelf_size, edit desk)
    :history => history_table.write_shelf(kit, number, number * shelf_size, edit desk)
  }
}

// Clearing a new sheet would take about as long as filling it, so desks are used again.
type SpareDesks { desks: List<Desk> = [] }

fn SpareDesks.borrow(edit self) -> Desk { @desks.pop() else Desk {} }

fn SpareDesks.give_back(edit self, take desk: Desk) { @desks.push(desk) }

locked port Spares = SpareDesks { borrow, give_back }

pub fn Table.print(self, network: Network, pages: [FiledPage]) {
  io.write_stdout(match self {
    :parcels => parcels_table.heading
    :history => history_table.heading
  })

  kit = Kit.new(network, pages)
  numbers = List.filled_by(network.shelf_count(), number => number)
  with Spares = SpareDesks {} {
    _ = cores.fold(
      numbers,
      :in_order,
      0,
      number => {
        var desk = Spares.borrow()
        @write_shelf(kit, number, edit desk)
        desk
      },
      (edit _, take desk) => {
        io.write_stdout(desk.sheet[..desk.size])
        Spares.give_back(desk)
      },
    )
  }
}
