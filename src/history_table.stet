// The rows of the `history` command.
//
// A shelf's stops come in such an order that those which led to one are still on a stack, the
// trail. What a stop's parcels have in common is written there once, and copied into each of their
// rows.
//
// Proved: a stop's record gives each parcel's time of sorting and of departure, and the rule in
// warmth.stet is applied to those.
// Only tested: chaining a parcel's stops together, looking up the truck that it took, carrying its
// count from one row to the next, and writing the rows.
import ./batch_cursor { BatchCursor }
import ./claims { holds }
import ./lot { Stairs, flat, max_lot }
import ./outcome { Stop }
import ./sheet { Phrase, Sheet, delivered, departed, row_at, row_room, stranded }
import ./tables { Desk, Kit, RollCall }
import ./warmth { warm_minutes }

pub const heading = "parcel,depot,arrived,sorted,status,minute,warm_minutes\n"

// A lot as it reaches a depot. `warm` leaves out the origin's stairs. `is_short` says that every
// leg so far has its phrase.
data Place { depot: u32 = 0, arrived: u32 = 0, warm: u32 = 0, is_short: Bool = true }

// A stop that ended with a departure. The phrase is all of its row between the name and the warm
// minutes. At the origin, it ends with the time of arrival.
data Leg {
  place: Place = Place {},
  sorted: u32 = 0,
  departs: u32 = 0,
  warm: u32 = 0,
  phrase: Phrase = Phrase {},
}

// The lot that left the origin, whose parcels each have their own time of sorting.
data Origin {
  first: u32 = 0,
  end: u32 = 0,
  depth: u32 = 0,
  stairs: Stairs = flat,
  is_chilled: Bool = false,
}

// The stop where a lot was delivered or stranded. `sorted` is for its first parcel.
data Last { first: u32, count: u32, place: Place, sorted: Int, stairs: Stairs, is_stranded: Bool }

// The warm minutes of the parcel at `index`, at its last stop.
spec fn last_stay(kit: Kit, last: Last, index: Int) -> Int {
  is_chilled = kit.network.depots.get(last.place.depot)?.is_chilled else true
  sorted = last.sorted + last.stairs.exact_rise(index)
  warm_minutes(
    is_chilled,
    last.place.arrived,
    sorted,
    if last.is_stranded { kit.end_of_schedule } else { sorted },
  )
}

pub simd fn write_shelf(kit: Kit, number: Size, first_parcel: Size, edit desk: Desk) {
  var batch = BatchCursor.new(kit.network, first_parcel)
  var trail: List<Leg> = [Leg {}], origin = Origin {}
  var roll_call = RollCall.new(kit.network, first_parcel)
  desk.shelf.each_stop(kit.pages, number, stop => {
    if stop.first >= origin.end {
      batch.reach(stop.first)
      trail[0].place = Place {
        depot: batch.order.origin,
        arrived: batch.order.minute_of(stop.first),
      }

      facts = kit.depot_facts[batch.order.origin]
      stairs = Stairs { phase: stop.phase, pace: facts.pace }
      origin = Origin {
        first: stop.first,
        end: stop.first + stop.count,
        depth: stop.depth,
        stairs,
        is_chilled: facts.is_chilled,
      }
    }

    level = stop.depth - origin.depth
    if stop.ending is :departed {
      if trail.size == level + 1 { trail.push(Leg {}) }
      next = depart(kit, stop, level == 0, edit trail[level])
      trail[level + 1].place = next
      return
    }

    roll_call.tick_off(stop.first, stop.count)
    place = trail[level].place
    last = Last {
      first: stop.first,
      count: stop.count,
      place,
      sorted: place.arrived + stop.queued,
      stairs: Stairs { phase: stop.phase, pace: kit.depot_facts[place.depot].pace },
      is_stranded: stop.ending is :stranded,
    }

    if not write_quickly(kit, batch, origin, trail[..level], last, edit desk.sheet) {
      write_slowly(kit, batch, origin, trail[..level], last, edit desk.sheet)
    }
  })

  roll_call.finish()
}

// Fills in a leg whose place is known, and returns the next place.
inline fn depart(kit: Kit, stop: Stop, is_origin: Bool, edit leg: Leg) -> Place {
  spec depot = (old leg).place.depot
  spec arrived = (old leg).place.arrived
  spec warm = (old leg).place.warm
  claim leg.place == old leg.place
  claim leg.sorted == arrived + stop.queued and leg.departs == leg.sorted + stop.docked

  // A parcel that's sorted `rise` minutes after the first is that much warmer, if it then waits in
  // the cold.
  claim every rise in 0..=stop.docked {
    leg.warm + (if kit.depot_facts[depot].is_chilled { rise } else { 0 })
      == warm
        + warm_minutes(kit.depot_facts[depot].is_chilled, arrived, leg.sorted + rise, leg.departs)
  }

  claim result.warm == leg.warm + kit.exits[kit.depot_facts[depot].first_exit + stop.exit].warm_ride

  facts = kit.depot_facts[leg.place.depot]
  leg.sorted = leg.place.arrived + u32(stop.queued)
  leg.departs = leg.sorted + stop.docked
  leg.warm = leg.place.warm + u32(stop.queued) + if facts.is_chilled { 0 } else { stop.docked }

  var is_short = false
  if facts.label is some(label) and kit.cells.get(leg.departs) is some(departs) {
    edit text = leg.phrase.bytes
    head_size = kit.cells[leg.place.arrived].put(edit text, label.put(edit text, 0))
    size = departs.put(
      edit text,
      departed.put(edit text, kit.cells[leg.sorted].put(edit text, head_size)),
    )
    leg.phrase.size = if is_origin { head_size } else { size }
    is_short = leg.place.is_short
  }

  exit = kit.exits[facts.first_exit + stop.exit]
  Place {
    depot: exit.to,
    arrived: leg.departs + exit.travel,
    warm: leg.warm + exit.warm_ride,
    is_short,
  }
}

// Returns false, and adds no rows, if a name is too long or a number too large. It also leaves the
// rare lots that were stranded, or that never left their origin.
inline fn write_quickly(
  kit: Kit,
  batch: BatchCursor,
  origin: Origin,
  trail: [Leg],
  last: Last,
  edit sheet: Sheet,
) -> Bool {
  require last.count <= max_lot, last.first - origin.first <= max_lot

  if last.is_stranded or not last.place.is_short { return false }
  first_leg = trail.first() else return false
  name = batch.name() else return false
  label = kit.depot_facts[last.place.depot].label else return false
  (numbers, cells, last_cells) = (kit.parcel_numbers[..], kit.cells[..], kit.last_cells[..])
  arrived = cells.get(last.place.arrived) else return false
  departs = cells[first_leg.departs]
  sorted = u32.of(last.sorted) else return false
  last_warm = last.place.warm + (sorted - last.place.arrived)
  first_number = batch.number_of(last.first)
  var first_rises = origin.stairs.climb_from(last.first - origin.first)
  var last_rises = last.stairs.climb_from(0)

  sheet.make_room(last.count * (trail.size + 1) * row_room)
  edit bytes = sheet.bytes[..]
  var end = sheet.size
  for index in first_number..first_number + last.count {
    (first_rise, last_rise) = (first_rises.next(), last_rises.next())

    // These are the rises that `write_slowly` uses.
    holds(
      proof_only(
        first_rise == origin.stairs.exact_rise(last.first - origin.first + index - first_number)
          and last_rise == last.stairs.exact_rise(index - first_number)
      )
    )
    extra_warm = if origin.is_chilled { first_rise } else { 0 }

    // A parcel's earlier rows have smaller numbers than these.
    number = numbers.get(index) else return false
    delivered_at = cells.get(Int(sorted) + last_rise) else return false
    total = last_warm + extra_warm + last_rise
    warm = last_cells.get(total) else return false
    holds(
      proof_only(total == last.place.warm + extra_warm + last_stay(kit, last, index - first_number))
    )

    edit first_row = row_at(edit bytes, end)
    var at =
      first_leg.phrase.put(edit first_row, number.put(edit first_row, name.put(edit first_row, 0)))
    at = cells[Int(first_leg.sorted) + first_rise].put(edit first_row, at)
    at = departs.put(edit first_row, departed.put(edit first_row, at))
    end += last_cells[first_leg.warm + extra_warm].put(edit first_row, at)

    for leg in trail[1..] {
      edit row = row_at(edit bytes, end)
      at = leg.phrase.put(edit row, number.put(edit row, name.put(edit row, 0)))
      end += last_cells[leg.warm + extra_warm].put(edit row, at)
    }

    edit last_row = row_at(edit bytes, end)
    at = label.put(edit last_row, number.put(edit last_row, name.put(edit last_row, 0)))
    at = delivered_at.put(edit last_row, arrived.put(edit last_row, at))
    at = delivered_at.put(edit last_row, delivered.put(edit last_row, at))
    end += warm.put(edit last_row, at)
  }

  sheet.size = end
  true
}

fn write_slowly(
  kit: Kit,
  cursor: BatchCursor,
  origin: Origin,
  trail: [Leg],
  last: Last,
  edit sheet: Sheet,
) {
  (batch, depots) = (cursor.batch(), kit.network.depots[..])
  status = if last.is_stranded { "stranded" } else { "delivered" }
  var rows = "", name = ""
  for parcel in last.first..last.first + last.count {
    name.clear()
    batch.add_parcel_name(parcel, edit name)
    first_rise = origin.stairs.rise(parcel - origin.first)
    extra_warm = if origin.is_chilled and not trail.is_empty() { first_rise } else { 0 }
    for level, leg in trail {
      sorted = leg.sorted + if level == 0 { first_rise } else { 0 }
      rows.add("{name},{depots[leg.place.depot].name},{leg.place.arrived},{sorted}")
      rows.add(",departed,{leg.departs},{leg.warm + extra_warm}\n")
    }

    Place { depot, arrived, warm, .. } = last.place
    sorted = last.sorted + last.stairs.rise(parcel - last.first)
    ended = if last.is_stranded { max(sorted, kit.end_of_schedule) } else { sorted }
    warm_here = (if depots[depot].is_chilled { sorted } else { ended }) - arrived
    holds(proof_only(warm_here == last_stay(kit, last, parcel - last.first)))
    rows.add("{name},{depots[depot].name},{arrived},{sorted}")
    rows.add(",{status},{ended},{warm_here + warm + extra_warm}\n")
  }

  sheet.add(rows)
}
