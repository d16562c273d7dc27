// The rows of the `parcels` command.
//
// Proved: each flag is chosen by whether that parcel's warm minutes exceed the limit.
// Only tested: writing the rows.
import ./batch_cursor { BatchCursor }
import ./claims { holds }
import ./lot { max_lot }
import ./outcome { FinishedLot, is_flagged }
import ./sheet { Sheet, Word, block_size, delivered, row_at, row_room, stranded }
import ./tables { Desk, Kit, RollCall }

pub const heading = "parcel,from,to,status,depot,minute,warm_minutes,flagged\n"

const flagged = Word(",yes\n")
const unflagged = Word(",no\n")

pub simd fn write_shelf(kit: Kit, number: Size, first_parcel: Size, edit desk: Desk) {
  var batch = BatchCursor.new(kit.network, first_parcel)
  var roll_call = RollCall.new(kit.network, first_parcel)
  desk.shelf.each_finish(kit.pages, number, lot => {
    roll_call.tick_off(lot.first, lot.count)
    batch.reach(lot.first)
    depot = if lot.is_stranded { lot.depot } else { batch.order.destination }
    if not write_quickly(kit, batch, lot, depot, edit desk.sheet) {
      write_slowly(kit, batch, FinishedLot { ..lot, depot }, edit desk.sheet)
    }
  })

  roll_call.finish()
}

// Returns false, and adds no rows, if a name is too long or a number too large.
inline fn write_quickly(
  kit: Kit,
  batch: BatchCursor,
  lot: FinishedLot,
  depot: u32,
  edit sheet: Sheet,
) -> Bool {
  require lot.count <= max_lot

  name = batch.name() else return false
  from = kit.depot_facts[batch.order.origin].label else return false
  to = kit.depot_facts[batch.order.destination].label else return false
  last = kit.depot_facts[depot].label else return false

  // The middle of the row is the same for the whole lot.
  var middle = [u8(0); 4 * block_size]
  status = if lot.is_stranded { stranded } else { delivered }
  size =
    last.put(edit middle, status.put(edit middle, to.put(edit middle, from.put(edit middle, 0))))

  sheet.make_room(lot.count * row_room)
  edit bytes = sheet.bytes[..]
  (cells, first_number, warm_limit) =
    (kit.cells[..], batch.number_of(lot.first), kit.network.warm_limit)
  numbers = kit.parcel_numbers[..]
  var first_rises = lot.first_stairs.climb_from(0), last_rises = lot.last_stairs.climb_from(0)
  var end = sheet.size
  for index in first_number..first_number + lot.count {
    last_rise = last_rises.next()
    warm = lot.warm + first_rises.next() + last_rise
    flag = if is_flagged(warm, warm_limit) { flagged } else { unflagged }

    // The row has the parcel's own minute and warm minutes, and is flagged if those are too many.
    holds(
      proof_only(
        last_rise == lot.last_stairs.exact_rise(index - first_number)
          and warm == lot.warmth(index - first_number)
          and flag == if warm > kit.network.warm_limit { flagged } else { unflagged }
      )
    )

    edit row = row_at(edit bytes, end)
    var at = (numbers.get(index) else return false).put(edit row, name.put(edit row, 0))
    row[at..at + 64].copy_from(middle[..64])
    if size > 64 { row[at + 64..at + 128].copy_from(middle[64..]) }
    at = (cells.get(lot.minute + last_rise) else return false).put(edit row, at + size)
    at = (cells.get(warm) else return false).put(edit row, at)
    end += flag.put(edit row, at)
  }

  sheet.size = end
  true
}

fn write_slowly(kit: Kit, cursor: BatchCursor, lot: FinishedLot, edit sheet: Sheet) {
  (batch, depots) = (cursor.batch(), kit.network.depots[..])
  status = if lot.is_stranded { "stranded" } else { "delivered" }
  var rows = ""
  for index in 0..lot.count {
    finish = lot.parcel(index)
    flag = if is_flagged(finish.warm, kit.network.warm_limit) { "yes" } else { "no" }

    // The slow way flags the same parcels.
    holds(proof_only((flag == "yes") == (lot.warmth(index) > kit.network.warm_limit)))
    batch.add_parcel_name(finish.parcel, edit rows)
    rows.add(",{depots[batch.order.origin].name},{depots[batch.order.destination].name}")
    rows.add(",{status},{depots[lot.depot].name},{finish.minute},{finish.warm},{flag}\n")
  }

  sheet.add(rows)
}
