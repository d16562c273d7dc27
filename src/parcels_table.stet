// The rows of the `parcels` command.
import ./batch_cursor { BatchCursor, Name }
import ./outcome { FinishedLot }
import ./sheet { Word, make_room, max_number_size, put_bytes }
import ./tables { Desk, Kit }

pub const heading = "parcel,from,to,status,depot,minute,warm_minutes,flagged\n"

const statuses = [Word(",delivered"), Word(",stranded")]
const flags = [Word(",no\n"), Word(",yes\n")]

pub simd fn write_shelf(kit: Kit, number: Size, first_parcel: Size, edit desk: Desk) {
  var batch = BatchCursor.new(kit.network, first_parcel), at: Size = 0
  longest_middle = 3 * kit.labels.longest + 16
  make_room(edit desk.scratch, 0, longest_middle)
  desk.shelf.each_finish(kit.pages, number, lot => {
    batch.reach(lot.first)

    // The middle of the row is the same for the whole lot.
    edit middle = desk.scratch[..]
    var size = kit.labels.put(edit middle, 0, batch.order.origin)
    size = kit.labels.put(edit middle, size, batch.order.destination)
    size = statuses[Int(lot.is_stranded)].put(edit middle, size)
    size = kit.labels.put(
      edit middle,
      size,
      if lot.is_stranded { lot.depot } else { batch.order.destination },
    )

    make_room(edit desk.sheet, at, lot.count * (batch.name.size + size + 4 * max_number_size))
    at = write_lot(kit, lot, batch.name, middle, size, edit desk.sheet, at)
  })

  desk.size = at
}

inline fn write_lot(
  kit: Kit,
  lot: FinishedLot,
  name: Name,
  middle: [u8],
  size: Size,
  edit sheet: [u8],
  start: Size,
) -> Size {
  var at = start
  for index in 0..lot.count {
    finish = lot.parcel(index)
    at = name.put(edit sheet, at, kit.parcel_numbers, finish.parcel)
    at = put_bytes(edit sheet, at, middle, 0, size)
    at = kit.cells.put(edit sheet, at, finish.minute)
    at = kit.cells.put(edit sheet, at, finish.warm)
    at = flags[Int(finish.is_flagged(kit.network.warm_limit))].put(edit sheet, at)
  }

  at
}
