// The rows of the `history` command.
//
// A shelf's stops come in such an order that those which led to one are still on a stack, the
// trail. What a stop's parcels have in common is written once, in the scratch buffer, and copied
// from there.
import ./batch_cursor { BatchCursor, Name }
import ./lot { Stairs, flat }
import ./outcome { Stop }
import ./sheet { Word, make_room, max_number_size, put_bytes }
import ./tables { Desk, Kit }

pub const heading = "parcel,depot,arrived,sorted,status,minute,warm_minutes\n"

const departed = Word(",departed")
const delivered = Word(",delivered")
const stranded = Word(",stranded")

// A lot as it reaches a depot. `warm` leaves out the origin's stairs.
data Place { depot: u32, arrived: Int, warm: Int }

// A stop that ended with a departure, for the parcels before `end`. Its text has all of the row
// between the name and the warm minutes, unless it's at the origin.
data Leg { end: u32, text_start: Size, text_size: Size, warm: Int, next: Place }

// At the origin each parcel has its own time of sorting, which goes after `head_size` bytes of the
// text.
data Origin {
  first: u32 = 0,
  sorted: Int = 0,
  stairs: Stairs = flat,
  is_chilled: Bool = false,
  head_size: Size = 0,
}

pub simd fn write_shelf(kit: Kit, number: Size, first_parcel: Size, edit desk: Desk) {
  var batch = BatchCursor.new(kit.network, first_parcel), at: Size = 0
  var trail = List<Leg>(), origin = Origin {}
  longest_text = kit.labels.longest + 4 * max_number_size
  desk.shelf.each_stop(kit.pages, number, stop => {
    while trail.last() is some(leg) and leg.end <= stop.first { trail.pop() }
    if trail.is_empty() { batch.reach(stop.first) }
    place = trail.last()?.next
      else Place { depot: batch.order.origin, arrived: batch.order.minute_of(stop.first), warm: 0 }

    start = trail.size * longest_text
    make_room(edit desk.scratch, start, longest_text)
    edit text = desk.scratch[..]
    head_end =
      kit.cells.put(edit text, kit.labels.put(edit text, start, place.depot), place.arrived)
    site = kit.sites[place.depot]
    stairs = Stairs { phase: stop.phase, pace: site.pace }
    sorted = place.arrived + stop.queued
    if stop.ending is not :departed {
      longest_row = batch.name.size + longest_text + 2 * max_number_size
      make_room(edit desk.sheet, at, stop.count * (trail.size + 1) * longest_row)
      last = Last {
        stop,
        place,
        stairs,
        is_chilled: site.is_chilled,
        text_start: start,
        text_size: head_end - start,
      }

      at = write_lot(kit, batch.name, origin, trail, last, text, edit desk.sheet, at)
      return
    }

    var end = head_end
    if trail.is_empty() {
      origin = Origin {
        first: stop.first,
        sorted,
        stairs,
        is_chilled: site.is_chilled,
        head_size: head_end,
      }
    } else {
      end = kit.cells.put(edit text, end, sorted)
    }

    departs = sorted + stop.docked
    end = kit.cells.put(edit text, departed.put(edit text, end), departs)
    exit = kit.exits[site.first_exit + stop.exit]
    warm = place.warm + stop.queued + if site.is_chilled { 0 } else { stop.docked }
    next = Place { depot: exit.to, arrived: departs + exit.travel, warm: warm + exit.warm_ride }
    trail.push(Leg {
      end: stop.first + stop.count,
      text_start: start,
      text_size: end - start,
      warm,
      next,
    })
  })

  desk.size = at
}

// The stop where a lot was delivered or stranded. Its text has the depot and the time of arrival.
data Last {
  stop: Stop,
  place: Place,
  stairs: Stairs,
  is_chilled: Bool,
  text_start: Size,
  text_size: Size,
}

inline fn write_lot(
  kit: Kit,
  name: Name,
  origin: Origin,
  trail: [Leg],
  last: Last,
  text: [u8],
  edit sheet: [u8],
  start: Size,
) -> Size {
  var at = start
  is_stranded = last.stop.ending is :stranded
  status = if is_stranded { stranded } else { delivered }
  for index in 0..last.stop.count {
    parcel = last.stop.first + index
    var extra_warm = 0
    if trail.first() is some(leg) {
      rise = origin.stairs.rise(parcel - origin.first)
      extra_warm = if origin.is_chilled { rise } else { 0 }
      at = name.put(edit sheet, at, kit.parcel_numbers, parcel)
      at = put_bytes(edit sheet, at, text, 0, origin.head_size)
      at = kit.cells.put(edit sheet, at, origin.sorted + rise)
      at = put_bytes(edit sheet, at, text, origin.head_size, leg.text_size - origin.head_size)
      at = kit.last_cells.put(edit sheet, at, leg.warm + extra_warm)
    }

    for number in 1..trail.size {
      leg = trail[number]
      at = name.put(edit sheet, at, kit.parcel_numbers, parcel)
      at = put_bytes(edit sheet, at, text, leg.text_start, leg.text_size)
      at = kit.last_cells.put(edit sheet, at, leg.warm + extra_warm)
    }

    sorted = last.place.arrived + last.stop.queued + last.stairs.rise(index)
    ended = if is_stranded { max(sorted, kit.end_of_schedule) } else { sorted }
    warm_here = (if last.is_chilled { sorted } else { ended }) - last.place.arrived
    at = name.put(edit sheet, at, kit.parcel_numbers, parcel)
    at = put_bytes(edit sheet, at, text, last.text_start, last.text_size)
    at = kit.cells.put(edit sheet, at, sorted)
    at = kit.cells.put(edit sheet, status.put(edit sheet, at), ended)
    at = kit.last_cells.put(edit sheet, at, last.place.warm + extra_warm + warm_here)
  }

  at
}
