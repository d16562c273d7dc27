// Follows a table's parcels through the lines of the file, and writes their names.
import ./network { Network, Order }
import ./orders { Orders }
import ./sheet { Numerals, put_bytes }

pub type BatchCursor {
  pieces: [Orders],
  piece: Size,
  line: Size,
  pub readonly order: Order,
  pub readonly name: Name,
}

// `text` begins with the batch's name, and goes on past it. A parcel's own number is counted from
// `first_parcel`, and multiplied by `scale`, which is 0 if it's alone in its batch.
pub data Name { text: [u8], size: Size, first_parcel: u32, scale: u32 }

// Starts at the line that has the parcel.
pub fn BatchCursor.new(network: Network, parcel: Int) -> BatchCursor {
  piece = network.piece_of(parcel)
  line = network.orders[piece].line_of(parcel)
  order = network.orders[piece].order(line)
  BatchCursor {
    pieces: network.orders,
    piece,
    line,
    order,
    name: name_of(network.orders[piece], line, order),
  }
}

// Moves on to the next line, if the parcel is past this one.
pub inline fn BatchCursor.reach(edit self, parcel: u32) {
  if parcel < @order.first_parcel + @order.total() { return }
  @line += 1
  if @line == @pieces[@piece].line_count() { (@piece, @line) = (@piece + 1, 0) }
  piece = @pieces[@piece]
  piece.prefetch_order(@line + 12)
  @order = piece.order(@line)
  @name = name_of(piece, @line, @order)
}

inline fn name_of(piece: Orders, line: Size, order: Order) -> Name {
  from piece

  (start, end) = piece.name_bounds(line)
  Name {
    text: piece.names[start..],
    size: end - start,
    first_parcel: order.first_parcel,
    scale: u32(Int(order.total() > 1)),
  }
}

// `numbers` has to hide 0.
pub inline fn Name.put(self, edit sheet: [u8], at: Size, numbers: Numerals, parcel: Int) -> Size {
  end = put_bytes(edit sheet, at, @text, 0, @size)
  numbers.put(edit sheet, end, (parcel - @first_parcel + 1) * @scale)
}
