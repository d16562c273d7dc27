// Follows a table's parcels through the lines of the file.
import ./network { Batch, Network, Order }
import ./orders { Orders }
import ./sheet { Block, BlockSize, block_size }

pub type BatchCursor {
  pieces: [Orders],
  piece: Size,
  line: Size,
  pub readonly order: Order,
  // The parcel after the order's last.
  end: Int,
}

// Starts at the line that has the parcel.
pub fn BatchCursor.new(network: Network, parcel: Int) -> BatchCursor {
  piece = network.piece_of(parcel)
  line = network.orders[piece].line_of(parcel)
  order = network.orders[piece].order(line)
  BatchCursor {
    pieces: network.orders,
    piece,
    line,
    order,
    end: order.first_parcel + order.total(),
  }
}

// Moves on to the next line, if the parcel is past this one.
pub inline fn BatchCursor.reach(edit self, parcel: u32) {
  if parcel < @end { return }
  @line += 1
  if @line == @pieces[@piece].line_count() { (@piece, @line) = (@piece + 1, 0) }
  piece = @pieces[@piece]
  piece.prefetch_order(@line + 12)
  @order = piece.order(@line)
  @end += @order.total()
}

pub fn BatchCursor.batch(self) -> Batch {
  Batch { name: @pieces[@piece].name(@line), order: @order }
}

// Returns none if it's too long.
pub inline fn BatchCursor.name(self) -> Block? {
  piece = @pieces[@piece]
  (start, end) = piece.name_bounds(@line)
  var bytes = [u8(0); block_size]
  bytes.copy_from(piece.names[start..start + block_size])
  Block { bytes, size: try BlockSize.of(end - start) }
}

// A parcel's number in its batch counts from 1, or is 0 if it's alone there.
pub inline fn BatchCursor.number_of(self, parcel: u32) -> Size {
  Int(parcel - @order.first_parcel) + Int(@end > Int(@order.first_parcel) + 1)
}
