// Goes through the single orders at some depots, a stretch of time at once. Each piece of the file
// has its own in order of time, so this only keeps a position in each.
import ./network { HandIn, end_of_time }
import ./orders { Orders }

// `left` has the orders that have yet to be taken, including those at other depots.
data Cursor { left: [HandIn], first_parcel: u32 }

pub type Singles { cursors: List<Cursor>, is_own: List<Bool> }

pub fn Singles.new(pieces: [Orders], is_own: [Bool]) -> Singles {
  from pieces

  cursors = pieces.map(piece => Cursor { left: piece.singles(), first_parcel: piece.first_parcel })
  Singles { cursors, is_own }
}

pub fn Singles.piece_count(self) -> Size { @cursors.size }

// This and `count_before` include the orders at other depots.
pub fn Singles.next_minute(self) -> Int {
  var next = end_of_time
  for cursor in @cursors {
    next = min(next, cursor.left.first()?.minute else end_of_time)
  }

  next
}

pub fn Singles.count_before(self, end: Int) -> Int {
  @cursors.sum(cursor => cursor.count_before(end))
}

// Adds the orders to `hand_ins`. Those of any one minute are in the order of the file.
pub fn Singles.take_before(edit self, end: Int, edit hand_ins: List<HandIn>) {
  for edit cursor in @cursors {
    due = cursor.left[..cursor.count_before(end)]
    cursor.left = cursor.left[due.size..]

    // Whether an order is the group's own is too hard to predict for a branch.
    var size = hand_ins.size
    hand_ins.extend(due)
    for hand_in in due {
      hand_ins[size] = HandIn {
        ..hand_in,
        first_parcel: cursor.first_parcel + hand_in.first_parcel,
      }

      size += Int(@is_own[hand_in.origin])
    }

    hand_ins.truncate(size)
  }
}

fn Cursor.count_before(self, end: Int) -> Size {
  // The answer is usually near the front, so don't search the whole piece.
  var reach = 64
  while @left.get(reach) is some(hand_in) and hand_in.minute < end { reach *= 2 }
  @left.first_items(reach).partition_point(hand_in => hand_in.minute < end)
}
