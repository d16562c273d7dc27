// Goes through the single orders at some depots, in order of time. Each piece of the file has its
// own in that order, so this keeps a position in each, and merges them a window at a time.
import ./network { HandIn, end_of_time }
import ./orders { Orders, Single }
import ./sorting { sort_into }
import ./window { Width, leading }

// `left` has the orders that have yet to be listed, including those at other depots.
data PieceCursor { left: [Single], first_parcel: u32 }

pub type Singles {
  cursors: List<PieceCursor>,
  is_own: List<Bool>,
  width: Width = Width.new(),
  // The window, whose hand-ins before `taken` are over.
  hand_ins: List<HandIn> = [],
  taken: Size = 0,
  own: List<Single> = [],
  unsorted: List<HandIn> = [],
}

pub fn Singles.new(pieces: [Orders], is_own: [Bool]) -> Singles {
  from pieces

  cursors =
    pieces.map(piece => PieceCursor { left: piece.singles, first_parcel: piece.first_parcel })
  var singles = Singles { cursors, is_own }
  singles.move_window()
  singles
}

// Returns `end_of_time` if nothing is left.
pub inline fn Singles.next_minute(self) -> Int { @hand_ins.get(@taken)?.minute else end_of_time }

// In the order of the file. The minute can't be later than the next.
pub inline fn Singles.due(self, minute: Int) -> [HandIn] {
  leading(@hand_ins[@taken..], hand_in => hand_in.minute == minute)
}

pub inline fn Singles.remove_first(edit self, count: Size) {
  @taken += count
  if count > 0 and @taken == @hand_ins.size { @move_window() }
}

fn Singles.move_window(edit self) {
  // A window may have nothing but other groups' orders.
  while @taken == @hand_ins.size {
    @cursors.retain(cursor => not cursor.left.is_empty())
    start: u32 = @cursors.map(cursor => cursor.left[0].minute()).min() else return
    var due_counts = List<Size>()
    minutes = @width.choose(128 * @cursors.size, within => {
      due_counts = @cursors.map(cursor => cursor.count_before(Int(start) + within))
      due_counts.sum()
    })

    @unsorted.clear()
    for index, edit cursor in @cursors {
      due = cursor.left[..due_counts[index]]
      cursor.left = cursor.left[due.size..]
      if @own.size < due.size { @own = copy due }
      count = copy_own(due, @is_own, edit @own)
      for single in @own[..count] { @unsorted.push(single.hand_in(cursor.first_parcel)) }
    }

    sort_into(@unsorted, minutes, edit @hand_ins, hand_in => Int(hand_in.minute) - start)
    @taken = 0
  }
}

// Returns how many it copied. Whether an order is the group's own is too hard to predict for a
// branch.
fn copy_own(due: [Single], is_own: [Bool], edit own: [Single]) -> Size {
  var size = 0
  for index, single in due {
    due.prefetch(index + 64)
    own[size] = single
    size += Int(is_own[single.origin])
  }

  size
}

fn PieceCursor.count_before(self, end: Int) -> Size {
  // The answer is usually near the front, so don't search the whole piece.
  var reach = 64
  while @left.get(reach) is some(single) and single.minute() < end { reach *= 2 }
  @left.first_items(reach).partition_point(single => single.minute() < end)
}
