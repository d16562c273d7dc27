// What a sorter's rule means for any two parcels in its queue, whichever depots they came to.
//
// Proved: a sorter never works faster than its rate, counting all of its depots together. Parcels
// that follow each other in its queue take at least as long as the rate says, counting from when
// the first arrived. In any stretch of minutes, it finishes no more parcels than the rate allows,
// rounded up to a whole one. No parcel is sorted in an earlier minute than one that joined the
// queue before it.
// Only tested: the order in which one minute's parcels join.
part of sorter

// Whether a sorter can do that. One parcel arrives and is sorted in the minute `first`. Another is
// `behind` places further back in the queue, and is sorted in the minute `last`.
spec fn is_fair(parcels_per_hour: Int, arrived: Int, first: Int, last: Int, behind: Int) -> Bool {
  // The second isn't sorted in an earlier minute.
  first <= last
    // At the sorter's rate, there was time for both and all between them since the first arrived,
    and 60 * (behind + 1) <= (last - arrived) * parcels_per_hour
    // and for all but the first in the minutes when they were sorted. So a queue is never rushed.
    and 60 * behind < (last - first + 1) * parcels_per_hour
}

// For two parcels that are taken together.
pub proof fn Sorter.is_fair_within(self, arrived: Int, index: Int, other: Int) {
  require 0 <= index <= other
  claim is_fair(
    @parcels_per_hour,
    arrived,
    @sorts_at(arrived, index),
    @sorts_at(arrived, other),
    other - index,
  )
}

// For one of `count` parcels that are taken together, and any that's taken later.
pub proof fn Sorter.is_fair_across(
  self,
  arrived: Int,
  index: Int,
  count: Int,
  next: Sorter,
  later: Sorter,
  other_arrived: Int,
  other: Int,
) {
  require 0 <= index < count, other >= 0
  require next.has_sorted(self, arrived, count), later.comes_after(next)
  claim is_fair(
    @parcels_per_hour,
    arrived,
    @sorts_at(arrived, index),
    later.sorts_at(other_arrived, other),
    (later.taken.parcels + other) - (@taken.parcels + index),
  )
}
