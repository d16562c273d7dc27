// Compares a run on threads with a run on one, as both go along.
//
// A group's stops and visits should be just those that the single thread has at the group's depots,
// in the same order. So that thread keeps a page for each group, and hands it over when it's full.
// The group waits for it, and compares it with its own. The single thread never waits, so this
// can't deadlock.
//
// Proved: two pages pass exactly when they're equal. They have every stop exactly, but only a
// 64-bit fingerprint of its depot, time of arrival and warm minutes.
// Only tested: pairing the pages. `verify` prints no tables, and has its own copy of the floor's
// loops, which single_thread.tests compares with those of the other commands.
import tasks
import ./grouping { Grouping }
import ./journal { Page }
import ./network { Network }
import ./outcome { Detail, Outcome }
import ./routes { Routes }
import ./single_thread
import ./threads

pub data Mismatch { message: Text }

// There's a tray for each group, with its own lock. The first argument picks one.
port Trays {
  put_expected(group: Int, take page: Page)
  take_expected(group: Int) -> Page?
  note_difference(group: Int, parcel: Int)
  difference(group: Int) -> Int?
  put_totals(group: Int, take totals: Outcome)
  take_totals(group: Int) -> Outcome?
}

locked type Tray {
  filled: tasks.Notify,
  expected: Deque<Page> = Deque(),
  differing_parcel: Int? = none,
  totals: Outcome? = none,
}

Tray is Trays {
  fn put_expected(edit self, _group: Int, take page: Page) {
    @expected.push_back(page)
    @filled.wake_all()
  }

  fn take_expected(edit self, _group: Int) -> Page? { @expected.pop_front() }

  fn note_difference(edit self, _group: Int, parcel: Int) { @differing_parcel = parcel }

  fn difference(self, _group: Int) -> Int? { @differing_parcel }

  fn put_totals(edit self, _group: Int, take totals: Outcome) { @totals = totals }

  fn take_totals(edit self, _group: Int) -> Outcome? { @totals.take() }
}

// Fails with a Mismatch unless the two runs agree.
pub fn verify(network: Network, routes: Routes, grouping: Grouping) {
  compare(network, network, routes, grouping)
}

// The single thread runs `reference`, which only a test would make any different.
fn compare(network: Network, reference: Network, routes: Routes, grouping: Grouping) {
  detail = Detail.pages_by_group(grouping.group_of)
  if grouping.names.is_empty() { return }
  notices = grouping.names.map(_ => tasks.Notify.new())
  var trays = notices.map(filled => Tray { filled })
  with Trays = edit trays {
    threaded = threads.run_beside(
      network,
      routes,
      grouping,
      detail,
      () => {
        totals = single_thread.run(
          reference,
          routes,
          detail,
          (group, take page) => Trays.put_expected(group, page),
        )
        Trays.put_totals(0, totals)
      },
      (group, page) => check_page(group, page, notices[group]),
    )

    differences = List.filled_by(notices.size, group => Trays.difference(group))
    if differences.filter_map(parcel => parcel).min() is some(parcel) {
      var message = "the runs differ in the history of "
      network.batch_of(parcel).add_parcel_name(parcel, edit message)
      fail Mismatch { message }
    }

    single = Trays.take_totals(0) else panic("the single thread has ended")
    if not threaded.outcome.has_same_totals(single) {
      fail Mismatch { message: "the runs have the same histories, but different totals" }
    }
  }
}

// Only a run's last page isn't full. So if the pages so far were equal, another is on its way.
fn check_page(group: Int, page: Page, filled: tasks.Notify) {
  if Trays.difference(group) is not none { return }
  var expected: Page? = none
  _ = filled.wait_until(forever, () => {
    expected = Trays.take_expected(group)
    expected is not none
  })

  if difference(page, expected else panic("nothing cancels a run")) is some(parcel) {
    Trays.note_difference(group, parcel)
  }
}

// Returns a parcel whose stops or visits differ between the pages, or none if they're the same.
fn difference(threaded: Page, single: Page) -> Int? {
  claim (result is none) == (threaded == single)

  if threaded == single { return none }
  for at in 0..max(threaded.size(), single.size()) {
    (ours, theirs) = (threaded.stop_at(at), single.stop_at(at))
    if ours == theirs and threaded.visits.get(at) == single.visits.get(at) { continue }

    // If one run lacks a stop, its page has already moved on to another, or has ended.
    return min(ours?.first else u32.max_value(), theirs?.first else u32.max_value())
  }

  panic("pages of the same stops are equal")
}
