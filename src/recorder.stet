// Writes down what happens to parcels, in as much detail as the command needs.
import ./journal { Page, is_packable_finish, is_packable_stop }
import ./network { Network }
import ./outcome { Detail, FinishedLot, Outcome, Stop, Visit }
import ./warmth { Stay }

// What a Detail needs. On fixed routes, the depots' loops are compiled once for each of the four.
pub data Wanted {
  totals: Bool = false,
  finishes: Bool = false,
  stops: Bool = false,
  visits: Bool = false,
}

pub const for_report = Wanted { totals: true }
pub const for_parcels = Wanted { finishes: true }
pub const for_history = Wanted { stops: true }
pub const for_verify = Wanted { totals: true, stops: true, visits: true }

pub inline fn Wanted.of(detail: Detail) -> Wanted {
  match detail {
    :summary(_) => for_report
    :finishes => for_parcels
    :histories => for_history
    :pages_by_group(_) => for_verify
  }
}

// A page that's compared is never filed, so it can be small enough to stay in the cache.
const compared_page_size = 8192

pub type Recorder {
  pub readonly detail: Detail,
  shelf_count: Size,
  // With `pages_by_group` there's one for each group, and otherwise just one.
  pages: List<Page>,
  page_size: Size,
  // With `pages_by_group`, these are the full pages that have yet to be handed over.
  full_pages: List<(Size, Page)> = [],
  pub readonly outcome: Outcome,
}

pub fn Recorder.new(network: Network, detail: Detail) -> Recorder {
  (last_page, page_size) = if detail is :pages_by_group(groups) {
    (groups.max() else 0, Size(compared_page_size))
  } else {
    (Size(0), journal.page_size(network.shelf_count()))
  }

  Recorder {
    detail,
    shelf_count: network.shelf_count(),
    pages: List.filled(last_page + 1, Page.new()),
    page_size,
    outcome: Outcome.new(network, detail),
  }
}

// The page that a depot's stops go on.
pub fn Recorder.page_of(self, depot: Size) -> u32 {
  if @detail is :pages_by_group(groups) { u32(groups[depot]) } else { 0 }
}

// Every stop is added here, so that each is proved to tell the history what happened.
pub inline fn Recorder.add_stop(edit self, page: u32, stop: Stop, stay: ProofOnly<Stay>) {
  proved require stay.is_told_by(stop), is_packable_stop(stop)

  @pages[page].add_stop(stop)
}

pub inline fn Recorder.add_visit(edit self, page: u32, visit: Visit) {
  @pages[page].add_visit(visit)
}

pub inline fn Recorder.add_rides(edit self, warm_minutes: Int) {
  @outcome.warm_on_trucks += warm_minutes
}

// `arrived` is when the lot reached its last depot.
pub inline fn Recorder.add_finish(
  edit self,
  page: u32,
  lot: FinishedLot,
  arrived: u32,
  wanted: Wanted,
) {
  proved require is_packable_finish(lot)

  @outcome.ended += lot.count
  if wanted.totals { @outcome.summary.add(lot) }
  if wanted.finishes { @pages[0].add_finish(lot) }
  if wanted.visits {
    @add_visit(page, Visit { depot: lot.depot, arrived, warm: lot.warm, stairs: lot.first_stairs })
  }
}

pub inline fn Recorder.turn_full_pages(edit self) {
  for number in 0..@pages.size {
    if @pages[number].size() >= @page_size { @turn_page(number) }
  }
}

fn Recorder.turn_page(edit self, number: Size) {
  if @detail is :pages_by_group(_) {
    @full_pages.push((number, @pages[number].tear_off()))
  } else if @pages[number].size() > 0 {
    @outcome.pages.push(@pages[number].file(@shelf_count))
  }
}

pub inline fn Recorder.hand_over_pages(edit self, hand_over: fn(Size, take Page)) {
  if @full_pages.is_empty() { return }
  for (number, page) in take @full_pages.take() { hand_over(number, page) }
}

// Hands over every group's last page, even if that's empty.
pub fn Recorder.close(take self, hand_over: fn(Size, take Page)) -> Outcome {
  for number in 0..@pages.size { @turn_page(number) }
  @hand_over_pages(hand_over)
  take @outcome
}
