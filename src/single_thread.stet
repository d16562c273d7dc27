// Runs a network with one agenda of all its events, and no threads or promises.
import ./agenda { Agenda }
import ./depots { Depots }
import ./journal { Page }
import ./network { Network }
import ./outcome { Detail, Outcome }
import ./routes { Routes }

// `hand_over` is for `Detail.pages_by_group`.
pub fn run(
  network: Network,
  routes: Routes,
  detail: Detail,
  hand_over: fn(Size, take Page) = drop_page,
) -> Outcome {
  is_own = List.filled(network.depots.size, true)
  var depots = Depots.new(network, routes, is_own, detail)
  var agenda = Agenda.new(network, is_own, depots.lanes.arrival_times)
  while agenda.next_minute() <= depots.last_parcel_minute() {
    _ = depots.handle_minute(edit agenda)
    depots.hand_over_pages(hand_over)
  }

  outcome = depots.close(hand_over)
  outcome.check_all_ended(network)
  outcome
}

pub fn drop_page(_group: Size, take _page: Page) {}
