// Unpacks all of an outcome's pages, in order of parcel.
import ./journal { Shelf }
import ./network { Network }
import ./outcome { FinishedLot, Outcome, Stop }

pub fn stops(outcome: Outcome, network: Network) -> List<Stop> {
  var shelf = Shelf.new(), found = List<Stop>()
  for number in 0..network.shelf_count() {
    shelf.each_stop(outcome.pages, number, stop => found.push(stop))
  }

  found
}

pub fn finishes(outcome: Outcome, network: Network) -> List<FinishedLot> {
  var shelf = Shelf.new(), lots = List<FinishedLot>()
  for number in 0..network.shelf_count() {
    shelf.each_finish(outcome.pages, number, lot => lots.push(lot))
  }

  lots
}
