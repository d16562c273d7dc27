// Why one pass over the trucks finds the best journeys.
part of timetable

spec fn are_in_order(trips: [Trip]) -> Bool {
  every j in 0..trips.size {
    every i in 0..j { trips[i].departs <= trips[j].departs }
  }
}

// Whether it's the number of the depot's first truck that leaves in that minute or later.
spec fn is_first_from(trips: [Trip], first: Int, depot: Int, minute: Int) -> Bool {
  0 <= first <= trips.size
    and (first == trips.size or (trips[first].from == depot and trips[first].departs >= minute))
    and every number in 0..first {
      trips[number].from != depot or trips[number].departs < minute
    }
}

// Whether each depot has just its own of the first `count` trucks, in order.
spec fn lists_departures(by_depot: [List<u32>], trips: [Trip], count: Int) -> Bool {
  0 <= count <= trips.size and every depot, numbers in by_depot {
    (every number in numbers { number < count and trips[number].from == depot })
      and (every j in 0..numbers.size {
        every i in 0..j { numbers[i] < numbers[j] }
      })
      and every number in 0..count {
        if trips[number].from == depot {
          any listed in numbers { listed == number }
        }
      }
  }
}

// The lowest score of the depot's trucks, from the number `start` on.
spec fn Timetable.lowest(self, destination: Int, depot: Int, start: Int) -> Int {
  decreases @trips.size - start

  claim 0 < result <= no_journey

  trip = @trips.get(start) else return no_journey
  rest = @lowest(destination, depot, start + 1)
  if trip.from != depot { return rest }
  if trip.to == destination { return min(rest, trip.arrives * score_per_minute + 1) }
  min(rest, @lowest(destination, trip.to, @onward[start]) + 1)
}

// What the pass works out for a truck.
pub spec fn Timetable.score(self, destination: Int, number: Int) -> Int {
  trip = @trips.get(number) else return no_journey
  if trip.to == destination { return trip.arrives * score_per_minute + 1 }
  min(@lowest(destination, trip.to, @onward[number]) + 1, no_journey)
}

// The truck that has the lowest score.
spec fn Timetable.best_from(self, destination: Int, depot: Int, start: Int) -> Int {
  decreases @trips.size - start

  claim result >= start

  trip = @trips.get(start) else return start
  is_best = trip.from == depot and @score(destination, start) == @lowest(destination, depot, start)
  if is_best { start } else { @best_from(destination, depot, start + 1) }
}

proof fn Timetable.lowest_is_least(self, destination: Int, depot: Int, start: Int) {
  decreases @trips.size - start
  require start >= 0

  spec least = @lowest(destination, depot, start)
  spec best = @best_from(destination, depot, start)
  claim every number in start..@trips.size {
    if @trips[number].from == depot { least <= @score(destination, number) }
  }

  claim if least < no_journey {
    best < @trips.size and @trips[best].from == depot and @score(destination, best) == least
  }

  if start < @trips.size { @lowest_is_least(destination, depot, start + 1) }
}

spec fn Timetable.arrival(self, numbers: [Int]) -> Int {
  last = numbers.last() else return 0
  @trips.get(last)?.arrives else 0
}

// No journey arrives sooner than its first truck's score says, or as soon with fewer trucks.
pub proof fn Timetable.none_is_better(self, numbers: [Int], destination: Int) {
  decreases numbers.size
  require @is_journey(numbers, destination)
  claim @score(destination, numbers[0])
    <= @arrival(numbers) * score_per_minute + numbers.size
    < no_journey

  // So the count of trucks never spills into the minutes.
  claim numbers[0] + numbers.size <= @trips.size < score_per_minute

  if numbers.size > 1 {
    @none_is_better(numbers[1..], destination)
    @lowest_is_least(destination, @trips[numbers[0]].to, @onward[numbers[0]])
  }
}

spec fn Timetable.best_journey(self, destination: Int, first: Int) -> [Int] {
  decreases @trips.size - first

  trip = @trips.get(first) else return []
  if trip.to == destination { return [first] }
  [first] + @best_journey(destination, @best_from(destination, trip.to, @onward[first]))
}

// A truck that has a score starts a journey with just that arrival and that many trucks.
pub proof fn Timetable.score_is_real(self, destination: Int, first: Int) {
  decreases @trips.size - first
  require @score(destination, first) < no_journey

  spec numbers = @best_journey(destination, first)
  claim @is_journey(numbers, destination) and numbers[0] == first
  claim @score(destination, first) == @arrival(numbers) * score_per_minute + numbers.size

  trip = @trips[first]
  if trip.to != destination {
    @lowest_is_least(destination, trip.to, @onward[first])
    next = @best_from(destination, trip.to, @onward[first])
    @score_is_real(destination, next)
  }
}

// Whether a parcel that came by one truck was sorted within the transfer, and then took a truck
// with the lowest score of those that hadn't left.
spec fn Timetable.keeps_to_plan(
  self,
  destination: Int,
  came_by: Int,
  sorted: Int,
  taken: Int,
) -> Bool {
  @trips.get(came_by) is some(trip)
    and trip.to != destination
    and sorted <= ready_at(@depots, trip)
    and every number, other in @trips {
      if other.from == trip.to and other.departs >= sorted {
        @score(destination, taken) <= @score(destination, number)
      }
    }
}

// A parcel that does that at every change always has a journey, and arrives no later than any that
// its first truck starts. `sorted` has its time of sorting before each truck that it has taken.
pub proof fn Timetable.is_never_late(
  self,
  destination: Int,
  planned: [Int],
  taken: [Int],
  sorted: [Int],
) {
  decreases taken.size
  require @is_journey(planned, destination), taken.first() == planned[0], sorted.size == taken.size
  require every at in 1..taken.size {
    @keeps_to_plan(destination, taken[at - 1], sorted[at], taken[at])
  }

  spec last = taken[taken.size - 1]
  claim @score(destination, last) <= @score(destination, planned[0]) < no_journey
  claim if @trips[last].to == destination { @trips[last].arrives <= @arrival(planned) }

  @none_is_better(planned, destination)
  if taken.size > 1 {
    before = taken.size - 1
    @is_never_late(destination, planned, taken[..before], sorted[..before])
    @lowest_is_least(destination, @trips[taken[before - 1]].to, @onward[taken[before - 1]])
  }
}
