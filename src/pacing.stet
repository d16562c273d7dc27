// When a group goes on, waits, rests and stops. `drive`, in threads.stet, does as this file says.
//
// The trucks may run for good, so a run ends by its parcels. The finish line is the last minute in
// which a parcel is known to reach a depot. Each group has a Stint, which takes it just past the
// line as it last heard of it. After each spell of work, it sends its promises and makes a Move:
//
// - It GOES ON if its clock is at or before the line, and before every promise that it holds.
// - It WAITS for a better promise if its clock has reached one. They can't all be waiting, since
//   the slowest has been promised more than its clock: see `no_deadlock` in proofs/group.stet.
// - It CHECKS IN if its clock is past the line. It gives the FinishLine, which all of the groups
//   share, its clock and its last known parcel, and that moves the line if the parcel is later.
//
// A group that has checked in gets a Verdict:
//
// - It GOES ON, with a new Stint, if the line has caught up with its clock.
// - It RESTS while another group is at or before the line, and so may yet move it. That one isn't
//   held back by the rest, since a resting group has promised all that its later clock allows.
// - It STOPS once every clock is past the line, which is the only way that a thread ends. A group
//   knows of a parcel's next arrival from the moment that it loads it, and has reported that before
//   it rests. So no parcel is left to move the line again.
//
// Proved: a group that reports a parcel at or ahead of its clock is told to go on. One is told to
// rest only while another's last reported clock is at or before the line, and each resting group is
// named for waking as soon as it should go on or stop.
// Only tested: that a group reports its latest parcel, that the threads do wake, and that later
// trucks cost next to nothing. A run that ends too soon fails a check, in `Depots.close` or
// `Outcome.check_all_ended`.
import tasks
import ./network { Times, end_of_time }
import ./outbox { Promise }

pub type Move = go_on | wait_for(Promise) | check_in

pub type Verdict = go_on_to(finish_line: Int) | rest | stop

// How many trucks of one service may leave for another group after the finish line. With none, a
// group would have to rest at each hop of the last parcel.
const spare_trucks = 64

// How far a group may go before it has to check in.
pub type Stint {
  // Where the finish line was when the group last heard.
  finish_line: Int,
  // The clock goes no further than this, which is past the line. Departures aren't events, so
  // otherwise it could pass millions of them in one step.
  pub readonly clock_limit: Int,
  // Those of the services to other groups that have enough trucks for that to matter.
  departures: List<Times>,
}

// `outward` has the departures of each service to another group.
pub fn Stint.new(finish_line: Int, outward: [Times]) -> Stint {
  departures = outward.filter(times => times.count >= spare_trucks)
  Stint { finish_line, clock_limit: clock_limit(departures, finish_line), departures }
}

pub fn Stint.extend(edit self, finish_line: Int) {
  @finish_line = finish_line
  @clock_limit = clock_limit(@departures, finish_line)
}

fn clock_limit(departures: [Times], finish_line: Int) -> Int {
  departures.map(times => times.nth_after(finish_line, spare_trucks)).min() else end_of_time
}

// `horizon` is the earliest promise that the group holds. A clock that has run out of events and
// promises is at the end of time, which is past any line.
pub fn Stint.next_move(self, clock: Int, horizon: Promise) -> Move {
  if clock > @finish_line or clock == end_of_time {
    :check_in
  } else if clock == horizon.minute {
    :wait_for(horizon)
  } else {
    :go_on
  }
}

pub type FinishLine {
  pub readonly minute: Int = 0,
  // Each group's clock, as of when it last checked in.
  clocks: List<Int>,
}

pub fn FinishLine.new(group_count: Size) -> FinishLine {
  FinishLine { clocks: List.filled(group_count, 0) }
}

// `last_parcel` is the last minute in which the group knows that a parcel reaches a depot. Returns
// the groups whose rest this ends.
pub fn FinishLine.check_in(edit self, group: Size, clock: Int, last_parcel: Int) -> List<Size> {
  claim @minute >= old @minute and @minute >= last_parcel

  // The run isn't over while this group has a parcel ahead of its clock.
  claim if clock <= last_parcel { not @is_over() and @verdict(group) is :go_on_to(_) }

  // No other group is left resting when it should go on or stop.
  claim every other in 0..@clocks.size {
    if other != group and (old self).verdict(other) is :rest and @verdict(other) is not :rest {
      result.has(other)
    }
  }

  earlier = @minute
  @minute = max(@minute, last_parcel)
  @clocks[group] = clock
  is_over = @is_over()
  groups = List.filled_by(@clocks.size, number => Size(number))
  groups.filter(number => is_over or earlier < @clocks[number] <= @minute)
}

pub fn FinishLine.is_over(self) -> Bool { @clocks.all(clock => clock > @minute) }

// What a group that has checked in should do next.
pub fn FinishLine.verdict(self, group: Size) -> Verdict {
  // A group only rests while another is free to go on.
  claim if result is :rest {
    any clock in @clocks { clock <= @minute }
  }

  claim (result is :stop) == @is_over()

  if @clocks[group] <= @minute { :go_on_to(@minute) } else if @is_over() { :stop } else { :rest }
}

// The threads' way to the one finish line.
pub port Referee {
  check_in(group: Size, clock: Int, last_parcel: Int)
  verdict(group: Size) -> Verdict
}

// A thread waits on the same notice here as at its mailbox.
pub locked type SharedLine { line: FinishLine, notices: List<tasks.Notify> }

pub fn SharedLine.new(notices: [tasks.Notify]) -> SharedLine {
  SharedLine { line: FinishLine.new(notices.size), notices }
}

pub SharedLine is Referee {
  fn check_in(edit self, group: Size, clock: Int, last_parcel: Int) {
    for number in @line.check_in(group, clock, last_parcel) { @notices[number].wake_all() }
  }

  fn verdict(self, group: Size) -> Verdict { @line.verdict(group) }
}

// Rests for as long as the verdict says to. Returns the finish line that the group is then to go on
// to, or none if it's to stop.
pub fn check_in(group: Size, clock: Int, last_parcel: Int, notice: tasks.Notify) -> Int? {
  Referee.check_in(group, clock, last_parcel)
  var verdict = Verdict.rest
  has_woken = notice.wait_until(forever, () => {
    verdict = Referee.verdict(group)
    verdict is not :rest
  })

  if not has_woken { panic("nothing cancels a run") }
  if verdict is :go_on_to(finish_line) { finish_line } else { none }
}
