// Tells the groups when the run is over, so that they needn't go on through empty trucks.
//
// The finish line is the last minute in which a parcel is known to reach a depot. A group whose
// clock has passed it checks in, and rests. The line moves when a group checks in that has a later
// parcel, and those that are then behind it go on. Once every clock is past it, no parcel is left
// to move it again.

pub type FinishLine {
  pub readonly minute: Int = 0,
  // Each group's clock, as of when it last checked in.
  clocks: List<Int>,
}

pub fn FinishLine.new(group_count: Size) -> FinishLine {
  FinishLine { clocks: List.filled(group_count, 0) }
}

// `busy_until` is the last minute that the group knows to have a parcel. Returns the groups whose
// rest this ends.
pub fn FinishLine.check_in(edit self, group: Size, clock: Int, busy_until: Int) -> List<Size> {
  claim @minute >= old @minute and @minute >= busy_until

  // The run isn't over while this group has a parcel ahead of its clock.
  claim if clock <= busy_until { not @is_over() and @verdict(group) is :go_on_to(_) }

  // No other group is left resting when it should go on or stop.
  claim every other in 0..@clocks.size {
    if other != group and (old self).verdict(other) is :rest and @verdict(other) is not :rest {
      result.has(other)
    }
  }

  earlier = @minute
  @minute = max(@minute, busy_until)
  @clocks[group] = clock
  is_over = @is_over()
  groups = List.filled_by(@clocks.size, number => Size(number))
  groups.filter(number => is_over or earlier < @clocks[number] <= @minute)
}

pub fn FinishLine.is_over(self) -> Bool { @clocks.all(clock => clock > @minute) }

pub type Verdict = rest | go_on_to(minute: Int) | over

// What a group that has checked in should do next.
pub fn FinishLine.verdict(self, group: Size) -> Verdict {
  // A group only rests while another is free to go on.
  claim if result is :rest {
    any clock in @clocks { clock <= @minute }
  }

  claim (result is :over) == @is_over()

  if @clocks[group] <= @minute { :go_on_to(@minute) } else if @is_over() { :over } else { :rest }
}
