// One group's side of its traffic to another: the loads that it has yet to send, and its promise.
//
// Parcels only travel on scheduled trucks. So whatever the sender's clock says, it can promise that
// nothing will arrive before the earliest arrival of the trucks that haven't left.
import ./lot { Lot }
import ./network { end_of_time }

pub type Arrival = Int where 0 <= it < end_of_time

// Nothing will arrive before `minute`. `link` is where something might arrive then.
pub data Promise { minute: Int, link: Size? }

// To promise this is to say that nothing more will be sent.
pub const final_promise = Promise { minute: end_of_time, link: none }

// `size` is how many of its message's lots the truck has.
pub data Load { service: Size, arrives: Arrival, size: Size }

// The promise covers the loads of later messages. Empty trucks have no load, so a message with no
// loads is Chandy, Misra and Bryant's null message.
pub data Message { sender: Size, loads: List<Load>, lots: List<Lot>, promise: Promise }

// A scheduled truck from the one group to the other.
pub data Crossing { service: u32, link: u32, departs: u32, arrives: Arrival }

pub type Outbox {
  sender: Size,
  // In order of departure. A later truck may overtake an earlier one.
  pub readonly timetable: List<Crossing>,
  // earliest[i] is the position of the first truck to arrive, out of timetable[i..].
  earliest: List<Size>,
  pub readonly departed: Size = 0,
  // How many trucks had left as of the last message.
  announced: Size = 0,
  loads: List<Load> = [],
  lots: List<Lot> = [],
  pub readonly message_count: Size = 0,
}
  claim @earliest.size == @timetable.size
  claim every i in 0..@timetable.size { is_earliest(@timetable, i, @earliest[i]) }
  // There are never more messages than trucks.
  claim @message_count <= @announced <= @departed <= @timetable.size
  // No load that's waiting arrives before the promise that the receiver holds.
  claim every load in @loads {
    @announced < @timetable.size and load.arrives >= @timetable[@earliest[@announced]].arrives
  }

spec fn is_earliest(timetable: [Crossing], from: Int, position: Int) -> Bool {
  0 <= from <= position < timetable.size
    and every j in from..timetable.size { timetable[position].arrives <= timetable[j].arrives }
}

pub fn Outbox.new(sender: Size, take timetable: List<Crossing>) -> Outbox {
  var earliest = List<Size>.filled(timetable.size, 0)
  for i in reverse 0..timetable.size {
    is_overtaken =
      i + 1 < timetable.size and timetable[earliest[i + 1]].arrives < timetable[i].arrives
    earliest[i] = if is_overtaken { earliest[i + 1] } else { i }
  }

  Outbox { sender, timetable, earliest }
}

// The promise that the receiver holds. The first is never sent, since both sides have the schedule.
pub fn Outbox.promised(self) -> Promise { @promise_after(@announced) }

fn Outbox.promise_after(self, departed: Size) -> Promise {
  if departed >= @timetable.size { return final_promise }
  first = @timetable[@earliest[departed]]
  Promise { minute: first.arrives, link: Size(first.link) }
}

// Records that the next truck in the timetable has left.
pub fn Outbox.depart(edit self, lots: [Lot]) {
  require @departed < @timetable.size
  claim @promised() == (old self).promised()

  Crossing { service, arrives, .. } = @timetable[@departed]
  if not lots.is_empty() { @loads.push(Load { service, arrives, size: lots.size }) }
  @lots.extend(lots)
  @departed += 1
}

// Returns none unless there's more to promise. Loads can wait until then, since the receiver can't
// unload anything that arrives at or after the promise that it holds.
pub fn Outbox.take_message(edit self) -> Message? {
  spec before = (old self).promised().minute

  // The last promise is kept, and the new one goes further.
  claim if result is some(message) {
    message.promise == @promised()
      and message.promise.minute > before
      and every load in message.loads { load.arrives >= before }
  }

  claim if result is none { identical(self, old self) }
  claim if result is not none { @message_count == old @message_count + 1 }
  claim if result is some(message) { message.loads == old @loads and @loads.is_empty() }

  // The promise goes exactly as far as the trucks that haven't left allow.
  claim every crossing in @timetable[@departed..] { @promised().minute <= crossing.arrives }
  claim @promised().minute == end_of_time
    or any crossing in @timetable[@departed..] { @promised().minute == crossing.arrives }

  promise = @promise_after(@departed)
  if promise.minute == @promised().minute { return none }
  @announced = @departed
  @message_count += 1
  Message { sender: @sender, loads: @loads.take(), lots: @lots.take(), promise }
}
