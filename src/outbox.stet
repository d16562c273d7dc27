// One group's side of its traffic to another: the loads that it has yet to send, and its promise.
//
// Parcels only travel on scheduled trucks. So whatever the sender's clock says, it can promise that
// nothing will arrive before the earliest arrival of the trucks that haven't left.
import ./lanes { Lane }
import ./lot { Lot }
import ./network { end_of_time }

// Nothing will arrive before `minute`. `link` is where something might arrive then.
pub data Promise { minute: Int, link: Size? }

// To promise this is to say that nothing more will be sent.
pub const final_promise = Promise { minute: end_of_time, link: none }

// `size` is how many of its message's lots the truck has.
pub data Load { service: u32, arrives: u32, size: u32 }

// The promise covers the loads of later messages. Empty trucks have no load, so a message with no
// loads is Chandy, Misra and Bryant's null message.
pub data Message { sender: Size, loads: List<Load>, lots: List<Lot>, promise: Promise }

pub type Outbox {
  sender: Size,
  // The minute of the promise that the receiver holds.
  pub readonly promised: Int,
  loads: List<Load> = [],
  lots: List<Lot> = [],
  pub readonly departed: Int = 0,
  // How many trucks had left as of the last message.
  announced: Int = 0,
  pub readonly message_count: Int = 0,
}
  // There are never more messages than trucks.
  claim @message_count <= @announced <= @departed
  // No load that's waiting arrives before the promise that the receiver holds.
  claim every load in @loads { load.arrives >= @promised }

// The first promise is never sent, since both sides have the schedule.
pub fn Outbox.new(sender: Size, promised: Int) -> Outbox { Outbox { sender, promised } }

// Whether that many more trucks have left since `earlier`, with no message.
pub spec fn Outbox.has_gained(self, earlier: Outbox, trucks: Int) -> Bool {
  trucks >= 0
    and @departed == earlier.departed + trucks
    and (@promised, @announced, @message_count)
      == (earlier.promised, earlier.announced, earlier.message_count)
}

// Takes a truck's lots from its lane.
pub inline fn Outbox.depart(edit self, service: u32, arrives: u32, edit lane: Lane) {
  proved require arrives >= @promised
  claim @has_gained(old self, 1)

  start = @lots.size
  while lane.has_due(arrives) {
    @lots.push(lane.front())
    lane.drop_front()
  }

  lane.end_minute(arrives)
  if @lots.size > start {
    @loads.push(Load { service, arrives, size: u32(@lots.size - start) })
  }

  @departed += 1
}

// Returns none unless there's more to promise. Loads can wait until then, since the receiver can't
// unload anything that arrives at or after the promise that it holds.
pub fn Outbox.take_message(edit self, promise: Promise) -> Message? {
  // Only a departure can move the promise, and only forward.
  proved require promise.minute == @promised
    or (promise.minute > @promised and @departed > @announced)

  // The last promise is kept, and the new one goes further.
  claim if result is some(message) {
    message.promise == promise
      and promise.minute > old @promised
      and every load in message.loads { load.arrives >= old @promised }
  }

  claim @promised == promise.minute
  claim if result is none { identical(self, old self) }
  claim if result is not none { @message_count == old @message_count + 1 }
  claim if result is some(message) { message.loads == old @loads and @loads.is_empty() }

  if promise.minute == @promised { return none }
  message = Message { sender: @sender, loads: @loads.take(), lots: @lots.take(), promise }
  @loads.reserve(2 * message.loads.size)
  @lots.reserve(2 * message.lots.size)
  @promised = promise.minute
  @announced = @departed
  @message_count += 1
  message
}
