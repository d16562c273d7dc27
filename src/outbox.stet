// One group's side of its traffic to another: the loads that it has yet to send, and its promise.
//
// Parcels only travel on scheduled trucks. So whatever the sender's clock says, it can promise that
// nothing will arrive before the earliest arrival of the trucks that haven't left.
import ./lanes { Lane }
import ./lot { Lot }
import ./network { end_of_time }

// Nothing will arrive before `minute`. `link` is where something might arrive then.
pub data Promise { minute: Int, link: Size? }

// To promise this is to say that nothing more will be sent.
pub const final_promise = Promise { minute: end_of_time, link: none }

// The truck has its message's lots from `start` to `end`.
pub data Load { service: u32, arrives: u32, start: u32, end: u32 }

// Whether the loads share out the lots, and each lot arrives when its load does.
spec fn are_loaded(loads: [Load], lots: [Lot]) -> Bool {
  (every lot in lots { lot.is_sound() })
    and (loads.last()?.end else 0) == lots.size
    and (every at, load in loads {
      load.start == if at == 0 { 0 } else { loads[at - 1].end }
    })
    and every load in loads {
      load.start <= load.end <= lots.size
        and every at in load.start..load.end { lots[at].arrives == load.arrives }
    }
}

// The promise covers the loads of later messages. Empty trucks have no load, so a message with no
// loads is Chandy, Misra and Bryant's null message.
pub type Message {
  pub sender: Size,
  pub readonly loads: List<Load>,
  pub readonly lots: List<Lot>,
  pub promise: Promise,
}
  claim are_loaded(@loads, @lots)

pub fn Message.new(
  sender: Size,
  take loads: List<Load>,
  take lots: List<Lot>,
  promise: Promise,
) -> Message {
  proved require are_loaded(loads, lots)

  Message { sender, loads, lots, promise }
}

pub type Outbox {
  sender: Size,
  // The minute of the promise that the receiver holds.
  pub readonly promised: Int,
  loads: List<Load> = [],
  lots: List<Lot> = [],
  pub readonly departed: Int = 0,
  // How many trucks had left as of the last message.
  announced: Int = 0,
  pub readonly message_count: Int = 0,
}
  // There are never more messages than trucks.
  claim @message_count <= @announced <= @departed
  // No load that's waiting arrives before the promise that the receiver holds.
  claim every load in @loads { load.arrives >= @promised }
  claim every lot in @lots { lot.arrives >= @promised }
  claim are_loaded(@loads, @lots)

// The first promise is never sent, since both sides have the schedule.
pub fn Outbox.new(sender: Size, promised: Int) -> Outbox { Outbox { sender, promised } }

// Whether that many more trucks have left since `earlier`, with no message.
pub spec fn Outbox.has_gained(self, earlier: Outbox, trucks: Int) -> Bool {
  trucks >= 0
    and @departed == earlier.departed + trucks
    and (@promised, @announced, @message_count)
      == (earlier.promised, earlier.announced, earlier.message_count)
}

// Takes a truck's lots from its lane.
pub inline fn Outbox.depart(edit self, service: u32, arrives: u32, edit lane: Lane) {
  proved require @promised <= arrives <= lane.first_arrival()
  claim @has_gained(old self, 1)

  // All of the truck's lots move, and no others.
  claim lane.is_drained_from(old lane) and lane.first_arrival() > arrives
  claim @lots + lane.lots == old @lots + old lane.lots

  start = @lots.size
  while lane.has_due(arrives) {
    // The lane is in order, so the truck's lots are all at its front.
    invariant every lot in @lots[start..] { lot.is_sound() and lot.arrives == arrives }

    @lots.push(lane.front())
    lane.drop_front()
  }

  lane.end_minute(arrives)
  if @lots.size > start {
    @loads.push(Load { service, arrives, start: u32(start), end: u32(@lots.size) })
  }

  @departed += 1
}

// Returns none unless there's more to promise. Loads can wait until then, since the receiver can't
// unload anything that arrives at or after the promise that it holds.
pub fn Outbox.take_message(edit self, promise: Promise) -> Message? {
  // Only a departure can move the promise, and only forward.
  proved require promise.minute == @promised
    or (promise.minute > @promised and @departed > @announced)

  // The last promise is kept, and the new one goes further.
  claim if result is some(message) {
    message.promise == promise
      and promise.minute > old @promised
      and (every load in message.loads { load.arrives >= old @promised })
      and every lot in message.lots { lot.arrives >= old @promised }
  }

  claim @promised == promise.minute
  claim if result is none { identical(self, old self) }
  claim if result is not none { @message_count == old @message_count + 1 }
  claim if result is some(message) { message.loads == old @loads and @loads.is_empty() }
  claim if result is some(message) { message.lots == old @lots and @lots.is_empty() }

  if promise.minute == @promised { return none }
  message = Message.new(@sender, @loads.take(), @lots.take(), promise)
  @loads.reserve(2 * message.loads.size)
  @lots.reserve(2 * message.lots.size)
  @promised = promise.minute
  @announced = @departed
  @message_count += 1
  message
}
