// Runs each group on a thread of its own, and carries the messages between them.
import cores
import tasks
import ./group { Group }
import ./grouping { Grouping, max_groups }
import ./journal { Page }
import ./network { Network }
import ./outbox { Message, Promise }
import ./outcome { Detail, Outcome }
import ./pacing { Referee, SharedLine }
import ./routes { Routes }

// How many events a busy thread handles before it stops to exchange messages. Fewer would
// mean more messages, and more would leave its neighbors waiting.
const effort_between_messages = 1500

// How often a thread had to wait for a promise about one link, and for how long in all.
pub data Hold { count: Int = 0, time: Duration = 0s }

// These figures depend on how the threads happened to be timed, unlike an Outcome.
pub data ThreadStats {
  messages: Int = 0,
  null_messages: Int = 0,
  holds_by_link: Map<Size, Hold> = Map(),
}

fn ThreadStats.add_hold(edit self, promise: Promise, time: Duration) {
  link = promise.link else panic("the final promise holds nobody back")
  edit hold = @holds_by_link.get_or_insert(link, Hold {})
  hold.count += 1
  hold.time += time
}

pub data Run { outcome: Outcome, threads: List<ThreadStats> }

// There's a mailbox for each group, with its own lock. The first argument picks one.
port Mail {
  post(group: Int, take message: Message)
  collect(group: Int) -> List<Message>
  hand_back(group: Int, take outcome: Outcome, take stats: ThreadStats)
  take_result(group: Int) -> (Outcome, ThreadStats)?
}

locked type Mailbox {
  posted: tasks.Notify,
  messages: List<Message> = [],
  result: (Outcome, ThreadStats)? = none,
}

Mailbox is Mail {
  fn post(edit self, _group: Int, take message: Message) {
    @messages.push(message)
    @posted.wake_all()
  }

  fn collect(edit self, _group: Int) -> List<Message> { replace(edit @messages, []) }

  fn hand_back(edit self, _group: Int, take outcome: Outcome, take stats: ThreadStats) {
    @result = (outcome, stats)
  }

  fn take_result(edit self, _group: Int) -> (Outcome, ThreadStats)? { @result.take() }
}

pub fn run(network: Network, routes: Routes, grouping: Grouping, detail: Detail) -> Run {
  run_groups(network, routes, grouping, detail, grouping.names.size, () => {}, (_, _) => {})
}

// Also runs `job`, on one more thread if there can be one. Each group's thread shows its own pages.
pub fn run_beside(
  network: Network,
  routes: Routes,
  grouping: Grouping,
  detail: Detail,
  job: concurrent fn(),
  show_page: concurrent fn(Size, Page),
) -> Run {
  run_groups(
    network,
    routes,
    grouping,
    detail,
    min(grouping.names.size + 1, max_groups),
    job,
    show_page,
  )
}

// The last thread begins with `job`.
fn run_groups(
  network: Network,
  routes: Routes,
  grouping: Grouping,
  detail: Detail,
  thread_count: Size,
  job: concurrent fn(),
  show_page: concurrent fn(Size, Page),
) -> Run {
  var whole = Run { outcome: Outcome.new(network, detail), threads: [] }
  if grouping.names.is_empty() { return whole }

  notices = grouping.names.map(_ => tasks.Notify.new())
  var mailboxes = notices.map(posted => Mailbox { posted })
  with Mail = edit mailboxes, Referee = SharedLine.new(notices) {
    cores.each(thread_count, number => {
      if number == thread_count - 1 { job() }
      if number == notices.size { return }
      var group = Group.new(network, routes, grouping, number, detail)
      stats = drive(edit group, number, notices[number], page => show_page(number, page))
      Mail.hand_back(number, group.close(page => show_page(number, page)), stats)
    })

    for number in 0..notices.size {
      (outcome, stats) = Mail.take_result(number) else panic("every thread has ended")
      whole.outcome.merge(outcome)
      whole.threads.push(stats)
    }
  }

  whole.outcome.check_all_ended(network)
  whole
}

// pacing.stet says when a group makes each move, and why that's safe.
fn drive(edit group: Group, number: Int, posted: tasks.Notify, show_page: fn(Page)) -> ThreadStats {
  var stats = ThreadStats {}
  loop {
    for message in Mail.collect(number) { group.receive(message) }
    move = group.advance(effort_between_messages)

    // The promises have to go out before any wait, or two threads could wait for each other.
    group.send_messages((receiver, take message) => {
      stats.messages += 1
      if message.loads.is_empty() { stats.null_messages += 1 }
      Mail.post(receiver, message)
    })

    group.show_pages(show_page)
    match move {
      :go_on => {}
      :wait_for(promise) => {
        start = Clock.monotonic()
        if wait_past(promise, edit group, number, posted) {
          stats.add_hold(promise, Clock.monotonic() - start)
        }
      }
      :check_in => {
        finish_line = pacing.check_in(number, group.clock(), group.last_parcel_minute(), posted)
        group.go_on_to(finish_line else return stats)
      }
    }
  }
}

// Receives messages until the group's horizon has moved. Returns whether that took a wait.
fn wait_past(promise: Promise, edit group: Group, number: Int, posted: tasks.Notify) -> Bool {
  var tries = 0
  has_moved = posted.wait_until(forever, () => {
    tries += 1
    for message in Mail.collect(number) { group.receive(message) }
    group.horizon() != promise
  })

  if not has_moved { panic("nothing cancels a run") }
  tries > 1
}
