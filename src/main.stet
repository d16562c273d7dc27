// depots COMMAND FILE
//
// Simulates a chilled parcel network. README.md describes the file and the commands.
import cli
import cores
import io
import system
import ./comparison
import ./grouping { GroupCount, Grouping }
import ./network { Count, Network, Refusal }
import ./network_file
import ./outcome { Detail }
import ./pieces { Pieces }
import ./report
import ./routes { Routes }
import ./single_thread
import ./tables { Table }
import ./threads

// Simulates a chilled parcel network, to find how long parcels sit outside refrigeration.
type Command =
  | report(Input, Rows)  // sum up the warm minutes, and the links that held threads back
  | parcels(Input)       // list every parcel's warm minutes, as CSV
  | history(Input)       // list every parcel's stops, as CSV
  | verify(Input)        // compare every parcel's history with a single-threaded run

data Input {
  file: cli.FileOrDash,  // the network, or - for standard input
  threads: GroupCount?,  // use at most N threads, and ignore the file's groups
}

data Rows {
  top: Count = 10,  // show N rows of each ranking
}

Command is cli.Cli
Rows is cli.Cli { top as "--top N" }
Input is cli.Cli { file as "FILE", threads as "-j --threads N" }

data Mismatch { message: Text }

fn choose_groups(network: Network, routes: Routes, thread_count: GroupCount?) -> Grouping {
  if thread_count is none and network.depots.any(depot => depot.group is not none) {
    return Grouping.from_names(network)
  }

  Grouping.balanced(network, routes, thread_count else cores.count())
}

fn run(command: Command) {
  (input, detail) = match command {
    :report(input, rows) => (input, Detail.summary(rows.top))
    :parcels(input) => (input, Detail.finishes)
    :history(input) | :verify(input) => (input, Detail.histories)
  }

  network = network_file.read(Pieces.open(input.file.path()))
  routes = Routes.plan(network)
  grouping = choose_groups(network, routes, input.threads)
  result = threads.run(network, routes, grouping, detail)
  match command {
    :report(_, rows) => io.write_stdout(report.report(network, grouping, result, rows.top))
    :parcels(_) => Table.parcels.print(network, result.outcome.pages)
    :history(_) => Table.history.print(network, result.outcome.pages)
    :verify(_) => io.write_stdout(verify(network, routes, result))
  }
}

fn verify(network: Network, routes: Routes, result: threads.Run) -> Text {
  single = single_thread.run(network, routes, :histories)
  if comparison.difference(network, result.outcome, single) is some(message) {
    fail Mismatch { message }
  }

  histories = single.summary.parcels.with_noun("history", "histories")
  thread_count = result.threads.size.with_noun("thread", "threads")
  "The run on {thread_count} matches a single-threaded run, in {histories}.\n"
}

fn main() -> u8 {
  command = cli.read<Command>("depots") catch e { return cli.report(e) }
  run(command) catch failure {
    return match failure {
      Mismatch(mismatch) => io.report(1, "depots: {system.unquoted_line(mismatch.message)}")
      Refusal(refusal) => io.report(2, "depots: {system.unquoted_line(refusal.message)}")
      // The reader has had enough, as `head` does. A shell gives that end this code.
      io.Error(e) if e.reason is :closed => 141
      io.Error(e) => io.report(3, "depots: the output is incomplete: {e}")
    }
  }

  0
}
