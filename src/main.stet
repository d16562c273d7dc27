// depots COMMAND FILE
//
// Simulates a chilled parcel network. README.md describes the file and the commands.
import cli
import cores
import io
import system
import ./comparison { Mismatch }
import ./grouping { GroupCount, Grouping }
import ./network { Count, Network, Refusal }
import ./network_file
import ./pieces { Pieces }
import ./report
import ./routes { Routes }
import ./tables { Table }
import ./threads

// Simulates a chilled parcel network, to find how long parcels sit outside refrigeration.
type Command =
  | report(Input, Rows)  // sum up the warm minutes, and the links that held threads back
  | parcels(Input)       // list every parcel's warm minutes, as CSV
  | history(Input)       // list every parcel's stops, as CSV
  | verify(Input)        // compare every parcel's history with a single-threaded run

data Input {
  file: cli.FileOrDash,  // the network, or - for standard input
  threads: GroupCount?,  // use at most N threads, and ignore the file's groups
}

data Rows {
  top: Count = 10,  // show N rows of each ranking
}

Command is cli.Cli
Rows is cli.Cli { top as "--top N" }
Input is cli.Cli { file as "FILE", threads as "-j --threads N" }

fn choose_groups(network: Network, routes: Routes, thread_count: GroupCount?) -> Grouping {
  if thread_count is none and network.depots.any(depot => depot.group is not none) {
    return Grouping.from_names(network)
  }

  Grouping.balanced(network, routes, thread_count else cores.count())
}

fn run(command: Command) {
  input = match command {
    :report(input, _) | :parcels(input) | :history(input) | :verify(input) => input
  }

  if input.threads is some(count) { cores.at_most(count) }
  network = network_file.read(Pieces.open(input.file.path()))
  routes = Routes.plan(network)
  grouping = choose_groups(network, routes, input.threads)
  match command {
    :report(_, rows) => {
      result = threads.run(network, routes, grouping, :summary(rows.top))
      io.write_stdout(report.report(network, grouping, result, rows.top))
    }
    :parcels(_) =>
      Table.parcels.print(network, threads.run(network, routes, grouping, :finishes).outcome.pages)
    :history(_) =>
      Table.history.print(network, threads.run(network, routes, grouping, :histories).outcome.pages)
    :verify(_) => {
      comparison.verify(network, routes, grouping)
      histories = network.parcel_count().with_noun("history", "histories")
      thread_count = grouping.names.size.with_noun("thread", "threads")
      io.write_stdout("The run on {thread_count} matches a single-threaded run, in {histories}.\n")
    }
  }
}

fn main() -> u8 {
  command = cli.read<Command>("depots") catch e { return cli.report(e) }
  run(command) catch failure {
    return match failure {
      Mismatch(mismatch) => io.report(1, "depots: {system.unquoted_line(mismatch.message)}")
      Refusal(refusal) => io.report(2, "depots: {system.unquoted_line(refusal.message)}")
      // The reader has had enough, as `head` does. A shell gives that end this code.
      io.Error(e) if e.reason is :closed => 141
      io.Error(e) => io.report(3, "depots: the output is incomplete: {e}")
    }
  }

  0
}
