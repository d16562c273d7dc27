// Compares the program with the model, and with the plain version.
import server/scenarios { run_command }
import ../main { expect_plain_output, sample, with_tool }
import ../model { World }
import ../samples

type FewThreads = Int where 1 <= it <= 6

fn expect_model_output(world: World, threads: Int) {
  expected = world.expected()
  with_tool(() => {
    expect run_command("parcels - -j {threads}", input: world.file()).stdout == expected.parcels
    expect run_command("history - -j {threads}", input: world.file()).stdout == expected.history

    report = run_command("report - -j {threads} --top 99", input: world.file()).stdout
    rows = expected.parcels.lines()[1..].map(row => row.split(',').list())
    stranded = rows.count(row => row[3] == "stranded")
    warm_minutes = rows.sum(row => row[6].to_int() else panic("the model writes a number"))
    expect report.contains(" ({rows.size - stranded} delivered, {stranded} stranded)\n")
    expect report.contains("\nFlagged: {rows.count(row => row[7] == "yes")} ")
    expect report.lines()[2].words().get(2) == "{warm_minutes}"

    links = report.cut_text("\nPromise traffic").0.lines().filter(line => line.contains(" -> "))
    expect links.map(line => line.words().list().join(" ")) == expected.left_behind
  })
}

test "the output matches a minute-by-minute model" (seed: Int, threads: FewThreads) with scenarios {
  expect_model_output(each(World.random(seed), World.random_by_timetable(seed)), threads)
}

test "the output with shared sorters matches the model" (seed: Int, threads: FewThreads)
    with scenarios {
  world = each(World.random(seed), World.random_by_timetable(seed))
  expect_model_output(world.with_sharing(seed), threads)
}

test "the output matches the plain version's" (seed: Int, threads: FewThreads) with scenarios {
  expect_plain_output(samples.random_file(seed), "-j {threads}")
}

test "the output on timetable routes matches the plain version's" (seed: Int, threads: FewThreads)
    with scenarios {
  expect_plain_output(samples.random_file_by_timetable(seed), "-j {threads}")
}

test "the output with shared sorters matches the plain version's" (seed: Int, threads: FewThreads)
    with scenarios {
  file = each(samples.random_file(seed), samples.random_file_by_timetable(seed))
  expect_plain_output(samples.with_sharing(file, seed), "-j {threads}")
}

test "orders that span shelves give the plain version's output" with scenarios {
  expect_plain_output(
    sample.replace("count 3", "count 4100") + "\nparcels ham leeds york at 0 count 99",
    "-j 2",
  )
}

const britain: [u8] = embed "../../examples/britain.txt"

test "the example gives the plain version's output" with scenarios {
  expect_plain_output(each("", "routes timetable\n") + britain.utf8_lossy(), "-j 3")
}

test "the example runs on its three groups' threads" with scenarios {
  expected = "The run on 3 threads matches a single-threaded run, in 726 histories.\n"
  with_tool(() => {
    expect run_command("verify -", input: britain.utf8_lossy()).stdout == expected
  })
}
