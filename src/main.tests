// These tests run the real main on a simulated machine.
import server/scenarios { CommandResult, run_command }
import ./model { World }
import ./plain/simulation as plain
import ./samples

// The three parcels of brie end just under, at and just over the limit.
const sample = """
  limit 3
  depot leeds rate 60
  depot york rate 6000
  truck leeds york at 0:10 travel 30
  parcels brie leeds york at 0 count 3
  parcels cod leeds york at 0:10
  """

fn with_tool(scene: fn()) {
  scenarios.run(main, autostart: false, files: [("sample", sample)], scene)
}

test "a parcel is flagged only if it's over the limit" with scenarios {
  expected = """
    parcel,from,to,status,depot,minute,warm_minutes,flagged
    brie/1,leeds,york,delivered,york,41,2,no
    brie/2,leeds,york,delivered,york,41,3,no
    brie/3,leeds,york,delivered,york,41,4,yes
    cod,leeds,york,stranded,leeds,40,1,no

    """
  with_tool(() => {
    expect run_command("parcels sample") == CommandResult { stdout: expected }
    expect run_command("parcels -", input: sample) == CommandResult { stdout: expected }
  })
}

test "the history lists each parcel's stops in order" with scenarios {
  expected = """
    parcel,depot,arrived,sorted,status,minute,warm_minutes
    brie/1,leeds,0,1,departed,10,1
    brie/1,york,40,41,delivered,41,2
    brie/2,leeds,0,2,departed,10,2
    brie/2,york,40,41,delivered,41,3
    brie/3,leeds,0,3,departed,10,3
    brie/3,york,40,41,delivered,41,4
    cod,leeds,10,11,stranded,40,1

    """
  with_tool(() => {
    expect run_command("history sample") == CommandResult { stdout: expected }
  })
}

fn refused(message: Str) -> CommandResult {
  CommandResult { exit_code: 2, stderr: "depots: {message}\n" }
}

test "bad input is refused with a reason" with scenarios {
  with_tool(() => {
    expect run_command("parcels x") == refused("\"x\": no such file or folder")
    expect run_command("parcels -", input: "\ndepot a") == refused("line 2: `rate` is missing")
    expect run_command("parcels -", input: "{sample}\ntruck york york at 0 travel 0")
      == refused("the loop york -> york has no travel time")
    scenarios.write_file("binary", [u8(255)])
    expect run_command("parcels binary") == refused("the file isn't UTF-8")
  })
}

type FewThreads = Int where 1 <= it <= 6

test "the output matches a minute-by-minute model" (seed: Int, threads: FewThreads) with scenarios {
  world = World.random(seed)
  expected = world.expected()
  with_tool(() => {
    expect run_command("parcels - -j {threads}", input: world.file()).stdout == expected.parcels
    expect run_command("history - -j {threads}", input: world.file()).stdout == expected.history

    report = run_command("report - -j {threads}", input: world.file()).stdout
    rows = expected.parcels.lines()[1..].map(row => row.split(',').list())
    stranded = rows.count(row => row[3] == "stranded")
    warm_minutes = rows.sum(row => row[6].to_int() else panic("the model writes a number"))
    expect report.contains(" ({rows.size - stranded} delivered, {stranded} stranded)\n")
    expect report.contains("\nFlagged: {rows.count(row => row[7] == "yes")} ")
    expect report.lines()[2].words().get(2) == "{warm_minutes}"
  })
}

fn expect_plain_output(file: Str, threads: Int) {
  expected = plain.output(file, 7)
  with_tool(() => {
    expect run_command("parcels - -j {threads}", input: file).stdout == expected.parcels
    expect run_command("history - -j {threads}", input: file).stdout == expected.history

    report = run_command("report - -j {threads} --top 7", input: file).stdout
    expect report.cut_text("\nPromise traffic").0 == expected.report
    expect run_command("verify - -j {threads}", input: file).exit_code == 0
  })
}

test "the output matches the plain version's" (seed: Int, threads: FewThreads) with scenarios {
  expect_plain_output(samples.random_file(seed), threads)
}

test "the file's groups get a thread each, unless --threads is given" with scenarios {
  grouped = sample.replace("rate 6000", "rate 6000 group east")
  with_tool(() => {
    named = run_command("report -", input: grouped).stdout
    expect named.starts_with("Parcels: 4 (3 delivered, 1 stranded)\nFlagged: 1 (")
    expect named.contains("  (others)       1                 1         1             0\n")
    expect named.contains("  east           1                 0         0             0\n")

    single = run_command("report - --threads 1 --top 1", input: grouped).stdout
    expect not single.contains("east") and not single.contains("brie/2")
    expect single.ends_with("Links that held threads back: none\n")
    expect run_command("report sample --threads 0").exit_code == 2
  })
}

test "verify compares the threads with a single-threaded run" with scenarios {
  expected = "The run on 2 threads matches a single-threaded run, in 4 histories.\n"
  with_tool(() => {
    expect run_command("verify sample -j 2") == CommandResult { stdout: expected }
  })
}

const britain: [u8] = embed "../examples/britain.txt"

test "the example runs on its three groups' threads" with scenarios {
  expected = "The run on 3 threads matches a single-threaded run, in 726 histories.\n"
  with_tool(() => {
    expect run_command("verify -", input: britain.utf8_lossy()).stdout == expected
  })
}

test "orders that span shelves give the plain version's output" with scenarios {
  expect_plain_output(
    sample.replace("count 3", "count 4100") + "\nparcels ham leeds york at 0 count 99",
    2,
  )
}

test "the example gives the plain version's output" with scenarios {
  expect_plain_output(britain.utf8_lossy(), 3)
}
