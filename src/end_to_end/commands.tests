// What each command prints, and how the threads are chosen.
import server/scenarios { CommandResult, run_command }
import ../main { expect_output, expect_report, sample, with_tool }

test "a parcel is flagged only if it's over the limit" with scenarios {
  expected = """
    parcel,from,to,status,depot,minute,warm_minutes,flagged
    brie/1,leeds,york,delivered,york,41,2,no
    brie/2,leeds,york,delivered,york,41,3,no
    brie/3,leeds,york,delivered,york,41,4,yes
    cod,leeds,york,stranded,leeds,40,1,no

    """
  with_tool(() => {
    expect run_command("parcels sample") == CommandResult { stdout: expected }
    expect run_command("parcels -", input: sample) == CommandResult { stdout: expected }
  })
}

test "the history lists each parcel's stops in order" with scenarios {
  expected = """
    parcel,depot,arrived,sorted,status,minute,warm_minutes
    brie/1,leeds,0,1,departed,10,1
    brie/1,york,40,41,delivered,41,2
    brie/2,leeds,0,2,departed,10,2
    brie/2,york,40,41,delivered,41,3
    brie/3,leeds,0,3,departed,10,3
    brie/3,york,40,41,delivered,41,4
    cod,leeds,10,11,stranded,40,1

    """
  with_tool(() => {
    expect run_command("history sample") == CommandResult { stdout: expected }
  })
}

test "the report counts the warm minutes of unchilled depots and trucks" with scenarios {
  file = """
    limit 60
    depot leeds rate 60 unchilled group west
    depot york rate 6000 group east
    truck leeds york at 10 travel 30 every 20 until 30 holds 2 unchilled
    parcels brie leeds york at 0 count 5
    """
  expected = """
    Parcels: 5 (4 delivered, 1 stranded)
    Flagged: 2 (warm for more than 60 minutes)
    Warm minutes: 264 (52.8 for each parcel)

    Warmest parcels
      parcel  warm minutes  flagged  from   to    status
      brie/3            61  yes      leeds  york  delivered at 1:01
      brie/4            61  yes      leeds  york  delivered at 1:01
      brie/5            60  no       leeds  york  stranded at leeds

    Where parcels were warm
      place               warm minutes
      leeds                        140
      (unchilled trucks)           120
      york                           4

    Promise traffic
      thread  depots  trucks to others  messages  promise only
      1            2                 0         0             0

    Links that held threads back: none

    """
  expect_report(file, 3, expected)
}

test "the largest times and rates, and a long name, are written in full" with scenarios {
  file = """
    limit 1000000000
    depot newcastle-upon-tyne-chilled-goods-yard rate 1 unchilled
    depot b rate 2000000000
    depot c rate 2000000000
    truck newcastle-upon-tyne-chilled-goods-yard b at 1000000000 travel 1000000000 holds 1 unchilled
    parcels far newcastle-upon-tyne-chilled-goods-yard b at 20000000 count 2
    parcels many c c at 0 count 2 every 1 until 1
    parcels last b b at 1000000000
    """
  expected = """
    parcel,from,to,status,depot,minute,warm_minutes,flagged
    far/1,newcastle-upon-tyne-chilled-goods-yard,b,delivered,b,2000000001,1980000001,yes
    far/2,newcastle-upon-tyne-chilled-goods-yard,b,stranded,newcastle-upon-tyne-chilled-goods-yard,2000000000,1980000000,yes
    many/1,c,c,delivered,c,1,1,no
    many/2,c,c,delivered,c,1,1,no
    many/3,c,c,delivered,c,2,1,no
    many/4,c,c,delivered,c,2,1,no
    last,b,b,delivered,b,1000000001,1,no

    """
  expect_output("parcels", file, expected)
}

test "the file's groups get a thread each, unless --threads is given" with scenarios {
  grouped = sample.replace("rate 6000", "rate 6000 group east")
  with_tool(() => {
    named = run_command("report -", input: grouped).stdout
    expect named.starts_with("Parcels: 4 (3 delivered, 1 stranded)\nFlagged: 1 (")
    expect named.contains("  (others)       1                 1         1             0\n")
    expect named.contains("  east           1                 0         0             0\n")

    single = run_command("report - --threads 1 --top 1", input: grouped).stdout
    expect not single.contains("east") and not single.contains("brie/2")
    expect single.ends_with("Links that held threads back: none\n")
    expect run_command("report sample --threads 0").exit_code == 2
  })
}

test "verify compares the threads with a single-threaded run" with scenarios {
  expected = "The run on 2 threads matches a single-threaded run, in 4 histories.\n"
  with_tool(() => {
    expect run_command("verify sample -j 2") == CommandResult { stdout: expected }
  })
}

const readme: [u8] = embed "../../README.md"
const dairy: [u8] = embed "../../examples/dairy.txt"

// Whether README.md has those lines as an indented block.
fn is_shown(text: Str) -> Bool {
  block = text.lines().map(line => if line.is_empty() { "\n" } else { "    {line}\n" }).join("")
  readme.contains("\n\n{block}\n")
}

test "README.md's first run prints what it shows" with scenarios {
  file = dairy.utf8_lossy()
  expect is_shown(file)
  with_tool(() => {
    result = run_command("report - --threads 1", input: file)
    expect result.stdout.starts_with("Parcels: ") and is_shown(result.stdout)
  })
}
