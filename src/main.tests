// These tests run the real main on a simulated machine.
import server/scenarios { CommandResult, run_command }
import ./model { World }
import ./plain/simulation as plain
import ./samples

// The three parcels of brie end just under, at and just over the limit.
const sample = """
  limit 3
  depot leeds rate 60
  depot york rate 6000
  truck leeds york at 0:10 travel 30
  parcels brie leeds york at 0 count 3
  parcels cod leeds york at 0:10
  """

fn with_tool(scene: fn()) {
  scenarios.run(main, autostart: false, files: [("sample", sample)], scene)
}

test "a parcel is flagged only if it's over the limit" with scenarios {
  expected = """
    parcel,from,to,status,depot,minute,warm_minutes,flagged
    brie/1,leeds,york,delivered,york,41,2,no
    brie/2,leeds,york,delivered,york,41,3,no
    brie/3,leeds,york,delivered,york,41,4,yes
    cod,leeds,york,stranded,leeds,40,1,no

    """
  with_tool(() => {
    expect run_command("parcels sample") == CommandResult { stdout: expected }
    expect run_command("parcels -", input: sample) == CommandResult { stdout: expected }
  })
}

test "the history lists each parcel's stops in order" with scenarios {
  expected = """
    parcel,depot,arrived,sorted,status,minute,warm_minutes
    brie/1,leeds,0,1,departed,10,1
    brie/1,york,40,41,delivered,41,2
    brie/2,leeds,0,2,departed,10,2
    brie/2,york,40,41,delivered,41,3
    brie/3,leeds,0,3,departed,10,3
    brie/3,york,40,41,delivered,41,4
    cod,leeds,10,11,stranded,40,1

    """
  with_tool(() => {
    expect run_command("history sample") == CommandResult { stdout: expected }
  })
}

fn refused(message: Str) -> CommandResult {
  CommandResult { exit_code: 2, stderr: "depots: {message}\n" }
}

// Every command has to refuse the file, whether it's named or piped.
fn expect_refusal(file: [u8], message: Str) {
  with_tool(() => {
    scenarios.write_file("refused", file)
    for command in ["report", "parcels", "history", "verify"] {
      expect run_command("{command} refused") == refused(message)
      if file.utf8() is some(input) {
        expect run_command("{command} -", input: input) == refused(message)
      }
    }
  })
}

test "a file that's missing is refused by its name" with scenarios {
  with_tool(() => {
    expect run_command("parcels x") == refused("\"x\": no such file or folder")
  })
}

test "bad input is refused with a reason" with scenarios {
  expect_refusal("\ndepot a", "line 2: `rate` is missing")
  expect_refusal(
    "{sample}\ntruck york york at 0 travel 0",
    "the loop york -> york has no travel time",
  )
  expect_refusal([u8(255)], "the file isn't UTF-8")
}

type FewThreads = Int where 1 <= it <= 6

fn expect_model_output(world: World, threads: Int) {
  expected = world.expected()
  with_tool(() => {
    expect run_command("parcels - -j {threads}", input: world.file()).stdout == expected.parcels
    expect run_command("history - -j {threads}", input: world.file()).stdout == expected.history

    report = run_command("report - -j {threads} --top 99", input: world.file()).stdout
    rows = expected.parcels.lines()[1..].map(row => row.split(',').list())
    stranded = rows.count(row => row[3] == "stranded")
    warm_minutes = rows.sum(row => row[6].to_int() else panic("the model writes a number"))
    expect report.contains(" ({rows.size - stranded} delivered, {stranded} stranded)\n")
    expect report.contains("\nFlagged: {rows.count(row => row[7] == "yes")} ")
    expect report.lines()[2].words().get(2) == "{warm_minutes}"

    links = report.cut_text("\nPromise traffic").0.lines().filter(line => line.contains(" -> "))
    expect links.map(line => line.words().list().join(" ")) == expected.left_behind
  })
}

test "the output matches a minute-by-minute model" (seed: Int, threads: FewThreads) with scenarios {
  expect_model_output(each(World.random(seed), World.random_by_timetable(seed)), threads)
}

test "the output with shared sorters matches the model" (seed: Int, threads: FewThreads)
    with scenarios {
  world = each(World.random(seed), World.random_by_timetable(seed))
  expect_model_output(world.with_sharing(seed), threads)
}

// The plain version is given the same file, or else `plain_file`.
fn expect_plain_output(file: Str, options: Str, plain_file: Str? = none) {
  expected = plain.output(plain_file else file, 7)
  with_tool(() => {
    expect run_command("parcels - {options}", input: file).stdout == expected.parcels
    expect run_command("history - {options}", input: file).stdout == expected.history

    report = run_command("report - {options} --top 7", input: file).stdout
    expect report.cut_text("\nPromise traffic").0 == expected.report
    expect run_command("verify - {options}", input: file).exit_code == 0
  })
}

test "the output matches the plain version's" (seed: Int, threads: FewThreads) with scenarios {
  expect_plain_output(samples.random_file(seed), "-j {threads}")
}

test "the output on timetable routes matches the plain version's" (seed: Int, threads: FewThreads)
    with scenarios {
  expect_plain_output(samples.random_file_by_timetable(seed), "-j {threads}")
}

test "the output with shared sorters matches the plain version's" (seed: Int, threads: FewThreads)
    with scenarios {
  file = each(samples.random_file(seed), samples.random_file_by_timetable(seed))
  expect_plain_output(samples.with_sharing(file, seed), "-j {threads}")
}

test "the file's groups get a thread each, unless --threads is given" with scenarios {
  grouped = sample.replace("rate 6000", "rate 6000 group east")
  with_tool(() => {
    named = run_command("report -", input: grouped).stdout
    expect named.starts_with("Parcels: 4 (3 delivered, 1 stranded)\nFlagged: 1 (")
    expect named.contains("  (others)       1                 1         1             0\n")
    expect named.contains("  east           1                 0         0             0\n")

    single = run_command("report - --threads 1 --top 1", input: grouped).stdout
    expect not single.contains("east") and not single.contains("brie/2")
    expect single.ends_with("Links that held threads back: none\n")
    expect run_command("report sample --threads 0").exit_code == 2
  })
}

test "verify compares the threads with a single-threaded run" with scenarios {
  expected = "The run on 2 threads matches a single-threaded run, in 4 histories.\n"
  with_tool(() => {
    expect run_command("verify sample -j 2") == CommandResult { stdout: expected }
  })
}

const britain: [u8] = embed "../examples/britain.txt"

test "the example runs on its three groups' threads" with scenarios {
  expected = "The run on 3 threads matches a single-threaded run, in 726 histories.\n"
  with_tool(() => {
    expect run_command("verify -", input: britain.utf8_lossy()).stdout == expected
  })
}

test "orders that span shelves give the plain version's output" with scenarios {
  expect_plain_output(
    sample.replace("count 3", "count 4100") + "\nparcels ham leeds york at 0 count 99",
    "-j 2",
  )
}

test "the example gives the plain version's output" with scenarios {
  expect_plain_output(each("", "routes timetable\n") + britain.utf8_lossy(), "-j 3")
}

// Runs a command on the file's own groups and on one thread, which have to print the same.
fn expect_output(command: Str, file: Str, expected: Str) {
  with_tool(() => {
    expect run_command("{command} -", input: file) == CommandResult { stdout: expected }
    expect run_command("{command} - -j 1", input: file) == CommandResult { stdout: expected }
    expect run_command("verify -", input: file).exit_code == 0
  })
}

// The whole report is the same from run to run only on one thread.
fn expect_report(file: Str, top: Int, expected: Str) {
  with_tool(() => {
    expect run_command("report - --threads 1 --top {top}", input: file)
      == CommandResult { stdout: expected }
  })
}

const dairy = """
  limit 90
  routes timetable
  depot dairy rate 60 unchilled group west
  depot hub rate 60 group middle
  depot city rate 60 group east
  truck dairy city at 7:00 travel 2:00
  truck dairy hub at 6:00 travel 1:00 every 30 until 12:00
  truck hub city at 6:00 travel 1:30 every 30 until 12:00
  parcels milk dairy city at 6:45 every 2:00 until 12:45

  """

test "on timetable routes, parcels take the shuttle once the direct truck has gone" with scenarios {
  expected = """
    parcel,from,to,status,depot,minute,warm_minutes,flagged
    milk/1,dairy,city,delivered,city,541,16,no
    milk/2,dairy,city,delivered,city,721,17,no
    milk/3,dairy,city,stranded,dairy,810,165,yes
    milk/4,dairy,city,stranded,dairy,810,45,no

    """
  expect_output("parcels", dairy, expected)
}

test "on fixed routes, parcels keep to the direct link, and a transfer changes nothing"
    with scenarios {
  file = dairy.replace("timetable", "fixed").replace("hub rate 60", "hub rate 60 transfer 10")
  expected = """
    parcel,from,to,status,depot,minute,warm_minutes,flagged
    milk/1,dairy,city,delivered,city,541,16,no
    milk/2,dairy,city,stranded,dairy,810,285,yes
    milk/3,dairy,city,stranded,dairy,810,165,yes
    milk/4,dairy,city,stranded,dairy,810,45,no

    """
  expect_output("parcels", file, expected)
}

test "tied journeys go by fewest trucks, then earliest truck and then first in the file"
    with scenarios {
  file = """
    limit 30
    routes timetable
    depot a rate 60
    depot b rate 60
    depot c rate 60
    truck a b at 5 travel 10
    truck b c at 20 travel 30
    truck a c at 10 travel 60
    truck a c at 30 travel 20
    truck a c at 25 travel 25 unchilled
    truck a c at 25 travel 25
    parcels p a c at 0
    parcels q a c at 25
    parcels r c c at 0
    """
  expected = """
    parcel,depot,arrived,sorted,status,minute,warm_minutes
    p,a,0,1,departed,25,1
    p,c,50,51,delivered,51,27
    q,a,25,26,departed,30,1
    q,c,50,52,delivered,52,3
    r,c,0,1,delivered,1,1

    """
  expect_output("history", file, expected)
}

test "a parcel that misses its connection may go back, and one that's early needn't wait"
    with scenarios {
  file = """
    limit 20
    depot a rate 600 group one
    depot b rate 12 group two
    depot c rate 60 group three
    depot d rate 60 transfer 0:30 group two
    depot e rate 60 group one
    truck a d at 5 travel 5
    truck e d at 5 travel 5
    truck d c at 15 travel 5 every 60 until 75
    truck a b at 10 travel 10
    truck b c at 24 travel 1
    truck b c at 25 travel 10
    truck b a at 30 travel 10
    truck a c at 60 travel 10
    parcels p a c at 0 count 2
    parcels q e c at 0
    routes timetable
    """
  expected = """
    parcel,depot,arrived,sorted,status,minute,warm_minutes
    p/1,a,0,1,departed,10,1
    p/1,b,20,25,departed,25,6
    p/1,c,35,36,delivered,36,7
    p/2,a,0,1,departed,10,1
    p/2,b,20,30,departed,30,11
    p/2,a,40,41,departed,60,12
    p/2,c,70,71,delivered,71,13
    q,e,0,1,departed,5,1
    q,d,10,11,departed,15,2
    q,c,20,21,delivered,21,3

    """
  expect_output("history", file, expected)
}

const full_trucks = """
  limit 60
  routes timetable
  depot a rate 600 unchilled group one
  depot b rate 600 group two
  depot c rate 600 group three
  truck a b at 10 travel 5 every 20 until 50 holds 1
  truck b c at 20 travel 30 every 20 until 60
  truck a c at 20 travel 20 holds 1
  truck a c at 20 travel 15 holds 1
  parcels p a c at 0 count 5
  parcels q a b at 2 count 2
  """

test "a parcel that's left behind chooses again" with scenarios {
  expected = """
    parcel,depot,arrived,sorted,status,minute,warm_minutes
    p/1,a,0,1,departed,20,20
    p/1,c,35,36,delivered,36,21
    p/2,a,0,1,departed,20,20
    p/2,c,40,41,delivered,41,21
    p/3,a,0,1,departed,30,30
    p/3,b,35,36,departed,40,31
    p/3,c,70,71,delivered,71,32
    p/4,a,0,1,departed,50,50
    p/4,b,55,56,departed,60,51
    p/4,c,90,91,delivered,91,52
    p/5,a,0,1,stranded,90,90
    q/1,a,2,3,departed,10,8
    q/1,b,15,16,delivered,16,9
    q/2,a,2,3,stranded,90,88

    """
  expect_output("history", full_trucks, expected)
}

test "the report counts each first choice that was full" with scenarios {
  expected = """
    Parcels: 7 (5 delivered, 2 stranded)
    Flagged: 2 (warm for more than 60 minutes)
    Warm minutes: 313 (44.7 for each parcel)

    Warmest parcels
      parcel  warm minutes  flagged  from  to  status
      p/5               90  yes      a     c   stranded at a
      q/2               88  yes      a     b   stranded at a

    Where parcels were warm
      place  warm minutes
      a               306
      c                 4

    Left behind by full trucks
      link    parcels
      a -> c        4
      a -> b        1

    Promise traffic
      thread  depots  trucks to others  messages  promise only
      1            3                 0         0             0

    Links that held threads back: none

    """
  expect_report(full_trucks, 2, expected)
}

test "timetable routes have their own refusals, and the usual ones" with scenarios {
  start = "limit 30\nroutes timetable\n"
  pair = start + "depot a rate 60\ndepot b rate 60\nparcels p a b at 0\n"
  expect_refusal(start + "depot a rate 60 transfer 0", "line 3: `transfer` needs at least a minute")
  expect_refusal(
    pair + "truck a b at 0 travel 5 every 1 until 10000000",
    "there are too many trucks: timetable routes allow 10000000, counting repeats",
  )
  expect_refusal(pair, "parcels `p` have no route from a to b")
  expect_refusal(pair + "truck a a at 0 travel 0", "the loop a -> a has no travel time")
}

test "depots that share a sorter have one queue" with scenarios {
  file = """
    limit 2
    depot hall rate 90 group leeds
    depot yard shares hall group leeds
    parcels milk yard yard at 0 count 2
    parcels fish hall hall at 0 count 2
    parcels eggs yard yard at 1
    parcels ham hall hall at 10
    """
  expected = """
    parcel,from,to,status,depot,minute,warm_minutes,flagged
    milk/1,yard,yard,delivered,yard,1,1,no
    milk/2,yard,yard,delivered,yard,2,2,no
    fish/1,hall,hall,delivered,hall,2,2,no
    fish/2,hall,hall,delivered,hall,3,3,yes
    eggs,yard,yard,delivered,yard,4,3,yes
    ham,hall,hall,delivered,hall,11,1,no

    """
  expect_output("parcels", file, expected)
}

test "a shared sorter takes trucks in the order that they left, and then hand-ins" with scenarios {
  file = """
    limit 4
    depot farm rate 600 group west
    depot hall rate 60 group leeds
    depot north shares hall group leeds
    depot south shares north group leeds
    truck farm hall at 10 travel 10
    truck farm south at 10 travel 10
    truck farm north at 5 travel 15
    parcels late south south at 20
    parcels later hall hall at 20
    parcels milk farm south at 0
    parcels fish farm hall at 0
    parcels eggs farm north at 0
    """
  expected = """
    parcel,depot,arrived,sorted,status,minute,warm_minutes
    late,south,20,24,delivered,24,4
    later,hall,20,25,delivered,25,5
    milk,farm,0,1,departed,10,1
    milk,south,20,23,delivered,23,4
    fish,farm,0,1,departed,10,1
    fish,hall,20,22,delivered,22,3
    eggs,farm,0,1,departed,5,1
    eggs,north,20,21,delivered,21,2

    """
  expect_output("history", file, expected)
}

test "a parcel that goes between a sorter's depots is sorted at both" with scenarios {
  file = """
    limit 10
    depot hall rate 30
    depot yard shares hall unchilled
    depot shop rate 60
    truck hall yard at 2 travel 0 every 2 until 20
    truck yard shop at 9 travel 5 every 10 until 19
    parcels milk hall shop at 0 count 3
    """
  expected = """
    parcel,depot,arrived,sorted,status,minute,warm_minutes
    milk/1,hall,0,2,departed,2,2
    milk/1,yard,2,8,departed,9,9
    milk/1,shop,14,15,delivered,15,10
    milk/2,hall,0,4,departed,4,4
    milk/2,yard,4,10,departed,19,19
    milk/2,shop,24,25,delivered,25,20
    milk/3,hall,0,6,departed,6,6
    milk/3,yard,6,12,departed,19,19
    milk/3,shop,24,26,delivered,26,21

    """
  expect_output("history", file, expected)
}

test "a depot's transfer defaults to its shared sorter's time for a parcel" with scenarios {
  file = """
    limit 30
    routes timetable
    depot farm rate 600 group west
    depot hall rate 12 transfer 30 group leeds
    depot yard shares hall group leeds
    depot shop rate 60 group east
    truck farm yard at 5 travel 5 every 20 until 25
    truck yard shop at 14 travel 5
    truck yard shop at 15 travel 10
    truck yard shop at 34 travel 5
    truck farm shop at 8 travel 20
    truck farm shop at 28 travel 20
    parcels milk farm shop at 0 every 20 until 20
    """
  expected = """
    parcel,depot,arrived,sorted,status,minute,warm_minutes
    milk/1,farm,0,1,departed,5,1
    milk/1,yard,10,15,departed,15,6
    milk/1,shop,25,26,delivered,26,7
    milk/2,farm,20,21,departed,28,1
    milk/2,shop,48,49,delivered,49,2

    """
  expect_output("history", file, expected)
}

test "the report puts warm minutes under the depot that a parcel came to" with scenarios {
  file = """
    limit 45
    depot hall rate 600
    depot yard shares hall
    parcels milk hall hall at 6:00 count 300
    parcels fish yard yard at 6:00 count 300
    """
  expected = """
    Parcels: 600 (600 delivered, 0 stranded)
    Flagged: 150 (warm for more than 45 minutes)
    Warm minutes: 18300 (30.5 for each parcel)

    Warmest parcels
      parcel    warm minutes  flagged  from  to    status
      fish/291            60  yes      yard  yard  delivered at 7:00
      fish/292            60  yes      yard  yard  delivered at 7:00

    Where parcels were warm
      place  warm minutes
      yard          13650
      hall           4650

    Promise traffic
      thread  depots  trucks to others  messages  promise only
      1            2                 0         0             0

    Links that held threads back: none

    """
  expect_report(file, 2, expected)
}

// The yard has a choice of links both in and out, and the hall doesn't.
test "one queue holds even if its depots are unlike, and name different groups" with scenarios {
  file = """
    limit 9
    routes {each("fixed", "timetable")}
    depot farm rate 600 group west
    depot hall rate 60 group north
    depot yard shares hall group south
    truck farm hall at 9 travel 1
    truck farm yard at 5 travel 5
    truck hall yard at 50 travel 9
    truck yard hall at 50 travel 9
    truck yard farm at 50 travel 1
    parcels milk farm hall at 0
    parcels eggs farm yard at 0
    """
  expected = """
    parcel,from,to,status,depot,minute,warm_minutes,flagged
    milk,farm,hall,delivered,hall,12,3,no
    eggs,farm,yard,delivered,yard,11,2,no

    """
  expect_output("parcels", file, expected)
}

test "a depot can only share an earlier one's sorter, and that gives no route" with scenarios {
  hall = "depot hall rate 600\n"
  expect_refusal(
    "limit 45\n{hall}depot yard rate 300 shares hall\n",
    "line 3: a depot has `rate` or `shares`, but not both",
  )
  expect_refusal(
    "limit 45\ndepot yard shares hall\n{hall}",
    "line 2: no earlier line has a depot `hall`",
  )
  expect_refusal(
    "limit 45\n{hall}depot shop rate 60\ndepot yard shares yard\n",
    "line 4: no earlier line has a depot `yard`",
  )
  expect_refusal(
    "limit 45\n{hall}depot yard shares hall\nparcels p hall yard at 0",
    "parcels `p` have no route from hall to yard",
  )
}

// The parcel waits 99 minutes for its truck, and is warm for those only if the line is read whole.
fn with_first_depot(line: Str) -> Text {
  "limit 10\n{line}\ndepot b rate 60\ntruck a b at 100 travel 5\nparcels p a b at 0\n"
}

test "a `#` that's joined to a word is refused" with scenarios {
  line = each("depot a rate 60 group bay#2 unchilled", "depot a rate 60 unchilled# yard")
  expect_refusal(
    with_first_depot(line),
    "line 2: a `#` starts a comment, so it has to begin its line or follow a space or a tab",
  )
}

test "a group's name can't swallow `unchilled` by a pasted space" with scenarios {
  expect_refusal(
    with_first_depot("depot a rate 60 group x\u{a0}unchilled"),
    "line 2: character 24 is U+00A0, a space that isn't ASCII, so type a plain space there",
  )
}

test "a group's name can't swallow `unchilled` by being left out" with scenarios {
  expect_refusal(
    with_first_depot("depot a rate 60 group unchilled"),
    "line 2: `group` needs a name, and that can't be `unchilled`",
  )
}

test "a time such as 0530 is refused, and not taken as 8:50" with scenarios {
  file = """
    limit 45
    depot a rate 60 unchilled
    depot b rate 60
    truck a b at 6:00 travel 5
    parcels p a b at 5:30
    """
  advice = "begins with a zero, so write it as H:MM, or as minutes without the zero"
  expect_refusal(file.replace("5:30", "0530"), "line 5: `0530` {advice}")
  expect_refusal(file.replace("travel 5", "travel 0130"), "line 4: `0130` {advice}")
}

test "a `#`, a leading zero or `unchilled` is read wherever it's harmless" with scenarios {
  file = """
    #bay#2, from\u{a0}0530
    limit 0:31\t#tab
    depot zürich rate 060 group bay.2 unchilled #yard#2
    depot unchilled rate 60 group 0530
      # truck zürich unchilled at 0545 travel 5
    truck zürich unchilled at 06:00 travel 5 every 1080 until 1440
    parcels 007 zürich unchilled at 05:30 count 02
    parcels q zürich unchilled at 1430
    parcels r unchilled unchilled at 0
    """
  expected = """
    parcel,from,to,status,depot,minute,warm_minutes,flagged
    007/1,zürich,unchilled,delivered,unchilled,366,31,no
    007/2,zürich,unchilled,delivered,unchilled,367,32,yes
    q,zürich,unchilled,delivered,unchilled,1446,11,no
    r,unchilled,unchilled,delivered,unchilled,1,1,no

    """
  expect_output("parcels", file, expected)
}

test "trucks that run for good end with the last parcel, even after a lull" with scenarios {
  file = """
    limit 10
    depot a rate 60 unchilled
    depot b rate 60
    depot c rate 60
    truck a b at 0 travel 5 every 4 until 999999999 holds 1
    truck b c at 0 travel 5 every 1 until 999999999
    truck c b at 0 travel 5 every 1 until 999999999
    truck b a at 0 travel 5 every 1 until 999999999
    parcels p a c at 0 count 2
    parcels q c a at 1000
    """
  expected = """
    parcel,depot,arrived,sorted,status,minute,warm_minutes
    p/1,a,0,1,departed,4,4
    p/1,b,9,10,departed,10,5
    p/1,c,15,16,delivered,16,6
    p/2,a,0,2,departed,8,8
    p/2,b,13,14,departed,14,9
    p/2,c,19,20,delivered,20,10
    q,c,1000,1001,departed,1001,1
    q,b,1006,1007,departed,1007,2
    q,a,1012,1013,delivered,1013,3

    """
  expect_output("history", file, expected)
}

test "a stranded parcel waits for the last of the trucks that run for good" with scenarios {
  file = """
    limit 10
    depot a rate 60 group west
    depot b rate 60 group east unchilled
    depot c rate 60 group south
    truck a b at 0 travel 5 every 10 until 999999999
    truck b a at 0 travel 5 every 10 until 999999999
    truck b c at 20 travel 3 holds 1
    parcels p a c at 0 count 2
    parcels q b a at 5000
    """
  expected = """
    parcel,from,to,status,depot,minute,warm_minutes,flagged
    p/1,a,c,delivered,c,24,7,no
    p/2,a,c,stranded,b,999999995,999999982,yes
    q,b,a,delivered,a,5016,11,yes

    """
  expect_output("parcels", file, expected)
}

// A run that goes on through those trucks, on any of its threads, doesn't end in the time allowed.
test "trucks after the last parcel change nothing, and take no time" (seed: Int) with scenarios {
  for_good = samples.random_row_of_depots(seed, 999_999_999)
  short = samples.random_row_of_depots(seed, samples.long_enough)
  expect_plain_output(for_good, each("", "-j 1", "-j 6"), plain_file: short)
}

test "a fixed route goes by its links' quickest trucks, and a parcel takes the first that leaves"
    with scenarios {
  file = """
    limit 30
    depot a rate 60
    depot b rate 60
    depot c rate 60
    depot d rate 60
    depot e rate 60
    truck a c at 20 travel 3
    truck a b at 5 travel 1
    truck b d at 10 travel 3
    truck c d at 30 travel 1
    truck d e at 40 travel 2
    truck a e at 50 travel 6
    truck a e at 8 travel 30 unchilled
    parcels p a d at 0
    parcels q a e at 0
    """
  expected = """
    parcel,depot,arrived,sorted,status,minute,warm_minutes
    p,a,0,1,departed,20,1
    p,c,23,24,departed,30,2
    p,d,31,32,delivered,32,3
    q,a,0,2,departed,8,2
    q,e,38,39,delivered,39,33

    """
  expect_output("history", file, expected)
}

test "the report counts the warm minutes of unchilled depots and trucks" with scenarios {
  file = """
    limit 60
    depot leeds rate 60 unchilled group west
    depot york rate 6000 group east
    truck leeds york at 10 travel 30 every 20 until 30 holds 2 unchilled
    parcels brie leeds york at 0 count 5
    """
  expected = """
    Parcels: 5 (4 delivered, 1 stranded)
    Flagged: 2 (warm for more than 60 minutes)
    Warm minutes: 264 (52.8 for each parcel)

    Warmest parcels
      parcel  warm minutes  flagged  from   to    status
      brie/3            61  yes      leeds  york  delivered at 1:01
      brie/4            61  yes      leeds  york  delivered at 1:01
      brie/5            60  no       leeds  york  stranded at leeds

    Where parcels were warm
      place               warm minutes
      leeds                        140
      (unchilled trucks)           120
      york                           4

    Promise traffic
      thread  depots  trucks to others  messages  promise only
      1            2                 0         0             0

    Links that held threads back: none

    """
  expect_report(file, 3, expected)
}

test "a group whose depots all share other groups' sorters gets no thread" with scenarios {
  file = """
    \u{feff}# Saved on Windows
    limit 20
    depot farm rate 600 group west
    depot hall rate 60 group north
    depot yard shares hall group south
    depot shop rate 60
    truck farm yard at 5 travel 5 every 10 until 95
    truck yard shop at 0 travel 5 every 10 until 200
    parcels milk farm shop at 0 count 3 every 30 until 60

    """
  expected = "The run on 3 threads matches a single-threaded run, in 9 histories.\n"
  with_tool(() => {
    expect run_command("verify -", input: file.replace("\n", "\r\n"))
      == CommandResult { stdout: expected }
  })
}

test "a truck with no travel time is unloaded before its minute's hand-ins" with scenarios {
  file = """
    limit 5
    depot a rate 120 group west
    depot b rate 120 group east
    depot c rate 120 group west
    truck a b at 1 travel 0
    truck b c at 1 travel 0 every 1 until 3
    parcels late b c at 1  # One line\u{2028}parcels hidden b c at 0
    parcels p a c at 0 count 2
    parcels early b c at 0
    """
  expected = """
    parcel,depot,arrived,sorted,status,minute,warm_minutes
    late,b,1,3,departed,3,2
    late,c,3,4,delivered,4,3
    p/1,a,0,1,departed,1,1
    p/1,b,1,2,departed,2,2
    p/1,c,2,3,delivered,3,3
    p/2,a,0,1,departed,1,1
    p/2,b,1,2,departed,2,2
    p/2,c,2,3,delivered,3,3
    early,b,0,1,departed,1,1
    early,c,1,2,delivered,2,2

    """
  expect_output("history", file, expected)
}

test "the largest times and rates, and a long name, are written in full" with scenarios {
  file = """
    limit 1000000000
    depot newcastle-upon-tyne-chilled-goods-yard rate 1 unchilled
    depot b rate 2000000000
    depot c rate 2000000000
    truck newcastle-upon-tyne-chilled-goods-yard b at 1000000000 travel 1000000000 holds 1 unchilled
    parcels far newcastle-upon-tyne-chilled-goods-yard b at 20000000 count 2
    parcels many c c at 0 count 2 every 1 until 1
    parcels last b b at 1000000000
    """
  expected = """
    parcel,from,to,status,depot,minute,warm_minutes,flagged
    far/1,newcastle-upon-tyne-chilled-goods-yard,b,delivered,b,2000000001,1980000001,yes
    far/2,newcastle-upon-tyne-chilled-goods-yard,b,stranded,newcastle-upon-tyne-chilled-goods-yard,2000000000,1980000000,yes
    many/1,c,c,delivered,c,1,1,no
    many/2,c,c,delivered,c,1,1,no
    many/3,c,c,delivered,c,2,1,no
    many/4,c,c,delivered,c,2,1,no
    last,b,b,delivered,b,1000000001,1,no

    """
  expect_output("parcels", file, expected)
}

test "a loop is refused if each of its links has a truck with no travel time" with scenarios {
  file = """
    limit 5
    depot a rate 60
    depot b rate 60
    truck a b at 0 travel 0
    truck b a at 0 travel 10
    truck b a at 30 travel 0
    """
  expect_refusal(file, "the loop a -> b -> a has no travel time")
}

test "of two mistakes, the earlier is named, even if it's a repeated name" with scenarios {
  file = """
    limit 5
    depot a rate 60
    parcels p a a at 0
    parcels p a a at 9
    parcels q a nowhere at 0
    """
  expect_refusal(file, "line 4: there are already parcels `p`")
}

test "sharing a sorter gives parcels no route" with scenarios {
  expect_refusal(
    "limit 5\ndepot hall rate 60\ndepot yard shares hall\nparcels p hall yard at 0\n",
    "parcels `p` have no route from hall to yard",
  )
}
