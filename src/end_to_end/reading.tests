// Files that are refused, and those that only look as if they should be.
import server/scenarios { run_command }
import ../main { expect_output, expect_refusal, refused, sample, with_tool }

test "a file that's missing is refused by its name" with scenarios {
  with_tool(() => {
    expect run_command("parcels x") == refused("\"x\": no such file or folder")
  })
}

test "bad input is refused with a reason" with scenarios {
  expect_refusal("\ndepot a", "line 2: `rate` is missing")
  expect_refusal(
    "{sample}\ntruck york york at 0 travel 0",
    "the loop york -> york has no travel time",
  )
  expect_refusal([u8(255)], "the file isn't UTF-8")
}

test "of two mistakes, the earlier is named, even if it's a repeated name" with scenarios {
  file = """
    limit 5
    depot a rate 60
    parcels p a a at 0
    parcels p a a at 9
    parcels q a nowhere at 0
    """
  expect_refusal(file, "line 4: there are already parcels `p`")
}

test "a loop is refused if each of its links has a truck with no travel time" with scenarios {
  file = """
    limit 5
    depot a rate 60
    depot b rate 60
    truck a b at 0 travel 0
    truck b a at 0 travel 10
    truck b a at 30 travel 0
    """
  expect_refusal(file, "the loop a -> b -> a has no travel time")
}

// The parcel waits 99 minutes for its truck, and is warm for those only if the line is read whole.
fn with_first_depot(line: Str) -> Text {
  "limit 10\n{line}\ndepot b rate 60\ntruck a b at 100 travel 5\nparcels p a b at 0\n"
}

test "a `#` that's joined to a word is refused" with scenarios {
  line = each("depot a rate 60 group bay#2 unchilled", "depot a rate 60 unchilled# yard")
  expect_refusal(
    with_first_depot(line),
    "line 2: a `#` starts a comment, so it has to begin its line or follow a space or a tab",
  )
}

test "a group's name can't swallow `unchilled` by a pasted space" with scenarios {
  expect_refusal(
    with_first_depot("depot a rate 60 group x\u{a0}unchilled"),
    "line 2: character 24 is U+00A0, a space that isn't ASCII, so type a plain space there",
  )
}

test "a group's name can't swallow `unchilled` by being left out" with scenarios {
  expect_refusal(
    with_first_depot("depot a rate 60 group unchilled"),
    "line 2: `group` needs a name, and that can't be `unchilled`",
  )
}

test "a time such as 0530 is refused, and not taken as 8:50" with scenarios {
  file = """
    limit 45
    depot a rate 60 unchilled
    depot b rate 60
    truck a b at 6:00 travel 5
    parcels p a b at 5:30
    """
  advice = "begins with a zero, so write it as H:MM, or as minutes without the zero"
  expect_refusal(file.replace("5:30", "0530"), "line 5: `0530` {advice}")
  expect_refusal(file.replace("travel 5", "travel 0130"), "line 4: `0130` {advice}")
}

test "a `#`, a leading zero or `unchilled` is read wherever it's harmless" with scenarios {
  file = """
    #bay#2, from\u{a0}0530
    limit 0:31\t#tab
    depot zürich rate 060 group bay.2 unchilled #yard#2
    depot unchilled rate 60 group 0530
      # truck zürich unchilled at 0545 travel 5
    truck zürich unchilled at 06:00 travel 5 every 1080 until 1440
    parcels 007 zürich unchilled at 05:30 count 02
    parcels q zürich unchilled at 1430
    parcels r unchilled unchilled at 0
    """
  expected = """
    parcel,from,to,status,depot,minute,warm_minutes,flagged
    007/1,zürich,unchilled,delivered,unchilled,366,31,no
    007/2,zürich,unchilled,delivered,unchilled,367,32,yes
    q,zürich,unchilled,delivered,unchilled,1446,11,no
    r,unchilled,unchilled,delivered,unchilled,1,1,no

    """
  expect_output("parcels", file, expected)
}
