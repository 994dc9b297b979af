// --log, through the command.
import server/scenarios { CommandResult, read_file, run_command }
import ./main { expect_log, with_tool, word_on_hiding }

const short_night = """
  # A short night, which ends off the sheet.
  train "The Short Night"
  from x 500 y 400 facing 80

  engine long 50 size 7
  sleeper "Morpheus" long 110 bend 70 size 20
  dining "Twin" size 31

  coal long 40 ink 0
  tank "Twin" size 38

  via Bohemia turns 11
  via "Upper Moravia" mirrors grows 25

  """

const advice = "we run off the edge of the sheet"

test "--log prints the conductor's log in place of the picture, or saves it" with scenarios {
  source = "engine\ndining size 70\nvia A\n"
  log = """
    01:30 A
      No. 1 Engine, line 1: 35 shown, 0 hidden
      No. 2 Dining car, line 2: 850 shown, 35 hidden, most behind No. 1 at 01:30
    06:00 A
      No. 1 Engine, line 1: 0 shown, 35 hidden, most behind No. 2 at 01:30
    Total: 885 shown

    """

  stderr = word_on_hiding(2, "A")
  with_tool(() => {
    expect run_command("--log", input: source) == CommandResult { stdout: log, stderr }
    expect run_command("--log -o old.svg", input: source) == CommandResult { stderr }
    expect read_file("old.svg") == log
  })
}

test "the log has every move, even one with no ink, and leaves out what's off the sheet"
    with scenarios {
  log = """
    22:48 Bohemia
      No. 1 Engine, line 5: 40 shown, 0 hidden
      No. 2 Sleeper “Morpheus”, line 6: 108 shown, 3 hidden, most behind No. 1 at 22:48
      No. 3 Dining car “Twin”, line 7: 160 shown, 27 hidden, most behind No. 2 at 22:48
      No. 4 Coal wagon, line 9: 0 shown, 0 hidden
      No. 5 Tank wagon “Twin”, line 10: 67 shown, 26 hidden, most behind No. 3 at 22:48
    00:36 Upper Moravia
      No. 1 Engine, line 5: 44 shown, 7 hidden, most behind No. 5 at 22:48
      No. 2 Sleeper “Morpheus”, line 6: 161 shown, 5 hidden, most behind No. 1 at 00:36
      No. 3 Dining car “Twin”, line 7: 245 shown, 40 hidden, most behind No. 2 at 00:36
      No. 4 Coal wagon, line 9: 0 shown, 0 hidden
    02:24 Bohemia
      No. 1 Engine, line 5: 51 shown, 0 hidden
      No. 2 Sleeper “Morpheus”, line 6: 160 shown, 4 hidden, most behind No. 1 at 02:24
      No. 3 Dining car “Twin”, line 7: 246 shown, 40 hidden, most behind No. 2 at 02:24
    04:12 Upper Moravia
      No. 1 Engine, line 5: 35 shown, 38 hidden, most behind No. 3 at 02:24
      No. 2 Sleeper “Morpheus”, line 6: 248 shown, 5 hidden, most behind No. 1 at 04:12
    06:00 Bohemia
      No. 1 Engine, line 5: 6 shown, 7 hidden, most behind No. 2 at 04:12
    Total: 1571 shown

    """

  expect_log(short_night, each("", "--until 06:00"), log, advice)
}

test "--until and --follow keep just the lines that they pick" with scenarios {
  log = """
    22:48 Bohemia
      No. 2 Sleeper “Morpheus”, line 6: 108 shown, 3 hidden, most behind No. 1 at 22:48
      No. 3 Dining car “Twin”, line 7: 160 shown, 27 hidden, most behind No. 2 at 22:48
      No. 5 Tank wagon “Twin”, line 10: 67 shown, 26 hidden, most behind No. 3 at 22:48
    00:36 Upper Moravia
      No. 2 Sleeper “Morpheus”, line 6: 161 shown, 5 hidden, most behind No. 1 at 00:36
      No. 3 Dining car “Twin”, line 7: 245 shown, 40 hidden, most behind No. 2 at 00:36
    02:24 Bohemia
      No. 2 Sleeper “Morpheus”, line 6: 160 shown, 4 hidden, most behind No. 1 at 02:24
      No. 3 Dining car “Twin”, line 7: 246 shown, 40 hidden, most behind No. 2 at 02:24
    Total: 1147 shown

    """

  expect_log(short_night, "--until 04:11 --follow Twin --follow 2 --follow 3", log, advice)
}

test "a country with no line has no heading, and the total is always there" with scenarios {
  log = """
    22:48 Bohemia
      No. 5 Tank wagon “Twin”, line 10: 67 shown, 26 hidden, most behind No. 3 at 22:48
    Total: 67 shown

    """

  (options, wanted) = each(("--follow 5", log[..]), ("--until 22:47", "Total: 0 shown\n"))
  expect_log(short_night, options, wanted, advice)
}

test "on a tie, the log names the earliest move" with scenarios {
  source = """
    engine long 57 size 7
    dining long 15 size 10
    tank long 12 size 34
    via Savoy turns 13
    via Piedmont turns 97
    """

  log = """
    00:00 Savoy
      No. 1 Engine, line 1: 38 shown, 0 hidden
      No. 2 Dining car, line 2: 24 shown, 1 hidden, most behind No. 1 at 00:00
      No. 3 Tank wagon, line 3: 74 shown, 5 hidden, most behind No. 1 at 00:00
    03:00 Piedmont
      No. 1 Engine, line 1: 30 shown, 8 hidden, most behind No. 2 at 00:00
      No. 2 Dining car, line 2: 23 shown, 0 hidden
    Total: 189 shown

    """

  expect_log(source, "--until 03:00", log)
}

test "the log counts a shunter, leaves and a star, mirrored and shrinking" with scenarios {
  source = """
    from x 500 y 700 facing 7
    engine long 21 size 3
    shunter long 83 bend 55
    observation long 47 size 41
    guard size 23
    via Jura mirrors shrinks 12
    """

  log = """
    23:15 Jura
      No. 1 Engine, line 2: 9 shown, 0 hidden
      No. 2 Shunter, line 3: 37 shown, 2 hidden, most behind No. 1 at 23:15
      No. 3 Observation car, line 4: 62 shown, 5 hidden, most behind No. 2 at 23:15
      No. 4 Guard's van, line 5: 18 shown, 9 hidden, most behind No. 3 at 23:15
    01:30 Jura
      No. 1 Engine, line 2: 0 shown, 5 hidden, most behind No. 4 at 23:15
      No. 2 Shunter, line 3: 16 shown, 18 hidden, most behind No. 3 at 23:15
      No. 3 Observation car, line 4: 49 shown, 5 hidden, most behind No. 2 at 01:30
    03:45 Jura
      No. 1 Engine, line 2: 5 shown, 1 hidden, most behind No. 3 at 01:30
      No. 2 Shunter, line 3: 12 shown, 16 hidden, most behind No. 3 at 01:30
    06:00 Jura
      No. 1 Engine, line 2: 3 shown, 1 hidden, most behind No. 2 at 03:45
    Total: 211 shown

    """

  expect_log(source, "", log)
}

test "a bad time or a missing carriage makes no log and no picture" with scenarios {
  (option, value) = each(("--until", "06:01"), ("--follow", "morpheus"))
  with_tool(() => {
    result = run_command("{option} {value} {each("", "--log")}", input: short_night)
    expect result.exit_code == 2 and result.stdout == "" and result.stderr.contains(value)
  })
}
