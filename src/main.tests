// These tests run the real main on a simulated machine.
import server/scenarios {
  CommandResult, check_all_or_nothing, read_file, read_file_bytes, run_command, write_file,
}
import ./programs { Cars, Huddle, Lands }

const owl = "train \"Owl & <Co>\"\nengine\nsleeper\ndining\nmail\nvia Bohemia turns 40\n"

fn with_tool(scene: fn()) {
  scenarios.run(main, autostart: false, files: [("owl.train", owl), ("old.svg", "old")], scene)
}

test "the same picture is printed or saved, from a file or standard input" with scenarios {
  with_tool(() => {
    printed = run_command("owl.train")
    expect printed.exit_code == 0 and printed.stderr == ""
    expect printed.stdout.starts_with("<svg ") and printed.stdout.ends_with("</svg>\n")
    expect printed.stdout.contains("<title>Owl &amp; &lt;Co&gt;</title>")
    expect run_command("", input: owl) == printed
    expect run_command("-", input: "\u{feff}{owl}") == printed
    expect run_command("owl.train -o old.svg") == CommandResult {}
    expect read_file("old.svg") == printed.stdout
  })
}

// The claims are about these stages, and none says that the command puts them together.
test "the command prints the page of all the journey's moves" (cars: Cars, lands: Lands)
    with scenarios {
  source = programs.source(cars, lands)
  journey = parser.parse(source)
  wanted = page.svg(journey, halftone.print(travel.moves(journey)))
  with_tool(() => {
    result = run_command("", input: source)
    expect result.exit_code == 0 and result.stdout == wanted
  })
}

test "a mistake gets a note, and leaves the old picture alone" with scenarios {
  with_tool(() => {
    write_file("bad.train", "engine\nmail sise 3\nvia Bohemia\n")
    note = """
      bad.train:2:6: a note from the conductor

        2 | mail sise 3
                 ^^^^
      Pardon me, but "sise" doesn't go with "mail". Might you have meant "size"?

      """
    expect run_command("bad.train -o old.svg") == CommandResult { exit_code: 1, stderr: note }
    expect read_file("old.svg") == "old"
  })
}

test "a picture that leaves the sheet is still drawn, with advice" with scenarios {
  with_tool(() => {
    result = run_command("", input: "from x 1190\nengine long 100\nvia Bohemia")
    expect result.exit_code == 0 and result.stdout.ends_with("</svg>\n")
    expect result.stderr.ends_with("try\n  from x 550 y 450 facing 90 scale 100\n")
  })
}

fn word_on_hiding(number: Int, country: Str) -> Text {
  "A word from the conductor: the engine's last stroke is hidden behind No. {number} in {country}.\n"
}

test "a picture whose last stroke is hidden is still drawn, with a word on what hid it"
    with scenarios {
  (source, number, country) = each(
    ("engine\ndining size 70\nvia A\n", 2, "A"),
    (
      """
        from x 100
        engine
        dining size 20
        sleeper long 200 bend 0
        via Bohemia
        via "Upper Moravia" grows 200
        via Silesia shrinks 75
        """,
      2,
      "Upper Moravia",
    ),
    (
      "engine long 100 size 20\ndining ink 0\nvia Savoy\nvia Piedmont turns 180 shrinks 50",
      1,
      "Savoy",
    ),
  )

  journey = parser.parse(source)
  picture = page.svg(journey, halftone.print(travel.moves(journey)))
  stderr = word_on_hiding(number, country)
  with_tool(() => {
    expect run_command("", input: source) == CommandResult { stdout: picture, stderr }
    expect run_command("-o old.svg", input: source) == CommandResult { stderr }
    expect read_file("old.svg") == picture
  })
}

test "the advice on fitting follows the word on a hidden stroke" with scenarios {
  with_tool(() => {
    result = run_command("", input: "engine\ndining size 700\nvia A")
    expect result.exit_code == 0 and result.stderr.lines().size == 3
    expect result.stderr.starts_with(
      "{word_on_hiding(2, "A")}A word from the conductor: we run off"
    )
  })
}

// Prints each move on a bare sheet of its own, and gives each dot of the last to the first move
// that has it. Returns what the conductor should say of that.
fn due_word_on_hiding(source: Str) -> Text {
  journey = parser.parse(source)
  moves = travel.moves(journey)
  sheets = moves.map(move => halftone.print([move]))
  last = moves.size - 1
  var taken = List.filled(moves.size, 0)
  for row in 0..halftone.row_count {
    for column in 0..halftone.column_count {
      if sheets[last].dot(row, column) is none { continue }
      first = sheets.find_where(sheet => sheet.dot(row, column) is not none) else panic("one has")
      taken[first] += 1
    }
  }

  if taken.sum() == 0 or taken[last] > 0 { return "" }
  most = taken.find_where(count => count == taken.max()) else panic("one took the most")
  word_on_hiding(moves[most].position + 1, journey.route[moves[most].leg % journey.route.size].name)
}

// Figures pile up on the last stroke, or just miss a dot of it.
test "the conductor calls the last stroke hidden exactly when it is, even at the sheet's edge" (
  huddle: Huddle,
) with scenarios {
  source = huddle.source(reach: 8)
  with_tool(() => {
    result = run_command("-o old.svg", input: source)
    expect result.exit_code == 0
    expect result.stderr.cut_text("A word from the conductor: we run off").0
      == due_word_on_hiding(source)
  })
}

test "a byte that isn't UTF-8 is blamed on its word" with scenarios {
  with_tool(() => {
    result = run_command("", input: concat(["engine\nvia F", [u8(0xf6)], "hn"]))
    expect result.exit_code == 1 and result.stderr.starts_with("(standard input):2:5: ")
  })
}

test "a train that shrinks to almost nothing and then outgrows every number gets a note"
    with scenarios {
  with_tool(() => {
    route = "via A shrinks 99.9999999999\n".repeat(27) + "via B grows 1000000\n".repeat(170)
    result = run_command("", input: "from scale 1000000\nengine\n{"mail\n".repeat(196)}{route}")
    expect result.exit_code == 1 and result.stdout == ""
    expect result.stderr.contains("the train \"grows\" here until no number can hold it")
  })
}

test "a train of 1,000 vehicles runs, and a longer one gets a note" with scenarios {
  with_tool(() => {
    write_file("long.train", "engine\n{"mail\n".repeat(1000)}via A\n")
    note = """
      long.train:1001:1: a note from the conductor

        1001 | mail
               ^^^^
      I'm sorry, but a train may have 1,000 vehicles at most, counting the engine. Would you end it before this "mail"?

      """
    expect run_command("long.train -o old.svg") == CommandResult { exit_code: 1, stderr: note }
    expect read_file("old.svg") == "old"
    expect run_command("long.train") == CommandResult { exit_code: 1, stderr: note }

    write_file("full.train", "engine\n{"mail\n".repeat(999)}via A\n")
    full = run_command("full.train")
    expect full.exit_code == 0 and full.stdout.count(">A</text>") == 1000
  })
}

test "trouble with files is told apart from a mistake" with scenarios {
  with_tool(() => {
    expect run_command("x")
      == CommandResult { exit_code: 2, stderr: "carriage: \"x\": no such file or folder\n" }
    expect run_command("owl.train -o nowhere/owl.svg").exit_code == 2
    expect run_command("owl.train -o ./owl.train").exit_code == 2
    expect read_file("owl.train") == owl
  })
}

test "however the journey is given, it's never saved over, and any other file may be"
    with scenarios {
  with_tool(() => {
    operand = each("owl.train", "./owl.train", "-", "")
    journey = each("", "\u{feff}") + owl.replace("\n", each("\n", "\r\n"))
    write_file("owl.train", journey)
    refused = run_command("{operand} {each("", "--log")} -o owl.train", input: journey)
    expect read_file("owl.train") == journey
    expect refused.exit_code == 2 and refused.stderr.contains("would overwrite the journey")

    write_file("same_size.svg", "x".repeat(journey.size))
    expect run_command("{operand} -o same_size.svg", input: journey) == CommandResult {}
    expect read_file("same_size.svg") == run_command("owl.train").stdout
  })
}

const savoy = "engine long 57 size 7\ndining long 15 size 10\nvia Savoy turns 13\n"

fn is_refusal(result: CommandResult) -> Bool {
  result.exit_code == 2 and result.stdout == "" and result.stderr.contains("would overwrite")
}

test "a journey that's edited on its way in isn't saved over" with scenarios {
  with_tool(() => {
    result = run_command("-o owl.train", input: owl.replace("40", "20"))
    expect read_file("owl.train") == owl and is_refusal(result)
  })
}

test "one journey's picture or log isn't saved over another journey" with scenarios {
  other = "\u{feff}# Try a longer sleeper.\r\n\r\n  train \"The Little Owl\"\r\nengine\r\nsleeper\r\nvia Bohemia\r\n"
  with_tool(() => {
    write_file("owl.txt", other)
    write_file("fern.train", savoy)
    result = run_command("{each("", "--log")} -o owl.txt fern.train")
    expect read_file("owl.txt") == other and is_refusal(result)
  })
}

// What may stand above a file's first word. The byte 0xf6 isn't UTF-8.
type Filler = blank(u8) | comment(u16) | smudged_comment | blank_lines(u16)
type Fillers = List<Filler> where it.size <= 4

fn Filler.line(self, ending: Str) -> List<u8> {
  match self {
    :blank(length) => concat([" \t\u{a0}\u{2003}".repeat(Int(length)), ending])
    :comment(length) => concat(["# engine {"é".repeat(Int(length))}", ending])
    :smudged_comment => concat([" #", [u8(0xf6)], ending])
    :blank_lines(count) => concat([ending.repeat(Int(count))])
  }
}

const beginnings: List<Text> = [
  "train\"Owl\"\nengine\nvia A",
  "\tfrom# here\nengine\nvia A\n",
  "via\tA\nengine",
  "engine\nvia A",
  "  engine long 5\nmail\nvia A",
  "\u{3000}engine\u{a0}long 5\nvia A",
  "sleeper\nengine\nvia A",
  "\"engine\"\nvia A",
  "",
]

// The command itself says which files are journeys, so this knows nothing of how they're told.
test "no file that would run is saved over, wherever the input comes from" (
  marks: u8,
  fillers: Fillers,
  has_returns: Bool,
  choice: u8,
  is_log: Bool,
) with scenarios {
  ending = if has_returns { "\r\n" } else { "\n" }
  held = concat([
    "\u{feff}".repeat(Int(marks) % 4),
    fillers.flat_map(filler => filler.line(ending)),
    beginnings[Int(choice) % beginnings.size].replace("\n", ending),
  ])

  with_tool(() => {
    write_file("kept", held)
    if run_command("kept --log").exit_code != 0 { return }
    for operand in ["kept", "owl.train", "-", ""] {
      result = run_command("{operand} -o kept {if is_log { "--log" } else { "" }}", input: savoy)
      expect is_refusal(result) and read_file_bytes("kept") == held
    }
  })
}

test "old pictures, old logs and other files are still replaced" with scenarios {
  options = each("", "--log")
  with_tool(() => {
    write_file("j.train", savoy)
    picture = run_command("j.train").stdout
    log = run_command("j.train --log").stdout
    wanted = run_command("j.train {options}").stdout
    for held in [picture[..], log, "# engine\ntrains to try:\nengine\n", "# via", "\n", ""] {
      write_file("notes.txt", held)
      expect run_command("j.train {options} -o notes.txt") == CommandResult {}
      expect read_file("notes.txt") == wanted
    }
  })
}

test "a half-written journey is kept too, and that's said in its turn among troubles"
    with scenarios {
  with_tool(() => {
    write_file("draft", "via")
    expect run_command("--until noon -o draft").stderr.contains("\"noon\"")
    expect run_command("missing -o draft").stderr.contains("no such file")
    expect is_refusal(run_command("-o draft", input: "oops"))
    expect is_refusal(run_command("owl.train --follow 9 -o draft"))
    expect read_file("draft") == "via"
  })
}

test "the input isn't saved over even if it doesn't begin like a journey" with scenarios {
  with_tool(() => {
    write_file("bad.train", "mail")
    expect is_refusal(run_command("{each("bad.train", "")} -o bad.train", input: "mail"))
  })
}

test "an empty file isn't taken for an empty journey" with scenarios {
  with_tool(() => {
    write_file("empty.svg", "")
    expect run_command("-o empty.svg").exit_code == 1
  })
}

test "whatever fails, the saved picture is the old one or the new one" with scenarios {
  with_tool(() => {
    write_file("short.train", "engine\nvia Bohemia")
    check_all_or_nothing("short.train -o old.svg")
  })
}

test "whatever fails, a log is saved whole or not at all" with scenarios {
  with_tool(() => {
    write_file("short.train", "engine\nvia Bohemia")
    check_all_or_nothing("short.train --log -o old.svg")
  })
}

test "--until draws the night so far, which by 06:00 is the ordinary picture" with scenarios {
  journey = parser.parse(owl)
  so_far = page.svg(journey, halftone.print(travel.moves(journey)), View { until: 270 })
  with_tool(() => {
    expect run_command("owl.train --until 01:30") == CommandResult { stdout: so_far }
    expect run_command("owl.train --until 06:00") == run_command("owl.train")
    expect run_command("owl.train").stdout != so_far
  })
}

test "a time that's badly written or outside the night is quoted, and nothing is made"
    with scenarios {
  time = each("06:01", "20:59", "24:00", "1:30", "-1:30", "dawn", "")
  with_tool(() => {
    result = run_command("owl.train --until '{time}' {each("", "-o old.svg")}")
    expect result.exit_code == 2 and result.stdout == "" and read_file("old.svg") == "old"
    expect result.stderr.contains("as HH:MM, and not \"{time}\"")
  })
}

test "--follow picks out carriages by number or name, and adds up when it's repeated"
    with scenarios {
  source = "engine\nsleeper \"Twin\"\ndining \"-Föhn & Co\"\ntank \"Twin\"\nvia A"
  (options, view) = each(
    ("--follow 1", View { followed: Set.of([0]) }),
    ("--follow Twin", View { followed: Set.of([1, 3]) }),
    ("--follow '-Föhn & Co'", View { followed: Set.of([2]) }),
    (
      "--follow 2 --until 01:30 --follow Twin --follow 1",
      View { until: 270, followed: Set.of([0, 1, 3]) },
    ),
  )

  journey = parser.parse(source)
  stdout = page.svg(journey, halftone.print(travel.moves(journey)), view)
  with_tool(() => {
    expect run_command(options, input: source) == CommandResult { stdout }
  })
}

test "a carriage that the train doesn't have is quoted, and nothing is made" with scenarios {
  wanted = each("0", "5", "9".repeat(30), "Morpheus", "a \\ \"b\" é", "", "x".repeat(5000))
  with_tool(() => {
    result = run_command("owl.train --follow 1 --follow '{wanted}' {each("", "-o old.svg")}")
    expect result.exit_code == 2 and result.stdout == "" and read_file("old.svg") == "old"
    expect result.stderr.contains("this train has no carriage \"{wanted}\"")
  })
}

test "a mistake comes before a missing carriage, and after a bad time" with scenarios {
  with_tool(() => {
    write_file("bad.train", "engine\nmail sise 3\nvia Bohemia\n")
    expect run_command("bad.train --follow 9 --until 01:30") == run_command("bad.train")
    expect run_command("bad.train --until noon") == run_command("owl.train --until noon")
  })
}

test "the conductor speaks of the whole night, whatever the options" with scenarios {
  source = "engine\ndining size 700\nvia A"
  options = "{each("", "--until 21:00", "--until 01:30")} {each("", "--follow 1", "--follow 2")}"
  with_tool(() => {
    result = run_command("{options} {each("", "--log")}", input: source)
    expect result.exit_code == 0 and result.stderr.lines().size == 3
    expect result.stderr == run_command("", input: source).stderr
  })
}

const short_night = """
  # A short night, which ends off the sheet.
  train "The Short Night"
  from x 500 y 400 facing 80

  engine long 50 size 7
  sleeper "Morpheus" long 110 bend 70 size 20
  dining "Twin" size 31

  coal long 40 ink 0
  tank "Twin" size 38

  via Bohemia turns 11
  via "Upper Moravia" mirrors grows 25

  """

test "--log prints the conductor's log in place of the picture, or saves it" with scenarios {
  source = "engine\ndining size 70\nvia A\n"
  log = """
    01:30 A
      No. 1 Engine, line 1: 35 shown, 0 hidden
      No. 2 Dining car, line 2: 850 shown, 35 hidden, most behind No. 1 at 01:30
    06:00 A
      No. 1 Engine, line 1: 0 shown, 35 hidden, most behind No. 2 at 01:30
    Total: 885 shown

    """

  stderr = word_on_hiding(2, "A")
  with_tool(() => {
    expect run_command("--log", input: source) == CommandResult { stdout: log, stderr }
    expect run_command("--log -o old.svg", input: source) == CommandResult { stderr }
    expect read_file("old.svg") == log
  })
}

// Runs the short night with these options.
fn expect_log(options: Str, log: Str) {
  with_tool(() => {
    write_file("night.train", short_night)
    result = run_command("night.train --log {options}")
    expect result.exit_code == 0 and result.stdout == log
    expect result.stderr.contains("we run off the edge of the sheet")
  })
}

test "the log has every move, even one with no ink, and leaves out what's off the sheet"
    with scenarios {
  log = """
    22:48 Bohemia
      No. 1 Engine, line 5: 40 shown, 0 hidden
      No. 2 Sleeper “Morpheus”, line 6: 108 shown, 3 hidden, most behind No. 1 at 22:48
      No. 3 Dining car “Twin”, line 7: 160 shown, 27 hidden, most behind No. 2 at 22:48
      No. 4 Coal wagon, line 9: 0 shown, 0 hidden
      No. 5 Tank wagon “Twin”, line 10: 67 shown, 26 hidden, most behind No. 3 at 22:48
    00:36 Upper Moravia
      No. 1 Engine, line 5: 44 shown, 7 hidden, most behind No. 5 at 22:48
      No. 2 Sleeper “Morpheus”, line 6: 161 shown, 5 hidden, most behind No. 1 at 00:36
      No. 3 Dining car “Twin”, line 7: 245 shown, 40 hidden, most behind No. 2 at 00:36
      No. 4 Coal wagon, line 9: 0 shown, 0 hidden
    02:24 Bohemia
      No. 1 Engine, line 5: 51 shown, 0 hidden
      No. 2 Sleeper “Morpheus”, line 6: 160 shown, 4 hidden, most behind No. 1 at 02:24
      No. 3 Dining car “Twin”, line 7: 246 shown, 40 hidden, most behind No. 2 at 02:24
    04:12 Upper Moravia
      No. 1 Engine, line 5: 35 shown, 38 hidden, most behind No. 3 at 02:24
      No. 2 Sleeper “Morpheus”, line 6: 248 shown, 5 hidden, most behind No. 1 at 04:12
    06:00 Bohemia
      No. 1 Engine, line 5: 6 shown, 7 hidden, most behind No. 2 at 04:12
    Total: 1571 shown

    """

  expect_log(each("", "--until 06:00"), log)
}

test "--until and --follow keep just the lines that they pick" with scenarios {
  log = """
    22:48 Bohemia
      No. 2 Sleeper “Morpheus”, line 6: 108 shown, 3 hidden, most behind No. 1 at 22:48
      No. 3 Dining car “Twin”, line 7: 160 shown, 27 hidden, most behind No. 2 at 22:48
      No. 5 Tank wagon “Twin”, line 10: 67 shown, 26 hidden, most behind No. 3 at 22:48
    00:36 Upper Moravia
      No. 2 Sleeper “Morpheus”, line 6: 161 shown, 5 hidden, most behind No. 1 at 00:36
      No. 3 Dining car “Twin”, line 7: 245 shown, 40 hidden, most behind No. 2 at 00:36
    02:24 Bohemia
      No. 2 Sleeper “Morpheus”, line 6: 160 shown, 4 hidden, most behind No. 1 at 02:24
      No. 3 Dining car “Twin”, line 7: 246 shown, 40 hidden, most behind No. 2 at 02:24
    Total: 1147 shown

    """

  expect_log("--until 04:11 --follow Twin --follow 2 --follow 3", log)
}

test "a country with no line has no heading, and the total is always there" with scenarios {
  log = """
    22:48 Bohemia
      No. 5 Tank wagon “Twin”, line 10: 67 shown, 26 hidden, most behind No. 3 at 22:48
    Total: 67 shown

    """

  (options, wanted) = each(("--follow 5", log[..]), ("--until 22:47", "Total: 0 shown\n"))
  expect_log(options, wanted)
}

test "on a tie, the log names the earliest move" with scenarios {
  source = """
    engine long 57 size 7
    dining long 15 size 10
    tank long 12 size 34
    via Savoy turns 13
    via Piedmont turns 97
    """

  stdout = """
    00:00 Savoy
      No. 1 Engine, line 1: 38 shown, 0 hidden
      No. 2 Dining car, line 2: 24 shown, 1 hidden, most behind No. 1 at 00:00
      No. 3 Tank wagon, line 3: 74 shown, 5 hidden, most behind No. 1 at 00:00
    03:00 Piedmont
      No. 1 Engine, line 1: 30 shown, 8 hidden, most behind No. 2 at 00:00
      No. 2 Dining car, line 2: 23 shown, 0 hidden
    Total: 189 shown

    """

  with_tool(() => {
    result = run_command("--log --until 03:00", input: source)
    expect result.exit_code == 0 and result.stdout == stdout
  })
}

test "a bad time or a missing carriage makes no log and no picture" with scenarios {
  (option, value) = each(("--until", "06:01"), ("--follow", "morpheus"))
  with_tool(() => {
    result = run_command("{option} {value} {each("", "--log")}", input: short_night)
    expect result.exit_code == 2 and result.stdout == "" and result.stderr.contains(value)
  })
}

fn expect_log_of(source: Str, options: Str, log: Str) {
  with_tool(() => {
    result = run_command("--log {options}", input: source)
    expect result.exit_code == 0 and result.stdout == log
  })
}

test "a carriage's own settings win, before or after `like`" with scenarios {
  source = """
    engine long 22 size 2
    dining "Whorl" long 25 bend 7 size 48
    dining like "Whorl" size 46
    dining size 44 like "Whorl"
    via Jura shrinks 21 turns 8
    """

  log = """
    23:15 Jura
      No. 1 Engine, line 1: 7 shown, 0 hidden
      No. 2 Dining car “Whorl”, line 2: 271 shown, 7 hidden, most behind No. 1 at 23:15
      No. 3 Dining car, line 3: 72 shown, 183 hidden, most behind No. 2 at 23:15
      No. 4 Dining car, line 4: 72 shown, 161 hidden, most behind No. 2 at 23:15
    01:30 Jura
      No. 1 Engine, line 1: 0 shown, 6 hidden, most behind No. 3 at 23:15
      No. 2 Dining car “Whorl”, line 2: 79 shown, 95 hidden, most behind No. 4 at 23:15
      No. 3 Dining car, line 3: 46 shown, 116 hidden, most behind No. 2 at 01:30
    03:45 Jura
      No. 1 Engine, line 1: 0 shown, 6 hidden, most behind No. 2 at 01:30
      No. 2 Dining car “Whorl”, line 2: 48 shown, 68 hidden, most behind No. 3 at 01:30
    06:00 Jura
      No. 1 Engine, line 1: 0 shown, 5 hidden, most behind No. 3 at 01:30
    Total: 595 shown

    """

  expect_log_of(source, "", log)
}

test "defaults and borrowed settings are lent in turn" with scenarios {
  source = """
    from x 500 y 700 facing 80
    engine
    sleeper "Morpheus" ink 60
    # A sleeper's defaults are handed down.
    tank "Halo" like "Morpheus" size 33
    guard bend 0 like "Halo"
    via Bohemia mirrors
    """

  log = """
    23:15 Bohemia
      No. 1 Engine, line 2: 32 shown, 0 hidden
      No. 2 Sleeper “Morpheus”, line 3: 75 shown, 2 hidden, most behind No. 1 at 23:15
      No. 3 Tank wagon “Halo”, line 5: 70 shown, 0 hidden
      No. 4 Guard's van, line 6: 71 shown, 0 hidden
    01:30 Bohemia
      No. 1 Engine, line 2: 16 shown, 16 hidden, most behind No. 4 at 23:15
      No. 2 Sleeper “Morpheus”, line 3: 80 shown, 2 hidden, most behind No. 1 at 01:30
      No. 3 Tank wagon “Halo”, line 5: 80 shown, 0 hidden
    03:45 Bohemia
      No. 1 Engine, line 2: 30 shown, 4 hidden, most behind No. 3 at 01:30
      No. 2 Sleeper “Morpheus”, line 3: 78 shown, 4 hidden, most behind No. 1 at 03:45
    06:00 Bohemia
      No. 1 Engine, line 2: 31 shown, 1 hidden, most behind No. 2 at 03:45
    Total: 563 shown

    """

  expect_log_of(source, "", log)
}

test "of several carriages with a name, the first lends" with scenarios {
  source = """
    from x 300 y 300 facing 85
    engine
    dining "Twin" long 41 size 17
    dining "Twin" long 70 bend 30 size 35
    tank like "Twin"
    via Savoy turns 13
    """

  log = """
    23:15 Savoy
      No. 4 Tank wagon, line 5: 25 shown, 13 hidden, most behind No. 3 at 23:15
    Total: 25 shown

    """

  expect_log_of(source, "--follow 4", log)
}

test "an engine lends too, and following a lender doesn't pick those that are like it"
    with scenarios {
  source = """
    from x 300 y 400 facing 70
    engine "Old Iron" long 83 size 19
    sleeper like "Old Iron"
    dining "Supper" like "Old Iron" bend 40
    tank like "Supper"
    via Kent turns 25
    """

  log = """
    23:15 Kent
      No. 2 Sleeper, line 3: 72 shown, 7 hidden, most behind No. 1 at 23:15
      No. 3 Dining car “Supper”, line 4: 76 shown, 0 hidden
    01:30 Kent
      No. 2 Sleeper, line 3: 74 shown, 5 hidden, most behind No. 1 at 01:30
      No. 3 Dining car “Supper”, line 4: 71 shown, 0 hidden
    03:45 Kent
      No. 2 Sleeper, line 3: 74 shown, 8 hidden, most behind No. 1 at 03:45
    Total: 367 shown

    """

  expect_log_of(source, "--follow 2 --follow Supper", log)
}

test "a mistake with `like` gets a note on its word, and no picture" with scenarios {
  (source, place) = each(
    ("engine\ndining \"Whorl\" size 30\ndining like \"whorl\"\nvia A\n", "3:13"),
    ("engine\ndining \"Whorl\" like \"Whorl\"\nvia A\n", "2:21"),
    ("engine\ndining \"Whorl\" size 30\ntank size 20 like Whorl\nvia A\n", "3:14"),
    (
      "engine \"Iron\"\ndining \"Whorl\" size 30\ntank like \"Whorl\" like \"Iron\"\nvia A\n",
      "3:19",
    ),
  )

  with_tool(() => {
    write_file("bad.train", source)
    result = run_command("bad.train")
    expect result.exit_code == 1 and result.stdout == ""
    expect result.stderr.starts_with("bad.train:{place}: a note from the conductor")
  })
}

test "pasted spaces part words, but stay as they are in a quoted name" with scenarios {
  source = """
    from x 400 y 400 facing 70
    engine long\u{202f}50 size 7\u{a0}
    \u{a0}\u{a0}sleeper\u{3000}long 110 bend 70 size 20
    via Bohemia\u{a0}mirrors
    via\u{a0}"Upper\u{a0}Moravia" turns 25
    """

  log = """
    01:30 Bohemia
      No. 1 Engine, line 2: 34 shown, 0 hidden
      No. 2 Sleeper, line 3: 108 shown, 3 hidden, most behind No. 1 at 01:30
    06:00 Upper\u{a0}Moravia
      No. 1 Engine, line 2: 31 shown, 4 hidden, most behind No. 2 at 01:30
    Total: 173 shown

    """

  expect_log_of(source, "", log)
}

const journeys = embed "../journeys/"

fn last_stroke_dots(source: Str) -> Int {
  journey = parser.parse(source)
  var count = 0
  halftone.print(travel.moves(journey)).each_dot((_, _, dot) => {
    if dot.leg == journey.train.size - 1 { count += 1 }
  })

  count
}

test "each included journey fits the sheet, and ends in a stroke that can be seen" {
  expect journeys.size >= 6
  source = journeys[each(0..journeys.size)].1.utf8_lossy()
  journey = parser.parse(source)
  expect framing.better_departure(journey.departure, travel.moves(journey)) is none
  expect last_stroke_dots(source) >= 8
}

const dandelion: [u8] = embed "../journeys/dandelion.train"

test "the edits that the dandelion suggests keep its ending in sight, alone or together" {
  source = dandelion.utf8_lossy()
  [_, turn, _, bend, _] = source.lines()[1].split('`').list() else panic("it suggests two edits")
  edited = source
    .replace("turns 23", each("turns 23", turn))
    .replace("long 130 bend 40", "long 130 {each("bend 40", bend)}")
  expect last_stroke_dots(edited) >= 8
}

const ammonite: [u8] = embed "../journeys/ammonite.train"

test "the ammonite is as if written out, and the edit that it suggests bends the whole coil"
    with scenarios {
  source = ammonite.utf8_lossy()
  expect source.count("bend 7") == 1 and source.count("dining like \"Whorl\"") == 10

  suggested = source.lines()[1].split('`').get(1) else panic("it suggests an edit")
  bend = each("bend 7", suggested)
  edited = source.replace("bend 7", bend)
  written_out = edited.replace("like \"Whorl\"", "long 25 {bend}")
  expect last_stroke_dots(edited) >= 8

  options = each("", "--log", "--follow Whorl --until 01:30")
  with_tool(() => {
    stdout = run_command(options, input: written_out).stdout
    expect run_command(options, input: edited) == CommandResult { stdout }
  })
}
