// --until and --follow, through the command.
import server/scenarios { CommandResult, read_file, run_command, write_file }
import ./halftone
import ./main { owl, with_tool }
import ./page
import ./parser
import ./travel
import ./view { View }

test "--until draws the night so far, which by 06:00 is the ordinary picture" with scenarios {
  journey = parser.parse(owl)
  so_far = page.svg(journey, halftone.print(travel.moves(journey)), View { until: 270 })
  with_tool(() => {
    expect run_command("owl.train --until 01:30") == CommandResult { stdout: so_far }
    expect run_command("owl.train --until 06:00") == run_command("owl.train")
    expect run_command("owl.train").stdout != so_far
  })
}

test "a time that's badly written or outside the night is quoted, and nothing is made"
    with scenarios {
  time = each("06:01", "20:59", "24:00", "1:30", "-1:30", "dawn", "")
  with_tool(() => {
    result = run_command("owl.train --until '{time}' {each("", "-o old.svg")}")
    expect result.exit_code == 2 and result.stdout == "" and read_file("old.svg") == "old"
    expect result.stderr.contains("as HH:MM, and not \"{time}\"")
  })
}

test "--follow picks out carriages by number or name, and adds up when it's repeated"
    with scenarios {
  source = "engine\nsleeper \"Twin\"\ndining \"-Föhn & Co\"\ntank \"Twin\"\nvia A"
  (options, view) = each(
    ("--follow 1", View { followed: Set.of([0]) }),
    ("--follow Twin", View { followed: Set.of([1, 3]) }),
    ("--follow '-Föhn & Co'", View { followed: Set.of([2]) }),
    (
      "--follow 2 --until 01:30 --follow Twin --follow 1",
      View { until: 270, followed: Set.of([0, 1, 3]) },
    ),
  )

  journey = parser.parse(source)
  stdout = page.svg(journey, halftone.print(travel.moves(journey)), view)
  with_tool(() => {
    expect run_command(options, input: source) == CommandResult { stdout }
  })
}

test "a carriage that the train doesn't have is quoted, and nothing is made" with scenarios {
  wanted = each("0", "5", "9".repeat(30), "Morpheus", "a \\ \"b\" é", "", "x".repeat(5000))
  with_tool(() => {
    result = run_command("owl.train --follow 1 --follow '{wanted}' {each("", "-o old.svg")}")
    expect result.exit_code == 2 and result.stdout == "" and read_file("old.svg") == "old"
    expect result.stderr.contains("this train has no carriage \"{wanted}\"")
  })
}

test "a mistake comes before a missing carriage, and after a bad time" with scenarios {
  with_tool(() => {
    write_file("bad.train", "engine\nmail sise 3\nvia Bohemia\n")
    expect run_command("bad.train --follow 9 --until 01:30") == run_command("bad.train")
    expect run_command("bad.train --until noon") == run_command("owl.train --until noon")
  })
}

test "the conductor speaks of the whole night, whatever the options" with scenarios {
  source = "engine\ndining size 700\nvia A"
  options = "{each("", "--until 21:00", "--until 01:30")} {each("", "--follow 1", "--follow 2")}"
  with_tool(() => {
    result = run_command("{options} {each("", "--log")}", input: source)
    expect result.exit_code == 0 and result.stderr.lines().size == 3
    expect result.stderr == run_command("", input: source).stderr
  })
}
