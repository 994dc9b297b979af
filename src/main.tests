// These tests run the real main on a simulated machine. So do those in main_*.tests, which each
// take one subject, and share the helpers here.
import server/scenarios { CommandResult, read_file, run_command, write_file }
import ./programs { Cars, Lands }

pub const owl = "train \"Owl & <Co>\"\nengine\nsleeper\ndining\nmail\nvia Bohemia turns 40\n"

pub fn with_tool(scene: fn()) {
  scenarios.run(main, autostart: false, files: [("owl.train", owl), ("old.svg", "old")], scene)
}

// Runs the journey from a file and from standard input. Standard error must have `remark` in it.
pub fn expect_log(source: Str, options: Str, log: Str, remark: Str = "") {
  with_tool(() => {
    write_file("night.train", source)
    result = run_command("night.train --log {options}")
    expect result.exit_code == 0 and result.stdout == log and result.stderr.contains(remark)
    expect run_command("--log {options}", input: source) == result
  })
}

// The journey gets a note at `place`, such as "2:6", with `remark` in it, and nothing is printed.
pub fn expect_note(source: Str, place: Str, remark: Str = "") {
  with_tool(() => {
    write_file("bad.train", source)
    result = run_command("bad.train")
    expect result.exit_code == 1 and result.stdout == "" and result.stderr.contains(remark)
    expect result.stderr.starts_with("bad.train:{place}: a note from the conductor")
  })
}

pub fn word_on_hiding(number: Int, country: Str) -> Text {
  "A word from the conductor: the engine's last stroke is hidden behind No. {number} in {country}.\n"
}

test "the same picture is printed or saved, from a file or standard input" with scenarios {
  with_tool(() => {
    printed = run_command("owl.train")
    expect printed.exit_code == 0 and printed.stderr == ""
    expect printed.stdout.starts_with("<svg ") and printed.stdout.ends_with("</svg>\n")
    expect printed.stdout.contains("<title>Owl &amp; &lt;Co&gt;</title>")
    expect run_command("", input: owl) == printed
    expect run_command("-", input: "\u{feff}{owl}") == printed
    expect run_command("owl.train -o old.svg") == CommandResult {}
    expect read_file("old.svg") == printed.stdout
  })
}

// The claims are about these stages, and none says that the command puts them together.
test "the command prints the page of all the journey's moves" (cars: Cars, lands: Lands)
    with scenarios {
  source = programs.source(cars, lands)
  journey = parser.parse(source)
  wanted = page.svg(journey, halftone.print(travel.moves(journey)))
  with_tool(() => {
    result = run_command("", input: source)
    expect result.exit_code == 0 and result.stdout == wanted
  })
}

test "trouble with files is told apart from a mistake" with scenarios {
  with_tool(() => {
    expect run_command("x")
      == CommandResult { exit_code: 2, stderr: "carriage: \"x\": no such file or folder\n" }
    expect run_command("owl.train -o nowhere/owl.svg").exit_code == 2
    expect run_command("owl.train -o ./owl.train").exit_code == 2
    expect read_file("owl.train") == owl
  })
}

test "pasted spaces part words, but stay as they are in a quoted name" with scenarios {
  source = """
    from x 400 y 400 facing 70
    engine long\u{202f}50 size 7\u{a0}
    \u{a0}\u{a0}sleeper\u{3000}long 110 bend 70 size 20
    via Bohemia\u{a0}mirrors
    via\u{a0}"Upper\u{a0}Moravia" turns 25
    """

  log = """
    01:30 Bohemia
      No. 1 Engine, line 2: 34 shown, 0 hidden
      No. 2 Sleeper, line 3: 108 shown, 3 hidden, most behind No. 1 at 01:30
    06:00 Upper\u{a0}Moravia
      No. 1 Engine, line 2: 31 shown, 4 hidden, most behind No. 2 at 01:30
    Total: 173 shown

    """

  expect_log(source, "", log)
}
