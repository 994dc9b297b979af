// What --out may and may not replace.
import server/scenarios {
  CommandResult, check_all_or_nothing, read_file, read_file_bytes, run_command, write_file,
}
import ./main { owl, with_tool }

test "however the journey is given, it's never saved over, and any other file may be"
    with scenarios {
  with_tool(() => {
    operand = each("owl.train", "./owl.train", "-", "")
    journey = each("", "\u{feff}") + owl.replace("\n", each("\n", "\r\n"))
    write_file("owl.train", journey)
    refused = run_command("{operand} {each("", "--log")} -o owl.train", input: journey)
    expect read_file("owl.train") == journey
    expect refused.exit_code == 2 and refused.stderr.contains("would overwrite the journey")

    write_file("same_size.svg", "x".repeat(journey.size))
    expect run_command("{operand} -o same_size.svg", input: journey) == CommandResult {}
    expect read_file("same_size.svg") == run_command("owl.train").stdout
  })
}

const savoy = "engine long 57 size 7\ndining long 15 size 10\nvia Savoy turns 13\n"

fn is_refusal(result: CommandResult) -> Bool {
  result.exit_code == 2 and result.stdout == "" and result.stderr.contains("would overwrite")
}

test "a journey that's edited on its way in isn't saved over" with scenarios {
  with_tool(() => {
    result = run_command("-o owl.train", input: owl.replace("40", "20"))
    expect read_file("owl.train") == owl and is_refusal(result)
  })
}

test "one journey's picture or log isn't saved over another journey" with scenarios {
  other = "\u{feff}# Try a longer sleeper.\r\n\r\n  train \"The Little Owl\"\r\nengine\r\nsleeper\r\nvia Bohemia\r\n"
  with_tool(() => {
    write_file("owl.txt", other)
    write_file("fern.train", savoy)
    result = run_command("{each("", "--log")} -o owl.txt fern.train")
    expect read_file("owl.txt") == other and is_refusal(result)
  })
}

// What may stand above a file's first word. The byte 0xf6 isn't UTF-8.
type Filler = blank(u8) | comment(u16) | smudged_comment | blank_lines(u16)
type Fillers = List<Filler> where it.size <= 4

fn Filler.line(self, ending: Str) -> List<u8> {
  match self {
    :blank(length) => concat([" \t\u{a0}\u{2003}".repeat(Int(length)), ending])
    :comment(length) => concat(["# engine {"é".repeat(Int(length))}", ending])
    :smudged_comment => concat([" #", [u8(0xf6)], ending])
    :blank_lines(count) => concat([ending.repeat(Int(count))])
  }
}

const beginnings: List<Text> = [
  "train\"Owl\"\nengine\nvia A",
  "\tfrom# here\nengine\nvia A\n",
  "via\tA\nengine",
  "engine\nvia A",
  "  engine long 5\nmail\nvia A",
  "\u{3000}engine\u{a0}long 5\nvia A",
  "sleeper\nengine\nvia A",
  "\"engine\"\nvia A",
  "",
]

// The command itself says which files are journeys, so this knows nothing of how they're told.
test "no file that would run is saved over, wherever the input comes from" (
  marks: u8,
  fillers: Fillers,
  has_returns: Bool,
  choice: u8,
  is_log: Bool,
) with scenarios {
  ending = if has_returns { "\r\n" } else { "\n" }
  held = concat([
    "\u{feff}".repeat(Int(marks) % 4),
    fillers.flat_map(filler => filler.line(ending)),
    beginnings[Int(choice) % beginnings.size].replace("\n", ending),
  ])

  with_tool(() => {
    write_file("kept", held)
    if run_command("kept --log").exit_code != 0 { return }
    for operand in ["kept", "owl.train", "-", ""] {
      result = run_command("{operand} -o kept {if is_log { "--log" } else { "" }}", input: savoy)
      expect is_refusal(result) and read_file_bytes("kept") == held
    }
  })
}

test "old pictures, old logs and other files are still replaced" with scenarios {
  options = each("", "--log")
  with_tool(() => {
    write_file("j.train", savoy)
    picture = run_command("j.train").stdout
    log = run_command("j.train --log").stdout
    wanted = run_command("j.train {options}").stdout
    for held in [picture[..], log, "# engine\ntrains to try:\nengine\n", "# via", "\n", ""] {
      write_file("notes.txt", held)
      expect run_command("j.train {options} -o notes.txt") == CommandResult {}
      expect read_file("notes.txt") == wanted
    }
  })
}

test "a half-written journey is kept too, and that's said in its turn among troubles"
    with scenarios {
  with_tool(() => {
    write_file("draft", "via")
    expect run_command("--until noon -o draft").stderr.contains("\"noon\"")
    expect run_command("missing -o draft").stderr.contains("no such file")
    expect is_refusal(run_command("-o draft", input: "oops"))
    expect is_refusal(run_command("owl.train --follow 9 -o draft"))
    expect read_file("draft") == "via"
  })
}

test "the input isn't saved over even if it doesn't begin like a journey" with scenarios {
  with_tool(() => {
    write_file("bad.train", "mail")
    expect is_refusal(run_command("{each("bad.train", "")} -o bad.train", input: "mail"))
  })
}

test "a draft with no engine is left as it was, when it's both the input and the output"
    with scenarios {
  with_tool(() => {
    write_file("draft.train", "sleeper\nvia A\n")
    result = run_command("draft.train -o draft.train")
    expect is_refusal(result) and result.stderr.contains("would overwrite the journey")
    expect read_file("draft.train") == "sleeper\nvia A\n"
  })
}

test "an empty file isn't taken for an empty journey" with scenarios {
  with_tool(() => {
    write_file("empty.svg", "")
    expect run_command("-o empty.svg").exit_code == 1
  })
}

test "whatever fails, the saved picture is the old one or the new one" with scenarios {
  with_tool(() => {
    write_file("short.train", "engine\nvia Bohemia")
    check_all_or_nothing("short.train -o old.svg")
  })
}

test "whatever fails, a log is saved whole or not at all" with scenarios {
  with_tool(() => {
    write_file("short.train", "engine\nvia Bohemia")
    check_all_or_nothing("short.train --log -o old.svg")
  })
}
