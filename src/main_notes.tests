// What the conductor says through the command, of a mistake or of a picture that's still made.
import server/scenarios { CommandResult, read_file, run_command, write_file }
import ./halftone
import ./main { expect_note, with_tool, word_on_hiding }
import ./page
import ./parser
import ./programs { Huddle }
import ./travel

test "a mistake gets a note, and leaves the old picture alone" with scenarios {
  with_tool(() => {
    write_file("bad.train", "engine\nmail sise 3\nvia Bohemia\n")
    note = """
      bad.train:2:6: a note from the conductor

        2 | mail sise 3
                 ^^^^
      Pardon me, but "sise" doesn't go with "mail". Might you have meant "size"?

      """
    expect run_command("bad.train -o old.svg") == CommandResult { exit_code: 1, stderr: note }
    expect read_file("old.svg") == "old"
  })
}

test "a byte that isn't UTF-8 is blamed on its word" with scenarios {
  with_tool(() => {
    result = run_command("", input: concat(["engine\nvia F", [u8(0xf6)], "hn"]))
    expect result.exit_code == 1 and result.stderr.starts_with("(standard input):2:5: ")
  })
}

test "a train that shrinks to almost nothing and then outgrows every number gets a note"
    with scenarios {
  with_tool(() => {
    route = "via A shrinks 99.9999999999\n".repeat(27) + "via B grows 1000000\n".repeat(170)
    result = run_command("", input: "from scale 1000000\nengine\n{"mail\n".repeat(196)}{route}")
    expect result.exit_code == 1 and result.stdout == ""
    expect result.stderr.contains("the train \"grows\" here until no number can hold it")
  })
}

test "a train of 1,000 vehicles runs, and a longer one gets a note" with scenarios {
  with_tool(() => {
    write_file("long.train", "engine\n{"mail\n".repeat(1000)}via A\n")
    note = """
      long.train:1001:1: a note from the conductor

        1001 | mail
               ^^^^
      I'm sorry, but a train may have 1,000 vehicles at most, counting the engine. Would you end it before this "mail"?

      """
    expect run_command("long.train -o old.svg") == CommandResult { exit_code: 1, stderr: note }
    expect read_file("old.svg") == "old"
    expect run_command("long.train") == CommandResult { exit_code: 1, stderr: note }

    write_file("full.train", "engine\n{"mail\n".repeat(999)}via A\n")
    full = run_command("full.train")
    expect full.exit_code == 0 and full.stdout.count(">A</text>") == 1000
  })
}

test "an overgrown route above a train that's too long gets the note" with scenarios {
  expect_note("via A grows 100\nengine\n{"mail\n".repeat(1000)}", "1:7")
}

test "a title of several words is asked for quotes" with scenarios {
  remark = "\"Owl\" doesn't go with \"train\". A name of several words travels in double quotes."
  expect_note("train Night Owl\nengine\nvia A\n", "1:13", remark)
}

test "a picture that leaves the sheet is still drawn, with advice" with scenarios {
  with_tool(() => {
    result = run_command("", input: "from x 1190\nengine long 100\nvia Bohemia")
    expect result.exit_code == 0 and result.stdout.ends_with("</svg>\n")
    expect result.stderr.ends_with("try\n  from x 550 y 450 facing 90 scale 100\n")
  })
}

test "a picture whose last stroke is hidden is still drawn, with a word on what hid it"
    with scenarios {
  (source, number, country) = each(
    ("engine\ndining size 70\nvia A\n", 2, "A"),
    (
      """
        from x 100
        engine
        dining size 20
        sleeper long 200 bend 0
        via Bohemia
        via "Upper Moravia" grows 200
        via Silesia shrinks 75
        """,
      2,
      "Upper Moravia",
    ),
    (
      "engine long 100 size 20\ndining ink 0\nvia Savoy\nvia Piedmont turns 180 shrinks 50",
      1,
      "Savoy",
    ),
  )

  journey = parser.parse(source)
  picture = page.svg(journey, halftone.print(travel.moves(journey)))
  stderr = word_on_hiding(number, country)
  with_tool(() => {
    expect run_command("", input: source) == CommandResult { stdout: picture, stderr }
    expect run_command("-o old.svg", input: source) == CommandResult { stderr }
    expect read_file("old.svg") == picture
  })
}

test "the advice on fitting follows the word on a hidden stroke" with scenarios {
  with_tool(() => {
    result = run_command("", input: "engine\ndining size 700\nvia A")
    expect result.exit_code == 0 and result.stderr.lines().size == 3
    expect result.stderr.starts_with(
      "{word_on_hiding(2, "A")}A word from the conductor: we run off"
    )
  })
}

// Prints each move on a bare sheet of its own, and gives each dot of the last to the first move
// that has it. Returns what the conductor should say of that.
fn due_word_on_hiding(source: Str) -> Text {
  journey = parser.parse(source)
  moves = travel.moves(journey)
  sheets = moves.map(move => halftone.print([move]))
  last = moves.size - 1
  var taken = List.filled(moves.size, 0)
  for row in 0..halftone.row_count {
    for column in 0..halftone.column_count {
      if sheets[last].dot(row, column) is none { continue }
      first = sheets.find_where(sheet => sheet.dot(row, column) is not none) else panic("one has")
      taken[first] += 1
    }
  }

  if taken.sum() == 0 or taken[last] > 0 { return "" }
  most = taken.find_where(count => count == taken.max()) else panic("one took the most")
  word_on_hiding(moves[most].position + 1, journey.route[moves[most].leg % journey.route.size].name)
}

// Figures pile up on the last stroke, or just miss a dot of it.
test "the conductor calls the last stroke hidden exactly when it is, even at the sheet's edge" (
  huddle: Huddle,
) with scenarios {
  source = huddle.source(reach: 8)
  with_tool(() => {
    result = run_command("-o old.svg", input: source)
    expect result.exit_code == 0
    expect result.stderr.cut_text("A word from the conductor: we run off").0
      == due_word_on_hiding(source)
  })
}
