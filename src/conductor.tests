fn note_on(source: Str) -> Text {
  _ = parser.parse(source) catch e { return note("owl.train", source, e) }
  panic("the program has no mistake")
}

fn remark_on(source: Str) -> Text { note_on(source).lines().last() else "" }

test "a note underlines the word, and guesses what was meant" {
  expect note_on("engine\n  slepper long 80\n") == """
    owl.train:2:3: a note from the conductor

      2 |   slepper long 80
            ^^^^^^^
    Pardon me, but we have no "slepper" on this railway. Might you have meant "sleeper"?
    """
}

test "the underline allows for tabs, accents and wide letters" {
  expect note_on("via\t\"é日本\" turns 400").lines()[..4] == [
    "owl.train:1:17: a note from the conductor",
    "",
    "  1 | via \"é日本\" turns 400",
    "                        ^^^",
  ]
}

test "a note doesn't pass on control characters" {
  expect not note_on("\u{1b}[31m # \u{7}").chars.any(c => c is '\u{1b}' | '\u{7}')
}

expect note_on("").starts_with("owl.train:1:1: ")
expect remark_on("Engine").ends_with("Might you have meant \"engine\"?")
expect remark_on("engine\nmail lnog 5").ends_with("Might you have meant \"long\"?")
expect remark_on("engine colour 5").ends_with("May I offer you one of these: long, size?")
expect remark_on("train Night Owl").ends_with("travels in double quotes.")
expect remark_on("engine\nvia A\nvia B").contains("after 1 country, before \"B\"")

test "any text is either a journey or gets a note" (source: Text) {
  _ = parser.parse(source) catch e {
    expect note("owl.train", source, e).lines().size == 5
    return
  }
}
