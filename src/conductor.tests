import ./journey { Stock }
import ./programs { Cars, Lands }
import ./words

fn note_on(source: Str) -> Text {
  _ = parser.parse(source) catch e { return note("owl.train", source, e) }
  panic("the program has no mistake")
}

fn remark_on(source: Str) -> Text { note_on(source).lines().last() else "" }

test "a note underlines the word, and guesses what was meant" {
  expect note_on("engine\n  slepper long 80\n") == """
    owl.train:2:3: a note from the conductor

      2 |   slepper long 80
            ^^^^^^^
    Pardon me, but we have no "slepper" on this railway. Might you have meant "sleeper"?
    """
}

test "the underline allows for tabs, accents and wide letters" {
  expect note_on("via\t\"é日本\" turns 400").lines()[..4] == [
    "owl.train:1:17: a note from the conductor",
    "",
    "  1 | via \"é日本\" turns 400",
    "                        ^^^",
  ]
}

test "a wide space is one column, and the underline still stands beneath its word" {
  expect note_on("\u{a0}engine\u{3000}oops").lines()[..4] == [
    "owl.train:1:9: a note from the conductor",
    "",
    "  1 | \u{a0}engine\u{3000}oops",
    "               ^^^^",
  ]
}

test "a note doesn't pass on control characters" {
  expect not note_on("\u{1b}[31m # \u{7}").chars.any(c => c is '\u{1b}' | '\u{7}')
}

expect note_on("").starts_with("owl.train:1:1: ")
expect remark_on("Engine").ends_with("Might you have meant \"engine\"?")
expect remark_on("engine\nmail lnog 5").ends_with("Might you have meant \"long\"?")
expect remark_on("engine colour 5").ends_with("one of these: long, size?{on_quotes}")
expect remark_on("train Night Owl").ends_with("travels in double quotes.")
expect remark_on("engine\nvia A\nvia B").contains("after 1 country, before \"B\"")

test "a slip for `like` is recognized, and those for other settings still are" {
  (typed, meant) =
    each(("lik", "like"), ("Like", "like"), ("liek", "like"), ("lize", "size"), ("link", "ink"))
  expect remark_on("engine\nmail {typed} \"W\"").ends_with("Might you have meant \"{meant}\"?")
}

// "via" is too short to be guessed from two letters away.
test "a line's first word is guessed only if the first of the closest keywords is close enough" {
  expect guess_on("vin") == "via" and guess_on("trin") == "train" and guess_on("vrin") is none
}

test "with no name after it, a slip is guessed among the other settings" {
  (typed, meant) =
    each(("lize", "size"), ("link", "ink"), ("Mike", "size"), ("lise", "size"), ("line", "long"))
  expect guess_on("engine\nmail {typed}") == meant
  expect guess_on("engine\nmail {each("lik", "Like", "liek")}") is none
}

test "`like` isn't guessed without a name to follow it, or taken for a slip itself" {
  (source, settings) = each(
    ("engine\nsleeper Alice\nvia A\n", "long, bend, size, ink, like"),
    ("engine\ndining ikn 4\nvia A\n", "long, bend, size, ink, like"),
    ("engine like \"W\"\ndining \"W\"\nvia A\n", "long, size"),
  )

  expect remark_on(source).ends_with("\". May I offer you one of these: {settings}?{on_quotes}")
}

// A setting with up to two letters added, dropped or changed.
fn slip(setting: Str, edits: [(u8, u8?, Bool)]) -> Text {
  var letters = copy setting.bytes
  for (place, letter, is_added) in edits.first_items(2) {
    at = Int(place) % letters.size
    if not is_added { _ = letters.remove(at) }
    if letter is some(choice) { letters.insert(at, "likeLsznaA"[Int(choice) % 10]) }
  }

  letters.utf8_lossy()
}

fn guess_on(source: Str) -> Text? {
  _ = parser.parse(source) catch _ {
    return "{try remark_on(source).cut_text("Might you have meant \"").1?.cut('"').0}"
  }

  none
}

test "taking a guess of `like` mends the line, and a guess of anything else is never for `like`" (
  edits: List<(u8, u8?, Bool)>,
) {
  lender = "engine \"W\"\n"
  for setting in ["like", "Like", "size", "ink", "long"] {
    typed = slip(setting, edits)
    for start in ["{lender}mail", "{lender}mail bend 1", "engine", "{lender}via B", "from", ""] {
      for rest in ["", " 4", " W", " 4 \"W\"", " # \"W\"", " \"W\"", "\"W\" ink 2"] {
        around = "{start} _{rest}\nvia A"
        guess = guess_on(around.replace("_", typed)) else continue
        if guess == "like" {
          expect parser.parse(around.replace("_", guess)).train[1].act.size == 5
        } else {
          expect typed.lower_ascii() != "like"
        }
      }
    }
  }
}

test "a note doesn't offer the very word that it refuses" {
  expect not remark_on("\"engine\"").contains("Might you have meant \"engine\"?")
}

test "whichever keyword or number is put in quotes, the note blames it and its quotes" {
  lines: List<Text> = [
    "train \"A\"",
    "from x 1 y 2 facing 3 scale 4",
    "engine \"B\" long 5 size 6",
    "mail \"C\" bend 7 ink 8",
    "via \"D\" mirrors shrinks 9 grows 10 turns 11 rattles 12",
  ]

  for index, line in lines {
    for word in words.of_line(line, index + 1).filter(word => not word.is_quoted()) {
      var marked = copy lines
      marked[index].insert(word.start + word.text.size, "\"")
      marked[index].insert(word.start, "\"")
      source = marked.join("\n")
      expect note_on(source).starts_with("owl.train:{word.line}:{word.start + 1}: ")
      expect remark_on(source).starts_with("Pardon me, but \"{word.text}\" is in quotes")
    }
  }
}

test "a name that has lost its `like` hears where names may stand" {
  expect remark_on("engine\ndining \"Whorl\"\ndining \"B\" \"Whorl\"\nvia A\n")
    == "Pardon me, but \"Whorl\" is in quotes. Those are only for a name, which comes second on its line or after \"like\"."
}

// Each word in turn gives way to a name, and the parser says where that's allowed.
test "wherever the note on stray quotes is given, it lists just the places where a name may stand" {
  lines: List<Text> = [
    "train T",
    "from x 1",
    "engine \"A\" long 5",
    "mail \"B\" ink 8 like \"A\" bend 7",
    "via C mirrors turns 11",
  ]

  var places = List<Text>(), remarks = List<Text>()
  for index, line in lines {
    texts = line.words().map(word => "{word}")
    for at in 0..texts.size {
      var changed = copy lines
      changed[index] = (texts[..at] + ["\"A\""] + texts[at + 1..]).join(" ")
      source = changed.join("\n")
      _ = parser.parse(source) catch _ {
        remarks.push(remark_on(source))
        continue
      }

      places.push_unique(if at == 1 { "second on its line" } else { "after \"{texts[at - 1]}\"" })
    }
  }

  expect not remarks.is_empty()
  for said in remarks {
    expect said.ends_with("a name, which comes {places.join(" or ")}.")
  }
}

const on_quotes = " If it's a name, or part of one, the whole name travels in \"double quotes\"."

test "a name without its quotes gets a word about them" {
  expect remark_on("engine\nvia Upper Moravia")
    == "Pardon me, but \"Moravia\" doesn't go with \"via\". May I offer you one of these: mirrors, shrinks, grows, turns, rattles?{on_quotes}"
  expect remark_on("engine\nsleeper Morpheus\nvia A")
    == "Pardon me, but \"Morpheus\" doesn't go with \"sleeper\". May I offer you one of these: long, bend, size, ink, like?{on_quotes}"
  expect remark_on("engine\nsleeper lnog 80\nvia A").ends_with("Might you have meant \"long\"?")
}

test "the word about quotes follows the list of settings just where a name could go on" {
  vehicle = each(Stock.all).name
  (start, could_be_name) = each(
    ("{vehicle}", true),
    ("{vehicle} \"Owl\"", false),
    ("{vehicle} size 5", false),
    ("via Upper", true),
    ("via {vehicle}", true),
    ("via \"Upper\"", false),
    ("via Upper mirrors", false),
    ("via Upper turns 5", false),
    ("from", false),
    ("from x 5", false),
  )

  stray = each("Moravia", "Föhnland", "1927")
  source =
    "{if vehicle == "engine" { "" } else { "engine" }}\n{start} {stray}{each("", " Express")}"
  expect note_on(source).starts_with("owl.train:2:{start.size + 2}: ")
  expect remark_on(source).contains("May I offer you one of these: ")
  expect remark_on(source).ends_with(if could_be_name { "?{on_quotes}" } else { "?" })
}

test "a note that doesn't list the settings has no word about missing quotes" {
  source =
    each("engine Sise", "via Upper Mirror", "engine\nMorpheus", "via A \"B\"", "train Night Owl")
  expect not remark_on(source).contains("If it's a name")
}

test "any text is either a journey or gets a note" (source: Text) {
  _ = parser.parse(source) catch e {
    expect note("owl.train", source, e).lines().size == 5
    return
  }
}

test "each problem has its own remark" {
  (source, wanted) = each(
    ("engine long 1 long 2", "Pardon me, but I already have a \"long\" from you."),
    ("engine size", "Pardon me, but \"size\" is expecting a number."),
    ("engine long far", "Forgive me, but I can't read \"far\" as a number."),
    (
      "via A turns 400",
      "I'm sorry, but \"turns\" only runs from -360 to 360. Could you bring \"400\"",
    ),
    ("via", "Pardon me, but I need a name for the timetable here."),
    ("via \"Far", "Excuse me, but this name has been left open."),
    ("via A\u{7}", "Forgive me, but this name is smudged."),
    (
      "engine\nmail like",
      "Pardon me, but \"like\" is expecting a carriage's name in double quotes.",
    ),
    ("engine\nmail like \"A\"", "Pardon me, but I can't find a carriage called \"A\"."),
    (
      "engine\nmail \"A\" like \"A\"",
      "Forgive me, but being like \"A\" makes this carriage like itself.",
    ),
    ("engine\nmail like \"A\"\ntank \"A\"\nvia B", "I'm sorry, but \"A\" is further back,"),
    ("via A", "Good evening. I can't find a train here."),
    ("mail", "I'm sorry, but \"mail\" has nothing to pull it."),
    ("engine\nengine", "I'm sorry, but we run with a single engine."),
    ("engine\ntank", "Pardon me, but the train has nowhere to go after \"tank\"."),
    ("engine\n{"mail\n".repeat(30)}via A grows 1000000", "I'm sorry, but the train \"grows\" here"),
  )

  expect remark_on(source).starts_with(wanted)
}

// Names, each with the count of its characters and its width on a terminal.
const awkward_names: List<(Text, Int, Int)> = [
  ("Alba", 4, 4),
  ("\"# é\"", 5, 5),
  ("日本", 2, 4),
  ("e\u{301}", 2, 1),
  ("🚂", 1, 2),
]

type Few = Int where 0 <= it < 12

test "wherever a stray word is put, the note gives its place and underlines all of it" (
  lines_above: Few,
  indent: Few,
  name_choice: u8,
  stray_choice: u8,
  has_tabs: Bool,
  has_returns: Bool,
) {
  (name, name_length, name_width) = awkward_names[Int(name_choice) % awkward_names.size]
  (stray, _, stray_width) = awkward_names[Int(stray_choice) % awkward_names.size]
  gap = if has_tabs { "\t" } else { " " }
  ending = if has_returns { "\r\n" } else { "\n" }
  above = List.filled_by(lines_above, at => ["mail", "", "# é"][at % 3] + ending).join("")
  line = "{gap.repeat(indent)}via{gap}{name} {stray} mirrors # {stray}"
  margin = "  {lines_above + 2} | "
  expect note_on("engine{ending}{above}{line}{ending}oops").lines()[..4] == [
    "owl.train:{lines_above + 2}:{indent + name_length + 6}: a note from the conductor",
    "",
    margin + line.replace("\t", " "),
    " ".repeat(margin.size + indent + name_width + 5) + "^".repeat(stray_width),
  ]
}

// The journey, which is all that the picture and the log depend on, or its note's place and remark.
fn reading(source: Str) -> (Journey?, Text) {
  journey = parser.parse(source) catch _ {
    return (none, "{note_on(source).lines()[0]} {remark_on(source)}")
  }

  (journey, "")
}

test "no kind of space outside quotes changes the journey, or the place and remark of a note" (
  cars: Cars,
  lands: Lands,
  choices: List<u8>,
  slip: (u8, u8)?,
) {
  route = programs.route(lands, cars)
  source = """
      train "A\u{a0}B\u{3000}" # a b
    \u{20}
    from  x 5 y 6\u{20}
     engine "É" long 7
    tank like "É"
    {programs.train(cars)} via Bohemia mirrors
    {route}
    """

  var parts = source.split(' ').map(part => "{part}")
  if slip is some((place, kind)) {
    parts.insert(Int(place) % parts.size, ["oops", "like", "size", "7", "#"][Int(kind) % 5])
  }

  plain = parts.join(" ")
  expect slip is not none or reading(plain).0?.title == "A\u{a0}B\u{3000}"
  expect reading(programs.respaced(plain, choices)) == reading(plain)
}
