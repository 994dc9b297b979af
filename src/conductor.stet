// The conductor's notes: everything that's said to the author about a program.
import unicode
import ./journey { Departure, Journey, longest_train }
import ./parser { Mistake }
import ./travel { Turn }

// The fewest letters to add, drop or change to turn one word into the other.
fn edit_distance(typed: [u8], known: [u8]) -> Int {
  var row = List.filled_by(known.size + 1, at => Int(at))
  for letter in typed {
    var diagonal = row[0]
    row[0] += 1
    for at, wanted in known {
      changed = diagonal + (if letter == wanted { 0 } else { 1 })
      diagonal = row[at + 1]
      row[at + 1] = min(changed, min(row[at], diagonal) + 1)
    }
  }

  row[known.size]
}

fn likely_meant(typed: Str, choices: [Text], is_before_name: Bool) -> Text? {
  lower = typed.lower_ascii()

  // `like` only helps before a name, and where it doesn't belong, it's no slip for another word.
  guesses =
    choices.filter(choice => if choice == "like" { is_before_name } else { lower != "like" })

  // "ink" never wins a tie. It's as close to "liek" as "like" is, and too short to be offered.
  closest = try guesses.min_by(choice => (edit_distance(lower, choice), choice == "ink"))
  if edit_distance(lower, closest) <= min(closest.size / 2, 2) { closest } else { none }
}

fn offer(
  typed: Str,
  choices: [Text],
  could_be_name: Bool = false,
  is_before_name: Bool = false,
) -> Text {
  if likely_meant(typed, choices, is_before_name) is some(meant) {
    return "Might you have meant \"{meant}\"?"
  }

  if choices.is_empty() { return "A name of several words travels in double quotes." }
  listed = "May I offer you one of these: {choices.join(", ")}?"
  if not could_be_name { return listed }
  "{listed} If it's a name, or part of one, the whole name travels in \"double quotes\"."
}

// Keeps a program's own text from acting on the terminal.
fn legible(text: Str) -> Text {
  var shown = ""
  for character in text.chars {
    shown.push_char(match character {
      '\t' => ' '
      _ if parser.is_smudge(character) => '\u{fffd}'
      else => character
    })
  }

  shown
}

fn remark(mistake: Mistake) -> Text {
  typed = legible(mistake.word.text)
  word = if mistake.word.is_quoted() { typed } else { "\"{typed}\"" }
  match mistake.problem {
    :unknown_line(_) | :unknown_setting(_, _, _, _) | :not_a_number if mistake.word.is_quoted() => "Pardon me, but {word} is in quotes. Those are only for a name, which comes second on its line or after \"like\"."
    :unknown_line(choices) =>
      "Pardon me, but we have no {word} on this railway. {offer(typed, choices)}"
    :unknown_setting(owner, choices, could_be_name, is_before_name) => "Pardon me, but {word} doesn't go with \"{owner}\". {offer(typed, choices, could_be_name, is_before_name)}"
    :said_twice => "Pardon me, but I already have a {word} from you. Would you keep just one?"
    :missing_number => "Pardon me, but {word} is expecting a number. Would you put one after it?"
    :not_a_number => "Forgive me, but I can't read {word} as a number. 40 or 12.5 would do nicely."
    :out_of_range(setting, low, high) => "I'm sorry, but \"{setting}\" only runs from {low} to {high}. Could you bring {word} within that?"
    :missing_name => "Pardon me, but I need a name for the timetable here. Would you give me one?"
    :unclosed_name => "Excuse me, but this name has been left open. Would you close it with a \"?"
    :smudged_name => "Forgive me, but this name is smudged. Would you write it in UTF-8, with no control characters?"
    :missing_lender => "Pardon me, but {word} is expecting a carriage's name in double quotes. Would you put one after it?"
    :unknown_lender => "Pardon me, but I can't find a carriage called {word}. Would you check the name, capitals and all?"
    :like_itself => "Forgive me, but being like {word} makes this carriage like itself. Would you give it settings of its own instead?"
    :lender_behind => "I'm sorry, but {word} is further back, and a carriage may only borrow from one ahead of it. Would you move {word} forward, or write the numbers out?"
    :no_train => "Good evening. I can't find a train here. Might we begin with the word \"engine\"?"
    :engine_not_first =>
      "I'm sorry, but {word} has nothing to pull it. Would you put an \"engine\" in front?"
    :second_engine => "I'm sorry, but we run with a single engine. Might a \"sleeper\" do instead?"
    :too_long => "I'm sorry, but a train may have {longest_train.with_commas()} vehicles at most, counting the engine. Would you end it before this {word}?"
    :no_route => "Pardon me, but the train has nowhere to go after {word}. Would you add a line such as \"via Bohemia\"?"
    :never_reached(count) => "I'm sorry, but this train runs out after {count.with_noun("country", "countries")}, before {word}. Would you add a carriage, or shorten the route?"
    :overgrown =>
      "I'm sorry, but the train {word} here until no number can hold it. Could it grow more gently?"
  }
}

// Shows the line that has the mistake, underlines the word, and says what would help.
pub fn note(file_name: Str, source: Str, mistake: Mistake) -> Text {
  proved require mistake.points_into(source)
  claim terminates
  claim never panics

  // The note opens with the word's line and column. A column counts characters, from 1.
  claim if mistake.word.stands_in(source) {
    column = source.lines()[mistake.word.line - 1][..mistake.word.start].char_count() + 1
    result.starts_with("{legible(file_name)}:{mistake.word.line}:{column}: ")
  }

  word = mistake.word
  line = if word.text.is_empty() { "" } else { source.lines()[word.line - 1] }
  before = line[..word.start]
  margin = "  {word.line} | "
  indent = " ".repeat(margin.size + unicode.display_width(legible(before)))
  underline = "^".repeat(max(unicode.display_width(legible(word.text)), 1))
  """
    {legible(file_name)}:{word.line}:{before.char_count() + 1}: a note from the conductor

    {margin}{legible(line)}
    {indent}{underline}
    {remark(mistake)}
    """
}

// Carriages are numbered from 1, as in the timetable.
pub fn hidden_ending(journey: Journey, hider: Turn) -> Text {
  place = "No. {hider.position + 1} in {journey.country(hider.leg).name}"
  "A word from the conductor: the engine's last stroke is hidden behind {place}."
}

// This isn't a mistake, since the author may have meant to crop the picture.
pub fn off_the_sheet(better: Departure) -> Text {
  Departure { x, y, facing, scale } = better
  """
    A word from the conductor: we run off the edge of the sheet. Should you wish to see it all, try
      from x {x} y {y} facing {facing} scale {scale}
    """
}
