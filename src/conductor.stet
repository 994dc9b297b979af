// The conductor's notes: everything that's said to the author about a program.
import unicode
import ./journey { Departure, Journey, longest_train }
import ./parser { Mistake, Slot }
import ./travel { Turn }

// The fewest letters to add, drop or change to turn one word into the other.
fn edit_distance(typed: [u8], known: [u8]) -> Int {
  var row = List.filled_by(known.size + 1, at => Int(at))
  for letter in typed {
    var diagonal = row[0]
    row[0] += 1
    for at, wanted in known {
      changed = diagonal + (if letter == wanted { 0 } else { 1 })
      diagonal = row[at + 1]
      row[at + 1] = min(changed, min(row[at], diagonal) + 1)
    }
  }

  row[known.size]
}

// A short word has to be matched more closely, or almost anything would pass for it.
fn is_slip_for(typed: Str, known: Str) -> Bool {
  edit_distance(typed, known) <= min(known.size / 2, 2)
}

// On a tie, this is the first of them.
fn closest(typed: Str, choices: [Text]) -> Text? {
  choices.min_by(choice => edit_distance(typed, choice))
}

// The closest keyword, if it's close enough.
fn guess_keyword(typed: Str, keywords: [Text]) -> Text? {
  keyword = try closest(typed, keywords)
  if is_slip_for(typed, keyword) { keyword } else { none }
}

// `like` only helps before a name, and where it doesn't belong, it's no slip for another word.
fn would_help(setting: Str, typed: Str, slot: Slot) -> Bool {
  if setting == "like" { slot.is_before_name } else { typed != "like" }
}

// The closest of the settings that would help and are close enough.
fn guess_setting(typed: Str, slot: Slot) -> Text? {
  likely = slot.settings.filter(each => would_help(each, typed, slot) and is_slip_for(typed, each))
  closest(typed, likely)
}

fn ask_about(guess: Str) -> Text { "Might you have meant \"{guess}\"?" }

fn offer_all(choices: [Text]) -> Text { "May I offer you one of these: {choices.join(", ")}?" }

fn offer_keyword(typed: Str, keywords: [Text]) -> Text {
  if guess_keyword(typed.lower_ascii(), keywords) is some(guess) { return ask_about(guess) }
  offer_all(keywords)
}

fn offer_setting(typed: Str, slot: Slot) -> Text {
  if guess_setting(typed.lower_ascii(), slot) is some(guess) { return ask_about(guess) }
  listed = offer_all(slot.settings)
  if not slot.could_be_name { return listed }
  "{listed} If it's a name, or part of one, the whole name travels in \"double quotes\"."
}

// Keeps a program's own text from acting on the terminal.
fn legible(text: Str) -> Text {
  var shown = ""
  for character in text.chars {
    shown.push_char(match character {
      '\t' => ' '
      _ if parser.is_smudge(character) => '\u{fffd}'
      else => character
    })
  }

  shown
}

fn remark(mistake: Mistake) -> Text {
  typed = legible(mistake.word.text)
  word = if mistake.word.is_quoted() { typed } else { "\"{typed}\"" }
  match mistake.problem {
    :unknown_line(_) | :unknown_setting(_) | :after_title | :not_a_number
      if mistake.word.is_quoted() => "Pardon me, but {word} is in quotes. Those are only for a name, which comes second on its line or after \"like\"."
    :unknown_line(keywords) =>
      "Pardon me, but we have no {word} on this railway. {offer_keyword(typed, keywords)}"
    :unknown_setting(slot) =>
      "Pardon me, but {word} doesn't go with \"{slot.keyword}\". {offer_setting(typed, slot)}"
    :after_title => "Pardon me, but {word} doesn't go with \"train\". A name of several words travels in double quotes."
    :said_twice => "Pardon me, but I already have a {word} from you. Would you keep just one?"
    :missing_number => "Pardon me, but {word} is expecting a number. Would you put one after it?"
    :not_a_number => "Forgive me, but I can't read {word} as a number. 40 or 12.5 would do nicely."
    :out_of_range(setting, low, high) => "I'm sorry, but \"{setting}\" only runs from {low} to {high}. Could you bring {word} within that?"
    :missing_name => "Pardon me, but I need a name for the timetable here. Would you give me one?"
    :unclosed_name => "Excuse me, but this name has been left open. Would you close it with a \"?"
    :smudged_name => "Forgive me, but this name is smudged. Would you write it in UTF-8, with no control characters?"
    :missing_lender => "Pardon me, but {word} is expecting a carriage's name in double quotes. Would you put one after it?"
    :unknown_lender => "Pardon me, but I can't find a carriage called {word}. Would you check the name, capitals and all?"
    :like_itself => "Forgive me, but being like {word} makes this carriage like itself. Would you give it settings of its own instead?"
    :lender_behind => "I'm sorry, but {word} is further back, and a carriage may only borrow from one ahead of it. Would you move {word} forward, or write the numbers out?"
    :no_train => "Good evening. I can't find a train here. Might we begin with the word \"engine\"?"
    :engine_not_first =>
      "I'm sorry, but {word} has nothing to pull it. Would you put an \"engine\" in front?"
    :second_engine => "I'm sorry, but we run with a single engine. Might a \"sleeper\" do instead?"
    :too_long => "I'm sorry, but a train may have {longest_train.with_commas()} vehicles at most, counting the engine. Would you end it before this {word}?"
    :no_route => "Pardon me, but the train has nowhere to go after {word}. Would you add a line such as \"via Bohemia\"?"
    :never_reached(count) => "I'm sorry, but this train runs out after {count.with_noun("country", "countries")}, before {word}. Would you add a carriage, or shorten the route?"
    :overgrown =>
      "I'm sorry, but the train {word} here until no number can hold it. Could it grow more gently?"
  }
}

// Shows the line that has the mistake, underlines the word, and says what would help.
pub fn note(file_name: Str, source: Str, mistake: Mistake) -> Text {
  proved require mistake.points_into(source)
  claim terminates
  claim never panics

  // The note opens with the word's line and column. A column counts characters, from 1.
  claim if mistake.word.stands_in(source) {
    column = source.lines()[mistake.word.line - 1][..mistake.word.start].char_count() + 1
    result.starts_with("{legible(file_name)}:{mistake.word.line}:{column}: ")
  }

  word = mistake.word
  line = if word.text.is_empty() { "" } else { source.lines()[word.line - 1] }
  before = line[..word.start]
  margin = "  {word.line} | "
  indent = " ".repeat(margin.size + unicode.display_width(legible(before)))
  underline = "^".repeat(max(unicode.display_width(legible(word.text)), 1))
  """
    {legible(file_name)}:{word.line}:{before.char_count() + 1}: a note from the conductor

    {margin}{legible(line)}
    {indent}{underline}
    {remark(mistake)}
    """
}

// Carriages are numbered from 1, as in the timetable.
pub fn hidden_ending(journey: Journey, hider: Turn) -> Text {
  place = "No. {hider.position + 1} in {journey.country(hider.leg).name}"
  "A word from the conductor: the engine's last stroke is hidden behind {place}."
}

// This isn't a mistake, since the author may have meant to crop the picture.
pub fn off_the_sheet(better: Departure) -> Text {
  Departure { x, y, facing, scale } = better
  """
    A word from the conductor: we run off the edge of the sheet. Should you wish to see it all, try
      from x {x} y {y} facing {facing} scale {scale}
    """
}
