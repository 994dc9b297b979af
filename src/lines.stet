// Reads the words that follow a line's keyword: its names and its settings.
part of parser

// What a setting is followed by.
type Operand = number(low: F64, high: F64) | name | nothing

// The words that may follow the start of a line.
table Setting | operand: Operand {
  long        | :number(0, 1_000_000)
  bend        | :number(-360, 360)
  size        | :number(0, 1_000_000)
  ink         | :number(0, 100)
  like        | :name
  mirrors     | :nothing
  shrinks     | :number(0, 100)
  grows       | :number(0, 1_000_000)
  turns       | :number(-360, 360)
  rattles     | :number(0, 100)
  x           | :number(-1_000_000, 1_000_000)
  y           | :number(-1_000_000, 1_000_000)
  facing      | :number(-360, 360)
  scale       | :number(0, 1_000_000)
}

// The engine's stroke is always straight, and in full ink.
const engine_settings: List<Setting> = [:long, :size]
const carriage_settings: List<Setting> = [:long, :bend, :size, :ink, :like]
const customs: List<Setting> = [:mirrors, :shrinks, :grows, :turns, :rattles]
const departure_settings: List<Setting> = [:x, :y, :facing, :scale]

// A setting that a line has. `number` is none if the setting doesn't take one.
data Given { setting: Setting, word: Word, number: F64? = none, lender: Lender? = none }

fn word_for(given: [Given], setting: Setting) -> Word? {
  given.first_where(each => each.setting == setting)?.word
}

fn is_given(given: [Given], setting: Setting) -> Bool { given.any(each => each.setting == setting) }

fn number_for(given: [Given], setting: Setting) -> F64? {
  given.first_where(each => each.setting == setting)?.number
}

fn lender_of(given: [Given]) -> Lender? { given.first_where(each => each.setting == :like)?.lender }

fn read_number(word: Word, setting: Setting, low: F64, high: F64) -> F64 {
  value = word.text.to_float() else fail mistake(word, :not_a_number)
  if value.is_nan() { fail mistake(word, :not_a_number) }
  if not (low <= value <= high) { fail mistake(word, :out_of_range(setting.name, low, high)) }
  value
}

// With `could_start_with_name`, the first word stands where a name's quotes may have been left off.
fn read_settings(
  head: Word,
  words: [Word],
  allowed: [Setting],
  could_start_with_name: Bool,
) -> List<Given> {
  claim if fails Mistake(found) { words.has(found.word) and found.problem != :too_long }
  claim if succeeds {
    every each in result {
      words.has(each.word) and if each.lender is some(lender) { words.has(lender.word) }
    }
  }

  claim if succeeds {
    every setting: Setting { is_read(result, texts_of(words), setting) }
  }

  var given = List<Given>(), at: Size = 0
  while at < words.size {
    invariant at <= words.size
    invariant every setting: Setting { is_read(given, texts_of(words)[..at], setting) }

    word = words[at]
    setting = allowed.first_where(each => each.name == word.text) else {
      slot = Slot {
        keyword: head.text,
        settings: allowed.map(each => "{each.name}"),
        could_be_name: could_start_with_name and at == 0,
        is_before_name: words.get(at + 1) is some(next) and next.is_quoted(),
      }

      fail mistake(word, :unknown_setting(slot))
    }

    if is_given(given, setting) { fail mistake(word, :said_twice) }
    match setting.operand {
      :nothing => {
        given.push(Given { setting, word })
        at += 1
      }
      :name => {
        given.push(Given { setting, word, lender: read_lender(word, words[at + 1..]) })
        at += 2
      }
      :number(low, high) => {
        number = words.get(at + 1) else fail mistake(word, :missing_number)

        // On a line that can't have it, `like` is a word like any other.
        if Setting.from_name(number.text) is some(next) and (next != :like or allowed.has(next)) {
          fail mistake(word, :missing_number)
        }

        given.push(Given { setting, word, number: read_number(number, setting, low, high) })
        at += 2
      }
    }
  }

  given
}

// U+FFFD stands where the file wasn't UTF-8.
pub fn is_smudge(character: Char) -> Bool {
  character.is_unsafe_to_print() or character is '\t' | '\u{fffd}'
}

fn read_name(word: Word) -> Text {
  claim if succeeds { result.bytes == name_in(word.text) }

  name = if word.is_quoted() {
    word.text.trim_prefix("\"").strip_suffix("\"") else fail mistake(word, :unclosed_name)
  } else {
    word.text[..]
  }

  if name.is_blank() { fail mistake(word, :missing_name) }
  if name.char_list().any(is_smudge) { fail mistake(word, :smudged_name) }
  name.trim()
}

// A country, with the words that a later note about it would point to.
data Stop { country: Country, name: Word, growth: Word? }

spec fn Stop.stands_in(self, source: Str) -> Bool {
  @name.stands_in(source) and if @growth is some(word) { word.stands_in(source) }
}

fn read_stop(via: Word, words: [Word]) -> Stop {
  claim if succeeds { describes_country(texts_of(words), result.country) }
  claim if fails Mistake(found) { found.word == via or words.has(found.word) }
  claim if succeeds {
    words.has(result.name) and if result.growth is some(word) { words.has(word) }
  }

  name_word = words.first() else fail mistake(via, :missing_name)
  if customs.any(custom => custom.name == name_word.text) { fail mistake(via, :missing_name) }
  name = read_name(name_word)
  given = read_settings(via, words[1..], customs, not name_word.is_quoted())
  shrinking = 1 - (number_for(given, :shrinks) else 0) / 100
  growing = 1 + (number_for(given, :grows) else 0) / 100
  country = Country {
    name,
    mirrors: is_given(given, :mirrors),
    zoom: shrinking * growing,
    turn: number_for(given, :turns) else 0,
    rattle: (number_for(given, :rattles) else 0) / 100,
  }

  Stop { country, name: name_word, growth: word_for(given, :grows) }
}

// Only a carriage that's `ahead` may lend, or changing it would alter what was drawn before it. If
// the line needs a setting from any other, the name after `like` is returned too, to be blamed.
fn read_carriage(stock: Stock, head: Word, words: [Word], ahead: [Carriage]) -> (Carriage, Word?) {
  claim if succeeds {
    result.0.act.stock == stock and match result.1 {
      some(unmet) => words.has(unmet)
      none => describes_carriage(texts_of(words), ahead, result.0)
    }
  }

  is_named = words.first() is some(first) and first.is_quoted()
  name: Text? = if is_named { read_name(words[0]) } else { none }
  allowed = if stock == :engine { engine_settings[..] } else { carriage_settings[..] }
  given = read_settings(head, if is_named { words[1..] } else { words }, allowed, not is_named)

  // Each value is the number that follows its setting's name.
  spec settings = if is_named { texts_of(words)[1..] } else { texts_of(words) }
  prove every setting: Setting { is_read(given, settings, setting) }
  prove identical(number_for(given, :long), number_after(settings, "long"))
  prove identical(number_for(given, :bend), number_after(settings, "bend"))
  prove identical(number_for(given, :size), number_after(settings, "size"))
  prove identical(number_for(given, :ink), number_after(settings, "ink"))

  lender = lender_of(given)
  lent = if lender is some(named) {
    ahead.first_where(each => each.name == named.name)?.act
  } else {
    none
  }

  usual = lent else Act.standard(stock)
  act = Act {
    stock,
    long: number_for(given, :long) else usual.long,
    bend: number_for(given, :bend) else usual.bend,
    size: number_for(given, :size) else usual.size,
    ink: number_for(given, :ink) else usual.ink,
  }

  borrows = [Setting.long, :bend, :size, :ink].any(setting => not is_given(given, setting))
  unmet = if borrows and lent is none { lender?.word } else { none }
  (Carriage { act, name, line: head.line }, unmet)
}

fn read_departure(head: Word, words: [Word]) -> Departure {
  claim if succeeds { describes_departure(texts_of(words), result) }

  given = read_settings(head, words, departure_settings, could_start_with_name: false)
  usual = Departure {}
  Departure {
    x: number_for(given, :x) else usual.x,
    y: number_for(given, :y) else usual.y,
    facing: number_for(given, :facing) else usual.facing,
    scale: number_for(given, :scale) else usual.scale,
  }
}

fn read_title(head: Word, words: [Word]) -> Text {
  title = read_name(words.first() else fail mistake(head, :missing_name))
  if words.get(1) is some(extra) { fail mistake(extra, :after_title) }
  title
}
