// Reads the words that follow a line's keyword: its names and its settings.
part of parser

// What a setting is followed by.
type Operand = number(low: F64, high: F64) | name | nothing

// The words that may follow the start of a line.
table Setting | operand: Operand {
  long        | :number(0, 1_000_000)
  bend        | :number(-360, 360)
  size        | :number(0, 1_000_000)
  ink         | :number(0, 100)
  like        | :name
  mirrors     | :nothing
  shrinks     | :number(0, 100)
  grows       | :number(0, 1_000_000)
  turns       | :number(-360, 360)
  rattles     | :number(0, 100)
  x           | :number(-1_000_000, 1_000_000)
  y           | :number(-1_000_000, 1_000_000)
  facing      | :number(-360, 360)
  scale       | :number(0, 1_000_000)
}

// The engine's stroke is always straight, and in full ink.
const engine_settings: List<Setting> = [:long, :size]
const carriage_settings: List<Setting> = [:long, :bend, :size, :ink, :like]
const customs: List<Setting> = [:mirrors, :shrinks, :grows, :turns, :rattles]
const departure_settings: List<Setting> = [:x, :y, :facing, :scale]

// A setting that a line has. `number` is none if the setting doesn't take one.
data Given { setting: Setting, word: Word, number: F64? = none }

fn word_for(given: [Given], setting: Setting) -> Word? {
  given.first_where(each => each.setting == setting)?.word
}

fn is_given(given: [Given], setting: Setting) -> Bool { given.any(each => each.setting == setting) }

fn number_for(given: [Given], setting: Setting) -> F64? {
  given.first_where(each => each.setting == setting)?.number
}

fn read_number(word: Word, setting: Setting, low: F64, high: F64) -> F64 {
  value = word.text.to_float() else fail mistake(word, :not_a_number)
  if value.is_nan() { fail mistake(word, :not_a_number) }
  if not (low <= value <= high) { fail mistake(word, :out_of_range(setting.name, low, high)) }
  value
}

// With `could_start_with_name`, the first word stands where a name's quotes may have been left off.
// The name after `like` is left for `read_vehicle`.
fn read_settings(
  head: Word,
  words: [Word],
  allowed: [Setting],
  could_start_with_name: Bool,
) -> List<Given> {
  claim if fails Mistake(found) { words.has(found.word) and found.problem != :too_long }
  claim if succeeds {
    every each in result { words.has(each.word) }
  }

  claim if succeeds {
    every setting: Setting { is_read(result, texts_of(words), setting) }
  }

  var given = List<Given>(), at: Size = 0
  while at < words.size {
    invariant at <= words.size
    invariant every setting: Setting { is_read(given, texts_of(words)[..at], setting) }

    word = words[at]
    is_before_name = words.get(at + 1) is some(next) and next.is_quoted()
    setting = allowed.first_where(each => each.name == word.text) else {
      slot = Slot {
        keyword: head.text,
        settings: allowed.map(each => "{each.name}"),
        could_be_name: could_start_with_name and at == 0,
        is_before_name,
      }

      fail mistake(word, :unknown_setting(slot))
    }

    if is_given(given, setting) { fail mistake(word, :said_twice) }
    match setting.operand {
      :nothing => {
        given.push(Given { setting, word })
        at += 1
      }
      :name => {
        if not is_before_name { fail mistake(word, :missing_lender) }
        given.push(Given { setting, word })
        at += 2
      }
      :number(low, high) => {
        number = words.get(at + 1) else fail mistake(word, :missing_number)

        // On a line that can't have it, `like` is a word like any other.
        if Setting.from_name(number.text) is some(next) and (next != :like or allowed.has(next)) {
          fail mistake(word, :missing_number)
        }

        given.push(Given { setting, word, number: read_number(number, setting, low, high) })
        at += 2
      }
    }
  }

  given
}

// U+FFFD stands where the file wasn't UTF-8.
pub fn is_smudge(character: Char) -> Bool {
  character.is_unsafe_to_print() or character is '\t' | '\u{fffd}'
}

fn read_name(word: Word) -> Text {
  claim if succeeds { result.bytes == name_in(word.text) }

  name = if word.is_quoted() {
    word.text.trim_prefix("\"").strip_suffix("\"") else fail mistake(word, :unclosed_name)
  } else {
    word.text[..]
  }

  if name.is_blank() { fail mistake(word, :missing_name) }
  if name.char_list().any(is_smudge) { fail mistake(word, :smudged_name) }
  name.trim()
}

// A country, with the words that a later note about it would point to.
data Stop { country: Country, name: Word, growth: Word? }

spec fn Stop.stands_in(self, source: Str) -> Bool {
  @name.stands_in(source) and if @growth is some(word) { word.stands_in(source) }
}

fn read_stop(via: Word, words: [Word]) -> Stop {
  claim if succeeds { describes_country(texts_of(words), result.country) }
  claim if fails Mistake(found) {
    (found.word == via or words.has(found.word)) and found.problem != :too_long
  }

  claim if succeeds {
    words.has(result.name) and if result.growth is some(word) { words.has(word) }
  }

  name_word = words.first() else fail mistake(via, :missing_name)
  if customs.any(custom => custom.name == name_word.text) { fail mistake(via, :missing_name) }
  name = read_name(name_word)
  given = read_settings(via, words[1..], customs, not name_word.is_quoted())
  shrinking = 1 - (number_for(given, :shrinks) else 0) / 100
  growing = 1 + (number_for(given, :grows) else 0) / 100
  country = Country {
    name,
    mirrors: is_given(given, :mirrors),
    zoom: shrinking * growing,
    turn: number_for(given, :turns) else 0,
    rattle: (number_for(given, :rattles) else 0) / 100,
  }

  Stop { country, name: name_word, growth: word_for(given, :grows) }
}

// The name that follows `like`, and the word that it's written as.
data Lender { name: Text, word: Word }

// A vehicle as its line has it, before it has borrowed anything.
data Vehicle {
  stock: Stock,
  line: Int,
  name: Text? = none,
  lender: Lender? = none,
  given: List<Given> = [],
}

spec fn Vehicle.stands_in(self, source: Str) -> Bool {
  if @lender is some(lender) { lender.word.stands_in(source) }
}

fn quoted_after_like(words: [Word]) -> Word? {
  claim if result is some(word) {
    words.has(word) and name_after_like(texts_of(words)) == name_in(word.text)
  }

  claim if result is none { not has_name_after_like(texts_of(words)) }

  at = try words.find_where(word => word.text == "like")
  word = try words.get(at + 1)
  if word.is_quoted() { word } else { none }
}

fn name_or_mistake(word: Word, edit earliest: Mistake?) -> Text? {
  read_name(word) catch found {
    keep_earlier(edit earliest, found)
    return none
  }
}

// `earliest` is the program's earliest mistake so far, and this line's mistakes go there too. The
// two names are read whatever else is wrong, since `like` is judged against the whole train as
// written.
fn read_vehicle(stock: Stock, keyword: Word, words: [Word], edit earliest: Mistake?) -> Vehicle {
  claim result.stock == stock and result.line == keyword.line
  claim if result.lender is some(lender) { words.has(lender.word) }
  claim identical(earliest, old earliest)
    or (earliest is some(found) and words.has(found.word) and found.problem != :too_long)
  claim if earliest is none { describes_vehicle(texts_of(words), result) }

  var vehicle = Vehicle { stock, line: keyword.line }
  is_named = words.first() is some(first) and first.is_quoted()
  if is_named { vehicle.name = name_or_mistake(words[0], edit earliest) }

  settings = if is_named { words[1..] } else { words }
  if earliest is none {
    allowed = if stock == :engine { engine_settings[..] } else { carriage_settings[..] }
    vehicle.given = read_settings(keyword, settings, allowed, not is_named) catch found {
      earliest = found
      []
    }
  }

  if quoted_after_like(settings) is some(word)
      and name_or_mistake(word, edit earliest) is some(name) {
    vehicle.lender = Lender { name, word }
  }

  // Each number is the one that follows its setting's name.
  spec texts = if is_named { texts_of(words)[1..] } else { texts_of(words) }
  prove texts == texts_of(settings)
  prove if earliest is none {
    every setting: Setting { is_read(vehicle.given, texts, setting) }
  }

  prove if earliest is none {
    identical(number_for(vehicle.given, :long), number_after(texts, "long"))
  }

  prove if earliest is none {
    identical(number_for(vehicle.given, :bend), number_after(texts, "bend"))
  }

  prove if earliest is none {
    identical(number_for(vehicle.given, :size), number_after(texts, "size"))
  }

  prove if earliest is none {
    identical(number_for(vehicle.given, :ink), number_after(texts, "ink"))
  }

  vehicle
}

fn read_departure(head: Word, words: [Word]) -> Departure {
  claim if succeeds { describes_departure(texts_of(words), result) }

  given = read_settings(head, words, departure_settings, could_start_with_name: false)
  usual = Departure {}
  Departure {
    x: number_for(given, :x) else usual.x,
    y: number_for(given, :y) else usual.y,
    facing: number_for(given, :facing) else usual.facing,
    scale: number_for(given, :scale) else usual.scale,
  }
}

fn read_title(head: Word, words: [Word]) -> Text {
  title = read_name(words.first() else fail mistake(head, :missing_name))
  if words.get(1) is some(extra) { fail mistake(extra, :after_title) }
  title
}
