// Reads a file's bytes as a program, and tells from its first word whether it may be a journey.
import ./parser
import ./words { spellings }

pub fn source_of(written: [u8]) -> Text { written.utf8_lossy().trim_prefix("\u{feff}") }

// This is more bytes than any keyword and the character after it.
const telling_size = 16

// What a file is taken to be. With `too_soon`, more of it has to be read.
pub type Verdict = journey | something_else | too_soon

// `head` is the start of a file, or all of it if `is_whole`.
pub fn verdict(head: [u8], is_whole: Bool) -> Verdict {
  // Whatever would run is known for a journey.
  claim if is_whole and parser.parse(source_of(head)) returns _ { result == :journey }

  source = source_of(head)
  lines = source.lines()
  for index, line in lines {
    invariant every above in lines[..index] { spellings(above).is_empty() }

    word = words.of_line(line, index + 1).first() else continue
    may_be_cut = not is_whole and index == lines.size - 1 and line.size - word.start < telling_size
    if may_be_cut { return :too_soon }
    return if word.text is "train" | "from" | "via" | "engine" { :journey } else { :something_else }
  }

  if is_whole { :something_else } else { :too_soon }
}
