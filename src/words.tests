import unicode

test "just Unicode's spaces and the tab part words, and nothing parts a quoted name" {
  for code in 0..=0xffff {
    character = Char.of(u32(code)) else continue
    if character is '"' | '#' { continue }
    line = "{character}a{character}b"
    is_space = character == '\t' or unicode.category(character) == :space_separator
    wanted: List<Text> = if is_space { ["a", "b"] } else { [line] }
    expect texts(line) == wanted
    expect texts("\"{line}\"") == ["\"{line}\""]
  }
}
