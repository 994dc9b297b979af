test "a file is told by its first word, and no start of it gives another answer" {
  above = each("", "\u{feff}", "\u{feff}# via é\r\n \t\r\n\n  ", "\u{a0}\n{"\u{3000}".repeat(8)}")
  (first, wanted) = each(
    ("train\"Owl\"", true),
    ("from#", true),
    ("via", true),
    ("engine", true),
    ("engine\tlong", true),
    ("engine\u{202f}long", true),
    ("engines", false),
    ("engineé", false),
    ("Engine", false),
    ("\"engine\"", false),
    ("sleeper", false),
    ("<svg", false),
    ("01:30 via", false),
  )

  below = each("", "\r\nengine", " and a good many words more")
  held = "{above}{first}{below}"
  expect begins_a_journey(held.bytes, is_whole: true) == wanted
  for size in 0..=held.size {
    expect (begins_a_journey(held.bytes[..size], is_whole: false) else wanted) == wanted
  }
}

expect begins_a_journey("\n# engine\n", is_whole: true) == false

// A file of one endless word needn't be read to its end.
expect begins_a_journey([u8(0); 100], is_whole: false) == false
