test "a file is told by its first word, and no start of it gives another answer" {
  above = each("", "\u{feff}", "\u{feff}# via é\r\n \t\r\n\n  ", "\u{a0}\n{"\u{3000}".repeat(8)}")
  (first, is_journey) = each(
    ("train\"Owl\"", true),
    ("from#", true),
    ("via", true),
    ("engine", true),
    ("engine\tlong", true),
    ("engine\u{202f}long", true),
    ("engines", false),
    ("engineé", false),
    ("Engine", false),
    ("\"engine\"", false),
    ("sleeper", false),
    ("<svg", false),
    ("01:30 via", false),
  )

  below = each("", "\r\nengine", " and a good many words more")
  wanted: Verdict = if is_journey { :journey } else { :something_else }
  held = "{above}{first}{below}"
  expect verdict(held.bytes, is_whole: true) == wanted
  for size in 0..=held.size {
    so_far = verdict(held.bytes[..size], is_whole: false)
    expect so_far == wanted or so_far == :too_soon
  }
}

expect verdict("\n# engine\n", is_whole: true) == :something_else

// A file of one endless word needn't be read to its end.
expect verdict([u8(0); 100], is_whole: false) == :something_else
