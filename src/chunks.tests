test "of all characters, only the breaking spaces end a chunk" {
  var found = ""
  for code in u32(0)..=0x10ffff {
    if Char.of(code) is some(char) and is_breaking_space(char) { found.push_char(char) }
  }

  // Unicode's White_Space without the three no-break spaces, and with the zero-width space.
  expect found
    == "\t\n\u{b}\u{c}\r \u{85}\u{1680}\u{2000}\u{2001}\u{2002}\u{2003}\u{2004}\u{2005}\u{2006}"
      + "\u{2008}\u{2009}\u{200a}\u{200b}\u{2028}\u{2029}\u{205f}\u{3000}"
}

// Returns the chunks that have more than `min_size` bytes, with a comma between them.
fn long_chunks(text: Str, min_size: Int, marker: Str) -> Text {
  var found = List<Text>(), from = 0
  while next_longer_than(text, from, min_size, marker) is some(chunk) {
    found.push(text[chunk.start..chunk.end])
    from = chunk.end
  }

  found.join(",")
}

test long_chunks {
  "", 1, "|"                       => ""
  "a bc d ef", 1, "|"              => "bc,ef"
  "  abc  de\r\nfgh ", 2, "|"      => "abc,fgh"
  "é\u{3000}a\u{3000}日", 1, "|"   => "é,日"
  "ab|cd ef", 1, "|"               => "ab|cd,ef"
  "ab<wbr />cd ef", 1, "<wbr />"   => "ab<wbr />cd,ef"
  "ab<wbr /cd", 1, "<wbr />"       => "ab<wbr,/cd"
  "<wbr /><wbr /> a", 1, "<wbr />" => "<wbr /><wbr />"
  "ab\r\ncd", 1, "\r\n"            => "ab,cd"
}
