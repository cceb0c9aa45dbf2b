// Writes the chunk with a space between its units.
fn spaced(chunk: Str) -> Text {
  split(chunk).map(unit => chunk[unit.start..unit.end]).join(" ")
}

test spaced {
  ""                 => ""
  "a%20b%2"          => "a %20 b % 2"
  "%%41%C3%A9"       => "% %41 %C3 %A9"
  "R&amp;D&x;"       => "R &amp; D & x ;"
  "&#47;&#47x&nbspy" => "&#47; &#47 x &nbsp y"
  "&fjlig;ord"       => "&fjlig; o r d"
}

test "a visible character is one unit" {
  character = each(
    "e\u{301}\u{323}",
    "👨‍👩‍👧",
    "👍🏽",
    "🇫🇷",
    "1\u{fe0f}\u{20e3}",
    "\u{1112}\u{1161}\u{11ab}",
    "क्षि",
  )
  expect spaced("{character}{character}") == "{character} {character}"
  expect split(character)[0].length == 1
}

test "a visible character that's written with entities is one unit" {
  character = each(
    "e&#x301;",
    "&eacute;&#803;",
    "&#x1F468;&zwj;&#x1F469;",
    "&#x1F1EB;&#x1F1F7;",
    "👍&#x1F3FD;",
  )
  expect spaced("{character}{character}") == "{character} {character}"
}

test "an escape that overlaps a visible character is joined to it" {
  expect spaced("a%41\u{301}b") == "a %41\u{301} b"
  expect spaced("a&lt;\u{301}b") == "a &lt;\u{301} b"
  expect spaced("a\u{600}%41b") == "a \u{600}%41 b"
  expect spaced("a\u{600}&lt;b") == "a \u{600}&lt; b"
}

test "an escape is as long as it's written, and reads as what it stands for" {
  units = split("%2F&amp;e&#x301;&reg")
  expect units.map(unit => unit.length) == [3, 5, 8, 4]
  expect Text.from_chars(units.map(unit => unit.first)) == "/&e&"
  expect Text.from_chars(units.map(unit => unit.last)) == "/&eg"
  expect split("%41%C3%A9").map(unit => unit.is_continuation) == [false, false, true]
}

test "a unit ends with its last code point, however that's written" {
  (chunk, ending) = each(
    ("%2F", '/'),
    ("e\u{301}", '\u{301}'),
    ("e&#x301;", '\u{301}'),
    ("&eacute;\u{200d}", '\u{200d}'),
    ("\u{600}&lt;", '<'),
  )

  expect split(chunk).map(unit => unit.ending) == [ending]
  expect single("<wbr>{chunk}", 5, 5 + chunk.size).ending == ending
}

test "every percent escape is one unit, which reads as its byte or as a letter" {
  for byte in 0..256 {
    units = split("%{byte.hex(2)}")
    expect units.size == 1
    expect Int(units[0].first) == if byte < 128 { byte } else { Int(encoded_letter) }
    expect not units[0].is_continuation
    expect split("%C3%{byte.hex(2)}")[1].is_continuation == (byte / 64 == 2)
  }
}

test "only the later bytes of an encoded character continue it" (char: Char, stray: u8) {
  character = "{char}".bytes.map(byte => "%{byte.hex(2)}").join("")
  lone = "%{stray.hex(2)}"
  continues = List.filled_by(char.utf8_size(), at => at > 0)
  expect split(character + lone).map(unit => unit.is_continuation) == continues + [false]
  expect split("{lone}a{character}")[2..].map(unit => unit.is_continuation) == continues
  expect not split("%F0a{lone}")[2].is_continuation
}

test "the units cover any chunk" (chunk: Text) {
  expect split(chunk).map(unit => chunk[unit.start..unit.end]).join("") == chunk
  expect split(chunk).all(unit => unit.start < unit.end and unit.length > 0)
}
