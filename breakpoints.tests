import ./tests/samples { expect_marked }

test "each kind of token breaks where it reads best" {
  (expected, limit) = each(
    ("https://example.com/·docs/guide/intro.html", 24),
    ("https://example.com/search·?query=cats&page=2", 28),
    ("https://downloads·.example.com/·latest", 18),
    ("(https://example.com/·a-long-name).", 24),
    ("ann.lee·@mail.example.com", 18),
    ("ann-marie·@my-mail.com", 18),
    ("ann@my-mail·.example.com", 18),
    ("/usr/local/·share/fonts", 12),
    ("photos/summer_·trip_2026.jpeg", 16),
    (`C:\Users\ann\·Documents`, 16),
    ("Abstract·Singleton·ProxyFactory·Bean", 12),
    ("parseXML·HttpRequest", 11),
    ("MAX_RETRY_·COUNT", 12),
    ("std::chrono::·steady_clock", 20),
    ("java.util·.concurrent·.HashMap", 16),
    ("red,green,·blue", 12),
    ("Donaudampf·schifffah·rt", 10),
    ("这是一个·句子。", 6),
  )

  expect_marked(expected, limit)
}

test "the kind of token decides between the same two places" {
  expect mark("my_notes.txt", 10, "|") == "my_notes|.txt"
  expect mark("/my_notes.txt", 10, "|") == "/my_|notes.txt"
}

test "a relative path breaks after its slashes, as any other does" {
  (expected, limit) = each(
    ("../../../../·components/Button", 20),
    ("../../../../·../src/a", 13),
    (`..\..\..\·packages\·Newtonsoft`, 12),
    ("packages/../·../../..", 12),
  )

  expect_marked(expected, limit)
}

test "a word that fits is untouched" {
  text = each(
    "",
    " \n",
    "a/b/c  d.e.f\r\n",
    "a/b/c\u{3000}d/e/f\u{200b}g/h/i",
    "é́é́/é́é́",
    "%20/a",
    "&amp;",
  )
  expect mark(text, 5, "|") == text
  expect mark("a/very/long/path", Int.max_value(), "|") == "a/very/long/path"
}

test "a breaking space ends a run" {
  space = each(" ", "\t", "\n", "\r", "\u{c}", "\u{85}", "\u{2009}", "\u{200b}", "\u{2028}")
  expect mark("abc{space}def", 3, "|") == "abc{space}def"
  expect mark("abc{space}de/fg", 3, "|") == "abc{space}de/|fg"
}

test "what only looks like a breaking space or a marker doesn't end a run" {
  filler = each(
    "\u{a0}",
    "\u{2007}",
    "\u{202f}",
    "\u{2060}",
    "\u{feff}",
    "\u{ad}",
    "-",
    "&#32;",
    "&#8203;",
    "&shy;",
    "%20",
  )
  expect mark("a{filler}b", 1, "|") == "a|{filler}|b"
}

test "only a single unit can be longer than the limit" {
  expect mark("a%20b&amp;c", 2, "|") == "a|%20|b|&amp;|c"
  expect mark("&hellip;", 2, "|") == "&hellip;"
  expect mark("👨‍👩‍👧🇫🇷🇩🇪e\u{301}", 1, "|") == "👨‍👩‍👧|🇫🇷|🇩🇪|e\u{301}"
  expect mark("&madeupname;", 6, "|") == "&madeu|pname;"
}

test "a letter is scored as itself, and not as an accent that's written after it" {
  expect_marked("cafe&#x301;·Name", 14)
}

test "a percent-encoded character stays whole if it fits" {
  expect mark("%E6%97%A5%E6%9C%AC", 15, "|") == "%E6%97%A5|%E6%9C%AC"
  expect mark("%E6%97%A5", 6, "|") == "%E6%97|%A5"
}

test "an escaped line break or tab is a better place than the middle of a word" {
  expected = each("firstline%0A·secondline", "firstline&#10;·secondline", "firstline%09·secondline")
  expect_marked(expected, 16)
}

test "an escape that continues no character can start a piece" {
  (expected, limit) =
    each(("https://example.com/·%A9copyright", 20), (`C:\Windows\·%ACCOUNT%\·bin`, 12))

  expect_marked(expected, limit)
}

test "a no-break space that isn't between two words is only broken at as a last resort" {
  (expected, limit) = each(
    ("mer·ci␣!", 5),
    ("«␣mer·ci", 5),
    ("a␣·!", 2),
    ("␣␣abc·defgh·ijk", 5),
    ("abcde·fgh·ij␣", 5),
    ("ab·␣␣␣·cd", 4),
  )

  expect_marked(expected, limit)
}

test "what only looks like a no-break space doesn't part two words" {
  (expected, limit) = each(
    ("ab·cd\u{2060}ef·gh", 5),
    ("ab·cd\u{2011}ef·gh", 5),
    ("abcd%C2%A0e·fgh", 11),
    ("abcd·&nbspefgh", 9),
  )

  expect_marked(expected, limit)
}

test "words that no-break spaces join are broken between, and not inside" {
  (expected, limit) = each(
    ("Thank␣you␣for␣your␣·message.␣We␣will␣·write", 20),
    ("Thank␣you␣for␣your␣message.␣We␣will␣write", 41),
    ("http&nbsp;·and&nbsp;ftp", 14),
    ("complete·&nbsp;it", 10),
    ("Merci␣·beaucoup␣!␣Au␣·revoir", 15),
    ("«␣oui␣»␣·dit␣Anne", 9),
    ("the␣·e-mail␣·came", 9),
    ("␣␣·Montgomery", 10),
    ("Montgomery·␣", 10),
    ("abcd␣·efgh", 5),
    ("a␣·b", 2),
    ("—␣·Montgomery·␣(", 10),
    ("ab\u{6dd}␣·cdef", 5),
    ("mail␣ann.lee·@mail.example.com␣·now", 18),
    ("see␣·/usr/·local/", 6),
  )

  expect_marked(expected, limit)
}

test "a long word breaks after its author's soft hyphens" {
  (written, limit) =
    each(("Donau¬dampf¬schiff¬·fahrts¬gesell¬schaft", 20), ("Donau&shy;dampf&shy;·schiff", 22))

  expected = written.replace("¬", "\u{ad}")
  expect_marked(expected, limit)
}

test "what a reader sees as one letter stays whole if it fits" {
  (expected, limit) =
    each(("ಅಂತರರಾ·ಷ್ಟ್ರೀಯ", 6), ("မင်္ဂလာ·ပါကမ္ဘာ", 5), ("ප්\u{200d}රජාතන්·ත්\u{200d}රවාදී", 6), ("ನ್·ನ", 1))

  expect_marked(expected, limit)
}

test "the marker is the caller's" {
  expect mark("see /usr/local/share/fonts", 12, "<wbr>") == "see /usr/local/<wbr>share/fonts"
  expect mark("ab/cd", 3, zero_width_space) == "ab/\u{200b}cd"
}

test "offsets count the bytes of the whole text" {
  expect break_offsets("é é/b x c/d", 2, "|") == [6, 12]
}

test "a limit below one and an empty marker are refused" {
  expect mark("a", each(0, -1, Int.min_value()), "|") fails :limit_below_one
  expect mark("a", 1, "") fails :empty_marker
  expect "{Problem.limit_below_one}" == "the longest run has to be at least 1"
  expect "{Problem.empty_marker}" == "the break marker can't be empty"
}

test "a marker that's already there counts as a break, and isn't split" {
  marker = each("|", "<wbr>", "<wbr />", "&shy;", "&#8203;", "\u{ad}", "\n", " -", zero_width_space)
  expect mark("abc{marker}de/fg{marker}{marker}hij", 3, marker)
    == "abc{marker}de/{marker}fg{marker}{marker}hij"
  expect mark("{marker}abc{marker}", 3, marker) == "{marker}abc{marker}"
  expect break_offsets("abc{marker}de/fg", 3, marker) == [6 + marker.size]
}

test "part of a unit isn't taken for a marker" {
  expect mark("&amp;", 1, each("&", "a", "m", ";")) == "&amp;"
  expect mark("ab%20cd", 5, "2") == "ab%202cd"
  expect mark("👨‍👩‍👧", 1, "👨") == "👨‍👩‍👧"
  expect break_offsets("a👨‍👩‍👧b", 1, each("👨", "👩", "👧")) == [1, 19]
  expect break_offsets("a&amp;b", 1, each("&", "m", ";", "&amp", "amp;")) == [1, 6]
  expect break_offsets("ae\u{301}b", 1, "\u{301}") == [1, 4]
  expect break_offsets("ae&#x301;b", 1, "&#x301;") == [1, 9]
}

test "a marker that shares a visible character with its neighbor isn't split" {
  expect mark("\u{600}<wbr>\u{ad}", 1, "<wbr>") == "\u{600}<wbr>\u{ad}"
  expect mark("\u{ad}<wbr>&#x301;a", 8, "<wbr>") == "\u{ad}<wbr>&#x301;a"
}

test "a marker still counts when a stray accent or prefix clings to it" {
  marker = each("&shy;", "&#8203;", "%0A", "|")
  (left, right) = each(("\u{2060}", "\u{301}"), ("\u{2060}", "&#x301;"), ("\u{600}", "\u{2060}"))
  once = "{left}{marker}{right}"
  expect mark("{left}{right}", 1, marker) == once
  expect mark(once, 1, marker) == once
}

test "what clings to a marker still counts toward the limit" {
  expect mark("a\u{600}&shy;b", 2, "&shy;") == "a\u{600}&shy;b"
  expect mark("a&shy;\u{301}bc", 2, "&shy;") == "a&shy;\u{301}b&shy;c"
  expect mark("ab\u{600}&shy;\u{301}c", 2, "&shy;") == "ab&shy;\u{600}&shy;\u{301}c"
}

test "an accent after a marker is scored as itself, and not as the marker" {
  marker = each("<wbr>", "|", "&shy;")
  expect mark("{marker}\u{301}.a", 2, marker) == "{marker}\u{301}{marker}.a"
}
