// Marks a few megabytes of each awkward shape. Anything worse than linear time would never finish.

import breakpoints
import ./timed { filled, size }

fn main() {
  shapes = [
    ("prose", "the quick brown fox jumps over "),
    ("addresses", "https://example.com/docs/getting-started?a=1&amp;b=%C3%A9 "),
    ("joined prose", "the\u{a0}quick&nbsp;«\u{202f}fox\u{202f}»\u{a0}"),
    ("joined punctuation", "!\u{a0}"),
    ("no-break spaces", "\u{a0}"),
    ("soft hyphens", "dampf\u{ad}"),
    ("conjuncts", "ನ್"),
    ("one word", "a"),
    ("one path", "usr/"),
    ("ampersands", "&a"),
    ("brackets", "("),
    ("quotations", `f(".a",„b“)`),
    ("unpaired quotes", "(“‘«‹„‚"),
    ("nested quotes", "\"'`"),
    ("joined quotes", "\"\u{a0}"),
    ("flags", "🇫"),
    ("accents", "\u{301}"),
    ("encoded accents", "&#x301;"),
    ("markers", "ab<wbr>"),
  ]

  for (name, piece) in shapes {
    text = filled(piece)
    for limit in [20, size / 10] { _ = timed.mark(name, text, limit) }
  }

  _ = timed.mark("one unit that's full of markers", "e" + "&#x301;".repeat(size / 7), 20, "&#x301;")
  _ = timed.mark("accents on markers", "&shy;\u{301}".repeat(size / 7), 20, "&shy;")

  word = "a".repeat(size)
  if breakpoints.break_offsets(word, 20, "|").size != size / 20 - 1 {
    panic("wrong number of breaks")
  }
}
