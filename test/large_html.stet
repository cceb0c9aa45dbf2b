// Marks a few megabytes of each awkward shape of HTML. Anything worse than linear time would never
// finish.

import breakpoints

const size = 2_000_000

fn check(name: Str, source: Str, limit: Int) {
  start = Clock.monotonic()
  marked = breakpoints.mark_html(source, limit, "<wbr>")
  Console.print("{name}, limit {limit}: {Clock.monotonic() - start}")
  if marked.replace("<wbr>", "") != source { panic("the HTML changed") }
}

fn filled(piece: Str) -> Text { piece.repeat(size / piece.size) }

fn main() {
  shapes = [
    ("prose", "<p>The <em>quick</em> brown fox &amp; the lazy dog jump over it.</p>\n"),
    ("links", `<a href="https://example.com/">https://example.com/docs/intro?a=1&amp;b=2</a> `),
    ("tags in one run", "<b>a</b>"),
    ("nested tags", "<span>a"),
    ("nested blocks", "<div>a"),
    ("empty tags", "<b></b></>"),
    ("comments", "a<!-- -->"),
    ("scripts", "a<script></script><noscript></noscript>"),
    ("escaped scripts", "<script><!--"),
    ("unclosed noscripts", "<noscript></noscrip"),
    ("entities", "&eacute;&fjlig;"),
    ("ampersands", "&a"),
    ("less-than signs", "<"),
    ("NULs", "\u{0}"),
    ("tagged accents", "<i>&#x301;</i>"),
    ("an unfinished tag", "<a b='c' "),
  ]

  for (name, piece) in shapes {
    for limit in [20, size / 100] { check(name, filled(piece), limit) }
  }

  check("attributes", "<a {List.filled_by(size / 8, at => "a{at}").join(" ")}>", 20)
  check("stray end tags", filled("<svg>") + filled("</math>"), 20)

  // The count of open elements has to be right at any depth.
  for name in ["pre", "template", "svg", "math"] {
    nested = "<{name}>ab".repeat(size / 10) + "ab</{name}>".repeat(size / 10)
    check("nested {name}", nested, 1)
    if breakpoints.html_break_offsets(nested + "ab", 1, "<wbr>") != [nested.size + 1] {
      panic("wrong breaks after nested {name}")
    }
  }

  if breakpoints.html_break_offsets(filled("<b>a</b>"), 20, "<wbr>").size != size / 8 / 20 - 1 {
    panic("wrong number of breaks")
  }
}
