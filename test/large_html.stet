// Marks a few megabytes of each awkward shape of HTML. Anything worse than linear time would never
// finish.

import breakpoints
import ./timed { filled, size }

// Checks that the elements get no marker, and that the text after them does.
fn check_skipped(name: Str, nested: Str) {
  _ = timed.mark_html("nested {name}", nested, 1)
  if breakpoints.html_break_offsets(nested + "ab", 1, "<wbr>") != [nested.size + 1] {
    panic("wrong breaks after nested {name}")
  }
}

fn main() {
  shapes = [
    ("prose", "<p>The <em>quick</em> brown fox &amp; the lazy dog jump over it.</p>\n"),
    ("links", `<a href="https://example.com/">https://example.com/docs/intro?a=1&amp;b=2</a> `),
    ("tags in one run", "<b>a</b>"),
    ("nested tags", "<span>a"),
    ("nested blocks", "<div>a"),
    ("empty tags", "<b></b></>"),
    ("comments", "a<!-- -->"),
    ("scripts", "a<script></script><noscript></noscript>"),
    ("escaped scripts", "<script><!--"),
    ("unclosed noscripts", "<noscript></noscrip"),
    ("entities", "&eacute;&fjlig;"),
    ("ampersands", "&a"),
    ("less-than signs", "<"),
    ("NULs", "\u{0}"),
    ("tagged accents", "<i>&#x301;</i>"),
    ("drawings", "<svg><g><![CDATA[a]]></svg>ab"),
    ("unclosed drawings", "<svg><desc><p>"),
    ("open tables and templates", "<table><td><template><select><style>a</style>"),
    ("an unfinished tag", "<a b='c' "),
  ]

  for (name, piece) in shapes {
    for limit in [20, size / 100] { _ = timed.mark_html(name, filled(piece), limit) }
  }

  _ = timed.mark_html("attributes", "<a {List.filled_by(size / 8, at => "a{at}").join(" ")}>", 20)
  _ = timed.mark_html("stray end tags", filled("<svg>") + filled("</math>"), 20)

  // The open elements have to be right at any depth.
  for name in ["pre", "template", "svg", "math"] {
    check_skipped(name, "<{name}>ab".repeat(size / 10) + "ab</{name}>".repeat(size / 10))
  }

  check_skipped("paths", "<svg>{filled("<path>")}</svg>")
  check_skipped(
    "HTML in drawings",
    "<svg><desc><ul><li><p>".repeat(size / 20) + "</ul></desc><style/></svg>".repeat(size / 20),
  )

  (opened, closed) = ("<span>".repeat(size / 10), "</span>".repeat(size / 10))
  check_skipped("spans", "<math><mi>{opened}{filled("<li><p></li>")}{closed}</mi></math>")

  if breakpoints.html_break_offsets(filled("<b>a</b>"), 20, "<wbr>").size != size / 8 / 20 - 1 {
    panic("wrong number of breaks")
  }
}
