// Marks pages with SVG and MathML in them.

import breakpoints { mark_html }
import random
import ./browser { Dialect, harmless_markers }
import ./helpers { pick }
import ./samples { expect_marked_html }

test "a page that's badly nested around a drawing comes back unchanged" {
  source = each(
    "<div><svg></div><![CDATA[><script>]]></svg>/usr/local/share/fonts</script>",
    "<table><td><svg></td><![CDATA[><script>]]></svg>/usr/local/share/fonts</script>",
    "<div><math></div><![CDATA[><style>]]></math>/usr/local/share/fonts</style>",
    "<svg><foreignObject><div></svg></div></foreignObject><text>/usr/local/share</text></svg>",
    "<math><mtext><div></math></div></mtext><mi>/usr/local/share</mi></math>",
  )

  expect_marked_html(source, 12)
}

test "what's open around a drawing can't put a marker in it, or in a script or a style" {
  opening = each(
    // The inner table closes the outer one, and the drawing with it.
    "<table><svg><desc><table></table></desc><style/></svg>",
    "<template><caption><table><td></table></table><svg><desc><table><tr></table></desc><style/></svg></template>",
    // A form in a form, or between cells, holds nothing for its end tag to close.
    "<table><svg><desc><form><p></form></desc></svg>",
    "<form><svg><desc><form><p></form></desc></svg>",
    // With no doctype, a table can be inside a paragraph.
    "<svg><desc><p><table></table></desc></svg>",
    "<math><mi><p><table></table><mglyph><style><![CDATA[</style></mglyph></p></mi></math>",
    // These ignore the start tag of the drawing or the style.
    "<select><svg><script/></svg></select>",
    "<select><svg><![CDATA[><script>]]></svg></select>",
    "<select><style></select><svg></style></select>",
    "<template><col><script></template><svg></script></template>",
    "<template></col><col><svg><template><![CDATA[><script>]]></svg></template>",
  )

  source = "{opening}/usr/local/share/fonts"
  expect_marked_html(source, 12)
}

test "the text after a drawing that leaves out end tags is marked" {
  drawing = each(
    "<svg><foreignObject><ul><li>a<li>b</ul></foreignObject><title/></svg>",
    "<svg><foreignObject><div><p>a</div></foreignObject><style/></svg>",
    "<svg><foreignObject><table><tr><td>a<td>b</table></foreignObject><title/></svg>",
    `<svg><path d="M0 0"></svg>`,
    "<svg><g><title/></svg>",
    "<math><mtext><ul><li>a<li>b</ul></mtext></math>",
  )

  expect_marked_html("{drawing}<p>/usr/local/·share/fonts</p>", 12)
}

test "marking stops only where a browser might read a drawing or a select differently" {
  expected = each(
    "<p>/usr/local/·share/fonts</p><svg></g></svg><p>/usr/local/share/fonts</p>",
    "<!DOCTYPE html><svg><desc><p><table></table></desc></svg>/usr/local/·share/fonts",
    "<a><svg><desc><a>x</a></desc></svg></a>/usr/local/·share/fonts",
    "<svg><desc><a><a>x</a></a></desc></svg>/usr/local/share/fonts",
    "<select><script>a<b</script></select>/usr/local/·share/fonts",
    "<select><style>a<b</style></select>/usr/local/share/fonts",
  )

  expect_marked_html(expected, 12)
}

test "after a tag that breaks out of a drawing, the text is left alone until its end tag" {
  expect_marked_html("<svg><p>/usr/local/share/fonts</svg>/usr/local/·share/fonts", 12)
}

// Each of these has a rule of its own in a browser, or stands for others that share one.
const tags = [
  "svg math g foreignObject desc title mi mglyph annotation-xml annotation-xml/encoding=text/html",
  "div p ul li dl dd dt h1 h2 span x a b nobr button object pre body html font/size=1 br hr image",
  "ruby rt rtc option optgroup input script style textarea noscript xmp",
  "table table table tr td caption colgroup col form form select select template template",
].join(" ")

// A browser reads each of these in one way inside a drawing, and in another outside it.
const probes = "<style/> <script/> <![CDATA[><script>]]> <![CDATA[></svg></math>]]> ab ab"

// Writes elements that are nested properly, except that some tags are missing and some are stray.
fn nest(edit rng: random.Rng, names: Str, depth: Int) -> Text {
  var source = ""
  for _ in 0..=rng.below(2) {
    choices = if depth == 0 { "" } else { "{names} {names} svg><foreignObject math><mi" }
    if choices.is_empty() or rng.below(6) == 0 {
      if rng.below(2) == 0 { source.add(pick(edit rng, probes)) }
      continue
    }

    opening = pick(edit rng, choices)
    if rng.below(12) > 0 { source.add("<{opening}>") }
    if rng.below(4) > 0 { source.add(nest(edit rng, names, depth - 1)) }
    for name in reverse opening.split_text("><").list() {
      if rng.below(6) > 0 { source.add("</{name.cut('/').0}>") }
    }
  }

  source
}

// Writes start and end tags in any order.
fn soup(edit rng: random.Rng, names: Str) -> Text {
  List.filled_by(rng.below(8), _ => "{pick(edit rng, "< < </")}{pick(edit rng, names)}>").join("")
}

fn badly_nested_page(edit rng: random.Rng) -> Text {
  // With only a few kinds of element in a page, they often meet.
  names = List.filled_by(1 + rng.below(4), _ => pick(edit rng, tags)).join(" ")
  doctype = if rng.below(2) == 0 { "<!DOCTYPE html>" } else { "" }
  if rng.below(2) == 0 {
    return "{doctype}{nest(edit rng, names, 2 + rng.below(4))}ab"
  }

  // An end tag that's left over in the drawing's HTML could close the SVG element of that name.
  before = soup(edit rng, names)
  opening = "<svg><{pick(edit rng, "g {names}")}><desc>"
  inside = if rng.below(2) == 0 { soup(edit rng, names) } else { nest(edit rng, names, 3) }
  after = "</desc>{pick(edit rng, probes)}</svg></template></select>"
  "{doctype}{before}{opening}{inside}{after}ab"
}

// A fragment with no doctype could be put in a page that has quirks, or in one that doesn't.
fn has_harmful_marker(marked: Str) -> Bool {
  for has_quirks in [false, not marked.starts_with("<!DOCTYPE html>")] {
    for has_old_select in [false, true] {
      harmless = harmless_markers(marked, Dialect { has_quirks, has_old_select })
      if harmless != marked.count("<wbr>") { return true }
    }
  }

  false
}

test "a browser finds each marker outside any script, style or drawing" (seed: u64) {
  var rng = random.new(seed)
  pages = List.filled_by(100, _ => badly_nested_page(edit rng))
  expect pages.map(page => mark_html(page, 1, "<wbr>")).filter(has_harmful_marker) == []
}
