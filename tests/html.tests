// Marks samples of HTML.

import breakpoints { Problem, html_break_offsets, mark_html }
import ./samples { expect_marked_html }

test "a link's text is marked, and its address isn't" {
  tag = `<a title="a>b" href="https://example.com/docs/guide/intro.html">`
  expect_marked_html("<p>See {tag}https://example.com/·docs/guide/intro.html</a></p>", 24)
}

test "a run goes on across tags that take no room" {
  expected = "<b>Abstract</b>·<i>Singleton</i>·Proxy<!-- note -->Factory·Bean"
  expect_marked_html(expected, 12)
  expect html_break_offsets(expected.replace("·", ""), 12, "<wbr>") == [15, 31, 56]
  expect_marked_html(
    "/usr/<my-tag>local</my-tag>/·<script>a_long_name_in_a_script()</script>share/fonts",
    12,
  )
}

test "a run is measured as it's shown" {
  (expected, limit) = each(
    ("<li>Montgomery</li><li>Washington<BR>California&#32;Louisville</li>", 10),
    ("&quot;don&#39;t&quot;", 7),
    ("/usr/lo<WBR/>cal/share/doc", 13),
    ("http&nbsp;and&nbsp;ftp", 12),
    ("http&nbsp;and&nbsp;·ftp", 11),
    ("http&nbspand&nbsp·ftp", 11),
    ("a%20b", 5),
    ("a%20·b", 4),
    ("abc&ZeroWidthSpace;def&Tab;ghi", 3),
    ("\u{feff}Mont\u{0}gomery", 10),
    ("", 1),
  )

  expect_marked_html(expected, limit)
}

test "some elements are left alone" {
  path = "/usr/local/share"
  left_alone =
    "<pre><code>{path}</code></pre><textarea>{path}</textarea><svg><text>{path}</text></svg>"
  expect_marked_html("{left_alone}<code>/usr/local/·share</code>", 12)
}

test "a whole page is marked in its body" {
  head = "<!DOCTYPE html><html><head><title>/usr/local/share</title><meta charset=utf-8></head>"
  expect_marked_html(
    "{head}<body><table><tr><td>Montgomery<td>/usr/local/·share</table></body></html>",
    12,
  )
}

test "a unit that's shown stays whole, however it's spelled or tagged" {
  expected = each(
    "a·&#37;2<b>0</b>·e<i>&#x301;</i>·z",
    "&percnt;<!-- -->&#52;<script>a</script>1·z",
    "&#x1F1EB;<b>🇷</b>·🇩<i></i>&#x1F1EA;",
    "👩<b>&zwj;</b>👧·&nvlt;·&reg·i",
  )

  expect_marked_html(expected, 1)
}

test "an entity that shows two letters counts as two, and isn't split" {
  (expected, limit) = each(
    ("a·&fjlig;·b", 1),
    ("a·&fjlig;·b", 2),
    ("a&fjlig;b", 4),
    ("x é·<b>&fjlig;</b>&#x301;·&fjlig;", 1),
    ("%2&fjlig;·a", 3),
    ("a&ThickSpace;b", 1),
  )

  expect_marked_html(expected, limit)
}

test "an entity that shows two letters is scored by the last of them" {
  expect_marked_html("&fjlig;·ab", 3)
}

test "bad HTML is marked as a browser reads it" {
  expect_marked_html(`x<3/usr/local/·share <a href="/usr/local/share`, 14)
  expect_marked_html("a·<·<b>&·#·<·3·<·/", 1, each("<wbr>", "&#173;"))
  expect_marked_html("a·b<!-- cd", 1)
}

test "what's shown isn't read as HTML again" {
  expect_marked_html("a·&lt;·w·b·r·&gt;·b", 1)
  expect_marked_html("ab&amp;#32;·cd", 7)
  expect_marked_html("ab&amp;shy;·cd", 7, "&shy;")
}

test "what only looks like an entity on screen is ordinary text" {
  (expected, limit) = each(
    ("a·&amp;·l·t·;·%20·b", 1),
    ("&amp;#000000·000000·65;", 8),
    ("e·&amp;·#·x·3·0·1·;", 1),
    ("a·&amp;·r·e·g", 1),
    // These are scored by their "&" and ";", and not as a slash or a no-break space.
    ("a/·b&amp;sol;cd", 9),
    ("ab/·c&amp;nbsp;d", 9),
  )

  expect_marked_html(expected, limit)
}

test "a soft hyphen counts as a break if the marker is one" {
  soft = each("&#173;", "&shy;", "&shy", "&#xAD;", "\u{ad}")
  expect_marked_html("Donaudampf{soft}·schifffahrt", 12, each("<wbr>", "&#8203;"))
  expect_marked_html("Donaudampf{soft}schifffahrt", 12, each("&shy;", "\u{ad}"))
}

test "a marker that can't change the page is accepted" {
  marker = each(
    "<wbr>",
    "<wbr/>",
    "<wbr />",
    "\u{200b}",
    "&#8203;",
    "&#X200b;",
    "&ZeroWidthSpace;",
    "&NegativeThinSpace;",
    "\u{ad}",
    "&shy;",
    "&#0173;",
    "&#xad;",
  )

  expect_marked_html("ab/·cd", 3, marker)
}

test "a marker that isn't one of the accepted ones is refused in HTML" {
  marker = each(
    "<b>",
    "|",
    "&shy",
    "&#173",
    "&SHY;",
    "&shy;;",
    "&shy;&shy;",
    "&amp;shy;",
    "\u{200b}\u{200b}",
    "\u{ad};",
    "<WBR>",
    "<wbr >",
    "<wbr> ",
    " ",
    "&zwnj;",
  )

  source = each("Donaudampf&#173;schifffahrt", "")
  expect mark_html(source, 12, marker) fails :unsafe_html_marker
  expect html_break_offsets(source, 12, marker) fails :unsafe_html_marker
}

test "a limit below one and an empty marker are reported first" {
  expect mark_html("Donaudampf&#173;schifffahrt", 0, each("|", "", "<wbr>")) fails :limit_below_one
  expect mark_html("a", 1, "") fails :empty_marker
}

test "the problem says which markers are accepted" {
  expect "{Problem.unsafe_html_marker}"
    == "in HTML, the break marker has to be <wbr>, <wbr/>, <wbr />, or a zero-width space or a soft "
      + "hyphen, written as itself or as one entity with its semicolon"
}

test "blocks, list items, parts of tables, boxes and form controls end a run" {
  names = """
    html body address blockquote center dialog div figure figcaption footer form header hr legend
    listing main p pre search xmp article aside h1 h2 h3 h4 h5 h6 hgroup nav section dir dd dl dt
    menu ol ul li fieldset details summary frameset frame table caption colgroup col thead tbody
    tfoot tr td th br wbr img image audio canvas embed iframe object video svg math marquee button
    input select textarea option optgroup meter progress
    """

  for name in names.words() {
    expect_marked_html("a<{name}></{name}>b</{name.upper_ascii()}>c", 1)
  }
}

test "inline, hidden and unknown elements don't end a run" {
  names = """
    a abbr b code em font i kbd label mark output picture q rt ruby span sub sup time area base head
    link meta source script style title template datalist noscript noembed noframes h7 my-div
    """

  for name in names.words() { expect_marked_html("a·<{name}></{name}>b</{name}>·c", 1) }
}
