fn text_of(source: Str) -> Text { of_html(source).text }

test text_of {
  "<p>a<b>c</b></p>d"                => " ac d"
  "&quot;&#39;&#x2F;&#32;&eacute;"   => "\"'/ é"
  "&nbspa&region&#47b&notit;"        => "\u{a0}a®ion/b¬it;"
  "&amp;lt; &lt;b&gt; &madeup; &# &" => "&lt; <b> &madeup; &# &"
  "&am<b>p;&am</>p;&amp<!---->;"     => "&amp;&amp;&;"
  "a\u{0}b&#0;&#128;&é"              => "ab\u{fffd}€&é"
}

// Returns where a marker would go before the last character, as a "|" in the HTML.
fn before_last(source: Str) -> Text {
  origin = of_html(source).origins.last() else panic("nothing is shown")
  "{source[..origin]}|{source[origin..]}"
}

test "a marker goes before the first start tag, or else before the second character" {
  expected = each(
    "é|z",
    "&eacute;|&#122;",
    "<b>a</b>|z",
    "<b>a</b>|<i>z",
    "a<!-- -->|<b></b><i><!-- -->z",
    "a</b><!-- --></>|z",
    "a|<script>b</script>z",
    "a|<b>\u{0}</b><i>z",
    "a\u{0}|z",
    "a<b>c|z",
    "a<b><br>|z",
  )

  expect before_last(expected.replace("|", "")) == expected
}
