// Writes the text that's found, with a "^" for each start tag and a "¶" for each end of a run.
fn outline(source: Str) -> Text {
  var written = ""
  for segment in of_html(source) {
    written.add(match segment.kind {
      :text => source[segment.start..segment.end]
      :start_tag => "^"
      :run_end => "¶"
    })
  }

  written
}

test outline {
  ""                                     => ""
  "<p>a<b>c</b>&amp;<BR>d</P>"           => "¶a^c&amp;¶d¶"
  "a<my-tag>b</my-tag><constructor>"     => "a^b^"
  `<b style="display:block">a<p hidden>` => "^a¶"
  "a<wbr/>b<wbr />c</br>d</div>e"        => "a¶b¶c¶d¶e"
  "<!DOCTYPE html>a<!-- <p> -->b<?x?>c"  => "abc"
  "\u{feff}a\u{feff}"                    => "a\u{feff}"
}

test "bad HTML is divided as a browser does" {
  (source, expected) = each(
    ("x<3 < y <é <", "x<3 < y <é <"),
    ("a</", "a</"),
    ("a</>b</></><i>c</>", "ab^c"),
    ("a</3>b</ p>c", "abc"),
    (`a<i t="x>y" u='>'>b</i t=">">c`, "a^bc"),
    (`a<i t=x"y>b">`, `a^b">`),
    (`a<i "x>b">`, `a^b">`),
    ("a<!-->b<!--->c<!-- --!>d<!-- -- > -->e", "abcde"),
    ("a<![CDATA[b>c]]>", "ac]]>"),
    (`a<p t="b>c`, "a"),
    ("a</p", "a"),
    ("a<!-- b>c", "a"),
  )

  expect outline(source) == expected
}

test "a segment starts after any empty end tags" {
  expect of_html("</></><b>") == [Segment { kind: :start_tag, start: 6, end: 9 }]
}

test "an element that's left alone lasts until its end tag, or else to the end" {
  (names, opening, closing) = each(
    ("script style title noembed noframes noscript template datalist", "^", ""),
    ("textarea iframe xmp select svg math pre", "¶", "¶"),
  )

  for name in names.words() {
    expect outline("a<{name}>b<p>c</p></{name}x>d</{name.upper_ascii()} >e")
      == "a{opening}{closing}e"
    expect outline("a<{name.upper_ascii()}>b</p>c") == "a{opening}"
    expect outline("a<{name}/>b") == if name is "svg" | "math" { "a¶b" } else { "a{opening}" }
    expect outline("a</{name}>b") == "a{closing}b"
  }
}

test "raw text has no tags or comments in it" {
  name = each("script style title textarea xmp iframe noembed noframes noscript".words().list())
  inside = each("<{name}>", "<!--", "<pre>", "<svg>", `<a t="`, "</>", "")
  expect outline("<{name}>{inside}</{name}>a<b>c").trim_chars("^")
    == if elements.ends_run(name) { "¶¶a^c" } else { "a^c" }
}

test "only its matching end tag ends an element that's left alone" {
  (source, expected) = each(
    ("<pre>a<pre>b</pre>c</pre>d", "¶¶d"),
    ("<template><template>a</template>b</template>c", "^c"),
    ("<svg><svg>a</svg>b<svg/>c</svg>d", "¶¶d"),
    (`<pre><!-- </pre> -->a<b t="</pre>">c<script>"</pre>"</script>d</pre>e`, "¶¶e"),
    ("<pre><noscript></pre>a</noscript>b</pre>c", "¶¶c"),
    ("<script><!--<script></script>a--></script>b", "^b"),
    ("<plaintext>a</plaintext>b", "¶"),
    ("<pre><datalist></pre>a</datalist>b", "¶b"),
    ("<svg a=b/>c</svg>d", "¶¶d"),
    ("<svg><p>a</svg>b", "¶¶b"),
  )

  expect outline(source) == expected
}

test "SVG and MathML are divided as a browser does" {
  source = each(
    "<svg><title/><style/><script/></svg>",
    "<svg><g><path/></g><title>a</svg>",
    "<svg><![CDATA[ > </svg> a ]]></svg>",
    `<svg><foreignObject><br><script>"</svg>a"</script></foreignObject><title/></svg>`,
    "<svg><foreignObject><noscript>a</noscript></foreignObject><title/></svg>",
    "<math><mi><textarea></math>a</textarea></mi></math>",
    "<svg>\u{feff}<![CDATA[ > </svg> a ]]></><![CDATA[ > </svg> a ]]></svg>",
    "<svg><foreignObject><body><p><![CDATA[a]]></p></body></foreignObject></svg>",
    "<svg><foreignObject><noscript></foreignObject></svg>a</noscript></foreignObject></svg>",
    "<svg><mi><style/><pre-view><template></svg>",
    "<math><title><style/></title><annotation-xml><style/></annotation-xml></math>",
    "<svg><desc><svg><g><b>a</b></desc></svg>",
  )

  expect outline("{source}z") == "¶¶z"
}

test "nothing is found after a drawing that's badly nested" {
  (source, expected) = each(
    ("<pre><svg></pre>a</svg>", "¶"),
    ("<div><svg><g></div><textarea></svg>a</textarea>", "¶¶"),
    (`<a><svg></a><script>"</svg>a"</script>`, "^¶"),
    ("<svg><path/></path></svg>", "¶"),
    ("<svg><desc><p>a</desc></svg>", "¶"),
    ("<svg><desc><span><p>a</span></desc></svg>", "¶"),
    ("<svg><desc><p><b><div></div></b></p></desc></svg>", "¶"),
    ("<svg><desc><td></td></desc></svg>", "¶"),
    ("<svg><desc><b><![CDATA[></b>]]></b></desc></svg>", "¶"),
  )

  expect outline("{source}b<p>c") == expected
}

test "one drawing's unclosed elements make no difference to the next" {
  expect outline("<svg><g></svg>a<svg><title/></svg>b") == "¶¶a¶¶b"
}
