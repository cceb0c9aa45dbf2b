// Writes the text that's found, with a "^" for each start tag and a "¶" for each end of a run.
fn outline(source: Str) -> Text {
  var written = ""
  for segment in of_html(source) {
    written.add(match segment.kind {
      :text => source[segment.start..segment.end]
      :start_tag => "^"
      :run_end => "¶"
    })
  }

  written
}

test outline {
  ""                                     => ""
  "<p>a<b>c</b>&amp;<BR>d</P>"           => "¶a^c&amp;¶d¶"
  "a<my-tag>b</my-tag><constructor>"     => "a^b^"
  `<b style="display:block">a<p hidden>` => "^a¶"
  "a<wbr/>b<wbr />c</br>d</div>e"        => "a¶b¶c¶d¶e"
  "<!DOCTYPE html>a<!-- <p> -->b<?x?>c"  => "abc"
  "\u{feff}a\u{feff}"                    => "a\u{feff}"
}

test "bad HTML is divided as a browser does" {
  (source, expected) = each(
    ("x<3 < y <é <", "x<3 < y <é <"),
    ("a</", "a</"),
    ("a</>b</></><i>c</>", "ab^c"),
    ("a</3>b</ p>c", "abc"),
    (`a<i t="x>y" u='>'>b</i t=">">c`, "a^bc"),
    (`a<i t=x"y>b">`, `a^b">`),
    (`a<i "x>b">`, `a^b">`),
    ("a<!-->b<!--->c<!-- --!>d<!-- -- > -->e", "abcde"),
    ("a<![CDATA[b>c]]>", "ac]]>"),
    (`a<p t="b>c`, "a"),
    ("a</p", "a"),
    ("a<!-- b>c", "a"),
  )

  expect outline(source) == expected
}

test "a segment starts after any empty end tags" {
  expect of_html("</></><b>") == [Segment { kind: :start_tag, start: 6, end: 9 }]
}
