// Marks pages with SVG and MathML in them.

import breakpoints { mark_html }

test "a page that's badly nested around a drawing comes back unchanged" {
  source = each(
    "<div><svg></div><![CDATA[><script>]]></svg>/usr/local/share/fonts</script>",
    "<table><td><svg></td><![CDATA[><script>]]></svg>/usr/local/share/fonts</script>",
    "<div><math></div><![CDATA[><style>]]></math>/usr/local/share/fonts</style>",
    "<svg><foreignObject><div></svg></div></foreignObject><text>/usr/local/share</text></svg>",
    "<math><mtext><div></math></div></mtext><mi>/usr/local/share</mi></math>",
  )

  expect mark_html(source, 12, "<wbr>") == source
}
