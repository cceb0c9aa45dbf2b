// Puts markers into a text.

// Returns the text with a marker at each offset. The offsets have to be in order.
pub fn insert(text: Str, offsets: [Size], marker: Str) -> Text {
  var marked = "", copied = 0
  for offset in offsets {
    marked.add(text[copied..offset])
    marked.add(marker)
    copied = offset
  }

  marked.add(text[copied..])
  marked
}

expect insert("añb", [1, 3], "<wbr>") == "a<wbr>ñ<wbr>b"
expect insert("", [], "|") == ""
