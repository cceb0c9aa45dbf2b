// Puts markers into a text.

// Takes a marker out at each offset in turn. Returns none if one isn't there.
pub spec fn removed(marked: [u8], offsets: [Size], marker: [u8]) -> [u8]? {
  last = offsets.last() else return marked
  text = try removed(marked, offsets[..offsets.size - 1], marker)
  end = last + marker.size
  if end <= text.size and text[last..end] == marker { text[..last] + text[end..] } else { none }
}

// Returns the text with a marker at each offset.
pub fn insert(text: Str, offsets: [Size], marker: Str) -> Text {
  require offsets.is_sorted(), offsets.all(offset => text.is_boundary(offset))
  claim removed(result, offsets, marker) == text.bytes

  var marked = "", copied = 0
  for at, offset in offsets {
    invariant copied == last_or_zero(offsets[..at]) and copied <= text.size
    invariant up_to_last_marker(text, offsets[..at], marker) == marked.bytes

    marked.add(text[copied..offset])
    marked.add(marker)
    copied = offset
  }

  proof removal_restores(text, offsets, marker, text.bytes[copied..])
  marked.add(text[copied..])
  marked
}

expect insert("añb", [1, 3], "<wbr>") == "a<wbr>ñ<wbr>b"
expect insert("", [], "|") == ""

spec fn last_or_zero(offsets: [Size]) -> Int { offsets.last() else 0 }

// The marked text up to the end of its last marker, or none if the offsets are out of order.
spec fn up_to_last_marker(text: [u8], offsets: [Size], marker: [u8]) -> [u8]? {
  last = offsets.last() else return []
  earlier = offsets[..offsets.size - 1]
  if not (last_or_zero(earlier) <= last <= text.size) { return none }
  (try up_to_last_marker(text, earlier, marker)) + text[last_or_zero(earlier)..last] + marker
}

proof fn removal_restores(text: [u8], offsets: [Size], marker: [u8], rest: [u8]) {
  claim if up_to_last_marker(text, offsets, marker) is some(marked) {
    last_or_zero(offsets) <= text.size
      and removed(marked + rest, offsets, marker) == text[..last_or_zero(offsets)] + rest
  }

  if offsets.last() is some(last) {
    earlier = offsets[..offsets.size - 1]
    if last_or_zero(earlier) <= last <= text.size {
      removal_restores(text, earlier, marker, text[last_or_zero(earlier)..last] + marker + rest)
    }
  }
}
