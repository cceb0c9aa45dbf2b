// Works out the text that some HTML shows, and where each part of it was written.

import html
import ./segments { Segment }

pub data ShownText {
  // Its entities are decoded, and it has a space for each tag that ends a run.
  text: Text = "",
  // For each byte of the text, the offset in the HTML where a marker before it would go.
  origins: List<Size> = [],
  // The offsets in the text that are inside what one entity shows, as between the letters of
  // "&fjlig;". The HTML has no place for a marker there.
  ties: Set<Size> = Set(),
}

pub fn of_html(source: Str) -> ShownText {
  var shown = ShownText {}

  // The first start tag since the last character, which a marker would go in front of.
  var first_tag: Size? = none
  for segment in segments.of_html(source) {
    match segment.kind {
      :start_tag => first_tag = first_tag else segment.start
      :run_end => shown.add(" ", first_tag.take() else segment.start)
      :text => {
        before = shown.origins.size
        shown.add_text(source, segment)
        if shown.origins.size > before and first_tag.take() is some(tag) {
          shown.origins[before] = tag
        }
      }
    }
  }

  shown
}

// The bytes that don't always show as they're written.
const special = ascii_set("&\u{0}")

fn ShownText.add_text(edit self, source: Str, segment: Segment) {
  var at = segment.start
  while at < segment.end {
    rest = source[at..segment.end]
    if rest[0] == '&' and html.parse_reference(rest[1..], false) is some((decoded, size)) {
      @add(decoded, at)
      at += 1 + size
    } else if rest[0] == 0 {
      at += 1  // A browser drops it.
    } else {
      size = 1 + (rest.bytes[1..].find_in(special) else rest.size - 1)
      @text.add(rest[..size])
      for origin in at..at + size { @origins.push(origin) }
      at += size
    }
  }
}

// Adds what a single entity or tag shows.
fn ShownText.add(edit self, text: Str, origin: Size) {
  for at in 1..text.size { @ties.add(@text.size + at) }
  @text.add(text)
  @origins.grow_by(text.size, origin)
}
