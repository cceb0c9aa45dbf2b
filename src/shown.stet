// Works out the text that some HTML shows, and where each part of it was written.

import html
import ./segments { Segment }

pub data ShownText {
  // Its entities are decoded, and it has a space for each tag that ends a run.
  text: Text = "",
  // For each byte of the text, the offset in the HTML where a marker before it would go.
  origins: List<Size> = [],
  // The offsets in the text that are inside what one entity shows, as between the letters of
  // "&fjlig;". The HTML has no place for a marker there.
  ties: Set<Size> = Set(),
}

// Whether each byte has its origin, which is after all the earlier ones unless the byte is tied.
pub spec fn ShownText.is_in_order(self) -> Bool {
  @origins.size == @text.size and every later in 0..@origins.size {
    @ties.has(later) or every at in 0..later { @origins[at] < @origins[later] }
  }
}

pub fn of_html(source: Str) -> ShownText {
  claim result.is_in_order()
  claim every origin in result.origins { segments.has_place(segments.of_html(source), origin) }

  all = segments.of_html(source)
  var shown = ShownText {}

  // The first start tag since the last character, which a marker would go in front of.
  var first_tag: Size? = none
  for index, segment in all {
    invariant every origin in shown.origins {
      index > 0 and origin < (first_tag else all[index - 1].end) and segments.has_place(all, origin)
    }

    invariant if first_tag is some(tag) {
      index > 0 and tag < all[index - 1].end and segments.has_place(all, tag)
    }

    match segment.kind {
      :start_tag => first_tag = first_tag else segment.start
      :run_end => shown.add(" ", first_tag.take() else segment.start)
      :text => {
        before = shown.origins.size
        shown.add_text(source, segment)
        if shown.origins.size > before and first_tag.take() is some(tag) {
          shown.origins[before] = tag
        }
      }
    }
  }

  shown
}

// The bytes that don't always show as they're written.
const special = ascii_set("&\u{0}")

fn ShownText.add_text(edit self, source: Str, segment: Segment) {
  proved require @is_in_order(), every origin in @origins { origin < segment.start }
  spec before = old @origins
  claim @is_in_order() and @origins.size >= before.size and @origins[..before.size] == before
  claim every origin in @origins[before.size..] { segment.start <= origin < segment.end }

  var at = segment.start
  while at < segment.end {
    invariant @is_in_order() and @origins.size >= before.size and @origins[..before.size] == before
    invariant segment.start <= at <= segment.end
    invariant every origin in @origins[before.size..] { segment.start <= origin < at }

    rest = source[at..segment.end]
    if rest[0] == '&' and html.parse_reference(rest[1..], false) is some((decoded, size)) {
      @add(decoded, at)
      at += 1 + size
    } else if rest[0] == 0 {
      at += 1  // A browser drops it.
    } else {
      size = 1 + (rest.bytes[1..].find_in(special) else rest.size - 1)
      @text.add(rest[..size])
      for origin in at..at + size { @origins.push(origin) }
      at += size
    }
  }
}

// Adds what a single entity or tag shows.
fn ShownText.add(edit self, text: Str, origin: Size) {
  proved require @is_in_order(), every earlier in @origins { earlier < origin }
  claim @is_in_order() and @origins == old @origins + List.filled(text.size, origin)

  for at in 1..text.size { @ties.add(@text.size + at) }
  @text.add(text)
  @origins.grow_by(text.size, origin)
}
