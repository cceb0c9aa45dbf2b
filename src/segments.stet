// Finds the parts of some HTML that decide where a marker can go.

import html { Token }
import html/scan
import ./drawings
import ./elements
import ./left_alone { LeftAlone }
import ./surroundings { Surroundings }

pub type Kind =
  | text       // text that's shown, with its entities still as they're written
  | start_tag  // a start tag that takes no room
  | run_end    // a start or end tag that ends a run

// The offsets are of its bytes in the HTML.
pub data Segment { kind: Kind, start: Size, end: Size } where start < end

// Whether the offset is in text that's shown, or just before a start tag or the end of a run.
pub spec fn has_place(all: [Segment], offset: Int) -> Bool {
  any segment in all { segment.has_place(offset) }
}

pub spec fn Segment.has_place(self, offset: Int) -> Bool {
  offset == @start or (@kind is :text and @start < offset < @end)
}

// Returns the segments in order. What lies between them takes no room, and gets no marker.
pub fn of_html(source: Str) -> List<Segment> {
  claim every later in 0..result.size {
    every at in 0..later { result[at].end <= result[later].start }
  }

  // The tokenizer reads from `base` on, and starts after any byte order mark.
  var tokens = html.tokenizer(source), base = 0
  var found = List<Segment>(), skipped = LeftAlone(), page = Surroundings(source)
  var start = tokens.position
  while tokens.next() is some(token) {
    end = base + tokens.position
    if end < start { panic("the tokenizer only moves forward") }

    // An element's own tags are outside it.
    if token is :end(name) {
      skipped.close(name)
      page.close(name)
    }

    if not skipped.is_inside() and kind_of(token) is some(kind) {
      // The tokenizer also passes over "</>", without a token.
      while source.bytes[start..end].starts_with("</>") { start += 3 }
      found.push(Segment { kind, start, end })
    }

    start = end
    :start(tag) = token else continue
    if page.may_misread(tag.name, source[end..]) { break }
    skipped.open(tag)
    page.open(tag.name)

    // The tokenizer would read tags in a <noscript>, as if scripts were off, and can be wrong about
    // a drawing. So a new one starts at the tag that ends them.
    if tag.name == "noscript" {
      base = scan.raw_text_end(source, end, "noscript")
    } else if elements.starts_foreign_content(tag.name) and not tag.is_self_closing {
      base = drawings.end_of(source, tag, end, edit page) else break
    } else {
      continue
    }

    tokens = html.tokenizer(source[base..])
    start = base
  }

  found
}

fn kind_of(token: Token) -> Kind? {
  match token {
    :text(_) => :text
    :start(tag) => if elements.ends_run(tag.name) { :run_end } else { :start_tag }
    :end(name) => if elements.ends_run(name) { :run_end } else { none }
    :comment(_) => none
  }
}
