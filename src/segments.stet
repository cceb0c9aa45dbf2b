// Finds the parts of some HTML that decide where a marker can go.

import html { Token }
import ./elements
import ./left_alone { LeftAlone }
import ./markup

pub type Kind =
  | text       // text that's shown, with its entities still as they're written
  | start_tag  // a start tag that takes no room
  | run_end    // a start or end tag that ends a run

// The offsets are of its bytes in the HTML.
pub data Segment { kind: Kind, start: Size, end: Size } where start < end

// Whether the offset is in text that's shown, or just before a start tag or the end of a run.
pub spec fn has_place(all: [Segment], offset: Int) -> Bool {
  any segment in all { segment.has_place(offset) }
}

pub spec fn Segment.has_place(self, offset: Int) -> Bool {
  offset == @start or (@kind is :text and @start < offset < @end)
}

// Returns the segments in order. What lies between them takes no room, and gets no marker.
pub fn of_html(source: Str) -> List<Segment> {
  claim every later in 0..result.size {
    every at in 0..later { result[at].end <= result[later].start }
  }

  var found = List<Segment>(), left_alone = LeftAlone(), reader = markup.Reader(source)
  while reader.next() is some(token) {
    // An element's own tags are outside it.
    if token is :end(name) { left_alone.close(name) }
    if not left_alone.is_inside() and kind_of(token) is some(kind) {
      found.push(Segment { kind, start: reader.start(), end: reader.end })
    }

    if token is :start(tag) { left_alone.open(tag) }
  }

  found
}

fn kind_of(token: Token) -> Kind? {
  match token {
    :text(_) => :text
    :start(tag) => if elements.ends_run(tag.name) { :run_end } else { :start_tag }
    :end(name) => if elements.ends_run(name) { :run_end } else { none }
    :comment(_) => none
  }
}
