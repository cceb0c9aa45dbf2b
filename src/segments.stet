// Finds the parts of some HTML that decide where a marker can go.

import html { Token }
import ./elements

pub type Kind =
  | text       // text that's shown, with its entities still as they're written
  | start_tag  // a start tag that takes no room
  | run_end    // a start or end tag that ends a run

// The offsets are of its bytes in the HTML.
pub data Segment { kind: Kind, start: Size, end: Size } where start < end

// Returns the segments in order. What lies between them takes no room, and gets no marker.
pub fn of_html(source: Str) -> List<Segment> {
  // The tokenizer starts after any byte order mark.
  var tokens = html.tokenizer(source), found = List<Segment>()
  var start = tokens.position
  while tokens.next() is some(token) {
    end = tokens.position
    if kind_of(token) is some(kind) {
      // It also passes over "</>", without a token.
      while source.bytes[start..end].starts_with("</>") { start += 3 }
      found.push(Segment { kind, start, end })
    }

    start = end
  }

  found
}

fn kind_of(token: Token) -> Kind? {
  match token {
    :text(_) => :text
    :start(tag) => if elements.ends_run(tag.name) { :run_end } else { :start_tag }
    :end(name) => if elements.ends_run(name) { :run_end } else { none }
    :comment(_) => none
  }
}
