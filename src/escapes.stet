// Recognizes percent escapes and HTML entities.

import html

const digits = ascii_set("0123456789")
const hex_digits = ascii_set("0123456789abcdefABCDEF")
const name_bytes = ascii_set_where(byte => byte.is_letter() or byte.is_digit())

// The longest of the names that browsers accept without a semicolon, such as "frac12".
const max_bare_name_size = 6

pub type Escape =
  | percent(u8)      // "%2F", with the byte that it stands for
  | entity(Size)     // "&amp;" or "&#47;", with its size
  | bare_name(Size)  // "&nbsp", which browsers decode even with no semicolon, with its size

pub fn Escape.size(self) -> Size {
  match self {
    :percent(_) => 3
    :entity(size) | :bare_name(size) => size
  }
}

// Returns the escape that `text` starts with, if any.
pub fn at_start(text: Str) -> Escape? {
  if text.starts_with("%") { return percent_escape(text) }
  if text.starts_with("&#") { return numeric_entity(text) }
  if text.starts_with("&") { return named_entity(text) }
  none
}

fn percent_escape(text: Str) -> Escape? {
  hex = try text.slice(1, 3)
  :percent(u8(try hex.parse_digits(16)))
}

fn numeric_entity(text: Str) -> Escape? {
  is_hex = text.get(2) is some('x' | 'X')
  start = if is_hex { 3 } else { 2 }
  end = text.skip(start, if is_hex { hex_digits } else { digits })
  if end == start { return none }
  :entity(if text.get(end) == ';' { end + 1 } else { end })
}

// Only HTML's own names count. Otherwise "&", any long word and ";" could stretch a page.
fn named_entity(text: Str) -> Escape? {
  end = text.skip(1, name_bytes)
  if text.get(end) == ';' and html.entity(text[1..end]) is not none { return :entity(end + 1) }

  // A bare name decodes to one character, and the letters after it are left as they were.
  written = text[..min(end, 1 + max_bare_name_size)]
  size = written.size - html.unescape(written).char_count() + 1
  if size > 1 { :bare_name(size) } else { none }
}
