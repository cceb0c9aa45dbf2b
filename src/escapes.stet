// Recognizes percent escapes and HTML entities.

import html

const digits = ascii_set("0123456789")
const hex_digits = ascii_set("0123456789abcdefABCDEF")
const name_bytes = ascii_set_where(byte => byte.is_letter() or byte.is_digit())

// The longest of the names that browsers accept without a semicolon, such as "frac12".
const max_bare_name_size = 6

// Text that a page shows has had its entities decoded, so its only escapes are percent escapes.
pub type Form = written | shown

pub type Escape =
  | percent(u8)      // "%2F", with the byte that it stands for
  | entity(Size)     // "&amp;" or "&#47;", with its size
  | bare_name(Size)  // "&nbsp", which browsers decode even with no semicolon, with its size

pub fn Escape.size(self) -> Size {
  match self {
    :percent(_) => 3
    :entity(size) | :bare_name(size) => size
  }
}

spec fn is_hex_digit(byte: u8) -> Bool { byte is '0'..='9' | 'a'..='f' | 'A'..='F' }

spec fn is_percent_escape(bytes: [u8]) -> Bool {
  bytes.size == 3 and bytes[0] == '%' and is_hex_digit(bytes[1]) and is_hex_digit(bytes[2])
}

// Its semicolon is optional.
spec fn is_numeric_entity(bytes: [u8]) -> Bool {
  if bytes.size < 3 or bytes[0] != '&' or bytes[1] != '#' { return false }
  end = if bytes[bytes.size - 1] == ';' { bytes.size - 1 } else { bytes.size }
  if bytes[2] is 'x' | 'X' {
    end > 3 and every at in 3..end { is_hex_digit(bytes[at]) }
  } else {
    end > 2 and every at in 2..end { bytes[at] is '0'..='9' }
  }
}

spec fn is_named_entity(bytes: [u8]) -> Bool {
  bytes.size >= 3
    and bytes[0] == '&'
    and bytes[bytes.size - 1] == ';'
    and (every at in 1..bytes.size - 1 { bytes[at] is '0'..='9' | 'a'..='z' | 'A'..='Z' })
    and is_utf8(bytes[1..bytes.size - 1])
    and html.entity(bytes[1..bytes.size - 1]) is not none
}

// Whether the bytes are exactly one escape. This leaves out a name with no semicolon.
pub spec fn is_escape(bytes: [u8], form: Form) -> Bool {
  opaque

  claim if result { bytes.size >= 3 and bytes[0] is '%' | '&' }
  claim if result {
    every byte in bytes { byte is '!'..='~' }
  }

  is_percent_escape(bytes)
    or (form is :written and (is_numeric_entity(bytes) or is_named_entity(bytes)))
}

// Whether a break at `at` would cut an escape in two.
pub spec fn is_inside(text: [u8], form: Form, at: Int) -> Bool {
  any start in 0..at {
    any end in at + 1..=text.size { is_escape(text[start..end], form) }
  }
}

// Returns the escape that `text` starts with, if any.
pub fn at_start(text: Str, form: Form = :written) -> Escape? {
  claim every size in 0..=text.size {
    if is_escape(text.bytes[..size], form) { result is some(escape) and size <= escape.size() }
  }

  if text.starts_with("%") { return percent_escape(text) }
  if form is :shown { return none }
  if text.starts_with("&#") { return numeric_entity(text) }
  if text.starts_with("&") { return named_entity(text) }
  none
}

fn percent_escape(text: Str) -> Escape? {
  claim if text.size >= 3 and is_percent_escape(text.bytes[..3]) { result is some(:percent(_)) }

  hex = try text.slice(1, 3)
  :percent(u8(try hex.parse_digits(16)))
}

fn numeric_entity(text: Str) -> Escape? {
  claim every size in 0..=text.size {
    if is_numeric_entity(text.bytes[..size]) { result is some(:entity(found)) and size <= found }
  }

  is_hex = text.get(2) is some('x' | 'X')
  start = if is_hex { 3 } else { 2 }
  end = text.skip(start, if is_hex { hex_digits } else { digits })
  if end == start { return none }
  :entity(if text.get(end) == ';' { end + 1 } else { end })
}

// Only HTML's own names count. Otherwise "&", any long word and ";" could stretch a page.
fn named_entity(text: Str) -> Escape? {
  claim every size in 0..=text.size {
    if is_named_entity(text.bytes[..size]) { result is some(:entity(found)) and size == found }
  }

  end = text.skip(1, name_bytes)
  if text.get(end) == ';' and html.entity(text[1..end]) is not none { return :entity(end + 1) }

  // A bare name decodes to one character, and the letters after it are left as they were.
  written = text[..min(end, 1 + max_bare_name_size)]
  size = written.size - html.unescape(written).char_count() + 1
  if size > 1 { :bare_name(size) } else { none }
}
