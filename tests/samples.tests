// Checks samples that are written with a "·" at each expected break, and a "␣" for U+00A0.

import breakpoints { mark, mark_html }

pub fn with_no_break_spaces(sample: Str) -> Text { sample.replace("␣", "\u{a0}") }

// Checks the plain call, with a tag as the marker and with a single character. A "<wbr>" in the
// sample stands for a marker that's already there.
pub fn expect_marked(sample: Str, limit: Int, names: [Text] = []) {
  for marker in ["<wbr>", "|"] {
    expect_from(mark, sample.replace("<wbr>", marker), limit, marker, names)
  }
}

pub fn expect_marked_html(sample: Str, limit: Int, marker: Str = "<wbr>", names: [Text] = []) {
  expect_from(mark_html, sample, limit, marker, names)
}

// This is for a sample that has no markup.
pub fn expect_marked_by_both(sample: Str, limit: Int, names: [Text] = []) {
  expect_marked(sample, limit, names)
  expect_marked_html(sample, limit, names: names)
}

// It also checks that the order of the names makes no difference, and that marking twice adds
// nothing.
fn expect_from(
  call: fn(Str, Int, Str, [Text]) -> Text fails breakpoints.Problem,
  sample: Str,
  limit: Int,
  marker: Str,
  names: [Text],
) {
  written = with_no_break_spaces(sample)
  (text, marked) = (written.replace("·", ""), written.replace("·", marker))
  listed = names.map(with_no_break_spaces)
  expect call(text, limit, marker, listed) == marked
  expect call(text, limit, marker, listed.reversed()) == marked
  expect call(marked, limit, marker, listed) == marked
}
