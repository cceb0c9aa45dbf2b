// Checks the rules in NOTES.md on awkward texts, using none of the package's own helpers.

import breakpoints
import unicode
import ./helpers { Limit, awkward_text, markers, may_break, names_in, runs, unmarked }

fn check_rules(text: Str, limit: Int, marker: Str, names: [Text] = []) {
  offsets = breakpoints.break_offsets(text, limit, marker, names)
  for at in offsets { expect may_break(text, at) }

  for (start, end) in runs(text, offsets) {
    if unicode.grapheme_count(text[start..end]) <= limit { continue }
    for at in start + 1..end { expect not may_break(text, at) }
  }

  for (start, end) in runs(text, []) {
    expect not offsets.has(start) and not offsets.has(end)
    if unicode.grapheme_count(text[start..end]) <= limit {
      expect not offsets.any(at => start < at < end)
    }
  }

  expect breakpoints.mark(text, limit, marker, names).replace(marker, "")
    == text.replace(marker, "")
}

fn check_marking_twice(text: Str, limit: Int, marker: Str, names: [Text] = []) {
  once = breakpoints.mark(text, limit, marker, names)
  expect breakpoints.mark(once, limit, marker, names) == once
}

// Returns every three fragments that can interact.
fn tricky_texts() -> List<Text> {
  tricky =
    "%,41,&,&#,amp,;,&#x301;,\u{301},\u{600},&#x600;,\u{2060},🇫,&#x1F1EB;, ".split(',').list()
  tricky.flat_map(a => tricky.flat_map(b => tricky.map(c => "{a}{b}{c}")))
}

test "the rules hold on awkward text" (seed: u64, limit: Limit) {
  for marker in markers {
    check_rules(unmarked(awkward_text(seed), marker), limit, marker)
  }
}

test "the rules hold on every three fragments that can interact" {
  marker = each(markers)
  for text in tricky_texts() { check_rules(text, 1, marker) }
}

test "marking twice adds nothing" (seed: u64, limit: Limit) {
  for marker in markers { check_marking_twice(awkward_text(seed), limit, marker) }
}

test "marking twice adds nothing to any three fragments that can interact" {
  marker = each(markers)
  for text in tricky_texts() { check_marking_twice(text, 1, marker) }
}

test "the rules hold whatever names are listed" (seed: u64, limit: Limit) {
  for marker in markers {
    text = awkward_text(seed)
    check_rules(unmarked(text, marker), limit, marker, names_in(text, seed))
    check_marking_twice(text, limit, marker, names_in(text, seed))
  }
}

test "a run that holds none of the names is marked as if there were no list" (
  seed: u64,
  limit: Limit,
) {
  text = awkward_text(seed)
  names = names_in(text, seed)
  listed = breakpoints.break_offsets(text, limit, "<wbr>", names)
  unlisted = breakpoints.break_offsets(text, limit, "<wbr>")
  for (start, end) in runs(text, []) {
    if names.any(name => name.size > 0 and text[start..end].contains(name)) { continue }
    expect listed.filter(at => start <= at <= end) == unlisted.filter(at => start <= at <= end)
  }
}

test "the offsets restore any text, with any marker" (text: Text, limit: Limit, marker: Text) {
  if marker.is_empty() { return }
  var restored = breakpoints.mark(text, limit, marker)
  for at in breakpoints.break_offsets(text, limit, marker) {
    expect restored[at..].starts_with(marker)
    restored.replace_range(at, at + marker.size, "")
  }

  expect restored == text
}
