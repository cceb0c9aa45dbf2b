import /tests/samples { with_no_break_spaces }
import ./quotes

// Writes the run's words, with a plain space between them.
fn words_of(written: Str) -> Text {
  text = with_no_break_spaces(written)
  run = units.split(text)
  found = words_in(run).map(word => text[run[word.start].start..run[word.end - 1].end])
  found.join(" ").replace("\u{a0}", "␣")
}

test "each position gets a cost, by its word" {
  run = units.split(with_no_break_spaces("␣a-b␣␣c/de␣!␣"))
  expect costs(run, 3)
    == [0, 10000, 60000, 60000, 3, 10000, 1, 400, 20, 1200, 10000, 10000, 10000, 0]
}

test words_of {
  "␣␣"                   => ""
  "␣a␣␣b-c␣"             => "a b-c"
  "a&#160b&nbspc%C2%A0d" => "a b&nbspc%C2%A0d"
  "a␣«␣(␣oui␣)␣»␣!␣b"    => "a «␣(␣oui␣)␣»␣! b"
  "a␣(!)␣b␣=␣c"          => "a␣(!) b␣= c"
  "a␣[␣…␣]␣b"            => "a [␣…␣] b"
  "—␣a␣("                => "— a ("
  `"␣a␣"`                => `"␣a␣"`
  `a␣"␣b`                => `a␣" b`
  "cd␣../␣10␣€␣👩"       => "cd ../ 10 € 👩"
  "a␣\u{2060}␣&#32;␣b"   => "a \u{2060} &#32; b"
  "a␣\u{301}b\u{6dd}␣c"  => "a b c"
}

test "a quote can trail its word by its neighbors, and yet open a pair once it's in that word" {
  expect words_of("a␣'␣.'") == "a␣'␣.'"
  expect quotes.facings_by_pairing(units.split(with_no_break_spaces("a␣'␣.'")))[2] == :opening
}
