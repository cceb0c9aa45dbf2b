import /tests/samples { with_no_break_spaces }
import ./units

// Returns the token's units, and the position of the "|" in them.
fn parse(marked: Str) -> (List<Unit>, Int) {
  (units.split(marked.replace("|", "")), units.split(marked.cut('|').0).size)
}

fn place(marked: Str) -> Place {
  (run, at) = parse(marked)
  place_before(run, at, quotes.facings_by_pairing(run))
}

test place {
  "usr/|bin"     => :after_slash
  `C:\|Users`    => :after_slash
  "a%2F|b"       => :after_slash
  "a/|.git"      => :after_slash
  "page|?q"      => :before_query
  "a=1|&amp;b"   => :before_query
  "a=1|&region"  => :before_query
  "10|&nbspkm"   => :before_query
  "ann|@example" => :before_at
  "example|.com" => :before_dot
  "std::|vector" => :after_separator
  "node->|next"  => :after_separator
  "my%20|file"   => :after_separator
  "List|<Int>"   => :after_separator
  "max_|size"    => :after_underscore
  "dry-|run"     => :after_hyphen
  "dry&shy;|run" => :after_hyphen
  "max|Size"     => :between_words
  "XML|Parser"   => :between_words
  "utf8|Decoder" => :between_words
  "sha|256"      => :beside_number
  "256|bit"      => :beside_number
  "usr|/bin"     => :wrong_side
  "red|,green"   => :wrong_side
  "ann@|example" => :wrong_side
  "dry|-run"     => :wrong_side
  "example.|com" => :wrong_side
  "max|_size"    => :wrong_side
  "wo|rd"        => :inside_word
  "UR|Ls"        => :inside_word
  "AB|CDe"       => :inside_word
  "12|34"        => :inside_word
  "&times|tamp"  => :inside_word
  "w|ord"        => :stranding_letter
  "wor|d/x"      => :stranding_letter
  "maxS|ize"     => :stranding_letter
  "https:|//a"   => :stranding_mark
  "https:/|/a"   => :stranding_mark
  "std:|:vector" => :stranding_mark
  "node-|>next"  => :stranding_mark
  "f(|x)"        => :stranding_mark
  "do|n't"       => :inside_word
  "don|'t"       => :inside_word
  "we’|re"       => :inside_word
  "x=|'a'"       => :after_separator
  "x='|a'"       => :stranding_mark
  "'a|'+b"       => :stranding_mark
  "','|.join"    => :before_dot
  `5"|x`         => :after_separator
  "%C3|%A9"      => :last_resort
  "10\u{a0}|km"  => :last_resort
  "10&nbsp;|km"  => :last_resort
  "10|&nbsp;km"  => :last_resort
}

test "a conjunct is only parted as a last resort" {
  expect place(each("ನ್|ನ", "ಕ&#xCCD;|ಷ", "ਪ੍|ਰ", "ප්\u{200d}|ර", "ප්&zwj;|ර", "ပ|ါ", "ပ|&#x102B;"))
    == :last_resort

  // The rule goes no further: not to other viramas, nor past a zero-width non-joiner.
  expect place(each("මන්|තර", "அக்|காஅ", "ಮನ್\u{200c}|ನಮ")) == :inside_word
}

fn place_beside_spaces(marked: Str) -> Place {
  (run, at) = parse(with_no_break_spaces(marked))
  beside_spaces(run, at)
}

test place_beside_spaces {
  "a␣|b"         => :after_spaces
  "a|␣b"         => :before_spaces
  "a\u{2060}␣|b" => :after_spaces
  "a\u{2060}|␣b" => :last_resort
  "a␣|\u{2011}b" => :last_resort
  "ಬಸ್|␣b"        => :last_resort
  "a␣|\u{102c}"  => :last_resort
}

test "punctuation at either end stays with the token" {
  (run, at) = parse(
    each(
      "/|usr/bin",
      "--|verbose",
      "example.com|.",
      "(a/b/|)",
      "really|?!",
      "a/b/|...",
      ".../|a/b",
      "./|a",
      "(|../a)",
      "a/../|)",
      "wait|..",
    )
  )
  expect costs(run, :path)[at] == Place.stranding_mark.path
}

test "each position gets a cost, by the kind of token" {
  expect costs(units.split("a/b.c"), :path) == [0, 400, 20, 100, 400, 0]
  expect costs(units.split("a/b.c"), :identifier) == [0, 400, 60, 20, 400, 0]
}

// What the break at the "|" costs in a web address, an email address, a path, an identifier and
// anything else. Changing any of these moves some token's breaks.
fn costs_by_kind(marked: Str) -> List<u16> {
  (run, at) = parse(marked)
  Kind.all.map(kind => costs(run, kind)[at])
}

test costs_by_kind {
  "usr/|bin"     => [20, 60, 20, 60, 60]
  "page|?q"      => [20, 40, 120, 120, 120]
  "ann|@example" => [60, 20, 120, 60, 60]
  "example|.com" => [80, 60, 100, 20, 100]
  "std::|vector" => [100, 80, 100, 20, 40]
  "max_|size"    => [120, 100, 60, 40, 60]
  "dry-|run"     => [200, 200, 80, 40, 40]
  "max|Size"     => [160, 160, 140, 60, 100]
  "sha|256"      => [300, 300, 300, 200, 300]
  "usr|/bin"     => [400, 400, 400, 400, 400]
  "wo|rd"        => [1000, 1000, 1000, 1000, 1000]
  "w|ord"        => [1200, 1200, 1200, 1200, 1200]
  "f(|x)"        => [1500, 1500, 1500, 1500, 1500]
  "10\u{a0}|km"  => [10000, 10000, 10000, 10000, 10000]
  "10\u{a0}|."   => [10000, 10000, 10000, 10000, 10000]
}

// This holds whatever the numbers above are tuned to.
test "the places that README.md calls best cost less than the others" {
  kind = each(Kind.all)
  best: List<Place> = match kind {
    :web_address => [:after_slash, :before_query]
    :email_address => [:before_at]
    :path => [:after_slash]
    :identifier => [:before_dot, :after_separator, :after_underscore, :after_hyphen]
    :other => [:after_separator, :after_hyphen]
  }

  for other in Place.all {
    if other is :after_spaces | :before_spaces { continue }
    expect Place.after_spaces.cost(kind) < Place.before_spaces.cost(kind) < other.cost(kind)
    expect best.has(other) or best.all(place => place.cost(kind) < other.cost(kind))
  }
}

test "two better breaks are cheaper than splitting a word, or than a last resort" {
  kind = each(Kind.all)
  for better in Place.all {
    if Int(better) < Int(Place.inside_word) {
      expect 2 * better.cost(kind) < Place.inside_word.cost(kind)
    }

    if better is not :last_resort | :inside_name | :inside_short_word {
      expect 2 * better.cost(kind) < Place.last_resort.cost(kind)
    }
  }
}

test "two last resorts are cheaper than splitting a name, and two of those than a word that fits" {
  kind = each(Kind.all)
  expect 2 * Place.last_resort.cost(kind) < Place.inside_name.cost(kind)
  expect 2 * Place.inside_name.cost(kind) < Place.inside_short_word.cost(kind)
}
