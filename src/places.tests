import ./units

// Returns the token's units, and the position of the "|" in them.
fn parse(marked: Str) -> (List<Unit>, Int) {
  (units.split(marked.replace("|", "")), units.split(marked.cut('|').0).size)
}

fn place(marked: Str) -> Place {
  (run, at) = parse(marked)
  place_before(run, at)
}

test place {
  "usr/|bin"     => :after_slash
  `C:\|Users`    => :after_slash
  "a%2F|b"       => :after_slash
  "a/|.git"      => :after_slash
  "page|?q"      => :before_query
  "a=1|&amp;b"   => :before_query
  "a=1|&region"  => :before_query
  "ann|@example" => :before_at
  "example|.com" => :before_dot
  "std::|vector" => :after_separator
  "node->|next"  => :after_separator
  "my%20|file"   => :after_separator
  "List|<Int>"   => :after_separator
  "max_|size"    => :after_underscore
  "dry-|run"     => :after_hyphen
  "max|Size"     => :between_words
  "XML|Parser"   => :between_words
  "utf8|Decoder" => :between_words
  "sha|256"      => :beside_number
  "usr|/bin"     => :wrong_side
  "example.|com" => :wrong_side
  "max|_size"    => :wrong_side
  "wo|rd"        => :inside_word
  "UR|Ls"        => :inside_word
  "12|34"        => :inside_word
  "&times|tamp"  => :inside_word
  "w|ord"        => :stranding_letter
  "wor|d/x"      => :stranding_letter
  "maxS|ize"     => :stranding_letter
  "https:|//a"   => :stranding_mark
  "https:/|/a"   => :stranding_mark
  "std:|:vector" => :stranding_mark
  "node-|>next"  => :stranding_mark
  "f(|x)"        => :stranding_mark
  "%C3|%A9"      => :last_resort
  "10\u{a0}|km"  => :last_resort
  "10|&nbsp;km"  => :last_resort
}

test "punctuation at either end stays with the token" {
  (run, at) = parse(each("/|usr/bin", "--|verbose", "example.com|.", "(a/b/|)", "really|?!"))
  expect costs(run, :path)[at] == Place.stranding_mark.path
}

test "each position gets a cost, by the kind of token" {
  expect costs(units.split("a/b.c"), :path) == [0, 40, 2, 10, 40, 0]
  expect costs(units.split("a/b.c"), :identifier) == [0, 40, 6, 2, 40, 0]
}

test "two better breaks are cheaper than splitting a word, or than a last resort" {
  kind = each(Kind.all)
  for better in Place.all {
    if Int(better) < Int(Place.inside_word) {
      expect 2 * better.cost(kind) < Place.inside_word.cost(kind)
    }

    if better is not :last_resort { expect 2 * better.cost(kind) < Place.last_resort.cost(kind) }
  }
}
