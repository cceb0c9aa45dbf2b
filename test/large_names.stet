// Marks a few megabytes with hundreds of names. Anything worse than linear time would never finish.

import ./timed { filled, size }

// None of these texts has any markup, so the two calls have to agree.
fn marked_by_both(shape: Str, piece: Str, limit: Int, names: [Text]) -> Text {
  text = filled(piece)
  marked = timed.mark(shape, text, limit, names: names)
  if timed.mark_html(shape, text, limit, names) != marked { panic("the HTML differs") }
  marked
}

fn main() {
  products: List<Text> = List.filled_by(300, at => "GitHub{at}-Pro")
  shapes = [
    ("prose", "the quick GitHub7-Pro fox jumps over "),
    ("addresses with no name", "https://example.com/docs/getting-started?a=1 "),
    ("addresses with a name", "https://example.com/docs/using-GitHub7-Pro-direct "),
    ("every name in one run", products.join("")[..]),
  ]

  for (shape, piece) in shapes {
    marked = marked_by_both(shape, piece, 20, products)
    if marked.count("GitHub7-Pro") != size / piece.size * piece.count("GitHub7-Pro") {
      panic("a name was split")
    }
  }

  // Every name starts at every letter, and they never all fit together.
  nested: List<Text> = List.filled_by(300, at => "a".repeat(at + 1))
  for limit in [20, size / 10] {
    if marked_by_both("nested names", "a", limit, nested).count("<wbr>") != size / limit - 1 {
      panic("wrong number of breaks")
    }
  }
}
