// Marks a large text for the scripts here. Each call prints its time, and checks that it only added
// markers.

import breakpoints

// The size of each text, in bytes.
pub const size = 2_000_000

pub fn filled(piece: Str) -> Text { piece.repeat(size / piece.size) }

pub fn mark(shape: Str, text: Str, limit: Int, marker: Str = "<wbr>", names: [Text] = []) -> Text {
  run(shape, text, limit, marker, () => breakpoints.mark(text, limit, marker, names))
}

pub fn mark_html(shape: Str, html: Str, limit: Int, names: [Text] = []) -> Text {
  run(
    "{shape}, as HTML",
    html,
    limit,
    "<wbr>",
    () => breakpoints.mark_html(html, limit, "<wbr>", names),
  )
}

fn run(
  shape: Str,
  text: Str,
  limit: Int,
  marker: Str,
  call: fn() -> Text fails breakpoints.Problem,
) -> Text {
  start = Clock.monotonic()
  marked = call()
  Console.print("{shape}, limit {limit}: {Clock.monotonic() - start}")
  if marked.replace(marker, "") != text.replace(marker, "") { panic("the text changed") }
  marked
}
