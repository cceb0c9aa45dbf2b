// Recognizes the markers that can go in a page without changing it.

import html

// Returns the character that the marker acts as in the text that's shown, or none if it could
// change the page.
pub fn as_shown(marker: Str) -> Text? {
  if marker is "<wbr>" | "<wbr/>" | "<wbr />" { return "\u{200b}" }

  // Without its semicolon, an entity could run on into the text after it.
  is_entity = marker.starts_with("&") and marker.ends_with(";")
  character = if is_entity { html.unescape(marker) } else { copy marker }
  if character is "\u{200b}" | "\u{ad}" { character } else { none }
}
