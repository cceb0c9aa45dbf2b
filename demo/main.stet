// Marks a message for a narrow column, and then wraps it as a browser would.

import breakpoints { zero_width_space }
import unicode

const width = 24

const message = """
  See https://docs.example.com/guides/getting-started?lang=en&theme=dark or write to
  customer.support@billing.example.org. AbstractSingletonProxyFactoryBean can't read
  /var/lib/containers/storage/overlay_images.json.
  """

// Fills each line, breaking only at spaces and markers.
fn wrap(marked: Str) -> List<Text> {
  var lines = List<Text>(), line = ""
  for word in marked.words() {
    for at, piece in word.split_text(zero_width_space) {
      longer = if at == 0 and not line.is_empty() { "{line} {piece}" } else { line + piece }
      if unicode.grapheme_count(longer) > width {
        lines.push(line)
        line = piece
      } else {
        line = longer
      }
    }
  }

  lines + [line]
}

fn main() {
  marked = breakpoints.mark(message, width, zero_width_space)
  for line in wrap(marked) { Console.print("| {unicode.pad_end(line, width)} |") }
}
