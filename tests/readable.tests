// Checks that generated tokens break where a reader would want, without looking at the costs.

import breakpoints
import random
import ./helpers { Limit, expect_whole, pick }

// The parent folder, or else letters and escapes of any bytes beyond ASCII, whether or not they
// make whole characters.
fn name(edit rng: random.Rng) -> Text {
  if rng.below(2) == 0 { return pick(edit rng, ".. .. %2E%2E") }

  var text = ""
  for _ in 0..=rng.below(3) {
    byte = 0x80 + rng.below(0x80)
    text.add(pick(edit rng, "a src components %{byte.hex(2)} %C3%A9"))
  }

  text
}

test "a path whose names fit is only broken after its slashes" (seed: u64) {
  var rng = random.new(seed), pieces = List<Text>()
  slash = pick(edit rng, `/ \ %2F &#x2F;`)
  for _ in 0..=rng.below(6) { pieces.push(name(edit rng) + slash) }
  pieces.push(name(edit rng))
  expect_whole(pieces)
}

test "a token breaks the same with soft hyphens as with hyphens" (seed: u64, limit: Limit) {
  var rng = random.new(seed), text = ""
  for _ in 0..rng.below(16) {
    text.add(pick(edit rng, "¬ ¬ ¬ ¬ - a schiff Name 42 / . www. @ _ , ( ) ' %20"))
  }

  // Each pair is written with the same number of characters.
  (soft, hard) =
    each(("\u{ad}", "-"), ("&shy;", "&#45;"), ("&#173;", "&#045;"), ("&#xAD;", "&#x2D;"))
  expect breakpoints.mark(text.replace("¬", soft), limit, "|").replace(soft, hard)
    == breakpoints.mark(text.replace("¬", hard), limit, "|")
}

test "words that fit are only broken after the escaped spaces between them" {
  // These are the characters that would end a run if they weren't escaped. Browsers read "&#133;"
  // as an ellipsis, which does as well.
  for code in u32(0)..=0x3000 {
    char = Char.of(code) else continue
    if breakpoints.mark("a{char}b", 1, "<wbr>").contains("<wbr>") { continue }
    var spaces: List<Text> = ["&#{code};", "&#x{code.hex(1)};"]
    if code < 0x80 { spaces.push("%{code.hex(2)}") }
    for space in spaces { expect_whole(["first{space}", "second{space}", "third"]) }
  }
}
