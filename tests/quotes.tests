// Marks tokens with quotes in them.

import breakpoints { break_offsets }
import random
import ./helpers { Limit, pick }
import ./samples { expect_marked, expect_marked_by_both, expect_marked_html }

test "a quote stays with what it quotes" {
  (expected, limit) = each(
    ("'/usr/·local/'", 12),
    ("‘/usr/·local/’", 12),
    ("`/usr/·local/`", 12),
    ("&#39;/usr/·local/&#39;", 20),
    ("'https://example.com/·docs/'.", 26),
    (`join("red",·"green")`, 12),
  )

  expect_marked(expected, limit)
}

test "a closing quote is followed by a break, and an apostrophe isn't" {
  (expected, limit) = each(
    (`"hello"·.toUpperCase()`, 14),
    (`split(",")·.map(trim)`, 12),
    (`".".join·(parts)`, 10),
    ("l’aujourd’hui/·rock'n'roll", 14),
    ("“Speichern”·-Schaltfläche", 16),
    ("Menü/·«Einstellungen»", 16),
    ("“Wait!”·she-said", 8),
    ("他说：“你好。”·然后离开了", 8),
    ("«␣oui␣»␣·et␣·«␣non␣»", 8),
  )

  expect_marked_by_both(expected, limit)
}

test "a straight quote stays with what it holds, even if that starts with a dot" {
  (expected, limit) = each(
    (`filename.endswith·(".json")`, 20),
    (`__version__.split·(".")[:3]`, 20),
    ("querySelector·(`.submit-button`)", 20),
    ("src.lower().endswith·('.py')", 24),
    (`{"key":·".value"}`, 10),
    (`src=·"../·images·/logo·.png"`, 6),
  )

  expect_marked_by_both(expected, limit)
  expect_marked_html("<code>filename.endswith·(&quot;.json&quot;)</code>", 20)
}

test "the quotes of other languages, and Spanish opening marks, stay with what they hold" {
  (expected, limit) = each(
    ("„Speichern“·-Schaltfläche", 16),
    ("‚Speichern‘·-Schaltfläche", 16),
    ("»Speichern«·-Schaltfläche", 16),
    ("›Speichern‹·-Schaltfläche", 16),
    ("Menü/·»Einstellungen«", 16),
    ("”Spara”/·”Avbryt”", 10),
    ("¿Vienes?·¿Cuándo?", 12),
    ("¡Hola!·¡Bienvenido!", 12),
  )

  expect_marked_by_both(expected, limit)
  expect_marked_html("<b>&bdquo;Speichern&ldquo;</b>·-Schaltfläche", 16)
}

test "a quotation with a space in it keeps its quotes" {
  (expected, limit) = each(
    (`querySelector·(".menu .item")`, 16),
    (`ValueError·("'name' unset")`, 12),
    ("„Datei speichern“·-Schaltfläche", 14),
    ("„Nur weiter!“·-Taste", 8),
    ("Menü/·»Meine Daten«", 8),
    ("„Nur ‚weiter‘“·-Taste", 9),
    (`{"city":·"New York:",·"next":1}`, 9),
    (`"a b.").join·(".x")`, 11),
    ("“Hello 你好，”·然后离开了", 6),
    ("“Just wait!”·she-said", 8),
    ("请你输入·“-r -f”", 5),
  )

  expect_marked_by_both(expected, limit)
}

test "quotes pair up inside others, and after an arrow" {
  (expected, limit) = each(
    (`swap('"',·".a")`, 10),
    ("Menü/·»›.json‹«", 9),
    ("['ext'=>·'.json']", 10),
    (`"Wait!"·she-said`, 8),
    (`12"·x18"`, 5),
  )

  expect_marked_by_both(expected, limit)
}

test "a mark with no partner stays with the word before it" {
  (expected, limit) = each(
    ("Home»·Products»·Shoes»·Running", 12),
    ("James'/·Chris'/·Alex'", 8),
    (`5'11"/·180cm/·72kg`, 8),
    ("¡¿Qué?!·¡Nada!", 8),
  )

  expect_marked_by_both(expected, limit)
}

test "a curly quote that stands alone keeps its usual direction" {
  expect_marked_by_both(each("ja␣·“␣nein", "ja␣»␣·nein"), 6)
}

test "an elision and a spaced quote after an apostrophe are guessed wrong" {
  expect_marked_by_both(each("’90s/’·80s", "l’«␣·Europe␣»"), 8)
}

const styles = "\"\" '' `` “” ‘’ «» ‹› „“ „” ‚‘ »« ›‹ ”” ’’ »»"

const quotations =
  "a Name 42 .json ../images/ ./a . , : / - ( ) (a) =1 --all #id *.py Wait! a. ¿Qué?"

// Writes a token with a "⟦" and a "⟧" for each pair of quotes.
fn token_with_quotes(edit rng: random.Rng) -> Text {
  (opening, closing) = pick(edit rng, "| f(|) map[|] x=| Menü/| a-| \{k:|}").cut('|')
  var token = copy opening
  for index in 0..=rng.below(3) {
    if index > 0 { token.add(pick(edit rng, ", : + / - ).f( ,x=")) }
    token.add("⟦{pick(edit rng, quotations)}⟧")
  }

  token + (closing else "") + pick(edit rng, ".join(a) -Taste /b ,c ;")
}

// Writes whole paths and identifiers in the same way: alone, before punctuation, and in a call.
fn quoted_tokens(edit rng: random.Rng) -> List<Text> {
  tokens = "a red /usr/local/ max_size www.example.com/a --dry-run 42"
  var quoted = List<Text>()
  for _ in 0..=rng.below(3) { quoted.push("⟦{pick(edit rng, tokens)}⟧") }
  [quoted[0], "{quoted[0]}{pick(edit rng, ". , ):")}", "f(x={quoted.join(",")})"]
}

fn in_style(token: Str, style: Str) -> Text {
  marks = style.char_list()
  token.replace("⟦", "{marks[0]}").replace("⟧", "{marks[1]}")
}

// Returns how many characters come before each break.
fn breaks(text: Str, limit: Int) -> List<Int> {
  break_offsets(text, limit, "|").map(at => Int(text[..at].char_count()))
}

// This is long enough for any of the quotations, with its quotes and the punctuation around them.
type RoomyLimit = Int where 16 <= it <= 24

test "no line ends with an opening quote or starts with a closing one" (
  seed: u64,
  limit: RoomyLimit,
) {
  var rng = random.new(seed)
  token = token_with_quotes(edit rng)
  chars = token.char_list()
  for style in styles.words() {
    text = in_style(token, style)
    stranding = breaks(text, limit).filter(at => chars[at - 1] is '⟦' | '¿' or chars[at] == '⟧')
    expect stranding.map(at => (text, at)) == []
  }
}

test "every style of quotes breaks as English ones do" (seed: u64, limit: Limit) {
  var rng = random.new(seed)
  for token in [token_with_quotes(edit rng)] + quoted_tokens(edit rng) {
    english = breaks(in_style(token, "“”"), limit)
    texts = styles.words().map(style => in_style(token, style))
    expect texts.filter(text => breaks(text, limit) != english) == []
  }
}
