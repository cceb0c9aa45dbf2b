// Marks tokens with quotes in them. Each is given with a "·" at every expected break.

import breakpoints { mark, mark_html }

fn check(written: Str, limit: Int) {
  expected = written.replace("␣", "\u{a0}").replace("·", "<wbr>")
  text = expected.replace("<wbr>", "")
  expect mark(text, limit, "<wbr>") == expected
  expect mark_html(text, limit, "<wbr>") == expected
}

fn check_html(written: Str, limit: Int) {
  expect mark_html(written.replace("·", ""), limit, "<wbr>") == written.replace("·", "<wbr>")
}

test "a closing quote is followed by a break, and an apostrophe isn't" {
  (expected, limit) = each(
    (`"hello"·.toUpperCase()`, 14),
    (`split(",")·.map(trim)`, 12),
    (`".".join·(parts)`, 10),
    ("l’aujourd’hui/·rock'n'roll", 14),
    ("“Speichern”·-Schaltfläche", 16),
    ("Menü/·«Einstellungen»", 16),
    ("“Wait!”·she-said", 8),
    ("他说：“你好。”·然后离开了", 8),
    ("«␣oui␣»␣·et␣·«␣non␣»", 8),
  )

  check(expected, limit)
}

test "a straight quote stays with what it holds, even if that starts with a dot" {
  (expected, limit) = each(
    (`filename.endswith·(".json")`, 20),
    (`__version__.split·(".")[:3]`, 20),
    ("querySelector·(`.submit-button`)", 20),
    ("src.lower().endswith·('.py')", 24),
    (`{"key":·".value"}`, 10),
    (`src=·"../·images·/logo·.png"`, 6),
  )

  check(expected, limit)
  check_html("<code>filename.endswith·(&quot;.json&quot;)</code>", 20)
}

test "so do the quotes of other languages, and Spanish opening marks" {
  (expected, limit) = each(
    ("„Speichern“·-Schaltfläche", 16),
    ("‚Speichern‘·-Schaltfläche", 16),
    ("»Speichern«·-Schaltfläche", 16),
    ("›Speichern‹·-Schaltfläche", 16),
    ("Menü/·»Einstellungen«", 16),
    ("”Spara”/·”Avbryt”", 10),
    ("¿Vienes?·¿Cuándo?", 12),
    ("¡Hola!·¡Bienvenido!", 12),
  )

  check(expected, limit)
  check_html("<b>&bdquo;Speichern&ldquo;</b>·-Schaltfläche", 16)
}
