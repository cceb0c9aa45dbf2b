# Notes
## Open questions about the spec
None.

## Rules that must always hold
1. No unbroken run is longer than my limit, unless it's a single indivisible unit.
2. A marker never lands inside a visible character, a percent escape or an HTML entity.
3. A word that fits my limit has no marker inside it, whatever kind of space is beside it.
4. Taking out the inserted markers gives me back my text exactly, provided it's valid Unicode.
5. Of all the sets of breaks that keep those rules and rule 8, I get the cheapest.
6. In HTML, those rules are about the text that's shown, outside the parts that are left alone, however it's spelled or tagged. Rule 4 is about my HTML, byte for byte.
7. A browser finds the same tags, attributes, comments and text in the marked page as in mine, apart from the markers.
8. No marker lands inside one of my names, unless rule 1 or rule 3 leaves no other way.
9. A run that holds none of my names is marked as if there were no list.
10. No marker lands in what a browser takes for a script, a style or a drawing, however badly my page is nested. That comes before rule 1.
11. In valid HTML, the text after a drawing is marked as it would be after an empty one, unless rule 10 forbids it.

## Other rules
These are the ones that neither SPEC.md nor README.md gives.

### Units and markers
- The plain calls don't ask whether the text is HTML, and never split what's one character in either reading. So `e&#x301;` is one unit, and so is a whole row of flags after half a flag that's written as an entity, since the two readings pair them differently. But `&#x25;20` can be split, though a page shows it as `%20`.
- An entity is what a browser would decode in a page's text. So `&madeup;` can be split, but `&nbsp` and `&#47` can't, even with no semicolon, and nor can the `&reg` of `&region`.
- Text that looks like the marker isn't a break if it's only part of one unit, like the `;` of `&amp;`. But an accent after a marker, or a prefix such as U+0600 before it, doesn't hide it.
- Marking a text again can add markers only if the marker can overlap itself, as `--` can, or become part of a unit, as `;`, a digit or a zero-width non-joiner can. Such markers are still accepted.

### Scoring
- An escape is scored as what it stands for, so `%2F` and `&#x2F;` are slashes, and `%0A` is a space. But a percent escape beyond ASCII is scored as a letter, even in `%C2%A0`. And a name with no semicolon, even `&nbsp`, is scored as it's written, since it's more often the start of a parameter.
- A letter with an accent is scored as that letter, however the accent is written. In HTML, `&fjlig;` is one unit of 2, and a break after it is scored by its last letter.
- A soft hyphen is scored as a hyphen, also when it's written as an entity, and also in guessing the kind of token.
- It's a last resort to part the escapes of one encoded character, such as `%C3%A9`, or to break beside a word joiner or a non-breaking hyphen. The last resorts for conjuncts hold for entities too, and even beside punctuation or a no-break space.
- Punctuation at either end of a token stays with it, and a bracket or a quote with what it holds, even if a word has to be split for that. The `..` of a path isn't punctuation.

### Quotes
- Quotes pair up from left to right, within one word of a run. The pairs are `"…"`, `'…'`, two backticks, `“…”`, `«…»`, `„…“`, `„…”`, `»…«`, `»…»` and `”…”`, and the same with single quotes. But `'`, `’` or a backtick between letters is an apostrophe.
- Only `“‘«‹„‚` can start a pair straight after a letter, a digit, a closing bracket or one of `.!?…。！？`, looking past any other quotes. The `>` of `=>` isn't a bracket.
- Two quotes aren't a pair if the second has a word just after it and neither has one on the inside, as in `York:","next`, unless the first is one of `“‘«‹„‚`.
- A quote with no partner faces the word that it touches, or else goes by its shape and the punctuation beside it. A curly one keeps its usual direction beside a script that has no case, such as Chinese, or when it stands alone between no-break spaces.

### No-break spaces
- They're U+00A0, U+2007 and U+202F, written as themselves, as numeric entities, or as named ones with their semicolon. In the HTML calls, `&nbsp` is one even without that. An accent on such a space, or a prefix such as U+06DD before it, counts as part of it.
- A word is what lies between them, and one that doesn't fit is split as the kind of token that it would be alone.
- Punctuation that stands alone between them belongs to a word, along with the space that joins it: an opening bracket or quote to the word after it, and anything else to the word before it. So `merci !` is one word, and can be split where `merci` alone would fit. With no word on that side, the punctuation is a word itself. Signs such as `=` count as punctuation, but `€` and emoji don't. A straight quote with such a space on both sides doesn't open.
- The second best place is just before the spaces between two words, but two breaks after spaces cost less than that. Any other place beside such a space is a last resort: inside a word, between two spaces, or at either end of the run.

### Names
- A name is found even if it starts or ends inside a unit, as `Cafe` does before an accent, or `20th` in `%20th`. It's found across a no-break space, but never across the end of a run, such as a marker that's already there. An empty name matches nothing.
- A name stays whole even if that takes more markers, or a last resort beside it.
- Names are taken in the order in which they start, and each is kept if it fits along with those already kept. So with `GitHub` and `HubSpot`, `GitHubSpot` at 8 breaks after `GitHub`. A shorter name inside one that's ignored is still kept.

### HTML
- What's shown isn't read for entities again, so `&amp;lt;` is four characters that can be parted, and a shown `&nbsp;` doesn't part two words. A percent escape that's shown is still one unit.
- A NUL, `</>` and a byte order mark at the very start take no room, since a browser drops them. An unfinished tag or comment runs to the end.
- If there are tags or comments at a break, the marker goes just before the first start tag among them, as in `</b><wbr><i>`, or else just before the next character.
- If the marker is a soft hyphen, each one in the text counts as a break, however it's spelled. `<WBR>` ends a run, but isn't accepted as the marker. A limit below 1 and an empty marker are reported before a marker that isn't accepted.
- An element that's left alone lasts until its own matching end tag, and a tag within it doesn't end a run. Only `<svg/>` and `<math/>` are empty, and `plaintext` never ends. A browser is taken to have scripts on.

### Drawings
- A drawing, which is an `svg` or a `math`, is badly nested if a browser would have to repair it. That's so if an end tag in it closes nothing that was opened in it, as in `<div><svg></div>`. It's also so if the HTML in it lacks an end tag that HTML requires, or has an element where it can't go, such as a `td` with no `table` or a link in a link.
- It may leave its own elements unclosed, such as a `path`, and the HTML in it may leave out optional end tags, such as `</li>`. Its own `title`, `style` or `script` isn't raw text, and ends with it.
- A start tag such as `<p>` or `<br>` among its own elements ends it, as in a browser, and isn't bad nesting. What follows is read as HTML, but is left alone until the `</svg>` or `</math>`.
- The HTML in it may be wrapped in a `body`, whose tags are ignored. An `html` or `head` there is bad nesting, and so is CDATA with a `>` in it, inside an HTML element.
- A `form` in it is bad nesting if the drawing is in a form. So is a `form` or a `table`, if the drawing is in a table but may be outside its cells, as after a stray `</td>`. A link around the drawing does no harm.
- Unless the input starts with `<!DOCTYPE html>`, a `table` in it isn't relied on to close a `p`, since it doesn't in a browser's quirks mode.
- Older browsers ignore most tags in a `select`, and all do in a `template` that starts with a `col`. There, the rest of the input is left unmarked from anything that they might read differently: a `<` in raw text, CDATA with a `>` in it, and a drawing's own `script` or `template`, or any form control or table tag in it that could close the `select`. That's so even in valid HTML, since rule 10 comes before rule 11. A `select`'s own `script` or `textarea` is fine.
