# Notes
## Open questions about the spec
None.

## Rules that must always hold
1. No unbroken run is longer than my limit, unless it's a single indivisible unit.
2. A marker never lands inside a visible character, a percent escape or an HTML entity.
3. A word that fits my limit has no marker inside it, whatever kind of space is beside it.
4. Taking out the inserted markers gives me back my text exactly, provided it's valid Unicode.
5. Of all the sets of breaks that keep those rules and rule 8, I get the cheapest.
6. In HTML, those rules are about the text that's shown, outside the parts that are left alone, however it's spelled or tagged. Rule 4 is about my HTML, byte for byte.
7. A browser finds the same tags, attributes, comments and text in the marked page as in mine, apart from the markers.
8. No marker lands inside one of my names, unless rule 1 or rule 3 leaves no other way.
9. A run that holds none of my names is marked as if there were no list.
10. No marker lands in what a browser takes for a script, a style or a drawing, however badly my page is nested. That comes before rule 1.
11. In valid HTML, the text after a drawing is marked as it would be after an empty one, unless rule 10 forbids it.

## Other rules
- `mark` and `break_offsets` count visible characters (Unicode graphemes) as they're written. So a wide Chinese character is 1, `%20` is 3 and `&amp;` is 5. A word can be marked that would have fitted once its entities were decoded: at 12, `&quot;Hello&quot;` is broken inside "Hello".
- They take text without tags. A tag is treated as ordinary text, and may be split. `mark_html` and `html_break_offsets` are for text with tags.
- They don't ask whether the text is HTML, and never split what's one character in either reading, even where that leaves a long unit. `e&#x301;&#x301;…` is one unit, however long it is as plain text. So is a whole row of flags after half a flag that's written as an entity, since the two readings pair them differently. But `&#x25;20` can be split, though a page shows it as `%20`.
- A marker that's already in the text is kept, and counts as a break. Deleting every marker would delete that one too, so `break_offsets` says which were inserted.
- A run ends at Unicode whitespace or a zero-width space. A no-break space, an entity such as `&#32;`, a hyphen and a soft hyphen don't end one, unless that's the marker.
- The no-break spaces are U+00A0, U+2007 and U+202F, written as themselves, as numeric entities, or as named ones with their semicolon. A run that fits gets no marker, even if it has them. In a longer one, a word is what lies between them. An accent on such a space, or a prefix such as U+06DD before it, counts as part of the space.
- Punctuation that stands alone between them belongs to a word, along with the space that joins it: an opening bracket or quote to the word after it, and anything else to the word before it. So `merci !` is one word, and can be split where `merci` alone would fit. With no word on that side, the punctuation is a word itself. Signs such as `=` count as punctuation, but `€` and emoji don't. A straight quote with such a space on both sides doesn't open.
- The best place in a run is just after the spaces between two words. The next best is just before them, but two breaks after spaces cost less than one before. Any other place beside such a space is a last resort: inside a word, between two spaces, or at either end of the run.
- A word that doesn't fit is split at its cheapest places, as the kind of token that it would be alone.
- A character that isn't drawn, such as a soft hyphen, still counts as 1.
- Text that looks like the marker isn't a break if it's only part of one unit, like the `;` of `&amp;`. But an accent after a marker, or a prefix such as U+0600 before it, doesn't hide it.
- Marking a text again adds nothing, unless the marker can overlap itself, as `--` can, or become part of a unit, as `;`, a digit or a zero-width non-joiner can. Such markers are still accepted.
- An entity is what a browser would decode in a page's text. So `&madeup;` can be split, but `&nbsp` and `&#47` can't, even with no semicolon, and nor can the `&reg` of `&region`.
- A visible character that's written with entities, such as `e&#x301;`, is one unit.
- Each `%XX` is a unit. The escapes of one encoded character, such as `%C3%A9`, are only parted if the limit leaves no other way. The same goes for a break beside a word joiner or a non-breaking hyphen.
- A visible character is a Unicode grapheme. But three more places are a last resort, so that conjuncts stay whole: just after a zero-width joiner, just after the virama of Kannada or Gurmukhi (U+0CCD, U+0A4D), and just before a combining mark. That holds for entities too, and even beside punctuation or a no-break space.
- An escape is scored as what it stands for, so `%2F` and `&#x2F;` are slashes, and `%0A` is a space. But a percent escape beyond ASCII is scored as a letter, even in `%C2%A0`. And a name with no semicolon, even `&nbsp`, is scored as it's written, since it's more often the start of a parameter.
- A soft hyphen is scored as a hyphen, also when it's written as an entity, and also in guessing the kind of token.
- Punctuation at either end of a token stays with it, and so does a bracket or a quote with what it holds, even if a word has to be split for that. The `..` of a path counts as a name. `¿` and `¡` count as opening brackets.
- README.md gives the rule for which way a quote faces. The ending of a word or sentence is a letter, a digit, a closing bracket, or one of `.!?…。！？`, looking past any other quotes. The `>` of `=>` isn't one. Two quotes aren't a pair if the second has a word just after it and neither has one on the inside, as in `York:","next`, unless the first is one of `“‘«‹„‚`.
- Quotes are only paired within one word of those that no-break spaces join. A curly quote with no partner keeps its usual direction beside a script that has no case, such as Chinese, or when it stands alone between such spaces.
- Among equally cheap sets of breaks, the one whose last break is latest wins, and so on backward.

## Other rules for names
- The limit and a word that fits come before a name. One that's longer than the limit is split as if it weren't listed, and of overlapping names that don't fit together, the earlier one stays whole.
- A caller whose language has no optional parameters, such as C, Rust or Go, passes an empty list for no names.
- A name is compared byte for byte, so `é` doesn't match `e` with an accent after it. It's found even if it starts or ends inside a unit, as `Cafe` does before an accent, or `20th` in `%20th`.
- A name isn't found across a marker that's already in the text, since that ends a run. It is found across a no-break space, if the name has the same one.
- A name stays whole even if that takes more markers, or a last resort beside it.
- To stay whole, a name has to fit the limit along with all that can't be parted from it: the rest of any unit that it starts or ends in, the rest of any word that fits, and the overlapping names that are already being kept.
- Names are taken in the order in which they start in the run. An occurrence that can't be whole is ignored, and its places cost what they would without it. So with `GitHub` and `HubSpot`, `GitHubSpot` at 8 breaks after `GitHub`. A shorter name inside an ignored one is still kept.

## Other rules for HTML
- Text that only looks like an entity on screen is ordinary text. `&amp;lt;` shows four characters that can be parted, and a shown `&nbsp;` doesn't part two words. A percent escape that's shown is one unit.
- An entity counts as what it shows, so `&nbsp` is a no-break space even with no semicolon. `&fjlig;` shows two letters, so it's one unit of 2.
- A NUL, `</>` and a byte order mark at the very start take no room, since a browser drops them.
- A run ends at any tag of the elements that README.md lists, even at a stray end tag that a browser would ignore. `marquee` counts as a box, but `picture`, `label` and `output` don't, since text flows through them. A tag within a part that's left alone doesn't end one.
- The contents of an element that's left alone aren't measured. `noscript` is raw text, as it is when scripts are on.
- Each such element lasts until its own matching end tag, or else to the end of the input, even where a browser would close it sooner, as in `<div><pre></div>`. Only `<svg/>` and `<math/>` are empty.
- A drawing's own `title`, `style` or `script` isn't raw text, and ends with the drawing.
- A start tag such as `<p>` or `<br>` among a drawing's own elements ends it, as in a browser, and doesn't count as bad nesting. What follows is read as HTML, but is left alone until the `</svg>` or `</math>`.
- The HTML in a drawing may be wrapped in a `body`, whose tags are ignored. An `html` or `head` there is bad nesting, and so is CDATA with a `>` in it, inside an HTML element.
- What's open around a drawing counts too. A `form` in it is bad nesting if the drawing is in a form. So is a `form` or a `table`, if the drawing is in a table but may be outside its cells, as after a stray `</td>`.
- Unless the input starts with `<!DOCTYPE html>`, a `table` in a drawing isn't relied on to close a `p`, since it doesn't in a browser's quirks mode.
- Older browsers ignore most tags in a `select`, and all do in a `template` that starts with a `col`. There, the rest of the input is left unmarked from anything that they might read differently: a `<` in raw text, CDATA with a `>` in it, and a drawing's own `script` or `template`, or any form control or table tag in it that could close the `select`. That's so even in valid HTML, since rule 10 comes before rule 11. A `select`'s own `script` or `textarea` is fine.
- `<WBR>` ends a run, but isn't accepted as the marker. A limit below 1 and an empty marker are reported before a marker that isn't accepted.
- If the marker is a soft hyphen, each one in the text counts as a break, however it's spelled.
- An unfinished tag or comment runs to the end.
