# Notes
## Open questions about the spec
- **What does the limit count?** We count visible characters (Unicode graphemes) as they're written. So a wide Chinese character is 1, `%20` is 3 and `&amp;` is 5. Nothing says whether the text will be shown as HTML, and this count keeps the limit either way, but a word can be marked that would have fitted once its entities were decoded.
- **What if the text already contains the marker?** We keep it, and count it as a break. Deleting every marker would then delete that one too, so `break_offsets` says which were inserted.
- **Can the text have HTML tags?** The spec only names entities, so we take it that it can't. A tag is treated as ordinary text, and may be split.

## Rules that must always hold
1. No unbroken run is longer than my limit, unless it's a single indivisible unit.
2. A marker never lands inside a visible character, a percent escape or an HTML entity.
3. Words that already fit are untouched.
4. Taking out the inserted markers gives me back my text exactly.
5. Of all the sets of breaks that keep those rules, I get the cheapest.

## Other rules
- A run ends at Unicode whitespace or a zero-width space. A no-break space, an entity such as `&#32;`, a hyphen and a soft hyphen don't end one, unless that's the marker.
- A character that isn't drawn, such as a soft hyphen, still counts as 1.
- Text that looks like the marker isn't a break if it's only part of one unit, like the `;` of `&amp;`. But an accent after a marker, or a prefix such as U+0600 before it, doesn't hide it.
- Marking a text again adds nothing, unless the marker can overlap itself, as `--` can, or become part of a unit, as `;`, a digit or a zero-width non-joiner can.
- An entity is what a browser would decode in a page's text. So `&madeup;` can be split, but `&nbsp` and `&#47` can't, even with no semicolon, and nor can the `&reg` of `&region`.
- A visible character that's written with entities, such as `e&#x301;`, is one unit.
- Each `%XX` is a unit. The escapes of one encoded character, such as `%C3%A9`, are only parted if the limit leaves no other way. The same goes for a break beside a no-break space or a word joiner.
- An escape is scored as what it stands for, so `%2F` and `&#x2F;` are slashes. But a name with no semicolon, even `&nbsp`, is scored as it's written, since it's more often the start of a parameter.
- Among equally cheap sets of breaks, the one whose last break is latest wins, and so on backward.
