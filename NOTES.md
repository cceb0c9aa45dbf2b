# Notes
## Open questions about the spec
- **What does the limit count?** We count visible characters (Unicode graphemes) as they're written. So a wide Chinese character is 1, `%20` is 3 and `&amp;` is 5. Nothing says whether the text will be shown as HTML, and this count keeps the limit either way, but a word can be marked that would have fitted once its entities were decoded.
- **What if the text already contains the marker?** We keep it, and count it as a break. Deleting every marker would then delete that one too, so `break_offsets` says which were inserted.
- **Can the text have HTML tags?** The spec only names entities, so we take it that it can't. A tag is treated as ordinary text, and may be split.

## Rules that must always hold
1. No unbroken run is longer than my limit, unless it's a single indivisible unit.
2. A marker never lands inside a visible character, a percent escape or an HTML entity.
3. Words that already fit are untouched.
4. Taking out the inserted markers gives me back my text exactly.
5. Of all the sets of breaks that keep those rules, I get the cheapest.
