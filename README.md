# breakpoints
One long web address or identifier can stretch a narrow page out of shape. This package inserts invisible break opportunities into such tokens, at places that keep them readable when a browser or another program wraps the text.

Add it with `stet add DIR vendor/breakpoints`, where DIR is this folder. Then pass your text, the longest unbroken run that you can tolerate, and a marker:

```stet
import vendor/breakpoints

fn main() {
  Console.print(breakpoints.mark("see /usr/local/share/fonts", 12, "<wbr>"))
  // see /usr/local/<wbr>share/fonts

  Console.print(breakpoints.mark("https://example.com/search?query=cats&amp;page=2", 28, "<wbr>"))
  // https://example.com/search<wbr>?query=cats&amp;page=2
}
```

**Pass `mark` text, not markup.** It may split a tag, and a marker in an `href` would spoil the link. For a web page, call [`mark_html`](#marking-html). For plain text, use `breakpoints.zero_width_space` as the marker, as [demo/main.stet](demo/main.stet) does.

| Call | What it returns |
|-|-|
| `mark(text, limit, marker, names)` | The text with markers in it. |
| `break_offsets(text, limit, marker, names)` | The byte offsets in `text` where `mark` puts them, in order. |
| `mark_html(html, limit, marker, names)` | The HTML with markers in the text that it shows. |
| `html_break_offsets(html, limit, marker, names)` | The byte offsets in `html` where `mark_html` puts them, in order. |

The list of [`names`](#keeping-names-whole) is optional. All four fail with `:limit_below_one` or `:empty_marker`. For the first two, the limit counts visible characters as they're written, so `é` is 1, `%20` is 3 and `&amp;` is 5. Only a single visible character, percent escape or HTML entity can exceed it, or several that overlap, as in `%41` with an accent on it. [NOTES.md](NOTES.md) has the cases where that can be long.

**The text has to be valid Unicode.** In some languages a string can hold half of a surrogate pair, as when `Hi 😀` is cut short. Such a half may be replaced with U+FFFD, as it is from JavaScript, or refused, as it is from Python.

To get the text back, delete the marker at each offset, from first to last. A plain `marked.replace(marker, "")` does the same if the text had no marker of its own, and the marker can't overlap itself, as `aba` can.

## Where it breaks
Each place in a long run has a cost that depends on the kind of token, and the set of breaks with the lowest total wins. [src/places.stet](src/places.stet) has the costs.

| Kind | Best places | Limit | Example, with `·` as the marker |
|-|-|-|-|
| Web address | After `/`, and before `?`, `&` or `#` | 24 | `https://example.com/·docs/guide/intro.html` |
| Email address | Before `@` | 18 | `ann.lee·@mail.example.com` |
| Path | After `/` or `\` | 16 | `C:\Users\ann\·Documents` |
| Identifier | Before `.`, after `::`, `_` or `-`, and then between words | 12 | `Abstract·Singleton·ProxyFactory·Bean` |
| Anything else | After punctuation, such as `,` or `-` | 12 | `red,green,·blue` |

**A quote stays with what it holds,** as in `endswith·(".json")` and `„Speichern“·-Schaltfläche`, and so do brackets, `¿` and `¡`. Within a run, quotes pair up from left to right: the first opens and the second closes. The pairs are `"…"`, `'…'`, two backticks, `“…”`, `«…»`, `„…“`, `„…”`, `»…«`, `»…»` and `”…”`, and the same with single quotes. But straight after a word, a sentence or a closing bracket, only `“‘«‹„‚` can start a pair, and `'`, `’` or a backtick between letters is an apostrophe. A quote with no partner faces the word that it touches, or else goes by its shape and the punctuation beside it.

That's a guess. It can be wrong for a straight quote after a letter or a `?`, as in `f"·.json"`. It can also be wrong if a quotation has a space in it, since a run then starts or ends inside it, as in `"my dir/","·.txt"`.

A soft hyphen is scored as a hyphen, so `Donau&shy;dampf&shy;schiff` at 22 breaks after the second one.

No-break spaces (U+00A0, U+2007 and U+202F, or their entities) don't end a run. But if the run is too long, the best place is just after the spaces between two words, and the next best is just before them. With `␣` for such a space, at 20 you get `Thank␣you␣for␣your␣·message.␣We␣will␣·write`. A word that fits gets no marker, and a longer one is split as its own kind of token. Punctuation that stands alone is part of its word, as in `«␣oui␣»` and `merci␣!`.

A visible character is a Unicode grapheme, which can be less than a reader's letter. So these places are a last resort: just after a zero-width joiner, just after the virama of Kannada or Gurmukhi (U+0CCD, U+0A4D), and just before a combining mark. The rule goes no further, and any other conjunct that Unicode counts as several graphemes can be parted.

Time is linear in the size of the text, whatever the limit. We measured about 300 MB a second on prose, and 5 to 10 MB a second on text that's all long tokens. It also needs about 100 bytes of memory for each character of the longest run.

## Keeping names whole
Give any of the four calls a list of names, and it chooses the cheapest breaks that leave them whole:

```stet
import vendor/breakpoints

const names: List<Text> = ["GitHub", "Wi-Fi", "AT&T"]

fn main() {
  Console.print(breakpoints.mark("SyncWithGitHubRepo", 12, "<wbr>", names))
  // SyncWith<wbr>GitHubRepo

  Console.print(breakpoints.mark_html("example.com/<b>AT&amp;T</b>/support", 14, "<wbr>", names))
  // example.com/<wbr><b>AT&amp;T</b>/support
}
```

A name is found wherever a run has exactly its characters, in the same case, whatever is beside it. The plain calls look in the text as it's written, and the HTML calls in the text that's shown. A name is never read as HTML. An empty name, or one with a space that ends a run, matches nothing, and order and repeats make no difference.

**The limit comes first,** and so does a word that fits. A name that's longer than the limit is split as if it weren't listed. If overlapping names don't fit together, the one that starts first stays whole. [NOTES.md](NOTES.md) has the details.

For a given list, time is still linear in the text. With 300 names, prose is about as fast as before. We measured 6 to 9 MB a second on text that's all long addresses, 2 on one huge run that holds every name, and 0.4 where all 300 match at every letter.

C, Rust and Go have no optional parameters, so from those, pass an empty list for no names.

## Marking HTML
`mark_html` takes a fragment or a whole page, and breaks the text that a reader sees, as `mark` would break it if it stood alone:

```stet
import vendor/breakpoints

fn main() {
  link = `<a href="/usr/local/share">/usr/local/share</a>`
  Console.print(breakpoints.mark_html(link, 12, "<wbr>"))
  // <a href="/usr/local/share">/usr/local/<wbr>share</a>

  offsets = breakpoints.html_break_offsets("<b>Abstract</b><i>Singleton</i>", 12, "<wbr>")
  Console.print("{offsets}")
  // [15]
}
```

An entity counts as what it shows, so `&amp;` is 1 and `&#32;` ends a run. What's shown isn't read for entities again, so `&amp;lt;` is four separate characters, though a percent escape that's shown is still one unit. If there are tags or comments at a break, the marker goes just before the first start tag among them, as in `</b><wbr><i>`, or else just before the next character.

**The marker** has to be `<wbr>`, `<wbr/>`, `<wbr />`, or a zero-width space or a soft hyphen, written as itself or as one entity with its semicolon. Any other fails with `:unsafe_html_marker`. If it's a soft hyphen, each one that's already in the text counts as a break. Marking twice adds nothing.

**A run ends** at a space, and at the start or end tag of these elements, in either case and whatever their styles and attributes:

| Kind | Elements |
|-|-|
| Blocks and list items | `address` `article` `aside` `blockquote` `body` `center` `dd` `details` `dialog` `dir` `div` `dl` `dt` `fieldset` `figcaption` `figure` `footer` `form` `frame` `frameset` `h1` to `h6` `header` `hgroup` `hr` `html` `legend` `li` `listing` `main` `menu` `nav` `ol` `p` `plaintext` `pre` `search` `section` `summary` `ul` `xmp` |
| Parts of a table | `caption` `col` `colgroup` `table` `tbody` `td` `tfoot` `th` `thead` `tr` |
| Breaks | `br` `wbr` |
| Images and embedded boxes | `audio` `canvas` `embed` `iframe` `image` `img` `marquee` `math` `object` `svg` `video` |
| Form controls | `button` `input` `meter` `optgroup` `option` `progress` `select` `textarea` |

Everything else takes no room, and the run goes on across it: comments, scripts, `b`, `a`, `code` and unknown tags.

**These are left alone:** tags, comments, doctypes, and the contents of `datalist`, `math`, `pre`, `select`, `svg`, `template` and the elements that hold raw text. Those are `iframe`, `noembed`, `noframes`, `noscript`, `plaintext`, `script`, `style`, `textarea`, `title` and `xmp`. Each lasts until its matching end tag, so **an unclosed one leaves the rest of the input unmarked.** `<svg/>` and `<math/>` are empty, and `plaintext` never ends.

**Bad HTML** never fails, and is never repaired or sanitized. Stet's `html` tokenizer divides it into tags and text as a browser does.

**After a badly nested drawing, the rest of the input is left unmarked,** since a marker there might land in a script, a style or the drawing. An `svg` or `math` is badly nested if a browser would have to repair it:
- An end tag in it closes nothing that was opened in it, as in `<div><svg></div>` or `<svg></g></svg>`.
- Or the HTML in it, as in a `foreignObject`, lacks an end tag that HTML requires, or has an element where it can't go, such as a `td` with no `table` or a link in a link.

A drawing may leave its own elements unclosed, such as a `path`, and the HTML in it may leave out optional end tags, such as `</li>`. [NOTES.md](NOTES.md) has the rare cases where what's around a drawing matters, or browsers disagree, as they do about a `style` in a `select`.

Time is linear here too, however deep the nesting and however many tags a run has. We measured about 90 MB a second on paragraphs of prose, and 4 MB a second on the worst shape that we found. It also needs about 10 bytes of memory for each byte that's shown, and more for each tag and entity.

## What's proved
A *run* is the text between two breaking spaces or markers. A *unit* is one visible character, percent escape or entity, or several that overlap.

**The proofs take three things as given, which are only tested:** that each unit is no bigger than it has to be, that its length is right, and what each place costs without names. So they wouldn't notice if a whole word were taken for one unit, or if the cheapest place were a poor one. They also only cover calls that return.

### In all four calls
- **You can get your text back.** Deleting the inserted markers restores it byte for byte. They're just where the call for offsets says, and never two in one place.
- **Only a bad limit or marker fails.** A call fails exactly when the limit is below 1, or the marker is empty or, in HTML, isn't accepted.

### In `mark` and `break_offsets`
- **The limit is kept.** Each piece of a run is within the limit, or is a single unit. No text is overlooked, and a run only ends at a breaking space or at the marker's text. A breaking space is a zero-width space, or any Unicode whitespace but a no-break space.
- **A run that fits gets no marker.**
- **A word that fits between no-break spaces has no marker inside it.** Where each word ends is only tested.
- **No marker splits a character or an escape.** That's proved for a visible character as it's written, a percent escape, a numeric entity, and a named entity with its semicolon.
- **A name stays whole if there's room for it.** It has to fit the limit along with all that can't be parted from it: the rest of a unit, an overlapping name or a word that fits, and whatever overlaps those in turn.
- **Names change nothing else.** The list only makes places inside a name dearer, so a run with none of the names is marked as if there were no list.
- **The breaks are the cheapest that keep the limit.** In a tie, the set whose last break is latest wins, and so on backward.

### In `mark_html` and `html_break_offsets`
These take as given how the HTML is divided into tags and text, and what text it shows.
- **The rules for `mark` hold in the text that's shown.** There, the only escapes are percent escapes, and no break parts what one entity shows. Carrying each break back to the right place in the HTML is only tested.
- **No marker is inside a tag, a comment or a doctype.** Each is in text that's shown, or just before a start tag or a tag that ends a run.

The claims are on the four calls, `runs.of_chunk`, `joined.words_in` and `whole_names.costs`, and [src/rules.stet](src/rules.stet) defines their terms. Like the tests, they trust Stet's `unicode` and `html` libraries on where a visible character ends and which entities HTML has.

## What's only tested
Besides the size and length of units:
- That no marker lands inside an entity's name with no semicolon, such as `&nbsp`, or inside a visible character that's written with entities, such as `e&#x301;`.
- Which text counts as a marker that's already there, even if it has a space in it, and that marking twice adds nothing.
- Which units are no-break spaces, and which punctuation belongs to which word. It's proved that all the other units are in words, and that a word only ends at such a space or at the end of its run. But the proofs wouldn't notice if two words were taken for one.
- Which names stay whole when overlapping ones don't all fit, that one that can't be whole is ignored, and that order and repeats in the list make no difference.
- Recognizing the kind of token, and scoring the places. Each cost has a test, and so does the rule that an encoded character, a conjunct or a no-break space inside a word is only broken at as a last resort. Generated tokens check that a path whose names fit is only broken after its slashes, that a quote stays with what it holds in each of fifteen styles, that soft hyphens act as hyphens, and that words that fit with their no-break spaces are only broken after those.
- Dividing HTML into tags and text, which elements end a run or are left alone, and what text is shown.
- That text that only looks like an entity on screen is scored and broken as ordinary text.
- Which markers are accepted in HTML, and which failure comes first. That a marker stands at the right place in the HTML for its break, and never inside an entity there.
- That a browser finds the same tags, attributes, comments and text once a page is marked. The tests ask the tokenizer that the package uses, and no real browser.
- That no marker lands in a script, a style or a drawing, however badly the page is nested. Generated pages are read by [a model of the HTML standard's parser](tests/browser.tests), with scripts on.
- That the text after a valid drawing is marked as it is after an empty one.
- That a call returns, in linear time and without a panic. Some indexes, sums and character boundaries are checked at run time.

The tests in [tests/](tests) check generated texts with eleven markers against separately written rules. They also compare the breaks with a slow, plain choice of the cheapest, which shares the package's costs but finds the names by itself. For HTML, they write a known text with random spellings and tags and expect the breaks that the slow choice gives it, and they mark generated tag soup.
