# breakpoints
One long web address or identifier can stretch a narrow page out of shape. This package inserts invisible break opportunities into such tokens, at places that keep them readable when a browser or another program wraps the text.

Add it to a Stet project with `stet add DIR vendor/breakpoints`, where DIR is this folder.

## Marking text
Pass `mark` your text, the longest unbroken run that you can tolerate, and a marker:

```stet
import vendor/breakpoints

fn main() {
  Console.print(breakpoints.mark("see /usr/local/share/fonts", 12, "<wbr>"))
  // see /usr/local/<wbr>share/fonts

  Console.print(breakpoints.mark("https://example.com/search?query=cats&amp;page=2", 28, "<wbr>"))
  // https://example.com/search<wbr>?query=cats&amp;page=2
}
```

The text can be plain or escaped for HTML. For plain text, use `breakpoints.zero_width_space` as the marker, as [demo/main.stet](demo/main.stet) does. **If it has tags, call `mark_html`,** since `mark` may split a tag or spoil a link.

## Marking HTML
`mark_html` takes a fragment or a whole page, and breaks only the text that a reader sees:

```stet
import vendor/breakpoints

fn main() {
  link = `<a href="/usr/local/share">/usr/local/share</a>`
  Console.print(breakpoints.mark_html(link, 12, "<wbr>"))
  // <a href="/usr/local/share">/usr/local/<wbr>share</a>
}
```

It leaves alone tags, comments and the contents of elements such as `script`, `pre` and `svg`. Bad HTML never makes it fail, and is never repaired or sanitized.

The marker has to be `<wbr>`, `<wbr/>`, `<wbr />`, or a zero-width space or a soft hyphen, written as itself or as one entity with its semicolon.

## Keeping names whole
Add a list of names, and you get the best breaks that leave them whole:

```stet
import vendor/breakpoints

const names: List<Text> = ["GitHub", "Wi-Fi", "AT&T"]

fn main() {
  Console.print(breakpoints.mark("SyncWithGitHubRepo", 12, "<wbr>", names))
  // SyncWith<wbr>GitHubRepo

  Console.print(breakpoints.mark_html("example.com/<b>AT&amp;T</b>/support", 14, "<wbr>", names))
  // example.com/<wbr><b>AT&amp;T</b>/support
}
```

A name is plain text, and is found wherever a run has exactly its characters. `mark` looks in the text as it's written, and `mark_html` in the text that's shown. The limit comes before a name, and so does a word that fits.

## The four calls
| Call | What it returns |
|-|-|
| `mark(text, limit, marker, names)` | The text with markers in it |
| `break_offsets(text, limit, marker, names)` | The byte offsets in `text` where `mark` puts them, in order |
| `mark_html(html, limit, marker, names)` | The HTML with markers in the text that it shows |
| `html_break_offsets(html, limit, marker, names)` | The byte offsets in `html` where `mark_html` puts them, in order |

You can leave out `names`, except from C, Rust or Go, where you pass an empty list. A call fails with `:limit_below_one` or `:empty_marker`, and the HTML calls also with `:unsafe_html_marker`.

To get your text back, delete the marker at each offset, from first to last. A plain `marked.replace(marker, "")` does the same if the text had no marker of its own, and the marker can't overlap itself, as `aba` can.

## What's proved
A *run* is the text between two markers or breaking spaces, which are the zero-width space and all Unicode whitespace but the no-break spaces. A *unit* is one visible character, percent escape or entity, or several that overlap. The proofs only cover calls that return.

These are proved for all four calls:
- **You can get your text back.** Deleting the inserted markers restores it byte for byte. They're just where the call for offsets says, and never two in one place.
- **Only a bad limit or marker fails.** A call fails exactly when the limit is below 1, or the marker is empty or, in HTML, isn't accepted.

These are proved for `mark` and `break_offsets`:
- **The limit is kept.** Each piece of a run is within the limit, or is a single unit. No text is overlooked.
- **A run that fits gets no marker,** and nor does the inside of a word that fits between no-break spaces.
- **No marker splits a character or an escape.** That covers a visible character as it's written, a percent escape, a numeric entity, and a named entity with its semicolon.
- **A name stays whole if there's room for it.** It has to fit the limit along with all that can't be parted from it: the rest of a unit, an overlapping name or a word that fits, and whatever overlaps those in turn.
- **Names change nothing else.** A run with none of them is marked as if there were no list.
- **The breaks are the cheapest that keep the limit.** In a tie, the set whose last break is latest wins, and so on backward.

These are proved for the HTML calls:
- **The rules for `mark` hold in the text that's shown.** There, the only escapes are percent escapes, and no break parts what one entity shows.
- **No marker is inside a tag, a comment or a doctype.**

The claims are in [breakpoints.stet](breakpoints.stet), and on `runs.of_chunk`, `joined.words_in` and `whole_names.costs`. Like the tests, they trust Stet's `unicode` and `html` libraries.

## What's only tested
The rules below are tested but not proved, and the proofs take the first four as given. So they wouldn't notice if a whole word were taken for one unit, or if the cheapest place were a poor one.
- Each unit is no bigger than it has to be, and its length is right.
- Each kind of token is recognized and its places are scored well, including those beside quotes and the last resorts.
- Markers that are already in the text are recognized, and so are the words between no-break spaces and their punctuation.
- HTML is divided rightly into tags, shown text and parts that are left alone. Each break is carried back to the right place in it, outside any entity, and only safe markers are accepted.
- No marker lands inside an entity with no semicolon, such as `&nbsp`, or a character that's written with entities, such as `e&#x301;`.
- Marking twice adds nothing, and the right failure is reported first.
- The right name wins when overlapping ones don't all fit, one that can't be whole is ignored, and order and repeats in the list make no difference.
- A browser finds the same tags, attributes, comments and text in a marked page. No marker lands in a script, a style or a drawing, and the text after a valid drawing is marked.
- A call returns, in linear time and without a panic.

The [tests](tests) check generated texts against separately written rules, and against a slow, plain choice of the cheapest breaks, which shares the package's costs. They use Stet's tokenizer and [a model of the HTML standard's parser](tests/browser.tests), but no real browser.

## Fine points
In the examples below, `·` is a marker and `␣` is a no-break space. [NOTES.md](NOTES.md) has the rarer rules.

### How the limit counts
`mark` counts visible characters (Unicode graphemes) as they're written, so `é` and `日` are 1 each, `%20` is 3 and `&amp;` is 5. `mark_html` counts an entity as what it shows, so there `&amp;` is 1 and `&#32;` ends a run. A marker that's already in the text is kept, and counts as a break.

### Where it breaks
Each place in a long run has [a cost](src/places.stet) that depends on the kind of token.

| Kind | Best places | Limit | Example |
|-|-|-|-|
| Web address | After `/`, and before `?`, `&` or `#` | 24 | `https://example.com/·docs/guide/intro.html` |
| Email address | Before `@` | 18 | `ann.lee·@mail.example.com` |
| Path | After `/` or `\` | 16 | `C:\Users\ann\·Documents` |
| Identifier | Before `.`, after `::`, `_` or `-`, and then between words | 12 | `Abstract·Singleton·ProxyFactory·Bean` |
| Anything else | After punctuation, such as `,` or `-` | 12 | `red,green,·blue` |

Quotes, brackets, `¿` and `¡` stay with what they hold, as in `endswith·(".json")` and `„Speichern“·-Schaltfläche`.

No-break spaces don't end a run. But if the run is too long, the best place is just after the spaces between two words, so at 20 you get `Thank␣you␣for␣your␣·message.␣We␣will␣·write`.

### Which elements matter
A run ends at the start or end tag of these elements, in either case. It goes on across all others, such as `b`, `a`, `code` and unknown tags, and across comments.

| Kind | Elements |
|-|-|
| Blocks and list items | `address` `article` `aside` `blockquote` `body` `center` `dd` `details` `dialog` `dir` `div` `dl` `dt` `fieldset` `figcaption` `figure` `footer` `form` `frame` `frameset` `h1` to `h6` `header` `hgroup` `hr` `html` `legend` `li` `listing` `main` `menu` `nav` `ol` `p` `plaintext` `pre` `search` `section` `summary` `ul` `xmp` |
| Parts of a table | `caption` `col` `colgroup` `table` `tbody` `td` `tfoot` `th` `thead` `tr` |
| Breaks | `br` `wbr` |
| Images and embedded boxes | `audio` `canvas` `embed` `iframe` `image` `img` `marquee` `math` `object` `svg` `video` |
| Form controls | `button` `input` `meter` `optgroup` `option` `progress` `select` `textarea` |

The contents of `datalist`, `math`, `pre`, `select`, `svg` and `template` are neither measured nor marked. Nor is the raw text in `iframe`, `noembed`, `noframes`, `noscript`, `plaintext`, `script`, `style`, `textarea`, `title` and `xmp`.

### Speed and memory
Time is linear in the size of the text, whatever the limit or the nesting. We measured about 300 MB a second on prose, 90 on paragraphs of HTML, and 4 to 10 on text that's all long tokens or tags. With 300 names, prose and addresses are about as fast. But we measured 2 MB a second on one huge run that holds them all, and 0.4 where they all match at every letter.

A call needs about 100 bytes for each character of the longest run. In HTML it also needs about 10 for each byte that's shown, and more for each tag and entity.

## Known limits
- **The text has to be valid Unicode.** Half of a surrogate pair may be replaced with U+FFFD, as it is from JavaScript, or refused, as it is from Python.
- **One unit can be longer than any limit,** such as a letter with hundreds of accents that are written as entities.
- **Which way a quote faces is a guess.** It can be wrong for a straight quote after a letter or a `?`, as in `f"·.json"`, and for a quotation with a space in it, as in `"my dir/","·.txt"`. At 8, it also gives `’90s/’·80s` and `l’«␣·Europe␣»`.
- **A grapheme can be less than a reader's letter.** So a break is a last resort just after a zero-width joiner or the virama of Kannada or Gurmukhi (U+0CCD, U+0A4D), and just before a combining mark. Any other conjunct of several graphemes can be parted.
- **Prose with no spaces,** such as Thai or Japanese, is treated as one long token.
- **A character that isn't drawn,** such as a soft hyphen or a direction mark, still counts as 1.
- **Names are compared byte for byte,** so another case, another kind of space, or `e` with an accent in place of `é` doesn't match.
- **A name that can't be whole gets no protection.** It's split as if it weren't listed.
- **Styles and attributes are ignored,** so hidden text counts as shown. A stray end tag such as `</div>` ends a run, though a browser ignores it.
- **An unclosed element that's left alone leaves the rest of the input unmarked,** even where a browser would close it sooner, as in `<div><pre></div>`.
- **So does a badly nested `svg` or `math`,** as in `<svg></g></svg>`, since a marker after it might land in a script. The same goes for markup that browsers disagree about, such as a `style` with a `<` in it inside a `select`.
