# Reviews
## 2027-01-09, at da08913
One small bug, in HTML. None was found in keeping names whole. Below, `·` is an inserted marker and `␣` is U+00A0.

### What was tried
All of this went through the Python binding, with one call from JavaScript.
- 600,000 random texts and tag soups, with names and odd markers: no panic, and no change from reordering or repeating the list. Marking twice added nothing, with the markers for which that's promised.
- 200,000 runs with overlapping names and no-break spaces, against a separate model of which names stay whole, and 100,000 Unicode texts against ICU's graphemes. No name that the model keeps was split, and no character was.
- 250 real pages (26 MB), read before and after by Python's HTML parser: the same tags and text, no run over the limit, and no name split.
- 200,000 generated nests of SVG, MathML and HTML with a known answer. These found the bug.
- Over 30 awkward shapes at two sizes, and lists of 300 names: all linear. One run of 20 MB took 4 seconds and 1.5 GB.

No real browser was at hand, so what a browser does is taken from the HTML standard.

### Bugs
**1. A valid drawing can leave the rest of the page unmarked.** It's rare, but there's no warning.
- Input: `mark_html` at 12 with `<wbr>`, of `<svg><foreignObject><ul><li>a<li>b</ul></foreignObject><title/></svg><p>/usr/local/share/fonts</p>`.
- Right answer: the same, with `/usr/local/·share/fonts`. The drawing is closed, so rules 1 and 6 of NOTES.md apply to the paragraph. NOTES.md says that an SVG `title` ends with the drawing, except after a badly nested end tag, and this has none: HTML lets `</li>` be left out.
- What it did: it returned the input unchanged, with a run of 22.
- It does the same with `<div><p>a</div>` for the list and `<style/>` for the title. It's right if each `</li>` is written, or with `<title></title>`.

### Gaps for the owner to decide
README.md or NOTES.md names each of these, so they aren't counted as bugs.
1. **In badly nested SVG, a marker can change the page,** against rule 7. At 12, `<div><svg></div><![CDATA[><script>]]></svg>/usr/local/·share/fonts</script>` gets one in what a browser takes for a script. `<svg><foreignObject><div></svg></div></foreignObject><text>/usr/local/·share</text></svg>` gets one in the drawing. Both inputs are contrived.
2. **A run can stay too long where a browser repairs the HTML.** At 12, `<div><pre>x</div><p>/usr/local/share/fonts</p>` is unchanged, though a browser ends the `pre` at `</div>`. So one careless comment can leave all the later ones on a page unmarked. `Montgomery</div>Washington` is unchanged too, though a browser ignores a stray end tag and shows one run of 20.
3. **A name that looks the same can be missed.** With `CaféNoir` listed, at 12, text whose `é` is `e` and U+0301 gives `SyncWithCafé·Noir`. With `Visual Studio` listed with an ordinary space, pasted text at 14 gives `get␣Visual␣·Studio␣now`.
4. **A name that can't be whole gets no protection at all.** With `GitHubEnterprise` at 12, I get `SyncWithGit·Hub·Enterprise`. It has two markers in the name, where `SyncWith·GitHub·Enterprise` has one.
5. **Callers in C, Rust or Go need an edit,** though the ticket says that programs need none. In the C header, `breakpoints_mark` now requires `names`. I didn't build the other two.

## 2027-01-09, at dd04f76
Two small bugs, both in where a quote breaks. Neither loses text or exceeds the limit. The code is the same as in the review above, so its bug and gaps still stand. This one looked at what that one left: how well the breaks read, and the other callers.

### What was tried
- About 130 hand-picked addresses, paths, identifiers, and words in many scripts and styles of quotes, most at several limits and all read by eye. These found both bugs.
- 576,000 tokens from real Python and JavaScript source, at 16 and 24, searched for stranded brackets, quotes and punctuation. Dozens have bug 1.
- 60,000 random texts with names, through Python, JavaScript, Go and Rust, and from several threads at once in all but JavaScript: the same answers. C was built, but not called.
- The same texts, changing one thing. Joining two with a line break, using another marker, or escaping one for `mark_html` moved no break.
- 65 hand-written pages with raw text, `noscript`, drawings and odd entities: nothing beyond the gaps below and above.
- 44 awkward shapes at two sizes in Python, such as 160,000 attributes, conjuncts or `noscript` elements, and a few in JavaScript and Go: all linear.
- `stet add` into a new project, README.md's three programs there, and the demo: all work as written.

Again no real browser was at hand.

### Bugs
Both break the rule in NOTES.md that a quote stays with what it holds, "even if a word has to be split for that". `mark` and `mark_html` both do it.

**1. A straight quote is parted from what it holds, if that starts with a dot.** File endings, CSS selectors and relative paths all do.
- Input: `filename.endswith(".json")` at 20.
- Right answer: `filename.endswith·(".json")`. That's what it gives with curly quotes, and README.md says that the style of quotes makes no difference.
- What it did: `filename.endswith("·.json")`, which ends a line with the opening quote.
- Likewise `querySelector("·.submit-button")` at 20, `src.lower().endswith('·.py')` at 24, and `src="·../·images·/logo·.png"` at 6.

**2. German quotes are parted from what they hold.**
- Input: `„Speichern“-Schaltfläche` at 16.
- Right answer: one break after the closing quote or the hyphen. With English quotes it gives `“Speichern”·-Schaltfläche`.
- What it did: `„Speichern·“-Schaltfläche`, which starts a line with the closing quote.
- Likewise `»Speichern·«-Schaltfläche` and `Menü/»·Einstellungen«` at 16, and Swedish `”Spara”/”·Avbryt”` at 10. Spanish `¿Vienes?¿·Cuándo?` at 12 is similar, though `¿` is neither a bracket nor a quote.

### Gaps for the owner to decide
README.md, NOTES.md or Stet's manual names each of these, so they aren't counted as bugs.
1. **Hidden HTML counts as shown.** At 12, `Montgomery<span hidden> and </span>Washington` is unchanged, though a reader sees one run of 20. So is `Montgomery<input type=hidden>Washington`.
2. **A commenter can still stretch a page, with one long unit.** At 12, `ᄀ` (U+1100) written 500 times comes back unchanged, and so does `क्` 500 times with a `क` after it. Each is one grapheme, with hundreds of letters in it. SPEC.md allows this.
3. **Prose in a script with no spaces is treated as a long token,** and gets breaks where a browser would allow none. At 8, `ภาษาไทยเ·ป็นภาษา` parts a Thai vowel from its consonant, and `長いコンピュータ·ーの文章` starts a line with the mark that lengthens a vowel.
4. **An invisible character can split a word that looks as if it fits.** At 10, `Montgomery` between the direction marks U+2068 and U+2069 gives `Montgomer·y`.
5. **From JavaScript, half an emoji is silently changed,** against rule 4. `mark("Hi 😀".slice(0, 4), 12, "<wbr>")` ends in U+FFFD, and so does `markHtml`. Stet's binding does this to any such string, and README.md doesn't say so. Python refuses the same input.
