# Reviews
## 2027-01-09, at da08913
One small bug, in HTML. None was found in keeping names whole. Below, `·` is an inserted marker and `␣` is U+00A0.

### What was tried
All of this went through the Python binding, with one call from JavaScript.
- 600,000 random texts and tag soups, with names and odd markers: no panic, and no change from reordering or repeating the list. Marking twice added nothing, with the markers for which that's promised.
- 200,000 runs with overlapping names and no-break spaces, against a separate model of which names stay whole, and 100,000 Unicode texts against ICU's graphemes. No name that the model keeps was split, and no character was.
- 250 real pages (26 MB), read before and after by Python's HTML parser: the same tags and text, no run over the limit, and no name split.
- 200,000 generated nests of SVG, MathML and HTML with a known answer. These found the bug.
- Over 30 awkward shapes at two sizes, and lists of 300 names: all linear. One run of 20 MB took 4 seconds and 1.5 GB.

No real browser was at hand, so what a browser does is taken from the HTML standard.

### Bugs
**1. A valid drawing can leave the rest of the page unmarked.** It's rare, but there's no warning.
- Input: `mark_html` at 12 with `<wbr>`, of `<svg><foreignObject><ul><li>a<li>b</ul></foreignObject><title/></svg><p>/usr/local/share/fonts</p>`.
- Right answer: the same, with `/usr/local/·share/fonts`. The drawing is closed, so rules 1 and 6 of NOTES.md apply to the paragraph. NOTES.md says that an SVG `title` ends with the drawing, except after a badly nested end tag, and this has none: HTML lets `</li>` be left out.
- What it did: it returned the input unchanged, with a run of 22.
- It does the same with `<div><p>a</div>` for the list and `<style/>` for the title. It's right if each `</li>` is written, or with `<title></title>`.

### Gaps for the owner to decide
README.md or NOTES.md names each of these, so they aren't counted as bugs.
1. **In badly nested SVG, a marker can change the page,** against rule 7. At 12, `<div><svg></div><![CDATA[><script>]]></svg>/usr/local/·share/fonts</script>` gets one in what a browser takes for a script. `<svg><foreignObject><div></svg></div></foreignObject><text>/usr/local/·share</text></svg>` gets one in the drawing. Both inputs are contrived.
2. **A run can stay too long where a browser repairs the HTML.** At 12, `<div><pre>x</div><p>/usr/local/share/fonts</p>` is unchanged, though a browser ends the `pre` at `</div>`. So one careless comment can leave all the later ones on a page unmarked. `Montgomery</div>Washington` is unchanged too, though a browser ignores a stray end tag and shows one run of 20.
3. **A name that looks the same can be missed.** With `CaféNoir` listed, at 12, text whose `é` is `e` and U+0301 gives `SyncWithCafé·Noir`. With `Visual Studio` listed with an ordinary space, pasted text at 14 gives `get␣Visual␣·Studio␣now`.
4. **A name that can't be whole gets no protection at all.** With `GitHubEnterprise` at 12, I get `SyncWithGit·Hub·Enterprise`. It has two markers in the name, where `SyncWith·GitHub·Enterprise` has one.
5. **Callers in C, Rust or Go need an edit,** though the ticket says that programs need none. In the C header, `breakpoints_mark` now requires `names`. I didn't build the other two.
