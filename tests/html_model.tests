// Checks generated HTML: pages whose shown text is known from how they were written, and tag soup.

import breakpoints { break_offsets, html_break_offsets, mark_html }
import html { Token }
import random
import unicode
import ./helpers { Limit, awkward_text, may_break_shown, names_in, pick, runs }
import ./model { plain_offsets }

const tag_markers: List<Text> = ["<wbr>", "<wbr/>", "<wbr />"]
const zero_width_markers: List<Text> = ["\u{200b}", "&#8203;", "&ZeroWidthSpace;"]
const soft_markers: List<Text> = ["\u{ad}", "&shy;", "&#xAD;"]
const all_markers = tag_markers + zero_width_markers + soft_markers

// Neither these nor `others` take any room. These begin with a start tag, and those have none.
const openers: List<Text> = [
  "<b>",
  "<CODE>",
  "<my-tag/>",
  `<a title="a>b" href='/usr/local/share'>`,
  "<script>a_long_name('<p>')</script>",
  "<template><p>a_long_name</template>",
  "<datalist><option>a_long_name</datalist>",
]

const others: List<Text> = ["</b>", "</my-tag>", "<!-- <p>a_long_name -->", "<?a?>", "</>", "\u{0}"]

const run_enders: List<Text> = [
  "<p>",
  "</LI>",
  "<td>",
  "<br>",
  "<wbr>",
  "<img alt=a_long_name>",
  "<svg/>",
  "<svg><text>a_long_name</text></svg>",
  "<pre>a_long_name</pre>",
  "<textarea><b>a_long_name</textarea>",
]

fn one_of(edit rng: random.Rng, choices: [Text]) -> Text { choices[rng.below(choices.size)] }

fn spelled(edit rng: random.Rng, char: Char) -> Text {
  if char == ' ' and rng.below(2) == 0 { return one_of(edit rng, run_enders) }
  if char is not '&' | '<' and rng.below(3) > 0 { return "{char}" }
  pick(edit rng, "&#{Int(char)}; &#x{Int(char).hex(1)};")
}

// `places` has the offset in `source` for a marker before each character, by its offset as shown.
data Page { source: Text, places: Map<Int, Int> }

// Writes HTML that shows the text.
fn page_showing(text: Str, seed: u64) -> Page {
  var rng = random.new(seed), source = "", places = Map<Int, Int>()
  for (at, char) in unicode.char_indices(text) {
    while rng.below(4) == 0 { source.add(one_of(edit rng, others)) }
    places[at] = source.size
    if rng.below(3) == 0 {
      source.add(one_of(edit rng, openers))
      while rng.below(2) == 0 { source.add(one_of(edit rng, openers + others)) }
    }

    source.add(spelled(edit rng, char))
  }

  Page { source, places }
}

test "a page is broken where its text would be, if that stood alone" (seed: u64, limit: Limit) {
  // Alone, what looks like an entity would be read as one. The next test has those.
  text = awkward_text(seed).replace("&", "&-")
  page = page_showing(text, seed)
  for marker in all_markers {
    alone = break_offsets(text, limit, if soft_markers.has(marker) { "\u{ad}" } else { "|" })
    expect html_break_offsets(page.source, limit, marker).map(at => Int(at))
      == alone.map(at => page.places[at])
  }
}

test "a page gets the cheapest breaks, with no entities in what's shown" (seed: u64, limit: Limit) {
  text = awkward_text(seed)
  page = page_showing(text, seed)
  usual = plain_offsets(text, :shown, limit)

  // Two spaces have as many bytes as a soft hyphen.
  soft = plain_offsets(text.replace("\u{ad}", "  "), :shown, limit)
  for marker in all_markers {
    expect html_break_offsets(page.source, limit, marker).map(at => Int(at))
      == (if soft_markers.has(marker) { soft } else { usual }).map(at => page.places[at])
  }
}

test "a page keeps the names whole, however they're spelled or tagged" (seed: u64, limit: Limit) {
  text = awkward_text(seed)
  page = page_showing(text, seed)
  names = names_in(text, seed)
  expect html_break_offsets(page.source, limit, "<wbr>", names).map(at => Int(at))
    == plain_offsets(text, :shown, limit, names).map(at => page.places[at])
  expect mark_html(page.source, limit, "<wbr>", names).replace("<wbr>", "")
    == page.source.replace("<wbr>", "")
}

test "what's shown keeps the limit, and is unmarked if it fits" (seed: u64, limit: Limit) {
  text = awkward_text(seed)
  page = page_showing(text, seed)
  offsets = html_break_offsets(page.source, limit, "<wbr>")
  breaks: List<Size> =
    page.places.filter_map((at, place) => if offsets.has(place) { Size.of(at) } else { none })
  expect breaks.size == offsets.size and breaks.all(at => may_break_shown(text, at))

  for (start, end) in runs(text, breaks) {
    if unicode.grapheme_count(text[start..end]) <= limit { continue }
    for at in start + 1..end { expect not may_break_shown(text, at) }
  }

  for (start, end) in runs(text, []) {
    if unicode.grapheme_count(text[start..end]) > limit { continue }
    expect not breaks.any(at => start <= at <= end)
  }
}

// These join up into whole, unfinished and badly nested markup.
const soup_fragments = """
  a word /usr/ é \u{301} \u{0} \u{feff} % 2 0 & # ; amp not in &lt; &fjlig; &#x301; &nbsp
  < </ > /> = " ' ! - -- <!-- --> <? <!DOCTYPE <![CDATA[ ]]> <a <b> </b> <p> </p> <br> <table>
  <script> </script> <title> </title> <textarea> </textarea> <xmp> </xmp> <noscript> </noscript>
  <svg> </svg> <svg/> <desc> </desc> <math> </math> <mi> <pre> </pre> <template> </template>
  """

fn soup(seed: u64) -> Text {
  fragments = soup_fragments.words().map(word => copy word) + [" ", "\r", "\n"]
  var rng = random.new(seed), source = ""

  // With only a few kinds of fragment in a page, its end tags often match.
  chosen = List.filled_by(8, _ => one_of(edit rng, fragments)) + ["ab", "c"]
  for _ in 0..rng.below(40) { source.add(one_of(edit rng, chosen)) }
  source
}

// Returns what a browser finds, apart from the markers. With scripts on, it reads <noscript> as it
// does <noembed>.
fn unmarked_tokens(source: Str) -> List<Token> {
  var found = List<Token>(), text = ""
  for token in html.tokens(source.replace("noscript", "noembed")) {
    match token {
      :start(tag) if tag.name == "wbr" => {}
      :text(more) => text.add(more.replace("\u{200b}", "").replace("\u{ad}", ""))
      else => found.append([:text(replace(edit text, "")), token])
    }
  }

  found + [:text(text)]
}

test "a browser finds the same in any page, once it's marked" (seed: u64, limit: Limit) {
  source = soup(seed)
  for marker in all_markers {
    marked = mark_html(source, limit, marker)
    expect unmarked_tokens(marked) == unmarked_tokens(source)
    expect marked.replace(marker, "") == source
  }
}

test "marking a page twice adds nothing" (seed: u64, limit: Limit) {
  source = each(soup(seed), page_showing(awkward_text(seed), seed).source)
  for marker in all_markers {
    once = mark_html(source, limit, marker)
    expect mark_html(once, limit, marker) == once
  }
}

test "any text is accepted as HTML, and its offsets restore it" (source: Text, limit: Limit) {
  var restored = mark_html(source, limit, "<wbr>")
  for at in html_break_offsets(source, limit, "<wbr>") {
    expect restored[at..].starts_with("<wbr>")
    restored.replace_range(at, at + "<wbr>".size, "")
  }

  expect restored == source
}
