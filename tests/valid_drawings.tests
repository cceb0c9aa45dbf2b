// Generates valid drawings from a grammar, with HTML inside them that leaves out optional tags.

import breakpoints { html_break_offsets }
import random
import ./helpers { pick }

// A "$" stands for one of that rule's choices, and a "?" for a tag that may be left out. An
// underscore is a space. Each rule's first choice names no other rule.
const grammar = """
  drawing = <svg/> <svg>$svg;$svg;</svg> <SVG>$svg;</SVG> <math>$math;$math;</math>

  svg = <title/> <style/> <script/> <path_d="M0_0"/> <g>$svg;$svg;</g> <a>$svg;</a> <svg>$svg;</svg>
    <text>a_long_name</text> <image></image> <title>a</title> <desc>$phrase;</desc>
    <style><![CDATA[a>b</svg><p>]]></style> <desc><![CDATA[></svg>]]></desc> <!--</svg>-->
    <foreignObject>$flow;$flow;</foreignObject> <foreignObject>$flow;</foreignObject><title/>
    <foreignObject>$paragraph;</foreignObject><style/>

  math = <mspace/> <mi>x</mi> <mi><mglyph/></mi> <mrow>$math;$math;</mrow> <mtext>$phrase;</mtext>
    <mtext>$flow;</mtext> <annotation-xml_encoding="Text/HTML">$flow;</annotation-xml>
    <annotation-xml><svg>$svg;</svg></annotation-xml>

  phrase = a <br> <img_src=a> <input> <b>$phrase;</b> <span>$phrase;$phrase;</span> <a>b</a>
    $drawing; <button>a</button> <ruby>a<rp>(?</rp><rt>$phrase;?</rt><rp>)?</rp></ruby>
    <select>$options;</select> <datalist><option>a?</option><option>b?</option></datalist>
    <script>"</svg><p>"</script> <textarea></math></textarea> <noscript><b>a</b></noscript>
    <template>$flow;</template> <template>$row;$row;</template> <template><col></template>

  options = <option>a?</option><option>b?</option> <option>a?</option><hr>
    <optgroup><option>a?</option>?</optgroup>$options;

  flow = a $phrase; $block; $block; $paragraph;

  last = a $flow; <p>$phrase;?</p> $flow;<p>$phrase;?</p>

  paragraph = <p>a</p> <p>$phrase;?</p><p>$phrase;</p> <p>$phrase;?</p>$block;

  block = <hr> <div>$last;</div> <section><h1>$phrase;</h1>$last;</section> <pre>$phrase;</pre>
    <form><p>a?</p></form> <ul><li>$last;?</li><li>$last;?</li></ul>
    <dl><dt>$phrase;?</dt><dd>$last;?</dd><dd>a?</dd></dl>
    <table>$head;?<tbody>$row;$row;?</tbody></table>
    <table><thead>$row;?</thead><tbody>$row;?</tbody><tfoot>$row;?</tfoot></table>

  head = <script></script> <caption><p>a?</p>?</caption> ?<colgroup><col><col>?</colgroup>

  row = <tr><td>a?</td>?</tr> <tr><th>$phrase;?</th><td>$last;?</td>?</tr>
  """

const rules: Map<Text, Text> = Map.of(
  grammar.split_text("\n\n").list(),
  rule => (copy rule.cut(' ').0, copy (rule.cut('=').1 else panic("a rule has choices"))),
)

fn written(edit rng: random.Rng, rule: Str, depth: Int) -> Text {
  all = rules[rule].words().list()
  var rest = all[if depth == 0 { 0 } else { rng.below(all.size) }], source = ""
  while rest.find_in(ascii_set("$?")) is some(at) {
    source.add(rest[..at])
    end = at + (rest[at..].find(if rest[at] == '$' { ';' } else { '>' }) else panic("unfinished"))
    if rest[at] == '$' {
      source.add(written(edit rng, rest[at + 1..end], depth - 1))
    } else if rng.below(3) == 0 {
      source.add(rest[at + 1..end + 1])
    }

    rest = rest[end + 1..]
  }

  (source + rest).replace("_", " ")
}

// The "@" is where the drawing goes.
const pages = """
  @ <p><b>@</b> <ul><li>@</ul> <table><tr><td>@</table> <table><td></table>@ <form></form>@
  <template><tr><td>@</template> <template><col></template>@ <select><option></select>@
  <table><caption><p>@</table>
  """

fn offsets_after(source: Str) -> List<Int> {
  html_break_offsets("{source}<p>/usr/local/share/fonts", 12, "<wbr>").map(at => at - source.size)
}

test "the text after a valid drawing is marked as it is after an empty one" (seed: u64) {
  var rng = random.new(seed), unmarked = List<Text>()
  for _ in 0..100 {
    page = "<!DOCTYPE html>" + pick(edit rng, pages.replace("\n", " "))
    expect offsets_after(page.replace("@", "<svg></svg>")) == [14]

    source = page.replace("@", written(edit rng, "drawing", 2 + rng.below(10)))
    if offsets_after(source) != [14] { unmarked.push(source) }
  }

  expect unmarked == []
}
