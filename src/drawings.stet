// Finds where a browser ends an <svg> or a <math>, which the HTML standard calls foreign content.
//
// The tokenizer can only guess at that, since it depends on which elements are open. This follows
// them for as long as they're nested properly, and gives up where a browser would make a repair.

import html { Tag }
import html/scan
import ./elements
import ./surroundings { Surroundings }

// Returns the offset of the tag that ends a drawing, whose start tag is `root` and ends at `from`.
// Returns none if the drawing never ends, or is nested too badly to be sure.
pub fn end_of(source: Str, root: Tag, from: Size, edit surroundings: Surroundings) -> Size? {
  claim if result is some(end) { end >= from }

  var drawing = Drawing {}, at = from
  drawing.start_html(root, edit surroundings) catch _ { return none }
  while at < source.size {
    next = drawing.read(source, at, edit surroundings) catch _ { return none }
    if drawing.open.is_empty() { return at }
    at = next
  }

  none
}

type BadNesting {}

// The open elements, from the outermost inward. A table's rows and cells aren't among them, since
// they can only be directly in the table, and its end tag closes them all.
type Drawing { open: List<Element> = [] }

type Namespace = html | svg | math

type Element { name: Text, namespace: Namespace, holds_html: Bool, within: Within }

fn Drawing.innermost(self) -> read Element { @open[@open.size - 1] }

// Returns the name of the innermost element, or none if that isn't an HTML element.
fn Drawing.innermost_html(self) -> Str? {
  if @innermost().namespace is :html { @innermost().name[..] } else { none }
}

// Reads one token, or an element's raw text with its start tag, and returns the offset after it.
fn Drawing.read(edit self, source: Str, at: Size, edit surroundings: Surroundings) -> Size {
  claim if succeeds { result >= at }

  match scan.markup_at(source, at) {
    :text => return scan.text_end(source, at)
    :empty_end_tag => return at + "</>".size
    :comment => return @comment_end(source, at, surroundings)
    :start_tag | :end_tag => {}
  }

  // A new tokenizer has no guess of its own about what's open.
  var tokens = html.tokenizer(source[at..])
  token = tokens.next() else return source.size
  end = at + tokens.position
  match token {
    :start(tag) => {
      @start(tag, source[end..], edit surroundings)
      if @is_in_raw_text() { return scan.raw_text_end(source, end, tag.name) }
    }
    :end(name) => @end(name, edit surroundings)
    :text(_) | :comment(_) => {}
  }

  end
}

// A drawing's own <title>, <style> or <script> doesn't hold raw text.
fn Drawing.is_in_raw_text(self) -> Bool {
  not @open.is_empty() and @innermost_html() is some(name) and elements.has_raw_text(name)
}

// In SVG and MathML, CDATA lasts until "]]>". In HTML it's a comment, which ends at the first ">".
fn Drawing.comment_end(self, source: Str, at: Size, surroundings: Surroundings) -> Size {
  claim if succeeds { result >= at }

  as_comment = scan.comment(source, at).end
  if not source[at..].starts_with("<![CDATA[") { return as_comment }

  as_cdata = source[at..].find_bytes("]]>").map(size => at + size + "]]>".size) else source.size
  may_be_in_html = @innermost_html() is not none or surroundings.may_ignore_tags()
  if may_be_in_html and as_cdata != as_comment { fail BadNesting {} }
  as_cdata
}

// Takes in a start tag, which `rest` follows.
fn Drawing.start(edit self, tag: Tag, rest: Str, edit surroundings: Surroundings) {
  if not @reads_as_html(tag) {
    if not html.is_breakout_tag(tag) {
      if surroundings.may_take_for_html(tag.name) { fail BadNesting {} }
      return @start_foreign(tag, @innermost().namespace)
    }

    @break_out()
    if @open.is_empty() { return }
  }

  if surroundings.may_misread(tag.name, rest) { fail BadNesting {} }
  @start_html(tag, edit surroundings)
}

// A tag such as <p> closes the SVG or MathML around it.
fn Drawing.break_out(edit self) {
  while @open.last() is some(element) and not element.holds_html { _ = @open.pop() }
}

fn Drawing.reads_as_html(self, tag: Tag) -> Bool {
  parent = @innermost()
  if parent.namespace is not :math { return parent.holds_html }
  if parent.name == "annotation-xml" { return parent.holds_html or tag.name == "svg" }
  parent.holds_html and tag.name is not "mglyph" | "malignmark"
}

fn Drawing.start_foreign(edit self, tag: Tag, namespace: Namespace) {
  if tag.is_self_closing { return }

  holds_html = match (namespace, tag.name[..]) {
    (:svg, "desc" | "foreignobject" | "title") | (:math, "mi" | "mn" | "mo" | "ms" | "mtext") =>
      true
    (:math, "annotation-xml") =>
      tag.get("encoding")?.lower_ascii() is some("text/html" | "application/xhtml+xml")
    else => false
  }

  within = Within { link: @open.last()?.within.link else false }
  @open.push(Element { name: tag.name, namespace, holds_html, within })
}

fn Drawing.start_html(edit self, tag: Tag, edit surroundings: Surroundings) {
  name = tag.name
  if name == "svg" { return @start_foreign(tag, :svg) }
  if name == "math" { return @start_foreign(tag, :math) }

  // Drawings often wrap their HTML in a <body>, and a browser ignores both of its tags.
  if name == "body" { return }

  if name != "table" or not surroundings.may_have_quirks {
    while @innermost_html() is some(open) and elements.ends_at_start_tag(open, name) {
      _ = @open.pop()
    }
  }

  if not @has_place_for(name, surroundings) { fail BadNesting {} }
  surroundings.open(name)
  if html.is_void(name) or name == "image" or elements.is_table_part(name) { return }

  within = @innermost().within.entering(name)
  @open.push(Element { name, namespace: :html, holds_html: true, within })
}

// Whether a browser would put the HTML element here, without closing any other to make room.
fn Drawing.has_place_for(self, name: Str, surroundings: Surroundings) -> Bool {
  if surroundings.level.may_be_in_select and elements.ends_select(name) { return false }

  // A <p> that's the parent of a <table> counts as open, though a browser may have closed it. So
  // the elements that depend on their parent, such as <option>, have no place in a <p>.
  within = @innermost().within
  parent = @innermost_html()
  if within.paragraph and elements.ends_paragraph(name) and parent != "p" { return false }
  if elements.is_table_part(name) { return parent is some("table" | "template") }
  if elements.is_heading(name) { return not elements.is_heading(parent else "") }
  match name {
    "li" => not within.item
    "dd" | "dt" => not within.definition
    "a" => not within.link
    "button" | "nobr" => not within.button_or_nobr
    "rb" | "rp" | "rt" | "rtc" => parent is some("ruby" | "template")
    "malignmark" | "mglyph" | "optgroup" | "option" => parent != "p"
    "form" => not (surroundings.level.may_be_in_form or surroundings.level.may_be_between_cells)
    "table" => not surroundings.level.may_be_between_cells
    "frameset" | "head" | "html" | "plaintext" => false
    else => true
  }
}

fn Drawing.end(edit self, name: Str, edit surroundings: Surroundings) {
  if name == "body" and @innermost().holds_html { return }

  // An end tag closes any SVG or MathML elements that were left open inside its own.
  if @innermost_html() is none {
    while @open.pop() is some(element) and element.namespace is not :html {
      if element.name == name { return }
    }

    fail BadNesting {}
  }

  while @innermost_html() is some(open) and open != name and elements.ends_at_end_tag(open, name) {
    _ = @open.pop()
  }

  surroundings.close(name)
  if elements.is_table_part(name) and @innermost_html() is some("table" | "template") { return }
  if @innermost_html() != name { fail BadNesting {} }
  _ = @open.pop()
}

// The HTML elements around a place that a start tag there could make a browser close, as an <li>
// closes the <li> around it unless there's a list between them.
type Within {
  paragraph: Bool = false,
  item: Bool = false,
  definition: Bool = false,
  link: Bool = false,
  button_or_nobr: Bool = false,
}

fn Within.entering(self, name: Str) -> Within {
  match name {
    "p" => Within { ..self, paragraph: true }
    "li" => Within { ..self, item: true }
    "dd" | "dt" => Within { ..self, definition: true }
    "a" => Within { ..self, link: true }
    "nobr" => Within { ..self, button_or_nobr: true }
    "button" => Within { ..self, button_or_nobr: true, paragraph: false }
    "menu" | "ol" | "ul" => Within { ..self, item: false }
    "dl" => Within { ..self, definition: false }
    "object" | "select" | "table" => Within { link: @link }
    "template" => Within {}
    else => self
  }
}
