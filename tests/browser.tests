// Follows a page's open elements as the HTML standard's section on tree construction does, slowly
// and with none of the package's code. It starts in the body with scripts on, and leaves out
// framesets and the limit on identical formatting elements.

import html { Tag }
import html/scan

// Until 2025, browsers ignored most tags inside a <select>.
pub data Dialect { has_quirks: Bool, has_old_select: Bool }

// Counts the <wbr> tags that are read as tags, and are outside any drawing.
pub fn harmless_markers(source: Str, dialect: Dialect) -> Int {
  var browser = Browser { dialect }, at = 0, count = 0
  while at < source.size {
    rest = source[at..]
    var tokens = html.tokenizer(rest)
    token = tokens.next() else break
    if rest.starts_with("<![CDATA[") and browser.current().space is not :html {
      at += rest.find_bytes("]]>").map(end => end + 3) else rest.size
      continue
    }

    at += tokens.position
    match token {
      :text(_) => if browser.current().space is :html or browser.current().holds_html {
        browser.reopen_formatting()
      }
      :comment(_) => {}
      :end(name) => browser.end(name)
      :start(tag) => {
        if tag.name == "wbr" and browser.open.all(node => node.space is :html) { count += 1 }
        browser.start(tag)
        if browser.current().is_one_of(raw_text) { at = scan.raw_text_end(source, at, tag.name) }
      }
    }
  }

  count
}

test "the model finds where a browser ends a drawing" {
  (source, expected) = each(
    ("<wbr><svg><wbr/><g></svg><wbr>", 2),
    ("<div><svg></div><wbr><![CDATA[><script>]]></svg><wbr></script>", 1),
    ("<svg><foreignObject><div></svg></div></foreignObject><wbr/></svg><wbr>", 1),
    ("<svg><desc><p><b></p>a</desc></svg><wbr>", 0),
    ("<table><td><math><mi><td><wbr>", 1),
    ("<b><div><svg></b><wbr>", 1),
    ("<svg><p><wbr>", 1),
  )

  dialect = Dialect { has_quirks: each(false, true), has_old_select: each(false, true) }
  expect harmless_markers(source, dialect) == expected
}

const raw_text = "iframe noembed noframes noscript script style textarea title xmp"
const headings = "h1 h2 h3 h4 h5 h6"
const formatting = "a b big code em font i nobr s small strike strong tt u"
const sections = "tbody tfoot thead"
const table_parts = "caption col colgroup td th tr {sections}"
const implied_ends = "dd dt li optgroup option p rb rp rt rtc"
const set_markers = "applet caption marquee object td th template"
const scope = "html select table {set_markers}"

const containers = """
  address article aside blockquote center details dialog dir div dl fieldset figcaption figure
  footer header hgroup listing main menu nav ol pre search section summary ul
  """

const special = "{containers} {headings} {scope} {table_parts} button dd dt form li p"

fn is_in(name: Str, names: Str) -> Bool { names.words().has(name) }

type Space = html | svg | math
type Mode = body | table | section | row | cell | caption | columns | select | template

// A template's `mode` is chosen by the first tag in it.
data Node {
  id: Int,
  name: Text,
  space: Space = :html,
  holds_html: Bool = false,
  mode: Mode = :template,
}

fn Node.is_one_of(self, names: Str) -> Bool { @space is :html and is_in(@name, names) }

fn Node.stops(self, names: Str) -> Bool {
  @is_one_of(names) or @holds_html or (@space is :math and @name == "annotation-xml")
}

// In `active`, the list of formatting elements, none is what the standard calls a marker.
type Browser {
  dialect: Dialect,
  open: List<Node> = [Node { id: 0, name: "html" }],
  active: List<Node?> = [],
  form: Int? = none,
  last_id: Int = 0,
}

fn Browser.current(self) -> Node { @open[@open.size - 1] }

fn Browser.push(edit self, name: Str, space: Space = :html, holds_html: Bool = false) {
  @last_id += 1
  @open.push(Node { id: @last_id, name, space, holds_html })
  if @current().is_one_of(set_markers) { @active.push(none) }
}

fn Browser.index_of(self, id: Int) -> Size? { @open.find_where(node => node.id == id) }

fn Browser.innermost(self, names: Str) -> Size? {
  @open.find_last_where(node => node.is_one_of(names))
}

fn Browser.in_scope(self, names: Str, stops: Str = scope) -> Size? {
  at = try @innermost(names)
  if @open[at + 1..].any(node => node.stops(stops)) { none } else { at }
}

fn Browser.in_table_scope(self, names: Str) -> Size? {
  at = try @innermost("{names} table template")
  if @open[at].is_one_of(names) { at } else { none }
}

// Closes the element at that index, if there is one, and all that's inside it.
fn Browser.close(edit self, index: Size?) {
  at = index else return
  if @open[at].is_one_of(set_markers) {
    while @active.pop() is some(some(_)) {}
  }

  @open.truncate(at)
}

fn Browser.close_implied(edit self, except: Str) {
  while @current().is_one_of(implied_ends) and @current().name != except { _ = @open.pop() }
}

fn Browser.mode(self) -> Mode {
  for node in reverse @open {
    if node.space is not :html { continue }
    match node.name {
      "select" if @dialect.has_old_select => return :select
      "td" | "th" => return :cell
      "tr" => return :row
      "tbody" | "tfoot" | "thead" => return :section
      "caption" => return :caption
      "colgroup" => return :columns
      "table" => return :table
      "template" => return node.mode
      else => {}
    }
  }

  :body
}

fn Browser.leave_foreign(edit self) {
  while @current().space is not :html and not @current().holds_html { _ = @open.pop() }
}

fn Browser.start(edit self, tag: Tag) {
  node = @current()
  is_html = node.space is :html
    or (node.holds_html and not (is_math_text(node) and tag.name is "mglyph" | "malignmark"))
    or (node.space is :math and node.name == "annotation-xml" and tag.name == "svg")
  if not is_html and not html.is_breakout_tag(tag) { return @start_foreign(tag, node.space) }
  if not is_html { @leave_foreign() }
  @start_html(tag)
}

fn is_math_text(node: Node) -> Bool {
  node.space is :math and is_in(node.name, "mi mn mo ms mtext")
}

fn Browser.start_foreign(edit self, tag: Tag, space: Space) {
  encoding = (tag.get("encoding") else "").lower_ascii()
  holds_html = if space is :svg {
    is_in(tag.name, "desc foreignobject title")
  } else if tag.name == "annotation-xml" {
    is_in(encoding, "text/html application/xhtml+xml")
  } else {
    is_in(tag.name, "mi mn mo ms mtext")
  }

  if not tag.is_self_closing { @push(tag.name, space, holds_html) }
}

// Closes an element, and then reads the tag again. If there's none to close, the tag is ignored.
fn Browser.start_after(edit self, index: Size?, tag: Tag) {
  if index is none { return }
  @close(index)
  @start_html(tag)
}

// Starts `child` directly inside the innermost `parent`, and then the tag if that's not the child.
fn Browser.start_under(edit self, parent: Str, child: Str, tag: Tag) {
  @open.truncate((@innermost("{parent} template") else panic("the mode has one")) + 1)
  @push(child)
  if child != tag.name { @start_html(tag) }
}

fn Browser.start_html(edit self, tag: Tag) {
  name = tag.name
  is_part = is_in(name, table_parts)
  if name == "template" { return @push(name) }
  match @mode() {
    :template if not is_in(name, "link meta noframes script style title") => {
      @open[@open.size - 1].mode = match name {
        "col" => :columns
        "tr" => :section
        "td" | "th" => :row
        else => if is_part { :table } else { :body }
      }

      @start_html(tag)
    }
    :select => if is_in(name, "option optgroup script") {
      @push(name)
    } else if name == "select" {
      @close(@innermost("select"))
    } else if is_in(name, "input keygen textarea") or @leaves_select(name) {
      @start_after(@innermost("select"), tag)
    }
    :columns => if name != "col" { @start_after(@in_table_scope("colgroup"), tag) }
    :cell | :caption if is_part => @start_after(@in_table_scope("td th caption"), tag)
    :row if name is "td" | "th" => @start_under("tr", name, tag)
    :row if is_part => @start_after(@in_table_scope("tr"), tag)
    :section if name is "tr" | "td" | "th" => @start_under(sections, "tr", tag)
    :section if is_part => @start_after(@in_table_scope(sections), tag)
    :table if name is "tr" | "td" | "th" => @start_under("table", "tbody", tag)
    :table if is_part => @start_under("table", if name == "col" { "colgroup" } else { name }, tag)
    :table | :section | :row if name == "table" => @start_after(@in_table_scope("table"), tag)
    :table | :section | :row if name == "form" => if @form is none
        and @innermost("template") is none {
      @form = -1
    }
    else => if not is_part and not is_in(name, "body frame head html") { @start_in_body(tag) }
  }
}

fn Browser.leaves_select(self, name: Str) -> Bool {
  is_in(name, "caption table td th tr {sections}")
    and @in_table_scope("table {table_parts}") is not none
}

fn Browser.start_in_body(edit self, tag: Tag) {
  name = tag.name
  is_in_template = @innermost("template") is not none
  if name == "form" and @form is not none and not is_in_template { return }
  if name is "select" | "input" and @in_scope("select") is some(at) {
    @close(at)
    if name == "select" { return }
  }

  if name is "li" | "dd" | "dt" {
    stops = special.words().filter(stop => stop is not "address" | "div" | "p").join(" ")
    @close(@in_scope(if name == "li" { "li" } else { "dd dt" }, stops))
  }

  is_block = is_in(name, "{containers} {headings} dd dt form hr li p xmp")
  if is_block or (name == "table" and not @dialect.has_quirks) {
    @close(@in_scope("p", "{scope} button"))
  }

  match name {
    "button" => @close(@in_scope("button"))
    "a" => if @last_active("a") is some(link) {
      @adopt("a")
      @active.retain(entry => entry?.id != link.id)
      @open.retain(node => node.id != link.id)
    }
    "nobr" => {
      @reopen_formatting()
      if @in_scope("nobr") is not none { @adopt("nobr") }
    }
    "option" | "optgroup" | "hr" if @in_scope("select") is not none =>
      @close_implied(if name == "option" { "optgroup" } else { "" })
    "option" | "optgroup" => if @current().is_one_of("option") { _ = @open.pop() }
    "rb" | "rp" | "rt" | "rtc" => if @in_scope("ruby") is not none {
      @close_implied(if name is "rp" | "rt" { "rtc" } else { "" })
    }
    else => if is_in(name, headings) and @current().is_one_of(headings) { _ = @open.pop() }
  }

  if name == "xmp" or not (is_block or is_in(name, "{raw_text} link meta rb rp rt rtc table")) {
    @reopen_formatting()
  }

  if name is "svg" | "math" {
    return @start_foreign(tag, if name == "svg" { :svg } else { :math })
  }

  if not html.is_void(name) and name != "image" { @push(name) }
  if is_in(name, formatting) { @active.push(@current()) }
  if name == "form" and not is_in_template { @form = @last_id }
}

fn Browser.end(edit self, name: Str) {
  if name is "p" | "br" { @leave_foreign() }
  for at in reverse 0..@open.size {
    if @open[at].space is :html { break }
    if @open[at].name == name { return @close(at) }
  }

  @end_html(name)
}

fn Browser.end_html(edit self, name: Str) {
  if @current().is_one_of(raw_text) { return @close(@open.size - 1) }
  if name == "template" { return @close(@innermost(name)) }
  mode = @mode()
  if is_in(name, "table {table_parts}") {
    at = @in_table_scope(name)
    if mode is :select and not @leaves_select(name) { return }

    // In a template, these close a row or the like even though they have no match themselves.
    if at is none and mode is :row | :section | :caption and name == "table" {
      while @in_table_scope("tr caption {sections}") is some(part) { @close(part) }
    }

    if at is some(index) and @in_table_scope("td th caption") is some(cell) and cell > index {
      @close(cell)
    }

    return @close(at)
  }

  match mode {
    :template => {}
    :select => if name == "select" { @close(@innermost(name)) }
    :columns => if @in_table_scope("colgroup") is some(at) {
      @close(at)
      @end_html(name)
    }
    else => @end_in_body(name)
  }
}

fn Browser.end_in_body(edit self, name: Str) {
  match name {
    "body" | "html" => {}
    "br" => @reopen_formatting()
    "p" => @close(@in_scope(name, "{scope} button"))
    "li" => @close(@in_scope(name, "{scope} ol ul"))
    "form" if @innermost("template") is none => {
      at = @index_of(@form.take() else return) else return
      if @open[at + 1..].any(node => node.stops(scope)) { return }
      @close_implied("")
      _ = @open.remove(at)
    }
    _ if is_in(name, headings) => @close(@in_scope(headings))
    _ if is_in(name, formatting) => @adopt(name)
    else => @close(@in_scope(name, if is_in(name, special) { scope } else { special }))
  }
}

fn Browser.last_active(self, name: Str) -> Node? {
  for entry in reverse @active {
    node = try entry
    if node.name == name { return node }
  }

  none
}

fn Browser.reopen_formatting(edit self) {
  if @mode() is :select | :columns { return }
  last_open = @active.find_last_where(entry => entry is none or @is_open(entry))
  for at in (last_open else -1) + 1..@active.size {
    @push(copy (@active[at] else panic("it's after the last marker")).name)
    @active[at] = @current()
  }
}

fn Browser.is_open(self, entry: Node?) -> Bool {
  entry is some(node) and @index_of(node.id) is not none
}

// This is what the standard's "adoption agency algorithm" does to the open elements.
fn Browser.adopt(edit self, name: Str) {
  for _ in 0..8 {
    element = @last_active(name) else return @close(@in_scope(name, special))
    at = @index_of(element.id) else return @active.retain(entry => entry?.id != element.id)
    if @open[at + 1..].any(node => node.stops(scope)) { return }

    inside = @open.split_off(at + 1)
    _ = @open.pop()
    block = inside.find_where(node => node.stops(special))
      else return @active.retain(entry => entry?.id != element.id)
    for index, node in inside[..block] {
      if block - index > 3 { @active.retain(entry => entry?.id != node.id) }
      if @active.has(node) { @open.push(node) }
    }

    @open.append([inside[block], element] + inside[block + 1..])
  }
}
