// Follows the few things in a page that change how a browser reads the tags in a drawing, or
// whether it reads them at all. Where the page is badly nested, this errs on the side of caution.

import html/scan
import ./elements

pub type Surroundings {
  // Without the standard doctype, a browser may leave a <p> open around a <table>.
  pub readonly may_have_quirks: Bool,
  pub readonly level: Level = Level {},
  outer_levels: List<Level> = [],
}

// The page has one of these, and so does each <template> that's open.
pub data Level {
  // No more than are really open.
  tables: Size = 0,
  // Here, even a <table> that's deep inside a drawing closes the one around it, and a <form> stays
  // empty.
  may_be_between_cells: Bool = false,
  // A browser ignores a <form> in another.
  may_be_in_form: Bool = false,
  // Older browsers ignore most tags in here.
  may_be_in_select: Bool = false,
  // The first start tag of a table or one of its parts.
  first_table_tag: Text? = none,
}

pub fn Surroundings.new(source: Str) -> Surroundings {
  Surroundings { may_have_quirks: not has_standard_doctype(source) }
}

const spaces = ascii_set(" \t\n\u{c}\r")

fn has_standard_doctype(source: Str) -> Bool {
  text = source.trim_prefix("\u{feff}")
  var at = text.skip(0, spaces)
  while text[at..].starts_with("<!--") { at = text.skip(scan.comment(text, at).end, spaces) }
  if not text[at..].starts_with("<!") { return false }

  doctype = text[at..].cut('>').0.lower_ascii().words().list().join(" ")
  doctype is "<!doctype html" | `<!doctype html system "about:legacy-compat"`
}

// In a template that starts with a <col>, all browsers ignore most tags.
fn Surroundings.may_be_in_columns(self) -> Bool {
  @level.first_table_tag is some("col") and not @outer_levels.is_empty()
}

pub fn Surroundings.may_ignore_tags(self) -> Bool {
  @level.may_be_in_select or @may_be_in_columns()
}

// Whether a browser might ignore this start tag, and so find tags in the raw text that follows it.
pub fn Surroundings.may_misread(self, name: Str, rest: Str) -> Bool {
  may_ignore =
    @may_be_in_columns() or (@level.may_be_in_select and name is not "script" | "textarea")
  may_ignore and elements.has_raw_text(name) and rest[..scan.raw_text_end(rest, 0, name)].has('<')
}

// Whether a browser might ignore the start tag of a drawing, and so act on this tag of the
// drawing's own as it would in HTML.
pub fn Surroundings.may_take_for_html(self, name: Str) -> Bool {
  @may_ignore_tags() and (name is "script" | "template" or elements.ends_select(name))
}

// Takes in the start tag of an HTML element.
pub fn Surroundings.open(edit self, name: Str) {
  if name == "template" { return @outer_levels.push(replace(edit @level, Level {})) }

  edit level = @level
  if name == "select" { level.may_be_in_select = true }
  if name == "form" { level.may_be_in_form = true }
  if not elements.is_table_or_part(name) { return }

  if level.first_table_tag is none { level.first_table_tag = name }
  if name == "table" and not level.may_be_between_cells { level.tables += 1 }
  starts_cell = name is "td" | "th" or (name == "caption" and level.tables > 0)
  level.pass_table_tag(leads_to_content: starts_cell)
}

// Takes in the end tag of an HTML element.
pub fn Surroundings.close(edit self, name: Str) {
  if name == "template" and @outer_levels.pop() is some(outer) { @level = outer }

  edit level = @level
  if name == "select" { level.may_be_in_select = false }
  if name == "form" and not level.may_be_in_select { level.may_be_in_form = false }
  if not elements.is_table_or_part(name) { return }

  ends_table = name == "table" and level.tables > 0
  if ends_table { level.tables -= 1 }
  level.pass_table_tag(leads_to_content: ends_table)
}

fn Level.pass_table_tag(edit self, leads_to_content: Bool) {
  // In a select, the tag may have been ignored.
  if @may_be_in_select { @tables = 0 }
  @may_be_between_cells = @may_be_in_select or not leads_to_content
}
