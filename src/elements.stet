// Says what HTML's elements do to a run and to each other, by their names in lowercase. README.md
// lists those that end a run or are left alone.

// These follow the default styles in the HTML standard's section on rendering.
const blocks = """
  address article aside blockquote body center dd details dialog dir div dl dt fieldset figcaption
  figure footer form frame frameset h1 h2 h3 h4 h5 h6 header hgroup hr html legend li listing main
  menu nav ol p plaintext pre search section summary ul xmp
  """

const table_parts = "caption col colgroup table tbody td tfoot th thead tr"

// A browser reads <image> as <img>.
const boxes = "audio canvas embed iframe image img marquee math object svg video"

const form_controls = "button input meter optgroup option progress select textarea"

const run_enders = set_of("br wbr {blocks} {table_parts} {boxes} {form_controls}")

// A browser reads no tags in these, nor in <noscript> unless scripts are turned off.
const raw_text_elements =
  set_of("iframe noembed noframes noscript plaintext script style textarea title xmp")

const paragraph_enders = set_of("""
  address article aside blockquote center dd details dialog dir div dl dt fieldset figcaption figure
  footer form h1 h2 h3 h4 h5 h6 header hgroup hr li listing main menu nav ol p plaintext pre search
  section summary table ul xmp
  """)

fn set_of(names: Str) -> Set<Text> { Set.of(names.words().map(name => copy name)) }

pub fn ends_run(name: Str) -> Bool { run_enders.has(name) }

pub fn has_raw_text(name: Str) -> Bool { raw_text_elements.has(name) }

// Whether the element holds SVG or MathML, which the standard calls foreign content.
pub fn starts_foreign_content(name: Str) -> Bool { name is "svg" | "math" }

// Whether the element's contents are neither measured nor marked.
pub fn is_left_alone(name: Str) -> Bool {
  name is "datalist" | "pre" | "select" | "template"
    or starts_foreign_content(name)
    or has_raw_text(name)
}

pub fn is_heading(name: Str) -> Bool { name is "h1" | "h2" | "h3" | "h4" | "h5" | "h6" }

// Whether the element only belongs inside a <table>.
pub fn is_table_part(name: Str) -> Bool {
  name is "caption" | "col" | "colgroup" | "tbody" | "td" | "tfoot" | "th" | "thead" | "tr"
}

// Whether the element can't be inside a <p>.
pub fn ends_paragraph(name: Str) -> Bool { paragraph_enders.has(name) }

// Whether the start tag may close a <select>, in a browser that ignores most others there.
pub fn ends_select(name: Str) -> Bool {
  name is "input" | "keygen" | "select" | "table" | "textarea" or is_table_part(name)
}

// Whether `open` needs no end tag before a start tag for `next`.
pub fn ends_at_start_tag(open: Str, next: Str) -> Bool {
  match open {
    "p" => ends_paragraph(next) or is_table_part(next)
    "li" => next == "li"
    "dd" | "dt" => next is "dd" | "dt"
    "option" => next is "option" | "optgroup"
    "rb" | "rp" | "rt" => next is "rb" | "rp" | "rt" | "rtc"
    else => false
  }
}

// Whether `open` needs no end tag before the one for `outer`. A browser ignores a </span> that
// would have to close a <p>.
pub fn ends_at_end_tag(open: Str, outer: Str) -> Bool {
  match open {
    "p" | "li" | "dd" | "dt" =>
      ends_paragraph(outer) or is_table_part(outer) or outer is "object" | "template"
    "option" | "optgroup" | "rb" | "rp" | "rt" => true
    else => false
  }
}
