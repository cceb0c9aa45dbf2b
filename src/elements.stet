// Says what HTML's elements do to a run and to each other, by their names in lowercase. README.md
// lists those that end a run or are left alone.

// A browser reads no tags in these, nor in <noscript> unless scripts are turned off.
const raw_text_elements =
  set_of("iframe noembed noframes noscript plaintext script style textarea title xmp")

const paragraph_enders = set_of("""
  address article aside blockquote center dd details dialog dir div dl dt fieldset figcaption figure
  footer form h1 h2 h3 h4 h5 h6 header hgroup hr li listing main menu nav ol p plaintext pre search
  section summary table ul xmp
  """)

fn set_of(names: Str) -> Set<Text> { Set.of(names.words().map(name => copy name)) }

pub fn ends_run(name: Str) -> Bool {
  match name {
    "br" | "wbr" => true
    // These blocks follow the default styles in the HTML standard's section on rendering.
    "address" | "article" | "aside" | "blockquote" | "body" | "center" | "dd" | "details" => true
    "dialog" | "dir" | "div" | "dl" | "dt" | "fieldset" | "figcaption" | "figure" | "footer" => true
    "form" | "frame" | "frameset" | "header" | "hgroup" | "hr" | "html" | "legend" | "li" => true
    "listing" | "main" | "menu" | "nav" | "ol" | "p" | "plaintext" | "pre" | "search" => true
    "section" | "summary" | "ul" | "xmp" => true
    // These are boxes. A browser reads <image> as <img>.
    "audio" | "canvas" | "embed" | "iframe" | "image" | "img" | "marquee" | "math" => true
    "object" | "svg" | "video" => true
    // These are form controls.
    "button" | "input" | "meter" | "optgroup" | "option" | "progress" | "select" => true
    "textarea" => true
    else => is_heading(name) or is_table_or_part(name)
  }
}

pub fn has_raw_text(name: Str) -> Bool { raw_text_elements.has(name) }

// Whether the element holds SVG or MathML, which the standard calls foreign content.
pub fn starts_foreign_content(name: Str) -> Bool { name is "svg" | "math" }

// Whether the element's contents are neither measured nor marked.
pub fn is_left_alone(name: Str) -> Bool {
  name is "datalist" | "pre" | "select" | "template"
    or starts_foreign_content(name)
    or has_raw_text(name)
}

pub fn is_heading(name: Str) -> Bool { name is "h1" | "h2" | "h3" | "h4" | "h5" | "h6" }

// Whether the element only belongs inside a <table>.
pub fn is_table_part(name: Str) -> Bool {
  name is "caption" | "col" | "colgroup" | "tbody" | "td" | "tfoot" | "th" | "thead" | "tr"
}

pub fn is_table_or_part(name: Str) -> Bool { name == "table" or is_table_part(name) }

// Whether the element can't be inside a <p>.
pub fn ends_paragraph(name: Str) -> Bool { paragraph_enders.has(name) }

// Whether the start tag may close a <select>, in a browser that ignores most others there.
pub fn ends_select(name: Str) -> Bool {
  name is "input" | "keygen" | "select" | "textarea" or is_table_or_part(name)
}

// Whether `open` needs no end tag before a start tag for `next`.
pub fn ends_at_start_tag(open: Str, next: Str) -> Bool {
  match open {
    "p" => ends_paragraph(next) or is_table_part(next)
    "li" => next == "li"
    "dd" | "dt" => next is "dd" | "dt"
    "option" => next is "option" | "optgroup"
    "rb" | "rp" | "rt" => next is "rb" | "rp" | "rt" | "rtc"
    else => false
  }
}

// Whether `open` needs no end tag before the one for `outer`. A browser ignores a </span> that
// would have to close a <p>.
pub fn ends_at_end_tag(open: Str, outer: Str) -> Bool {
  match open {
    "p" | "li" | "dd" | "dt" =>
      ends_paragraph(outer) or is_table_part(outer) or outer is "object" | "template"
    "option" | "optgroup" | "rb" | "rp" | "rt" => true
    else => false
  }
}
