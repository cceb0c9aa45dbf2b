// Says what HTML's elements do to a run, by their names in lowercase. README.md lists them too.

// These follow the default styles in the HTML standard's section on rendering.
const blocks = """
  address article aside blockquote body center dd details dialog dir div dl dt fieldset figcaption
  figure footer form frame frameset h1 h2 h3 h4 h5 h6 header hgroup hr html legend li listing main
  menu nav ol p plaintext pre search section summary ul xmp
  """

const table_parts = "caption col colgroup table tbody td tfoot th thead tr"

// A browser reads <image> as <img>.
const boxes = "audio canvas embed iframe image img marquee math object svg video"

const form_controls = "button input meter optgroup option progress select textarea"

const run_enders = set_of("br wbr {blocks} {table_parts} {boxes} {form_controls}")

fn set_of(names: Str) -> Set<Text> { Set.of(names.words().map(name => copy name)) }

pub fn ends_run(name: Str) -> Bool { run_enders.has(name) }
