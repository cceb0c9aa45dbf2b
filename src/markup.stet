// Reads a page's tags, text and comments in order, and says where each one is.
//
// Stet's tokenizer would read tags in a <noscript>, as if scripts were off, and can be wrong about
// a drawing. So this passes over what's in those, and it stops where browsers might read on
// differently.

import html { Tag, Token }
import html/scan
import ./drawings
import ./elements
import ./surroundings { Surroundings }

pub type Reader {
  source: Str,
  // The tokenizer only has the source from `base` on.
  tokenizer: html.Tokenizer,
  base: Size = 0,
  // Where the tokenizer was before it read the last token, and after.
  from: Int = 0,
  pub readonly end: Int = 0,
  surroundings: Surroundings,
}
  claim @end <= @base + @tokenizer.position

pub fn Reader.new(source: Str) -> Reader {
  Reader { source, tokenizer: html.tokenizer(source), surroundings: Surroundings(source) }
}

pub inline fn Reader.next(edit self) -> Token? {
  claim old @end <= @from <= @end

  // The tokenizer starts after any byte order mark.
  @from = @base + @tokenizer.position
  token = @tokenizer.next()
  @end = @base + @tokenizer.position
  if @end < @from { panic("the tokenizer only moves forward") }

  match token {
    some(:start(tag)) => @enter(tag)
    some(:end(name)) => @surroundings.close(name)
    else => {}
  }

  token
}

// Returns where the last token starts. The tokenizer passes over "</>", without a token.
pub inline fn Reader.start(self) -> Size {
  var start = @from
  while @source.bytes[start..@end].starts_with("</>") { start += "</>".size }
  start
}

// Takes in a start tag, and passes over whatever the tokenizer can't be left to read after it.
inline fn Reader.enter(edit self, tag: Tag) {
  if @surroundings.may_misread(tag.name, @source[@end..]) { return @skip_to(@source.size) }

  @surroundings.open(tag.name)
  if tag.name == "noscript" {
    @skip_to(scan.raw_text_end(@source, @end, "noscript"))
  } else if elements.starts_foreign_content(tag.name) and not tag.is_self_closing {
    @skip_to(drawings.end_of(@source, tag, @end, edit @surroundings) else @source.size)
  }
}

// A tokenizer can't be moved, so this starts a new one.
fn Reader.skip_to(edit self, offset: Size) {
  proved require offset >= @end

  @tokenizer = html.tokenizer(@source[offset..])
  @base = offset
}
