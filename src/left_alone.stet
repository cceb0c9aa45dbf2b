// Follows the tags of a page, to tell when it's inside an element whose contents are left alone.

import html { Tag }
import ./elements

pub type LeftAlone {
  // How many of each such element are still waiting for their end tags. None has a count of 0.
  depths: Map<Text, Int> = Map(),
  // The elements that are open from the outermost <svg> or <math> inward.
  foreign_path: List<Text> = [],
  // Whether an end tag in there has failed to match. A browser may then be back in HTML, as it is
  // after "<div><svg></div>", though the tokenizer isn't.
  is_badly_nested: Bool = false,
}

pub fn LeftAlone.new() -> LeftAlone { LeftAlone {} }

pub fn LeftAlone.is_inside(self) -> Bool { not @depths.is_empty() }

pub fn LeftAlone.is_in_foreign_content(self) -> Bool { @depths.has("svg") or @depths.has("math") }

pub fn LeftAlone.open(edit self, tag: Tag) {
  is_empty = if tag.foreign or elements.starts_foreign_content(tag.name) {
    tag.is_self_closing
  } else {
    html.is_void(tag.name)
  }

  // SVG's own <title> and <style> hold markup, and end with the <svg> at the latest.
  needs_end_tag = if elements.has_raw_text(tag.name) {
    not tag.foreign or @is_badly_nested
  } else {
    elements.is_left_alone(tag.name) and not is_empty
  }

  if needs_end_tag { @depths.increment(tag.name) }
  if @is_in_foreign_content() and not is_empty { @foreign_path.push(tag.name) }
}

pub fn LeftAlone.close(edit self, name: Str) {
  if @foreign_path.pop() is some(innermost) and innermost != name { @is_badly_nested = true }

  depth = @depths.get(name) else return
  if depth > 1 { @depths[name] = depth - 1 } else { _ = @depths.swap_remove(name) }
  if not @is_in_foreign_content() {
    @foreign_path.clear()
    @is_badly_nested = false
  }
}
