// Follows the tags of a page, to tell when it's inside an element whose contents are left alone.
//
// It counts drawings too, though the reader in markup.stet passes over what's in them. The reader
// goes on from where a browser ends the drawing, which can be at a tag such as <p>. But like any
// other element here, a drawing is left alone until its own end tag.

import html { Tag }
import ./elements

pub type LeftAlone {
  // How many of each such element are still waiting for their end tags. None has a count of 0.
  depths: Map<Text, Int> = Map(),
}

pub fn LeftAlone.new() -> LeftAlone { LeftAlone {} }

pub fn LeftAlone.is_inside(self) -> Bool { not @depths.is_empty() }

pub fn LeftAlone.open(edit self, tag: Tag) {
  is_empty = elements.starts_foreign_content(tag.name) and tag.is_self_closing
  if elements.is_left_alone(tag.name) and not is_empty { @depths.increment(tag.name) }
}

pub fn LeftAlone.close(edit self, name: Str) {
  depth = @depths.get(name) else return
  if depth > 1 { @depths[name] = depth - 1 } else { _ = @depths.swap_remove(name) }
}
