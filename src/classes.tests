// The characters that places.tests doesn't try.
test class_of {
  'z'        => :lower
  'é'        => :lower
  'Z'        => :upper
  'É'        => :upper
  'ǅ'        => :upper
  '9'        => :digit
  '٣'        => :digit
  '日'       => :caseless
  '👩'       => :caseless
  '\''       => :separator
  '`'        => :separator
  '’'        => :closing
  '#'        => :query
  '‿'        => :underscore
  '–'        => :hyphen
  '['        => :opening
  '“'        => :opening
  ']'        => :closing
  '”'        => :closing
  ','        => :separator
  '='        => :separator
  '\u{a0}'   => :glue
  '\u{2007}' => :glue
  '\u{2011}' => :glue
  '\u{202f}' => :glue
  '\u{2060}' => :glue
  '\u{feff}' => :glue
}
