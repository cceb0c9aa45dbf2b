test has_standard_doctype {
  "<!DOCTYPE html><p>"  => true
  "\u{feff}\n<!-- a > b --> <!doctype  HTML >" => true
  `<!DOCTYPE html SYSTEM "about:legacy-compat">` => true
  `<!DOCTYPE html PUBLIC "-//W3C//DTD HTML 4.01 Transitional//EN">` => false
  "<!--DOCTYPE html-->" => false
  "a<!DOCTYPE html>"    => false
  "<!--"                => false
  ""                    => false
}
