// Guesses what kind of token a run is. A wrong guess only moves its breaks.

import unicode
import ./units { Unit }

pub type Kind = web_address | email_address | path | identifier | other

// The quotes, brackets and punctuation that a sentence puts around a token.
const outer_punctuation = "\"'`()[]\{}<>,.;:!?*¿¡“”„‘’‚«»‹›"

pub fn of_run(run: [Unit]) -> Kind {
  var start = 0, end = run.size
  while start < end and is_outer_punctuation(run[start]) { start += 1 }
  while start < end and is_outer_punctuation(run[end - 1]) { end -= 1 }

  // Escapes are read as what they stand for, since some HTML escapers write "/" as "&#x2F;".
  var token = ""
  for unit in run[start..end] { token.push_char(unit.first.lower_ascii()) }

  if token.starts_with("mailto:") { return :email_address }
  if token.contains("://") or token.starts_with("www.") { return :web_address }
  if is_email_address(token) { return :email_address }

  // The dot of ".cache.d/x" was trimmed with the punctuation, but no host starts with one.
  is_hidden_file = start > 0 and run[start - 1].first == '.'
  if token.cut('/') is (host, some(_)) and is_host(host) and not is_hidden_file {
    return :web_address
  }

  if token.has('/') or token.has('\\') { return :path }
  if has_several_words(run[start..end]) { :identifier } else { :other }
}

fn is_outer_punctuation(unit: Unit) -> Bool {
  unit.is_no_break_space() or outer_punctuation.chars.any(char => char == unit.first)
}

fn is_email_address(token: Str) -> Bool {
  (name, some(host)) = token.cut('@') else return false
  not name.is_empty() and not name.has('/') and is_host(host)
}

// Accepts "example.com" and "example.com:8080", but not "v1.2" or "conf.d".
fn is_host(text: Str) -> Bool {
  (name, some(ending)) = text.cut(':').0.cut_last('.') else return false
  not name.is_empty() and ending.char_count() >= 2 and ending.chars.all(unicode.is_letter)
}

fn has_several_words(run: [Unit]) -> Bool {
  for at, unit in run {
    if unit.first is '_' | '-' | '.' | ':' { return true }
    if at > 0 and unicode.is_lower(run[at - 1].last) and unicode.is_upper(unit.first) {
      return true
    }
  }

  false
}
