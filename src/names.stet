// The rules for the names of sites, species and columns: which match, and which are missing.
import unicode

// Names that differ only in case, spacing, invisible characters or how an accent, an apostrophe or
// a hyphen was typed have the same key. Otherwise a slip of the keyboard, or a pasted name, would
// add a species.
pub fn key(name: Str) -> Text {
  var visible = ""
  for char in name.chars {
    if not is_invisible(char) { visible.push_char(as_typed(char)) }
  }

  unicode.name_key(unicode.words(visible).join(" "))
}

// Word processors and typeset checklists put these in place of the keyboard's punctuation.
table as_typed(char: Char) -> Char {
  '\u{2018}' or '\u{2019}'               => '\''
  '\u{2010}' or '\u{2011}' or '\u{2013}' => '-'
  else                                   => char
}

pub fn is_blank(name: Str) -> Bool {
  claim if name.is_empty() { result }

  name.chars.all(is_blank_char)
}

// R writes this for a missing value. No other spelling counts, so it isn't matched by its key.
pub fn is_na(name: Str) -> Bool { name == "NA" }

pub fn is_blank_char(char: Char) -> Bool { char.is_space() or is_invisible(char) }

// Some control characters, such as a tab, are spaces, and those still part two words.
fn is_invisible(char: Char) -> Bool {
  is_control = char is '\u{0}'..='\u{1f}' | '\u{7f}'..='\u{9f}'
  if is_control { not char.is_space() } else { unicode.is_default_ignorable(char) }
}
