// The names of tasters and cheeses, and when two of them are the same.
import unicode

pub type Name = Text where 1 <= it.char_count() <= 100 and not unicode.trim(it).is_empty()

// A name in a request. One that's saved may be older than this rule.
pub type NewName = Name where not name_key(it).is_empty()

// Two names are the same if their keys are. README.md has the rule.
pub fn name_key(name: Str) -> Text {
  var plain = ""
  for char in name.chars {
    match char {
      '\u{ad}' | '\u{200b}'..='\u{200f}' | '\u{2060}' | '\u{feff}' => {}
      '\u{2018}' | '\u{2019}' => plain.push('\'')
      _ if char.is_space() => if not plain.ends_with(" ") { plain.push(' ') }
      else => plain.push_char(char)
    }
  }

  with_one_i(unicode.name_key(plain))
}

const dot_above = "\u{307}"

// Turkish pairs i with İ, and ı with I. In a key, I has become i, and İ an i with a dot above.
fn with_one_i(take key: Text) -> Text {
  if not key.contains("ı") and not key.contains(dot_above) { return key }

  var merged = "", is_on_i = false
  for char in unicode.nfd(key.replace("ı", "i")).chars {
    if is_on_i and "{char}" == dot_above { continue }
    is_on_i = char == 'i' or (is_on_i and sorts_before_dot(char))
    merged.push_char(char)
  }

  unicode.nfc(merged)
}

// Whether Unicode puts this mark between a letter and its dot, as it does one that goes below.
fn sorts_before_dot(char: Char) -> Bool {
  not unicode.nfd("{dot_above}{char}").starts_with(dot_above)
}
