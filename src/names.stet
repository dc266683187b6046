// The names of themes, interviews and coders.
import unicode
import ./rejection { Rejection }

pub const max_name_size = 100

pub type Name = Text where 1 <= it.size <= max_name_size

// Returns one spelling for names that look the same, so that two keyboards don't make two themes.
// Arabic layouts have their own code points for the Persian letters yeh and kaf.
pub fn normalize(typed: Str) -> Name? {
  if typed.has_controls() { return none }
  Name.of(
    unicode.nfc(unicode.trim(typed)).replace("\u{64a}", "\u{6cc}").replace("\u{643}", "\u{6a9}")
  )
}

expect normalize("\u{643}ودک\u{64a}") == "کودکی"
expect normalize(" cafe\u{301} ") == "caf\u{e9}"
expect normalize(" ") is none
expect normalize("a\nb") is none
expect normalize("x".repeat(101)) is none

// This isn't part of `normalize`, since a name that's already saved may have a hidden mark.
pub fn check_new(name: Name) {
  mark = hidden_mark(name) else return
  fail Rejection(
    :bad_request,
    "the new name {name} has U+{Int(mark).hex(4).upper_ascii()}, so it could look just like another",
  )
}

// Returns the first code point that could make the name a twin of another, since a reader can't see
// it, or takes it for the Persian yeh.
pub fn hidden_mark(name: Name) -> Char? {
  points = name.char_list()
  for at, point in points {
    is_hidden = match point {
      // Persian spelling has this non-joiner inside words.
      '\u{200c}' => not (is_in_word(points.get(at - 1)) and is_in_word(points.get(at + 1)))
      '\u{200b}'..='\u{200f}' | '\u{202a}'..='\u{202e}' | '\u{2060}'..='\u{2069}' => true
      '\u{61c}' | '\u{feff}' | '\u{649}' => true
      else => false
    }

    if is_hidden { return point }
  }

  none
}

fn is_in_word(neighbor: Char?) -> Bool {
  neighbor is some(point) and not point.is_space() and point != '\u{200c}'
}
