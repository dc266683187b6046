// The names of themes, interviews and coders.
import unicode

pub const max_name_size = 100

pub type Name = Text where 1 <= it.size <= max_name_size

// Returns one spelling for names that look the same, so that two keyboards don't make two themes.
// Arabic layouts have their own code points for the Persian letters yeh and kaf.
pub fn normalize(typed: Str) -> Name? {
  if typed.has_controls() { return none }
  Name.of(
    unicode.nfc(unicode.trim(typed)).replace("\u{64a}", "\u{6cc}").replace("\u{643}", "\u{6a9}")
  )
}

expect normalize("\u{643}ودک\u{64a}") == "کودکی"
expect normalize(" cafe\u{301} ") == "caf\u{e9}"
expect normalize(" ") is none
expect normalize("a\nb") is none
expect normalize("x".repeat(101)) is none
