// A slow model of the search for a query's phrase. It's written from README.md, and calls none of
// the server's code.
import unicode

// Each of the first is read as the one at its position in the second.
const variants: List<Char> = "\u{64a}\u{649}\u{643}\u{629}\u{6d5}’٠١٢٣٤٥٦٧٨٩۰۱۲۳۴۵۶۷۸۹".char_list()
const readings: List<Char> = "\u{6cc}\u{6cc}\u{6a9}\u{647}\u{647}'01234567890123456789".char_list()

// Takes the whole text through each step in turn.
fn fold(text: Str) -> Text {
  kept = unicode.nfkd(text).char_list().filter(point => {
    unicode.category(point).label is not ("Mn" | "Cf") and Int(point) != 0x640
  })

  var folded = ""
  for point in unicode.fold_full(kept.map(each => "{each}").join("")).chars {
    if not point.is_space() {
      folded.push_char(if variants.find(point) is some(at) { readings[at] } else { point })
    } else if not folded.ends_with(" ") {
      folded.add(" ")
    }
  }

  folded
}

// Each non-joiner becomes nothing or a space. The two fold alike unless it's inside a word.
fn spellings(phrase: Str) -> List<Text> {
  (start, rest) = phrase.cut_text("\u{200c}")
  endings = spellings(rest else return [start])
  endings.map(ending => "{start}{ending}") + endings.map(ending => "{start} {ending}")
}

// The positions of the characters that the phrase's matches cover.
pub fn search(text: Str, phrase: Str, is_word: Bool) -> Set<Int> {
  // A character gave the code points by which it made the folded text longer.
  var origins = List<Int>(), so_far = ""
  for position, character in unicode.graphemes(text).list() {
    so_far.add(character)
    origins.grow_to(fold(so_far).char_count(), position)
  }

  points = fold(text).char_list()
  var found = Set<Int>()
  for spelling in spellings(phrase) {
    sought = fold(spelling).trim().char_list()
    for first in 0..=points.size - sought.size {
      end = first + sought.size
      has_neighbor = [first - 1, end].any(at => {
        points.get(at) is some(point) and (unicode.is_letter(point) or unicode.is_digit(point))
      })

      if points[first..end] != sought or (is_word and has_neighbor) { continue }
      for at in origins[first]..=origins[end - 1] { found.add(at) }
    }
  }

  found
}

pub fn folds_to_nothing(phrase: Str) -> Bool { fold(phrase).is_blank() }
