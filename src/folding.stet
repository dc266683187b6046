// Folds text for a query's phrases, so that the ways of typing a word become one. README.md has the
// steps.
import unicode
import ./interviews { Interview }
import ./spans { Position }

const non_joiner = '\u{200c}'
const tatweel = '\u{640}'

// What lay between two code points. It's `space` if there was any white space at all.
pub type Gap = closed | non_joiner | space

// The spaces are kept apart from the other code points, so a match has as many points as its
// phrase, whether or not the text has a space for one of the phrase's non-joiners.
pub type Folded {
  pub readonly points: List<Char> = [],
  pub readonly gaps: List<Gap> = [:closed],   // One before each point, and one after the last.
  pub readonly origins: List<Position> = [],  // The character that gave each point.
}
  claim @gaps.size == @points.size + 1 and @origins.size == @points.size

// Folding each character alone is the same as folding the whole, since NFKD only reorders the marks
// within a character.
pub fn fold_interview(interview: Interview) -> Folded {
  // A text has few different characters, and it's much quicker to look one up than to fold it.
  var folded = Folded {}, known = Map<Text, List<Char>>()
  for at in 0..interview.length() {
    character = interview.between(at, at + 1)
    folded.add(known.get_or_insert_by(character, () => respell(character)), at)
  }

  folded
}

pub fn fold_phrase(typed: Str) -> Folded {
  var folded = Folded {}
  folded.add(respell(typed), 0)
  folded
}

fn Folded.add(edit self, respelled: [Char], origin: Position) {
  for point in respelled {
    last = @points.size
    if point.is_space() {
      @gaps[last] = :space
    } else if point == non_joiner {
      if @gaps[last] is :closed { @gaps[last] = :non_joiner }
    } else {
      @points.push(point)
      @origins.push(origin)
      @gaps.push(:closed)
    }
  }
}

// Does all of the folding but for white space and non-joiners, which make the gaps.
fn respell(text: Str) -> List<Char> {
  var kept = ""
  for point in unicode.nfkd(text).chars {
    is_dropped = point == tatweel or unicode.category(point) is :nonspacing_mark | :format
    if point == non_joiner or not is_dropped { kept.push_char(point) }
  }

  unicode.fold_full(kept).char_list().map(point => read_as(point))
}

fn read_as(point: Char) -> Char {
  match point {
    '\u{64a}' | '\u{649}' => '\u{6cc}'                               // yeh
    '\u{643}' => '\u{6a9}'                                           // kaf
    '\u{629}' | '\u{6d5}' => '\u{647}'                               // heh
    '\u{660}'..='\u{669}' => Char("0123456789"[Int(point) - 0x660])  // Arabic digits
    '\u{6f0}'..='\u{6f9}' => Char("0123456789"[Int(point) - 0x6f0])  // Persian digits
    '’' => '\''
    else => point
  }
}
