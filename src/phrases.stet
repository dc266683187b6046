// The search behind a query's `text` and `word`.
import unicode
import ./folding { Folded, Gap }
import ./passages { Passages, covers }
import ./rejection { Rejection }
import ./spans { Span }

pub type Phrase { folded: Folded, is_word: Bool }
  claim not @folded.points.is_empty()

pub fn Phrase.new(typed: Str, is_word: Bool) -> Phrase {
  folded = folding.fold_phrase(typed)
  if folded.points.is_empty() {
    fail Rejection(:bad_request, "a phrase needs more than marks and spaces")
  }

  Phrase { folded, is_word }
}

// Whether the phrase matches the text's points from `first` on.
spec fn Phrase.is_at(self, text: Folded, first: Int) -> Bool {
  end = first + @folded.points.size
  0 <= first
    and end <= text.points.size
    and text.points[first..end] == @folded.points
    and (every at in 1..@folded.points.size {
      match @folded.gaps[at] {
        :closed => text.gaps[first + at] is not :space
        :space => text.gaps[first + at] is :space
        :non_joiner => true
      }
    })
    and if @is_word {
      (first == 0 or text.gaps[first] is :space or not is_letter_or_digit(text.points[first - 1]))
        and (end == text.points.size
          or text.gaps[end] is :space
          or not is_letter_or_digit(text.points[end]))
    } else {
      true
    }
}

// Whether a match covers this character of the original.
pub spec fn Phrase.finds(self, text: Folded, at: Int) -> Bool {
  any first in 0..text.points.size {
    @is_at(text, first)
      and text.origins[first] <= at <= text.origins[first + @folded.points.size - 1]
  }
}

// The whole characters that the phrase's matches cover.
pub fn Phrase.passages_in(self, text: Folded) -> Passages {
  // **A phrase finds every place that matches it, and no other.**
  claim every at: Int { covers(result.spans, at) == @finds(text, at) }

  size = @folded.points.size
  var matches = List<Span>()
  for first in 0..text.points.size - size + 1 {
    invariant every at: Int {
      covers(matches, at) == any start in 0..first {
        @is_at(text, start) and text.origins[start] <= at <= text.origins[start + size - 1]
      }
    }

    if @matches_at(text, first) {
      matches.push(Span { start: text.origins[first], end: text.origins[first + size - 1] + 1 })
    }
  }

  Passages(matches)
}

// The gaps at the phrase's two ends aren't compared, which is what trims it.
fn Phrase.matches_at(self, text: Folded, first: Int) -> Bool {
  proved require 0 <= first <= text.points.size - @folded.points.size
  claim result == @is_at(text, first)

  end = first + @folded.points.size
  text.points[first] == @folded.points[0]
    and not (@is_word and (joins(text, first, first - 1) or joins(text, end, end)))
    and text.points[first..end] == @folded.points
    and gaps_fit(@folded.gaps[1..end - first], text.gaps[first + 1..end])
}

// Whether `neighbor` is a letter or a digit, with no space in the gap beside it.
fn joins(text: Folded, gap: Int, neighbor: Int) -> Bool {
  text.gaps[gap] is not :space
    and text.points.get(neighbor) is some(point)
    and is_letter_or_digit(point)
}

fn is_letter_or_digit(point: Char) -> Bool { unicode.is_letter(point) or unicode.is_digit(point) }

// A repetitive text can match a long phrase at every point. With no early return, this loop can
// compare many gaps at once.
fn gaps_fit(wanted: [Gap], found: [Gap]) -> Bool {
  require wanted.size == found.size

  var all_fit = true
  for at, gap in wanted {
    differs = (gap is :space) != (found[at] is :space)
    if differs and gap is not :non_joiner { all_fit = false }
  }

  all_fit
}
