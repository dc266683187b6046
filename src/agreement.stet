// How far two coders agree, character by character.
import json { Json }
import ./codebook { Codebook, by_theme, passages_of, undecided_passages_of }
import ./labels { Label }
import ./names { Name }

pub data Coders { first: Name, second: Name }

// The characters, by which of the two coders gave them a theme. Those that are `undecided`
// for either coder are left out of the scores, since a review could make them agree or disagree.
pub data Tally is Json {
  both: Int = 0,
  only_first: Int = 0,
  only_second: Int = 0,
  neither: Int,
  undecided: Int = 0,
}

pub data Agreement { interviews: Size, tallies: Map<Name, Tally> }

// An interview counts only once both coders have read it, since one that a coder hasn't begun isn't
// a disagreement. `lengths` has each interview's number of characters.
pub fn measure(book: Codebook, coders: Coders, lengths: Map<Name, Int>) -> Agreement {
  book.check_coder(coders.first)
  book.check_coder(coders.second)
  shared = read_by_both(book, coders)
  length =
    shared.sum(((interview, _)) => lengths.get(interview) else panic("a label's interview exists"))
  var tallies = Map.of(book.themes.keys().sorted(), theme => (theme, Tally { neither: length }))
  for (_, labels) in shared {
    for theme, of_theme in by_theme(labels) {
      edit tally = tallies.get(theme) else panic("a label's theme is in the scheme")
      tally.add(of_theme, theme, coders)
    }
  }

  Agreement { interviews: shared.size, tallies }
}

// Returns each of those interviews with all of its labels.
fn read_by_both(book: Codebook, coders: Coders) -> List<(Name, List<Label>)> {
  // **Only labels that were made by hand decide which interviews are measured.**
  claim every name: Name {
    (any group in result { group.0 == name })
      == (has_coded(book, coders.first, name) and has_coded(book, coders.second, name))
  }

  claim every group in result { group.1 == book.labels_in(group.0) }

  book.by_interview().filter(((_, labels)) => {
    has_read(coders.first, labels) and has_read(coders.second, labels)
  })
}

spec fn has_coded(book: Codebook, coder: Name, interview: Name) -> Bool {
  any _, label in book.labels {
    label.coder == coder and label.interview == interview and not label.is_autocoded
  }
}

// Goes by one interview's labels. `autocode` adds them to interviews that nobody has opened.
fn has_read(coder: Name, labels: [Label]) -> Bool {
  labels.any(label => label.coder == coder and not label.is_autocoded)
}

// Moves the characters that one interview's labels cover out of `neither`.
fn Tally.add(edit self, labels: [Label], theme: Name, coders: Coders) {
  undecided = undecided_passages_of(labels, theme, coders.first)
    .union(undecided_passages_of(labels, theme, coders.second))
  first = passages_of(labels, theme, coders.first).difference(undecided)
  second = passages_of(labels, theme, coders.second).difference(undecided)
  @undecided += undecided.characters()
  @both += first.intersection(second).characters()
  @only_first += first.difference(second).characters()
  @only_second += second.difference(first).characters()
  @neither -= first.union(second).union(undecided).characters()
}

// A score is none where it would be 0 / 0, as for a theme that neither coder used.
pub data Scores { kappa: F64?, overlap: F64? }

pub Scores is Json { writes_null = true }

// For one theme this is Cohen's kappa, and for several it's the pooled kappa. `overlap` is the
// share of the labeled characters that both coders labeled.
pub fn score(tallies: [Tally]) -> Scores {
  disagreed = F64(tallies.sum(tally => tally.only_first + tally.only_second))
  agreed = F64(tallies.sum(tally => tally.both))
  by_chance = tallies.sum(tally => tally.disagreement_by_chance())
  Scores {
    kappa: ratio(by_chance - disagreed, by_chance),
    overlap: ratio(agreed, agreed + disagreed),
  }
}

// How many characters the coders would disagree on, if each labeled as much but at random.
fn Tally.disagreement_by_chance(self) -> F64 {
  (first, second) = (@both + @only_first, @both + @only_second)
  total = first + @only_second + @neither
  if total == 0 { return 0.0 }
  F64(first * (total - second) + second * (total - first)) / F64(total)
}

// Rounds to four places. Adding zero turns -0 into 0.
fn ratio(part: F64, whole: F64) -> F64? {
  if whole == 0.0 { none } else { (part / whole * 10_000.0).round() / 10_000.0 + 0.0 }
}
