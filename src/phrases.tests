import sim
import ./interviews { Interview }
import ./helpers/model_search

// These expand, vanish, change places under NFKD, or join their neighbors' characters.
const pieces: List<Text> = [
  "Asf\u{df}\u{fb00}\u{e1}\u{301}\u{a8}'’.",
  "یه\u{64a}\u{649}\u{6c0}\u{fdfa}\u{640}\u{64e}",
  "1\u{6f1}\u{661}\u{bd}\u{600}",
  "\r\n\u{a0}\u{200d}\u{200f}",
  "\u{1d165}\u{1d16d}\u{93e}각가🇮👩",
]

fn random_text(alphabet: [Text], max_pieces: Int) -> Text {
  List.filled_by(1 + Sim.below(max_pieces), _ => sim.one_of(alphabet)).join("")
}

test "a phrase covers just the characters that the plain search finds" {
  simulate(() => {
    others = List.filled_by(1 + Sim.below(4), _ => "{sim.one_of(sim.one_of(pieces).char_list())}")
    alphabet = others + ["a", " ", "\u{200c}"]
    text = random_text(alphabet, 40)
    folded = folding.fold_interview(Interview(text))
    for _ in 0..20 {
      (typed, is_word) = (random_text(alphabet, 5), Sim.below(2) == 0)
      if model_search.folds_to_nothing(typed) {
        expect Phrase(typed, is_word) fails Rejection { error: :bad_request, .. }
        continue
      }

      spans = Phrase(typed, is_word).passages_in(folded).spans
      found = spans.flat_map(span => List.filled_by(span.end - span.start, at => span.start + at))
      expected = model_search.search(text, typed, is_word).keys().sorted()
      expect (text, typed, found) == (text, typed, expected)
    }
  })
}
