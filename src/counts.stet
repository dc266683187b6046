// How much of the interviews each theme covers, over all coders.
import json { Json }
import ./codebook { Codebook, by_theme, passages_of }
import ./names { Name }

pub data Count is Json {
  labels: Int = 0,
  passages: Int = 0,
  characters: Int = 0,
  awaiting_review: Int = 0,  // The labels that may yet be assigned to the theme.
}

// Every theme of the scheme has a count, and they're in the order of their names.
pub fn count_themes(book: Codebook) -> Map<Name, Count> {
  var counts = Map.of(book.themes.keys().sorted(), theme => (theme, Count {}))
  for (_, labels) in book.by_interview() {
    for theme, of_theme in by_theme(labels) {
      edit count = counts.get(theme) else panic("a label's theme is in the scheme")
      passages = passages_of(of_theme, theme, none)
      count.labels += of_theme.count(label => not label.is_awaiting_review())
      count.awaiting_review += of_theme.count(label => label.is_awaiting_review())
      count.passages += passages.spans.size
      count.characters += passages.characters()
    }
  }

  counts
}
