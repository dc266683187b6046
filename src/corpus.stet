// The study's interviews, by name.
import server/store
import ./interviews { Interview }
import ./names { Name }
import ./rejection { Rejection }
import ./spans { Span }

pub type Corpus = store.Table<Name, Frozen<Interview>>

pub fn interview(texts: Corpus, name: Name) -> Frozen<Interview> {
  texts.get(name) else fail Rejection(:not_found, "there's no interview {name}")
}

pub fn lengths(texts: Corpus) -> Map<Name, Int> {
  Map.of_pairs(texts.all().map(row => (row.key(), Int(row.value().length()))))
}

pub fn check_passage(texts: Corpus, name: Name, span: Span) {
  length = interview(texts, name).length()
  if span.end > length { fail Rejection(:bad_request, "{name} ends at {length}") }
}
