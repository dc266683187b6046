// The query language, which README.md describes.
import ./codebook { Codebook, has_theme, passages_of }
import ./corpus { Corpus }
import ./folding { Folded }
import ./interviews { Interview }
import ./labels { Label }
import ./names { Name }
import ./passages { Passages, covers }
import ./phrases { Phrase }
import ./rejection { Rejection }
import ./relations { Relation, is_related }
import ./spans { Position, Span, max_interview_size }
import ./words { Words }

// Each theme takes a pass over the labels, and each phrase a pass over the text.
const max_operands = 100

pub data Term { theme: Name, coder: Name? }

pub type Operator = union | intersection | difference | select(relation: Relation, is_negated: Bool)

pub type Query =
  | term(Term)
  | phrase(Phrase)
  | only_in(query: Query, interview: Name)
  | as_paragraphs(Query)
  | combine(left: Query, operator: Operator, right: Query)

pub fn Query.terms(self) -> List<Term> {
  match self {
    :term(term) => [term]
    :phrase(_) => []
    :only_in(query, _) | :as_paragraphs(query) => query.terms()
    :combine(left, _, right) => left.terms() + right.terms()
  }
}

pub fn Query.interviews(self) -> List<Name> {
  match self {
    :term(_) | :phrase(_) => []
    :only_in(query, interview) => query.interviews() + [interview]
    :as_paragraphs(query) => query.interviews()
    :combine(left, _, right) => left.interviews() + right.interviews()
  }
}

fn Query.count_operands(self) -> Int {
  match self {
    :term(_) | :phrase(_) => 1
    :only_in(query, _) | :as_paragraphs(query) => query.count_operands()
    :combine(left, _, right) => left.count_operands() + right.count_operands()
  }
}

// ## Parsing

pub fn parse(edit input: Words) -> Query {
  query = parse_chain(edit input)
  if query.count_operands() > max_operands {
    fail Rejection(:too_large, "a query can name {max_operands} themes and phrases")
  }

  query
}

// Operators apply from left to right.
// allow(may-not-terminate): each level of nesting reads a word, and a request has at most 1,000.
fn parse_chain(edit input: Words) -> Query {
  var query = parse_operand(edit input)
  loop {
    if input.accept("in") {
      query = :only_in(query, input.name("an interview"))
    } else if input.accept("as") {
      input.skip_keyword("paragraphs")
      query = :as_paragraphs(query)
    } else {
      operator = parse_operator(edit input) else return query
      right = parse_operand(edit input)
      query = :combine(query, operator, right)
    }
  }
}

fn parse_operand(edit input: Words) -> Query {
  if input.accept("(") {
    query = parse_chain(edit input)
    input.skip_keyword(")")
    return query
  }

  if input.accept("text") { return parse_phrase(edit input, false) }
  if input.accept("word") { return parse_phrase(edit input, true) }
  theme = input.name("a theme")
  :term(Term { theme, coder: if input.accept("by") { input.name("a coder") } else { none } })
}

fn parse_phrase(edit input: Words, is_word: Bool) -> Query {
  phrase = Phrase(input.phrase(), is_word)
  if input.accept("by") {
    fail Rejection(:bad_request, "a phrase has no coder, so it can't take by")
  }

  :phrase(phrase)
}

fn parse_operator(edit input: Words) -> Operator? {
  if input.accept("or") { return :union }
  if input.accept("and") { return :intersection }
  if input.accept("minus") { return :difference }
  if input.accept("excluding") { return :select(:overlapping, true) }
  if not input.accept("not") { return :select(try parse_relation(edit input), false) }

  relation =
    parse_relation(edit input) else fail Rejection(:bad_request, "expected a relation after not")
  :select(relation, true)
}

fn parse_relation(edit input: Words) -> Relation? {
  if input.accept("containing") { return :containing }
  if input.accept("inside") { return :inside }
  if input.accept("overlapping") { return :overlapping }
  if input.accept("following") { return :following(max_interview_size) }
  if input.accept("preceding") { return :preceding(max_interview_size) }
  if not input.accept("within") { return none }

  distance: Position = input.position("a distance")
  if input.accept("after") { return :following(distance) }
  if input.accept("before") { return :preceding(distance) }
  if input.accept("of") { return :near(distance) }
  fail Rejection(:bad_request, "a distance is followed by after, before or of")
}

// ## What a query means

// One interview, with its labels.
data Source { name: Name, text: Frozen<Interview>, labels: List<Label> }

// This is for claims, where it's none if folding panics.
fn Source.folded(self) -> Folded? { folding.fold_interview(@text.value) }

// Whether the query finds this character of the interview.
spec fn Query.finds(self, source: Source, at: Int) -> Bool {
  decreases (@depth(), 0)

  match self {
    :term(term) => has_theme(source.labels, term.theme, term.coder, at)
    :phrase(phrase) => source.folded() is some(text) and phrase.finds(text, at)
    :only_in(query, wanted) => source.name == wanted and query.finds(source, at)
    :as_paragraphs(query) => query.finds(source, at) or any found: Int {
      query.finds(source, found) and source.text.share_paragraph(at, found)
    }
    :combine(left, :union, right) => left.finds(source, at) or right.finds(source, at)
    :combine(left, :intersection, right) => left.finds(source, at) and right.finds(source, at)
    :combine(left, :difference, right) => left.finds(source, at) and not right.finds(source, at)
    :combine(left, :select(relation, is_negated), right) => any span: Span {
      span.start <= at < span.end
        and left.has_passage(source, span)
        and is_negated != any other: Span {
          right.has_passage(source, other) and is_related(span, relation, other)
        }
    }
  }
}

// A query's passages are the unbroken runs of the characters that it finds.
spec fn Query.has_passage(self, source: Source, span: Span) -> Bool {
  decreases (@depth(), 1)

  not @finds(source, span.start - 1)
    and not @finds(source, span.end)
    and every at in span.start..span.end { @finds(source, at) }
}

spec fn Query.depth(self) -> Int {
  claim result >= 0

  match self {
    :term(_) | :phrase(_) => 0
    :only_in(query, _) | :as_paragraphs(query) => 1 + query.depth()
    :combine(left, _, right) => 1 + max(left.depth(), right.depth())
  }
}

// ## Running

// The passages that a query found in one interview. A phrase can find millions, so they share the
// interview's name.
pub data Hits { interview: Name, passages: Passages }

spec fn Query.has_hit(self, texts: Corpus, book: Codebook, name: Name, span: Span) -> Bool {
  text = texts.row(name) else return false
  @has_passage(Source { name, text, labels: book.labels_in(name) }, span)
}

pub spec fn is_listed(found: [Hits], name: Name, span: Span) -> Bool {
  any hits in found { hits.interview == name and hits.passages.spans.has(span) }
}

spec fn are_in_order(found: [Hits]) -> Bool {
  every j in 0..found.size {
    every i in 0..j { found[i].interview < found[j].interview }
  }
}

// Returns the passages that match, for each interview that has any, in the order of their names.
pub fn Query.run(self, texts: Corpus, book: Codebook) -> List<Hits> {
  // **A query finds all of the passages that match, and no others,** each of them once.
  claim if succeeds {
    every name: Name {
      every span: Span {
        is_listed(result, name, span) == @has_hit(texts, book, name, span)
      }
    }
  }

  claim if succeeds { are_in_order(result) }

  // It's only refused if it names a theme that isn't in the scheme, or a coder with no labels.
  claim succeeds == every term in @terms() {
    book.themes.has(term.theme)
      and (term.coder is none or any _, label in book.labels { term.coder == label.coder })
  }

  for term in @terms() {
    book.check_theme(term.theme)
    if term.coder is some(coder) { book.check_coder(coder) }
  }

  var labeled = book.labels_by_interview(), found = List<Hits>()
  interviews = texts.all().to_list()
  for done, (name, text) in interviews {
    invariant every i in done..interviews.size {
      (labeled.get(interviews[i].0) else []) == book.labels_in(interviews[i].0)
    }

    invariant are_in_order(found)
    invariant every hits in found {
      any i in 0..done { interviews[i].0 == hits.interview }
    }

    invariant every each: Name {
      every span: Span {
        is_listed(found, each, span)
          == ((any i in 0..done { interviews[i].0 == each }) and @has_hit(texts, book, each, span))
      }
    }

    source = Source { name, text, labels: labeled.swap_remove(name) else [] }
    var folded: Folded? = none
    hits = Hits { interview: name, passages: @passages_in(source, edit folded) }
    if not hits.passages.spans.is_empty() { found.push(hits) }
  }

  found
}

// The number of labels that await review where the query looks, and so may change its answer.
pub fn Query.awaiting_review(self, book: Codebook) -> Int {
  by_theme = @mentions().group_by(mention => mention.term.theme)
  book.labels.count((_, label) => {
    label.is_awaiting_review() and label.themes.any(theme => {
      by_theme.get(theme) is some(mentions) and mentions.any(mention => mention.admits(label))
    })
  })
}

// A term, with the interview of each `in` that applies to it.
data Mention { term: Term, interviews: Set<Name> = Set() }

fn Query.mentions(self) -> List<Mention> {
  match self {
    :term(term) => [Mention { term }]
    :phrase(_) => []
    :only_in(query, interview) => {
      var mentions = query.mentions()
      for edit mention in mentions { mention.interviews.add(interview) }
      mentions
    }
    :as_paragraphs(query) => query.mentions()
    :combine(left, _, right) => left.mentions() + right.mentions()
  }
}

fn Mention.admits(self, label: Label) -> Bool {
  (@term.coder is none or @term.coder == label.coder)
    and @interviews.all(interview => interview == label.interview)
}

// The text is only folded once a phrase needs it, and is then kept in `folded` for the others.
fn Query.passages_in(self, source: Source, edit folded: Folded?) -> Passages {
  proved require folded is none or identical(folded, source.folded())
  claim folded is none or identical(folded, source.folded())
  claim every at: Int { covers(result.spans, at) == @finds(source, at) }
  claim every span: Span { result.spans.has(span) == @has_passage(source, span) } by {
    passages.spans_are_runs(result, span)
  }

  match self {
    :term(term) => passages_of(source.labels, term.theme, term.coder)
    :phrase(phrase) => {
      text = folded.take() else folding.fold_interview(source.text.value)
      found = phrase.passages_in(text)
      folded = text
      found
    }
    :only_in(query, wanted) => if source.name == wanted {
      query.passages_in(source, edit folded)
    } else {
      Passages([])
    }
    :as_paragraphs(query) =>
      with_paragraphs(query.passages_in(source, edit folded), source.text.value)
    :combine(left, operator, right) =>
      operator.apply(left.passages_in(source, edit folded), right.passages_in(source, edit folded))
  }
}

fn with_paragraphs(found: Passages, text: Interview) -> Passages {
  claim every at: Int {
    covers(result.spans, at)
      == (covers(found.spans, at) or any other: Int {
        covers(found.spans, other) and text.share_paragraph(at, other)
      })
  }

  if found.spans.is_empty() { return found }  // This saves a pass over the text.
  paragraphs = text.paragraphs()

  // A paragraph that overlaps a passage has the character at which the later of them starts.
  prove every paragraph in paragraphs.spans {
    every span in found.spans {
      if is_related(paragraph, :overlapping, span) {
        first = max(paragraph.start, span.start)
        covers(found.spans, first)
          and every at in paragraph.start..paragraph.end { text.share_paragraph(at, first) }
      }
    }
  }

  found.union(relations.select(paragraphs, :overlapping, false, found))
}

fn Operator.apply(self, left: Passages, right: Passages) -> Passages {
  match self {
    :union => left.union(right)
    :intersection => left.intersection(right)
    :difference => left.difference(right)
    :select(relation, is_negated) => relations.select(left, relation, is_negated, right)
  }
}
