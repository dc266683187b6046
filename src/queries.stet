// The query language, which README.md describes.
import ./codebook { Codebook, passages_of }
import ./labels { Label }
import ./names { Name }
import ./passages { Passages }
import ./rejection { Rejection }
import ./relations { Relation }
import ./spans { Position, Span, max_interview_size }
import ./words { Words }

// Each one takes a pass over the labels.
const max_terms = 100

pub data Term { theme: Name, coder: Name? }

pub type Operator = union | intersection | difference | select(relation: Relation, is_negated: Bool)

pub type Query =
  | term(Term)
  | only_in(query: Query, interview: Name)
  | combine(left: Query, operator: Operator, right: Query)

pub fn Query.terms(self) -> List<Term> {
  match self {
    :term(term) => [term]
    :only_in(query, _) => query.terms()
    :combine(left, _, right) => left.terms() + right.terms()
  }
}

pub fn Query.interviews(self) -> List<Name> {
  match self {
    :term(_) => []
    :only_in(query, interview) => query.interviews() + [interview]
    :combine(left, _, right) => left.interviews() + right.interviews()
  }
}

// ## Parsing

pub fn parse(edit input: Words) -> Query {
  query = parse_chain(edit input)
  if query.terms().size > max_terms {
    fail Rejection(:too_large, "a query can name {max_terms} themes")
  }

  query
}

// Operators apply from left to right.
// allow(may-not-terminate): each level of nesting reads a word, and a request has at most 1,000.
fn parse_chain(edit input: Words) -> Query {
  var query = parse_operand(edit input)
  loop {
    if input.accept("in") {
      query = :only_in(query, input.name("an interview"))
    } else {
      operator = parse_operator(edit input) else return query
      right = parse_operand(edit input)
      query = :combine(query, operator, right)
    }
  }
}

fn parse_operand(edit input: Words) -> Query {
  if input.accept("(") {
    query = parse_chain(edit input)
    input.skip_keyword(")")
    return query
  }

  theme = input.name("a theme")
  :term(Term { theme, coder: if input.accept("by") { input.name("a coder") } else { none } })
}

fn parse_operator(edit input: Words) -> Operator? {
  if input.accept("or") { return :union }
  if input.accept("and") { return :intersection }
  if input.accept("minus") { return :difference }
  if input.accept("excluding") { return :select(:overlapping, true) }
  if not input.accept("not") { return :select(try parse_relation(edit input), false) }

  relation =
    parse_relation(edit input) else fail Rejection(:bad_request, "expected a relation after not")
  :select(relation, true)
}

fn parse_relation(edit input: Words) -> Relation? {
  if input.accept("containing") { return :containing }
  if input.accept("inside") { return :inside }
  if input.accept("overlapping") { return :overlapping }
  if input.accept("following") { return :following(max_interview_size) }
  if input.accept("preceding") { return :preceding(max_interview_size) }
  if not input.accept("within") { return none }

  distance: Position = input.position("a distance")
  if input.accept("after") { return :following(distance) }
  if input.accept("before") { return :preceding(distance) }
  if input.accept("of") { return :near(distance) }
  fail Rejection(:bad_request, "a distance is followed by after, before or of")
}

// ## Running

pub data Hit { interview: Name, span: Span }

// Returns the passages that match, by interview and then by position.
pub fn Query.run(self, book: Codebook) -> List<Hit> {
  for term in @terms() {
    book.check_theme(term.theme)
    if term.coder is some(coder) { book.check_coder(coder) }
  }

  book.by_interview().flat_map(((interview, labels)) => {
    @passages_in(interview, labels).spans.map(span => Hit { interview, span })
  })
}

// The number of labels that await review among the query's themes, and so may change its answer.
pub fn Query.awaiting_review(self, book: Codebook) -> Int {
  themes = Set.of(@terms().map(term => term.theme))
  book.labels.count(
    (_, label) => label.is_awaiting_review() and label.themes.any(theme => themes.has(theme))
  )
}

fn Query.passages_in(self, interview: Name, labels: [Label]) -> Passages {
  match self {
    :term(term) => passages_of(labels, term.theme, term.coder)
    :only_in(query, wanted) => if interview == wanted {
      query.passages_in(interview, labels)
    } else {
      Passages([])
    }
    :combine(left, operator, right) =>
      operator.apply(left.passages_in(interview, labels), right.passages_in(interview, labels))
  }
}

fn Operator.apply(self, left: Passages, right: Passages) -> Passages {
  match self {
    :union => left.union(right)
    :intersection => left.intersection(right)
    :difference => left.difference(right)
    :select(relation, is_negated) => relations.select(left, relation, is_negated, right)
  }
}
