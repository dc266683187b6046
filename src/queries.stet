// The query language, which README.md describes.
import ./codebook { Codebook, has_theme, passages_of }
import ./labels { Label }
import ./names { Name }
import ./passages { Passages, covers }
import ./rejection { Rejection }
import ./relations { Relation, is_related }
import ./spans { Position, Span, max_interview_size }
import ./words { Words }

// Each one takes a pass over the labels.
const max_terms = 100

pub data Term { theme: Name, coder: Name? }

pub type Operator = union | intersection | difference | select(relation: Relation, is_negated: Bool)

pub type Query =
  | term(Term)
  | only_in(query: Query, interview: Name)
  | combine(left: Query, operator: Operator, right: Query)

pub fn Query.terms(self) -> List<Term> {
  match self {
    :term(term) => [term]
    :only_in(query, _) => query.terms()
    :combine(left, _, right) => left.terms() + right.terms()
  }
}

pub fn Query.interviews(self) -> List<Name> {
  match self {
    :term(_) => []
    :only_in(query, interview) => query.interviews() + [interview]
    :combine(left, _, right) => left.interviews() + right.interviews()
  }
}

// ## Parsing

pub fn parse(edit input: Words) -> Query {
  query = parse_chain(edit input)
  if query.terms().size > max_terms {
    fail Rejection(:too_large, "a query can name {max_terms} themes")
  }

  query
}

// Operators apply from left to right.
// allow(may-not-terminate): each level of nesting reads a word, and a request has at most 1,000.
fn parse_chain(edit input: Words) -> Query {
  var query = parse_operand(edit input)
  loop {
    if input.accept("in") {
      query = :only_in(query, input.name("an interview"))
    } else {
      operator = parse_operator(edit input) else return query
      right = parse_operand(edit input)
      query = :combine(query, operator, right)
    }
  }
}

fn parse_operand(edit input: Words) -> Query {
  if input.accept("(") {
    query = parse_chain(edit input)
    input.skip_keyword(")")
    return query
  }

  theme = input.name("a theme")
  :term(Term { theme, coder: if input.accept("by") { input.name("a coder") } else { none } })
}

fn parse_operator(edit input: Words) -> Operator? {
  if input.accept("or") { return :union }
  if input.accept("and") { return :intersection }
  if input.accept("minus") { return :difference }
  if input.accept("excluding") { return :select(:overlapping, true) }
  if not input.accept("not") { return :select(try parse_relation(edit input), false) }

  relation =
    parse_relation(edit input) else fail Rejection(:bad_request, "expected a relation after not")
  :select(relation, true)
}

fn parse_relation(edit input: Words) -> Relation? {
  if input.accept("containing") { return :containing }
  if input.accept("inside") { return :inside }
  if input.accept("overlapping") { return :overlapping }
  if input.accept("following") { return :following(max_interview_size) }
  if input.accept("preceding") { return :preceding(max_interview_size) }
  if not input.accept("within") { return none }

  distance: Position = input.position("a distance")
  if input.accept("after") { return :following(distance) }
  if input.accept("before") { return :preceding(distance) }
  if input.accept("of") { return :near(distance) }
  fail Rejection(:bad_request, "a distance is followed by after, before or of")
}

// ## What a query means

// Whether the query finds this character of an interview, which has these labels.
spec fn Query.finds(self, interview: Name, labels: [Label], at: Int) -> Bool {
  decreases (@depth(), 0)

  match self {
    :term(term) => has_theme(labels, term.theme, term.coder, at)
    :only_in(query, wanted) => interview == wanted and query.finds(interview, labels, at)
    :combine(left, :union, right) =>
      left.finds(interview, labels, at) or right.finds(interview, labels, at)
    :combine(left, :intersection, right) =>
      left.finds(interview, labels, at) and right.finds(interview, labels, at)
    :combine(left, :difference, right) =>
      left.finds(interview, labels, at) and not right.finds(interview, labels, at)
    :combine(left, :select(relation, is_negated), right) => any span: Span {
      span.start <= at < span.end
        and left.has_passage(interview, labels, span)
        and is_negated != any other: Span {
          right.has_passage(interview, labels, other) and is_related(span, relation, other)
        }
    }
  }
}

// A query's passages are the unbroken runs of the characters that it finds.
spec fn Query.has_passage(self, interview: Name, labels: [Label], span: Span) -> Bool {
  decreases (@depth(), 1)

  not @finds(interview, labels, span.start - 1)
    and not @finds(interview, labels, span.end)
    and every at in span.start..span.end { @finds(interview, labels, at) }
}

spec fn Query.depth(self) -> Int {
  claim result >= 0

  match self {
    :term(_) => 0
    :only_in(query, _) => 1 + query.depth()
    :combine(left, _, right) => 1 + max(left.depth(), right.depth())
  }
}

// ## Running

pub data Hit { interview: Name, span: Span }

spec fn are_in_order(hits: [Hit]) -> Bool {
  every j in 0..hits.size {
    every i in 0..j {
      hits[i].interview < hits[j].interview
        or (hits[i].interview == hits[j].interview and hits[i].span.end < hits[j].span.start)
    }
  }
}

// Returns the passages that match, by interview and then by position.
pub fn Query.run(self, book: Codebook) -> List<Hit> {
  // **A query finds all of the passages that match, and no others,** each of them once.
  claim if succeeds {
    every hit: Hit {
      result.has(hit) == @has_passage(hit.interview, book.labels_in(hit.interview), hit.span)
    }
  }

  claim if succeeds { are_in_order(result) }

  // It's only refused if it names a theme that isn't in the scheme, or a coder with no labels.
  claim succeeds == every term in @terms() {
    book.themes.has(term.theme)
      and (term.coder is none or any _, label in book.labels { term.coder == label.coder })
  }

  for term in @terms() {
    book.check_theme(term.theme)
    if term.coder is some(coder) { book.check_coder(coder) }
  }

  groups = book.by_interview()
  var hits = List<Hit>()
  for done, group in groups {
    invariant are_in_order(hits)
    invariant every hit: Hit {
      hits.has(hit)
        == ((any i in 0..done { groups[i].0 == hit.interview })
          and @has_passage(hit.interview, book.labels_in(hit.interview), hit.span))
    }

    (interview, labels) = group
    hits.append(@passages_in(interview, labels).spans.map(span => Hit { interview, span }))
  }

  prove every hit: Hit { not @has_passage(hit.interview, [], hit.span) } by {
    finds_nothing_unlabeled(self, hit.interview)
  }

  hits
}

proof fn finds_nothing_unlabeled(query: Query, interview: Name) {
  claim every at: Int { not query.finds(interview, [], at) }

  match query {
    :term(_) => {}
    :only_in(inner, _) => finds_nothing_unlabeled(inner, interview)
    :combine(left, _, right) => {
      finds_nothing_unlabeled(left, interview)
      finds_nothing_unlabeled(right, interview)
    }
  }
}

// The number of labels that await review where the query looks, and so may change its answer.
pub fn Query.awaiting_review(self, book: Codebook) -> Int {
  by_theme = @mentions().group_by(mention => mention.term.theme)
  book.labels.count((_, label) => {
    label.is_awaiting_review() and label.themes.any(theme => {
      by_theme.get(theme) is some(mentions) and mentions.any(mention => mention.admits(label))
    })
  })
}

// A term, with the interview of each `in` that applies to it.
data Mention { term: Term, interviews: Set<Name> = Set() }

fn Query.mentions(self) -> List<Mention> {
  match self {
    :term(term) => [Mention { term }]
    :only_in(query, interview) => {
      var mentions = query.mentions()
      for edit mention in mentions { mention.interviews.add(interview) }
      mentions
    }
    :combine(left, _, right) => left.mentions() + right.mentions()
  }
}

fn Mention.admits(self, label: Label) -> Bool {
  (@term.coder is none or @term.coder == label.coder)
    and @interviews.all(interview => interview == label.interview)
}

fn Query.passages_in(self, interview: Name, labels: [Label]) -> Passages {
  claim every at: Int { covers(result.spans, at) == @finds(interview, labels, at) }
  claim every span: Span {
    result.spans.has(span) == @has_passage(interview, labels, span)
  } by {
    passages.spans_are_runs(result, span)
  }

  match self {
    :term(term) => passages_of(labels, term.theme, term.coder)
    :only_in(query, wanted) => if interview == wanted {
      query.passages_in(interview, labels)
    } else {
      Passages([])
    }
    :combine(left, operator, right) =>
      operator.apply(left.passages_in(interview, labels), right.passages_in(interview, labels))
  }
}

fn Operator.apply(self, left: Passages, right: Passages) -> Passages {
  match self {
    :union => left.union(right)
    :intersection => left.intersection(right)
    :difference => left.difference(right)
    :select(relation, is_negated) => relations.select(left, relation, is_negated, right)
  }
}
