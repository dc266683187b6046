// How one passage can lie relative to another, and the search for passages that do.
import ./passages { Passages }
import ./spans { Position, Span }

// A distance is the most characters that may lie between the two passages.
pub type Relation =
  | containing
  | inside
  | overlapping
  | following(distance: Position)
  | preceding(distance: Position)
  | near(distance: Position)

// What each relation means, as in "`span` is inside `other`".
pub spec fn is_related(span: Span, relation: Relation, other: Span) -> Bool {
  match relation {
    :containing => span.start <= other.start and other.end <= span.end
    :inside => other.start <= span.start and span.end <= other.end
    :overlapping => max(span.start, other.start) < min(span.end, other.end)
    :following(distance) => 0 <= span.start - other.end <= distance
    :preceding(distance) => 0 <= other.start - span.end <= distance
    :near(distance) => max(span.start, other.start) - min(span.end, other.end) <= distance
  }
}

// Returns the candidates that have this relation to at least one of the others, or if `is_negated`
// to none of them.
pub fn select(
  candidates: Passages,
  relation: Relation,
  is_negated: Bool,
  others: Passages,
) -> Passages {
  claim every span: Span {
    result.spans.has(span)
      == (candidates.spans.has(span)
        and is_negated != any other in others.spans { is_related(span, relation, other) })
  }

  candidates.filter(span => has_related(span, relation, others) != is_negated)
}

// The related passages are next to each other, so only the first that isn't too early is tested.
fn has_related(span: Span, relation: Relation, others: Passages) -> Bool {
  claim result == any other in others.spans { is_related(span, relation, other) }

  first = others.spans.partition_point(other => is_too_early(span, relation, other))
  first < others.spans.size and not is_too_late(span, relation, others.spans[first])
}

fn is_too_early(span: Span, relation: Relation, other: Span) -> Bool {
  match relation {
    :containing => other.start < span.start
    :inside => other.end < span.end
    :overlapping => other.end <= span.start
    :following(distance) | :near(distance) => other.end < span.start - distance
    :preceding(_) => other.start < span.end
  }
}

fn is_too_late(span: Span, relation: Relation, other: Span) -> Bool {
  match relation {
    :containing => other.end > span.end
    :inside => other.start > span.start
    :overlapping => other.start >= span.end
    :following(_) => other.end > span.start
    :preceding(distance) | :near(distance) => other.start > span.end + distance
  }
}
