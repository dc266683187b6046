// A set of characters in one interview, kept as its unbroken runs, which are called passages.
import ./spans { Position, Span, max_interview_size }

pub spec fn covers(spans: [Span], at: Int) -> Bool {
  any span in spans { span.start <= at < span.end }
}

// The number of characters before `end` that at least one of the spans covers.
pub spec fn covered_before(spans: [Span], end: Int) -> Int {
  range_list(0, end).count(at => covers(spans, at))
}

spec fn are_apart(spans: [Span]) -> Bool {
  every j in 0..spans.size {
    every i in 0..j { spans[i].end < spans[j].start }
  }
}

pub type Passages { pub readonly spans: List<Span> }
  // The passages are in order, and no two overlap or touch.
  claim are_apart(@spans)

// Joins the spans that overlap or touch.
pub fn Passages.new(spans: [Span]) -> Passages {
  claim every at: Int { covers(result.spans, at) == covers(spans, at) }

  sorted = spans.sorted_by(span => span.start)
  var joined = List<Span>()
  for index, span in sorted {
    invariant every at: Int { covers(joined, at) == covers(sorted[..index], at) }

    join_last(edit joined, span)
  }

  Passages { spans: joined }
}

fn join_last(edit joined: List<Span>, span: Span) {
  proved require are_apart(joined)
  proved require if joined.size > 0 { joined[joined.size - 1].start <= span.start }
  claim are_apart(joined), joined.size > 0 and joined[joined.size - 1].start <= span.start
  claim every at: Int {
    covers(joined, at) == (covers(old joined, at) or span.start <= at < span.end)
  }

  if joined.last() is some(last) and span.start <= last.end {
    joined[joined.size - 1] = Span { start: last.start, end: max(last.end, span.end) }
  } else {
    joined.push(span)
  }
}

pub fn Passages.characters(self) -> Int {
  claim result == covered_before(@spans, max_interview_size)

  var total = 0
  spec var counted_to = 0
  for span in @spans {
    invariant total == covered_before(@spans, counted_to)

    // The gap before the passage adds nothing.
    proof count_run(@spans, counted_to, span.start, false)

    // The passage adds its length.
    proof count_run(@spans, span.start, span.end, true)
    total += span.end - span.start
    spec counted_to = span.end
  }

  proof count_run(@spans, counted_to, max_interview_size, false)
  total
}

// A run that's all covered adds its length to the count, and a gap adds nothing.
proof fn count_run(spans: [Span], start: Int, end: Int, is_covered: Bool) {
  require 0 <= start <= end, every at in start..end { covers(spans, at) == is_covered }
  claim covered_before(spans, end)
    == covered_before(spans, start) + if is_covered { end - start } else { 0 }
  decreases end - start

  if start < end { count_run(spans, start, end - 1, is_covered) }
}

// **Each character counts once,** however many of the labeled spans it's in.
pub proof fn counts_each_character_once(labeled: [Span]) {
  claim Passages(labeled).characters() == covered_before(labeled, max_interview_size)
}

// There are as many passages as there are characters at which a run begins.
pub proof fn counts_each_run_once(passages: Passages) {
  claim passages.spans.size == starts_before(passages.spans, max_interview_size)

  count_starts(passages.spans, passages.spans.size, max_interview_size)
}

pub spec fn starts_before(spans: [Span], end: Int) -> Int {
  range_list(0, end).count(at => covers(spans, at) and not covers(spans, at - 1))
}

proof fn count_starts(spans: [Span], count: Int, end: Int) {
  require are_apart(spans), 0 <= count <= spans.size, end >= 0
  require every i in 0..spans.size { (spans[i].start < end) == (i < count) }
  claim starts_before(spans, end) == count
  decreases end

  if end == 0 { return }
  is_start = count > 0 and spans[count - 1].start == end - 1
  count_starts(spans, if is_start { count - 1 } else { count }, end - 1)
}

// The passages are exactly the unbroken runs of covered characters.
pub proof fn spans_are_runs(passages: Passages, span: Span) {
  claim passages.spans.has(span)
    == (not covers(passages.spans, span.start - 1)
      and not covers(passages.spans, span.end)
      and every at in span.start..span.end { covers(passages.spans, at) })

  if passages.spans.first_where(run => run.start <= span.start < run.end) is some(run) {
    prove not covers(passages.spans, run.start - 1), not covers(passages.spans, run.end)
  }
}

// Two characters are in the same passage just if they and all between them are covered.
pub proof fn share_run(passages: Passages, one: Int, other: Int) {
  claim (every at in min(one, other)..=max(one, other) { covers(passages.spans, at) })
    == any span in passages.spans {
      span.start <= one < span.end and span.start <= other < span.end
    }

  if passages.spans.first_where(run => run.start <= one < run.end) is some(run) {
    prove not covers(passages.spans, run.start - 1), not covers(passages.spans, run.end)
  }
}

pub inline fn Passages.filter(self, is_kept: fn(Span) -> Bool) -> Passages {
  Passages { spans: @spans.filter(is_kept) }
}

// ## Combining

pub fn Passages.union(self, other: Passages) -> Passages {
  claim every at: Int {
    covers(result.spans, at) == (covers(@spans, at) or covers(other.spans, at))
  }

  Passages(@spans + other.spans)
}

pub fn Passages.intersection(self, other: Passages) -> Passages {
  claim every at: Int {
    covers(result.spans, at) == (covers(@spans, at) and covers(other.spans, at))
  }

  @difference(other.gaps())
}

pub fn Passages.difference(self, other: Passages) -> Passages {
  claim every at: Int {
    covers(result.spans, at) == (covers(@spans, at) and not covers(other.spans, at))
  }

  @gaps().union(other).gaps()
}

// Every position that isn't in a passage, including those past the end of the interview.
fn Passages.gaps(self) -> Passages {
  claim every at: Int {
    covers(result.spans, at) == (0 <= at < max_interview_size and not covers(@spans, at))
  }

  var gaps = List<Span>(), start: Position = 0
  for index, span in @spans {
    invariant start == if index == 0 { 0 } else { @spans[index - 1].end }
    invariant are_apart(gaps), every gap in gaps { gap.end < start }
    invariant every at: Int {
      covers(gaps, at) == (0 <= at < start and not covers(@spans, at))
    }

    if start < span.start { gaps.push(Span { start, end: span.start }) }
    start = span.end
  }

  if start < max_interview_size { gaps.push(Span { start, end: max_interview_size }) }
  Passages { spans: gaps }
}
