// An interview's text, and the one way to quote from it.
import bytes { Bytes }
import unicode
import ./passages { Passages }
import ./spans { Position, Span, max_interview_size }

pub type Transcript = Text where 1 <= it.size <= max_interview_size

// `cuts` has the byte offset at which each character starts, and then the text's size. It's saved
// with the text, so that a later version of Unicode can't move the labels.
pub type Interview { pub readonly text: Transcript, cuts: List<u32> }
  where 2 <= cuts.size <= text.size + 1
    and cuts[0] == 0
    and cuts[cuts.size - 1] == text.size
    and every i in 1..cuts.size { cuts[i - 1] < cuts[i] }

pub Interview is Bytes

pub fn Interview.new(take text: Transcript) -> Interview {
  claim result.text == old text

  var cuts: List<u32> = [0], offset = 0
  for character in unicode.graphemes(text) {
    offset += character.size
    cuts.push(u32(offset))
  }

  Interview { text, cuts }
}

// The number of characters.
pub fn Interview.length(self) -> Position { @cuts.size - 1 }

pub data Quotation { before: Text, text: Text, after: Text }

// Quotes a span, with up to `context` characters on each side.
pub fn Interview.quote(self, span: Span, context: Position) -> Quotation {
  require span.end <= @length()

  // **Exact quotations.** It's the original's own bytes, from one cut to another.
  claim result.text.bytes == @text.bytes[@cuts[span.start]..@cuts[span.end]]

  // With its context it's still one unbroken stretch, which also starts and ends at a cut.
  spec first = @cuts[max(span.start - context, 0)]
  spec last = @cuts[min(span.end + context, @cuts.size - 1)]
  claim result.before.bytes + result.text.bytes + result.after.bytes == @text.bytes[first..last]

  Quotation {
    before: @between(max(span.start - context, 0), span.start),
    text: @between(span.start, span.end),
    after: @between(span.end, min(span.end + context, @length())),
  }
}

pub fn Interview.between(self, start: Position, end: Position) -> Str {
  @text[@cuts[start]..@cuts[end]]
}

// A character that begins with LF or CR is just that, or is CRLF.
fn Interview.is_line_break(self, at: Int) -> Bool { @text[@cuts[at]] is '\n' | '\r' }

// Whether both are characters of the text, with no line break at or between them.
pub spec fn Interview.share_paragraph(self, one: Int, other: Int) -> Bool {
  every at in min(one, other)..=max(one, other) { 0 <= at < @length() and not @is_line_break(at) }
}

pub fn Interview.paragraphs(self) -> Passages {
  claim every at: Int {
    passages.covers(result.spans, at) == (0 <= at < @length() and not @is_line_break(at))
  }

  claim every one: Int {
    every other: Int {
      @share_paragraph(one, other) == any span in result.spans {
        span.start <= one < span.end and span.start <= other < span.end
      }
    }
  } by {
    passages.share_run(result, one, other)
  }

  var breaks = List<Span>()
  for at in 0..@length() {
    invariant every each: Int {
      passages.covers(breaks, each) == (0 <= each < at and @is_line_break(each))
    }

    if @is_line_break(at) { breaks.push(Span { start: at, end: at + 1 }) }
  }

  Passages([Span { start: 0, end: @length() }]).difference(Passages(breaks))
}

// Whether the text has the phrase at this byte, where it touches just the span's characters.
spec fn Interview.has_match(self, phrase: Str, offset: Int, span: Span) -> Bool {
  appears_at(@text.bytes, phrase.bytes, offset)
    and span.end < @cuts.size
    and @cuts[span.start] <= offset < @cuts[span.start + 1]
    and @cuts[span.end - 1] < offset + phrase.size <= @cuts[span.end]
}

spec fn Interview.has_phrase(self, phrase: Str, span: Span) -> Bool {
  any offset: Int { @has_match(phrase, offset, span) }
}

// Returns the places that have the phrase, each widened to whole characters. Two may start at the
// same position, and it stops after `count` such positions, of which none is before `from`.
pub fn Interview.find(self, phrase: Str, from: Size, count: Size) -> List<Span> {
  require not phrase.is_empty()

  // Each place is whole characters that have the phrase, and comes once, in order.
  claim every span in result { from <= span.start and @has_phrase(phrase, span) }
  claim every j in 0..result.size {
    every i in 0..j {
      (result[i].start, result[i].end) < (result[j].start, result[j].end)
    }
  }

  // **No place is missed.** Any that's left out starts after `count` others, and after all of them.
  claim every span: Span {
    if from <= span.start and @has_phrase(phrase, span) and not result.has(span) {
      result.size >= count and every listed in result { listed.start < span.start }
    }
  }

  proof cuts_increase(self, @cuts.size - 1)
  var found = List<Span>(), starts = 0, next = Int(@cuts[min(from, @length())])
  loop {
    invariant @cuts[min(from, @length())] <= next, starts <= found.size
    invariant every span in found { from <= span.start and @has_phrase(phrase, span) }

    invariant every span: Span {
      every at: Int {
        if from <= span.start and @has_match(phrase, at, span) { found.has(span) == (at < next) }
      }
    }

    skipped = @text.bytes[next..].find_bytes(phrase) else return found
    offset = next + skipped
    span = Span { start: @character_at(offset), end: @character_at(offset + phrase.size - 1) + 1 }
    prove every listed in found { (listed.start, listed.end) < (span.start, span.end) }
    if found.last()?.start != span.start {
      if starts == count { return found }
      starts += 1
    }

    found.push(span)

    // A later match widens alike until one of its ends reaches another character.
    next = min(Int(@cuts[span.start + 1]), @cuts[span.end] - phrase.size + 1)
  }
}

// The position of the character that holds this byte.
fn Interview.character_at(self, offset: Int) -> Position {
  @cuts.partition_point(cut => cut <= offset) - 1
}

proof fn cuts_increase(interview: Interview, last: Int) {
  require 0 <= last < interview.cuts.size
  claim every j in 0..=last {
    every i in 0..j { interview.cuts[i] < interview.cuts[j] }
  }

  if last > 0 { cuts_increase(interview, last - 1) }
}
