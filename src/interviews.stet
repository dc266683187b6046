// An interview's text, and the one way to quote from it.
import bytes { Bytes }
import unicode
import ./spans { Position, Span, max_interview_size }

pub type Transcript = Text where 1 <= it.size <= max_interview_size

// `cuts` has the byte offset at which each character starts, and then the text's size. It's saved
// with the text, so that a later version of Unicode can't move the labels.
pub type Interview { pub readonly text: Transcript, cuts: List<u32> }
  where 2 <= cuts.size <= text.size + 1
    and cuts[0] == 0
    and cuts[cuts.size - 1] == text.size
    and every i in 1..cuts.size { cuts[i - 1] < cuts[i] }

pub Interview is Bytes

pub fn Interview.new(take text: Transcript) -> Interview {
  claim result.text == old text

  var cuts: List<u32> = [0], offset = 0
  for character in unicode.graphemes(text) {
    offset += character.size
    cuts.push(u32(offset))
  }

  Interview { text, cuts }
}

// The number of characters.
pub fn Interview.length(self) -> Position { @cuts.size - 1 }

pub data Quotation { before: Text, text: Text, after: Text }

// Quotes a span, with up to `context` characters on each side.
pub fn Interview.quote(self, span: Span, context: Position) -> Quotation {
  require span.end <= @length()

  // **Exact quotations.** It's the original's own bytes, from one cut to another.
  claim result.text.bytes == @text.bytes[@cuts[span.start]..@cuts[span.end]]

  // With its context it's still one unbroken stretch, which also starts and ends at a cut.
  spec first = @cuts[max(span.start - context, 0)]
  spec last = @cuts[min(span.end + context, @cuts.size - 1)]
  claim result.before.bytes + result.text.bytes + result.after.bytes == @text.bytes[first..last]

  Quotation {
    before: @between(max(span.start - context, 0), span.start),
    text: @between(span.start, span.end),
    after: @between(span.end, min(span.end + context, @length())),
  }
}

fn Interview.between(self, start: Position, end: Position) -> Str {
  @text[@cuts[start]..@cuts[end]]
}

// Whether the text has the phrase somewhere that touches just these characters.
spec fn Interview.has_phrase(self, phrase: Str, span: Span) -> Bool {
  span.end < @cuts.size and any offset: Int {
    appears_at(@text.bytes, phrase.bytes, offset)
      and @cuts[span.start] <= offset < @cuts[span.start + 1]
      and @cuts[span.end - 1] < offset + phrase.size <= @cuts[span.end]
  }
}

// Returns the first `count` places, starting at `from`, where whole characters spell the phrase.
pub fn Interview.find(self, phrase: Str, from: Size, count: Size) -> List<Span> {
  require not phrase.is_empty()

  // Each place is whole characters that have the phrase, and comes once, in order.
  claim every span in result { from <= span.start and @has_phrase(phrase, span) }
  claim every j in 0..result.size {
    every i in 0..j { (result[i].start, result[i].end) < (result[j].start, result[j].end) }
  }

  // **No place is missed.** Any that's left out starts after `count` others, and after all of them.
  claim every span: Span {
    if from <= span.start and @has_phrase(phrase, span) and not result.has(span) {
      result.size >= count and every listed in result { listed.start < span.start }
    }
  }

  var found = List<Span>(), next = from
  while next < @length() and found.size < count {
    skipped = @text.bytes[@cuts[next]..].find_bytes(phrase) else break
    offset = @cuts[next] + skipped
    start = @character_at(offset)
    end = @character_at(offset + phrase.size)
    if @cuts[start] == offset and @cuts[end] == offset + phrase.size {
      found.push(Span { start, end })
    }

    next = start + 1
  }

  found
}

// The position of the character that holds this byte, or the length for the end of the text.
fn Interview.character_at(self, offset: Int) -> Position {
  @cuts.partition_point(cut => cut <= offset) - 1
}
