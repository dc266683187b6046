// Splits a request into words, and reads them in order. A word is a parenthesis, a run of other
// characters between spaces, or a JSON string. A word in quotes is never taken for a keyword.
import json
import ./names { Name }
import ./rejection { Rejection }
import ./spans { Position, max_interview_size }

const max_words = 1_000
const max_phrase_size = 1_000
const spaces = ascii_set(" \t")
const word_ends = ascii_set(" \t()\"")

type Word = bare(Text) | quoted(Text)

// The words that haven't been read yet.
pub type Words { rest: Deque<Word> }

pub fn split(line: [u8]) -> Words {
  var rest =
    (line.utf8() else fail Rejection(:bad_request, "the line isn't UTF-8")).trim_start_chars(spaces)
  var words = Deque<Word>()
  while not rest.is_empty() {
    if words.size == max_words {
      fail Rejection(:too_large, "a request can have {max_words} words")
    }

    size = first_word_size(rest)
    words.push_back(parse_word(rest[..size]))
    rest = rest[size..].trim_start_chars(spaces)
  }

  Words { rest: words }
}

// Returns the rest of the line if this is its first word, however malformed the rest is.
pub fn strip_first(line: [u8], word: Str) -> [u8]? {
  rest = line[line.skip(0, spaces)..]
  if rest.is_empty() { return none }
  size = first_word_size(rest) catch _ { return none }
  first = parse_word(try rest[..size].utf8()) catch _ { return none }
  if first == :bare(word) or first == :quoted(word) { rest[size..] } else { none }
}

fn first_word_size(text: [u8]) -> Int {
  if text[0] is '(' | ')' { return 1 }
  if text[0] != '"' { return text.find_in(word_ends) else text.size }

  var at = 1
  while at < text.size {
    if text[at] == '"' { return at + 1 }
    at += if text[at] == '\\' { 2 } else { 1 }
  }

  fail Rejection(:bad_request, "a quote isn't closed")
}

fn parse_word(written: Str) -> Word {
  if not written.starts_with("\"") { return :bare(written) }

  // Strict decoding refuses half of a surrogate pair, which would otherwise be replaced.
  text = json.decode_strict<Text>(written) catch _ {
    fail Rejection(:bad_request, "text in quotes has to be a JSON string")
  }

  :quoted(text)
}

pub fn Words.is_next(self, keyword: Str) -> Bool {
  @rest.first() is some(:bare(word)) and word == keyword
}

// Reads the next word if it's this keyword, and returns whether it was.
pub fn Words.accept(edit self, keyword: Str) -> Bool {
  is_next = @is_next(keyword)
  if is_next { _ = @rest.pop_front() }
  is_next
}

pub fn Words.skip_keyword(edit self, keyword: Str) {
  if not @accept(keyword) { fail Rejection(:bad_request, "expected {keyword}") }
}

// Whether any of the words that are left is this keyword.
pub fn Words.has_keyword(self, keyword: Str) -> Bool {
  @rest.any(word => word is :bare(text) and text == keyword)
}

// `what` describes the word, for the message if it's missing.
pub fn Words.text(edit self, what: Str) -> Text {
  match @rest.pop_front() {
    some(:bare("(" | ")")) | none => fail Rejection(:bad_request, "expected {what}")
    some(:bare(text) | :quoted(text)) => text
  }
}

pub fn Words.name(edit self, what: Str) -> Name {
  names.normalize(@text(what)) else fail Rejection(
    :bad_request,
    "a name has 1 to {names.max_name_size} bytes, and no control characters",
  )
}

pub fn Words.phrase(edit self) -> Text {
  phrase = @text("a phrase")
  if phrase.is_empty() { fail Rejection(:bad_request, "a phrase can't be empty") }
  if phrase.size > max_phrase_size {
    fail Rejection(:too_large, "a phrase can have {max_phrase_size} bytes")
  }

  phrase
}

pub fn Words.number(edit self, what: Str, low: Int, high: Int) -> Int {
  claim if succeeds { low <= result <= high }

  if @text(what).parse_digits(10) is some(number) and low <= number <= high { return number }
  fail Rejection(:bad_request, "{what} has to be a number from {low} to {high}")
}

pub fn Words.position(edit self, what: Str) -> Position { @number(what, 0, max_interview_size) }

pub fn Words.is_empty(self) -> Bool { @rest.is_empty() }

pub fn Words.finish(self) {
  if not @is_empty() { fail Rejection(:bad_request, "there are words left over") }
}
