fn words_of(line: Str) -> List<Word> { split(line).rest.map(word => word) }

expect words_of(" a\t(اعتماد)\"b c\" ")
  == [:bare("a"), :bare("("), :bare("اعتماد"), :bare(")"), :quoted("b c")]

expect words_of(`"a\"\\" "\n\u0633"`) == [:quoted("a\"\\"), :quoted("\nس")]

test "a malformed line is refused" {
  expect split(each(`"a`, `"a\`, `"a\"`, `"\q"`, `"\ud83d"`)) fails Rejection {
    error: :bad_request,
    ..,
  }

  expect split([0xff]) fails Rejection { error: :bad_request, .. }
}

test "a request has at most 1,000 words" {
  expect words_of("a ".repeat(1_000)).size == 1_000
  expect split("a ".repeat(1_001)) fails Rejection { error: :too_large, .. }
}

test "any text can be sent in quotes, and is then not a keyword" (text: Text) {
  var words = split(json.quote(text))
  expect not words.accept(text)
  expect words.text("a text") == text
  words.finish()
}
