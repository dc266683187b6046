// Each of these is one character to a reader, and stays one next to any of the others.
table Character | written: Str {
  latin         | "a"
  space         | " "
  persian       | "م"
  with_vowels   | "م\u{651}\u{64e}"
  with_nonjoin  | "ی\u{200c}"
  with_accent   | "a\u{301}"
  line_end      | "\r\n"
  flag          | "🇮🇷"
  family        | "👩\u{200d}👧"
}

fn spell(characters: [Character]) -> Text { characters.map(each => each.written).join("") }

test "a quotation and its context are whole characters of the original" (
  before: List<Character>,
  first: Character,
  rest: List<Character>,
  after: List<Character>,
  context: u8,
) {
  passage = [first] + rest
  interview = Interview(spell(before + passage + after))
  expect interview.length() == before.size + passage.size + after.size
  expect interview.quote(Span { start: before.size, end: before.size + passage.size }, context)
    == Quotation {
      before: spell(before.last_items(context)),
      text: spell(passage),
      after: spell(after.first_items(context)),
    }
}

test "a phrase is found in each character that has it" (
  characters: List<Character>,
  sought: Character,
) {
  all = characters + [sought]
  var expected = List<Span>()
  for start, character in all {
    if character.written.contains(sought.written) { expected.push(Span { start, end: start + 1 }) }
  }

  expect Interview(spell(all)).find(sought.written, 0, all.size) == expected
}

test "matches may overlap, and one that starts at a vowel mark includes its letter" {
  expect Interview("aaaaa").find("aa", 1, 2)
    == [Span { start: 1, end: 3 }, Span { start: 2, end: 4 }]
  expect Interview("م\u{64e}ن").find("\u{64e}ن", 0, 9) == [Span { start: 0, end: 2 }]
}
