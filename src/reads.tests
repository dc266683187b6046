import sim
import unicode
import ./helpers/study { Study, study_after }

test "an interview is read back exactly, with context" {
  var study = study_after([])
  expect study.send("sara", `interview one "مَن می\u200cروم.\nI go."`)
    == `{"interview":"one","characters":15}`
  expect study.send("omid", "interviews") == `{"items":[{"interview":"one","characters":15}]}`
  expect study.send("omid", "read one 1 5 context 1")
    == "\{\"interview\":\"one\",\"start\":1,\"end\":5,\"before\":\"مَ\",\"text\":\"ن می\u{200c}\",\"after\":\"ر\"}"
}

test "a phrase's matches come in pages" {
  var study = study_after([`interview one "no, no, no"`])
  expect study.column("sara", "find one no", "start") == "0 4 8"
  expect study.send("sara", "find one no limit 2").ends_with(`"next":8}`)
  expect study.send("sara", "find one no from 8 context 2")
    == `{"items":[{"interview":"one","start":8,"end":10,"before":", ","text":"no","after":""}],"next":null}`
}

test "a word is found before a non-joiner or under a vowel mark, as whole characters" {
  var study = study_after([])
  expect study.send("sara", `interview k "کتاب\u200cها و کتاب\u0650 من و کتاب"`)
    == `{"interview":"k","characters":23}`
  expect study.column("sara", "find k کتاب", "start") == "0 9 19"
  expect study.column("sara", "find k کتاب", "end") == "4 13 23"
  expect study.column("sara", "find k کتاب", "text") == "کتاب\u{200c} کتاب\u{650} کتاب"
  expect study.column("sara", `find k "\u0650"`, "start") == "12"
  expect study.column("sara", `find k "\u0650"`, "end") == "13"
  expect study.send("sara", "find k \u{643}تاب") == `{"items":[],"next":null}`
}

test "places that start at the same character share a page, even past its limit" {
  var study = study_after(["interview one {"🇪🇪".repeat(3)}"])
  expect study.column("sara", "find one 🇪🇪 limit 1", "end") == "1 2"
  expect all_places(edit study, "find one 🇪🇪 limit {each(1..=5)}").map(place => (place.0, place.1))
    == [(0, 1), (0, 2), (1, 2), (1, 3), (2, 3)]
}

test "places that start at the same character share a page, even a large one" {
  var study = study_after(["interview one 🇪🇪🇪🇪{"a".repeat((1 << 20) - 16)}"])
  expect study.column("sara", "find one 🇪🇪 context {1 << 20}", "end") == "1 2"
}

// The start, end and text of each place, worked out one code point at a time.
fn places_of(phrase: [Char], text: Str) -> List<(Int, Int, Text)> {
  (characters, points) = (unicode.graphemes(text).list(), text.char_list())
  var positions = List<Int>(), places = Set<(Int, Int, Text)>()
  for position, character in characters { positions.grow_by(character.char_count(), position) }
  for at in 0..=points.size - phrase.size {
    if points[at..at + phrase.size] != phrase { continue }
    (start, end) = (positions[at], positions[at + phrase.size - 1] + 1)
    places.add((start, end, characters[start..end].join("")))
  }

  places.keys().sorted()
}

fn all_places(edit study: Study, request: Str) -> List<(Int, Int, Text)> {
  study.all_pages("sara", request, item => {
    (item.at("start").int(), item.at("end").int(), item.at("text").text())
  })
}

fn spell(points: [Char]) -> Text { points.map(point => "{point}").join("") }

test "the pages have each place of any run of code points once, however it cuts the characters" {
  simulate(() => {
    kinds = "aب\u{650}\u{200c}\u{200d}\r\n🇮👩".char_list()
    alphabet = List.filled_by(1 + Sim.below(3), _ => sim.one_of(kinds))
    points = List.filled_by(1 + Sim.below(16), _ => sim.one_of(alphabet))
    phrase = points[Sim.below(points.size)..].first_items(1 + Sim.below(4))
    var study = study_after(["interview one {json.quote(spell(points))}"])
    request = "find one {json.quote(spell(phrase))} limit {1 + Sim.below(4)}"
    expect all_places(edit study, request) == places_of(phrase, spell(points))
  })
}

test "a large page ends early, and its quotations stay whole" {
  var study = study_after(["interview one {"a".repeat(600_000)}"])
  reply = json.parse(study.send("sara", "find one a context 600000"))
  expect reply.at("next").int() == 2
  expect reply.at("items").item(1).at("after").text().size == 599_998
}

test "a bad request about an interview is told why" {
  var study = study_after(["interview one abc"])
  for (line, reason) in [
    ("interview one other", "exists"),
    (`interview two ""`, "bad_request"),
    ("interview two two words", "bad_request"),
    ("read two 0 1", "not_found"),
    ("read one 0 4", "bad_request"),
    ("read one 2 2", "bad_request"),
    ("read one -1 2", "bad_request"),
    ("read one 0 99999999999999999999", "bad_request"),
    (`find one ""`, "bad_request"),
    ("find one a limit 0", "bad_request"),
    ("find one a limit 201", "bad_request"),
  ] {
    expect study.refusal("sara", line) == reason
  }
}
