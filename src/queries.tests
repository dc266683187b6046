import json
import ./helpers/samples { trust_study }
import ./helpers/study { Study, study_after }

// In interview one, trust is 0-12, 20-24 and 30-34, and family is 2-4, 10-14 and 26-28.
// In interview two, trust is 0-4.
fn new_study() -> Study {
  var study = study_after([
    "interview two {"ب".repeat(40)}",
    "interview one {"a".repeat(40)}",
    "theme trust",
    `theme "family life"`,
    "label two 0 4 trust",
    "label one 30 34 trust",
    "label one 0 8 trust",
    `label one 2 4 "family life"`,
    `label one 10 14 "family life"`,
    `label one 26 28 "family life"`,
  ])
  for span in ["6 12", "20 24"] { study.ok("omid", "label one {span} trust") }
  study
}

fn hits(edit study: Study, query: Str) -> Text {
  study.ok("sara", "query {query.replace("family", `"family life"`)}")
  reply = json.parse(study.send("sara", "quotes"))
  reply.at("items")
    .items()
    .map(item => {
      "{item.at("interview").text()}:{item.at("start").int()}-{item.at("end").int()}"
    })
    .join(" ")
}

test "each operator finds its passages, and never looks across interviews" {
  var study = new_study()
  for (query, expected) in [
    ("trust", "one:0-12 one:20-24 one:30-34 two:0-4"),
    ("trust by omid", "one:6-12 one:20-24"),
    ("trust in two", "two:0-4"),
    ("trust or family in one", "one:0-14 one:20-24 one:26-28 one:30-34"),
    ("trust by sara and trust by omid", "one:6-8"),
    ("family minus trust", "one:12-14 one:26-28"),
    ("trust containing family", "one:0-12"),
    ("family inside trust", "one:2-4"),
    ("family not inside trust", "one:10-14 one:26-28"),
    ("family overlapping trust", "one:2-4 one:10-14"),
    ("trust excluding family", "one:20-24 one:30-34 two:0-4"),
    ("trust following family", "one:20-24 one:30-34"),
    ("trust preceding family", "one:0-12 one:20-24"),
    ("trust within 5 after family", "one:30-34"),
    ("trust within 2 before family", "one:20-24"),
    ("trust not within 1 of family", "one:20-24 one:30-34 two:0-4"),
    ("trust minus trust or family", "one:2-4 one:10-14 one:26-28"),
    ("trust minus (trust or family)", ""),
  ] {
    expect hits(edit study, query) == expected
  }
}

test "`as paragraphs` adds the rest of each paragraph that's touched, and keeps what was found" {
  // The paragraphs are 0-2, 3-5, 6-8 and 10-13, and the last has a separator that isn't LF or CR.
  var study = study_after([`interview p "ab\ncd\r\nef\r\rg\u2028h"`, "interview q abc", "theme t"])
  (span, expected) = each(
    ("1 2", "p:0-2"),
    ("2 3", "p:2-3"),
    ("2 4", "p:2-5"),
    ("4 6", "p:3-6"),
    ("4 7", "p:3-8"),
    ("6 8", "p:6-8"),
    ("8 9", "p:8-9"),
    ("12 13", "p:10-13"),
  )
  study.ok("sara", "label p {span} t")
  expect hits(edit study, "t as paragraphs") == expected
  expect hits(edit study, "t as paragraphs as paragraphs") == expected
}

test "`as paragraphs` applies to all that comes before it" {
  var study = new_study()
  expect hits(edit study, "trust in two or family as paragraphs") == "one:0-40 two:0-40"
  expect hits(edit study, "trust in two or (family as paragraphs)") == "one:0-40 two:0-4"
  expect study.refusal("sara", "query trust as") == "bad_request"
  for query in ["turst", "trust in three"] {
    expect study.refusal("sara", "query {query} as paragraphs") == "not_found"
  }
}

test "a query's totals count each character once" {
  var study = new_study()
  expect study.send("sara", "query trust")
    == `{"passages":4,"characters":24,"interviews":2,"awaiting_review":0}`
}

test "a query only warns of the waiting labels that its `by` and `in` admit" {
  var study = study_after([
    `interview m "I trust my mother. I don't trust the bank. I keep a diary."`,
    "theme trust",
    "label m 0 17 trust",
    "draft split trust into personal institutional",
    "draft assign personal 1",
  ])
  study.all_ok("omid", [`interview n "I trust nobody."`, "label n 0 14 trust"])
  expect study.send("sara", "commit") == `{"changed":2,"awaiting_review":1,"needs_decision":[2]}`
  for (query, awaiting) in [
    ("personal in m", 0),
    ("personal by sara", 0),
    ("personal or institutional in m", 0),
    ("personal in m in n", 0),
    ("personal by omid in m or (personal by sara in n)", 0),
    ("personal", 1),
    ("personal in n", 1),
    ("personal or institutional", 1),
    ("personal in m or institutional by omid", 1),
    ("personal by sara minus institutional", 1),
  ] {
    reply = json.parse(study.send("sara", "query {query}"))
    expect (query, reply.at("awaiting_review").int()) == (query, awaiting)
  }
}

test "pages stay as they were when the query ran, and belong to one session" {
  var study = new_study()
  study.ok("sara", "query trust in one")
  expect study.column("sara", "quotes limit 2", "start") == "0 20"
  expect study.send("sara", "quotes limit 2").ends_with(`"next":2}`)
  study.ok("omid", "label one 15 16 trust")
  expect study.refusal("omid", "quotes") == "not_found"
  expect study.column("sara", "quotes from 2 limit 2", "start") == "30"
  expect study.send("sara", "quotes from 9") == `{"items":[],"next":null}`
}

test "a refused query, or any other read, leaves the last query's pages in place" {
  var study = new_study()
  study.ok("sara", "query trust in one")
  _ = study.send("sara", each("query turst", "query trust or", "themes"))
  expect study.column("sara", "quotes", "start") == "0 20 30"
}

test "a misspelled query is refused, and doesn't just find nothing" {
  var study = new_study()
  for query in [
    "turst",
    "trust by nobody",
    "trust in three",
    "trust or (trust in three)",
    "trust or turst",
  ] {
    expect study.refusal("sara", "query {query}") == "not_found"
  }

  for query in ["", "(trust", "trust)", "trust not trust", "trust within 5 trust", "trust or"] {
    expect study.refusal("sara", "query {query}") == "bad_request"
  }
}

test "a query can name 100 themes, and nest as deeply as its words allow" {
  var study = new_study()
  study.ok("sara", "query trust{" or trust".repeat(99)}")
  expect study.refusal("sara", "query trust{" or trust".repeat(100)}") == "too_large"
  study.ok("sara", "query {"(".repeat(499)}trust{")".repeat(499)}")
}

// ## Phrases

fn english_study() -> Study {
  study_after([
    `interview e "Trust is hard.\nI don\u2019t trust  the bank. I distrust it.\r\nMy mother\u2019s caf\u00e9."`,
    "theme trust",
  ])
}

test "a phrase ignores case, accents and the kind of apostrophe, but `find` stays exact" {
  var study = english_study()
  expect study.send("sara", "query word TRUST")
    == `{"passages":2,"characters":10,"interviews":1,"awaiting_review":0}`
  expect study.column("sara", "quotes", "text") == "Trust trust"
  expect hits(edit study, "word TRUST") == "e:0-5 e:23-28"
  expect hits(edit study, "text trust") == "e:0-5 e:23-28 e:45-50"
  expect hits(edit study, `word "don't trust the"`) == "e:17-33"
  expect study.column("sara", "quotes", "text") == "don’t trust  the"
  expect hits(edit study, "word mother or word cafe") == "e:58-64 e:67-71"
  expect study.column("sara", "find e trust", "start") == "23 45"
  expect study.column("sara", "find e trust", "end") == "28 50"
}

test "a Persian word is found however it's typed, and quoted as the interview spells it" {
  var study = study_after([`interview p "عل\u064a و ع\u064eلی و عل\u0640\u0640ی در تعلیم ۱۳۵۷"`])
  expect hits(edit study, "word علی") == "p:0-3 p:6-9 p:12-17"
  expect study.column("sara", "quotes", "text") == "عل\u{64a} ع\u{64e}لی عل\u{640}\u{640}ی"
  expect hits(edit study, "text علی") == "p:0-3 p:6-9 p:12-17 p:22-25"
  expect hits(edit study, "word 1357") == "p:27-31"
  expect hits(edit study, "word 135") == ""
}

test "the text may have a space for a phrase's non-joiner, and nowhere else" {
  var study = study_after([`interview r "می\u200cروم، میروم، می روم. ما در خانه با مادرم"`])
  expect hits(edit study, `word "می\u200cروم"`) == "r:0-5 r:7-12 r:14-20"
  expect hits(edit study, "word میروم") == "r:0-5 r:7-12"
  expect hits(edit study, `word "می روم"`) == "r:14-20"
  expect hits(edit study, "text مادر") == "r:36-40"
  expect hits(edit study, "word مادر") == ""
}

test "a non-joiner doesn't end a word, so only `text` finds a stem before each kind of suffix" {
  var study =
    trust_study([`interview a "کتاب\u200cها"`, `interview b "کتاب ها"`, `interview c "کتابها"`])
  expect hits(edit study, "word کتاب") == "b:0-4"
  expect study.send("sara", "query text کتاب")
    == `{"passages":3,"characters":12,"interviews":3,"awaiting_review":0}`
}

test "matches that overlap make one passage" {
  var study = study_after([`interview h "hahaha ha"`])
  expect hits(edit study, "text haha") == "h:0-6"
  expect hits(edit study, "word ha") == "h:7-9"
}

test "phrases combine with themes, and search interviews that have no labels" {
  var study = english_study()
  study.all_ok("sara", ["label e 15 38 trust", `interview a "No trust."`])
  expect study.send("sara", "{each("", "draft")} query word trust excluding trust")
    == `{"passages":2,"characters":10,"interviews":2,"awaiting_review":0}`
  expect hits(edit study, "word trust excluding trust") == "a:3-8 e:0-5"
  expect hits(edit study, "trust containing word bank") == "e:15-38"
}

test "a phrase can't be blank or have a coder, and a theme with its keyword's name needs quotes" {
  var study = english_study()
  keyword = each("word", "text")
  study.all_ok("sara", ["theme {keyword}", "label e 0 5 {keyword}"])
  expect hits(edit study, json.quote(keyword)) == "e:0-5"
  for rest in ["", `""`, `"\u064e "`, `"\u200c"`, "trust by sara", "(trust)"] {
    expect study.refusal("sara", "query {keyword} {rest}") == "bad_request"
  }
}

test "a phrase can cross a line break, and be widened to paragraphs" {
  var study = english_study()
  expect hits(edit study, "text trust as paragraphs") == "e:0-14 e:15-54"
  expect hits(edit study, `word "hard. i"`) == "e:9-16"
  expect hits(edit study, `word "hard. i" as paragraphs`) == "e:0-54"
}

test "a phrase has up to 1,000 bytes as typed, and counts toward a query's 100 themes" {
  var study = english_study()
  study.ok("sara", "query text a{"\u{fdfa}".repeat(333)}")
  expect study.refusal("sara", "query text a{"\u{64e}".repeat(500)}") == "too_large"
  study.ok("sara", "query trust{" or word a".repeat(99)} as paragraphs")
  expect study.refusal("sara", "query trust{" or word a".repeat(100)} as paragraphs") == "too_large"
}
