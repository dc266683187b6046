import sim
import ./helpers/samples { trust_and_faith_study, trust_study, unlabeled_study }
import ./helpers/study { Study, study_after }

// ## Labels

test "labels are listed in the order that they were made" {
  var study = unlabeled_study()
  expect study.send("sara", "label two 3 8 trust") == `{"label":1,"text":"مادرم"}`
  expect study.send("omid", "label one 2 7 trust") == `{"label":2,"text":"trust"}`
  expect study.column("sara", "labels", "coder") == "sara omid"
  expect study.column("sara", "labels in one", "label") == "2"
  expect study.send("sara", "labels limit 1").ends_with(`"next":2}`)
  expect study.send("sara", "labels from 2 context 2")
    == `{"items":[{"label":2,"coder":"omid","theme":"trust","interview":"one","start":2,"end":7,"before":"I ","text":"trust","after":" m"}],"next":null}`
}

test "repeating a label doesn't make a second one" {
  var study = unlabeled_study()
  for coder in ["sara", "omid", "sara"] { study.ok(coder, "label one 2 7 trust") }
  expect study.column("sara", "labels", "coder") == "sara omid"
}

test "only its coder can remove a label, and its number isn't used again" {
  var study = unlabeled_study()
  study.ok("sara", "label one 2 7 trust")
  expect study.refusal("omid", "unlabel 1") == "not_yours"
  expect study.send("sara", "unlabel 1") == `{"removed":1}`
  expect study.refusal("sara", "unlabel 1") == "not_found"
  expect study.send("sara", "label one 2 7 trust") == `{"label":2,"text":"trust"}`
}

test "a range of labels is removed whole or not at all, and its gaps are skipped" {
  var study = unlabeled_study()
  for start, coder in ["sara", "omid", "sara", "sara", "sara", "sara"] {
    study.ok(coder, "label one {start} 9 trust")
  }

  study.ok("sara", "unlabel 4")
  for (range, reason) in [
    ("1 to 3", "not_yours"),
    ("4 to 4", "not_found"),
    ("7 to 9", "not_found"),
    ("5 to 3", "bad_request"),
    ("3 to", "bad_request"),
    ("3 5", "bad_request"),
    ("3 to 5 6", "bad_request"),
    ("0", "bad_request"),
  ] {
    expect study.refusal("sara", "unlabel {range}") == reason
  }

  expect study.send("sara", "unlabel 3 to 5") == `{"labels_removed":2}`
  expect study.column("sara", "labels", "label") == "1 2 6"
  for range in ["0 to 1", "3 to {Int.max_value()}"] {
    expect study.send("sara", "unlabel {range}") == `{"labels_removed":1}`
  }
}

test "the first decision on a label stands, and a refused one decides none of its labels" {
  var study = trust_and_faith_study()
  study.all_ok("sara", ["draft split trust into kin state", "commit"])
  expect study.send("omid", "assign kin 4") == `{"assigned":[4]}`
  expect study.refusal("sara", "assign state 1 4") == "conflict"
  expect study.column("sara", "review", "label") == "1 2"
}

test "a label needs a real passage and a real theme" {
  var study = unlabeled_study()
  expect study.refusal("sara", "label two 3 9 trust") == "bad_request"
  expect study.refusal("sara", "label three 0 1 trust") == "not_found"
  expect study.refusal("sara", "label one 0 1 turst") == "not_found"
  expect study.refusal("sara", "labels in three") == "not_found"
}

// ## Names

test "a new name can't hide a mark, and the refusal gives its code point" {
  var study =
    study_after(["theme اعتماد", `theme "بی\u200cاعتمادی"`, `theme "بی\u200cخوابی\u200cها"`])
  for (line, code_point) in [
    (`theme "اعتماد\u200f"`, "U+200F"),
    (`theme "اعتماد\u200c"`, "U+200C"),
    (`theme "\u200c"`, "U+200C"),
    (`theme "بی\u200c\u200cاعتمادی"`, "U+200C"),
    (`theme "بی\u200c اعتمادی"`, "U+200C"),
    (`theme "بی\u00a0\u200cاعتمادی"`, "U+200C"),
    (`theme "کودک\u0649"`, "U+0649"),
    (`interview "\ufeffمینا" x`, "U+FEFF"),
    (`draft split اعتماد into a "b\u200e"`, "U+200E"),
    (`draft merge اعتماد into "اعتماد\u061c"`, "U+061C"),
  ] {
    reply = study.send("sara", line)
    expect reply.starts_with(`{"error":"bad_request"`) and reply.contains(code_point)
  }
}

test "a name may have a soft hyphen or a no-break space inside it, and either spelling of ۀ" {
  var study = trust_study([
    `theme "tr\u00adust"`,
    `theme "a b"`,
    `theme "a\u00a0b"`,
    `theme "خان\u06c0"`,
    `theme "خان\u0647\u0654"`,
  ])
  expect json.parse(study.send("sara", "themes")).at("items").items().count() == 6
  expect study.refusal("sara", `theme "trust\u00a0"`) == "exists"
}

const hidden_marks: List<Int> = [
  0x61c, 0x649, 0x200b, 0x200c, 0x200d, 0x200e, 0x200f, 0x202a, 0x202b, 0x202c, 0x202d, 0x202e,
  0x2060, 0x2061, 0x2062, 0x2063, 0x2064, 0x2065, 0x2066, 0x2067, 0x2068, 0x2069, 0xfeff,
]

test "just the listed code points are hidden marks" {
  var found = List<Int>()
  for code in 0..=0x10ffff {
    point = Char.of(u32(code)) else continue
    if names.hidden_mark("a{point}") is some(mark) { found.push(Int(mark)) }
  }

  expect found == hidden_marks
}

test "each way to make a name takes it just if its only marks are non-joiners between letters" {
  simulate(() => {
    mark = Char.of(u32(sim.one_of(hidden_marks))) else panic("it's a code point")
    pieces: List<Text> = ["ی", "b", "\u{200c}", "ب\u{200c}ه", " ی", "ی ", "{mark}"]
    name = List.filled_by(1 + Sim.below(4), _ => sim.one_of(pieces)).join("")
    is_plain = name.words().all(word => {
      word.split_text("\u{200c}").all(part => not part.is_empty() and not part.contains("{mark}"))
    })

    line = sim.one_of([
      "theme {json.quote(name)}",
      "interview {json.quote(name)} text",
      "draft merge trust into {json.quote(name)}",
      "draft split trust into kin {json.quote(name)}",
    ])
    var study = unlabeled_study()
    if is_plain {
      study.ok("sara", line)
    } else {
      expect study.refusal("sara", line) == "bad_request"
    }
  })
}

// ## Limits

test "a scheme has at most 1,000 themes" {
  var study = study_after([])
  for number in 0..1_000 { study.ok("sara", "theme t{number}") }
  expect study.refusal("sara", "theme another") == "too_large"
  expect study.refusal("sara", "draft split t0 into a b") == "too_large"
  study.ok("sara", "draft split t0 into a t1")
}

test "a study has at most 2,000 interviews" {
  var study = study_after([])
  for number in 0..2_000 { study.ok("sara", "interview i{number} a") }
  expect study.refusal("sara", "interview another a") == "too_large"
}
