import ./study { Study, study_after }

// Sara made labels 1 and 2 on trust and 3 on faith, and Omid made label 4 on trust.
fn new_study() -> Study {
  var study = study_after([
    "interview one {"a".repeat(100)}",
    "theme trust",
    "theme faith",
    "label one 0 10 trust",
    "label one 20 30 trust",
    "label one 25 40 faith",
  ])
  study.ok("omid", "label one 0 10 trust")
  study
}

test "a draft's merge counts overlapping passages once" {
  var study = new_study()
  expect study.send("sara", "draft merge trust faith into belief") == `{"step":1}`
  expect study.column("sara", "draft themes", "theme") == "belief"
  expect study.send("sara", "draft query belief") == `{"passages":2,"characters":30,"interviews":1}`
  expect study.column("sara", "themes", "characters") == "15 20"
}

test "a split's labels await review until they're assigned" {
  var study = new_study()
  study.ok("sara", "draft split trust into kin state")
  expect study.column("sara", "draft review", "label") == "1 2 4"
  study.ok("sara", "draft assign kin 1 4")
  expect study.column("sara", "draft review", "awaiting_review") == "[kin,state]"
  expect study.column("sara", "draft themes", "characters") == "15 10 0"
  expect study.send("sara", "draft")
    == `{"items":[{"step":1,"split":"trust","into":["kin","state"]},{"step":2,"assign":"kin","labels":[1,4]}]}`
}

test "nobody else can see a draft" {
  var study = new_study()
  for request in ["draft split trust into kin state", "draft assign kin 1 4"] {
    study.ok("sara", request)
  }

  var untouched = new_study()
  for request in [
    "draft", "draft themes", "draft labels", "review", "draft query kin", "theme kin", "discard",
  ] {
    expect study.send("omid", request) == untouched.send("omid", request)
  }

  expect study.column("sara", "draft", "step") == "1 2"
}

test "discarding a draft brings back the adopted scheme" {
  var study = new_study()
  study.ok("sara", "draft merge trust into faith")
  expect study.send("sara", "discard") == `{"discarded":1}`
  expect study.send("sara", "draft themes") == study.send("sara", "themes")
}

test "a step that makes no sense is refused, and isn't kept" {
  var study = new_study()
  study.ok("sara", "draft split trust into kin state")
  for (line, reason) in [
    ("merge kin state into both", "bad_request"),
    ("draft merge into both", "bad_request"),
    ("draft merge kin into kin", "bad_request"),
    ("draft merge kin kin into both", "bad_request"),
    ("draft merge trust faith into both", "not_found"),
    ("draft split faith into a", "bad_request"),
    ("draft split faith into a a", "bad_request"),
    ("draft split faith into faith a", "bad_request"),
    ("draft split faith into a b c d e f g h i j k", "too_large"),
    ("draft split kin into a b c d e f g h i j", "too_large"),
    ("draft assign kin", "bad_request"),
    ("draft assign kin 1 9", "not_found"),
    ("draft assign nope 1", "not_found"),
    ("draft assign faith 1", "conflict"),
    ("draft assign kin 3", "conflict"),
  ] {
    expect study.refusal("sara", line) == reason
  }

  expect study.column("sara", "draft", "step") == "1"
}

test "a draft has at most 100 merges and splits" {
  var study = study_after(["theme t0"])
  for number in 0..100 { study.ok("sara", "draft merge t{number} into t{number + 1}") }
  expect study.refusal("sara", "draft merge t100 into last") == "too_large"
}
