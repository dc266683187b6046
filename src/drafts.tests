// Adding steps, and what a draft then shows. Each part in drafts/ has tests of its own.
import ./helpers/samples { trust_and_faith_study }

test "a draft's merge counts overlapping passages once" {
  var study = trust_and_faith_study()
  expect study.send("sara", "draft merge trust faith into belief") == `{"step":1}`
  expect study.column("sara", "draft themes", "theme") == "belief"
  expect study.send("sara", "draft query belief")
    == `{"passages":2,"characters":30,"interviews":1,"awaiting_review":0}`
  expect study.column("sara", "themes", "characters") == "15 20"
}

test "a split's labels await review until they're assigned" {
  var study = trust_and_faith_study()
  study.ok("sara", "draft split trust into kin state")
  expect study.column("sara", "draft review", "label") == "1 2 4"
  study.ok("sara", "draft assign kin 1 4")
  expect study.column("sara", "draft review", "awaiting_review") == "[kin,state]"
  expect study.column("sara", "draft themes", "characters") == "15 10 0"
  expect study.send("sara", "draft")
    == `{"items":[{"step":1,"split":"trust","into":["kin","state"]},{"step":2,"assign":"kin","labels":[1,4]}]}`
}

test "discarding a draft brings back the adopted scheme" {
  var study = trust_and_faith_study()
  study.ok("sara", "draft merge trust into faith")
  expect study.send("sara", "discard") == `{"discarded":1}`
  expect study.send("sara", "draft themes") == study.send("sara", "themes")
}

test "a step that makes no sense is refused, and isn't kept" {
  var study = trust_and_faith_study()
  study.ok("sara", "draft split trust into kin state")
  for (line, reason) in [
    ("merge kin state into both", "bad_request"),
    ("draft merge into both", "bad_request"),
    ("draft merge kin into kin", "bad_request"),
    ("draft merge kin kin into both", "bad_request"),
    ("draft merge trust faith into both", "not_found"),
    ("draft split faith into a", "bad_request"),
    ("draft split faith into a a", "bad_request"),
    ("draft split faith into faith a", "bad_request"),
    ("draft split faith into a b c d e f g h i j k", "too_large"),
    ("draft split kin into a b c d e f g h i j", "too_large"),
    ("draft assign kin", "bad_request"),
    ("draft assign kin 1 9", "not_found"),
    ("draft assign nope 1", "not_found"),
    ("draft assign faith 1", "conflict"),
    ("draft assign kin 3", "conflict"),
  ] {
    expect study.refusal("sara", line) == reason
  }

  expect study.column("sara", "draft", "step") == "1"
}
