// `commit otherwise THEME`. What it does with late labels is in late_labels.tests, and its
// restarts, races and faults are in main.tests.
import ../helpers/samples { split_trust, trust_study }

test "otherwise can't decide what an earlier commit left, without a draft" {
  var study = trust_study([split_trust, "draft assign institutional 3"])
  expect study.send("sara", "commit") == `{"changed":3,"awaiting_review":2,"needs_decision":[]}`
  expect study.refusal("sara", "commit otherwise personal") == "not_found"
  expect study.column("sara", "review", "label") == "1 2"
}

test "with any draft, otherwise also decides what an earlier commit left" {
  var study = trust_study([split_trust, "commit", "draft assign institutional 3"])
  expect study.send("sara", "commit otherwise personal")
    == `{"changed":3,"awaiting_review":0,"needs_decision":[],"defaulted":2}`
}

test "otherwise takes one theme of the draft's scheme and comes last, or nothing is committed" {
  var study = trust_study([split_trust])
  for (line, reason) in [
    ("commit otherwise trust", "not_found"),
    ("commit otherwise nothing", "not_found"),
    ("commit otherwise", "bad_request"),
    ("commit otherwise personal institutional", "bad_request"),
    ("commit otherwise personal pooling personal", "bad_request"),
    ("commit otherwise personal otherwise personal", "bad_request"),
    ("commit pooling otherwise personal", "bad_request"),
    ("commit pooling personal otherwise", "bad_request"),
    (`commit "otherwise" personal`, "bad_request"),
  ] {
    expect study.refusal("sara", line) == reason
  }

  expect study.column("sara", "draft", "step") == "1"
  expect study.send("sara", "themes").starts_with(`{"items":[{"theme":"trust","labels":3,`)
}

test "labels that don't have that choice go on waiting" {
  var study = trust_study([
    "theme family",
    "label m 11 17 family",
    split_trust,
    "draft split family into parents siblings",
  ])
  expect study.send("sara", "commit otherwise personal")
    == `{"changed":4,"awaiting_review":1,"needs_decision":[],"defaulted":3}`
  expect study.column("sara", "review", "label") == "4"
}

test "otherwise may assign no label" {
  var study = trust_study(["theme money", split_trust])
  expect study.send("sara", "commit otherwise money")
    == `{"changed":3,"awaiting_review":3,"needs_decision":[],"defaulted":0}`
}

test "otherwise can make two coders agree, and no assign can then change what it chose" {
  var study = trust_study([])
  study.all_ok("omid", ["label m 0 17 trust", "label m 36 53 trust"])
  study.all_ok("sara", ["label m 19 34 trust", split_trust])
  expect study.send("sara", "commit otherwise personal")
    == `{"changed":6,"awaiting_review":0,"needs_decision":[],"defaulted":6}`

  agreement = "agreement sara omid"
  expect study.column("sara", agreement, "theme") == "institutional personal"
  expect study.column("sara", agreement, "both") == "0 49"
  expect study.column("sara", agreement, "neither") == "67 18"
  expect study.column("sara", agreement, "kappa") == "null 1"
  for line in ["assign institutional 3", "draft assign institutional 3"] {
    expect study.refusal("sara", line) == "conflict"
  }
}

test "a clash refuses the commit before its theme is looked up" {
  var study = trust_study([split_trust])
  study.ok("omid", "theme personal")
  for theme in ["personal", "nothing"] {
    expect study.refusal("sara", "commit otherwise {theme}") == "conflict"
  }

  expect study.send("sara", "commit pooling personal otherwise personal")
    == `{"changed":3,"awaiting_review":0,"needs_decision":[],"defaulted":3}`
}

test "too many themes, or a retired one, refuse the commit before its theme is looked up" {
  var study = trust_study([split_trust])
  for number in 0..999 { study.ok("omid", "theme t{number}") }
  expect study.refusal("sara", "commit otherwise nothing") == "too_large"
  study.all_ok("omid", ["draft merge trust into t0", "commit"])
  expect study.refusal("sara", "commit otherwise nothing") == "conflict"
}

test "a label that ends with the theme that it had is defaulted, but not changed" {
  var study =
    trust_study([split_trust, "draft assign institutional 3", "draft merge personal into trust"])
  expect study.refusal("sara", "commit otherwise personal") == "not_found"
  expect study.send("sara", "commit otherwise trust")
    == `{"changed":1,"awaiting_review":0,"needs_decision":[],"defaulted":2}`
}

test "after pooling, a theme named otherwise needs quotes" {
  var study = trust_study(["draft split trust into otherwise personal", "theme otherwise"])
  expect study.refusal("sara", "commit pooling otherwise") == "bad_request"
  expect study.send("sara", `commit pooling "otherwise" otherwise otherwise`)
    == `{"changed":3,"awaiting_review":0,"needs_decision":[],"defaulted":3}`
}
