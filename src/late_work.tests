// What a draft and its commit make of labels that were made or changed while it was open.
import ./helpers/samples { split_trust, trust_study }
import ./helpers/study { Study }

// ## When a draft began

const reports_fourth = `{"changed":4,"awaiting_review":1,"needs_decision":[4],"defaulted":3}`
const defaults_all = `{"changed":4,"awaiting_review":0,"needs_decision":[],"defaulted":4}`

test "a colleague's label is still reported once the step before it is undone" {
  var study = trust_study(["theme famly", "draft merge famly into family"])
  study.ok("omid", "label m 55 66 trust")
  study.all_ok("sara", [split_trust, "undo 1"])
  expect study.send("sara", "commit otherwise personal") == reports_fourth
}

test "discard ends a draft, even one that has no steps left" {
  var study = trust_study(["draft split trust into persnal institutional"])
  study.ok("omid", "label m 55 66 trust")
  study.ok("sara", "undo 1")
  expect study.send("sara", "discard") == `{"discarded":0}`
  study.ok("sara", split_trust)
  expect study.send("sara", "commit otherwise personal") == defaults_all
}

test "a commit ends a draft in which a step was undone, and a refused request begins none" {
  var study =
    trust_study([split_trust, "undo 1", "theme famly", "draft merge famly into family", "commit"])
  for line in ["undo 1", "draft merge nothing into family"] {
    expect study.refusal("sara", line) == "not_found"
  }

  study.ok("omid", "label m 55 66 trust")
  study.ok("sara", split_trust)
  expect study.send("sara", "commit otherwise personal") == defaults_all
}

// ## Whether a decision stands

// The labels await reliance or doubt. Sara's draft splits reliance, and decides label 3.
fn study_with_exception() -> Study {
  trust_study([
    "draft split trust into reliance doubt",
    "commit",
    "draft split reliance into personal institutional",
    "draft assign institutional 3",
  ])
}

test "a decision stands after its coder's own assign agrees with it" {
  var study = study_with_exception()
  study.ok("sara", "assign reliance 1 2 3")
  expect study.column("sara", "draft review", "label") == "1 2"
  expect study.send("sara", "commit otherwise personal")
    == `{"changed":3,"awaiting_review":0,"needs_decision":[],"defaulted":2}`
  expect study.column("sara", "labels", "theme") == "personal personal institutional"
}

test "a colleague's assign is reported, even if the decision would fit it" {
  var study = study_with_exception()
  study.ok("omid", "assign reliance 1 2 3")
  expect study.send("sara", "commit otherwise personal")
    == `{"changed":3,"awaiting_review":3,"needs_decision":[1,2,3],"defaulted":0}`
}

test "a decision that its own coder has contradicted is reported" {
  var study = study_with_exception()
  study.ok("sara", "assign doubt 1 2 3")
  expect study.send("sara", "commit otherwise personal")
    == `{"changed":1,"awaiting_review":1,"needs_decision":[3],"defaulted":0}`
  expect study.column("sara", "review", "awaiting_review") == "[doubt,institutional]"
}

// The labels await personal, institutional or other, and Sara's draft decides all three.
fn study_with_decisions() -> Study {
  trust_study([
    "draft split trust into personal institutional other",
    "commit",
    "draft assign personal 1",
    "draft assign institutional 2 3",
  ])
}

test "decisions stand after a colleague renames a choice that they didn't take" {
  var study = study_with_decisions()
  study.all_ok("omid", ["draft merge other into misc", "commit"])
  expect study.send("sara", "commit") == `{"changed":3,"awaiting_review":0,"needs_decision":[]}`
  expect study.column("sara", "labels", "theme") == "personal institutional institutional"
}

test "a decision that a colleague has ruled out is reported, even if the draft has it twice" {
  var study = study_with_decisions()
  if each(false, true) { study.ok("sara", "draft assign institutional 2 3") }
  study.all_ok("omid", ["assign other 2", "draft split other into misc unsure", "commit"])

  expect study.send("sara", "commit") == `{"changed":3,"awaiting_review":1,"needs_decision":[2]}`
  expect study.column("sara", "review", "awaiting_review") == "[misc,unsure,institutional]"
}

test "only the merges and splits before a decision say whether it stands" {
  var study = study_with_decisions()
  study.all_ok("omid", ["assign other 2", "draft split other into misc unsure", "commit"])

  study.all_ok("sara", ["draft merge misc into institutional", "draft merge personal into kin"])

  expect study.send("sara", "commit").ends_with(`"needs_decision":[2]}`)
  expect study.column("sara", "labels", "theme") == "kin null institutional"
}

test "a dispute is reported to the commit that meets it, and a standing decision then settles it" {
  var study = study_with_decisions()
  study.ok("omid", "draft assign other 1")
  study.ok("sara", "assign personal 1")
  expect study.send("omid", "commit").ends_with(`"needs_decision":[1]}`)
  expect study.send("sara", "commit") == `{"changed":3,"awaiting_review":0,"needs_decision":[]}`
}
