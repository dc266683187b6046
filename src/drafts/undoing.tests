// `undo`. That it never moves a draft's beginning is tested in late_labels.tests.
import ../helpers/samples { split_trust, trust_and_faith_study, trust_study }

test "undoing a choice puts its labels back in review" {
  var study = trust_and_faith_study()
  study.all_ok("sara", [
    "draft split trust into kin state",
    "draft assign kin 1",
    "draft assign kin 2",
  ])
  expect study.refusal("omid", "undo 2") == "not_found"
  expect study.send("sara", "undo 2") == `{"undone":[2]}`
  expect study.column("sara", "draft review", "label") == "1 4"
}

test "one decision is corrected by undoing its whole step, whose number is then used again" {
  var study = trust_study([split_trust, "draft assign personal 1 2 3"])
  expect study.refusal("sara", "draft assign institutional 3") == "conflict"
  study.ok("sara", "undo 2")
  expect study.send("sara", "draft assign institutional 3") == `{"step":2}`
  expect study.column("sara", "draft review", "label") == "1 2"
}

test "the steps that build on a split go with it, but only when that's asked for" {
  var study = trust_and_faith_study()
  study.all_ok("sara", [
    "draft split trust into kin state",
    "draft merge faith into belief",
    "draft merge kin into family",
    "draft assign family 1",
  ])
  expect study.refusal("sara", "undo 1") == "conflict"
  expect study.send("sara", "undo 1 cascade") == `{"undone":[1,3,4]}`
  expect study.column("sara", "draft labels", "theme") == "trust trust belief trust"
}

test "undoing a step that conflicts with a commit saves the rest of the draft" {
  var study = trust_and_faith_study()
  study.all_ok("sara", [
    "draft merge faith into belief",
    "draft split trust into kin state",
    "draft assign kin 1 2 4",
  ])
  study.all_ok("omid", ["draft merge faith into religion", "commit"])
  expect study.refusal("sara", "commit") == "conflict"
  study.all_ok("sara", ["undo 1", "commit"])
  expect study.column("sara", "labels", "theme") == "kin kin religion kin"
}
