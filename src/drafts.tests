import ./helpers/samples { split_trust, trust_and_faith_study, trust_study }
import ./helpers/study { Study, study_after }

test "a draft's merge counts overlapping passages once" {
  var study = trust_and_faith_study()
  expect study.send("sara", "draft merge trust faith into belief") == `{"step":1}`
  expect study.column("sara", "draft themes", "theme") == "belief"
  expect study.send("sara", "draft query belief")
    == `{"passages":2,"characters":30,"interviews":1,"awaiting_review":0}`
  expect study.column("sara", "themes", "characters") == "15 20"
}

test "a split's labels await review until they're assigned" {
  var study = trust_and_faith_study()
  study.ok("sara", "draft split trust into kin state")
  expect study.column("sara", "draft review", "label") == "1 2 4"
  study.ok("sara", "draft assign kin 1 4")
  expect study.column("sara", "draft review", "awaiting_review") == "[kin,state]"
  expect study.column("sara", "draft themes", "characters") == "15 10 0"
  expect study.send("sara", "draft")
    == `{"items":[{"step":1,"split":"trust","into":["kin","state"]},{"step":2,"assign":"kin","labels":[1,4]}]}`
}

test "nobody else can see a draft" {
  var study = trust_and_faith_study()
  study.all_ok("sara", ["draft split trust into kin state", "draft assign kin 1 4"])

  var untouched = trust_and_faith_study()
  for request in [
    "draft", "draft themes", "draft labels", "review", "draft query kin", "theme kin", "discard",
  ] {
    expect study.send("omid", request) == untouched.send("omid", request)
  }

  expect study.column("sara", "draft", "step") == "1 2"
}

test "discarding a draft brings back the adopted scheme" {
  var study = trust_and_faith_study()
  study.ok("sara", "draft merge trust into faith")
  expect study.send("sara", "discard") == `{"discarded":1}`
  expect study.send("sara", "draft themes") == study.send("sara", "themes")
}

test "a step that makes no sense is refused, and isn't kept" {
  var study = trust_and_faith_study()
  study.ok("sara", "draft split trust into kin state")
  for (line, reason) in [
    ("merge kin state into both", "bad_request"),
    ("draft merge into both", "bad_request"),
    ("draft merge kin into kin", "bad_request"),
    ("draft merge kin kin into both", "bad_request"),
    ("draft merge trust faith into both", "not_found"),
    ("draft split faith into a", "bad_request"),
    ("draft split faith into a a", "bad_request"),
    ("draft split faith into faith a", "bad_request"),
    ("draft split faith into a b c d e f g h i j k", "too_large"),
    ("draft split kin into a b c d e f g h i j", "too_large"),
    ("draft assign kin", "bad_request"),
    ("draft assign kin 1 9", "not_found"),
    ("draft assign nope 1", "not_found"),
    ("draft assign faith 1", "conflict"),
    ("draft assign kin 3", "conflict"),
  ] {
    expect study.refusal("sara", line) == reason
  }

  expect study.column("sara", "draft", "step") == "1"
}

test "a split can leave a label ten choices, and a part that it already awaits counts once" {
  var study = trust_and_faith_study()
  study.ok("sara", "draft split trust into kin state")
  study.ok(
    "sara",
    each("draft split kin into a b c d e f g h i", "draft split kin into state a b c d e f g h i"),
  )
  expect study.column("sara", "draft review limit 1", "awaiting_review")
    == "[state,a,b,c,d,e,f,g,h,i]"
}

test "a draft has at most 100 merges and splits" {
  var study = study_after(["theme t0"])
  for number in 0..100 { study.ok("sara", "draft merge t{number} into t{number + 1}") }
  expect study.refusal("sara", "draft merge t100 into last") == "too_large"
}

// ## Committing

test "a commit adopts what the draft showed, and reports the labeling that it hadn't decided" {
  var study = trust_and_faith_study()
  study.all_ok("sara", [
    "draft split trust into kin state",
    "draft assign kin 1 4",
    "draft merge faith into belief",
  ])
  study.all_ok("omid", ["label one 50 60 trust", "label one 70 80 faith", "unlabel 4"])
  preview = study.send("sara", "draft labels")

  expect study.send("sara", "commit") == `{"changed":5,"awaiting_review":2,"needs_decision":[5]}`
  expect study.send("omid", "labels") == preview
  expect study.column("omid", "labels", "theme") == "kin null belief null belief"
  expect study.column("omid", "themes", "theme") == "belief kin state"
  expect study.refusal("sara", "commit") == "not_found"
}

test "a label on a theme that has just been split is refused" {
  var study = trust_and_faith_study()
  study.all_ok("sara", ["draft split trust into kin state", "commit"])
  expect study.send("omid", "label one 50 60 trust")
    == `{"error":"conflict","message":"sara has merged or split trust"}`
}

test "the first decision on a label stands, and a refused one decides none of its labels" {
  var study = trust_and_faith_study()
  study.all_ok("sara", ["draft split trust into kin state", "commit"])
  expect study.send("omid", "assign kin 4") == `{"assigned":[4]}`
  expect study.refusal("sara", "assign state 1 4") == "conflict"
  expect study.column("sara", "review", "label") == "1 2"
}

test "a label that a late decision leaves with 11 choices only holds up a split of one of them" {
  var study = trust_and_faith_study()
  study.all_ok("sara", ["draft split trust into kin state", "commit", "draft assign kin 1"])
  study.all_ok("omid", [
    "assign state 1",
    "assign kin 2 4",
    "draft split state into a b c d e f g h i j",
    "commit",
  ])
  expect study.send("sara", "commit").ends_with(`"needs_decision":[1]}`)
  expect study.column("sara", "review", "awaiting_review") == "[a,b,c,d,e,f,g,h,i,j,kin]"

  study.all_ok("omid", ["draft merge faith into belief", "commit", "draft split belief into x y"])
  expect study.refusal("omid", "draft split a into p q") == "too_large"
}

test "a late label that two splits leave with 11 choices can be decided, or else is reported" {
  var study = trust_and_faith_study()
  study.all_ok("sara", [
    "draft split trust into a b c d e f",
    "draft assign a 1 2 4",
    "draft split a into g h i j k l",
  ])
  study.all_ok("omid", ["label one 50 60 trust", "label one 70 80 trust"])
  study.ok("sara", "draft assign b 5")
  expect study.send("sara", "commit") == `{"changed":5,"awaiting_review":4,"needs_decision":[6]}`
  expect study.column("omid", "review from 6", "awaiting_review") == "[b,c,d,e,f,g,h,i,j,k,l]"
}

test "a draft that a colleague's themes take past 1,000 can be committed once it merges some" {
  var study = study_after([])
  for number in 0..998 { study.ok("sara", "theme t{number}") }
  study.ok("sara", "draft split t0 into a b c")
  study.all_ok("omid", ["theme late", "theme later"])
  for merge in ["draft merge t1 into a", "draft merge t2 into a"] {
    expect study.refusal("sara", "commit") == "too_large"
    study.all_ok("sara", ["draft themes", merge])
  }

  study.ok("sara", "commit")
}

test "two drafts about different themes can both be committed" {
  var study = trust_and_faith_study()
  study.ok("sara", "draft split trust into kin state")
  study.all_ok("omid", ["draft merge faith into belief", "commit"])
  expect study.send("sara", "commit") == `{"changed":3,"awaiting_review":3,"needs_decision":[]}`
  expect study.column("sara", "themes", "theme") == "belief kin state"
}

test "once two themes have swapped names, a repeated label is a new one with the new meaning" {
  var study = trust_study([
    "theme doubt",
    "draft merge trust into t",
    "draft merge doubt into trust",
    "draft merge t into doubt",
    "commit",
  ])
  expect study.send("omid", "label m 19 34 trust") == `{"label":4,"text":"I trust no bank"}`
  expect study.column("sara", "labels", "theme") == "doubt doubt doubt trust"
}

test "a colleague's rename of a theme that a draft names stops it until the step is undone" {
  var study = trust_study([split_trust])
  study.all_ok("omid", ["theme personal", "draft merge personal into private", "commit"])
  for line in ["commit", "commit pooling personal"] {
    expect study.refusal("sara", line) == "conflict"
  }

  study.all_ok("sara", ["undo 1", "draft split trust into private institutional"])
  expect study.send("sara", "commit") == `{"changed":3,"awaiting_review":3,"needs_decision":[]}`
}

test "a draft can't be used once a theme that it names is retired, even if the name comes back" {
  var study = trust_and_faith_study()
  study.ok("sara", each("draft split trust into kin state", "draft merge faith into trust"))
  study.all_ok("omid", ["draft merge trust into reliance", "commit", "theme trust"])
  for request in ["commit", "draft themes", "draft merge faith into belief"] {
    expect study.refusal("sara", request) == "conflict"
  }

  expect study.column("sara", "draft", "step") == "1"
}

// ## Names that a draft made up

fn Study.draft_split(edit self) {
  @all_ok("sara", [
    `interview m "I trust my mother. I don't trust the bank. I keep a diary."`,
    "theme trust",
    "label m 0 17 trust",
    "draft split trust into personal institutional",
    "draft assign personal 1",
  ])
}

fn study_with_split() -> Study {
  var study = study_after([])
  study.draft_split()
  study
}

// Sara's request has to be refused, with a message that has each of the names.
fn Study.expect_clash(edit self, line: Str, names: [Str]) {
  reply = @send("sara", line)
  expect reply.starts_with(`{"error":"conflict"`) and names.all(name => reply.contains(name))
}

const adopts_one = `{"changed":1,"awaiting_review":0,"needs_decision":[]}`

test "a commit only pools a colleague's new theme with the draft's if it's told to" {
  var study = study_with_split()
  study.all_ok("omid", ["theme personal", "label m 43 57 personal"])
  study.expect_clash("commit", ["personal"])
  expect study.send("sara", "draft themes")
    .contains(`{"theme":"personal","labels":2,"passages":2,"characters":31,`)
  expect study.refusal("sara", "commit pooling") == "bad_request"
  expect study.send("sara", "commit pooling personal") == adopts_one
}

test "a commit doesn't merge away a colleague's new theme" {
  var study = study_with_split()
  study.ok("sara", "draft merge personal into kin")
  study.all_ok("omid", ["theme personal", "label m 43 57 personal"])
  for request in ["commit", "commit pooling kin"] { study.expect_clash(request, ["personal"]) }
  study.all_ok("sara", ["undo 1 cascade", "draft split trust into close institutional"])
  expect study.send("sara", "commit") == `{"changed":1,"awaiting_review":1,"needs_decision":[]}`
  expect study.column("sara", "labels from 2", "theme") == "personal"
}

test "a name clashes however it was added, and a commit has to list every one that does" {
  var study = study_with_split()
  study.all_ok("omid", [
    "theme diary",
    "label m 43 57 diary",
    "draft merge diary into personal",
    "commit",
    "theme institutional",
  ])
  for request in ["commit", "commit pooling personal"] {
    study.expect_clash(request, ["personal", "institutional"])
  }

  expect study.send("sara", "commit pooling institutional personal trust") == adopts_one
}

test "a theme that was there before the step doesn't clash" {
  var study = study_after([])
  study.ok("omid", "theme personal")
  study.draft_split()
  expect study.send("sara", "commit") == adopts_one
}

test "a draft with a clash can be extended, and using the name again doesn't end the clash" {
  var study = study_with_split()
  study.ok(each("sara", "omid"), "theme personal")
  study.all_ok("sara", ["draft merge institutional into personal", "compare"])
  study.expect_clash("commit", ["personal"])
}

test "a clash is named even if the draft also has a theme that's been retired" {
  var study = study_with_split()
  study.all_ok("omid", ["draft merge trust into personal", "commit"])
  study.expect_clash("commit", ["personal"])
  study.expect_clash("commit pooling personal", ["trust"])
}

// ## Undoing

test "undoing a choice puts its labels back in review" {
  var study = trust_and_faith_study()
  study.all_ok("sara", [
    "draft split trust into kin state",
    "draft assign kin 1",
    "draft assign kin 2",
  ])
  expect study.refusal("omid", "undo 2") == "not_found"
  expect study.send("sara", "undo 2") == `{"undone":[2]}`
  expect study.column("sara", "draft review", "label") == "1 4"
}

test "one decision is corrected by undoing its whole step, whose number is then used again" {
  var study = trust_study([split_trust, "draft assign personal 1 2 3"])
  expect study.refusal("sara", "draft assign institutional 3") == "conflict"
  study.ok("sara", "undo 2")
  expect study.send("sara", "draft assign institutional 3") == `{"step":2}`
  expect study.column("sara", "draft review", "label") == "1 2"
}

test "the steps that build on a split go with it, but only when that's asked for" {
  var study = trust_and_faith_study()
  study.all_ok("sara", [
    "draft split trust into kin state",
    "draft merge faith into belief",
    "draft merge kin into family",
    "draft assign family 1",
  ])
  expect study.refusal("sara", "undo 1") == "conflict"
  expect study.send("sara", "undo 1 cascade") == `{"undone":[1,3,4]}`
  expect study.column("sara", "draft labels", "theme") == "trust trust belief trust"
}

test "undoing a step that conflicts with a commit saves the rest of the draft" {
  var study = trust_and_faith_study()
  study.all_ok("sara", [
    "draft merge faith into belief",
    "draft split trust into kin state",
    "draft assign kin 1 2 4",
  ])
  study.all_ok("omid", ["draft merge faith into religion", "commit"])
  expect study.refusal("sara", "commit") == "conflict"
  study.all_ok("sara", ["undo 1", "commit"])
  expect study.column("sara", "labels", "theme") == "kin kin religion kin"
}
