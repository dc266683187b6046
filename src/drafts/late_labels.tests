// What a draft and its commit make of labels that were made or changed while it was open.
import json
import sim
import ../helpers/samples {
  split_request, split_trust, trust_and_faith_study, trust_study, two_label_study,
}
import ../helpers/study { Study }

// ## Labels that a colleague's commit changed

test "labels that were merged into a theme meanwhile need a decision when it's split" {
  var study = trust_and_faith_study()
  study.ok("sara", "draft split trust into kin state")
  study.all_ok("omid", ["draft merge faith trust into trust", "commit"])
  expect study.send("sara", "commit").ends_with(`"needs_decision":[3]}`)
}

test "a merge carries along the labels that a colleague has since merged into its source" {
  var study = trust_study(["theme doubt"])
  study.ok("omid", "label m 55 66 doubt")
  study.ok("sara", "draft merge trust into confidence")
  study.all_ok("omid", ["draft merge doubt into trust", "commit"])
  expect study.send("sara", "commit") == `{"changed":4,"awaiting_review":0,"needs_decision":[]}`
  expect study.column("sara", "labels", "theme") == "confidence confidence confidence confidence"
}

// ## When a draft began

const reports_fourth = `{"changed":4,"awaiting_review":1,"needs_decision":[4],"defaulted":3}`
const defaults_all = `{"changed":4,"awaiting_review":0,"needs_decision":[],"defaulted":4}`

test "a colleague's label is still reported once the step before it is undone" {
  var study = trust_study(["theme famly", "draft merge famly into family"])
  study.ok("omid", "label m 55 66 trust")
  study.all_ok("sara", [split_trust, "undo 1"])
  expect study.send("sara", "commit otherwise personal") == reports_fourth
}

test "discard ends a draft, even one that has no steps left" {
  var study = trust_study(["draft split trust into persnal institutional"])
  study.ok("omid", "label m 55 66 trust")
  study.ok("sara", "undo 1")
  expect study.send("sara", "discard") == `{"discarded":0}`
  study.ok("sara", split_trust)
  expect study.send("sara", "commit otherwise personal") == defaults_all
}

test "a commit ends a draft in which a step was undone, and a refused request begins none" {
  var study =
    trust_study([split_trust, "undo 1", "theme famly", "draft merge famly into family", "commit"])
  for line in ["undo 1", "draft merge nothing into family"] {
    expect study.refusal("sara", line) == "not_found"
  }

  study.ok("omid", "label m 55 66 trust")
  study.ok("sara", split_trust)
  expect study.send("sara", "commit otherwise personal") == defaults_all
}

// ## Whether a decision stands

test "a draft's decision doesn't overrule one that was made meanwhile" {
  var study = trust_and_faith_study()
  study.all_ok("sara", ["draft split trust into kin state", "commit", "draft assign kin 1 2 4"])
  study.all_ok("omid", ["assign state 4", "assign kin 2"])
  expect study.send("sara", "commit") == `{"changed":2,"awaiting_review":1,"needs_decision":[4]}`
  expect study.column("sara", "review", "awaiting_review") == "[state,kin]"
}

test "repeating a draft's decision doesn't overrule one that was made meanwhile" {
  var study = trust_and_faith_study()
  study.all_ok("sara", ["draft split trust into kin state", "commit", "draft assign kin 4"])
  study.ok("omid", "assign state 4")
  expect study.refusal("sara", each("draft assign kin 4", "draft assign kin 1 4")) == "conflict"
  expect study.send("sara", "commit").ends_with(`"needs_decision":[4]}`)
  study.ok("sara", "assign kin 4")
}

test "a draft can accept a decision that was made meanwhile, even if the themes have swapped names" {
  var study = trust_and_faith_study()
  study.all_ok("sara", ["draft split trust into kin state", "commit", "draft assign kin 4"])
  study.ok("omid", "assign state 4")
  study.all_ok("sara", [
    "draft merge kin into spare",
    "draft merge state into kin",
    "draft merge spare into state",
  ])
  expect study.refusal("sara", "draft assign state 4") == "conflict"
  study.ok("sara", "draft assign kin 4")
  expect study.send("sara", "commit").ends_with(`"needs_decision":[]}`)
}

test "a draft can repeat its decision if the label has changed, but still awaits that theme" {
  var study = trust_and_faith_study()
  study.all_ok("sara", ["draft split trust into kin state", "commit", "draft assign kin 4"])
  study.all_ok("omid", ["draft merge state into nation", "commit"])
  study.all_ok("sara", ["draft assign kin 4", "commit"])
  expect study.column("sara", "labels from 4", "theme") == "kin"
}

test "a commit that only reorders a label's choices doesn't undo a colleague's decision on it" {
  var study = trust_and_faith_study()
  study.all_ok("sara", ["draft split trust into kin state", "commit", "draft assign kin 1"])
  study.ok("omid", "draft merge kin faith into kin")
  preview = study.send("omid", "draft labels")
  expect study.send("omid", "commit") == `{"changed":1,"awaiting_review":3,"needs_decision":[]}`
  expect study.send("omid", "labels") == preview
  expect study.send("sara", "commit") == `{"changed":1,"awaiting_review":2,"needs_decision":[]}`
}

// The labels await reliance or doubt. Sara's draft splits reliance, and decides label 3.
fn study_with_exception() -> Study {
  trust_study([
    "draft split trust into reliance doubt",
    "commit",
    "draft split reliance into personal institutional",
    "draft assign institutional 3",
  ])
}

test "a decision stands after its coder's own assign agrees with it" {
  var study = study_with_exception()
  study.ok("sara", "assign reliance 1 2 3")
  expect study.column("sara", "draft review", "label") == "1 2"
  expect study.send("sara", "commit otherwise personal")
    == `{"changed":3,"awaiting_review":0,"needs_decision":[],"defaulted":2}`
  expect study.column("sara", "labels", "theme") == "personal personal institutional"
}

test "a colleague's assign is reported, even if the decision would fit it" {
  var study = study_with_exception()
  study.ok("omid", "assign reliance 1 2 3")
  expect study.send("sara", "commit otherwise personal")
    == `{"changed":3,"awaiting_review":3,"needs_decision":[1,2,3],"defaulted":0}`
}

test "a decision that its own coder has contradicted is reported" {
  var study = study_with_exception()
  study.ok("sara", "assign doubt 1 2 3")
  expect study.send("sara", "commit otherwise personal")
    == `{"changed":1,"awaiting_review":1,"needs_decision":[3],"defaulted":0}`
  expect study.column("sara", "review", "awaiting_review") == "[doubt,institutional]"
}

// The labels await personal, institutional or other, and Sara's draft decides all three.
fn study_with_decisions() -> Study {
  trust_study([
    "draft split trust into personal institutional other",
    "commit",
    "draft assign personal 1",
    "draft assign institutional 2 3",
  ])
}

test "decisions stand after a colleague renames a choice that they didn't take" {
  var study = study_with_decisions()
  study.all_ok("omid", ["draft merge other into misc", "commit"])
  expect study.send("sara", "commit") == `{"changed":3,"awaiting_review":0,"needs_decision":[]}`
  expect study.column("sara", "labels", "theme") == "personal institutional institutional"
}

test "a decision that a colleague has ruled out is reported, even if the draft has it twice" {
  var study = study_with_decisions()
  if each(false, true) { study.ok("sara", "draft assign institutional 2 3") }
  study.all_ok("omid", ["assign other 2", "draft split other into misc unsure", "commit"])

  expect study.send("sara", "commit") == `{"changed":3,"awaiting_review":1,"needs_decision":[2]}`
  expect study.column("sara", "review", "awaiting_review") == "[misc,unsure,institutional]"
}

test "only the merges and splits before a decision say whether it stands" {
  var study = study_with_decisions()
  study.all_ok("omid", ["assign other 2", "draft split other into misc unsure", "commit"])

  study.all_ok("sara", ["draft merge misc into institutional", "draft merge personal into kin"])

  expect study.send("sara", "commit").ends_with(`"needs_decision":[2]}`)
  expect study.column("sara", "labels", "theme") == "kin null institutional"
}

test "a dispute is reported to the commit that meets it, and a standing decision then settles it" {
  var study = study_with_decisions()
  study.ok("omid", "draft assign other 1")
  study.ok("sara", "assign personal 1")
  expect study.send("omid", "commit").ends_with(`"needs_decision":[1]}`)
  expect study.send("sara", "commit") == `{"changed":3,"awaiting_review":0,"needs_decision":[]}`
}

// ## Which late labels `otherwise` assigns

test "a colleague's new label is reported, and the coder's own is assigned" {
  var study = trust_study([split_trust, "label m 2 7 trust"])
  study.ok("omid", "label m 36 53 trust")
  expect study.send("sara", "commit otherwise personal")
    == `{"changed":5,"awaiting_review":1,"needs_decision":[5],"defaulted":4}`
  study.ok("omid", "assign institutional 5")
}

test "a colleague's contrary decision is reported, whoever's label it is" {
  id = each(1, 2)
  var study = trust_study([split_trust, "commit", "draft assign personal {id}"])
  study.ok("omid", "assign institutional {id}")
  expect study.send("sara", "commit otherwise {each("personal", "institutional")}")
    == "\{\"changed\":3,\"awaiting_review\":1,\"needs_decision\":[{id}],\"defaulted\":2}"
  expect study.column("sara", "review", "awaiting_review") == "[institutional,personal]"
}

test "what counts is who changed the label, and not who made it" {
  var study = trust_study([
    split_trust,
    "commit",
    "draft split personal into kin friends",
    "assign personal 2",
  ])
  study.ok("omid", "assign personal 1")
  expect study.send("sara", "commit otherwise kin")
    == `{"changed":3,"awaiting_review":1,"needs_decision":[1],"defaulted":2}`
}

test "a label that a colleague merged into the split theme is reported" {
  var study = trust_study(["theme family", "label m 11 17 family", split_trust])
  study.all_ok("omid", ["draft merge family into trust", "commit"])
  expect study.send("sara", "commit otherwise personal")
    == `{"changed":4,"awaiting_review":1,"needs_decision":[4],"defaulted":3}`
}

test "a colleague's contrary decision isn't overruled once the coder has refined it" {
  var study = trust_study([split_trust, "commit", "draft assign personal 3"])
  study.all_ok("omid", [
    "assign institutional 3",
    "draft split institutional into bank state",
    "commit",
  ])

  study.all_ok("sara", ["assign bank 3", "assign personal 1 2"])
  expect study.send("sara", "commit otherwise personal")
    == `{"changed":1,"awaiting_review":1,"needs_decision":[3],"defaulted":0}`
}

test "another draft's earlier decision doesn't overrule what otherwise assigned" {
  var study = trust_study([split_trust, "commit", "draft assign institutional 3"])
  study.ok("omid", "draft assign institutional 2")
  study.ok("sara", "commit otherwise personal")
  expect study.send("omid", "commit") == `{"changed":1,"awaiting_review":1,"needs_decision":[2]}`
}

// ## A draft and a colleague at random

// These say what the two must never do to each other. They go by the replies alone, since a model
// of the rules would share the rules' mistakes.

test "a commit that would recode a label keeps what the label had, and reports it" {
  simulate(() => {
    var study = two_label_study()
    study.all_ok("sara", [split_request("t", 2), "commit"])
    for _ in 0..12 {
      theme = study.random_theme("sara", "draft")
      match Sim.below(10) {
        0 => _ = study.send("sara", split_request(theme, 2))
        1 => study.ok("sara", "draft merge {theme} into {theme}x")
        2 => _ = study.send("sara", "undo {1 + Sim.below(3)} cascade")
        3 | 4 => study.decide_at_random("omid", "")
        else => study.decide_at_random("sara", "draft")
      }
    }

    if study.column("sara", "draft", "step").is_empty() { return }
    before = study.choices("omid", "")
    reported = json.parse(study.send("sara", "commit")).at("needs_decision").list(f: id => id.int())
    for id, themes in study.choices("omid", "") {
      inherited = themes.filter(theme => before[id].any(had => theme.starts_with(had)))
      expect not inherited.is_empty()
      expect inherited == themes or reported.has(id)
    }
  })
}

test "otherwise only picks among a label's choices, and hides nothing that a colleague did" {
  simulate(() => {
    var study = two_label_study()
    study.all_ok("sara", [split_request("t", 2), "commit"])
    study.decide_at_random("sara", "draft")
    for turn in 0..Sim.below(8) {
      (drafted, adopted) = (study.random_theme("sara", "draft"), study.random_theme("omid", ""))
      match Sim.below(6) {
        0 | 1 => _ = study.send("sara", split_request(drafted, 2))
        2 => study.ok("omid", "label one {turn} 50 {adopted}")
        3 | 4 => study.decide_at_random("omid", "")
        else => study.decide_at_random("sara", "draft")
      }
    }

    var without = copy study
    theme = study.random_theme("sara", "draft")
    reported =
      json.parse(without.send("sara", "commit")).at("needs_decision").list(f: id => id.int())
    reply = json.parse(study.send("sara", "commit otherwise {theme}"))
    expect reply.at("needs_decision").list(f: id => id.int()) == reported

    after = study.choices("omid", "")
    for id, choices in without.choices("omid", "") {
      expect after[id]
        == if choices.has(theme) and not reported.has(id) { [theme] } else { choices }
    }
  })
}

test "whatever is undone, otherwise spares just what a colleague did while the draft was open" {
  simulate(() => {
    var study = two_label_study(), is_open = false, his = Set<Int>()
    study.all_ok("sara", [split_request("t", 2), "commit"])
    for turn in 0..Sim.below(16) {
      (drafted, adopted) = (study.random_theme("sara", "draft"), study.random_theme("omid", ""))
      before = study.choices("omid", "")
      match Sim.below(12) {
        0..=2 => _ = study.send("sara", split_request(drafted, 2))
        3 => study.decide_at_random("sara", "draft")
        4..=6 => _ = study.send("sara", "undo {1 + Sim.below(2)} cascade")
        7..=9 => study.ok("omid", "label one {turn} 50 {adopted}")
        10 => study.decide_at_random("omid", "")
        else => {
          study.ok("sara", "discard")
          is_open = false
          his = Set()
        }
      }

      if not study.column("sara", "draft", "step").is_empty() { is_open = true }
      for id, themes in study.choices("omid", "") {
        if is_open and before.get(id) != themes { his.add(id) }
      }
    }

    theme = study.random_theme("sara", "draft")
    study.decide_at_random("sara", "draft")
    _ = study.send("sara", split_request(theme, 2))
    (shown, rest) = (study.choices("sara", "draft"), study.random_theme("sara", "draft"))
    reply = json.parse(study.send("sara", "commit otherwise {rest}"))
    expect reply.at("needs_decision").list(f: id => id.int())
      == shown.keys().filter(id => his.has(id) and shown[id].size > 1)
    for id, themes in study.choices("omid", "") {
      expect themes == if shown[id].has(rest) and not his.has(id) { [rest] } else { shown[id] }
    }
  })
}

test "a decision is adopted unless it's been ruled out or a colleague has settled its label" {
  simulate(() => {
    var study = two_label_study(), chosen = Map<Int, Text>(), settled_by_omid = Set<Int>()
    study.all_ok("sara", [split_request("t", 4), "commit"])
    study.ok("sara", split_request("t0", 2))
    for id in [1, 2] {
      chosen[id] = sim.one_of(study.choices("sara", "draft")[id])
      for _ in 0..=Sim.below(2) { study.ok("sara", "draft assign {chosen[id]} {id}") }
    }

    for _ in 0..Sim.below(5) {
      (coder, theme) = (sim.one_of(["sara", "omid"]), study.random_theme("omid", ""))
      before = study.choices("omid", "")
      is_in_her_draft = theme == "t0" or chosen.values().has(theme)
      if coder == "sara" or is_in_her_draft {
        study.decide_at_random(coder, "")
      } else {
        study.ok("omid", sim.one_of([split_request(theme, 2), "draft merge {theme} into {theme}x"]))
        study.ok("omid", "commit")
      }

      for id, themes in study.choices("omid", "") {
        if themes == before[id] { continue }
        if coder == "omid" and themes.size == 1 {
          settled_by_omid.add(id)
        } else {
          settled_by_omid.swap_remove(id)
        }
      }
    }

    (adopted, shown) = (study.choices("omid", ""), study.choices("sara", "draft"))
    var with_rest = copy study
    with_rest.ok("sara", "commit otherwise {study.random_theme("sara", "draft")}")
    reported = json.parse(study.send("sara", "commit")).at("needs_decision").list(f: id => id.int())
    expect study.choices("omid", "") == shown
    for id, theme in chosen {
      is_possible = adopted[id].any(had => theme.starts_with(had))
      if adopted[id] == [theme] or (is_possible and not settled_by_omid.has(id)) {
        expect shown[id] == [theme] and with_rest.choices("omid", "")[id] == [theme]
      } else {
        expect shown[id].has(theme) and reported.has(id)
      }
    }
  })
}
