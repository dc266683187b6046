// What a commit adopts, and when it's refused. Late labels and `otherwise` are tested in drafts/.
import sim
import ../helpers/model_study { Request }
import ../helpers/samples { split_trust, trust_and_faith_study, trust_study, two_label_study }
import ../helpers/study { Listed, Study, study_after }
import ../helpers/teams { Team, random_request }

test "a commit adopts what the draft showed, and reports the labeling that it hadn't decided" {
  var study = trust_and_faith_study()
  study.all_ok("sara", [
    "draft split trust into kin state",
    "draft assign kin 1 4",
    "draft merge faith into belief",
  ])
  study.all_ok("omid", ["label one 50 60 trust", "label one 70 80 faith", "unlabel 4"])
  preview = study.send("sara", "draft labels")

  expect study.send("sara", "commit") == `{"changed":5,"awaiting_review":2,"needs_decision":[5]}`
  expect study.send("omid", "labels") == preview
  expect study.column("omid", "labels", "theme") == "kin null belief null belief"
  expect study.column("omid", "themes", "theme") == "belief kin state"
  expect study.refusal("sara", "commit") == "not_found"
}

test "two drafts about different themes can both be committed" {
  var study = trust_and_faith_study()
  study.ok("sara", "draft split trust into kin state")
  study.all_ok("omid", ["draft merge faith into belief", "commit"])
  expect study.send("sara", "commit") == `{"changed":3,"awaiting_review":3,"needs_decision":[]}`
  expect study.column("sara", "themes", "theme") == "belief kin state"
}

// Checks a commit against the labels as they were when its draft began, and just before it.
fn check_commit(
  reply: Str,
  at_start: Map<Int, Listed>,
  before: Map<Int, Listed>,
  after: Map<Int, Listed>,
) {
  reported = json.parse(reply).at("needs_decision").list(f: id => id.int())
  expect after.keys() == before.keys()
  for id, now in after {
    was = before[id]
    expect Listed { ..now, themes: was.themes } == was

    // The order of a label's choices doesn't count as a change.
    is_late = at_start.get(id) is not some(first) or first.themes.sorted() != was.themes.sorted()
    if now.themes.size == 1 { expect not reported.has(id) }
    if now.themes.size > 1 and is_late { expect reported.has(id) }
  }
}

// The model only suggests the requests here. What's expected comes from the replies alone.
test "whatever two coders do, drafts stay private and commits lose nothing" {
  simulate(() => {
    var team = Team(), at_start = Map<Text, Map<Int, Listed>>()
    var before = team.study.listed("sara", "labels")
    for _ in 0..50 {
      (coder, other) = sim.one_of([("sara", "omid"), ("omid", "sara")])
      request = if Sim.below(8) == 0 {
        Request.commit([], none)
      } else {
        random_request(team.model, coder)
      }

      is_plain_commit = request is :commit(_, none)
      preview = if is_plain_commit { team.study.send(coder, "draft labels limit 200") } else { "" }
      other_view = team.study.send(other, "compare")

      reply = team.send(coder, request)
      after = team.study.listed(coder, "labels")
      scheme = team.study.column(coder, "themes", "theme")
      expect after.all((_, label) => label.themes.all(theme => scheme.contains(theme)))

      if reply.starts_with(`{"error"`) or request is :step(_) | :undo(_, _) | :discard {
        expect after == before and team.study.send(other, "compare") == other_view
      } else if request is :commit(_, _) {
        if is_plain_commit { expect team.study.send(coder, "labels limit 200") == preview }
        check_commit(reply, at_start.swap_remove(coder) else before, before, after)
      }

      if reply == `{"step":1}` and not at_start.has(coder) { at_start[coder] = before }
      if request is :discard { _ = at_start.swap_remove(coder) }
      before = after
    }
  })
}

// ## Names that a commit retires

test "a label on a theme that has just been split is refused" {
  var study = trust_and_faith_study()
  study.all_ok("sara", ["draft split trust into kin state", "commit"])
  expect study.send("omid", "label one 50 60 trust")
    == `{"error":"conflict","message":"sara has merged or split trust"}`
}

test "once two themes have swapped names, a repeated label is a new one with the new meaning" {
  var study = trust_study([
    "theme doubt",
    "draft merge trust into t",
    "draft merge doubt into trust",
    "draft merge t into doubt",
    "commit",
  ])
  expect study.send("omid", "label m 19 34 trust") == `{"label":4,"text":"I trust no bank"}`
  expect study.column("sara", "labels", "theme") == "doubt doubt doubt trust"
}

test "a colleague's rename of a theme that a draft names stops it until the step is undone" {
  var study = trust_study([split_trust])
  study.all_ok("omid", ["theme personal", "draft merge personal into private", "commit"])
  for line in ["commit", "commit pooling personal"] {
    expect study.refusal("sara", line) == "conflict"
  }

  study.all_ok("sara", ["undo 1", "draft split trust into private institutional"])
  expect study.send("sara", "commit") == `{"changed":3,"awaiting_review":3,"needs_decision":[]}`
}

test "a draft can't be used once a theme that it names is retired, even if the name comes back" {
  var study = trust_and_faith_study()
  study.ok("sara", each("draft split trust into kin state", "draft merge faith into trust"))
  study.all_ok("omid", ["draft merge trust into reliance", "commit", "theme trust"])
  for request in ["commit", "draft themes", "draft merge faith into belief"] {
    expect study.refusal("sara", request) == "conflict"
  }

  expect study.column("sara", "draft", "step") == "1"
}

// ## Names that a draft made up

fn Study.draft_split(edit self) {
  @all_ok("sara", [
    `interview m "I trust my mother. I don't trust the bank. I keep a diary."`,
    "theme trust",
    "label m 0 17 trust",
    "draft split trust into personal institutional",
    "draft assign personal 1",
  ])
}

fn study_with_split() -> Study {
  var study = study_after([])
  study.draft_split()
  study
}

// Sara's request has to be refused, with a message that has each of the names.
fn Study.expect_clash(edit self, line: Str, names: [Str]) {
  reply = @send("sara", line)
  expect reply.starts_with(`{"error":"conflict"`) and names.all(name => reply.contains(name))
}

const adopts_one = `{"changed":1,"awaiting_review":0,"needs_decision":[]}`

test "a commit only pools a colleague's new theme with the draft's if it's told to" {
  var study = study_with_split()
  study.all_ok("omid", ["theme personal", "label m 43 57 personal"])
  study.expect_clash("commit", ["personal"])
  expect study.send("sara", "draft themes")
    .contains(`{"theme":"personal","labels":2,"passages":2,"characters":31,`)
  expect study.refusal("sara", "commit pooling") == "bad_request"
  expect study.send("sara", "commit pooling personal") == adopts_one
}

test "a commit doesn't merge away a colleague's new theme" {
  var study = study_with_split()
  study.ok("sara", "draft merge personal into kin")
  study.all_ok("omid", ["theme personal", "label m 43 57 personal"])
  for request in ["commit", "commit pooling kin"] { study.expect_clash(request, ["personal"]) }
  study.all_ok("sara", ["undo 1 cascade", "draft split trust into close institutional"])
  expect study.send("sara", "commit") == `{"changed":1,"awaiting_review":1,"needs_decision":[]}`
  expect study.column("sara", "labels from 2", "theme") == "personal"
}

test "a name clashes however it was added, and a commit has to list every one that does" {
  var study = study_with_split()
  study.all_ok("omid", [
    "theme diary",
    "label m 43 57 diary",
    "draft merge diary into personal",
    "commit",
    "theme institutional",
  ])
  for request in ["commit", "commit pooling personal"] {
    study.expect_clash(request, ["personal", "institutional"])
  }

  expect study.send("sara", "commit pooling institutional personal trust") == adopts_one
}

test "a theme that was there before the step doesn't clash" {
  var study = study_after([])
  study.ok("omid", "theme personal")
  study.draft_split()
  expect study.send("sara", "commit") == adopts_one
}

test "a draft with a clash can be extended, and using the name again doesn't end the clash" {
  var study = study_with_split()
  study.ok(each("sara", "omid"), "theme personal")
  study.all_ok("sara", ["draft merge institutional into personal", "compare"])
  study.expect_clash("commit", ["personal"])
}

test "a clash is named even if the draft also has a theme that's been retired" {
  var study = study_with_split()
  study.all_ok("omid", ["draft merge trust into personal", "commit"])
  study.expect_clash("commit", ["personal"])
  study.expect_clash("commit pooling personal", ["trust"])
}

// The labels that have the theme or await it, or none if it isn't in the adopted scheme.
fn Study.labels_with(edit self, theme: Text) -> List<Int>? {
  if not @column("omid", "themes", "theme").split(' ').has(theme) { return none }
  @choices("omid", "").filter_map((id, themes) => if themes.has(theme) { id } else { none })
}

test "a commit leaves alone each theme that was added after its draft, unless it lists that theme" {
  simulate(() => {
    names: List<Text> = ["a", "b", "c", "d"]
    var study = two_label_study()
    for _ in 0..1 + Sim.below(4) {
      (theme, name) = (study.random_theme("sara", "draft"), sim.one_of(names))
      _ = study.send("sara", sim.one_of([
        "draft merge {theme} into {name}",
        "draft split {theme} into {name} {sim.one_of(names)}",
        "draft split {theme} into {name} {theme}x",
        "undo {2 + Sim.below(2)} cascade",
      ]))
    }

    added = names.filter(_ => Sim.below(2) == 0)
    for at, name in added {
      requests: List<Text> = if Sim.below(2) == 0 {
        ["theme {name}"]
      } else {
        ["theme own", "draft merge own into {name}", "commit"]
      }

      study.all_ok("omid", requests)
      if Sim.below(3) > 0 { study.ok("omid", "label one {at} 50 {name}") }
    }

    listed = names.filter(_ => Sim.below(3) == 0)
    unlisted = added.filter(name => not listed.has(name))
    var before = List<List<Int>?>()
    for name in unlisted { before.push(study.labels_with(name)) }
    _ = study.send(
      "sara",
      if listed.is_empty() { "commit" } else { "commit pooling {listed.join(" ")}" },
    )
    for at, name in unlisted { expect study.labels_with(name) == before[at] }

    // She's never locked out.
    if study.column("sara", "draft", "step").is_empty() { return }
    study.ok("sara", "commit pooling {names.join(" ")}")
  })
}
