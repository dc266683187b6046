// These tests start from data that an earlier release saved, which no command can make now.
import ./helpers/study { Study, study_with }

const span = Span { start: 0, end: 2 }

// Saves a label as a new revision, with none of a command's checks.
fn State.put_label(edit self, id: LabelId, coder: Name, passage: Span, theme: Name) {
  @revision += 1
  @labels.put(id, Label(coder, "one", passage, theme, @revision))
}

test "a late change that an earlier release saved may be a colleague's, so otherwise reports it" {
  var state = State.new(), label = Label("sara", "one", span, "trust", 1)
  state.add_theme("trust")
  _ = state.add_step("sara", :split("trust", ["kin", "state"]))
  label.changed_by = none
  state.revision = 1
  state.labels.put(1, label)
  expect state.commit("sara", [], "kin").needs_decision == [1]
}

test "a draft that an earlier release saved began at its earliest step, even once that's undone" {
  var state = State.new()
  state.add_theme("trust")
  state.put_label(1, "omid", span, "trust")
  state.steps.put(("sara", 2), Step { action: :merge(["trust"], "faith"), made_at: 1 })
  state.put_label(2, "omid", span, "trust")

  if each(false, true) { _ = state.add_step("sara", :merge(["faith"], "hope")) }
  _ = state.undo("sara", 2, true)
  _ = state.add_step("sara", :split("trust", ["kin", "state"]))
  expect state.commit("sara", [], "kin").needs_decision == [2]
}

// ## Names that were saved with hidden marks

const twin = `"اعتماد\u200f"`

// It has the twin beside اعتماد, an interview with a mark, and a part with one in Sara's draft.
fn earlier_study() -> Study {
  var state = State.new()
  state.interviews.put("\u{feff}m", Frozen.of(Interview("abc")))
  for theme in ["اعتماد", "اعتماد\u{200f}", "trust"] { state.themes.put(theme, Theme {}) }
  state.steps.put(("sara", 1), Step { action: :split("trust", ["a", "b\u{200e}"]), made_at: 0 })
  study_with(state)
}

test "a saved twin can be labeled with, queried and merged away, but not brought back" {
  var study = earlier_study()
  study.ok("omid", "label \u{feff}m 0 2 {twin}")
  expect study.send("omid", "query {twin} in \u{feff}m").starts_with(`{"passages":1,`)
  for line in ["theme {twin}", "interview \u{feff}m x"] {
    expect study.refusal("omid", line) == "exists"
  }

  study.all_ok("omid", ["draft merge {twin} into اعتماد", "commit"])
  expect study.column("omid", "labels", "theme") == "اعتماد"
  for line in ["theme {twin}", "draft merge trust into {twin}"] {
    expect study.refusal("omid", line) == "bad_request"
  }
}

test "a saved twin can be a merge's result or a split's part" {
  var study = earlier_study()
  study.ok("omid", each("draft merge trust into {twin}", "draft split trust into a {twin}"))
  study.ok("omid", "commit")
}

test "a name that's saved in a draft keeps working there, and is new to everyone else" {
  var study = earlier_study()
  for line in [`theme "b\u200e"`, `draft merge trust into "b\u200e"`] {
    expect study.refusal("omid", line) == "bad_request"
  }

  study.all_ok("sara", [`draft merge a into "b\u200e"`, "commit", `label "\ufeffm" 0 1 "b\u200e"`])
}
