// These tests break each rule in `State.rules` on purpose, which the commands never do.

const span = Span { start: 0, end: 2 }

// Returns whether the rules allow this user's edit. Beforehand, Sara has label 1 on trust, and a
// draft of one step.
fn is_allowed(user: Str, make_edit: fn(edit State)) -> Bool {
  var before = State.new()
  before.add_interview("one", Interview("abc"))
  for theme in ["trust", "faith"] { before.add_theme(theme) }
  _ = before.add_label("sara", "one", span, "trust")
  _ = before.add_step("sara", :merge(["trust"], "faith"))

  var after = copy before, tx = saved_state.fake_tx(user, Moment.epoch())
  make_edit(edit after)
  saved_state.run_rules(before, after, edit tx)
  tx.broken_rule is none
}

test "an interview can't be changed" {
  expect not is_allowed("sara", state => state.interviews.put("one", Frozen.of(Interview("xyz"))))
}

test "a label can change its theme, but not its coder" {
  expect is_allowed("sara", state => state.labels.put(1, Label("sara", "one", span, "faith", 2)))
  expect not is_allowed(
    "sara",
    state => state.labels.put(1, Label("omid", "one", span, "trust", 2)),
  )
}

test "a label can't be left with a theme that isn't in the scheme" {
  expect is_allowed("sara", state => state.themes.remove("faith"))
  expect not is_allowed("sara", state => state.themes.remove("trust"))
  expect not is_allowed(
    "sara",
    state => state.labels.put(1, Label("sara", "one", span, "other", 2)),
  )
}

test "only its coder can add or remove a label" {
  user = each("sara", "omid", "")
  expect is_allowed(user, state => state.remove_label("sara", 1)) == (user == "sara")
  expect is_allowed(user, state => { _ = state.add_label("sara", "one", span, "faith") })
    == (user == "sara")
}

test "only its coder can add to a draft, or take from it" {
  user = each("sara", "omid", "")
  expect is_allowed(user, state => { _ = state.discard_draft("sara") }) == (user == "sara")
  expect is_allowed(user, state => { _ = state.add_step("sara", :merge(["faith"], "hope")) })
    == (user == "sara")
}
