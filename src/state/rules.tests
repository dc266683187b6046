// These tests break each rule in `State.rules` on purpose, which no command can do.

// Returns the error for the rule that this user's edit breaks, or none. Beforehand, Sara has label
// 1 on trust, and a draft of one step.
fn broken_rule(user: Str, make_edit: fn(edit State)) -> Text? {
  var before = State.new()
  before.add_interview("one", Interview("abc"))
  for theme in ["trust", "faith"] { before.add_theme(theme) }
  _ = before.add_label("sara", "one", span, "trust")
  _ = before.add_step("sara", :merge(["trust"], "faith"))

  var after = copy before, tx = saved_state.fake_tx(user, Moment.epoch())
  make_edit(edit after)
  saved_state.run_rules(before, after, edit tx)
  tx.broken_rule.map(failure => "{failure}")
}

fn is_allowed(make_edit: fn(edit State)) -> Bool { broken_rule("sara", make_edit) is none }

// It names the rule, so that a test can't pass by breaking some other one.
fn breaks(rule: Str, make_edit: fn(edit State)) -> Bool {
  broken_rule("sara", make_edit) is some(message) and message.contains(rule)
}

fn State.retire(edit self, theme: Name) {
  @revision += 1
  @themes.remove(theme)
  @retirements.put(theme, Retirement { coder: "sara", revision: @revision })
}

test "an interview can't be changed" {
  expect breaks("an interview is", state => state.interviews.put("one", Frozen.of(Interview("x"))))
  expect breaks("an interview is", state => state.interviews.remove("one"))
}

test "a label can change its theme, but not its coder, its passage or how it was added" {
  expect is_allowed(state => state.put_label(1, "sara", span, "faith"))
  expect breaks("keeps its coder", state => state.put_label(1, "omid", span, "faith"))
  expect breaks(
    "keeps its coder",
    state => state.labels.put(1, Label("sara", "two", span, "trust", 1)),
  )
  shorter = Span { start: 0, end: 1 }
  expect breaks("keeps its coder", state => state.put_label(1, "sara", shorter, "faith"))
  autocoded = Label("sara", "one", span, "trust", 1, is_autocoded: true)
  expect breaks("how it was added", state => state.labels.put(1, autocoded))
}

test "a label can't run past the end of its interview" {
  end = each(3, 4)
  expect (end == 4) == breaks("on a passage", state => {
    state.labels_made += 1
    state.put_label(2, "sara", Span { start: 0, end }, "trust")
  })
}

test "a label can't be left with a theme that isn't in the scheme" {
  expect is_allowed(state => state.retire("faith"))
  expect breaks("in the scheme", state => state.retire("trust"))
  expect breaks("in the scheme", state => state.put_label(1, "sara", span, "other"))
}

test "only its coder can add or remove a label" {
  user = each("sara", "omid", "")
  for broken in [
    broken_rule(user, state => state.remove_label("sara", 1)),
    broken_rule(user, state => { _ = state.add_label("sara", "one", span, "faith") }),
  ] {
    expect if user == "sara" { broken is none } else { broken?.contains("add or remove") == true }
  }
}

test "a commit or a decision can't lose a label, even its own coder's" {
  expect breaks("only removed", state => {
    _ = state.commit("sara", [], none)
    state.labels.remove(1)
  })

  expect breaks("only removed", state => {
    state.assign("sara", "trust", [1])
    state.labels.remove(1)
  })
}

test "a label's number can't be made available again" {
  expect breaks("never reused", state => { state.labels_made = 0 })
  expect breaks("never reused", state => state.put_label(2, "sara", span, "faith"))
}

test "a label can't change without being noted, or be noted without changing" {
  changed_at = each(1, 3)  // One is too early for revision 2, and the other too late.
  expect breaks("noted as changed", state => {
    state.revision = 2
    state.labels.put(1, Label("sara", "one", span, "faith", changed_at))
  })

  expect breaks("noted as changed", state => state.put_label(1, "sara", span, "trust"))
  expect breaks("noted as changed", state => { state.revision = 0 })
}

test "a label's change can't be put down to another coder" {
  user = each("sara", "omid")
  broken = broken_rule(user, state => state.put_label(1, "sara", span, "faith"))
  expect if user == "sara" { broken is none } else { broken?.contains("noted as changed") == true }
}

test "a theme can't leave the scheme without being noted" {
  expect breaks("noted as retired", state => state.themes.remove("faith"))
}

test "a step can't seem to be newer than it is" {
  number = each(1, 2)
  step = Step { action: :merge(["trust"], "faith"), made_at: 2 }
  expect breaks("made at", state => state.steps.put(("sara", number), step))
}

test "a step has to note each name that it makes up, and no other" {
  made_up: List<Name> = each([], ["hope"], ["faith", "hope"])
  step = Step { action: :split("trust", ["faith", "hope"]), made_at: 1, made_up }
  expect (made_up != ["hope"]) == breaks("makes up", state => state.steps.put(("sara", 2), step))
}

test "only its coder can add to a draft, or take from it" {
  user = each("sara", "omid", "")
  for broken in [
    broken_rule(user, state => { _ = state.discard_draft("sara") }),
    broken_rule(user, state => { _ = state.add_step("sara", :merge(["faith"], "hope")) }),
    broken_rule(user, state => state.beginnings.put("sara", Beginning { revision: 1 })),
  ] {
    expect if user == "sara" { broken is none } else { broken?.contains("change a draft") == true }
  }
}

test "a step can't take effect before its commit" {
  effect = each(0..4)
  expect breaks("others see", state => {
    _ = state.add_step("sara", :merge(["faith"], "hope"))
    match effect {
      0 => state.add_theme("hope")
      1 => state.put_label(1, "sara", span, "faith")
      2 => state.retirements.put("faith", Retirement { coder: "sara", revision: 1 })
      else => state.revision += 1
    }
  })
}

test "no change can save a new name that has a hidden mark" {
  name = "hope\u{200f}"
  step = Step { action: :merge(["faith"], name), made_at: 1, made_up: [name] }
  expect breaks("hidden mark", state => state.steps.put(("sara", 2), step))
  expect breaks("hidden mark", state => state.themes.put(name, Theme {}))
  expect breaks("hidden mark", state => state.interviews.put(name, Frozen.of(Interview("x"))))
}
