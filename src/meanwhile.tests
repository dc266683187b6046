// What a draft and a colleague's labeling must never do to each other. These tests go by the
// replies alone, since a model of the rules would share the rules' mistakes.
import json
import sim
import ./helpers/study { Study, study_after }

// There are few labels, so that the coders often decide the same one.
fn new_study() -> Study {
  var study = study_after(["interview one {"a".repeat(100)}", "theme t", "label one 0 1 t"])
  study.ok("omid", "label one 0 2 t")
  study
}

// Chooses one of the themes that a label is shown with. The server may refuse it.
fn Study.decide_at_random(edit self, coder: Str, prefix: Str) {
  choices = @choices(coder, prefix)
  id = sim.one_of(choices.keys())
  _ = @send(coder, "{prefix} assign {sim.one_of(choices[id])} {id}")
}

fn Study.random_theme(edit self, coder: Str, prefix: Str) -> Text {
  sim.one_of(sim.one_of(@choices(coder, prefix).values()))
}

// A new theme's name begins with that of the theme that it came from.
fn split_request(theme: Str, parts: Size) -> Text {
  "draft split {theme} into {List.filled_by(parts, part => "{theme}{part}").join(" ")}"
}

test "a commit that would recode a label keeps what the label had, and reports it" {
  simulate(() => {
    var study = new_study()
    study.all_ok("sara", [split_request("t", 2), "commit"])
    for _ in 0..12 {
      theme = study.random_theme("sara", "draft")
      match Sim.below(10) {
        0 => _ = study.send("sara", split_request(theme, 2))
        1 => study.ok("sara", "draft merge {theme} into {theme}x")
        2 => _ = study.send("sara", "undo {1 + Sim.below(3)} cascade")
        3 | 4 => study.decide_at_random("omid", "")
        else => study.decide_at_random("sara", "draft")
      }
    }

    if study.column("sara", "draft", "step").is_empty() { return }
    before = study.choices("omid", "")
    reported = json.parse(study.send("sara", "commit")).at("needs_decision").list(f: id => id.int())
    for id, themes in study.choices("omid", "") {
      inherited = themes.filter(theme => before[id].any(had => theme.starts_with(had)))
      expect not inherited.is_empty()
      expect inherited == themes or reported.has(id)
    }
  })
}

test "otherwise only picks among a label's choices, and hides nothing that a colleague did" {
  simulate(() => {
    var study = new_study()
    study.all_ok("sara", [split_request("t", 2), "commit"])
    study.decide_at_random("sara", "draft")
    for turn in 0..Sim.below(8) {
      (drafted, adopted) = (study.random_theme("sara", "draft"), study.random_theme("omid", ""))
      match Sim.below(6) {
        0 | 1 => _ = study.send("sara", split_request(drafted, 2))
        2 => study.ok("omid", "label one {turn} 50 {adopted}")
        3 | 4 => study.decide_at_random("omid", "")
        else => study.decide_at_random("sara", "draft")
      }
    }

    var without = copy study
    theme = study.random_theme("sara", "draft")
    reported =
      json.parse(without.send("sara", "commit")).at("needs_decision").list(f: id => id.int())
    reply = json.parse(study.send("sara", "commit otherwise {theme}"))
    expect reply.at("needs_decision").list(f: id => id.int()) == reported

    after = study.choices("omid", "")
    for id, choices in without.choices("omid", "") {
      expect after[id]
        == if choices.has(theme) and not reported.has(id) { [theme] } else { choices }
    }
  })
}

test "whatever is undone, otherwise spares just what a colleague did while the draft was open" {
  simulate(() => {
    var study = new_study(), is_open = false, his = Set<Int>()
    study.all_ok("sara", [split_request("t", 2), "commit"])
    for turn in 0..Sim.below(16) {
      (drafted, adopted) = (study.random_theme("sara", "draft"), study.random_theme("omid", ""))
      before = study.choices("omid", "")
      match Sim.below(12) {
        0..=2 => _ = study.send("sara", split_request(drafted, 2))
        3 => study.decide_at_random("sara", "draft")
        4..=6 => _ = study.send("sara", "undo {1 + Sim.below(2)} cascade")
        7..=9 => study.ok("omid", "label one {turn} 50 {adopted}")
        10 => study.decide_at_random("omid", "")
        else => {
          study.ok("sara", "discard")
          is_open = false
          his = Set()
        }
      }

      if not study.column("sara", "draft", "step").is_empty() { is_open = true }
      for id, themes in study.choices("omid", "") {
        if is_open and before.get(id) != themes { his.add(id) }
      }
    }

    theme = study.random_theme("sara", "draft")
    study.decide_at_random("sara", "draft")
    _ = study.send("sara", split_request(theme, 2))
    (shown, rest) = (study.choices("sara", "draft"), study.random_theme("sara", "draft"))
    reply = json.parse(study.send("sara", "commit otherwise {rest}"))
    expect reply.at("needs_decision").list(f: id => id.int())
      == shown.keys().filter(id => his.has(id) and shown[id].size > 1)
    for id, themes in study.choices("omid", "") {
      expect themes == if shown[id].has(rest) and not his.has(id) { [rest] } else { shown[id] }
    }
  })
}

test "a decision is adopted unless it's been ruled out or a colleague has settled its label" {
  simulate(() => {
    var study = new_study(), chosen = Map<Int, Text>(), settled_by_omid = Set<Int>()
    study.all_ok("sara", [split_request("t", 4), "commit"])
    study.ok("sara", split_request("t0", 2))
    for id in [1, 2] {
      chosen[id] = sim.one_of(study.choices("sara", "draft")[id])
      for _ in 0..=Sim.below(2) { study.ok("sara", "draft assign {chosen[id]} {id}") }
    }

    for _ in 0..Sim.below(5) {
      (coder, theme) = (sim.one_of(["sara", "omid"]), study.random_theme("omid", ""))
      before = study.choices("omid", "")
      is_in_her_draft = theme == "t0" or chosen.values().has(theme)
      if coder == "sara" or is_in_her_draft {
        study.decide_at_random(coder, "")
      } else {
        study.ok("omid", sim.one_of([split_request(theme, 2), "draft merge {theme} into {theme}x"]))
        study.ok("omid", "commit")
      }

      for id, themes in study.choices("omid", "") {
        if themes == before[id] { continue }
        if coder == "omid" and themes.size == 1 {
          settled_by_omid.add(id)
        } else {
          settled_by_omid.swap_remove(id)
        }
      }
    }

    (adopted, shown) = (study.choices("omid", ""), study.choices("sara", "draft"))
    var with_rest = copy study
    with_rest.ok("sara", "commit otherwise {study.random_theme("sara", "draft")}")
    reported = json.parse(study.send("sara", "commit")).at("needs_decision").list(f: id => id.int())
    expect study.choices("omid", "") == shown
    for id, theme in chosen {
      is_possible = adopted[id].any(had => theme.starts_with(had))
      if adopted[id] == [theme] or (is_possible and not settled_by_omid.has(id)) {
        expect shown[id] == [theme] and with_rest.choices("omid", "")[id] == [theme]
      } else {
        expect shown[id].has(theme) and reported.has(id)
      }
    }
  })
}

// The labels that have the theme or await it, or none if it isn't in the adopted scheme.
fn Study.labels_with(edit self, theme: Text) -> List<Int>? {
  if not @column("omid", "themes", "theme").split(' ').has(theme) { return none }
  @choices("omid", "").filter_map((id, themes) => if themes.has(theme) { id } else { none })
}

test "a commit leaves alone each theme that was added after its draft, unless it lists that theme" {
  simulate(() => {
    names: List<Text> = ["a", "b", "c", "d"]
    var study = new_study()
    for _ in 0..1 + Sim.below(4) {
      (theme, name) = (study.random_theme("sara", "draft"), sim.one_of(names))
      _ = study.send("sara", sim.one_of([
        "draft merge {theme} into {name}",
        "draft split {theme} into {name} {sim.one_of(names)}",
        "draft split {theme} into {name} {theme}x",
        "undo {2 + Sim.below(2)} cascade",
      ]))
    }

    added = names.filter(_ => Sim.below(2) == 0)
    for at, name in added {
      requests: List<Text> = if Sim.below(2) == 0 {
        ["theme {name}"]
      } else {
        ["theme own", "draft merge own into {name}", "commit"]
      }

      study.all_ok("omid", requests)
      if Sim.below(3) > 0 { study.ok("omid", "label one {at} 50 {name}") }
    }

    listed = names.filter(_ => Sim.below(3) == 0)
    unlisted = added.filter(name => not listed.has(name))
    var before = List<List<Int>?>()
    for name in unlisted { before.push(study.labels_with(name)) }
    _ = study.send(
      "sara",
      if listed.is_empty() { "commit" } else { "commit pooling {listed.join(" ")}" },
    )
    for at, name in unlisted { expect study.labels_with(name) == before[at] }

    // She's never locked out.
    if study.column("sara", "draft", "step").is_empty() { return }
    study.ok("sara", "commit pooling {names.join(" ")}")
  })
}

test "whatever a colleague labels, a draft can still be viewed, decided and committed" {
  simulate(() => {
    var study = new_study()
    study.ok("sara", split_request("t", 2 + Sim.below(9)))
    for turn in 0..12 {
      theme = study.random_theme("sara", "draft")
      match Sim.below(7) {
        0 => study.ok("omid", "label one {turn} 50 t")
        1 => study.ok("omid", "theme late{turn}")
        2 => _ = study.send("sara", "undo {2 + Sim.below(3)} cascade")
        3 | 4 => _ = study.send("sara", split_request(theme, 2 + Sim.below(9)))
        else => for id, themes in study.choices("sara", "draft") {
          study.ok("sara", "draft assign {sim.one_of(themes)} {id}")
        }
      }

      study.ok("sara", "draft review")
    }

    study.ok("sara", "commit")
  })
}

test "whatever themes a colleague adds, a draft can be viewed, and committed just if they all fit" {
  var nearly_full = new_study()
  for number in 0..996 { nearly_full.ok("omid", "theme other{number}") }
  for parts in 2..=4 {
    for added in 0..=3 {
      var study = copy nearly_full
      study.ok("sara", split_request("t", parts))
      for number in 0..added { study.ok("omid", "theme late{number}") }
      study.all_ok("sara", ["draft review", "draft assign t0 1"])
      if 996 + parts + added <= 1_000 {
        study.ok("sara", "commit")
      } else {
        expect study.refusal("sara", "commit") == "too_large"
      }
    }
  }
}
