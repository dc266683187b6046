// What a draft and a colleague's labeling must never do to each other. These tests go by the
// replies alone, since a model of the rules would share the rules' mistakes.
import sim
import ./helpers/samples { split_request, two_label_study }
import ./helpers/study { Study }

// The labels that have the theme or await it, or none if it isn't in the adopted scheme.
fn Study.labels_with(edit self, theme: Text) -> List<Int>? {
  if not @column("omid", "themes", "theme").split(' ').has(theme) { return none }
  @choices("omid", "").filter_map((id, themes) => if themes.has(theme) { id } else { none })
}

test "a commit leaves alone each theme that was added after its draft, unless it lists that theme" {
  simulate(() => {
    names: List<Text> = ["a", "b", "c", "d"]
    var study = two_label_study()
    for _ in 0..1 + Sim.below(4) {
      (theme, name) = (study.random_theme("sara", "draft"), sim.one_of(names))
      _ = study.send("sara", sim.one_of([
        "draft merge {theme} into {name}",
        "draft split {theme} into {name} {sim.one_of(names)}",
        "draft split {theme} into {name} {theme}x",
        "undo {2 + Sim.below(2)} cascade",
      ]))
    }

    added = names.filter(_ => Sim.below(2) == 0)
    for at, name in added {
      requests: List<Text> = if Sim.below(2) == 0 {
        ["theme {name}"]
      } else {
        ["theme own", "draft merge own into {name}", "commit"]
      }

      study.all_ok("omid", requests)
      if Sim.below(3) > 0 { study.ok("omid", "label one {at} 50 {name}") }
    }

    listed = names.filter(_ => Sim.below(3) == 0)
    unlisted = added.filter(name => not listed.has(name))
    var before = List<List<Int>?>()
    for name in unlisted { before.push(study.labels_with(name)) }
    _ = study.send(
      "sara",
      if listed.is_empty() { "commit" } else { "commit pooling {listed.join(" ")}" },
    )
    for at, name in unlisted { expect study.labels_with(name) == before[at] }

    // She's never locked out.
    if study.column("sara", "draft", "step").is_empty() { return }
    study.ok("sara", "commit pooling {names.join(" ")}")
  })
}

test "whatever a colleague labels, a draft can still be viewed, decided and committed" {
  simulate(() => {
    var study = two_label_study()
    study.ok("sara", split_request("t", 2 + Sim.below(9)))
    for turn in 0..12 {
      theme = study.random_theme("sara", "draft")
      match Sim.below(7) {
        0 => study.ok("omid", "label one {turn} 50 t")
        1 => study.ok("omid", "theme late{turn}")
        2 => _ = study.send("sara", "undo {2 + Sim.below(3)} cascade")
        3 | 4 => _ = study.send("sara", split_request(theme, 2 + Sim.below(9)))
        else => for id, themes in study.choices("sara", "draft") {
          study.ok("sara", "draft assign {sim.one_of(themes)} {id}")
        }
      }

      study.ok("sara", "draft review")
    }

    study.ok("sara", "commit")
  })
}

test "whatever themes a colleague adds, a draft can be viewed, and committed just if they all fit" {
  var nearly_full = two_label_study()
  for number in 0..996 { nearly_full.ok("omid", "theme other{number}") }
  for parts in 2..=4 {
    for added in 0..=3 {
      var study = copy nearly_full
      study.ok("sara", split_request("t", parts))
      for number in 0..added { study.ok("omid", "theme late{number}") }
      study.all_ok("sara", ["draft review", "draft assign t0 1"])
      if 996 + parts + added <= 1_000 {
        study.ok("sara", "commit")
      } else {
        expect study.refusal("sara", "commit") == "too_large"
      }
    }
  }
}
