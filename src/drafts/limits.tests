// A draft's limits, and that a colleague's later work can't lock its coder out of it.
import sim
import ../helpers/samples { split_request, trust_and_faith_study, two_label_study }
import ../helpers/study { study_after }

test "a split can leave a label ten choices, and a part that it already awaits counts once" {
  var study = trust_and_faith_study()
  study.ok("sara", "draft split trust into kin state")
  study.ok(
    "sara",
    each("draft split kin into a b c d e f g h i", "draft split kin into state a b c d e f g h i"),
  )
  expect study.column("sara", "draft review limit 1", "awaiting_review")
    == "[state,a,b,c,d,e,f,g,h,i]"
}

test "a draft has at most 100 merges and splits" {
  var study = study_after(["theme t0"])
  for number in 0..100 { study.ok("sara", "draft merge t{number} into t{number + 1}") }
  expect study.refusal("sara", "draft merge t100 into last") == "too_large"
}

// ## When a colleague takes a draft past a limit

test "a label that a late decision leaves with 11 choices only holds up a split of one of them" {
  var study = trust_and_faith_study()
  study.all_ok("sara", ["draft split trust into kin state", "commit", "draft assign kin 1"])
  study.all_ok("omid", [
    "assign state 1",
    "assign kin 2 4",
    "draft split state into a b c d e f g h i j",
    "commit",
  ])
  expect study.send("sara", "commit").ends_with(`"needs_decision":[1]}`)
  expect study.column("sara", "review", "awaiting_review") == "[a,b,c,d,e,f,g,h,i,j,kin]"

  study.all_ok("omid", ["draft merge faith into belief", "commit", "draft split belief into x y"])
  expect study.refusal("omid", "draft split a into p q") == "too_large"
}

test "a late label that two splits leave with 11 choices can be decided, or else is reported" {
  var study = trust_and_faith_study()
  study.all_ok("sara", [
    "draft split trust into a b c d e f",
    "draft assign a 1 2 4",
    "draft split a into g h i j k l",
  ])
  study.all_ok("omid", ["label one 50 60 trust", "label one 70 80 trust"])
  study.ok("sara", "draft assign b 5")
  expect study.send("sara", "commit") == `{"changed":5,"awaiting_review":4,"needs_decision":[6]}`
  expect study.column("omid", "review from 6", "awaiting_review") == "[b,c,d,e,f,g,h,i,j,k,l]"
}

test "a draft that a colleague's themes take past 1,000 can be committed once it merges some" {
  var study = study_after([])
  for number in 0..998 { study.ok("sara", "theme t{number}") }
  study.ok("sara", "draft split t0 into a b c")
  study.all_ok("omid", ["theme late", "theme later"])
  for merge in ["draft merge t1 into a", "draft merge t2 into a"] {
    expect study.refusal("sara", "commit") == "too_large"
    study.all_ok("sara", ["draft themes", merge])
  }

  study.ok("sara", "commit")
}

test "whatever a colleague labels, a draft can still be viewed, decided and committed" {
  simulate(() => {
    var study = two_label_study()
    study.ok("sara", split_request("t", 2 + Sim.below(9)))
    for turn in 0..12 {
      theme = study.random_theme("sara", "draft")
      match Sim.below(7) {
        0 => study.ok("omid", "label one {turn} 50 t")
        1 => study.ok("omid", "theme late{turn}")
        2 => _ = study.send("sara", "undo {2 + Sim.below(3)} cascade")
        3 | 4 => _ = study.send("sara", split_request(theme, 2 + Sim.below(9)))
        else => for id, themes in study.choices("sara", "draft") {
          study.ok("sara", "draft assign {sim.one_of(themes)} {id}")
        }
      }

      study.ok("sara", "draft review")
    }

    study.ok("sara", "commit")
  })
}

test "whatever themes a colleague adds, a draft can be viewed, and committed just if they all fit" {
  var nearly_full = two_label_study()
  for number in 0..996 { nearly_full.ok("omid", "theme other{number}") }
  for parts in 2..=4 {
    for added in 0..=3 {
      var study = copy nearly_full
      study.ok("sara", split_request("t", parts))
      for number in 0..added { study.ok("omid", "theme late{number}") }
      study.all_ok("sara", ["draft review", "draft assign t0 1"])
      if 996 + parts + added <= 1_000 {
        study.ok("sara", "commit")
      } else {
        expect study.refusal("sara", "commit") == "too_large"
      }
    }
  }
}
