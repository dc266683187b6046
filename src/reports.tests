import ./helpers/study { Study, study_after }

// Both coders have labeled interview one, and only Sara has begun interview two.
fn new_study() -> Study {
  var study = study_after([
    "interview one {"مَ".repeat(50)}",
    "interview two abcdef",
    "theme trust",
    "theme faith",
    "label one 0 20 trust",
    "label one 10 25 trust",
    "label two 0 6 trust",
  ])
  study.ok("omid", "label one 5 35 trust")
  study
}

test "a theme's count has each character once" {
  var study = new_study()
  expect study.column("sara", "themes", "theme") == "faith trust"
  expect study.column("sara", "themes", "labels") == "0 4"
  expect study.column("sara", "themes", "passages") == "0 2"
  expect study.column("sara", "themes", "characters") == "0 41"
}

test "agreement is measured in the interviews that both coders have labeled" {
  var study = new_study()
  reply = json.parse(study.send("sara", "agreement sara omid"))
  expect reply.at("interviews").int() == 1
  expect reply.at("overall").json() == `{"kappa":0.4,"overlap":0.5714}`
  expect reply.at("items").item(1).json()
    == `{"theme":"trust","both":20,"only_first":5,"only_second":10,"neither":15,"undecided":0,"kappa":0.4,"overlap":0.5714}`
  expect study.column("sara", "agreement omid sara", "kappa") == "null 0.4"
  expect study.refusal("sara", "agreement sara nobody") == "not_found"
}

test "what awaits review is shown apart, and counts as neither agreement nor disagreement" {
  var study = new_study()
  study.ok("sara", "draft split trust into kin state")
  study.ok("sara", "draft assign kin 1 4")

  // Label 2 is undecided from 10 to 25, but label 1 settles kin for Sara up to 20.
  expect study.column("sara", "draft themes", "theme") == "faith kin state"
  expect study.column("sara", "draft themes", "awaiting_review") == "0 2 2"
  expect study.column("sara", "draft agreement sara omid", "undecided") == "0 5 15"
  expect study.column("sara", "draft agreement sara omid", "both") == "0 15 0"
  expect study.column("sara", "draft agreement sara omid", "only_second") == "0 10 0"
  expect study.column("sara", "draft agreement sara omid", "neither") == "50 15 35"
  expect study.send("sara", "draft query kin").ends_with(`"awaiting_review":2}`)
}

test "a comparison shows how a merge changes the counts and the agreement" {
  var study = study_after([
    "interview one {"a".repeat(20)}",
    "theme trust",
    "theme faith",
    "theme home",
    "label one 0 10 trust",
  ])
  study.ok("omid", "label one 0 10 faith")
  study.ok("sara", "draft merge faith into trust")

  reply = json.parse(study.send("sara", "compare sara omid"))
  expect reply.at("adopted").at("overall").json() == `{"kappa":0,"overlap":0}`
  expect reply.at("adopted").at("themes").list(f: row => row.at("theme").text())
    == ["faith", "trust"]
  expect reply.at("draft").json()
    == `{"overall":{"kappa":1,"overlap":1},"themes":[{"theme":"trust","labels":2,"passages":1,"characters":10,"awaiting_review":0,"agreement":{"kappa":1,"overlap":1}}]}`
  expect study.send("omid", "compare") == `{"adopted":{"themes":[]},"draft":{"themes":[]}}`
}
