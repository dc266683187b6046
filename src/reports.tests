import ./study { Study, study_after }

// Both coders have labeled interview one, and only Sara has begun interview two.
fn new_study() -> Study {
  var study = study_after([
    "interview one {"مَ".repeat(50)}",
    "interview two abcdef",
    "theme trust",
    "theme faith",
    "label one 0 20 trust",
    "label one 10 25 trust",
    "label two 0 6 trust",
  ])
  study.ok("omid", "label one 5 35 trust")
  study
}

test "a theme's count has each character once" {
  var study = new_study()
  expect study.column("sara", "themes", "theme") == "faith trust"
  expect study.column("sara", "themes", "labels") == "0 4"
  expect study.column("sara", "themes", "passages") == "0 2"
  expect study.column("sara", "themes", "characters") == "0 41"
}

test "agreement is measured in the interviews that both coders have labeled" {
  var study = new_study()
  reply = json.parse(study.send("sara", "agreement sara omid"))
  expect reply.at("interviews").int() == 1
  expect reply.at("overall").json() == `{"kappa":0.4,"overlap":0.5714}`
  expect reply.at("items").item(1).json()
    == `{"theme":"trust","both":20,"only_first":5,"only_second":10,"neither":15,"kappa":0.4,"overlap":0.5714}`
  expect study.column("sara", "agreement omid sara", "kappa") == "null 0.4"
  expect study.refusal("sara", "agreement sara nobody") == "not_found"
}
