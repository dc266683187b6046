// When `autocode` may use a connection's last query. Paging through one is in queries.tests.
import json
import sim
import ./helpers/samples { trust_study, unlabeled_study }

test "autocode needs a query of the adopted scheme, and a theme even if it found nothing" {
  var study = unlabeled_study()
  study.ok("omid", "query trust")
  expect study.refusal("sara", "autocode trust") == "not_found"
  study.ok("sara", "draft query trust")
  expect study.refusal("sara", "query turst") == "not_found"
  expect study.refusal("sara", "autocode trust") == "conflict"

  study.ok("sara", "query trust")
  expect study.refusal("sara", "draft query turst") == "not_found"
  expect study.refusal("sara", "autocode turst") == "conflict"

  study.ok("sara", "query trust")
  expect study.refusal("sara", "autocode turst") == "not_found"
  expect study.send("sara", "autocode trust") == `{"added":0,"already":0,"first":null,"last":null}`
}

test "after a line that misspells `query`, autocode still uses the earlier one" {
  var study = trust_study(["theme x", "query trust"])
  expect study.refusal("sara", "qeury word bank") == "bad_request"
  expect study.send("sara", "autocode x") == `{"added":3,"already":0,"first":4,"last":6}`
}

test "autocode only labels what the last query sent has found, however a query goes wrong" {
  queries: List<Text> = ["query", " \tquery", `"query"`, `"\u0071uery"`]
  draft_queries: List<Text> = ["draft query", "draft \t query", `"draft""query"`]
  others: List<Text> = ["", "draft", "quotes", "querying", "theme query", "draft draft query"]
  endings: List<List<u8>> = [
    "",
    " word trust",
    "(word mother)",
    " wrod trust",
    " nothing",
    " trust by nobody",
    " trust in nowhere",
    " (word trust",
    ` word "trust`,
    `"trust`,
    ` word "\x"`,
    " trust or".repeat(600),
  ].map(ending => copy ending.bytes) + [concat([" word ", [u8(0xff)]])]
  simulate(() => {
    var study = unlabeled_study(), refusal: Text? = "not_found"
    for turn in 0..8 {
      start = sim.one_of(sim.one_of([queries, queries, draft_queries, others]))
      ending = endings[if Sim.below(2) == 0 { 1 + Sim.below(2) } else { Sim.below(endings.size) }]
      is_accepted = not study.send("sara", concat([start, ending])).starts_with(`{"error"`)
      if is_accepted and queries.has(start) {
        refusal = none
      } else if not others.has(start) and (is_accepted or refusal is none) {
        refusal = "conflict"
      }

      study.ok("sara", "theme t{turn}")
      reply = json.parse(study.send("sara", "autocode t{turn}"))
      expect reply.at("error").opt_text() == refusal
      study.ok("omid", "query t{turn}")
      expect study.column("omid", "quotes", "text")
        == if refusal is none { study.column("sara", "quotes", "text") } else { "" }
    }
  })
}
