// Omid and Sarah send the same requests to two studies, which differ only in Sara's draft. Every
// reply has to be the same, byte for byte, whether or not it's a refusal.
import sim
import ./helpers/model_study { Request }
import ./helpers/samples { trust_and_faith_study }
import ./helpers/study { Study, study_after }
import ./helpers/teams { Team, coders, interviews, random_request, theme_names }

// Often it names a theme that's only in Sara's draft, or one that her draft has retired.
fn random_read() -> Text {
  (theme, other_theme) = (sim.one_of(theme_names), sim.one_of(theme_names))
  (coder, (interview, _)) = (sim.one_of(coders), sim.one_of(interviews))
  view = sim.one_of([
    "labels limit 200",
    "review in {interview}",
    "themes",
    "agreement sara {coder}",
    "query {theme}",
    "query {theme} by {coder} minus {other_theme}",
  ])
  other = sim.one_of([
    "draft",
    "compare",
    "compare sara {coder}",
    "quotes",
    "interviews",
    "read {interview} 0 8",
    "find {interview} a",
  ])
  sim.one_of([view, "draft {view}", other])
}

// A write that would suit one of the coders' drafts, though not always the sender's.
fn random_write(team: Team) -> Request { random_request(team.model, sim.one_of(coders)) }

test "no reply to another coder depends on Sara's draft" {
  simulate(() => {
    var team = Team()
    var without_draft = copy team.study
    for _ in 0..50 {
      request = random_request(team.model, "sara")
      match request {
        :step(_) | :undo(_, _) | :discard => _ = team.send("sara", request)
        :commit(_, _) => {}
        else => expect team.send("sara", request) == without_draft.send("sara", request.line())
      }

      _ = team.study.send("sara", random_read())

      coder = sim.one_of(["omid", "sarah"])
      write = random_write(team)
      expect team.send(coder, write) == without_draft.send(coder, write.line())
      for _ in 0..4 {
        line = random_read()
        expect (line, team.study.send(coder, line)) == (line, without_draft.send(coder, line))
      }
    }
  })
}

test "nobody else can see a draft" {
  var study = trust_and_faith_study()
  study.all_ok("sara", ["draft split trust into kin state", "draft assign kin 1 4"])

  var untouched = trust_and_faith_study()
  for request in [
    "draft", "draft themes", "draft labels", "review", "draft query kin", "theme kin", "discard",
  ] {
    expect study.send("omid", request) == untouched.send("omid", request)
  }

  expect study.column("sara", "draft", "step") == "1 2"
}

// Sends Sara's steps to one of two like studies, and then Omid's requests to both.
fn expect_hidden(study: Study, steps: [Text], requests: [Str]) {
  var with_draft = copy study, without_draft = copy study
  with_draft.all_ok("sara", steps)
  for line in requests {
    expect with_draft.send("omid", line) == without_draft.send("omid", line)
  }
}

test "a draft that's at a limit uses up none of another coder's room" {
  var study = study_after([])
  for number in 0..990 { study.ok("sara", "theme t{number}") }

  renames = List.filled_by(100, number => "draft merge t{number} into secret{number}")
  expect_hidden(study, renames, ["draft merge t0 into mine", "commit"])

  splits: List<Text> = ["draft split t0 into a b c d e f g h i j", "draft split t1 into k l"]
  expect_hidden(study, splits, ["theme mine", "draft split t2 into x y", "commit"])
}
