// Compares each write with the slow model in helpers/model_study.tests.
import ./helpers/teams { Team, check_scheme, random_coder, random_request }

test "each write has the model's reply, and its effect on the labels and the drafts" {
  simulate(() => {
    var team = Team()
    for _ in 0..60 {
      coder = random_coder()
      team.send(coder, random_request(team.model, coder))

      viewer = random_coder()
      check_scheme(edit team.study, viewer, "", team.model.adopted)
      drafted = team.model.drafted(viewer) catch _ {
        expect team.study.refusal(viewer, "draft labels") == "conflict"
        continue
      }

      check_scheme(edit team.study, viewer, "draft", drafted)
    }
  })
}
