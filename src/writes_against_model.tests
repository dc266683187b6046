// Compares each write with the slow model in helpers/model_study.tests.
import json
import sim
import ./helpers/model_study { Request }
import ./helpers/study { Listed }
import ./helpers/teams { Team, check_scheme, random_coder, random_request }

test "each write has the model's reply, and its effect on the labels and the drafts" {
  simulate(() => {
    var team = Team()
    for _ in 0..60 {
      coder = random_coder()
      team.send(coder, random_request(team.model, coder))

      viewer = random_coder()
      check_scheme(edit team.study, viewer, "", team.model.adopted)
      drafted = team.model.drafted(viewer) catch _ {
        expect team.study.refusal(viewer, "draft labels") == "conflict"
        continue
      }

      check_scheme(edit team.study, viewer, "draft", drafted)
    }
  })
}

// Checks a commit against the labels as they were when its draft began, and just before it.
fn check_commit(
  reply: Str,
  at_start: Map<Int, Listed>,
  before: Map<Int, Listed>,
  after: Map<Int, Listed>,
) {
  reported = json.parse(reply).at("needs_decision").list(f: id => id.int())
  expect after.keys() == before.keys()
  for id, now in after {
    was = before[id]
    expect Listed { ..now, themes: was.themes } == was

    // The order of a label's choices doesn't count as a change.
    is_late = at_start.get(id) is not some(first) or first.themes.sorted() != was.themes.sorted()
    if now.themes.size == 1 { expect not reported.has(id) }
    if now.themes.size > 1 and is_late { expect reported.has(id) }
  }
}

// The model only suggests the requests here. What's expected comes from the replies alone.
test "whatever two coders do, drafts stay private and commits lose nothing" {
  simulate(() => {
    var team = Team(), at_start = Map<Text, Map<Int, Listed>>()
    var before = team.study.listed("sara", "labels")
    for _ in 0..50 {
      (coder, other) = sim.one_of([("sara", "omid"), ("omid", "sara")])
      request = if Sim.below(8) == 0 {
        Request.commit([], none)
      } else {
        random_request(team.model, coder)
      }

      is_plain_commit = request is :commit(_, none)
      preview = if is_plain_commit { team.study.send(coder, "draft labels limit 200") } else { "" }
      other_view = team.study.send(other, "compare")

      reply = team.send(coder, request)
      after = team.study.listed(coder, "labels")
      scheme = team.study.column(coder, "themes", "theme")
      expect after.all((_, label) => label.themes.all(theme => scheme.contains(theme)))

      if reply.starts_with(`{"error"`) or request is :step(_) | :undo(_, _) | :discard {
        expect after == before and team.study.send(other, "compare") == other_view
      } else if request is :commit(_, _) {
        if is_plain_commit { expect team.study.send(coder, "labels limit 200") == preview }
        check_commit(reply, at_start.swap_remove(coder) else before, before, after)
      }

      if reply == `{"step":1}` and not at_start.has(coder) { at_start[coder] = before }
      if request is :discard { _ = at_start.swap_remove(coder) }
      before = after
    }
  })
}
