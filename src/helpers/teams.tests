// Several coders work at random, on both the server's study and the model of it.
import json
import sim
import ./model_study { Label, Model, Request, Scheme }
import ./study { Listed, Study, study_after }

// One name begins with another, since the drafts are stored under them.
pub const coders: List<Text> = ["sara", "omid", "sarah"]
pub const theme_names: List<Text> = ["a", "b", "c", "d", "e", "f"]
pub const first_themes: List<Text> = ["a", "b", "c"]

// The interviews and their lengths, in the order of their names.
pub const interviews: List<(Text, Int)> = [("one", 24), ("three", 6), ("two", 12)]

// Each interview has this character at this position.
pub fn character_at(at: Int) -> Text {
  ["بَ", "a", " ", "A", "\n", "a", "بَ", "a", "\r\n", "\r", "a"][at % 11]
}

pub fn text_of(length: Int) -> Text { List.filled_by(length, at => character_at(at)).join("") }

pub data Team { study: Study, model: Model = Model.new() }

// Starts with `first_themes` and a few labels.
pub fn Team.new() -> Team {
  var team = Team { study: study_after([]) }
  for (name, length) in interviews.reversed() {
    team.study.ok("sara", "interview {name} {json.quote(text_of(length))}")
  }

  for theme in first_themes { team.send("sara", :theme(theme)) }
  for _ in 0..2 + Sim.below(12) {
    team.send(random_coder(), random_label(sim.one_of(first_themes)))
  }

  team
}

// Sends a request to both studies, which have to agree. Returns the server's reply.
pub fn Team.send(edit self, coder: Str, request: Request) -> ignorable Text {
  reply = @study.send(coder, request.line())
  gist = json.parse(reply).at("error").opt_text() else {
    if reply.cut_text(`,"text":`) is (start, some(_)) { start + "}" } else { reply }
  }

  expect (request.line(), gist) == (request.line(), @model.send(coder, request))
  reply
}

pub fn random_coder() -> Text { coders[[0, 0, 1, 1, 2][Sim.below(5)]] }

// It usually names real labels and their themes, so that few requests are refused.
pub fn random_request(model: Model, coder: Str) -> Request {
  drafted = model.drafted(coder) catch _ {
    if Sim.below(2) == 0 { return :undo(1 + Sim.below(3), true) }
    model.adopted
  }

  (theme, ids) = random_choice(model.adopted)
  (draft_theme, draft_ids) = random_choice(drafted)
  (name, other_name) = (sim.one_of(theme_names), sim.one_of(theme_names))
  match Sim.below(27) {
    0 => :theme(name)
    1..=3 => random_label(theme)
    4 => :unlabel(ids[0])
    5..=7 => :assign(theme, ids)
    8 => :step(:merge([draft_theme], name))
    9 => :step(:merge([draft_theme, name], sim.one_of([draft_theme, other_name])))
    10..=13 => :step(:split(draft_theme, [name, other_name]))
    14..=17 => :step(:assign(draft_theme, draft_ids))
    18 => :undo(1 + Sim.below(3), Sim.below(2) == 0)
    19 => :discard
    20 | 21 => :commit([], none)
    22 => :unlabel_range(ids[0] - Sim.below(2), ids[0] - 1 + Sim.below(4))
    23 | 24 => :commit(theme_names.filter(_ => Sim.below(2) == 0), none)
    else => :commit(theme_names.filter(_ => Sim.below(4) == 0), draft_theme)
  }
}

fn random_label(theme: Text) -> Request {
  random_label_in(interviews[[0, 0, 1, 2][Sim.below(4)]], theme)
}

pub fn random_label_in(sized_interview: (Text, Int), theme: Text) -> Request {
  (interview, length) = sized_interview
  start = Sim.below(length)
  :label(interview, start, start + 1 + Sim.below(min(6, length - start)), theme)
}

// Returns a theme, and some labels that usually have it.
fn random_choice(scheme: Scheme) -> (Text, List<Int>) {
  if scheme.labels.is_empty() or Sim.below(10) == 0 {
    return (sim.one_of(theme_names), [1 + Sim.below(9), 1 + Sim.below(20)])
  }

  id = sim.one_of(scheme.labels.keys())
  theme = sim.one_of(scheme.labels[id].themes.keys())
  others = scheme.labels.keys().filter(each => scheme.labels[each].themes.has(theme))
  (theme, [id] + others.filter(_ => Sim.below(3) == 0))
}

// The labels that a request lists, in the model's form. The limit makes for several pages.
fn listed_labels(edit study: Study, coder: Str, request: Str) -> Map<Int, Label> {
  Map.of_pairs(study.listed(coder, "{request} limit 7").map((id, label) => {
    Listed { coder: maker, interview, start, end, themes } = label
    (id, Label { coder: maker, interview, start, end, themes: Set.of(themes) })
  }))
}

// `prefix` is "draft" for the coder's draft, and empty for the adopted scheme.
pub fn check_scheme(edit study: Study, coder: Str, prefix: Str, scheme: Scheme) {
  expect study.column(coder, "{prefix} themes", "theme") == scheme.themes.keys().sorted().join(" ")
  expect listed_labels(edit study, coder, "{prefix} labels") == scheme.labels

  (interview, _) = sim.one_of(interviews)
  var awaiting = copy scheme.labels
  awaiting.retain((_, label) => label.themes.size > 1 and label.interview == interview)
  expect listed_labels(edit study, coder, "{prefix} review in {interview}") == awaiting
}
