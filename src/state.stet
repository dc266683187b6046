// The stored data, with its interviews and themes. The parts have the other changes that commands
// make to it, and the rules that every change has to follow.
part state/labeling, state/drafting, state/committing, state/rules, state/privacy_proofs

import json { Json }
import server/saved_state
import server/store
import ./codebook { Codebook }
import ./corpus { Corpus }
import ./drafts { Action, Draft, Step }
import ./interviews { Interview }
import ./labels { Label, LabelId, Revision }
import ./names { Name }
import ./queries { Hits }
import ./rejection { Rejection }
import ./spans { Span }

const max_interviews = 2_000
const max_text_size = 64 << 20  // For all of the interviews together.

data Theme {}

// The last commit that took a name out of the scheme.
data Retirement { coder: Name, revision: Revision }

// When a draft's first step was made. It's only saved once a step is undone.
data Beginning { revision: Revision }

data LabelIndexes { passage: store.Index<(Name, Int, Int)> }

LabelIndexes is store.Indexes<LabelId, Label> {
  fn add_keys(edit self, _id: LabelId, label: Label) {
    @passage.add((label.interview, label.span.start, label.span.end))
  }
}

type Labels = store.Table<LabelId, Label, store.InMemory, LabelIndexes>

pub type State {
  pub readonly interviews: store.Table<Name, Frozen<Interview>> = store.Table(),
  themes: store.Table<Name, Theme> = store.Table(),
  retirements: store.Table<Name, Retirement> = store.Table(),
  labels: store.Table<LabelId, Label, store.InMemory, LabelIndexes> = store.Table(),
  labels_made: Size = 0,
  revision: Revision = 0,
  steps: store.Table<(Name, Int), Step> = store.Table(),  // The drafts, by coder and step number.
  beginnings: store.Table<Name, Beginning> = store.Table(),  // By coder.
}

pub State is store.Tables

pub const database = saved_state.Database<State>.new()

pub fn State.new() -> State { State {} }

pub fn State.codebook(self) -> Codebook {
  claim every id: LabelId { result.labels.get(id) == @labels.row(id) }
  claim every theme: Name { result.themes.has(theme) == (@themes.row(theme) is not none) }

  Codebook(Set.of(@themes.all().keys()), @labels.all().to_map())
}

// The whole scheme, with just these labels. It's quick to make however many others there are.
fn State.codebook_with(self, ids: [LabelId]) -> Codebook {
  claim every id: LabelId {
    result.labels.get(id) == if ids.has(id) { @labels.row(id) } else { none }
  }

  claim every theme: Name { result.themes.has(theme) == (@themes.row(theme) is not none) }

  Codebook(Set.of(@themes.all().keys()), Map.of_pairs(@labels.get_all(ids)))
}

// ## Interviews

pub fn State.add_interview(edit self, name: Name, take interview: Interview) {
  if @interviews.has(name) {
    fail Rejection(:exists, "there's already an interview {name}")
  }

  names.check_new(name)
  text_size = @interviews.all().values().sum(each => each.text.size) + interview.text.size
  if @interviews.size() >= max_interviews or text_size > max_text_size {
    fail Rejection(
      :too_large,
      "a study can have {max_interviews} interviews, and {max_text_size} bytes of text",
    )
  }

  @interviews.insert(name, Frozen.of(interview))
}

// ## Themes

pub fn State.add_theme(edit self, name: Name) {
  if @themes.has(name) { fail Rejection(:exists, "there's already a theme {name}") }
  names.check_new(name)
  codebook.check_themes_fit(@themes.size() + 1)
  @themes.insert(name, Theme {})
}

fn State.has_themes(self, themes: [Name]) -> Bool { themes.all(theme => @themes.has(theme)) }

fn State.check_theme(self, theme: Name) {
  if @themes.has(theme) { return }
  retirement = @retirements.get(theme) else fail Rejection(:not_found, "there's no theme {theme}")
  fail Rejection(:conflict, "{retirement.coder} has merged or split {theme}")
}
