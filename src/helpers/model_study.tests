// A slow model of a study, which says what each write should do. It's written from README.md and
// NOTES.md, and calls none of the server's code. In place of revisions, each draft and each of its
// steps lists what has happened since it was made.
import json

// With several themes, it awaits review.
pub data Label { coder: Text, interview: Text, start: Int, end: Int, themes: Set<Text> }

pub data Scheme {
  themes: Set<Text> = Set(),
  labels: Map<Int, Label> = Map(),
  autocoded: Set<Int> = Set(),
}

pub type Action =
  | merge(sources: List<Text>, target: Text)
  | split(source: Text, parts: List<Text>)
  | assign(theme: Text, ids: List<Int>)

pub type Request =
  | theme(Text)
  | label(interview: Text, start: Int, end: Int, theme: Text)
  | autocode(theme: Text, passages: List<(Text, Int, Int)>)  // The passages are the last query's.
  | unlabel(Int)
  | unlabel_range(first: Int, last: Int)
  | assign(theme: Text, ids: List<Int>)
  | step(Action)
  | undo(number: Int, cascades: Bool)
  | discard
  | commit(pooling: List<Text>, otherwise: Text?)

pub fn Request.line(self) -> Text {
  match self {
    :theme(name) => "theme {name}"
    :label(interview, start, end, theme) => "label {interview} {start} {end} {theme}"
    :autocode(theme, _) => "autocode {theme}"
    :unlabel(id) => "unlabel {id}"
    :unlabel_range(first, last) => "unlabel {first} to {last}"
    :assign(theme, ids) => "assign {theme} {ids.map(id => "{id}").join(" ")}"
    :step(:merge(sources, target)) => "draft merge {sources.join(" ")} into {target}"
    :step(:split(source, parts)) => "draft split {source} into {parts.join(" ")}"
    :step(:assign(theme, ids)) => "draft assign {theme} {ids.map(id => "{id}").join(" ")}"
    :undo(number, cascades) => "undo {number}{if cascades { " cascade" } else { "" }}"
    :discard => "discard"
    :commit(pooling, otherwise) => {
      var line = "commit"
      if not pooling.is_empty() { line.add(" pooling {pooling.join(" ")}") }
      if otherwise is some(theme) { line.add(" otherwise {theme}") }
      line
    }
  }
}

pub data Refusal { error: Text }

data Step {
  coder: Text,
  number: Int,
  action: Action,
  themes_then: Set<Text>,
  changed_since: Set<Int> = Set(),
  retired_since: Set<Text> = Set(),
}

pub type Model {
  pub readonly adopted: Scheme = Scheme {},
  retired: Set<Text> = Set(),
  labels_made: Int = 0,
  last_changed_by: Map<Int, Text> = Map(),
  steps: List<Step> = [],
  changed_during_draft: Map<Text, Set<Int>> = Map(),
}

pub fn Model.new() -> Model { Model {} }

// Returns the reply, or for a refusal just its error. A new label's reply leaves out its text.
pub fn Model.send(edit self, coder: Str, request: Request) -> Text {
  var after = copy self
  reply = after.run(coder, request) catch Refusal(refusal) { return refusal.error }
  for id, label in after.adopted.labels {
    if @adopted.labels.get(id) != label { after.last_changed_by[id] = coder }
  }

  self = after
  reply
}

// The scheme as this coder's draft leaves it.
pub fn Model.drafted(self, coder: Str) -> Scheme {
  var scheme = @adopted, undecided = @adopted
  for step in @steps_of(coder) {
    if step.retired_since.has_any(Set.of(step.action.names())) {
      fail Refusal { error: "conflict" }
    }

    scheme.reshape(step.action)
    undecided.reshape(step.action)
    :assign(theme, ids) = step.action else continue
    for id, edit label in scheme.labels {
      if not ids.has(id) { continue }
      still_stands = (@adopted.labels[id].themes.size > 1 or @last_changed_by[id] == coder)
        and undecided.labels[id].themes.has(theme)
      if still_stands or not step.changed_since.has(id) { label.themes = Set() }
      label.themes.add(theme)
    }
  }

  scheme
}

// The scheme as just the merges and splits of this coder's draft leave it.
fn Model.reshaped(self, coder: Str) -> Scheme {
  var undecided = copy self
  undecided.steps.retain(step => step.action is not :assign(_, _))
  undecided.drafted(coder)
}

fn Model.run(edit self, coder: Str, request: Request) -> Text {
  match request {
    :theme(name) => {
      if not @adopted.themes.add(name) { fail Refusal { error: "exists" } }
      json.object().put("theme", name).finish()
    }
    :label(interview, start, end, theme) => {
      @check_not_retired(theme)
      @adopted.check_themes([theme])
      id = @add(Label { coder, interview, start, end, themes: Set.of([theme]) })
      json.object().put("label", id).finish()
    }
    :autocode(theme, passages) => @autocode(coder, theme, passages)
    :unlabel(id) => {
      if @adopted.label(id).coder != coder { fail Refusal { error: "not_yours" } }
      @adopted.labels.retain((each, _) => each != id)
      json.object().put("removed", id).finish()
    }
    :unlabel_range(first, last) =>
      json.object().put("labels_removed", @remove_range(coder, first, last)).finish()
    :assign(theme, ids) => {
      @check_not_retired(theme)
      @adopted.check_choice(theme, ids)
      for id in ids {
        _ = @save(id, Label { ..@adopted.label(id), themes: Set.of([theme]) })
      }

      json.object().put("assigned", ids).finish()
    }
    :step(action) => json.object().put("step", @add_step(coder, action)).finish()
    :undo(number, cascades) => json.object().put("undone", @undo(coder, number, cascades)).finish()
    :discard => json.object().put("discarded", @discard(coder)).finish()
    :commit(pooling, otherwise) => @commit(coder, pooling, otherwise)
  }
}

fn Model.add(edit self, label: Label) -> Int {
  for id, other in @adopted.labels {
    if other == label { return id }
  }

  @labels_made += 1
  _ = @save(@labels_made, label)
  @labels_made
}

fn Model.autocode(edit self, coder: Str, theme: Text, passages: [(Text, Int, Int)]) -> Text {
  @check_not_retired(theme)
  @adopted.check_themes([theme])
  var ids = List<Int>()
  for (interview, start, end) in passages {
    label = Label { coder, interview, start, end, themes: Set.of([theme]) }
    if not @adopted.labels.values().has(label) { ids.push(@add(label)) }
  }

  @adopted.autocoded.extend(ids)
  json.object()
    .put("added", ids.size)
    .put("already", passages.size - ids.size)
    .int("first", ids.min())
    .int("last", ids.max())
    .finish()
}

fn Model.remove_range(edit self, coder: Str, first: Int, last: Int) -> Int {
  if first > last { fail Refusal { error: "bad_request" } }
  removed =
    @adopted.labels.filter_map((id, label) => if first <= id <= last { label } else { none })
  if removed.any(label => label.coder != coder) { fail Refusal { error: "not_yours" } }
  if removed.is_empty() { fail Refusal { error: "not_found" } }
  @adopted.labels.retain((id, _) => id < first or id > last)
  removed.size
}

// Returns whether that changed the label.
fn Model.save(edit self, id: Int, label: Label) -> Bool {
  if @adopted.labels.get(id) == label { return false }
  @adopted.labels[id] = label
  for edit step in @steps { step.changed_since.add(id) }
  for _, edit changed in @changed_during_draft { changed.add(id) }
  true
}

fn Model.add_step(edit self, coder: Str, action: Action) -> Int {
  is_senseless = match action {
    :merge(sources, target) => Set.of(sources).size < sources.size or sources == [target]
    :split(source, parts) => Set.of(parts + [source]).size <= parts.size
    :assign(_, _) => false
  }

  if is_senseless { fail Refusal { error: "bad_request" } }
  scheme = @drafted(coder)
  match action {
    :merge(sources, _) => scheme.check_themes(sources)
    :split(source, _) => scheme.check_themes([source])
    :assign(theme, ids) => {
      scheme.check_choice(theme, ids)
      @reshaped(coder).check_choice(theme, ids)
    }
  }

  number = 1 + (@steps_of(coder).last()?.number else 0)
  @steps.push(Step { coder, number, action, themes_then: @adopted.themes })
  if not @changed_during_draft.has(coder) { @changed_during_draft[coder] = Set() }
  number
}

fn Model.undo(edit self, coder: Str, number: Int, cascades: Bool) -> List<Int> {
  steps = @steps_of(coder)
  first = steps.first_where(step => step.number == number) else fail Refusal { error: "not_found" }
  var undone: List<Step> = [first]
  for step in steps {
    if first.action is :assign(_, _) or step.number <= number { continue }
    names = step.action.names()
    if undone.any(earlier => earlier.action.names().any(name => names.has(name))) {
      undone.push(step)
    }
  }

  if undone.size > 1 and not cascades { fail Refusal { error: "conflict" } }
  @steps.retain(step => not undone.has(step))
  undone.map(step => step.number)
}

fn Model.discard(edit self, coder: Str) -> Int {
  count = @steps_of(coder).size
  @steps.retain(step => step.coder != coder)
  _ = @changed_during_draft.swap_remove(coder)
  count
}

fn Model.commit(edit self, coder: Str, pooling: [Text], otherwise: Text?) -> Text {
  steps = @steps_of(coder)
  if steps.is_empty() { fail Refusal { error: "not_found" } }
  late = @changed_during_draft[coder]
  for step in steps {
    for theme in @adopted.themes.difference(step.themes_then) {
      if step.action.leads_to(theme) and not pooling.has(theme) {
        fail Refusal { error: "conflict" }
      }
    }
  }

  var scheme = @drafted(coder), defaulted = 0
  if otherwise is some(theme) {
    scheme.check_themes([theme])
    reshaped = @reshaped(coder)
    for id, edit label in scheme.labels {
      is_held_back = late.has(id)
        and (@last_changed_by[id] != coder or not reshaped.labels[id].themes.has(theme))
      if label.themes.size > 1 and label.themes.has(theme) and not is_held_back {
        label.themes = Set.of([theme])
        defaulted += 1
      }
    }
  }

  _ = @discard(coder)
  for step in steps {
    for theme in step.action.retired_names() {
      if not @adopted.themes.has(theme) { continue }
      @retired.add(theme)
      for edit other in @steps { other.retired_since.add(theme) }
    }
  }

  var changed = 0
  for id, label in scheme.labels {
    if @save(id, label) { changed += 1 }
  }

  @adopted.themes = scheme.themes
  awaiting = scheme.labels.filter_map((id, label) => if label.themes.size > 1 { id } else { none })
  reply = json.object()
    .put("changed", changed)
    .put("awaiting_review", awaiting.size)
    .put("needs_decision", awaiting.filter(id => late.has(id)))
  if otherwise is none { reply.finish() } else { reply.put("defaulted", defaulted).finish() }
}

fn Model.steps_of(self, coder: Str) -> List<Step> { @steps.filter(step => step.coder == coder) }

fn Model.check_not_retired(self, theme: Text) {
  if @retired.has(theme) and not @adopted.themes.has(theme) { fail Refusal { error: "conflict" } }
}

fn Action.names(self) -> List<Text> {
  match self {
    :merge(names, name) | :split(name, names) => names + [name]
    :assign(theme, _) => [theme]
  }
}

fn Action.leads_to(self, theme: Text) -> Bool {
  match self {
    :merge(_, target) => target == theme
    :split(_, parts) => parts.has(theme)
    :assign(_, _) => false
  }
}

fn Action.retired_names(self) -> List<Text> {
  match self {
    :merge(sources, target) => sources.filter(source => source != target)
    :split(source, _) => [source]
    :assign(_, _) => []
  }
}

fn Scheme.reshape(edit self, action: Action) {
  match action {
    :merge(sources, target) => @replace(sources, [target])
    :split(source, parts) => @replace([source], parts)
    :assign(_, _) => {}
  }
}

fn Scheme.replace(edit self, sources: [Text], targets: [Text]) {
  (gone, come) = (Set.of(sources), Set.of(targets))
  @themes = @themes.difference(gone).union(come)
  for _, edit label in @labels {
    if label.themes.has_any(gone) { label.themes = label.themes.difference(gone).union(come) }
  }
}

fn Scheme.label(self, id: Int) -> Label { @labels.get(id) else fail Refusal { error: "not_found" } }

fn Scheme.check_themes(self, themes: [Text]) {
  if not @themes.has_all(Set.of(themes)) { fail Refusal { error: "not_found" } }
}

fn Scheme.check_choice(self, theme: Text, ids: [Int]) {
  @check_themes([theme])
  for id in ids {
    if not @label(id).themes.has(theme) { fail Refusal { error: "conflict" } }
  }
}
