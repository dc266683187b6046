// The stored data, and the changes that commands make to it.
part state_rules, privacy_proofs

import json { Json }
import server/saved_state
import server/store
import ./codebook { Codebook }
import ./corpus { Corpus }
import ./drafts { Action, Draft, Step }
import ./interviews { Interview }
import ./labels { Label, LabelId, Revision }
import ./names { Name }
import ./queries { Hits }
import ./rejection { Rejection }
import ./spans { Span }

const max_labels = 100_000
const max_interviews = 2_000
const max_text_size = 64 << 20  // For all of the interviews together.

data Theme {}

// The last commit that took a name out of the scheme.
data Retirement { coder: Name, revision: Revision }

// When a draft's first step was made. It's only saved once a step is undone.
data Beginning { revision: Revision }

data LabelIndexes { passage: store.Index<(Name, Int, Int)> }

LabelIndexes is store.Indexes<LabelId, Label> {
  fn add_keys(edit self, _id: LabelId, label: Label) {
    @passage.add((label.interview, label.span.start, label.span.end))
  }
}

type Labels = store.Table<LabelId, Label, store.InMemory, LabelIndexes>

pub type State {
  pub readonly interviews: store.Table<Name, Frozen<Interview>> = store.Table(),
  themes: store.Table<Name, Theme> = store.Table(),
  retirements: store.Table<Name, Retirement> = store.Table(),
  labels: store.Table<LabelId, Label, store.InMemory, LabelIndexes> = store.Table(),
  labels_made: Size = 0,
  revision: Revision = 0,
  steps: store.Table<(Name, Int), Step> = store.Table(),  // The drafts, by coder and step number.
  beginnings: store.Table<Name, Beginning> = store.Table(),  // By coder.
}

pub State is store.Tables

pub const database = saved_state.Database<State>.new()

pub fn State.new() -> State { State {} }

pub fn State.codebook(self) -> Codebook {
  claim every id: LabelId { result.labels.get(id) == @labels.row(id) }
  claim every theme: Name { result.themes.has(theme) == (@themes.row(theme) is not none) }

  Codebook(Set.of(@themes.all().keys()), @labels.all().to_map())
}

// The whole scheme, with just these labels. It's quick to make however many others there are.
fn State.codebook_with(self, ids: [LabelId]) -> Codebook {
  claim every id: LabelId {
    result.labels.get(id) == if ids.has(id) { @labels.row(id) } else { none }
  }

  claim every theme: Name { result.themes.has(theme) == (@themes.row(theme) is not none) }

  Codebook(Set.of(@themes.all().keys()), Map.of_pairs(@labels.get_all(ids)))
}

// ## Interviews

pub fn State.add_interview(edit self, name: Name, take interview: Interview) {
  if @interviews.has(name) {
    fail Rejection(:exists, "there's already an interview {name}")
  }

  names.check_new(name)
  text_size = @interviews.all().values().sum(each => each.text.size) + interview.text.size
  if @interviews.size() >= max_interviews or text_size > max_text_size {
    fail Rejection(
      :too_large,
      "a study can have {max_interviews} interviews, and {max_text_size} bytes of text",
    )
  }

  @interviews.insert(name, Frozen.of(interview))
}

// ## Themes

pub fn State.add_theme(edit self, name: Name) {
  if @themes.has(name) { fail Rejection(:exists, "there's already a theme {name}") }
  names.check_new(name)
  codebook.check_themes_fit(@themes.size() + 1)
  @themes.insert(name, Theme {})
}

fn State.has_themes(self, themes: [Name]) -> Bool { themes.all(theme => @themes.has(theme)) }

fn State.check_theme(self, theme: Name) {
  if @themes.has(theme) { return }
  retirement = @retirements.get(theme) else fail Rejection(:not_found, "there's no theme {theme}")
  fail Rejection(:conflict, "{retirement.coder} has merged or split {theme}")
}

// ## Labels

// Returns the label's number. If the coder already has the same label, that's returned instead, so
// a request whose reply was lost is safe to repeat.
pub fn State.add_label(
  edit self,
  coder: Name,
  interview: Name,
  span: Span,
  theme: Name,
) -> LabelId {
  corpus.check_passage(@interviews, interview, span)
  @check_theme(theme)
  if find_label(@labels, coder, interview, span, theme) is some(id) { return id }
  check_room(@labels, 1)
  @insert_labels(coder, [(interview, span)], theme, is_autocoded: false)
  @labels_made
}

// `first` and `last` are the numbers of the new labels, if there are any.
pub data Coding { added: Size, already: Size, first: LabelId?, last: LabelId? }

// Labels each of a query's passages, unless the coder already has that label.
pub fn State.autocode(edit self, coder: Name, found: [Hits], theme: Name) -> Coding {
  // **Every passage has the coder's label with that theme.**
  claim if succeeds { are_labeled(@labels, coder, found, theme) }

  // So repeating it adds nothing, and is accepted even if the study is full.
  claim if @themes.row(theme) is not none and are_labeled(old @labels, coder, found, theme) {
    succeeds and result.added == 0
  }

  // **It touches no other label.** The new ones have the next numbers, and are on those passages.
  spec new_places = places_to_label(old @labels, old @interviews, coder, found, theme)
  claim if succeeds {
    @has_inserted(old self, coder, new_places, theme, is_autocoded: true)
      and result.added == new_places.size
      and every place in new_places { queries.is_listed(found, place.0, place.1) }
  }

  claim if fails { identical(self, old self) }

  @check_theme(theme)
  places = places_to_label(@labels, @interviews, coder, found, theme)
  first = @labels_made + 1
  @insert_labels(coder, places, theme, is_autocoded: true)
  Coding {
    added: places.size,
    already: found.sum(hits => hits.passages.spans.size) - places.size,
    first: if places.is_empty() { none } else { first },
    last: if places.is_empty() { none } else { @labels_made },
  }
}

spec fn is_labeled(labels: Labels, coder: Name, interview: Name, span: Span, theme: Name) -> Bool {
  any id: LabelId {
    labels.row(id) is some(label)
      and label.coder == coder
      and label.interview == interview
      and label.span == span
      and label.themes == [theme]
  }
}

spec fn are_labeled(labels: Labels, coder: Name, found: [Hits], theme: Name) -> Bool {
  every hits in found {
    every span in hits.passages.spans { is_labeled(labels, coder, hits.interview, span, theme) }
  }
}

// This fails as soon as there are too many, since a query may have found millions.
fn places_to_label(
  labels: Labels,
  texts: Corpus,
  coder: Name,
  found: [Hits],
  theme: Name,
) -> List<(Name, Span)> {
  claim if succeeds {
    every hits in found {
      every span in hits.passages.spans {
        result.has((hits.interview, span)) or is_labeled(labels, coder, hits.interview, span, theme)
      }
    }
  }

  claim if succeeds {
    every place in result {
      queries.is_listed(found, place.0, place.1)
        and texts.row(place.0) is some(text)
        and place.1.end <= text.length()
    }
  }

  claim if are_labeled(labels, coder, found, theme) { succeeds and result.is_empty() }

  var places = List<(Name, Span)>()
  for hits in found {
    for span in hits.passages.spans {
      if find_label(labels, coder, hits.interview, span, theme) is not none { continue }
      corpus.check_passage(texts, hits.interview, span)
      places.push((hits.interview, span))
      check_room(labels, places.size)
    }
  }

  places
}

fn check_room(labels: Labels, count: Size) {
  if labels.size() + count > max_labels {
    fail Rejection(:too_large, "a study can have {max_labels} labels")
  }
}

// Gives the new labels the next numbers, and marks them with a new revision.
fn State.insert_labels(
  edit self,
  coder: Name,
  places: [(Name, Span)],
  theme: Name,
  is_autocoded: Bool,
) {
  claim identical(self, State {
    ..old self,
    labels: @labels,
    labels_made: @labels_made,
    revision: @revision,
  })

  claim @revision == old @revision + 1, @has_inserted(old self, coder, places, theme, is_autocoded)

  @revision += 1
  for (interview, span) in places {
    @labels_made += 1
    @labels.insert(@labels_made, Label(coder, interview, span, theme, @revision, is_autocoded))
  }
}

// Whether the next numbers are this coder's new labels on those places, in order, and every other
// label is as it was.
spec fn State.has_inserted(
  self,
  before: State,
  coder: Name,
  places: [(Name, Span)],
  theme: Name,
  is_autocoded: Bool,
) -> Bool {
  @labels_made == before.labels_made + places.size
    and (every place in places { is_labeled(@labels, coder, place.0, place.1, theme) })
    and every id: LabelId {
      if before.labels_made < id <= @labels_made {
        before.labels.row(id) is none
          and @labels.row(id) is some(label)
          and (label.interview, label.span) == places[id - before.labels_made - 1]
          and label.coder == coder
          and label.themes == [theme]
          and label.changed_at == @revision
          and label.changed_by == coder
          and label.is_autocoded == is_autocoded
      } else {
        identical(@labels.row(id), before.labels.row(id))
      }
    }
}

fn find_label(labels: Labels, coder: Name, interview: Name, span: Span, theme: Name) -> LabelId? {
  claim (result is not none) == is_labeled(labels, coder, interview, span, theme)

  for row in labels.all_with_key(it => it.passage, (interview, span.start, span.end)) {
    if row.value().coder == coder and row.value().is_assigned_to(theme) { return row.key() }
  }

  none
}

pub fn State.remove_label(edit self, coder: Name, id: LabelId) {
  check_own(@labels, coder, [id])
  @labels.remove(id)
}

// Removes the labels numbered from `first` through `last`, and returns how many there were.
pub fn State.remove_labels(edit self, coder: Name, first: Int, last: Int) -> Size {
  remove_between(edit @labels, coder, first, last)
}

// It's given only the labels, which shows that it can't depend on anyone's draft.
fn remove_between(edit labels: Labels, coder: Name, first: Int, last: Int) -> Size {
  // **It removes the whole range and nothing else,** and never another coder's label.
  claim if succeeds {
    every id: LabelId {
      if first <= id <= last {
        labels.row(id) is none and ((old labels).row(id) is not some(was) or was.coder == coder)
      } else {
        identical(labels.row(id), (old labels).row(id))
      }
    }
  }

  ids = labels.all().keys().filter(id => first <= id <= last)
  if ids.is_empty() {
    fail Rejection(:not_found, "there are no labels from {first} to {last}")
  }

  check_own(labels, coder, ids)
  for done, id in ids {
    invariant every each: LabelId {
      identical(labels.row(each), if ids[..done].has(each) { none } else { (old labels).row(each) })
    }

    labels.remove(id)
  }

  ids.size
}

fn check_own(labels: Labels, coder: Name, ids: [LabelId]) {
  claim succeeds == every id in ids { labels.row(id) is some(label) and label.coder == coder }

  for id in ids {
    label = labels.get(id) else fail Rejection(:not_found, "there's no label {id}")
    if label.coder != coder {
      fail Rejection(:not_yours, "label {id} was made by {label.coder}")
    }
  }
}

// Decides labels that are awaiting review in the adopted scheme.
pub fn State.assign(edit self, coder: Name, theme: Name, ids: [LabelId]) {
  // **The first decision stands.** Nobody can give a label a theme that it no longer awaits.
  claim if succeeds {
    every id: LabelId {
      match ((old @labels).row(id), @labels.row(id)) {
        (some(was), some(now)) => if ids.has(id) {
          was.themes.has(theme) and now.themes == [theme]
        } else {
          now == was
        }
        (was, now) => was == now
      }
    }
  }

  @check_theme(theme)
  var book = @codebook_with(ids)
  drafts.check_choice(book, theme, ids)
  book.assign(ids, theme)
  _ = @save_labels(coder, book)
}

// Saves the labels as a new revision, and returns how many have different themes. Only those are
// marked as changed, since the mark stops other drafts' decisions on a label from settling it.
fn State.save_labels(edit self, coder: Name, book: Codebook) -> Size {
  proved require every id, label in book.labels {
    @labels.row(id) is some(was) and label.is_version_of(was) and label.has_mark_of(was)
  }

  claim identical(self, State { ..old self, labels: @labels, revision: @revision })
  claim @revision == old @revision + 1
  claim every id: LabelId { @has_saved(old self, coder, id, book.labels.get(id)) }
  claim result == (old self).count_changes(book.labels.entry_list())

  @revision += 1
  var changed = 0
  for id, label in book.labels {
    invariant every each: LabelId {
      @has_saved(old self, coder, each, if _rest.has(each) { none } else { book.labels.get(each) })
    }

    invariant changed
      == (old self).count_changes(book.labels.entry_list()[..book.labels.size - _rest.size()])

    was = @labels.get(id) else panic("the codebook's labels are from this State")
    if was == label { continue }
    var saved = label
    if not label.has_themes_of(was) {
      saved.changed_at = @revision
      saved.changed_by = coder
      changed += 1
    }

    @labels.put(id, saved)
  }

  changed
}

spec fn State.count_changes(self, labels: [MapEntry<LabelId, Label>]) -> Int {
  labels.count(entry => @labels.row(entry.key) is some(was) and not entry.value.has_themes_of(was))
}

// Whether the row has the wanted themes, and is marked as changed just if they're different. If
// nothing is wanted, it has to be as it was.
spec fn State.has_saved(self, before: State, coder: Name, id: LabelId, wanted: Label?) -> Bool {
  label = wanted else return identical(@labels.row(id), before.labels.row(id))
  (before.labels.row(id), @labels.row(id)) is (some(was), some(now))
    and now.is_version_of(was)
    and now.themes == label.themes
    and now.changed_at == if now.has_themes_of(was) { was.changed_at } else { @revision }
    and now.changed_by == if now.has_themes_of(was) { was.changed_by } else { some(coder) }
}

// ## Drafts

pub fn State.draft(self, coder: Name) -> Draft {
  claim every number: Int {
    identical(result.steps.get(number), @steps.row((coder, number)))
  }

  claim result.steps.keys().strictly_sorted((a, b) => a < b)
  claim result.coder == coder, result.beginning == @beginnings.row(coder)?.revision

  Draft {
    coder,
    steps: Map.of(@steps.all().under(coder).to_list(), ((key, step)) => (key.1, step)),
    beginning: @beginnings.get(coder)?.revision,
  }
}

// Returns the draft, unless a commit has since retired a theme that one of its steps names. That
// step no longer means what its coder meant, even if the name has come back.
fn State.usable_draft(self, coder: Name) -> Draft {
  draft = @draft(coder)
  check_retirements(draft, @retirements)
  draft
}

fn check_retirements(draft: Draft, retirements: store.Table<Name, Retirement>) {
  claim succeeds == every _, step in draft.steps {
    every theme in step.action.themes() {
      retirements.row(theme) is not some(retired) or retired.revision <= step.made_at
    }
  }

  for number, step in draft.steps {
    for theme in step.action.themes() {
      if retirements.get(theme) is some(retirement) and retirement.revision > step.made_at {
        fail Rejection(
          :conflict,
          "step {number} names {theme}, which {retirement.coder} has since merged or split",
        )
      }
    }
  }
}

// The codebook as this coder's draft would leave it.
pub fn State.draft_codebook(self, coder: Name) -> Codebook {
  claim if succeeds { result.keeps_labels_of(@codebook()) }

  // **Nobody is overruled unseen.** Unless one of the draft's decisions on a label stands, it
  // keeps each theme that the draft doesn't merge or split.
  claim if succeeds {
    every id, was in @codebook().labels {
      if not @draft(coder).any_decision_stands(id, was) {
        result.labels.get(id) is some(now)
          and every theme in was.themes { now.themes.has(theme) or @draft(coder).retires(theme) }
      }
    }
  }

  claim if succeeds {
    @draft(coder).shows_final_choices(@draft(coder).steps.size, @codebook(), result)
  }

  // It's refused if a step names a theme that has been marked as retired since.
  claim if succeeds {
    every _, step in @draft(coder).steps {
      every theme in step.action.themes() {
        @retirements.row(theme) is not some(retired) or retired.revision <= step.made_at
      }
    }
  }

  claim if succeeds {
    every theme in @codebook().themes { result.themes.has(theme) or @draft(coder).retires(theme) }
  }

  claim if succeeds {
    every theme in result.themes {
      @themes.row(theme) is not none or @draft(coder).has_target(theme)
    }
  }

  var book = @codebook()
  @usable_draft(coder).apply(edit book)
  book
}

// Returns the step's number.
pub fn State.add_step(edit self, coder: Name, action: Action) -> Int {
  claim identical(self, State { ..old self, steps: @steps })
  claim if succeeds { @steps.differs_only_at(old @steps, (coder, result)) }
  claim if succeeds {
    (old @steps).row((coder, result)) is none
      and @steps.row((coder, result)) is some(step)
      and step.action == action
      and step.made_at == @revision
      and every theme: Name {
        step.made_up.has(theme) == (action.targets().has(theme) and @themes.row(theme) is none)
      }
  }

  claim if succeeds {
    every theme in action.targets() { (old self).admits(theme, coder) }
  }

  // **A draft can't recode a label.** It can only choose a theme that the label has or awaits in
  // the adopted scheme, unless it merges or splits one of those.
  claim if succeeds and action is :assign(theme, ids) {
    every id in ids {
      @labels.row(id) is some(label)
        and any had in label.themes { had == theme or (old self).draft(coder).retires(had) }
    }
  }

  draft = @usable_draft(coder)
  made_up = action.targets().filter(theme => not @themes.has(theme))
  step = Step { action, made_at: @revision, made_up }

  // Other writers wait for this, so it only tries the step on the labels that could refuse it.
  book = match action {
    :merge(_, _) => @codebook_with([])
    :split(_, _) => @codebook()
    :assign(_, ids) => @codebook_with(ids)
  }

  draft.check_next(book, step)

  number = (draft.steps.keys().last() else 0) + 1
  @steps.insert((coder, number), step)
  number
}

// Returns the numbers of the steps that were removed.
pub fn State.undo(edit self, coder: Name, number: Int, cascades: Bool) -> List<Int> {
  // **It never moves the draft's beginning,** even if it removes every step.
  claim if succeeds {
    every revision: Revision {
      @draft(coder).began_before(revision) == (old self).draft(coder).began_before(revision)
    }
  }

  draft = @draft(coder)
  undone = draft.steps_to_undo(number, cascades)
  revision = draft.began_at() else panic("it has a step to undo")
  @beginnings.put(coder, Beginning { revision })
  @remove_steps(coder, undone)
  undone
}

// Returns the number of steps that it had.
pub fn State.discard_draft(edit self, coder: Name) -> Size {
  claim identical(self, State { ..old self, steps: @steps, beginnings: @beginnings })
  claim @has_ended_draft(old self, coder)

  numbers = @draft(coder).steps.keys()
  @remove_steps(coder, numbers)
  @beginnings.remove(coder)
  numbers.size
}

spec fn State.has_ended_draft(self, before: State, coder: Name) -> Bool {
  (every key: (Name, Int) {
    identical(@steps.row(key), if key.0 == coder { none } else { before.steps.row(key) })
  })
    and every name: Name {
      @beginnings.row(name) == if name == coder { none } else { before.beginnings.row(name) }
    }
}

fn State.remove_steps(edit self, coder: Name, numbers: [Int]) {
  claim identical(self, State { ..old self, steps: @steps })
  claim @has_removed_steps(old self, coder, numbers)

  for number in numbers { @steps.remove((coder, number)) }
}

spec fn State.has_removed_steps(self, before: State, coder: Name, numbers: [Int]) -> Bool {
  every key: (Name, Int) {
    identical(
      @steps.row(key),
      if key.0 == coder and numbers.has(key.1) { none } else { before.steps.row(key) },
    )
  }
}

pub data Adoption is Json {
  changed: Size,
  awaiting_review: Size,
  needs_decision: List<LabelId>,
  defaulted: Size?,  // Without `otherwise`, it's left out of the reply.
}

// Adopts what `draft_codebook` shows, and ends the draft. `pooling` has the names that the coder
// agrees to share with a theme that was added after her draft made them up. `otherwise` is a theme
// for the labels that would be left awaiting it.
pub fn State.commit(edit self, coder: Name, pooling: [Name], otherwise: Name?) -> Adoption {
  spec own = (old self).draft(coder)
  spec before = (old self).codebook()
  spec shown = (old self).draft_codebook(coder)
  spec adopted = (old self).codebook_to_commit(coder, otherwise).0

  // ## The labels

  // **A commit loses no label,** and notes a change on just those whose themes it changes.
  claim if succeeds {
    every id: LabelId {
      shown.labels.has(id) == ((old @labels).row(id) is not none)
        and @has_saved(old self, coder, id, adopted.labels.get(id))
    }
  }

  // A plain commit adopts exactly what the draft showed.
  claim if succeeds and otherwise is none { identical(adopted, shown) and result.defaulted is none }

  // **A decision that stands is adopted,** whatever `otherwise` says.
  claim if succeeds {
    every id, was in before.labels {
      every theme: Name {
        if own.has_final_choice(own.steps.size, id, was, theme) {
          @labels.row(id) is some(now) and now.themes == [theme]
        }
      }
    }
  }

  // ## What `otherwise` assigns

  // It assigns just the labels that `Draft.defaults` describes, and the rest are as shown.
  claim if succeeds and otherwise is some(theme) {
    every id, label in shown.labels {
      @labels.row(id) is some(now)
        and now.themes
          == if own.defaults(before, shown, theme, id) { [theme] } else { label.themes }
    }
  }

  // **It only picks among a label's choices,** so one that's assigned stays as it is.
  claim if succeeds {
    every id, label in shown.labels {
      @labels.row(id) is some(now)
        and (every theme in now.themes { label.themes.has(theme) })
        and (label.themes.size > 1 or now.themes == label.themes)
    }
  }

  // **It never decides what someone else labeled meanwhile.**
  claim if succeeds {
    every id, label in shown.labels {
      if (old @labels).row(id) is some(was)
          and was.changed_by != coder
          and own.began_before(was.changed_at) {
        @labels.row(id) is some(now) and now.themes == label.themes
      }
    }
  }

  // ## The scheme and the draft

  // The scheme is the one that the draft showed.
  claim if succeeds {
    every theme: Name { (@themes.row(theme) is not none) == shown.themes.has(theme) }
  }

  // None of its names brings in a hidden mark, unless the draft already had that name.
  claim if succeeds {
    every theme in shown.themes { (old self).admits(theme, coder) }
  }

  // **It swallows no new theme.** A name that the draft made up is still free, or else is listed.
  claim if succeeds {
    every _, step in own.steps {
      every theme in step.made_up { (old @themes).row(theme) is none or pooling.has(theme) }
    }
  }

  // It notes which adopted themes it retires, so that other drafts can tell.
  claim if succeeds { @has_retired(old self, coder, own.retired_themes()) }

  // It ends this coder's draft, and no other.
  claim if succeeds { @has_ended_draft(old self, coder) }

  // ## The reply

  // **It reports what needs a decision,** and nothing that it alone has changed.
  claim if succeeds {
    every id: LabelId {
      result.needs_decision.has(id)
        == (((old @labels).row(id), @labels.row(id)) is (some(was), some(now))
          and now.themes.size > 1
          and own.began_before(was.changed_at))
    }
  }

  // The counts are exact.
  claim if succeeds {
    result.changed == (old self).count_changes(adopted.labels.entry_list())
      and result.awaiting_review == adopted.labels.count((_, label) => label.themes.size > 1)
  }

  // So is `defaulted`, whose theme is in the scheme.
  claim if succeeds and otherwise is some(theme) {
    shown.themes.has(theme)
      and result.defaulted is some(count)
      and count == own.count_defaults(before, shown, theme)
  }

  draft = @draft(coder)
  if draft.steps.is_empty() { fail Rejection(:not_found, "there's no draft to commit") }
  check_clashes(draft, @themes, pooling)
  (book, defaulted) = @codebook_to_commit(coder, otherwise)

  changed = @save_labels(coder, book)
  @save_scheme(coder, draft.retired_themes(), book.themes)
  _ = @discard_draft(coder)
  Adoption {
    changed,
    awaiting_review: book.labels.count((_, label) => label.is_awaiting_review()),
    needs_decision: draft.needing_decision(book),
    defaulted,
  }
}

// Also returns how many labels `otherwise` assigned, if there is one.
fn State.codebook_to_commit(self, coder: Name, otherwise: Name?) -> (Codebook, Size?) {
  spec shown = @draft_codebook(coder)
  claim if succeeds {
    result.0.keeps_labels_of(@codebook()) and identical(result.0.themes, shown.themes)
  }

  claim if succeeds and otherwise is some(theme) {
    every id, label in shown.labels {
      result.0.labels.get(id) is some(now)
        and now.themes
          == if @draft(coder).defaults(@codebook(), shown, theme, id) {
            [theme]
          } else {
            label.themes
          }
    }
  }

  var book = @draft_codebook(coder)
  codebook.check_themes_fit(book.themes.size)
  theme = otherwise else return (book, none)
  book.check_theme(theme)
  ids = @draft(coder).labels_to_default(@codebook(), book, theme)
  book.assign(ids, theme)
  (book, ids.size)
}

fn check_clashes(draft: Draft, themes: store.Table<Name, Theme>, pooling: [Name]) {
  claim succeeds == every _, step in draft.steps {
    every theme in step.made_up { themes.row(theme) is none or pooling.has(theme) }
  }

  clashes = draft.steps.values().flat_map(step => step.made_up).filter(theme => themes.has(theme))
  if clashes.all(theme => pooling.has(theme)) { return }
  listed = Set.of(clashes).keys().join(", ")
  fail Rejection(
    :conflict,
    "the scheme now has {listed}, which your draft made up; to pool their labels, list each after commit pooling",
  )
}

// A theme can be both retired and in the scheme, if the draft brought its name back.
fn State.save_scheme(edit self, coder: Name, retired: [Name], scheme: Set<Name>) {
  claim identical(self, State { ..old self, themes: @themes, retirements: @retirements })
  claim every theme: Name {
    (@themes.row(theme) is not none)
      == (scheme.has(theme) or ((old @themes).row(theme) is not none and not retired.has(theme)))
  }

  claim @has_retired(old self, coder, retired)

  for done, theme in retired {
    invariant every each: Name {
      (@themes.row(each) is not none)
        == ((old @themes).row(each) is not none and not retired[..done].has(each))
    }

    if not @themes.has(theme) { continue }  // It was only ever in the draft.
    @themes.remove(theme)
    @retirements.put(theme, Retirement { coder, revision: @revision })
  }

  for theme in scheme { @themes.put(theme, Theme {}) }
}

spec fn State.has_retired(self, before: State, coder: Name, retired: [Name]) -> Bool {
  every theme: Name {
    @retirements.row(theme)
      == if before.themes.row(theme) is not none and retired.has(theme) {
        some(Retirement { coder, revision: @revision })
      } else {
        before.retirements.row(theme)
      }
  }
}
