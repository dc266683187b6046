// A draft is a list of steps, and not a copy of the labels. It's applied to the adopted labels
// whenever it's looked at, so it always shows what a commit would adopt at that moment.
import json
import ./codebook { Codebook }
import ./labels { Label, LabelId, Revision }
import ./names { Name }
import ./rejection { Rejection }

pub const max_themes = 1_000
pub const max_choices = 10  // The most themes that a new split can leave a label to choose among.
const max_steps = 10_000
const max_reshapes = 100  // Each merge or split takes a pass over the labels.

// A label that's made after a draft's splits awaits all of their parts, however many there are.
// This bounds the memory that such labels take, and the size of a commit.
const max_choices_in_all = 2_000_000

pub type Action =
  | merge(sources: List<Name>, target: Name)
  | split(source: Name, parts: List<Name>)
  | assign(theme: Name, labels: List<LabelId>)

// A *reshape* is a merge or a split, and the other steps are *decisions*.
fn Action.is_reshape(self) -> Bool { self is not :assign(_, _) }

pub fn Action.themes(self) -> List<Name> {
  match self {
    :merge(sources, target) => sources + [target]
    :split(source, parts) => [source] + parts
    :assign(theme, _) => [theme]
  }
}

// A merge's result, or a split's parts.
pub fn Action.targets(self) -> List<Name> {
  match self {
    :merge(_, target) => [target]
    :split(_, parts) => parts
    :assign(_, _) => []
  }
}

pub spec fn Action.retires(self, theme: Name) -> Bool {
  match self {
    :merge(sources, target) => sources.has(theme) and theme != target
    :split(source, _) => theme == source
    :assign(_, _) => false
  }
}

pub spec fn Action.decides(self, id: LabelId) -> Bool { self is :assign(_, ids) and ids.has(id) }

// The themes that it takes out of the scheme.
pub fn Action.retired_themes(self) -> List<Name> {
  claim every theme: Name { result.has(theme) == @retires(theme) }

  match self {
    :merge(sources, target) => sources.filter(source => source != target)
    :split(source, _) => [source]
    :assign(_, _) => []
  }
}

// A request can only split a theme into such parts.
pub spec fn are_parts_of(parts: [Name], source: Name) -> Bool {
  parts.size >= 2 and parts[0] != parts[1] and not parts.has(source)
}

pub data Step {
  action: Action,
  made_at: Revision,         // The revision of the labels that the coder was looking at.
  made_up: List<Name> = [],  // Its targets that the adopted scheme then lacked.
}

// Whether the merges and splits among these steps leave a label of one theme with the other, or
// awaiting it.
spec fn leads_to(steps: [Step], origin: Name, theme: Name) -> Bool {
  first = steps.first() else return origin == theme
  if first.action.retires(origin) {
    any target in first.action.targets() { leads_to(steps[1..], target, theme) }
  } else {
    leads_to(steps[1..], origin, theme)
  }
}

spec fn label_leads_to(steps: [Step], label: Label, theme: Name) -> Bool {
  any had in label.themes { leads_to(steps, had, theme) }
}

// Whether the adopted label hasn't changed since this step, or has only changed in a way that lets
// its decision stand. `reshapes` are the merges and splits before it in the coder's draft.
spec fn Step.is_undisputed_on(self, label: Label, coder: Name, reshapes: [Step]) -> Bool {
  label.changed_at <= @made_at
    or ((label.themes.size > 1 or label.changed_by == coder)
      and @action is :assign(theme, _)
      and label_leads_to(reshapes, label, theme))
}

pub data Draft {
  coder: Name,
  steps: Map<Int, Step>,  // They're in order, by their numbers.
  beginning: Revision?,   // `undo` notes this, since the steps that are left may not show it.
}

spec fn Draft.has_begun(self) -> Bool { @beginning is not none or not @steps.is_empty() }

pub spec fn Draft.began_before(self, revision: Revision) -> Bool {
  (@beginning is some(began) and began < revision)
    or any _, step in @steps { step.made_at < revision }
}

// It's none if the coder has no draft.
pub fn Draft.began_at(self) -> Revision? {
  claim (result is not none) == @has_begun()
  claim every revision: Revision {
    @began_before(revision) == (result is some(began) and began < revision)
  }

  var times = @steps.map((_, step) => step.made_at)
  if @beginning is some(began) { times.push(began) }
  times.min()
}

pub spec fn Draft.retires(self, theme: Name) -> Bool {
  any _, step in @steps { step.action.retires(theme) }
}

spec fn reshapes_in(steps: [Step]) -> [Step] {
  steps.filter(step => step.action is :merge(_, _) | :split(_, _))
}

// Whether the step at this index decides this adopted label, and its decision stands.
spec fn Draft.decision_stands_at(self, index: Int, id: LabelId, label: Label) -> Bool {
  @steps.values().get(index) is some(step)
    and step.action.decides(id)
    and step.is_undisputed_on(label, @coder, reshapes_in(@steps.values()[..index]))
}

pub spec fn Draft.any_decision_stands(self, id: LabelId, label: Label) -> Bool {
  any index in 0..@steps.size { @decision_stands_at(index, id, label) }
}

// Whether, in the first `count` steps, the last decision on this adopted label stands and chose
// this theme, which isn't then merged or split.
pub spec fn Draft.has_final_choice(
  self,
  count: Int,
  id: LabelId,
  label: Label,
  theme: Name,
) -> Bool {
  any index in 0..count {
    @decision_stands_at(index, id, label)
      and @steps.value_at(index).action is :assign(chosen, _)
      and chosen == theme
      and every later in index + 1..min(count, @steps.size) {
        not @steps.value_at(later).action.decides(id)
          and not @steps.value_at(later).action.retires(theme)
      }
  }
}

// Whether `drafted` gives each label the final choice of the first `count` steps, if it has one.
pub spec fn Draft.shows_final_choices(
  self,
  count: Int,
  adopted: Codebook,
  drafted: Codebook,
) -> Bool {
  every id, was in adopted.labels {
    every theme: Name {
      if @has_final_choice(count, id, was, theme) {
        drafted.labels.get(id) is some(now) and now.themes == [theme]
      }
    }
  }
}

pub fn Draft.retired_themes(self) -> List<Name> {
  claim every theme: Name { result.has(theme) == @retires(theme) }

  @steps.values().flat_map(step => step.action.retired_themes())
}

fn Draft.reshapes(self) -> List<Step> {
  claim result == reshapes_in(@steps.values())

  @steps.filter_map((_, step) => if step.action.is_reshape() { step } else { none })
}

pub fn Draft.has_target(self, theme: Name) -> Bool {
  @steps.any((_, step) => step.action.targets().has(theme))
}

pub fn Draft.apply(self, edit book: Codebook) {
  // It applies each step once, in order.
  claim before Step.apply(step, _, _) { @steps.values().get(Step.apply.calls.size) == step }
  claim if succeeds { Step.apply.calls.size == @steps.size }

  claim if succeeds { book.keeps_labels_of(old book) }

  // A theme only leaves the scheme if a step retires it, and only joins it as a step's target.
  claim if succeeds {
    every theme in old book.themes { book.themes.has(theme) or @retires(theme) }
  }

  claim if succeeds {
    every theme in book.themes { (old book.themes).has(theme) or @has_target(theme) }
  }

  // **Nobody is overruled unseen.** Unless a step's decision on a label stands, it keeps each
  // theme that isn't merged or split.
  claim if succeeds {
    every id, was in old book.labels {
      if not @any_decision_stands(id, was) {
        book.labels.get(id) is some(now)
          and every theme in was.themes { now.themes.has(theme) or @retires(theme) }
      }
    }
  }

  // **A decision that stands isn't lost.**
  claim if succeeds { @shows_final_choices(@steps.size, old book, book) }

  // A decision is judged by the adopted label, and not by what earlier decisions made of it.
  began = @began_at() else return
  late = book.labels.filter((_, label) => label.changed_at > began)
  var reshapes = List<Step>()
  for index in 0..@steps.size {
    invariant reshapes == reshapes_in(@steps.values()[..index])
    invariant @shows_final_choices(index, old book, book)

    step = @steps.value_at(index)
    step.apply(edit book, step.disputed_labels(late, @coder, reshapes))
    if step.action.is_reshape() { reshapes.push(step) }
  }
}

// Returns those of the adopted labels on which this step's decision no longer stands.
fn Step.disputed_labels(
  self,
  adopted: Map<LabelId, Label>,
  coder: Name,
  reshapes: [Step],
) -> Set<LabelId> {
  claim every id: LabelId {
    result.has(id)
      == (@action.decides(id)
        and adopted.get(id) is some(label)
        and not @is_undisputed_on(label, coder, reshapes))
  }

  :assign(theme, ids) = @action else return Set()
  changed = ids.filter(id => adopted.get(id) is some(label) and label.changed_at > @made_at)
  if changed.is_empty() { return Set() }
  origins = origins_of(theme, reshapes)
  Set.of(changed.filter(id => {
    label = adopted[id]
    is_settled_by_colleague = not label.is_awaiting_review() and label.changed_by != coder
    is_settled_by_colleague or not origins.include(label)
  }))
}

// If this fails, discard the codebook.
pub fn Step.apply(self, edit book: Codebook, disputed: Set<LabelId> = Set()) {
  claim if succeeds { book.keeps_labels_of(old book) }
  claim if succeeds {
    every theme in old book.themes { book.themes.has(theme) or @action.retires(theme) }
  }

  claim if succeeds {
    every theme in book.themes { (old book.themes).has(theme) or @action.targets().has(theme) }
  }

  claim if succeeds {
    every id, was in old book.labels {
      if disputed.has(id) or not @action.decides(id) {
        book.labels.get(id) is some(now)
          and every theme in was.themes { now.themes.has(theme) or @action.retires(theme) }
      }
    }
  }

  claim if succeeds {
    every id, was in old book.labels {
      if was.themes is [theme] and not @action.decides(id) and not @action.retires(theme) {
        book.labels.get(id) is some(now) and now.themes == [theme]
      }
    }
  }

  // A decision settles each of its labels that isn't disputed, and touches no other label.
  claim if succeeds and @action is :assign(theme, ids) {
    every id, was in old book.labels {
      book.labels.get(id) is some(now)
        and if ids.has(id) { disputed.has(id) or now.themes == [theme] } else { now == was }
    }
  }

  claim if succeeds and @action is :merge(sources, target) {
    book.is_merged(old book, sources, target) and book.differs_only_in(old book, sources + [target])
  }

  // **A split leaves each of the theme's labels awaiting review,** among all of the parts.
  claim if succeeds and @action is :split(source, parts) and are_parts_of(parts, source) {
    book.differs_only_in(old book, [source]) and every id, was in old book.labels {
      if was.themes.has(source) {
        book.labels.get(id) is some(now)
          and now.themes.size > 1
          and not now.themes.has(source)
          and every part in parts { now.themes.has(part) }
      }
    }
  }

  match @action {
    :merge(sources, target) => {
      reshape(edit book, sources, [target])
      proof codebook.merge_pools_characters(book, old book, sources, Set.of(sources), target)
      proof codebook.merge_keeps_assignments(book, old book, Set.of(sources), target)
      proof codebook.reshape_spares_others(
        book,
        old book,
        Set.of(sources),
        [target],
        sources + [target],
      )
    }
    :split(source, parts) => {
      reshape(edit book, [source], parts)
      check_choices_fit(book)
      proof if are_parts_of(parts, source) {
        codebook.reshape_spares_others(book, old book, Set.of([source]), parts, [source])
      }
    }
    :assign(theme, ids) => book.assign(ids, theme, disputed)
  }
}

fn reshape(edit book: Codebook, sources: [Name], targets: [Name]) {
  for source in sources { book.check_theme(source) }
  book.reshape(Set.of(sources), targets)
}

fn check_choices_fit(book: Codebook) {
  var choices = 0
  for _, label in book.labels { choices += label.themes.size }
  if choices > max_choices_in_all {
    fail Rejection(
      :too_large,
      "a draft's splits can leave the labels {max_choices_in_all} choices in all",
    )
  }
}

pub fn check_themes_fit(book: Codebook) {
  if book.themes.size > max_themes {
    fail Rejection(:too_large, "a scheme can have {max_themes} themes")
  }
}

// Late work can leave a label with more choices, so this only looks at the labels that are split.
fn check_room_to_split(book: Codebook, source: Name, parts: [Name]) {
  for id, label in book.labels {
    if not label.themes.has(source) { continue }
    others = label.themes.count(theme => theme != source and not parts.has(theme))
    if others + parts.size > max_choices {
      fail Rejection(
        :too_large,
        "label {id} would await a choice among over {max_choices} themes, so assign it first",
      )
    }
  }
}

// Returns the labels that were made or changed since the draft began, and that it leaves awaiting
// review. `book` is the codebook after the draft.
pub fn Draft.needing_decision(self, book: Codebook) -> List<LabelId> {
  claim every id: LabelId {
    result.has(id)
      == (book.labels.get(id) is some(label)
        and label.themes.size != 1
        and @began_before(label.changed_at))
  }

  began = @began_at() else return []
  book.labels.filter_map((id, label) => if label.is_awaiting_review() and label.changed_at > began {
    id
  } else {
    none
  })
}

// Whether `commit otherwise` gives the label this theme.
pub spec fn Draft.defaults(
  self,
  adopted: Codebook,
  drafted: Codebook,
  theme: Name,
  id: LabelId,
) -> Bool {
  @has_begun()
    and drafted.labels.get(id) is some(label)
    and label.themes.size > 1
    and label.themes.has(theme)
    and (not @began_before(label.changed_at)
      or (label.changed_by == @coder
        and adopted.labels.get(id) is some(was)
        and label_leads_to(reshapes_in(@steps.values()), was, theme)))
}

pub spec fn Draft.count_defaults(self, adopted: Codebook, drafted: Codebook, theme: Name) -> Int {
  drafted.labels.keys().count(id => @defaults(adopted, drafted, theme, id))
}

// Returns the labels to which `commit otherwise` gives the theme. `drafted` is what the draft makes
// of `adopted`.
pub fn Draft.labels_to_default(
  self,
  adopted: Codebook,
  drafted: Codebook,
  theme: Name,
) -> List<LabelId> {
  claim every id: LabelId { result.has(id) == @defaults(adopted, drafted, theme, id) }
  claim result.size == @count_defaults(adopted, drafted, theme)

  began = @began_at() else return []
  origins = origins_of(theme, @reshapes())
  drafted.labels.keys().filter(id => {
    label = drafted.labels[id]
    if not label.is_awaiting_review() or not label.themes.has(theme) { return false }

    // A colleague's later work is left for the commit to report. So is a later decision of the
    // coder's own that this theme would overrule, as in `check_decision`.
    label.changed_at <= began
      or (label.changed_by == @coder
        and adopted.labels.get(id) is some(was)
        and origins.include(was))
  })
}

// Checks a new step against the codebook as the draft leaves it. The limits on a split are checked
// here and not whenever it's applied, or a colleague's later work could make the draft unusable.
pub fn Draft.check_next(self, take book: Codebook, step: Step) {
  claim if succeeds and step.action is :assign(theme, ids) {
    every id in ids {
      (old book).labels.get(id) is some(label)
        and any had in label.themes { had == theme or @retires(had) }
    }
  }

  for theme in step.made_up {
    if not @has_target(theme) { names.check_new(theme) }
  }

  reshapes = @steps.count((_, each) => each.action.is_reshape())
  if @steps.size >= max_steps or (reshapes >= max_reshapes and step.action.is_reshape()) {
    fail Rejection(
      :too_large,
      "a draft can have {max_steps} steps, and {max_reshapes} merges and splits",
    )
  }

  if step.action is :assign(theme, ids) { return @check_decision(book, theme, ids) }
  @apply(edit book)
  :split(source, parts) = step.action else return step.apply(edit book)
  check_room_to_split(book, source, parts)
  step.apply(edit book)
  check_themes_fit(book)
}

// A label may await a theme only because this draft chose it before someone else decided otherwise.
// Choosing it again would overrule them, so that's left for the commit to report.
fn Draft.check_decision(self, adopted: Codebook, theme: Name, ids: [LabelId]) {
  var drafted = copy adopted
  @apply(edit drafted)
  check_choice(drafted, theme, ids)

  origins = origins_of(theme, @reshapes())
  prove every origin in origins.themes { origin == theme or @retires(origin) }
  for id in ids {
    label = adopted.labels.get(id) else panic("a draft adds no label")
    if not origins.include(label) {
      fail Rejection(
        :conflict,
        "label {id} has since become {label.themes.join(" or ")}, so commit and then review it",
      )
    }
  }
}

// The adopted themes that lead to one theme of a draft. Finding them takes a pass over the merges
// and splits, which is made once for all of the labels.
type Origins { themes: Set<Name> }

// Whether the merges and splits leave this adopted label with that theme, or awaiting it.
fn Origins.include(self, label: Label) -> Bool { label.themes.any(had => @themes.has(had)) }

fn origins_of(theme: Name, reshapes: [Step]) -> Origins {
  claim every origin: Name {
    result.themes.has(origin) == leads_to(reshapes, origin, theme)
  }

  claim every origin in result.themes {
    origin == theme or any step in reshapes { step.action.retires(origin) }
  }

  var origins = Set.of([theme])
  for index, step in reverse reshapes {
    invariant every origin: Name {
      origins.has(origin) == leads_to(reshapes[index..], origin, theme)
    }

    leads_there = step.action.targets().any(target => origins.has(target))
    retired = step.action.retired_themes()
    for done, source in retired {
      invariant every origin: Name {
        origins.has(origin)
          == if retired[..done].has(origin) {
            leads_there
          } else {
            leads_to(reshapes[index + 1..], origin, theme)
          }
      }

      if leads_there { origins.add(source) } else { origins.swap_remove(source) }
    }
  }

  Origins { themes: origins }
}

// Returns the numbers of this step and of those that have to go with it.
pub fn Draft.steps_to_undo(self, number: Int, cascades: Bool) -> List<Int> {
  if not @steps.has(number) { fail Rejection(:not_found, "there's no step {number}") }
  dependents = @dependents(number)
  if not dependents.is_empty() and not cascades {
    fail Rejection(
      :conflict,
      "steps {dependents} build on step {number}; to undo them too, add cascade",
    )
  }

  [number] + dependents
}

// Returns the later steps that may rely on this one, because they share a theme with a merge or a
// split that would be undone.
fn Draft.dependents(self, undone: Int) -> List<Int> {
  var dependents = List<Int>(), unsettled = Set<Name>()
  for number, step in @steps {
    is_dependent = step.action.themes().any(theme => unsettled.has(theme))
    if is_dependent { dependents.push(number) }
    if (is_dependent or number == undone) and step.action.is_reshape() {
      unsettled.extend(step.action.themes())
    }
  }

  dependents
}

// A label can only be assigned to a theme that it awaits, so nobody can recode a colleague's work.
pub fn check_choice(book: Codebook, theme: Name, ids: [LabelId]) {
  claim succeeds
    == (book.themes.has(theme) and every id in ids {
      book.labels.get(id) is some(label) and label.themes.has(theme)
    })

  book.check_theme(theme)
  for id in ids {
    label = book.labels.get(id) else fail Rejection(:not_found, "there's no label {id}")
    if not label.themes.has(theme) {
      fail Rejection(
        :conflict,
        "label {id} is {label.themes.join(" or ")}, and can't become {theme}",
      )
    }
  }
}

pub fn Draft.describe(self) -> Text {
  items = @steps.map((number, step) => {
    item = json.object().put("step", number)
    match step.action {
      :merge(sources, target) => item.put("merge", sources).put("into", target).finish()
      :split(source, parts) => item.put("split", source).put("into", parts).finish()
      :assign(theme, ids) => item.put("assign", theme).put("labels", ids).finish()
    }
  })

  json.object().raw_list("items", items).finish()
}
