// A draft is a list of steps, and not a copy of the labels. It's applied to the adopted labels
// whenever it's looked at, so it always shows what a commit would adopt at that moment.
part drafts/late_labels, drafts/limits, drafts/otherwise, drafts/undoing

import ./codebook { Codebook }
import ./labels { Label, LabelId, Revision }
import ./names { Name }
import ./rejection { Rejection }

// ## Steps

pub type Action =
  | merge(sources: List<Name>, target: Name)
  | split(source: Name, parts: List<Name>)
  | assign(theme: Name, labels: List<LabelId>)

// A *reshape* is a merge or a split, and the other steps are *decisions*.
fn Action.is_reshape(self) -> Bool { self is not :assign(_, _) }

pub fn Action.themes(self) -> List<Name> {
  match self {
    :merge(sources, target) => sources + [target]
    :split(source, parts) => [source] + parts
    :assign(theme, _) => [theme]
  }
}

// A merge's result, or a split's parts.
pub fn Action.targets(self) -> List<Name> {
  match self {
    :merge(_, target) => [target]
    :split(_, parts) => parts
    :assign(_, _) => []
  }
}

pub spec fn Action.retires(self, theme: Name) -> Bool {
  match self {
    :merge(sources, target) => sources.has(theme) and theme != target
    :split(source, _) => theme == source
    :assign(_, _) => false
  }
}

pub spec fn Action.decides(self, id: LabelId) -> Bool { self is :assign(_, ids) and ids.has(id) }

// The themes that it takes out of the scheme.
pub fn Action.retired_themes(self) -> List<Name> {
  claim every theme: Name { result.has(theme) == @retires(theme) }

  match self {
    :merge(sources, target) => sources.filter(source => source != target)
    :split(source, _) => [source]
    :assign(_, _) => []
  }
}

// A request can only split a theme into such parts.
pub spec fn are_parts_of(parts: [Name], source: Name) -> Bool {
  parts.size >= 2 and parts[0] != parts[1] and not parts.has(source)
}

pub data Step {
  action: Action,
  made_at: Revision,         // The revision of the labels that the coder was looking at.
  made_up: List<Name> = [],  // Its targets that the adopted scheme then lacked.
}

// ## Drafts

pub data Draft {
  coder: Name,
  steps: Map<Int, Step>,  // They're in order, by their numbers.
  beginning: Revision?,   // `undo` notes this, since the steps that are left may not show it.
}

pub spec fn Draft.retires(self, theme: Name) -> Bool {
  any _, step in @steps { step.action.retires(theme) }
}

pub fn Draft.retired_themes(self) -> List<Name> {
  claim every theme: Name { result.has(theme) == @retires(theme) }

  @steps.values().flat_map(step => step.action.retired_themes())
}

pub fn Draft.has_target(self, theme: Name) -> Bool {
  @steps.any((_, step) => step.action.targets().has(theme))
}

// ## Running the steps

pub fn Draft.apply(self, edit book: Codebook) {
  // It applies each step once, in order.
  claim before Step.apply(step, _, _) { @steps.values().get(Step.apply.calls.size) == step }
  claim if succeeds { Step.apply.calls.size == @steps.size }

  claim if succeeds { book.keeps_labels_of(old book) }

  // A theme only leaves the scheme if a step retires it, and only joins it as a step's target.
  claim if succeeds {
    every theme in old book.themes { book.themes.has(theme) or @retires(theme) }
  }

  claim if succeeds {
    every theme in book.themes { (old book.themes).has(theme) or @has_target(theme) }
  }

  // **Only a decision that stands can rule a theme out.** Any other label keeps each theme that
  // isn't merged or split.
  claim if succeeds {
    every id, was in old book.labels {
      if not @any_decision_stands(id, was) {
        book.labels.get(id) is some(now)
          and every theme in was.themes { now.themes.has(theme) or @retires(theme) }
      }
    }
  }

  // **A decision that stands isn't lost.**
  claim if succeeds { @shows_final_choices(@steps.size, old book, book) }

  // A decision is judged by the adopted label, and not by what earlier decisions made of it.
  began = @began_at() else return
  late = book.labels.filter((_, label) => label.changed_at > began)
  var reshapes = List<Step>()
  for index in 0..@steps.size {
    invariant reshapes == reshapes_in(@steps.values()[..index])
    invariant @shows_final_choices(index, old book, book)

    step = @steps.value_at(index)
    step.apply(edit book, step.disputed_labels(late, @coder, reshapes))
    if step.action.is_reshape() { reshapes.push(step) }
  }
}

// If this fails, discard the codebook.
pub fn Step.apply(self, edit book: Codebook, disputed: Set<LabelId> = Set()) {
  claim if succeeds { book.keeps_labels_of(old book) }
  claim if succeeds {
    every theme in old book.themes { book.themes.has(theme) or @action.retires(theme) }
  }

  claim if succeeds {
    every theme in book.themes { (old book.themes).has(theme) or @action.targets().has(theme) }
  }

  claim if succeeds {
    every id, was in old book.labels {
      if disputed.has(id) or not @action.decides(id) {
        book.labels.get(id) is some(now)
          and every theme in was.themes { now.themes.has(theme) or @action.retires(theme) }
      }
    }
  }

  claim if succeeds {
    every id, was in old book.labels {
      if was.themes is [theme] and not @action.decides(id) and not @action.retires(theme) {
        book.labels.get(id) is some(now) and now.themes == [theme]
      }
    }
  }

  // A decision settles each of its labels that isn't disputed, and touches no other label.
  claim if succeeds and @action is :assign(theme, ids) {
    every id, was in old book.labels {
      book.labels.get(id) is some(now)
        and if ids.has(id) { disputed.has(id) or now.themes == [theme] } else { now == was }
    }
  }

  claim if succeeds and @action is :merge(sources, target) {
    book.is_merged(old book, sources, target) and book.differs_only_in(old book, sources + [target])
  }

  // **A split leaves each of the theme's labels awaiting review,** among all of the parts.
  claim if succeeds and @action is :split(source, parts) and are_parts_of(parts, source) {
    book.differs_only_in(old book, [source]) and every id, was in old book.labels {
      if was.themes.has(source) {
        book.labels.get(id) is some(now)
          and now.themes.size > 1
          and not now.themes.has(source)
          and every part in parts { now.themes.has(part) }
      }
    }
  }

  match @action {
    :merge(sources, target) => {
      reshape(edit book, sources, [target])
      proof codebook.merge_pools_characters(book, old book, sources, Set.of(sources), target)
      proof codebook.merge_keeps_assignments(book, old book, Set.of(sources), target)
      proof codebook.reshape_spares_others(
        book,
        old book,
        Set.of(sources),
        [target],
        sources + [target],
      )
    }
    :split(source, parts) => {
      reshape(edit book, [source], parts)
      check_choices_fit(book)

      // Its labels all await review, so they give no characters to any of the parts.
      proof if are_parts_of(parts, source) {
        codebook.reshape_spares_others(book, old book, Set.of([source]), parts, [source])
      }
    }
    :assign(theme, ids) => book.assign(ids, theme, disputed)
  }
}

fn reshape(edit book: Codebook, sources: [Name], targets: [Name]) {
  for source in sources { book.check_theme(source) }
  book.reshape(Set.of(sources), targets)
}

// ## Checking a new step

// Checks a new step against the codebook as the draft leaves it. The limits on a split are checked
// here and not whenever it's applied, or a colleague's later work could make the draft unusable.
pub fn Draft.check_next(self, take book: Codebook, step: Step) {
  claim if succeeds {
    every theme in step.made_up { @has_target(theme) or names.hidden_mark(theme) is none }
  }

  claim if succeeds and step.action is :assign(theme, ids) {
    every id in ids {
      (old book).labels.get(id) is some(label)
        and any had in label.themes { had == theme or @retires(had) }
    }
  }

  for theme in step.made_up {
    if not @has_target(theme) { names.check_new(theme) }
  }

  @check_room_for(step.action)
  if step.action is :assign(theme, ids) { return @check_decision(book, theme, ids) }
  @apply(edit book)
  :split(source, parts) = step.action else return step.apply(edit book)
  check_room_to_split(book, source, parts)
  step.apply(edit book)
  codebook.check_themes_fit(book.themes.size)
}

// A label can only be assigned to a theme that it awaits, so nobody can recode a colleague's work.
pub fn check_choice(book: Codebook, theme: Name, ids: [LabelId]) {
  claim succeeds
    == (book.themes.has(theme) and every id in ids {
      book.labels.get(id) is some(label) and label.themes.has(theme)
    })

  book.check_theme(theme)
  for id in ids {
    label = book.labels.get(id) else fail Rejection(:not_found, "there's no label {id}")
    if not label.themes.has(theme) {
      fail Rejection(
        :conflict,
        "label {id} is {label.themes.join(" or ")}, and can't become {theme}",
      )
    }
  }
}
