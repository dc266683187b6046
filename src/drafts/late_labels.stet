// What a draft makes of a *late* label, which is one that was made or changed since it began.
part of drafts

// ## When a draft began

spec fn Draft.has_begun(self) -> Bool { @beginning is not none or not @steps.is_empty() }

pub spec fn Draft.began_before(self, revision: Revision) -> Bool {
  (@beginning is some(began) and began < revision)
    or any _, step in @steps { step.made_at < revision }
}

// It's none if the coder has no draft.
pub fn Draft.began_at(self) -> Revision? {
  claim (result is not none) == @has_begun()
  claim every revision: Revision {
    @began_before(revision) == (result is some(began) and began < revision)
  }

  var times = @steps.map((_, step) => step.made_at)
  if @beginning is some(began) { times.push(began) }
  times.min()
}

// Returns the labels that were made or changed since the draft began, and that it leaves awaiting
// review. `book` is the codebook after the draft.
pub fn Draft.needing_decision(self, book: Codebook) -> List<LabelId> {
  claim every id: LabelId {
    result.has(id)
      == (book.labels.get(id) is some(label)
        and label.themes.size != 1
        and @began_before(label.changed_at))
  }

  began = @began_at() else return []
  book.labels.filter_map((id, label) => if label.is_awaiting_review() and label.changed_at > began {
    id
  } else {
    none
  })
}

// ## Which themes an adopted label leads to

// Whether the merges and splits among these steps leave a label of one theme with the other, or
// awaiting it.
spec fn leads_to(steps: [Step], origin: Name, theme: Name) -> Bool {
  first = steps.first() else return origin == theme
  if first.action.retires(origin) {
    any target in first.action.targets() { leads_to(steps[1..], target, theme) }
  } else {
    leads_to(steps[1..], origin, theme)
  }
}

spec fn label_leads_to(steps: [Step], label: Label, theme: Name) -> Bool {
  any had in label.themes { leads_to(steps, had, theme) }
}

spec fn reshapes_in(steps: [Step]) -> [Step] {
  steps.filter(step => step.action is :merge(_, _) | :split(_, _))
}

fn Draft.reshapes(self) -> List<Step> {
  claim result == reshapes_in(@steps.values())

  @steps.filter_map((_, step) => if step.action.is_reshape() { step } else { none })
}

// The adopted themes that lead to one theme of a draft. Finding them takes a pass over the merges
// and splits, which is made once for all of the labels.
type Origins { themes: Set<Name> }

// Whether the merges and splits leave this adopted label with that theme, or awaiting it.
fn Origins.include(self, label: Label) -> Bool { label.themes.any(had => @themes.has(had)) }

fn origins_of(theme: Name, reshapes: [Step]) -> Origins {
  claim every origin: Name {
    result.themes.has(origin) == leads_to(reshapes, origin, theme)
  }

  claim every origin in result.themes {
    origin == theme or any step in reshapes { step.action.retires(origin) }
  }

  var origins = Set.of([theme])
  for index, step in reverse reshapes {
    invariant every origin: Name {
      origins.has(origin) == leads_to(reshapes[index..], origin, theme)
    }

    leads_there = step.action.targets().any(target => origins.has(target))
    retired = step.action.retired_themes()
    for done, source in retired {
      invariant every origin: Name {
        origins.has(origin)
          == if retired[..done].has(origin) {
            leads_there
          } else {
            leads_to(reshapes[index + 1..], origin, theme)
          }
      }

      if leads_there { origins.add(source) } else { origins.swap_remove(source) }
    }
  }

  Origins { themes: origins }
}

// ## Whether a decision stands

// Whether the adopted label hasn't changed since this step, or has only changed in a way that lets
// its decision stand. `reshapes` are the merges and splits before it in the coder's draft.
spec fn Step.is_undisputed_on(self, label: Label, coder: Name, reshapes: [Step]) -> Bool {
  label.changed_at <= @made_at
    or ((label.themes.size > 1 or label.changed_by == coder)
      and @action is :assign(theme, _)
      and label_leads_to(reshapes, label, theme))
}

// Whether the step at this index decides this adopted label, and its decision stands.
spec fn Draft.decision_stands_at(self, index: Int, id: LabelId, label: Label) -> Bool {
  @steps.values().get(index) is some(step)
    and step.action.decides(id)
    and step.is_undisputed_on(label, @coder, reshapes_in(@steps.values()[..index]))
}

pub spec fn Draft.any_decision_stands(self, id: LabelId, label: Label) -> Bool {
  any index in 0..@steps.size { @decision_stands_at(index, id, label) }
}

// Whether, in the first `count` steps, the last decision on this adopted label stands and chose
// this theme, which isn't then merged or split.
pub spec fn Draft.has_final_choice(
  self,
  count: Int,
  id: LabelId,
  label: Label,
  theme: Name,
) -> Bool {
  any index in 0..count {
    @decision_stands_at(index, id, label)
      and @steps.value_at(index).action is :assign(chosen, _)
      and chosen == theme
      and every later in index + 1..min(count, @steps.size) {
        not @steps.value_at(later).action.decides(id)
          and not @steps.value_at(later).action.retires(theme)
      }
  }
}

// Whether `drafted` gives each label the final choice of the first `count` steps, if it has one.
pub spec fn Draft.shows_final_choices(
  self,
  count: Int,
  adopted: Codebook,
  drafted: Codebook,
) -> Bool {
  every id, was in adopted.labels {
    every theme: Name {
      if @has_final_choice(count, id, was, theme) {
        drafted.labels.get(id) is some(now) and now.themes == [theme]
      }
    }
  }
}

// Returns those of the adopted labels on which this step's decision no longer stands.
fn Step.disputed_labels(
  self,
  adopted: Map<LabelId, Label>,
  coder: Name,
  reshapes: [Step],
) -> Set<LabelId> {
  claim every id: LabelId {
    result.has(id)
      == (@action.decides(id)
        and adopted.get(id) is some(label)
        and not @is_undisputed_on(label, coder, reshapes))
  }

  :assign(theme, ids) = @action else return Set()
  changed = ids.filter(id => adopted.get(id) is some(label) and label.changed_at > @made_at)
  if changed.is_empty() { return Set() }
  origins = origins_of(theme, reshapes)
  Set.of(changed.filter(id => {
    label = adopted[id]
    is_settled_by_colleague = not label.is_awaiting_review() and label.changed_by != coder
    is_settled_by_colleague or not origins.include(label)
  }))
}

// A label may await a theme only because this draft chose it before someone else decided otherwise.
// Choosing it again would overrule them, so that's left for the commit to report.
fn Draft.check_decision(self, adopted: Codebook, theme: Name, ids: [LabelId]) {
  claim if succeeds {
    every id in ids {
      adopted.labels.get(id) is some(label)
        and label_leads_to(reshapes_in(@steps.values()), label, theme)
    }
  }

  var drafted = copy adopted
  @apply(edit drafted)
  check_choice(drafted, theme, ids)

  origins = origins_of(theme, @reshapes())
  prove every origin in origins.themes { origin == theme or @retires(origin) }
  for id in ids {
    label = adopted.labels.get(id) else panic("a draft adds no label")
    if not origins.include(label) {
      fail Rejection(
        :conflict,
        "label {id} has since become {label.themes.join(" or ")}, so commit and then review it",
      )
    }
  }
}
