// Each coder's saved draft: reading it, adding and undoing steps, and ending it.
part of state

pub fn State.draft(self, coder: Name) -> Draft {
  claim every number: Int {
    identical(result.steps.get(number), @steps.row((coder, number)))
  }

  claim result.steps.keys().strictly_sorted((a, b) => a < b)
  claim result.coder == coder, result.beginning == @beginnings.row(coder)?.revision

  Draft {
    coder,
    steps: Map.of(@steps.all().under(coder).to_list(), ((key, step)) => (key.1, step)),
    beginning: @beginnings.get(coder)?.revision,
  }
}

// Returns the draft, unless a commit has since retired a theme that one of its steps names. That
// step no longer means what its coder meant, even if the name has come back.
fn State.usable_draft(self, coder: Name) -> Draft {
  draft = @draft(coder)
  check_retirements(draft, @retirements)
  draft
}

fn check_retirements(draft: Draft, retirements: store.Table<Name, Retirement>) {
  claim succeeds == every _, step in draft.steps {
    every theme in step.action.themes() {
      retirements.row(theme) is not some(retired) or retired.revision <= step.made_at
    }
  }

  for number, step in draft.steps {
    for theme in step.action.themes() {
      if retirements.get(theme) is some(retirement) and retirement.revision > step.made_at {
        fail Rejection(
          :conflict,
          "step {number} names {theme}, which {retirement.coder} has since merged or split",
        )
      }
    }
  }
}

// The codebook as this coder's draft would leave it.
pub fn State.draft_codebook(self, coder: Name) -> Codebook {
  claim if succeeds { result.keeps_labels_of(@codebook()) }

  // **Only a decision that stands can rule a theme out.** Any other label keeps each theme that the
  // draft doesn't merge or split.
  claim if succeeds {
    every id, was in @codebook().labels {
      if not @draft(coder).any_decision_stands(id, was) {
        result.labels.get(id) is some(now)
          and every theme in was.themes { now.themes.has(theme) or @draft(coder).retires(theme) }
      }
    }
  }

  claim if succeeds {
    @draft(coder).shows_final_choices(@draft(coder).steps.size, @codebook(), result)
  }

  // It's refused if a step names a theme that has been noted as retired since.
  claim if succeeds {
    every _, step in @draft(coder).steps {
      every theme in step.action.themes() {
        @retirements.row(theme) is not some(retired) or retired.revision <= step.made_at
      }
    }
  }

  claim if succeeds {
    every theme in @codebook().themes { result.themes.has(theme) or @draft(coder).retires(theme) }
  }

  claim if succeeds {
    every theme in result.themes {
      @themes.row(theme) is not none or @draft(coder).has_target(theme)
    }
  }

  var book = @codebook()
  @usable_draft(coder).apply(edit book)
  book
}

// Returns the step's number.
pub fn State.add_step(edit self, coder: Name, action: Action) -> Int {
  claim identical(self, State { ..old self, steps: @steps })
  claim if succeeds { @steps.differs_only_at(old @steps, (coder, result)) }
  claim if succeeds {
    (old @steps).row((coder, result)) is none
      and @steps.row((coder, result)) is some(step)
      and step.action == action
      and step.made_at == @revision
      and every theme: Name {
        step.made_up.has(theme) == (action.targets().has(theme) and @themes.row(theme) is none)
      }
  }

  claim if succeeds {
    every theme in action.targets() { (old self).admits(theme, coder) }
  }

  // **A draft can't recode a label.** It can only choose a theme that the label has or awaits in
  // the adopted scheme, unless it merges or splits one of those.
  claim if succeeds and action is :assign(theme, ids) {
    every id in ids {
      @labels.row(id) is some(label)
        and any had in label.themes { had == theme or (old self).draft(coder).retires(had) }
    }
  }

  draft = @usable_draft(coder)
  made_up = action.targets().filter(theme => not @themes.has(theme))
  step = Step { action, made_at: @revision, made_up }

  // Other writers wait for this, so it only tries the step on the labels that could refuse it.
  book = match action {
    :merge(_, _) => @codebook_with([])
    :split(_, _) => @codebook()
    :assign(_, ids) => @codebook_with(ids)
  }

  draft.check_next(book, step)

  number = (draft.steps.keys().last() else 0) + 1
  @steps.insert((coder, number), step)
  number
}

// Returns the numbers of the steps that were removed.
pub fn State.undo(edit self, coder: Name, number: Int, cascades: Bool) -> List<Int> {
  // **It never moves the draft's beginning,** even if it removes every step.
  claim if succeeds {
    every revision: Revision {
      @draft(coder).began_before(revision) == (old self).draft(coder).began_before(revision)
    }
  }

  draft = @draft(coder)
  undone = draft.steps_to_undo(number, cascades)
  revision = draft.began_at() else panic("it has a step to undo")
  @beginnings.put(coder, Beginning { revision })
  @remove_steps(coder, undone)
  undone
}

// Returns the number of steps that it had.
pub fn State.discard_draft(edit self, coder: Name) -> Size {
  claim identical(self, State { ..old self, steps: @steps, beginnings: @beginnings })
  claim @has_ended_draft(old self, coder)

  numbers = @draft(coder).steps.keys()
  @remove_steps(coder, numbers)
  @beginnings.remove(coder)
  numbers.size
}

spec fn State.has_ended_draft(self, before: State, coder: Name) -> Bool {
  (every key: (Name, Int) {
    identical(@steps.row(key), if key.0 == coder { none } else { before.steps.row(key) })
  })
    and every name: Name {
      @beginnings.row(name) == if name == coder { none } else { before.beginnings.row(name) }
    }
}

fn State.remove_steps(edit self, coder: Name, numbers: [Int]) {
  claim identical(self, State { ..old self, steps: @steps })
  claim @has_removed_steps(old self, coder, numbers)

  for number in numbers { @steps.remove((coder, number)) }
}

spec fn State.has_removed_steps(self, before: State, coder: Name, numbers: [Int]) -> Bool {
  every key: (Name, Int) {
    identical(
      @steps.row(key),
      if key.0 == coder and numbers.has(key.1) { none } else { before.steps.row(key) },
    )
  }
}
