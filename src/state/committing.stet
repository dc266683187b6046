// Adopting a draft.
part of state

pub data Adoption is Json {
  changed: Size,
  awaiting_review: Size,
  needs_decision: List<LabelId>,
  defaulted: Size?,  // Without `otherwise`, it's left out of the reply.
}

// Adopts what `draft_codebook` shows, and ends the draft. `pooling` has the names that the coder
// agrees to share with a theme that was added after her draft made them up. `otherwise` is a theme
// for the labels that would be left awaiting it.
pub fn State.commit(edit self, coder: Name, pooling: [Name], otherwise: Name?) -> Adoption {
  spec own = (old self).draft(coder)
  spec before = (old self).codebook()
  spec shown = (old self).draft_codebook(coder)
  spec adopted = (old self).codebook_to_commit(coder, otherwise).0

  // ## The labels

  // **A commit loses no label,** and notes a change on just those whose themes it changes.
  claim if succeeds {
    every id: LabelId {
      shown.labels.has(id) == ((old @labels).row(id) is not none)
        and @has_saved(old self, coder, id, adopted.labels.get(id))
    }
  }

  // A plain commit adopts exactly what the draft showed.
  claim if succeeds and otherwise is none { identical(adopted, shown) and result.defaulted is none }

  // **A decision that stands is adopted,** whatever `otherwise` says.
  claim if succeeds {
    every id, was in before.labels {
      every theme: Name {
        if own.has_final_choice(own.steps.size, id, was, theme) {
          @labels.row(id) is some(now) and now.themes == [theme]
        }
      }
    }
  }

  // ## What `otherwise` assigns

  // It assigns just the labels that `Draft.defaults` describes, and the rest are as shown.
  claim if succeeds and otherwise is some(theme) {
    every id, label in shown.labels {
      @labels.row(id) is some(now)
        and now.themes
          == if own.defaults(before, shown, theme, id) { [theme] } else { label.themes }
    }
  }

  // **It only picks among a label's choices,** so one that's assigned stays as it is.
  claim if succeeds {
    every id, label in shown.labels {
      @labels.row(id) is some(now)
        and (every theme in now.themes { label.themes.has(theme) })
        and (label.themes.size > 1 or now.themes == label.themes)
    }
  }

  // **It never decides what someone else labeled meanwhile.**
  claim if succeeds {
    every id, label in shown.labels {
      if (old @labels).row(id) is some(was)
          and was.changed_by != coder
          and own.began_before(was.changed_at) {
        @labels.row(id) is some(now) and now.themes == label.themes
      }
    }
  }

  // ## The scheme and the draft

  // The scheme is the one that the draft showed.
  claim if succeeds {
    every theme: Name { (@themes.row(theme) is not none) == shown.themes.has(theme) }
  }

  // None of its names brings in a hidden mark, unless the draft already had that name.
  claim if succeeds {
    every theme in shown.themes { (old self).admits(theme, coder) }
  }

  // **It swallows no new theme.** A name that the draft made up is still free, or else is listed.
  claim if succeeds {
    every _, step in own.steps {
      every theme in step.made_up { (old @themes).row(theme) is none or pooling.has(theme) }
    }
  }

  // It notes which adopted themes it retires, so that other drafts can tell.
  claim if succeeds { @has_retired(old self, coder, own.retired_themes()) }

  // It ends this coder's draft, and no other.
  claim if succeeds { @has_ended_draft(old self, coder) }

  // ## The reply

  // **It reports what needs a decision,** and nothing that it alone has changed.
  claim if succeeds {
    every id: LabelId {
      result.needs_decision.has(id)
        == (((old @labels).row(id), @labels.row(id)) is (some(was), some(now))
          and now.themes.size > 1
          and own.began_before(was.changed_at))
    }
  }

  // The counts are exact.
  claim if succeeds {
    result.changed == (old self).count_changes(adopted.labels.entry_list())
      and result.awaiting_review == adopted.labels.count((_, label) => label.themes.size > 1)
  }

  // So is `defaulted`, whose theme is in the scheme.
  claim if succeeds and otherwise is some(theme) {
    shown.themes.has(theme)
      and result.defaulted is some(count)
      and count == own.count_defaults(before, shown, theme)
  }

  draft = @draft(coder)
  if draft.steps.is_empty() { fail Rejection(:not_found, "there's no draft to commit") }
  check_clashes(draft, @themes, pooling)
  (book, defaulted) = @codebook_to_commit(coder, otherwise)

  changed = @save_labels(coder, book)
  @save_scheme(coder, draft.retired_themes(), book.themes)
  _ = @discard_draft(coder)
  Adoption {
    changed,
    awaiting_review: book.labels.count((_, label) => label.is_awaiting_review()),
    needs_decision: draft.needing_decision(book),
    defaulted,
  }
}

// Also returns how many labels `otherwise` assigned, if there is one.
fn State.codebook_to_commit(self, coder: Name, otherwise: Name?) -> (Codebook, Size?) {
  spec shown = @draft_codebook(coder)
  claim if succeeds {
    result.0.keeps_labels_of(@codebook()) and identical(result.0.themes, shown.themes)
  }

  claim if succeeds and otherwise is some(theme) {
    every id, label in shown.labels {
      result.0.labels.get(id) is some(now)
        and now.themes
          == if @draft(coder).defaults(@codebook(), shown, theme, id) {
            [theme]
          } else {
            label.themes
          }
    }
  }

  var book = @draft_codebook(coder)
  codebook.check_themes_fit(book.themes.size)
  theme = otherwise else return (book, none)
  book.check_theme(theme)
  ids = @draft(coder).labels_to_default(@codebook(), book, theme)
  book.assign(ids, theme)
  (book, ids.size)
}

fn check_clashes(draft: Draft, themes: store.Table<Name, Theme>, pooling: [Name]) {
  claim succeeds == every _, step in draft.steps {
    every theme in step.made_up { themes.row(theme) is none or pooling.has(theme) }
  }

  clashes = draft.steps.values().flat_map(step => step.made_up).filter(theme => themes.has(theme))
  if clashes.all(theme => pooling.has(theme)) { return }
  listed = Set.of(clashes).keys().join(", ")
  fail Rejection(
    :conflict,
    "the scheme now has {listed}, which your draft made up; to pool their labels, list each after commit pooling",
  )
}

// A theme can be both retired and in the scheme, if the draft brought its name back.
fn State.save_scheme(edit self, coder: Name, retired: [Name], scheme: Set<Name>) {
  claim identical(self, State { ..old self, themes: @themes, retirements: @retirements })
  claim every theme: Name {
    (@themes.row(theme) is not none)
      == (scheme.has(theme) or ((old @themes).row(theme) is not none and not retired.has(theme)))
  }

  claim @has_retired(old self, coder, retired)

  for done, theme in retired {
    invariant every each: Name {
      (@themes.row(each) is not none)
        == ((old @themes).row(each) is not none and not retired[..done].has(each))
    }

    if not @themes.has(theme) { continue }  // It was only ever in the draft.
    @themes.remove(theme)
    @retirements.put(theme, Retirement { coder, revision: @revision })
  }

  for theme in scheme { @themes.put(theme, Theme {}) }
}

spec fn State.has_retired(self, before: State, coder: Name, retired: [Name]) -> Bool {
  every theme: Name {
    @retirements.row(theme)
      == if before.themes.row(theme) is not none and retired.has(theme) {
        some(Retirement { coder, revision: @revision })
      } else {
        before.retirements.row(theme)
      }
  }
}
