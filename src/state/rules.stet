// The rules that every change to the stored data has to follow, whichever command makes it.
part of state

pub State is saved_state.Stored {
  // This runs after every change, and nothing is saved if a rule is broken.
  fn rules(before: State, after: State, edit tx: saved_state.Tx) {
    author = names.normalize(tx.user_id)

    // ## Interviews and labels

    texts_are_fixed = after.interviews.all_old_rows(before.interviews, _ => false)
    kept_texts_are_fixed =
      tx.keeps_rule("an interview is never changed or removed", texts_are_fixed)
    proved require kept_texts_are_fixed

    // A commit may edit every label, so one pass settles the next five rules for it.
    all_in_place = after.labels.all_changes(before.labels, (_, was, now) => {
      (was, now) is (some(a), some(b)) and a.is_version_of(b)
    })

    labels_stay = all_in_place or after.labels.all_changes(before.labels, (_, was, now) => {
      (was, now) is not (some(a), some(b)) or a.is_version_of(b)
    })

    kept_labels_stay =
      tx.keeps_rule("a label keeps its coder, its passage and how it was added", labels_stay)
    proved require kept_labels_stay

    passages_exist = all_in_place
      or after.labels.all_changes(before.labels, (_, was, now) => match (was, now) {
        (none, some(label)) =>
          after.interviews.get(label.interview) is some(text) and label.span.end <= text.length()
        else => true
      })

    kept_passages_exist = tx.keeps_rule("a label is on a passage of an interview", passages_exist)
    proved require kept_passages_exist

    own_labels = all_in_place
      or after.labels.all_changes(before.labels, (_, was, now) => match (was, now) {
        (some(label), none) | (none, some(label)) => author == label.coder
        else => true
      })

    kept_own_labels = tx.keeps_rule("only its coder can add or remove a label", own_labels)
    proved require kept_own_labels

    // A commit ends a draft, and a decision makes a revision, so neither can lose a label.
    labels_are_kept =
      all_in_place or after.labels.all_changes(before.labels, (_, _, now) => now is not none)
    same_drafts = after.steps.all_changes(before.steps, (_, _, _) => false)
      and after.beginnings.all_changes(before.beginnings, (_, _, _) => false)
    same_scheme = after.themes.all_changes(before.themes, (_, _, _) => false)
    same_revision = after.revision == before.revision
    none_lost = labels_are_kept or (same_drafts and same_scheme and same_revision)
    kept_none_lost =
      tx.keeps_rule("a label is only removed by a change that does nothing else", none_lost)
    proved require kept_none_lost

    numbers_are_new = after.labels_made >= before.labels_made
      and (all_in_place or after.labels.all_changes(before.labels, (id, was, _) => {
        was is not none or before.labels_made < id <= after.labels_made
      }))

    kept_numbers_are_new = tx.keeps_rule("a label's number is never reused", numbers_are_new)
    proved require kept_numbers_are_new

    // ## The scheme

    themes_exist = after.labels.all_new_values(
      before.labels,
      label => label.themes,
      themes => after.has_themes(themes),
    )
    none_removed = after.themes.all_old_rows(before.themes, _ => false)
    none_stranded =
      none_removed or after.labels.all().all(row => after.has_themes(row.value().themes))
    in_scheme = themes_exist and none_stranded
    kept_in_scheme = tx.keeps_rule("a label's themes are in the scheme", in_scheme)
    proved require kept_in_scheme

    // ## Names

    // An earlier release saved any name, and one that's in a draft can still be committed.
    names_are_plain = after.interviews.all_changes(before.interviews, (name, was, _) => {
      was is not none or names.hidden_mark(name) is none
    })
      and after.themes.all_changes(before.themes, (theme, _, _) => before.admits(theme, author))
      and after.steps.all_changes(before.steps, (_, _, now) => {
        now is not some(step) or step.action.targets().all(theme => before.admits(theme, author))
      })

    kept_names_are_plain = tx.keeps_rule("a new name has no hidden mark", names_are_plain)
    proved require kept_names_are_plain

    // ## What a draft relies on, to tell what has happened since it began

    changes_are_noted = after.revision >= before.revision
      and after.labels.all_changes(before.labels, (_, was, now) => match (was, now) {
        (some(a), some(b)) if a.has_themes_of(b) => a.has_last_change_of(b)
        (_, some(label)) =>
          before.revision < label.changed_at <= after.revision and label.changed_by == author
        (_, none) => true
      })

    kept_changes_are_noted =
      tx.keeps_rule("a label is noted as changed just when its themes change", changes_are_noted)
    proved require kept_changes_are_noted

    retirements_are_noted = after.themes.all_changes(before.themes, (theme, _, now) => {
      now is not none
        or (after.retirements.get(theme) is some(retired) and retired.revision > before.revision)
    })

    kept_retirements_are_noted =
      tx.keeps_rule("a theme that leaves the scheme is noted as retired", retirements_are_noted)
    proved require kept_retirements_are_noted

    steps_are_dated = after.steps.all_changes(before.steps, (_, was, now) => {
      now is not some(step) or (was is none and step.made_at == before.revision)
    })

    kept_steps_are_dated =
      tx.keeps_rule("a step keeps the revision that it was made at", steps_are_dated)
    proved require kept_steps_are_dated

    made_up_is_noted = after.steps.all_changes(before.steps, (_, _, now) => {
      now is not some(step)
        or step.made_up == step.action.targets().filter(theme => not before.themes.has(theme))
    })

    kept_made_up_is_noted =
      tx.keeps_rule("a step notes the names that it makes up", made_up_is_noted)
    proved require kept_made_up_is_noted

    // ## Drafts are private

    own_draft = after.steps.all_changes(before.steps, (key, _, _) => author == key.0)
      and after.beginnings.all_changes(before.beginnings, (coder, _, _) => author == coder)
    kept_own_draft = tx.keeps_rule("only its coder can change a draft", own_draft)
    proved require kept_own_draft

    adds_no_step = after.steps.all_changes(before.steps, (_, _, now) => now is none)
    shares_nothing = same_scheme
      and same_revision
      and after.labels_made == before.labels_made
      and after.labels.all_changes(before.labels, (_, _, _) => false)
      and after.retirements.all_changes(before.retirements, (_, _, _) => false)
      and after.interviews.all_changes(before.interviews, (_, _, _) => false)
    steps_are_private = adds_no_step or shares_nothing
    kept_steps_are_private =
      tx.keeps_rule("adding a step changes nothing that others see", steps_are_private)
    proved require kept_steps_are_private
  }
}

// Whether the name has no hidden mark, or is already in the scheme or in the author's draft.
fn State.admits(self, theme: Name, author: Name?) -> Bool {
  names.hidden_mark(theme) is none
    or @themes.has(theme)
    or (author is some(coder) and @draft(coder).has_target(theme))
}
