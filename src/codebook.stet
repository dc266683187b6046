// A coding scheme with its labels, as a plain value that queries and counts work on.
part reshaping

import ./labels { Label, LabelId }
import ./names { Name }
import ./passages { Passages }
import ./rejection { Rejection }

const max_themes = 1_000

pub type Codebook { pub readonly themes: Set<Name>, pub readonly labels: Map<LabelId, Label> }
  // **No label is stranded.** Its theme, or each one that it awaits a choice among, is in the
  // scheme.
  claim every _, label in @labels {
    every theme in label.themes { @themes.has(theme) }
  }

pub fn Codebook.new(take themes: Set<Name>, take labels: Map<LabelId, Label>) -> Codebook {
  require labels.all((_, label) => label.themes.all(theme => themes.has(theme)))

  Codebook { themes, labels }
}

// ## Changing the scheme

pub fn check_themes_fit(count: Size) {
  if count > max_themes {
    fail Rejection(:too_large, "a scheme can have {max_themes} themes")
  }
}

// Replaces the sources with the targets, which may be new themes or existing ones. A merge has one
// target, and a split has one source.
pub fn Codebook.reshape(edit self, sources: Set<Name>, targets: [Name]) {
  require not targets.is_empty()

  claim every theme: Name {
    @themes.has(theme)
      == (targets.has(theme) or ((old @themes).has(theme) and not sources.has(theme)))
  }

  // **No label is lost, added or moved.** One that has a source gets every target in its place, so
  // a split never chooses for the coders.
  claim @is_reshaped(old self, sources, targets)

  // Any other label doesn't even have its choices reordered.
  claim every id, was in old @labels {
    @labels.get(id) is some(now) and (now == was or any theme in was.themes { sources.has(theme) })
  }

  for _, edit label in @labels { label.reshape(sources, targets) }

  // This keeps the proof that no label is stranded short.
  prove every _, label in @labels {
    every theme in label.themes {
      targets.has(theme) or (@themes.has(theme) and not sources.has(theme))
    }
  }

  @themes.retain(theme => not sources.has(theme))
  @themes.extend(targets)
}

// Applies a choice of theme. A label that has been removed since stays removed.
pub fn Codebook.assign(edit self, ids: [LabelId], theme: Name, disputed: Set<LabelId> = Set()) {
  require @themes.has(theme)

  claim @themes == old @themes, @keeps_labels_of(old self)
  claim every id, was in old @labels {
    @labels.get(id) is some(now) and (ids.has(id) or now == was)
  }

  // The choice settles each label on which it isn't disputed.
  claim every id, _ in old @labels {
    if ids.has(id) and not disputed.has(id) {
      @labels.get(id) is some(now) and now.is_assigned_to(theme)
    }
  }

  // A label on which it's disputed loses none of its themes.
  claim every id, was in old @labels {
    if disputed.has(id) {
      @labels.get(id) is some(now) and every kept in was.themes { now.themes.has(kept) }
    }
  }

  for id in ids {
    if edit @labels.get(id) is some(label) { label.assign(theme, disputed.has(id)) }
  }
}

// ## Reading

pub fn Codebook.check_theme(self, theme: Name) {
  if not @themes.has(theme) { fail Rejection(:not_found, "there's no theme {theme}") }
}

pub fn Codebook.check_coder(self, coder: Name) {
  if not @labels.any((_, label) => label.coder == coder) {
    fail Rejection(:not_found, "there are no labels by {coder}")
  }
}

pub spec fn Codebook.labels_in(self, interview: Name) -> [Label] {
  @labels.values().filter(label => label.interview == interview)
}

pub fn Codebook.labels_by_interview(self) -> Map<Name, List<Label>> {
  claim every name: Name { (result.get(name) else []) == @labels_in(name) }
  claim every _, label in @labels { result.has(label.interview) }

  var groups = Map<Name, List<Label>>()
  for index in 0..@labels.size {
    invariant every name: Name {
      (groups.get(name) else []) == @labels.values()[..index].filter(each => each.interview == name)
    }

    invariant every i in 0..index { groups.has(@labels.value_at(i).interview) }

    label = @labels.value_at(index)
    groups.get_or_insert(label.interview, []).push(label)
  }

  groups
}

// Returns the labels of each interview that has any, in the order of the interviews' names.
pub fn Codebook.by_interview(self) -> List<(Name, List<Label>)> {
  claim every group in result { group.1 == @labels_in(group.0) }
  claim every _, label in @labels {
    any group in result { group.0 == label.interview }
  }

  claim every j in 0..result.size {
    every i in 0..j { result[i].0 < result[j].0 }
  }

  var groups = @labels_by_interview()
  names = groups.keys().sorted()
  var sorted = List<(Name, List<Label>)>()
  for done, name in names {
    invariant every other, group in groups { group == @labels_in(other) }
    invariant sorted.size == done
    invariant every i in 0..done {
      sorted[i].0 == names[i] and sorted[i].1 == @labels_in(names[i])
    }

    sorted.push((name, groups.swap_remove(name) else panic("it's one of the keys")))
  }

  sorted
}

// A label that's awaiting review is listed under each of its themes.
pub fn by_theme(labels: [Label]) -> Map<Name, List<Label>> {
  claim every theme: Name {
    (result.get(theme) else []) == labels.filter(label => label.themes.has(theme))
  }

  var groups = Map<Name, List<Label>>()
  for index, label in labels {
    invariant every name: Name {
      (groups.get(name) else []) == labels[..index].filter(each => each.themes.has(name))
    }

    for done, theme in label.themes {
      invariant every name: Name {
        (groups.get(name) else [])
          == labels[..if label.themes[..done].has(name) { index + 1 } else { index }].filter(
            each => each.themes.has(name)
          )
      }

      groups.get_or_insert(theme, []).push(label)
    }
  }

  groups
}

// Whether one interview's labels give this character the theme, by one coder or by any of them.
pub spec fn has_theme(labels: [Label], theme: Name, coder: Name?, at: Int) -> Bool {
  any label in labels {
    label.themes == [theme]
      and (coder is none or coder == label.coder)
      and label.span.start <= at < label.span.end
  }
}

// The passages that one interview's labels give to a theme, by one coder or by all of them.
pub fn passages_of(labels: [Label], theme: Name, coder: Name?) -> Passages {
  claim every at: Int {
    passages.covers(result.spans, at) == has_theme(labels, theme, coder, at)
  }

  Passages(labels.filter_map(label => {
    if label.is_assigned_to(theme) and (coder is none or coder == label.coder) {
      label.span
    } else {
      none
    }
  }))
}

// The passages that a review may yet give to a theme, among those that this coder labeled.
pub fn undecided_passages_of(labels: [Label], theme: Name, coder: Name) -> Passages {
  awaiting = labels.filter(
    label => label.is_awaiting_review() and label.themes.has(theme) and label.coder == coder
  )
  Passages(awaiting.map(label => label.span)).difference(passages_of(labels, theme, coder))
}
