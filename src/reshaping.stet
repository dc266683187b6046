// What a merge or a split does to a codebook, in terms of its labels and its themes' characters.
// This is only for proofs.
part of codebook

// One character of an interview, as one coder labeled it or as any of them did.
pub data Character { interview: Name, at: Int, coder: Name? }

spec fn Character.is_in(self, label: Label) -> Bool {
  label.interview == @interview
    and (@coder is none or @coder == label.coder)
    and label.span.start <= @at < label.span.end
}

pub spec fn Codebook.gives(self, theme: Name, character: Character) -> Bool {
  has_theme(@labels_in(character.interview), theme, character.coder, character.at)
}

// **A merged theme has exactly the characters of its sources,** and any that it had itself. That
// includes a label that awaited a choice among just those themes, since no choice is left.
pub spec fn Codebook.is_merged(self, before: Codebook, sources: [Name], target: Name) -> Bool {
  every character: Character {
    @gives(target, character) == any _, label in before.labels {
      character.is_in(label)
        and every theme in label.themes { theme == target or sources.has(theme) }
    }
  }
}

// Whether every theme but these has the same characters as before.
pub spec fn Codebook.differs_only_in(self, before: Codebook, named: [Name]) -> Bool {
  every theme: Name {
    named.has(theme)
      or every character: Character { @gives(theme, character) == before.gives(theme, character) }
  }
}

// Whether it has the same labels, which may differ only in their themes. Each keeps its coder, its
// passage, how it was added, and the note of when and by whom it was last changed.
pub spec fn Codebook.keeps_labels_of(self, before: Codebook) -> Bool {
  (every id: LabelId { @labels.has(id) == before.labels.has(id) })
    and every id, was in before.labels {
      @labels.get(id) is some(now) and now.is_version_of(was) and now.has_last_change_of(was)
    }
}

pub spec fn Codebook.is_reshaped(
  self,
  before: Codebook,
  sources: Set<Name>,
  targets: [Name],
) -> Bool {
  @keeps_labels_of(before) and every id, was in before.labels {
    @labels.get(id) is some(now) and now.is_reshaped(was, sources, targets)
  }
}

// ## Lemmas

pub proof fn merge_pools_characters(
  book: Codebook,
  before: Codebook,
  sources: [Name],
  gone: Set<Name>,
  target: Name,
) {
  require book.is_reshaped(before, gone, [target])
  require every theme: Name { gone.has(theme) == sources.has(theme) }
  claim book.is_merged(before, sources, target)

  prove every id, was in before.labels {
    book.labels.get(id) is some(now)
      and (now.themes == [target])
        == every theme in was.themes { theme == target or sources.has(theme) }
  } by {
    if book.labels.get(id) is some(now) { has_only(now, target) }
    prove was.themes.has(was.themes[0])
  }

  prove every character: Character {
    book.gives(target, character) == any _, label in before.labels {
      character.is_in(label)
        and every theme in label.themes { theme == target or sources.has(theme) }
    }
  } by {
    gives_by_a_label(book, target, character)
  }
}

// A merge may list its result among its sources.
pub proof fn merge_keeps_assignments(
  book: Codebook,
  before: Codebook,
  gone: Set<Name>,
  target: Name,
) {
  require book.is_reshaped(before, gone, [target])
  claim every id, was in before.labels {
    if was.themes is [theme] and (theme == target or not gone.has(theme)) {
      book.labels.get(id) is some(now) and now.themes == [theme]
    }
  } by {
    if book.labels.get(id) is some(now) { has_only(now, was.themes[0]) }
  }
}

// A theme gains no characters from a split, even if it's one of the parts.
pub proof fn reshape_spares_others(
  book: Codebook,
  before: Codebook,
  gone: Set<Name>,
  targets: [Name],
  named: [Name],
) {
  require book.is_reshaped(before, gone, targets), targets.size > 0
  require every theme in gone { named.has(theme) }
  require named.has(targets[0]) or (targets.size >= 2 and targets[0] != targets[1])
  claim book.differs_only_in(before, named)

  prove every theme: Name {
    named.has(theme) or every character: Character {
      book.gives(theme, character) == before.gives(theme, character)
    }
  } by {
    if not named.has(theme) { spares_theme(book, before, gone, targets, theme) }
  }
}

proof fn spares_theme(
  book: Codebook,
  before: Codebook,
  gone: Set<Name>,
  targets: [Name],
  theme: Name,
) {
  require book.is_reshaped(before, gone, targets), not gone.has(theme)
  require any target in targets { target != theme }
  claim every character: Character {
    book.gives(theme, character) == before.gives(theme, character)
  }

  prove every id, was in before.labels {
    book.labels.get(id) is some(now) and (now.themes == [theme]) == (was.themes == [theme])
  } by {
    if book.labels.get(id) is some(now) { has_only(now, theme) }
    has_only(was, theme)
  }

  prove every character: Character {
    book.gives(theme, character) == before.gives(theme, character)
  } by {
    gives_by_a_label(book, theme, character)
    gives_by_a_label(before, theme, character)
  }
}

proof fn gives_by_a_label(book: Codebook, theme: Name, character: Character) {
  claim book.gives(theme, character)
    == any _, label in book.labels { character.is_in(label) and label.themes == [theme] }
}

proof fn has_only(label: Label, theme: Name) {
  claim (label.themes == [theme])
    == every other: Name { label.themes.has(other) == (other == theme) }
}
