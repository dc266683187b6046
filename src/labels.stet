// One coder's label on one passage.
import server/store
import ./names { Name }
import ./spans { Span }

pub type LabelId = Int where it >= 1

// Counts the changes to the adopted labels and scheme, so that a draft can tell what came later.
pub type Revision = Size

// With one theme, a label is assigned to it. With several, it's awaiting review, and counts toward
// none of them until someone chooses.
pub type Label {
  pub readonly coder: Name,
  pub readonly interview: Name,
  pub readonly span: Span,
  pub readonly themes: List<Name>,
  pub changed_at: Revision,
  pub changed_by: Name? = none,  // It's none if an earlier release made that change.
  pub readonly is_autocoded: Bool = false,
}
  claim @themes.size >= 1
  // allow(slow-guard): a label has few themes, and is only read from the server's own store.
  claim every j in 0..@themes.size {
    every i in 0..j { @themes[i] != @themes[j] }
  }

pub Label is store.Row, Equal

pub fn Label.new(
  coder: Name,
  interview: Name,
  span: Span,
  theme: Name,
  now: Revision,
  is_autocoded: Bool = false,
) -> Label {
  Label {
    coder,
    interview,
    span,
    themes: [theme],
    changed_at: now,
    changed_by: coder,
    is_autocoded,
  }
}

pub fn Label.is_awaiting_review(self) -> Bool { @themes.size > 1 }

pub fn Label.is_assigned_to(self, theme: Name) -> Bool { @themes.size == 1 and @themes[0] == theme }

// Whether the two agree in all that never changes once a label is made.
pub fn Label.is_version_of(self, other: Label) -> Bool {
  @coder == other.coder
    and @interview == other.interview
    and @span == other.span
    and @is_autocoded == other.is_autocoded
}

// Whether the two were last changed at the same revision, by the same coder.
pub fn Label.has_last_change_of(self, other: Label) -> Bool {
  @changed_at == other.changed_at and @changed_by == other.changed_by
}

// The order of the themes doesn't matter.
pub fn Label.has_themes_of(self, other: Label) -> Bool {
  claim result == every theme: Name { @themes.has(theme) == other.themes.has(theme) }

  @themes.all(theme => other.themes.has(theme)) and other.themes.all(theme => @themes.has(theme))
}

pub spec fn Label.is_reshaped(self, was: Label, sources: Set<Name>, targets: [Name]) -> Bool {
  is_affected = any theme in was.themes { sources.has(theme) }
  every theme: Name {
    @themes.has(theme)
      == ((is_affected and targets.has(theme))
        or (was.themes.has(theme) and not sources.has(theme)))
  }
}

// Replaces the sources with the targets, if the label has any of the sources.
pub fn Label.reshape(edit self, sources: Set<Name>, targets: [Name]) {
  require not targets.is_empty()

  spec is_affected = any theme in old @themes { sources.has(theme) }
  claim @is_version_of(old self), @has_last_change_of(old self)
  claim if not is_affected { self == old self }
  claim if is_affected {
    every theme: Name {
      @themes.has(theme)
        == (targets.has(theme) or ((old @themes).has(theme) and not sources.has(theme)))
    }
  }

  if not @themes.any(theme => sources.has(theme)) { return }
  @themes.retain(theme => not sources.has(theme))
  for target in targets { @themes.push_unique(target) }
}

// Applies a choice of theme. It's disputed if a later change to the label keeps it from standing.
pub fn Label.assign(edit self, theme: Name, is_disputed: Bool) {
  claim @is_version_of(old self), @has_last_change_of(old self)
  claim if not is_disputed { @is_assigned_to(theme) }

  // **A disputed choice rules nothing out.** The label keeps all of its themes, and gains this one.
  claim if is_disputed {
    every other: Name {
      @themes.has(other) == (other == theme or (old @themes).has(other))
    }
  }

  if is_disputed { @themes.push_unique(theme) } else { @themes = [theme] }
}
