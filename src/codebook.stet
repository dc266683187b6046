// A coding scheme with its labels, as a plain value that queries and counts work on.
import ./labels { Label, LabelId }
import ./names { Name }
import ./passages { Passages }
import ./rejection { Rejection }

pub type Codebook { pub readonly themes: Set<Name>, pub readonly labels: Map<LabelId, Label> }

pub fn Codebook.new(take themes: Set<Name>, take labels: Map<LabelId, Label>) -> Codebook {
  Codebook { themes, labels }
}

pub fn Codebook.check_theme(self, theme: Name) {
  if not @themes.has(theme) { fail Rejection(:not_found, "there's no theme {theme}") }
}

pub fn Codebook.check_coder(self, coder: Name) {
  if not @labels.any((_, label) => label.coder == coder) {
    fail Rejection(:not_found, "there are no labels by {coder}")
  }
}

// Returns the labels of each interview that has any, in the order of the interviews' names.
pub fn Codebook.by_interview(self) -> List<(Name, List<Label>)> {
  var groups = Map<Name, List<Label>>()
  for _, label in @labels { groups.get_or_insert(label.interview, []).push(label) }
  groups.keys()
    .sorted()
    .map(name => (name, groups.swap_remove(name) else panic("it's one of the keys")))
}

pub fn by_theme(labels: [Label]) -> Map<Name, List<Label>> {
  var groups = Map<Name, List<Label>>()
  for label in labels { groups.get_or_insert(label.theme, []).push(label) }
  groups
}

// The passages that one interview's labels give to a theme, by one coder or by all of them.
pub fn passages_of(labels: [Label], theme: Name, coder: Name?) -> Passages {
  Passages(labels.filter_map(label => {
    if label.theme == theme and (coder is none or coder == label.coder) { label.span } else { none }
  }))
}
