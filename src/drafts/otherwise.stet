// Which labels `commit otherwise THEME` assigns.
part of drafts

// Whether `commit otherwise` gives the label this theme.
pub spec fn Draft.defaults(
  self,
  adopted: Codebook,
  drafted: Codebook,
  theme: Name,
  id: LabelId,
) -> Bool {
  @has_begun()
    and drafted.labels.get(id) is some(label)
    and label.themes.size > 1
    and label.themes.has(theme)
    and (not @began_before(label.changed_at)
      or (label.changed_by == @coder
        and adopted.labels.get(id) is some(was)
        and label_leads_to(reshapes_in(@steps.values()), was, theme)))
}

pub spec fn Draft.count_defaults(self, adopted: Codebook, drafted: Codebook, theme: Name) -> Int {
  drafted.labels.keys().count(id => @defaults(adopted, drafted, theme, id))
}

// Returns the labels to which `commit otherwise` gives the theme. `drafted` is what the draft makes
// of `adopted`.
pub fn Draft.labels_to_default(
  self,
  adopted: Codebook,
  drafted: Codebook,
  theme: Name,
) -> List<LabelId> {
  claim every id: LabelId { result.has(id) == @defaults(adopted, drafted, theme, id) }
  claim result.size == @count_defaults(adopted, drafted, theme)

  began = @began_at() else return []
  origins = origins_of(theme, @reshapes())
  drafted.labels.keys().filter(id => {
    label = drafted.labels[id]
    if not label.is_awaiting_review() or not label.themes.has(theme) { return false }

    // A colleague's later work is left for the commit to report. So is a later decision of the
    // coder's own that this theme would overrule, as in `check_decision`.
    label.changed_at <= began
      or (label.changed_by == @coder
        and adopted.labels.get(id) is some(was)
        and origins.include(was))
  })
}
