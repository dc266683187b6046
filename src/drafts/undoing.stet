// Which steps `undo` removes.
part of drafts

// Returns the numbers of this step and of those that have to go with it.
pub fn Draft.steps_to_undo(self, number: Int, cascades: Bool) -> List<Int> {
  if not @steps.has(number) { fail Rejection(:not_found, "there's no step {number}") }
  dependents = @dependents(number)
  if not dependents.is_empty() and not cascades {
    fail Rejection(
      :conflict,
      "steps {dependents} build on step {number}; to undo them too, add cascade",
    )
  }

  [number] + dependents
}

// Returns the later steps that may rely on this one, because they share a theme with a merge or a
// split that would be undone.
fn Draft.dependents(self, undone: Int) -> List<Int> {
  var dependents = List<Int>(), unsettled = Set<Name>()
  for number, step in @steps {
    is_dependent = step.action.themes().any(theme => unsettled.has(theme))
    if is_dependent { dependents.push(number) }
    if (is_dependent or number == undone) and step.action.is_reshape() {
      unsettled.extend(step.action.themes())
    }
  }

  dependents
}
