// How large a draft, and what it makes of the labels, may grow.
part of drafts

pub const max_choices = 10  // The most themes that a new split can leave a label to choose among.
const max_steps = 10_000
const max_reshapes = 100  // Each merge or split takes a pass over the labels.

// A label that's made after a draft's splits awaits all of their parts, however many there are.
// This bounds the memory that such labels take, and the size of a commit.
const max_choices_in_all = 2_000_000

fn Draft.check_room_for(self, action: Action) {
  reshapes = @steps.count((_, each) => each.action.is_reshape())
  if @steps.size >= max_steps or (reshapes >= max_reshapes and action.is_reshape()) {
    fail Rejection(
      :too_large,
      "a draft can have {max_steps} steps, and {max_reshapes} merges and splits",
    )
  }
}

// Late work can leave a label with more choices, so this only looks at the labels that are split.
fn check_room_to_split(book: Codebook, source: Name, parts: [Name]) {
  for id, label in book.labels {
    if not label.themes.has(source) { continue }
    others = label.themes.count(theme => theme != source and not parts.has(theme))
    if others + parts.size > max_choices {
      fail Rejection(
        :too_large,
        "label {id} would await a choice among over {max_choices} themes, so assign it first",
      )
    }
  }
}

fn check_choices_fit(book: Codebook) {
  var choices = 0
  for _, label in book.labels { choices += label.themes.size }
  if choices > max_choices_in_all {
    fail Rejection(
      :too_large,
      "a draft's splits can leave the labels {max_choices_in_all} choices in all",
    )
  }
}
