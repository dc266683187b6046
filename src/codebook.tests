import ./spans { Span }

// Label 1 is on trust, label 2 on faith and label 3 on home. All were made at revision 5.
fn new_codebook() -> Codebook {
  themes: List<Name> = ["trust", "faith", "home"]
  var labels = Map<LabelId, Label>()
  for index, theme in themes {
    labels[index + 1] = Label("sara", "one", Span { start: 0, end: 4 }, theme, 5)
  }

  Codebook(Set.of(themes), labels)
}

fn Codebook.summary(self) -> Text { @labels.map((_, label) => label.themes.join("|")).join(" ") }

test "a merge moves its themes' labels, and retires their names" {
  var book = new_codebook()
  book.reshape(Set.of(["trust", "faith"]), ["belief"])
  expect book.summary() == "belief belief home"
  expect book.themes == Set.of(["belief", "home"])
  book.reshape(Set.of(["belief"]), ["home"])
  expect book.summary() == "home home home"
}

test "a split leaves its labels awaiting review until they're assigned" {
  var book = new_codebook()
  book.reshape(Set.of(["trust"]), ["hope", "faith"])
  expect book.summary() == "hope|faith faith home"
  book.reshape(Set.of(["hope"]), ["wish", "plan"])
  expect book.summary() == "faith|wish|plan faith home"
  book.assign([1], "wish")
  expect book.summary() == "wish faith home"
}

test "merging the parts of a split leaves nothing to review" {
  var book = new_codebook()
  book.reshape(Set.of(["trust"]), ["a", "b"])
  book.reshape(Set.of(["a", "b"]), ["c"])
  expect book.summary() == "c faith home"
}

test "a disputed choice only adds to a label's themes" {
  var book = new_codebook()
  book.assign([1, 2, 9], "faith", disputed: Set.of([1, 2, 9]))
  expect book.summary() == "trust|faith faith home"
}
