// Adding, removing and deciding labels in the adopted scheme.
part of state

const max_labels = 100_000

// ## Adding

// Returns the label's number. If the coder already has the same label, that's returned instead, so
// a request whose reply was lost is safe to repeat.
pub fn State.add_label(
  edit self,
  coder: Name,
  interview: Name,
  span: Span,
  theme: Name,
) -> LabelId {
  corpus.check_passage(@interviews, interview, span)
  @check_theme(theme)
  if find_label(@labels, coder, interview, span, theme) is some(id) { return id }
  check_room(@labels, 1)
  @insert_labels(coder, [(interview, span)], theme, is_autocoded: false)
  @labels_made
}

// `first` and `last` are the numbers of the new labels, if there are any.
pub data Coding { added: Size, already: Size, first: LabelId?, last: LabelId? }

// Labels each of a query's passages, unless the coder already has that label.
pub fn State.autocode(edit self, coder: Name, found: [Hits], theme: Name) -> Coding {
  // **Every passage has the coder's label with that theme.**
  claim if succeeds { are_labeled(@labels, coder, found, theme) }

  // So repeating it adds nothing, and is accepted even if the study is full.
  claim if @themes.row(theme) is not none and are_labeled(old @labels, coder, found, theme) {
    succeeds and result.added == 0
  }

  // **It touches no other label.** The new ones have the next numbers, and are on those passages.
  spec new_places = places_to_label(old @labels, old @interviews, coder, found, theme)
  claim if succeeds {
    @has_inserted(old self, coder, new_places, theme, is_autocoded: true)
      and result.added == new_places.size
      and every place in new_places { queries.is_listed(found, place.0, place.1) }
  }

  claim if fails { identical(self, old self) }

  @check_theme(theme)
  places = places_to_label(@labels, @interviews, coder, found, theme)
  first = @labels_made + 1
  @insert_labels(coder, places, theme, is_autocoded: true)
  Coding {
    added: places.size,
    already: found.sum(hits => hits.passages.spans.size) - places.size,
    first: if places.is_empty() { none } else { first },
    last: if places.is_empty() { none } else { @labels_made },
  }
}

spec fn is_labeled(labels: Labels, coder: Name, interview: Name, span: Span, theme: Name) -> Bool {
  any id: LabelId {
    labels.row(id) is some(label)
      and label.coder == coder
      and label.interview == interview
      and label.span == span
      and label.themes == [theme]
  }
}

spec fn are_labeled(labels: Labels, coder: Name, found: [Hits], theme: Name) -> Bool {
  every hits in found {
    every span in hits.passages.spans { is_labeled(labels, coder, hits.interview, span, theme) }
  }
}

// This fails as soon as there are too many, since a query may have found millions.
fn places_to_label(
  labels: Labels,
  texts: Corpus,
  coder: Name,
  found: [Hits],
  theme: Name,
) -> List<(Name, Span)> {
  claim if succeeds {
    every hits in found {
      every span in hits.passages.spans {
        result.has((hits.interview, span)) or is_labeled(labels, coder, hits.interview, span, theme)
      }
    }
  }

  claim if succeeds {
    every place in result {
      queries.is_listed(found, place.0, place.1)
        and texts.row(place.0) is some(text)
        and place.1.end <= text.length()
    }
  }

  claim if are_labeled(labels, coder, found, theme) { succeeds and result.is_empty() }

  var places = List<(Name, Span)>()
  for hits in found {
    for span in hits.passages.spans {
      if find_label(labels, coder, hits.interview, span, theme) is not none { continue }
      corpus.check_passage(texts, hits.interview, span)
      places.push((hits.interview, span))
      check_room(labels, places.size)
    }
  }

  places
}

fn check_room(labels: Labels, count: Size) {
  if labels.size() + count > max_labels {
    fail Rejection(:too_large, "a study can have {max_labels} labels")
  }
}

// Gives the new labels the next numbers, as one new revision.
fn State.insert_labels(
  edit self,
  coder: Name,
  places: [(Name, Span)],
  theme: Name,
  is_autocoded: Bool,
) {
  claim identical(self, State {
    ..old self,
    labels: @labels,
    labels_made: @labels_made,
    revision: @revision,
  })

  claim @revision == old @revision + 1, @has_inserted(old self, coder, places, theme, is_autocoded)

  @revision += 1
  for (interview, span) in places {
    @labels_made += 1
    @labels.insert(@labels_made, Label(coder, interview, span, theme, @revision, is_autocoded))
  }
}

// Whether the next numbers are this coder's new labels on those places, in order, and every other
// label is as it was.
spec fn State.has_inserted(
  self,
  before: State,
  coder: Name,
  places: [(Name, Span)],
  theme: Name,
  is_autocoded: Bool,
) -> Bool {
  @labels_made == before.labels_made + places.size
    and (every place in places { is_labeled(@labels, coder, place.0, place.1, theme) })
    and every id: LabelId {
      if before.labels_made < id <= @labels_made {
        before.labels.row(id) is none
          and @labels.row(id) is some(label)
          and (label.interview, label.span) == places[id - before.labels_made - 1]
          and label.coder == coder
          and label.themes == [theme]
          and label.changed_at == @revision
          and label.changed_by == coder
          and label.is_autocoded == is_autocoded
      } else {
        identical(@labels.row(id), before.labels.row(id))
      }
    }
}

fn find_label(labels: Labels, coder: Name, interview: Name, span: Span, theme: Name) -> LabelId? {
  claim (result is not none) == is_labeled(labels, coder, interview, span, theme)

  for row in labels.all_with_key(it => it.passage, (interview, span.start, span.end)) {
    if row.value().coder == coder and row.value().is_assigned_to(theme) { return row.key() }
  }

  none
}

// ## Removing

pub fn State.remove_label(edit self, coder: Name, id: LabelId) {
  check_own(@labels, coder, [id])
  @labels.remove(id)
}

// Removes the labels numbered from `first` through `last`, and returns how many there were.
pub fn State.remove_labels(edit self, coder: Name, first: Int, last: Int) -> Size {
  remove_between(edit @labels, coder, first, last)
}

// It's given only the labels, which shows that it can't depend on anyone's draft.
fn remove_between(edit labels: Labels, coder: Name, first: Int, last: Int) -> Size {
  // **It removes the whole range and nothing else,** and never another coder's label.
  claim if succeeds {
    every id: LabelId {
      if first <= id <= last {
        labels.row(id) is none and ((old labels).row(id) is not some(was) or was.coder == coder)
      } else {
        identical(labels.row(id), (old labels).row(id))
      }
    }
  }

  ids = labels.all().keys().filter(id => first <= id <= last)
  if ids.is_empty() {
    fail Rejection(:not_found, "there are no labels from {first} to {last}")
  }

  check_own(labels, coder, ids)
  for done, id in ids {
    invariant every each: LabelId {
      identical(labels.row(each), if ids[..done].has(each) { none } else { (old labels).row(each) })
    }

    labels.remove(id)
  }

  ids.size
}

fn check_own(labels: Labels, coder: Name, ids: [LabelId]) {
  claim succeeds == every id in ids { labels.row(id) is some(label) and label.coder == coder }

  for id in ids {
    label = labels.get(id) else fail Rejection(:not_found, "there's no label {id}")
    if label.coder != coder {
      fail Rejection(:not_yours, "label {id} was made by {label.coder}")
    }
  }
}

// ## Deciding

// Decides labels that are awaiting review in the adopted scheme.
pub fn State.assign(edit self, coder: Name, theme: Name, ids: [LabelId]) {
  // **The first decision stands.** Nobody can give a label a theme that it no longer awaits.
  claim if succeeds {
    every id: LabelId {
      match ((old @labels).row(id), @labels.row(id)) {
        (some(was), some(now)) => if ids.has(id) {
          was.themes.has(theme) and now.themes == [theme]
        } else {
          now == was
        }
        (was, now) => was == now
      }
    }
  }

  @check_theme(theme)
  var book = @codebook_with(ids)
  drafts.check_choice(book, theme, ids)
  book.assign(ids, theme)
  _ = @save_labels(coder, book)
}

// Saves the labels as a new revision, and returns how many have different themes. Only those are
// noted as changed, since that makes a label late for every open draft, whose decisions on it may
// then no longer stand.
fn State.save_labels(edit self, coder: Name, book: Codebook) -> Size {
  proved require every id, label in book.labels {
    @labels.row(id) is some(was) and label.is_version_of(was) and label.has_last_change_of(was)
  }

  claim identical(self, State { ..old self, labels: @labels, revision: @revision })
  claim @revision == old @revision + 1
  claim every id: LabelId { @has_saved(old self, coder, id, book.labels.get(id)) }
  claim result == (old self).count_changes(book.labels.entry_list())

  @revision += 1
  var changed = 0
  for id, label in book.labels {
    invariant every each: LabelId {
      @has_saved(old self, coder, each, if _rest.has(each) { none } else { book.labels.get(each) })
    }

    invariant changed
      == (old self).count_changes(book.labels.entry_list()[..book.labels.size - _rest.size()])

    was = @labels.get(id) else panic("the codebook's labels are from this State")
    if was == label { continue }
    var saved = label
    if not label.has_themes_of(was) {
      saved.changed_at = @revision
      saved.changed_by = coder
      changed += 1
    }

    @labels.put(id, saved)
  }

  changed
}

spec fn State.count_changes(self, labels: [MapEntry<LabelId, Label>]) -> Int {
  labels.count(entry => @labels.row(entry.key) is some(was) and not entry.value.has_themes_of(was))
}

// Whether the row has the wanted themes, and is noted as changed just if they're different. If
// nothing is wanted, it has to be as it was.
spec fn State.has_saved(self, before: State, coder: Name, id: LabelId, wanted: Label?) -> Bool {
  label = wanted else return identical(@labels.row(id), before.labels.row(id))
  (before.labels.row(id), @labels.row(id)) is (some(was), some(now))
    and now.is_version_of(was)
    and now.themes == label.themes
    and now.changed_at == if now.has_themes_of(was) { was.changed_at } else { @revision }
    and now.changed_by == if now.has_themes_of(was) { was.changed_by } else { some(coder) }
}
