// Proves that no reply depends on another coder's draft. Nothing calls this code.
part of state

import ../protocol { Read, Write }
import ../reads
import ../sessions { Results, Session }
import ../writes

type Outcome<T> = replied(T) | refused(Rejection)

fn outcome<T>(respond: fn() -> T fails Rejection) -> Outcome<T> {
  :replied(respond() catch refusal { return :refused(refusal) })
}

// Whether the two differ at most in the drafts of other coders.
spec fn State.looks_like(self, other: State, coder: Name) -> Bool {
  identical(self, State { ..other, steps: @steps, beginnings: @beginnings })
    and @beginnings.row(coder) == other.beginnings.row(coder)
    and every number: Int {
      identical(@steps.row((coder, number)), other.steps.row((coder, number)))
    }
}

// Whether the two have the same rows, apart from the drafts of other coders.
spec fn State.has_rows_of(self, other: State, coder: Name) -> Bool {
  (@labels_made, @revision) == (other.labels_made, other.revision)
    and (every id: LabelId { @labels.row(id) == other.labels.row(id) })
    and (every name: Name {
      identical(@interviews.row(name), other.interviews.row(name))
        and @themes.row(name) == other.themes.row(name)
        and @retirements.row(name) == other.retirements.row(name)
    })
    and @beginnings.row(coder) == other.beginnings.row(coder)
    and every number: Int {
      @steps.row((coder, number)) == other.steps.row((coder, number))
    }
}

// **Working on a draft changes nothing else,** so to any other coder the State looks as it did.
pub fn drafting_is_unseen(
  edit state: State,
  coder: Name,
  results: Results?,
  write: Write,
  viewer: Name,
) -> ProofOnly<Bool> fails nothing {
  proved require viewer != coder, write is :add_step(_) | :undo(_, _) | :discard
  claim result

  // Nothing is saved.
  _ = writes.run(edit state, coder, results, write) catch _ { return proof_only(true) }
  proof_only(state.looks_like(old state, viewer))
}

// **A read has the same reply or refusal,** whatever the other drafts hold.
pub fn reads_ignore_other_drafts(
  one: State,
  other: State,
  session: Session,
  request: Read,
) -> ProofOnly<Bool> fails nothing {
  proved require one.looks_like(other, session.coder)
  claim result

  (own, same) = (one.draft(session.coder), other.draft(session.coder))
  proof drafts_are_identical(own, same)
  first = outcome(() => reads.run(one, session, request))
  second = outcome(() => reads.run(other, session, request))
  proof_only(identical(first, second))
}

// **So has a write,** and it saves the same rows, so it can't copy anything out of those drafts.
pub fn writes_ignore_other_drafts(
  edit one: State,
  edit other: State,
  coder: Name,
  results: Results?,
  write: Write,
) -> ProofOnly<Bool> fails nothing {
  proved require one.looks_like(other, coder)
  claim result

  if write is :commit(pooling, otherwise) {
    return commits_ignore_other_drafts(edit one, edit other, coder, results, pooling, otherwise)
  }

  proof maps_go_by_entries()
  (own, same) = (one.draft(coder), other.draft(coder))
  proof drafts_are_identical(own, same)
  first = outcome(() => writes.run(edit one, coder, results, write))
  second = outcome(() => writes.run(edit other, coder, results, write))

  // The search is too long unless it takes the commands one at a time.
  prove if write is :add_theme(_) { identical(first, second) }
  prove if write is :add_interview(_, _) { identical(first, second) }
  prove if write is :label(_, _, _) { identical(first, second) }
  prove if write is :autocode(_) { identical(first, second) }
  prove if write is :unlabel(_) { identical(first, second) }
  prove if write is :unlabel_range(_, _) { identical(first, second) }
  prove if write is :assign(_, _) { identical(first, second) }
  prove if write is :undo(_, _) { identical(first, second) }
  prove if write is :discard { identical(first, second) }
  prove if write is :add_step(_) { identical(first, second) }
  prove identical(first, second) by { cases write }

  prove if first is :replied(_) and write is :add_theme(_) { one.has_rows_of(other, coder) }
  prove if first is :replied(_) and write is :add_interview(_, _) { one.has_rows_of(other, coder) }
  prove if first is :replied(_) and write is :label(_, _, _) { one.has_rows_of(other, coder) }
  prove if first is :replied(_) and write is :autocode(_) { one.has_rows_of(other, coder) }
  prove if first is :replied(_) and write is :unlabel(_) { one.has_rows_of(other, coder) }
  prove if first is :replied(_) and write is :unlabel_range(_, _) { one.has_rows_of(other, coder) }
  prove if first is :replied(_) and write is :assign(_, _) { one.has_rows_of(other, coder) }
  prove if first is :replied(_) and write is :add_step(_) { one.has_rows_of(other, coder) }
  prove if first is :replied(_) and write is :undo(_, _) { one.has_rows_of(other, coder) }
  prove if first is :replied(_) and write is :discard { one.has_rows_of(other, coder) }
  proof_only(identical(first, second) and (first is :refused(_) or one.has_rows_of(other, coder)))
}

// This case is only proved apart from the others.
fn commits_ignore_other_drafts(
  edit one: State,
  edit other: State,
  coder: Name,
  results: Results?,
  pooling: List<Name>,
  otherwise: Name?,
) -> ProofOnly<Bool> fails nothing {
  proved require one.looks_like(other, coder)
  claim result

  proof maps_go_by_entries()
  (own, same) = (one.draft(coder), other.draft(coder))
  proof drafts_are_identical(own, same)
  book = outcome(() => one.codebook_to_commit(coder, otherwise))
  other_book = outcome(() => other.codebook_to_commit(coder, otherwise))
  prove identical(book, other_book)

  write = Write.commit(pooling, otherwise)
  first = outcome(() => writes.run(edit one, coder, results, write))
  second = outcome(() => writes.run(edit other, coder, results, write))
  prove identical(first, second)
  prove if first is :replied(_) {
    book is :replied((adopted, _)) and every id: LabelId {
      one.has_saved(old one, coder, id, adopted.labels.get(id))
        and other.has_saved(old other, coder, id, adopted.labels.get(id))
    }
  }

  prove if first is :replied(_) { one.revision == other.revision }
  prove if first is :replied(_) {
    every id: LabelId { one.labels.row(id) == other.labels.row(id) }
  }

  prove if first is :replied(_) {
    every name: Name { one.themes.row(name) == other.themes.row(name) }
  }

  prove if first is :replied(_) {
    every name: Name { one.retirements.row(name) == other.retirements.row(name) }
  }

  prove if first is :replied(_) { one.has_rows_of(other, coder) }
  proof_only(identical(first, second) and (first is :refused(_) or one.has_rows_of(other, coder)))
}

proof fn drafts_are_identical(one: Draft, other: Draft) {
  require one.coder == other.coder, one.beginning == other.beginning
  require every number: Int { identical(one.steps.get(number), other.steps.get(number)) }
  require one.steps.keys().strictly_sorted((a, b) => a < b)
  require other.steps.keys().strictly_sorted((a, b) => a < b)
  claim identical(one, other)

  maps_go_by_entries()
  same_members_sorted(one.steps.keys(), other.steps.keys(), (a, b) => a < b)
}
