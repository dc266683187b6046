// The commands that write. Each one is a single change to the store, which is discarded if the
// command is refused, so a command doesn't have to undo its earlier edits.
import json
import ./corpus
import ./interviews { Interview }
import ./names { Name }
import ./protocol { Write }
import ./sessions { Results }
import ./state { State }

// Returns the reply. `results` are from the connection's last accepted query.
pub fn run(edit state: State, coder: Name, results: Results?, write: Write) -> Text {
  // **`autocode` only labels the passages of a fresh query** of the adopted scheme.
  claim before State.autocode(_, _, hits, _) {
    results is some(last) and last.may_be_autocoded() and hits == last.hits.value
  }

  match write {
    :add_theme(name) => {
      state.add_theme(name)
      json.object().put("theme", name).finish()
    }
    :add_interview(name, text) => {
      state.add_interview(name, Interview(text))
      json.object()
        .put("interview", name)
        .put("characters", corpus.interview(state.interviews, name).length())
        .finish()
    }
    :label(interview, span, theme) => {
      id = state.add_label(coder, interview, span, theme)

      // The words are sent back, so that the coder can see if her positions were off.
      quotation = corpus.interview(state.interviews, interview).quote(span, 0)
      json.object().put("label", id).put("text", quotation.text).finish()
    }
    :autocode(theme) => {
      hits = sessions.hits_to_autocode(results)
      coding = state.autocode(coder, hits.value, theme)
      json.object()
        .put("added", coding.added)
        .put("already", coding.already)
        .int("first", coding.first)
        .int("last", coding.last)
        .finish()
    }
    :unlabel(id) => {
      state.remove_label(coder, id)
      json.object().put("removed", id).finish()
    }
    :unlabel_range(first, last) =>
      json.object().put("labels_removed", state.remove_labels(coder, first, last)).finish()
    :assign(theme, ids) => {
      state.assign(coder, theme, ids)
      json.object().put("assigned", ids).finish()
    }
    :add_step(action) => json.object().put("step", state.add_step(coder, action)).finish()
    :undo(step, cascades) => json.object().put("undone", state.undo(coder, step, cascades)).finish()
    :commit(pooling, otherwise) => json.encode(state.commit(coder, pooling, otherwise))
    :discard => json.object().put("discarded", state.discard_draft(coder)).finish()
  }
}
