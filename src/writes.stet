// The commands that write. Each one is a single change to the store, which is discarded if the
// command is refused, so a command doesn't have to undo its earlier edits.
import json
import ./interviews { Interview }
import ./protocol { Write }
import ./state { State }

// Returns the reply.
pub fn run(edit state: State, write: Write) -> Text {
  match write {
    :add_theme(name) => {
      state.add_theme(name)
      json.object().put("theme", name).finish()
    }
    :add_interview(name, text) => {
      state.add_interview(name, Interview(text))
      json.object()
        .put("interview", name)
        .put("characters", state.interview(name).length())
        .finish()
    }
  }
}
