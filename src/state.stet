// The stored data, and the rules that every change to it has to follow.
import server/saved_state
import server/store
import ./names { Name }
import ./rejection { Rejection }

const max_themes = 1_000

data Theme {}

pub type State { themes: store.Table<Name, Theme> = store.Table() }

pub State is store.Tables

pub const database = saved_state.Database<State>.new()

pub fn State.new() -> State { State {} }

pub State is saved_state.Stored {
  fn rules(_before: State, _after: State, edit _tx: saved_state.Tx) {}
}

// ## Themes

pub fn State.add_theme(edit self, name: Name) {
  if @themes.has(name) { fail Rejection(:exists, "there's already a theme {name}") }
  if @themes.size() >= max_themes {
    fail Rejection(:too_large, "a scheme can have {max_themes} themes")
  }

  @themes.insert(name, Theme {})
}
