// The requests that write. Each edits a draft of the State, which is dropped if it's rejected.
import ./protocol { Command }
import ./state { State }

// Returns the reply.
pub fn run(edit state: State, command: Command) -> Text {
  match command {
    :put_class(class) => state.put_class(class)
    :remove_class(name) => state.remove_class(name)
  }

  "OK"
}
