// The requests that write. Each edits a draft of the State, which is dropped if it's rejected.
import ./protocol { Command }
import ./state { State }

// Returns the reply.
pub fn run(edit state: State, command: Command, now: Moment) -> Text {
  claim if succeeds { state.follows_from(old state) }

  var reply = "OK"
  match command {
    :put_class(class) => state.put_class(class)
    :remove_class(name) => state.remove_class(name)
    :set_tolerance(weight) => state.tolerance = weight
    :enqueue(truck) => reply.add(" {state.enqueue(truck)}")
    :advance(time) => state.advance(time, now)
    :reweigh(number) => state.reweigh(number)
    :release(number) => state.release(number)
    :divert(number) => state.divert(number)
    :set_mode(mode) => state.set_mode(mode)
  }

  prove state.follows_from(old state) by { cases command }
  state.advance(0s, now)  // A truck that's now free to move sets off at once.
  reply
}
