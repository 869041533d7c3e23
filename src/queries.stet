// The requests that only read, and how their answers are written.
import ./classes { Class }
import ./protocol { Query }
import ./state { State }

// Returns the reply.
pub fn run(state: State, query: Query) -> Text {
  match query {
    :classes => listing(state.all_classes().map(class_line))
  }
}

fn listing(lines: [Text]) -> Text {
  var reply = "OK {lines.size}"
  for line in lines { reply.add("\n{line}") }
  reply
}

// With CLASS before it, the line defines the same class again.
fn class_line(class: Class) -> Text {
  spacings = class.spacings.map(range => "{range.low}-{range.high}").join(",")
  var line = "{class.name} spacings={spacings} gross={class.limits.gross} axle={class.limits.axle}"
  if class.limits.tandem is some(limit) { line.add(" tandem={limit}") }
  if class.limits.tridem is some(limit) { line.add(" tridem={limit}") }
  line
}
