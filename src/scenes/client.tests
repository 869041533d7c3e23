// How a scene talks to the server.
import server/scenarios { close, kill, start, write_bytes }
import ../replies { values_of, without_time }
import ./requests { good_truck }

// ## Sending

// Sends a request on the named connection, which stays open. Returns the reply, which is empty if
// there wasn't one.
pub fn send_as(connection: Str, request: Str) -> Text {
  write_bytes(connection, "{request}\n", 10s).bytes().utf8_lossy().trim_end()
}

pub fn send(request: Str) -> Text { send_as("client", request) }

pub fn send_all(requests: [Str]) {
  for request in requests { expect send(request).starts_with("OK") }
}

// Parks that many trucks, which no class fits, on a new server.
pub fn park(count: Int) {
  for n in 1..=count { send_all([good_truck, "ADVANCE 60000", "DIVERT {n}"]) }
}

pub fn kill_and_restart() {
  kill()
  start([])
  close("client")
}

// ## Asking

pub fn status_of(key: Str) -> Text { values_of(key, send("STATUS")).join(",") }

pub fn status_while_approaching(truck: Int, queued: Int, weighings: Int) -> Text {
  "OK lane=approaching truck={truck} loop=clear barrier=down mode=auto queued={queued} "
    + "weighings={weighings}"
}

pub fn weighing_has(number: Int, fields: Str) -> Bool {
  reply = send("WEIGHING {number}")
  fields.words().all(field => reply.words().has(field))
}

pub fn outcomes() -> List<Text> { values_of("outcome", send("POLL 0")) }

pub fn actions(number: Int) -> List<Text> { send("ACTIONS {number}").lines().map(without_time) }
