// These tests run the real main on a simulated network, disk and clock.
import tasks
import server/scenarios { power_loss, start, write_bytes }

with scenarios

const rigid = "rigid spacings=3000-6000 gross=18000 axle=11500"

const semi =
  "semi spacings=3000-4000,5000-7000,1200-1500,1200-1500 gross=40000 axle=11500 " + "tridem=24000"

fn with_server(scenario: fn()) { scenarios.run(main, settings: ["--port", "8090"], scenario) }

// Sends a request on the named connection, which stays open. Returns the reply, which is empty if
// there wasn't one.
fn send_as(connection: Str, request: Str) -> Text {
  write_bytes(connection, "{request}\n", 10s).bytes().utf8_lossy().trim_end()
}

fn send(request: Str) -> Text { send_as("client", request) }

// ## Connections

test "a line that isn't a command closes the connection, and the lines after it aren't run" {
  with_server(() => {
    reply = write_bytes("stranger", "HELLO\nCLASS {rigid}\n", 1s)
    expect reply.bytes() == "ERR unknown\n"
    expect reply.is_closed()
    expect send("CLASSES") == "OK 0"
  })
}

test "a line that's too long closes the connection" {
  with_server(() => {
    reply = write_bytes("stranger", "CLASS {"a".repeat(5_000)}\n", 1s)
    expect reply.bytes() == "ERR long\n"
    expect reply.is_closed()
  })
}

// ## Classes

test "classes are added, replaced and removed, and outlast a power failure" {
  with_server(() => {
    expect send("CLASS {semi}") == "OK"
    expect send("CLASS van gross=3500 axle=2000 spacings=2000-2999") == "OK"
    expect send("CLASS rigid spacings=3000-5000 gross=1 axle=1 tandem=1") == "OK"
    expect send("CLASS {rigid}") == "OK"
    expect send("UNCLASS van") == "OK"
    expect send("UNCLASS van") == "ERR missing"

    power_loss()
    start([])
    expect send_as("later", "CLASSES") == "OK 2\n{rigid}\n{semi}"
  })
}

test "a bad class is told what's wrong with it" {
  with_server(() => {
    expect send("CLASS {rigid}") == "OK"
    for (request, reply) in [
      ("CLASS", "ERR args"),
      ("CLASS bus spacings=7000-8000 gross=1 axle=1 tandm=1", "ERR args"),
      ("CLASS bus spacings=7000-8000 gross=1 axle", "ERR args"),
      ("CLASS b_s spacings=7000-8000 gross=1 axle=1", "ERR bad name"),
      ("CLASS bus spacings=7000-8000 gross=1", "ERR bad axle"),
      ("CLASS bus spacings=7000-8000 gross=1 gross=2 axle=1", "ERR bad gross"),
      ("CLASS bus spacings=7000-8000 gross=1000001 axle=1", "ERR bad gross"),
      ("CLASS bus spacings=7000-8000 gross=1 axle=1 tridem=-1", "ERR bad tridem"),
      ("CLASS bus spacings=8000-7000 gross=1 axle=1", "ERR bad spacings"),
      ("CLASS bus spacings=599-700 gross=1 axle=1", "ERR bad spacings"),
      ("CLASS bus spacings= gross=1 axle=1", "ERR bad spacings"),
      ("CLASS bus spacings={"600-700,".repeat(19)}600-700 gross=1 axle=1", "ERR bad spacings"),
      ("CLASS bus spacings=6000-8000 gross=1 axle=1", "ERR overlap rigid"),
    ] {
      expect send(request) == reply
    }

    expect send("CLASSES") == "OK 1\n{rigid}"
  })
}

test "of two overlapping classes that arrive at once, only one is added" {
  with_server(() => {
    replies = simulate(only: [], () => tasks.map(["a", "b"], name => {
      send_as(name, "CLASS {name} spacings=3000-4000 gross=1 axle=1")
    }))

    expect replies == ["OK", "ERR overlap a"] or replies == ["ERR overlap b", "OK"]
  })
}
