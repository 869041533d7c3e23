// Which lines keep a connection open, and which close it.
import server/scenarios { close, write_bytes }
import ../main { with_server }
import ./client { send }
import ./requests { rigid }

with scenarios

test "a line that isn't a command closes the connection, and the lines after it aren't run" {
  with_server(() => {
    reply = write_bytes("stranger", "HELLO\nCLASS {rigid}\n", 1s)
    expect reply.bytes() == "ERR unknown\n"
    expect reply.is_closed()
    expect send("CLASSES") == "OK 0"
  })
}

const commands: List<Text> = [
  "CLASS", "UNCLASS", "CLASSES", "TOLERANCE", "TRUCK", "TURNBACK", "QUEUE", "ADVANCE", "STATUS",
  "WEIGHING", "POLL", "SIGNALS", "LIMITS", "REWEIGH", "RELEASE", "DIVERT", "BARRIER", "AUTODIVERT",
  "YARD", "AMEND", "RELOAD", "RECALL", "ACTIONS",
]

test "a command with the wrong words keeps the connection, but one in lower case is unknown" {
  with_server(() => {
    for command in commands { expect send("{command} 1 1") == "ERR args" }
    reply = write_bytes("client", "status\n", 1s)
    expect reply.bytes() == "ERR unknown\n" and reply.is_closed()
  })
}

test "a blank line is answered, and the connection carries on as before" {
  with_server(() => {
    expect send("") == "ERR empty" and send("   ") == "ERR empty" and send("TOLERANCE") == "OK 200"
    reply = write_bytes("client", "HELLO\n", 1s)
    expect reply.bytes() == "ERR unknown\n" and reply.is_closed()
  })
}

const blanks: List<Text> = ["", " ", "\t", "\r"]

// A form feed, a vertical tab, a no-break space, a NUL and a letter.
const not_blanks: List<Text> = ["\u{c}", "\u{b}", "\u{a0}", "\u{0}", "x"]

test "a line with no command leaves the connection open exactly when it's blank" {
  with_server(() => {
    pieces = blanks + not_blanks
    for first in pieces {
      for second in pieces {
        reply = write_bytes("client", "{first}{second}{first}\nTOLERANCE\n", 1s)
        if blanks.has(first) and blanks.has(second) {
          expect reply.bytes() == "ERR empty\nOK 200\n" and not reply.is_closed()
        } else {
          expect reply.bytes() == "ERR unknown\n" and reply.is_closed()
        }

        close("client")
      }
    }
  })
}

test "a line that's too long closes the connection" {
  with_server(() => {
    reply = write_bytes("stranger", "CLASS {"a".repeat(5_000)}\n", 1s)
    expect reply.bytes() == "ERR long\n"
    expect reply.is_closed()
  })
}

test "a line may have 4,096 bytes and no more, even if it's blank" {
  (request, answer) = each(("TOLERANCE", "OK 200"), ("", "ERR empty"))
  with_server(() => {
    expect send(request.pad_end(4_096)) == answer
    reply = write_bytes("client", "{request.pad_end(4_097)}\n", 1s)
    expect reply.bytes() == "ERR long\n" and reply.is_closed()
  })
}

test "a line may end with a carriage return" {
  with_server(() => { expect send("TOLERANCE\r") == "OK 200" })
}
