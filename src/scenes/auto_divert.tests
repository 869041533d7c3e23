// Which trucks AUTODIVERT parks, and when.
import server/scenarios { wait }
import ../main { in_real_time, with_server }
import ../replies { values_of }
import ./client { outcomes, send, send_all, status_of }
import ./requests { good_truck, rigid }

with scenarios

test "AUTODIVERT starts off, and is either on or off" {
  with_server(() => {
    expect send("AUTODIVERT") == "OK off"
    expect send("AUTODIVERT on") == "OK" and send("AUTODIVERT") == "OK on"
    expect send("AUTODIVERT auto") == "ERR bad mode" and send("AUTODIVERT off on") == "ERR args"
    expect send("AUTODIVERT") == "OK on"
    expect send("AUTODIVERT off") == "OK" and send("AUTODIVERT") == "OK off"
  })
}

test "a truck that doesn't pass is diverted as it clears the loop, and the next sets off" {
  with_server(() => {
    send_all([good_truck, good_truck, "ADVANCE 13499", "AUTODIVERT on"])
    expect status_of("lane") == "crossing" and send("YARD") == "OK 0"

    send_all(["ADVANCE 1"])
    expect outcomes() == ["diverted"]
      and send("YARD") == "OK 1\n1 truck=1 plate=OK-1 declared=16000"
    expect send("STATUS")
      == "OK lane=approaching truck=2 loop=clear barrier=down mode=auto queued=0 weighings=1"
  })
}

test "a held or invalid truck is diverted unless the barrier is ordered open, and a pass never is" {
  (mode, expected) = each(
    ("auto", "diverted diverted passed"),
    ("closed", "diverted diverted waiting"),
    ("open", "waved waved passed"),
  )
  with_server(() => {
    send_all(["CLASS {rigid}", "AUTODIVERT on", "BARRIER {mode}", "{good_truck} script=stop:1"])
    send_all([good_truck.replace("cargo=9000", "cargo=1"), good_truck, "ADVANCE 120000"])
    expect outcomes().join(" ") == expected
  })
}

test "a truck that found the yard full isn't diverted when a place comes free" {
  with_server(() => {
    send_all(["AUTODIVERT on", "{good_truck}\n".repeat(102) + "ADVANCE 3600000"])
    send_all(["TURNBACK 1", "ADVANCE 60000"])
    expect values_of("outcome", send("POLL 99")) == ["diverted", "waiting"]

    // A reweigh is a new weighing, so that can be.
    send_all(["REWEIGH 101", "ADVANCE 60000"])
    expect values_of("outcome", send("POLL 100")) == ["reweighed", "diverted", "waiting"]
  })
}

test "the queue moves on by itself in real time" {
  in_real_time(() => {
    send_all(["AUTODIVERT on", good_truck, good_truck])
    wait(28s)
    expect outcomes() == ["diverted", "diverted"] and status_of("lane") == "empty"
  })
}
