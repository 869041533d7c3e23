// Which trucks AUTODIVERT parks, and when.
import server/scenarios { wait }
import ../main { in_real_time, with_server }
import ../replies { values_of }
import ./client { outcomes, send, send_all, status_of, weighing_has }
import ./requests { good_truck, heavy, lawful, rigid, semi5 }

with scenarios

test "AUTODIVERT starts off, and is either on or off" {
  with_server(() => {
    expect send("AUTODIVERT") == "OK off"
    expect send("AUTODIVERT on") == "OK" and send("AUTODIVERT") == "OK on"
    expect send("AUTODIVERT auto") == "ERR bad mode" and send("AUTODIVERT off on") == "ERR args"
    expect send("AUTODIVERT") == "OK on"
    expect send("AUTODIVERT off") == "OK" and send("AUTODIVERT") == "OK off"
  })
}

test "a truck that doesn't pass is diverted as it clears the loop, and the next sets off" {
  with_server(() => {
    send_all([good_truck, good_truck, "ADVANCE 13499", "AUTODIVERT on"])
    expect status_of("lane") == "crossing" and send("YARD") == "OK 0"

    send_all(["ADVANCE 1"])
    expect outcomes() == ["diverted"]
      and send("YARD") == "OK 1\n1 truck=1 plate=OK-1 declared=16000"
    expect send("STATUS")
      == "OK lane=approaching truck=2 loop=clear barrier=down mode=auto queued=0 weighings=1"
  })
}

test "a held or invalid truck is diverted unless the barrier is ordered open, and a pass never is" {
  (mode, expected) = each(
    ("auto", "diverted diverted passed"),
    ("closed", "diverted diverted waiting"),
    ("open", "waved waved passed"),
  )
  with_server(() => {
    send_all(["CLASS {rigid}", "AUTODIVERT on", "BARRIER {mode}", "{good_truck} script=stop:1"])
    send_all([good_truck.replace("cargo=9000", "cargo=1"), good_truck, "ADVANCE 120000"])
    expect outcomes().join(" ") == expected
  })
}

test "overloaded and misdeclared trucks are parked, while a lawful one between them passes" {
  with_server(() => {
    send_all(["CLASS {semi5}", "AUTODIVERT on"])
    send_all([heavy("A"), lawful("B"), lawful("C").replace("26000", "20000"), "ADVANCE 120000"])
    expect outcomes() == ["diverted", "passed", "diverted"]
    expect send("YARD") == """
      OK 2
      1 truck=1 plate=A declared=42000 over=gross:2000,group:3:3000
      3 truck=3 plate=C declared=34000
      """
  })
}

test "an overloaded truck that's waved through takes no place in the yard" {
  with_server(() => {
    send_all(["CLASS {semi5}", "AUTODIVERT on", "BARRIER open", heavy("A"), "ADVANCE 60000"])
    expect weighing_has(1, "outcome=waved") and send("YARD") == "OK 0"
  })
}

test "a truck that's already waiting is diverted automatically only after a new weighing" {
  with_server(() => {
    send_all(["CLASS {semi5}", "AUTODIVERT on", "AUTODIVERT off", heavy("A"), "ADVANCE 60000"])
    send_all(["AUTODIVERT on", "ADVANCE 60000"])
    expect weighing_has(1, "outcome=waiting")

    // A release of the earlier weighing doesn't spare it.
    send_all(["RELEASE 1", "DIVERT 1", "RECALL 1", "ADVANCE 60000"])
    expect weighing_has(2, "truck=1 plate=A reweigh_of=1 verdict=hold outcome=diverted")
    expect weighing_has(1, "outcome=diverted") and send("TURNBACK 2") == "OK"
  })
}

test "a truck that found the yard full isn't diverted when a place comes free" {
  with_server(() => {
    send_all(["AUTODIVERT on", "{good_truck}\n".repeat(102) + "ADVANCE 3600000"])
    send_all(["TURNBACK 1", "ADVANCE 60000"])
    expect values_of("outcome", send("POLL 99")) == ["diverted", "waiting"]

    // A reweigh is a new weighing, so that can be.
    send_all(["REWEIGH 101", "ADVANCE 60000"])
    expect values_of("outcome", send("POLL 100")) == ["reweighed", "diverted", "waiting"]
  })
}

test "a place that a recall frees goes to whichever truck is diverted next" {
  with_server(() => {
    send_all(["CLASS {semi5}", "AUTODIVERT on"])
    for _ in 0..101 { send_all([heavy("A")]) }
    send_all(["ADVANCE 3600000"])
    numbers = send("YARD").lines().map(line => Text(line.cut(' ').0))
    expect numbers[1..] == List.filled_by(100, i => "{i + 1}")
    expect weighing_has(101, "outcome=waiting") and send("DIVERT 101") == "ERR full"

    send_all(["RECALL 8", "RECALL 3", "ADVANCE 60000"])
    expect weighing_has(101, "outcome=waiting")

    send_all(["DIVERT 101", "ADVANCE 60000"])
    expect weighing_has(102, "reweigh_of=8 outcome=diverted")
    expect weighing_has(103, "reweigh_of=3 outcome=waiting")
  })
}

test "the queue moves on by itself in real time" {
  in_real_time(() => {
    send_all(["AUTODIVERT on", good_truck, good_truck])
    wait(28s)
    expect outcomes() == ["diverted", "diverted"] and status_of("lane") == "empty"
  })
}
