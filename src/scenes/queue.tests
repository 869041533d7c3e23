// The trucks that haven't been weighed yet: QUEUE and TURNBACK truck=ID.
import tasks
import server/scenarios
import ../main { with_server }
import ../replies { values_of }
import ./client {
  actions, outcomes, send, send_all, send_as, status_of, status_while_approaching, weighing_has,
}
import ./requests { good_truck, heavy, lawful, other_truck, rigid, semi5 }

with scenarios

// ## QUEUE

test "QUEUE lists a truck until it's weighed, and one that was sent twice has two ids" {
  with_server(() => {
    expect send("QUEUE") == "OK 0" and send("QUEUE 1") == "ERR args"
    send_all([lawful("A"), heavy("B"), heavy("B")])
    twins = "2 plate=B declared=42000\n3 plate=B declared=42000"
    all_three = "OK 3\n1 plate=A declared=40000\n{twins}"
    expect send("QUEUE") == all_three

    send_all(["ADVANCE 10000"])
    expect status_of("lane") == "crossing" and send("QUEUE") == all_three

    send_all(["ADVANCE 60000"])
    expect weighing_has(1, "plate=A findings=unclassified outcome=waiting")
    expect send("QUEUE") == "OK 2\n{twins}"
  })
}

test "QUEUE leaves out a truck that has driven out, is recalled or was turned back" {
  with_server(() => {
    send_all(["CLASS {semi5}", lawful("A"), "ADVANCE 60000"])
    expect send("QUEUE") == "OK 0"

    send_all([heavy("B"), heavy("C"), heavy("C"), "ADVANCE 60000"])
    send_all(["DIVERT 2", "RECALL 2", "TURNBACK truck=3"])
    expect send("STATUS") == status_while_approaching(truck: 2, queued: 1, weighings: 2)
    expect send("QUEUE") == "OK 1\n4 plate=C declared=42000"
  })
}

// ## TURNBACK truck=ID

test "a queued truck is turned back once, and the others keep their turns" {
  with_server(() => {
    send_all(["CLASS {semi5}"])
    for id in 1..=4 { expect send(lawful("A")) == "OK {id}" }
    expect send("TURNBACK truck=3") == "OK" and send("TURNBACK truck=3") == "ERR gone"
    expect send("STATUS") == status_while_approaching(truck: 1, queued: 2, weighings: 0)

    send_all(["ADVANCE 120000"])
    expect values_of("truck", send("POLL 0")) == ["1", "2", "4"]
  })
}

test "a turnback frees a place in a full queue, but not its truck's id" {
  with_server(() => {
    for id in 1..=1_001 { expect send(lawful("A")) == "OK {id}" }
    expect send(lawful("B")) == "ERR full"
    expect send("TURNBACK truck=1001") == "OK" and send(lawful("B")) == "OK 1002"
    expect send("STATUS") == status_while_approaching(truck: 1, queued: 1_000, weighings: 0)
  })
}

test "a lane that a turnback empties goes to a recalled truck before a queued one" {
  with_server(() => {
    send_all(["CLASS {semi5}", heavy("A"), lawful("B"), lawful("C"), "ADVANCE 60000"])
    send_all(["DIVERT 1", "RECALL 1"])
    expect send("TURNBACK truck=2") == "OK"
    expect send("STATUS") == status_while_approaching(truck: 1, queued: 1, weighings: 1)

    send_all(["ADVANCE 60000", "DIVERT 2", "TURNBACK 2", "ADVANCE 60000"])
    expect weighing_has(2, "truck=1 reweigh_of=1") and weighing_has(3, "truck=3 outcome=passed")
    expect actions(1) == ["OK 1", "recall"] and actions(2) == ["OK 1", "turnback"]
  })
}

test "a bad turnback is told what's wrong with it, and changes nothing" {
  with_server(() => {
    send_all([good_truck, good_truck])
    for (words, reply) in [
      ("truck=1 truck=2", "ERR args"),
      ("truck=1 now", "ERR args"),
      ("truck=x now", "ERR args"),
      ("1 truck=1", "ERR args"),
      ("truck=", "ERR bad truck"),
      ("truck=x", "ERR bad truck"),
      ("truck=-1", "ERR bad truck"),
      ("truck=+1", "ERR bad truck"),
      ("truck=1,2", "ERR bad truck"),
      ("truck=9223372036854775808", "ERR bad truck"),
      ("truck=9223372036854775807", "ERR missing"),
      ("truck=0", "ERR missing"),
      ("truck=3", "ERR missing"),
      ("truck", "ERR bad number"),
      ("plate=OK-1", "ERR bad number"),
      ("1", "ERR missing"),
    ] {
      expect send("TURNBACK {words}") == reply
    }

    expect send("STATUS") == status_while_approaching(truck: 1, queued: 1, weighings: 0)
  })
}

// These times find the first truck approaching, on the loop, with an axle between the strips, with
// one and then both past them, and about to clear the loop.
test "a truck that's turned back from the lane leaves nothing behind for the next" {
  (ms, mode) = (each(4_999, 5_000, 7_200, 9_000, 12_000, 13_499), each("auto", "open", "closed"))
  with_server(() => {
    send_all(["CLASS {rigid}", "BARRIER {mode}", good_truck, other_truck, "ADVANCE {ms}"])
    send_all(["TURNBACK truck=1", "ADVANCE 4999"])
    expect status_of("lane") == "approaching" and status_of("loop") == "clear"
    send_all(["ADVANCE 1"])
    expect status_of("lane") == "crossing" and status_of("truck") == "2"

    send_all(["ADVANCE 60000"])
    expect outcomes() == [if mode == "closed" { "waiting" } else { "passed" }]
    expect weighing_has(1, "truck=2 verdict=pass gross=16000 axles=6100,9900")
    expect send("SIGNALS 1").starts_with("OK 6\n0 loop occupied\n2000000 hit first 6100\n")
    expect send("YARD") == "OK 0" and send("ACTIONS 1") == "OK 0"
  })
}

test "a barrier that's up for a truck on the strips lowers only once that's turned back" {
  with_server(() => {
    send_all(["BARRIER open", good_truck, good_truck, "ADVANCE 7200", "BARRIER closed"])
    send_all(["TURNBACK truck=2", "ADVANCE 3000"])
    expect status_of("loop") == "occupied" and status_of("barrier") == "up"

    send_all(["TURNBACK truck=1"])
    expect send("STATUS")
      == "OK lane=empty loop=clear barrier=lowering mode=closed queued=0 weighings=0"
    send_all(["ADVANCE 60000"])
    expect send("STATUS")
      == "OK lane=empty loop=clear barrier=down mode=closed queued=0 weighings=0"
    expect send(good_truck) == "OK 3"
  })
}

// These times find it just weighed, under the barrier and gone.
test "a truck can't be turned back by its id once it has passed" {
  ms = each(13_500, 17_000, 60_000)
  with_server(() => {
    send_all(["CLASS {rigid}", good_truck, "ADVANCE {ms}"])
    status = send("STATUS")
    expect send("TURNBACK truck=1") == "ERR gone" and send("STATUS") == status
  })
}

test "a held truck can't be turned back by its id, whether it's waiting, parked or sent round" {
  with_server(() => {
    send_all(["CLASS {semi5}"])
    expect [heavy("A"), lawful("B"), lawful("C")].map(truck => send(truck))
      == ["OK 1", "OK 2", "OK 3"]
    send_all(["ADVANCE 60000"])
    expect weighing_has(1, "outcome=waiting") and send("TURNBACK truck=1") == "ERR gone"
    for request in ["REWEIGH 1", "ADVANCE 60000", "DIVERT 2", "RECALL 2"] {
      expect send(request) == "OK" and send("TURNBACK truck=1") == "ERR gone"
    }

    expect send("STATUS") == status_while_approaching(truck: 2, queued: 2, weighings: 2)
  })
}

test "a truck can't be turned back by its id while it crosses for a second time" {
  orders: List<Text> = each(["REWEIGH 1"], ["DIVERT 1", "RECALL 1"])
  with_server(() => {
    send_all([good_truck, "ADVANCE 60000"])
    for order in orders { send_all([order]) }
    send_all(["ADVANCE 7000"])
    expect status_of("lane") == "crossing" and send("TURNBACK truck=1") == "ERR gone"
    send_all(["ADVANCE 60000"])
    expect weighing_has(2, "truck=1 reweigh_of=1 axles=6000,10000")
  })
}

test "when turnbacks race each other and the weighing, a truck is turned back once or weighed" {
  with_server(() => {
    send_all(["CLASS {rigid}", good_truck, other_truck, "ADVANCE 13000"])
    requests = [("a", "TURNBACK truck=1"), ("b", "TURNBACK truck=1"), ("c", "ADVANCE 1000")]
    replies = simulate(only: [], () => tasks.map(requests, ((name, line)) => send_as(name, line)))

    send_all(["ADVANCE 60000"])
    weighed = values_of("truck", send("POLL 0"))
    if replies[..2].has("OK") {
      expect replies.sorted() == ["ERR gone", "OK", "OK"] and weighed == ["2"]
    } else {
      expect replies == ["ERR gone", "ERR gone", "OK"] and weighed == ["1", "2"]
    }
  })
}
