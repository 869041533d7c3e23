// The barrier, and the orders for a truck that waits at it: REWEIGH, RELEASE and DIVERT.
import tasks
import server/scenarios
import ../main { with_server }
import ../replies { values_of }
import ./client { kill_and_restart, outcomes, send, send_all, send_as, status_of, weighing_has }
import ./requests { good_truck, heavy, lawful, rigid, semi5 }

with scenarios

test "a reweigh comes before the queue, and is a new weighing of the same truck" {
  with_server(() => {
    hasty_truck = "{good_truck.replace("3.6", "40")} script=stop:5"
    send_all(["CLASS {rigid}", hasty_truck, good_truck, "ADVANCE 60000"])
    expect send("REWEIGH 2") == "ERR missing"
    expect send("REWEIGH 1") == "OK"
    expect send("REWEIGH 1") == "ERR gone"

    send_all(["ADVANCE 60000"])
    expect send("WEIGHING 2").starts_with("OK 2 truck=1 plate=OK-1 reweigh_of=1 ")
    expect values_of("truck", send("POLL 0")) == ["1", "1", "2"]
    expect values_of("verdict", send("POLL 0")) == ["invalid", "pass", "pass"]
    expect outcomes() == ["reweighed", "passed", "passed"]
  })
}

test "a release or a diversion is for one truck, even if it's sent again" {
  (order, outcome) = each(("RELEASE", "released"), ("DIVERT", "diverted"))
  with_server(() => {
    send_all([good_truck, good_truck, "ADVANCE 60000", "{order} 1", "ADVANCE 60000"])
    expect send("{order} 1") == "ERR gone"

    send_all(["ADVANCE 60000"])
    expect outcomes() == [outcome, "waiting"] and status_of("barrier") == "down"
  })
}

test "a reweigh cancels a release" {
  with_server(() => {
    send_all([good_truck, "ADVANCE 60000", "RELEASE 1", "ADVANCE 2999", "REWEIGH 1"])
    expect status_of("barrier") == "lowering"

    send_all(["ADVANCE 60000"])
    expect outcomes() == ["reweighed", "waiting"]
  })
}

test "STATUS shows a release through a closed barrier and a crash, until a reweigh cancels it" {
  with_server(() => {
    send_all(["CLASS {semi5}", heavy("A"), "ADVANCE 60000"])
    send_all(["RELEASE 1", "BARRIER closed", "ADVANCE 86400000"])
    kill_and_restart()
    held = "OK lane=waiting truck=1 loop=clear barrier=down mode=closed queued=0"
    expect send("STATUS") == "{held} weighings=1 release=1"

    send_all(["REWEIGH 1", "ADVANCE 60000"])
    expect send("STATUS") == "{held} weighings=2"
  })
}

// The arm is up because the truck was on the loop, which it has only just cleared.
test "a release is shown before its truck sets off, even if the arm is already up" {
  with_server(() => {
    send_all(["BARRIER open", good_truck, "ADVANCE 6000", "BARRIER auto", "ADVANCE 7500"])
    send_all(["RELEASE 1"])
    expect send("STATUS")
      == "OK lane=waiting truck=1 loop=clear barrier=up mode=auto queued=0 weighings=1 release=1"

    send_all(["ADVANCE 0"])
    expect send("STATUS")
      == "OK lane=leaving truck=1 loop=occupied barrier=up mode=auto queued=0 weighings=1"
  })
}

test "a truck that's released at a raised arm waits for an accepted order that isn't a release" {
  with_server(() => {
    send_all(["BARRIER open", good_truck, "ADVANCE 6000", "BARRIER auto", "ADVANCE 7500"])
    send_all(["RELEASE 1"])
    expect send("RELEASE 1") == "OK" and send("REWEIGH 2") == "ERR missing"
    expect send("STATUS")
      == "OK lane=waiting truck=1 loop=clear barrier=up mode=auto queued=0 weighings=1 release=1"

    send_all(["TOLERANCE 200"])
    expect send("STATUS")
      == "OK lane=leaving truck=1 loop=occupied barrier=up mode=auto queued=0 weighings=1"
    expect weighing_has(1, "outcome=released")
  })
}

test "a release of a truck that passed is shown, but the truck leaves by its pass" {
  with_server(() => {
    send_all(["CLASS {semi5}", lawful("A"), "ADVANCE 18000", "RELEASE 1"])
    expect send("STATUS")
      == "OK lane=waiting truck=1 loop=clear barrier=rising mode=auto queued=0 weighings=1 "
        + "release=1"

    send_all(["ADVANCE 60000"])
    expect weighing_has(1, "outcome=passed")
  })
}

test "a closed barrier holds every truck, and an open one holds none" {
  with_server(() => {
    expect send("BARRIER up") == "ERR bad mode"
    send_all(["CLASS {rigid}", "BARRIER closed", good_truck, "{good_truck} script=stop:1"])
    send_all(["ADVANCE 60000"])
    expect send("RELEASE 1") == "ERR closed"
    expect outcomes() == ["waiting"] and status_of("barrier") == "down"

    send_all(["BARRIER open", "ADVANCE 60000"])
    expect outcomes() == ["passed", "waved"] and status_of("barrier") == "up"
  })
}

test "an order to close waits for the truck that's under the barrier" {
  with_server(() => {
    send_all(["CLASS {rigid}", good_truck, "ADVANCE 16500", "BARRIER closed", "ADVANCE 2879"])
    expect send("STATUS")
      == "OK lane=leaving truck=1 loop=occupied barrier=up mode=closed queued=0 weighings=1"

    send_all(["ADVANCE 1"])
    expect status_of("loop") == "clear" and status_of("barrier") == "lowering"
  })
}

test "a truck that sends the barrier back up doesn't get through by that" {
  with_server(() => {
    send_all(["BARRIER open", good_truck, "ADVANCE 4000", "BARRIER auto", "ADVANCE 999"])
    expect status_of("barrier") == "lowering"
    send_all(["ADVANCE 1"])
    expect status_of("barrier") == "rising"

    send_all(["ADVANCE 60000"])
    expect outcomes() == ["waiting"] and status_of("barrier") == "down"
  })
}

test "when operators give orders at once, a truck is dealt with once" {
  with_server(() => {
    send_all([good_truck, good_truck, "ADVANCE 60000"])
    orders = ["REWEIGH 1", "DIVERT 1"]
    replies = simulate(only: [], () => tasks.map(orders, order => send_as(order, order)))
    if replies[0] == "OK" {
      expect replies[1] == "ERR gone" and outcomes() == ["reweighed"] and status_of("truck") == "1"
    } else {
      expect replies == ["ERR gone", "OK"] and outcomes() == ["diverted"]
      expect status_of("truck") == "2"
    }
  })
}
