// YARD, ACTIONS and the orders for a parked truck: AMEND, RELOAD, RECALL and TURNBACK n.
import tasks
import server/scenarios { wait }
import ../main { in_real_time, with_server }
import ../replies { values_of }
import ./client { actions, outcomes, park, send, send_all, send_as, status_of, weighing_has }
import ./requests { good_truck, heavy, lawful, rigid, semi5 }

with scenarios

test "a diverted truck is parked, whatever its verdict, and takes no orders for the lane" {
  with_server(() => {
    expect send("YARD") == "OK 0" and send("YARD 1") == "ERR args"
    send_all(["CLASS {rigid}", "BARRIER closed", good_truck, "{good_truck} script=stop:1"])
    send_all(["ADVANCE 60000", "DIVERT 1", "ADVANCE 60000", "DIVERT 2", "BARRIER open"])
    for order in ["REWEIGH", "RELEASE", "DIVERT"] { expect send("{order} 1") == "ERR gone" }

    send_all(["ADVANCE 60000"])
    expect outcomes() == ["diverted", "diverted"] and status_of("lane") == "empty"
    expect send("YARD")
      == "OK 2\n1 truck=1 plate=OK-1 declared=16000\n2 truck=2 plate=OK-1 declared=16000"
  })
}

test "the yard shows how far over a truck is, by the class that it fits now" {
  with_server(() => {
    truck = "TRUCK A tare=0 cargo=9 axles=7000,9000,9000,9500 spacings=4000,5000,1300 speed=5"
    send_all([truck, "{truck} script=stop:1", "ADVANCE 60000", "DIVERT 1", "ADVANCE 60000"])
    send_all(["DIVERT 2"])
    expect values_of("over", send("YARD")) == []

    class = "CLASS four spacings=4000-4000,5000-5000,1300-1300"
    send_all(["{class} gross=34000 axle=8999 tandem=18000"])
    expect send("YARD") == """
      OK 2
      1 truck=1 plate=A declared=9 over=gross:500,axle:2:1,axle:3:1,axle:4:501,group:3:500
      2 truck=2 plate=A declared=9
      """

    send_all(["{class} gross=34500 axle=9500 tandem=18500 tridem=1"])
    expect values_of("over", send("YARD")) == []
    expect values_of("findings", send("WEIGHING 1")) == ["unclassified,misdeclared"]
  })
}

test "replacing the class that judged a parked truck changes how far over it is" {
  with_server(() => {
    send_all(["CLASS {semi5}", heavy("A"), "ADVANCE 60000", "REWEIGH 1", "ADVANCE 60000"])
    changed = semi5.replace("gross=40000 axle=11500", "gross=44000 axle=8500")
    send_all(["DIVERT 2", "CLASS {changed}"])
    expect send("YARD") == """
      OK 1
      2 truck=1 plate=A declared=42000 over=axle:2:500,axle:3:500,axle:4:500,axle:5:500,group:3:3000
      """
  })
}

test "a full yard leaves a truck waiting, and it can still be released" {
  with_server(() => {
    park(100)
    send_all([good_truck, "ADVANCE 60000"])
    expect send("DIVERT 102") == "ERR missing" and send("DIVERT 100") == "ERR gone"
    expect send("DIVERT 101") == "ERR full"
    expect values_of("outcome", send("WEIGHING 101")) == ["waiting"]
    expect values_of("truck", send("YARD")) == List.filled_by(100, i => "{i + 1}")

    send_all(["RELEASE 101", "ADVANCE 60000"])
    expect values_of("outcome", send("WEIGHING 101")) == ["released"]
  })
}

test "recalled trucks come in the order of their recall, after a reweigh and before the queue" {
  with_server(() => {
    park(3)
    send_all([good_truck, good_truck, "ADVANCE 60000", "RECALL 3", "RECALL 1", "REWEIGH 4"])
    expect status_of("queued") == "3" and values_of("truck", send("YARD")) == ["2"]

    send_all(["CLASS {rigid}", "ADVANCE 120000"])
    expect values_of("truck", send("POLL 4")) == ["4", "3", "1", "5"]
    expect values_of("reweigh_of", send("POLL 4")) == ["4", "3", "1"]
    expect outcomes().join(" ")
      == "diverted diverted diverted reweighed passed passed passed passed"
    expect actions(3) == ["OK 1", "recall"] and actions(2) == ["OK 0"]
  })
}

test "a recalled truck crosses as a reweigh does, and its earlier pass or release doesn't count" {
  with_server(() => {
    send_all(["CLASS {rigid}", "{good_truck} script=speed:3.6", "ADVANCE 13500", "RELEASE 1"])
    send_all(["DIVERT 1", "UNCLASS rigid", "RECALL 1", "ADVANCE 60000"])
    expect values_of("verdict", send("POLL 0")) == ["pass", "hold"]
    expect values_of("speed", send("POLL 0")) == ["3.6", "5.0"]
    expect outcomes() == ["diverted", "waiting"] and status_of("barrier") == "down"

    // Its new stay goes by its new weighing.
    send_all(["DIVERT 2"])
    expect send("RECALL 1") == "ERR gone" and send("TURNBACK 1") == "ERR gone"
    expect send("YARD") == "OK 1\n2 truck=1 plate=OK-1 declared=16000"
  })
}

test "a recall can't be taken back, and an open barrier lets its truck out still overloaded" {
  with_server(() => {
    send_all(["CLASS {semi5}", "AUTODIVERT on", heavy("A"), "ADVANCE 60000"])
    send_all([lawful("B"), "RECALL 1"])
    for order in ["TURNBACK 1", "TURNBACK truck=1", "AMEND 1 tare=14000 cargo=26000"] {
      expect send(order) == "ERR gone"
    }

    send_all(["BARRIER open", "ADVANCE 60000"])
    expect weighing_has(2, "truck=2 outcome=passed")
    expect weighing_has(3, "truck=1 reweigh_of=1 verdict=hold outcome=waved")
    expect send("YARD") == "OK 0"
  })
}

test "a truck that's turned back frees its place, and never comes to the lane" {
  with_server(() => {
    park(1)
    send_all([good_truck, "ADVANCE 60000"])
    status = send("STATUS")
    expect send("TURNBACK 1") == "OK" and send("YARD") == "OK 0" and send("STATUS") == status
    for order in ["RECALL", "TURNBACK"] {
      expect send("{order} 1") == "ERR gone" and send("{order} 2") == "ERR gone"
    }

    for request in ["RECALL", "TURNBACK", "ACTIONS"] {
      expect send("{request} 0") == "ERR missing" and send("{request} 3") == "ERR missing"
      expect send("{request} x") == "ERR bad number" and send(request) == "ERR args"
    }

    send_all(["BARRIER open", "ADVANCE 60000"])
    expect outcomes() == ["diverted", "waved"] and actions(1) == ["OK 1", "turnback"]
  })
}

test "a plate that was turned back can queue again, as a new truck" {
  with_server(() => {
    send_all(["CLASS {semi5}", heavy("A"), "ADVANCE 60000", "DIVERT 1", "TURNBACK 1"])
    expect send(lawful("A")) == "OK 2"

    send_all(["ADVANCE 60000"])
    expect weighing_has(2, "truck=2 plate=A verdict=pass outcome=passed")
    expect values_of("reweigh_of", send("WEIGHING 2")) == [] and send("ACTIONS 2") == "OK 0"
  })
}

test "an amendment changes only the declaration, and a reload only the load" {
  with_server(() => {
    park(2)
    weighings = send("POLL 0")
    send_all(["CLASS {rigid.replace("18000", "15000")}"])
    send_all(["AMEND 1 cargo=8000 tare=7000", "RELOAD 2 axles=6000,9000"])
    expect send("POLL 0") == weighings
    expect send("YARD") == """
      OK 2
      1 truck=1 plate=OK-1 declared=15000 over=gross:1000
      2 truck=2 plate=OK-1 declared=16000 over=gross:1000
      """

    send_all(["RECALL 1", "RECALL 2", "BARRIER open", "ADVANCE 60000"])
    expect values_of("declared", send("POLL 2")) == ["15000", "16000"]
    expect values_of("axles", send("POLL 2")) == ["6000,10000", "6000,9000"]
    expect actions(1) == ["OK 2", "amend tare=7000 cargo=8000", "recall"]
    expect actions(2) == ["OK 2", "reload axles=6000,9000", "recall"]
  })
}

test "a reloaded truck passes only once it's amended too, and its earlier weighings don't change" {
  with_server(() => {
    send_all(["CLASS {semi5}", "AUTODIVERT on", heavy("A"), lawful("B"), "ADVANCE 120000"])
    overloaded = send("WEIGHING 1")
    send_all(["RELOAD 1 axles=6000,10000,8000,8000,8000", "RECALL 1", "ADVANCE 60000"])
    misdeclared = send("WEIGHING 3")
    expect misdeclared.starts_with(
      "OK 3 truck=1 plate=A reweigh_of=1 declared=42000 verdict=hold findings=misdeclared "
        + "class=semi5 gross=40000 "
    )
    expect weighing_has(3, "outcome=diverted")
    expect send("AMEND 1 tare=14000 cargo=26000") == "ERR gone"

    send_all(["AMEND 3 tare=14000 cargo=26000", "RECALL 3", "ADVANCE 60000"])
    expect weighing_has(4, "reweigh_of=3 declared=40000 verdict=pass outcome=passed")
    expect send("WEIGHING 1") == overloaded and send("WEIGHING 3") == misdeclared
    expect actions(3) == ["OK 2", "amend tare=14000 cargo=26000", "recall"]
    expect values_of("time", send("ACTIONS 3")).size == 2 and send("ACTIONS 2") == "OK 0"
  })
}

test "a bad amendment or reload is told what's wrong with it, and changes nothing" {
  with_server(() => {
    park(1)
    send_all([good_truck, "ADVANCE 60000"])
    for (request, reply) in [
      ("AMEND", "ERR args"),
      ("AMEND 1 tare=1 cargo=1 axles=1,1", "ERR args"),
      ("AMEND x tare=1 cargo=1", "ERR bad number"),
      ("AMEND 1", "ERR bad tare"),
      ("AMEND 1 tare=1 tare=1 cargo=1", "ERR bad tare"),
      ("AMEND 1 tare=1 cargo=1000001", "ERR bad cargo"),
      ("AMEND 3 tare=1", "ERR bad cargo"),
      ("AMEND 3 tare=1 cargo=1", "ERR missing"),
      ("AMEND 2 tare=1 cargo=1", "ERR gone"),
      ("RELOAD", "ERR args"),
      ("RELOAD 1 axles=1,1 cargo=1", "ERR args"),
      ("RELOAD 1", "ERR bad axles"),
      ("RELOAD 1 axles=1,-1", "ERR bad axles"),
      ("RELOAD 1 axles=1", "ERR bad axles"),
      ("RELOAD 1 axles=1,1,1", "ERR bad axles"),
      ("RELOAD 3 axles=1,1,1", "ERR missing"),
      ("RELOAD 2 axles=1,1,1", "ERR gone"),
    ] {
      expect send(request) == reply
    }

    expect actions(1) == ["OK 0"] and actions(2) == ["OK 0"]
    send_all(["CLASS {rigid}", "RECALL 1", "DIVERT 2", "ADVANCE 60000"])
    expect outcomes() == ["diverted", "diverted", "passed"]
  })
}

test "ACTIONS lists no order that was refused, during a stay or after it" {
  with_server(() => {
    send_all(["CLASS {semi5}", "AUTODIVERT on", heavy("A"), "ADVANCE 60000"])
    expect send("RELOAD 1 axles=6000,9000") == "ERR bad axles"
    expect send("AMEND 1 tare=14000") == "ERR bad cargo"
    expect send("RELEASE 1") == "ERR gone" and send("RECALL 99") == "ERR missing"
    expect send("TURNBACK 1") == "OK" and send("RECALL 1") == "ERR gone"
    expect actions(1) == ["OK 1", "turnback"]
  })
}

test "a stay takes 100 corrections and can still be ended, and the next stay takes more" {
  with_server(() => {
    park(1)
    for n in 1..=50 {
      send_all(["AMEND 1 tare=0 cargo={n}", "RELOAD 1 axles=0,{n}"])
    }

    expect send("AMEND 1 tare=1 cargo=1") == "ERR full" and send("RELOAD 1 axles=1,1") == "ERR full"
    expect send("RELOAD 1 axles=1,1,1") == "ERR bad axles"

    send_all(["RECALL 1", "ADVANCE 60000", "DIVERT 2", "AMEND 2 tare=1 cargo=1"])
    expect values_of("cargo", send("ACTIONS 1")) == List.filled_by(50, i => "{i + 1}")
    expect actions(1)[99..] == ["amend tare=0 cargo=50", "reload axles=0,50", "recall"]
    expect send("WEIGHING 2").contains(" declared=50 verdict=hold findings=unclassified gross=50 ")
  })
}

test "a correction that races a recall is weighed exactly if it's listed" {
  with_server(() => {
    park(1)
    orders = ["AMEND 1 tare=1 cargo=2", "RECALL 1", "RELOAD 1 axles=3,4"]
    replies = simulate(only: [], () => tasks.map(orders, order => send_as(order, order)))
    (listed, accepted) = (actions(1), replies.count(reply => reply == "OK"))
    expect replies.all(reply => reply == "OK" or reply == "ERR gone")
    expect listed[0] == "OK {accepted}" and listed.last() == "recall"

    send_all(["ADVANCE 60000"])
    weighing = send("WEIGHING 2")
    expect values_of("declared", weighing) == [if replies[0] == "OK" { "3" } else { "16000" }]
    expect values_of("gross", weighing) == [if replies[2] == "OK" { "7" } else { "16000" }]
  })
}

test "an action has the time at which it was taken" {
  with_server(() => {
    park(1)
    wait(1m)
    send_all(["RECALL 1"])
    wait(1m)
    send_all(["ADVANCE 60000"])
    [first, second] = values_of("time", send("POLL 0")) else panic("it's weighed twice")
    expect values_of("time", send("ACTIONS 1")) is [taken] and first < taken < second
  })
}

test "when officers give orders at once, a parked truck leaves the yard once" {
  with_server(() => {
    park(1)
    orders = ["RECALL 1", "TURNBACK 1"]
    replies = simulate(only: [], () => tasks.map(orders, order => send_as(order, order)))
    if replies[0] == "OK" {
      expect replies[1] == "ERR gone" and actions(1) == ["OK 1", "recall"]
      expect status_of("lane") == "approaching"
    } else {
      expect replies == ["ERR gone", "OK"] and actions(1) == ["OK 1", "turnback"]
      expect status_of("lane") == "empty"
    }
  })
}

test "a recall sets an idle lane going by itself" {
  in_real_time(() => {
    park(1)
    wait(1m)
    send_all(["CLASS {rigid}", "RECALL 1"])
    wait(20s)
    expect outcomes() == ["diverted", "passed"]
  })
}
