// A truck's way across the scale, and what WEIGHING, POLL and SIGNALS say of it.
import server/scenarios
import ../main { with_server }
import ../replies { values_of, without_time }
import ./client { send, send_all }
import ./requests { good_truck, lawful, rigid, semi }

with scenarios

test "a truck is weighed, classified and let out" {
  with_server(() => {
    send_all(["CLASS {rigid}", "CLASS {semi}"])
    expect send(
      "TRUCK AB-123 tare=14000 cargo=24900 axles=7000,11000,7000,7000,7000 "
        + "spacings=3600,5700,1310,1310 speed=5"
    ) == "OK 1"
    expect send("STATUS")
      == "OK lane=approaching truck=1 loop=clear barrier=down mode=auto queued=0 weighings=0"

    send_all(["ADVANCE 10000"])
    expect send("STATUS")
      == "OK lane=crossing truck=1 loop=occupied barrier=down mode=auto queued=0 weighings=0"
    expect send("WEIGHING 1") == "ERR missing"

    send_all(["ADVANCE 8000"])
    expect send("STATUS")
      == "OK lane=waiting truck=1 loop=clear barrier=rising mode=auto queued=0 weighings=1"
    expect without_time(send("WEIGHING 1"))
      == "OK 1 truck=1 plate=AB-123 declared=38900 verdict=pass "
        + "class=semi gross=39000 axles=7000,11000,7000,7000,7000 spacings=3600,5700,1310,1310 "
        + "groups=1:7000,1:11000,3:21000 speed=5.0 outcome=waiting"

    send_all(["ADVANCE 3000"])
    expect send("STATUS")
      == "OK lane=leaving truck=1 loop=occupied barrier=up mode=auto queued=0 weighings=1"
    expect values_of("outcome", send("WEIGHING 1")) == ["passed"]

    send_all(["ADVANCE 60000"])
    expect send("STATUS") == "OK lane=empty loop=clear barrier=down mode=auto queued=0 weighings=1"
  })
}

test "an overloaded truck is told each reason, and holds up the queue" {
  with_server(() => {
    send_all([
      "CLASS {semi}",
      "TRUCK A tare=0 cargo=9 axles=7000,12000,9000,9000,9000 spacings=3600,5700,1310,1310 speed=5",
      good_truck,
      "ADVANCE 86400000",
    ])
    expect values_of("verdict", send("POLL 0")) == ["hold"]
    expect values_of("findings", send("POLL 0")) == ["gross,axle:2,group:3,misdeclared"]
    expect send("STATUS")
      == "OK lane=waiting truck=1 loop=clear barrier=down mode=auto queued=1 weighings=1"
  })
}

test "a truck that stops or reverses is given no weight" {
  (script, fault) = each(("to:2000,stop:1", "stopped"), ("to:4200,to:300,speed:5", "reversed"))
  with_server(() => {
    send_all(["CLASS {rigid}", "{good_truck} script={script}", "ADVANCE 60000"])
    expect without_time(send("WEIGHING 1"))
      == "OK 1 truck=1 plate=OK-1 declared=16000 verdict=invalid fault={fault} axle_count=2 outcome=waiting"
  })
}

test "weighings are polled in order, 100 at a time" {
  with_server(() => {
    send_all(["CLASS {rigid}", "{good_truck}\n".repeat(101) + "ADVANCE 3600000"])
    expect values_of("truck", send("POLL 0")) == List.filled_by(100, i => "{i + 1}")
    expect send("POLL 100").starts_with("OK 1\n101 truck=101 ")
    expect send("POLL 101") == "OK 0"
  })
}

test "the signals behind a weighing can be read" {
  with_server(() => {
    send_all(["{good_truck} script=to:1000,stop:2000", "ADVANCE 60000"])
    expect send("SIGNALS 2") == "ERR missing"
    expect send("SIGNALS 1") == """
      OK 7
      0 loop occupied
      2000000 hit first 6000
      2500000 hit second 6000
      3000000 loop standstill
      8000000 hit first 10000
      8500000 hit second 10000
      10500000 loop clear
      """
  })
}

test "a bad truck or number is told what's wrong with it" {
  with_server(() => {
    for (request, reply) in [
      ("TRUCK", "ERR args"),
      (good_truck.replace("OK-1", "é"), "ERR bad plate"),
      (good_truck.replace("cargo=9000", ""), "ERR bad cargo"),
      (good_truck.replace("6000,10000", "6000"), "ERR bad axles"),
      (good_truck.replace("6000,", "6000,".repeat(20)), "ERR bad axles"),
      (good_truck.replace("4000", "4000,4000"), "ERR bad spacings"),
      (good_truck.replace("3.6", "0"), "ERR bad speed"),
      (good_truck.replace("3.6", "3.65"), "ERR bad speed"),
      ("{good_truck} script=to:4501", "ERR bad script"),
      ("{good_truck} script=stop:0", "ERR bad script"),
      ("{good_truck} script=stop:9223372036854775807", "ERR bad script"),
      ("{good_truck} script=fly:1", "ERR bad script"),
      ("{good_truck} script={"stop:1,".repeat(32)}stop:1", "ERR bad script"),
      ("ADVANCE 86400001", "ERR bad time"),
      ("ADVANCE -1", "ERR bad time"),
      ("WEIGHING x", "ERR bad number"),
      ("WEIGHING 0", "ERR missing"),
      ("POLL", "ERR args"),
      ("TOLERANCE 1.5", "ERR bad weight"),
    ] {
      expect send(request) == reply
    }

    expect send(good_truck) == "OK 1"
  })
}

test "a plate may have 32 letters and no more" {
  with_server(() => {
    expect send(lawful("A".repeat(33))) == "ERR bad plate"
    expect send(lawful("A".repeat(32))) == "OK 1"
  })
}
