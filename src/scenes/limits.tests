// Which tolerance and class judge a weighing, and how LIMITS shows them.
import server/scenarios
import ../main { with_server }
import ../replies { values_of }
import ./client { kill_and_restart, send, send_all, weighing_has }
import ./requests { good_truck, heavy, lawful, rigid, semi5 }

with scenarios

test "a new tolerance or class applies to later weighings, and not to earlier ones" {
  with_server(() => {
    truck = good_truck.replace("cargo=9000", "cargo=8900")
    expect send("TOLERANCE") == "OK 200"
    send_all(["CLASS {rigid}", truck, "ADVANCE 60000"])
    first = send("WEIGHING 1")

    send_all(["TOLERANCE 99", "UNCLASS rigid", truck, "ADVANCE 60000"])
    expect send("TOLERANCE") == "OK 99"
    expect send("WEIGHING 1") == first and values_of("verdict", first) == ["pass"]
    expect values_of("findings", send("WEIGHING 2")) == ["unclassified,misdeclared"]
  })
}

test "a truck that has passed still drives out if its class is tightened while it waits" {
  with_server(() => {
    send_all(["CLASS {semi5}", "BARRIER closed", lawful("A"), "ADVANCE 60000"])
    tight = semi5.replace("gross=40000", "gross=30000")
    send_all(["CLASS {tight}", "BARRIER auto", "ADVANCE 60000"])
    expect weighing_has(1, "outcome=passed")
    expect send("LIMITS 1")
      == "OK tolerance=200 class=semi5 gross=40000 axle=11500 tandem=18000 tridem=24000"
  })
}

test "LIMITS shows what judged a weighing, whatever becomes of the class or the tolerance" {
  with_server(() => {
    send_all(["CLASS {semi5}", heavy("A"), "ADVANCE 60000"])
    loose = semi5.replace("gross=40000", "gross=50000").replace("tridem=24000", "tridem=30000")
    send_all(["TOLERANCE 500", "CLASS {loose}", "REWEIGH 1", "ADVANCE 60000"])
    expect weighing_has(2, "verdict=pass outcome=passed")

    send_all(["CLASS {semi5}", "TOLERANCE 200"])
    kill_and_restart()
    expect send("LIMITS 1")
      == "OK tolerance=200 class=semi5 gross=40000 axle=11500 tandem=18000 tridem=24000"
    loosened = "OK tolerance=500 class=semi5 gross=50000 axle=11500 tandem=18000 tridem=30000"
    expect send("LIMITS 2") == loosened
    expect send("UNCLASS semi5") == "OK" and send("LIMITS 2") == loosened
  })
}

test "LIMITS shows only the tolerance if no class fitted" {
  with_server(() => {
    send_all(["CLASS {rigid}", lawful("A"), "ADVANCE 60000"])
    expect weighing_has(1, "findings=unclassified") and send("LIMITS 1") == "OK tolerance=200"
  })
}

test "LIMITS takes just the number of a weighing that has been made" {
  with_server(() => {
    send_all([good_truck, "ADVANCE 60000"])
    expect send("LIMITS 2") == "ERR missing" and send("LIMITS 0") == "ERR missing"
    expect send("LIMITS x") == "ERR bad number"
    expect send("LIMITS") == "ERR args" and send("LIMITS 1 2") == "ERR args"
  })
}
