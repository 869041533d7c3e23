// Which tolerance and class judge a weighing, and how LIMITS shows them.
import server/scenarios
import ../main { with_server }
import ../replies { values_of }
import ./client { send, send_all }
import ./requests { good_truck, rigid }

with scenarios

test "a new tolerance or class applies to later weighings, and not to earlier ones" {
  with_server(() => {
    truck = good_truck.replace("cargo=9000", "cargo=8900")
    expect send("TOLERANCE") == "OK 200"
    send_all(["CLASS {rigid}", truck, "ADVANCE 60000"])
    first = send("WEIGHING 1")

    send_all(["TOLERANCE 99", "UNCLASS rigid", truck, "ADVANCE 60000"])
    expect send("TOLERANCE") == "OK 99"
    expect send("WEIGHING 1") == first and values_of("verdict", first) == ["pass"]
    expect values_of("findings", send("WEIGHING 2")) == ["unclassified,misdeclared"]
  })
}
