// What survives a crash, a power failure or a bad disk.
import server/scenarios { power_loss, start }
import ../main { with_server }
import ../replies { values_of }
import ./client {
  kill_and_restart, outcomes, park, send, send_all, send_as, status_while_approaching, weighing_has,
}
import ./requests { good_truck, lawful, rigid, semi5 }

with scenarios

// The proofs take it that the lane is read back as it was saved. These times find the first truck
// approaching, on each strip, under a rising barrier and driving out, and then the barrier
// lowering.
test "a power failure at any stage changes nothing in the lane" {
  ms = each(2_000, 5_000, 7_200, 11_200, 14_000, 17_000, 20_000)
  with_server(() => {
    send_all(["CLASS {rigid}", good_truck, "{good_truck} script=stop:1", "ADVANCE {ms}"])
    status = send("STATUS")
    power_loss()
    start([])
    expect send_as("later", "STATUS") == status

    expect send_as("later", "ADVANCE {32_880 - ms}") == "OK"
    expect values_of("lane", send_as("later", "STATUS")) == ["crossing"]
    expect send_as("later", "ADVANCE 1") == "OK"
    weighings = send_as("later", "POLL 0")
    expect values_of("verdict", weighings) == ["pass", "invalid"]
    expect values_of("outcome", weighings) == ["passed", "waiting"]
    expect send_as("later", "SIGNALS 1") == """
      OK 6
      0 loop occupied
      2000000 hit first 6000
      2500000 hit second 6000
      6000000 hit first 10000
      6500000 hit second 10000
      8500000 loop clear
      """
  })
}

// This runs many times, with a crash, a power loss or a bad disk at each write in turn.
test "whatever fails, a weighing that was seen is kept, and no truck is lost or weighed twice" {
  with_server(() => {
    send_all(["CLASS {rigid}", good_truck, good_truck.replace("6000,", "6100,"), "ADVANCE 9000"])
    seen = simulate(() => {
      _ = send_as("writer", "ADVANCE 8000")
      send_as("reader", "WEIGHING 1")
    })

    expect send_as("later", "ADVANCE 60000") == "OK"
    if seen.starts_with("OK") { expect send_as("later", "WEIGHING 1") == seen }
    weighings = send_as("later", "POLL 0")
    expect values_of("truck", weighings) == ["1", "2"]
    expect values_of("axles", weighings) == ["6000,10000", "6100,10000"]
  })
}

test "whatever fails, a reweigh happens whole or not at all, and a confirmed one is kept" {
  with_server(() => {
    send_all(["CLASS {rigid}", "{good_truck} script=stop:1", "ADVANCE 60000"])
    reply = simulate(() => send_as("writer", "REWEIGH 1"))

    expect send_as("later", "ADVANCE 60000") == "OK"
    found = values_of("outcome", send_as("later", "POLL 0"))
    expect found == ["reweighed", "passed"] or (found == ["waiting"] and reply != "OK")
  })
}

test "a power failure changes nothing in the yard, or in the order of recall" {
  with_server(() => {
    park(4)
    send_all([good_truck, "AMEND 1 tare=1 cargo=2", "RELOAD 1 axles=3,4", "RECALL 4", "RECALL 2"])
    send_all(["TURNBACK 3", "AUTODIVERT on"])
    requests = ["STATUS", "YARD", "AUTODIVERT", "ACTIONS 1", "ACTIONS 2", "ACTIONS 3"]
    replies = requests.map(request => send(request))
    power_loss()
    start([])
    expect requests.map(request => send_as("later", request)) == replies

    expect send_as("later", "RECALL 1") == "OK" and send_as("later", "ADVANCE 120000") == "OK"
    expect values_of("truck", send_as("later", "YARD")) == ["5", "4", "2", "1"]
    expect values_of("axles", send_as("later", "WEIGHING 8")) == ["3,4"]
  })
}

test "after a crash, a recalled truck still has its amendment, and goes ahead of the queue" {
  with_server(() => {
    misdeclared = lawful("A").replace("26000", "20000")
    send_all(["CLASS {semi5}", "AUTODIVERT on", misdeclared, "ADVANCE 60000"])
    send_all([lawful("B"), lawful("C"), "AMEND 1 tare=14000 cargo=26000", "RECALL 1"])
    expect send("STATUS") == status_while_approaching(truck: 2, queued: 2, weighings: 1)
    expect send("YARD") == "OK 0"

    kill_and_restart()
    send_all(["ADVANCE 120000"])
    expect values_of("truck", send("POLL 1")) == ["2", "1", "3"]
    expect values_of("outcome", send("POLL 1")) == ["passed", "passed", "passed"]
    expect send("AUTODIVERT") == "OK on"
  })
}

test "whatever fails, a parked truck is in one place, and an order is listed exactly if it's done" {
  with_server(() => {
    send_all(["AUTODIVERT on", good_truck, "ADVANCE 60000"])
    (amended, recalled) = simulate(() => {
      (send_as("first", "AMEND 1 tare=1 cargo=2"), send_as("second", "RECALL 1"))
    })

    expect send_as("later", "ADVANCE 60000") == "OK"
    listed = send_as("later", "ACTIONS 1")
    (was_amended, was_recalled) = (listed.contains("amend"), listed.contains("recall"))
    expect (was_amended or amended != "OK") and (was_recalled or recalled != "OK")
    expect send_as("later", "YARD")
      == "OK 1\n{if was_recalled { 2 } else { 1 }} truck=1 plate=OK-1 "
        + "declared={if was_amended { 3 } else { 16_000 }}"
  })
}

test "after a crash, trucks that were turned back stay gone, and use up no weighing's number" {
  with_server(() => {
    send_all(["CLASS {semi5}"])
    for id in 1..=4 { expect send(lawful("A")) == "OK {id}" }
    send_all(["TURNBACK truck=3", "ADVANCE 2000", "TURNBACK truck=1", "ADVANCE 4999"])
    expect send("STATUS") == status_while_approaching(truck: 2, queued: 1, weighings: 0)

    kill_and_restart()
    send_all(["ADVANCE 120000"])
    expect outcomes() == ["passed", "passed"]
    expect weighing_has(1, "truck=2") and weighing_has(2, "truck=4")
    for id in 1..=3 { expect send("TURNBACK truck={id}") == "ERR gone" }
    expect send(lawful("B")) == "OK 5"
  })
}

// The first truck is on the strips, and the second is queued.
test "whatever fails, a turnback happens whole or not at all, and a confirmed one is kept" {
  (id, other) = each(("1", "2"), ("2", "1"))
  with_server(() => {
    send_all(["CLASS {rigid}", good_truck, good_truck, "ADVANCE 9000"])
    reply = simulate(() => send_as("writer", "TURNBACK truck={id}"))

    expect send_as("later", good_truck) == "OK 3" and send_as("later", "ADVANCE 120000") == "OK"
    weighings = send_as("later", "POLL 0")
    weighed = values_of("truck", weighings)
    expect weighed == [other, "3"] or (weighed == ["1", "2", "3"] and reply != "OK")
    expect values_of("axles", weighings) == List.filled(weighed.size, Text("6000,10000"))
  })
}
