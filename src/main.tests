// These tests run the real main on a simulated network, disk and clock.
import server/scenarios { write_bytes }
import ./scenes/client {
  kill_and_restart, send, send_all, status_of, status_while_approaching, weighing_has,
}
import ./scenes/requests { heavy, lawful, semi5 }

with scenarios

// Time in the lane passes only by ADVANCE, so that a test can stop it at an exact moment.
pub fn with_server(scenario: fn()) {
  scenarios.run(main, settings: ["--port", "8090", "--manual"], scenario)
}

pub fn in_real_time(scenario: fn()) { scenarios.run(main, settings: ["--port", "8090"], scenario) }

// ## A shift at the desk

// These are the owner's cases. Each one carries on from the last.
test "a shift at the desk goes as its owner described it" {
  with_server(() => {
    forget_a_group_limit()
    leave_out_a_limit_at_the_edge_of_a_group()
    leave_a_release_standing()
    loosen_a_class_for_one_truck()
    look_up_a_truck_that_was_sent_twice()
    leave_a_recalled_truck_unlisted()
    press_enter_too_often()
  })
}

fn forget_a_group_limit() {
  no_tridem = "CLASS {semi5}".replace(" tridem=24000", "")
  expect send(no_tridem) == "ERR bad tridem"
  expect send("CLASS {semi5}".replace(" tandem=18000", "")) == "ERR bad tandem"
  expect send("CLASSES") == "OK 0"

  expect send(no_tridem.replace(" tandem=18000", "")) == "OK" and send("CLASS {semi5}") == "OK"
  expect send(no_tridem) == "ERR bad tridem"
  expect send("CLASSES") == "OK 1\n{semi5}"
}

fn leave_out_a_limit_at_the_edge_of_a_group() {
  four = "CLASS four gross=32000 axle=11500 spacings=3000-5000,1000-1800"
  expect send("{four},1000-1800 tridem=24000") == "OK"
  expect send("{four},1000-1801 tridem=24000") == "ERR bad tandem"
  expect send("{four},1801-2100 tandem=18000") == "OK"
  expect send("{four},1800-2100 tandem=18000") == "ERR bad tridem"
}

fn leave_a_release_standing() {
  send_all([heavy("A"), "ADVANCE 60000", "RELEASE 1", "BARRIER closed", "ADVANCE 86400000"])
  kill_and_restart()
  held = "OK lane=waiting truck=1 loop=clear barrier=down mode=closed queued=0"
  expect send("STATUS") == "{held} weighings=1 release=1"

  send_all(["REWEIGH 1", "ADVANCE 60000"])
  expect send("STATUS") == "{held} weighings=2"
}

fn loosen_a_class_for_one_truck() {
  loose = semi5.replace("gross=40000", "gross=50000").replace("tridem=24000", "tridem=30000")
  send_all(["BARRIER auto", "TOLERANCE 500", "CLASS {loose}", "REWEIGH 2", "ADVANCE 60000"])
  expect weighing_has(3, "verdict=pass outcome=passed")

  send_all(["CLASS {semi5}", "TOLERANCE 200"])
  kill_and_restart()
  expect send("LIMITS 2")
    == "OK tolerance=200 class=semi5 gross=40000 axle=11500 tandem=18000 tridem=24000"
  loosened = "OK tolerance=500 class=semi5 gross=50000 axle=11500 tandem=18000 tridem=30000"
  expect send("LIMITS 3") == loosened
  expect send("UNCLASS semi5") == "OK" and send("LIMITS 3") == loosened

  expect send("LIMITS 4") == "ERR missing" and send("LIMITS 0") == "ERR missing"
  expect send("LIMITS x") == "ERR bad number"
  expect send("LIMITS") == "ERR args" and send("LIMITS 2 3") == "ERR args"
}

fn look_up_a_truck_that_was_sent_twice() {
  expect send("QUEUE") == "OK 0"
  send_all([lawful("B"), heavy("C"), heavy("C")])
  twins = "3 plate=C declared=42000\n4 plate=C declared=42000"
  all_three = "OK 3\n2 plate=B declared=40000\n{twins}"
  expect send("QUEUE") == all_three

  send_all(["ADVANCE 10000"])
  expect status_of("lane") == "crossing" and send("QUEUE") == all_three

  send_all(["ADVANCE 60000"])
  expect weighing_has(4, "plate=B findings=unclassified outcome=waiting")
  expect send("LIMITS 4") == "OK tolerance=200" and send("QUEUE") == "OK 2\n{twins}"
}

fn leave_a_recalled_truck_unlisted() {
  send_all(["DIVERT 4", "RECALL 4", "TURNBACK truck=3"])
  expect send("STATUS") == status_while_approaching(truck: 2, queued: 1, weighings: 4)
  expect send("QUEUE") == "OK 1\n4 plate=C declared=42000" and send("QUEUE 1") == "ERR args"
}

fn press_enter_too_often() {
  expect send("") == "ERR empty" and send("   ") == "ERR empty" and send("TOLERANCE") == "OK 200"
  reply = write_bytes("client", "HELLO\n", 1s)
  expect reply.bytes() == "ERR unknown\n" and reply.is_closed()
}
