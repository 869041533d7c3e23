// How the lane keeps time without --manual.
import server/scenarios { checkpoint, send_sigterm, set_disk_fault, start, wait }
import ../main { in_real_time }
import ../replies { values_of }
import ./client { outcomes, send, send_all, send_as, status_of }
import ./requests { good_truck, rigid }

with scenarios

test "the lane keeps time by itself, however long it was idle" {
  in_real_time(() => {
    send_all(["CLASS {rigid}"])
    wait(1m)
    send_all([good_truck])
    wait(13s)
    expect status_of("lane") == "crossing"
    wait(1s)
    expect status_of("lane") == "waiting"
    wait(10s)
    expect outcomes() == ["passed"] and status_of("barrier") == "down"
  })
}

test "the lane stands still while the server is down, and a truck carries on from there" {
  in_real_time(() => {
    send_all(["CLASS {rigid}", good_truck])
    wait(9s)  // One axle has crossed.
    since = checkpoint()
    send_sigterm()
    expect since.exit_codes() == [0]

    wait(1m)
    start([])
    expect values_of("lane", send_as("later", "STATUS")) == ["crossing"]
    wait(5s)
    expect values_of("axles", send_as("later", "POLL 0")) == ["6000,10000"]
  })
}

test "the lane stands still while nothing can be saved" {
  in_real_time(() => {
    send_all(["CLASS {rigid}", good_truck])
    wait(9s)
    set_disk_fault(:full)
    wait(30s)
    expect send_as("writer", "BARRIER open") == "ERR down"
    expect status_of("lane") == "crossing" and send("POLL 0") == "OK 0"

    set_disk_fault(:ok)
    wait(30s)
    expect outcomes() == ["passed"] and status_of("mode") == "auto"
  })
}

test "the lane doesn't make up for the time that a save was stuck" {
  in_real_time(() => {
    send_all(["CLASS {rigid}", good_truck])
    wait(9s)
    set_disk_fault(:slow(30s))
    wait(200ms)
    set_disk_fault(:ok)
    wait(31s)
    expect status_of("lane") == "crossing"
  })
}

// The truck needs 13.5 s to be weighed, and a holdup may count for up to a second of that. The rest
// of the margin is for ticks and replies, which take 100 ms each.
test "however the saves are held up, a truck needs the same time when they aren't" {
  (before, holdup, is_stuck) = (each(1s, 6s, 11s), each(3s, 20s, 2m), each(true, false))
  in_real_time(() => {
    send_all([good_truck])
    wait(before)
    set_disk_fault(if is_stuck { :slow(holdup) } else { :full })
    wait(holdup - 100ms)
    set_disk_fault(:ok)

    // After a full disk, the store takes a while to try again.
    var tries = 0
    while send_as("writer {tries}", "TOLERANCE 1") != "OK" { tries += 1 }

    wait(12s - before)
    expect status_of("lane") == "crossing"
    wait(2s)
    expect status_of("lane") == "waiting"
  })
}
