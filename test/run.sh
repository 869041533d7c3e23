#!/bin/bash
# Checks the built server on real sockets, a real disk and the real clock, and then at its largest
# sizes. The test runner sets PROGRAM and PORT.
set -e
trap 'kill "$pid" 2> /dev/null || true' EXIT

fail() { echo "axle-scale: $1"; exit 1; }

# Opens a connection as file descriptor 3.
connect() { exec 3<> "/dev/tcp/127.0.0.1/$PORT"; }

start_server() {
  "$PROGRAM" --port "$PORT" "$@" &
  pid=$!
  for _ in $(seq 300); do
    (connect) 2> /dev/null && break
    sleep 0.1
  done
  connect
}

stop_server() {
  kill "$pid"
  wait "$pid" || fail "it didn't exit cleanly on SIGTERM"
}

# Sends the request $1, and puts the first line of the answer in $reply.
ask() {
  printf '%s\n' "$1" >&3
  read -r -t 60 reply <&3 || fail "${1:0:40} got no reply"
}

# The reply to $1 has to match the pattern $2.
expect_reply() {
  ask "$1"
  [[ $reply == $2 ]] || fail "${1:0:40} gave $reply"
}

# The reply to $1 has to be a listing of $2 lines, which each match the pattern $3.
expect_listing() {
  expect_reply "$1" "OK $2"
  for _ in $(seq "$2"); do
    read -r -t 60 line <&3 || fail "$1 was cut short"
    [[ $line == $3 ]] || fail "$1 listed $line"
  done
}

# Prints $1 that many times ($2), with commas between.
repeat() { yes "$1" | head -n "$2" | paste -sd, -; }

# A truck is weighed in real time, although the server is killed on its way.
start_server --data small
expect_reply 'CLASS rigid spacings=3000-6000 gross=18000 axle=11500' OK
expect_reply 'TRUCK A tare=7000 cargo=9000 axles=6000,10000 spacings=4000 speed=10' 'OK 1'
sleep 6
kill -9 "$pid"
wait "$pid" 2> /dev/null || true
start_server --data small
for _ in $(seq 300); do
  ask 'WEIGHING 1'
  [[ $reply == OK* ]] && break
  sleep 0.1
done
expect_reply 'WEIGHING 1' 'OK 1 * verdict=pass class=rigid gross=16000 axles=6000,10000 *'
stop_server

# The most classes and trucks, with the most axles and the script that makes the most signals.
start_server --data large --manual
for spacing in $(seq 19801 20000); do
  expect_reply "CLASS c$spacing spacings=$(repeat 600-20000 18),$spacing-$spacing gross=1 axle=1" OK
done
expect_listing CLASSES 200 'c* gross=1 axle=1'

truck="TRUCK B tare=0 cargo=0 axles=$(repeat 1000000 20) spacings=$(repeat 20000 19)"
script=$(repeat to:380500,to:0 16)
expect_reply "$truck speed=0.1" 'OK 1'
for id in $(seq 2 1001); do expect_reply "$truck speed=200 script=$script" "OK $id"; done
expect_reply "$truck speed=5" 'ERR full'

expect_reply 'BARRIER open' OK
for _ in 1 2 3 4 5; do expect_reply 'ADVANCE 86400000' OK; done
expect_reply STATUS 'OK lane=empty * queued=0 weighings=1001'
expect_reply 'WEIGHING 1' 'OK 1 * class=c20000 gross=20000000 * speed=0.1 *'
expect_listing 'POLL 901' 100 '* fault=reversed axle_count=20 outcome=waved *'
expect_listing 'SIGNALS 1001' 1322 '[0-9]* *'
stop_server
