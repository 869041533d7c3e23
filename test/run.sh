#!/bin/bash
# Checks the built server on real sockets, a real disk and the real clock, on an earlier build's
# data, and at its largest sizes. The test runner sets PROGRAM and PORT.
set -e
trap 'kill "$pid" 2> /dev/null || true' EXIT

fail() { echo "axle-scale: $1"; exit 1; }

# Opens a connection as file descriptor 3.
connect() { exec 3<> "/dev/tcp/127.0.0.1/$PORT"; }

start_server() {
  "$PROGRAM" --port "$PORT" "$@" &
  pid=$!
  for _ in $(seq 300); do
    (connect) 2> /dev/null && break
    sleep 0.1
  done
  connect
}

stop_server() {
  kill "$pid"
  wait "$pid" || fail "it didn't exit cleanly on SIGTERM"
}

# Sends the request $1, and puts the first line of the answer in $reply.
ask() {
  printf '%s\n' "$1" >&3
  read -r -t 60 reply <&3 || fail "${1:0:40} got no reply"
}

# The reply to $1 has to match the pattern $2.
expect_reply() {
  ask "$1"
  [[ $reply == $2 ]] || fail "${1:0:40} gave $reply"
}

# The reply to $1 has to be a listing of $2 lines, which each match the pattern $3.
expect_listing() {
  expect_reply "$1" "OK $2"
  for _ in $(seq "$2"); do
    read -r -t 60 line <&3 || fail "$1 was cut short"
    [[ $line == $3 ]] || fail "$1 listed $line"
  done
}

# Prints $1 that many times ($2), with commas between.
repeat() { yes "$1" | head -n "$2" | paste -sd, -; }

# A truck is weighed in real time, although the server is killed on its way.
start_server --data small
expect_reply 'CLASS rigid spacings=3000-6000 gross=18000 axle=11500' OK
expect_reply 'TRUCK A tare=7000 cargo=9000 axles=6000,10000 spacings=4000 speed=10' 'OK 1'
sleep 6
kill -9 "$pid"
wait "$pid" 2> /dev/null || true
start_server --data small
for _ in $(seq 300); do
  ask 'WEIGHING 1'
  [[ $reply == OK* ]] && break
  sleep 0.1
done
expect_reply 'WEIGHING 1' 'OK 1 * verdict=pass class=rigid gross=16000 axles=6000,10000 *'
stop_server

# Starts the server on a copy of the data in folders/$1.tar.gz. folders/README.md says how to make one.
start_on_folder() {
  mkdir -m 700 "$1"
  tar -xzf "$(dirname "$0")/folders/$1.tar.gz" -C "$1" --strip-components=1
  start_server --data "$1" --manual
}

# This folder was saved by the last build that had no yard. It had the class semi5 and two overloaded
# trucks. A was diverted after weighing 1, and B was left waiting after weighing 2.
start_on_folder before-yard
held='declared=42000 verdict=hold findings=gross,group:3 class=semi5 gross=42000'
held+=' axles=6000,9000,9000,9000,9000 spacings=3600,5700,1310,1310 groups=1:6000,1:9000,3:27000'
taken='time=2027-01-07T17:52:33.028Z'
expect_reply 'WEIGHING 1' "OK 1 truck=1 plate=A $held speed=5.0 outcome=diverted $taken"
expect_reply 'WEIGHING 2' "OK 2 truck=2 plate=B $held speed=5.0 outcome=waiting $taken"
expect_reply 'LIMITS 2' 'OK unrecorded'
expect_reply YARD 'OK 0'
expect_reply 'ACTIONS 1' 'OK 0'
expect_reply 'RECALL 1' 'ERR gone'
expect_reply 'TURNBACK truck=1' 'ERR gone'
expect_reply 'TURNBACK truck=2' 'ERR gone'
expect_reply 'TURNBACK truck=3' 'ERR missing'
expect_reply AUTODIVERT 'OK off'
expect_reply 'DIVERT 2' OK
expect_listing YARD 1 '2 truck=2 plate=B declared=42000 over=gross:2000,group:3:3000'
stop_server

# This folder was saved by the last build that accepted semi5 without its tridem. It has that class,
# and one weighing, whose truck has left.
start_on_folder before-saved-limits
ranges='spacings=3000-4200,4500-8000,1000-2100,1000-2100'
limits='gross=40000 axle=11500 tandem=18000'
expect_reply "CLASS semi5 $ranges $limits" 'ERR bad tridem'
expect_listing CLASSES 1 "semi5 $ranges $limits"
passed='declared=40000 verdict=pass class=semi5 gross=40000 axles=6000,10000,8000,8000,8000'
passed+=' spacings=3600,5700,1310,1310 groups=1:6000,1:10000,3:24000 speed=5.0 outcome=passed'
expect_reply 'WEIGHING 1' "OK 1 truck=1 plate=A $passed time=2027-01-07T21:09:46.856Z"
expect_reply 'LIMITS 1' 'OK unrecorded'

semi='tare=14000 cargo=26000 spacings=3600,5700,1310,1310 speed=5'
expect_reply "TRUCK B $semi axles=6000,10000,8000,8000,8000" 'OK 2'
expect_reply "TRUCK C $semi axles=3000,4000,11000,11000,11000" 'OK 3'
expect_reply 'ADVANCE 60000' OK
expect_reply 'WEIGHING 2' "OK 2 truck=2 plate=B $passed time=*"
expect_reply 'LIMITS 2' "OK tolerance=200 class=semi5 $limits"
expect_reply 'WEIGHING 3' 'OK 3 * verdict=pass class=semi5 * groups=1:3000,1:4000,3:33000 *'
stop_server

# The most classes and trucks, with the most axles and the script that makes the most signals.
start_server --data large --manual
for spacing in $(seq 19801 20000); do
  expect_reply "CLASS c$spacing spacings=$(repeat 600-20000 18),$spacing-$spacing gross=1 axle=1" OK
done
expect_listing CLASSES 200 'c* gross=1 axle=1'

truck="TRUCK B tare=0 cargo=0 axles=$(repeat 1000000 20) spacings=$(repeat 20000 19)"
script=$(repeat to:380500,to:0 16)
expect_reply "$truck speed=0.1" 'OK 1'
for id in $(seq 2 1001); do expect_reply "$truck speed=200 script=$script" "OK $id"; done
expect_reply "$truck speed=5" 'ERR full'

expect_reply 'BARRIER open' OK
for _ in 1 2 3 4 5; do expect_reply 'ADVANCE 86400000' OK; done
expect_reply STATUS 'OK lane=empty * queued=0 weighings=1001'
expect_reply 'WEIGHING 1' 'OK 1 * class=c20000 gross=20000000 * speed=0.1 *'
expect_listing 'POLL 901' 100 '* fault=reversed axle_count=20 outcome=waved *'
expect_listing 'SIGNALS 1001' 1322 '[0-9]* *'
expect_reply 'LIMITS 1' 'OK tolerance=200 class=c20000 gross=1 axle=1'
expect_reply 'LIMITS 1001' 'OK tolerance=200'
stop_server

# A full yard of the largest trucks behind a full queue, and a stay with the most corrections.
start_server --data large --manual
expect_reply 'BARRIER auto' OK
expect_reply 'AUTODIVERT on' OK
for id in $(seq 1002 2002); do expect_reply "$truck speed=5" "OK $id"; done
expect_reply 'ADVANCE 86400000' OK
for id in $(seq 2003 2102); do expect_reply "$truck speed=5" "OK $id"; done
expect_listing YARD 100 '* declared=0 over=gross:19999999,axle:1:999999,*,axle:20:999999'
expect_reply 'DIVERT 1102' 'ERR full'

axles=$(repeat 999999 20)
for _ in $(seq 100); do expect_reply "RELOAD 1002 axles=$axles" OK; done
expect_reply 'AMEND 1002 tare=1000000 cargo=1000000' 'ERR full'
expect_listing 'ACTIONS 1002' 100 "reload axles=$axles time=*"

for number in $(seq 1101 -1 1002); do expect_reply "RECALL $number" OK; done
expect_reply STATUS 'OK lane=waiting truck=1102 * queued=1100 weighings=1102'
expect_reply 'BARRIER open' OK
for _ in 1 2 3 4 5 6; do expect_reply 'ADVANCE 86400000' OK; done
expect_reply STATUS 'OK lane=empty * queued=0 weighings=2202'
expect_reply 'WEIGHING 1202' 'OK 1202 truck=1002 plate=B reweigh_of=1002 * gross=19999980 *'
stop_server

# A full queue of the largest trucks is turned back, but for its last. The first is on the strips.
start_server --data large --manual
for id in $(seq 2103 3103); do expect_reply "$truck speed=200 script=$script" "OK $id"; done
expect_reply 'ADVANCE 200000' OK
expect_reply STATUS 'OK lane=crossing truck=2103 loop=occupied * queued=1000 weighings=2202'
expect_listing QUEUE 1001 '[23]* plate=B declared=0'
for id in $(seq 2600 3102) $(seq 2103 2599); do expect_reply "TURNBACK truck=$id" OK; done
expect_reply STATUS 'OK lane=approaching truck=3103 loop=clear * queued=0 weighings=2202'
expect_listing QUEUE 1 '3103 plate=B declared=0'
expect_reply 'ADVANCE 86400000' OK
expect_listing 'POLL 2202' 1 '2203 truck=3103 * axle_count=20 outcome=waved *'
expect_listing 'SIGNALS 2203' 1322 '[0-9]* *'
stop_server
