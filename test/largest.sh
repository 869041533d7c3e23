#!/bin/bash
# Checks the built server at its largest sizes. The three parts share one data folder, so that it
# also restarts on large data. Each carries on from the ids and numbers that the one before left.
source "$(dirname "$0")/server.bash" || exit 1

# The truck with the most axles, and the script that makes the most signals.
truck="TRUCK B tare=0 cargo=0 axles=$(repeat 1000000 20) spacings=$(repeat 20000 19)"
script=$(repeat to:380500,to:0 16)

# Part 1: the most classes and trucks.
start_server --data large --manual
for spacing in $(seq 19801 20000); do
  expect_reply "CLASS c$spacing spacings=$(repeat 600-20000 18),$spacing-$spacing gross=1 axle=1" OK
done
expect_listing CLASSES 200 'c* gross=1 axle=1'

expect_reply "$truck speed=0.1" 'OK 1'
for id in $(seq 2 1001); do expect_reply "$truck speed=200 script=$script" "OK $id"; done
expect_reply "$truck speed=5" 'ERR full'

expect_reply 'BARRIER open' OK
for _ in 1 2 3 4 5; do expect_reply 'ADVANCE 86400000' OK; done
expect_reply STATUS 'OK lane=empty * queued=0 weighings=1001'
expect_reply 'WEIGHING 1' 'OK 1 * class=c20000 gross=20000000 * speed=0.1 *'
expect_listing 'POLL 901' 100 '* fault=reversed axle_count=20 outcome=waved *'
expect_listing 'SIGNALS 1001' 1322 '[0-9]* *'
expect_reply 'LIMITS 1' 'OK tolerance=200 class=c20000 gross=1 axle=1'
expect_reply 'LIMITS 1001' 'OK tolerance=200'
stop_server

# Part 2: a full yard behind a full queue, and a stay with the most corrections.
# Part 1 left the class c20000, which these trucks are over, and used ids and numbers up to 1001.
start_server --data large --manual
expect_reply STATUS 'OK lane=empty * queued=0 weighings=1001'
expect_reply 'BARRIER auto' OK
expect_reply 'AUTODIVERT on' OK
for id in $(seq 1002 2002); do expect_reply "$truck speed=5" "OK $id"; done
expect_reply 'ADVANCE 86400000' OK
for id in $(seq 2003 2102); do expect_reply "$truck speed=5" "OK $id"; done
expect_listing YARD 100 '* declared=0 over=gross:19999999,axle:1:999999,*,axle:20:999999'
expect_reply 'DIVERT 1102' 'ERR full'

axles=$(repeat 999999 20)
for _ in $(seq 100); do expect_reply "RELOAD 1002 axles=$axles" OK; done
expect_reply 'AMEND 1002 tare=1000000 cargo=1000000' 'ERR full'
expect_listing 'ACTIONS 1002' 100 "reload axles=$axles time=*"

for number in $(seq 1101 -1 1002); do expect_reply "RECALL $number" OK; done
expect_reply STATUS 'OK lane=waiting truck=1102 * queued=1100 weighings=1102'
expect_reply 'BARRIER open' OK
for _ in 1 2 3 4 5 6; do expect_reply 'ADVANCE 86400000' OK; done
expect_reply STATUS 'OK lane=empty * queued=0 weighings=2202'
expect_reply 'WEIGHING 1202' 'OK 1202 truck=1002 plate=B reweigh_of=1002 * gross=19999980 *'
stop_server

# Part 3: a full queue is turned back, but for its last truck. The first is on the strips.
# Part 2 left the barrier ordered open, and used ids up to 2102 and numbers up to 2202.
start_server --data large --manual
expect_reply STATUS 'OK lane=empty * mode=open queued=0 weighings=2202'
for id in $(seq 2103 3103); do expect_reply "$truck speed=200 script=$script" "OK $id"; done
expect_reply 'ADVANCE 200000' OK
expect_reply STATUS 'OK lane=crossing truck=2103 loop=occupied * queued=1000 weighings=2202'
expect_listing QUEUE 1001 '[23]* plate=B declared=0'
for id in $(seq 2600 3102) $(seq 2103 2599); do expect_reply "TURNBACK truck=$id" OK; done
expect_reply STATUS 'OK lane=approaching truck=3103 loop=clear * queued=0 weighings=2202'
expect_listing QUEUE 1 '3103 plate=B declared=0'
expect_reply 'ADVANCE 86400000' OK
expect_listing 'POLL 2202' 1 '2203 truck=3103 * axle_count=20 outcome=waved *'
expect_listing 'SIGNALS 2203' 1322 '[0-9]* *'
stop_server
