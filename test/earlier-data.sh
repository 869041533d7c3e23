#!/bin/bash
# Checks the built server on data that earlier builds saved. folders/README.md says how to add more.
source "$(dirname "$0")/server.bash" || exit 1

# Starts the server on a copy of the data in folders/$1.tar.gz.
start_on_folder() {
  mkdir -m 700 "$1"
  tar -xzf "$(dirname "$0")/folders/$1.tar.gz" -C "$1" --strip-components=1
  start_server --data "$1" --manual
}

# This folder was saved by the last build that had no yard. It had the class semi5 and two overloaded
# trucks. A was diverted after weighing 1, and B was left waiting after weighing 2.
start_on_folder before-yard
held='declared=42000 verdict=hold findings=gross,group:3 class=semi5 gross=42000'
held+=' axles=6000,9000,9000,9000,9000 spacings=3600,5700,1310,1310 groups=1:6000,1:9000,3:27000'
taken='time=2027-01-07T17:52:33.028Z'
expect_reply 'WEIGHING 1' "OK 1 truck=1 plate=A $held speed=5.0 outcome=diverted $taken"
expect_reply 'WEIGHING 2' "OK 2 truck=2 plate=B $held speed=5.0 outcome=waiting $taken"
expect_reply 'LIMITS 2' 'OK unrecorded'
expect_reply YARD 'OK 0'
expect_reply 'ACTIONS 1' 'OK 0'
expect_reply 'RECALL 1' 'ERR gone'
expect_reply 'TURNBACK truck=1' 'ERR gone'
expect_reply 'TURNBACK truck=2' 'ERR gone'
expect_reply 'TURNBACK truck=3' 'ERR missing'
expect_reply AUTODIVERT 'OK off'
expect_reply 'DIVERT 2' OK
expect_listing YARD 1 '2 truck=2 plate=B declared=42000 over=gross:2000,group:3:3000'
stop_server

# This folder was saved by the last build that accepted semi5 without its tridem. It has that class,
# and one weighing, whose truck has left.
start_on_folder before-saved-limits
ranges='spacings=3000-4200,4500-8000,1000-2100,1000-2100'
limits='gross=40000 axle=11500 tandem=18000'
expect_reply "CLASS semi5 $ranges $limits" 'ERR bad tridem'
expect_listing CLASSES 1 "semi5 $ranges $limits"
passed='declared=40000 verdict=pass class=semi5 gross=40000 axles=6000,10000,8000,8000,8000'
passed+=' spacings=3600,5700,1310,1310 groups=1:6000,1:10000,3:24000 speed=5.0 outcome=passed'
expect_reply 'WEIGHING 1' "OK 1 truck=1 plate=A $passed time=2027-01-07T21:09:46.856Z"
expect_reply 'LIMITS 1' 'OK unrecorded'

semi='tare=14000 cargo=26000 spacings=3600,5700,1310,1310 speed=5'
expect_reply "TRUCK B $semi axles=6000,10000,8000,8000,8000" 'OK 2'
expect_reply "TRUCK C $semi axles=3000,4000,11000,11000,11000" 'OK 3'
expect_reply 'ADVANCE 60000' OK
expect_reply 'WEIGHING 2' "OK 2 truck=2 plate=B $passed time=*"
expect_reply 'LIMITS 2' "OK tolerance=200 class=semi5 $limits"
expect_reply 'WEIGHING 3' 'OK 3 * verdict=pass class=semi5 * groups=1:3000,1:4000,3:33000 *'
stop_server
