#!/bin/bash
# Checks the built server on real sockets, a real disk and the real clock.
source "$(dirname "$0")/server.bash" || exit 1

# A truck is weighed in real time, although the server is killed on its way.
start_server --data small
expect_reply 'CLASS rigid spacings=3000-6000 gross=18000 axle=11500' OK
expect_reply 'TRUCK A tare=7000 cargo=9000 axles=6000,10000 spacings=4000 speed=10' 'OK 1'
sleep 6
kill -9 "$pid"
wait "$pid" 2> /dev/null || true
start_server --data small
for _ in $(seq 300); do
  ask 'WEIGHING 1'
  [[ $reply == OK* ]] && break
  sleep 0.1
done
expect_reply 'WEIGHING 1' 'OK 1 * verdict=pass class=rigid gross=16000 axles=6000,10000 *'
stop_server
