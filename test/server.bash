# Sourced by the scripts here, to start the built server and talk to it. The test runner sets
# PROGRAM and PORT, and starts each script in an empty folder.
set -e
trap 'kill "$pid" 2> /dev/null || true' EXIT

fail() { echo "axle-scale: $1"; exit 1; }

# Opens a connection as file descriptor 3.
connect() { exec 3<> "/dev/tcp/127.0.0.1/$PORT"; }

start_server() {
  "$PROGRAM" --port "$PORT" "$@" &
  pid=$!
  for _ in $(seq 300); do
    (connect) 2> /dev/null && break
    sleep 0.1
  done
  connect
}

stop_server() {
  kill "$pid"
  wait "$pid" || fail "it didn't exit cleanly on SIGTERM"
}

# Sends the request $1, and puts the first line of the answer in $reply.
ask() {
  printf '%s\n' "$1" >&3
  read -r -t 60 reply <&3 || fail "${1:0:40} got no reply"
}

# The reply to $1 has to match the pattern $2.
expect_reply() {
  ask "$1"
  [[ $reply == $2 ]] || fail "${1:0:40} gave $reply"
}

# The reply to $1 has to be a listing of $2 lines, which each match the pattern $3.
expect_listing() {
  expect_reply "$1" "OK $2"
  for _ in $(seq "$2"); do
    read -r -t 60 line <&3 || fail "$1 was cut short"
    [[ $line == $3 ]] || fail "$1 listed $line"
  done
}

# Prints $1 that many times ($2), with commas between.
repeat() { yes "$1" | head -n "$2" | paste -sd, -; }
