#!/bin/bash
# Plays the example in README.md on the built server, so that it goes on running as it's shown.
source "$(dirname "$0")/server.bash" || exit 1

# It's the indented lines from the first request up to the next heading.
sed -n '/^    > /,/^## /s/^    //p' "$(dirname "$0")/../README.md" > example
[[ -s example ]] || fail "README.md has no example"

start_server --data demo --manual
while read -r shown; do
  if [[ $shown == '> '* ]]; then
    printf '%s\n' "${shown:2}" >&3
  else
    read -r -t 60 reply <&3 || fail "nothing came where README.md shows $shown"
    [[ ${reply/ time=*/ time=…} == "$shown" ]] || fail "README.md shows $shown, but it gave $reply"
  fi
done < example
stop_server
