#!/bin/bash
# replay.sh HOST PORT < REQUESTS
#
# Sends each line that isn't blank as a datagram and prints its reply, and then prints the report.
# Like a keypad, it asks again if it hears nothing.
set -e
server="/dev/udp/$1/$2"

ask() {
  # Each request has its own socket, so that a late reply isn't taken for the next one's.
  exec 3<>"$server"
  for _ in 1 2 3; do
    echo "$1" >&3
    if timeout 2 dd bs=512 count=1 status=none <&3; then return; fi
  done
  echo "no reply to: $1" >&2
  exit 1
}

while read -r line || [ -n "$line" ]; do
  if [[ $line = *[![:space:]]* ]]; then ask "$line"; fi
done
ask report
