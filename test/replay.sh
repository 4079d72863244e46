#!/bin/bash
# Replays the example morning as README.md does, and then again, as if all of it were retransmitted.
set -e
examples="$(dirname "$0")/../examples"

mkfifo ready
"$PROGRAM" serve --listen "127.0.0.1:$PORT" > ready &
server=$!
trap 'kill $server' EXIT
read -r _ < ready

"$examples/replay.sh" 127.0.0.1 "$PORT" < "$examples/morning.txt" > first
"$examples/replay.sh" 127.0.0.1 "$PORT" < "$examples/morning.txt" > second
cmp first second
test "$(grep -c '^assigned ' first)" = 200
grep -q '^totals people=273 mean_wait=24598 .* longest_delay=30000 refused=0$' first

# A recording that was saved on Windows, with a blank line in it.
printf '%s\r\n' "$(head -1 "$examples/morning.txt")" "" > windows.txt
"$examples/replay.sh" 127.0.0.1 "$PORT" < windows.txt > windows
sed -n '1p;$p' first | cmp - windows
