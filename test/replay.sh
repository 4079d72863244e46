#!/bin/bash
# Replays the example morning as README.md does, and then again, as if all of it were retransmitted.
set -e
examples="$(dirname "$0")/../examples"

start_server() {
  "$PROGRAM" serve --listen "127.0.0.1:$PORT" "$@" > ready &
  server=$!
  read -r _ < ready
}

restart_server() {
  kill $server
  wait $server
  start_server "$@"
}

mkfifo ready
trap 'kill $server' EXIT
start_server

"$examples/replay.sh" 127.0.0.1 "$PORT" < "$examples/morning.txt" > first
"$examples/replay.sh" 127.0.0.1 "$PORT" < "$examples/morning.txt" > second
cmp first second
test "$(grep -c '^assigned ' first)" = 200
grep -q '^totals people=273 mean_wait=24598 .* longest_delay=30000 refused=0 skipped=0$' first

# A recording's layout makes no difference: its line ends, indents and blank lines, or whether its
# last line is ended. Windows ends a line with CR LF.
request=$(head -1 "$examples/morning.txt")
for end in $'\n' $'\r\n'; do
  for space in "" " " $'\t'; do
    line="$space$request$space"
    blank="$space$end"
    for ending in "" "$end" "$end$blank"; do
      printf %s "$blank$line$end$blank$line$ending" > recording
      "$examples/replay.sh" 127.0.0.1 "$PORT" < recording > replies
      sed -n '1{p;p;};$p' first | cmp - replies
    done
  done
done

# The sixth request has lost the last digit of its time, and it alone is refused.
restart_server
sed '6s/30610319/3061031/' "$examples/morning.txt" | "$examples/replay.sh" 127.0.0.1 "$PORT" > trial
{
  echo "refused east-4 too_far_behind"
  echo "totals people=272 mean_wait=23081 longest_wait=69036 mean_journey=59194" \
    "longest_delay=30000 refused=1 skipped=0"
} | cmp - <(grep -v '^assigned ' trial)

# README.md's trials with two entrances.
try_keypads() {
  restart_server --keypad "east=$1" --keypad "west=$2"
  sed -E 's/^ride (east|west)-.*/& @\1/' "$examples/morning.txt" |
    "$examples/replay.sh" 127.0.0.1 "$PORT" > trial
}

try_keypads 5000,5000,5000,10000,10000,10000 10000,10000,10000,5000,5000,5000
grep -q '^totals people=273 mean_wait=32195 .* longest_delay=30000 refused=0 skipped=0$' trial
try_keypads 5000 5000
grep -q '^totals people=273 mean_wait=27696 .* refused=0 skipped=0$' trial

# Keypads that are at the cars change no reply.
try_keypads 0 0
cmp first trial

# README.md's example of luck.
for penalty_and_wait in "14000 21154" "15000 25818" "16000 20826"; do
  read -r penalty mean_wait <<< "$penalty_and_wait"
  restart_server --stop-penalty-ms "$penalty"
  "$examples/replay.sh" 127.0.0.1 "$PORT" < "$examples/morning.txt" > trial
  grep -q "^totals people=273 mean_wait=$mean_wait " trial
done

# A recording that's grouped by keypad shows in the report, and README.md's sort mends it.
LC_ALL=C sort -s -t- -k1,1 "$examples/morning.txt" > grouped
restart_server
"$examples/replay.sh" 127.0.0.1 "$PORT" < grouped > trial
grep -q '^totals people=129 .* refused=100 skipped=0$' trial
restart_server
sort -s -n -k3,3 grouped | "$examples/replay.sh" 127.0.0.1 "$PORT" | cmp - first

# README.md's several mornings. Each argument is a day on which the example morning is repeated.
mornings_on() {
  for day in "$@"; do
    awk -v day=$day '$1 == "ride" { $3 = sprintf("%.0f", $3 + day * 86400000) } { print }' \
      "$examples/morning.txt"
  done
}

replay_days() {
  mornings_on "$@" | "$examples/replay.sh" 127.0.0.1 "$PORT"
}

# If the ids aren't freed, the second morning is lost, and the report says so.
restart_server
replay_days 0 1 > mornings
grep -q '^totals people=273 mean_wait=24598 .* refused=0 skipped=200$' mornings

restart_server --reuse-ids-after-ms 43200000
replay_days 0 1 > mornings
{
  head -200 first
  head -200 first
  echo "totals people=546 mean_wait=24598 longest_wait=84303 mean_journey=60853" \
    "longest_delay=30000 refused=0 skipped=0"
} | cmp - mornings

# Both mornings are retransmitted, though the first one's ids have all been taken again.
replay_days 0 1 | cmp - mornings

# A Friday and a Monday.
restart_server --reuse-ids-after-ms 43200000 --longest-gap-ms 604800000
replay_days 0 3 | cmp - mornings

# An extra 0 on the first morning's sixth time loses that request, and none on the days after.
restart_server --reuse-ids-after-ms 43200000
{
  sed '6s/30610319/306103190/' "$examples/morning.txt"
  mornings_on 1 2 3 4
} | "$examples/replay.sh" 127.0.0.1 "$PORT" > mornings
{
  echo "refused east-4 too_far_ahead"
  echo "totals people=1364 mean_wait=24296 longest_wait=84303 mean_journey=60522" \
    "longest_delay=30000 refused=1 skipped=0"
} | diff - <(grep -v '^assigned ' mornings)
