# Starts the built server and replays recordings to it, for the scripts that source this file. The
# server's path is in PROGRAM, and a free port is in PORT.
set -eE -o pipefail
examples="$(dirname "$0")/../examples"
morning="$examples/morning.txt"
server=

mkfifo ready
trap 'echo "failed: $trial" >&2' ERR
trap 'kill $server' EXIT

# begin_trial NAME [SETTING...] starts a fresh server. Any failure from then on prints the name.
begin_trial() {
  if [ -n "$server" ]; then
    kill $server
    wait $server
  fi

  trial=$1
  "$PROGRAM" serve --listen "127.0.0.1:$PORT" "${@:2}" > ready &
  server=$!
  read -r _ < ready
}

# Sends the recording on standard input. The replies, and then the report, go to the file `replies`.
replay() {
  "$examples/replay.sh" 127.0.0.1 "$PORT" > replies
}

# The last replay got just the replies that are on standard input.
expect_replies() {
  diff - replies
}

# The last replay's report has each of these figures, such as people=273.
expect_figures() {
  local figure report
  report=$(tail -1 replies)
  for figure in "$@"; do
    if [[ "$report " != totals*" $figure "* ]]; then
      echo "expected $figure in: $report" >&2
      return 1
    fi
  done
}

# expect_one_refusal "ID REASON" FIGURE... says that every other request got a car, and that the
# figures are the whole report.
expect_one_refusal() {
  printf '%s\n' "refused $1" "totals ${*:2}" | diff - <(grep -v '^assigned ' replies)
}
