#!/bin/bash
# A setting that's wrong or out of range stops the server from starting, with a message that names it.
set -e

expect_rejected() {
  status=0
  timeout 10 "$PROGRAM" serve --listen "127.0.0.1:$PORT" "$@" 2> message || status=$?
  test $status = 2
  grep -q -e "$1" message
}

expect_rejected --wheelchair-places 0
expect_rejected --wheelchair-places 201
expect_rejected --longest-gap-ms 0
expect_rejected --longest-gap-ms 1000000000000001
expect_rejected --longest-lag-ms -1
expect_rejected --longest-lag-ms 1000000000000001
expect_rejected --reuse-ids-after-ms 0
expect_rejected --reuse-ids-after-ms 1000000000000001
expect_rejected --walk-ms -1
expect_rejected --walk-ms 86400001
expect_rejected --wheelchair-walk-percent 99
expect_rejected --wheelchair-walk-percent 1001
expect_rejected --keypad east=1,2
expect_rejected --keypad east=1,2,3,4,5,6 --cars 5
expect_rejected --keypad east=1 --keypad east=2
expect_rejected --keypad east
expect_rejected --keypad =5
expect_rejected --keypad east=86400001
