#!/bin/bash
# Repeats README.md's first request, and its trials of settings on the example morning.
source "$(dirname "$0")/helpers.sh"

begin_trial "a first request"
echo 'ride east-1 30600000 0 12 2' | replay
expect_replies << END
assigned east-1 A 2000
totals people=2 mean_wait=2000 longest_wait=2000 mean_journey=29500 longest_delay=0 refused=0 skipped=0
END

begin_trial "the default six cars"
replay < "$morning"
expect_figures people=273 mean_wait=24598 longest_wait=84303 mean_journey=60853
cp replies usual

begin_trial "eight cars" --cars 8
replay < "$morning"
expect_figures people=273 mean_wait=12407 longest_wait=42214 mean_journey=43833

for penalty_and_wait in "14000 21154" "15000 25818" "16000 20826"; do
  read -r penalty mean_wait <<< "$penalty_and_wait"
  begin_trial "a stop penalty of $penalty" --stop-penalty-ms "$penalty"
  replay < "$morning"
  expect_figures people=273 "mean_wait=$mean_wait"
done

sed -E 's/^ride (east|west)-.*/& @\1/' "$morning" > with_keypads

begin_trial "each keypad is nearer to half of the cars" \
  --keypad east=5000,5000,5000,10000,10000,10000 --keypad west=10000,10000,10000,5000,5000,5000
replay < with_keypads
expect_figures people=273 mean_wait=32195 longest_delay=30000 refused=0 skipped=0

begin_trial "both keypads are five seconds from every car" --keypad east=5000 --keypad west=5000
replay < with_keypads
expect_figures people=273 mean_wait=27696 refused=0 skipped=0

begin_trial "keypads that are at the cars change no reply" --keypad east=0 --keypad west=0
replay < with_keypads
expect_replies < usual
