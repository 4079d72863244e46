#!/bin/bash
# Repeats README.md's trials of settings on the example morning.
source "$(dirname "$0")/helpers.sh"

begin_trial "the default settings"
replay < "$morning"
cp replies usual

for penalty_and_wait in "14000 21154" "15000 25818" "16000 20826"; do
  read -r penalty mean_wait <<< "$penalty_and_wait"
  begin_trial "a stop penalty of $penalty" --stop-penalty-ms "$penalty"
  replay < "$morning"
  expect_figures people=273 "mean_wait=$mean_wait"
done

sed -E 's/^ride (east|west)-.*/& @\1/' "$morning" > with_keypads

begin_trial "each keypad is nearer to half of the cars" \
  --keypad east=5000,5000,5000,10000,10000,10000 --keypad west=10000,10000,10000,5000,5000,5000
replay < with_keypads
expect_figures people=273 mean_wait=32195 longest_delay=30000 refused=0 skipped=0

begin_trial "both keypads are five seconds from every car" --keypad east=5000 --keypad west=5000
replay < with_keypads
expect_figures people=273 mean_wait=27696 refused=0 skipped=0

begin_trial "keypads that are at the cars change no reply" --keypad east=0 --keypad west=0
replay < with_keypads
expect_replies < usual
