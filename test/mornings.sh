#!/bin/bash
# Replays several mornings to one server, as README.md does.
source "$(dirname "$0")/helpers.sh"

# Each argument is a day on which the example morning is repeated.
mornings_on() {
  for day in "$@"; do
    awk -v day=$day '$1 == "ride" { $3 = sprintf("%.0f", $3 + day * 86400000) } { print }' \
      "$morning"
  done
}

begin_trial "one morning by itself"
replay < "$morning"
head -200 replies > one_morning
{
  cat one_morning one_morning
  echo "totals people=546 mean_wait=24598 longest_wait=84303 mean_journey=60853" \
    "longest_delay=30000 refused=0 skipped=0"
} > two_mornings

begin_trial "if the ids aren't freed, the second morning is lost, and the report says so"
mornings_on 0 1 | replay
expect_figures people=273 mean_wait=24598 refused=0 skipped=200

begin_trial "if the ids are freed, each morning gets the same replies" --reuse-ids-after-ms 43200000
mornings_on 0 1 | replay
expect_replies < two_mornings

trial="both mornings are retransmitted, though the first one's ids have all been taken again"
mornings_on 0 1 | replay
expect_replies < two_mornings

begin_trial "a Friday and a Monday" --reuse-ids-after-ms 43200000 --longest-gap-ms 604800000
mornings_on 0 3 | replay
expect_replies < two_mornings

begin_trial "an extra 0 on one time loses that request, and none on the days after" \
  --reuse-ids-after-ms 43200000
{
  sed '6s/30610319/306103190/' "$morning"
  mornings_on 1 2 3 4
} | replay
expect_one_refusal "east-4 too_far_ahead" people=1364 mean_wait=24296 longest_wait=84303 \
  mean_journey=60522 longest_delay=30000 refused=1 skipped=0
