#!/bin/bash
# Replays the example morning as it is, and then retransmitted, laid out in other ways, mistyped and
# out of order.
source "$(dirname "$0")/helpers.sh"

begin_trial "the example morning"
replay < "$morning"
test "$(grep -c '^assigned ' replies)" = 200
expect_figures people=273 mean_wait=24598 longest_delay=30000 refused=0 skipped=0
cp replies usual

trial="the whole morning, retransmitted to the same server"
replay < "$morning"
expect_replies < usual

# A recording's layout makes no difference: its line ends, indents and blank lines, or whether its
# last line is ended. Windows ends a line with CR LF.
request=$(head -1 "$morning")
for end in $'\n' $'\r\n'; do
  for space in "" " " $'\t'; do
    line="$space$request$space"
    blank="$space$end"
    for ending in "" "$end" "$end$blank"; do
      recording="$blank$line$end$blank$line$ending"
      printf -v trial "the layout %q" "$recording"
      printf %s "$recording" | replay
      { head -1 usual; head -1 usual; tail -1 usual; } | expect_replies
    done
  done
done

begin_trial "the sixth request has lost the last digit of its time, and it alone is refused"
sed '6s/30610319/3061031/' "$morning" | replay
expect_one_refusal "east-4 too_far_behind" people=272 mean_wait=23081 longest_wait=69036 \
  mean_journey=59194 longest_delay=30000 refused=1 skipped=0

begin_trial "a recording that's grouped by keypad shows in the report"
LC_ALL=C sort -s -t- -k1,1 "$morning" > grouped
replay < grouped
expect_figures people=129 refused=100 skipped=0

begin_trial "README.md's sort mends a recording that's grouped by keypad"
sort -s -n -k3,3 grouped | replay
expect_replies < usual
