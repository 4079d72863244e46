# Reviews

Gaps 1, 2, 3, 7, 8 and 10 below have since been dealt with, as README.md now describes. The owner
chose to leave the others as they are.

## 2027-01-07, at a3d2bf3: no bug found

Tried on the built server:
- Odd datagrams: signs, huge numbers, stray bytes, two lines in one, and sizes from 0 to 65,507.
- 1,000 random towers with 200 requests each, with settings at their limits, walks, reused ids and
  late copies. The replies and totals matched those of a mirrored tower with unique ids.
- A week of mornings, and mornings that are skipped, repeated or out of order. Recordings that are
  cut short, or have a comment or a byte order mark, at which replay.sh stops and names the line.
- 16 keypads sending the same requests at once, senders that vanish, and a port that's in use.
- 15,000 parties in an hour on 26 cars, at 55 ms for the slowest reply, and a million requests with
  the longest ids and keypad names, in 254 MB. A contrived crowd, with a day's walk and allowance
  and its times in reverse, was at 0.14 s a reply when I stopped it after 5,576 parties.

### For the owner to decide
Each of these is as README.md or NOTES.md says, but could spoil a trial. The worst is first. "The
morning" is examples/morning.txt, whose `mean_wait` is 24598. Its sixth line has the time 30610319.

1. **One wrong time can ruin the report, with `refused=0`.** Should such a request be refused, or
   the report show that it had one?
   - A time that's too early is only refused if it's negative. With the sixth line's last digit
     lost, `mean_wait` is 126530. With its first digit as 4, which is within the gap, it's 9603473.
   - The week's `--longest-gap-ms 604800000` that README.md suggests lets an extra digit through
     again. With that line's time as 306103190, a Friday and a Monday give `mean_wait=142214190`.
2. **The report doesn't count `malformed`, `id_reused` or `full`.** Two mornings without
   `--reuse-ids-after-ms`, or with it but in the wrong order, lose 200 requests and end with
   `people=273 … refused=0`. replay.sh exits with 0, and README.md's `| tail -1` shows no sign of
   it. Should the report count them?
3. **A time that's refused as far ahead keeps its id for days.** With `--reuse-ids-after-ms
   43200000`, five mornings and that extra digit on the first, `east-4` is `too_far_ahead` once and
   then `id_reused` on the next three mornings. The report has `refused=1`. Should such a request
   take its id? The ticket on ids says that it does.
4. **Mornings with the same times count once.** If a line's id, time and trip all recur, as when
   the days' offsets are forgotten, it's a retransmission. The morning twice gets 400 `assigned`
   replies and `people=273`, even with `--reuse-ids-after-ms`.
5. **The default gap is barely a day.** After `ride a 30600000 0 5 1`, a next morning that starts a
   day and a second later, `ride b 117001000 0 5 1`, is `too_far_ahead`. This matters only if a
   day's recording ends earlier than the next one's starts. README.md warns only of skipped days.
6. **A retransmission's wait may be out of date,** by up to the allowance. With `--cars 1`, after
   `ride a 0 10 15 1` and `ride b 0 0 12 1`, the first line again gets `assigned a A 17000`, though
   that pickup is now planned for 40000.

## 2027-01-07, at 6311048: no bug found

The last review looked at datagrams, ids and sizes, so this one looked at what the cars do, and at
how a trial is run. Tried on the built server:
- A separate model of the cars, doors, walks and search, written after reading the code. Every reply
  and the totals matched on 2,100 small random towers, with basements, zero times, ties, keypads and
  late requests, and on 200 busy mornings at the default settings.
- The example morning with one setting changed in small steps, or one line left out.
- Overloaded crowds with allowances from 0 to a day. The slowest was 15,000 parties on 26 cars, at
  27 s in all and 26 ms for a reply.
- 1.2 million reports, copies, malformed lines and reused ids, and 100,000 senders. Memory stayed at
  2 MB.
- replay.sh with the server paused or stopped midway, twice at once, and fed its own replies. It
  gave the usual report, or exited with 1 and named the line.
- Flags that are repeated, misplaced, negative or given units, and IPv6.

### For the owner to decide
The six above still stand. These are new, and the worst is first.

7. **One morning's report can rank settings by luck.** A small change alters one choice, and then
   many after it. The morning's `mean_wait` is 23661, 20670 and 24515 with `--floor-ms` at 1497,
   1498 and 1499. With `--stop-penalty-ms` at 14000, 15000 and 16000 it's 21154, 25818 and 20826.
   Leaving out one line gives from 21117 to 30808. Such swings are as large as the 4499 between
   README.md's two placings of the keypads. Should it say to compare settings over many mornings?
8. **A party can be passed by a later one that's going the other way.** With `--cars 1`,
   `ride a 0 5 0 1` gets `assigned a A 9500`, and then `ride b 1000 5 6 1` gets `assigned b A 8500`.
   So the car opens at floor 5 just when a was told, takes b up, and is back for a at 29500. With
   six cars and trips between random floors, it happened 36 times in 20,000 requests. It's within
   the allowance, and a line for each direction is fair, so I don't count it as a bug. But README.md
   and NOTES.md only let a party be put ahead at a stop if it reaches the car first, and don't
   mention direction. Should b wait its turn, or should they say so?
9. **Wheelchair users wait about half as long again, and the report doesn't show it.** Over the 200
   busy mornings, with no walks, parties with a wheelchair waited 28765 on average, and the others
   19518. Nothing in the spec promises them equal waits. Should the report give theirs separately?
10. **A recording that's out of order, or sent too fast, gives a wrong report with `refused=0`.**
    These are two more ways into gaps 1 and 2. The morning's lines grouped by keypad, as when logs
    are joined, give `mean_wait=255887`. And 1,000 requests sent without waiting for replies, which
    replay.sh never does, overflowed the socket and counted 719 people of 1,608. Should README.md
    say to sort by time, and to wait for each reply?
