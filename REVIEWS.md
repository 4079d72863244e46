# Reviews

## 2027-01-07, at a3d2bf3: no bug found

Tried on the built server:
- Odd datagrams: signs, huge numbers, stray bytes, two lines in one, and sizes from 0 to 65,507.
- 1,000 random towers with 200 requests each, with settings at their limits, walks, reused ids and
  late copies. The replies and totals matched those of a mirrored tower with unique ids.
- A week of mornings, and mornings that are skipped, repeated or out of order. Recordings that are
  cut short, or have a comment or a byte order mark, at which replay.sh stops and names the line.
- 16 keypads sending the same requests at once, senders that vanish, and a port that's in use.
- 15,000 parties in an hour on 26 cars, at 55 ms for the slowest reply, and a million requests with
  the longest ids and keypad names, in 254 MB. A contrived crowd, with a day's walk and allowance
  and its times in reverse, was at 0.14 s a reply when I stopped it after 5,576 parties.

### For the owner to decide
Each of these is as README.md or NOTES.md says, but could spoil a trial. The worst is first. "The
morning" is examples/morning.txt, whose `mean_wait` is 24598. Its sixth line has the time 30610319.

1. **One wrong time can ruin the report, with `refused=0`.** Should such a request be refused, or
   the report show that it had one?
   - A time that's too early is only refused if it's negative. With the sixth line's last digit
     lost, `mean_wait` is 126530. With its first digit as 4, which is within the gap, it's 9603473.
   - The week's `--longest-gap-ms 604800000` that README.md suggests lets an extra digit through
     again. With that line's time as 306103190, a Friday and a Monday give `mean_wait=142214190`.
2. **The report doesn't count `malformed`, `id_reused` or `full`.** Two mornings without
   `--reuse-ids-after-ms`, or with it but in the wrong order, lose 200 requests and end with
   `people=273 … refused=0`. replay.sh exits with 0, and README.md's `| tail -1` shows no sign of
   it. Should the report count them?
3. **A time that's refused as far ahead keeps its id for days.** With `--reuse-ids-after-ms
   43200000`, five mornings and that extra digit on the first, `east-4` is `too_far_ahead` once and
   then `id_reused` on the next three mornings. The report has `refused=1`. Should such a request
   take its id? The ticket on ids says that it does.
4. **Mornings with the same times count once.** If a line's id, time and trip all recur, as when
   the days' offsets are forgotten, it's a retransmission. The morning twice gets 400 `assigned`
   replies and `people=273`, even with `--reuse-ids-after-ms`.
5. **The default gap is barely a day.** After `ride a 30600000 0 5 1`, a next morning that starts a
   day and a second later, `ride b 117001000 0 5 1`, is `too_far_ahead`. This matters only if a
   day's recording ends earlier than the next one's starts. README.md warns only of skipped days.
6. **A retransmission's wait may be out of date,** by up to the allowance. With `--cars 1`, after
   `ride a 0 10 15 1` and `ride b 0 0 12 1`, the first line again gets `assigned a A 17000`, though
   that pickup is now planned for 40000.
