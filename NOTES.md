# Notes

## Rules that must always hold
1. No car is ever planned to carry more than fits in it, counting each wheelchair's places.
2. However many people ask after me, I'm picked up and dropped off no later than first planned, plus
   the allowance. That includes any time that my car is held for someone who's walking to it.
3. If my keypad sends my request again, I get the same answer, and nobody is added to any car.
   That holds however late the copy is, even after another request has taken my id.
4. Once I'm given a car, that car picks me up and then drops me off. The wait that I'm told is the
   one in its plan.
5. A plan can really be run: it leaves time for travel, doors, boarding and wheelchairs, and puts
   nothing new in the past.
6. I'm never carried away from my destination.
7. Once the clock has started, it never jumps by more than the longest gap, and nobody is given a
   car for a time that's more than the longest lag before it. A request that's refused as too far
   ahead or behind changes nobody's car or times.
8. I'm never planned to get on before I can have reached my car, whoever asks after me.
9. A request that takes a free id gets the car and wait, or the refusal, that it would with an id
   that was never used.
10. A request that's refused for its time never makes another one `id_reused`.
11. Every refusal shows in the report, under `refused` or `skipped`.

## Other rules
- Boarding times, the cost of a choice and the report count people, and not places.
- A wheelchair's extra time applies to getting off as well as on.
- A party that needs more places than a car has is refused, and isn't split.
- A party that shares a car doesn't make it pass a planned stop, even if that would be cheaper.
- A request whose time is before the clock, but within the lag, is planned from the clock. Its wait
  still counts from its own time.
- A request that's refused as making no sense doesn't move the clock, or start it. One that's `busy`
  does move it.
- A request's id is looked at before anything else about it, by its time as it was sent. So one
  that's too early for its id is `id_reused`, even if it's also `bad_time` or `too_far_behind`, or
  the server is `full`. `full` is named before any other reason.
- `no_such_keypad` is named after `party_too_large` and before `too_far_ahead` and `too_far_behind`,
  and doesn't move or start the clock. An `@` word that isn't last, or has no well-formed name, is
  `malformed`.
- A datagram that's too long, or isn't one of the two commands, gets no reply.
- A tie goes to the earliest letter, and then to the earliest place in that car's plan.
- At a stop, people get off and then get on, each in the order that they asked, unless a party is
  put ahead because it reaches the car first. Which way they're going makes no difference. A new
  party may still fill a gap in an earlier trip than that of a party that asked before it.
- A party that's put ahead of another, in a car that's empty, may be taken to its floor while the
  other is still walking.
- A car with people in it only takes on those who are going its way.
- A party walks in while the doors are held, and has them reopened if they're closing.
- Cars travel at a constant speed. A moving one can be stopped at the next floor that it reaches.
- A pickup or a dropoff can't be put off or passed once it's less than the doors' opening time away,
  even at doors that are held open.
- The report counts people and not parties, rounds its means down, and takes unfinished rides as
  they're now planned. Its `refused` counts requests, and its `skipped` counts replies.
