# Notes

## Rules that must always hold
1. No car is ever planned to carry more than fits in it, counting each wheelchair's places.
2. However many people ask after me, I'm picked up and dropped off no later than first planned, plus
   the allowance. That includes any time that my car is held for someone who's walking to it.
3. If my keypad sends my request again, I get the same answer, and nobody is added to any car.
   That holds however late the copy is, even after another request has taken my id.
4. Once I'm given a car, that car picks me up and then drops me off. The wait that I'm told is the
   one in its plan.
5. A plan can really be run: it leaves time for travel, doors, boarding and wheelchairs, and puts
   nothing new in the past.
6. I'm never carried away from my destination.
7. Once the clock has started, it never jumps by more than the longest gap, and nobody is given a
   car for a time that's more than the longest lag before it. A request that's refused as too far
   ahead or behind changes nobody's car or times.
8. I'm never planned to get on before I can have reached my car, whoever asks after me.
9. A request that takes a free id gets the car and wait, or the refusal, that it would with an id
   that was never used.
10. A request that's refused for its time never makes another one `id_reused`.
11. Every refusal shows in the report, under `refused` or `skipped`.

## Other rules
- A datagram that's too long, or isn't one of the two commands, gets no reply.
- An `@` word that isn't last, or has no well-formed name, is `malformed`.
- Of several reasons to refuse a request, the first of these is named: `malformed`, `id_reused`,
  `full`, `bad_time`, `no_such_floor`, `same_floor`, `bad_party`, `party_too_large`,
  `no_such_keypad`, `too_far_ahead` or `too_far_behind`, and `busy`. So whether an id is free goes
  by the time as it was sent, even if that's a bad one.
- Of the refusals, only `busy` moves the clock.
- Boarding times, the cost of a choice and the report count people, and not places or parties.
- The report rounds its means down, and takes unfinished rides as they're now planned.
- A wheelchair's extra time applies to getting off as well as on.
- A tie goes to the earliest letter, and then to the earliest place in that car's plan.
- At a stop, people get off before others get on, and in the order that they asked.
- A party that's put ahead of another, in a car that's empty, may be taken to its floor while the
  other is still walking. A new party may also fill a space in an earlier trip than that of a party
  that asked before it.
- A car with people in it only takes on those who are going its way.
- A party walks in while the doors are held, and has them reopened if they're closing.
- Cars travel at a constant speed. A moving one can be stopped at the next floor that it reaches.
- A dropoff, like a pickup, can't be put off or passed once it's less than the doors' opening time
  away. That holds for both even at doors that are held open.
