# Notes

## Open questions
- **Is the allowance for each new assignment, or in total?** In total, which is the safer reading:
  it's measured from the times first planned for a party, so many small delays can't add up past it.
  It covers both the pickup and the arrival.
- **Does a wheelchair take more room?** The spec only gives it more time, so its user counts as one
  person. The extra time applies to getting off as well as on.
- **Should a party that's larger than a car be split?** It's refused, since a reply names one car.
- **May a new party make a car pass a planned stop on its way, and come back to it?** Only if it
  goes straight to its floor in a car that was empty. So a cheaper plan that keeps the allowance is
  sometimes missed. Trying those too would shorten some journeys, and lengthen the waits of those
  who are passed.
- **Should answers survive a restart?** They don't. One run of the server is one trial of one set of
  settings.

## Rules that must always hold
1. No car is ever planned to carry more people than it holds.
2. However many people ask after me, I'm picked up and dropped off no later than first planned, plus
   the allowance.
3. If my keypad sends my request again, I get the same answer, and nobody is added to any car.
4. Once I'm given a car, that car picks me up and then drops me off. The wait that I'm told is the
   one in its plan.
5. A plan can really be run: it leaves time for travel, doors, boarding and wheelchairs, and puts
   nothing new in the past.
6. I'm never carried away from my destination.
7. A request that's refused as too far ahead changes nobody's car or times, and the clock never
   jumps by more than the longest gap once it has started.

## Other rules
- A request whose time is before the latest one is planned from that latest time. Its wait still
  counts from its own.
- A request that's refused as making no sense doesn't move the clock, or start it. One that's `busy`
  does move it.
- A refusal is repeated just as a car is, so a corrected request needs a new id. Only a `malformed`
  line leaves its id free.
- A request with a known id but another time is `id_reused`, and isn't a retransmission.
- A datagram that's too long, or isn't one of the two commands, gets no reply.
- A tie goes to the earliest letter, and then to the earliest place in that car's plan.
- At a stop, people get off and then get on, each in the order that they asked. A new party may
  still fill a gap in an earlier trip than that of a party that asked before it.
- A car with people in it only takes on those who are going its way.
- A party walks in while the doors are held, and has them reopened if they're closing.
- Cars travel at a constant speed. A moving one can be stopped at the next floor that it reaches.
- A pickup or a dropoff can't be put off once it's less than the doors' opening time away.
- The report counts people and not parties, rounds its means down, and takes unfinished rides as
  they're now planned. Its `refused` counts requests, apart from `malformed`, `id_reused` and `full`.
