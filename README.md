# Lobby elevator assignment

This program is for the engineers of an office tower, who want to try dispatch settings against
recorded crowds. It's a UDP server that answers each keypad's request with a car's letter and the
expected wait, and reports how long everyone waited and rode. It groups riders by destination, and
limits how much a new party may delay those who already have a car.

Its only clock is the times in the requests, so a recorded morning replays in moments, and gets the
same answers whenever the settings are the same. It's proved that no car is planned over capacity,
that nobody is delayed beyond a set allowance, and that a request that's sent twice adds its party
once. That the cheapest car is chosen, and that the report's times are right, is only tested.
[The last section](#whats-proved-and-whats-tested) has both lists.

## A first request

Build the server, and start it:

    stet build
    tmp/main serve --listen 127.0.0.1:9000

A request is a line of the form `ride ID TIME FROM TO PEOPLE`, and all times are in milliseconds.
From another terminal, ask at 8:30 in the morning to take two people from floor 0 to floor 12:

    $ echo 'ride east-1 30600000 0 12 2' | examples/replay.sh 127.0.0.1 9000
    assigned east-1 A 2000
    totals people=2 mean_wait=2000 longest_wait=2000 mean_journey=29500 longest_delay=0 refused=0 skipped=0

The reply says that they're to take car A, and can get on in two seconds. replay.sh sends each line
that it's given and prints the reply, and then prints the server's report on everyone so far.

Stop the server with Ctrl-C. It keeps nothing between runs, and each example below needs a fresh
one. It doesn't check who is asking, and a report is larger than its request, so listen only on a
network that you trust.

## Trying settings on a recording

A recording is a file with a request on each line, such as examples/morning.txt, which is made up.
This replays it with six cars, and then with eight:

    $ for cars in 6 8; do
        tmp/main serve --listen 127.0.0.1:9001 --cars $cars > /dev/null &
        sleep 1
        examples/replay.sh 127.0.0.1 9001 < examples/morning.txt | tail -1
        kill $! && wait $!
      done
    totals people=273 mean_wait=24598 longest_wait=84303 mean_journey=60853 longest_delay=30000 refused=0 skipped=0
    totals people=273 mean_wait=12407 longest_wait=42214 mean_journey=43833 longest_delay=27500 refused=0 skipped=0

On this morning, two more cars cut the mean wait from about 25 seconds to about 12.

## Running a fair trial

One morning can rank settings by luck, since a small change alters one choice, and then many after
it. With `--stop-penalty-ms` at 14000, 15000 and 16000, the example morning's mean waits are 21154,
25818 and 20826. That swing is as large as the one between the two placings of the keypads below.

- Compare settings over many different mornings. Repeating the same one doesn't help.
- Sort a recording by time, as `sort -s -n -k3,3` does. If the keypads' logs are just joined, many
  requests are `too_far_behind`, and those within the lag show waits that are too long.
- Wait for each reply before you send the next line, as replay.sh does. Otherwise the socket may
  drop requests, which the server never sees, so they don't show in the report.
- Check that `refused` and `skipped` are what you expect, since the other figures leave those out.

## The settings

`tmp/main serve --help` lists all the settings. They give the floors, the number of cars, and the
times for travel, doors, people and wheelchairs, as well as those in this table.

| Setting | Default | What it does |
|-|-|-|
| `--capacity` | 16 | How many places a car has |
| `--wheelchair-places` | 3 | How many places a wheelchair user takes in all. Everyone else takes one |
| `--allowance-ms` | 30000 | The most that later requests may delay a party's pickup or arrival, in total |
| `--stop-penalty-ms` | 10000 | What one more stop costs, as a delay to one person |
| `--wait-weight` | 1 | How many times as much waiting costs as riding |
| `--stay-when-idle` | off | Leaves an idle car where it is. Otherwise it returns to the lobby |
| `--longest-gap-ms` | 86400000, a day | The most that a request's time may be ahead of the clock |
| `--longest-lag-ms` | 60000, a minute | The most that a request's time may be behind the clock. From 0 to 10^15 |
| `--reuse-ids-after-ms` | never | How much later a request's time must be to use an id again. From 1 to 10^15 |
| `--keypad NAME=MS` | none | The walk from a keypad to every car, or with `NAME=MS,MS,…` to each car from A on. Repeat it for each keypad |
| `--walk-ms` | 0 | The walk for a request that names no keypad. Any walk can be up to a day |
| `--wheelchair-walk-percent` | 200 | The percentage of its walk that a party with any wheelchair takes, rounded up. From 100 to 1000 |

The server tries the pickup at each place in each car's plan where it wouldn't jump the line. From
there the party rides through every planned stop on its way or, if the car was empty, may go
straight to its floor. Of those choices, the server takes the one that adds the least to everyone's
waiting and riding time and to the penalties for stops.

The penalty is what keeps riders to one floor together. It's also paid for the stop that picks them
up, so a high one packs several floors' riders into one car, sooner than open a second.

## Replaying several mornings

If the keypads' ids start again each night, free them after half a day:

    tmp/main serve --listen 127.0.0.1:9000 --reuse-ids-after-ms 43200000

Then send the mornings in order, for one report on them all. The times have to keep rising, so if
each recording counts from its own midnight, add 86400000 for each day since the first. Here the
example morning stands in for two days:

    $ for day in 0 1; do
        awk -v day=$day '$1 == "ride" { $3 = sprintf("%.0f", $3 + day * 86400000) } { print }' \
          examples/morning.txt
      done | examples/replay.sh 127.0.0.1 9000 | tail -1
    totals people=546 mean_wait=24598 longest_wait=84303 mean_journey=60853 longest_delay=30000 refused=0 skipped=0

If a day is skipped, as over a weekend, raise `--longest-gap-ms` too, or all that follows is
`too_far_ahead`. 604800000 allows a week.

## Walking to the cars

Say that the east entrance is five seconds from cars A to C and ten from the rest, and the west one
is the other way around:

    tmp/main serve --listen 127.0.0.1:9000 \
      --keypad east=5000,5000,5000,10000,10000,10000 \
      --keypad west=10000,10000,10000,5000,5000,5000

The example morning's ids say where each lobby party asked, so add that to its request:

    $ sed -E 's/^ride (east|west)-.*/& @\1/' examples/morning.txt |
        examples/replay.sh 127.0.0.1 9000 | tail -1
    totals people=273 mean_wait=32195 longest_wait=86036 mean_journey=68485 longest_delay=30000 refused=0 skipped=0

With the keypads moved to five seconds from every car, by `--keypad east=5000 --keypad west=5000`,
the mean wait is 27696. On one morning that difference could be luck, so compare the two over many.

- A party reaches a car at its TIME plus its walk, or at the clock if that's later. It gets on once
  it's there and the car is ready. Getting off needs no walk.
- A car that's early waits at that floor. Open doors stay open, as one stop, and closed ones open
  just in time. If it's sent elsewhere meanwhile, its doors start to close once their usual hold is
  over, and no earlier than the clock.
- That waiting counts in the cost, and against the others' allowance. So a nearer car may win, or
  the party may get a later trip.
- A new party may be put ahead of others who are to get on at its stop, whichever way they're going,
  only if it reaches the car strictly before every one that it passes. It may still be picked up at
  an earlier, separate stop on that floor. A pickup that's less than the doors' opening time away is
  fixed, and can't be passed.

## The protocol

Each datagram is one line of text, of up to 512 bytes. All times are in milliseconds.

| Request | Reply |
|-|-|
| `ride ID TIME FROM TO PEOPLE [WHEELCHAIRS] [@NAME]` | `assigned ID CAR WAIT` or `refused ID REASON` |
| `report` | `totals people=… mean_wait=… longest_wait=… mean_journey=… longest_delay=… refused=… skipped=…` |

- ID names the request, as [Ids and retransmissions](#ids-and-retransmissions) describes.
- TIME is from 0 to 10^15, counted from midnight, 1970 or anything else.
- FROM and TO are the floors where the party gets on and off.
- WHEELCHAIRS is how many of the PEOPLE use one.
- NAME is the keypad that it's sent from. It has the form of an id, its case matters, and it may be
  used from any floor.
- WAIT is from TIME until the party starts to get on, so it includes the walk. A journey lasts until
  it starts to get off, and a delay is how much later than first planned it does either.
- `skipped` counts each reply that's `malformed`, `id_reused` or `full`, even to a line that's sent
  again. `refused` counts each request that's refused for any other reason, once. A datagram that
  gets no reply is in neither.

| Reason | Meaning |
|-|-|
| `malformed` | The line can't be read. If its id can't be, the reply has `?` there |
| `bad_time`, `no_such_floor`, `same_floor` | The time or a floor is out of range, or the trip goes nowhere |
| `bad_party`, `party_too_large` | The numbers of people and wheelchairs make no sense, or need more places than a car has |
| `no_such_keypad` | No `--keypad` has that name |
| `too_far_ahead` | The request makes sense, but its time is more than `--longest-gap-ms` after the clock |
| `too_far_behind` | The request makes sense, but its time is more than `--longest-lag-ms` before the clock |
| `id_reused` | A different request has this id, and it isn't free again |
| `busy` | Every car's plan is full, at about 500 parties. Ask later, with a new id |
| `full` | The server has answered a million requests, which take 190 to 260 MB. Restart it |

### Ids and retransmissions

An id has up to 64 letters, digits and `-_.:`. Give each request its own.

A keypad that hears nothing sends its request again. A line with the same id, numbers and keypad as
an earlier one is a *retransmission*, however the numbers are written. One that adds a keypad, or
leaves it off, is a different request.

- A retransmission gets its first answer, whether that was a car or a refusal, and adds nobody. That
  holds however late it comes, even if its pickup has since been put back or its id taken again.
- Any other request needs an id that's free, or it's `id_reused`. It then takes the id, whether it's
  given a car or refused, apart from the next two cases.
- A line that's `malformed`, `id_reused` or `full` takes no id, and isn't remembered.
- A request that's `bad_time`, `too_far_ahead` or `too_far_behind` is *refused for its TIME*. It
  leaves its id as it was, so a corrected request may use that id at once. It still counts toward
  the server's million requests, and its copies still get its refusal.
- By default, an id that's taken is never free again. With `--reuse-ids-after-ms`, it's free for a
  request whose TIME is at least that much later than that of the request that last took it. The
  clock makes no difference. The later request is a new one, and counts toward the million. The
  earlier party's ride goes on, and stays in the report.
- A request whose TIME is mistyped far ahead still takes its id if it's refused for another mistake,
  such as its floors. That id then isn't free until the setting has passed from that time.

### The clock

The clock starts with the first request that's given a car, and moves on with the requests' times.
It never goes back, so restart the server before an earlier recording. A request whose time is
before the clock, but within the lag, is planned from the clock.

The server can't know which times are mistakes, so `too_far_ahead` and `too_far_behind` have limits:
- A wrong first time is still believed, and so is a wrong time within the lag or the gap.
- After one that's ahead of the real time, those that follow may be `too_far_behind` until a
  restart, and any that are within the lag show long waits. If a first time is more than the gap too
  early, they're all `too_far_ahead`. Either way, restart the server.
- A recording with a real pause that's longer than the gap needs a higher setting. A refusal doesn't
  move the clock, so everything after the pause would be refused.

## What's proved, and what's tested

`stet prove --thorough` checks the proofs, and `stet test --thorough --scripts` runs the tests.

The next two lists are proved for all settings and requests. In them, a request is *new* if it isn't
a retransmission, and its id was never taken or is free again.

These rules are about the cars' plans:
- No car is planned over capacity at any point, counting each wheelchair's places.
- No pickup or dropoff is planned later than it first was, plus the allowance, even when a car
  is held for someone.
- Nobody is planned to get on before they've had time to walk to their car, whoever asks after
  them. The walk is their keypad's to that car, or `--walk-ms`, with a wheelchair's percentage.
- Every plan leaves time for travel, doors, people and wheelchairs. A party gets on as soon as it's
  there, the car is ready and its turn in the plan has come. That turn may be after a party that's
  still walking.
- A new party is only put ahead of others who are to get on at its stop if it reaches the car
  strictly before every one that it passes, whichever way they're going.
- Between its stops a car heads for the next one at the set speed, and an idle one returns to the
  lobby or stays, as it's set to.
- Open doors stay open while somebody is still to get on at that stop. If the car is sent elsewhere
  instead, they don't start to close before the clock.
- Each move in a plan takes everyone in the car toward their floor, and never past it.
- No request cancels anybody's ride, or changes the times that their allowance counts from. A pickup
  or a dropoff stays in its plan until it's less than the doors' opening time away.

These rules are about the answers:
- A new request gets a car unless it makes no sense, its keypad wasn't set, it's too far ahead or
  behind, every car's plan is full, or a million have been answered. The reason that it's refused
  for is true of it.
- No new request is given a car for a time that's more than the longest lag before the clock.
- A new request that's given a car adds one pickup and a later dropoff to that car, and nothing to
  any other. The wait that it's told is the one in that car's plan at that moment, and the pickup
  isn't in the past.
- A retransmitted request gets its first answer and changes nothing, even if its pickup has since
  been delayed or its id taken again. No answer is forgotten while the server runs.
- A request that's neither new nor a retransmission is `id_reused`, however late it's sent again,
  and changes nothing but `skipped`.
- A used id is free only with `--reuse-ids-after-ms`, and then exactly when the request's time is at
  least that much later than the time of the request that last took it.
- A new request gets the same answer, and leaves the same plans and totals, as with an id that was
  never used. Unless it's `full`, it counts toward the million, and unless it's that or refused for
  its TIME, it takes the id.
- A request that's refused for its TIME leaves every id as it was, and never makes another request
  `id_reused`.
- The clock never goes back, and once anybody has been given a car, it never jumps by more than the
  longest gap. A request that's `no_such_keypad`, `too_far_ahead` or `too_far_behind` changes
  neither the clock nor any car's plan.
- A new request that gets a car adds its party to the report's `people`, once. One that makes no
  sense, or is `no_such_keypad`, `too_far_ahead`, `too_far_behind` or `busy`, adds one to `refused`.
  Nothing else changes either figure.
- Each answer that's `id_reused` or `full` adds one to `skipped` and changes nothing else, and no
  other answer to a ride adds to it. A `malformed` line is counted there too.
- Each ride that's read from a datagram is handled once, just as it was read. Its answer, or the
  report that was asked for, is sent once, to whoever asked.

The proofs don't cover receiving a datagram, reading its text, writing a reply's text (including the
car's letter), or the library that holds the state between requests.

The rest is only tested:
- The cheapest of the choices is taken, a party does go ahead where it may and that's cheapest, and
  parties get off in order. Random crowds are compared with a plain search, and what the cars go on
  to do is audited against the rules.
- Riders are grouped by destination. This is tried on a few crowds.
- A party that comes after a stop's last person finds the doors still held, or has them reopened.
- The report's waits, journeys and delays are right, and so is the flaw that's named when there are
  several. Random crowds with retransmissions, mistakes, late requests and full plans are compared
  with a model.
- A `malformed` line counts just once, and changes nothing else. The report's `refused` and
  `skipped` are compared with a count of the replies that random crowds get.
- The datagrams are read and written as described, the flags become the settings, and the cars start
  empty at the lobby. Random crowds and settings go through main, and are compared with the same
  model.
- The socket copes with keypads that ask at once, and with datagrams that are empty or too long.
- A bad keypad stops the server from starting. So does a gap, a lag, a time for reusing ids, a
  wheelchair's places, a walk or its percentage that's out of range.
- The built server works at its limits: 26 full plans, one car's slowest searches, and a million
  requests, with an id each, all with the same one, or nearly all refused for their times.

Arithmetic is checked for overflow at run time. If a request did hit a bug like that, it would be
logged, get no reply and change nothing.
