// What a keypad asks for, and whether the tower can serve it.
import ./tower { Floor, People, Tower }

// Milliseconds from any start that the recording likes. There's room for Unix time.
pub type Time = Int where 0 <= it <= 1_000_000_000_000_000

// A request as it was sent. `wheelchairs` is how many of the people use one.
pub data Request {
  time: Int,
  from: Int,
  to: Int,
  people: Int,
  wheelchairs: Int = 0,
  keypad: Text? = none,
}

// A request that makes sense.
pub data Trip { time: Time, from: Floor, to: Floor, people: People, wheelchairs: Int = 0 }
  where from != to, 0 <= wheelchairs <= people

pub type Flaw = bad_time | no_such_floor | same_floor | bad_party | party_too_large

pub spec fn is_trip_for(trip: Trip, request: Request) -> Bool {
  (trip.time, trip.from, trip.to) == (request.time, request.from, request.to)
    and (trip.people, trip.wheelchairs) == (request.people, request.wheelchairs)
}

// The room that a party needs, for claims. They don't use `Trip.places`, which they check.
pub spec fn places_for(tower: Tower, people: Int, wheelchairs: Int) -> Int {
  (people - wheelchairs) + wheelchairs * tower.wheelchair_places
}

pub spec fn places_of(tower: Tower, trip: Trip) -> Int {
  places_for(tower, trip.people, trip.wheelchairs)
}

pub spec fn has_flaw(request: Request, tower: Tower, flaw: Flaw) -> Bool {
  match flaw {
    :bad_time => not (0 <= request.time <= 1_000_000_000_000_000)
    :no_such_floor => min(request.from, request.to) < tower.lowest_floor
      or max(request.from, request.to) > tower.highest_floor
    :same_floor => request.from == request.to
    :bad_party => not (request.people >= 1 and 0 <= request.wheelchairs <= request.people)
    :party_too_large => places_for(tower, request.people, request.wheelchairs) > tower.capacity
  }
}

pub spec fn makes_sense(request: Request, tower: Tower) -> Bool {
  every flaw: Flaw { not has_flaw(request, tower, flaw) }
}

pub fn Request.to_trip(self, tower: Tower) -> Trip fails Flaw {
  claim if succeeds { makes_sense(self, tower) }
  claim every flaw: Flaw {
    if fails flaw { has_flaw(self, tower, flaw) }
  }

  claim if succeeds {
    is_trip_for(result, self) and places_of(tower, result) <= tower.capacity
  }

  time = Time.of(@time) else fail :bad_time
  if not tower.has_floor(@from) or not tower.has_floor(@to) { fail :no_such_floor }
  if @from == @to { fail :same_floor }
  if @people < 1 or @wheelchairs < 0 or @wheelchairs > @people { fail :bad_party }

  // Everyone takes at least one place, so this also keeps a huge party from overflowing the count.
  if @people > tower.capacity { fail :party_too_large }
  trip = Trip { time, from: @from, to: @to, people: @people, wheelchairs: @wheelchairs }
  if trip.places(tower) > tower.capacity { fail :party_too_large }
  trip
}

pub fn Trip.places(self, tower: Tower) -> Int {
  @people + @wheelchairs * (tower.wheelchair_places - 1)
}

pub fn Trip.is_up(self) -> Bool { @to > @from }
