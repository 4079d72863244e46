// How long parties take to walk to the cars, which is fixed for a run of the server.
//
// These settings aren't in Tower, which is copied into every route that a search tries, and so is
// kept free of lists and maps. The search only needs to know when a party reaches the car.
import cli
import ./id { is_id }
import ./tower { CarCount, Span }
import ./trip { Request }

pub type Percent = Int where 100 <= it <= 1000

// The settings as they're typed, with their defaults. A keypad is still text here, since reading it
// takes the number of cars. It's AnyText because its name may start with a dash, as a basement's
// might.
pub data WalkFlags {
  keypads: List<cli.AnyText> = [],         // a keypad's walk to every car, or to each from A on
  walk_ms: Span = 0,                       // the walk for a request that names no keypad
  wheelchair_walk_percent: Percent = 200,  // of its walk, for a party with a wheelchair
}

pub WalkFlags is cli.Cli { keypads as "--keypad NAME=MS,..." }

// The settings once `to_walking` has read the keypads. `keypads` has each one's walk to each car,
// by its name.
pub data Walking { keypads: Map<Text, List<Span>>, walk_ms: Span, wheelchair_walk_percent: Percent }

pub spec fn knows_keypad(walking: Walking, request: Request) -> Bool {
  if request.keypad is some(name) { walking.keypads.has(name) }
}

// The party's walk to a car, for claims. It's 0 for a keypad or a car that there isn't.
pub spec fn walk_of(walking: Walking, request: Request, car: Int) -> Int {
  usual: Int = if request.keypad is some(name) {
    walking.keypads.get(name)?.get(car) else 0
  } else {
    walking.walk_ms
  }

  if request.wheelchairs > 0 { (usual * walking.wheelchair_walk_percent + 99) / 100 } else { usual }
}

// Returns the party's walk to each car, or none if it names a keypad that wasn't set.
pub fn Walking.to_cars(self, request: Request, cars: CarCount) -> List<Int>? {
  claim (result is not none) == knows_keypad(self, request)
  claim if result is some(found) {
    every car, walk in found { walk == walk_of(self, request, car) }
  }

  walks = if request.keypad is some(name) {
    try @keypads.get(name)
  } else {
    List.filled(cars, @walk_ms)
  }

  percent: Int = if request.wheelchairs > 0 { @wheelchair_walk_percent } else { 100 }
  walks.map(walk => (walk * percent).ceil_div(100))
}

pub table BadKeypad | message: LogLine {
  bad_name          | "--keypad needs a name of 1 to 64 letters, digits and -_.: before its ="
  repeated_name     | "--keypad can't give the same name twice"
  bad_walk          | "--keypad needs walks from 0 to 86400000, as in NAME=MS or NAME=MS,MS,..."
  wrong_count       | "--keypad needs one walk, or one for each car"
}

pub fn WalkFlags.to_walking(self, cars: CarCount) -> Walking fails BadKeypad {
  // No keypad lacks a walk to any car.
  claim if succeeds {
    every _, walks in result.keypads { walks.size == cars }
  }

  var keypads = Map<Text, List<Span>>()
  for keypad in @keypads {
    text = keypad.text()
    (name, numbers) = text.cut('=')
    if not is_id(name) { fail :bad_name }
    if keypads.has(name) { fail :repeated_name }
    walks = parse_walks(numbers else fail :bad_walk) else fail :bad_walk
    if walks.size != 1 and walks.size != cars { fail :wrong_count }
    keypads[name] = if walks.size == 1 { List.filled(cars, walks[0]) } else { walks }
  }

  Walking { keypads, walk_ms: @walk_ms, wheelchair_walk_percent: @wheelchair_walk_percent }
}

fn parse_walks(numbers: Str) -> List<Span>? {
  var walks = List<Span>()
  for number in numbers.split(',') { walks.push(try Span.of(try number.to_int())) }

  walks
}
