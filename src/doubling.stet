// Tells a real way from one that doubles back, by coming more than once to a floor that it turns
// on. Going into a dead end and out again is one way to do that.
import ./checks
import ./routes { Crossing }
import ../venue { Venue }

// One time that she's on a floor. She turns on it unless she crosses it in a straight line.
pub data Pass { floor: Text, is_turn: Bool }

pub fn Pass.at_stop(floor: Text) -> Pass { Pass { floor, is_turn: true } }

pub fn Pass.between(venue: Venue, arrival: Crossing, next: Crossing) -> Pass {
  floor = arrival.to
  Pass {
    floor,
    is_turn: not checks.is_straight(venue.places[floor], arrival.passage, next.passage),
  }
}

pub fn Pass.doubles_back(self, earlier: Set<Pass>) -> Bool {
  earlier.has(Pass { floor: @floor, is_turn: true })
    or (@is_turn and earlier.has(Pass { floor: @floor, is_turn: false }))
}

// Lists the floors that a route doubles back on. It's empty for a real way.
pub fn floors_along(venue: Venue, route: [Crossing]) -> List<Text> {
  var earlier = Set<Pass>(), floors = List<Text>()
  for count in 0..route.size + 1 {
    pass = pass_after(venue, route, count)
    if pass.doubles_back(earlier) { floors.push(pass.floor) }
    earlier.add(pass)
  }

  floors
}

fn pass_after(venue: Venue, route: [Crossing], count: Int) -> Pass {
  if count == 0 { return Pass.at_stop(route[0].from) }
  if count == route.size { return Pass.at_stop(route[count - 1].to) }
  Pass.between(venue, route[count - 1], route[count])
}
