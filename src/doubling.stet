// Tells a real way from one that doubles back, by coming more than once to a floor that it turns
// on. Going into a dead end and out again is one way to do that.
import ./checks
import ./routes { Crossing }
import ../venue { Venue }

// One time that she's on a floor. She turns on it unless she crosses it in a straight line.
pub data Pass { floor: Text, is_turn: Bool }

// Her pass over the floor that `next` starts from. `arrival` is none at the start of a route.
pub fn Pass.before(venue: Venue, arrival: read Crossing?, next: Crossing) -> Pass {
  is_straight =
    arrival is some(last) and checks.is_straight(venue.places[last.to], last.passage, next.passage)
  Pass { floor: next.from, is_turn: not is_straight }
}

pub fn Pass.doubles_back_on(self, earlier: Pass) -> Bool {
  @floor == earlier.floor and (@is_turn or earlier.is_turn)
}

// Lists the floors that a route doubles back on. It's empty for a real way.
pub fn floors_along(venue: Venue, route: [Crossing]) -> List<Text> {
  var latest = Map<Text, Pass>(), floors = List<Text>()
  for count in 0..route.size + 1 {
    pass = pass_after(venue, route, count)
    if latest.get(pass.floor) is some(earlier) and pass.doubles_back_on(earlier) {
      floors.push(pass.floor)
    }

    latest[pass.floor] = pass
  }

  floors
}

fn pass_after(venue: Venue, route: [Crossing], count: Int) -> Pass {
  if count == route.size { return Pass { floor: route[count - 1].to, is_turn: true } }
  Pass.before(venue, route.get(count - 1), route[count])
}
