// Tells a real way from one that doubles back, by coming more than once to a floor that it turns
// on. Going into a dead end and out again is one way to do that.
import ./checks
import ./reasons { floor_at, turns_at }
import ./trips { Crossing }
import ../venue { Venue }

// One time that she's on a floor. She turns on it unless she crosses it in a straight line, and her
// backing doesn't end there.
pub data Pass { floor: Text, is_turn: Bool }

pub spec fn is_pass_at(pass: Pass, venue: Venue, route: [Crossing], count: Int) -> Bool {
  floor_at(route, count) == pass.floor and turns_at(venue, route, count) == pass.is_turn
}

// She made each of these passes before the route's crossing at `end`.
pub spec fn were_made(passes: [Pass], venue: Venue, route: [Crossing], end: Int) -> Bool {
  every pass in passes {
    any count in 0..end { is_pass_at(pass, venue, route, count) }
  }
}

pub spec fn pass_before(venue: Venue, arrival: Crossing?, next: Crossing) -> Pass {
  is_straight = arrival is some(last) and reasons.goes_straight(venue, last, next)
  Pass { floor: next.from, is_turn: not is_straight }
}

// Her pass over the floor that `next` starts from. `arrival` is none at the start of a route.
pub fn Pass.before(venue: Venue, arrival: read Crossing?, next: Crossing) -> Pass {
  claim result == pass_before(venue, arrival, next)

  is_straight = arrival is some(last)
    and (next.backwards or not last.backwards)
    and checks.is_straight(venue.places[last.to], last.passage, next.passage)
  Pass { floor: next.from, is_turn: not is_straight }
}

pub fn Pass.doubles_back_on(self, earlier: Pass) -> Bool {
  @floor == earlier.floor and (@is_turn or earlier.is_turn)
}

// Lists the floors that a route doubles back on. It's empty for a real way.
pub fn floors_along(venue: Venue, route: [Crossing]) -> List<Text> {
  proved require every at in 1..route.size { route[at - 1].to == route[at].from }
  claim if result.is_empty() { reasons.is_real_way(venue, route) }

  var latest = Map<Text, Pass>(), floors = List<Text>()
  for count in 0..route.size + 1 {
    invariant if floors.is_empty() {
      every done in 0..count {
        floor_at(route, done) is some(floor)
          and latest.get(floor) is some(pass)
          and is_pass_at(pass, venue, route, done)
      }
    }

    invariant if floors.is_empty() {
      every again in 0..count {
        every first in 0..again {
          floor_at(route, first) != floor_at(route, again)
            or not (turns_at(venue, route, first) or turns_at(venue, route, again))
        }
      }
    }

    pass = pass_after(venue, route, count)
    if latest.get(pass.floor) is some(earlier) and pass.doubles_back_on(earlier) {
      floors.push(pass.floor)
    }

    latest[pass.floor] = pass
  }

  floors
}

fn pass_after(venue: Venue, route: [Crossing], count: Int) -> Pass {
  proved require every at in 1..route.size { route[at - 1].to == route[at].from }
  claim is_pass_at(result, venue, route, count)

  if count == route.size { return Pass { floor: route[count - 1].to, is_turn: true } }
  Pass.before(venue, route.get(count - 1), route[count])
}
