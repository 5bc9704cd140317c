// Which steps are in a row, in the terms that the claims use. Like promises.stet, none of this runs.
import ../findings { Verdict }
import ./promises { limit }
import ./reasons
import ./routes { Crossing }
import ../traveller { Direction, Traveller }
import ../venue { Step, Venue }

// The recorded steps that go under her wheels. On a ramp there are none.
pub spec fn steps_taken(venue: Venue, crossing: Crossing) -> [Step] {
  steps = venue.passages.get(crossing.passage)?.steps_mm else return []
  if crossing.by_ramp { [] } else { steps }
}

// The heights of the steps that she goes up in a crossing, or of those that she goes down.
pub spec fn heights(venue: Venue, crossing: Crossing, direction: Direction) -> [Int] {
  is_forward = venue.passages.get(crossing.passage)?.from == crossing.from
  reasons.heights_of(steps_taken(venue, crossing), is_forward == (direction == :up))
}

// Her chair can't rest there. That's never said of a landing that's unmeasured.
pub spec fn is_short(her: Traveller, venue: Venue, landing: Text) -> Bool {
  venue.places.get(landing)?.space_mm is some(space) and space < her.chair.length_mm
}

// She takes steps in each of these crossings, with only short landings between them.
spec fn is_flight(her: Traveller, venue: Venue, route: [Crossing], first: Int, end: Int) -> Bool {
  0 <= first < end <= route.size
    and (every at in first..end { steps_taken(venue, route[at]).size > 0 })
    and every at in first..end - 1 { is_short(her, venue, route[at].to) }
}

// No stretch of the route has more steps in a row than she can take, however it's divided.
pub spec fn has_no_long_flight(
  her: Traveller,
  venue: Venue,
  route: [Crossing],
  outlook: Verdict,
) -> Bool {
  opaque

  every end in 0..=route.size {
    every first in 0..end {
      every direction: Direction {
        if is_flight(her, venue, route, first, end) {
          route[first..end].sum(crossing => heights(venue, crossing, direction).size)
            <= limit(her, direction == :up, outlook).steps_in_a_row
        }
      }
    }
  }
}
