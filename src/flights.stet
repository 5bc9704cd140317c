// Which steps are in a row, in the terms that the claims use. Like promises.stet, none of this
// runs.
import ./effort
import ../findings { Verdict }
import ./promises { limit }
import ./reasons { heights_of }
import ./routes { Crossing }
import ../traveller { Direction, Limit, Traveller }
import ../venue { Step, Venue }

// The recorded steps that go under her wheels. On a ramp there are none.
pub spec fn steps_taken(venue: Venue, crossing: Crossing) -> [Step] {
  steps = venue.passages.get(crossing.passage)?.steps_mm else return []
  if crossing.by_ramp { [] } else { steps }
}

pub spec fn takes_steps(venue: Venue, crossing: Crossing) -> Bool {
  steps_taken(venue, crossing).size > 0
}

// The heights of the steps that she goes up in a crossing, or of those that she goes down.
pub spec fn heights(venue: Venue, crossing: Crossing, direction: Direction) -> [Int] {
  heights_of(steps_taken(venue, crossing), goes_forward(venue, crossing) == (direction == :up))
}

pub spec fn goes_forward(venue: Venue, crossing: Crossing) -> Bool {
  venue.passages.get(crossing.passage)?.from == crossing.from
}

// Her chair can't rest there. That's never said of a landing that's unmeasured.
pub spec fn is_short(her: Traveller, venue: Venue, landing: Text) -> Bool {
  venue.places.get(landing)?.space_mm is some(space) and space < her.chair.length_mm
}

pub spec fn leaves_her_in_flight(her: Traveller, venue: Venue, crossing: Crossing) -> Bool {
  takes_steps(venue, crossing) and is_short(her, venue, crossing.to)
}

// She takes some steps to a short landing, and goes straight back the way that she came.
pub spec fn turns_back(her: Traveller, venue: Venue, route: [Crossing]) -> Bool {
  any at in 1..route.size {
    route[at].passage == route[at - 1].passage and leaves_her_in_flight(her, venue, route[at - 1])
  }
}

// How many of a flight's steps have gone one way so far, and how many of them weren't tips.
pub spec data Tally { steps: Int = 0, untipped: Int = 0 }

spec fn Tally.after(self, more: [Int], alone: Limit) -> Tally {
  Tally {
    steps: @steps + more.size,
    untipped: @untipped + more.size - effort.tips_on_flight(self, more, alone),
  }
}

// The steps that are in a row with any that she takes next.
pub spec data Behind { up: Tally = Tally {}, down: Tally = Tally {} }

pub spec fn Behind.after(self, her: Traveller, venue: Venue, crossing: Crossing) -> Behind {
  if not leaves_her_in_flight(her, venue, crossing) { return Behind {} }
  Behind {
    up: @up.after(heights(venue, crossing, :up), her.alone.up),
    down: @down.after(heights(venue, crossing, :down), her.alone.down),
  }
}

// What's behind her after a route's first `count` crossings.
pub spec fn behind(her: Traveller, venue: Venue, route: [Crossing], count: Int) -> Behind {
  if count <= 0 or count > route.size { return Behind {} }
  behind(her, venue, route, count - 1).after(her, venue, route[count - 1])
}

// She could take these steps too.
pub spec fn Behind.can_add(
  self,
  her: Traveller,
  steps: [Step],
  is_forward: Bool,
  outlook: Verdict,
) -> Bool {
  @up.steps + heights_of(steps, is_forward).size <= limit(her, true, outlook).steps_in_a_row
    and @down.steps + heights_of(steps, not is_forward).size
      <= limit(her, false, outlook).steps_in_a_row
}

// She could have taken the steps so far.
pub spec fn Behind.is_possible(self, her: Traveller, outlook: Verdict) -> Bool {
  outlook == :unsuitable
    or (0 <= @up.steps <= limit(her, true, outlook).steps_in_a_row
      and 0 <= @down.steps <= limit(her, false, outlook).steps_in_a_row)
}

pub spec fn can_go_on(
  her: Traveller,
  venue: Venue,
  before: Behind,
  next: Crossing,
  outlook: Verdict,
) -> Bool {
  outlook == :unsuitable
    or before.can_add(her, steps_taken(venue, next), goes_forward(venue, next), outlook)
}

// She takes steps in each of these crossings, with only short landings between them.
spec fn is_flight(her: Traveller, venue: Venue, route: [Crossing], first: Int, end: Int) -> Bool {
  0 <= first < end <= route.size
    and (every at in first..end { takes_steps(venue, route[at]) })
    and every at in first..end - 1 { is_short(her, venue, route[at].to) }
}

// No stretch of the route has more steps in a row than she can take, however it's divided.
pub spec fn has_no_long_flight(
  her: Traveller,
  venue: Venue,
  route: [Crossing],
  outlook: Verdict,
) -> Bool {
  opaque

  every end in 0..=route.size {
    every first in 0..end {
      every direction: Direction {
        if is_flight(her, venue, route, first, end) {
          route[first..end].sum(crossing => heights(venue, crossing, direction).size)
            <= limit(her, direction == :up, outlook).steps_in_a_row
        }
      }
    }
  }
}
