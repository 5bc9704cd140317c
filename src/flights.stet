// Which steps are in a row, in the terms that the claims use. Like promises.stet, none of this
// runs.
import ./effort
import ../findings { Verdict }
import ./promises { limit }
import ./reasons { heights_of }
import ../traveller { Direction, Limit, Traveller }
import ./trips { Crossing, Trip }
import ../venue { Step, Venue }

// The recorded steps that go under her wheels. On a ramp there are none.
pub spec fn steps_taken(venue: Venue, crossing: Crossing) -> [Step] {
  steps = venue.passages.get(crossing.passage)?.steps_mm else return []
  if crossing.by_ramp { [] } else { steps }
}

pub spec fn takes_steps(venue: Venue, crossing: Crossing) -> Bool {
  steps_taken(venue, crossing).size > 0
}

// The heights of the steps that she goes up in a crossing, or of those that she goes down.
pub spec fn heights(venue: Venue, crossing: Crossing, direction: Direction) -> [Int] {
  heights_of(steps_taken(venue, crossing), goes_as_recorded(venue, crossing) == (direction == :up))
}

// She starts from the passage's `from`, whichever way she faces.
pub spec fn goes_as_recorded(venue: Venue, crossing: Crossing) -> Bool {
  venue.passages.get(crossing.passage)?.from == crossing.from
}

// Her chair can't rest there. That's never said of a landing that's unmeasured.
pub spec fn is_short(her: Traveller, venue: Venue, landing: Text) -> Bool {
  venue.places.get(landing)?.space_mm is some(space) and space < her.chair.length_mm
}

pub spec fn leaves_her_in_flight(her: Traveller, venue: Venue, crossing: Crossing) -> Bool {
  takes_steps(venue, crossing) and is_short(her, venue, crossing.to)
}

// She takes some steps to a short landing, and goes straight back the way that she came.
pub spec fn turns_back(her: Traveller, venue: Venue, route: [Crossing]) -> Bool {
  any at in 1..route.size {
    route[at].passage == route[at - 1].passage and leaves_her_in_flight(her, venue, route[at - 1])
  }
}

// How many of a flight's steps have gone one way so far, and how many of them weren't tips.
pub spec data Tally { steps: Int = 0, untipped: Int = 0 }

pub spec fn Tally.after(self, more: [Int], alone: Limit) -> Tally {
  Tally {
    steps: @steps + more.size,
    untipped: @untipped + more.size - effort.tips_on_flight(self, more, alone),
  }
}

// The steps that are in a row with any that she takes next.
pub spec data Behind { up: Tally = Tally {}, down: Tally = Tally {} }

pub spec fn Behind.is_valid(self) -> Bool {
  @up.steps >= 0 and @up.untipped >= 0 and @down.steps >= 0 and @down.untipped >= 0
}

pub spec fn Behind.after(self, her: Traveller, venue: Venue, crossing: Crossing) -> Behind {
  claim if @is_valid() { result.is_valid() }

  if not leaves_her_in_flight(her, venue, crossing) { return Behind {} }
  Behind {
    up: @up.after(heights(venue, crossing, :up), her.alone.up),
    down: @down.after(heights(venue, crossing, :down), her.alone.down),
  }
}

// What's behind her after a route's first `count` crossings.
pub spec fn behind(her: Traveller, venue: Venue, route: [Crossing], count: Int) -> Behind {
  claim result.is_valid()

  if count <= 0 or count > route.size { return Behind {} }
  behind(her, venue, route, count - 1).after(her, venue, route[count - 1])
}

// Any more steps that she could take after `other`, she can take after these. In a direction that's
// exact, they pass her limits in the same passages too.
pub spec fn Behind.is_as_short_as(
  self,
  other: Behind,
  her: Traveller,
  is_exact_up: Bool,
  is_exact_down: Bool,
) -> Bool {
  @up.is_as_short_as(other.up, limit(her, true, :with_help), is_exact_up)
    and @down.is_as_short_as(other.down, limit(her, false, :with_help), is_exact_down)
}

spec fn Tally.is_as_short_as(self, other: Tally, most: Limit, is_exact: Bool) -> Bool {
  @steps == other.steps
    or (@steps < other.steps and not is_exact)
    or min(@steps, other.steps) > most.steps_in_a_row
}

// She could take these steps too.
pub spec fn Behind.can_add(
  self,
  her: Traveller,
  steps: [Step],
  is_as_recorded: Bool,
  outlook: Verdict,
) -> Bool {
  @up.steps + heights_of(steps, is_as_recorded).size <= limit(her, true, outlook).steps_in_a_row
    and @down.steps + heights_of(steps, not is_as_recorded).size
      <= limit(her, false, outlook).steps_in_a_row
}

// She could have taken the steps so far.
pub spec fn Behind.is_possible(self, her: Traveller, outlook: Verdict) -> Bool {
  outlook == :unsuitable
    or (@up.steps <= limit(her, true, outlook).steps_in_a_row
      and @down.steps <= limit(her, false, outlook).steps_in_a_row)
}

pub spec fn can_go_on(
  her: Traveller,
  venue: Venue,
  before: Behind,
  next: Crossing,
  outlook: Verdict,
) -> Bool {
  outlook == :unsuitable
    or before.can_add(her, steps_taken(venue, next), goes_as_recorded(venue, next), outlook)
}

// She takes steps in each of these crossings, with only short landings between them.
spec fn is_flight(her: Traveller, venue: Venue, route: [Crossing], first: Int, end: Int) -> Bool {
  0 <= first < end <= route.size
    and (every at in first..end { takes_steps(venue, route[at]) })
    and every at in first..end - 1 { is_short(her, venue, route[at].to) }
}

// No stretch of the route has more steps in a row than she can take, however it's divided.
pub spec fn has_no_long_flight(
  her: Traveller,
  venue: Venue,
  route: [Crossing],
  outlook: Verdict,
) -> Bool {
  opaque

  every end in 0..=route.size {
    every first in 0..end {
      every direction: Direction {
        if is_flight(her, venue, route, first, end) {
          route[first..end].sum(crossing => heights(venue, crossing, direction).size)
            <= limit(her, direction == :up, outlook).steps_in_a_row
        }
      }
    }
  }
}

// Counting from one crossing to the next, as a route does, misses no stretch of steps.
pub proof fn routes_have_no_long_flight(
  her: Traveller,
  venue: Venue,
  route: [Crossing],
  trip: Trip,
  outlook: Verdict,
) {
  require outlook != :unsuitable and promises.is_route(her, venue, route, trip, outlook)
  claim has_no_long_flight(her, venue, route, outlook)

  prove every end in 0..=route.size {
    every first in 0..end {
      every direction: Direction {
        if is_flight(her, venue, route, first, end) {
          route[first..end].sum(crossing => heights(venue, crossing, direction).size)
            <= limit(her, direction == :up, outlook).steps_in_a_row
        }
      }
    }
  } by {
    stretch_is_counted(her, venue, route, first, end, direction)
  }
}

proof fn stretch_is_counted(
  her: Traveller,
  venue: Venue,
  route: [Crossing],
  first: Int,
  end: Int,
  direction: Direction,
) {
  require is_flight(her, venue, route, first, end)

  spec before = behind(her, venue, route, end - 1)
  claim route[first..end].sum(crossing => heights(venue, crossing, direction).size)
    <= (if direction == :up { before.up.steps } else { before.down.steps })
      + heights(venue, route[end - 1], direction).size

  decreases end

  if end - 1 > first {
    stretch_is_counted(her, venue, route, first, end - 1, direction)
  }
}
