// What makes one route easier than another, in the terms that the claims use. Like promises.stet,
// none of this runs. It's only meant for routes that she can take, alone or with help.
import ../findings { Verdict }
import ./flights { Behind, Tally, behind }
import ./promises { can_roll, goes_both_ways, is_route, ramp_slope }
import ./reasons { heights_of }
import ../traveller { Limit, Percent, Traveller }
import ./trips { Crossing, Trip }
import ../venue { Passage, Ramp, Step, Venue }

pub spec data Effort { tips: Int = 0, requests: Int = 0, passages: Int = 0 }

pub spec fn Effort.is_at_most(self, other: Effort) -> Bool {
  if @tips != other.tips { return @tips < other.tips }
  if @requests != other.requests { return @requests < other.requests }
  @passages <= other.passages
}

// She's tipped over each step that's too high for her alone, or is in a flight that's too long. If
// these steps make it too long, that goes for the ones before them too.
pub spec fn tips_on_flight(before: Tally, more: [Int], alone: Limit) -> Int {
  is_too_long = before.steps + more.size > alone.steps_in_a_row
  more.count(height => height > alone.step_mm or is_too_long)
    + if is_too_long { before.untipped } else { 0 }
}

pub spec fn tips(her: Traveller, venue: Venue, before: Behind, crossing: Crossing) -> Int {
  opaque

  claim if before.is_valid() { result >= 0 }
  claim if before == Behind {} and requests(her, venue, before, crossing) == 0 { result == 0 }

  tips_on_flight(before.up, flights.heights(venue, crossing, :up), her.alone.up)
    + tips_on_flight(before.down, flights.heights(venue, crossing, :down), her.alone.down)
}

spec fn one_if(condition: Bool) -> Int {
  if condition { 1 } else { 0 }
}

pub spec fn requests_on_slope(her: Traveller, slope: Percent?, is_as_recorded: Bool) -> Int {
  one_if(not can_roll(her, slope, is_as_recorded, :independent))
}

// She asks once in each passage with a high step, and once in each flight that's too long.
pub spec fn requests_on_flight(before: Tally, more: [Int], alone: Limit) -> Int {
  one_if(any height in more { height > alone.step_mm })
    + one_if(before.steps <= alone.steps_in_a_row < before.steps + more.size)
}

pub spec fn requests_on_steps(
  her: Traveller,
  before: Behind,
  steps: List<Step>?,
  is_as_recorded: Bool,
) -> Int {
  measured = steps else return 0
  requests_on_flight(before.up, heights_of(measured, is_as_recorded), her.alone.up)
    + requests_on_flight(before.down, heights_of(measured, not is_as_recorded), her.alone.down)
}

// She asks for the ramp itself, and for a push on each side of it that's too steep.
pub spec fn requests_on_ramp(
  her: Traveller,
  ramp: Ramp,
  passage: Passage,
  is_as_recorded: Bool,
) -> Int {
  far_side = if goes_both_ways(ramp, passage) {
    requests_on_slope(her, ramp_slope(ramp, passage), not is_as_recorded)
  } else {
    0
  }

  1 + requests_on_slope(her, ramp_slope(ramp, passage), is_as_recorded) + far_side
}

pub spec fn requests_in_passage(
  her: Traveller,
  before: Behind,
  passage: Passage,
  is_as_recorded: Bool,
  ramp: Ramp?,
) -> Int {
  one_if(passage.needs_staff)
    + requests_on_slope(her, passage.slope_percent, is_as_recorded)
    + match ramp {
      some(laid) => requests_on_ramp(her, laid, passage, is_as_recorded)
      none => requests_on_steps(her, before, passage.steps_mm, is_as_recorded)
    }
}

pub spec fn requests(her: Traveller, venue: Venue, before: Behind, crossing: Crossing) -> Int {
  opaque

  claim result >= 0

  passage = venue.passages.get(crossing.passage) else return 0
  ramp = if crossing.by_ramp { passage.staff_ramp } else { none }
  requests_in_passage(her, before, passage, crossing.from == passage.from, ramp)
}

pub spec fn Effort.after(
  self,
  her: Traveller,
  venue: Venue,
  before: Behind,
  crossing: Crossing,
) -> Effort {
  Effort {
    tips: @tips + tips(her, venue, before, crossing),
    requests: @requests + requests(her, venue, before, crossing),
    passages: @passages + 1,
  }
}

// The effort of a route's first `count` crossings.
pub spec fn so_far(her: Traveller, venue: Venue, route: [Crossing], count: Int) -> Effort {
  if count <= 0 or count > route.size { return Effort {} }
  before = behind(her, venue, route, count - 1)
  so_far(her, venue, route, count - 1).after(her, venue, before, route[count - 1])
}

// No route that deserves this verdict is easier.
pub spec fn is_easiest(
  her: Traveller,
  venue: Venue,
  route: [Crossing],
  trip: Trip,
  verdict: Verdict,
) -> Bool {
  opaque

  every other: List<Crossing> {
    if is_route(her, venue, other, trip, verdict) {
      so_far(her, venue, route, route.size).is_at_most(so_far(her, venue, other, other.size))
    }
  }
}

// She's never sent over a step that's too high for her alone, if there's a route with no steps to
// take. This is worded without the counts above, so a slip in them wouldn't get past it.
pub proof fn never_tipped_needlessly(
  her: Traveller,
  venue: Venue,
  route: [Crossing],
  trip: Trip,
  verdict: Verdict,
) {
  require is_easiest(her, venue, route, trip, verdict)
  require any other: List<Crossing> {
    is_route(her, venue, other, trip, verdict) and is_step_free(venue, other)
  }

  claim every crossing in route { has_no_high_step(her, venue, crossing) }

  prove every other: List<Crossing> {
    if is_step_free(venue, other) { so_far(her, venue, other, other.size).tips == 0 }
  } by {
    prove every at in 0..other.size { tips_at(her, venue, other, at) == 0 }
  }

  tips_add_up(her, venue, route, route.size)
  prove every at in 0..route.size { has_no_high_step(her, venue, route[at]) } by {
    high_steps_are_tips(her, venue, behind(her, venue, route, at), route[at])
  }
}

spec fn is_step_free(venue: Venue, route: [Crossing]) -> Bool {
  every crossing in route {
    crossing.by_ramp
      or (venue.passages.get(crossing.passage)?.steps_mm is some(steps) and steps.is_empty())
  }
}

spec fn has_no_high_step(her: Traveller, venue: Venue, crossing: Crossing) -> Bool {
  steps = venue.passages.get(crossing.passage)?.steps_mm else return true
  crossing.by_ramp or every step in steps {
    Int(step).abs() <= max(her.alone.up.step_mm, her.alone.down.step_mm)
  }
}

spec fn tips_at(her: Traveller, venue: Venue, route: [Crossing], at: Int) -> Int {
  crossing = route.get(at) else return 0
  tips(her, venue, behind(her, venue, route, at), crossing)
}

proof fn high_steps_are_tips(her: Traveller, venue: Venue, before: Behind, crossing: Crossing) {
  require before.is_valid()
  claim if tips(her, venue, before, crossing) == 0 { has_no_high_step(her, venue, crossing) }
}

proof fn tips_add_up(her: Traveller, venue: Venue, route: [Crossing], count: Int) {
  require 0 <= count <= route.size

  spec total = so_far(her, venue, route, count).tips
  claim total >= 0 and (total == 0) == every at in 0..count { tips_at(her, venue, route, at) == 0 }
}

// Dividing a flight into passages doesn't change how often she's tipped.
pub proof fn tips_ignore_dividing(before: Tally, first: [Int], second: [Int], alone: Limit) {
  claim tips_on_flight(before, first + second, alone)
    == tips_on_flight(before, first, alone)
      + tips_on_flight(before.after(first, alone), second, alone)
}
