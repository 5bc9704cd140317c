// What makes one route easier than another, in the terms that the claims use. Like promises.stet,
// none of this runs. It's only meant for routes that she can take, alone or with help.
import ../findings { Verdict }
import ./promises { can_roll, goes_both_ways, is_route }
import ./reasons { heights_of }
import ./routes { Crossing }
import ../traveller { Limit, Traveller }
import ../venue { Passage, Ramp, Slope, Step, Venue }

pub spec data Effort { tips: Int = 0, requests: Int = 0, passages: Int = 0 }

pub spec fn Effort.is_at_most(self, other: Effort) -> Bool {
  if @tips != other.tips { return @tips < other.tips }
  if @requests != other.requests { return @requests < other.requests }
  @passages <= other.passages
}

// She's tipped over each step that's too high for her alone, or is in a flight that's too long.
pub spec fn tips_on_flight(heights: [Int], alone: Limit) -> Int {
  claim if requests_on_flight(heights, alone) == 0 { result == 0 }

  heights.count(height => height > alone.step_mm or heights.size > alone.steps_in_a_row)
}

pub spec fn tips_on_steps(her: Traveller, steps: List<Step>?, is_forward: Bool) -> Int {
  measured = steps else return 0
  tips_on_flight(heights_of(measured, is_forward), her.alone.up)
    + tips_on_flight(heights_of(measured, not is_forward), her.alone.down)
}

pub spec fn tips(her: Traveller, venue: Venue, crossing: Crossing) -> Int {
  opaque

  claim result >= 0
  claim if requests(her, venue, crossing) == 0 { result == 0 }

  passage = venue.passages.get(crossing.passage) else return 0
  if crossing.by_ramp { return 0 }
  tips_on_steps(her, passage.steps_mm, crossing.from == passage.from)
}

spec fn one_if(condition: Bool) -> Int {
  if condition { 1 } else { 0 }
}

pub spec fn requests_on_slope(her: Traveller, slope: Slope?, is_forward: Bool) -> Int {
  one_if(not can_roll(her, slope, is_forward, :independent))
}

pub spec fn requests_on_flight(heights: [Int], alone: Limit) -> Int {
  one_if(any height in heights { height > alone.step_mm })
    + one_if(heights.size > alone.steps_in_a_row)
}

pub spec fn requests_on_steps(her: Traveller, steps: List<Step>?, is_forward: Bool) -> Int {
  measured = steps else return 0
  requests_on_flight(heights_of(measured, is_forward), her.alone.up)
    + requests_on_flight(heights_of(measured, not is_forward), her.alone.down)
}

// She asks for the ramp itself, and for a push on each side of it that's too steep.
pub spec fn requests_on_ramp(
  her: Traveller,
  ramp: Ramp,
  steps: List<Step>?,
  is_forward: Bool,
) -> Int {
  far_side = if goes_both_ways(ramp, steps) {
    requests_on_slope(her, ramp.slope_percent, not is_forward)
  } else {
    0
  }

  1 + requests_on_slope(her, ramp.slope_percent, is_forward) + far_side
}

pub spec fn requests_in_passage(
  her: Traveller,
  passage: Passage,
  is_forward: Bool,
  ramp: Ramp?,
) -> Int {
  one_if(passage.needs_staff)
    + requests_on_slope(her, passage.slope_percent, is_forward)
    + match ramp {
      some(laid) => requests_on_ramp(her, laid, passage.steps_mm, is_forward)
      none => requests_on_steps(her, passage.steps_mm, is_forward)
    }
}

pub spec fn requests(her: Traveller, venue: Venue, crossing: Crossing) -> Int {
  opaque

  claim result >= 0

  passage = venue.passages.get(crossing.passage) else return 0
  ramp = if crossing.by_ramp { passage.staff_ramp } else { none }
  requests_in_passage(her, passage, crossing.from == passage.from, ramp)
}

pub spec fn Effort.after(self, her: Traveller, venue: Venue, crossing: Crossing) -> Effort {
  Effort {
    tips: @tips + tips(her, venue, crossing),
    requests: @requests + requests(her, venue, crossing),
    passages: @passages + 1,
  }
}

// The effort of a route's first `count` crossings.
pub spec fn so_far(her: Traveller, venue: Venue, route: [Crossing], count: Int) -> Effort {
  if count <= 0 or count > route.size { return Effort {} }
  so_far(her, venue, route, count - 1).after(her, venue, route[count - 1])
}

// No route that deserves this verdict is easier.
pub spec fn is_easiest(
  her: Traveller,
  venue: Venue,
  route: [Crossing],
  from: Text,
  to: Text,
  verdict: Verdict,
) -> Bool {
  opaque

  every other: List<Crossing> {
    if is_route(her, venue, other, from, to, verdict) {
      so_far(her, venue, route, route.size).is_at_most(so_far(her, venue, other, other.size))
    }
  }
}

// She's never sent over a step that's too high for her alone, if there's a route with no steps to
// take. This is worded without the counts above, so a slip in them wouldn't get past it.
pub proof fn never_tipped_needlessly(
  her: Traveller,
  venue: Venue,
  route: [Crossing],
  from: Text,
  to: Text,
  verdict: Verdict,
) {
  require is_easiest(her, venue, route, from, to, verdict)
  require any other: List<Crossing> {
    is_route(her, venue, other, from, to, verdict) and is_step_free(venue, other)
  }

  claim every crossing in route { has_no_high_step(her, venue, crossing) }

  prove every other: List<Crossing> {
    if is_step_free(venue, other) { so_far(her, venue, other, other.size).tips == 0 }
  } by {
    prove every crossing in other { tips(her, venue, crossing) == 0 }
  }

  tips_add_up(her, venue, route, route.size)
  prove every crossing in route { has_no_high_step(her, venue, crossing) } by {
    high_steps_are_tips(her, venue, crossing)
  }
}

spec fn is_step_free(venue: Venue, route: [Crossing]) -> Bool {
  every crossing in route {
    crossing.by_ramp
      or (venue.passages.get(crossing.passage)?.steps_mm is some(steps) and steps.is_empty())
  }
}

spec fn has_no_high_step(her: Traveller, venue: Venue, crossing: Crossing) -> Bool {
  steps = venue.passages.get(crossing.passage)?.steps_mm else return true
  crossing.by_ramp or every step in steps {
    Int(step).abs() <= max(her.alone.up.step_mm, her.alone.down.step_mm)
  }
}

proof fn high_steps_are_tips(her: Traveller, venue: Venue, crossing: Crossing) {
  claim if tips(her, venue, crossing) == 0 { has_no_high_step(her, venue, crossing) }
}

proof fn tips_add_up(her: Traveller, venue: Venue, route: [Crossing], count: Int) {
  require 0 <= count <= route.size

  spec total = so_far(her, venue, route, count).tips
  claim total >= 0 and (total == 0) == every at in 0..count { tips(her, venue, route[at]) == 0 }
}
