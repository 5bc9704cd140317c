// What the answers mean, in the terms that the claims use. None of this runs, and it's kept apart
// from the code on purpose, so that one slip can't change both.
//
// `outlook` is what she counts on: nothing if it's :independent, help if it's :with_help, and also
// good news about all that's unmeasured if it's :unknown. If it's :unsuitable, she looks past
// every obstacle too, so that any unbroken list of recorded passages is a route. Only the functions
// that take a Venue are meant to be given that.
//
// A way through a passage `is_as_recorded` if it goes from the passage's `from` to its `to`. The
// words "forwards" and "backwards" are kept for the way that she faces.
import ../findings { Verdict }
import ./flights { behind, can_go_on }
import ./reversing { backed, can_back }
import ../traveller { Limit, Limits, Millimetres, Percent, Reversing, Traveller }
import ./trips { Crossing, Trip }
import ../venue { Passage, Place, Ramp, RampRun, Step, Venue }

pub spec fn fits(size: Millimetres?, needed: Int, outlook: Verdict) -> Bool {
  if size is some(measured) { measured >= needed } else { outlook == :unknown }
}

pub spec fn is_wide_enough(her: Traveller, size: Millimetres?, outlook: Verdict) -> Bool {
  fits(size, her.chair.width_mm + her.chair.spare_width_mm, outlook)
}

// Her limit for going up, or for going down.
pub spec fn limit(her: Traveller, is_up: Bool, outlook: Verdict) -> Limit {
  limits: Limits = if outlook != :independent and her.with_help is some(helped) {
    helped
  } else {
    her.alone
  }

  if is_up { limits.up } else { limits.down }
}

pub spec fn can_roll(
  her: Traveller,
  slope: Percent?,
  is_as_recorded: Bool,
  outlook: Verdict,
) -> Bool {
  measured = slope else return outlook == :unknown
  measured <= limit(her, is_as_recorded, outlook).slope_percent
    and -measured <= limit(her, not is_as_recorded, outlook).slope_percent
}

pub spec fn can_step(
  her: Traveller,
  steps: List<Step>?,
  is_as_recorded: Bool,
  outlook: Verdict,
) -> Bool {
  measured = steps else return outlook == :unknown
  on_rises = limit(her, is_as_recorded, outlook)
  on_drops = limit(her, not is_as_recorded, outlook)
  (every step in measured { -on_drops.step_mm <= step <= on_rises.step_mm })
    and measured.count(step => step > 0) <= on_rises.steps_in_a_row
    and measured.count(step => step < 0) <= on_drops.steps_in_a_row
}

spec fn rise(steps: [Step]) -> Int { steps.sum(step => Int(step)) }

pub spec fn rise_above_start(steps: [Step]) -> Bool {
  any count in 0..=steps.size { rise(steps[..count]) > 0 }
}

pub spec fn go_one_way(steps: [Step]) -> Bool {
  (every step in steps { step > 0 }) or every step in steps { step < 0 }
}

// The steepness of a measured hill that goes the same way as the steps, in hundredths of a percent.
pub spec fn added_hill(steps: [Step], hill: Percent?) -> Int {
  measured = hill else return 0
  if rise(steps) > 0 { return max(measured.units, 0) }
  if rise(steps) < 0 { max(-measured.units, 0) } else { 0 }
}

// A ramp's steepness in hundredths of a percent, rounded up.
spec fn hundredths(steps: [Step], run: RampRun, hill: Percent?) -> Int {
  (rise(steps).abs() * 10_000).ceil_div(run) + added_hill(steps, hill)
}

// The slope that's recorded, or else the one that the run gives, if a Percent can hold that. A
// run gives none over steps that go both up and down.
pub spec fn ramp_slope(ramp: Ramp, passage: Passage) -> Percent? {
  run = ramp.run_mm else return ramp.slope_percent
  measured = passage.steps_mm else return none
  size = hundredths(measured, run, passage.slope_percent)
  if not go_one_way(measured) or size > Int.max_value() { return none }
  Percent.units(if rise(measured) > 0 { size } else { -size })
}

// All that a ramp over these steps has to climb and descend.
spec fn total_height(steps: [Step]) -> Int {
  claim result >= 0

  steps.sum(step => Int(step).abs())
}

// A ramp's run, or else the least whole length that takes it over every step at its recorded slope.
// It's nothing if that's level, or if a measurement is missing.
pub spec fn ramp_length(ramp: Ramp, steps: List<Step>?) -> Int {
  opaque

  claim result >= 0
  claim if ramp.run_mm is some(length) { result == length }
  claim if ramp.run_mm is none
      and ramp.slope_percent is some(recorded)
      and recorded != 0
      and steps is some(under) {
    (result - 1) * recorded.units.abs()
      < total_height(under) * 10_000
      <= result * recorded.units.abs()
  }

  if ramp.run_mm is some(run) { return run }
  slope = ramp.slope_percent else return 0
  measured = steps else return 0
  if slope == 0 {
    0
  } else {
    (total_height(measured) * 10_000).ceil_div(slope.units.abs())
  }
}

// The ramp lies over a step that goes against its slope, as on a raised threshold.
pub spec fn goes_both_ways(ramp: Ramp, passage: Passage) -> Bool {
  passage.steps_mm is some(measured)
    and ramp_slope(ramp, passage) is some(slope)
    and any step in measured { (step > 0 and slope < 0) or (step < 0 and slope > 0) }
}

pub spec fn can_use_ramp(
  her: Traveller,
  ramp: Ramp,
  passage: Passage,
  is_as_recorded: Bool,
  outlook: Verdict,
) -> Bool {
  outlook != :independent
    and (passage.steps_mm is not none or outlook == :unknown)
    and is_wide_enough(her, ramp.width_mm, outlook)
    and can_roll(her, ramp_slope(ramp, passage), is_as_recorded, outlook)
    and (not goes_both_ways(ramp, passage)
      or can_roll(her, ramp_slope(ramp, passage), not is_as_recorded, outlook))
}

pub spec fn can_pass(
  her: Traveller,
  passage: Passage,
  is_as_recorded: Bool,
  ramp: Ramp?,
  outlook: Verdict,
) -> Bool {
  is_wide_enough(her, passage.width_mm, outlook)
    and can_roll(her, passage.slope_percent, is_as_recorded, outlook)
    and (passage.lift is not some(lift) or fits(lift.length_mm, her.chair.length_mm, outlook))
    and (not passage.needs_staff or outlook != :independent)
    and match ramp {
      some(laid) => can_use_ramp(her, laid, passage, is_as_recorded, outlook)
      none => can_step(her, passage.steps_mm, is_as_recorded, outlook)
    }
}

// What's known of how far she backs in a passage: its distance, or the length of a ramp that she
// takes if that's more.
pub spec fn backing_length(passage: Passage, by_ramp: Bool) -> Int {
  claim result >= 0

  distance = Int(passage.distance_mm else 0)
  if not by_ramp { return distance }
  ramp = passage.staff_ramp else return distance
  max(distance, ramp_length(ramp, passage.steps_mm))
}

// What more it takes to go through a passage backwards, once she has `backed` so far.
pub spec fn can_reverse(
  limits: Reversing,
  passage: Passage,
  by_ramp: Bool,
  backed: Int,
  outlook: Verdict,
) -> Bool {
  (passage.distance_mm is not none or outlook == :unknown)
    and backed + backing_length(passage, by_ramp) <= limits.distance_mm
    and (by_ramp
      or passage.steps_mm is not some(steps)
      or every step in steps { -limits.step_mm <= step <= limits.step_mm })
}

pub spec fn holds_chair(her: Traveller, place: Place, outlook: Verdict) -> Bool {
  fits(place.space_mm, her.chair.length_mm, outlook)
    and is_wide_enough(her, place.space_mm, outlook)
}

pub spec fn can_turn(her: Traveller, place: Place, outlook: Verdict) -> Bool {
  fits(place.space_mm, her.chair.turning_circle_mm, outlook)
    and is_wide_enough(her, place.space_mm, outlook)
}

pub spec fn is_straight(place: Place, way_in: Text, way_out: Text) -> Bool {
  way_in != way_out
    and (place.in_line.has((way_in, way_out)) or place.in_line.has((way_out, way_in)))
}

pub spec fn can_get_across(
  her: Traveller,
  place: Place,
  way_in: Text,
  way_out: Text,
  outlook: Verdict,
) -> Bool {
  can_turn(her, place, outlook)
    or (is_straight(place, way_in, way_out) and is_wide_enough(her, place.space_mm, outlook))
}

pub spec fn is_recorded(venue: Venue, crossing: Crossing) -> Bool {
  venue.passages.get(crossing.passage) is some(passage) and is_way_through(passage, crossing)
}

// The passage joins these places, it may be taken this way, and any ramp that's used exists.
pub spec fn is_way_through(passage: Passage, crossing: Crossing) -> Bool {
  is_as_recorded = crossing.from == passage.from and crossing.to == passage.to
  is_other_way = crossing.from == passage.to and crossing.to == passage.from
  (is_as_recorded or (is_other_way and not passage.one_way))
    and (not crossing.by_ramp or passage.staff_ramp is not none)
}

pub spec fn can_cross(her: Traveller, venue: Venue, crossing: Crossing, outlook: Verdict) -> Bool {
  passage = venue.passages.get(crossing.passage) else return false
  ramp = if crossing.by_ramp { passage.staff_ramp } else { none }
  is_recorded(venue, crossing)
    and (outlook == :unsuitable
      or can_pass(her, passage, crossing.from == passage.from, ramp, outlook))
}

pub spec fn can_follow(
  her: Traveller,
  venue: Venue,
  arrival: Crossing,
  next: Crossing,
  outlook: Verdict,
) -> Bool {
  place = venue.places.get(arrival.to) else return false
  has_room = if reversing.ends_between(arrival, next) {
    can_turn(her, place, outlook)
  } else {
    can_get_across(her, place, arrival.passage, next.passage, outlook)
  }

  arrival.to == next.from
    and (not next.backwards or reversing.goes_on(her, venue, arrival, next))
    and (outlook == :unsuitable or has_room)
}

pub spec fn can_stop(her: Traveller, venue: Venue, name: Text, outlook: Verdict) -> Bool {
  venue.places.get(name) is some(place)
    and (outlook == :unsuitable or can_turn(her, place, outlook))
}

// She has room at one end of a route: to turn, or just for her chair if she `backs_out` of it.
pub spec fn can_be_in(
  her: Traveller,
  venue: Venue,
  name: Text,
  backs_out: Bool,
  outlook: Verdict,
) -> Bool {
  if not backs_out { return can_stop(her, venue, name, outlook) }
  venue.places.get(name) is some(place)
    and (outlook == :unsuitable or holds_chair(her, place, outlook))
}

// An unbroken list of recorded passages that she can take, with the room that she needs at both
// ends. It only begins backwards if the trip allows that.
pub spec fn is_route(
  her: Traveller,
  venue: Venue,
  route: [Crossing],
  trip: Trip,
  outlook: Verdict,
) -> Bool {
  route.size > 0
    and route[0].from == trip.from
    and route[route.size - 1].to == trip.to
    and reversing.is_allowed(her, venue, trip)
    and can_be_in(her, venue, trip.from, route[0].backwards, outlook)
    and can_be_in(her, venue, trip.to, reversing.drives_in(trip, route[route.size - 1]), outlook)
    and (every crossing in route { trip.may_back_out or not crossing.backwards })
    and (every at in 0..route.size {
      can_back(her, venue, backed(venue, route, at), route[at], outlook)
    })
    and (every crossing in route { can_cross(her, venue, crossing, outlook) })
    and (every at in 0..route.size {
      can_go_on(her, venue, behind(her, venue, route, at), route[at], outlook)
    })
    and every at in 1..route.size { can_follow(her, venue, route[at - 1], route[at], outlook) }
}

pub spec fn has_no_route(her: Traveller, venue: Venue, trip: Trip, outlook: Verdict) -> Bool {
  every route: List<Crossing> { not is_route(her, venue, route, trip, outlook) }
}

// No route deserves a better verdict, and unless it's unsuitable, some route deserves this one.
pub spec fn is_fair(her: Traveller, venue: Venue, trip: Trip, verdict: Verdict) -> Bool {
  match verdict {
    :independent => not has_no_route(her, venue, trip, :independent)
    :with_help => has_no_route(her, venue, trip, :independent)
      and not has_no_route(her, venue, trip, :with_help)
    :unknown => has_no_route(her, venue, trip, :independent)
      and has_no_route(her, venue, trip, :with_help)
      and not has_no_route(her, venue, trip, :unknown)
    :unsuitable => every outlook: Verdict {
      outlook == :unsuitable or has_no_route(her, venue, trip, outlook)
    }
  }
}

// Each passage joins two of the places, each ramp could be real, and each pair in line is two of
// its place's passages.
pub spec fn is_consistent(venue: Venue) -> Bool {
  (every _, passage in venue.passages {
    venue.places.has(passage.from) and venue.places.has(passage.to) and passage.from != passage.to
  })
    and (every _, passage in venue.passages {
      ramp_could_be_real(passage) and run_is_usable(passage)
    })
    and every name, place in venue.places {
      every pair in place.in_line {
        pair.0 != pair.1 and touches(venue, pair.0, name) and touches(venue, pair.1, name)
      }
    }
}

// A level ramp ends as high as it starts, and has nothing higher under it. Any other recorded slope
// could fit, with the right run.
pub spec fn ramp_could_be_real(passage: Passage) -> Bool {
  steps = passage.steps_mm else return true
  passage.staff_ramp?.slope_percent != 0 or (rise(steps) == 0 and not rise_above_start(steps))
}

// A run stands in place of a slope, and any that it gives is one that a Percent can hold.
pub spec fn run_is_usable(passage: Passage) -> Bool {
  ramp = passage.staff_ramp else return true
  ramp.run_mm is none or (ramp.slope_percent is none and not slope_is_too_large(ramp, passage))
}

pub spec fn slope_is_too_large(ramp: Ramp, passage: Passage) -> Bool {
  ramp.run_mm is some(run)
    and passage.steps_mm is some(steps)
    and go_one_way(steps)
    and hundredths(steps, run, passage.slope_percent) > Int.max_value()
}

pub spec fn touches(venue: Venue, name: Text, place: Text) -> Bool {
  venue.passages.get(name) is some(passage) and (passage.from == place or passage.to == place)
}

// There are two or more stops, all recorded, and none comes straight after itself.
pub spec fn is_visit(venue: Venue, stops: [Text]) -> Bool {
  stops.size >= 2
    and stops[0] != stops[stops.size - 1]
    and (every stop in stops { venue.places.has(stop) })
    and every at in 1..stops.size { stops[at - 1] != stops[at] }
}
