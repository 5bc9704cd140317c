// What makes a finding true of a venue, in the terms that the claims use. Like promises.stet, none
// of this runs, and it's kept apart from the code on purpose.
//
// Each function says whether she runs into exactly this finding: at this place, with this
// measurement, direction and limit, and with this verdict.
import ../findings { Finding, Gap, Surface, Verdict }
import ./flights { Behind, behind, is_short, takes_steps }
import ./promises { limit, ramp_slope }
import ./reversing { backed }
import ../traveller { Direction, Limit, Millimetres, Percent, Reversing, Traveller }
import ./trips { Crossing, Trip }
import ../venue { Passage, Place, Ramp, Step, Venue }

pub spec fn in_gap(gap: Gap, size: Millimetres?, needed: Int, finding: Finding) -> Bool {
  match finding.issue {
    :too_small(named, measured, quoted) => named == gap
      and quoted == needed
      and size == measured
      and measured < needed
      and finding.verdict == :unsuitable
    :gap_unmeasured(named, quoted) =>
      named == gap and quoted == needed and size is none and finding.verdict == :unknown
    else => false
  }
}

// A request for help quotes her limit alone, and an obstacle quotes the most that she can take.
spec fn quoted_limit(her: Traveller, direction: Direction, verdict: Verdict) -> Limit {
  limit(her, direction == :up, if verdict == :with_help { :independent } else { :with_help })
}

spec fn utmost(her: Traveller, direction: Direction) -> Limit {
  limit(her, direction == :up, :with_help)
}

spec fn severity(would_help_do: Bool) -> Verdict {
  if would_help_do { :with_help } else { :unsuitable }
}

pub spec fn on_slope(
  her: Traveller,
  surface: Surface,
  slope: Percent?,
  is_as_recorded: Bool,
  finding: Finding,
) -> Bool {
  match finding.issue {
    :steep(named, direction, steepness, quoted) => named == surface
      and slope is some(measured)
      and steepness == (if (direction == :up) == is_as_recorded { measured } else { -measured })
      and quoted == quoted_limit(her, direction, finding.verdict).slope_percent
      and steepness > quoted
      and finding.verdict == severity(steepness <= utmost(her, direction).slope_percent)
    :slope_unmeasured(named) => named == surface and slope is none and finding.verdict == :unknown
    else => false
  }
}

// The heights of a passage's steps that are recorded as positive, or else of those that are
// negative.
pub spec fn heights_of(steps: [Step], is_positive: Bool) -> [Int] {
  if is_positive {
    steps.filter(step => step > 0).map(step => Int(step))
  } else {
    steps.filter(step => step < 0).map(step => -Int(step))
  }
}

// Of a passage's steps that go one way, only the highest is named.
pub spec fn on_heights(
  her: Traveller,
  heights: [Int],
  direction: Direction,
  finding: Finding,
) -> Bool {
  finding.issue is :high_step(named, highest, quoted)
    and named == direction
    and heights.has(highest)
    and (every height in heights { height <= highest })
    and quoted == quoted_limit(her, direction, finding.verdict).step_mm
    and highest > quoted
    and finding.verdict == severity(highest <= utmost(her, direction).step_mm)
}

// Her count passes a limit on steps in a row, as she adds `more` to those `before` them.
pub spec fn on_counting(
  her: Traveller,
  before: Int,
  more: Int,
  direction: Direction,
  finding: Finding,
) -> Bool {
  finding.issue is :many_steps(named, count, quoted) | :long_flight(named, count, quoted)
    and (finding.issue is :many_steps(..)) == (before == 0)
    and named == direction
    and count == before + more
    and quoted == quoted_limit(her, direction, finding.verdict).steps_in_a_row
    and before <= quoted < count
    and finding.verdict == severity(count <= utmost(her, direction).steps_in_a_row)
}

pub spec fn on_adding(
  her: Traveller,
  before: Behind,
  steps: [Step],
  is_as_recorded: Bool,
  finding: Finding,
) -> Bool {
  on_counting(her, before.up.steps, heights_of(steps, is_as_recorded).size, :up, finding)
    or on_counting(
      her,
      before.down.steps,
      heights_of(steps, not is_as_recorded).size,
      :down,
      finding,
    )
}

// The question goes the way that she has to record its answer.
spec fn asks_about_steps(passage: Passage, finding: Finding) -> Bool {
  finding.issue is :steps_unmeasured(from, to)
    and from == passage.from
    and to == passage.to
    and finding.verdict == :unknown
}

pub spec fn on_steps(
  her: Traveller,
  passage: Passage,
  is_as_recorded: Bool,
  finding: Finding,
) -> Bool {
  measured = passage.steps_mm else return asks_about_steps(passage, finding)
  on_heights(her, heights_of(measured, is_as_recorded), :up, finding)
    or on_heights(her, heights_of(measured, not is_as_recorded), :down, finding)
}

pub spec fn on_ramp(
  her: Traveller,
  ramp: Ramp,
  passage: Passage,
  is_as_recorded: Bool,
  finding: Finding,
) -> Bool {
  waits_for_steps = ramp.run_mm is not none and passage.steps_mm is none
  (finding.issue is :needs_ramp and finding.verdict == :with_help)
    or (passage.steps_mm is none and asks_about_steps(passage, finding))
    or in_gap(:ramp_width, ramp.width_mm, width(her), finding)
    or (not waits_for_steps
      and on_slope(her, :ramp, ramp_slope(ramp, passage), is_as_recorded, finding))
    or (promises.goes_both_ways(ramp, passage)
      and on_slope(her, :ramp, ramp_slope(ramp, passage), not is_as_recorded, finding))
}

spec fn width(her: Traveller) -> Int { her.chair.width_mm + her.chair.spare_width_mm }

pub spec fn in_passage(
  her: Traveller,
  passage: Passage,
  is_as_recorded: Bool,
  ramp: Ramp?,
  finding: Finding,
) -> Bool {
  opaque

  in_gap(:passage_width, passage.width_mm, width(her), finding)
    or on_slope(her, :floor, passage.slope_percent, is_as_recorded, finding)
    or (passage.lift is some(lift)
      and in_gap(:lift_length, lift.length_mm, her.chair.length_mm, finding))
    or (passage.needs_staff and finding.issue is :needs_staff and finding.verdict == :with_help)
    or match ramp {
      some(laid) => on_ramp(her, laid, passage, is_as_recorded, finding)
      none => on_steps(her, passage, is_as_recorded, finding)
    }
}

// Her total passes her limit in just one passage. Of a passage's steps, up or down, only the
// highest is named.
pub spec fn on_reversing(
  limits: Reversing,
  passage: Passage,
  by_ramp: Bool,
  backed: Int,
  finding: Finding,
) -> Bool {
  match finding.issue {
    :far_to_back(total, quoted) => total == backed + promises.backing_length(passage, by_ramp)
      and quoted == limits.distance_mm
      and backed <= quoted < total
      and finding.verdict == :unsuitable
    :high_to_back_over(highest, quoted) => not by_ramp
      and passage.steps_mm is some(steps)
      and (any step in steps { step == highest or -step == highest })
      and (every step in steps { -highest <= step <= highest })
      and quoted == limits.step_mm
      and highest > quoted
      and finding.verdict == :unsuitable
    :distance_unmeasured(quoted) =>
      passage.distance_mm is none and quoted == limits.distance_mm and finding.verdict == :unknown
    else => false
  }
}

pub spec fn on_fitting(her: Traveller, place: Place, finding: Finding) -> Bool {
  in_gap(:room_width, place.space_mm, max(Int(her.chair.length_mm), width(her)), finding)
}

pub spec fn on_turning(her: Traveller, place: Place, finding: Finding) -> Bool {
  in_gap(:turning_space, place.space_mm, max(Int(her.chair.turning_circle_mm), width(her)), finding)
}

pub spec fn across(
  her: Traveller,
  place: Place,
  way_in: Text,
  way_out: Text,
  is_between_steps: Bool,
  finding: Finding,
) -> Bool {
  opaque

  if not promises.is_straight(place, way_in, way_out) { return on_turning(her, place, finding) }
  if is_between_steps and place.space_mm is none {
    in_gap(:room_width, none, max(Int(her.chair.length_mm), width(her)), finding)
  } else {
    in_gap(:room_width, place.space_mm, width(her), finding)
  }
}

pub spec fn on_crossing(
  her: Traveller,
  venue: Venue,
  crossing: Crossing,
  finding: Finding,
) -> Bool {
  opaque

  passage = venue.passages.get(crossing.passage) else return false
  ramp = if crossing.by_ramp { passage.staff_ramp } else { none }
  finding.at == crossing.passage
    and in_passage(her, passage, crossing.from == passage.from, ramp, finding)
}

// The crossing makes a flight too long. Nothing else depends on the steps that are behind her.
pub spec fn in_flight(
  her: Traveller,
  venue: Venue,
  before: Behind,
  crossing: Crossing,
  finding: Finding,
) -> Bool {
  opaque

  steps = flights.steps_taken(venue, crossing)
  finding.at == crossing.passage
    and on_adding(her, before, steps, flights.goes_as_recorded(venue, crossing), finding)
}

// She runs into it because the crossing is backwards, with this total before it.
pub spec fn on_backing(
  her: Traveller,
  venue: Venue,
  before: Int,
  crossing: Crossing,
  finding: Finding,
) -> Bool {
  opaque

  crossing.backwards
    and finding.at == crossing.passage
    and her.reversing is some(limits)
    and venue.passages.get(crossing.passage) is some(passage)
    and on_reversing(limits, passage, crossing.by_ramp, before, finding)
}

pub spec fn between(
  her: Traveller,
  venue: Venue,
  arrival: Crossing,
  next: Crossing,
  finding: Finding,
) -> Bool {
  opaque

  place = venue.places.get(arrival.to) else return false
  if finding.at != arrival.to { return false }
  if reversing.ends_between(arrival, next) { return on_turning(her, place, finding) }
  is_between_steps = takes_steps(venue, arrival) and takes_steps(venue, next)
  across(her, place, arrival.passage, next.passage, is_between_steps, finding)
}

pub spec fn at_stop(
  her: Traveller,
  venue: Venue,
  name: Text,
  backs_out: Bool,
  finding: Finding,
) -> Bool {
  opaque

  place = venue.places.get(name) else return false
  finding.at == name
    and if backs_out { on_fitting(her, place, finding) } else { on_turning(her, place, finding) }
}

// She runs into it at either end of the route, in one of its passages, or between two of them.
pub spec fn along(
  her: Traveller,
  venue: Venue,
  route: [Crossing],
  trip: Trip,
  finding: Finding,
) -> Bool {
  if route.size == 0 { return false }
  last = route[route.size - 1]
  at_stop(her, venue, route[0].from, route[0].backwards, finding)
    or at_stop(her, venue, last.to, reversing.drives_in(trip, last), finding)
    or (any at in 0..route.size {
      on_backing(her, venue, backed(venue, route, at), route[at], finding)
    })
    or (any at in 0..route.size { on_crossing(her, venue, route[at], finding) })
    or (any at in 0..route.size {
      in_flight(her, venue, behind(her, venue, route, at), route[at], finding)
    })
    or any at in 1..route.size { between(her, venue, route[at - 1], route[at], finding) }
}

// The floor that she's on after `count` of a route's crossings.
pub spec fn floor_at(route: [Crossing], count: Int) -> Text? {
  if count == 0 { route.first()?.from } else { route.get(count - 1)?.to }
}

// She turns between any two passages that aren't in line, and where her backing ends. Both ends of
// a route count as turns, since there's no way straight across a stop that she backs out of.
pub spec fn turns_at(venue: Venue, route: [Crossing], count: Int) -> Bool {
  count <= 0 or count >= route.size or not goes_straight(venue, route[count - 1], route[count])
}

pub spec fn goes_straight(venue: Venue, arrival: Crossing, next: Crossing) -> Bool {
  opaque

  venue.places.get(arrival.to) is some(place)
    and promises.is_straight(place, arrival.passage, next.passage)
    and not reversing.ends_between(arrival, next)
}

// She comes to the floor more than once, and turns on it. If she can turn there, she could have
// left out all that lies between, as with any visit to a dead end.
pub spec fn doubles_back(venue: Venue, route: [Crossing], floor: Text) -> Bool {
  any again in 0..=route.size {
    any first in 0..again {
      floor_at(route, first) == floor
        and floor_at(route, again) == floor
        and (turns_at(venue, route, first) or turns_at(venue, route, again))
    }
  }
}

pub spec fn is_real_way(venue: Venue, route: [Crossing]) -> Bool {
  every floor: Text { not doubles_back(venue, route, floor) }
}

pub spec fn is_about_crossing(finding: Finding, floor: Text) -> Bool {
  finding.at == floor
    and finding.issue is :too_small(:room_width, _, _) | :gap_unmeasured(:room_width, _)
}

// The route runs into a finding with this verdict. Or it needs none, since it doubles back on a
// short landing, or on a floor that she's told she may not fit across.
pub spec fn is_covered(
  route: [Crossing],
  found: [Finding],
  her: Traveller,
  venue: Venue,
  trip: Trip,
  verdict: Verdict,
) -> Bool {
  opaque

  (any listed in found {
    listed.verdict == verdict and along(her, venue, route, trip, listed)
  })
    or flights.turns_back(her, venue, route)
    or any floor: Text {
      doubles_back(venue, route, floor)
        and (is_short(her, venue, floor) or any listed in found {
          listed.verdict == verdict and is_about_crossing(listed, floor)
        })
    }
}

pub spec fn overlook_no_route(
  found: [Finding],
  her: Traveller,
  venue: Venue,
  trip: Trip,
  verdict: Verdict,
) -> Bool {
  every route: List<Crossing> {
    if promises.is_route(her, venue, route, trip, verdict) {
      is_covered(route, found, her, venue, trip, verdict)
    }
  }
}

// The finding is true, and it's on a way from one stop to the other that deserves the leg's
// verdict. If the leg doesn't pass, that's a real way. She's only told that there's no way at all
// if no recorded passages lead there.
pub spec fn is_reason(
  finding: Finding,
  her: Traveller,
  venue: Venue,
  trip: Trip,
  verdict: Verdict,
) -> Bool {
  (any route: List<Crossing> {
    promises.is_route(her, venue, route, trip, verdict)
      and along(her, venue, route, trip, finding)
      and (verdict is :independent | :with_help or is_real_way(venue, route))
  })
    or (finding.at == trip.from
      and finding.issue is :no_way_to(place)
      and place == trip.to
      and finding.verdict == :unsuitable
      and promises.has_no_route(her, venue, trip, :unsuitable))
}

// An independent leg has no findings. Any other has one that's as bad as its verdict, and none
// worse.
pub spec fn justify(found: [Finding], verdict: Verdict) -> Bool {
  (every finding in found { 0 < Int(finding.verdict) <= Int(verdict) })
    and (verdict == :independent or any finding in found { finding.verdict == verdict })
}

// The findings are true and account for the verdict. If the leg doesn't pass, no way was
// overlooked: each that deserves the verdict runs into a listed obstacle, or a listed question if
// it's unknown.
pub spec fn is_explained(
  her: Traveller,
  venue: Venue,
  trip: Trip,
  verdict: Verdict,
  found: [Finding],
) -> Bool {
  opaque

  justify(found, verdict)
    and (every finding in found { is_reason(finding, her, venue, trip, verdict) })
    and (verdict is :independent | :with_help
      or overlook_no_route(found, her, venue, trip, verdict))
}

// The findings are all that she runs into along the route, and no others.
pub spec fn lists_exactly(
  found: [Finding],
  her: Traveller,
  venue: Venue,
  route: [Crossing],
  trip: Trip,
) -> Bool {
  every finding: Finding {
    found.has(finding) == along(her, venue, route, trip, finding)
  }
}
