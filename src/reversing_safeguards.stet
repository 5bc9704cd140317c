// Reversing must never strand her, or get her a worse answer. This is worded without the running
// total and the rules of reversing.stet, so a slip in those wouldn't get past it. None of this
// runs.
import ../findings { Verdict }
import ./flights { behind }
import ./promises { is_fair, is_route }
import ./reasons
import ./reversing { backed }
import ../traveller { Reversing, Traveller }
import ./trips { Crossing, Trip }
import ../venue { Venue }
import ../visit

spec fn holds_circle(her: Traveller, venue: Venue, place: Text) -> Bool {
  venue.places.get(place)?.space_mm is some(space) and space >= her.chair.turning_circle_mm
}

// Its distance has been measured, and so has each step that she would back over, which is low
// enough.
spec fn is_safe_backwards(limits: Reversing, venue: Venue, crossing: Crossing) -> Bool {
  passage = venue.passages.get(crossing.passage) else return false
  passage.distance_mm is not none
    and passage.steps_mm is some(steps)
    and (crossing.by_ramp or every step in steps { Int(step).abs() <= limits.step_mm })
}

// She has to cover the passage's distance, and she can't turn until she's off any ramp that she's
// on.
spec fn length_of(venue: Venue, crossing: Crossing) -> Int {
  passage = venue.passages.get(crossing.passage) else return 0
  distance = Int(passage.distance_mm else 0)
  if crossing.by_ramp and passage.staff_ramp is some(ramp) {
    max(distance, promises.ramp_length(ramp, passage.steps_mm))
  } else {
    distance
  }
}

spec fn distance_through(venue: Venue, crossings: [Crossing]) -> Int {
  crossings.sum(crossing => length_of(venue, crossing))
}

// She backs through the route's first `count` passages, in a straight line and within her limits.
spec fn backs_safely(her: Traveller, venue: Venue, route: [Crossing], count: Int) -> Bool {
  0 < count <= route.size
    and her.reversing is some(limits)
    and (every at in 0..count {
      route[at].backwards and is_safe_backwards(limits, venue, route[at])
    })
    and (every at in 1..count {
      venue.places.get(route[at].from) is some(place)
        and promises.is_straight(place, route[at - 1].passage, route[at].passage)
    })
    and distance_through(venue, route[..count]) <= limits.distance_mm
}

// She backs safely for `count` passages, if any. Then she can turn, and the rest is forwards.
spec fn turns_after(her: Traveller, venue: Venue, route: [Crossing], count: Int) -> Bool {
  (count == 0 or backs_safely(her, venue, route, count))
    and reasons.floor_at(route, count) is some(floor)
    and holds_circle(her, venue, floor)
    and every at in count..route.size { not route[at].backwards }
}

// She can turn in the stop that the route leaves, or back straight out to a floor where she can.
pub spec fn gets_her_out(her: Traveller, venue: Venue, route: [Crossing]) -> Bool {
  opaque

  any count in 0..=route.size { turns_after(her, venue, route, count) }
}

pub proof fn routes_get_her_out(
  her: Traveller,
  venue: Venue,
  route: [Crossing],
  trip: Trip,
  outlook: Verdict,
) {
  require outlook is :independent | :with_help and is_route(her, venue, route, trip, outlook)
  claim gets_her_out(her, venue, route)

  spec count = route.find_where(crossing => not crossing.backwards) else route.size
  if count > 0 { backing_is_safe(her, venue, route, count, trip, outlook) }
  prove every at in count..route.size { not route[at].backwards } by {
    reversing.stays_forwards(her, venue, route, count, at, outlook)
  }

  prove turns_after(her, venue, route, count)
}

proof fn backing_is_safe(
  her: Traveller,
  venue: Venue,
  route: [Crossing],
  count: Int,
  trip: Trip,
  outlook: Verdict,
) {
  require outlook is :independent | :with_help and is_route(her, venue, route, trip, outlook)
  require 0 < count <= route.size and every at in 0..count { route[at].backwards }
  claim backed(venue, route, count) == distance_through(venue, route[..count])
  claim backs_safely(her, venue, route, count)

  decreases count

  if count > 1 { backing_is_safe(her, venue, route, count - 1, trip, outlook) }
}

// Being able to reverse never gets her a worse answer, for the visit or for any leg.
pub proof fn reversing_is_never_worse(her: Traveller, venue: Venue, stops: [Text]) {
  claim if visit.judge(her, venue, stops) returns able
      and visit.judge(forwards_only(her), venue, stops) returns unable {
    able.verdict.is_within(unable.verdict)
      and every at in 0..stops.size { able.legs[at].verdict.is_within(unable.legs[at].verdict) }
  }

  if visit.judge(her, venue, stops) returns able
      and visit.judge(forwards_only(her), venue, stops) returns unable {
    prove every at, leg in able.legs { leg.verdict.is_within(unable.legs[at].verdict) } by {
      leg_is_never_worse(
        her,
        venue,
        stops[0],
        leg.from,
        leg.to,
        leg.verdict,
        unable.legs[at].verdict,
      )
    }
  }
}

spec fn forwards_only(her: Traveller) -> Traveller { Traveller { ..her, reversing: none } }

proof fn leg_is_never_worse(
  her: Traveller,
  venue: Venue,
  start: Text,
  from: Text,
  to: Text,
  able: Verdict,
  unable: Verdict,
) {
  spec trip = reversing.trip(her, venue, start, from, to)

  require is_fair(her, venue, trip, able)
  require is_fair(
    forwards_only(her),
    venue,
    reversing.trip(forwards_only(her), venue, start, from, to),
    unable,
  )

  claim able.is_within(unable)

  prove reversing.trip(forwards_only(her), venue, start, from, to) == Trip { from, to }
  prove every route: List<Crossing> {
    if is_route(forwards_only(her), venue, route, Trip { from, to }, unable) {
      is_route(her, venue, route, trip, unable)
    }
  } by {
    route_still_works(her, venue, route, trip, unable)
  }
}

proof fn route_still_works(
  her: Traveller,
  venue: Venue,
  route: [Crossing],
  trip: Trip,
  outlook: Verdict,
) {
  require reversing.is_allowed(her, venue, trip)
  require is_route(forwards_only(her), venue, route, Trip { from: trip.from, to: trip.to }, outlook)
  claim is_route(her, venue, route, trip, outlook)

  prove every at in 0..route.size {
    behind(her, venue, route, at) == behind(forwards_only(her), venue, route, at)
  }
}
