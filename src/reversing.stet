// When she may back out of a stop, in the terms that the claims use. Like promises.stet, none of
// this runs.
import ../findings { Verdict }
import ./promises { can_follow, can_stop, touches }
import ../traveller { Traveller }
import ./trips { Crossing, Trip }
import ../venue { Venue }

pub spec fn has_one_passage(venue: Venue, place: Text) -> Bool {
  any only: Text {
    every name: Text { touches(venue, name, place) == (name == only) }
  }
}

// If a stop is measured and holds her turning circle, she turns.
pub spec fn may_back_out_of(her: Traveller, venue: Venue, stop: Text) -> Bool {
  her.reversing is not none
    and has_one_passage(venue, stop)
    and not can_stop(her, venue, stop, :independent)
}

// She never backs out of the place where the visit starts.
pub spec fn trip(her: Traveller, venue: Venue, start: Text, from: Text, to: Text) -> Trip {
  opaque

  Trip {
    from,
    to,
    may_back_out: from != start and may_back_out_of(her, venue, from),
    may_back_out_next: to != start and may_back_out_of(her, venue, to),
  }
}

// The trip only lets her back out of a stop where that's allowed.
pub spec fn is_allowed(her: Traveller, venue: Venue, trip: Trip) -> Bool {
  (not trip.may_back_out or may_back_out_of(her, venue, trip.from))
    and (not trip.may_back_out_next or may_back_out_of(her, venue, trip.to))
}

// She drives forwards into a stop that she may back out of, so it need only hold her chair.
pub spec fn drives_in(trip: Trip, last: Crossing) -> Bool {
  trip.may_back_out_next and not last.backwards
}

// She backs from the start of a route, in a straight line, and never past a floor that's measured
// and holds her turning circle.
pub spec fn goes_on(her: Traveller, venue: Venue, arrival: Crossing, next: Crossing) -> Bool {
  arrival.backwards
    and venue.places.get(arrival.to) is some(place)
    and promises.is_straight(place, arrival.passage, next.passage)
    and not promises.can_turn(her, place, :independent)
}

// Her backing ends on the floor between these crossings, so she turns there.
pub spec fn ends_between(arrival: Crossing, next: Crossing) -> Bool {
  arrival.backwards and not next.backwards
}

// The crossing's measured distance, or the length of a ramp that she's on if that's more.
pub spec fn known_length(venue: Venue, crossing: Crossing) -> Int {
  passage = venue.passages.get(crossing.passage) else return 0
  promises.backing_length(passage, crossing.by_ramp)
}

pub spec fn total_after(venue: Venue, before: Int, crossing: Crossing) -> Int {
  if crossing.backwards { before + known_length(venue, crossing) } else { 0 }
}

// How far she's known to have backed after a route's first `count` crossings, if she still is.
pub spec fn backed(venue: Venue, route: [Crossing], count: Int) -> Int {
  claim result >= 0

  if count <= 0 or count > route.size { return 0 }
  total_after(venue, backed(venue, route, count - 1), route[count - 1])
}

// She could have backed this far.
pub spec fn is_possible(total: Int, her: Traveller, outlook: Verdict) -> Bool {
  outlook == :unsuitable or her.reversing is not some(limits) or total <= limits.distance_mm
}

// If the crossing is backwards, it's within her reversing limits, with this total before it.
pub spec fn can_back(
  her: Traveller,
  venue: Venue,
  before: Int,
  crossing: Crossing,
  outlook: Verdict,
) -> Bool {
  not crossing.backwards
    or outlook == :unsuitable
    or (her.reversing is some(limits)
      and venue.passages.get(crossing.passage) is some(passage)
      and promises.can_reverse(limits, passage, crossing.by_ramp, before, outlook))
}

// Wherever she can back on to after `other`, she can after `total`. If the comparison is exact, she
// passes her limit in the same passage and by as much.
pub spec fn is_as_short_as(total: Int, other: Int, her: Traveller, is_exact: Bool) -> Bool {
  total == other
    or (total < other and not is_exact)
    or (her.reversing is some(limits) and min(total, other) > limits.distance_mm)
}

// Once she's going forwards, she doesn't back again.
pub proof fn stays_forwards(
  her: Traveller,
  venue: Venue,
  route: [Crossing],
  first: Int,
  later: Int,
  outlook: Verdict,
) {
  require every at in 1..route.size { can_follow(her, venue, route[at - 1], route[at], outlook) }
  require 0 <= first <= later < route.size and not route[first].backwards
  claim not route[later].backwards

  decreases later

  if later > first { stays_forwards(her, venue, route, first, later - 1, outlook) }
}

// There's no way straight across a place with one passage.
pub proof fn leaves_as_she_came(
  her: Traveller,
  venue: Venue,
  arrival: Crossing,
  next: Crossing,
  outlook: Verdict,
) {
  require has_one_passage(venue, arrival.to) and can_follow(her, venue, arrival, next, outlook)
  require promises.is_recorded(venue, arrival) and promises.is_recorded(venue, next)
  claim next.passage == arrival.passage and not next.backwards
}
