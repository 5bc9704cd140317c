// Where she may go backwards, and how far she has backed from one passage to the next.
import ./checks
import ./promises
import ./reversing
import ../traveller { Traveller }
import ./trips { Crossing, Trip }
import ../venue { Venue }

// The trip from one stop to the next, on a visit that begins at `start`.
pub fn trip(her: Traveller, venue: Venue, start: Text, from: Text, to: Text) -> Trip {
  claim result == reversing.trip(her, venue, start, from, to)

  Trip {
    from,
    to,
    may_back_out: from != start and may_back_out_of(her, venue, from),
    may_back_out_next: to != start and may_back_out_of(her, venue, to),
  }
}

fn may_back_out_of(her: Traveller, venue: Venue, stop: Text) -> Bool {
  claim result == reversing.may_back_out_of(her, venue, stop)

  her.reversing is not none
    and not has_room_to_turn(her, venue, stop)
    and venue.passages.count((_, passage) => passage.from == stop or passage.to == stop) == 1
}

fn has_room_to_turn(her: Traveller, venue: Venue, name: Text) -> Bool {
  claim result == promises.can_stop(her, venue, name, :independent)

  checks.check_turn(her, name, venue.places[name]).is_empty()
}

// Says whether she could still be going backwards in the crossing after `arrival`.
pub fn goes_on(her: Traveller, venue: Venue, arrival: Crossing, next: Crossing) -> Bool {
  claim result == reversing.goes_on(her, venue, arrival, next)

  arrival.backwards
    and checks.is_straight(venue.places[arrival.to], arrival.passage, next.passage)
    and not has_room_to_turn(her, venue, arrival.to)
}

// Adds one more crossing to how far she's known to have backed. It counts as its distance, or as
// the length of a ramp that she's on if that's more.
pub fn total_after(venue: Venue, backed: i128, crossing: Crossing) -> i128 {
  claim result == reversing.total_after(venue, backed, crossing)

  if not crossing.backwards { return 0 }
  backed + checks.backing_length(venue.passages[crossing.passage], crossing.by_ramp)
}

// Says whether backing on would cost her no more after `backed` than after `other`. If the
// comparison `is_exact`, it also has to give the same findings. Passing her limit is paid for once,
// so a total that has passed it can't be compared with one that hasn't.
pub fn is_as_good_as(backed: i128, other: i128, her: Traveller, is_exact: Bool) -> Bool {
  claim if result { reversing.is_as_short_as(backed, other, her, is_exact) }

  if her.reversing is some(limits) and other > limits.distance_mm {
    return backed > limits.distance_mm
  }

  if is_exact { backed == other } else { backed <= other }
}
