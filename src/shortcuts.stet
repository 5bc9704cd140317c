// Why it's enough to look at real ways: a route that doubles back can be cut short. None of this
// runs.
import ../findings { Finding, Verdict }
import ./flights { behind, can_go_on, is_short, turns_back }
import ./promises { can_follow, can_stop, has_no_route, is_route }
import ./reasons {
  along, at_stop, between, doubles_back, floor_at, is_about_crossing, is_covered, is_real_way,
  turns_at,
}
import ./reversing { backed, can_back }
import ../traveller { Traveller }
import ./trips { Crossing, Trip }
import ../venue { Venue }

// If there's any route, there's one that never goes back on itself.
pub proof fn some_route_is_direct(her: Traveller, venue: Venue, trip: Trip, outlook: Verdict) {
  require trip.from != trip.to
  claim has_no_route(her, venue, trip, outlook) or has_direct_route(her, venue, trip, outlook)

  prove every route: List<Crossing> {
    if is_route(her, venue, route, trip, outlook) { has_direct_route(her, venue, trip, outlook) }
  } by {
    shorten(her, venue, route, trip, outlook)
  }
}

pub spec fn has_direct_route(her: Traveller, venue: Venue, trip: Trip, outlook: Verdict) -> Bool {
  any route: List<Crossing> {
    is_route(her, venue, route, trip, outlook)
      and is_real_way(venue, route)
      and not turns_back(her, venue, route)
  }
}

// If each real way runs into one of these findings, then so does every route that isn't excused.
pub proof fn real_ways_are_enough(
  found: [Finding],
  her: Traveller,
  venue: Venue,
  trip: Trip,
  verdict: Verdict,
) {
  require trip.from != trip.to and cover_real_ways(found, her, venue, trip, verdict)
  claim reasons.overlook_no_route(found, her, venue, trip, verdict)

  prove every route: List<Crossing> {
    if is_route(her, venue, route, trip, verdict) {
      is_covered(route, found, her, venue, trip, verdict)
    }
  } by {
    cover(route, found, her, venue, trip, verdict)
  }
}

pub spec fn cover_real_ways(
  found: [Finding],
  her: Traveller,
  venue: Venue,
  trip: Trip,
  verdict: Verdict,
) -> Bool {
  every route: List<Crossing> {
    if is_route(her, venue, route, trip, verdict) and is_real_way(venue, route) {
      is_covered(route, found, her, venue, trip, verdict)
    }
  }
}

// She's on the same floor after `first` crossings as after `again`.
spec fn is_loop(route: [Crossing], first: Int, again: Int) -> Bool {
  0 <= first < again <= route.size and floor_at(route, first) == floor_at(route, again)
}

spec fn turns_at_either(venue: Venue, route: [Crossing], first: Int, again: Int) -> Bool {
  turns_at(venue, route, first) or turns_at(venue, route, again)
}

spec fn goes_forwards_from(route: [Crossing], count: Int) -> Bool {
  every at in 0..route.size { at < count or not route[at].backwards }
}

// With every obstacle looked past, she needs no room to turn where the loop was.
spec fn can_cut(venue: Venue, route: [Crossing], first: Int, again: Int, outlook: Verdict) -> Bool {
  turns_at_either(venue, route, first, again)
    or (outlook == :unsuitable and route.get(again)?.backwards != true)
}

// The route needs her turning circle on this floor.
spec fn needs_circle(
  her: Traveller,
  venue: Venue,
  route: [Crossing],
  trip: Trip,
  floor: Text,
  outlook: Verdict,
) -> Bool {
  can_stop(her, venue, floor, outlook) and every finding: Finding {
    if at_stop(her, venue, floor, false, finding) { along(her, venue, route, trip, finding) }
  }
}

proof fn turn_needs_circle(
  her: Traveller,
  venue: Venue,
  route: [Crossing],
  count: Int,
  trip: Trip,
  outlook: Verdict,
) {
  require is_route(her, venue, route, trip, outlook)
  require 0 < count < route.size and turns_at(venue, route, count)
  claim needs_circle(her, venue, route, trip, route[count - 1].to, outlook)

  prove can_follow(her, venue, route[count - 1], route[count], outlook)
  prove every finding: Finding {
    at_stop(her, venue, route[count - 1].to, false, finding)
      == between(her, venue, route[count - 1], route[count], finding)
  }
}

// A stop that she backs out of has one passage, so she turns there if she comes to it midway.
proof fn midway_is_a_turn(
  her: Traveller,
  venue: Venue,
  route: [Crossing],
  count: Int,
  trip: Trip,
  outlook: Verdict,
) {
  require is_route(her, venue, route, trip, outlook) and 0 < count < route.size
  require (trip.may_back_out and route[count - 1].to == trip.from)
    or (trip.may_back_out_next and route[count - 1].to == trip.to)
  claim turns_at(venue, route, count) and not route[count].backwards

  // No passage is in line with itself.
  reversing.leaves_as_she_came(her, venue, route[count - 1], route[count], outlook)
}

proof fn loop_needs_circle(
  her: Traveller,
  venue: Venue,
  route: [Crossing],
  first: Int,
  again: Int,
  trip: Trip,
  outlook: Verdict,
) {
  require trip.from != trip.to and is_route(her, venue, route, trip, outlook)
  require is_loop(route, first, again) and turns_at_either(venue, route, first, again)
  claim needs_circle(her, venue, route, trip, route[again - 1].to, outlook)

  // A stop needs her circle anyway, unless she may back out of it. Then her other pass is a turn.
  if first == 0 {
    if trip.may_back_out { turn_needs_circle(her, venue, route, again, trip, outlook) }
  } else if again == route.size {
    if trip.may_back_out_next { turn_needs_circle(her, venue, route, first, trip, outlook) }
  } else if turns_at(venue, route, first) {
    turn_needs_circle(her, venue, route, first, trip, outlook)
  } else {
    turn_needs_circle(her, venue, route, again, trip, outlook)
  }
}

// Her backing has ended by the end of a loop, since she makes no turn while she backs.
proof fn loop_ends_forwards(
  her: Traveller,
  venue: Venue,
  route: [Crossing],
  first: Int,
  again: Int,
  trip: Trip,
  outlook: Verdict,
) {
  require is_route(her, venue, route, trip, outlook)
  require is_loop(route, first, again) and can_cut(venue, route, first, again, outlook)
  claim goes_forwards_from(route, again)

  if again < route.size {
    prove not route[again].backwards by {
      if not route[first].backwards {
        reversing.stays_forwards(her, venue, route, first, again, outlook)
      } else if first == 0 {
        midway_is_a_turn(her, venue, route, again, trip, outlook)
      } else {
        prove not turns_at(venue, route, first)
      }
    }
  }
}

// `cut` is the route without a loop.
spec fn is_cut(cut: [Crossing], route: [Crossing], first: Int, again: Int) -> Bool {
  is_loop(route, first, again)
    and cut.size == route.size - (again - first)
    and every at in 0..cut.size { cut[at] == route[uncut(at, first, again)] }
}

// Where a position in the cut route was before.
spec fn uncut(at: Int, first: Int, again: Int) -> Int {
  if at < first { at } else { at + again - first }
}

spec fn is_unbroken(route: [Crossing]) -> Bool {
  every at in 1..route.size { route[at - 1].to == route[at].from }
}

spec fn can_rest_at(her: Traveller, venue: Venue, route: [Crossing], count: Int) -> Bool {
  floor_at(route, count) is some(floor) and not is_short(her, venue, floor)
}

// A loop from a floor that she can rest on is no part of any flight.
proof fn cut_keeps_flights(
  her: Traveller,
  venue: Venue,
  cut: [Crossing],
  route: [Crossing],
  first: Int,
  again: Int,
  count: Int,
) {
  require is_cut(cut, route, first, again) and can_rest_at(her, venue, route, first)
  require 0 <= count <= cut.size
  claim behind(her, venue, cut, count) == behind(her, venue, route, uncut(count, first, again))

  decreases count

  if count > 0 {
    cut_keeps_flights(her, venue, cut, route, first, again, count - 1)
  }
}

proof fn cut_keeps_backing(
  venue: Venue,
  cut: [Crossing],
  route: [Crossing],
  first: Int,
  again: Int,
  count: Int,
) {
  require is_cut(cut, route, first, again) and 0 <= count <= first
  claim backed(venue, cut, count) == backed(venue, route, count)

  decreases count

  if count > 0 {
    cut_keeps_backing(venue, cut, route, first, again, count - 1)
  }
}

proof fn cut_is_route(
  her: Traveller,
  venue: Venue,
  cut: [Crossing],
  route: [Crossing],
  first: Int,
  again: Int,
  trip: Trip,
  outlook: Verdict,
) {
  require trip.from != trip.to and is_route(her, venue, route, trip, outlook)
  require is_cut(cut, route, first, again)
  require can_cut(venue, route, first, again, outlook)
  claim is_route(her, venue, cut, trip, outlook)

  loop_ends_forwards(her, venue, route, first, again, trip, outlook)
  if outlook != :unsuitable {
    loop_needs_circle(her, venue, route, first, again, trip, outlook)
  }

  prove every at in 0..cut.size {
    can_back(her, venue, backed(venue, cut, at), cut[at], outlook)
  } by {
    if at < first { cut_keeps_backing(venue, cut, route, first, again, at) }
  }

  if outlook != :unsuitable {
    prove every at in 0..cut.size {
      can_go_on(her, venue, behind(her, venue, cut, at), cut[at], outlook)
    } by {
      cut_keeps_flights(her, venue, cut, route, first, again, at)
    }
  }
}

proof fn shorten(
  her: Traveller,
  venue: Venue,
  route: List<Crossing>,
  trip: Trip,
  outlook: Verdict,
) {
  require trip.from != trip.to and is_route(her, venue, route, trip, outlook)
  claim has_direct_route(her, venue, trip, outlook)

  decreases route.size

  prove every again in 0..=route.size {
    every first in 0..again {
      if is_loop(route, first, again) and can_cut(venue, route, first, again, outlook) {
        has_direct_route(her, venue, trip, outlook)
      }
    }
  } by {
    spec cut = route[..first] + route[again..]
    cut_is_route(her, venue, cut, route, first, again, trip, outlook)
    shorten(her, venue, cut, trip, outlook)
  }

  prove every at in 1..route.size {
    if route[at].passage == route[at - 1].passage {
      (is_loop(route, at - 1, at + 1) or is_loop(route, at - 1, at))
        and not route[at].backwards
        and route.get(at + 1)?.backwards != true
    }
  }

  if outlook != :unsuitable { never_turns_back(her, venue, route, trip, outlook) }
}

// A short landing has no room to turn.
proof fn never_turns_back(
  her: Traveller,
  venue: Venue,
  route: [Crossing],
  trip: Trip,
  outlook: Verdict,
) {
  require outlook != :unsuitable and is_route(her, venue, route, trip, outlook)
  claim not turns_back(her, venue, route)
}

proof fn cover(
  route: List<Crossing>,
  found: [Finding],
  her: Traveller,
  venue: Venue,
  trip: Trip,
  verdict: Verdict,
) {
  require trip.from != trip.to and cover_real_ways(found, her, venue, trip, verdict)
  require is_route(her, venue, route, trip, verdict)
  claim is_covered(route, found, her, venue, trip, verdict)

  decreases route.size

  prove every again in 0..=route.size {
    every first in 0..again {
      if is_loop(route, first, again) and turns_at_either(venue, route, first, again) {
        is_covered(route, found, her, venue, trip, verdict)
      }
    }
  } by {
    spec cut = route[..first] + route[again..]
    cut_is_route(her, venue, cut, route, first, again, trip, verdict)
    cover(cut, found, her, venue, trip, verdict)
    cut_covers_route(cut, route, first, again, found, her, venue, trip, verdict)
  }
}

proof fn cut_covers_route(
  cut: [Crossing],
  route: [Crossing],
  first: Int,
  again: Int,
  found: [Finding],
  her: Traveller,
  venue: Venue,
  trip: Trip,
  verdict: Verdict,
) {
  require trip.from != trip.to and is_route(her, venue, route, trip, verdict)
  require is_cut(cut, route, first, again) and cut.size > 0
  require turns_at_either(venue, route, first, again)
    and is_covered(cut, found, her, venue, trip, verdict)
  claim is_covered(route, found, her, venue, trip, verdict)

  if floor_at(route, first) is some(floor) {
    if not is_short(her, venue, floor) {
      loop_needs_circle(her, venue, route, first, again, trip, verdict)
      loop_ends_forwards(her, venue, route, first, again, trip, verdict)
      prove every listed in found {
        if along(her, venue, cut, trip, listed) {
          along(her, venue, route, trip, listed) or is_about_crossing(listed, floor)
        }
      } by {
        cut_meets_no_more(listed, floor, her, venue, trip, cut, route, first, again)
      }

      prove every other: Text {
        if other != floor and doubles_back(venue, cut, other) { doubles_back(venue, route, other) }
      } by {
        cut_doubles_no_more(other, venue, cut, route, first, again)
      }
    }
  }
}

proof fn cut_meets_no_more(
  finding: Finding,
  floor: Text,
  her: Traveller,
  venue: Venue,
  trip: Trip,
  cut: [Crossing],
  route: [Crossing],
  first: Int,
  again: Int,
) {
  require is_cut(cut, route, first, again) and is_unbroken(route)
  require floor_at(route, first) == floor and not is_short(her, venue, floor)
  require goes_forwards_from(route, again) and along(her, venue, cut, trip, finding)
  require not at_stop(her, venue, floor, false, finding) or along(her, venue, route, trip, finding)
  claim along(her, venue, route, trip, finding) or is_about_crossing(finding, floor)

  prove every at in 0..cut.size {
    behind(her, venue, cut, at) == behind(her, venue, route, uncut(at, first, again))
  }

  prove every at in 0..cut.size {
    if reasons.on_backing(her, venue, backed(venue, cut, at), cut[at], finding) {
      along(her, venue, route, trip, finding)
    }
  } by {
    if at < first { cut_keeps_backing(venue, cut, route, first, again, at) }
  }

  prove not at_stop(her, venue, floor, true, finding) or is_about_crossing(finding, floor)
}

proof fn cut_doubles_no_more(
  other: Text,
  venue: Venue,
  cut: [Crossing],
  route: [Crossing],
  first: Int,
  again: Int,
) {
  require is_cut(cut, route, first, again) and cut.size > 0 and is_unbroken(route)
  require floor_at(route, first) != other and doubles_back(venue, cut, other)
  claim doubles_back(venue, route, other)

  prove every count in 0..=cut.size {
    if floor_at(cut, count) == other {
      floor_at(route, uncut(count, first, again)) == other
        and turns_at(venue, cut, count) == turns_at(venue, route, uncut(count, first, again))
    }
  }
}
