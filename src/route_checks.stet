// Says what she runs into along a route: in each crossing, on the floors between them and in the
// stops at its ends. It looks those up in the venue, and checks.stet compares them with her limits.
import ./backing
import ./checks
import ./effort
import ../findings { Finding, Verdict, all_within }
import ./flights { Behind, behind, can_go_on }
import ./promises { can_be_in, can_cross, can_follow, is_recorded, is_route }
import ./reasons
import ./reversing { backed, can_back }
import ./steps { Flight, takes_steps }
import ../traveller { Traveller }
import ./trips { Crossing, Trip }
import ../venue { Venue }

// Lists all that she runs into along a route, in order.
pub fn findings_along(
  her: Traveller,
  venue: Venue,
  route: [Crossing],
  trip: Trip,
) -> List<Finding> {
  proved require every crossing in route { is_recorded(venue, crossing) }
  claim every finding: Finding {
    result.has(finding) == reasons.along(her, venue, route, trip, finding)
  }

  claim every finding in result { finding.verdict != :independent }
  claim every outlook: Verdict {
    is_route(her, venue, route, trip, outlook)
      == (is_route(her, venue, route, trip, :unsuitable) and all_within(result, outlook))
  }

  var found = List<Finding>(), flight = Flight {}, total: i128 = 0
  for at, crossing in route {
    invariant flight.behind() == behind(her, venue, route, at) and total == backed(venue, route, at)
    invariant every finding: Finding {
      found.has(finding)
        == ((at > 0 and reasons.at_stop(her, venue, route[0].from, route[0].backwards, finding))
          or (any done in 0..at {
            reasons.on_backing(her, venue, backed(venue, route, done), route[done], finding)
          })
          or (any done in 0..at { reasons.on_crossing(her, venue, route[done], finding) })
          or (any done in 0..at {
            reasons.in_flight(her, venue, behind(her, venue, route, done), route[done], finding)
          })
          or any done in 1..at {
            reasons.between(her, venue, route[done - 1], route[done], finding)
          })
    }

    invariant every finding in found { finding.verdict != :independent }
    invariant every outlook: Verdict {
      if can_begin(her, venue, route, at, outlook) {
        flight.behind().is_possible(her, outlook) and reversing.is_possible(total, her, outlook)
      }
    }

    invariant every outlook: Verdict {
      can_begin(her, venue, route, at, outlook)
        == (can_begin(her, venue, route, at, :unsuitable) and all_within(found, outlook))
    }

    found += check_floor_before(her, venue, route.get(at - 1), crossing)
    found += check_crossing(her, venue, flight, crossing)
    if crossing.backwards {
      found += check_backwards_crossing(her, venue, total, crossing)
    }

    flight = flight.after(her, venue, crossing)
    total = backing.total_after(venue, total, crossing)
  }

  if route.last() is some(last) { found += check_arrival(her, venue, trip, last) }
  found
}

// She can make the first `count` crossings of the route.
pub spec fn can_begin(
  her: Traveller,
  venue: Venue,
  route: [Crossing],
  count: Int,
  outlook: Verdict,
) -> Bool {
  count <= route.size
    and (count <= 0 or can_be_in(her, venue, route[0].from, route[0].backwards, outlook))
    and (every at in 0..count {
      can_back(her, venue, backed(venue, route, at), route[at], outlook)
    })
    and (every at in 0..count { can_cross(her, venue, route[at], outlook) })
    and (every at in 0..count {
      can_go_on(her, venue, behind(her, venue, route, at), route[at], outlook)
    })
    and every at in 1..count { can_follow(her, venue, route[at - 1], route[at], outlook) }
}

// Checks a passage as she takes it, after the steps that are `before` it in the same flight.
pub fn check_crossing(
  her: Traveller,
  venue: Venue,
  before: Flight,
  crossing: Crossing,
) -> List<Finding> {
  proved require is_recorded(venue, crossing)
  claim lists_crossing(result, her, venue, before.behind(), crossing)

  passage = venue.passages[crossing.passage]
  ramp = if crossing.by_ramp { passage.staff_ramp } else { none }
  checks.check_passage(her, crossing.passage, passage, crossing.from == passage.from, ramp, before)
}

// The findings are those of the crossing, when these steps are behind her.
pub spec fn lists_crossing(
  found: [Finding],
  her: Traveller,
  venue: Venue,
  before: Behind,
  crossing: Crossing,
) -> Bool {
  (every outlook: Verdict {
    if before.is_possible(her, outlook) {
      all_within(found, outlook)
        == (can_cross(her, venue, crossing, outlook)
          and can_go_on(her, venue, before, crossing, outlook))
    }
  })
    and (every finding: Finding {
      found.has(finding)
        == (reasons.on_crossing(her, venue, crossing, finding)
          or reasons.in_flight(her, venue, before, crossing, finding))
    })
    and (not can_cross(her, venue, crossing, :with_help)
      or not can_go_on(her, venue, before, crossing, :with_help)
      or (found.size == effort.requests(her, venue, before, crossing)
        and every finding in found { finding.verdict == :with_help }))
}

// Checks the floor that `next` starts from, which is the first stop if there's no `arrival`.
pub fn check_floor_before(
  her: Traveller,
  venue: Venue,
  arrival: read Crossing?,
  next: Crossing,
) -> List<Finding> {
  claim every outlook: Verdict {
    if can_set_off(her, venue, arrival, next, :unsuitable) {
      all_within(result, outlook) == can_set_off(her, venue, arrival, next, outlook)
    }
  }

  claim every finding: Finding {
    result.has(finding) == on_setting_off(her, venue, arrival, next, finding)
  }

  claim if all_within(result, :with_help) { result.is_empty() }

  match arrival {
    some(last) => check_between(her, venue, last, next)
    none => check_stop(her, venue, next.from, next.backwards)
  }
}

pub spec fn can_set_off(
  her: Traveller,
  venue: Venue,
  arrival: Crossing?,
  next: Crossing,
  outlook: Verdict,
) -> Bool {
  match arrival {
    some(last) => can_follow(her, venue, last, next, outlook)
    none => can_be_in(her, venue, next.from, next.backwards, outlook)
  }
}

pub spec fn on_setting_off(
  her: Traveller,
  venue: Venue,
  arrival: Crossing?,
  next: Crossing,
  finding: Finding,
) -> Bool {
  match arrival {
    some(last) => reasons.between(her, venue, last, next, finding)
    none => reasons.at_stop(her, venue, next.from, next.backwards, finding)
  }
}

// Checks her room in the last stop, when she gets there by `last`.
pub fn check_arrival(her: Traveller, venue: Venue, trip: Trip, last: Crossing) -> List<Finding> {
  check_stop(her, venue, last.to, trip.may_back_out_next and not last.backwards)
}

// Checks what more a crossing takes because it's backwards, when she has backed so far `before` it.
pub fn check_backwards_crossing(
  her: Traveller,
  venue: Venue,
  before: i128,
  crossing: Crossing,
) -> List<Finding> {
  proved require crossing.backwards
  claim every outlook: Verdict {
    if reversing.is_possible(before, her, outlook) {
      all_within(result, outlook) == can_back(her, venue, before, crossing, outlook)
    }
  }

  claim every finding: Finding {
    result.has(finding) == reasons.on_backing(her, venue, before, crossing, finding)
  }

  claim if all_within(result, :with_help) { result.is_empty() }

  limits = her.reversing else panic("she's only sent backwards if she can reverse")
  passage = venue.passages[crossing.passage]
  checks.check_backing(limits, crossing.passage, passage, crossing.by_ramp, before)
}

// Checks the floor between two crossings. She has to turn on it if her backing ends there.
fn check_between(her: Traveller, venue: Venue, arrival: Crossing, next: Crossing) -> List<Finding> {
  claim every outlook: Verdict {
    if can_follow(her, venue, arrival, next, :unsuitable) {
      all_within(result, outlook) == can_follow(her, venue, arrival, next, outlook)
    }
  }

  claim every finding: Finding {
    result.has(finding) == reasons.between(her, venue, arrival, next, finding)
  }

  claim if all_within(result, :with_help) { result.is_empty() }

  place = venue.places[arrival.to]
  if arrival.backwards and not next.backwards { return checks.check_turn(her, arrival.to, place) }
  is_between_steps = takes_steps(venue, arrival) and takes_steps(venue, next)
  checks.check_across(her, arrival.to, place, arrival.passage, next.passage, is_between_steps)
}

// Checks that she can turn in a stop, or just that it holds her chair if she `backs_out` of it.
pub fn check_stop(
  her: Traveller,
  venue: Venue,
  name: Text,
  backs_out: Bool = false,
) -> List<Finding> {
  claim every outlook: Verdict {
    all_within(result, outlook) == can_be_in(her, venue, name, backs_out, outlook)
  }

  claim every finding: Finding {
    result.has(finding) == reasons.at_stop(her, venue, name, backs_out, finding)
  }

  claim if all_within(result, :with_help) { result.is_empty() }

  place = venue.places[name]
  if backs_out { checks.check_fit(her, name, place) } else { checks.check_turn(her, name, place) }
}
