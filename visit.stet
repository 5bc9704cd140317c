// Judges a whole visit. `judge` is the library's entry point.

pub module

import ./src/backing
import ./src/doubling
import ./src/effort { is_easiest }
import ./findings { Finding, Verdict }
import ./src/flights { has_no_long_flight }
import ./src/promises { is_fair, is_route }
import ./src/reasons { is_explained, is_reason, lists_exactly }
import ./src/reversing
import ./src/reversing_safeguards { gets_her_out }
import ./src/route_checks
import ./src/routes { Tolerance }
import ./src/shortcuts
import ./traveller { Traveller }
import ./src/trips { Trip }
import ./venue { Mistake, Venue }

pub const usual_stops: List<Text> = ["street", "table", "toilet"]

// One passage, taken in one direction. It's `backwards` if she reverses through it.
pub type Crossing = trips.Crossing

// The way from one stop to the next.
pub data Leg {
  from: Text,
  to: Text,
  verdict: Verdict,
  // This is empty unless the whole visit passes, so that it can't lead her to a place that she may
  // be unable to leave.
  route: List<Crossing>,
  findings: List<Finding>,
}

spec fn Leg.trip(self, her: Traveller, venue: Venue, stops: [Text]) -> Trip {
  reversing.trip(her, venue, stops.first() else @from, @from, @to)
}

pub data Report { verdict: Verdict, legs: List<Leg> }

// A list of stops that can't be judged.
pub type BadStops = too_few | not_recorded(Text) | repeated(Text)

pub BadStops is Shown {
  fn text(self) -> Text {
    match self {
      :too_few => "a visit needs a place to start from, and at least one place to go to"
      :not_recorded(stop) => "the visit needs '{stop}', which isn't one of the venue's places"
      :repeated(stop) => "the visit goes from '{stop}' to '{stop}' (the way back is added for you)"
    }
  }
}

// Judges a visit that goes to each of the stops in order, and then back to the first.
pub fn judge(her: Traveller, venue: Venue, stops: [Text]) -> Report fails Mistake | BadStops {
  claim succeeds == (promises.is_consistent(venue) and promises.is_visit(venue, stops))

  // Every leg is judged, including the one back to the start, and the worst one decides.
  claim if succeeds {
    result.legs.size == stops.size and every at, leg in result.legs {
      leg.from == stops[at] and leg.to == stops[(at + 1) % stops.size]
    }
  }

  claim if succeeds {
    (every leg in result.legs { leg.verdict.is_within(result.verdict) })
      and any leg in result.legs { leg.verdict == result.verdict }
  }

  // A visit that passes has a route for every leg, and no other visit has any.
  claim if succeeds {
    every leg in result.legs {
      if result.verdict is :independent | :with_help {
        leg.verdict is :independent | :with_help
          and is_route(her, venue, leg.route, leg.trip(her, venue, stops), leg.verdict)
      } else {
        leg.route.is_empty()
      }
    }
  }

  claim if succeeds {
    every leg in result.legs {
      is_fair(her, venue, leg.trip(her, venue, stops), leg.verdict)
    }
  }

  // She's never sent to a doorway that's unmeasured, or narrower than her chair.
  claim if succeeds {
    every leg in result.legs {
      every crossing in leg.route {
        venue.passages.get(crossing.passage)?.width_mm is some(width)
          and width >= her.chair.width_mm
      }
    }
  }

  // She's never sent over more steps in a row than she can take, however they were recorded.
  claim if succeeds {
    every leg in result.legs { has_no_long_flight(her, venue, leg.route, leg.verdict) }
  }

  // She can turn in every stop, or back straight out of it, over measured distances and within her
  // reversing limits, to a floor where she can turn. That counts the length of any ramp she's on.
  claim if succeeds and result.verdict is :independent | :with_help {
    every leg in result.legs { gets_her_out(her, venue, leg.route) }
  }

  // If she goes alone, she's never left waiting for staff, or facing a step that she can't take.
  claim if succeeds and result.verdict == :independent {
    every leg in result.legs {
      every crossing in leg.route {
        venue.passages.get(crossing.passage) is some(passage)
          and not crossing.by_ramp
          and not passage.needs_staff
          and passage.steps_mm is some(steps)
          and every step in steps {
            Int(step).abs() <= max(her.alone.up.step_mm, her.alone.down.step_mm)
          }
      }
    }
  }

  claim if succeeds {
    every leg in result.legs {
      is_explained(her, venue, leg.trip(her, venue, stops), leg.verdict, leg.findings)
    }
  }

  // A visit that passes lists all the help that its routes need, and no other.
  claim if succeeds and result.verdict is :independent | :with_help {
    every leg in result.legs {
      lists_exactly(leg.findings, her, venue, leg.route, leg.trip(her, venue, stops))
    }
  }

  claim if succeeds and result.verdict is :independent | :with_help {
    every leg in result.legs {
      is_easiest(her, venue, leg.route, leg.trip(her, venue, stops), leg.verdict)
    }
  }

  // She's never turned away, left in doubt or told to get help without being given a reason.
  claim if succeeds and result.verdict != :independent {
    not result.findings(result.verdict).is_empty()
  }

  venue.validate()
  validate_stops(venue, stops)

  var legs = List<Leg>(), verdict = Verdict.independent
  for at, stop in stops {
    invariant if at == 0 {
      verdict == :independent
    } else {
      any leg in legs { leg.verdict == verdict }
    }

    invariant every leg in legs {
      if leg.verdict is :independent | :with_help {
        is_route(her, venue, leg.route, leg.trip(her, venue, stops), leg.verdict)
      }
    }

    trip = backing.trip(her, venue, stops[0], stop, stop_after(stops, at))
    leg = judge_leg(her, venue, trip)
    if not leg.verdict.is_within(verdict) { verdict = leg.verdict }
    legs.push(leg)
  }

  if not verdict.passes() {
    for edit leg in legs { leg.route.clear() }
  }

  // The worst leg has a finding that's as bad as the visit's verdict.
  prove if verdict != :independent {
    any leg in legs {
      any finding in leg.findings { finding.verdict == verdict }
    }
  }

  Report { verdict, legs }
}

// Lists what was found with this verdict on any leg, once each. The obstacles are :unsuitable, the
// questions to ask are :unknown, and the help to arrange is :with_help.
pub fn Report.findings(self, verdict: Verdict) -> List<Finding> {
  claim every finding: Finding {
    result.has(finding)
      == (finding.verdict == verdict and any leg in @legs { leg.findings.has(finding) })
  }

  claim every finding in result { result.count_of(finding) == 1 }

  Set.of(@legs.flat_map(leg => leg.findings.filter(finding => finding.verdict == verdict))).keys()
}

fn stop_after(stops: [Text], at: Size) -> Text {
  stops[if at + 1 < stops.size { at + 1 } else { 0 }]
}

fn validate_stops(venue: Venue, stops: [Text]) {
  claim succeeds == promises.is_visit(venue, stops)

  if stops.size < 2 { fail BadStops.too_few }
  for at, stop in stops {
    if not venue.places.has(stop) { fail BadStops.not_recorded(stop) }
    if stop == stop_after(stops, at) { fail BadStops.repeated(stop) }
  }
}

fn judge_leg(her: Traveller, venue: Venue, trip: Trip) -> Leg {
  proved require trip.from != trip.to and reversing.is_allowed(her, venue, trip)
  claim result.from == trip.from and result.to == trip.to
  claim if result.verdict.passes() { is_route(her, venue, result.route, trip, result.verdict) }
  claim if result.verdict.passes() { is_easiest(her, venue, result.route, trip, result.verdict) }

  claim if result.verdict.passes() { has_no_long_flight(her, venue, result.route, result.verdict) }
  claim if result.verdict.passes() { gets_her_out(her, venue, result.route) }
  claim is_fair(her, venue, trip, result.verdict)
  claim is_explained(her, venue, trip, result.verdict, result.findings)
  claim if result.verdict.passes() {
    lists_exactly(result.findings, her, venue, result.route, trip)
  }

  for verdict in [Verdict.independent, Verdict.with_help] {
    if routes.find_route(her, venue, trip, Tolerance { worst: verdict }) is some(route) {
      proof reversing_safeguards.routes_get_her_out(her, venue, route, trip, verdict)
      proof flights.routes_have_no_long_flight(her, venue, route, trip, verdict)
      return Leg {
        from: trip.from,
        to: trip.to,
        verdict,
        route,
        findings: route_checks.findings_along(her, venue, route, trip),
      }
    }
  }

  might_work = routes.find_route(her, venue, trip, Tolerance { worst: :unknown }) is not none
  verdict: Verdict = if might_work { :unknown } else { :unsuitable }
  Leg {
    from: trip.from,
    to: trip.to,
    verdict,
    route: [],
    findings: explain(her, venue, trip, verdict),
  }
}

// Says why a leg is unknown or unsuitable. It takes what's wrong with the most promising way, rules
// that out and looks again, until no way is left. So one phone call covers the side door as well as
// the front, unless their ways share a question, and nobody is asked about a cellar off the way.
fn explain(her: Traveller, venue: Venue, trip: Trip, verdict: Verdict) -> List<Finding> {
  proved require trip.from != trip.to and reversing.is_allowed(her, venue, trip)
  proved require verdict is :unknown | :unsuitable and is_fair(her, venue, trip, verdict)
  claim is_explained(her, venue, trip, verdict, result)

  var tolerance = Tolerance { worst: verdict }, told = Set<Finding>()
  while routes.find_route(her, venue, trip, tolerance) is some(route) {
    invariant every finding in told { is_reason(finding, her, venue, trip, verdict) }
    invariant every finding in told { 0 < Int(finding.verdict) <= Int(verdict) }
    invariant every finding in tolerance.except { told.has(finding) and finding.verdict == verdict }
    invariant tolerance.worst == verdict and told.is_empty() == tolerance.except.is_empty()

    // This isn't a real way, but it may be hiding one that turns on the same floors. If the search
    // had already been told about them all, it has to remember further back.
    doubled = doubling.floors_along(venue, route)
    if not doubled.is_empty() {
      if doubled.all(floor => tolerance.no_doubling.has(floor)) { tolerance.remembers_all = true }
      tolerance.no_doubling.extend(doubled)
      continue
    }

    found = route_checks.findings_along(her, venue, route, trip)
    deciding = found.filter(finding => finding.verdict == verdict)

    // The panic can't happen, since a route with nothing this bad would deserve a better verdict.
    prove not deciding.is_empty() by {
      spec better: Verdict = if verdict == :unknown { :with_help } else { :unknown }
      prove not is_route(her, venue, route, trip, better)
      prove not findings.all_within(found, better)
    }

    if deciding.is_empty() { panic("a leg has no route that's better than its verdict") }
    tolerance.except.extend(deciding)

    // Help is worth arranging on a way that may work, but not on one that's blocked.
    told.extend(if verdict is :unknown { found } else { deciding })
  }

  if told.is_empty() {
    return [Finding { at: trip.from, issue: :no_way_to(trip.to), verdict }]
  }

  proof shortcuts.real_ways_are_enough(told.keys(), her, venue, trip, verdict)
  told.keys()
}
