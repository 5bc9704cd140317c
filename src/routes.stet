// Finds the easiest route from one place to another.
//
// Whether she can leave a place by some passage depends on the one that she came in by, so the
// search goes from crossing to crossing, and not from place to place. A route may therefore pass
// through a place twice, as when she goes on to a larger room to turn round.
import ./checks
import ./findings { Finding, Verdict }
import ./traveller { Traveller }
import ./venue { Passage, Venue }

// One passage, taken in one direction.
pub data Crossing { passage: Text, from: Text, to: Text, by_ramp: Bool = false }

// What a route may run into: findings no worse than `worst`, apart from those in `except`.
pub data Tolerance { worst: Verdict, except: Set<Finding> = Set() }

fn Tolerance.accepts(self, found: [Finding]) -> Bool {
  found.all(finding => finding.verdict.is_within(@worst) and not @except.has(finding))
}

// Costs are compared field by field, so any detour is better than one more request for help.
data Cost {
  obstacles: Int = 0,
  questions: Int = 0,
  bumps: Int = 0,  // Steps that she has to be tipped over, which is the worst kind of help.
  requests: Int = 0,
  passages: Int = 0,
}

Cost is Ordered

// Adds one more crossing, and what's found on the way to it and through it.
fn Cost.after(self, found: [Finding]) -> Cost {
  Cost {
    obstacles: @obstacles + found.count(finding => finding.verdict is :unsuitable),
    questions: @questions + found.count(finding => finding.verdict is :unknown),
    bumps: @bumps + found.count(finding => finding.issue is :high_step(..) | :many_steps(..)),
    requests: @requests + found.count(finding => finding.verdict is :with_help),
    passages: @passages + 1,
  }
}

// The cheapest known way to make a crossing. `previous` is none for the first one of a route.
data Trail { cost: Cost, previous: Crossing? }

data Pending { cost: Cost, crossing: Crossing }

fn is_cheaper(a: Pending, b: Pending) -> Bool { a.cost < b.cost }

// The state of Dijkstra's algorithm.
type Search { trails: Map<Crossing, Trail> = Map(), pending: Heap<Pending> = Heap() }

fn Search.offer(edit self, crossing: Crossing, trail: Trail) {
  if @trails.get(crossing) is some(known) and known.cost <= trail.cost { return }
  @trails[crossing] = trail
  @pending.push(Pending { cost: trail.cost, crossing }, is_cheaper)
}

fn Search.route_to(self, last: Crossing) -> List<Crossing> {
  var route: List<Crossing> = [last], current = last
  while @trails[current].previous is some(previous) {
    route.push(previous)
    current = previous
  }

  route.reversed()
}

// Returns the cheapest route that's tolerated, if there is one. She has to be able to turn at both
// ends. The venue has to be valid, and has to have both places.
pub fn find_route(
  her: Traveller,
  venue: Venue,
  from: Text,
  to: Text,
  tolerance: Tolerance,
) -> List<Crossing>? {
  if not tolerance.accepts(check_stop(her, venue, from)) { return none }
  if not tolerance.accepts(check_stop(her, venue, to)) { return none }

  exits = tolerated_exits(her, venue, tolerance)
  var search = Search {}
  for first in exits[from] {
    search.offer(first, Trail {
      cost: Cost {}.after(check_crossing(her, venue, first)),
      previous: none,
    })
  }

  while search.pending.pop(is_cheaper) is some(Pending { cost, crossing }) {
    if crossing.to == to { return search.route_to(crossing) }
    for next in exits[crossing.to] {
      between = check_between(her, venue, crossing, next)
      if not tolerance.accepts(between) { continue }
      found = between + check_crossing(her, venue, next)
      search.offer(next, Trail { cost: cost.after(found), previous: crossing })
    }
  }

  none
}

// Lists all that she runs into along a route, in order.
pub fn findings_along(her: Traveller, venue: Venue, route: [Crossing]) -> List<Finding> {
  var found = List<Finding>()
  for at, crossing in route {
    found += if at == 0 {
      check_stop(her, venue, crossing.from)
    } else {
      check_between(her, venue, route[at - 1], crossing)
    }

    found += check_crossing(her, venue, crossing)
  }

  if route.last() is some(last) { found += check_stop(her, venue, last.to) }
  found
}

// Maps each place to the tolerated crossings that leave it.
fn tolerated_exits(
  her: Traveller,
  venue: Venue,
  tolerance: Tolerance,
) -> Map<Text, List<Crossing>> {
  var exits = Map<Text, List<Crossing>>()
  for name, _ in venue.places { exits[name] = [] }
  for name, passage in venue.passages {
    for crossing in crossings_of(name, passage) {
      if tolerance.accepts(check_crossing(her, venue, crossing)) {
        exits[crossing.from].push(crossing)
      }
    }
  }

  exits
}

fn crossings_of(name: Text, passage: Passage) -> List<Crossing> {
  var crossings = List<Crossing>()
  for by_ramp in [false, true] {
    if by_ramp and passage.staff_ramp is none { continue }
    crossings.push(Crossing { passage: name, from: passage.from, to: passage.to, by_ramp })
    if not passage.one_way {
      crossings.push(Crossing { passage: name, from: passage.to, to: passage.from, by_ramp })
    }
  }

  crossings
}

fn check_crossing(her: Traveller, venue: Venue, crossing: Crossing) -> List<Finding> {
  passage = venue.passages[crossing.passage]
  ramp = if crossing.by_ramp { passage.staff_ramp } else { none }
  checks.check_passage(her, crossing.passage, passage, crossing.from == passage.from, ramp)
}

fn check_between(her: Traveller, venue: Venue, arrival: Crossing, next: Crossing) -> List<Finding> {
  checks.check_across(her, arrival.to, venue.places[arrival.to], arrival.passage, next.passage)
}

fn check_stop(her: Traveller, venue: Venue, place: Text) -> List<Finding> {
  checks.check_turn(her, place, venue.places[place])
}
