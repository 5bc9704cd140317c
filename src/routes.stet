// Finds the easiest route from one place to another.
//
// Whether she can leave a place by some passage depends on the one that she came in by, so the
// search goes from crossing to crossing, and not from place to place. A route may therefore pass
// through a place twice, as when she goes on to a larger room to turn round.
part proofs/easiest

import ./checks
import ./effort { Effort }
import ../findings { Finding, Verdict, all_within }
import ./promises { can_cross, can_follow, can_stop, has_no_route, is_recorded, is_route }
import ./reasons
import ../traveller { Traveller }
import ../venue { Passage, Venue }

// One passage, taken in one direction.
pub data Crossing { passage: Text, from: Text, to: Text, by_ramp: Bool = false }

// What a route may run into: findings no worse than `worst`, apart from those in `except`.
pub data Tolerance { worst: Verdict, except: Set<Finding> = Set() }

// Only these searches find a route that she may be given.
pub spec fn Tolerance.is_strict(self) -> Bool {
  @worst is :independent | :with_help and @except.is_empty()
}

spec fn Tolerance.lets_cross(self, her: Traveller, venue: Venue, crossing: Crossing) -> Bool {
  can_cross(her, venue, crossing, @worst)
    and every finding in @except { not reasons.on_crossing(her, venue, crossing, finding) }
}

spec fn Tolerance.lets_follow(
  self,
  her: Traveller,
  venue: Venue,
  arrival: Crossing,
  next: Crossing,
) -> Bool {
  can_follow(her, venue, arrival, next, @worst)
    and every finding in @except { not reasons.between(her, venue, arrival, next, finding) }
}

fn Tolerance.accepts(self, found: [Finding]) -> Bool {
  claim result
    == (all_within(found, @worst) and every finding in @except { not found.has(finding) })

  found.all(finding => finding.verdict.is_within(@worst) and not @except.has(finding))
}

// Costs are compared field by field, so any detour is better than one more request for help.
data Cost {
  obstacles: Int = 0,
  questions: Int = 0,
  tips: Int = 0,  // Steps that she has to be tipped over, which is the worst kind of help.
  requests: Int = 0,
  passages: Int = 0,
}

Cost is Ordered

// With no obstacles or questions, costs are in the same order as their efforts.
spec fn Cost.is_clear(self) -> Bool { @obstacles == 0 and @questions == 0 }

spec fn Cost.effort(self) -> Effort {
  Effort { tips: @tips, requests: @requests, passages: @passages }
}

// Adds one more crossing. `between` is what's found on the way to it.
fn Cost.after(
  self,
  her: Traveller,
  venue: Venue,
  take between: List<Finding>,
  crossing: Crossing,
) -> Cost {
  claim if @is_clear() and between.is_empty() and can_cross(her, venue, crossing, :with_help) {
    result.is_clear() and result.effort() == @effort().after(her, venue, crossing)
  }

  found = between + check_crossing(her, venue, crossing)
  if found.is_empty() { return Cost { ..self, passages: @passages + 1 } }
  Cost {
    obstacles: @obstacles + found.count(finding => finding.verdict is :unsuitable),
    questions: @questions + found.count(finding => finding.verdict is :unknown),
    tips: @tips + count_tips(her, venue, crossing),
    requests: @requests + found.count(finding => finding.verdict is :with_help),
    passages: @passages + 1,
  }
}

// The cheapest known way to make a crossing. `previous` is none for the first one of a route.
data Trail { cost: Cost, previous: Crossing? }

data Pending { cost: Cost, crossing: Crossing }

fn is_cheaper(a: Pending, b: Pending) -> Bool { a.cost < b.cost }

// The state of Dijkstra's algorithm.
type Search { trails: Map<Crossing, Trail> = Map(), pending: Heap<Pending> = Heap() }
  claim every item in @pending.items() {
    @trails.get(item.crossing) is some(trail) and trail.cost <= item.cost
  }
  claim is_heap(@pending.items(), is_cheaper)

// It's waiting to be followed, at the cost of its trail.
spec fn Search.is_pending(self, crossing: Crossing) -> Bool {
  any item in @pending.items() {
    item.crossing == crossing and @trails.get(crossing)?.cost == item.cost
  }
}

// Each trail is a step that she can take, and leads back to another trail or to the start.
spec fn Search.is_sound(self, her: Traveller, venue: Venue, from: Text, outlook: Verdict) -> Bool {
  every crossing, trail in @trails {
    can_cross(her, venue, crossing, outlook) and match trail.previous {
      some(previous) =>
        @trails.has(previous) and can_follow(her, venue, previous, crossing, outlook)
      none => crossing.from == from
    }
  }
}

spec fn Search.has_started(
  self,
  her: Traveller,
  venue: Venue,
  from: Text,
  tolerance: Tolerance,
) -> Bool {
  every first: Crossing {
    if first.from == from and tolerance.lets_cross(her, venue, first) { @trails.has(first) }
  }
}

// All that she can do after this crossing has been found.
spec fn Search.has_followed(
  self,
  her: Traveller,
  venue: Venue,
  arrival: Crossing,
  tolerance: Tolerance,
) -> Bool {
  every next: Crossing {
    if tolerance.lets_follow(her, venue, arrival, next) and tolerance.lets_cross(her, venue, next) {
      @trails.has(next)
    }
  }
}

// Nothing has been forgotten or become dearer since `before`, and whatever has changed is pending.
spec fn Search.extends(self, before: Search) -> Bool {
  (every crossing, _ in before.trails { @trails.has(crossing) })
    and (every crossing, known in before.trails {
      @trails.get(crossing) is some(trail) and trail.cost <= known.cost
    })
    and (every crossing, _ in before.trails {
      if before.is_pending(crossing) { @is_pending(crossing) }
    })
    and every crossing, trail in @trails {
      before.trails.get(crossing) == trail or @is_pending(crossing)
    }
}

// `next` was the cheapest that was pending in `before`, and nothing else has been removed.
spec fn Search.has_taken(self, before: Search, next: Pending) -> Bool {
  identical(@trails, before.trails)
    and before.pending.items().has(next)
    and (every item in @pending.items() { before.pending.items().has(item) })
    and every item in before.pending.items() {
      next.cost <= item.cost and (item == next or @pending.items().has(item))
    }
}

spec fn Search.is_clear(self) -> Bool {
  (every _, trail in @trails { trail.cost.is_clear() })
    and every item in @pending.items() { item.cost.is_clear() }
}

fn Search.offer(edit self, crossing: Crossing, trail: Trail) {
  claim @extends(old self) and @trails.get(crossing) is some(kept) and kept.cost <= trail.cost
  claim if (old self).is_clear() and trail.cost.is_clear() { @is_clear() }
  claim every other, kept in @trails {
    (other == crossing and kept == trail) or (old @trails).get(other) == kept
  }

  if @trails.get(crossing) is some(known) and known.cost <= trail.cost { return }
  @trails[crossing] = trail
  @pending.push(Pending { cost: trail.cost, crossing }, is_cheaper)
}

fn Search.starting_with(her: Traveller, venue: Venue, exits: [Crossing]) -> Search {
  claim every first in exits { result.trails.has(first) }
  claim every crossing, trail in result.trails {
    exits.has(crossing) and trail.previous is none and result.is_pending(crossing)
  }

  claim if every first in exits { can_cross(her, venue, first, :with_help) } {
    result.is_clear() and every crossing, trail in result.trails {
      trail.cost.effort() == Effort {}.after(her, venue, crossing)
    }
  }

  var search = Search {}
  for first in exits {
    search.offer(first, Trail { cost: Cost {}.after(her, venue, [], first), previous: none })
  }

  search
}

// Removes the cheapest pending crossing.
fn Search.take_next(edit self) -> Pending? {
  claim identical(@trails, old @trails)
  claim if result is some(next) {
    @has_taken(old self, next)
  } else {
    (old @pending).is_empty() and @pending.is_empty()
  }

  @pending.pop(is_cheaper)
}

fn Search.route_to(self, last: Crossing) -> List<Crossing> {
  claim result.size > 0 and result[result.size - 1] == last
  claim every crossing in result { @trails.has(crossing) }
  claim @trails[result[0]].previous is none
  claim every at in 1..result.size { @trails[result[at]].previous == result[at - 1] }

  var route: List<Crossing> = [last], current = last
  while @trails[current].previous is some(previous) {
    invariant route.size > 0 and route[0] == last and route[route.size - 1] == current
    invariant every at in 1..route.size { @trails.get(route[at - 1])?.previous == route[at] }

    route.push(previous)
    current = previous
  }

  route.reversed()
}

// Offers each of the exits that she can get to after `arrival`.
fn Search.follow(
  edit self,
  her: Traveller,
  venue: Venue,
  arrival: Pending,
  exits: [Crossing],
  tolerance: Tolerance,
) {
  spec is_open = every next in exits { next.from == arrival.crossing.to }
  claim @extends(old self)
  claim if is_open {
    every next in exits {
      if tolerance.lets_follow(her, venue, arrival.crossing, next) { @trails.has(next) }
    }
  }

  claim if is_open {
    every next, trail in @trails {
      (old @trails).get(next) == trail
        or (exits.has(next)
          and trail.previous == arrival.crossing
          and can_follow(her, venue, arrival.crossing, next, tolerance.worst))
    }
  }

  spec is_ranking = is_open
    and tolerance.is_strict()
    and (old self).is_clear()
    and arrival.cost.is_clear()
    and every next in exits { can_cross(her, venue, next, :with_help) }
  claim if is_ranking {
    @is_clear() and @has_grown_from(old self, her, venue, arrival)
  }

  claim if is_ranking {
    every next in exits {
      if can_follow(her, venue, arrival.crossing, next, tolerance.worst) {
        @reaches(next, arrival.cost.effort().after(her, venue, next))
      }
    }
  }

  for next in exits {
    between = check_between(her, venue, arrival.crossing, next)
    if not tolerance.accepts(between) { continue }
    cost = arrival.cost.after(her, venue, between, next)
    @offer(next, Trail { cost, previous: arrival.crossing })
  }
}

// Returns the cheapest route that's tolerated, if there is one. She has to be able to turn at both
// ends. The venue has to be valid, and has to have both places.
pub fn find_route(
  her: Traveller,
  venue: Venue,
  from: Text,
  to: Text,
  tolerance: Tolerance,
) -> List<Crossing>? {
  claim match result {
    some(route) => is_route(her, venue, route, from, to, tolerance.worst)
    none =>
      reasons.cover_every_route(tolerance.except.keys(), her, venue, from, to, tolerance.worst)
  }

  claim if result is none and tolerance.except.is_empty() {
    has_no_route(her, venue, from, to, tolerance.worst)
  }

  claim if result is some(route) and tolerance.is_strict() {
    effort.is_easiest(her, venue, route, from, to, tolerance.worst)
  }

  if not tolerance.accepts(check_stop(her, venue, from)) { return none }
  if not tolerance.accepts(check_stop(her, venue, to)) { return none }

  exits = tolerated_exits(her, venue, tolerance)
  prove if tolerance.is_strict() {
    every crossing: Crossing {
      if can_cross(her, venue, crossing, tolerance.worst) {
        can_cross(her, venue, crossing, :with_help)
      }
    }
  }

  var search = Search.starting_with(her, venue, exits[from])
  loop {
    invariant search.is_sound(her, venue, from, tolerance.worst)
    invariant search.has_started(her, venue, from, tolerance)
    invariant every crossing, _ in search.trails {
      search.is_pending(crossing)
        or (crossing.to != to and search.has_followed(her, venue, crossing, tolerance))
    }

    invariant if tolerance.is_strict() {
      search.is_clear() and search.is_ranked(her, venue, from, to, tolerance.worst)
    }

    spec start = search
    arrival = search.take_next() else break
    if arrival.crossing.to == to {
      route = search.route_to(arrival.crossing)
      proof if tolerance.is_strict() {
        first_to_arrive_is_easiest(
          start, search, arrival, route, her, venue, from, to, tolerance.worst,
        )
      }

      return route
    }

    onward = exits[arrival.crossing.to]
    prove every next in onward {
      next.from == arrival.crossing.to and can_cross(her, venue, next, tolerance.worst)
    }

    prove if tolerance.is_strict() { search.is_clear() and arrival.cost.is_clear() }
    prove if tolerance.is_strict() {
      every next in onward { can_cross(her, venue, next, :with_help) }
    }

    prove search.trails.has(arrival.crossing)
    prove every crossing, _ in start.trails {
      if start.is_pending(crossing) and crossing != arrival.crossing { search.is_pending(crossing) }
    }

    spec before = search
    search.follow(her, venue, arrival, onward, tolerance)
    proof if tolerance.is_strict() {
      stays_ranked(start, before, search, arrival, her, venue, from, to, tolerance.worst)
    }

    prove search.has_followed(her, venue, arrival.crossing, tolerance)
    prove every crossing, _ in before.trails {
      if before.has_followed(her, venue, crossing, tolerance) {
        search.has_followed(her, venue, crossing, tolerance)
      }
    }

    prove every crossing, _ in before.trails {
      if before.is_pending(crossing) { search.is_pending(crossing) }
    }
  }

  proof nothing_was_missed(search, her, venue, from, to, tolerance)
  none
}

// Any tolerated route would have been found, one crossing after another, by a search that has run
// its course.
proof fn nothing_was_missed(
  search: Search,
  her: Traveller,
  venue: Venue,
  from: Text,
  to: Text,
  tolerance: Tolerance,
) {
  require search.has_started(her, venue, from, tolerance)
  require every crossing, _ in search.trails {
    crossing.to != to and search.has_followed(her, venue, crossing, tolerance)
  }

  claim reasons.cover_every_route(tolerance.except.keys(), her, venue, from, to, tolerance.worst)

  prove every route: List<Crossing> {
    if is_route(her, venue, route, from, to, tolerance.worst) {
      any finding in tolerance.except.keys() { reasons.along(her, venue, route, finding) }
    }
  } by {
    if every finding in tolerance.except { not reasons.along(her, venue, route, finding) } {
      prove every at in 0..route.size { tolerance.lets_cross(her, venue, route[at]) }
      prove every at in 1..route.size {
        tolerance.lets_follow(her, venue, route[at - 1], route[at])
      }

      prove every at in 0..route.size { search.trails.has(route[at]) }
    }
  }
}

// She can make the first `count` crossings of the route.
spec fn can_begin(
  her: Traveller,
  venue: Venue,
  route: [Crossing],
  count: Int,
  outlook: Verdict,
) -> Bool {
  count <= route.size
    and (count <= 0 or can_stop(her, venue, route[0].from, outlook))
    and (every at in 0..count { can_cross(her, venue, route[at], outlook) })
    and every at in 1..count { can_follow(her, venue, route[at - 1], route[at], outlook) }
}

// Lists all that she runs into along a route, in order.
pub fn findings_along(her: Traveller, venue: Venue, route: [Crossing]) -> List<Finding> {
  claim every finding: Finding {
    result.has(finding) == reasons.along(her, venue, route, finding)
  }

  claim every finding in result { finding.verdict != :independent }
  claim every from: Text {
    every to: Text {
      every outlook: Verdict {
        is_route(her, venue, route, from, to, outlook)
          == (is_route(her, venue, route, from, to, :unsuitable) and all_within(result, outlook))
      }
    }
  }

  var found = List<Finding>()
  for at, crossing in route {
    invariant every finding: Finding {
      found.has(finding)
        == ((at > 0 and reasons.at_stop(her, venue, route[0].from, finding))
          or (any done in 0..at { reasons.on_crossing(her, venue, route[done], finding) })
          or any done in 1..at {
            reasons.between(her, venue, route[done - 1], route[done], finding)
          })
    }

    invariant every finding in found { finding.verdict != :independent }
    invariant every outlook: Verdict {
      can_begin(her, venue, route, at, outlook)
        == (can_begin(her, venue, route, at, :unsuitable) and all_within(found, outlook))
    }

    found += if at == 0 {
      check_stop(her, venue, crossing.from)
    } else {
      check_between(her, venue, route[at - 1], crossing)
    }

    found += check_crossing(her, venue, crossing)
  }

  if route.last() is some(last) { found += check_stop(her, venue, last.to) }
  found
}

// Maps each place to the tolerated crossings that leave it.
fn tolerated_exits(
  her: Traveller,
  venue: Venue,
  tolerance: Tolerance,
) -> Map<Text, List<Crossing>> {
  claim every place, listed in result {
    every crossing: Crossing {
      listed.has(crossing)
        == (crossing.from == place and tolerance.lets_cross(her, venue, crossing))
    }
  }

  tolerated =
    all_crossings(venue).filter(crossing => tolerance.accepts(check_crossing(her, venue, crossing)))
  var exits = Map<Text, List<Crossing>>()
  for name, _ in venue.places { exits[name] = [] }

  for at, next in tolerated {
    invariant every place, listed in exits {
      every crossing: Crossing {
        listed.has(crossing) == (crossing.from == place and tolerated[..at].has(crossing))
      }
    }

    exits[next.from].push(next)
  }

  exits
}

fn all_crossings(venue: Venue) -> List<Crossing> {
  claim every crossing: Crossing { result.has(crossing) == is_recorded(venue, crossing) }

  var crossings = List<Crossing>()
  for name, passage in venue.passages {
    invariant every crossing: Crossing {
      crossings.has(crossing) == (is_recorded(venue, crossing) and not _rest.has(crossing.passage))
    }

    crossings += crossings_of(name, passage)
  }

  crossings
}

fn crossings_of(name: Text, passage: Passage) -> List<Crossing> {
  claim every crossing: Crossing {
    result.has(crossing)
      == (crossing.passage == name and promises.is_way_through(passage, crossing))
  }

  var crossings = List<Crossing>()
  for by_ramp in [false, true] {
    if by_ramp and passage.staff_ramp is none { continue }
    crossings.push(Crossing { passage: name, from: passage.from, to: passage.to, by_ramp })
    if not passage.one_way {
      crossings.push(Crossing { passage: name, from: passage.to, to: passage.from, by_ramp })
    }
  }

  crossings
}

fn check_crossing(her: Traveller, venue: Venue, crossing: Crossing) -> List<Finding> {
  claim every outlook: Verdict {
    if is_recorded(venue, crossing) {
      all_within(result, outlook) == can_cross(her, venue, crossing, outlook)
    }
  }

  claim every finding: Finding {
    result.has(finding) == reasons.on_crossing(her, venue, crossing, finding)
  }

  claim if can_cross(her, venue, crossing, :with_help) {
    result.size == effort.requests(her, venue, crossing)
      and every finding in result { finding.verdict == :with_help }
  }

  passage = venue.passages[crossing.passage]
  ramp = if crossing.by_ramp { passage.staff_ramp } else { none }
  checks.check_passage(her, crossing.passage, passage, crossing.from == passage.from, ramp)
}

fn count_tips(her: Traveller, venue: Venue, crossing: Crossing) -> Int {
  claim result == effort.tips(her, venue, crossing)

  if crossing.by_ramp { return 0 }
  passage = venue.passages[crossing.passage]
  checks.count_tips(her, passage, crossing.from == passage.from)
}

fn check_between(her: Traveller, venue: Venue, arrival: Crossing, next: Crossing) -> List<Finding> {
  claim every outlook: Verdict {
    if arrival.to == next.from {
      all_within(result, outlook) == can_follow(her, venue, arrival, next, outlook)
    }
  }

  claim every finding: Finding {
    result.has(finding) == reasons.between(her, venue, arrival, next, finding)
  }

  claim if all_within(result, :with_help) { result.is_empty() }

  checks.check_across(her, arrival.to, venue.places[arrival.to], arrival.passage, next.passage)
}

fn check_stop(her: Traveller, venue: Venue, place: Text) -> List<Finding> {
  claim every outlook: Verdict {
    all_within(result, outlook) == can_stop(her, venue, place, outlook)
  }

  claim every finding: Finding {
    result.has(finding) == reasons.at_stop(her, venue, place, finding)
  }

  checks.check_turn(her, place, venue.places[place])
}
