// Finds the easiest route from one place to another.
//
// Whether she can leave a place by some passage depends on the one that she came in by, so the
// search goes from crossing to crossing, and not from place to place. A route may therefore pass
// through a place twice, as when she goes on to a larger room to turn round. It also depends on the
// steps that she has just taken and how far she has backed, so a crossing keeps each trail that no
// earlier one is as good as.
part proofs/search

import ./backing
import ./doubling { Pass }
import ./effort { Effort }
import ../findings { Finding, Verdict, all_within }
import ./flights { Behind, Tally, behind, can_go_on }
import ./promises { can_be_in, can_cross, has_no_route, is_recorded, is_route }
import ./reasons
import ./reversing { backed, can_back }
import ./route_checks {
  can_begin, can_set_off, check_arrival, check_backwards_crossing, check_crossing,
  check_floor_before, check_stop, lists_crossing, on_setting_off,
}
import ./shortcuts
import ./steps { Flight, leaves_her_in_flight }
import ../traveller { Direction, Limit, Traveller }
import ./trips { Crossing, Trip }
import ../venue { Passage, Venue }

// What a route may run into: findings no worse than `worst`, apart from those in `except`.
pub data Tolerance {
  worst: Verdict,
  except: Set<Finding> = Set(),
  // Floors that it may not double back on. Remembering every pass over them can take a trail for
  // each combination of floors, so unless it's asked to, the search only remembers the latest.
  no_doubling: Set<Text> = Set(),
  remembers_all: Bool = false,
}

// Only these searches find a route that she may be given.
pub spec fn Tolerance.is_strict(self) -> Bool {
  @worst is :independent | :with_help and @except.is_empty() and @no_doubling.is_empty()
}

pub spec fn Tolerance.rules_out(
  self,
  her: Traveller,
  venue: Venue,
  route: [Crossing],
  trip: Trip,
) -> Bool {
  (any finding in @except { reasons.along(her, venue, route, trip, finding) })
    or flights.turns_back(her, venue, route)
    or any floor in @no_doubling { reasons.doubles_back(venue, route, floor) }
}

spec fn Tolerance.counts(self, direction: Direction) -> Bool {
  any finding in @except {
    finding.issue is :many_steps(named, _, _) | :long_flight(named, _, _) and named == direction
  }
}

spec fn Tolerance.counts_distance(self) -> Bool {
  any finding in @except { finding.issue is :far_to_back(..) }
}

// Says which of her counts have to be equal before two trails can be compared: the steps in a row
// in each of these directions, and the distance that she has backed.
data Exactness { steps: List<Direction>, distance: Bool }

spec fn Exactness.are_for(self, tolerance: Tolerance) -> Bool {
  @steps.has(:up) == tolerance.counts(:up)
    and @steps.has(:down) == tolerance.counts(:down)
    and @distance == tolerance.counts_distance()
}

// A shorter flight is usually better. But once a finding about steps in a row is ruled out, a
// longer one may be the only one that's tolerated, since it passes her limit somewhere else. The
// same goes for the distance that she has backed.
fn Tolerance.exactness(self) -> Exactness {
  claim result.are_for(self)

  steps = Direction.all.filter(
    direction => @except.any(
      finding => finding.issue is :many_steps(named, _, _) | :long_flight(named, _, _)
        and named == direction
    )
  )
  Exactness { steps, distance: @except.any(finding => finding.issue is :far_to_back(..)) }
}

fn Tolerance.accepts(self, found: [Finding]) -> Bool {
  claim result
    == (all_within(found, @worst) and every finding in @except { not found.has(finding) })

  found.all(finding => finding.verdict.is_within(@worst) and not @except.has(finding))
}

// A stop that she may not back out of needs her turning circle on every route, so it's checked
// before the search begins. `Progress.after` checks any other, as she leaves it or arrives.
fn Tolerance.accepts_stops(self, her: Traveller, venue: Venue, trip: Trip) -> Bool {
  (trip.may_back_out or @accepts(check_stop(her, venue, trip.from)))
    and (trip.may_back_out_next or @accepts(check_stop(her, venue, trip.to)))
}

// Costs are compared field by field, so any detour is better than one more request for help.
data Cost {
  obstacles: Int = 0,
  questions: Int = 0,
  tips: Int = 0,  // Steps that she has to be tipped over, which is the worst kind of help.
  requests: Int = 0,
  passages: Int = 0,
}

Cost is Ordered

// With no obstacles or questions, costs are in the same order as their efforts.
spec fn Cost.is_clear(self) -> Bool { @obstacles == 0 and @questions == 0 }

spec fn Cost.effort(self) -> Effort {
  Effort { tips: @tips, requests: @requests, passages: @passages }
}

fn Cost.plus(self, found: [Finding]) -> Cost {
  claim if every finding in found { finding.verdict == :with_help } {
    result.is_clear() == @is_clear()
      and result.effort() == Effort { ..@effort(), requests: @requests + found.size }
  }

  Cost {
    ..self,
    obstacles: @obstacles + found.count(finding => finding.verdict is :unsuitable),
    questions: @questions + found.count(finding => finding.verdict is :unknown),
    requests: @requests + found.count(finding => finding.verdict is :with_help),
  }
}

// Adds the findings to the cost, or returns none if any of them isn't tolerated.
fn Tolerance.charge(self, cost: Cost, found: [Finding]) -> Cost? {
  if @accepts(found) { cost.plus(found) } else { none }
}

// All that matters about the way that she has come, apart from its last crossing.
data Progress {
  cost: Cost = Cost {},
  flight: Flight = Flight {},
  backed: i128 = 0,         // How far she's known to have backed, counting ramps, if she still is.
  passes: List<Pass> = [],  // Those that are remembered, over floors with no doubling back.
}

// Whatever she can go on to do after `other`, she can do after this, and at no more cost.
fn Progress.is_as_good_as(self, other: Progress, her: Traveller, exact: Exactness) -> Bool {
  claim if result { @can_replace(other, her, exact) }

  @cost <= other.cost
    and @flight.is_as_good_as(other.flight, her, exact.steps)
    and backing.is_as_good_as(@backed, other.backed, her, exact.distance)
    and @passes.all(pass => other.passes.has(pass))
}

// A crossing, and what she finds in it if she isn't in the middle of a flight.
data Exit { crossing: Crossing, found: List<Finding> }

// Returns her progress after one more crossing, or none if that isn't tolerated. `arrival` is the
// crossing before it, if there is one.
fn Progress.after(
  self,
  her: Traveller,
  venue: Venue,
  trip: Trip,
  arrival: read Crossing?,
  exit: Exit,
  tolerance: Tolerance,
) -> Progress? {
  proved require exit.is_checked(her, venue, trip) and @is_tolerable(her, tolerance)
  proved require arrival is not some(last) or last.to == exit.crossing.from

  spec pass = doubling.pass_before(venue, arrival, exit.crossing)
  claim match result {
    some(reached) => reached.is_tolerable(her, tolerance)
      and reached.comes_from(self, her, venue, trip, arrival, exit.crossing, tolerance)
      and every kept in reached.passes { kept == pass or @passes.has(kept) }
    none => not tolerance.lets_go(her, venue, trip, @mark(), arrival, exit.crossing)
      or tolerance.forbids(pass, @passes)
  }

  next = exit.crossing
  if arrival is some(last) {
    if next.backwards and not backing.goes_on(her, venue, last, next) { return none }

    // Going straight back from a short landing never works, and only changes her count of steps.
    if last.passage == next.passage and leaves_her_in_flight(her, venue, last) { return none }
  }

  in_flight: List<Finding>? = if @flight == Flight {} {
    none
  } else {
    check_crossing(her, venue, @flight, next)
  }

  found = in_flight else exit.found
  prove lists_crossing(found, her, venue, @flight.behind(), next)

  var cost = Cost { ..@cost, passages: @cost.passages + 1 }
  cost = try tolerance.charge(cost, found)
  cost = try tolerance.charge(cost, check_floor_before(her, venue, arrival, next))
  if next.backwards {
    cost = try tolerance.charge(cost, check_backwards_crossing(her, venue, @backed, next))
  }

  // If she may back out of the last stop, the room that she needs there depends on how she arrives.
  // Otherwise `Tolerance.accepts_stops` has checked it already.
  if trip.may_back_out_next and next.to == trip.to {
    cost = try tolerance.charge(cost, check_arrival(her, venue, trip, next))
  }

  // She's never tipped without asking for help, here or earlier in the flight.
  if not found.is_empty() or in_flight is not none { cost.tips += @flight.tips(her, venue, next) }

  passes = try @passes_after(venue, arrival, next, tolerance)
  total = backing.total_after(venue, @backed, next)
  Progress { cost, flight: @flight.after(her, venue, next), backed: total, passes }
}

// Returns the passes to remember once she has gone on by `next`, or none if she may not.
fn Progress.passes_after(
  self,
  venue: Venue,
  arrival: read Crossing?,
  next: Crossing,
  tolerance: Tolerance,
) -> List<Pass>? {
  spec made = doubling.pass_before(venue, arrival, next)
  claim match result {
    some(passes) => every kept in passes { kept == made or @passes.has(kept) }
    none => tolerance.forbids(made, @passes)
  }

  if not tolerance.no_doubling.has(next.from) { return @passes }
  pass = Pass.before(venue, arrival, next)
  if @passes.any(earlier => pass.doubles_back_on(earlier)) { return none }
  var passes: List<Pass> = if tolerance.remembers_all { @passes } else { [] }
  passes.push_unique(pass)
  passes
}

// A way to make a crossing. `previous` is the trail that it follows, or none if it begins a route.
data Trail { crossing: Crossing, progress: Progress, previous: Size? }

data Pending { cost: Cost, trail: Size }

fn is_cheaper(a: Pending, b: Pending) -> Bool { a.cost < b.cost }

// The state of Dijkstra's algorithm. A trail is known by its position in `trails`, and never
// changes.
type Search {
  exact: Exactness,
  trails: List<Trail> = [],
  by_crossing: Map<Crossing, List<Size>> = Map(),
  pending: Heap<Pending> = Heap(),
}
  claim every crossing, rivals in @by_crossing {
    every at in rivals { at < @trails.size and @trails[at].crossing == crossing }
  }
  claim every item in @pending.items() {
    item.trail < @trails.size and @trails[item.trail].progress.cost == item.cost
  }
  claim is_heap(@pending.items(), is_cheaper)

spec fn Search.is_pending(self, at: Int) -> Bool {
  any item in @pending.items() { item.trail == at }
}

// Nothing has changed since `before`, except for new trails, which are pending.
spec fn Search.extends(self, before: Search) -> Bool {
  @exact == before.exact and before.trails.is_prefix_of(@trails) and every at in 0..@trails.size {
    if at >= before.trails.size or before.is_pending(at) { @is_pending(at) }
  }
}

spec fn Search.is_for(self, her: Traveller, tolerance: Tolerance) -> Bool {
  @exact.are_for(tolerance)
    and every trail in @trails { trail.progress.is_tolerable(her, tolerance) }
}

// Keeps the trail, unless one that's as good makes the same crossing.
fn Search.offer(
  edit self,
  her: Traveller,
  crossing: Crossing,
  progress: Progress,
  previous: Size?,
) {
  claim @extends(old self)
  claim @trails == old @trails or @trails == old @trails + [Trail { crossing, progress, previous }]
  claim any kept in @trails {
    kept.crossing == crossing and kept.progress.can_replace(progress, her, @exact)
  }

  if @by_crossing.get(crossing) is some(rivals)
      and rivals.any(at => @trails[at].progress.is_as_good_as(progress, her, @exact)) {
    return
  }

  @by_crossing.get_or_insert(crossing, []).push(@trails.size)
  @pending.push(Pending { cost: progress.cost, trail: @trails.size }, is_cheaper)
  @trails.push(Trail { crossing, progress, previous })
}

// Removes the cheapest pending trail.
fn Search.take_next(edit self) -> Size? {
  claim @trails == old @trails and @exact == old @exact
  claim result is not some(taken) or taken < @trails.size
  claim every at in 0..@trails.size {
    if (old self).is_pending(at) {
      result is some(taken)
        and @trails[taken].progress.cost <= @trails[at].progress.cost
        and (at == taken or @is_pending(at))
    }
  }

  @pending.pop(is_cheaper)?.trail
}

// Lists the trails that lead to `last`, in order.
fn Search.chain_to(self, last: Size) -> List<Size> {
  claim is_chain(@trails, result) and result[result.size - 1] == last

  var chain: List<Size> = [last], current = last
  while @trails[current].previous is some(previous) {
    invariant chain.size > 0 and chain[0] == last and chain[chain.size - 1] == current
    invariant every at in 1..chain.size { @trails.get(chain[at - 1])?.previous == chain[at] }

    chain.push(previous)
    current = previous
  }

  chain.reversed()
}

// Offers each of the exits that she can get to after the trail `previous`, or at the start.
fn Search.follow(
  edit self,
  her: Traveller,
  venue: Venue,
  trip: Trip,
  previous: Size?,
  exits: [Exit],
  tolerance: Tolerance,
) {
  spec from = if previous is some(at) { (old @trails).get(at) } else { none }
  spec start = from?.progress else Progress {}
  proved require @is_for(her, tolerance)
  proved require every exit in exits {
    exit.is_checked(her, venue, trip)
      and (from is not some(trail) or trail.crossing.to == exit.crossing.from)
  }

  claim @extends(old self) and @is_for(her, tolerance)
  claim every exit in exits {
    has_tried(@trails, start, her, venue, trip, from?.crossing, exit.crossing, tolerance)
  }

  claim every at in (old @trails).size..@trails.size {
    @trails[at].previous == previous
      and (any exit in exits { exit.crossing == @trails[at].crossing })
      and @trails[at].progress.comes_from(
        start,
        her,
        venue,
        trip,
        from?.crossing,
        @trails[at].crossing,
        tolerance,
      )
  }

  trail: Trail? = if previous is some(at) { @trails[at] } else { none }
  before = trail?.progress else Progress {}
  arrival = trail?.crossing
  for done, next in exits {
    // Left to find this for itself, the prover needs its longer search.
    invariant every exit in exits[..done] {
      has_tried(@trails, before, her, venue, trip, arrival, exit.crossing, tolerance)
    }

    progress = before.after(her, venue, trip, arrival, next, tolerance) else continue
    @offer(her, next.crossing, progress, previous)

    proof offer_is_a_try(
      @trails, @exact, before, progress, her, venue, trip, arrival, next.crossing, tolerance,
    )
  }
}

// Returns the cheapest route that's tolerated, if there is one. The venue has to be valid, and has
// to have both places.
pub fn find_route(
  her: Traveller,
  venue: Venue,
  trip: Trip,
  tolerance: Tolerance,
) -> List<Crossing>? {
  proved require reversing.is_allowed(her, venue, trip)
  claim match result {
    some(route) => is_route(her, venue, route, trip, tolerance.worst)
    none => every route: List<Crossing> {
      if is_route(her, venue, route, trip, tolerance.worst) {
        tolerance.rules_out(her, venue, route, trip)
      }
    }
  }

  claim if result is none and tolerance.except.is_empty() and trip.from != trip.to {
    has_no_route(her, venue, trip, tolerance.worst)
  } by {
    shortcuts.some_route_is_direct(her, venue, trip, tolerance.worst)
  }

  claim if result is some(route) and tolerance.is_strict() {
    effort.is_easiest(her, venue, route, trip, tolerance.worst)
  }

  if not tolerance.accepts_stops(her, venue, trip) { return none }

  exits = exits_by_place(her, venue, trip)
  var search = Search { exact: tolerance.exactness() }
  search.follow(her, venue, trip, none, exits[trip.from], tolerance)
  loop {
    invariant search.is_for(her, tolerance)
      and are_sound(search.trails, her, venue, trip, tolerance)
    invariant has_followed(search.trails, Progress {}, her, venue, trip, none, trip.from, tolerance)
    invariant every at, trail in search.trails {
      search.is_pending(at) or trail.is_done(search.trails, her, venue, trip, tolerance)
    }

    at = search.take_next() else break
    place = search.trails[at].crossing.to
    if place == trip.to {
      chain = search.chain_to(at)
      route = chain.map(each => search.trails[each].crossing)
      proof chain_is_route(search.trails, chain, route, route.size, her, venue, trip, tolerance)
      proof if tolerance.is_strict() {
        first_to_arrive_is_easiest(search.trails, route, her, venue, trip, tolerance)
      }

      return route
    }

    spec known = search.trails
    search.follow(her, venue, trip, at, exits[place], tolerance)
    proof one_more_is_done(
      known,
      search.trails,
      known[at],
      exits[known[at].crossing.to],
      her,
      venue,
      trip,
      tolerance,
    )
  }

  proof routes_cross_frontier(search.trails, none, her, venue, trip, tolerance)
  none
}

// Maps each place to the crossings that leave it.
fn exits_by_place(her: Traveller, venue: Venue, trip: Trip) -> Map<Text, List<Exit>> {
  claim every place, listed in result { are_exits_of(listed, her, venue, trip, place) }

  crossings = all_crossings(venue, trip)
  var exits = Map<Text, List<Exit>>()
  for name, _ in venue.places { exits[name] = [] }

  for at, crossing in crossings {
    invariant every place, listed in exits {
      every exit in listed {
        exit.crossing.from == place and exit.is_checked(her, venue, trip)
      }
    }

    invariant every done in crossings[..at] {
      exits.get(done.from) is some(listed) and any exit in listed { exit.crossing == done }
    }

    found = check_crossing(her, venue, Flight {}, crossing)
    exits[crossing.from].push(Exit { crossing, found })
  }

  exits
}

fn all_crossings(venue: Venue, trip: Trip) -> List<Crossing> {
  claim every crossing: Crossing { result.has(crossing) == is_open(venue, trip, crossing) }

  var crossings = List<Crossing>()
  for name, passage in venue.passages {
    invariant every crossing: Crossing {
      crossings.has(crossing)
        == (is_open(venue, trip, crossing) and not _rest.has(crossing.passage))
    }

    crossings += crossings_of(name, passage, false)
    if trip.may_back_out { crossings += crossings_of(name, passage, true) }
  }

  crossings
}

fn crossings_of(name: Text, passage: Passage, backwards: Bool) -> List<Crossing> {
  claim every crossing: Crossing {
    result.has(crossing)
      == (crossing.passage == name
        and crossing.backwards == backwards
        and promises.is_way_through(passage, crossing))
  }

  var crossings = List<Crossing>()
  for by_ramp in [false, true] {
    if by_ramp and passage.staff_ramp is none { continue }
    crossings.push(Crossing {
      passage: name,
      from: passage.from,
      to: passage.to,
      by_ramp,
      backwards,
    })

    if not passage.one_way {
      crossings.push(Crossing {
        passage: name,
        from: passage.to,
        to: passage.from,
        by_ramp,
        backwards,
      })
    }
  }

  crossings
}
