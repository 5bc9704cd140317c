// Why the search misses no route, and why the first one that it finishes is the easiest.
//
// A trail is dropped if another is as good, so a given route may have no trail of its own. But at
// each of its crossings some trail leads it, and whatever the route does next, that trail can do
// too.
part of routes

// Where a route stands after some of its crossings.
spec data Mark { behind: Behind, backed: Int, effort: Effort }

spec fn Progress.mark(self) -> Mark {
  Mark { behind: @flight.behind(), backed: @backed, effort: @cost.effort() }
}

spec fn Mark.after(self, her: Traveller, venue: Venue, next: Crossing) -> Mark {
  Mark {
    behind: @behind.after(her, venue, next),
    backed: reversing.total_after(venue, @backed, next),
    effort: @effort.after(her, venue, @behind, next),
  }
}

spec fn mark_at(her: Traveller, venue: Venue, route: [Crossing], count: Int) -> Mark {
  Mark {
    behind: behind(her, venue, route, count),
    backed: backed(venue, route, count),
    effort: effort.so_far(her, venue, route, count),
  }
}

// The most that the flight may still cost after `mine`, beyond what it will after `other`.
spec fn debt(mine: Tally, other: Tally, alone: Limit) -> Effort {
  Effort {
    tips: max(0, mine.untipped - other.untipped),
    requests: if mine.steps <= alone.steps_in_a_row < other.steps { 1 } else { 0 },
  }
}

spec fn Mark.is_as_easy_as(self, other: Mark, her: Traveller) -> Bool {
  up = debt(@behind.up, other.behind.up, her.alone.up)
  down = debt(@behind.down, other.behind.down, her.alone.down)
  Effort {
    tips: @effort.tips + up.tips + down.tips,
    requests: @effort.requests + up.requests + down.requests,
    passages: @effort.passages,
  }.is_at_most(other.effort)
}

spec fn Mark.leads(self, other: Mark, her: Traveller, tolerance: Tolerance) -> Bool {
  opaque

  @behind.is_as_short_as(other.behind, her, tolerance.counts(:up), tolerance.counts(:down))
    and reversing.is_as_short_as(@backed, other.backed, her, tolerance.counts_distance())
    and (not tolerance.is_strict() or @is_as_easy_as(other, her))
}

spec fn Progress.can_replace(self, other: Progress, her: Traveller, exact: Exactness) -> Bool {
  @flight.behind()
      .is_as_short_as(other.flight.behind(), her, exact.steps.has(:up), exact.steps.has(:down))
    and reversing.is_as_short_as(@backed, other.backed, her, exact.distance)
    and (not (@cost.is_clear() and other.cost.is_clear())
      or @mark().is_as_easy_as(other.mark(), her))
    and every pass in @passes { other.passes.has(pass) }
}

proof fn leader_keeps_up(
  leader: Mark,
  other: Mark,
  her: Traveller,
  venue: Venue,
  trip: Trip,
  arrival: Crossing?,
  next: Crossing,
  tolerance: Tolerance,
) {
  require leader.leads(other, her, tolerance)
    and leader.behind.is_valid()
    and other.behind.is_valid()
  require tolerance.lets_go(her, venue, trip, other, arrival, next)
  claim tolerance.lets_go(her, venue, trip, leader, arrival, next)
  claim leader.after(her, venue, next).leads(other.after(her, venue, next), her, tolerance)

  if tolerance.is_strict() { stays_as_easy(leader, other, her, venue, next) }
}

proof fn stays_as_easy(leader: Mark, other: Mark, her: Traveller, venue: Venue, next: Crossing) {
  require is_recorded(venue, next) and leader.behind.is_valid() and other.behind.is_valid()
  require leader.is_as_easy_as(other, her)
  require leader.behind.is_as_short_as(other.behind, her, false, false)
  claim leader.after(her, venue, next).is_as_easy_as(other.after(her, venue, next), her)

  spec ups = flights.heights(venue, next, :up)
  spec downs = flights.heights(venue, next, :down)
  debt_covers(leader.behind.up, other.behind.up, ups, her.alone.up)
  debt_covers(leader.behind.down, other.behind.down, downs, her.alone.down)
}

// Whatever more steps cost after `mine`, beyond what they do after `other`, comes off the debt.
proof fn debt_covers(mine: Tally, other: Tally, more: [Int], alone: Limit) {
  require mine.untipped >= 0 and other.untipped >= 0
  require mine.steps <= other.steps or min(mine.steps, other.steps) > alone.steps_in_a_row

  spec owed = debt(mine, other, alone)
  spec left = debt(mine.after(more, alone), other.after(more, alone), alone)
  claim effort.tips_on_flight(mine, more, alone) + left.tips
    <= effort.tips_on_flight(other, more, alone) + owed.tips
  claim effort.requests_on_flight(mine, more, alone) + left.requests
    <= effort.requests_on_flight(other, more, alone) + owed.requests
}

// The crossing is recorded, and is only backwards if the trip allows that.
spec fn is_open(venue: Venue, trip: Trip, crossing: Crossing) -> Bool {
  is_recorded(venue, crossing) and (trip.may_back_out or not crossing.backwards)
}

spec fn Exit.is_checked(self, her: Traveller, venue: Venue, trip: Trip) -> Bool {
  opaque

  is_open(venue, trip, @crossing) and lists_crossing(@found, her, venue, Behind {}, @crossing)
}

spec fn are_exits_of(exits: [Exit], her: Traveller, venue: Venue, trip: Trip, place: Text) -> Bool {
  (every exit in exits {
    exit.crossing.from == place and exit.is_checked(her, venue, trip)
  })
    and every next: Crossing {
      if next.from == place and is_open(venue, trip, next) {
        any exit in exits { exit.crossing == next }
      }
    }
}

// The crossing leads to a stop where the room that she needs depends on how she arrives.
spec fn is_way_in(trip: Trip, next: Crossing) -> Bool {
  trip.may_back_out_next and next.to == trip.to
}

// She can make the crossing `next` after `arrival`, from where she stands.
spec fn can_go(
  her: Traveller,
  venue: Venue,
  trip: Trip,
  before: Mark,
  arrival: Crossing?,
  next: Crossing,
  outlook: Verdict,
) -> Bool {
  is_open(venue, trip, next)
    and can_cross(her, venue, next, outlook)
    and can_go_on(her, venue, before.behind, next, outlook)
    and can_set_off(her, venue, arrival, next, outlook)
    and can_back(her, venue, before.backed, next, outlook)
    and (not is_way_in(trip, next)
      or can_be_in(her, venue, next.to, reversing.drives_in(trip, next), outlook))
}

spec fn Tolerance.lets_go(
  self,
  her: Traveller,
  venue: Venue,
  trip: Trip,
  before: Mark,
  arrival: Crossing?,
  next: Crossing,
) -> Bool {
  opaque

  can_go(her, venue, trip, before, arrival, next, @worst)
    and (arrival is not some(last)
      or last.passage != next.passage
      or not flights.leaves_her_in_flight(her, venue, last))
    and every finding in @except {
      not reasons.on_crossing(her, venue, next, finding)
        and not reasons.in_flight(her, venue, before.behind, next, finding)
        and not on_setting_off(her, venue, arrival, next, finding)
        and not reasons.on_backing(her, venue, before.backed, next, finding)
        and not (is_way_in(trip, next)
          and reasons.at_stop(her, venue, next.to, reversing.drives_in(trip, next), finding))
    }
}

spec fn Tolerance.forbids(self, pass: Pass, remembered: [Pass]) -> Bool {
  @no_doubling.has(pass.floor) and any earlier in remembered { pass.doubles_back_on(earlier) }
}

spec fn Progress.is_tolerable(self, her: Traveller, tolerance: Tolerance) -> Bool {
  @flight.behind().is_possible(her, tolerance.worst)
    and reversing.is_possible(@backed, her, tolerance.worst)
    and (not tolerance.is_strict() or @cost.is_clear())
}

// This is what `before` becomes by a crossing that she can make.
spec fn Progress.comes_from(
  self,
  before: Progress,
  her: Traveller,
  venue: Venue,
  trip: Trip,
  arrival: Crossing?,
  next: Crossing,
  tolerance: Tolerance,
) -> Bool {
  opaque

  mark = before.mark().after(her, venue, next)
  can_go(her, venue, trip, before.mark(), arrival, next, tolerance.worst)
    and @flight.behind() == mark.behind
    and @backed == mark.backed
    and (not tolerance.is_strict() or @cost.effort() == mark.effort)
}

// Each trail follows on from an earlier one, or from the start.
spec fn are_sound(
  trails: [Trail],
  her: Traveller,
  venue: Venue,
  trip: Trip,
  tolerance: Tolerance,
) -> Bool {
  every at, trail in trails {
    trail.progress.is_tolerable(her, tolerance) and match trail.previous {
      some(previous) => previous < at
        and trail.progress.comes_from(
          trails[previous].progress,
          her,
          venue,
          trip,
          trails[previous].crossing,
          trail.crossing,
          tolerance,
        )
      none => trail.crossing.from == trip.from
        and trail.progress.comes_from(
          Progress {},
          her,
          venue,
          trip,
          none,
          trail.crossing,
          tolerance,
        )
    }
  }
}

// Some trail does as well as going from `before` by the crossing `next`.
spec fn has_tried(
  trails: [Trail],
  before: Progress,
  her: Traveller,
  venue: Venue,
  trip: Trip,
  arrival: Crossing?,
  next: Crossing,
  tolerance: Tolerance,
) -> Bool {
  pass = doubling.pass_before(venue, arrival, next)
  not tolerance.lets_go(her, venue, trip, before.mark(), arrival, next)
    or tolerance.forbids(pass, before.passes)
    or any trail in trails {
      trail.crossing == next
        and trail.progress.mark().leads(before.mark().after(her, venue, next), her, tolerance)
        and every kept in trail.progress.passes { kept == pass or before.passes.has(kept) }
    }
}

// The trail that was offered leads the way that was tried, and so does any that can replace it.
proof fn offer_is_a_try(
  trails: [Trail],
  exact: Exactness,
  before: Progress,
  offered: Progress,
  her: Traveller,
  venue: Venue,
  trip: Trip,
  arrival: Crossing?,
  next: Crossing,
  tolerance: Tolerance,
) {
  require exact.are_for(tolerance)
  require offered.comes_from(before, her, venue, trip, arrival, next, tolerance)
  require offered.is_tolerable(her, tolerance)
  require every pass in offered.passes {
    pass == doubling.pass_before(venue, arrival, next) or before.passes.has(pass)
  }

  require any kept in trails {
    kept.crossing == next
      and kept.progress.is_tolerable(her, tolerance)
      and kept.progress.can_replace(offered, her, exact)
  }

  claim has_tried(trails, before, her, venue, trip, arrival, next, tolerance)
}

spec fn has_followed(
  trails: [Trail],
  before: Progress,
  her: Traveller,
  venue: Venue,
  trip: Trip,
  arrival: Crossing?,
  place: Text,
  tolerance: Tolerance,
) -> Bool {
  opaque

  every next: Crossing {
    if next.from == place {
      has_tried(trails, before, her, venue, trip, arrival, next, tolerance)
    }
  }
}

// The trail ends short of `to`, and all that she can do after it has been tried.
spec fn Trail.is_done(
  self,
  trails: [Trail],
  her: Traveller,
  venue: Venue,
  trip: Trip,
  tolerance: Tolerance,
) -> Bool {
  @crossing.to != trip.to
    and has_followed(trails, @progress, her, venue, trip, @crossing, @crossing.to, tolerance)
}

// Trying each exit after `followed` takes the search from `known` to `trails`, and undoes nothing.
proof fn one_more_is_done(
  known: [Trail],
  trails: [Trail],
  followed: Trail,
  exits: [Exit],
  her: Traveller,
  venue: Venue,
  trip: Trip,
  tolerance: Tolerance,
) {
  require known.is_prefix_of(trails) and followed.crossing.to != trip.to
  require are_exits_of(exits, her, venue, trip, followed.crossing.to)
  require every exit in exits {
    has_tried(
      trails, followed.progress, her, venue, trip, followed.crossing, exit.crossing, tolerance,
    )
  }

  claim followed.is_done(trails, her, venue, trip, tolerance)
  claim every trail in known {
    if trail.is_done(known, her, venue, trip, tolerance) {
      trail.is_done(trails, her, venue, trip, tolerance)
    }
  }
}

// Following trails back from one to the next gives a route that she can take, at its last one's
// cost.
proof fn chain_is_route(
  trails: [Trail],
  chain: [Size],
  route: [Crossing],
  count: Int,
  her: Traveller,
  venue: Venue,
  trip: Trip,
  tolerance: Tolerance,
) {
  require are_sound(trails, her, venue, trip, tolerance) and is_chain(trails, chain)
  require route.size == chain.size
    and every at in 0..chain.size { route[at] == trails[chain[at]].crossing }
  require 1 <= count <= route.size

  spec reached = trails[chain[count - 1]].progress.mark()
  claim route[0].from == trip.from and can_begin(her, venue, route, count, tolerance.worst)
  claim every at in 0..count { is_open(venue, trip, route[at]) }
  claim if is_way_in(trip, route[count - 1]) {
    can_be_in(her, venue, trip.to, reversing.drives_in(trip, route[count - 1]), tolerance.worst)
  }

  claim reached.behind == behind(her, venue, route, count)
  claim reached.backed == backed(venue, route, count)
  claim if tolerance.is_strict() { reached.effort == effort.so_far(her, venue, route, count) }

  decreases count

  if count > 1 {
    chain_is_route(trails, chain, route, count - 1, her, venue, trip, tolerance)
  }
}

spec fn is_chain(trails: [Trail], chain: [Size]) -> Bool {
  chain.size > 0
    and (every at in chain { at < trails.size })
    and trails[chain[0]].previous is none
    and every at in 1..chain.size { trails[chain[at]].previous == chain[at - 1] }
}

// Every trail is done, apart from those that take at least the effort `least`.
spec fn have_frontier(
  trails: [Trail],
  least: Effort?,
  her: Traveller,
  venue: Venue,
  trip: Trip,
  tolerance: Tolerance,
) -> Bool {
  (least is none or tolerance.is_strict())
    and has_followed(trails, Progress {}, her, venue, trip, none, trip.from, tolerance)
    and every trail in trails {
      is_beyond(trail.progress.cost.effort(), least)
        or trail.is_done(trails, her, venue, trip, tolerance)
    }
}

spec fn is_beyond(spent: Effort, least: Effort?) -> Bool {
  least is some(frontier) and frontier.is_at_most(spent)
}

// The trail leads the route after `count` crossings, and only remembers passes that the route made.
spec fn Trail.stands_in_for(
  self,
  route: [Crossing],
  count: Int,
  her: Traveller,
  venue: Venue,
  tolerance: Tolerance,
) -> Bool {
  route.get(count - 1) == @crossing
    and @progress.mark().leads(mark_at(her, venue, route, count), her, tolerance)
    and doubling.were_made(@progress.passes, venue, route, count)
}

// At each point along a tolerated route, either a trail stands in for it, or it has gone beyond the
// frontier.
proof fn no_shortcut(
  trails: [Trail],
  least: Effort?,
  route: [Crossing],
  count: Int,
  her: Traveller,
  venue: Venue,
  trip: Trip,
  tolerance: Tolerance,
) {
  require have_frontier(trails, least, her, venue, trip, tolerance)
  require is_route(her, venue, route, trip, tolerance.worst) and 1 <= count <= route.size
  require not tolerance.rules_out(her, venue, route, trip)
  claim is_beyond(effort.so_far(her, venue, route, count), least)
    or any trail in trails { trail.stands_in_for(route, count, her, venue, tolerance) }

  decreases count

  route_is_let_through(route, count - 1, her, venue, trip, tolerance)
  if count == 1 {
    stand_in_goes_on(trails, Progress {}, route, 0, her, venue, trip, tolerance)
  } else {
    no_shortcut(trails, least, route, count - 1, her, venue, trip, tolerance)
    prove every trail in trails {
      if trail.stands_in_for(route, count - 1, her, venue, tolerance) {
        is_beyond(effort.so_far(her, venue, route, count - 1), least)
          or any next in trails { next.stands_in_for(route, count, her, venue, tolerance) }
      }
    } by {
      if trail.is_done(trails, her, venue, trip, tolerance) {
        stand_in_goes_on(trails, trail.progress, route, count - 1, her, venue, trip, tolerance)
      }
    }
  }
}

spec fn Tolerance.lets_through(
  self,
  route: [Crossing],
  at: Int,
  her: Traveller,
  venue: Venue,
  trip: Trip,
) -> Bool {
  next = route.get(at) else return false
  @lets_go(her, venue, trip, mark_at(her, venue, route, at), route.get(at - 1), next)
    and (at == 0 or route[at - 1].to == next.from)
    and not (@no_doubling.has(next.from) and reasons.doubles_back(venue, route, next.from))
}

proof fn route_is_let_through(
  route: [Crossing],
  at: Int,
  her: Traveller,
  venue: Venue,
  trip: Trip,
  tolerance: Tolerance,
) {
  require is_route(her, venue, route, trip, tolerance.worst) and 0 <= at < route.size
  require not tolerance.rules_out(her, venue, route, trip)
  claim tolerance.lets_through(route, at, her, venue, trip)

  if is_way_in(trip, route[at]) {
    every_way_in_counts(route, at, her, venue, trip, tolerance.worst)
  }
}

// A route that comes to its last stop early, and goes on, needs no less room than if it ended
// there.
proof fn every_way_in_counts(
  route: [Crossing],
  at: Int,
  her: Traveller,
  venue: Venue,
  trip: Trip,
  outlook: Verdict,
) {
  require is_route(her, venue, route, trip, outlook) and 0 <= at < route.size
  require is_way_in(trip, route[at])

  spec drives_in = reversing.drives_in(trip, route[at])
  claim can_be_in(her, venue, trip.to, drives_in, outlook)
  claim every finding: Finding {
    if reasons.at_stop(her, venue, trip.to, drives_in, finding) {
      reasons.along(her, venue, route, trip, finding)
    }
  }

  if not route[at].backwards {
    reversing.stays_forwards(her, venue, route, at, route.size - 1, outlook)
  } else if at + 1 < route.size {
    reversing.leaves_as_she_came(her, venue, route[at], route[at + 1], outlook)
  }
}

proof fn stand_in_goes_on(
  trails: [Trail],
  before: Progress,
  route: [Crossing],
  at: Int,
  her: Traveller,
  venue: Venue,
  trip: Trip,
  tolerance: Tolerance,
) {
  require 0 <= at < route.size and tolerance.lets_through(route, at, her, venue, trip)
  require before.mark().leads(mark_at(her, venue, route, at), her, tolerance)
  require doubling.were_made(before.passes, venue, route, at)
  require has_followed(
    trails,
    before,
    her,
    venue,
    trip,
    route.get(at - 1),
    route[at].from,
    tolerance,
  )
  claim any trail in trails { trail.stands_in_for(route, at + 1, her, venue, tolerance) }

  spec arrival = route.get(at - 1)
  spec pass = doubling.pass_before(venue, arrival, route[at])
  leader_keeps_up(
    before.mark(),
    mark_at(her, venue, route, at),
    her,
    venue,
    trip,
    arrival,
    route[at],
    tolerance,
  )
  prove mark_at(her, venue, route, at).after(her, venue, route[at])
    == mark_at(her, venue, route, at + 1)
  prove doubling.is_pass_at(pass, venue, route, at)
  prove has_tried(trails, before, her, venue, trip, arrival, route[at], tolerance)
}

// No trail that reaches `to` is done, so any tolerated route has to go beyond the frontier.
proof fn routes_cross_frontier(
  trails: [Trail],
  least: Effort?,
  her: Traveller,
  venue: Venue,
  trip: Trip,
  tolerance: Tolerance,
) {
  require have_frontier(trails, least, her, venue, trip, tolerance)
  claim every route: List<Crossing> {
    if is_route(her, venue, route, trip, tolerance.worst)
        and not tolerance.rules_out(her, venue, route, trip) {
      is_beyond(effort.so_far(her, venue, route, route.size), least)
    }
  } by {
    no_shortcut(trails, least, route, route.size, her, venue, trip, tolerance)
  }
}

proof fn first_to_arrive_is_easiest(
  trails: [Trail],
  route: [Crossing],
  her: Traveller,
  venue: Venue,
  trip: Trip,
  tolerance: Tolerance,
) {
  spec least = effort.so_far(her, venue, route, route.size)

  require have_frontier(trails, least, her, venue, trip, tolerance)

  claim effort.is_easiest(her, venue, route, trip, tolerance.worst)

  routes_cross_frontier(trails, least, her, venue, trip, tolerance)
  prove every other: List<Crossing> {
    if is_route(her, venue, other, trip, tolerance.worst) {
      not tolerance.rules_out(her, venue, other, trip)
    }
  }
}
