// Why the first route that Dijkstra's algorithm finishes is the easiest.
part of routes

spec fn Search.reaches(self, crossing: Crossing, most: Effort) -> Bool {
  @trails.get(crossing) is some(trail) and trail.cost.effort().is_at_most(most)
}

// No trail understates the effort of going back along it.
spec fn Search.is_priced(self, her: Traveller, venue: Venue) -> Bool {
  every crossing, trail in @trails {
    trail.cost.is_clear() and match trail.previous {
      some(previous) => @trails.get(previous) is some(earlier)
        and earlier.cost.effort().after(her, venue, crossing).is_at_most(trail.cost.effort())
      none => Effort {}.after(her, venue, crossing) == trail.cost.effort()
    }
  }
}

spec fn Search.has_priced_start(
  self,
  her: Traveller,
  venue: Venue,
  from: Text,
  outlook: Verdict,
) -> Bool {
  every first: Crossing {
    if first.from == from and can_cross(her, venue, first, outlook) {
      @reaches(first, Effort {}.after(her, venue, first))
    }
  }
}

// No trail would get any easier by coming from `arrival`, which takes the effort `spent`.
spec fn Search.has_priced_exits(
  self,
  her: Traveller,
  venue: Venue,
  arrival: Crossing,
  spent: Effort,
  outlook: Verdict,
) -> Bool {
  every next: Crossing {
    if can_follow(her, venue, arrival, next, outlook) and can_cross(her, venue, next, outlook) {
      @reaches(next, spent.after(her, venue, next))
    }
  }
}

// Any way to `to` has to go through a pending crossing, at no less than its cost.
spec fn Search.has_frontier(
  self,
  her: Traveller,
  venue: Venue,
  to: Text,
  outlook: Verdict,
) -> Bool {
  every crossing, trail in @trails {
    @is_pending(crossing)
      or (crossing.to != to
        and @has_priced_exits(her, venue, crossing, trail.cost.effort(), outlook))
  }
}

spec fn Search.is_ranked(
  self,
  her: Traveller,
  venue: Venue,
  from: Text,
  to: Text,
  outlook: Verdict,
) -> Bool {
  opaque

  @is_priced(her, venue)
    and @has_priced_start(her, venue, from, outlook)
    and @has_frontier(her, venue, to, outlook)
}

// Each trail that has changed since `before` comes from `arrival`, and costs one crossing more.
spec fn Search.has_grown_from(
  self,
  before: Search,
  her: Traveller,
  venue: Venue,
  arrival: Pending,
) -> Bool {
  every next, trail in @trails {
    before.trails.get(next) == trail
      or (trail.previous == arrival.crossing
        and trail.cost.is_clear()
        and trail.cost.effort() == arrival.cost.effort().after(her, venue, next))
  }
}

// One pass of the search takes `arrival` from `start`, which leaves `taken`, and follows it to get
// `followed`.
proof fn stays_ranked(
  start: Search,
  taken: Search,
  followed: Search,
  arrival: Pending,
  her: Traveller,
  venue: Venue,
  from: Text,
  to: Text,
  outlook: Verdict,
) {
  require start.is_ranked(her, venue, from, to, outlook)
  require taken.has_taken(start, arrival) and arrival.crossing.to != to and arrival.cost.is_clear()
  require followed.extends(taken) and followed.has_grown_from(taken, her, venue, arrival)
  require followed.has_priced_exits(her, venue, arrival.crossing, arrival.cost.effort(), outlook)
  claim followed.is_ranked(her, venue, from, to, outlook)

  prove start.is_priced(her, venue)
    and start.has_priced_start(her, venue, from, outlook)
    and start.has_frontier(her, venue, to, outlook)
  prove every crossing, trail in start.trails { followed.reaches(crossing, trail.cost.effort()) }
  prove followed.reaches(arrival.crossing, arrival.cost.effort())
  prove followed.is_priced(her, venue)
  prove followed.has_priced_start(her, venue, from, outlook)
  prove every crossing, trail in start.trails {
    if start.has_priced_exits(her, venue, crossing, trail.cost.effort(), outlook) {
      followed.has_priced_exits(her, venue, crossing, trail.cost.effort(), outlook)
    }
  }

  prove followed.has_frontier(her, venue, to, outlook)
}

// At each point along any route, either the search has got there as cheaply, or the route has
// already cost as much as the cheapest pending crossing.
proof fn no_shortcut(
  search: Search,
  least: Effort,
  her: Traveller,
  venue: Venue,
  route: [Crossing],
  count: Int,
  from: Text,
  to: Text,
  outlook: Verdict,
) {
  require search.has_priced_start(her, venue, from, outlook)
    and search.has_frontier(her, venue, to, outlook)
  require every crossing, trail in search.trails {
    if search.is_pending(crossing) { least.is_at_most(trail.cost.effort()) }
  }

  require is_route(her, venue, route, from, to, outlook) and 1 <= count <= route.size

  spec spent = effort.so_far(her, venue, route, count)
  claim least.is_at_most(spent) or search.reaches(route[count - 1], spent)

  decreases count

  if count > 1 {
    no_shortcut(search, least, her, venue, route, count - 1, from, to, outlook)
  }
}

proof fn first_to_arrive_is_easiest(
  search: Search,
  taken: Search,
  arrival: Pending,
  route: [Crossing],
  her: Traveller,
  venue: Venue,
  from: Text,
  to: Text,
  outlook: Verdict,
) {
  require search.is_ranked(her, venue, from, to, outlook)
  require taken.has_taken(search, arrival) and arrival.cost.is_clear()
  require route.size > 0 and route[route.size - 1] == arrival.crossing
  require every crossing in route { search.trails.has(crossing) }
  require search.trails[route[0]].previous is none
  require every at in 1..route.size { search.trails[route[at]].previous == route[at - 1] }
  claim effort.is_easiest(her, venue, route, from, to, outlook)

  spec least = arrival.cost.effort()
  prove search.is_priced(her, venue)
    and search.has_priced_start(her, venue, from, outlook)
    and search.has_frontier(her, venue, to, outlook)
  prove every at in 0..route.size {
    effort.so_far(her, venue, route, at + 1).is_at_most(search.trails[route[at]].cost.effort())
  }

  prove effort.so_far(her, venue, route, route.size).is_at_most(least)

  prove every other: List<Crossing> {
    if is_route(her, venue, other, from, to, outlook) {
      least.is_at_most(effort.so_far(her, venue, other, other.size))
    }
  } by {
    no_shortcut(search, least, her, venue, other, other.size, from, to, outlook)
  }
}
