// A slow, plain version of what she should be told about a venue. Like model.tests, it calls none
// of the library's code.
import ../findings { Finding, Gap, Issue, Surface, Verdict }
import ./model
import ../traveller { Direction, Millimetres, Percent, Traveller }
import ./trips { Crossing }
import ../venue { Venue }

pub data Survey { her: Traveller, venue: Venue }

// What has been noted at one place or passage.
data Notes { at: Text, found: List<Finding> = [] }

fn Notes.add(edit self, verdict: Verdict, issue: Issue) {
  @found.push(Finding { at: @at, issue, verdict })
}

fn Notes.measure(edit self, gap: Gap, size: Millimetres?, needed: Int) {
  match size {
    none => @add(:unknown, :gap_unmeasured(gap, needed))
    some(measured) => if measured < needed { @add(:unsuitable, :too_small(gap, measured, needed)) }
  }
}

// `issue` is given the limit that's exceeded.
fn Notes.compare<T: Ordered + Copy>(
  edit self,
  measured: T,
  alone: T,
  helped: T,
  issue: fn(T) -> Issue,
) {
  if measured > helped {
    @add(:unsuitable, issue(helped))
  } else if measured > alone {
    @add(:with_help, issue(alone))
  }
}

fn Survey.width(self) -> Int { Int(@her.chair.width_mm) + @her.chair.spare_width_mm }

// `flight` is all the steps that she has taken in a row by the end of the crossing.
fn Survey.on_crossing(self, crossing: Crossing, flight: [Int]) -> List<Finding> {
  passage = @venue.passages[crossing.passage]
  sign = if crossing.from == passage.from { 1 } else { -1 }
  var notes = Notes { at: crossing.passage }
  notes.measure(:passage_width, passage.width_mm, @width())
  if passage.lift is some(lift) {
    notes.measure(:lift_length, lift.length_mm, @her.chair.length_mm)
  }

  if passage.needs_staff { notes.add(:with_help, :needs_staff) }
  if passage.steps_mm is none {
    notes.add(:unknown, :steps_unmeasured(passage.from, passage.to))
  }

  if passage.slope_percent is none { notes.add(:unknown, :slope_unmeasured(:floor)) }

  // What's under her wheels, positive if she goes up it.
  var rises = (passage.steps_mm else []).map(step => Int(step) * sign)
  var slopes: List<(Surface, Percent)> = [(:floor, (passage.slope_percent else 0) * sign)]
  if crossing.by_ramp and passage.staff_ramp is some(ramp) {
    notes.add(:with_help, :needs_ramp)
    notes.measure(:ramp_width, ramp.width_mm, @width())
    if model.ramp_slope(passage) is none and (ramp.run_mm is none or passage.steps_mm is not none) {
      notes.add(:unknown, :slope_unmeasured(:ramp))
    }

    slope = (model.ramp_slope(passage) else 0) * sign
    slopes.push((:ramp, slope))
    if rises.any(rise => slope * rise < 0) { slopes.push((:ramp, -slope)) }
    rises.clear()
  }

  most = @her.with_help else @her.alone
  for (direction, way, alone, helped) in [
    (Direction.up, 1, @her.alone.up, most.up),
    (Direction.down, -1, @her.alone.down, most.down),
  ] {
    for (surface, slope) in slopes {
      notes.compare<Percent>(
        slope * way,
        alone.slope_percent,
        helped.slope_percent,
        limit => :steep(surface, direction, slope * way, limit),
      )
    }

    heights = rises.map(rise => rise * way).filter(height => height > 0)
    highest = heights.max() else 0
    notes.compare<Int>(
      highest,
      alone.step_mm,
      helped.step_mm,
      limit => :high_step(direction, highest, limit),
    )

    // A limit on steps in a row is named once, where her count passes it.
    count = flight.count(rise => rise * way > 0)
    before = count - heights.size
    limit = if count > helped.steps_in_a_row { helped.steps_in_a_row } else { alone.steps_in_a_row }
    if before > limit { continue }
    notes.compare<Int>(count, alone.steps_in_a_row, helped.steps_in_a_row, passed => {
      if before == 0 {
        :many_steps(direction, count, passed)
      } else {
        :long_flight(direction, count, passed)
      }
    })
  }

  notes.found
}

pub fn Survey.on_turning(self, place: Text) -> List<Finding> {
  var notes = Notes { at: place }
  needed = max(Int(@her.chair.turning_circle_mm), @width())
  notes.measure(:turning_space, @venue.places[place].space_mm, needed)
  notes.found
}

fn Survey.on_fitting(self, place: Text) -> List<Finding> {
  var notes = Notes { at: place }
  needed = max(Int(@her.chair.length_mm), @width())
  notes.measure(:room_width, @venue.places[place].space_mm, needed)
  notes.found
}

fn Survey.on_leaving(self, first: Crossing) -> List<Finding> {
  if first.backwards { @on_fitting(first.from) } else { @on_turning(first.from) }
}

fn Survey.on_arriving(self, last: Crossing) -> List<Finding> {
  need_only_fit = model.may_back_out(@her, @venue, last.to) and not last.backwards
  if need_only_fit { @on_fitting(last.to) } else { @on_turning(last.to) }
}

// Returns how far she has backed by the end of a crossing, and what she runs into by backing. The
// total is none once it has passed her limit.
fn Survey.on_backing(self, before: Int?, crossing: Crossing) -> (Int?, List<Finding>) {
  if not crossing.backwards { return (0, []) }
  limits = @her.reversing else panic("she can't reverse")
  var notes = Notes { at: crossing.passage }
  highest = model.rises(@venue, crossing).map(rise => rise.abs()).max() else 0
  if highest > limits.step_mm {
    notes.add(:unsuitable, :high_to_back_over(highest, limits.step_mm))
  }

  if @venue.passages[crossing.passage].distance_mm is none {
    notes.add(:unknown, :distance_unmeasured(limits.distance_mm))
  }

  total = (before else return (none, notes.found)) + model.distance_backed(@venue, [crossing])
  if total <= limits.distance_mm { return (total, notes.found) }
  notes.add(:unsuitable, :far_to_back(total, limits.distance_mm))
  (none, notes.found)
}

// She crosses the floor between these without turning.
fn Survey.is_in_line(self, arrival: Crossing, next: Crossing) -> Bool {
  if arrival.backwards != next.backwards { return false }
  pairs = @venue.places[arrival.to].in_line
  pairs.has((arrival.passage, next.passage)) or pairs.has((next.passage, arrival.passage))
}

fn Survey.between(self, arrival: Crossing, next: Crossing) -> List<Finding> {
  place = @venue.places[arrival.to]
  if not @is_in_line(arrival, next) { return @on_turning(arrival.to) }
  var notes = Notes { at: arrival.to }
  has_steps_both_sides = [arrival, next].all(side => not model.rises(@venue, side).is_empty())
  length = if place.space_mm is none and has_steps_both_sides { @her.chair.length_mm } else { 0 }
  notes.measure(:room_width, place.space_mm, max(@width(), Int(length)))
  notes.found
}

pub fn Survey.help_along(self, route: [Crossing]) -> List<Finding> {
  var found = List<Finding>()
  for at, crossing in route {
    found += @on_crossing(crossing, model.flights(@her, @venue, route[..at + 1]).last() else [])
  }

  found
}

// How far she has got on a way: her last crossing, the steps of its flight, how far she has backed,
// and where she's been among the floors that she may not double back on.
data Position {
  last: Crossing,
  flight: List<Int>,
  backed: Int?,
  crossed: List<Text> = [],
  turned_on: List<Text> = [],
}

// Returns where she gets to by `next`, and what she runs into. It's none if that's doubling back,
// or if she may not go backwards there.
fn Survey.advance(
  self,
  now: Position,
  next: Crossing,
  no_doubling: [Text],
) -> (Position, List<Finding>)? {
  earlier: List<Int> = if model.continues_flight(@her, @venue, next) { now.flight } else { [] }
  flight = earlier + model.rises(@venue, next)
  (backed, by_backing) = @on_backing(now.backed, next)
  var then = Position { ..now, last: next, flight: shortened(flight), backed }
  floor = next.from
  if next.backwards
      and (model.is_known_to_hold_circle(@her, @venue, floor) or not @is_in_line(now.last, next)) {
    return none
  }

  is_short = @venue.places[floor].space_mm is some(space) and space < @her.chair.length_mm
  if is_short and next.passage == now.last.passage and not now.flight.is_empty() { return none }
  if no_doubling.has(floor) {
    is_straight = @is_in_line(now.last, next)
    if now.turned_on.has(floor) or (now.crossed.has(floor) and not is_straight) { return none }
    edit floors = if is_straight { then.crossed } else { then.turned_on }
    floors.push_unique(floor)
    floors.sort()
  }

  (then, @between(now.last, next) + @on_crossing(next, flight) + by_backing)
}

// Keeps just the directions, and no more than five steps each way, which is past any traveller's
// limit. Otherwise a ring of landings would have no end of positions.
fn shortened(flight: [Int]) -> List<Int> {
  [1, -1].flat_map(way => List.filled(min(5, flight.count(rise => rise * way > 0)), way))
}

// All that she could run into on the ways from one place to another where nothing is ruled out, and
// she doesn't double back on any of the floors in `no_doubling`. It's none if there's no such way.
pub fn Survey.on_any_way(
  self,
  from: Text,
  to: Text,
  no_doubling: [Text],
  is_ruled_out: fn(Finding) -> Bool,
) -> Set<Finding>? {
  may_back_out =
    model.may_back_out(@her, @venue, from) and not model.is_known_to_hold_circle(@her, @venue, from)

  // Each position that she can reach, with every way into it and what she meets on that.
  crossings = model.all_crossings(@her, @venue)
  var ways_in = Map<Position, List<(Position?, List<Finding>)>>(), to_do = List<Position>()
  for first in crossings.filter(
    each => each.from == from and (may_back_out or not each.backwards)
  ) {
    (backed, by_backing) = @on_backing(0, first)
    start = Position { last: first, flight: model.rises(@venue, first), backed }
    met = @on_leaving(first) + @on_crossing(first, start.flight) + by_backing
    if met.any(is_ruled_out) { continue }
    ways_in[start] = [(none, met)]
    to_do.push(start)
  }

  while to_do.pop() is some(now) {
    if now.last.to == to { continue }
    for next in crossings.filter(each => each.from == now.last.to and each.to != from) {
      (then, met) = @advance(now, next, no_doubling) else continue
      if met.any(is_ruled_out) { continue }
      if not ways_in.has(then) { to_do.push(then) }
      ways_in.get_or_insert(then, []).push((now, met))
    }
  }

  // Go back from where she's going, to leave out whatever doesn't lead there.
  to_do = ways_in.keys().filter(
    position => position.last.to == to and not @on_arriving(position.last).any(is_ruled_out)
  )
  if to_do.is_empty() { return none }
  var found = Set.of(to_do.flat_map(position => @on_arriving(position.last)))
  var useful = Set.of(to_do)
  while to_do.pop() is some(then) {
    for (source, met) in ways_in[then] {
      found.extend(met)
      if source is some(now) and not useful.has(now) {
        useful.add(now)
        to_do.push(now)
      }
    }
  }

  found
}

// How often she's tipped, how often she asks for help, and how many passages she takes. Less is
// easier, in that order.
pub fn Survey.effort(self, route: [Crossing]) -> (Int, Int, Int) {
  (
    model.flights(@her, @venue, route).sum(flight => @tips(flight)),
    @help_along(route).size,
    route.size,
  )
}

fn Survey.tips(self, flight: [Int]) -> Int {
  flight.count(rise => {
    limit = if rise > 0 { @her.alone.up } else { @her.alone.down }
    in_a_row = flight.count(other => (other > 0) == (rise > 0))
    rise.abs() > limit.step_mm or in_a_row > limit.steps_in_a_row
  })
}
