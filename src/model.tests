// A slow, plain version of the rules. It calls none of the library's code.
import ../findings { Verdict }
import ../traveller { Limits, Millimetres, Percent, Traveller }
import ./trips { Crossing }
import ../venue { Passage, Venue }

// Every visit that the model is asked about starts in the street.
pub fn may_back_out(her: Traveller, venue: Venue, stop: Text) -> Bool {
  doors = venue.passages.values().filter(passage => passage.from == stop or passage.to == stop)
  her.reversing is not none and stop != "street" and doors.size == 1
}

pub fn is_known_to_hold_circle(her: Traveller, venue: Venue, place: Text) -> Bool {
  venue.places[place].space_mm is some(space)
    and space >= her.chair.turning_circle_mm
    and space >= her.chair.width_mm + her.chair.spare_width_mm
}

// The measured distances that she backs through, added up. Each is no less than its ramp, if she's
// on that.
pub fn distance_backed(venue: Venue, route: [Crossing]) -> Int {
  route.filter(crossing => crossing.backwards).sum(crossing => {
    passage = venue.passages[crossing.passage]
    if crossing.by_ramp { length_by_ramp(passage) } else { Int(passage.distance_mm else 0) }
  })
}

pub fn length_by_ramp(passage: Passage) -> Int {
  max(Int(passage.distance_mm else 0), ramp_length(passage) else 0)
}

pub fn ramp_length(passage: Passage) -> Int? {
  ramp = try passage.staff_ramp
  if ramp.run_mm is some(run) { return Int(run) }
  hundredths = (try ramp.slope_percent).abs().units
  if hundredths == 0 { return none }
  var scaled = 0
  for step in try passage.steps_mm { scaled += Int(step).abs() * 10_000 }
  scaled / hundredths + if scaled % hundredths == 0 { 0 } else { 1 }
}

// What she's willing to count on: help, and that whatever is unmeasured turns out well.
pub data Outlook { her: Traveller, venue: Venue, has_help: Bool, is_hopeful: Bool }

pub fn Outlook.of(her: Traveller, venue: Venue, verdict: Verdict) -> Outlook {
  Outlook { her, venue, has_help: verdict != :independent, is_hopeful: verdict == :unknown }
}

fn Outlook.limits(self) -> Limits {
  if @has_help { @her.with_help else @her.alone } else { @her.alone }
}

fn Outlook.fits(self, size: Millimetres?, needed: Int) -> Bool {
  if size is some(measured) { measured >= needed } else { @is_hopeful }
}

fn Outlook.is_wide(self, size: Millimetres?) -> Bool {
  @fits(size, @her.chair.width_mm + @her.chair.spare_width_mm)
}

fn Outlook.can_turn(self, place: Text) -> Bool {
  space = @venue.places[place].space_mm
  @is_wide(space) and @fits(space, @her.chair.turning_circle_mm)
}

fn Outlook.holds_chair(self, place: Text) -> Bool {
  space = @venue.places[place].space_mm
  @is_wide(space) and @fits(space, @her.chair.length_mm)
}

fn Outlook.can_roll(self, slope: Percent?, sign: Int) -> Bool {
  measured = slope else return @is_hopeful
  -@limits().down.slope_percent <= measured * sign <= @limits().up.slope_percent
}

fn Outlook.can_cross(self, crossing: Crossing) -> Bool {
  passage = @venue.passages.get(crossing.passage) else return false
  is_as_recorded = (crossing.from, crossing.to) == (passage.from, passage.to)
  is_other_way = (crossing.to, crossing.from) == (passage.from, passage.to)
  if not (is_as_recorded or (is_other_way and not passage.one_way)) { return false }
  sign = if is_as_recorded { 1 } else { -1 }
  if not @is_wide(passage.width_mm) or not @can_roll(passage.slope_percent, sign) { return false }
  if passage.needs_staff and not @has_help { return false }
  if passage.lift is some(lift) and not @fits(lift.length_mm, @her.chair.length_mm) { return false }
  if passage.steps_mm is none and not @is_hopeful { return false }

  under = (passage.steps_mm else []).map(step => Int(step) * sign)
  if not crossing.by_ramp {
    Limits { up, down } = @limits()
    return under.all(rise => -Int(down.step_mm) <= rise <= up.step_mm)
  }

  ramp = passage.staff_ramp else return false
  if not @has_help or not @is_wide(ramp.width_mm) { return false }
  slope = ramp_slope(passage) else return @is_hopeful
  @can_roll(slope, sign) and under.all(rise => @can_roll(slope.abs(), rise.sign()))
}

// A run's slope is counted in hundredths of a percent, with one more for any remainder. It has none
// if a step goes against those before it.
pub fn ramp_slope(passage: Passage) -> Percent? {
  ramp = try passage.staff_ramp
  if ramp.slope_percent is some(recorded) { return recorded }
  run = Int(try ramp.run_mm)
  var scaled = 0
  for step in try passage.steps_mm {
    if scaled.sign() == -Int(step).sign() { return none }
    scaled += Int(step) * 10_000
  }

  hill = (passage.slope_percent else 0).units
  if hill.sign() == scaled.sign() { scaled += hill * run }
  Percent.units(scaled / run + if scaled % run == 0 { 0 } else { scaled.sign() })
}

// The steps that she's known to take in a crossing, positive if she goes up them.
pub fn rises(venue: Venue, crossing: Crossing) -> List<Int> {
  if crossing.by_ramp { return [] }
  passage = venue.passages[crossing.passage]
  sign = if crossing.from == passage.from { 1 } else { -1 }
  (passage.steps_mm else []).map(step => Int(step) * sign)
}

// A crossing's steps join any that she has just taken, if it starts from a short landing.
pub fn continues_flight(her: Traveller, venue: Venue, next: Crossing) -> Bool {
  not rises(venue, next).is_empty()
    and venue.places[next.from].space_mm is some(space)
    and space < her.chair.length_mm
}

// Divides all of a route's steps into flights, some of which may be empty.
pub fn flights(her: Traveller, venue: Venue, route: [Crossing]) -> List<List<Int>> {
  var all: List<List<Int>> = [[]]
  for crossing in route {
    if not continues_flight(her, venue, crossing) { all.push([]) }
    all[all.size - 1] += rises(venue, crossing)
  }

  all
}

fn Outlook.can_climb(self, route: [Crossing]) -> Bool {
  flights(@her, @venue, route).all(
    flight => flight.count(rise => rise > 0) <= @limits().up.steps_in_a_row
      and flight.count(rise => rise < 0) <= @limits().down.steps_in_a_row
  )
}

// Whatever part of the route is backwards is within her reversing limits.
fn Outlook.can_back(self, route: [Crossing]) -> Bool {
  backwards = route.filter(crossing => crossing.backwards)
  limits = @her.reversing else return backwards.is_empty()
  distance_backed(@venue, route) <= limits.distance_mm
    and backwards.all(
      crossing => (@is_hopeful or @venue.passages[crossing.passage].distance_mm is not none)
        and rises(@venue, crossing).all(rise => rise.abs() <= limits.step_mm)
        and not is_known_to_hold_circle(@her, @venue, crossing.from)
    )
}

fn Outlook.can_follow(self, arrival: Crossing, next: Crossing) -> Bool {
  if arrival.to != next.from { return false }
  place = @venue.places[arrival.to]
  is_in_line = place.in_line.has((arrival.passage, next.passage))
    or place.in_line.has((next.passage, arrival.passage))
  can_go_straight = is_in_line and @is_wide(place.space_mm)
  if next.backwards { return arrival.backwards and can_go_straight }
  @can_turn(arrival.to) or (can_go_straight and not arrival.backwards)
}

pub fn Outlook.can_take(self, route: [Crossing], from: Text, to: Text) -> Bool {
  for at in 1..route.size {
    if not @can_follow(route[at - 1], route[at]) { return false }
  }

  first = route.first() else return false
  last = route[route.size - 1]
  can_leave = if first.backwards {
    may_back_out(@her, @venue, from) and @holds_chair(from)
  } else {
    @can_turn(from)
  }

  can_drive_in = may_back_out(@her, @venue, to) and not last.backwards and @holds_chair(to)
  first.from == from
    and last.to == to
    and can_leave
    and (@can_turn(to) or can_drive_in)
    and route.all(crossing => @can_cross(crossing))
    and @can_climb(route)
    and @can_back(route)
}

// Every way through every passage, whether or not she can take it.
pub fn all_crossings(her: Traveller, venue: Venue) -> List<Crossing> {
  var crossings = List<Crossing>()
  for name, p in venue.passages {
    for by_ramp in [false, true] {
      if by_ramp and p.staff_ramp is none { continue }
      crossings.push(Crossing { passage: name, from: p.from, to: p.to, by_ramp })
      if not p.one_way {
        crossings.push(Crossing { passage: name, from: p.to, to: p.from, by_ramp })
      }
    }
  }

  if her.reversing is none { return crossings }
  crossings + crossings.map(crossing => Crossing { ..crossing, backwards: true })
}

fn Outlook.can_reach(self, from: Text, to: Text) -> Bool {
  @least_effort(from, to, _ => (0, 0, 0)) is not none
}

// Keeps the easiest known route that ends in each crossing and flight, for each way of backing out
// or not, and extends each that improves until none does.
pub fn Outlook.least_effort(
  self,
  from: Text,
  to: Text,
  effort: fn([Crossing]) -> (Int, Int, Int),
) -> (Int, Int, Int)? {
  possible = all_crossings(@her, @venue).filter(crossing => @can_cross(crossing))
  var best = Map<(Crossing, List<Int>, Bool, Int), List<Crossing>>()
  var to_do = Deque<List<Crossing>>()
  for first in possible {
    if first.from == from { to_do.push_back([first]) }
  }

  while to_do.pop_front() is some(route) {
    if not @can_climb(route) or not @can_back(route) { continue }
    last = route[route.size - 1]
    flight = (flights(@her, @venue, route).last() else []).sorted()
    ending = (last, flight, route[0].backwards, distance_backed(@venue, route))
    if best.get(ending) is some(rival) and effort(rival) <= effort(route) { continue }
    best[ending] = route
    for next in possible {
      if @can_follow(last, next) { to_do.push_back(route + [next]) }
    }
  }

  best.values().filter(route => @can_take(route, from, to)).map(route => effort(route)).min()
}

pub fn leg_verdict(her: Traveller, venue: Venue, from: Text, to: Text) -> Verdict {
  for verdict in [Verdict.independent, Verdict.with_help, Verdict.unknown] {
    if Outlook.of(her, venue, verdict).can_reach(from, to) { return verdict }
  }

  :unsuitable
}
