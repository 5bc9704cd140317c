// Draws small random venues and travellers, for the tests to judge.
import random { Rng }
import ../traveller { Chair, Limit, Limits, Millimetres, Reversing, Steepness, Traveller }
import ../venue { Distance, Lift, Passage, Place, Ramp, RampRun, Slope, Step, Venue }

// The values are on and beside the limits of samples.ines. Most are good, so that some visits pass.
const widths: List<Millimetres?> = [900, 900, 900, 900, 900, 900, 900, 760, 759, none]
const lengths: List<Millimetres?> = [1100, 1099, none]
const spaces: List<Millimetres?> = [2000, 2000, 2000, 1400, 1399, 760, 759, none]
const landings: List<Millimetres?> = [800, 800, 800, 1098, 1099, 1100, 1400, 699, none]
const slopes: List<Slope?> = [0, 0, 0, 0, 0, 6, 6.01, -6.01, 8.33, -8.34, 15, -15.01, none]
const steps: List<Step> = [30, -30, 31, 60, -60, -61, 120, -121, 150, -151]
const names: List<Text> = ["street", "table", "toilet", "hall", "yard"]

fn pick<T: Copy + Owned>(edit rng: Rng, choices: [T]) -> T { choices[rng.below(choices.size)] }

fn random_passage(edit rng: Rng) -> Passage {
  from = rng.below(5)
  var passage = Passage { from: names[from], to: names[(from + 1 + rng.below(4)) % 5] }
  passage.width_mm = pick(edit rng, widths)
  passage.slope_percent = pick(edit rng, slopes)
  passage.one_way = rng.below(6) == 0
  passage.needs_staff = rng.below(12) == 0
  step_count = pick(edit rng, [0, 0, 0, 0, 1, 1, 2, 3])
  if rng.below(10) > 0 {
    passage.steps_mm = List.filled_by(step_count, _ => pick(edit rng, steps))
  }

  if rng.below(12) == 0 { passage.lift = Lift { length_mm: pick(edit rng, lengths) } }
  if rng.below(3) == 0 {
    passage.staff_ramp = Ramp {
      width_mm: pick(edit rng, widths),
      slope_percent: pick(edit rng, slopes),
    }
  }

  tilt_ramp(edit passage)
  passage
}

// A level ramp over anything but a gutter would be refused, so it gets the gentlest slope.
fn tilt_ramp(edit passage: Passage) {
  var rise = 0, peak = 0
  for step in passage.steps_mm else [] {
    rise += step
    peak = max(peak, rise)
  }

  if (rise != 0 or peak > 0) and edit passage.staff_ramp is some(ramp) and ramp.slope_percent == 0 {
    ramp.slope_percent = if rise > 0 { 0.01 } else { -0.01 }
  }
}

pub fn random_venue(edit rng: Rng) -> Venue {
  var venue = Venue { name: "Random", places: Map(), passages: Map() }
  for number in 0..4 + rng.below(14) { venue.passages["p{number}"] = random_passage(edit rng) }
  for name in names {
    var place = Place { space_mm: pick(edit rng, spaces) }
    if rng.below(4) > 0 and name is "street" | "table" | "toilet" { place.space_mm = 1400 }
    venue.places[name] = place
    line_up(edit rng, edit venue, name, 2)
  }

  venue
}

// Puts each pair of a place's passages in line, in each order, `eighths` of the time.
fn line_up(edit rng: Rng, edit venue: Venue, name: Text, eighths: Int) {
  here =
    venue.passages.filter_map((key, p) => if p.from == name or p.to == name { key } else { none })
  for first in here {
    for second in here {
      if first != second and rng.below(8) < eighths {
        venue.places[name].in_line.push((first, second))
      }
    }
  }
}

// A venue with many ways that are wide enough, and few that she can take alone, so that there's a
// choice among routes with help.
pub fn hilly_venue(edit rng: Rng) -> Venue {
  var venue = random_venue(edit rng)
  for name in venue.passages.keys() {
    edit passage = venue.passages[name]
    passage.width_mm = 900
    passage.needs_staff = rng.below(3) == 0
    passage.steps_mm = List.filled_by(rng.below(4), _ => pick<Step>(edit rng, [30, -30, 61, -61]))
    tilt_ramp(edit passage)
  }

  venue
}

// A venue whose stops are in a row, with a tight place between each two that she can cross in a
// straight line. There are few other ways, so a search that's asked for one may try a detour.
pub fn cramped_venue(edit rng: Rng) -> Venue {
  var venue = Venue { name: "Cramped", places: Map(), passages: Map() }
  for stop in names[..3] { venue.places[stop] = Place { space_mm: 1400 } }
  for (from, middle, to) in [("street", "hall", "table"), ("table", "yard", "toilet")] {
    venue.passages["{middle} in"] = Passage { ..random_passage(edit rng), from, to: middle }
    venue.passages["{middle} out"] = Passage { ..random_passage(edit rng), from: middle, to }
    venue.places[middle] = Place {
      space_mm: pick(edit rng, spaces[4..]),
      in_line: [("{middle} in", "{middle} out")],
    }
  }

  for number in 0..rng.below(4) { venue.passages["p{number}"] = random_passage(edit rng) }
  venue
}

// A venue whose stops are joined by two staircases, which meet at the table. Most of their landings
// are short and in line, and a few other passages may join any of the places.
pub fn stair_venue(edit rng: Rng) -> Venue {
  var venue = Venue { name: "Stairs", places: Map(), passages: Map() }
  for stop in names[..3] { venue.places[stop] = Place { space_mm: 1400 } }
  for (bottom, top) in [("street", "table"), ("table", "toilet")] {
    var from: Text = bottom
    for number in 0..1 + rng.below(3) {
      landing = "landing {number} after {bottom}"
      venue.places[landing] = Place { space_mm: pick(edit rng, landings) }
      add_steps(edit rng, edit venue, from, landing)
      from = landing
    }

    add_steps(edit rng, edit venue, from, top)
  }

  places = venue.places.keys()
  for _ in 0..rng.below(5) {
    (from, to) = (pick(edit rng, places), pick(edit rng, places))
    if from != to { add_steps(edit rng, edit venue, from, to) }
  }

  for name in places { line_up(edit rng, edit venue, name, 5) }
  venue
}

fn add_steps(edit rng: Rng, edit venue: Venue, from: Text, to: Text) {
  var passage = Passage { from, to, width_mm: 900, slope_percent: 0 }
  passage.steps_mm = List.filled_by(pick(edit rng, [0, 1, 1, 1, 1, 2]), _ => pick<Step>(edit rng, [
    30, 30, 30, 60, -30,
  ]))
  if rng.below(20) == 0 { passage.steps_mm = none }
  if rng.below(8) == 0 {
    passage.staff_ramp = Ramp { width_mm: 900, slope_percent: 6 }
  }

  if rng.below(12) == 0 { passage = Passage { ..random_passage(edit rng), from, to } }
  venue.passages["p{venue.passages.size}"] = passage
}

const nooks: List<Millimetres?> = [1200, 1200, 1200, 1100, 1099, 759, 1400, none]
const lobbies: List<Millimetres?> = [800, 800, 800, 1200, 1399, 1400, 759, none]
const distances: List<Distance?> = [300, 500, 500, 700, 1000, 1001, 1500, none]
const sills: List<List<Step>?> = [[], [], [], [], [], [], [20], [-21], [20, -30], [61], none]

// A venue whose table and toilet are small, and each lie beyond a few tight lobbies off the hall. A
// few other passages may join any of the places.
pub fn nook_venue(edit rng: Rng) -> Venue {
  var venue = Venue { name: "Nooks", places: Map(), passages: Map() }
  venue.places["hall"] = Place { space_mm: pick(edit rng, spaces) }
  venue.places["street"] = Place { space_mm: if rng.below(12) == 0 { 1200 } else { 1400 } }
  add_doorway(edit rng, edit venue, "street", "hall")
  for stop in names[1..3] {
    var from: Text = "hall"
    for number in 0..rng.below(3) {
      lobby = "lobby {number} before {stop}"
      venue.places[lobby] = Place { space_mm: pick(edit rng, lobbies) }
      for _ in 0..pick(edit rng, [1, 1, 2]) { add_doorway(edit rng, edit venue, from, lobby) }
      from = lobby
    }

    venue.places[stop] = Place { space_mm: pick(edit rng, nooks) }
    add_doorway(edit rng, edit venue, from, stop)
  }

  places = venue.places.keys()
  for _ in 0..rng.below(3) {
    (from, to) = (pick(edit rng, places), pick(edit rng, places))
    if from != to { add_doorway(edit rng, edit venue, from, to) }
  }

  for name in places { line_up(edit rng, edit venue, name, 5) }
  measure_distances(edit rng, edit venue)
  venue
}

fn add_doorway(edit rng: Rng, edit venue: Venue, from: Text, to: Text) {
  var passage = Passage { from, to, width_mm: 900, slope_percent: 0 }
  passage.steps_mm = pick(edit rng, sills)
  if rng.below(6) == 0 {
    passage.staff_ramp = Ramp { width_mm: 900, slope_percent: 6 }
  }

  if rng.below(12) == 0 { passage = Passage { ..random_passage(edit rng), from, to } }
  venue.passages["p{venue.passages.size}"] = passage
}

pub fn measure_distances(edit rng: Rng, edit venue: Venue) {
  for name in venue.passages.keys() { venue.passages[name].distance_mm = pick(edit rng, distances) }
}

// Over steps of 30, 60, 120 and 150 mm, these give slopes on and beside her limits.
const runs: List<RampRun> = [20, 199, 200, 360, 361, 400, 499, 500, 799, 800, 999, 1000, 1999, 2000]

// Gives about half of the passages a ramp that has a run.
pub fn measure_runs(edit rng: Rng, edit venue: Venue) {
  for name in venue.passages.keys() {
    if rng.below(2) == 0 { continue }
    venue.passages[name].staff_ramp = Ramp {
      width_mm: pick(edit rng, widths),
      run_mm: pick(edit rng, runs),
    }
  }
}

// A plain, hilly, stair or nook venue, where about half of the passages have a ramp with a run.
pub fn venue_with_runs(edit rng: random.Rng) -> Venue {
  var venue = match rng.below(4) {
    0 => random_venue(edit rng)
    1 => hilly_venue(edit rng)
    2 => stair_venue(edit rng)
    else => nook_venue(edit rng)
  }

  measure_runs(edit rng, edit venue)
  venue
}

// Adds a room off each place that isn't `spared`, with one or two passages to it. They aren't in
// line with anything, so she gains nothing by going in. All the new names begin with "dead end".
pub fn add_dead_ends(edit rng: Rng, edit venue: Venue, spared: [Text] = []) {
  for from in venue.places.keys().filter(name => not spared.has(name)) {
    room = "dead end off {from}"
    venue.places[room] = Place { space_mm: pick(edit rng, spaces) }
    for number in 0..1 + rng.below(2) {
      venue.passages["{room}, door {number}"] = Passage {
        ..random_passage(edit rng),
        from,
        to: room,
      }
    }
  }
}

const step_limits: List<Millimetres> = [0, 30, 60, 120, 150]
const slope_limits: List<Steepness> = [0, 6, 8.33, 15]

// Returns a limit alone, and one with help that's no lower.
fn random_limits(edit rng: Rng) -> (Limit, Limit) {
  alone = Limit {
    step_mm: pick(edit rng, step_limits[..3]),
    steps_in_a_row: u32(rng.below(4)),
    slope_percent: pick(edit rng, slope_limits[..3]),
  }

  helped = Limit {
    step_mm: pick(edit rng, step_limits[2..]),
    steps_in_a_row: max(alone.steps_in_a_row, u32(1 + rng.below(4))),
    slope_percent: pick(edit rng, slope_limits[2..]),
  }

  (alone, helped)
}

// Her limits are on and beside the venues' measurements too, and may be higher either way.
pub fn random_traveller(edit rng: Rng) -> Traveller {
  chair = pick(edit rng, [
    Chair { width_mm: 680, length_mm: 1100, turning_circle_mm: 1400, spare_width_mm: 80 },
    Chair { width_mm: 759, length_mm: 1099, turning_circle_mm: 1399, spare_width_mm: 0 },
    // This one needs more room for her hands than for turning.
    Chair { width_mm: 600, length_mm: 700, turning_circle_mm: 759, spare_width_mm: 160 },
  ])
  (up, helped_up) = random_limits(edit rng)
  (down, helped_down) = random_limits(edit rng)
  with_help: Limits? = if rng.below(5) > 0 {
    Limits { up: helped_up, down: helped_down }
  } else {
    none
  }

  Traveller { chair, alone: Limits { up, down }, with_help }
}

pub fn reversing_traveller(edit rng: Rng) -> Traveller {
  reversing = Reversing {
    distance_mm: pick<Millimetres>(edit rng, [0, 1000, 1500, 2000, 2000, 3000]),
    step_mm: pick<Millimetres>(edit rng, [0, 20, 20, 30, 200]),
  }

  Traveller { ..random_traveller(edit rng), reversing }
}
