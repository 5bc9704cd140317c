import ./samples { ines, level, venue_of }
import ../traveller { Limit, Limits }
import ../venue { Place, Ramp, Step }

fn way(venue: Venue, from: Text, to: Text, worst: Verdict = :independent) -> Text {
  route = find_route(ines(), venue, Trip { from, to }, Tolerance { worst }) else return "no way"
  route
    .map(step => if step.by_ramp { "{step.passage} by ramp" } else { "{step.passage}" })
    .join(", ")
}

test "the shortest route is found, in either direction" {
  venue = venue_of([
    ("ab", level("a", "b")),
    ("bc", level("b", "c")),
    ("cd", level("c", "d")),
    ("db", level("d", "b")),
  ])
  expect way(venue, "a", "d") == "ab, db"
  expect way(venue, "d", "a") == "db, ab"
}

test "a one-way passage isn't taken from its far end" {
  venue = venue_of([("gate", Passage { ..level("a", "b"), one_way: true })])
  expect way(venue, "a", "b") == "gate"
  expect way(venue, "b", "a", each(Verdict.all)) == "no way"
}

test "a detour is better than asking for help" {
  venue = venue_of([
    ("step", Passage { ..level("a", "c"), steps_mm: [100] }),
    ("ab", level("a", "b")),
    ("bc", level("b", "c")),
  ])
  expect way(venue, "a", "c", each(Verdict.all)) == "ab, bc"
}

test "a ramp is used if it helps, and only if help is tolerated" {
  staff_ramp = Ramp { width_mm: 800, slope_percent: 5 }
  venue = venue_of([("door", Passage { ..level("a", "b"), steps_mm: [50], staff_ramp })])
  expect way(venue, "a", "b") == "no way"
  expect way(venue, "a", "b", :with_help) == "door by ramp"
  expect way(venue, "b", "a", :with_help) == "door"
}

test "a ramp and a push are better than being tipped over a step" {
  staff_ramp = Ramp { width_mm: 800, slope_percent: 12 }
  venue = venue_of([("door", Passage { ..level("a", "b"), steps_mm: [140], staff_ramp })])
  expect way(venue, "b", "a", :with_help) == "door by ramp"
}

// Which of two doors she's sent through, if she can take two steps in a row alone and three with
// help. The side door needs staff, so the front door wins unless she's tipped more often there.
fn door_chosen(front: List<Step>, side: List<Step>, from: Text = "a", to: Text = "b") -> Text {
  var her = ines()
  her.with_help = Limits {
    up: Limit { step_mm: 120, steps_in_a_row: 3, slope_percent: 15 },
    down: Limit { step_mm: 150, steps_in_a_row: 3, slope_percent: 15 },
  }

  her.alone.up.steps_in_a_row = 2
  her.alone.down.steps_in_a_row = 2
  venue = venue_of([
    ("front", Passage { ..level("a", "b"), steps_mm: front }),
    ("side", Passage { ..level("a", "b"), steps_mm: side, needs_staff: true }),
  ])
  route =
    find_route(her, venue, Trip { from, to }, Tolerance { worst: :with_help }) else return "no way"
  route.map(crossing => crossing.passage).join(", ")
}

test "being tipped once and asking for a door is better than being tipped twice" {
  expect door_chosen([100, 100], [100]) == "side"
  expect door_chosen([100, 100], [100], "b", "a") == "side"
  expect door_chosen([100, -100], [100]) == "side"
  expect door_chosen([100], [100]) == "front"
}

test "she isn't tipped over a low step, unless its flight is too long for her" {
  expect door_chosen([100, 30], [100]) == "front"
  expect door_chosen([100, 31], [100]) == "side"
  expect door_chosen([100, 31], [100], "b", "a") == "front"
  expect door_chosen([20, 20, 20], [100, 100]) == "side"
}

test "she needs room to turn at both ends" {
  var venue = venue_of([("door", level("a", "b"))])
  venue.places[each("a", "b")].space_mm = 1399
  expect way(venue, "a", "b", :unknown) == "no way"
}

test "a tight corner stops her, unless she can turn further on and come back in line" {
  var venue = venue_of([
    ("in", level("a", "hall")),
    ("out", level("hall", "b")),
    ("north", level("hall", "yard")),
    ("west", level("yard", "hall")),
  ])
  venue.places["hall"] = Place { space_mm: 900, in_line: [("in", "north")] }
  expect way(venue, "a", "b") == "no way"

  venue.places["hall"].in_line.push(("out", "west"))
  expect way(venue, "a", "b") == "in, north, west, out"
}

test "a finding that's ruled out sends her another way" {
  venue = venue_of([
    ("front", Passage { ..level("a", "b"), width_mm: none }),
    ("side", Passage { from: "a", to: "b" }),
  ])
  trip = Trip { from: "a", to: "b" }
  first = find_route(ines(), venue, trip, Tolerance { worst: :unknown }) else panic("no route")
  found = route_checks.findings_along(ines(), venue, first, trip)
  expect found
    == [Finding { at: "front", issue: :gap_unmeasured(:passage_width, 760), verdict: :unknown }]
  expect find_route(ines(), venue, trip, Tolerance { worst: :unknown, except: Set.of(found) })
    == [Crossing { passage: "side", from: "a", to: "b" }]
}
