import ./samples { ines, level, venue_of }
import ./venue { Place, Ramp }

fn way(venue: Venue, from: Text, to: Text, worst: Verdict = :independent) -> Text {
  route = find_route(ines(), venue, from, to, Tolerance { worst }) else return "no way"
  route
    .map(step => if step.by_ramp { "{step.passage} by ramp" } else { "{step.passage}" })
    .join(", ")
}

test "the shortest route is found, in either direction" {
  venue = venue_of([
    ("ab", level("a", "b")),
    ("bc", level("b", "c")),
    ("cd", level("c", "d")),
    ("db", level("d", "b")),
  ])
  expect way(venue, "a", "d") == "ab, db"
  expect way(venue, "d", "a") == "db, ab"
}

test "a one-way passage isn't taken backwards" {
  venue = venue_of([("gate", Passage { ..level("a", "b"), one_way: true })])
  expect way(venue, "a", "b") == "gate"
  expect way(venue, "b", "a", each(Verdict.all)) == "no way"
}

test "a detour is better than asking for help" {
  venue = venue_of([
    ("step", Passage { ..level("a", "c"), steps_mm: [100] }),
    ("ab", level("a", "b")),
    ("bc", level("b", "c")),
  ])
  expect way(venue, "a", "c", each(Verdict.all)) == "ab, bc"
}

test "a ramp is used if it helps, and only if help is tolerated" {
  staff_ramp = Ramp { width_mm: 800, slope_percent: 5 }
  venue = venue_of([("door", Passage { ..level("a", "b"), steps_mm: [50], staff_ramp })])
  expect way(venue, "a", "b") == "no way"
  expect way(venue, "a", "b", :with_help) == "door by ramp"
  expect way(venue, "b", "a", :with_help) == "door"
}

test "a ramp and a push are better than being tipped over a step" {
  staff_ramp = Ramp { width_mm: 800, slope_percent: 12 }
  venue = venue_of([("door", Passage { ..level("a", "b"), steps_mm: [140], staff_ramp })])
  expect way(venue, "b", "a", :with_help) == "door by ramp"
}

test "she needs room to turn at both ends" {
  var venue = venue_of([("door", level("a", "b"))])
  venue.places[each("a", "b")].space_mm = 1399
  expect way(venue, "a", "b", :unknown) == "no way"
}

test "a tight corner stops her, unless she can turn further on and come back in line" {
  var venue = venue_of([
    ("in", level("a", "hall")),
    ("out", level("hall", "b")),
    ("north", level("hall", "yard")),
    ("west", level("yard", "hall")),
  ])
  venue.places["hall"] = Place { space_mm: 900, in_line: [("in", "north")] }
  expect way(venue, "a", "b") == "no way"

  venue.places["hall"].in_line.push(("out", "west"))
  expect way(venue, "a", "b") == "in, north, west, out"
}

test "a finding that's ruled out sends her another way" {
  venue = venue_of([
    ("front", Passage { ..level("a", "b"), width_mm: none }),
    ("side", Passage { from: "a", to: "b" }),
  ])
  first = find_route(ines(), venue, "a", "b", Tolerance { worst: :unknown }) else panic("no route")
  found = findings_along(ines(), venue, first)
  expect found
    == [Finding { at: "front", issue: :gap_unmeasured(:passage_width, 760), verdict: :unknown }]
  expect find_route(ines(), venue, "a", "b", Tolerance { worst: :unknown, except: Set.of(found) })
    == [Crossing { passage: "side", from: "a", to: "b" }]
}
