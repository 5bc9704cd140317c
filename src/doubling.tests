// Visits to venues with dead ends, and with side ways that look like them.
import ../findings { Issue }
import ./reports { issues, there_and_back }
import ./samples { level, venue_of }
import ../traveller { Millimetres }
import ../venue { Passage, Place, Step }

test "a cellar off a tight or unmeasured porch isn't on the way either" {
  (space_mm, step, issue) = each<(Millimetres?, Step, Issue)>(
    (700, -200, :too_small(:room_width, 700, 760)),
    (none, -100, :gap_unmeasured(:room_width, 760)),
  )
  var venue = venue_of([
    ("door", level("street", "porch")),
    ("inner door", level("porch", "table")),
    ("stairs", Passage { from: "porch", to: "cellar", steps_mm: [step] }),
  ])
  venue.places["porch"] = Place { space_mm, in_line: [("door", "inner door")] }
  for leg in there_and_back(venue).legs {
    expect leg.findings.map(finding => (finding.at, finding.issue)) == [("porch", issue)]
  }
}

// An unmeasured porch, with an inner door straight ahead and a cellar to one side.
fn porch_with_cellar() -> Venue {
  var venue = venue_of([
    ("front door", level("street", "porch")),
    ("inner door", level("porch", "table")),
    ("cellar door", Passage { ..level("porch", "cellar"), width_mm: none }),
  ])
  venue.places["porch"] = Place { in_line: [("front door", "inner door")] }
  venue
}

test "a side way that turns on an unmeasured porch is asked about too" {
  var venue = porch_with_cellar()
  venue.passages["inner door"].width_mm = none
  venue.passages["terrace door"] = Passage { ..level("porch", "table"), width_mm: none }
  report = there_and_back(venue)
  expect report.verdict == :unknown
  expect issues(report, :unknown) == [
    ("porch", :gap_unmeasured(:room_width, 760)),
    ("inner door", :gap_unmeasured(:passage_width, 760)),
    ("porch", :gap_unmeasured(:turning_space, 1400)),
    ("terrace door", :gap_unmeasured(:passage_width, 760)),
  ]
}

test "she isn't asked for a turning circle that only the cellar would need" {
  report = there_and_back(porch_with_cellar())
  expect report.verdict == :unknown
  expect issues(report, :unknown) == [("porch", :gap_unmeasured(:room_width, 760))]
}

test "a side way is found behind a dead end that looks more promising" {
  var venue = porch_with_cellar()
  venue.passages["cellar door"].width_mm = 900
  venue.passages["terrace door"] = Passage { from: "porch", to: "table" }
  expect there_and_back(venue).findings(:unknown).map(finding => finding.at)
    == ["porch", "porch", "terrace door", "terrace door", "terrace door"]
}

test "doubling back is noticed when she turns on another such floor in between" {
  var venue = porch_with_cellar()
  venue.passages["cellar door"].one_way = true
  venue.passages["back door"] = Passage { ..level("cellar", "porch"), one_way: true }

  // The cellar is like a second porch, with its own way through and its own dead end.
  venue.passages["hatch"] = level("street", "cellar")
  venue.passages["lift"] = level("cellar", "table")
  venue.passages["cupboard door"] = level("cellar", "cupboard")
  venue.places["cupboard"] = Place { space_mm: 1500 }
  venue.places["cellar"] = Place {
    in_line: [("hatch", "lift"), ("hatch", "back door"), ("cellar door", "lift")],
  }

  told = there_and_back(venue).legs[0].findings
  expect told.map(finding => finding.at).sorted() == ["cellar", "porch"]
  expect told.all(finding => finding.issue == :gap_unmeasured(:room_width, 760))
}
