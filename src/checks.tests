import ./samples { ines, level }
import ../venue { Lift }

fn issues(found: [Finding]) -> List<(Verdict, Issue)> {
  found.map(each => (each.verdict, each.issue))
}

fn door() -> Passage { level("out", "in") }

fn going_in(passage: Passage, ramp: Ramp? = none) -> List<(Verdict, Issue)> {
  issues(check_passage(ines(), "door", passage, true, ramp))
}

fn going_out(passage: Passage, ramp: Ramp? = none) -> List<(Verdict, Issue)> {
  issues(check_passage(ines(), "door", passage, false, ramp))
}

test "a doorway has to fit the chair and her hands" {
  expect going_in(Passage { ..door(), width_mm: 760 }) == []
  expect going_in(Passage { ..door(), width_mm: 759 })
    == [(:unsuitable, :too_small(:passage_width, 759, 760))]
}

test "each missing measurement is a question" {
  expect going_in(Passage { from: "out", to: "in", lift: Lift {} }) == [
    (:unknown, :gap_unmeasured(:passage_width, 760)),
    (:unknown, :slope_unmeasured(:floor)),
    (:unknown, :steps_unmeasured("out", "in")),
    (:unknown, :gap_unmeasured(:lift_length, 1100)),
  ]
}

test "a step is judged by the way that she takes it" {
  expect going_in(Passage { ..door(), steps_mm: [30] }) == []
  expect going_in(Passage { ..door(), steps_mm: [31] }) == [(:with_help, :high_step(:up, 31, 30))]
  expect going_out(Passage { ..door(), steps_mm: [31] }) == []
  expect going_in(Passage { ..door(), steps_mm: [-150] })
    == [(:with_help, :high_step(:down, 150, 60))]
  expect going_out(Passage { ..door(), steps_mm: [-150] })
    == [(:unsuitable, :high_step(:up, 150, 120))]
}

test "steps up and steps down are counted apart" {
  expect going_in(Passage { ..door(), steps_mm: [20, -20] }) == []
  expect going_in(Passage { ..door(), steps_mm: [20, 20] })
    == [(:with_help, :many_steps(:up, 2, 1))]
  expect going_out(Passage { ..door(), steps_mm: [20, 70, 20] })
    == [(:with_help, :high_step(:down, 70, 60)), (:unsuitable, :many_steps(:down, 3, 2))]
}

test "a slope is judged by the way that she takes it" {
  expect going_in(Passage { ..door(), slope_percent: -8.33 }) == []
  expect going_out(Passage { ..door(), slope_percent: -8.33 })
    == [(:with_help, :steep(:floor, :up, 8.33, 6))]
  expect going_in(Passage { ..door(), slope_percent: 15.01 })
    == [(:unsuitable, :steep(:floor, :up, 15.01, 15))]
}

test "nobody pushes her unless she allows it" {
  found = check_passage(
    Traveller { ..ines(), with_help: none },
    "door",
    Passage { ..door(), steps_mm: [31] },
    true,
    none,
  )
  expect issues(found) == [(:unsuitable, :high_step(:up, 31, 30))]
}

test "a staff ramp replaces the steps, and nothing else" {
  gentle = Ramp { width_mm: 800, slope_percent: 5 }
  expect going_in(Passage { ..door(), steps_mm: [200] }, gentle) == [(:with_help, :needs_ramp)]
  expect going_in(Passage { ..door(), steps_mm: none }, gentle)
    == [(:with_help, :needs_ramp), (:unknown, :steps_unmeasured("out", "in"))]
  expect going_in(Passage { ..door(), width_mm: none }, gentle)
    == [(:unknown, :gap_unmeasured(:passage_width, 760)), (:with_help, :needs_ramp)]
}

test "a staff ramp is measured like any other way" {
  stepped = Passage { ..door(), steps_mm: [200] }
  expect going_out(stepped, Ramp { width_mm: 700, slope_percent: 20 }) == [
    (:with_help, :needs_ramp),
    (:unsuitable, :too_small(:ramp_width, 700, 760)),
    (:unsuitable, :steep(:ramp, :down, 20, 15)),
  ]
  expect going_in(stepped, Ramp {}) == [
    (:with_help, :needs_ramp),
    (:unknown, :gap_unmeasured(:ramp_width, 760)),
    (:unknown, :slope_unmeasured(:ramp)),
  ]
}

test "a ramp over a raised threshold has to be climbed from both sides" {
  ramp = Ramp { width_mm: 800, slope_percent: 8 }
  expect going_out(Passage { ..door(), steps_mm: [80] }, ramp) == [(:with_help, :needs_ramp)]
  expect going_out(Passage { ..door(), steps_mm: [80, -80] }, ramp)
    == [(:with_help, :needs_ramp), (:with_help, :steep(:ramp, :up, 8, 6))]
}

test "a ramp with a run has no question about its slope, even if the steps are unmeasured" {
  expect going_in(Passage { ..door(), steps_mm: none }, Ramp { width_mm: 800, run_mm: 1600 })
    == [(:with_help, :needs_ramp), (:unknown, :steps_unmeasured("out", "in"))]
}

test "a run gives a slope over steps that go one way, and a question over any others" {
  ramp = Ramp { width_mm: 800, run_mm: 1000 }
  expect going_out(Passage { ..door(), steps_mm: [80] }, ramp) == [(:with_help, :needs_ramp)]
  expect going_out(Passage { ..door(), steps_mm: [100, -20] }, ramp)
    == [(:with_help, :needs_ramp), (:unknown, :slope_unmeasured(:ramp))]
}

test "a lift has to be as long as the chair, and may need staff" {
  expect going_in(Passage { ..door(), lift: Lift { length_mm: 1100 } }) == []
  expect going_in(Passage { ..door(), lift: Lift { length_mm: 1099 }, needs_staff: true })
    == [(:unsuitable, :too_small(:lift_length, 1099, 1100)), (:with_help, :needs_staff)]
}

fn across(space_mm: Millimetres?, way_in: Text, way_out: Text) -> List<(Verdict, Issue)> {
  issues(check_across(ines(), "hall", Place { space_mm, in_line: [("a", "b")] }, way_in, way_out))
}

test "a place needs her turning circle, except between passages that are in line" {
  expect across(760, "a", "b") == [] and across(760, "b", "a") == []
  expect across(759, "a", "b") == [(:unsuitable, :too_small(:room_width, 759, 760))]
  expect across(none, "a", "b") == [(:unknown, :gap_unmeasured(:room_width, 760))]
  expect across(1400, "a", "c") == []
  expect across(1399, "a", each("a", "c"))
    == [(:unsuitable, :too_small(:turning_space, 1399, 1400))]
}

fn backing(passage: Passage, backed: Int = 0, by_ramp: Bool = false) -> List<(Verdict, Issue)> {
  issues(
    check_backing(Reversing { distance_mm: 2000, step_mm: 20 }, "door", passage, by_ramp, backed)
  )
}

test "backing too far is found just in the passage where she passes her limit" {
  passage = Passage { ..door(), distance_mm: 800 }
  expect backing(passage, 1200) == []
  expect backing(passage, 1201) == [(:unsuitable, :far_to_back(2001, 2000))]
  expect backing(passage, 2000) == [(:unsuitable, :far_to_back(2800, 2000))]
  expect backing(passage, 2001) == []
  expect backing(door(), each(0, 2000, 2001)) == [(:unknown, :distance_unmeasured(2000))]
}

test "the highest step is too high to back over, up or down, unless it's under a ramp" {
  passage = Passage { ..door(), distance_mm: 800 }
  expect backing(Passage { ..passage, steps_mm: [20, -20] }) == []
  steps_mm = each<List<Step>>([25], [-25], [21, -25], [25, -21])
  expect backing(Passage { ..passage, steps_mm }) == [(:unsuitable, :high_to_back_over(25, 20))]
  expect backing(Passage { ..passage, steps_mm }, by_ramp: true) == []
}

test "a place holds her chair if it holds both its length and the width that she needs" {
  var her = ines()
  expect check_fit(her, "toilet", Place { space_mm: 1100 }) == []
  expect issues(check_fit(her, "toilet", Place { space_mm: 1099 }))
    == [(:unsuitable, :too_small(:room_width, 1099, 1100))]

  her.chair.spare_width_mm = 500
  expect issues(check_fit(her, "toilet", Place {}))
    == [(:unknown, :gap_unmeasured(:room_width, 1180))]
}
