import random
import ./src/draw
import ./findings { Issue }
import ./src/samples { ines, level, venue_of }
import ./venue { Passage, Step }

fn said(verdict: Verdict, issue: Issue) -> Text { sentence(Finding { at: "door", issue, verdict }) }

test "an obstacle gives the measurement and her limit" {
  expect said(:unsuitable, :too_small(:passage_width, 700, 760))
    == "door: the clear width is 700 mm, and I need 760 mm."
  expect said(:unsuitable, :high_step(:up, 140, 120))
    == "door: there's a step of 140 mm up, and I can take 120 mm."
  expect said(:unsuitable, :many_steps(:down, 3, 2))
    == "door: it has 3 steps down, and I can take 2."
  expect said(:unsuitable, :long_flight(:up, 3, 2))
    == "door: with the steps before it, that makes 3 steps up in a row, and I can take 2."
  expect said(:unsuitable, :steep(:floor, :down, 20, 8.3))
    == "door: the slope is 20% downhill, and I can take 8.3%."
  expect said(:unsuitable, :no_way_to("street"))
    == "door: no recorded passages lead from here to 'street'."
}

test "each space that she has to fit has its own name" {
  expect said(:unsuitable, :too_small(:ramp_width, 700, 760))
    == "door: the staff ramp's width is 700 mm, and I need 760 mm."
  expect said(:unsuitable, :too_small(:room_width, 700, 760))
    == "door: the widest clear circle of floor is 700 mm, and I need 760 mm."
  expect said(:unsuitable, :too_small(:turning_space, 1200, 1400))
    == "door: the clear circle to turn in is 1200 mm, and I need 1400 mm."
}

// A place has one measurement, `space_mm`, so that's where she records whatever staff answer.
test "whatever she's told or asks about a place's size is about a circle" (seed: u64) {
  var rng = random.new(seed)
  venue = draw.cramped_venue(edit rng)
  for leg in visit.judge(draw.random_traveller(edit rng), venue, visit.usual_stops).legs {
    for finding in leg.findings {
      if venue.places.has(finding.at) and finding.issue is not :no_way_to(_) {
        expect sentence(finding).contains("circle")
      }
    }
  }
}

test "what help would overcome is a request" {
  expect said(:with_help, :steep(:ramp, :up, 10, 0))
    == "door: the staff ramp's slope is 10% uphill, and I can take 0% alone. Can someone help?"
  expect said(:with_help, :high_step(:down, 100, 60))
    == "door: there's a step of 100 mm down, and I can take 60 mm alone. Can someone help?"
  expect said(:with_help, :many_steps(:up, 1, 0))
    == "door: it has 1 step up, and I can take 0 alone. Can someone help?"
  expect said(:with_help, :needs_ramp) == "door: can staff lay the ramp when I need it?"
  expect said(:with_help, :needs_staff) == "door: can staff open or work it when I need it?"
}

test "a missing measurement is a question" {
  expect said(:unknown, :gap_unmeasured(:lift_length, 1100))
    == "door: what is the lift's length? I need 1100 mm."
  expect said(:unknown, :gap_unmeasured(:room_width, 760))
    == "door: what is the widest clear circle of floor? I need 760 mm."
  expect said(:unknown, :steps_unmeasured("hall", "bar"))
    == "door: going from hall to bar, are there any steps? "
      + "How high is each, and does it go up or down?"
  expect said(:unknown, :slope_unmeasured(:floor))
    == "door: what is the slope, and which way does it rise?"
}

test "what stops her from backing out is given with her reversing limit" {
  expect said(:unsuitable, :far_to_back(2001, 2000))
    == "door: backing out, that makes 2001 mm, and I can back 2000 mm."
  expect said(:unsuitable, :high_to_back_over(21, 20))
    == "door: there's a step of 21 mm, and I can back over 20 mm."
  expect said(:unknown, :distance_unmeasured(2000))
    == "door: how far is it, from the middle of one place to the middle of the next? "
      + "I can back 2000 mm in all."
}

test "a report lists each leg's route, and a name can't forge a line" {
  report = visit.judge(ines(), venue_of([("door", level("street", "bar"))]), ["street", "bar"])
  expect report_text("Bar\nfake", report).lines() == [
    "Bar\u{fffd}fake: independent",
    "",
    "From street to bar: independent",
    "  by door to bar",
    "From bar to street: independent",
    "  by door to street",
  ]
}

// Staff know the real passage, and answer for the direction that they're asked about.
fn staff_answer(question: Str, real: Passage) -> List<Step>? {
  steps = try real.steps_mm
  if question.contains("from {real.from} to {real.to},") { return steps }
  if not question.contains("from {real.to} to {real.from},") { return none }
  steps.reversed().map(step => Step(-step))
}

test "an answer about steps is true of the venue if she records it as it's given" {
  var rng = random.new(8), asked = 0
  for _ in 0..500 {
    real = draw.hilly_venue(edit rng)
    var venue = copy real
    for name in venue.passages.keys() {
      if rng.below(2) == 0 { venue.passages[name].steps_mm = none }
    }

    report = visit.judge(draw.reversing_traveller(edit rng), venue, visit.usual_stops)
    for finding in report.findings(:unknown) {
      question = sentence(finding)
      if not question.contains("steps") { continue }
      passage = real.passages[finding.at]
      expect staff_answer(question, passage) == passage.steps_mm
      asked += 1
    }
  }

  expect asked >= 200
}
