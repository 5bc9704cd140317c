// Keeps count of the steps that she takes in a row, from one passage to the next.
import ./effort
import ./flights { Behind, Tally }
import ../traveller { Direction, Limit, Traveller }
import ./trips { Crossing }
import ../venue { Step, Venue }

// The steps of a flight that go one way. She's tipped over the `untipped` ones too, if the flight
// turns out to be too long for her alone.
pub data StepCount { steps: Size = 0, untipped: Size = 0 }

// The steps that she has taken since she could last rest.
pub data Flight { up: StepCount = StepCount {}, down: StepCount = StepCount {} }

pub spec fn StepCount.tally(self) -> Tally { Tally { steps: @steps, untipped: @untipped } }

pub spec fn Flight.behind(self) -> Behind { Behind { up: @up.tally(), down: @down.tally() } }

pub fn Flight.going(self, direction: Direction) -> StepCount {
  if direction is :up { @up } else { @down }
}

// Returns what's left of the flight after one more crossing, which is nothing if she can rest.
pub fn Flight.after(self, her: Traveller, venue: Venue, crossing: Crossing) -> Flight {
  claim result.behind() == @behind().after(her, venue, crossing)

  if not leaves_her_in_flight(her, venue, crossing) { return Flight {} }
  Flight {
    up: @up.after(heights(venue, crossing, :up), her.alone.up),
    down: @down.after(heights(venue, crossing, :down), her.alone.down),
  }
}

// Counts how many more steps she has to be tipped over, if she makes this crossing next.
pub fn Flight.tips(self, her: Traveller, venue: Venue, crossing: Crossing) -> Int {
  claim result == effort.tips(her, venue, @behind(), crossing)

  @up.tips(heights(venue, crossing, :up), her.alone.up)
    + @down.tips(heights(venue, crossing, :down), her.alone.down)
}

fn StepCount.after(self, more: [Int], alone: Limit) -> StepCount {
  StepCount { steps: @steps + more.size, untipped: @untipped + more.size - @tips(more, alone) }
}

// She can't wait halfway up a flight, so if it's too long for her she's helped over all of it.
fn StepCount.tips(self, more: [Int], alone: Limit) -> Int {
  claim result == effort.tips_on_flight(@tally(), more, alone)

  if @steps + more.size > alone.steps_in_a_row { return @untipped + more.size }
  more.count(height => height > alone.step_mm)
}

// Says whether all the steps that she could go on to take after `other` would cost her no more
// after this flight. In the directions that are `exact`, they also have to give the same findings.
pub fn Flight.is_as_good_as(self, other: Flight, her: Traveller, exact: [Direction]) -> Bool {
  most = her.with_help else her.alone
  @up.is_as_good_as(other.up, her.alone.up, most.up, exact.has(:up))
    and @down.is_as_good_as(other.down, her.alone.down, most.down, exact.has(:down))
}

// Passing a limit is paid for once, so a count that has passed it can't be compared with one that
// hasn't.
fn StepCount.is_as_good_as(
  self,
  other: StepCount,
  alone: Limit,
  most: Limit,
  is_exact: Bool,
) -> Bool {
  if @untipped > other.untipped { return false }
  if other.steps > most.steps_in_a_row { return @steps > most.steps_in_a_row }
  if is_exact { return @steps == other.steps }
  @steps <= other.steps and (@steps > alone.steps_in_a_row) == (other.steps > alone.steps_in_a_row)
}

// Steps that are unmeasured may turn out to be none, so they don't count.
pub fn takes_steps(venue: Venue, crossing: Crossing) -> Bool {
  claim result == flights.takes_steps(venue, crossing)

  not crossing.by_ramp
    and venue.passages[crossing.passage].steps_mm is some(steps)
    and not steps.is_empty()
}

// She takes steps onto a landing that's too short to rest on.
pub fn leaves_her_in_flight(her: Traveller, venue: Venue, crossing: Crossing) -> Bool {
  claim result == flights.leaves_her_in_flight(her, venue, crossing)

  takes_steps(venue, crossing)
    and venue.places[crossing.to].space_mm is some(space)
    and space < her.chair.length_mm
}

fn heights(venue: Venue, crossing: Crossing, direction: Direction) -> List<Int> {
  claim result == flights.heights(venue, crossing, direction)

  if crossing.by_ramp { return [] }
  passage = venue.passages[crossing.passage]
  steps = passage.steps_mm else return []
  if (crossing.from == passage.from) == (direction is :up) { rises(steps) } else { drops(steps) }
}

pub fn rises(steps: [Step]) -> List<Int> { steps.filter(step => step > 0).map(step => Int(step)) }

pub fn drops(steps: [Step]) -> List<Int> { steps.filter(step => step < 0).map(step => -Int(step)) }
