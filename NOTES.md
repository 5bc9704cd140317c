# Notes

## Open questions
- **How long is a ramp with a recorded slope, over steps that go both up and down?** The ticket says
  "the steps added up and divided by that slope, ignoring signs". We ignore each step's sign, so 12%
  over `[150, -150]` is 2500 mm, as it is on the ground. Ignoring only the sum's sign would make it
  nothing, and she could be sent backwards over all of it.

## Rules that must always hold
1. I'm only told that a visit works if I can reach every place that I need, and get back to the
   street. I can turn in every stop, or back straight out of it, within my reversing limits, to a
   floor where I can turn.
2. A doorway that nobody measured never counts as wide enough, nor a distance as short enough. Nor
   does any other missing measurement count in the venue's favour.
3. Every route that I'm given is an unbroken list of recorded passages, each within my limits in
   the direction that I take it.
4. "Independent" means that I need nobody: no push, no ramp to be brought and no door to be unlocked.
5. I'm never given a worse answer than the recorded venue deserves.
6. Unless the answer is "independent", I'm told what's in the way, or what to ask. All that I'm
   told is true of the venue, and a visit that passes lists all the help that I need, and no other.
7. Every real way that might work runs into a question that I'm given, and I'm never asked about a
   dead end, or for a turning circle that only a dead end would need.
8. I'm never sent over more steps in a row than I can take, however the flight was divided into
   passages.
9. Being able to reverse never gets me a worse answer.
10. Rounding never brings a ramp within my limits.
11. A run never makes a ramp seem gentler than the recorded steps and hill make it.
12. I'm never sent backwards further than I can back, counting the length of any ramp that I'm on.
13. A question about steps always goes the way that I have to record its answer.

## Other rules
- A measurement that's exactly at her limit passes.
- The street is a stop like any other, so its turning space has to be recorded too.
- She only backs out of a stop that has exactly one recorded passage, and never out of the place
  where the visit starts, even if she names it again. Any other stop needs her whole turning circle,
  and so does a corner.
- A stop that she may back out of need only hold her chair, on the leg in and when she backs out. If
  it's measured and holds her turning circle, she turns.
- She backs in a straight line, to a floor that holds her turning circle, and never past one that's
  measured and holds it. She needs that circle even if her way on is in line.
- She may back into the next stop only if it holds her turning circle.
- Backing is not help, and help doesn't raise her reversing limits. Her other limits apply as well,
  in the direction that she's moving. She doesn't back over the steps that are under a staff ramp.
- Backing too far is one obstacle. It names the passage where the measured distances and ramps pass
  her limit, and gives their total to its end. Each stop starts a new count. A step that's too high to
  back over is named in each passage that has one, and each unmeasured distance is a question, even if
  the measured ones use up her whole limit.
- Turning at a stop and backing out of it are different ways, as are backing to one floor and to
  another.
- She only returns to the table if she names it again.
- A place that no recorded passage leads to is unsuitable.
- A staff ramp always counts as help, even if she rolls up it herself. It's offered even if she
  doesn't allow pushing, as long as it's within her limits alone.
- A staff ramp only replaces the steps, so the passage's own width and slope still count. If any
  step goes against the ramp's slope, she has to be able to take that slope both up and down.
- Steps under a ramp have to be measured, since a ramp can't be trusted without them.
- A slope that's worked out from a run is judged and worded as a recorded one is. If a ramp has
  neither, she's asked for its slope, and not for its run. A hill that's unmeasured adds nothing to
  it, and is a question of its own.
- Too long a flight is one obstacle or request for up, and one for down. It names the passage where
  her count passes the limit, and gives the count up to the end of that passage. A high step is still
  named in each passage that has one.
- An unmeasured landing is taken as neither long enough nor too short. If it's in line between steps
  that she takes, she asks for a circle of her chair's length, or of her width if that's more. Beside
  a ramp that she takes, or steps that are unmeasured, she asks for her width.
- A way that doubles back on a short landing, or goes straight back down or up from one, gets no
  obstacle of its own.
- Every step of a flight that's too long for her alone counts as a tip. On a shorter flight, only
  the steps that are too high for her count.
- A measured way with help is chosen over an unmeasured way that might need none, and she isn't
  asked about the unmeasured one.
- Of the routes that deserve a leg's answer, she gets the one where she's tipped over steps least
  often, then with the fewest requests for help, and then with the fewest passages. Each ramp,
  staffed door, exceeded limit and over-long flight is one request, every time that she comes to it.
- The obstacles or questions for a leg are those of its most promising way, then those of the next
  real way that avoids them, and so on. A way that shares one with a listed way may go unlisted, but
  crossing a floor and turning on it aren't the same one.
- A way is real unless it doubles back, by coming more than once to a floor that it turns on. Going
  on to turn in another room, and crossing the same floor in line both times, is a real way.
- An unsuitable visit still lists the other legs' questions and help, since she may drop a stop.
- These are refused, and get no verdict: a stop that the venue doesn't record, the same stop twice
  running, an unknown field, a repeated name, a passage that doesn't join two different recorded
  places, an `in_line` pair that isn't two of the place's passages, a chair with no size or larger
  than its turning circle, a limit with help that's below the same limit alone, a `reversing` that
  lacks either of its limits, a passage whose distance is 0, a run of 0, a ramp with both a run
  and a slope, and a run whose slope is too large to hold.
- A record that contradicts itself is refused by naming the passage and the contradiction, and not a
  field. A file that isn't JSON is refused by its line and column.
