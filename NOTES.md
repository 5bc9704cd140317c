# Notes

## Rules that must always hold
1. I'm only told that a visit works if I can reach every place that I need, and get back to the
   street. I can turn in every stop, or back straight out of it to a floor where I can turn. I'm
   never sent backwards beyond my reversing limits, counting the length of any ramp that I'm on.
2. A doorway that nobody measured never counts as wide enough, nor a distance as short enough. Nor
   does any other missing measurement count in the venue's favour.
3. Every route that I'm given is an unbroken list of recorded passages, each within my limits in
   the direction that I take it. It never has more steps in a row than I can take, however the flight
   was divided into passages.
4. A run never makes a ramp seem gentler than the recorded steps and hill make it, and rounding never
   brings a ramp within my limits.
5. "Independent" means that I need nobody: no push, no ramp to be brought and no door to be unlocked.
6. I'm never given a worse answer than the recorded venue deserves, or than I'd get if I couldn't
   reverse.
7. Unless the answer is "independent", I'm told what's in the way, or what to ask. All that I'm
   told is true of the venue, and a visit that passes lists all the help that I need, and no other.
8. Every real way that might work runs into a question that I'm given, and I'm never asked about a
   dead end, or for a turning circle that only a dead end would need.
9. A question about steps always goes the way that I have to record its answer.

## Other rules
These are the ones that neither SPEC.md nor README.md gives.

**The answer**
- A measurement that's exactly at her limit passes.
- A place that no recorded passage leads to is unsuitable.
- A measured way with help is chosen over an unmeasured way that might need none, and she isn't
  asked about the unmeasured one.
- In choosing the easiest route, every step of a flight that's too long for her alone counts as a
  tip. On a shorter flight, only the steps that are too high for her count. Each ramp, staffed door,
  exceeded limit and over-long flight is one request, every time that she comes to it.

**Ramps**
- A staff ramp always counts as help, even if she rolls up it herself. It's offered even if she
  doesn't allow pushing, as long as it's within her limits alone.
- A staff ramp replaces the steps, so she doesn't go over them, even backwards. The passage's own
  width and slope count as well. If any step goes against the ramp's slope, she has to be able to take
  that slope both up and down.
- Steps under a ramp have to be measured, since a ramp can't be trusted without them.
- A slope that's worked out from a run is judged and worded as a recorded one is. A hill that's
  unmeasured adds nothing to it, and is a question of its own.
- If a ramp has neither a slope nor a run, she's asked for its slope.

**Backing**
- The floor where her backing ends has to hold her turning circle, even if it's the next stop or her
  way on is in line.
- She doesn't back out of the place where the visit starts, even if she names it again as a later
  stop.
- Each stop starts a new count of how far she has backed.
- Each unmeasured distance is a question, even if the measured ones use up her whole limit.

**What she's told**
- Too long a flight is one obstacle or request for up, and one for down. Backing too far is one
  obstacle. Each names the passage where she passes her limit, and gives the total to its end.
- A step that's too high, to take or to back over, is named in each passage that has one.
- An unmeasured landing is taken as neither long enough nor too short. If it's in line between steps
  that she takes, she asks for a circle of her chair's length, or of her width if that's more. Beside
  a ramp that she takes, or steps that are unmeasured, she asks for her width.
- The obstacles or questions for a leg are those of its most promising way, then those of the next
  real way that avoids them, and so on. A way that shares one with a listed way may go unlisted, but
  crossing a floor and turning on it aren't the same one.
- A way is real unless it doubles back. Going on to turn in another room, and crossing the same floor
  in line both times, is a real way. Turning at a stop and backing out of it are different ways, as
  are backing to one floor and to another.
- A way that doubles back on a short landing, or goes straight back down or up from one, gets no
  obstacle of its own.
- An unsuitable visit lists the other legs' questions and help too, since she may drop a stop.

**Refusals**
- These are refused, and get no verdict: a stop that the venue doesn't record, the same stop twice
  running, an unknown field, a repeated name, a passage that doesn't join two different recorded
  places, an `in_line` pair that isn't two of the place's passages, a chair with no size or larger
  than its turning circle, a limit with help that's below the same limit alone, and a `reversing` that
  lacks either of its limits.
- A record that contradicts itself is refused by naming the passage and the contradiction, and not a
  field. A file that isn't JSON is refused by its line and column.
