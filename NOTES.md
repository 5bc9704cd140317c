# Notes

## Open questions
- **Do steps count as "in a row" across a short landing?** We only count within one passage, and
  don't know a landing's length. So five 30 mm steps are unsuitable for Ines as one passage, but
  independent as five with 800 mm of floor between them, though her chair is 1100 mm long. We could
  add them up unless the landing's circle holds her chair, which would reject some long corridors.

## Rules that must always hold
1. I'm only told that a visit works if I can reach every place that I need, turn there, and get
   back to the street.
2. A doorway that nobody measured never counts as wide enough. Nor does any other missing
   measurement count in the venue's favour.
3. Every route that I'm given is an unbroken list of recorded passages, each within my limits in
   the direction that I take it.
4. "Independent" means that I need nobody: no push, no ramp to be brought and no door to be unlocked.
5. I'm never given a worse answer than the recorded venue deserves.
6. Unless the answer is "independent", I'm told what's in the way, or what to ask. All that I'm
   told is true of the venue, and a visit that passes lists all the help that I need, and no other.
7. Every real way that might work runs into a question that I'm given, and I'm never asked about a
   dead end, or for a turning circle that only a dead end would need.

## Other rules
- A measurement that's exactly at her limit passes.
- The street is a stop like any other, so its turning space has to be recorded too.
- She doesn't reverse out of a room: each stop needs her whole turning circle, and so does a corner.
- She only returns to the table if she names it again.
- A place that no recorded passage leads to is unsuitable.
- A staff ramp always counts as help, even if she rolls up it herself. It's offered even if she
  doesn't allow pushing, as long as it's within her limits alone.
- A staff ramp only replaces the steps, so the passage's own width and slope still count. If any
  step goes against the ramp's slope, she has to be able to take that slope both up and down.
- Steps under a ramp have to be measured, since a ramp can't be trusted without them.
- Steps up and steps down are counted apart, within one passage.
- Every step of a flight that's too long for her alone counts as a tip. On a shorter flight, only
  the steps that are too high for her count.
- A measured way with help is chosen over an unmeasured way that might need none, and she isn't
  asked about the unmeasured one.
- Of the routes that deserve a leg's answer, she gets the one where she's tipped over steps least
  often, then with the fewest requests for help, and then with the fewest passages. Each ramp,
  staffed door and exceeded limit is one request, every time that she comes to it.
- The obstacles or questions for a leg are those of its most promising way, then those of the next
  real way that avoids them, and so on. A way that shares one with a listed way may go unlisted, but
  crossing a floor and turning on it aren't the same one.
- A way is real unless it doubles back, by coming more than once to a floor that it turns on. Going
  on to turn in another room, and crossing the same floor in line both times, is a real way.
- An unsuitable visit still lists the other legs' questions and help, since she may drop a stop.
- These are refused, and get no verdict: a stop that the venue doesn't record, the same stop twice
  running, an unknown field, a repeated name, a passage that doesn't join two different recorded
  places, an `in_line` pair that isn't two of the place's passages, a chair with no size or larger
  than its turning circle, and a limit with help that's below the same limit alone.
