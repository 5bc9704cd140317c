# Notes

## Open questions
- **Do steps count as "in a row" across a short landing?** We only count within one passage, and
  don't know a landing's length. So five 30 mm steps are unsuitable for Ines as one passage, but
  independent as five with 800 mm of floor between them, though her chair is 1100 mm long. We could
  add them up unless the landing's circle holds her chair, which would reject some long corridors.
- **Should a ramp that can't be real be refused?** We believe its recorded slope, so a 0% ramp over
  five steps up passes with help. We could refuse a level ramp over steps that change the level.
- **Must the steps under a gentle ramp be measured?** We say so, and answer unknown even if she can
  take the ramp both up and down. That's cautious, but bends rule 5: it could pass with help.
- **Should one phone call cover every way?** We leave out a way that shares a question with one
  that's listed. So if the street is unmeasured too, she only asks about the front door, and may
  have to phone again about the side. Asking about every way would make a much longer list.
- **Is "the clear floor to cross" clear on the phone?** It means the circle that `space_mm` records.
  If staff give the distance across and she records that, we'd believe that she can turn there.
- **Should an unsuitable visit still say "Phone ahead"?** It lists the other legs' questions and
  help, in case she drops a stop, though no answer can make this visit pass.
- **May she reverse out of a room?** The spec doesn't say. We assume not: each required place needs
  her whole turning circle, and so does any corner. That can reject a toilet that she could back
  out of, but never leaves her stuck in one.
- **What if no recorded passage leads to a required place?** We answer unsuitable, and give that as
  the obstacle. Only a missing measurement makes an answer unknown, and a missing passage doesn't.
- **Does she go back to the table after the toilet?** We follow the spec's words: street, table,
  toilet and out. She can name the table twice to have that checked too.
- **How often is she tipped on a flight of low steps that's too long for her?** We count every step
  of it, since she can't wait for help halfway. So she's sent over one high step sooner than two low
  ones that she can't take in a row. On a shorter flight, only the steps too high for her count.

## Rules that must always hold
1. I'm only told that a visit works if I can reach every place that I need, turn there, and get
   back to the street.
2. A doorway that nobody measured never counts as wide enough. Nor does any other missing
   measurement count in the venue's favour.
3. Every route that I'm given is an unbroken list of recorded passages, each within my limits in
   the direction that I take it.
4. "Independent" means that I need nobody: no push, no ramp to be brought and no door to be unlocked.
5. I'm never given a worse answer than the recorded venue deserves.
6. Unless the answer is "independent", I'm told what's in the way, or what to ask. All that I'm
   told is true of the venue, and a visit that passes lists all the help that I need, and no other.

## Other rules
- A measurement that's exactly at her limit passes.
- The street is a stop like any other, so its turning space has to be recorded too.
- A staff ramp always counts as help, even if she rolls up it herself. It's offered even if she
  doesn't allow pushing, as long as it's within her limits alone.
- A staff ramp only replaces the steps. The passage's own width and slope still count, and its steps
  still have to be measured: if any goes against the ramp's slope, she has to be able to take that
  slope both up and down.
- Steps up and steps down are counted apart, within one passage.
- A measured way with help is chosen over an unmeasured way that might need none, and she isn't
  asked about the unmeasured one.
- Of the routes that deserve a leg's answer, she gets the one where she's tipped over steps least
  often, then with the fewest requests for help, and then with the fewest passages. Each ramp,
  staffed door and exceeded limit is one request, every time that she comes to it.
- The obstacles or questions for a leg are those of its most promising way, then those of the next
  way that avoids them, and so on. Turning on a floor doesn't avoid an obstacle or a question about
  crossing it. Others may come to light once those are settled.
- These are refused, and get no verdict: a stop that the venue doesn't record, the same stop twice
  running, an unknown field, a repeated name, a passage that doesn't join two different recorded
  places, an `in_line` pair that isn't two of the place's passages, a chair with no size or larger
  than its turning circle, and a limit with help that's below the same limit alone.
