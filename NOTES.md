# Notes

## Open questions
- **May she reverse out of a room?** The spec doesn't say. We assume not: each required place needs
  her whole turning circle, and so does any corner. That can reject a toilet that she could back
  out of, but never leaves her stuck in one.
- **What if no recorded passage leads to a required place?** We answer unsuitable, and give that as
  the obstacle. Only a missing measurement makes an answer unknown, and a missing passage doesn't.
- **Does she go back to the table after the toilet?** We follow the spec's words: street, table,
  toilet and out. She can name the table twice to have that checked too.

## Rules that must always hold
1. I'm only told that a visit works if I can reach every place that I need, turn there, and get
   back to the street.
2. A doorway that nobody measured never counts as wide enough. Nor does any other missing
   measurement count in the venue's favour.
3. Every route that I'm given is an unbroken list of recorded passages, each within my limits in
   the direction that I take it.
4. "Independent" means that I need nobody: no push, no ramp to be brought and no door to be unlocked.
5. I'm never given a worse answer than the recorded venue deserves.
6. Unless the answer is "independent", I'm told what's in the way, or what to ask.
