# Notes

## Open questions
- **Does a trainee keep a stone after its appraisal?** The brief doesn't say. Here the appraisal ends
  the week, and the next week has a new rough. Otherwise one bad cut would end a trainee's game, and
  nobody would need to inspect a rough whose flaws had become common knowledge.
- **Where is a cut's depth measured from?** Here it's from the lap's resting place, and not from the
  stone's surface. So a cut means the same face whatever was cut before it, and the same cuts earn
  the same price in any order.

## What must always hold
1. A cut never adds material to my stone, and a finished cut is never undone.
2. My stone always remains a closed solid.
3. A flaw counts against my price only while it lies inside what remains.
4. The same cuts on the same rough always earn the same whole-number price.
5. Everyone gets the same rough in a week, and I see only the flaws that my own work has found.
6. Work takes its full hours, one order at a time, and no order that was accepted is lost.
7. Each stone is appraised once, when its week ends, and its price never changes afterward.
