# Notes

## Open questions
None.

## What must always hold
1. A cut never adds material to my stone, and a finished cut is never undone.
2. My stone always remains a closed solid.
3. A flaw counts against my price only while it lies inside what remains.
4. The same cuts on the same rough always earn the same whole-number price.
5. Everyone gets the same rough in a week, and I see only the flaws that my own work has found.
   Until the appraisal, nothing that I'm sent depends on the others.
6. Work takes its full hours, one order at a time, and no order that was accepted is lost unless I
   cancel it, or replace a cut that hasn't begun. Starting an order changes only the sequence and
   times of my work, and never the stone that my queue will leave.
7. A design is queued whole or not at all, even across a crash, apart from its skipped cuts.
8. A trial changes nothing, and tells the truth: queuing at that moment gives the same cuts,
   finishing time, planned estimate or refusal.
9. Each stone is appraised once, with all of its flaws, when its week ends. The result is posted in
   the standings, and never changes afterward. Final standings never gain a trainee, unless nobody
   had collected and the clock is set back.
10. A name collects one stone a week at most, whatever the clock does, so leaving and rejoining never
    undoes a cut.
11. A week in which anyone collected is closed once one of its stones is appraised, a name that
    collected is forgotten, or its standings are called final. It stays closed, and nobody collects
    in it.
12. Nobody else can see, use or change my designs, or see, start or drop my orders.
13. With a roster, nobody joins without a listed name and its code, and no unlisted name collects a
    stone. No code appears in a reply, a log or a start-up message.

## Other rules
These are the ones that neither SPEC.md nor README.md gives.

**Stones and orders**
- No flaw lies within 2 mm of a rough's centre, and one that lies exactly on a cut's plane is removed.
- The first order in the queue is under way from the instant that it's first.
- A queue may end exactly at the appraisal, and its last order counts.
- A stone's report can lag behind work that's due, as it does for a few seconds after a restart. That
  work is finished all the same: it can't be canceled or started, and a trial counts it and the flaws
  that it found.

**Designs**
- A trial with `replace` whose cuts are all skipped shows the stone and `done_at` without the waiting
  cuts, though queuing it would be refused and drop nothing.
- `lowest_price` counts an unfound flaw even where the stone has been ground away, so the appraisal may
  be higher. A flaw that was found counts only if it's inside the tried stone.
- A `steps` or a `design` that's null counts as left out. A `design` that isn't a valid name is 400,
  and deleting such a name is 404.

**The end of a week**
- Only a stone that was collected is appraised, even if it was never cut. Until the standings are
  final, they show the appraisals so far.
- If the clock is set back into a closed week, its final standings stay final. Any stones that weren't
  yet appraised can still be worked on, and are appraised when it reaches Monday again.
- In data from before weeks were closed, a week counts as closed if it has an appraisal, or if someone
  collected and neither a stone nor a name is left.

**Accounts and the roster**
- A name can rejoin as soon as it has left. The workshop remembers only that it has collected, and
  forgets that when the week ends. A stone from before it remembered names counts only for its account.
- Two names are the same when sign-up would call the second one taken. So case doesn't count, nor
  how an accent was typed, but "ß" isn't "ss".
- A retry key's place is freed within about ten seconds of its day's end, or of the next start. At
  the limit, leaving with a new key gets 429 too.
- With a roster, a join that lacks a listed name or its code gets `not_enrolled`, whatever else is
  wrong with its fields.
- A roster is in UTF-8. Nothing is trimmed from a name, and a tab in a code counts as a space. Codes
  have to match exactly, and two names may share one.
- Setting `ROSTER` to nothing is the same as not setting it.
