# Notes

## Open questions
None.

## What must always hold
1. A cut never adds material to my stone, and a finished cut is never undone.
2. My stone always remains a closed solid.
3. A flaw counts against my price only while it lies inside what remains.
4. The same cuts on the same rough always earn the same whole-number price.
5. Everyone gets the same rough in a week, and I see only the flaws that my own work has found.
   Until the appraisal, nothing that I'm sent depends on the others.
6. Work takes its full hours, one order at a time, and no order that was accepted is lost. Only I can
   drop one, by canceling it, or by replacing a cut that hasn't begun.
7. Each stone is appraised once, with all of its flaws, when its week ends. The result is posted in
   the standings, and never changes afterward.
8. A name collects one stone a week at most, whatever the clock does, so leaving and rejoining never
   undoes a cut.
9. With a roster, nobody joins without a listed name and its code, and no unlisted name collects a
   stone.
10. A design is queued whole or not at all, even across a crash, apart from its skipped cuts.
11. A trial changes nothing, and tells the truth: queuing at that moment gives the same cuts,
    finishing time, planned estimate or refusal.
12. Nobody else can see, use or change my designs.
13. Starting an order changes only the sequence and times of my work, and never the stone that my
    queue will leave.
14. Nobody else can start my orders.
15. A week in which anyone collected is closed once one of its stones is appraised, a name that
    collected is forgotten, or its standings are called final. It stays closed, and nobody collects
    in it.
16. Final standings never gain a trainee, unless nobody had collected and the clock is set back.

## Other rules
- The appraisal ends a stone, and each week has a new rough.
- A cut's depth is measured from the lap's resting place, and not from the stone's surface. So a cut
  means the same face whatever was cut before it.
- The owner asks for no proof of closed faces, weight or light. The checks in README.md are enough.
- The lap stops 1 mm from the centre, which is how a stone is kept from being ground away.
- A flaw that lies exactly on a cut's plane is removed.
- Every rough has four flaws of each kind, none within 2 mm of the centre.
- A single cut is refused unless it would remove something from the stone that the queue will leave.
  In a design, such a cut is skipped.
- The first order in the queue is under way from the instant that it's first, so `replace` keeps it,
  and starting it changes nothing.
- Starting any other order puts it first, and it begins now. The one that was under way goes second
  and starts over, with the stone unharmed. The rest keep their sequence.
- A start that would take the queue past the appraisal is 409 `no_time`, and changes nothing. Ending
  exactly at the appraisal is allowed.
- A cut that has nothing left to remove, because another went ahead of it, keeps its place and its two
  hours, and shows no flaws.
- A trial with `replace` whose cuts are all skipped shows the stone and `done_at` without the waiting
  cuts, though queuing it would be refused and drop nothing.
- A trial counts the work that's due, and the flaws that it found, even if the report lags behind.
- `lowest_price` counts an unfound flaw even where the stone has been ground away, so the appraisal may
  be higher. A flaw that was found counts only if it's inside the tried stone.
- A `steps` or a `design` that's null counts as left out. A `design` that isn't a valid name is 400,
  and deleting such a name is 404.
- An order that ends exactly at the appraisal is accepted, and counts.
- Canceling an order that has begun leaves the stone unharmed, but the time that it took is lost.
- An estimate counts only the flaws that the trainee has found, so it may be higher than the appraisal.
- The appraisal shows the trainee all of the rough's flaws.
- Only a stone that was collected is appraised, even if it was never cut.
- Work goes on while the server is down, and is recorded with the times that it was due.
- A stone's report can lag behind work that's due, as it does for a few seconds after a restart. An
  order whose time has come can't be canceled or started, even if it's still shown in the queue.
- The standings show the appraisals so far, and say that they aren't final, until the last is made.
  Even with no stones, they become final a second or two after the week ends, and not at once.
- Final standings of a closed week stay final if the clock is set back into it.
- In a closed week, an account that has the stone gets `already_collected`, and a name that left and
  rejoined gets `no_time`, even in the moment before it's forgotten.
- If the clock is set back while a week's stones are being appraised, the rest can still be worked on,
  and are appraised when it reaches Monday again.
- In data from before weeks were closed, a week counts as closed if it has an appraisal, or if someone
  collected and neither a stone nor a name is left.
- Any trainee can see the others' names and appraisals in the standings, but not their cuts or flaws.
- Deleting an account deletes its stones and designs, and takes it out of past standings. The name can
  rejoin at once. The workshop remembers only that it has collected, and forgets that when the week
  ends.
- A retry key's place is freed within about ten seconds of its day's end, or of the next start. At
  the limit, leaving with a new key gets 429 too, and leaving without one works.
- A stone that was collected before the workshop remembered names counts only for its account.
- Two names are the same when sign-up would call the second one taken. So case doesn't count, nor
  how an accent was typed, but "ß" isn't "ss".
- With a roster, a join that lacks a listed name or its code gets `not_enrolled`, whatever else is
  wrong with its fields.
- A roster is in UTF-8. Nothing is trimmed from a name, and a tab in a code counts as a space. Codes
  have to match exactly, and two names may share one.
- Setting `ROSTER` to nothing is the same as not setting it.
- An account whose name isn't on the roster can do everything but collect, and a stone that it
  already has is worked and appraised as usual.
- No code appears in a reply, a log or a start-up message.
