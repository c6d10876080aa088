# Reviews

## 2027-01-08, at 10f6fe0
**No bug was found.** Everything below was tried on the built server. To pass the hours, the clock
that its process reads was shifted.

### What was tried
- About 2,600 random cuts, inspections, batches, trials, starts and cancellations over twelve weeks
  of play, with 51 kills, against a separate model of the queue and the solid. Times, refusals, skipped
  cuts, found flaws, weights, clarities, prices and standings all agreed. Light was within 19 in 1,000
  of a tracer with random rays, and no lowest price was too high.
- 8,000 trials of rings that share corners, are nearly parallel or reach the core. None failed, and
  the slowest took 80 ms.
- 300 trainees, 250 of them with a whole week queued, and the server down all week. It was killed
  again while appraising, and one trainee left. The standings were final in 13 s, and their pages
  listed everyone once, despite many ties.
- Collecting, queuing, starting and canceling twice at once, retries with a key, another trainee's
  order, key or cursor, odd numbers, names and dates, and a week that's over.
- Rosters with odd spellings, bad lines and a link, and a second server on the same data. A data file
  that was cut short lost only its last batch, whole, and the log said so.

### For the owner to decide
These keep to the letter of README.md and NOTES.md, but could hurt a trainee. The worst is first.

1. **An account that's older than the roster keeps a listed name without its code.** A stranger joined
   as `ann`, and then the server was given a roster that lists ann. The real ann, with her code, got
   409 `taken`, and the stranger collected the next stone. No route lets the lab free the name.
2. **Without a roster, the flaws are no secret.** Six spare accounts found all 16 in four hours. And
   `аnn`, with a Cyrillic а, joined beside `ann`.
3. **Setting the clock back across Monday 00:00 reopens the week.** dee finished a cut, left, rejoined
   and was refused a second stone. At 00:00:30 the standings were final. With the clock set to 23:50
   she collected a fresh stone for that week, and was later added to its standings. With it set back
   only 35 s, a trial of `current` was 404 while the same batch was 201.
4. **Final standings change when a trainee leaves.** bob's result vanished from a past week, those
   below him moved up, and `is_final` stayed true.
5. **A start can be refused, though the ticket lists no such refusal.** ann queued two cuts on Sunday
   at 19:00, and starting the second at 20:30 was 409 `no_time`. It's the open question in NOTES.md.
   Refusing looks right, since otherwise an accepted cut would never be made.
6. **Canceling a cut doesn't bring back those that were skipped because of it.** Queue (0, 0, 8000)
   and then the classic gem, whose top cut is skipped. Cancel the first, and the gem has no top face:
   its planned price was 2588 in place of 6566. Queuing the design again adds the missing cut.
7. **A byte order mark in the middle of a roster becomes part of a code.** That happens when two files
   that each begin with one are joined. The server started with no warning, and the trainee on that
   line got 403 `not_enrolled` with the right code.
8. **Nothing slows the guessing of codes.** One caller tried 5,000 in 4 s, and then joined.
