# Reviews

## 2027-01-08, at 10f6fe0
**No bug was found.** Everything below was tried on the built server. To pass the hours, the clock
that its process reads was shifted.

### What was tried
- About 2,600 random cuts, inspections, batches, trials, starts and cancellations over twelve weeks
  of play, with 51 kills, against a separate model of the queue and the solid. Times, refusals, skipped
  cuts, found flaws, weights, clarities, prices and standings all agreed. Light was within 19 in 1,000
  of a tracer with random rays, and no lowest price was too high.
- 8,000 trials of rings that share corners, are nearly parallel or reach the core. None failed, and
  the slowest took 80 ms.
- 300 trainees, 250 of them with a whole week queued, and the server down all week. It was killed
  again while appraising, and one trainee left. The standings were final in 13 s, and their pages
  listed everyone once, despite many ties.
- Collecting, queuing, starting and canceling twice at once, retries with a key, another trainee's
  order, key or cursor, odd numbers, names and dates, and a week that's over.
- Rosters with odd spellings, bad lines and a link, and a second server on the same data. A data file
  that was cut short lost only its last batch, whole, and the log said so.

### For the owner to decide
These keep to the letter of README.md and NOTES.md, but could hurt a trainee. The worst is first.

1. **An account that's older than the roster keeps a listed name without its code.** A stranger joined
   as `ann`, and then the server was given a roster that lists ann. The real ann, with her code, got
   409 `taken`, and the stranger collected the next stone. No route lets the lab free the name.
2. **Without a roster, the flaws are no secret.** Six spare accounts found all 16 in four hours. And
   `аnn`, with a Cyrillic а, joined beside `ann`.
3. **Setting the clock back across Monday 00:00 reopens the week.** dee finished a cut, left, rejoined
   and was refused a second stone. At 00:00:30 the standings were final. With the clock set to 23:50
   she collected a fresh stone for that week, and was later added to its standings. With it set back
   only 35 s, a trial of `current` was 404 while the same batch was 201.
4. **Final standings change when a trainee leaves.** bob's result vanished from a past week, those
   below him moved up, and `is_final` stayed true.
5. **A start can be refused, though the ticket lists no such refusal.** ann queued two cuts on Sunday
   at 19:00, and starting the second at 20:30 was 409 `no_time`. It's the open question in NOTES.md.
   Refusing looks right, since otherwise an accepted cut would never be made.
6. **Canceling a cut doesn't bring back those that were skipped because of it.** Queue (0, 0, 8000)
   and then the classic gem, whose top cut is skipped. Cancel the first, and the gem has no top face:
   its planned price was 2588 in place of 6566. Queuing the design again adds the missing cut.
7. **A byte order mark in the middle of a roster becomes part of a code.** That happens when two files
   that each begin with one are joined. The server started with no warning, and the trainee on that
   line got 403 `not_enrolled` with the right code.
8. **Nothing slows the guessing of codes.** One caller tried 5,000 in 4 s, and then joined.

## 2027-01-08, at 944852e
**One small bug was found.** This review looked where the one above didn't, again on the built server
with its clock shifted.

### The bug
**Standings can be called final, and then gain a trainee.** It's rare, and lasted under 3 ms.
- **Input.** Nobody has collected in the week of 2027-03-01. ann sends `POST /stones` in the last 3 ms
  of Sunday, and gets 201 for that week. Meanwhile a second connection asks for
  `GET /standings/2027-03-01` over and over. The clock isn't touched while this happens.
- **The right answer** is `"is_final": false` until ann is listed. README.md says that it's "false
  until the week is over and its last stone has been appraised".
- **What it did.** Just after midnight it answered `{"is_final": true, "standings": []}`. Then it said
  false again, and then true with ann at 345. So a script that stops at the first final answer
  misses her. That happened in 18 of the 33 tries in which she collected in time. It never did in 27
  where another trainee already had a stone that week.

### What else was tried
- Data from two older releases (5136154 and 1dc55a8), opened in mid-queue by this one. Stones, queues,
  tokens, retry keys and past results were kept, and going back was refused with the data unharmed.
- A disk that refused writes across the appraisal, full memory, a flipped bit in the data, and a data
  folder behind a link. Writes got 507, appraisals were made, and the damaged data was refused.
- Midnight as it passed, with 300 trainees collecting and 20 leaving and rejoining. Paging past a
  trainee who had just left, and through 120 weeks of appraisals.
- Logging out, leaving and rejoining with old tokens and keys, and with names in other scripts and
  cases. A leaver's design and orders were out of the data files when checked 26 hours later, and the
  name after the week's end. No code reached a reply, the log or the data.
- About 90,000 trials that climbed toward the highest price or light, to exploit the grid of rays.
  Those gems, and 300 slabs and needles, were within 20 in 1,000 of a tracer with random rays.
- The picture's flaws and areas against the report and the faces, README.md's script on both sides of
  Friday at 18:00, misspelled and repeated fields, and weeks in the years 0 and 9999.
- 200 trainees at once with 83 cuts each, and one who flooded the server with batches. Nothing failed.

### For the owner to decide
The worst is first. The eight above still stand.

1. **A clock that's once set ahead ends the week for good.** On Monday ann queued a gem. The server
   was started with the date eight days ahead, and then with the right one. Her stone stayed appraised,
   a new cut was 409 `no_time`, and she was shown all 16 flaws of the rough that others were still cutting.
2. **A forgotten password loses the name.** A token ends after 30 days, which README.md doesn't say,
   and no route changes or resets a password. Joining again with her roster code got ann 409 `taken`,
   so the lab would have to list her under another name.
3. **Joining isn't safe to retry, though README.md says that a key makes a write so.** The same
   `POST /join` with the same `idempotency-key` got 200, and then 409 `taken` with no token. Logging in
   worked, but a trainee who missed the first answer is told that the name is taken.
4. **Turning a gem changes its price by a tenth.** The ticket's Small earns 3385 at index 0, 3282 with
   every ring at index 1, and 3734 at index 6, though it's the same solid. README.md doesn't say that the
   way it faces matters.
5. **One trainee's retry keys can fill a small server.** With `STET_MEMORY=48M`, 46,000 saves of one
   design, each with a new key, took 70 s. Another trainee's order then got 507. Canceling and the
   appraisal still worked.
6. **Swapping the data folder under a running server can lose an accepted order.** Just after the folder
   was replaced by a copy, an order got 201, and was missing after a restart. Three seconds later,
   writes got 503 and the log said why.
