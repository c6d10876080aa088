# The Slow Gem Cutter

An idle workshop, served over HTTP. Each week, every trainee at a gem lab can collect the same rough
stone, with tiny flaws hidden inside. You queue inspections and cuts, which take real hours, and give
up weight to remove flaws and return more light. On Monday at 00:00 UTC every stone is appraised, the
standings are posted, and there's a new rough.

## Run it

    stet build
    tmp/main

It listens on 127.0.0.1:8080 and saves in data/. `HOST`, `PORT` and `DATA` change those.

### With a roster

Without a roster anyone can join, so a player can scout for flaws with spare accounts, or take a name
that looks like someone else's. To have the lab say who its trainees are, list them in a file:

    quartz-7391-lap ann
    garnet-2208-dop bo li

Then start the server with it, and give each trainee their code:

    ROSTER=roster.txt tmp/main
    curl 127.0.0.1:8080/join --json '{"name": "ann", "password": "a long password", "code": "quartz-7391-lap"}'

- Each line is a code, one space and a name. A code has at least 12 characters and no spaces. Blank
  lines are skipped, and lines may end in CRLF. An empty roster admits nobody.
- Byte order marks (U+FEFF) at the start of any line are ignored, so files can be joined. One anywhere
  else makes its line malformed.
- The file is read at start-up. If it can't be read, a line is malformed, or a name is invalid or listed
  twice, the server says so and exits before it touches its data.
- Joining without a listed name and its own code gets 403 `not_enrolled`. A code works again after
  leaving, and logging in needs none.
- An existing account whose name isn't listed gets the same 403 from `POST /stones`, and can do
  everything else.

Make the codes random, since nothing limits how fast they can be guessed. And even with a roster,
trainees can tell each other where the flaws are.

### If the clock is wrong

The server can't know the true time. So a week in which anyone collected is *closed* once the server
has appraised one of its stones, forgotten who collected, or called its standings final. It stays
closed whatever the clock says later, and nobody can collect in it. That has two limits:
- A clock that's wrongly set past Monday ends the running week for good, and shows its flaws to those
  who collected.
- A week in which nobody collected can reopen if the clock is set back, though its standings were
  called final.

## Play

This signs up, collects a stone, and saves a classic gem as a design. It tries the design, and then
queues it after an inspection, which takes 54 hours in all. After Friday at 18:00 UTC there's no time
for that, and none of its cuts is queued.

```sh
token=$(curl -s 127.0.0.1:8080/join --json '{"name": "ann", "password": "a long password"}' |
  sed 's/.*"token":"\([^"]*\)".*/\1/')
lab() { path=$1; shift; curl -s "127.0.0.1:8080$path" -H "Authorization: Bearer $token" "$@"; echo; }

lab /stones -X POST
lab /stones/current/inspections --json '{"angle": 0, "index": 0}'
lab /designs/classic -X PUT --json '{"steps": [
  {"angle": 0, "index": 0, "depth": 6600},
  {"angle": 138, "index": 0, "depth": 6700, "repeat": 8},
  {"angle": 35, "index": 0, "depth": 5100, "repeat": 8},
  {"angle": 90, "index": 0, "depth": 4000, "repeat": 8}]}'
lab /stones/current/trials --json '{"design": "classic"}'
lab /stones/current/batches --json '{"design": "classic"}'
lab /stones/current
lab /stones/current/picture.svg > stone.svg
```

**A cut** takes 2 hours, and shows the flaws within 1 mm of its new face.
- `angle` is 0 to 180 degrees. 0 is the top of the stone, 90 its side and 180 its bottom.
- `index` is 0 to 95, the tooth of the gear that turns the stone. 0 faces along x, 24 along y, and z is up.
- `depth` is 0 to 9,000 micrometres, from the lap's resting place 10 mm from the stone's centre. A
  rough's skin is at about 3,000.

**An inspection** takes 4 hours, and shows the flaws within 60 degrees of its `angle` and `index`. Six,
one from each side, find them all.

**Starting an order** puts it at the front of the queue, so you can look inside before the waiting cuts
are made. The order that was under way goes second and starts over, and the rest keep their sequence.
- The stone is unharmed, but the time that was spent is lost. If that would take the queue past the
  appraisal, the start is refused, and you can cancel an order to make room.
- Starting the order that's under way changes nothing.
- A cut that's left with nothing to remove still takes its 2 hours, and shows no flaws.

**A design** is a list of `steps` that comes to between 1 and 84 cuts. A step is a cut with an optional
`repeat`, a divisor of 96, which spaces that many cuts evenly around the stone from its `index`. A
trial or a batch takes either `steps` or `design`, a saved design's name.
- A cut that would remove nothing is skipped and takes no time, so queuing a half-finished design again
  adds only what's missing.
- With `"replace": true`, the cuts that haven't begun are dropped first. The order under way and all
  inspections stay.
- A trial says what queuing would do now, and changes nothing. It gives the `cuts`, each with
  `is_skipped`, when all your work would be done (`done_at`), and any `refusal`. It also gives the
  `estimate`, `flaws` and `faces` of the stone that would be left, even if there's no time to cut it.
- An estimate counts only the flaws that you've found. A trial's `lowest_price` is the price if all the
  others were inside, given that every rough has four of each kind.

**The price** is `weight_mg × clarity × light² / 100,000,000`, rounded down.
- `clarity` is `20,000 / (20 + blemish)`. Each flaw that's still inside adds to the blemish, whether or
  not you've found it: a pinpoint 1, a cloud 2, a crystal 4 and a feather 8.
- `light` is how many of every 1,000 rays from above come back up. The stone has to sparkle: rays that
  go straight back into the lamp don't count, and nor do too many in one direction. A rough returns
  about 120, and the gem above about 650. More faces can do better.

| Route | What it does |
|-|-|
| `POST /join`, `/login`, `/logout`, `DELETE /me` | Accounts. The other routes need the token |
| `POST /stones` | Collects this week's rough. A name gets one a week, even if it leaves and rejoins, and then 409 `already_collected`. In a closed week it's 409 `no_time`, unless you have the stone |
| `GET /stones/:week` | Your queue, finished work and known flaws, estimates for now and for when the queue is empty, and at last the appraisal |
| `GET /stones/:week/faces` | The corners of each face, in micrometres |
| `GET /stones/:week/picture.svg` | The stone and its plan from three sides, with the known flaws |
| `POST /stones/:week/cuts`, `/inspections` | Queues an order. 409 is `no_time` or `misses_stone` |
| `DELETE /stones/:week/orders/:id` | Cancels an order that isn't finished |
| `POST /stones/:week/orders/:id/start` | Begins a waiting order now, and gives your whole `queue`. It takes no body. 409 is `no_time`, and changes nothing |
| `POST /stones/:week/trials` | Tries a design. It's 200 even where queuing would be 409 |
| `POST /stones/:week/batches` | Queues a design whole, and gives the new `orders` and how many cuts were `skipped`. 409 is `no_time`, or `misses_stone` if every cut is skipped, and changes nothing |
| `PUT /designs/:name` | Saves or overwrites a design, which needs no stone. A name is 1 to 40 of a-z, 0-9 and hyphen. A 21st is 409 `too_many_designs` |
| `GET /designs`, `DELETE /designs/:name` | Lists your designs by name, or deletes one. They last until you do that or leave |
| `GET /appraisals` | Your past results, from the latest |
| `GET /standings/:week` | Everyone's results, from the highest price. `is_final` is false until the week is over and its last stone has been saved and appraised. With no stones, that takes a second or two |

`:week` is `current`, or a Monday's date such as `2027-03-01`. The last two routes take `?limit=`, and
`?from=` with the `next` of the page before.

**To make a write safe to retry,** send an `idempotency-key`. That covers every write under `/stones`
and `/designs`: collecting, queuing, starting and canceling, and saving or deleting a design.
- It doesn't cover joining, logging in, logging out or leaving. A repeated join gets 409 `taken` and no
  token, so if you missed the answer to a join, log in. A repeat of logging out or leaving gets 401.
- A key is kept for a day, and each trainee can have 2,000. A further new key gets 429, and its write
  changes nothing. Repeating a kept key still gets its first answer, and writes without a key still work.
- Once the server's memory is half full, it stops keeping answers of over 2,000 bytes. A repeat of such
  a write gets 409 `already_done`, and still isn't done twice.

## What's proved, and what isn't

Your *bench* is your stone for one week, with its queue, finished work and appraisal. These limits
apply to all of the proofs:
- They trust the store to save and read rows faithfully, and sign-in to say who is calling.
- They're about calls that return, and don't rule out a panic unless that's stated.
- They show that no route or job breaks a rule, and don't recheck rows that are older than the rule.
- They allow a bench to be deleted whole, with its place in the standings. That happens when its trainee
  leaves, but it isn't proved that nothing else does it.
- For queuing, canceling and starting, they mostly cover what the bench does. That a route hands it
  what you sent, with the right time, and adds no refusal of its own, is only tested.

**Proved**
- **A cut never adds material.** It takes all that the lap reaches, and nothing else. Your stone is
  always its week's rough less your finished cuts, and finished work is never undone.
- **A stone is one solid.** However it's cut, it keeps a solid core, and holds every point between
  two of its points, so it has no hollow and never falls apart. Each face is flat, with no corner
  beyond a cut, and finding a face never panics. That the faces close is checked, as below.
- **Only the flaws inside count.** One that's been ground away makes no difference to clarity, and a
  stone is flawless exactly when none is left inside. Flaws affect the price only through clarity, and
  a cut never lowers that.
- **The same cuts earn the same price.** Two trainees who finish the same cuts on any one rough get
  the same appraisal, whatever the order or the times of those cuts, and whatever else they inspect or
  cancel. A valuation reads no clock and no random number.
- **Unfound flaws stay secret.** Until the week ends, no reply or picture depends on a flaw that your
  work hasn't found. That doesn't cover how long a reply takes, or any new way to read a rough that a
  programmer adds to src/state.stet.
- **Work takes its hours.** No order is finished sooner than its hours after it was placed, or after
  the order before it. No route can backdate one. Orders are finished in turn, and the queue always
  ends by the appraisal.
- **No order is lost.** One that's accepted is saved at the end of the queue, and none is dropped as
  the work is done.
  - A single order is refused only if it wouldn't be finished in time, the stone has been appraised, or
    it's a cut that reaches no corner of the stone that the queue will leave.
  - Any waiting order can be canceled, which drops no other. One whose time has come can't be.
  - A batch drops orders only with `replace`, and then just the cuts behind the order under way, which
    loses no time.
- **Starting an order never changes the stone that the queue will leave,** or that stone's appraisal.
  It can change which flaws you find on the way, and so your estimates and `lowest_price`.
  - The order goes to the front, the others keep their sequence, and none is lost or altered. Starting
    the one that's under way changes nothing.
  - The started order gets none of the time that was spent on the one before it.
  - A start is refused only if the order isn't waiting, or the queue would end after the appraisal, and
    then nothing changes.
- **A design is queued whole or not at all.** Every cut that isn't skipped joins the end of the queue,
  in order. A batch is refused only if the week is over, it wouldn't be finished in time or every
  cut is skipped, and then nothing changes. Turning steps into cuts, choosing which to skip and
  surviving a crash are only tested.
- **A trial tells the truth.** It can't save anything. Queuing the same cuts at the same moment gets
  the same refusal, or else the same cuts, finishing time and estimate. Its `faces` and `flaws` are only
  tested, and so is that the two routes read the clock alike. If the machine's clock is set back, they
  can disagree for up to a minute.
- **The lowest price is a floor.** On a rough with four flaws of each kind, a stone is worth at least
  that wherever the unfound ones lie, and just that if they are all inside. That a rough has four
  of each, and that a trial works it out from the flaws that were found, are only tested.
- **The appraisal is true and final.** It values your stone with all of the rough's flaws, found or not.
  It's never made before the week ends, and once it's made, neither the stone nor its price changes.
  The standings are stored exactly as appraised, and aren't called final while a saved stone awaits its
  appraisal.
- **A closed week stays closed,** and no stone is collected in it. Appraising a stone or forgetting a
  name closes its week, and if anyone collected, the standings aren't called final before that. That
  no week is closed early, and that an earlier release's weeks are closed at the first start, are only
  tested.
- **Final standings never gain a stone,** unless nobody had collected and the clock is set back. That
  trusts the store to save changes in the order of their times. They still lose a trainee who leaves.
  That they do become final, and show each stone's trainee, is only tested.
- **A name collects one stone a week at most,** whatever the clock does, and only for the week that it
  shows. The workshop keeps a receipt for the name until the week is closed, so leaving and rejoining
  never undoes a cut. Which spellings are one name is only tested.
- **The roster is obeyed.** With one, a new account needs a listed name and its own code, and no
  unlisted name collects a stone. An account that's older than the roster is never asked for a code, so
  whoever already holds a listed name keeps it. Reading the file, and finding a name in it, are only
  tested.
- **Trainees are kept apart.** No route changes a week's rough or another trainee's bench or
  designs, so nobody else can start your orders. A bench or a design is read only for its owner.
- **Nobody keeps more than 20 designs,** and only a 21st name is refused for that. Saving or deleting
  one changes no other design and no order.

**Checked on every call**
- The faces seal one closed solid. That's checked each time a whole stone is sliced, and no proof says
  that it always passes. But it's proved that no queue is saved until the stone that it will leave has
  passed. So faces that didn't close would fail that one request with a 500, and couldn't keep a stone
  from its appraisal. After a cancellation, a start or a batch, the stones along the way are only
  checked as they're read.
- The rules about stored data, in `State.rules`, are proved, and are also checked at each change.

**Only tested**
- That slicing always closes and leaves out no face, and so that a cut which would take something is
  never refused as a miss.
- That a batch skips just the cuts that would be refused as misses if they were ordered one at a time.
- That the weight is right and never rises, that the rays follow the laws of optics, and that neither
  calculation panics.
- Turning an angle and an index into the lap's plane. Every setting is tried, to see that it gives a
  direction that slicing can use.
- The numbers in the formulas for price and clarity, that the hours are 2 and 4, and how far
  a new face or the loupe lets a trainee see.
- That a cut with nothing left to remove shows no flaws.
- That replies, pictures and the standings show the stored data faithfully. One scene also compares
  all that a trainee is sent on two roughs that differ only in unfound flaws.
- That the flaws which were found don't say where another is. Each is drawn afresh, and the compiler
  checks that only the outline comes from a seeded generator.
- That the server finishes orders and appraises stones promptly. When each is due is proved.
- That orders, starts, batches and appraisals survive crashes, disk faults, retries and requests that
  arrive together.
- Which writes a retry key covers, and the limits on keys.
- That designs last across weeks and restarts, are all listed in order, and go with their account.
- That the workshop and sign-up agree on which names are valid, and which are the same.
- That the roster is read and searched rightly, and that those on it can join and collect.
- That no code reaches a reply, the log, a start-up message or the stored data.
- That a receipt is forgotten when its week ends.
