# The Slow Gem Cutter

This is an idle game for the trainees of a gem lab, served over HTTP. Each week, every trainee can
collect the same rough stone, with tiny flaws hidden inside. You queue inspections and cuts, which take
real hours, and give up weight to remove flaws and return more light. On Monday at 00:00 UTC every stone
is appraised, the standings are posted, and there's a new rough.

Start with [your first gem](#cut-your-first-gem). After that come the parts [for trainees](#for-trainees)
and [for the lab's operator](#for-the-labs-operator), and [what's proved](#whats-proved-and-whats-only-tested).

## Cut your first gem

Build the server, and start it:

    stet build
    tmp/main

In another terminal, join, collect this week's stone, and try a design for a small gem:

```sh
token=$(curl -s 127.0.0.1:8080/join --json '{"name": "ann", "password": "a long password"}' |
  sed 's/.*"token":"\([^"]*\)".*/\1/')
lab() { route=$1; shift; curl -s "127.0.0.1:8080$route" -H "Authorization: Bearer $token" "$@"; echo; }

lab /stones -X POST
lab /designs/small -X PUT --json '{"steps": [
  {"angle": 0, "index": 0, "depth": 7280},
  {"angle": 138, "index": 0, "depth": 7360, "repeat": 8},
  {"angle": 35, "index": 0, "depth": 6080, "repeat": 8},
  {"angle": 90, "index": 0, "depth": 5200, "repeat": 8}]}'
lab /stones/current/trials --json '{"design": "small"}' | grep -o '"estimate":{[^}]*}'
```

The last line prints what the gem would be worth if it had no flaws:

    "estimate":{"weight_mg":789,"clarity":1000,"light":655,"price":3385}

Now queue its 25 cuts, and look at your stone and a picture of it:

```sh
lab /stones/current/batches --json '{"design": "small"}'
lab /stones/current
lab /stones/current/picture.svg > stone.svg
```

The cuts take 50 hours. After Friday at 22:00 UTC they wouldn't be finished before the appraisal, so
the answer is `no_time`, and none is queued.

## For trainees

### Your account
You join with a name and a password, and with a `code` if the lab gave you one. Joining or logging in
gives you a token, which the other routes need. A token ends after 30 days, and then you log in again.
A forgotten password can't be reset, so you'd have to join under another name.

Leaving deletes your stones and designs, and takes you out of past standings. A name gets one stone a
week, even if it leaves and rejoins.

### Cuts and inspections
Your orders are carried out one at a time, and are refused if they wouldn't be finished by the appraisal.

**A cut** takes 2 hours, and shows the flaws within 1 mm of its new face. It's refused if it would
remove nothing from the stone that your queue will leave.
- `angle` is 0 to 180 degrees. 0 is the top of the stone, 90 is its side and 180 is its bottom.
- `index` is 0 to 95, the tooth of the gear that turns the stone. 0 faces along x, 24 along y, and z is up.
- `depth` is 0 to 9,000 micrometres. It's measured from where the lap, the grinding wheel, rests 10 mm
  from the stone's centre, whatever has been cut before. A rough's skin is at about 3,000.

**An inspection** takes 4 hours, and shows the flaws within 60 degrees of its `angle` and `index`. Six,
one from each side, find them all.

**Canceling an order** that has begun leaves the stone unharmed, but the time that was spent is lost.

**Starting an order** puts it at the front of the queue, so you can look inside before the waiting cuts
are made. The order that was under way goes second and starts over, and the rest keep their sequence.
If that would take the queue past the appraisal, the start is refused, and you can cancel an order to
make room. Starting the order that's under way changes nothing. A cut that's left with nothing to remove
still takes its 2 hours, and shows no flaws.

### Designs
A design is a list of `steps` that comes to between 1 and 84 cuts. A step is a cut with an optional
`repeat`, a divisor of 96, which spaces that many cuts evenly around the stone from its `index`. A
*batch* queues a design, and a *trial* tries one. Each takes either `steps` or `design`, a saved name.
- A cut that would remove nothing is skipped and takes no time, so queuing a half-finished design again
  adds only what's missing.
- Canceling a cut doesn't bring back those that were skipped because of it, but queuing the design again
  does.
- With `"replace": true`, the cuts that haven't begun are dropped first. The order under way and all
  inspections stay.
- A trial says what queuing would do now, and changes nothing. It gives the `cuts`, each with
  `is_skipped`, when all your work would be done (`done_at`), and any `refusal`. It also gives the
  `estimate`, `flaws` and `faces` of the stone that would be left, even if there's no time to cut it.

### The price
The price is `weight_mg × clarity × light² / 100,000,000`, rounded down.
- `clarity` is `20,000 / (20 + blemish)`. Each flaw that's still inside adds to the blemish, whether or
  not you've found it: a pinpoint 1, a cloud 2, a crystal 4 and a feather 8.
- `light` is how many of every 1,000 rays from above come back up. The stone has to sparkle, so rays that
  go straight back into the lamp don't count, and nor do too many in one direction. A rough returns
  about 120, and a gem with more faces than the one above can beat its 655.
- The way that a gem faces changes its light, and so its price. With every `index` set to 1 the gem
  above is worth 3282, and at 6 it's worth 3734.

An estimate counts only the flaws that you've found. A trial's `lowest_price` is the price if all the
others were inside, given that every rough has four of each kind. The appraisal shows you all of them.

### Routes
| Route | What it does |
|-|-|
| `POST /join`, `/login`, `/logout`, `DELETE /me` | Joins, logs in, logs out or leaves. Leaving takes your `password`, unless you logged in within ten minutes |
| `POST /stones` | Collects this week's rough. A second is 409 `already_collected`. In a [closed week](#if-the-clock-is-wrong) it's 409 `no_time`, unless you have the stone |
| `GET /stones/:week` | Gives your queue, finished work and known flaws, estimates for now and for when the queue is empty, and at last the appraisal |
| `GET /stones/:week/faces` | Gives the corners of each face, in micrometres |
| `GET /stones/:week/picture.svg` | Draws the stone and its plan from three sides, with the known flaws |
| `POST /stones/:week/cuts`, `/inspections` | Queues an order. 409 is `no_time` or `misses_stone` |
| `DELETE /stones/:week/orders/:id` | Cancels an order that isn't finished |
| `POST /stones/:week/orders/:id/start` | Begins a waiting order now, and gives your whole `queue`. It takes no body. 409 is `no_time`, and changes nothing |
| `POST /stones/:week/trials` | Tries a design. It's 200 even where queuing would be 409 |
| `POST /stones/:week/batches` | Queues a design whole, and gives the new `orders` and how many cuts were `skipped`. 409 is `no_time`, or `misses_stone` if every cut is skipped, and changes nothing |
| `PUT /designs/:name` | Saves or overwrites a design, which needs no stone. A name is 1 to 40 of a-z, 0-9 and hyphen. A 21st is 409 `too_many_designs` |
| `GET /designs`, `DELETE /designs/:name` | Lists your designs by name, or deletes one. They last until you do that or leave |
| `GET /appraisals` | Lists your past results, from the latest |
| `GET /standings/:week` | Lists everyone's name and result, from the highest price. `is_final` is false until the week is over and its last stone has been saved and appraised. With no stones, that takes a second or two |

`:week` is `current`, or a Monday's date such as `2027-03-01`. The last two routes take a `?limit=` of 1
to 200, and `?from=` with the `next` of the page before.

### Retrying a request
To make a write safe to retry, send an `idempotency-key` header. That covers every write under `/stones`
and `/designs`.
- It doesn't cover joining, logging in, logging out or leaving. A repeated join gets 409 `taken` and no
  token, so if you missed the answer to a join, log in. A repeat of logging out or leaving gets 401.
- A key is kept for a day, and each trainee can have 2,000. A further new key gets 429, and its write
  changes nothing. Repeating a kept key still gets its first answer, and writes without a key still work.
- Once the server's memory is half full, it stops keeping answers of over 2,000 bytes. A repeat of such
  a write gets 409 `already_done`, and still isn't done twice.

## For the lab's operator

The server listens on 127.0.0.1:8080 and saves in data/. `HOST`, `PORT` and `DATA` change those. Work
goes on while it's down, and is recorded with the times that it was due.

Back up the data before you upgrade, since an older release may refuse data that a newer one has opened.
Stop the server before you replace its data folder, or an order that it has accepted may be lost.

### A roster
Without a roster anyone can join, so a player can scout for flaws with spare accounts, or take a name
that looks like someone else's. To say who your trainees are, list them in a file:

    quartz-7391-lap ann
    garnet-2208-dop bo li

Then start the server with it, and give each trainee their code to join with:

    ROSTER=roster.txt tmp/main
    curl 127.0.0.1:8080/join --json '{"name": "bo li", "password": "a long password", "code": "garnet-2208-dop"}'

- Each line is a code, one space and a name. A code has at least 12 characters and no spaces. Blank
  lines are skipped, and lines may end in CRLF. An empty roster admits nobody.
- Byte order marks (U+FEFF) at the start of any line are ignored, so files can be joined. One anywhere
  else makes its line malformed.
- The file is read at start-up. If it can't be read, a line is malformed, or a name is invalid or listed
  twice, the server says so and exits before it touches its data.
- Joining without a listed name and its own code gets 403 `not_enrolled`. A code works again after
  leaving, and logging in needs none.
- An account that's older than the roster is never asked for a code, so whoever holds a listed name
  keeps it. One whose name isn't listed gets the same 403 from `POST /stones`, and can do everything else.
- A forgotten password can't be reset, so list another name for that trainee.

Make the codes random, since nothing limits how fast they can be guessed. Even with a roster, trainees
can tell each other where the flaws are.

### If the clock is wrong
The server can't know the true time. So a week in which anyone collected is *closed* once the server
has appraised one of its stones, forgotten who collected, or called its standings final. It stays
closed whatever the clock says later, and nobody can collect in it. That has two limits:
- A clock that's wrongly set past Monday ends the running week for good, and shows its flaws to those
  who collected.
- A week in which nobody collected can reopen if the clock is set back, though its standings were
  called final.

## What's proved, and what's only tested

`stet prove` checks the proofs, and `stet test --scripts` runs the tests. The proofs trust the store to
keep rows faithfully and in order, and sign-in to say who is calling. They don't rule out a panic, which
would fail one request or job, or recheck rows that are older than a rule. They also allow a trainee's
stone to be deleted whole, with its result, and don't show that only leaving does that.

**These are proved.**
- A cut never adds material, and finished work is never undone. A stone keeps a solid core, and has no
  hollow and no second piece.
- Only the flaws that are still inside count against the price. The same cuts on the same rough earn
  the same appraisal, in any order.
- Until the week ends, the contents of replies and pictures don't depend on a flaw that you haven't found.
- Work takes its full hours, in turn, and the queue ends by the appraisal. Canceling drops just the one
  order, a batch drops only the cuts that it replaces, and finishing or starting an order drops none.
  A start never changes the stone that the queue will leave.
- A design's cuts, apart from the skipped ones, are queued all together or not at all. Queuing at the
  moment of a trial gets its refusal, or else its cuts, finishing time and estimate.
- On a rough with four flaws of each kind, a stone earns at least its lowest price.
- An appraisal counts all of the rough's flaws, isn't made early, and never changes. The standings
  store just what was appraised, and aren't called final while a saved stone awaits its appraisal.
- A closed week stays closed, and a name gets one stone a week at most, whatever the clock does. Final
  standings gain no stone, unless nobody had collected and the clock is set back.
- With a roster, a new account needs a listed name and its code, and no unlisted name collects.
- Your stone, orders and designs are read only for you, and changed only for you. You keep 20 designs
  at most.

**This is checked on every call.** Each time that a whole stone is sliced, the server checks that its
faces seal one closed solid. No proof says that they always do, but it's proved that no queue is saved
until the stone that it will leave has passed. The owner asks for no proof of that, or of weight or light.

**The rest is only tested,** including these:
- The geometry and the numbers are tested: where a setting puts the lap, that slicing leaves out no
  face, the weight, the light, the hours, the price's formula, and how far a cut or an inspection sees.
- The proofs about queues begin once a request has been read. That a route passes on what you sent, at
  the right time, is tested, and so are turning steps into cuts and choosing which to skip. If the clock
  is set back, a trial and a batch can disagree for up to a minute.
- That replies, pictures and standings show the stored data faithfully is tested, and so are a trial's
  `faces` and `flaws`, and that its `lowest_price` is worked out from the flaws that you've found.
- That a rough has four flaws of each kind is tested, and that finding one doesn't give away another.
- That work is finished promptly, no week is closed early, standings do become final, and an earlier
  release's weeks are closed at the first start are all tested.
- Crashes, disk faults, retry keys and requests that arrive together are tested in simulation.
- Reading the roster and finding a name in it, keeping its codes secret, and which spellings are one
  name are tested.
