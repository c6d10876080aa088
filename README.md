# The Slow Gem Cutter

An idle workshop, served over HTTP. Each week, every trainee at a gem lab can collect the same rough
stone, with tiny flaws hidden inside. You queue inspections and cuts, which take real hours, and give
up weight to remove flaws and return more light. On Monday at 00:00 UTC every stone is appraised, the
standings are posted, and there's a new rough.

## Run it

    stet build
    tmp/main

It listens on 127.0.0.1:8080 and saves in data/. `HOST`, `PORT` and `DATA` change those.

## Play

This signs up, collects a stone and queues a classic gem, which takes 54 hours. Later in the week
than Friday afternoon, the last orders are refused.

```sh
token=$(curl -s 127.0.0.1:8080/join --json '{"name": "ann", "password": "a long password"}' |
  sed 's/.*"token":"\([^"]*\)".*/\1/')
lab() { path=$1; shift; curl -s "127.0.0.1:8080$path" -H "Authorization: Bearer $token" "$@"; echo; }
grind() { lab /stones/current/cuts --json "{\"angle\": $1, \"index\": $2, \"depth\": $3}"; }

lab /stones -X POST
lab /stones/current/inspections --json '{"angle": 0, "index": 0}'
grind 0 0 6600
for index in 0 12 24 36 48 60 72 84; do
  grind 138 $index 6700; grind 35 $index 5100; grind 90 $index 4000
done
lab /stones/current
lab /stones/current/picture.svg > stone.svg
```

**A cut** takes 2 hours, and shows the flaws within 1 mm of its new face.
- `angle` is 0 to 180 degrees. 0 is the top of the stone, 90 its side and 180 its bottom.
- `index` is 0 to 95, the tooth of the gear that turns the stone. 0 faces along x, 24 along y, and z is up.
- `depth` is 0 to 9,000 micrometres, from the lap's resting place 10 mm from the stone's centre. A
  rough's skin is at about 3,000.

**An inspection** takes 4 hours, and shows the flaws within 60 degrees of its `angle` and `index`. Six,
one from each side, find them all.

**The price** is `weight_mg × clarity × light² / 100,000,000`, rounded down.
- `clarity` is `20,000 / (20 + blemish)`. Each flaw that's still inside adds to the blemish, whether or
  not you've found it: a pinpoint 1, a cloud 2, a crystal 4 and a feather 8.
- `light` is how many of every 1,000 rays from above come back up. The stone has to sparkle: rays that
  go straight back into the lamp don't count, and nor do too many in one direction. A rough returns
  about 120, and the gem above about 650. More faces can do better.

| Route | What it does |
|-|-|
| `POST /join`, `/login`, `/logout`, `DELETE /me` | Accounts. The other routes need the token |
| `POST /stones` | Collects this week's rough |
| `GET /stones/:week` | Your queue, finished work and known flaws, estimates for now and for when the queue is empty, and at last the appraisal |
| `GET /stones/:week/faces` | The corners of each face, in micrometres |
| `GET /stones/:week/picture.svg` | The stone and its plan from three sides, with the known flaws |
| `POST /stones/:week/cuts`, `/inspections` | Queues an order. 409 is `no_time` or `misses_stone` |
| `DELETE /stones/:week/orders/:id` | Cancels an order that isn't finished |
| `GET /appraisals` | Your past results, from the latest |
| `GET /standings/:week` | Everyone's results, from the highest price |

`:week` is `current`, or a Monday's date such as `2027-03-01`. The last two routes take `?limit=`, and
`?from=` with the `next` of the page before. To make a write safe to retry, send an `idempotency-key`.

## What's proved, and what isn't

**Proved**
- A cut never adds material. It takes the points that the lap reaches and no others, and nothing done
  at a bench puts one back. Turning an angle and an index into the lap's plane is only tested.
- However it's cut, a stone keeps a solid core.
- A flaw that's been ground away makes no difference to clarity, and a stone is flawless exactly when
  none is left inside. Flaws affect the price only through clarity, and a cut never lowers that.
- A valuation depends only on the stone and the flaws, and not on a clock or on chance.
- No order is finished sooner than its hours after it was placed, or after the order before it. As
  time passes, orders are finished in turn and none is dropped. That the hours are 2 and 4 is only
  tested.
- A stone isn't appraised before its closing time, and once it has been, no work at the bench changes
  it or its price.
- No route changes a week's rough or another trainee's bench, and a bench is read only for its owner.
  Only carrying out orders and appraising look at the hidden flaws.

**Checked on every call**
- The faces seal one closed solid, each time a stone is sliced.
- No change to the stored data undoes finished work or an appraisal, or posts a result that differs
  from the appraisal.

**Only tested**
- That slicing always succeeds and gives the right faces, that the weight is right and never rises,
  and that the rays follow the laws of optics.
- That the same cuts earn the same price in any order, for any trainee.
- Which flaws a cut or an inspection finds, and that replies show no others.
- That everyone gets the same rough, and that every stone is appraised, with all its flaws, when its
  week ends.
- That orders and appraisals survive crashes, disk faults, retries and requests that arrive together.
