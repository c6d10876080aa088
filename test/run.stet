// Tries the built server on real sockets and files. It runs in an empty folder, with the program's
// path in PROGRAM and its address in URL.
import exec
import json { Json }
import settings
import unix
import web

data Login is Json { name: Text, password: Text }
data Joined is Json { token: Text }
data Collected is Json { week: Text, appraisal_at: Moment }
data Cut is Json { angle: Int, index: Int, depth: Int }
data Order is Json { id: Text }
data Report is Json { queue: List<Order> }
data Batch is Json { steps: List<Cut>, replace: Bool }
data QueuedBatch is Json { orders: List<Order> }
data Trial is Json { cuts: List<Cut>, refusal: Text? }

// These spiral around a ball, so each keeps its own face. `turn` sets one spiral between another's.
fn spiral(count: Int, turn: Int = 0) -> List<Cut> {
  List.filled_by(count, at => Cut {
    angle: 10 + at * 160 / 82,
    index: (at * 37 + turn) % 96,
    depth: 5_000,
  })
}

// Starts the server, and waits until it says that it's ready.
fn start() -> exec.Child {
  program = settings.program("PROGRAM") else panic("PROGRAM isn't set")
  options = exec.Start { output: :pipe, error: :inherit, overrides: exec.any_environment() }
  :started(server) = exec.start(program, options) else panic("the server didn't start")
  if Exec.stream(server, :output)?.next() is none { panic("the server didn't start") }
  server
}

fn main() {
  url = settings.url("URL") else panic("URL isn't set")
  var api = web.Client { site: web.site(url) }, server = start()
  login = Login { name: "ann", password: "a long password" }
  token = api.post_json<Joined>("/join", json.encode(login)).token
  api.auth = web.bearer_from_secret(copy token, url)
  Collected { week, appraisal_at } = api.post_json<Collected>("/stones", "\{}")

  // Fill what's left of the real week.
  room = (appraisal_at - Clock.now() - 5m).seconds() / 7_200
  var orders = List<Order>()
  for cut in spiral(room) {
    orders.push(api.post_json<Order>("/stones/{week}/cuts", json.encode(cut)))
  }

  // The orders are really on the disk.
  _ = exec.stop(server, :kill, 0s)
  server = start()
  if api.get_json<Report>("/stones/{week}").queue != orders { panic("an order is lost") }
  for part in ["faces", "picture.svg"] { _ = api.request("/stones/{week}/{part}", web.Request {}) }

  // Start the last order ahead of all the others.
  if orders.pop() is some(last) {
    started = api.post_json<Report>("/stones/{week}/orders/{last.id}/start", "\{}")
    orders.insert(0, last)
    if started.queue != orders { panic("the order wasn't started") }
  }

  // Try the largest design on top of that queue.
  largest = Batch { steps: spiral(84, 18), replace: false }
  tried = api.post_json<Trial>("/stones/{week}/trials", json.encode(largest))
  if tried.cuts != largest.steps or tried.refusal != "no_time" { panic("the trial is wrong") }

  // Replace all but the order that's under way.
  if room > 1 {
    rest = Batch { steps: spiral(room - 1, 18), replace: true }
    orders.truncate(1)
    orders.append(api.post_json<QueuedBatch>("/stones/{week}/batches", json.encode(rest)).orders)

    _ = exec.stop(server, :kill, 0s)
    server = start()
    if api.get_json<Report>("/stones/{week}").queue != orders { panic("the batch is lost") }
  }

  // On Windows, :term is a kill.
  stopped = exec.stop(server, :term, 10s)
  if stopped is not :exited(0) and Process.system() is not :windows {
    panic("the server didn't stop cleanly")
  }
}
