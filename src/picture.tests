import ./bench { Order }
import ./lap { Cut, Point }
import ./rough { Rough }
import ./samples { cube, cut_from }

test "the picture has the plan while there is one, and a flaw once it's found" {
  flaw = Flaw { kind: :cloud, at: Point { x: 1_000, y: 2_000, z: 3_500 } }
  (sample, now) = (Rough(cut_from(Stone {}, cube(5_000)), [flaw]), Moment.epoch())
  var bench = Bench(sample, now + 24h)
  _ = bench.place(Order {
    id: "a",
    work: :cut(Cut { angle: 0, index: 0, depth: 6_000 }),
    placed_at: now,
  })

  waiting = of(bench).text()
  expect waiting.count("<polygon") == 6 and waiting.count("<circle") == 0

  bench.work_until(now + 2h, sample)
  done = of(bench).text()
  expect done.count("<polygon") == 3 and done.count("<circle") == 3
  expect done.contains(`cx="16.0" cy="-32.0"`) and done.contains(`cx="16.0" cy="-56.0"`)
}
