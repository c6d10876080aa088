// Each scene plays out twice, with one secret changed, and compares all that outsiders are sent.
import server/scenarios { TestClient, anonymous, day, move_clock, wait }
import server/two_worlds
import ../main { collect_from, main_with_rough, with_server }
import ./helpers {
  box, cancel, collect, cut, cut_to_cubes, inspect, named, queue, replacing, save, sign_up,
  start_order, steps, trainee, trial,
}

fn look_at_stone(client: TestClient) {
  for part in ["", "/faces", "/picture.svg"] {
    expect client.get("/stones/current{part}").status() == 200
  }

  for body in [steps(box), replacing(box)] { expect trial(client, body).status() == 200 }
}

test "nobody else can tell what a trainee has ordered" with scenarios {
  set_time_limit(5m)
  two_worlds.run(with_server, worlds => {
    (ann, bo) = (trainee("ann"), trainee("bo"))

    // Every number in a reply is tried in every route, and a cube's measurements have few.
    cut_to_cubes([ann, bo], 8_000)
    _ = worlds.secretly(owner: ann, outsiders: [bo, anonymous()], () => cut(ann, 0, 0, 8_500))
  })
}

test "nobody else can tell what a trainee has designed" with scenarios {
  set_time_limit(5m)
  two_worlds.run(with_server, worlds => {
    (ann, bo) = (trainee("ann"), trainee("bo"))
    cut_to_cubes([ann, bo], 8_000)
    _ = worlds.secretly(owner: ann, outsiders: [bo, anonymous()], () => save(ann, "box", box))
    expect trial(bo, named("box")).status() == 404 and queue(bo, named("box")).status() == 404
  })
}

test "until the appraisal, nothing that a trainee is sent depends on an unfound flaw"
    with scenarios {
  set_time_limit(5m)
  two_worlds.run(
    scene => scenarios.run(main_with_rough, scene),
    worlds => {
      (ann, bo) = (sign_up("ann"), sign_up("bo"))
      _ = worlds.secretly_either(
        owner: bo,
        outsiders: [ann, anonymous()],
        () => collect_from(bo, "flawed"),
        () => collect_from(bo, "clear"),
      )

      // Bo finds some of the flaws that Ann doesn't.
      expect inspect(bo, 180, 0).status() == 201
      expect collect(ann).status() == 201 and collect(ann).status() == 409
      expect cut(ann, 90, 0, 6_000).status() == 201
      expect start_order(ann, inspect(ann, 0, 0).text_at("id")).status() == 200
      expect cut(ann, 90, 0, 5_500).contains("misses_stone")
      abandoned = inspect(ann, 90, 48).text_at("id")
      look_at_stone(ann)

      move_clock(9h)
      wait(5s)
      expect cancel(ann, abandoned).status() == 204
      expect cancel(ann, abandoned).status() == 404
      look_at_stone(ann)

      move_clock(day * 6 + 3h)  // That leaves three hours.
      expect inspect(ann, 180, 0).contains("no_time") and cut(ann, 180, 0, 6_000).status() == 201
      expect ann.get("/stones/current").int_at("flaws.size") == 2
      look_at_stone(ann)
    },
  )
}
