fn with_repeats(repeats: [Int]) -> Design? {
  steps = repeats.map(repeat => `{"angle":90,"index":0,"depth":7000,"repeat":` + "{repeat}}")
  json.try_decode<Design>(`{"steps":[` + steps.join(",") + "]}")
}

test "the cuts come in the steps' order, and go up from each index, wrapping at 96" {
  design = Design {
    steps: [
      Step { angle: 90, index: 90, depth: 7_000, repeat: 4 },
      Step { angle: 0, index: 0, depth: 6_000, repeat: 2 },
      Step { angle: 180, index: 95, depth: 5_000 },
    ],
  }

  expect design.cuts().map(cut => (cut.angle, cut.index, cut.depth)) == [
    (90, 90, 7_000),
    (90, 18, 7_000),
    (90, 42, 7_000),
    (90, 66, 7_000),
    (0, 0, 6_000),
    (0, 48, 6_000),
    (180, 95, 5_000),
  ]
}

test "a repeat is a positive divisor of 96, and 96 itself is too many cuts" {
  accepted =
    List.filled_by(300, at => at - 100).filter(repeat => with_repeats([repeat]) is not none)
  expect accepted == [1, 2, 3, 4, 6, 8, 12, 16, 24, 32, 48]
}

test "a design comes to between 1 and 84 cuts" {
  expect with_repeats([]) is none and with_repeats([48, 32, 4, 1]) is none
  expect with_repeats([48, 32, 4])?.cuts().size == 84
  expect with_repeats(List.filled(84, 1))?.cuts().size == 84
}
