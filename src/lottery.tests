test "each position is drawn by its share of the weight, and one with none never is" {
  var rng = random.new(1), counts = List.filled(5, 0)
  for _ in 0..4000 {
    counts[weighted([0.0, 0.25, 0.0, 0.75, 0.0], edit rng) else panic("there's some weight")] += 1
  }

  expect 900 < counts[1] < 1100 and counts[1] + counts[3] == 4000
}

test "with no weight, nothing is drawn" {
  var rng = random.new(1), untouched = random.new(1)
  expect weighted(List.filled(each(0, 3), 0.0), edit rng) is none
  expect rng.float() == untouched.float()
}
