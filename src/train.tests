test "each shaft's ratio is printed in lowest terms" {
  stages = [Stage { driver: 24, driven: 96 }, Stage { driver: 18, driven: 83 }]
  expect shaft_ratios(stages).map(ratio => "{ratio}") == ["1/1", "1/4", "9/166"]
}

test "the longest train's ratio is still exact" {
  ratios = shaft_ratios(List.filled(max_stages, Stage { driver: 7, driven: max_teeth }))
  expect "{ratios[max_stages]}" == "13841287201/1{"0".repeat(48)}"
}
