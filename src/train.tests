test "each shaft's ratio is printed in lowest terms" {
  stages = [Stage { driver: 24, driven: 96 }, Stage { driver: 18, driven: 83 }]
  expect shaft_ratios(stages).map(ratio => "{ratio}") == ["1/1", "1/4", "9/166"]
}

test "the longest train's ratio is still exact" {
  ratios = shaft_ratios(List.filled(max_stages, Stage { driver: 7, driven: max_teeth }))
  expect "{ratios[max_stages]}" == "13841287201/1{"0".repeat(48)}"
}

// With no more stages than this, the products fit in an Int.
type FewStages = List<Stage> where 1 <= it.size <= 4

test "the printed ratio is the drivers' teeth over the driven gears'" (stages: FewStages) {
  var top = 1, bottom = 1
  for at, stage in stages {
    top *= stage.driver
    bottom *= stage.driven
    common = top.gcd(bottom)
    expect "{shaft_ratios(stages)[at + 1]}" == "{top / common}/{bottom / common}"
  }
}
