const scale = Scale { tones: [100, 200, 210, 220, 231, 400, 400], resolution: 10 }

fn around(frequency: Int) -> Band { Band { low: frequency - 5, high: frequency + 5 } }

test "a peak names a lone tone, a chain of close ones, or a tie" {
  expect scale.candidates(around(105)) == Span { start: 0, end: 1 }
  expect scale.candidates(around(106)) is none
  expect scale.candidates(around(each(196, 210, 222))) == Span { start: 1, end: 4 }
  expect scale.candidates(around(231)) == Span { start: 4, end: 5 }
  expect scale.candidates(around(400)) == Span { start: 5, end: 7 }
  expect Scale { tones: [], resolution: 10 }.candidates(around(1)) is none
}

test "each tone gets the first peak that it fits, or else the first that may be its own" {
  matches = scale.match_tones([around(900), around(200), Band { low: 90, high: 215 }])
  expect matches.map(found => found?.peak) == [2, 1, 2, 1, none, none, none]
}

test "a tone keeps a peak that fits it, though a neighbor's comes first" {
  matches = scale.match_tones([around(220), around(200)])
  expect matches.map(found => found?.peak) == [none, 1, 0, 0, none, none, none]
}
