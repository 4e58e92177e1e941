// What a mechanic is told of a mill's drive, whose tones crowd together, over many seasons.
import ./analysis { Analysis, analyze }
import ./series { Series }
import ./signal { Thousandths }
import ./spectrum { in_hertz }
import ./synthetic { scaled, Take, Wave, yearly }
import ./tones { Part, parts_of, Rpm, Tone, tones_of }
import ./train { Stage }
import ./trends { Evidence }
import ./suspects

type Pinion = Int where 12 <= it <= 30
type Wheel = Int where 25 <= it <= 110
type Reductions = List<(Pinion, Wheel)> where 3 <= it.size <= 4

// The motor turns at this many times 300 rpm, and is sampled at as many times 512 Hz.
type Pace = Int where 1 <= it <= 5

// Each picks a tone that's in range, and an amplitude from 1 down to 0.001.
type Picks = List<(u8, u8)> where 1 <= it.size <= 6

data Drive { stages: Reductions, pace: Pace, picks: Picks, only_main: Bool }

type Seasons = List<Take> where 2 <= it.size <= 9

// `at` is its tone's position.
data Source { at: Int, tone: Tone, wave: Wave }

fn Drive.tones(self) -> List<Tone> {
  tones_of(@stages.map(((driver, driven)) => Stage { driver, driven }))
}

fn Drive.rpm(self) -> Rpm { Thousandths.units(300_000 * @pace) }

fn Drive.sources(self) -> List<Source> {
  var in_range = List<Source>(), found = List<Source>()
  for at, tone in @tones() {
    hertz = in_hertz(tone.frequency(@rpm()))
    if (tone.is_main or not @only_main) and 1.0 < hertz < 230.0 * F64(@pace) {
      in_range.push(Source { at, tone, wave: Wave { hertz, amplitude: 0.0 } })
    }
  }

  for (drawn, level) in @picks {
    Source { at, tone, wave } = in_range[Int(drawn) % in_range.size]
    if found.any(it => it.at == at) { continue }

    // Sources at one frequency are in phase, since two that cancel leave nothing to record.
    phase = found.first_where(it => it.wave.hertz == wave.hertz)?.wave.phase else F64(drawn)
    found.push(Source {
      at,
      tone,
      wave: Wave { ..wave, amplitude: scaled(1.0, 0.001, level), phase },
    })
  }

  found
}

// All of the `doubled` part's vibrations are twice as strong in the recent seasons.
fn Drive.record(self, seasons: Seasons, doubled: Part?) -> Series {
  (all_tones, sources) = (@tones(), @sources())
  analyses = List.filled_by(seasons.size, at => {
    waves = sources.map(it => {
      growth = if at >= first_recent(seasons) and doubled == it.tone.part { 2.0 } else { 1.0 }
      Wave { ..it.wave, amplitude: growth * it.wave.amplitude }
    })

    made = seasons[at]
    analyze(all_tones, made.speed(@rpm()), made.signal(waves, 512 * @pace, made.motion()))
  })

  yearly(all_tones, analyses)
}

fn first_recent(seasons: Seasons) -> Int { seasons.size - min(3, seasons.size / 2) }

// Two vibrations that a recording can't resolve add up or cancel in it, at any speed.
fn Source.beats_in(self, heard: Analysis, sources: [Source]) -> Bool {
  sources.any(it => 0.0 < (it.wave.hertz - @wave.hertz).abs() <= in_hertz(heard.resolution))
}

fn Source.shares_in(self, heard: Analysis, sources: [Source]) -> Bool {
  heard.readings[@at] is :peak(_, span)
    and sources.any(it => it.tone.part != @tone.part and span.has(it.at))
}

// A rise may only come of a real vibration, which has either grown or been mismeasured in a way
// that has nothing to do with the speed.
fn is_excused(
  rise: Evidence,
  part: Part,
  series: Series,
  seasons: Seasons,
  sources: [Source],
) -> Bool {
  noise_limit = 4.0 * 2.0.sqrt() * (seasons.map(it => it.error()).max() else panic("no seasons"))
  sources.filter(it => it.tone.part == part or rise.also.has("{it.tone.part}")).any(source => {
    rise.amplitude - rise.baseline < noise_limit
      or series.analyses.any(heard => source.beats_in(heard, sources))
  })
}

// The first source's part doubles, if `has_grown`.
fn expect_true_seasons(drive: Drive, seasons: Seasons, has_grown: Bool) {
  sources = drive.sources()
  first = sources[0]
  series = drive.record(seasons, if has_grown { first.tone.part } else { none })
  for heard in series.analyses {
    named = suspects.find(series.tones, heard).map(it => it.part)
    for source in sources {
      is_plain = source.wave.amplitude >= 0.1
        and source.wave.hertz >= 2.0 * in_hertz(heard.resolution)
        and not source.beats_in(heard, sources)
      expect named.has("{source.tone.part}") or not is_plain
    }
  }

  for part in parts_of(series.tones) {
    trend = series.trend_of(part)
    if has_grown and part == first.tone.part {
      // A part is judged by its main tones, so a harmonic can double under a neighbor's peak.
      is_covered = not first.tone.is_main
        and series.analyses[first_recent(seasons)..].all(heard => {
          first.shares_in(heard, sources) or heard.readings[first.at] is :unheard
        })

      expect trend.verdict != :steady or first.wave.amplitude <= 0.01 or is_covered
    } else {
      expect trend.evidence.all(rise => {
        (has_grown and rise.also.has("{first.tone.part}"))
          or is_excused(rise, part, series, seasons, sources)
      })
    }
  }
}

test "over many seasons, an unchanged part is never worse, nor a doubled one steady" (
  drive: Drive,
  seasons: Seasons,
  has_grown: Bool,
) {
  set_time_limit(120s)
  expect_true_seasons(drive, seasons, has_grown)
}

// That test would pass if every trend were unknown.
test "over eight moving seasons of four stages, the one part that doubled is the one that's worse" {
  // These pick the meshes of the first three stages.
  drive = Drive {
    stages: [(23, 61), (19, 53), (21, 67), (17, 79)],
    pace: 5,
    picks: [(21, 0), (16, 20), (11, 40)],
    only_main: true,
  }

  seasons = List.filled_by(8, at => {
    shares: [i8; 3] = [i8(8 * at - 28), i8(20 - 5 * at), i8(4 * at)]
    Take { tolerance: 45, length: 255, shares, period: u8(30 * at), phase: u8(at), seed: u8(at) }
  })

  series = drive.record(seasons, :mesh(2))
  verdicts = [1, 2, 3].map(stage => series.trend_of(:mesh(stage)).verdict)
  expect verdicts == [:steady, :worse, :steady]
  expect parts_of(series.tones).count(part => not series.trend_of(part).evidence.is_empty()) == 1
}

// ## Drawn cases that once failed

test "all of an earlier smear counts, though a tone only shared its peak" {
  expect_true_seasons(
    Drive {
      stages: [(30, 47), (29, 80), (25, 89), (29, 109)],
      pace: 1,
      picks: [(103, 1), (105, 5), (30, 7), (103, 38), (106, 0), (154, 4)],
      only_main: true,
    },
    [
      Take { tolerance: 247, length: 154, shares: [0, 60, 0], period: 218, phase: 162, seed: 198 },
      Take { tolerance: 172, length: 80, shares: [-1, 36, 0], period: 189, phase: 126, seed: 87 },
    ],
    has_grown: false,
  )
}

test "a swing is seen, though there's a tone for each of its side peaks" {
  expect_true_seasons(
    Drive {
      stages: [(21, 41), (28, 92), (15, 39), (14, 61)],
      pace: 1,
      picks: [(24, 5), (4, 2), (210, 40), (210, 3)],
      only_main: false,
    },
    [
      Take { tolerance: 61, length: 193, shares: [-5, 0, -50], period: 232, phase: 194, seed: 88 },
      Take { tolerance: 191, length: 177, shares: [0, 0, -41], period: 8, phase: 184, seed: 225 },
    ],
    has_grown: true,
  )
  expect_true_seasons(
    Drive {
      stages: [(28, 39), (30, 27), (30, 95)],
      pace: 1,
      picks: [(64, 176), (135, 2), (116, 204), (64, 24), (65, 21), (231, 101)],
      only_main: true,
    },
    [
      Take { tolerance: 7, length: 208, shares: [0, 7, 46], period: 0, phase: 222, seed: 14 },
      Take { tolerance: 230, length: 95, shares: [3, 4, -32], period: 27, phase: 129, seed: 125 },
    ],
    has_grown: true,
  )
}

test "a side peak isn't growth when a neighbor masks the swing's beat" {
  expect_true_seasons(
    Drive {
      stages: [(22, 87), (22, 110), (24, 110)],
      pace: 1,
      picks: [(130, 1), (129, 0), (8, 240), (129, 4), (130, 5), (126, 74)],
      only_main: true,
    },
    [
      Take { tolerance: 206, length: 209, shares: [0, 0, 0], period: 247, phase: 97, seed: 45 },
      Take { tolerance: 91, length: 139, shares: [0, 0, 34], period: 2, phase: 209, seed: 152 },
    ],
    has_grown: true,
  )
  expect_true_seasons(
    Drive {
      stages: [(27, 35), (13, 71), (22, 101), (15, 44)],
      pace: 1,
      picks: [(86, 3), (55, 7), (145, 35), (189, 176), (87, 1), (162, 210)],
      only_main: true,
    },
    [
      Take { tolerance: 7, length: 178, shares: [-55, 0, -5], period: 224, phase: 215, seed: 18 },
      Take { tolerance: 29, length: 62, shares: [48, 0, -38], period: 2, phase: 10, seed: 24 },
    ],
    has_grown: false,
  )
}

test "a side peak isn't growth when blending has moved it further from its source" {
  expect_true_seasons(
    Drive {
      stages: [(21, 89), (18, 64), (27, 64)],
      pace: 4,
      picks: [(170, 62), (169, 231), (46, 0), (168, 25), (207, 1), (145, 76)],
      only_main: false,
    },
    [
      Take { tolerance: 2, length: 219, shares: [0, 0, 0], period: 5, phase: 184, seed: 245 },
      Take { tolerance: 4, length: 109, shares: [0, -46, -26], period: 0, phase: 192, seed: 111 },
    ],
    has_grown: true,
  )
}

test "side peaks that meet from both sides aren't growth" {
  expect_true_seasons(
    Drive {
      stages: [(17, 81), (24, 106), (13, 32)],
      pace: 1,
      picks: [(131, 1), (203, 25), (203, 98), (93, 117)],
      only_main: true,
    },
    [
      Take { tolerance: 2, length: 239, shares: [0, 13, 26], period: 4, phase: 99, seed: 127 },
      Take { tolerance: 185, length: 155, shares: [11, 0, 61], period: 4, phase: 84, seed: 202 },
    ],
    has_grown: false,
  )
}

test "a vibration isn't new for having been on the slope of a neighbor's smear" {
  expect_true_seasons(
    Drive {
      stages: [(17, 40), (13, 80), (12, 31)],
      pace: 1,
      picks: [(109, 168), (107, 184), (146, 6), (255, 153), (157, 0), (247, 141)],
      only_main: true,
    },
    [
      Take { tolerance: 173, length: 135, shares: [6, 0, 56], period: 187, phase: 161, seed: 122 },
      Take { tolerance: 7, length: 242, shares: [4, 0, 0], period: 238, phase: 32, seed: 121 },
    ],
    has_grown: true,
  )
}

test "a slow shaft isn't worse for having been too slow for a short recording" {
  expect_true_seasons(
    Drive {
      stages: [(18, 65), (23, 88), (17, 36), (24, 48)],
      pace: 4,
      picks: [(199, 246), (185, 161), (23, 121), (185, 3)],
      only_main: true,
    },
    [
      Take { tolerance: 4, length: 46, shares: [-34, -20, -17], period: 221, phase: 46, seed: 203 },
      Take { tolerance: 190, length: 124, shares: [0, -54, -12], period: 16, phase: 74, seed: 180 },
    ],
    has_grown: false,
  )
}

test "a doubled part isn't steady for having been smeared together with a neighbor" {
  expect_true_seasons(
    Drive {
      stages: [(19, 84), (30, 35), (13, 106), (22, 25)],
      pace: 1,
      picks: [(140, 9), (142, 146), (78, 5), (146, 207), (141, 0), (140, 152)],
      only_main: false,
    },
    [
      Take {
        tolerance: 223,
        length: 19,
        shares: [-57, -63, 49],
        period: 107,
        phase: 124,
        seed: 128,
      },
      Take { tolerance: 5, length: 104, shares: [-56, 19, -7], period: 46, phase: 9, seed: 67 },
    ],
    has_grown: true,
  )
  expect_true_seasons(
    Drive {
      stages: [(18, 30), (14, 36), (14, 42)],
      pace: 1,
      picks: [(124, 6), (122, 7), (190, 104), (122, 250), (123, 183)],
      only_main: false,
    },
    [
      Take { tolerance: 210, length: 123, shares: [0, -7, -25], period: 147, phase: 26, seed: 60 },
      Take { tolerance: 24, length: 159, shares: [0, -39, -10], period: 0, phase: 192, seed: 132 },
    ],
    has_grown: true,
  )
}

test "a fast tone doesn't vouch for the speed when its own side peaks are among others" {
  expect_true_seasons(
    Drive {
      stages: [(13, 60), (23, 93), (25, 78)],
      pace: 1,
      picks: [(168, 6), (65, 198), (166, 252), (169, 10), (32, 2), (169, 40)],
      only_main: false,
    },
    [
      Take { tolerance: 3, length: 109, shares: [36, 0, 0], period: 6, phase: 28, seed: 247 },
      Take { tolerance: 207, length: 7, shares: [55, 0, -6], period: 1, phase: 74, seed: 125 },
    ],
    has_grown: true,
  )
}

test "a doubled mesh isn't steady for being canceled by its sidebands in a short recording" {
  expect_true_seasons(
    Drive {
      stages: [(16, 93), (23, 66), (16, 64), (29, 60)],
      pace: 1,
      picks: [(49, 1), (50, 0), (50, 249), (102, 86), (48, 35)],
      only_main: true,
    },
    [
      Take { tolerance: 0, length: 241, shares: [-38, 0, 7], period: 253, phase: 100, seed: 98 },
      Take { tolerance: 28, length: 72, shares: [-28, -1, 43], period: 55, phase: 24, seed: 205 },
    ],
    has_grown: true,
  )
}

test "two sidebands' side peaks aren't growth in the mesh between them" {
  expect_true_seasons(
    Drive {
      stages: [(18, 60), (18, 91), (12, 71)],
      pace: 1,
      picks: [(63, 6), (65, 6), (126, 133), (136, 137), (66, 232)],
      only_main: false,
    },
    [
      Take { tolerance: 151, length: 223, shares: [0, -17, 0], period: 171, phase: 85, seed: 17 },
      Take { tolerance: 76, length: 86, shares: [0, 25, -57], period: 0, phase: 167, seed: 163 },
    ],
    has_grown: true,
  )
}

test "a side peak isn't growth when a neighbor beats at a rate too near to tell apart" {
  expect_true_seasons(
    Drive {
      stages: [(16, 93), (25, 95), (22, 75), (22, 39)],
      pace: 1,
      picks: [(65, 3), (244, 160), (62, 99)],
      only_main: false,
    },
    [
      Take { tolerance: 3, length: 235, shares: [0, 0, 0], period: 7, phase: 198, seed: 187 },
      Take { tolerance: 35, length: 55, shares: [0, -45, 45], period: 0, phase: 173, seed: 56 },
    ],
    has_grown: true,
  )
}

test "a side peak isn't growth when it's so faint that noise gives it a beat" {
  expect_true_seasons(
    Drive {
      stages: [(13, 67), (30, 68), (22, 29), (12, 25)],
      pace: 3,
      picks: [(127, 112)],
      only_main: true,
    },
    [
      Take { tolerance: 0, length: 196, shares: [0, 0, 0], period: 0, phase: 0, seed: 0 },
      Take { tolerance: 120, length: 167, shares: [-9, 0, -15], period: 36, phase: 0, seed: 160 },
    ],
    has_grown: false,
  )
}
