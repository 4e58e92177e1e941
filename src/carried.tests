// What a mechanic is told when the speed, or its tolerance, brings an old peak to a part's
// frequency.
import ./bearing { Bearing }
import ./brief { Brief }
import ./synthetic { compared, Motion, Season, verdicts, wave, Wave }
import ./trends { Series }

const mesh_hertz = 569.25
const slow = Motion { offset: -0.001_5 }

// Its "3x inner race" is at 571.7 Hz.
const beside_mesh = Bearing { name: "in", shaft: 0, outer: 5.3, inner: 7.7, roller: 4.4 }

fn three_of_each(before: Season, after: Season, bearings: [Bearing] = []) -> Series {
  compared(List.filled(3, before) + List.filled(3, after), bearings)
}

fn brief_of(series: Series) -> Brief {
  Brief.of("mill-1", series.parts().map(part => series.trend_of(part)))
}

// The wheel has six sidebands on each side.
fn broken_tooth(amplitude: F64) -> List<Wave> {
  List.filled_by(12, at => {
    side = if at < 6 { at - 6 } else { at - 5 }
    wave(mesh_hertz * (1.0 + F64(side) / 97.0), amplitude)
  })
}

test "a slow motor that brings a wheel's far sideband to the pinion's frequency isn't growth" {
  before = Season { waves: broken_tooth(0.3) }
  after = Season { ..before, motion: Motion { offset: -0.000_5 } }
  expect not verdicts(three_of_each(before, after)).contains("worse")

  grown = three_of_each(before, Season { ..after, waves: broken_tooth(0.9) }).trend_of(:driven(1))
  expect grown.verdict == :worse and 2.9 < grown.evidence[0].growth < 3.1
}

test "nor is a bearing's peak that a slow motor, a swing or a tolerance brings to a gear's" {
  before = Season { waves: [wave(576.9, 0.3)] }
  after = each(
    Season { ..before, motion: slow },
    Season { ..before, motion: Motion { swing: 0.001_5, period: 5.0 } },
    Season { ..before, tolerance: 0.5 },
  )
  bearings: List<Bearing> = if each(true, false) { [beside_mesh] } else { [] }
  expect not verdicts(three_of_each(before, after, bearings)).contains("worse")
}

test "such a peak is still a rise if it has grown, or is new" {
  after = Season { waves: [wave(576.9, 0.5)], motion: slow }
  brief = brief_of(three_of_each(Season { waves: [wave(576.9, 0.1)] }, after, [beside_mesh]))
  expect brief.verdict == :worse and brief.look_at is some(text) and text.contains("bearing in")
  expect three_of_each(Season {}, after).trend_of(:driven(1)).verdict == :worse
}
