// What a mechanic is told when the motor's speed moves within its tolerance.
import ./analysis { Analysis, analyze, Speed }
import ./suspects { Suspect }
import ./synthetic { Motion, signal_of, wave, Wave }
import ./tones { parts_of, Tone, tones_of }
import ./train { Stage }
import ./trends { Series, Verdict }

const given_speed = Speed { rpm: 1_485, tolerance: 0.2 }
const motor_hertz = 1_485.0 / 60.0
const mesh_hertz = 23.0 * motor_hertz

// The last two stay between 1,483 and 1,487 rpm.
const even = Motion {}
const drifts = Motion { drift: 2.0 / 1_485.0 }
const swings = Motion { swing: 2.0 / 1_485.0 }

fn one_stage() -> List<Tone> { tones_of([Stage { driver: 23, driven: 97 }]) }

fn recorded(seconds: Int, waves: [Wave], motion: Motion, seed: u64 = 1) -> Analysis {
  analyze(one_stage(), given_speed, signal_of(waves, 2_048, 2_048 * seconds, 0.1, seed, motion))
}

fn mesh(amplitude: F64) -> List<Wave> { [wave(mesh_hertz, amplitude)] }

fn names(found: [Suspect]) -> List<Text> { found.map(it => it.part) }

fn is_within_a_fifth(found: F64, real: F64) -> Bool { 0.8 * real <= found <= 1.2 * real }

fn series_of(all_tones: [Tone], before: Analysis, after: Analysis) -> Series {
  times: List<Moment> = [Moment.epoch(), Moment.epoch() + 24h]
  Series { tones: copy all_tones, times, analyses: [before, after] }
}

fn is_alarm(verdict: Verdict) -> Bool { verdict is :worse | :possibly_worse }

fn alarms(series: Series) -> List<Text> {
  parts_of(series.tones)
    .map(part => series.trend_of(part))
    .filter(trend => is_alarm(trend.verdict))
    .map(trend => trend.part)
}

test "a mesh that drifts or swings is the only suspect, at its true amplitude" {
  (seconds, motion) = each((300, drifts), (30, swings))
  heard = recorded(seconds, mesh(1.0), motion)
  found = suspects.find(one_stage(), heard)
  expect names(found) == ["stage 1 mesh"]
  expect is_within_a_fifth(found[0].amplitude, 1.0)
}

test "a mesh that has grown is worse, though the speed now moves" {
  (seconds, amplitude, motion) = each((30, 2.0, drifts), (30, 2.0, swings), (300, 4.0, drifts))
  before = recorded(seconds, mesh(1.0), even)
  series = series_of(one_stage(), before, recorded(seconds, mesh(amplitude), motion, seed: 2))
  expect series.trend_of(:mesh(1)).verdict == :worse
  expect alarms(series) == ["stage 1 mesh"]
}

test "a mesh that hasn't changed is steady, though the speed moved before" {
  (seconds, was, now) = each((30, drifts, even), (30, swings, even), (150, drifts, drifts))
  before = recorded(seconds, mesh(1.0), was)
  series = series_of(one_stage(), before, recorded(30, mesh(1.0), now, seed: 2))
  expect series.trend_of(:mesh(1)).verdict == :steady
  expect alarms(series).is_empty()
}

test "a gear's drifting sidebands are told from its mesh, at their true amplitude" {
  gap = mesh_hertz / 97.0
  waves = mesh(1.0) + [wave(mesh_hertz - gap, 0.3), wave(mesh_hertz + gap, 0.3)]
  found = suspects.find(one_stage(), recorded(30, waves, drifts))
  expect names(found) == ["stage 1 mesh", "stage 1 driven gear"]
  expect is_within_a_fifth(found[1].amplitude, 0.3)
  expect found.all(it => not it.ambiguous)
}

test "five minutes of noise name nobody" {
  expect suspects.find(one_stage(), recorded(300, [], even)).is_empty()
}
