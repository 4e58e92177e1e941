// What a mechanic is told of the parts that a broken gear's far sidebands fall on.
import ./analysis { Analysis }
import ./suspects { Suspect }
import ./synthetic { train_of, usual_recording, usual_seasons, wave, Wave }
import ./tones { Tone }

const pinion: Text = "stage 1 driver gear"
const wheel: Text = "stage 1 driven gear"

// The wheel's third and sixth sidebands are the pinion's first and second.
fn three_to_one() -> List<Tone> { train_of([(20, 60)]) }

// A mesh, and vibrations at these multiples of `spacing` from it.
fn with_sidebands(mesh: F64, spacing: F64, places: [Int]) -> List<Wave> {
  [wave(mesh, 1.0)] + places.map(place => wave(mesh + F64(place) * spacing, 0.3))
}

fn both_sides(count: Int) -> List<Int> {
  List.filled_by(2 * count, at => if at < count { at - count } else { at - count + 1 })
}

fn suspect_in(all_tones: [Tone], heard: Analysis, part: Str) -> Suspect? {
  suspects.find(all_tones, heard).first_where(it => it.part == part)
}

fn named_alone(all_tones: [Tone], heard: Analysis) -> List<Text> {
  suspects.find(all_tones, heard).filter(it => not it.ambiguous).map(it => it.part).sorted()
}

test "a pinion isn't named alone by its wheel's third and sixth sidebands" {
  heard = usual_recording(three_to_one(), with_sidebands(495.0, 8.25, both_sides(6)))
  found = suspect_in(three_to_one(), heard, pinion) else panic("it isn't named")
  expect found.ambiguous
  expect found.evidence.map(it => it.also.join(",")) == List.filled(4, wheel)
  expect named_alone(three_to_one(), heard) == [wheel, "stage 1 mesh"]
}

test "a pinion that's worse by its wheel's sidebands has the wheel in its evidence" {
  seasons = [0, 6].map(count => with_sidebands(495.0, 8.25, both_sides(count)))
  series = usual_seasons(three_to_one(), seasons)
  expect series.trend_of(:driven(1)).verdict == :worse
  expect series.trend_of(:driver(1)).verdict == :worse
  expect series.trend_of(:driver(1)).evidence.map(it => it.also.join(",")) == List.filled(4, wheel)
}

test "a pinion's own sidebands don't name its wheel" {
  heard = usual_recording(three_to_one(), with_sidebands(495.0, 24.75, both_sides(1)))
  expect named_alone(three_to_one(), heard) == [pinion, "stage 1 mesh"]
  expect suspect_in(three_to_one(), heard, wheel) is none
}

test "a pinion's sidebands are its own beyond the end of its wheel's row" {
  waves = with_sidebands(569.25, 569.25 / 97.0, both_sides(2))
    + [wave(569.25 - 24.75, 0.3), wave(569.25 + 24.75, 0.3)]
  heard = usual_recording(train_of([(23, 97)]), waves)
  expect named_alone(train_of([(23, 97)]), heard) == [wheel, pinion, "stage 1 mesh"]
}
