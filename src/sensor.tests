// What a mechanic is told when a sensor drifts, or stops picking up the gearbox.
import ./analysis { Analysis }
import ./messages
import ./synthetic { train_of, usual_recording, wave }
import ./tones { Tone }

// Its last shaft turns at 0.27 Hz.
fn three_stages() -> List<Tone> { train_of([(23, 97), (19, 83), (21, 104)]) }

// Returns the suspects and the unheard parts, as a check sends them.
fn findings_in(all_tones: [Tone], heard: Analysis) -> (List<Text>, List<Text>) {
  var named = List<Text>(), unheard = List<Text>()
  for message in messages.findings(all_tones, heard) {
    if message is :suspect(found) { named.push(found.part) }
    if message is :unheard(found) { unheard.push(found.part) }
  }

  (named, unheard)
}

// ## Drift

test "a shaft that's too slow for a recording is its last suspect, and is unheard too" {
  heard = usual_recording(three_stages(), [wave(569.25, 0.5), wave(0.27, 2.0)])
  (named, unheard) = findings_in(three_stages(), heard)
  expect named == ["stage 1 mesh", "shaft 3"] and unheard == ["shaft 3"]
}

test "that shaft comes first in a recording that's long enough for it" {
  heard = usual_recording(three_stages(), [wave(569.25, 0.5), wave(0.27, 2.0)], seconds: 60)
  (named, unheard) = findings_in(three_stages(), heard)
  expect named == ["shaft 3", "stage 1 mesh"] and unheard.is_empty()
}
