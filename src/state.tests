// These tests break each of the store's rules on purpose. No call does, so nothing else would
// notice if a rule were weakened.
import ./train { Stage }

const saved: RecordingId = ("mill", Moment.epoch())
const unsaved: RecordingId = ("mill", Moment.epoch() + 24h)

// Its samples fill one chunk and part of another.
const entry = Recording {
  capture: Capture { rpm: 1_500, sample_rate: 2_048, samples: 20_000 },
  digest: [0; 32],
}

fn samples() -> List<u8> { List.filled(entry.capture.size_in_bytes(), u8(7)) }

fn chunk(id: RecordingId, number: Int) -> ChunkId { (id.0, id.1, number) }

// Whether the rules allow this edit to a gearbox that has one recording.
fn is_allowed<E>(make_edit: fn(edit State) fails E) -> Bool {
  var before = State {}
  before.describe(
    "mill",
    Gearbox { stages: [Stage { driver: 23, driven: 97 }] },
    may_replace: false,
  )
  before.record(saved, entry, samples())
  var after = copy before, tx = saved_state.fake_tx("", Moment.epoch())
  make_edit(edit after)
  saved_state.run_rules(before, after, edit tx)
  tx.broken_rule is none
}

test "a recording may be added, repeated or removed" {
  expect is_allowed(state => state.record(each(saved, unsaved), entry, samples()))
  expect is_allowed(state => state.remove_recording(saved))
}

test "a saved recording's entry can't be replaced" {
  expect not is_allowed(state => state.recordings.put(saved, Recording {
    ..entry,
    digest: [1; 32],
  }))
}

test "a saved recording's samples can't be changed, added to or cut short" {
  expect not is_allowed(state => state.chunks.put(chunk(saved, each(0, 1, 2)), [1, 2, 3, 4]))
  expect not is_allowed(state => state.chunks.remove(chunk(saved, each(0, 1))))
  expect not is_allowed(state => {
    state.remove_recording(saved)
    state.record(saved, entry, samples().map(byte => byte + 1))
  })
}

test "samples and their entry can't be saved or removed apart" {
  expect not is_allowed(state => state.chunks.put(chunk(unsaved, 0), [1, 2, 3, 4]))
  expect not is_allowed(state => state.record(unsaved, entry, samples()[..each(0, chunk_size)]))
  expect not is_allowed(state => state.recordings.remove(saved))
}

test "a gearbox can't be removed from under its recordings" {
  expect not is_allowed(state => state.gearboxes.remove("mill"))
}
