// What the server saves, and the changes that can be made to it.
import server/saved_state
import server/store
import ./bearing { Bearings }
import ./capture { Capture }
import ./rejection { Rejection }
import ./tones { bearing_tones_of, Tone }
import ./train { Stages }

const max_gearboxes = 10_000
const max_recordings_per_gearbox = 5_000

// Samples are saved in rows of this many bytes.
const chunk_size = 64 << 10

pub type Name = Text
  where is_name(it), "must be 1 to 64 lower-case letters, digits, dots, dashes or underscores"

fn is_name(text: Str) -> Bool {
  1 <= text.size <= 64 and text.bytes.all(c => c is 'a'..='z' | '0'..='9' | '.' | '-' | '_')
}

pub data Gearbox { stages: Stages, bearings: Bearings = [] }

// The bearings are kept in the order of their names, so the order they came in makes no difference.
pub fn Gearbox.of(stages: Stages, bearings: Bearings) -> Gearbox {
  Gearbox { stages, bearings: bearings.sorted_by(bearing => bearing.name[..]) }
}

// They're frozen so that all of a comparison's analyses can share them.
pub fn Gearbox.bearing_tones(self) -> List<Frozen<Tone>> {
  bearing_tones_of(@stages, @bearings).map(tone => Frozen.of(tone))
}

// A recording is known by its gearbox and the time that it was taken.
pub type RecordingId = (Name, Moment)

// A recording's samples are cut into numbered chunks.
type ChunkId = (Name, Moment, Int)

// `digest` is the SHA-256 of its samples.
pub data Recording { capture: Capture, digest: [u8; 32] }

fn Recording.chunk_count(self) -> Int { @capture.size_in_bytes().ceil_div(chunk_size) }

pub type State {
  gearboxes: store.Table<Name, Gearbox> = store.Table(max_rows: max_gearboxes),
  recordings: store.Table<RecordingId, Recording> = store.Table(),
  chunks: store.Table<(Name, Moment, Int), List<u8>, store.OnDisk> = store.Table(),
}

pub State is store.Tables

pub const database = saved_state.Database<State>.new()

pub State is saved_state.Stored {
  fn rules(before: State, after: State, edit tx: saved_state.Tx) {
    none_replaced = after.recordings.all_changes(
      before.recordings,
      (_, was, now) => was is none or now is none or was == now,
    )
    kept_none_replaced = tx.keeps_rule("a saved recording is never replaced", none_replaced)
    proved require kept_none_replaced

    samples_fixed = after.chunks.all_changes(before.chunks, ((name, taken, _), was, now) => {
      id = (name, taken)
      (was_saved, is_saved) = (before.recordings.has(id), after.recordings.has(id))
      was == now or if now is none { not is_saved } else { is_saved and not was_saved }
    })

    kept_samples_fixed = tx.keeps_rule("samples only come and go with their entry", samples_fixed)
    proved require kept_samples_fixed

    all_whole = after.recordings.all_changes(before.recordings, (id, was, now) => {
      was == now or after.chunks.count_under(id) == (now?.chunk_count() else 0)
    })

    tx.guard_rule("a recording is saved and removed with all of its samples", all_whole)

    // Without its gearbox, a recording could be neither listed nor analyzed.
    none_orphaned = after.gearboxes.all_changes(before.gearboxes, (name, _, now) => {
      now is not none or after.recordings.count_under(name) == 0
    })

    kept_none_orphaned =
      tx.keeps_rule("a gearbox that has recordings is never removed", none_orphaned)
    proved require kept_none_orphaned
  }
}

// ## Gearboxes

pub fn State.gearbox_names(self) -> List<Name> { @gearboxes.all().keys() }

pub fn State.gearbox(self, name: Name) -> Gearbox {
  @gearboxes.get(name) else fail Rejection.no_such_gearbox
}

// Repeating a description is harmless, so a client that got no reply can send it again.
pub fn State.describe(edit self, name: Name, gearbox: Gearbox, may_replace: Bool) {
  claim identical(@recordings, old @recordings)

  // Tooth counts and bearings are only changed on purpose.
  claim if succeeds { @gearboxes.row(name) == gearbox }
  claim if not may_replace and (old @gearboxes).row(name) is some(known) {
    @gearboxes.row(name) == known
  }

  if @gearboxes.get(name) is some(known) {
    if known.stages != gearbox.stages and not may_replace { fail Rejection.gearbox_differs }
    if known.bearings != gearbox.bearings and not may_replace { fail Rejection.bearings_differ }
  } else if @gearboxes.size() >= max_gearboxes {
    fail Rejection.quota
  }

  @gearboxes.put(name, gearbox)
}

pub fn State.remove_gearbox(edit self, name: Name) {
  claim identical(@recordings, old @recordings)

  if not @gearboxes.has(name) { fail Rejection.no_such_gearbox }
  if @recordings.count_under(name) > 0 { fail Rejection.has_recordings }
  @gearboxes.remove(name)
}

// ## Recordings

// Repeating a recording is harmless too.
pub fn State.record(edit self, id: RecordingId, recording: Recording, bytes: [u8]) {
  claim if succeeds { @recordings.row(id) == recording }
  claim every other: RecordingId {
    if (old @recordings).row(other) is some(saved) { @recordings.row(other) == saved }
  }

  // A new recording's chunks are the samples that were sent, in order.
  claim if succeeds and (old @recordings).row(id) is none {
    every number in 0..bytes.size.ceil_div(chunk_size) {
      @chunks.row((id.0, id.1, number)) is some(chunk) and is_chunk_of(bytes, number, chunk)
    }
  }

  (name, taken) = id
  if not @gearboxes.has(name) { fail Rejection.no_such_gearbox }
  if @recordings.get(id) is some(saved) {
    if saved != recording { fail Rejection.recording_differs }
    return
  }

  if @recordings.count_under(name) >= max_recordings_per_gearbox { fail Rejection.quota }
  @recordings.insert(id, recording)
  for number in 0..bytes.size.ceil_div(chunk_size) {
    invariant every key: ChunkId {
      if @chunks.row(key) != (old @chunks).row(key) {
        (key.0, key.1) == id and @chunks.row(key) is not none
      }
    }

    @chunks.put((name, taken, number), copy bytes[number * chunk_size..].first_items(chunk_size))
  }
}

spec fn is_chunk_of(bytes: [u8], number: Int, chunk: [u8]) -> Bool {
  start = number * chunk_size
  0 <= start < bytes.size and chunk == bytes[start..min(start + chunk_size, bytes.size)]
}

pub fn State.remove_recording(edit self, id: RecordingId) {
  claim @recordings.differs_only_at(old @recordings, id)

  if not @recordings.has(id) { fail Rejection.no_such_recording }
  @recordings.remove(id)
  for key in @chunks.all().under(id).keys() {
    invariant every other: ChunkId {
      if @chunks.row(other) != (old @chunks).row(other) {
        (other.0, other.1) == id and @chunks.row(other) is none
      }
    }

    @chunks.remove(key)
  }
}

// Returns when and how each of a gearbox's recordings was taken, oldest first.
pub fn State.history(self, name: Name) -> List<(Moment, Capture)> {
  if not @gearboxes.has(name) { fail Rejection.no_such_gearbox }
  @recordings.all().under(name).to_list().map(((id, recording)) => (id.1, recording.capture))
}

pub fn State.capture(self, id: RecordingId) -> Capture {
  @recordings.get(id)?.capture else fail Rejection.no_such_recording
}

pub fn load_samples(snapshot: Frozen<State>, id: RecordingId) -> List<u8> {
  store.read_state(copy snapshot, state => state.chunks.all().under(id).values().flatten())
}
