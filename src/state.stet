// What the server saves, and the changes that can be made to it.
import server/saved_state
import server/store
import ./capture { Capture }
import ./rejection { Rejection }
import ./train { Stages }

const max_gearboxes = 10_000
const max_recordings_per_gearbox = 5_000

// Samples are saved in rows of this many bytes.
const chunk_size = 64 << 10

pub type Name = Text
  where is_name(it), "must be 1 to 64 lower-case letters, digits, dots, dashes or underscores"

fn is_name(text: Str) -> Bool {
  1 <= text.size <= 64 and text.bytes.all(c => c is 'a'..='z' | '0'..='9' | '.' | '-' | '_')
}

data Gearbox { stages: Stages }

// A recording is known by its gearbox and the time that it was taken.
pub type RecordingId = (Name, Moment)

// `digest` is the SHA-256 of its samples.
pub data Recording { capture: Capture, digest: [u8; 32] }

pub type State {
  gearboxes: store.Table<Name, Gearbox> = store.Table(max_rows: max_gearboxes),
  recordings: store.Table<RecordingId, Recording> = store.Table(),
  chunks: store.Table<(Name, Moment, Int), List<u8>, store.OnDisk> = store.Table(),
}

pub State is store.Tables

pub const database = saved_state.Database<State>.new()

pub State is saved_state.Stored {
  fn rules(before: State, after: State, edit tx: saved_state.Tx) {
    none_altered = after.recordings.all_changes(
      before.recordings,
      (_, was, now) => was is none or now is none or was == now,
    )
    tx.guard_rule("a saved recording is never replaced", none_altered)
  }
}

// ## Gearboxes

pub fn State.gearbox_names(self) -> List<Name> { @gearboxes.all().keys() }

pub fn State.stages(self, name: Name) -> Stages {
  gearbox = @gearboxes.get(name) else fail Rejection.no_such_gearbox
  gearbox.stages
}

// Repeating a description is harmless, so a client that got no reply can send it again.
pub fn State.describe(edit self, name: Name, stages: Stages, may_replace: Bool) {
  if @gearboxes.get(name) is some(known) {
    if known.stages != stages and not may_replace { fail Rejection.gearbox_differs }
  } else if @gearboxes.size() >= max_gearboxes {
    fail Rejection.quota
  }

  @gearboxes.put(name, Gearbox { stages })
}

pub fn State.remove_gearbox(edit self, name: Name) {
  if not @gearboxes.has(name) { fail Rejection.no_such_gearbox }
  if @recordings.count_under(name) > 0 { fail Rejection.has_recordings }
  @gearboxes.remove(name)
}

// ## Recordings

// Repeating a recording is harmless too.
pub fn State.record(edit self, id: RecordingId, recording: Recording, bytes: [u8]) {
  (name, taken) = id
  if not @gearboxes.has(name) { fail Rejection.no_such_gearbox }
  if @recordings.get(id) is some(saved) {
    if saved != recording { fail Rejection.recording_differs }
    return
  }

  if @recordings.count_under(name) >= max_recordings_per_gearbox { fail Rejection.quota }
  @recordings.insert(id, recording)
  for number, chunk in bytes.chunks(chunk_size).list() {
    @chunks.put((name, taken, number), copy chunk)
  }
}

pub fn State.remove_recording(edit self, id: RecordingId) {
  if not @recordings.has(id) { fail Rejection.no_such_recording }
  @recordings.remove(id)
  for key in @chunks.all().under(id).keys() { @chunks.remove(key) }
}

// Returns when and how each of a gearbox's recordings was taken, oldest first.
pub fn State.history(self, name: Name) -> List<(Moment, Capture)> {
  if not @gearboxes.has(name) { fail Rejection.no_such_gearbox }
  @recordings.all().under(name).to_list().map(((id, recording)) => (id.1, recording.capture))
}

pub fn State.capture(self, id: RecordingId) -> Capture {
  @recordings.get(id)?.capture else fail Rejection.no_such_recording
}

pub fn load_samples(snapshot: Frozen<State>, id: RecordingId) -> List<u8> {
  store.read_state(copy snapshot, state => state.chunks.all().under(id).values().flatten())
}
