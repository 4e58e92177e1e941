// Carries out each call, and streams all of its answer but the last message.
import sha256
import server/listener { Connection, EndReason }
import server/rules
import server/saved_state
import server/slots
import ./capture { Capture }
import ./comparison
import ./lanes
import ./messages { Message }
import ./requests { Check, Describe, OfGearbox, OfRecording, Record, Request }
import ./signal { Signal }
import ./state { database, Gearbox, load_samples, Recording, State }
import ./tones { tones_of }

// The memory for samples that are arriving, or waiting for their turn.
const max_upload_bytes = 256 << 20
const max_upload_wait = 1m

pub fn answer(edit connection: Connection, request: Request) {
  // A check never queues with the comparisons, and a comparison never takes a check's place.
  claim before lanes.take_turn(lane, _) { (lane is :long) == (request is :compare(_)) }

  // A recording is only removed by a call that names it.
  claim before State.remove_recording(_, id) {
    request is :remove_recording(call) and id == (call.gearbox, call.taken)
  }

  match request {
    :describe(call) => describe(edit connection, call)
    :gearboxes => list_gearboxes(edit connection)
    :check(call) => send_all(edit connection, check_upload(edit connection, call))
    :record(call) => record(edit connection, call)
    :recordings(call) => send_all(edit connection, list_recordings(call))
    :recheck(call) => send_all(edit connection, recheck(call))
    :compare(call) => comparison.run(edit connection, call)
    :remove_recording(call) => remove_recording(call)
    :remove_gearbox(call) => remove_gearbox(call)
  }
}

fn describe(edit connection: Connection, call: Describe) {
  gearbox = Gearbox.of(call.stages, call.bearings)
  database.change(
    rules.no_caller(),
    (state, _) => state.describe(call.gearbox, gearbox, call.replace),
  )
  connection.send(messages.gearbox(call.gearbox, gearbox).line())
}

fn list_gearboxes(edit connection: Connection) {
  state = database.state()
  for name in state.gearbox_names() {
    connection.send(messages.gearbox(name, state.gearbox(name)).line())
  }
}

fn check_upload(edit connection: Connection, call: Check) -> List<Message> {
  capture = call.capture.value
  with_samples(edit connection, capture, bytes => {
    gearbox = database.state().gearbox(call.gearbox)
    lanes.take_turn(:quick, () => diagnose(gearbox, capture, bytes))
  })
}

fn recheck(call: OfRecording) -> List<Message> {
  lanes.take_turn(:quick, () => {
    snapshot = database.state()
    id = (call.gearbox, call.taken)
    diagnose(snapshot.gearbox(call.gearbox), snapshot.capture(id), load_samples(snapshot, id))
  })
}

fn diagnose(gearbox: Gearbox, capture: Capture, bytes: [u8]) -> List<Message> {
  lanes.compute(() => {
    all_tones = tones_of(gearbox.stages)
    messages.findings(all_tones, capture.analyze(all_tones, gearbox.bearing_tones(), bytes))
  })
}

fn record(edit connection: Connection, call: Record) {
  // The client isn't told that a recording is saved until the store has taken it.
  claim if succeeds { saved_state.Database.change returned _ }

  capture = call.capture.value
  with_samples(edit connection, capture, bytes => {
    digest = lanes.compute(() => {
      _ = Signal.decode(capture.sample_rate, bytes)  // Only what can be analyzed is saved.
      sha256.sha256(bytes)
    })

    database.change(rules.no_caller(), (state, _) => {
      state.record((call.gearbox, call.taken), Recording { capture, digest }, bytes)
    })
  })
}

fn list_recordings(call: OfGearbox) -> List<Message> {
  database.state()
    .history(call.gearbox)
    .map(((taken, capture)) => messages.recording(taken, capture))
}

fn remove_recording(call: OfRecording) {
  database.change(
    rules.no_caller(),
    (state, _) => state.remove_recording((call.gearbox, call.taken)),
  )
}

fn remove_gearbox(call: OfGearbox) {
  database.change(rules.no_caller(), (state, _) => state.remove_gearbox(call.gearbox))
}

// Reads the samples that follow a request. Reject the call only inside `use_samples`, or they'd be
// left to be read as the next request.
fn with_samples<R: Owned, E>(
  edit connection: Connection,
  capture: Capture,
  use_samples: fn([u8]) -> R fails E,
) -> R {
  size = capture.size_in_bytes()
  slots.run_when_free_by_size(
    "uploads",
    size,
    max_upload_bytes,
    max_upload_wait,
    max_per_tenant: max_upload_bytes / 2,
    () => use_samples(connection.read_exact(size)),
  ) else fail EndReason.full
}

fn send_all(edit connection: Connection, stream: [Message]) {
  for message in stream { connection.send(message.line()) }
}
