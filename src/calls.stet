// Carries out each call, and streams all of its answer but the last message.
import server/listener { Connection, EndReason }
import server/rules
import server/slots
import ./capture { Capture }
import ./lanes
import ./messages { Message }
import ./requests { Check, Describe, Request }
import ./state { database }
import ./tones { tones_of }
import ./train { Stage }

// The memory for samples that are arriving, or waiting for their turn.
const max_upload_bytes = 256 << 20
const max_upload_wait = 1m

pub fn answer(edit connection: Connection, request: Request) {
  match request {
    :describe(call) => describe(edit connection, call)
    :gearboxes => list_gearboxes(edit connection)
    :check(call) => send_all(edit connection, check_upload(edit connection, call))
  }
}

fn describe(edit connection: Connection, call: Describe) {
  database.change(
    rules.no_caller(),
    (state, _) => state.describe(call.gearbox, call.stages, call.replace),
  )
  connection.send(messages.gearbox(call.gearbox, call.stages).line())
}

fn list_gearboxes(edit connection: Connection) {
  state = database.state()
  for name in state.gearbox_names() {
    connection.send(messages.gearbox(name, state.stages(name)).line())
  }
}

fn check_upload(edit connection: Connection, call: Check) -> List<Message> {
  capture = call.capture.value
  with_samples(edit connection, capture, bytes => {
    diagnose(database.state().stages(call.gearbox), capture, bytes)
  })
}

fn diagnose(stages: [Stage], capture: Capture, bytes: [u8]) -> List<Message> {
  lanes.run(:quick, () => {
    all_tones = tones_of(stages)
    messages.findings(all_tones, capture.analyze(all_tones, bytes))
  })
}

// Reads the samples that follow a request. Reject the call only inside `use_samples`, or they'd be
// left to be read as the next request.
fn with_samples<R: Owned, E>(
  edit connection: Connection,
  capture: Capture,
  use_samples: fn([u8]) -> R fails E,
) -> R {
  size = capture.size_in_bytes()
  slots.run_when_free_by_size(
    "uploads",
    size,
    max_upload_bytes,
    max_upload_wait,
    max_per_tenant: max_upload_bytes / 2,
    () => use_samples(connection.read_exact(size)),
  ) else fail EndReason.full
}

fn send_all(edit connection: Connection, stream: [Message]) {
  for message in stream { connection.send(message.line()) }
}
