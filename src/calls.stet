// Carries out each call, and streams all of its answer but the last message.
import server/listener { Connection }
import server/rules
import ./messages
import ./requests { Describe, Request }
import ./state { database }

pub fn answer(edit connection: Connection, request: Request) {
  match request {
    :describe(call) => describe(edit connection, call)
    :gearboxes => list_gearboxes(edit connection)
  }
}

fn describe(edit connection: Connection, call: Describe) {
  database.change(
    rules.no_caller(),
    (state, _) => state.describe(call.gearbox, call.stages, call.replace),
  )
  connection.send(messages.gearbox(call.gearbox, call.stages).line())
}

fn list_gearboxes(edit connection: Connection) {
  state = database.state()
  for name in state.gearbox_names() {
    connection.send(messages.gearbox(name, state.stages(name)).line())
  }
}
