// Carries out each call, and streams all of its answer but the last message.
import server/rules
import ./requests { Describe, Request }
import ./state { database }

pub fn answer(request: Request) {
  match request {
    :describe(call) => describe(call)
  }
}

fn describe(call: Describe) {
  database.change(
    rules.no_caller(),
    (state, _) => state.describe(call.gearbox, call.stages, call.replace),
  )
}
