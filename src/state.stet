// What the server saves, and the changes that can be made to it.
import server/saved_state
import server/store
import ./rejection { Rejection }
import ./train { Stages }

const max_gearboxes = 10_000

pub type Name = Text
  where is_name(it), "must be 1 to 64 lower-case letters, digits, dots, dashes or underscores"

fn is_name(text: Str) -> Bool {
  1 <= text.size <= 64 and text.bytes.all(c => c is 'a'..='z' | '0'..='9' | '.' | '-' | '_')
}

data Gearbox { stages: Stages }

pub type State { gearboxes: store.Table<Name, Gearbox> = store.Table(max_rows: max_gearboxes) }

pub State is store.Tables

pub const database = saved_state.Database<State>.new()

pub State is saved_state.Stored {
  fn rules(_before: State, _after: State, edit _tx: saved_state.Tx) {}
}

pub fn State.gearbox_names(self) -> List<Name> { @gearboxes.all().keys() }

pub fn State.stages(self, name: Name) -> Stages {
  gearbox = @gearboxes.get(name) else fail Rejection.no_such_gearbox
  gearbox.stages
}

// Repeating a description is harmless, so a client that got no reply can send it again.
pub fn State.describe(edit self, name: Name, stages: Stages, may_replace: Bool) {
  if @gearboxes.get(name) is some(known) {
    if known.stages != stages and not may_replace { fail Rejection.gearbox_differs }
  } else if @gearboxes.size() >= max_gearboxes {
    fail Rejection.quota
  }

  @gearboxes.put(name, Gearbox { stages })
}
