// What a client may send. A request is one line of JSON, whose "call" says which case it is.
import format
import json { Json }
import ./bearing { are_on_shafts, Bearings }
import ./capture { Capture }
import ./state { Name }
import ./tones { Rpm }
import ./train { Stages }

// The first line of each connection.
pub type Greeting = sign_in(SignIn)

pub Greeting is Json { tag = :member("call") }

pub data SignIn { token: Text }

pub type Request =
  | describe(Describe)
  | gearboxes
  | check(Check)
  | record(Record)
  | recordings(OfGearbox)
  | recheck(OfRecording)
  | compare(Compare)
  | remove_recording(OfRecording)
  | remove_gearbox(OfGearbox)

pub Request is Json { tag = :member("call") }

pub data Describe { gearbox: Name, stages: Stages, bearings: Bearings = [], replace: Bool = false }
  where are_on_shafts(bearings, stages), "each bearing must be on one of the train's shafts"

pub data OfGearbox { gearbox: Name }
pub data OfRecording { gearbox: Name, taken: Moment }

// The lines of these two are followed by their samples.
pub data Check { gearbox: Name, capture: format.Flat<Capture> }
pub data Record { gearbox: Name, taken: Moment, capture: format.Flat<Capture> }

// Each limit is optional, and includes its own value.
pub data Compare {
  gearbox: Name,
  from: Moment?,
  to: Moment?,
  min_rpm: Rpm?,
  max_rpm: Rpm?,
  brief: Bool = false,
}
