// Why a call was turned down. The client gets its code and its message.
pub table Rejection  | message: Str {
  no_such_gearbox    | "no gearbox has that name; describe it first"
  gearbox_differs    | "that gearbox has other tooth counts; set replace to correct them"
  bearings_differ    | "that gearbox has other bearings; set replace to change them"
  no_such_recording  | "that gearbox has no recording from that time"
  recording_differs  | "that gearbox already has a different recording from that time"
  has_recordings     | "that gearbox still has recordings; remove them first"
  too_few_recordings | "a comparison needs at least two recordings"
  not_finite         | "a sample is infinite or not a number"
  flat               | "all the samples are the same; check the sensor"
  quota              | "the server keeps no more of those; remove some first"
}

// Other bearings and other tooth counts both call for `replace`, so a client gets one code for
// them. They're two cases only so that the message can say which it was.
pub fn Rejection.code(self) -> Str {
  if self is :bearings_differ { Rejection.gearbox_differs.name } else { @name }
}
