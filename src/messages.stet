// What the server sends. A message is one line of JSON, whose "type" says which case it is. A call
// is answered by a stream of them, which ends with `done` or `error`.
import format
import json { Json }
import ./analysis { Analysis }
import ./bearing { Bearing }
import ./brief { Brief }
import ./capture { Capture }
import ./state
import ./suspects { rounded, rounded_hertz, Suspect }
import ./tones { Tone }
import ./train { Stage }
import ./trends { Trend }

pub type Message =
  | gearbox(Gearbox)
  | recording(Recording)
  | summary(Summary)
  | suspect(Suspect)
  | unheard(Unheard)
  | unexplained(Unexplained)
  | trend(Trend)
  | brief(Brief)
  | done
  | error(Problem)

pub Message is Json { tag = :member("type") }

pub data Gearbox {
  name: Text,
  stages: List<Stage>,
  shaft_ratios: List<Text>,
  bearings: List<Bearing>?,
}

pub data Recording { taken: Moment, capture: format.Flat<Capture> }
pub data Summary { resolution_hz: F64, unexplained_peaks: Int }
pub data Unheard { part: Text }
pub data Unexplained { peak_hz: F64, amplitude: F64 }
pub data Problem { code: Text, message: Text }

pub fn Message.line(self) -> Text { "{json.encode(self)}\n" }

pub fn problem(code: Str, message: Str) -> Message { :error(Problem { code, message }) }

pub fn gearbox(name: Str, described: state.Gearbox) -> Message {
  shaft_ratios = train.shaft_ratios(described.stages).map(ratio => "{ratio}")
  bearings: List<Bearing>? = if described.bearings.is_empty() { none } else { described.bearings }
  :gearbox(Gearbox { name, stages: described.stages, shaft_ratios, bearings })
}

pub fn recording(taken: Moment, capture: Capture) -> Message {
  :recording(Recording { taken, capture: format.Flat { value: capture } })
}

pub fn findings(tones: [Tone], analysis: Analysis) -> List<Message> uses nothing {
  // Every suspect is sent, straight after the summary, and no other is.
  spec found = suspects.find(tones, analysis)
  claim result.size > found.size
  claim every at, message in result {
    if 1 <= at <= found.size {
      message is :suspect(sent) and identical(sent, found[at - 1])
    } else {
      message is not :suspect(_)
    }
  }

  // A part that's too slow is always said to be unheard, even if it's a suspect.
  claim every at, tone in tones {
    if tone.is_main and analysis.is_too_low[at] {
      any message in result { message is :unheard(sent) and sent.part == "{tone.part}" }
    }
  }

  claim every it in analysis.bearings {
    if it.tone.is_main and it.is_too_low {
      any message in result { message is :unheard(sent) and sent.part == "{it.tone.part}" }
    }
  }

  resolution_hz = rounded_hertz(analysis.resolution)
  var stream: List<Message> = [
    :summary(Summary { resolution_hz, unexplained_peaks: analysis.unexplained_count }),
  ]
  for suspect in suspects.find(tones, analysis) { stream.push(:suspect(suspect)) }
  unheard = suspects.unheard_parts(tones, analysis)
  for part in unheard { stream.push(:unheard(Unheard { part: "{part}" })) }

  for peak in analysis.unexplained {
    peak_hz = rounded_hertz(peak.frequency)
    stream.push(:unexplained(Unexplained { peak_hz, amplitude: rounded(peak.amplitude) }))
  }

  stream
}
