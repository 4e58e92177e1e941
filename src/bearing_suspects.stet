// Turns a recording's readings into the bearings to suspect, and says who shares their peaks.
import ./analysis { Analysis }
import ./suspects { Evidence, Suspect }
import ./tones { Part }
import ./vibrations { Vibration }

// Returns each bearing once.
pub fn bearings_in(analysis: Analysis) -> List<Part> {
  var parts = List<Part>()
  for it in analysis.bearings { parts.push_unique(it.tone.part) }
  parts
}

pub fn too_slow(analysis: Analysis) -> List<Part> {
  analysis.bearings.filter(it => it.tone.is_main and it.is_too_low).map(it => it.tone.part)
}

// Returns each bearing that has a peak.
pub fn find(analysis: Analysis) -> List<Suspect> {
  bearings_in(analysis).filter_map(part => suspect(part, analysis))
}

fn suspect(part: Part, analysis: Analysis) -> Suspect? {
  var evidence = List<Evidence>()
  for it in analysis.bearings {
    if it.tone.part == part and it.free is some(peak) {
      evidence.push(
        Evidence.of(it.tone, it.window.frequency, peak, also_from(part, peak, analysis))
      )
    }
  }

  evidence.sort_by(item => -item.amplitude)
  Suspect.of(part, evidence)
}

// Returns the other parts that a bearing's peak may be from.
fn also_from(part: Part, peak: Vibration, analysis: Analysis) -> List<Text> {
  var others = List<Part>()
  for it in analysis.bearings {
    if it.window.may_share(peak) and it.tone.part != part { others.push_unique(it.tone.part) }
  }

  others.map(other => "{other}")
}
