// Turns a recording's readings into the bearings to suspect, and says who shares their peaks.
import ./analysis { Analysis }
import ./bearing_peaks { BearingPeak }
import ./suspects { Evidence, Suspect }
import ./tones { Part, Tone }
import ./vibrations { Vibration }

// Returns each bearing once.
pub fn bearings_in(analysis: Analysis) -> List<Part> {
  var parts = List<Part>()
  for it in analysis.bearings { parts.push_unique(it.tone.part) }
  parts
}

pub fn too_slow(analysis: Analysis) -> List<Part> {
  analysis.bearings.filter(it => it.tone.is_main and it.is_too_low).map(it => it.tone.part)
}

// Returns each bearing that has a peak.
pub fn find(tones: [Tone], analysis: Analysis) -> List<Suspect> {
  bearings_in(analysis).filter_map(part => suspect(part, tones, analysis))
}

fn suspect(part: Part, tones: [Tone], analysis: Analysis) -> Suspect? {
  var evidence = List<Evidence>()
  for it in analysis.bearings {
    if it.tone.part != part { continue }
    for peak in it.peaks() {
      evidence.push(
        Evidence.of(
          it.tone,
          it.window.frequency,
          peak.vibration,
          also_from(part, peak, tones, analysis),
        )
      )
    }
  }

  evidence.sort_by(item => -item.amplitude)
  Suspect.of(part, evidence)
}

// Returns the evidence of a shaft, gear or mesh at those of its tones that have no peak of their
// own, but can't be told from a bearing's.
pub fn evidence_beside(part: Part, tones: [Tone], analysis: Analysis) -> List<Evidence> {
  peaks = analysis.bearings.flat_map(it => it.peaks())
  var evidence = List<Evidence>()
  for at, tone in tones {
    if tone.part != part or analysis.readings[at] is :peak(_, _) { continue }
    near = peaks.filter(it => analysis.is_near(at, it.vibration))
    peak = near.max_by(it => it.vibration.amplitude) else continue
    evidence.push(
      Evidence.of(
        tone,
        analysis.frequencies[at],
        peak.vibration,
        also_from(part, peak, tones, analysis),
      )
    )
  }

  evidence.sorted_by(item => -item.amplitude)
}

// Returns the other parts that a bearing's peak may be from.
pub fn also_from(part: Part, peak: BearingPeak, tones: [Tone], analysis: Analysis) -> List<Text> {
  sharers = sharers_of(peak, tones, analysis)
    + analysis.sidebands
      .filter(rows => rows.on_bearings.has(peak.vibration.frequency))
      .map(rows => rows.gear)
  var names = List<Text>()
  for other in sharers {
    if other != part { names.push_unique("{other}") }
  }

  names
}

// Returns each part that the recording can't tell from a bearing's peak, including that bearing.
pub fn sharers_of(peak: BearingPeak, tones: [Tone], analysis: Analysis) -> List<Part> {
  var parts = List<Part>()
  for at, tone in tones {
    is_matched = peak.span is some(span) and span.has(at) and analysis.readings[at] is :peak(_, _)
    if is_matched or analysis.is_near(at, peak.vibration) { parts.push_unique(tone.part) }
  }

  for it in analysis.bearings {
    if it.window.may_share(peak.vibration) { parts.push_unique(it.tone.part) }
  }

  parts
}

// Returns the bearings that share the peak of one of the train's own tones, or that have a free
// peak which that tone can't be told from.
pub fn sharing(at: Int, peak: Vibration, analysis: Analysis) -> List<Part> {
  var parts = List<Part>()
  for it in analysis.bearings {
    is_beside = it.free is some(free) and analysis.is_near(at, free.vibration)
    if is_beside or it.window.may_share(peak) { parts.push_unique(it.tone.part) }
  }

  parts
}
