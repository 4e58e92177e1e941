// Turns a recording's readings into the bearings to suspect, and says who shares their peaks.
import ./analysis { Analysis }
import ./bearing_peaks { BearingPeak, BearingReading }
import ./bounds
import ./spectrum { Nanohertz }
import ./suspects { Evidence, Suspect }
import ./tones { Part, Tone }

// Returns each bearing once.
pub fn bearings_in(analysis: Analysis) -> List<Part> {
  claim every it in analysis.bearings { result.has(it.tone.part) }
  claim every part in result {
    any it in analysis.bearings { it.tone.part == part }
  }

  var parts = List<Part>()
  for it in analysis.bearings { parts.push_unique(it.tone.part) }
  parts
}

pub fn too_slow(analysis: Analysis) -> List<Part> {
  analysis.bearings.filter(it => it.tone.is_main and it.is_too_low).map(it => it.tone.part)
}

// Whether a bearing's peak was put down to one of the train's own tones, or can't be told from it.
pub spec fn is_shared_with(peak: BearingPeak, at: Int, analysis: Analysis) -> Bool {
  (peak.span is some(span) and span.has(at) and analysis.readings.get(at) is some(:peak(_, _)))
    or bounds.is_near(analysis, at, peak.vibration)
}

// Whether `also` has every part but this one that may share a bearing's peak, or has that peak in a
// row of its sidebands.
pub spec fn lists_sharers(
  also: [Text],
  part: Part,
  peak: BearingPeak,
  tones: [Tone],
  analysis: Analysis,
) -> Bool {
  opaque
  (every at, tone in tones {
    if is_shared_with(peak, at, analysis) and tone.part != part { also.has("{tone.part}") }
  })
    and (every it in analysis.bearings {
      if it.window.reach.meets(peak.vibration.extent) and it.tone.part != part {
        also.has("{it.tone.part}")
      }
    })
    and every rows in analysis.sidebands {
      if rows.on_bearings.has(peak.vibration.frequency) and rows.gear != part {
        also.has("{rows.gear}")
      }
    }
}

// Whether this evidence is for one of a bearing's peaks, and lists all who may share that.
pub spec fn is_evidence_of(item: Evidence, part: Part, tones: [Tone], analysis: Analysis) -> Bool {
  opaque
  any it in analysis.bearings {
    it.tone.part == part
      and item.cause == it.tone.cause
      and ((it.free is some(peak) and lists_sharers(item.also, part, peak, tones, analysis))
        or (it.train is some(peak) and lists_sharers(item.also, part, peak, tones, analysis)))
  }
}

// Whether a suspect is this bearing, has only such evidence, and is ambiguous unless some of that
// lists nobody else.
pub spec fn is_borne_out(found: Suspect, part: Part, tones: [Tone], analysis: Analysis) -> Bool {
  opaque
  found.part == "{part}"
    and found.evidence.size > 0
    and found.ambiguous == (every item in found.evidence { item.also.size > 0 })
    and every item in found.evidence { is_evidence_of(item, part, tones, analysis) }
}

// Returns each bearing that has a peak.
pub fn find(tones: [Tone], analysis: Analysis) -> List<Suspect> {
  require tones.size == analysis.readings.size
  claim every found in result {
    any it in analysis.bearings { is_borne_out(found, it.tone.part, tones, analysis) }
  }

  claim every it in analysis.bearings {
    if it.has_a_peak() {
      any found in result { is_borne_out(found, it.tone.part, tones, analysis) }
    }
  }

  bearings_in(analysis).filter_map(part => suspect(part, tones, analysis))
}

fn suspect(part: Part, tones: [Tone], analysis: Analysis) -> Suspect? {
  require tones.size == analysis.readings.size
  claim if result is some(found) { is_borne_out(found, part, tones, analysis) }
  claim every it in analysis.bearings {
    if it.tone.part == part and it.has_a_peak() { result is not none }
  }

  var evidence = List<Evidence>()
  for at, it in analysis.bearings {
    invariant every item in evidence { is_evidence_of(item, part, tones, analysis) }
    invariant every done in 0..at {
      if analysis.bearings[done].tone.part == part and analysis.bearings[done].has_a_peak() {
        evidence.size > 0
      }
    }

    if it.tone.part != part { continue }
    if it.free is some(peak) {
      evidence.push(evidence_of(it.tone, it.window.frequency, peak, tones, analysis))
    }

    if it.train is some(peak) {
      evidence.push(evidence_of(it.tone, it.window.frequency, peak, tones, analysis))
    }
  }

  evidence.sort_by(item => -item.amplitude)
  Suspect.of(part, evidence)
}

fn evidence_of(
  tone: Tone,
  expected: Nanohertz,
  peak: BearingPeak,
  tones: [Tone],
  analysis: Analysis,
) -> Evidence {
  require tones.size == analysis.readings.size
  claim result.cause == tone.cause and lists_sharers(result.also, tone.part, peak, tones, analysis)

  Evidence.of(tone, expected, peak.vibration, also_from(tone.part, peak, tones, analysis))
}

// Whether one of the train's own tones can't be told from a bearing's peak.
pub spec fn is_beside_a_bearing(at: Int, analysis: Analysis) -> Bool {
  opaque
  any it in analysis.bearings {
    (it.free is some(peak) and bounds.is_near(analysis, at, peak.vibration))
      or (it.train is some(peak) and bounds.is_near(analysis, at, peak.vibration))
  }
}

// Returns the evidence of a shaft, gear or mesh at those of its tones that have no peak of their
// own, but can't be told from a bearing's.
pub fn evidence_beside(part: Part, tones: [Tone], analysis: Analysis) -> List<Evidence> {
  require tones.size == analysis.readings.size
  claim (result.size > 0) == any at, tone in tones {
    tone.part == part
      and analysis.readings[at] is not :peak(_, _)
      and is_beside_a_bearing(at, analysis)
  }

  claim every item in result { item.also.size > 0 }

  var evidence = List<Evidence>()
  for at, tone in tones {
    if tone.part != part or analysis.readings[at] is :peak(_, _) { continue }
    (bearing, peak) = strongest_beside(at, analysis) else continue
    var item = evidence_of(tone, analysis.frequencies[at], peak, tones, analysis)
    item.also.push_unique("{bearing}")
    evidence.push(item)
  }

  evidence.sorted_by(item => -item.amplitude)
}

fn strongest_beside(at: Int, analysis: Analysis) -> (Part, BearingPeak)? {
  claim (result is not none) == is_beside_a_bearing(at, analysis)

  var near = List<(Part, BearingPeak)>()
  for it in analysis.bearings {
    if it.free is some(peak) and analysis.is_near(at, peak.vibration) {
      near.push((it.tone.part, peak))
    }

    if it.train is some(peak) and analysis.is_near(at, peak.vibration) {
      near.push((it.tone.part, peak))
    }
  }

  near.max_by(((_, peak)) => peak.vibration.amplitude)
}

// Returns the other parts that a bearing's peak may be from.
pub fn also_from(part: Part, peak: BearingPeak, tones: [Tone], analysis: Analysis) -> List<Text> {
  require tones.size == analysis.readings.size
  claim lists_sharers(result, part, peak, tones, analysis)

  var names = List<Text>()
  add_others(edit names, part, train_parts_sharing(peak, tones, analysis))
  add_others(edit names, part, bearings_sharing(peak, analysis))
  add_others(edit names, part, gears_sharing(peak, analysis))
  names
}

// Adds the name of each of these parts but one, if it isn't there yet.
pub fn add_others(edit names: List<Text>, part: Part, parts: [Part]) {
  claim every name: Text {
    if (old names).has(name) { names.has(name) }
  }

  claim every other: Part {
    if parts.has(other) and other != part { names.has("{other}") }
  }

  claim every name in names {
    (old names).has(name) or any other in parts { other != part and name == "{other}" }
  }

  for other in parts {
    if other != part { names.push_unique("{other}") }
  }
}

fn train_parts_sharing(peak: BearingPeak, tones: [Tone], analysis: Analysis) -> List<Part> {
  require tones.size == analysis.readings.size
  claim every at, tone in tones {
    if is_shared_with(peak, at, analysis) { result.has(tone.part) }
  }

  var parts = List<Part>()
  for at, tone in tones {
    is_matched = peak.span is some(span) and span.has(at) and analysis.readings[at] is :peak(_, _)
    if is_matched or analysis.is_near(at, peak.vibration) { parts.push_unique(tone.part) }
  }

  parts
}

fn bearings_sharing(peak: BearingPeak, analysis: Analysis) -> List<Part> {
  claim every it in analysis.bearings {
    if it.window.reach.meets(peak.vibration.extent) { result.has(it.tone.part) }
  }

  var parts = List<Part>()
  for it in analysis.bearings {
    if it.window.may_share(peak.vibration) { parts.push_unique(it.tone.part) }
  }

  parts
}

fn gears_sharing(peak: BearingPeak, analysis: Analysis) -> List<Part> {
  claim every rows in analysis.sidebands {
    if rows.on_bearings.has(peak.vibration.frequency) { result.has(rows.gear) }
  }

  var gears = List<Part>()
  for rows in analysis.sidebands {
    if rows.on_bearings.has(peak.vibration.frequency) { gears.push(rows.gear) }
  }

  gears
}

// Whether a bearing's tone shares the peak of one of the train's own, or has a free peak which that
// one can't be told from.
pub spec fn shares(reading: BearingReading, at: Int, analysis: Analysis) -> Bool {
  analysis.readings.get(at) is some(:peak(peak, _))
    and (reading.window.reach.meets(peak.extent)
      or (reading.free is some(free) and bounds.is_near(analysis, at, free.vibration)))
}

// Returns the bearings that do.
pub fn sharing(at: Int, analysis: Analysis) -> List<Text> {
  claim every it in analysis.bearings {
    if shares(it, at, analysis) { result.has("{it.tone.part}") }
  }

  claim every name in result {
    any it in analysis.bearings { name == "{it.tone.part}" and shares(it, at, analysis) }
  }

  :peak(peak, _) = analysis.readings[at] else panic("it has a peak")
  var names = List<Text>()
  for it in analysis.bearings {
    is_beside = it.free is some(free) and analysis.is_near(at, free.vibration)
    if is_beside or it.window.may_share(peak) { names.push_unique("{it.tone.part}") }
  }

  names
}
