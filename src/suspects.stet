// Turns a recording's readings into the parts to suspect, each with its evidence.
import json { Json }
import ./analysis { Analysis, too_slow_parts }
import ./bearing_suspects { is_beside_a_bearing, is_borne_out, shares }
import ./matching { Span }
import ./spectrum { Nanohertz }
import ./tones { Part, parts_of, Tone }
import ./vibrations { Vibration }

pub data Suspect is Json {
  part: Text,
  amplitude: F64,   // Of its strongest peak.
  ambiguous: Bool,  // Whether all of its peaks may be other parts' instead.
  evidence: List<Evidence>,
}

pub data Evidence {
  cause: Text,
  expected_hz: F64,
  peak_hz: F64,
  amplitude: F64,
  noise: F64,
  also: List<Text>,  // The other parts that this peak may be from.
}

// Returns none if there's no evidence.
pub fn Suspect.of(part: Part, take evidence: List<Evidence>) -> Suspect? {
  claim (result is none) == ((old evidence).size == 0)
  claim if result is some(found) {
    found.part == "{part}"
      and identical(found.evidence, old evidence)
      and found.ambiguous == every item in found.evidence { item.also.size > 0 }
  }

  amplitude = (try evidence.first()).amplitude
  ambiguous = evidence.all(item => not item.also.is_empty())
  Suspect { part: "{part}", amplitude, ambiguous, evidence }
}

pub fn Evidence.of(
  tone: Tone,
  expected: Nanohertz,
  peak: Vibration,
  take also: List<Text>,
) -> Evidence {
  Evidence {
    cause: tone.cause,
    expected_hz: rounded_hertz(expected),
    peak_hz: rounded_hertz(peak.frequency),
    amplitude: rounded(peak.amplitude),
    noise: rounded(peak.noise),
    also,
  }
}

// Returns each part that has a peak, strongest first. But a part that's too slow may owe its peak
// to the sensor's drift, so those come after the rest.
pub fn find(tones: [Tone], analysis: Analysis) -> List<Suspect> uses nothing {
  require tones.size == analysis.readings.size

  // No part is named without a peak.
  claim every found in result {
    is_a_bearing(found, tones, analysis) or any at, tone in tones {
      found.part == "{tone.part}" and has_or_shares_a_peak(analysis, at)
    }
  }

  // A bearing that has a peak is named, and so is any part that can't be told from that peak.
  claim every it in analysis.bearings {
    if it.has_a_peak() {
      any found in result { is_borne_out(found, it.tone.part, tones, analysis) }
    }
  }

  claim every at, tone in tones {
    if is_beside_a_bearing(at, analysis) {
      any found in result { found.part == "{tone.part}" }
    }
  }

  // A part that has a peak is named, and its evidence lists every other that may share that peak.
  claim every at, tone in tones {
    if analysis.readings[at] is :peak(_, _) {
      any found in result {
        found.part == "{tone.part}"
          and any item in found.evidence { names_neighbors(item, tones, analysis, at) }
      }
    }
  }

  // Of two parts that the recording can't tell apart, both are named.
  claim every at in 0..tones.size {
    every other, neighbor in tones {
      if analysis.readings[at] is :peak(_, _) and analysis.are_too_close(at, other) {
        any found in result { found.part == "{neighbor.part}" }
      }
    }
  }

  // Nobody is sent to one part for certain, unless it has a peak that no other part may share.
  claim every found in result {
    if not found.ambiguous {
      is_a_bearing(found, tones, analysis) or any at, tone in tones {
        found.part == "{tone.part}" and has_own_peak(tones, analysis, at)
      }
    }
  }

  too_slow = (too_slow_parts(tones, analysis.is_too_low) + bearing_suspects.too_slow(analysis)).map(
    it => "{it}"
  )
  named = train_suspects(tones, analysis) + bearing_suspects.find(tones, analysis)
  named.sorted_by(found => (too_slow.has(found.part), -found.amplitude))
}

// Whether a suspect is a bearing, whose peaks bear out its evidence and whether it's ambiguous.
pub spec fn is_a_bearing(found: Suspect, tones: [Tone], analysis: Analysis) -> Bool {
  any it in analysis.bearings { is_borne_out(found, it.tone.part, tones, analysis) }
}

pub spec fn has_or_shares_a_peak(analysis: Analysis, at: Int) -> Bool {
  analysis.readings.get(at) is some(:peak(_, _)) or is_beside_a_bearing(at, analysis)
}

// Whether another tone is too close to this one, or was matched or gathered into its peak.
pub spec fn may_share(analysis: Analysis, at: Int, other: Int) -> Bool {
  analysis.are_too_close(at, other)
    or (analysis.readings.get(at) is some(:peak(_, span))
      and span.has(other)
      and analysis.readings.get(other) is some(:peak(_, _)))
}

// Whether `also` has every other part that may share a tone's peak, or has that peak in a row of
// its sidebands.
pub spec fn lists_sharers(also: [Text], tones: [Tone], analysis: Analysis, at: Int) -> Bool {
  tones.get(at) is some(tone)
    and (every other, neighbor in tones {
      if may_share(analysis, at, other) and neighbor.part != tone.part {
        also.has("{neighbor.part}")
      }
    })
    and (every it in analysis.bearings {
      if shares(it, at, analysis) { also.has("{it.tone.part}") }
    })
    and every rows in analysis.sidebands {
      if rows.fall_on.get(at) == true and rows.gear != tone.part { also.has("{rows.gear}") }
    }
}

// Whether the evidence is for this tone, and lists every other part that may share its peak.
pub spec fn names_neighbors(item: Evidence, tones: [Tone], analysis: Analysis, at: Int) -> Bool {
  opaque
  tones.get(at)?.cause == item.cause and lists_sharers(item.also, tones, analysis, at)
}

pub spec fn has_own_peak(tones: [Tone], analysis: Analysis, at: Int) -> Bool {
  opaque
  analysis.readings.get(at) is some(:peak(_, _))
    and tones.get(at) is some(tone)
    and (every other, neighbor in tones {
      if may_share(analysis, at, other) { neighbor.part == tone.part }
    })
    and (every it in analysis.bearings { not shares(it, at, analysis) })
    and every rows in analysis.sidebands {
      if rows.fall_on.get(at) == true { rows.gear == tone.part }
    }
}

fn train_suspects(tones: [Tone], analysis: Analysis) -> List<Suspect> {
  require tones.size == analysis.readings.size
  claim every found in result {
    any at, tone in tones {
      found.part == "{tone.part}" and has_or_shares_a_peak(analysis, at)
    }
  }

  claim every at, tone in tones {
    if has_or_shares_a_peak(analysis, at) {
      any found in result { found.part == "{tone.part}" }
    }
  }

  claim every at, tone in tones {
    if analysis.readings[at] is :peak(_, _) {
      any found in result {
        found.part == "{tone.part}"
          and any item in found.evidence { names_neighbors(item, tones, analysis, at) }
      }
    }
  }

  claim every found in result {
    if not found.ambiguous {
      any at, tone in tones {
        found.part == "{tone.part}" and has_own_peak(tones, analysis, at)
      }
    }
  }

  parts_of(tones).filter_map(part => suspect(part, tones, analysis))
}

fn suspect(part: Part, tones: [Tone], analysis: Analysis) -> Suspect? {
  require tones.size == analysis.readings.size
  claim (result is not none)
    == any at, tone in tones { tone.part == part and has_or_shares_a_peak(analysis, at) }
  claim if result is some(found) { found.part == "{part}" }
  claim if result is some(found) {
    every at, tone in tones {
      if tone.part == part and analysis.readings[at] is :peak(_, _) {
        any item in found.evidence { names_neighbors(item, tones, analysis, at) }
      }
    }
  }

  claim if result is some(found) and not found.ambiguous {
    any at, tone in tones { tone.part == part and has_own_peak(tones, analysis, at) }
  }

  var evidence = List<Evidence>()
  for at, tone in tones {
    invariant every done in 0..at {
      if tones[done].part == part and analysis.readings[done] is :peak(_, _) {
        any item in evidence { names_neighbors(item, tones, analysis, done) }
      }
    }

    invariant every item in evidence {
      any done in 0..at {
        tones[done].part == part
          and analysis.readings[done] is :peak(_, _)
          and (item.also.size > 0 or has_own_peak(tones, analysis, done))
      }
    }

    if tone.part != part { continue }
    :peak(peak, _) = analysis.readings[at] else continue
    evidence.push(Evidence.of(tone, analysis.frequencies[at], peak, also_from(at, tones, analysis)))
  }

  // A bearing's peak comes last, so that it doesn't change the amplitude of a part that has its
  // own.
  evidence.sort_by(item => -item.amplitude)
  Suspect.of(part, evidence + bearing_suspects.evidence_beside(part, tones, analysis))
}

// Returns the other parts that a tone's peak may be from.
pub fn also_from(at: Int, tones: [Tone], analysis: Analysis) -> List<Text> {
  require tones.size == analysis.readings.size
  claim lists_sharers(result, tones, analysis, at)

  // No part is listed without a reason.
  claim every name in result {
    (any other, neighbor in tones {
      name == "{neighbor.part}"
        and neighbor.part != tones[at].part
        and may_share(analysis, at, other)
    })
      or (any it in analysis.bearings { name == "{it.tone.part}" and shares(it, at, analysis) })
      or any rows in analysis.sidebands {
        name == "{rows.gear}" and rows.gear != tones[at].part and rows.fall_on[at]
      }
  }

  :peak(_, span) = analysis.readings[at] else panic("it has a peak")
  part = tones[at].part
  gears = analysis.sidebands.filter(rows => rows.fall_on[at]).map(rows => rows.gear)
  var names = other_parts(part, tones, analysis, span) + bearing_suspects.sharing(at, analysis)
  prove every other, neighbor in tones {
    if may_share(analysis, at, other) and neighbor.part != part { names.has("{neighbor.part}") }
  }

  bearing_suspects.add_others(edit names, part, gears)
  names
}

// A span can pass over silent tones, to reach a neighbor whose side peak this may be.
fn other_parts(part: Part, tones: [Tone], analysis: Analysis, span: Span) -> List<Text> {
  require tones.size == analysis.readings.size, span.end <= tones.size
  claim every at in span.start..span.end {
    if tones[at].part != part and analysis.readings[at] is :peak(_, _) {
      result.has("{tones[at].part}")
    }
  }

  claim every name in result {
    any at in span.start..span.end {
      name == "{tones[at].part}" and tones[at].part != part and analysis.readings[at] is :peak(_, _)
    }
  }

  var others = List<Part>()
  for at in span.start..span.end {
    invariant every done in span.start..at {
      if tones[done].part != part and analysis.readings[done] is :peak(_, _) {
        others.has(tones[done].part)
      }
    }

    invariant every other in others {
      other != part and any done in span.start..at {
        tones[done].part == other and analysis.readings[done] is :peak(_, _)
      }
    }

    if tones[at].part != part and analysis.readings[at] is :peak(_, _) {
      others.push_unique(tones[at].part)
    }
  }

  others.map(other => "{other}")
}

// Returns the parts that are too slow, and those whose silence means nothing because the recording
// couldn't hear a main tone.
pub fn unheard_parts(tones: [Tone], analysis: Analysis) -> List<Part> {
  require tones.size == analysis.readings.size
  claim every part: Part {
    result.has(part)
      == ((any at, tone in tones {
        tone.part == part
          and tone.is_main
          and (analysis.is_too_low[at] or analysis.readings[at] is :unheard)
      })
        or any it in analysis.bearings {
          it.tone.part == part
            and it.tone.is_main
            and (it.is_too_low or (it.noise is none and it.free is none and it.train is none))
        })
  }

  var parts = List<Part>()
  for at, tone in tones {
    is_unheard = analysis.is_too_low[at] or analysis.readings[at] is :unheard
    if tone.is_main and is_unheard { parts.push_unique(tone.part) }
  }

  for it in analysis.bearings {
    if it.tone.is_main and (it.is_too_low or it.is_unheard()) { parts.push_unique(it.tone.part) }
  }

  parts
}

pub fn rounded_hertz(frequency: Nanohertz) -> F64 {
  rounded(spectrum.in_hertz(frequency), digits: 7)
}

// Rounds to significant digits, since the samples' unit can be of any size.
pub fn rounded(value: F64, digits: Int = 4) -> F64 {
  if value == 0.0 { return value }
  places = F64(digits - 1) - value.log10().floor()
  scale = 10.0.pow(places.abs())
  if places > 0.0 { (value * scale).round() / scale } else { (value / scale).round() * scale }
}
