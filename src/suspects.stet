// Turns a recording's readings into the parts to suspect, each with its evidence.
import json { Json }
import ./analysis { Analysis }
import ./matching { Span }
import ./spectrum { Nanohertz }
import ./tones { Part, parts_of, Tone }

pub data Suspect is Json {
  part: Text,
  amplitude: F64,   // Of its strongest peak.
  ambiguous: Bool,  // Whether all of its peaks may be other parts' instead.
  evidence: List<Evidence>,
}

pub data Evidence {
  cause: Text,
  expected_hz: F64,
  peak_hz: F64,
  amplitude: F64,
  noise: F64,
  also: List<Text>,  // The other parts that this peak may be from.
}

// Returns each part that has a peak, strongest first.
pub fn find(tones: [Tone], analysis: Analysis) -> List<Suspect> uses nothing {
  parts_of(tones)
    .filter_map(part => suspect(part, tones, analysis))
    .sorted_by(found => -found.amplitude)
}

fn suspect(part: Part, tones: [Tone], analysis: Analysis) -> Suspect? {
  var evidence = List<Evidence>()
  for at, tone in tones {
    if tone.part != part { continue }
    :peak(peak, span) = analysis.readings[at] else continue
    evidence.push(Evidence {
      cause: tone.cause,
      expected_hz: rounded_hertz(analysis.frequencies[at]),
      peak_hz: rounded_hertz(peak.frequency),
      amplitude: rounded(peak.amplitude),
      noise: rounded(peak.noise),
      also: other_parts(part, tones, analysis, span),
    })
  }

  evidence.sort_by(item => -item.amplitude)
  amplitude = (try evidence.first()).amplitude
  ambiguous = evidence.all(item => not item.also.is_empty())
  Suspect { part: "{part}", amplitude, ambiguous, evidence }
}

// A span can pass over silent tones, to reach a neighbor whose side peak this may be.
pub fn other_parts(part: Part, tones: [Tone], analysis: Analysis, span: Span) -> List<Text> {
  var others = List<Part>()
  for at in span.start..span.end {
    if tones[at].part != part and analysis.readings[at] is :peak(_, _) {
      others.push_unique(tones[at].part)
    }
  }

  others.map(other => "{other}")
}

// Returns the parts whose silence means nothing, because the recording couldn't hear a main tone.
pub fn unheard_parts(tones: [Tone], analysis: Analysis) -> List<Part> {
  var parts = List<Part>()
  for at, tone in tones {
    if tone.is_main and analysis.readings[at] is :unheard { parts.push_unique(tone.part) }
  }

  parts
}

pub fn rounded_hertz(frequency: Nanohertz) -> F64 {
  rounded(spectrum.in_hertz(frequency), digits: 7)
}

// Rounds to significant digits, since the samples' unit can be of any size.
pub fn rounded(value: F64, digits: Int = 4) -> F64 {
  if value == 0.0 { return value }
  places = F64(digits - 1) - value.log10().floor()
  scale = 10.0.pow(places.abs())
  if places > 0.0 { (value * scale).round() / scale } else { (value / scale).round() * scale }
}
