// Gathers the peaks that a moving speed has made of each vibration.
import ./matching { Band, Span }
import ./movement { band_of, fastest_swing, is_broad, leeway, Placed, Survey, swing_step }
import ./spectrum { Nanohertz, Peak }
import ./tones { parts_of, Tone }

// `band` holds the tones that fit any of its peaks. A moving speed can hide some of a vibration, or
// mix a neighbor into it, so trends rely only on its being from `least` to `most`.
pub data Vibration {
  frequency: Nanohertz,
  band: Band,
  extent: Band,  // From its lowest peak to its highest.
  amplitude: F64,
  least: F64,
  most: F64,
  tallest: F64,       // The height of its highest peak.
  summit: Nanohertz,  // Where that is.
  noise: F64,
  // Its tone's own vibration may be a weaker peak, or out of hearing.
  may_be_another: Bool = false,
  // Another recording of a comparison shows that it stayed put when the speed changed.
  is_hum: Bool = false,
}

// A neighbor's side peaks may have added to a vibration, or canceled some of it.
pub fn Vibration.allowing_for(self, spill: F64) -> Vibration {
  least = max(@least.powi(2) - spill.powi(2), 0.0).sqrt()
  Vibration { ..self, least, most: @most.hypot(spill) }
}

// Near half the sample rate, a vibration's mirror image can double it or cancel it, and whatever
// goes beyond is filtered out.
pub fn Vibration.allowing_for_its_mirror(self) -> Vibration {
  Vibration { ..self, least: @least / 2.0, most: F64.infinity() }
}

// Adds up peaks, and counts each once however many tones have it.
pub data Total { counted: Map<Nanohertz, F64> = Map() }

// A tone that only shares a smear's peak is given its height, and one that fits it all of it.
pub fn Total.add(edit self, peak: Vibration) {
  @counted[peak.frequency] = max(@counted.get(peak.frequency) else 0.0, peak.most)
}

pub fn Total.most(self) -> F64 { @counted.values().sum() }

pub fn lone(piece: Placed) -> Vibration {
  Peak { frequency, amplitude, noise, .. } = piece.peak
  Vibration {
    frequency,
    band: piece.band,
    extent: Band.at(frequency),
    amplitude,
    least: amplitude,
    most: amplitude,
    tallest: amplitude,
    summit: frequency,
    noise,
  }
}

// However a vibration's frequency moves, its power stays the same.
pub fn joined(pieces: [Placed]) -> Vibration {
  require not pieces.is_empty()

  (first, last) = (pieces[0], pieces[pieces.size - 1])
  highest = pieces.max_by(it => it.peak.amplitude) else panic("there's a piece")
  power = pieces.sum(it => it.peak.power)
  rise = pieces.sum(it => F64(it.peak.frequency - first.peak.frequency) * it.peak.power) / power
  amplitude = power.sqrt()

  // A sharp peak's height is the surer measure, since noise adds to all that's under it.
  sure = pieces.sum(it => if is_broad(it.peak) {
    it.peak.power
  } else {
    min(it.peak.power, it.peak.amplitude.powi(2))
  })

  Vibration {
    frequency: first.peak.frequency + (rise.round().to_int() else panic("a peak has power")),
    band: Band { low: first.band.low, high: last.band.high },
    extent: Band { low: first.peak.frequency, high: last.peak.frequency },
    amplitude,
    least: sure.sqrt(),
    most: amplitude,
    tallest: highest.peak.amplitude,
    summit: highest.peak.frequency,
    noise: pieces.map(it => it.peak.noise).min() else panic("there's a piece"),
  }
}

// A vibration that the speed carried no further than `reach` from `expected`. Its side peaks seem
// to be at most `step` apart.
pub data Swing { expected: Nanohertz, reach: Int, step: Nanohertz, whole: Vibration }

pub fn Swing.of(whole: Vibration, expected: Nanohertz, reach: Int, resolution: Nanohertz) -> Swing {
  Swing { expected, reach, step: swing_step(resolution), whole }
}

// Takes all the peaks that a frequency fits as one vibration.
fn swing_at(survey: Survey, expected: Nanohertz) -> Swing? {
  pieces = survey.fitting_frequency(expected)
  seen = try pieces.map(it => (it.peak.frequency - expected).abs()).max()
  reach = min(leeway(expected, survey.tolerance), seen + fastest_swing)
  Swing.of(joined(pieces), expected, reach, survey.scale.resolution)
}

data Source { tone: Int, swing: Swing }

// A swing of the speed adds a side peak at each multiple of its rate, and the nth has the height of
// a Bessel function. This is Kapteyn's bound on the one at `frequency`, with room for an uneven
// swing, and for its adding to another vibration there or canceling it.
pub fn Swing.spill(self, frequency: Nanohertz) -> F64 {
  distance = (frequency - @expected).abs()
  if distance <= @reach { return @whole.amplitude }
  ratio = F64(@reach) / F64(distance)
  root = (1.0 - ratio * ratio).sqrt()
  steps = max((frequency - @whole.frequency).abs().ceil_div(@step), 1)
  @whole.amplitude * ratio * (ratio * root.exp() / (1.0 + root)).powi(steps - 1)
}

// Whether `found` could be just this one's side peaks.
pub fn Swing.may_have_thrown(self, found: Vibration) -> Bool {
  @spill(found.summit) >= found.amplitude
}

// The same, of what vibrates at `expected`.
pub fn may_have_thrown(survey: Survey, expected: Nanohertz, found: Vibration) -> Bool {
  swing_at(survey, expected) is some(swing) and swing.may_have_thrown(found)
}

pub type Gathering {
  pub readonly survey: read Survey,
  tones: [Tone],
  sources: List<Source>,     // There are none at an even speed.
  thrown: List<F64>,         // For each tone, the power that a swing threw beyond its tolerance.
  thrown_over: List<Band?>,  // And where that fell.
  // The peaks that fit no tone, and weren't thrown from one, lowest first.
  pub readonly free_pieces: List<Placed>,
}

pub fn Gathering.of(survey: Survey, tones: [Tone]) -> Gathering {
  var sources = List<Source>()
  for at in 0..tones.size {
    if survey.movement is not :even and swing_at(survey, survey.scale.tones[at]) is some(swing) {
      sources.push(Source { tone: at, swing })
    }
  }

  var thrown = List.filled(tones.size, 0.0), free_pieces = List<Placed>()
  var thrown_over = List<Band?>.filled(tones.size, none)
  for placed in survey.placed {
    if placed.span is not none { continue }
    peak = placed.peak
    likeliest = sources.max_by(source => source.swing.spill(peak.frequency))
    if survey.movement is :moved
        and likeliest is some(source)
        and source.swing.spill(peak.frequency) >= peak.amplitude {
      thrown[source.tone] += peak.power
      place = Band.at(peak.frequency)
      thrown_over[source.tone] = place.including(thrown_over[source.tone] else place)
    } else {
      free_pieces.push(placed)
    }
  }

  Gathering { survey, tones, sources, thrown, thrown_over, free_pieces }
}

// Returns a tone's vibration if it has a peak, and all the tones that it may be from.
pub fn Gathering.vibration(self, at: Int) -> (Vibration, Span)? {
  // Gathering neither loses a match nor makes one up, and keeps every tone that shared it.
  claim (result is none) == (@survey.matches[at] is none)
  claim if result is some((_, span)) {
    @survey.matches[at]?.span is some(matched) and span.covers(matched)
  }

  // When several peaks are added up, the sum is put down to the tones of them all.
  claim if result is some((_, span)) and @survey.movement is :moved and @survey.can_smear(at) {
    every piece in @survey.fitting(at) { piece.span is some(matched) and span.covers(matched) }
  }

  strongest = try @survey.matches[at]
  pieces = @survey.fitting(at)
  if pieces.is_empty() or not @survey.can_smear(at) {
    return @allow_for_spill(
      at,
      @reaching_thrown(at, lone(strongest)),
      lone(strongest),
      strongest.tones(),
    )
  }

  power = pieces.sum(it => it.peak.power) + @thrown[at]
  leftover = @survey.leftover(at)
  most = max((power + leftover.most()).sqrt(), strongest.peak.amplitude)
  if not @survey.is_spread(at) {
    alone = Vibration { ..lone(strongest), most }
    return @allow_for_spill(at, alone, alone, strongest.tones())
  }

  amplitude = (power + leftover.least()).sqrt()
  found = @reaching_thrown(at, Vibration { ..joined(pieces), amplitude, most })
  var span = strongest.tones()
  for piece in pieces { span = span.including(piece.tones()) }

  // A piece says nothing of this tone if the movement may have carried another part into it.
  kin = @kin(at)
  own = pieces.filter(it => kin.start <= it.tones().start and it.tones().end <= kin.end)
  if own.is_empty() { return (Vibration { ..found, least: 0.0 }, span) }
  @allow_for_spill(at, found, joined(own), span)
}

fn Gathering.reaching_thrown(self, at: Int, found: Vibration) -> Vibration {
  Vibration { ..found, extent: found.extent.including(@thrown_over[at] else found.extent) }
}

// Returns the most that the swings of the train's own tones could have thrown to a frequency.
pub fn Gathering.spill_at(self, frequency: Nanohertz) -> F64 {
  var from_below = 0.0, from_above = 0.0
  for source in @sources {
    if source.swing.whole.frequency < frequency {
      from_below = max(from_below, source.swing.spill(frequency))
    } else {
      from_above = max(from_above, source.swing.spill(frequency))
    }
  }

  from_below + from_above
}

// `own` is the part of what was found that fits only this tone's kin. It may still hold the side
// peaks of a neighbor, and if they could be all of it, the neighbor is named too.
fn Gathering.allow_for_spill(
  self,
  at: Int,
  found: Vibration,
  own: Vibration,
  span: Span,
) -> (Vibration, Span) {
  claim result.1.covers(span)

  if @survey.movement is :even { return (found, span) }
  kin = @kin(at)
  var from_below = 0.0, from_above = 0.0, start = span.start, end = span.end
  for source in @sources {
    // It's in `found`.
    if kin.has(source.tone) and found.band.has(source.swing.expected) { continue }
    spilled = source.swing.spill(own.frequency)

    // Side peaks from both sides have a mean frequency that's far from either's source.
    worst = max(spilled, source.swing.spill(own.summit))
    if source.swing.whole.frequency < own.frequency {
      from_below = max(from_below, worst)
    } else {
      from_above = max(from_above, worst)
    }

    if @survey.movement is :moved and spilled >= own.amplitude {
      start = min(start, source.tone)
      end = max(end, source.tone + 1)
    }
  }

  (
    Vibration { ..found, least: own.least }.allowing_for(from_below + from_above),
    Span { start, end },
  )
}

// Returns the tones around this one whose parts would share its peak even at the exact speed.
fn Gathering.kin(self, at: Int) -> Span {
  scale = @survey.scale
  band = band_of(scale.tones[at], scale.resolution, @survey.tolerance)
  shared = scale.candidates(band) else panic("a tone fits its own frequency")
  parts = parts_of(@tones[shared.start..shared.end])
  var start = shared.start, end = shared.end
  while start > 0 and parts.has(@tones[start - 1].part) { start -= 1 }

  while end < @tones.size and parts.has(@tones[end].part) { end += 1 }

  Span { start, end }
}

// A vibration that none of the train's own tones accounts for. `pieces` has its positions among the
// free pieces.
pub data Free { whole: Vibration, pieces: Span }

// Returns all of those, lowest first.
pub fn Gathering.free(self) -> List<Free> {
  var found = List<Free>(), start = 0
  for at, piece in @free_pieces {
    reach = piece.peak.frequency + leeway(piece.peak.frequency, @survey.tolerance)
    if @free_pieces.get(at + 1) is some(next) and next.peak.frequency <= reach { continue }
    pieces = Span { start, end: at + 1 }
    run = @free_pieces[start..at + 1]
    start = at + 1

    // A bearing's tone moves with the speed too, and may be the only one that shows it.
    if @survey.movement is :moved or (run.size > 1 and run.any(it => is_broad(it.peak))) {
      found.push(Free { whole: joined(run), pieces })
    } else {
      for one in pieces.start..pieces.end {
        found.push(Free {
          whole: lone(@free_pieces[one]),
          pieces: Span { start: one, end: one + 1 },
        })
      }
    }
  }

  found
}
