// Decides which tones a peak may have come from.
import ./spectrum { Nanohertz }

// The frequencies of a train's tones in one recording. Two that are no further apart than
// `resolution` can't be told apart.
pub data Scale { tones: List<Nanohertz>, resolution: Nanohertz } where tones.is_sorted()

// A range of frequencies, with both ends included. A peak's band holds the tones that fit it.
pub data Band { low: Int, high: Int }

pub fn Band.has(self, frequency: Int) -> Bool { @low <= frequency <= @high }

pub fn Band.at(frequency: Int) -> Band { Band { low: frequency, high: frequency } }

pub fn Band.meets(self, other: Band) -> Bool {
  claim result == not (other.high < @low or @high < other.low)

  @low <= other.high and other.low <= @high
}

pub spec fn Band.covers(self, other: Band) -> Bool { @low <= other.low and other.high <= @high }

// Returns the narrowest band that covers both.
pub fn Band.including(self, other: Band) -> Band {
  Band { low: min(@low, other.low), high: max(@high, other.high) }
}

pub fn Band.widened(self, margin: Int) -> Band { Band { low: @low - margin, high: @high + margin } }

// The tones at positions start..end of a Scale.
pub data Span { start: Size, end: Size } where start < end

pub fn Span.has(self, at: Int) -> Bool {
  claim result == (@start <= at and at < @end)

  @start <= at < @end
}

pub spec fn Span.covers(self, other: Span) -> Bool { @start <= other.start and other.end <= @end }

// Returns the shortest span that covers both.
pub fn Span.including(self, other: Span) -> Span {
  Span { start: min(@start, other.start), end: max(@end, other.end) }
}

pub spec fn Scale.are_too_close(self, a: Int, b: Int) -> Bool {
  0 <= a < @tones.size
    and 0 <= b < @tones.size
    and -@resolution <= @tones[a] - @tones[b] <= @resolution
}

// Returns the tones that fit the band, any that can't be told from one of those, and so on.
pub fn Scale.candidates(self, band: Band) -> Span? {
  claim (result is not none) == @tones.any(tone => band.low <= tone <= band.high)
  claim if result is some(span) {
    span.end <= @tones.size and every at, tone in @tones {
      if band.low <= tone <= band.high { span.has(at) }
    }
  }

  // Of two tones that are too close together, it's both or neither.
  claim if result is some(span) {
    every a in 0..@tones.size {
      every b in 0..@tones.size {
        if @are_too_close(a, b) { span.has(a) == span.has(b) }
      }
    }
  }

  // A tone that doesn't fit is only there if it's too close to the next one toward the band.
  claim if result is some(span) {
    every at in span.start..span.end {
      (if @tones[at] < band.low { @are_too_close(at, at + 1) })
        and (if @tones[at] > band.high { @are_too_close(at, at - 1) })
    }
  }

  first = try @tones.find_where(tone => band.has(tone))
  last = try @tones.find_last_where(tone => band.has(tone))
  var start = first, end = last + 1
  while start > 0 and @tones[start] - @tones[start - 1] <= @resolution { start -= 1 }

  while end < @tones.size and @tones[end] - @tones[end - 1] <= @resolution { end += 1 }

  Span { start, end }
}

// `peak` is a position among the bands, and `span` has every tone that it may have come from.
pub data Match { peak: Size, span: Span }

// Returns, for each tone, the first peak that it fits, or else the first that it's a candidate for.
pub fn Scale.match_tones(self, bands: [Band]) -> List<Match?> {
  claim result.size == @tones.size

  // If a tone gets a peak, so does any that's too close to it, and the peak is put down to both.
  claim every a in 0..@tones.size {
    every b in 0..@tones.size {
      if @are_too_close(a, b) and result[a] is some(found) {
        found.span.has(b) and result[b] is not none
      }
    }
  }

  // A tone that fits a peak always gets one.
  claim every at, tone in @tones {
    every band in bands {
      if band.low <= tone <= band.high { result[at] is not none }
    }
  }

  // So does every other candidate for that peak.
  claim every at in 0..@tones.size {
    every band in bands {
      if @candidates(band) is some(span) and span.has(at) { result[at] is not none }
    }
  }

  // A tone only gets a peak that it's a candidate for.
  claim every at, entry in result {
    if entry is some(found) {
      found.peak < bands.size
        and @candidates(bands[found.peak]) == found.span
        and found.span.has(at)
    }
  }

  spans = bands.map(band => @candidates(band))
  List.filled_by(@tones.size, at => match_tone(at, @tones[at], bands, spans))
}

fn match_tone(at: Int, tone: Nanohertz, bands: [Band], spans: [Span?]) -> Match? {
  require spans.size == bands.size
  claim (result is not none) == any entry in spans { entry is some(span) and span.has(at) }
  claim if result is some(found) {
    found.peak < spans.size and spans[found.peak] == found.span and found.span.has(at)
  }

  var nearby: Match? = none
  for peak, entry in spans {
    if entry is some(span) and span.has(at) {
      if bands[peak].has(tone) { return Match { peak, span } }
      if nearby is none { nearby = Match { peak, span } }
    }
  }

  nearby
}
