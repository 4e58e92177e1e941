// What a comparison says of each part, and the order that it says them in.
import json { Json }
import ./change { Rise }
import ./sensor
import ./series { Series }
import ./suspects { rounded }
import ./tones { Part, Tone }
import ./verdict { Track, Verdict, verdict_of }

pub data Trend is Json { part: Text, verdict: Verdict, evidence: List<Evidence> }

// A tone that rose, as the latest recording that shows the rise has it.
pub data Evidence {
  cause: Text,
  taken: Moment,
  amplitude: F64,
  baseline: F64,
  growth: F64,
  also: List<Text>,  // The other parts that this peak may be from.
}

pub fn Evidence.of(tone: Tone, taken: Moment, rise: Rise, take also: List<Text>) -> Evidence {
  Evidence {
    cause: tone.cause,
    taken,
    amplitude: rounded(rise.amplitude),
    baseline: rounded(rise.baseline),
    growth: rounded(rise.amplitude / rise.baseline, digits: 3),
    also,
  }
}

pub fn Trend.of(series: Series, part: Part, tracks: [Track], evidence: [Evidence]) -> Trend {
  claim result.part == "{part}"
  claim (result.verdict is :worse | :possibly_worse) == any track in tracks { track.shows_a_rise() }
  claim (result.verdict is :worse) == any track in tracks {
    every change in track.changes { change is :rose(_) }
  }

  claim (result.verdict is :steady)
    == ((every track in tracks { track.is_cleared() }) and not sensor.has_a_fault(series))

  Trend {
    part: "{part}",
    verdict: verdict_of(tracks, series),
    evidence: evidence.sorted_by(item => -item.growth),
  }
}

pub fn most_urgent_first(trends: [Trend]) -> List<Trend> {
  claim result.size == trends.size
  claim every trend in trends { Int(result[0].verdict) <= Int(trend.verdict) }

  // One key for both would put a trend last, whatever its verdict, if its growth were NaN.
  by_growth = trends.sorted_by(trend => -(trend.evidence.first()?.growth else 0.0))
  by_growth.sorted_by(trend => Int(trend.verdict))
}
