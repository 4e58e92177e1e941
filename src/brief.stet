// Boils a comparison's trends down to one line for the work list.
import ./trends { most_urgent_first, Trend }
import ./verdict { Verdict }

// Unless a part has risen, there's nothing to look at and no growth.
pub data Brief { gearbox: Text, verdict: Verdict, look_at: Text?, growth: F64?, counts: Counts }

// How many parts have each verdict.
pub data Counts { worse: Int, possibly_worse: Int, unknown: Int, steady: Int }

// `found` has a trend for each of the gearbox's parts.
pub fn Brief.of(gearbox: Str, found: [Trend]) -> Brief uses nothing {
  require not found.is_empty()

  // It goes by the trend that a full comparison sends first.
  spec leading = most_urgent_first(found)[0]
  spec has_risen = leading.verdict is :worse | :possibly_worse
  claim result.gearbox == gearbox and result.verdict == leading.verdict
  claim if has_risen {
    result.look_at is some(text)
      and text == look_at(leading)
      and identical(result.growth, leading.evidence.map(item => item.growth).max())
  } else {
    result.look_at is none and result.growth is none
  }

  claim result.counts.worse == found.count(trend => trend.verdict == :worse)
    and result.counts.possibly_worse == found.count(trend => trend.verdict == :possibly_worse)
    and result.counts.unknown == found.count(trend => trend.verdict == :unknown)
    and result.counts.steady == found.count(trend => trend.verdict == :steady)

  // A gearbox's line is never better news than one of its parts' trends.
  claim every trend in found {
    (if trend.verdict is :worse { result.verdict is :worse })
      and (if trend.verdict is :possibly_worse { result.verdict is :worse | :possibly_worse })
      and if trend.verdict is :unknown { result.verdict is not :steady }
  }

  // Nobody is sent to one part alone by a peak that may be another's.
  claim if result.look_at is some(text) {
    text.contains(leading.part) and every item in leading.evidence {
      every other in item.also { text.contains(other) }
    }
  }

  first = most_urgent_first(found)[0]
  counts = Counts {
    worse: found.count(trend => trend.verdict is :worse),
    possibly_worse: found.count(trend => trend.verdict is :possibly_worse),
    unknown: found.count(trend => trend.verdict is :unknown),
    steady: found.count(trend => trend.verdict is :steady),
  }

  if first.verdict is :unknown | :steady {
    return Brief { gearbox, verdict: first.verdict, look_at: none, growth: none, counts }
  }

  growth = first.evidence.map(item => item.growth).max()
  Brief { gearbox, verdict: first.verdict, look_at: look_at(first), growth, counts }
}

fn look_at(trend: Trend) -> Text {
  claim result.contains(trend.part) and every item in trend.evidence {
    every other in item.also { result.contains(other) }
  }

  parts_to_open(trend).join(" or ")
}

// Returns a trend's part, and then each other that one of its risen peaks may be from. A brief has
// no evidence to list those in, and a shared peak must never send anyone to one part alone.
fn parts_to_open(trend: Trend) -> List<Text> {
  claim result.size > 0 and result[0] == trend.part
  claim every item in trend.evidence {
    every other in item.also { result.has(other) }
  }

  claim every part in result {
    part == trend.part or any item in trend.evidence { item.also.has(part) }
  }

  var parts: List<Text> = [trend.part]
  for item in trend.evidence {
    for other in item.also { parts.push_unique(other) }
  }

  parts
}
