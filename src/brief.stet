// Boils a comparison's trends down to one line for the work list.
import ./trends { most_urgent_first, Trend, Verdict }

// Unless a part has risen, there's nothing to look at and no growth.
pub data Brief { gearbox: Text, verdict: Verdict, look_at: Text?, growth: F64?, counts: Counts }

// How many parts have each verdict.
pub data Counts { worse: Int, possibly_worse: Int, unknown: Int, steady: Int }

// `found` has a trend for each of the gearbox's parts.
pub fn Brief.of(gearbox: Str, found: [Trend]) -> Brief uses nothing {
  require not found.is_empty()

  first = most_urgent_first(found)[0]
  counts = Counts {
    worse: found.count(trend => trend.verdict is :worse),
    possibly_worse: found.count(trend => trend.verdict is :possibly_worse),
    unknown: found.count(trend => trend.verdict is :unknown),
    steady: found.count(trend => trend.verdict is :steady),
  }

  if first.verdict is :unknown | :steady {
    return Brief { gearbox, verdict: first.verdict, look_at: none, growth: none, counts }
  }

  growth = first.evidence.map(item => item.growth).max()
  Brief {
    gearbox,
    verdict: first.verdict,
    look_at: parts_to_open(first).join(" or "),
    growth,
    counts,
  }
}

// Returns a trend's part, and then each other that one of its risen peaks may be from. A brief has
// no evidence to list those in, and a shared peak must never send anyone to one part alone.
fn parts_to_open(trend: Trend) -> List<Text> {
  var parts: List<Text> = [trend.part]
  for item in trend.evidence {
    for other in item.also { parts.push_unique(other) }
  }

  parts
}
