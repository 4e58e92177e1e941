// Boils a comparison's trends down to one line for the work list.
import ./trends { most_urgent_first, Trend, Verdict }

// Unless a part has risen, there's no growth.
pub data Brief { gearbox: Text, verdict: Verdict, growth: F64?, counts: Counts }

// How many parts have each verdict.
pub data Counts { worse: Int, possibly_worse: Int, unknown: Int, steady: Int }

// `found` has a trend for each of the gearbox's parts.
pub fn Brief.of(gearbox: Str, found: [Trend]) -> Brief uses nothing {
  require not found.is_empty()

  first = most_urgent_first(found)[0]
  counts = Counts {
    worse: found.count(trend => trend.verdict is :worse),
    possibly_worse: found.count(trend => trend.verdict is :possibly_worse),
    unknown: found.count(trend => trend.verdict is :unknown),
    steady: found.count(trend => trend.verdict is :steady),
  }

  if first.verdict is :unknown | :steady {
    return Brief { gearbox, verdict: first.verdict, growth: none, counts }
  }

  growth = first.evidence.map(item => item.growth).max()
  Brief { gearbox, verdict: first.verdict, growth, counts }
}
