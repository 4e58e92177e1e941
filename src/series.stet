// The recordings that a comparison goes through, to find which parts are getting worse.
import ./analysis { Analysis }
import ./bearing_suspects { bearings_in }
import ./bearing_trends
import ./hums { Hums, Search }
import ./tones { Part, parts_of, Tone }
import ./train_trends
import ./trends { Trend }

// How many of the latest recordings are each compared with all those before them.
const max_recent = 3

// Recordings of one gearbox, oldest first. A hum that passed for a part's peak could clear that
// part, so only `Series.of` makes one, and it always looks for them.
pub type Series {
  pub readonly tones: List<Tone>,
  pub readonly times: List<Moment>,
  pub readonly analyses: List<Analysis>,
}
  where 2 <= times.size
    and times.size == analyses.size
    and analyses.all(it => it.readings.size == tones.size)
    and analyses.all(it => it.bearings.size == analyses[0].bearings.size)

// The search for hums is slow, so `run` says where to run it. Only the search goes there, since a
// helper thread would have to hand back a copy of all the analyses.
pub fn Series.of<E>(
  tones: [Tone],
  take times: List<Moment>,
  take analyses: List<Analysis>,
  run: fn(Search) -> Hums fails E,
) -> Series {
  hums = run(Search { all: analyses, earlier_count: earlier_count(analyses.size) })
  for hum in hums.found { analyses[hum.recording].mark_as_hum(hum.place) }
  Series { tones: copy tones, times, analyses }
}

// Returns every part, with the bearings last.
pub fn Series.parts(self) -> List<Part> { parts_of(@tones) + bearings_in(@analyses[0]) }

pub fn Series.trend_of(self, part: Part) -> Trend uses nothing {
  claim if part is :bearing(_) {
    identical(result, bearing_trends.trend_of(self, part))
  } else {
    identical(result, train_trends.trend_of(self, part))
  }

  if part is :bearing(_) {
    bearing_trends.trend_of(self, part)
  } else {
    train_trends.trend_of(self, part)
  }
}

fn earlier_count(size: Size) -> Int { size - min(max_recent, size / 2) }

// Returns the earlier recordings, and the recent ones.
pub fn Series.split(self) -> ([Analysis], [Analysis]) {
  (@analyses[..earlier_count(@analyses.size)], @analyses[earlier_count(@analyses.size)..])
}

// The latest three recordings are recent, but never over half.
pub spec fn Series.recent(self) -> [Analysis] { @analyses[@earlier().size..] }

pub spec fn Series.earlier(self) -> [Analysis] {
  @analyses[..@analyses.size - min(3, @analyses.size / 2)]
}

pub spec fn Series.latest(self) -> Analysis { @analyses[@analyses.size - 1] }
