// Judges whether the recent recordings are of a running gearbox. One is never silent, and its
// meshes don't vanish, so a recording that's dead or has lost a mesh shows a faulty sensor or a
// wrong speed.
import ./analysis { Analysis, Reading }
import ./bounds
import ./change { baseline }
import ./growth { positions_that_heard }
import ./series { Series }

// A running mesh doesn't fall to under its baseline divided by this.
const vanishing_factor = 4.0

// Whether no recent recording is dead, or has lost a mesh that every earlier one had.
pub spec fn is_running(series: Series) -> Bool {
  opaque
  every now in series.recent() {
    not now.is_dead and every at, tone in series.tones {
      if tone.part is :mesh(_) and tone.is_main {
        any past in series.earlier() { not bounds.has_vanished_since(at, now, past) }
      }
    }
  }
}

pub fn has_a_fault(series: Series) -> Bool {
  claim result or is_running(series)

  // No fault is found without one of those two signs.
  claim result
    == ((any now in series.recent() { now.is_dead }) or any at, tone in series.tones {
      tone.part is :mesh(_) and tone.is_main and has_vanished(at, series.recent(), series.earlier())
    })

  (earlier, recent) = series.split()
  recent.any(now => now.is_dead) or any at, tone in series.tones {
    tone.part is :mesh(_) and tone.is_main and has_vanished(at, recent, earlier)
  }
}

// Whether a tone's baseline is a peak, and a recent recording that hears it has plainly lost that.
pub fn has_vanished(at: Int, recent: [Analysis], earlier: [Analysis]) -> Bool {
  claim if result {
    any now in recent {
      any past in earlier { bounds.has_vanished_since(at, now, past) }
    }
  }

  claim every now in recent {
    if earlier.size > 0 and every past in earlier { bounds.has_vanished_since(at, now, past) } {
      result
    }
  }

  heard = positions_that_heard(earlier, at)
  if heard.is_empty() { return false }
  was = baseline(heard.map(past => amplitude_or_threshold(earlier[past].readings[at])))
  earlier.any(past => past.readings[at] is :peak(peak, _) and peak.amplitude == was)
    and recent.any(now => is_far_under(was, now, at))
}

fn amplitude_or_threshold(reading: Reading) -> F64 {
  match reading {
    :peak(peak, _) => peak.amplitude
    :quiet(noise) => noise.threshold
    :unheard => panic("a baseline leaves out the recordings that didn't hear its tone")
  }
}

// A peak that may be too high has no `most`.
fn is_far_under(level: F64, now: Analysis, at: Int) -> Bool {
  match now.readings[at] {
    :peak(peak, _) => not now.is_too_low[at] and vanishing_factor * peak.most < level
    :quiet(noise) => vanishing_factor * noise.threshold < level
    :unheard => false
  }
}
