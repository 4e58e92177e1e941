// Shares out the cores. Analysis runs on helper threads, so that connections are served meanwhile.
import cores
import server/listener { EndReason }
import server/slots

// Checks and comparisons queue separately, so neither waits for a place that the other holds.
pub type Lane = quick | long

// Comparisons leave half of the cores free for checks.
fn Lane.width(self) -> Int {
  match self {
    :quick => cores.count()
    :long => max(cores.count() / 2, 1)
  }
}

// Waits for a place in the lane, and holds it during `work`. Like `compute`, it only gives up if
// the connection's task is canceled, as it is by a shutdown.
pub fn take_turn<R: Owned, E>(lane: Lane, work: fn() -> R fails E) -> R {
  slots.run_when_free(lane.name, () => lane.width(), forever, work) else fail EndReason.aborted
}

pub fn compute<R: Copy + Owned, E: Copy>(work: pure fn() -> R fails E) -> R {
  cores.compute(work) else fail EndReason.aborted
}
