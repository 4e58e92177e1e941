// Shares out the cores. Analysis runs on helper threads, so that connections are served meanwhile.
import cores
import server/listener { EndReason }
import server/slots

pub type Lane = quick

// Waits for a place in the lane, and computes `work` there.
pub fn run<R: Copy + Owned, E: Copy>(lane: Lane, work: pure fn() -> R fails E) -> R {
  // Neither call gives up unless the connection's task is canceled, as it is by a shutdown.
  some(some(answer)) = slots.run_when_free(
    lane.name,
    () => cores.count(),
    forever,
    () => cores.compute(work),
  ) else fail EndReason.aborted
  answer
}
