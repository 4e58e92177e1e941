import sim
import tasks

// Queues five one-minute jobs for each core in one lane, and returns how long a job that
// arrives just after them takes to start in another.
fn wait_behind_backlog(crowded: Lane, own: Lane) -> Duration {
  sim.set_max_delay(0ms)
  (waited, _) = tasks.all(
    () => {
      _ = tasks.sleep(1s)
      arrived = Clock.monotonic()
      take_turn(own, () => Clock.monotonic() - arrived)
    },
    () => tasks.map_index(5 * cores.count(), _ => take_turn(crowded, () => tasks.sleep(1m))),
  )

  waited
}

test "a check overtakes any backlog of comparisons, and a flood of checks doesn't starve those" {
  expect wait_behind_backlog(:long, :quick) == 0s
  expect wait_behind_backlog(:quick, :long) == 0s
}

test "work in one lane waits its turn" {
  lane = each(Lane.all)
  expect wait_behind_backlog(lane, lane) > 1m
}
