// The long call, which analyzes a gearbox's saved recordings afresh and compares them. It takes a
// turn for each step and sends between turns, so a slow client never holds a place in the lane.
import server/listener { Connection, EndReason }
import server/slots
import ./analysis { Analysis }
import ./brief { Brief }
import ./capture { Capture }
import ./lanes
import ./messages { Message }
import ./rejection { Rejection }
import ./requests { Compare }
import ./series { Series }
import ./state { database, load_samples }
import ./tones { tones_of }
import ./trends { most_urgent_first }

// The memory for the analyses that all comparisons hold, and about how much of it one tone takes.
const max_held_bytes = 512 << 20
const bytes_per_tone = 140
const bytes_per_bearing_tone = 340

// An analysis also keeps every peak. A train of knocks has so many that they take about a byte for
// this many samples.
const samples_per_held_byte = 2

const max_memory_wait = 1m

pub fn run(edit connection: Connection, call: Compare) {
  // Everything is read from one snapshot, so later changes don't alter the findings.
  snapshot = database.state()
  gearbox = snapshot.gearbox(call.gearbox)
  (all_tones, bearing_tones) = (tones_of(gearbox.stages), gearbox.bearing_tones())
  chosen =
    snapshot.history(call.gearbox).filter(((taken, capture)) => is_chosen(call, taken, capture))
  if chosen.size < 2 { fail Rejection.too_few_recordings }

  of_tones = all_tones.size * bytes_per_tone + bearing_tones.size * bytes_per_bearing_tone
  held_bytes = chosen.sum(((_, capture)) => of_tones + capture.samples / samples_per_held_byte)
  slots.run_when_free_by_size("analyses", held_bytes, max_held_bytes, max_memory_wait, () => {
    var analyses = List<Analysis>()
    for (taken, capture) in chosen {
      analyses.push(lanes.take_turn(:long, () => {
        bytes = load_samples(snapshot, (call.gearbox, taken))
        lanes.compute(() => capture.analyze(all_tones, bearing_tones, bytes))
      }))

      // Besides showing progress, this ends the call if its client has gone.
      connection.send(messages.recording(taken, capture).line())
      connection.flush()
    }

    times = chosen.map(((taken, _)) => taken)
    series = Series.of(all_tones, times, analyses, search => {
      lanes.take_turn(:long, () => lanes.compute(() => search.run()))
    })

    send_findings(edit connection, call, series)
  }) else fail EndReason.full
}

fn is_chosen(call: Compare, taken: Moment, capture: Capture) -> Bool {
  (call.from else taken) <= taken <= (call.to else taken)
    and (call.min_rpm else capture.rpm) <= capture.rpm <= (call.max_rpm else capture.rpm)
}

fn send_findings(edit connection: Connection, call: Compare, series: Series) {
  found = series.parts().map(part => {
    lanes.take_turn(:long, () => lanes.compute(() => series.trend_of(part)))
  })

  if call.brief {
    connection.send(Message.brief(Brief.of(call.gearbox, found)).line())
  } else {
    for trend in most_urgent_first(found) { connection.send(Message.trend(trend).line()) }
  }
}
