// These tests run the real main on a simulated network, disk and clock.
import json
import tasks
import server/scenarios { checkpoint, power_loss, send_sigterm, start, write_bytes }
import ./signal { Thousandths }
import ./synthetic {
  all_of, encoded, mesh_and_motor, mesh_seasons, Motion, Season, signal_of, wave, Wave,
}

with scenarios

const token = "0123456789abcdef0123"
const done = `{"type":"done"}`

fn with_server(scenario: fn()) {
  scenarios.run(main, settings: ["--listen", "127.0.0.1:8090", "TOKENS=ann:{token}"], scenario)
}

fn lines_of(reply: scenarios.Reply) -> List<Text> {
  reply.bytes().utf8_lossy().lines().map(line => "{line}")
}

// Makes a call on the named connection, which stays open, and returns the lines of its answer.
fn call(client: Str, request: Str, samples: [u8] = []) -> List<Text> {
  sent = concat(["{request}\n", samples])
  lines_of(scenarios.write_bytes_until(client, sent, 10s, reply => has_ended(reply.bytes())))
}

// An answer can pause partway, while its call waits for a turn.
fn has_ended(answer: [u8]) -> Bool { answer.contains(done) or answer.contains(`{"type":"error"`) }

fn is_done(answer: [Text]) -> Bool { answer.last() is some(line) and line == done }

fn is_error(answer: [Text], code: Str) -> Bool {
  answer is [line] and line.starts_with(`{"type":"error","code":"` + code + `"`)
}

fn greeting(given: Str) -> Text { `{"call":"sign_in","token":"` + given + `"}` }

fn sign_in(client: Str) { expect is_done(call(client, greeting(token))) }

fn description(driver: Int, more: Str = "") -> Text {
  `{"call":"describe","gearbox":"mill-1","stages":[{"driver":`
    + "{driver}"
    + `,"driven":97},{"driver":19,"driven":83}]`
    + more
    + `}`
}

// Starts the server with one gearbox, and with "ann" signed in.
fn with_mill(scenario: fn()) {
  with_server(() => {
    sign_in("ann")
    expect is_done(call("ann", description(23)))
    scenario()
  })
}

const capture_fields = `"gearbox":"mill-1","rpm":1500,"sample_rate":2048,"samples":2048`
const check_request = `{"call":"check",` + capture_fields + `}`

const list_request = `{"call":"recordings","gearbox":"mill-1"}`

fn taken(year: Int) -> Text { "{year}-09-01T06:00:00.000Z" }

fn record_request(year: Int) -> Text {
  `{"call":"record","taken":"` + taken(year) + `",` + capture_fields + `}`
}

fn about_recording(name: Str, year: Int) -> Text {
  `{"call":"` + name + `","gearbox":"mill-1","taken":"` + taken(year) + `"}`
}

fn samples_of(waves: [Wave]) -> List<u8> { encoded(signal_of(waves, 2_048, 2_048).samples) }

// Returns one field of each message of a type.
fn fields(answer: [Text], kind: Str, field: Str) -> List<Text> {
  answer
    .filter(line => json.parse(line).at("type").text() == kind)
    .map(line => "{json.parse(line).at(field).text()}")
}

test "a gearbox is shown with the exact ratio of each shaft" {
  with_server(() => {
    sign_in("ann")
    expect call("ann", `{"call":"gearboxes"}`) == [done]
    answer = call("ann", description(23))
    expect answer[0].ends_with(`"shaft_ratios":["1/1","23/97","437/8051"]}`)
    expect call("ann", `{"call":"gearboxes"}`) == answer
  })
}

test "gearboxes are listed by name, and one that isn't among them is turned down by every call" {
  with_server(() => {
    sign_in("ann")
    for name in ["mill-2", "mill-10", "mill-1"] {
      expect is_done(call("ann", description(23).replace("mill-1", name)))
    }

    listed = fields(call("ann", `{"call":"gearboxes"}`), "gearbox", "name")
    expect listed == ["mill-1", "mill-10", "mill-2"]

    for (request, code) in [
      ("{list_request}", "no_such_gearbox"),
      (about_recording("recheck", 2026), "no_such_gearbox"),
      (compare_request(), "no_such_gearbox"),
      ("{remove_mill_request}", "no_such_gearbox"),
      (about_recording("remove_recording", 2026), "no_such_recording"),
    ] {
      expect is_error(call("ann", request.replace("mill-1", "mill-3")), code)
    }
  })
}

test "a description is kept, and is only changed on purpose" {
  with_server(() => {
    sign_in("before")
    expect is_done(call("before", description(23)))
    power_loss()
    start([])
    sign_in("after")
    expect is_error(call("after", description(24)), "gearbox_differs")
    expect is_done(call("after", description(23)))
    expect is_done(call("after", description(24, `,"replace":true`)))
    expect is_error(call("after", description(23)), "gearbox_differs")
  })
}

test "of mechanics who describe a gearbox differently at once, only one succeeds" {
  with_server(() => {
    for i in 0..3 { sign_in("c{i}") }
    answers = simulate(only: [], () => tasks.map_index(3, i => call("c{i}", description(23 + i))))
    expect answers.count(answer => is_done(answer)) == 1
    expect answers.count(answer => is_error(answer, "gearbox_differs")) == 2
  })
}

test "a line that isn't a request closes the connection" {
  with_server(() => {
    sign_in("ann")
    line = each(
      "hello",
      description(0),
      description(23, `,"typo":1`),
      "x".repeat(5_000),
      "x".repeat(20_000),
    )
    reply = write_bytes("ann", "{line}\n{description(23)}\n", 10s)
    expect is_error(lines_of(reply), "bad_request")
    expect reply.is_closed()
  })
}

test "a shutdown doesn't wait for an idle client" {
  with_server(() => {
    sign_in("ann")
    expect is_done(call("ann", description(23)))
    since = checkpoint()
    send_sigterm()
    expect since.exit_codes() == [0]
    expect checkpoint().at - since.at < 1000
  })
}

test "a client with no good token is turned away before it can change anything" {
  with_server(() => {
    (first_line, code) = each((greeting("guess"), "bad_token"), (description(24), "bad_request"))
    reply = write_bytes("stranger", "{first_line}\n{description(24)}\n", 10s)
    expect is_error(lines_of(reply), code)
    expect reply.is_closed()

    sign_in("ann")
    expect is_done(call("ann", description(23)))
  })
}

test "a check streams its suspects, what it couldn't hear, and what it can't explain" {
  with_mill(() => {
    waves = [wave(25.0, 0.5), wave(600.0, 1.0), wave(800.0, 0.2)]
    answer = call("ann", check_request, samples_of(waves))
    expect answer[0] == `{"type":"summary","resolution_hz":6,"unexplained_peaks":1}`
    expect fields(answer, "suspect", "part") == ["stage 1 driver gear", "shaft 0"]
    expect fields(answer, "unheard", "part") == ["shaft 2", "shaft 1"]
    expect json.parse(answer[5]).at("peak_hz").float().round() == 800.0
    expect answer[6..] == [done]
  })
}

test "a check that's turned down leaves the connection ready for the next" {
  with_mill(() => {
    good = samples_of([wave(25.0, 1.0)])
    broken = concat([good[4..], encoded([each(F64.nan(), F64.infinity())])])
    expect is_error(call("ann", check_request, broken), "not_finite")
    expect is_error(call("ann", check_request, encoded(List.filled(2_048, 9.8))), "flat")
    expect is_error(call("ann", check_request.replace("mill-1", "x"), good), "no_such_gearbox")
    expect fields(call("ann", check_request, good), "suspect", "part") == ["shaft 0"]
  })
}

test "samples of any size give the same suspects" {
  with_mill(() => {
    scale = each(1e-38, 3e38)
    samples = signal_of([wave(25.0, 1.0)], 2_048, 2_048).samples.map(sample => sample * scale)
    expect fields(call("ann", check_request, encoded(samples)), "suspect", "part") == ["shaft 0"]
  })
}

test "a client that stalls in its upload doesn't hold up another" {
  with_mill(() => {
    samples = samples_of([wave(25.0, 1.0)])
    sign_in("stalled")
    expect call("stalled", check_request, samples[..100]).is_empty()
    answer = call("ann", check_request, samples)
    expect is_done(answer)
    expect lines_of(write_bytes("stalled", samples[100..], 10s)) == answer
  })
}

test "a saved recording gives a check's findings, even after a power failure" {
  with_mill(() => {
    samples = samples_of([wave(25.0, 0.5), wave(600.0, 1.0)])
    checked = call("ann", check_request, samples)
    expect is_error(call("ann", about_recording("recheck", 2026)), "no_such_recording")
    expect call("ann", record_request(2026), samples) == [done]

    power_loss()
    start([])
    sign_in("after")
    expect call("after", about_recording("recheck", 2026)) == checked
  })
}

test "recordings are listed by when they were taken, and a repeat or a bad one adds nothing" {
  with_mill(() => {
    for year in [2026, 9999, 1950, 2026] {
      expect call("ann", record_request(year), samples_of([])) == [done]
    }

    expect is_error(call("ann", record_request(2020), List.filled(8_192, u8(0))), "flat")
    elsewhere = record_request(2020).replace("mill-1", "mill-2")
    expect is_error(call("ann", elsewhere, samples_of([])), "no_such_gearbox")
    listed = fields(call("ann", list_request), "recording", "taken")
    expect listed == [taken(1950), taken(2026), taken(9999)]
  })
}

test "of different recordings that are sent for one time at once, the accepted one is kept" {
  with_mill(() => {
    uploads = [samples_of([wave(25.0, 1.0)]), samples_of([wave(600.0, 1.0)])]
    for i in 0..2 { sign_in("c{i}") }
    answers = simulate(only: [], () => {
      tasks.map_index(2, i => call("c{i}", record_request(2026), uploads[i]))
    })

    winner = if is_done(answers[0]) { 0 } else { 1 }
    expect is_done(answers[winner]) and is_error(answers[1 - winner], "recording_differs")
    expect call("ann", about_recording("recheck", 2026))
      == call("ann", check_request, uploads[winner])
  })
}

test "whatever fails, a recording is saved whole or not at all, and a confirmed one is kept" {
  with_mill(() => {
    samples = samples_of([wave(25.0, 1.0)])
    checked = call("ann", check_request, samples)
    answer = simulate(() => call("ann", record_request(2026), samples))

    sign_in("after")
    rechecked = call("after", about_recording("recheck", 2026))
    expect rechecked == checked
      or (not is_done(answer) and is_error(rechecked, "no_such_recording"))
  })
}

test "a recording is found by the time that's listed for it" {
  with_mill(() => {
    given = each("2026-09-01T11:30:00.123456789+05:30", "0000-01-01T00:00:00Z")
    expect is_done(call("ann", record_request(2026).replace(taken(2026), given), samples_of([])))
    listed = fields(call("ann", list_request), "recording", "taken")[0]
    expect is_done(call("ann", about_recording("recheck", 2026).replace(taken(2026), listed)))
  })
}

test "a recording is a repeat in any time zone, but not with other samples or another speed" {
  with_mill(() => {
    samples = samples_of([wave(25.0, 1.0)])
    [in_utc, local] = ["2026-09-01T06:00:00Z", "2026-09-01T08:00:00+02:00"].map(time => {
      record_request(2026).replace(taken(2026), time)
    }) else panic("there are two")

    expect call("ann", in_utc, samples) == [done]
    expect call("ann", local, samples) == [done]
    expect is_error(call("ann", local, samples_of([wave(25.0, 2.0)])), "recording_differs")
    expect is_error(call("ann", in_utc.replace("1500", "1480"), samples), "recording_differs")
    expect fields(call("ann", list_request), "recording", "taken") == ["2026-09-01T06:00:00.000Z"]
  })
}

test "a long recording is kept in order, whatever is done to the ones beside it" {
  with_mill(() => {
    (short, long) = (`"samples":2048`, `"samples":40000`)
    samples = encoded(signal_of([wave(25.3, 1.0)], 2_048, 40_000).samples)
    checked = call("ann", check_request.replace(short, long), samples)
    expect is_done(call("ann", record_request(2025).replace(short, long), samples))

    // The other gearbox's name begins with this one's, and its recording has the same time.
    elsewhere = [
      description(23),
      record_request(2025),
      about_recording("remove_recording", 2025),
    ].map(request => request.replace("mill-1", "mill-10"))
    expect is_done(call("ann", elsewhere[0]))
    expect is_done(call("ann", elsewhere[1], samples_of([])))
    expect is_done(call("ann", elsewhere[2]))
    expect is_done(call("ann", record_request(2026), samples_of([])))
    expect is_done(call("ann", about_recording("remove_recording", 2026)))

    // Only its last sample differs.
    altered = concat([samples[..samples.size - 4], encoded([0.0])])
    refused = call("ann", record_request(2025).replace(short, long), altered)
    expect is_error(refused, "recording_differs")

    power_loss()
    start([])
    sign_in("after")
    expect call("after", about_recording("recheck", 2025)) == checked
  })
}

const remove_mill_request = `{"call":"remove_gearbox","gearbox":"mill-1"}`

test "a removed recording leaves no samples behind for one that takes its place" {
  with_mill(() => {
    long = encoded(signal_of([], 2_048, 40_000).samples)
    long_request = record_request(2026).replace(`"samples":2048`, `"samples":40000`)
    expect is_done(call("ann", long_request, long))
    expect is_done(call("ann", about_recording("remove_recording", 2026)))
    expect is_error(call("ann", about_recording("remove_recording", 2026)), "no_such_recording")

    short = samples_of([wave(25.0, 1.0)])
    expect is_done(call("ann", record_request(2026), short))
    expect call("ann", about_recording("recheck", 2026)) == call("ann", check_request, short)
  })
}

test "a gearbox is never removed from under a recording, even one that arrives at the same time" {
  with_mill(() => {
    sign_in("bob")
    (saved, removed) = simulate(
      only: [],
      () => tasks.all(
        () => call("ann", record_request(2026), samples_of([])),
        () => call("bob", remove_mill_request),
      ),
    )

    expect (is_done(saved) and is_error(removed, "has_recordings"))
      or (is_done(removed) and is_error(saved, "no_such_gearbox"))
    expect is_done(call("ann", list_request)) == is_done(saved)
  })
}

fn compare_request(limits: Str = "") -> Text {
  `{"call":"compare","gearbox":"mill-1"` + limits + `}`
}

fn verdicts_in(answer: [Text]) -> Text { fields(answer, "trend", "verdict").join(" ") }

// Records 2021 to 2026, in the last three of which the first pinion is worse.
fn record_six_seasons() {
  for year in 2021..=2026 {
    waves = [wave(25.0, 1.0), wave(600.0, if year < 2024 { 0.1 } else { 0.3 })]
    expect is_done(call("ann", record_request(year), samples_of(waves)))
  }
}

test "a comparison streams each recording and then every part's trend, worst first" {
  with_mill(() => {
    expect is_error(call("ann", compare_request()), "too_few_recordings")
    record_six_seasons()
    answer = call("ann", compare_request())
    expect fields(answer[..6], "recording", "taken") == List.filled_by(6, i => taken(2021 + i))
    expect fields(answer, "trend", "part")[0] == "stage 1 driver gear"
    expect verdicts_in(answer) == "worse unknown unknown steady steady steady steady steady steady"
    expect is_done(answer)
  })
}

test "a check, a recheck and a comparison all allow for a speed that moves" {
  with_mill(() => {
    [even, moving] = [Motion {}, Motion { drift: 0.001, swing: 0.000_8 }].map(motion => {
      encoded(signal_of([wave(575.0, 1.0)], 2_048, 32_768, motion: motion).samples)
    }) else panic("there are two")

    (short, long) = (`"samples":2048`, `"samples":32768`)
    expect is_done(call("ann", record_request(2025).replace(short, long), moving))
    expect is_done(call("ann", record_request(2026).replace(short, long), even))

    checked = call("ann", check_request.replace(short, long), moving)
    expect fields(checked, "suspect", "part") == ["stage 1 mesh"]
    expect (json.parse(checked[1]).at("amplitude").float() - 1.0).abs() < 0.01
    expect call("ann", about_recording("recheck", 2025)) == checked
    expect call("ann", compare_request())
      .any(line => line.contains(`"part":"stage 1 mesh","verdict":"steady"`))
  })
}

test "a comparison can be limited by time and by speed" {
  with_mill(() => {
    record_six_seasons()
    limits =
      `,"from":"` + taken(2022) + `","to":"` + taken(2023) + `","min_rpm":1500,"max_rpm":1500`
    answer = call("ann", compare_request(limits))
    expect fields(answer, "recording", "taken") == [taken(2022), taken(2023)]
    expect not fields(answer, "trend", "verdict").has("worse")

    for speeds in [`,"min_rpm":1500.001`, `,"max_rpm":1499.999`] {
      expect is_error(call("ann", compare_request(speeds)), "too_few_recordings")
    }
  })
}

test "a comparison's limits can leave out a quiet first season, or a last one that's dead" {
  with_mill(() => {
    for at, level in [1.0, 1.5, 1.8, 2.0, 2.1, 2.2, 0.0] {
      expect is_done(call("ann", record_request(2021 + at), samples_of([wave(25.0, level)])))
    }

    (from, to) = (`,"from":"` + taken(2022) + `"`, `,"to":"` + taken(2026) + `"`)
    for (limits, verdict) in [(to, "possibly_worse"), (from, "unknown"), (from + to, "steady")] {
      expect call("ann", compare_request(limits))
        .any(line => line.contains(`"part":"shaft 0","verdict":"` + verdict + `"`))
    }
  })
}

test "a comparison looks for hums before it clears a part" {
  with_mill(() => {
    // The mains is at twice the motor's speed in the first season.
    for (year, rpm, level) in [(2025, 1_500, 0.0), (2026, 1_200, 0.5)] {
      motor = F64(rpm) / 60.0
      samples = samples_of([wave(23.0 * motor, 1.0), wave(2.0 * motor, level), wave(50.0, 1.0)])
      expect is_done(call("ann", record_request(year).replace("1500", "{rpm}"), samples))
    }

    expect call("ann", compare_request())
      .any(line => line.contains(`"shaft 0","verdict":"unknown"`))
  })
}

test "calls that run together give what each gives alone" {
  with_mill(() => {
    record_six_seasons()
    requests = [
      compare_request(),
      about_recording("recheck", 2021),
      about_recording("recheck", 2026),
    ]
    alone = requests.map(request => call("ann", request))
    for i in 0..6 { sign_in("c{i}") }
    together = simulate(only: [], () => tasks.map_index(6, i => call("c{i}", requests[i % 3])))
    expect together == alone + alone
  })
}

test "a comparison sees all of a recording that's being removed, or none of it" {
  with_mill(() => {
    record_six_seasons()
    sign_in("bob")
    before = call("ann", compare_request())
    (during, _) = simulate(
      only: [],
      () => tasks.all(
        () => call("ann", compare_request()),
        () => call("bob", about_recording("remove_recording", 2026)),
      ),
    )

    after = call("ann", compare_request())
    expect before != after and (during == before or during == after)
  })
}

// ## Bearings

const bearing_in =
  `{"name":"in","shaft":0,"outer":3.585,"inner":5.415,"roller":4.714,"slip_percent":2}`

const bearing_out = `{"name":"out","shaft":1,"outer":6.12,"inner":8.88,"roller":5.25}`

// Describes a train of one stage.
fn with_bearings(bearings: [Str], more: Str = "") -> Text {
  listed = if bearings.is_empty() { "" } else { `,"bearings":[` + bearings.join(",") + `]` }
  `{"call":"describe","gearbox":"mill-1","stages":[{"driver":23,"driven":97}]` + listed + more + `}`
}

const replacing = `,"replace":true`

test "bearings are kept, in any order, and are only added, changed or dropped on purpose" {
  with_server(() => {
    sign_in("before")
    plain = call("before", with_bearings([]))
    expect call("before", with_bearings([], `,"bearings":[]`)) == plain
    expect is_error(call("before", with_bearings([bearing_in, bearing_out])), "gearbox_differs")
    answer = call("before", with_bearings([bearing_in, bearing_out], replacing))

    power_loss()
    start([])
    sign_in("after")
    expect call("after", `{"call":"gearboxes"}`) == answer
    listed = json.parse(answer[0]).at("bearings").items().map(it => {
      "{it.at("name").text()} {it.at("outer").float()} {it.at("slip_percent").float()}"
    })

    expect listed == ["in 3.585 2", "out 6.12 2"]

    expect call("after", with_bearings([bearing_out, bearing_in])) == answer
    changed = bearing_in.replace("4.714", "4.715")
    expect is_error(call("after", with_bearings([changed, bearing_out])), "gearbox_differs")
    expect is_error(call("after", with_bearings([])), "gearbox_differs")
    expect call("after", with_bearings([], replacing)) == plain
  })
}

test "a bearing that breaks a limit is a bad request" {
  with_server(() => {
    sign_in("ann")
    (good, bad) = each(
      (`"shaft":0`, `"shaft":2`),
      (`"shaft":0`, `"shaft":-1`),
      (`"in"`, `"out"`),
      (`"in"`, `"In"`),
      ("3.585", "0"),
      ("3.585", "3.5851"),
      ("3.585", "1000.001"),
      (`"roller":4.714,`, ""),
      (`"slip_percent":2`, `"slip_percent":10.5`),
      (`"slip_percent":2`, `"slip_percent":-1`),
      ("slip_percent", "slip"),
    )
    request = with_bearings([bearing_in.replace(good, bad), bearing_out])
    expect is_error(call("ann", request), "bad_request")
  })
}

test "a description has room for 50 of the longest bearings, and no more" {
  with_server(() => {
    sign_in("ann")
    figures = `"outer": 1000.000, "inner": 999.999, "roller": 999.999, "slip_percent": 10.000`
    longest =
      List.filled_by(51, at => `{"name": "` + at.zero_pad(64) + `", "shaft": 1, ` + figures + "}")
    expect is_done(call("ann", with_bearings(longest[..50])))
    expect is_error(call("ann", with_bearings(longest, replacing)), "bad_request")
  })
}

test "bearings apply to the recordings that were saved before they were described" {
  with_server(() => {
    sign_in("ann")
    expect is_done(call("ann", with_bearings([])))
    (short, long) = (`"samples":2048`, `"samples":8192`)
    uploads = [0.05, 0.5].map(level => {
      encoded(signal_of([wave(575.0, 1.0), wave(88.5, level)], 2_048, 8_192).samples)
    })

    for at, samples in uploads {
      expect is_done(call("ann", record_request(2025 + at).replace(short, long), samples))
    }

    before = call("ann", about_recording("recheck", 2026))
    expect before.count(line => line.contains(`"type":"unexplained"`)) == 1
    expect is_done(call("ann", with_bearings([bearing_out, bearing_in], replacing)))
    after = call("ann", about_recording("recheck", 2026))
    expect fields(after, "suspect", "part") == ["stage 1 mesh", "bearing in"]
    expect after[0].contains(`"unexplained_peaks":0`) and after.size == before.size
    expect call("ann", check_request.replace(short, long), uploads[1]) == after

    compared = call("ann", compare_request())
    expect fields(compared, "trend", "part")[0] == "bearing in"
    expect verdicts_in(compared) == "worse steady steady steady steady steady steady"
  })
}

// ## Briefs

const briefly = `,"brief":true`

// Starts the server with this description, and records the seasons from 2021 on.
fn with_seasons(described: Str, seasons: [Season], scenario: fn()) {
  with_server(() => {
    sign_in("ann")
    expect is_done(call("ann", described))
    for at, season in seasons {
      samples = season.signal(u64(at)).samples
      capture = `"gearbox":"mill-1","rpm":`
        + "{season.rpm},\"sample_rate\":{season.rate},\"samples\":{samples.size}"
      request = record_request(2021 + at).replace(capture_fields, capture)
      expect is_done(call("ann", request, encoded(samples)))
    }

    scenario()
  })
}

test "a brief takes the place of the trends, but only if it's asked for" {
  with_seasons(with_bearings([]), mesh_seasons([1.0, 1.0, 1.0, 3.0, 3.0, 3.0]), () => {
    full = call("ann", compare_request())
    expect verdicts_in(full) == "worse steady steady steady steady"
    expect full.size == 12 and call("ann", compare_request(`,"brief":false`)) == full

    brief = `{"type":"brief","gearbox":"mill-1","verdict":"worse","look_at":"stage 1 mesh",`
      + `"growth":3,"counts":{"worse":1,"possibly_worse":0,"unknown":0,"steady":4}}`
    expect call("ann", compare_request(briefly)) == full[..6] + [brief, done]
  })
}

test "a brief is of just the chosen recordings, and has no growth if nothing has risen" {
  with_seasons(with_bearings([]), mesh_seasons([1.0, 1.0, 1.0, 1.0, 1.0, 3.0]), () => {
    of_all =
      `{"type":"brief","gearbox":"mill-1","verdict":"possibly_worse","look_at":"stage 1 mesh",`
        + `"growth":3,"counts":{"worse":0,"possibly_worse":1,"unknown":0,"steady":4}}`
    answer = call("ann", compare_request(briefly))
    expect answer[6..] == [of_all, done]

    of_five = `{"type":"brief","gearbox":"mill-1","verdict":"steady",`
      + `"counts":{"worse":0,"possibly_worse":0,"unknown":0,"steady":5}}`
    expect call("ann", compare_request(briefly + `,"to":"` + taken(2025) + `"`))
      == answer[..5] + [of_five, done]
  })
}

test "a brief is turned down as a full comparison is, or if it isn't true or false" {
  with_mill(() => {
    record_six_seasons()
    for limit in [`,"to":"` + taken(2021) + `"`, `,"min_rpm":1500.001`] {
      expect is_error(call("ann", compare_request(briefly + limit)), "too_few_recordings")
    }

    elsewhere = compare_request(briefly).replace("mill-1", "mill-2")
    expect is_error(call("ann", elsewhere), "no_such_gearbox")
    expect is_error(
      call("ann", compare_request(`,"brief":` + each(`"yes"`, "1", "null"))),
      "bad_request",
    )
  })
}

test "a brief and a full comparison that run together give what each gives alone" {
  with_mill(() => {
    for at, level in [1.0, 3.0] {
      expect is_done(call("ann", record_request(2025 + at), samples_of([wave(25.0, level)])))
    }

    requests = [compare_request(briefly), compare_request()]
    alone = requests.map(request => call("ann", request))
    for i in 0..2 { sign_in("c{i}") }
    expect simulate(only: [], () => tasks.map_index(2, i => call("c{i}", requests[i]))) == alone
  })
}

// ## Putting a comparison right

fn is_worse(answer: [Text], look_at: Str, growth: F64) -> Bool {
  brief = json.parse(answer[answer.size - 2])
  brief.at("verdict").text() == "worse"
    and brief.at("look_at").text() == look_at
    and 0.97 < brief.at("growth").float() / growth < 1.03
}

test "a limit on the speed leaves out the seasons in which a hum fitted a shaft, or all but those" {
  seasons = [
    (1_497, 0.0),
    (1_497, 0.0),
    (1_497, 0.0),
    (1_485, 0.1),
    (1_485, 0.4),
    (1_485, 1.2),
  ].map(((rpm, level)) => Season {
    ..mesh_and_motor,
    waves: [wave(49.5, level)],
    hums: [wave(50.0, 1.0)],
    rpm: Thousandths.units(1_000 * rpm),
  })

  with_seasons(with_bearings([]), seasons, () => {
    slow = call("ann", compare_request(briefly + `,"max_rpm":1490`))
    expect fields(slow, "recording", "taken") == [taken(2024), taken(2025), taken(2026)]
    expect is_worse(slow, "shaft 0", 12.0)

    fast = call("ann", compare_request(`,"min_rpm":1490`))
    expect fields(fast, "recording", "taken") == [taken(2021), taken(2022), taken(2023)]
    expect verdicts_in(fast) == all_of(5, :steady)
  })
}

test "a corrected tooth count puts the saved recordings' growth down to the right part" {
  miscounted = with_bearings([]).replace(`"driver":23`, `"driver":24`)
  with_seasons(miscounted, mesh_seasons([1.0, 1.0, 1.0, 3.0, 3.0, 3.0], motor: 0.2), () => {
    expect is_worse(call("ann", compare_request(briefly)), "stage 1 driver gear", 3.0)
    expect is_done(call("ann", with_bearings([], replacing)))
    expect is_worse(call("ann", compare_request(briefly)), "stage 1 mesh", 3.0)
  })
}

test "a recording whose sensor dropped out is saved, and clears no part until it's removed" {
  sound = Season { ..mesh_and_motor, waves: [wave(87.6, 0.3)] }
  seasons = List.filled(5, sound) + [Season { ..sound, gap: (13, 17) }]
  with_seasons(with_bearings([bearing_in]), seasons, () => {
    expect verdicts_in(call("ann", compare_request())) == all_of(6, :unknown)
    expect is_done(call("ann", about_recording("remove_recording", 2026)))
    expect verdicts_in(call("ann", compare_request())) == all_of(6, :steady)
  })
}
