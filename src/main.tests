// These tests run the real main on a simulated network, disk and clock.
import tasks
import server/scenarios { checkpoint, power_loss, send_sigterm, start, write_bytes }

with scenarios

const token = "0123456789abcdef0123"
const done = `{"type":"done"}`

fn with_server(scenario: fn()) {
  scenarios.run(main, settings: ["--listen", "127.0.0.1:8090", "TOKENS=ann:{token}"], scenario)
}

fn lines_of(reply: scenarios.Reply) -> List<Text> {
  reply.bytes().utf8_lossy().lines().map(line => "{line}")
}

// Makes a call on the named connection, which stays open, and returns the lines of its answer.
fn call(client: Str, request: Str) -> List<Text> {
  lines_of(write_bytes(client, "{request}\n", 10s))
}

fn is_done(answer: [Text]) -> Bool { answer.last() is some(line) and line == done }

fn is_error(answer: [Text], code: Str) -> Bool {
  answer is [line] and line.starts_with(`{"type":"error","code":"` + code + `"`)
}

fn greeting(given: Str) -> Text { `{"call":"sign_in","token":"` + given + `"}` }

fn sign_in(client: Str) { expect is_done(call(client, greeting(token))) }

fn description(driver: Int, more: Str = "") -> Text {
  `{"call":"describe","gearbox":"mill-1","stages":[{"driver":`
    + "{driver}"
    + `,"driven":97},{"driver":19,"driven":83}]`
    + more
    + `}`
}

test "a gearbox is shown with the exact ratio of each shaft" {
  with_server(() => {
    sign_in("ann")
    expect call("ann", `{"call":"gearboxes"}`) == [done]
    answer = call("ann", description(23))
    expect answer[0].ends_with(`"shaft_ratios":["1/1","23/97","437/8051"]}`)
    expect call("ann", `{"call":"gearboxes"}`) == answer
  })
}

test "a description is kept, and is only changed on purpose" {
  with_server(() => {
    sign_in("before")
    expect is_done(call("before", description(23)))
    power_loss()
    start([])
    sign_in("after")
    expect is_error(call("after", description(24)), "gearbox_differs")
    expect is_done(call("after", description(23)))
    expect is_done(call("after", description(24, `,"replace":true`)))
    expect is_error(call("after", description(23)), "gearbox_differs")
  })
}

test "of mechanics who describe a gearbox differently at once, only one succeeds" {
  with_server(() => {
    for i in 0..3 { sign_in("c{i}") }
    answers = simulate(only: [], () => tasks.map_index(3, i => call("c{i}", description(23 + i))))
    expect answers.count(answer => is_done(answer)) == 1
    expect answers.count(answer => is_error(answer, "gearbox_differs")) == 2
  })
}

test "a line that isn't a request closes the connection" {
  with_server(() => {
    sign_in("ann")
    line = each("hello", description(0), description(23, `,"typo":1`), "x".repeat(5_000))
    reply = write_bytes("ann", "{line}\n{description(23)}\n", 10s)
    expect is_error(lines_of(reply), "bad_request")
    expect reply.is_closed()
  })
}

test "a shutdown doesn't wait for an idle client" {
  with_server(() => {
    sign_in("ann")
    expect is_done(call("ann", description(23)))
    since = checkpoint()
    send_sigterm()
    expect since.exit_codes() == [0]
    expect checkpoint().at - since.at < 1000
  })
}

test "a client with no good token is turned away before it can change anything" {
  with_server(() => {
    (first_line, code) = each((greeting("guess"), "bad_token"), (description(24), "bad_request"))
    reply = write_bytes("stranger", "{first_line}\n{description(24)}\n", 10s)
    expect is_error(lines_of(reply), code)
    expect reply.is_closed()

    sign_in("ann")
    expect is_done(call("ann", description(23)))
  })
}
