// Runs the built server with real sockets, threads and disk, on the largest train and recording.
// Work takes no time in a simulation, so only this shows a check overtaking real comparisons.
import exec
import json
import math { tau }
import net
import random
import settings
import streams
import unix

const token: Literal = "0123456789abcdef"
const max_samples = 1 << 22
const seasons = 6
const done = `{"type":"done"}`

unique type Client { socket: net.Conn, lines: streams.LineReader }

fn connect(port: net.Port) -> Client {
  lines = streams.LineReader.new_fail_fast(1 << 20)
  var client = Client { socket: net.connect("127.0.0.1", port), lines }
  _ = client.call("'call':'sign_in','token':'{token}'")
  client
}

// `fields` is the inside of a JSON object, with single quotes in place of double ones.
fn Client.send(self, fields: Str, samples: [u8] = []) {
  @socket.add(concat(["\{", fields.replace("'", "\""), "}\n", samples]))
}

fn Client.next(edit self) -> Text {
  if not @socket.next_line(edit @lines) { panic("the server closed the connection") }
  line = @lines.line().utf8_lossy()
  if line.starts_with(`{"type":"error"`) { panic("a call failed") }
  line
}

fn Client.rest(edit self) -> List<Text> {
  var answer = List<Text>()
  loop {
    line = @next()
    if line == done { return answer }
    answer.push(line)
  }
}

fn Client.call(edit self, fields: Str, samples: [u8] = []) -> List<Text> {
  @send(fields, samples)
  @rest()
}

// The first mesh, over some noise. It drifts from 574.5 to 575.5 Hz.
fn mesh_samples(count: Int, amplitude: F64) -> List<u8> {
  var rng = random.new(1), bytes = List<u8>()
  for at in 0..count {
    mean_hertz = 574.5 + 0.5 * F64(at) / F64(count)
    sample = amplitude * (tau * mean_hertz * F64(at) / 25_600.0).sin() + 0.1 * rng.float()
    bytes.put_le32(F32(sample).bits())
  }

  bytes
}

fn capture(count: Int) -> Text {
  "'gearbox':'mill','rpm':1500,'sample_rate':25600,'samples':{count}"
}

fn taken(season: Int) -> Text { "'taken':'{2020 + season}-09-01T06:00:00Z'" }

fn description() -> Text {
  stages = List.filled_by(12, at => "\{'driver':{23 + at},'driven':{47 + 2 * at}}").join(",")
  "'call':'describe','gearbox':'mill','stages':[{stages}]"
}

fn save_history(edit client: Client) {
  _ = client.call(description())
  for season in 1..=seasons {
    samples = mesh_samples(max_samples, F64(season))
    _ = client.call("'call':'record',{taken(season)},{capture(max_samples)}", samples)
  }

  checked = client.call("'call':'check',{capture(max_samples)}", mesh_samples(max_samples, 1.0))

  // In this train, a sideband of the second stage's driver is at exactly 575 Hz too.
  for part in [`"part":"stage 1 mesh"`, `"part":"stage 2 driver gear"`] {
    if not checked.any(line => line.contains(part)) { panic("a part wasn't named") }
  }

  if client.call("'call':'recheck','gearbox':'mill',{taken(1)}") != checked {
    panic("a saved recording gave other findings")
  }
}

fn check_during_comparisons(edit client: Client, port: net.Port) {
  (request, samples) = ("'call':'check',{capture(65_536)}", mesh_samples(65_536, 1.0))
  alone = client.call(request, samples)

  var comparers = List.filled_by(3, _ => connect(port))
  for comparer in comparers { comparer.send("'call':'compare','gearbox':'mill'") }
  for edit comparer in comparers { _ = comparer.next() }

  began = Clock.monotonic()
  for _ in 0..10 {
    if client.call(request, samples) != alone { panic("a busy server gave other findings") }
  }

  checks_took = Clock.monotonic() - began
  _ = client.call("'call':'remove_recording','gearbox':'mill',{taken(seasons)}")

  var answers = List<List<Text>>()
  for edit comparer in comparers { answers.push(comparer.rest()) }
  comparisons_took = Clock.monotonic() - began
  Console.print("10 checks took {checks_took}, during comparisons that took {comparisons_took}")

  // If each check had waited for even one of the 15 recordings left, they'd take most of that time.
  if checks_took * 3 > comparisons_took { panic("the checks waited for the comparisons") }
  if answers.any(answer => answer != answers[0]) { panic("the comparisons disagree") }
  if not answers[0][seasons - 2].contains(`"type":"recording"`) {
    panic("the comparisons lost the recording that was removed after they began")
  }

  if not answers[0].any(line => line.contains(`"part":"stage 1 mesh","verdict":"worse"`)) {
    panic("the comparisons missed the mesh")
  }
}

// The most bearings, with the longest names and the widest slip. Each outer race fits the mesh.
fn add_bearings(edit client: Client) {
  bearings = List.filled_by(50, at => {
    figures = "'outer':22.{at.zero_pad(3)},'inner':{30 + at}.125,'roller':{5 + at}.375"
    "\{'name':'{at.zero_pad(64)}','shaft':0,{figures},'slip_percent':10}"
  })

  _ = client.call("{description()},'replace':true,'bearings':[{bearings.join(",")}]")
  checked = client.call("'call':'recheck','gearbox':'mill',{taken(1)}")
  compare = "'call':'compare','gearbox':'mill','to':'2022-12-31T00:00:00Z'"
  compared = client.call(compare)
  [_, _, brief] = client.call("{compare},'brief':true") else panic("a brief isn't one message")
  for at in 0..50 {
    part = `"part":"bearing ` + at.zero_pad(64) + `"`
    if not checked.any(line => line.contains(part) and line.contains(`"ambiguous":true`)) {
      panic("a bearing wasn't named along with the mesh")
    }

    if not compared.any(line => line.contains(part + `,"verdict":"worse"`)) {
      panic("the comparison missed a bearing")
    }

    if not brief.contains("bearing {at.zero_pad(64)}") { panic("the brief left out a bearing") }
  }

  for verdict in ["worse", "possibly_worse", "unknown", "steady"] {
    count = compared.count(line => line.contains(`"verdict":"` + verdict + `"`))
    if json.parse(brief).at("counts").at(verdict).int() != count {
      panic("the brief's counts aren't the comparison's")
    }
  }
}

fn main() {
  program = Env.get("PROGRAM") else panic("PROGRAM isn't set")
  port = settings.port("PORT") else panic("PORT isn't set")
  command = exec.any_program(program, ["--listen", "127.0.0.1:{port}"])
  start = exec.Start {
    output: :pipe,
    error: :inherit,
    settings: [exec.EnvVar { name: "TOKENS", value: "ann:{token}" }],
  }

  :started(server) = exec.start(command, start) else panic("the server didn't start")
  if Exec.stream(server, :output)?.next() is none { panic("the server didn't start") }

  var client = connect(port)
  save_history(edit client)
  check_during_comparisons(edit client, port)
  add_bearings(edit client)

  // On Windows, :term is a kill.
  stopped = exec.stop(server, :term, 10s)
  if stopped is not :exited(0) and Process.system() is not :windows {
    panic("the server didn't stop cleanly")
  }
}
