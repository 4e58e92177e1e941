// Runs the built server, with real sockets and a real disk.
import exec
import net
import settings
import unix

fn main() {
  program = Env.get("PROGRAM") else panic("PROGRAM isn't set")
  port = settings.port("PORT") else panic("PORT isn't set")
  command = exec.any_program(program, ["--listen", "127.0.0.1:{port}"])
  start = exec.Start {
    output: :pipe,
    error: :inherit,
    settings: [exec.EnvVar { name: "TOKENS", value: "ann:0123456789abcdef" }],
  }

  :started(server) = exec.start(command, start) else panic("the server didn't start")
  if Exec.stream(server, :output)?.next() is none { panic("the server didn't start") }

  client = net.connect("127.0.0.1", port)
  client.add(`{"call":"sign_in","token":"0123456789abcdef"}` + "\n")
  if not (client.next() else []).contains("done") { panic("the token was refused") }
  client.add(`{"call":"describe","gearbox":"mill-1","stages":[{"driver":23,"driven":97}]}` + "\n")
  if not (client.next() else []).contains("done") { panic("the gearbox wasn't saved") }

  // On Windows, :term is a kill.
  stopped = exec.stop(server, :term, 10s)
  if stopped is not :exited(0) and Process.system() is not :windows {
    panic("the server didn't stop cleanly")
  }
}
