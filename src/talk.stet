// Handles one connection, whose calls are answered one after another.
import error
import json
import net
import server/auth_throttle
import server/config
import server/listener { Connection, EndReason }
import ./calls
import ./messages { Message, problem }
import ./rejection { Rejection }
import ./requests { Greeting, Request }

// The longest description, with all of its bearings, takes a little over half of this.
const max_line_size = 16_384

pub const options: listener.Options = listener.Options {
  idle_timeout: 5m,
  read_timeout: 30s,
  request_read_timeout: 5m,
  shutdown_timeout: 4s,
  memory_per_connection: 256 << 10,  // For findings. Samples and analyses have their own limits.
}

pub fn handle_connection(edit connection: Connection, tokens: config.Tokens) {
  // Nothing is done for a client until its token has been accepted.
  claim before calls.answer(_, _) { auth_throttle.verify_token_text returned :valid(_) }

  if not sign_in(edit connection, tokens) { return }
  loop {
    request = read_request<Request>(edit connection) else return
    ending = run_call(edit connection, request)
    connection.send(ending.line())
    connection.flush()  // A call that has already arrived may take long.
  }
}

fn sign_in(edit connection: Connection, tokens: config.Tokens) -> Bool {
  some(:sign_in(call)) = read_request<Greeting>(edit connection) else return false
  outcome = auth_throttle.verify_token_text(connection.socket, call.token, tokens)
  reply: Message = match outcome {
    :valid(_) => :done
    :invalid => problem("bad_token", "that token isn't known")
    :try_later => problem("busy", "there were too many wrong tokens; try again later")
  }

  connection.send(reply.line())
  outcome is :valid(_)
}

// Returns none, having told the client why, if the line isn't a request. The connection then has to
// end, since there's no telling what the bytes after that line are.
fn read_request<T: json.Json + Owned>(edit connection: Connection) -> T? {
  connection.mark_idle()
  line = connection.read_line(max_line_size)
  json.decode_strict<T>(line) catch e {
    connection.send(problem("bad_request", "{e}").line())
    return none
  }
}

// Returns the message that ends the call's stream.
fn run_call(edit connection: Connection, request: Request) -> Message {
  calls.answer(edit connection, request) catch e {
    return match e {
      Rejection(reason) => problem(reason.code(), reason.message)
      error.Error(failure) => storage_problem(failure)
      EndReason(reason) => fail reason
    }
  }

  :done
}

fn storage_problem(failure: error.Error) -> Message {
  Log.line("the store failed: {failure}")
  problem("storage", "the store failed, and a change may or may not be saved; repeat the call")
}

pub fn send_goodbye(socket: net.Conn, reason: EndReason) {
  goodbye = match reason {
    :full => problem("busy", "the server is full; try again later")
    :too_long => problem("bad_request", "a request may take {max_line_size} bytes at most")
    :draining | :idle | :stopped(_) | :closed | :aborted => return
  }

  _ = Net.write(socket, goodbye.line())
}
