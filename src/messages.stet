// What the server sends. A message is one line of JSON, whose "type" says which case it is. A call
// is answered by a stream of them, which ends with `done` or `error`.
import json { Json }

pub type Message = done | error(Problem)

pub Message is Json { tag = :member("type") }

pub data Problem { code: Text, message: Text }

pub fn Message.line(self) -> Text { "{json.encode(self)}\n" }

pub fn problem(code: Str, message: Str) -> Message { :error(Problem { code, message }) }
