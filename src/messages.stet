// What the server sends. A message is one line of JSON, whose "type" says which case it is. A call
// is answered by a stream of them, which ends with `done` or `error`.
import json { Json }
import ./train { Stage }

pub type Message = gearbox(Gearbox) | done | error(Problem)

pub Message is Json { tag = :member("type") }

pub data Gearbox { name: Text, stages: List<Stage>, shaft_ratios: List<Text> }
pub data Problem { code: Text, message: Text }

pub fn Message.line(self) -> Text { "{json.encode(self)}\n" }

pub fn problem(code: Str, message: Str) -> Message { :error(Problem { code, message }) }

pub fn gearbox(name: Str, stages: [Stage]) -> Message {
  shaft_ratios = train.shaft_ratios(stages).map(ratio => "{ratio}")
  :gearbox(Gearbox { name, stages: copy stages, shaft_ratios })
}
