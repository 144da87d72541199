// Writes bad lines for the game to send.
import json
import random
import ./messages { max_line_size }

// How a line that begins well goes wrong, in its body or its variables.
pub type Fault =
  | nan
  | not_utf8
  | too_deep
  | too_long
  | no_value
  | cut_off
  | unknown_member
  | second_head

// Returns the rest of a line, from its body or its variables on.
fn Fault.ending(self) -> List<u8> {
  match self {
    :nan => concat([`{"gold":3,"speed":NaN}}`])
    :not_utf8 => concat([`"caf`, [u8(0xe9)], `"}`])
    :too_deep => concat(["[".repeat(10_100), "]".repeat(10_100), "}"])
    :too_long => concat([`{"gold":3,"scene":"`, "x".repeat(max_line_size), `"}}`])
    :no_value => concat(["}"])
    :cut_off => concat([`{"gold":3,"body":"`])
    :unknown_member => concat([`{"gold":3},"thread":1}`])
    :second_head => concat([`0,"type":"answer","id":2,"body":0}`])
  }
}

// `head` is a JSON object. The line has its members, in an order and with a spacing that the seed
// chooses, and then `last_name`.
pub fn write(head: Str, last_name: Str, fault: Fault, seed: u64) -> List<u8> {
  var rng = random.new(seed)
  document = json.parse(head)
  var members = document.root().entries().map(each => (json.quote(each.name), each.value.json()))
  rng.shuffle(edit members)

  var words: List<Text> = ["\{"]
  for (name, value) in members { words.append([name, ":", value, ","]) }
  words.append([json.quote(last_name), ":"])
  start = words.map(word => ["", " ", " \t "][rng.below(3)] + word).join("")
  concat([start, fault.ending()])
}

// One of the game's messages, with a stretch of it replaced by any bytes. It may still be good.
pub data Damaged { original: Original, kept: u8, dropped: u8, noise: List<u8>, is_long: Bool }

pub table Original | line: Str {
  answer           | `{"type":"answer","id":1,"body":[1]}`
  stopped          | `{"type":"stopped","cause":"step","at":{"file":"a","line":1},"variables":{}}`
  installed        | `{"type":"installed","at":{"file":"a","line":1}}`
  unfit            | `{"type":"unfit","at":{"file":"a","line":1},"reason":"gone"}`
  hello            | `{"type":"game","name":"Lantern","replace":true}`
}

pub fn Damaged.line(self) -> List<u8> {
  good = @original.line.bytes
  start = good.first_items(@kept)
  end = good[min(start.size + @dropped, good.size)..]
  concat([start, @noise, if @is_long { "x".repeat(max_line_size) } else { "" }, end])
}
