// Writes lines from the game that begin well, and go wrong in their body or their variables.
import json
import random
import ./messages { max_line_size }

pub type Fault =
  | nan
  | not_utf8
  | too_deep
  | too_long
  | no_value
  | cut_off
  | unknown_member
  | second_head

// Returns the rest of a line, from its body or its variables on.
fn Fault.ending(self) -> List<u8> {
  match self {
    :nan => concat([`{"gold":3,"speed":NaN}}`])
    :not_utf8 => concat([`"caf`, [u8(0xe9)], `"}`])
    :too_deep => concat(["[".repeat(10_100), "]".repeat(10_100), "}"])
    :too_long => concat([`{"gold":3,"scene":"`, "x".repeat(max_line_size), `"}}`])
    :no_value => concat(["}"])
    :cut_off => concat([`{"gold":3,"body":"`])
    :unknown_member => concat([`{"gold":3},"thread":1}`])
    :second_head => concat([`0,"type":"answer","id":2,"body":0}`])
  }
}

// `head` is a JSON object. The line has its members, in an order and with a spacing that the seed
// chooses, and then `last_name`.
pub fn write(head: Str, last_name: Str, fault: Fault, seed: u64) -> List<u8> {
  var rng = random.new(seed)
  document = json.parse(head)
  var members = document.root().entries().map(each => (json.quote(each.name), each.value.json()))
  rng.shuffle(edit members)

  var words: List<Text> = ["\{"]
  for (name, value) in members { words.append([name, ":", value, ","]) }
  words.append([json.quote(last_name), ":"])
  start = words.map(word => ["", " ", " \t "][rng.below(3)] + word).join("")
  concat([start, fault.ending()])
}
