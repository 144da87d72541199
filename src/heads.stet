// Reads the head of a bad line from the game, which is its members before `body` or `variables`.
import json
import ./messages { Head, Report, Stop }

const max_head_size = 4096

// Returns none unless the head is readable, as PROTOCOL.md has it. The line may be cut short.
pub fn read_head(line: [u8]) -> Head? {
  head = try find_head(line)
  if complete(head, "body") is some(:answer(answer)) { return :answer(answer.id) }
  some(:stopped(stop)) = complete(head, "variables") else return none
  :stopped(Stop { ..stop, variables: none })
}

fn complete(head: [u8], last_name: Str) -> Report? {
  messages.parse_report(concat([head, ",\"{last_name}\":null}"])) catch _ { return none }
}

// This needn't know whether a comma is inside a string or a place. A valid head has neither name
// after such a comma, and an invalid one is refused when it's parsed.
fn find_head(line: [u8]) -> [u8]? {
  for at, byte in line {
    if byte != ',' { continue }
    head = line[..at].trim_end()
    if head.size > max_head_size { break }
    if first_name(line[at + 1..]) is some("body" | "variables") { return head }
  }

  none
}

fn first_name(members: [u8]) -> Text? {
  rest = members.trim_start()
  size = try rest.strip_prefix("\"")?.find('"')
  json.unquote(try rest[..size + 2].utf8())
}
