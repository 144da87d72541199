// Plays the session in README.md, which has to show every line that anyone is sent.
import server/scenarios { close }
import ./team { receive, send, with_relay }

with scenarios

const readme: [u8] = embed "../../README.md"
const clients: List<Text> = ["game", "ann", "bo"]

// A client sends a line, or with none hangs up. `shown` is who is then sent what.
data Turn { client: Text, line: Text?, shown: List<(Text, Text)> = [] }

fn read_turns() -> List<Turn> {
  var turns = List<Turn>()
  for row in readme.utf8_lossy().lines() {
    (client, rest) = (row.strip_prefix("    ") else continue).cut(' ')
    if not clients.has(client) { continue }
    match (rest else "").trim_start().cut(' ') {
      (">", some(line)) => turns.push(Turn { client, line })
      ("hangs", some("up")) => turns.push(Turn { client, line: none })
      ("<", some(line)) => turns[turns.size - 1].shown.push((client, line))
      else => {}  // This is a sentence in a list.
    }
  }

  turns
}

test "README.md's session runs as it's shown" {
  turns = read_turns()
  expect not turns.is_empty()
  with_relay(() => {
    var connected = Set<Text>()
    for turn in turns {
      var received = Map<Text, List<Text>>()
      if turn.line is some(line) {
        connected.add(turn.client)
        received[turn.client] = send(turn.client, line)
      } else {
        connected.swap_remove(turn.client)
        close(turn.client)
      }

      for client in connected { received.get_or_insert(client, []).append(receive(client)) }
      for client in clients {
        shown = turn.shown.filter(((to, _)) => to == client).map(((_, line)) => line)
        expect (received.get(client) else []) == shown
      }
    }
  })
}
