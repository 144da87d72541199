// Starting the relay, with or without tokens, and shutting it down. The scenes for what it does in
// between are in src/scenes.
import shlex
import server/scenarios { checkpoint, send_sigterm, wait }
import ./scenes/lines { game_joined, goodbye, hold, pause, resume, tool_hello }
import ./scenes/team { join_game, join_tool, receive, send, with_relay }

with scenarios

test "with TOKENS set, neither a tool nor a game joins without one" {
  arguments: List<Text> = ["--listen", "0.0.0.0:8090", "TOKENS=team:0123456789abcdef"]
  scenarios.run(main, settings: arguments, () => {
    token = `,"token":"0123456789abcdef"`
    expect join_game(token) == [resume]
    expect send("ann", tool_hello("ann", token)).last() == game_joined

    hello = each(`{"type":"tool","name":"eve"`, `{"type":"game","name":"Eve","replace":true`)
    expect send("eve", hello + each("}", `,"token":"0123456789abcdeX"}`, `,"token":""}`))
      == [goodbye("bad_token"), "closed"]
    expect receive("game") == [] and receive("ann") == []
  })
}

test "without TOKENS, it won't listen where other machines can connect" {
  scenarios.run(main, autostart: false, () => {
    result = scenarios.run_command("--listen {each("0.0.0.0", "[::]", "192.0.2.1")}:8090")
    expect result.exit_code == 2 and result.stderr.contains("set TOKENS")
  })
}

test "an empty TOKENS counts as none" {
  scenarios.run(main, settings: ["--listen", "127.0.0.1:8090", "TOKENS="], () => {
    expect join_tool("ann") == [`{"type":"welcome","tool":1,"name":"ann"}`]
    result = scenarios.run_command("TOKENS= --listen 0.0.0.0:8091")
    expect result.exit_code == 2 and result.stderr.contains("set TOKENS")
  })
}

test "it won't start with a token of under 16 bytes, even on loopback" {
  scenarios.run(main, autostart: false, () => {
    tokens = each("", "ann:another-token-of-another-size,") + "team:0123456789abcde"
    result = scenarios.run_command("TOKENS={tokens} --listen {each("127.0.0.1", "0.0.0.0")}:8090")
    expect result.exit_code == 2 and result.stdout == ""
    expect result.stderr.contains("at least 16 bytes")
    expect not result.stderr.contains("0123456789") and not result.stderr.contains("another-token")
  })
}

// A token of `size` bytes. Its parts may be taken for a name, or be miscounted.
data DrawnToken { size: TokenSize, has_colon: Bool, has_accent: Bool, has_long_name: Bool }

type TokenSize = Int where 14 <= it <= 20

fn write_tokens(tokens: [DrawnToken], as_json: Bool) -> Text {
  var entries = List<Text>()
  for index, drawn in tokens {
    name = if drawn.has_long_name { "the-dialogue-team" } else { "bo" }
    start = "{index}{":".repeat(Int(drawn.has_colon))}{"é".repeat(Int(drawn.has_accent))}"
    padding = drawn.size - start.size
    entries.push(
      if as_json {
        "\"{start}{`\u0078`.repeat(padding)}\":\"{name}\""
      } else {
        "{name}:{start}{"x".repeat(padding)}"
      }
    )
  }

  if as_json { " \{{entries.join(",")}}" } else { entries.join(",") }
}

test "it starts exactly when every token has 16 bytes, however TOKENS is written" (
  tokens: [DrawnToken; 3],
  as_json: Bool,
) {
  scenarios.run(main, autostart: false, () => {
    setting = shlex.quote(write_tokens(tokens, as_json))
    process = scenarios.start_command("TOKENS={setting} --listen 127.0.0.1:8090")
    wait(1s)
    expect process.stdout().contains("listening") == tokens.all(token => token.size >= 16)
  })
}

// Returns all that a stranger and the team are sent, when this is the team's token.
fn lines_sent_with(token: Str) -> List<List<Text>> {
  var lines = List<List<Text>>()
  arguments: List<Text> = ["--listen", "0.0.0.0:8090", "TOKENS=team:{token}"]
  scenarios.run(main, settings: arguments, () => {
    since = checkpoint()
    member = ",\"token\":\"{token}\""
    lines.push(join_game(member))
    lines.push(send("ann", tool_hello("ann", member)))
    lines.push(send("typo", `{"type":"tool","nmae":"bo"` + member + "}"))
    for number, guess in ["", `,"token":"0123"`, `,"token":"0123456789abcdeX"`, `,"token":7`] {
      lines.push(send("eve{number}", tool_hello("eve", guess)))
    }

    lines.push(send("ann", hold))
    lines.push(receive("game"))
    expect since.places_reached(token) == []
  })

  lines
}

test "nothing that's sent depends on the token, and it isn't logged" {
  lines = lines_sent_with("0123456789abcdef")
  expect lines.last() == [pause]
  expect lines == lines_sent_with("another-token-of-another-size")
}

test "a shutdown says goodbye, and doesn't wait for a silent tool" {
  with_relay(() => {
    _ = join_tool("ann")
    since = checkpoint()
    send_sigterm()
    expect since.exit_codes() == [0]
    expect checkpoint().at - since.at < 1000
    expect receive("ann") == [goodbye("shutting_down"), "closed"]
  })
}
