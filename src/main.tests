// These tests run the real main on a simulated network and clock, and check the exact lines that
// cross the wire.
import shlex
import tasks
import server/scenarios { checkpoint, close, send_sigterm, wait }
import ./scenes/lines {
  about, ann, bo, brief, error, game_hello, game_joined, game_left, gold, goodbye, hit, hold,
  holders, jumped, jumping, let_go, list, loading, ok, pause, reached, ready, request, resume,
  running, source, step, stopped, take_step, text, tool_hello, welcome,
}
import ./scenes/team {
  install, join_game, join_tool, receive, send, set, stop_for, with_relay, with_team, with_tools,
}

with scenarios

test "a shutdown says goodbye, and doesn't wait for a silent tool" {
  with_relay(() => {
    _ = join_tool("ann")
    since = checkpoint()
    send_sigterm()
    expect since.exit_codes() == [0]
    expect checkpoint().at - since.at < 1000
    expect receive("ann") == [goodbye("shutting_down"), "closed"]
  })
}

test "a jump moves the game, and its tool holds the new stop" {
  with_team(can_jump: true, () => {
    stop_for(["ann"], at: 5)
    expect send("ann", request("jump", 2)) == [ok, holders([]), running]
    expect receive("bo") == [holders([]), running]
    expect receive("game") == [about("jump", 2)]

    expect send("game", jumped(2, gold(3))) == []
    for tool in ["ann", "bo"] {
      expect receive(tool) == [holders([ann]), stopped(2, "jump", 2, gold(3))]
    }

    _ = send("ann", let_go)
    expect receive("game") == [resume]
  })
}

test "a jump to a line with breakpoints is no hit for any of them" {
  with_team(can_jump: true, () => {
    set("ann", 2, `,"skip":1`)
    set("bo", 2)
    install([2])
    stop_for(["ann"], at: 5)
    _ = send("ann", request("jump", 2))
    expect send("game", jumped(2)) == [about("jump", 2)]
    for tool in ["ann", "bo"] {
      expect receive(tool).last_items(2) == [holders([ann]), stopped(2, "jump", 2)]
      expect send(tool, list)[0].ends_with(`"hits":0}]}`)
    }

    _ = send("ann", let_go)
    expect send("game", reached(2)) == [resume]
    expect receive("ann") == [holders([bo]), stopped(3, "breakpoint", 2)]
    expect receive("bo")[2..] == [holders([bo]), stopped(3, "breakpoint", 2, hit(1))]
    for tool in ["ann", "bo"] { expect send(tool, list)[0].ends_with(`"hits":1}]}`) }
  })
}

test "a jump needs a place and the stop that it names, and one that's refused changes nothing" {
  with_tools(() => {
    expect send("ann", request("jump", 2)) == [error("not_stopped", id: 1)]
    _ = join_game(jumping)
    expect send("ann", request("jump", 2)) == [game_joined, error("not_stopped", id: 1)]

    stop_for(["ann"], at: 5)
    expect send("ann", request("jump", 2, `,"stop":2`)) == [error("stale_stop", id: 1)]
    for line in [`{"id":1,"type":"jump"}`, request("jump", 0)] {
      expect brief(send("ann", line)) == [error("bad_message", id: 1, detail: "…")]
    }

    expect receive("game") == [] and receive("bo") == []
    expect send("ann", request("jump", 2, `,"stop":1`)) == [ok, holders([]), running]
    expect receive("game") == [about("jump", 2)]
  })
}

test "a game that hasn't said that it can jump is never sent a jump" {
  with_team(can_jump: true, () => {
    close("game")
    _ = join_game(each("", `,"jumps":false`))
    _ = receive("ann")
    expect send("ann", request("jump", 2)) == [error("unsupported", id: 1)]

    stop_for(["ann"], at: 5)
    expect send("ann", request("jump", 2, each("", `,"stop":9`))) == [error("unsupported", id: 1)]
    expect brief(send("ann", request("jump", 0))) == [error("bad_message", id: 1, detail: "…")]
    expect send("ann", take_step) == [ok, holders([]), running]
    expect receive("game") == [step]
  })
}

test "a game that can't go there stops where it was, and a step then is just a step" {
  with_team(can_jump: true, () => {
    stop_for(["ann"], at: 5)
    _ = send("ann", request("jump", 99))
    expect send("game", jumped(5)) == [about("jump", 99)]
    expect send("ann", take_step)
      == [holders([ann]), stopped(2, "jump", 5), ok, holders([]), running]
    expect receive("game") == [step]
  })
}

test "a jump that its tool has walked away from isn't held" {
  with_team(can_jump: true, () => {
    stop_for(["ann"], at: 5)
    _ = send("ann", request("jump", 2))
    if each(true, false) { close("ann") } else { expect send("ann", let_go) == [ok] }
    expect send("game", jumped(2)) == [about("jump", 2), resume]
    expect receive("bo") == [holders([]), running]
  })
}

test "a jump ends with the run that it was on" {
  with_team(can_jump: true, () => {
    stop_for(["ann"], at: 5)
    _ = send("ann", request("jump", 2))
    close("game")
    expect send("next", game_hello(jumping)) == [resume]
    expect send("next", jumped(2)) == [resume]
    expect receive("ann") == [game_left, game_joined]
    expect receive("bo") == [holders([]), running, game_left, game_joined]
  })
}

test "a jump's place is passed on as it's given, though a breakpoint that was set there has moved" {
  with_tools(() => {
    _ = join_game(loading + jumping)
    _ = send("game", source(["== inn ==", "Rain falls.", welcome]))
    expect send("ann", request("jump", 2)) == [error("not_stopped", id: 1)]
    expect send("game", ready) == [resume]

    _ = send("ann", request("set", 2, text(welcome)))
    expect send("game", about("installed", 3)) == [about("set", 3)]
    expect send("game", reached(3)) == []
    _ = send("ann", request("jump", 2))
    expect receive("game") == [about("jump", 2)]
  })
}

test "a jump waits until the other holders have let go or disconnected" {
  with_team(can_jump: true, () => {
    stop_for(if each(true, false) { ["ann", "bo"][..] } else { ["bo"][..] }, at: 5)
    expect send("ann", request("jump", 2)).first() == ok
    expect receive("game") == []

    if each(true, false) { close("bo") } else { _ = send("bo", let_go) }
    expect send("game", jumped(2)) == [about("jump", 2)]
    expect receive("ann") == [holders([]), running, holders([ann]), stopped(2, "jump", 2)]
  })
}

test "a jump that's waiting is taken back by its tool's next move, its pause or its leaving" {
  with_team(can_jump: true, () => {
    stop_for(["ann", "bo"], at: 5)
    _ = send("ann", request("jump", 2))
    (lines, order): (Text?, Text) = each(
      (let_go, resume),
      (take_step, step),
      (request("jump", 3), about("jump", 3)),
      ("{hold}\n{let_go}", resume),
      (request("jump", 3, `,"stop":9`), about("jump", 2)),  // This one is refused.
      (none, resume),
    )
    if lines is some(sent) { _ = send("ann", sent) } else { close("ann") }
    expect receive("game") == []
    _ = send("bo", let_go)
    expect receive("game") == [order]
  })
}

test "a jump comes before a step, whichever was asked for first, and both tools hold the new stop" {
  with_team(can_jump: true, () => {
    stop_for(["ann", "bo"], at: 5)
    moves: List<(Text, Text)> = [("ann", request("jump", 2)), ("bo", take_step)]
    _ = simulate(only: [], () => tasks.map(moves, ((name, line)) => send(name, line)))
    expect send("game", jumped(2)) == [about("jump", 2)]
    expect receive("bo").last_items(2) == [holders([ann, bo]), stopped(2, "jump", 2)]
  })
}

test "the game gets the latest jump that hasn't been taken back, and no other then or later" {
  with_team(can_jump: true, () => {
    _ = join_tool("cy")
    stop_for(["cy"], at: 5)
    _ = send("ann", request("jump", 2))
    _ = send("bo", request("jump", 3))
    is_taken_back = each(true, false)
    if is_taken_back { _ = send("bo", let_go) }
    _ = send("cy", let_go)

    line = if is_taken_back { 2 } else { 3 }
    expect send("game", jumped(line)) == [about("jump", line)]
    expect receive("cy")
      == [if is_taken_back { holders([ann]) } else { holders([ann, bo]) }, stopped(2, "jump", line)]
    for tool in ["bo", "ann"] { _ = send(tool, let_go) }
    expect receive("game") == [resume]
  })
}

test "tools that jump at the same time move the game once" {
  with_team(can_jump: true, () => {
    stop_for(["ann", "bo"], at: 5)
    moves: List<(Text, Text)> = [("ann", request("jump", 2)), ("bo", request("jump", 3))]
    replies = simulate(only: [], () => tasks.map(moves, ((name, line)) => send(name, line)))
    is_ann_last = replies[0].first() == holders([ann])
    expect receive("game") == [about("jump", if is_ann_last { 2 } else { 3 })]
  })
}

test "a jump that's waiting isn't sent to the next game" {
  with_team(can_jump: true, () => {
    stop_for(["ann", "bo"], at: 5)
    _ = send("ann", request("jump", 2))
    close("game")
    _ = join_game(each("", jumping))
    stop_for(["bo"], at: 5)
    _ = send("bo", let_go)
    expect receive("game") == [resume]
  })
}

test "with TOKENS set, neither a tool nor a game joins without one" {
  arguments: List<Text> = ["--listen", "0.0.0.0:8090", "TOKENS=team:0123456789abcdef"]
  scenarios.run(main, settings: arguments, () => {
    token = `,"token":"0123456789abcdef"`
    expect join_game(token) == [resume]
    expect send("ann", tool_hello("ann", token)).last() == game_joined

    hello = each(`{"type":"tool","name":"eve"`, `{"type":"game","name":"Eve","replace":true`)
    expect send("eve", hello + each("}", `,"token":"0123456789abcdeX"}`, `,"token":""}`))
      == [goodbye("bad_token"), "closed"]
    expect receive("game") == [] and receive("ann") == []
  })
}

test "without TOKENS, it won't listen where other machines can connect" {
  scenarios.run(main, autostart: false, () => {
    result = scenarios.run_command("--listen {each("0.0.0.0", "[::]", "192.0.2.1")}:8090")
    expect result.exit_code == 2 and result.stderr.contains("set TOKENS")
  })
}

test "it won't start with a token of under 16 bytes, even on loopback" {
  scenarios.run(main, autostart: false, () => {
    tokens = each("", "ann:another-token-of-another-size,") + "team:0123456789abcde"
    result = scenarios.run_command("TOKENS={tokens} --listen {each("127.0.0.1", "0.0.0.0")}:8090")
    expect result.exit_code == 2 and result.stdout == ""
    expect result.stderr.contains("at least 16 bytes")
    expect not result.stderr.contains("0123456789") and not result.stderr.contains("another-token")
  })
}

// A token of `size` bytes. Its parts may be taken for a name, or be miscounted.
data DrawnToken { size: TokenSize, has_colon: Bool, has_accent: Bool, has_long_name: Bool }

type TokenSize = Int where 14 <= it <= 20

fn write_tokens(tokens: [DrawnToken], as_json: Bool) -> Text {
  var entries = List<Text>()
  for index, drawn in tokens {
    name = if drawn.has_long_name { "the-dialogue-team" } else { "bo" }
    start = "{index}{":".repeat(Int(drawn.has_colon))}{"é".repeat(Int(drawn.has_accent))}"
    padding = drawn.size - start.size
    entries.push(
      if as_json {
        "\"{start}{`\u0078`.repeat(padding)}\":\"{name}\""
      } else {
        "{name}:{start}{"x".repeat(padding)}"
      }
    )
  }

  if as_json { " \{{entries.join(",")}}" } else { entries.join(",") }
}

test "it starts exactly when every token has 16 bytes, however TOKENS is written" (
  tokens: [DrawnToken; 3],
  as_json: Bool,
) {
  scenarios.run(main, autostart: false, () => {
    setting = shlex.quote(write_tokens(tokens, as_json))
    process = scenarios.start_command("TOKENS={setting} --listen 127.0.0.1:8090")
    wait(1s)
    expect process.stdout().contains("listening") == tokens.all(token => token.size >= 16)
  })
}

// Returns all that a stranger and the team are sent, when this is the team's token.
fn lines_sent_with(token: Str) -> List<List<Text>> {
  var lines = List<List<Text>>()
  arguments: List<Text> = ["--listen", "0.0.0.0:8090", "TOKENS=team:{token}"]
  scenarios.run(main, settings: arguments, () => {
    since = checkpoint()
    member = ",\"token\":\"{token}\""
    lines.push(join_game(member))
    lines.push(send("ann", tool_hello("ann", member)))
    lines.push(send("typo", `{"type":"tool","nmae":"bo"` + member + "}"))
    for number, guess in ["", `,"token":"0123"`, `,"token":"0123456789abcdeX"`, `,"token":7`] {
      lines.push(send("eve{number}", tool_hello("eve", guess)))
    }

    lines.push(send("ann", hold))
    lines.push(receive("game"))
    expect since.places_reached(token) == []
  })

  lines
}

test "nothing that's sent depends on the token, and it isn't logged" {
  lines = lines_sent_with("0123456789abcdef")
  expect lines.last() == [pause]
  expect lines == lines_sent_with("another-token-of-another-size")
}
