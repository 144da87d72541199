// Tools and games saying hello, and being let in or turned away.
import server/scenarios { close, wait }
import ../relay
import ./lines {
  ann, brief, game_hello, game_joined, game_left, goodbye, hold, holders, ok, pause, replacing,
  resume, tool_hello,
}
import ./team { exchange, join_game, join_tool, receive, send, with_relay }

with scenarios

test "each tool is welcomed with a number of its own, and may then stay silent" {
  with_relay(() => {
    expect join_tool("ann") == [`{"type":"welcome","tool":1,"name":"ann"}`]
    expect join_tool("bo") == [`{"type":"welcome","tool":2,"name":"bo"}`]
    wait(3h)
    expect receive("ann") == []
  })
}

test "a connection that doesn't begin with a hello is closed" {
  with_relay(() => {
    line = each("hello", tool_hello(""), `{}`)
    expect brief(send("stranger", line)) == [goodbye("bad_message", detail: "…"), "closed"]
  })
}

test "a name may have 100 bytes, and no more" {
  with_relay(() => {
    name = "n".repeat(100)
    expect send("ann", tool_hello(name)) == [`{"type":"welcome","tool":1,"name":"` + name + `"}`]
    expect brief(send("bo", tool_hello(name + "n")))
      == [goodbye("bad_message", detail: "…"), "closed"]
  })
}

test "a hello may have 4 KiB, and no more" {
  with_relay(() => {
    hello = tool_hello("ann")
    expect send("ann", hello.pad_end(4096)) == [`{"type":"welcome","tool":1,"name":"ann"}`]
    expect send("bo", hello.pad_end(4097)) == [goodbye("too_long"), "closed"]
  })
}

test "lines may end in CR LF, and tools with the same name are told apart by their numbers" {
  with_relay(() => {
    expect exchange("game", "{game_hello()}\r\n") == [resume]
    for tool in ["first", "second"] { _ = exchange(tool, "{tool_hello("ann")}\r\n") }
    _ = exchange("second", "{hold}\r\n")
    other_ann = `{"tool":3,"name":"ann"}`
    expect receive("first") == [holders([other_ann])]
    expect exchange("first", "{hold}\r\n") == [ok, holders([ann, other_ann])]
    expect receive("game") == [pause]
  })
}

test "one tool too many is turned away, until another leaves" {
  with_relay(() => {
    for number in 0..relay.max_tools { _ = join_tool("tool{number}") }
    expect join_tool("late") == [goodbye("full"), "closed"]
    close("tool0")
    expect join_tool("later") == [`{"type":"welcome","tool":17,"name":"later"}`]
  })
}

test "tools are told when the game comes and goes, whichever came first" {
  with_relay(() => {
    _ = join_tool("ann")
    expect join_game() == [resume]
    expect join_tool("bo") == [`{"type":"welcome","tool":3,"name":"bo"}`, game_joined]
    close("game")
    expect receive("ann") == [game_joined, game_left]
    expect receive("bo") == [game_left]
  })
}

test "a second game is turned away, unless it asks to replace the first" {
  with_relay(() => {
    _ = join_game()
    _ = join_tool("ann")
    expect send("copy", `{"type":"game","name":"Copy"}`) == []
    wait(1s)
    expect receive("copy") == [goodbye("game_running"), "closed"]
    expect receive("ann") == []

    expect send("new", game_hello(replacing)) == [resume]
    expect receive("game") == [goodbye("replaced"), "closed"]
    expect receive("ann") == [game_left, game_joined]
  })
}
