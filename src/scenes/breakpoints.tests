// Setting, clearing and listing breakpoints, and getting them back after a restart.
import tasks
import server/scenarios { close, wait, write_bytes }
import ./lines {
  about, brief, entry, error, game_hello, game_joined, game_left, listing, ok, reached, reason,
  request, resume,
}
import ./team { join_game, receive, send, set, with_team }

with scenarios

test "the game has one breakpoint for a place, until the last tool clears it or leaves" {
  with_team(() => {
    expect send("ann", request("set", 12)) == [ok]
    expect send("game", about("installed", 12)) == [about("set", 12)]
    expect receive("ann") == [about("installed", 12)]
    expect send("bo", request("set", 12)) == [ok, about("installed", 12)]

    expect send("ann", request("clear", 12)) == [ok]
    expect send("ann", request("clear", 12)) == [error("no_breakpoint", id: 1)]
    expect receive("game") == []

    if each(true, false) { close("bo") } else { _ = send("bo", request("clear", 12)) }
    expect receive("game") == [about("clear", 12)]
  })
}

test "tools that set and clear at the same time leave the game with just what's wanted" {
  with_team(() => {
    scripts: List<(Text, Text)> = [
      ("ann", "{request("set", 5)}\n{request("clear", 5)}"),
      ("bo", request("set", 5)),
    ]
    _ = simulate(only: [], () => tasks.map(scripts, ((name, lines)) => send(name, lines)))
    orders = receive("game")
    expect orders == [about("set", 5)]
      or orders == [about("set", 5), about("clear", 5), about("set", 5)]
  })
}

test "a tool lists only its own breakpoints, in order, with what the game said of each" {
  with_team(() => {
    for line in [30, 4, 12] { _ = send("ann", request("set", line)) }
    _ = send("bo", request("set", 99))
    _ = send("game", about("installed", 4))
    _ = send("game", about("unfit", 12, reason("a comment")))
    expect receive("bo") == []
    expect receive("ann") == [about("installed", 4), about("unfit", 12, reason("a comment"))]

    entries = [entry(4, "installed"), entry(12, "unfit", reason("a comment")), entry(30, "pending")]
    expect send("ann", `{"id":2,"type":"list"}`) == [listing(entries, id: 2)]
  })
}

test "the game may change its answer about a place, and a long reason is cut between characters" {
  with_team(() => {
    set("ann", 12)
    start = "x".repeat(999)
    unfit = about("unfit", 12, ",\"reason\":\"{start}é\"")
    for report in [about("installed", 12), unfit, unfit] { _ = send("game", report) }
    cut = about("unfit", 12, ",\"reason\":\"{start}\"")
    expect receive("ann") == [about("installed", 12), cut]
    expect send("bo", request("set", 12)) == [ok, cut]
  })
}

test "a place needs a file and a line from 1" {
  with_team(() => {
    bad = each(`{"file":"","line":1}`, `{"file":"a","line":0}`, `{"file":"a\n","line":1}`, `{}`)
    expect brief(send("ann", `{"id":1,"type":"set","at":` + bad + "}"))
      == [error("bad_message", id: 1, detail: "…")]
    expect receive("game") == []
  })
}

fn set_in(file: Str) -> Text { request("set", 2).replace("inn.ink", file) }

test "a file's name may have 512 bytes, and no more" {
  with_team(() => {
    expect send("ann", set_in("f".repeat(512))) == [ok]
    expect brief(send("ann", set_in("f".repeat(513)))) == [error("bad_message", id: 1, detail: "…")]
  })
}

test "a restart reinstalls everything before the game runs, and reports what no longer fits" {
  with_team(() => {
    for line in [12, 30] { _ = send("ann", request("set", line)) }
    _ = send("bo", request("set", 12))
    for line in [12, 30] { _ = send("game", about("installed", line)) }
    close("game")
    _ = receive("ann")
    _ = receive("bo")
    expect send("bo", request("set", 4)) == [ok]

    expect join_game() == [about("set", 4), about("set", 12), about("set", 30), resume]
    gone = about("unfit", 30, reason("the file has 25 lines"))
    for report in [about("installed", 4), about("installed", 12), gone] { _ = send("game", report) }
    expect receive("ann") == [game_joined, about("installed", 12), gone]
    expect receive("bo") == [game_joined, about("installed", 4), about("installed", 12)]

    // One that didn't fit is kept, and each new run's verdict is reported, even if it's the same.
    close("game")
    expect join_game().has(about("set", 30))
    verdict = each(gone, about("installed", 30))
    _ = send("game", verdict)
    expect receive("ann") == [game_left, game_joined, verdict]
  })
}

// How much later than the next run's hello the relay finds out that a run has ended.
type Lag = Int where 0 <= it <= 1500

test "a restart gets its breakpoints, though the runs before it are slow to leave" (
  lag_ms: Lag,
  has_failed_start: Bool,
  is_held: Bool,
) {
  with_team(() => {
    set("ann", 12)
    if is_held { _ = send("game", reached(12)) }
    hello = game_hello() + "\n"
    if has_failed_start {
      _ = write_bytes("failed", hello, 1ms)
      close("failed")
    }

    _ = write_bytes("new", hello, 1ms)
    wait(Duration.from_ms(lag_ms))
    close("game")
    expect receive("new") == [about("set", 12), resume]
    expect receive("ann").last() == game_joined
  })
}
