// A tool's questions, and the game's answers.
import tasks
import server/scenarios { close }
import ../questions
import ./lines { error, game_left, hold, paused }
import ./team { exchange, join_game, join_tool, receive, send, with_relay, with_team }

with scenarios

test "answers go to whoever asked, in any order, though both used the same id" {
  with_team(() => {
    expect send("ann", `{"id":7,"type":"ask","body":{"get":"gold"}}`) == []
    expect send("bo", `{"id":7,"type":"ask","body":"stack"}`) == []
    expect receive("game")
      == [`{"type":"ask","id":1,"body":{"get":"gold"}}`, `{"type":"ask","id":2,"body":"stack"}`]

    _ = send("game", `{"type":"answer","id":2,"body":["main"]}`)
    _ = send("game", `{"type":"answer","id":1,"body":12.50}`)
    _ = send("game", `{"type":"answer","id":1,"body":"again"}`)
    expect receive("ann") == [`{"type":"answer","id":7,"body":12.50}`]
    expect receive("bo") == [`{"type":"answer","id":7,"body":["main"]}`]
  })
}

test "an answer that repeats a name is passed on, and costs nobody their hold" {
  with_team(() => {
    _ = send("bo", hold)
    _ = send("game", paused)
    _ = send("ann", `{"id":1,"type":"ask","body":"locals"}`)
    _ = receive("bo")
    _ = receive("game")

    answer = `{"type":"answer","id":1,"body":{"i":1,"i":2}}`
    expect send("game", answer) == []
    expect receive("ann") == [answer] and receive("bo") == []
  })
}

test "tools that ask at the same time each get their own answer" {
  with_relay(() => {
    _ = join_game()
    for number in 0..3 { _ = join_tool("tool{number}") }
    _ = simulate(only: [], () => tasks.map_index(3, number => {
      send("tool{number}", "\{\"id\":1,\"type\":\"ask\",\"body\":{number}}")
    }))

    for question in receive("game") { _ = send("game", question.replace("ask", "answer")) }
    for number in 0..3 {
      expect receive("tool{number}") == ["\{\"type\":\"answer\",\"id\":1,\"body\":{number}}"]
    }
  })
}

test "a question fails if the game leaves, and its answer is dropped if the tool does" {
  with_team(() => {
    _ = send("ann", `{"id":1,"type":"ask","body":null}`)
    _ = send("bo", `{"id":2,"type":"ask","body":null}`)
    close("ann")
    _ = join_tool("cy")
    _ = send("game", `{"type":"answer","id":1,"body":"for ann"}`)
    close("game")
    expect receive("cy") == [game_left]
    expect receive("bo") == [error("no_game", id: 2), game_left]
    expect send("bo", `{"id":3,"type":"ask","body":1}`) == [error("no_game", id: 3)]
  })
}

test "a tool with too many questions waiting doesn't crowd out another" {
  with_team(() => {
    question = `{"id":1,"type":"ask","body":0}` + "\n"
    expect exchange("ann", question.repeat(questions.max_per_tool + 1))
      == [error("too_many", id: 1)]
    expect exchange("bo", question) == []
    expect receive("game").size == questions.max_per_tool + 1
  })
}
