// Lines that the relay can't carry: first any such line, then answers, and then stops.
import json
import server/scenarios { close, wait }
import ../bad_lines { Fault }
import ../messages
import ../questions
import ./lines {
  ann, answer_line, bo, brief, error, game_joined, game_left, goodbye, hit, holders, huge_string,
  let_go, list, ok, paused, place, reached, resume, running, stopped,
}
import ./team {
  Situation, ask, bring_about, exchange, join_game, join_tool, receive, send, set, stop_for,
  with_team,
}

with scenarios

test "a bad line gets a tool an error, and with no head ends a running game's connection" {
  with_team(() => {
    expect brief(send("ann", `{"id":4,"type":"ask","body":1,"bodie":2}`))
      == [error("bad_message", id: 4, detail: "…")]
    expect brief(send("ann", "help")) == [error("bad_message", detail: "…")]

    expect brief(send("game", `{"type":"answer"}`))
      == [goodbye("bad_message", detail: "…"), "closed"]
    expect receive("ann") == [game_left]
  })
}

test "a line that's too long gets a tool an error, and with no head ends a running game's connection" {
  with_team(() => {
    long = "x".repeat(messages.max_line_size + 1)
    expect send("ann", "{long}\n{let_go}") == [error("too_long"), ok]
    expect send("game", long) == [goodbye("too_long"), "closed"]
  })
}

test "a bad line that may have been a stop ends the game's connection" {
  with_team(() => {
    bring_about(each(Situation.all.filter(situation => situation != :held)))
    line = each(
      `{"variables":{"speed":NaN},"type":"stopped","cause":"pause"}`,
      `{"type":"stopped","cause":"breakpoint","variables":NaN,"at":{"file":"inn.ink","line":12}}`,
    )
    expect brief(send("game", line)) == [goodbye("bad_message", detail: "…"), "closed"]
    for tool in ["ann", "bo"] { expect receive(tool).last() == game_left }
  })
}

test "a bad line with no readable head is skipped at a stop that's held" {
  with_team(() => {
    stop_for(["bo"])
    ask("ann", 7)
    for line in ["autosave done", `{"body":NaN,"id":1,"type":"answer"}`] {
      expect brief(send("game", line)) == [error("bad_message", detail: "…")]
    }

    expect receive("ann") == [] and receive("bo") == []
    expect send("game", `{"body":null,"id":1,"type":"answer"}`) == []
    expect receive("ann") == [`{"type":"answer","id":7,"body":null}`]
    expect send("bo", let_go) == [ok, holders([]), running]
  })
}

test "no line from a game that's held ends the hold" (lines: [bad_lines.Damaged; 3]) {
  with_team(() => {
    stop_for(["bo"])
    ask("ann", 7)
    for damaged in lines {
      orders = send("game", damaged.line())
      expect orders.all(order => order.starts_with(`{"type":"error"`))
    }

    expect send("bo", let_go).last_items(3) == [ok, holders([]), running]
    expect receive("game") == [resume]
  })
}

test "a bad line gets one error, however slowly it arrives, and the next line is read" {
  with_team(() => {
    stop_for(["bo"])
    for tool in ["ann", "bo"] { ask(tool, 7) }
    lines = concat([answer_line(1, huge_string()), "\n", answer_line(2, "12")])
    split = each(10, messages.max_line_size, messages.max_line_size + 100)
    early = exchange("game", lines[..split])
    wait(3h)
    expect early + send("game", lines[split..]) == [error("too_long")]
    expect brief(receive("ann")) == [error("bad_answer", id: 7, detail: "…")]
    expect receive("bo") == [`{"type":"answer","id":7,"body":12}`]
  })
}

test "an answer that's too long fails its own question, and the game stays held" {
  with_team(() => {
    stop_for(["bo"])
    for tool in ["ann", "bo"] { ask(tool, 7) }
    expect send("game", answer_line(1, huge_string())) == [error("too_long")]
    expect brief(receive("ann")) == [error("bad_answer", id: 7, detail: "…")]
      and receive("bo") == []

    expect send("game", answer_line(2, "12")) == []
    expect send("game", answer_line(1, "0")) == []
    expect receive("ann") == [] and receive("bo") == [`{"type":"answer","id":7,"body":12}`]
    _ = send("bo", let_go)
    expect receive("game") == [resume]
  })
}

test "an answer that can't be parsed fails its own question, which makes room for another" {
  with_team(() => {
    body = each(
      concat(["NaN"]),
      concat([`"`, [u8(0xe9)], `"`]),
      concat(["[".repeat(20_000), "]".repeat(20_000)]),
    )
    for number in 1..=40 {
      ask("ann", 3)
      line = concat(["\{ \"id\": {number}, \"type\": \"answer\", \"body\": ", body, " }"])
      expect brief(send("game", line)) == [error("bad_message", detail: "…")]
      expect brief(receive("ann")) == [error("bad_answer", id: 3, detail: "…")]
    }

    ask("ann", 3)
    close("ann")
    expect brief(send("game", answer_line(41, body))) == [error("bad_message", detail: "…")]
    expect receive("bo") == []
  })
}

test "an answer and a stop on one line count as one bad answer" {
  with_team(() => {
    ask("ann", 7)
    expect brief(send("game", concat([answer_line(1, "1"), paused])))
      == [error("bad_message", detail: "…")]
    expect brief(receive("ann")) == [error("bad_answer", id: 7, detail: "…")]
    expect receive("bo") == [] and join_tool("cy")[1..] == [game_joined]
  })
}

test "bad answers that have their bodies first use up a tool's questions, until the game leaves" {
  with_team(() => {
    stop_for(["ann"])
    for number in 1..=questions.max_per_tool {
      ask("ann", 7)
      _ = send("game", "\{\"body\":NaN,\"id\":{number},\"type\":\"answer\"}")
    }

    expect send("ann", let_go) == [ok, holders([]), running]
    expect send("ann", `{"id":7,"type":"ask","body":0}`) == [error("too_many", id: 7)]
    close("game")
    _ = join_game()
    _ = receive("ann")
    ask("ann", 7)
  })
}

fn error_for(fault: Fault) -> Text {
  if fault == :too_long { error("too_long") } else { error("bad_message", detail: "…") }
}

test "a bad answer affects no tool but the one that asked" (
  situation: Situation,
  fault: Fault,
  seed: u64,
) {
  with_team(() => {
    bring_about(situation)
    for tool in ["ann", "bo"] { ask(tool, 7) }
    line = bad_lines.write(`{"type":"answer","id":1}`, "body", fault, seed)

    // The second time, nobody is waiting for it.
    for _ in 0..2 { expect brief(send("game", line)) == [error_for(fault)] }
    for number in [1, 2] { expect send("game", answer_line(number, "12")) == [] }
    expect brief(receive("ann")) == [error("bad_answer", id: 7, detail: "…")]
    expect receive("bo") == [`{"type":"answer","id":7,"body":12}`]
    expect join_tool("cy").has(holders([bo])) == (situation is :pausing | :held)
  })
}

const with_nan = `,"variables":{"gold":3,"speed":NaN}`
const no_variables = "the game sent no variables"

// What a condition that reads a variable is told, at a stop that got the game this error.
fn problem_after(reply: Str) -> Text {
  detail = json.parse(reply).at("detail").as_text().map(words => copy words)
  "the variables couldn't be carried: {detail else "the line was too long"}"
}

test "a stop whose variables can't be carried is shown without them, and a condition is told why" {
  with_team(() => {
    set("ann", 2, `,"when":"gold >= 10"`)
    set("bo", 2)
    with_infinity = `,"variables":{"gold":3,"far":Infinity}`
    with_scene = `,"variables":{"gold":3,"scene":` + huge_string() + "}"
    stops: List<(Text, List<Text>)> = [
      (with_infinity, [error("bad_message", detail: "…")]),
      (with_scene, [error("too_long")]),
      ("", []),
    ]
    for index, (variables, expected) in stops {
      errors = send("game", reached(2, variables))
      expect brief(errors) == expected

      problem: Text = if errors.first() is some(reply) {
        problem_after(reply)
      } else {
        no_variables
      }

      for (tool, more) in [("ann", hit(0, problem)), ("bo", hit(index + 1))] {
        expect receive(tool) == [holders([ann, bo]), stopped(index + 1, "breakpoint", 2, more)]
      }

      for tool in ["ann", "bo"] { _ = send(tool, let_go) }
      expect receive("game") == [resume] and receive("ann").last() == running
    }
  })
}

test "a stop whose variables can't be carried is counted, and resumed if nobody wants it" {
  with_team(() => {
    set("ann", 12, `,"skip":1`)
    expect brief(send("game", reached(12, with_nan))) == [error("bad_message", detail: "…"), resume]
    expect receive("ann") == [] and receive("bo") == []
    expect send("ann", list)[0].ends_with(`"hits":1}]}`)
  })
}

// What Ann has at the place where the game stops.
type Interest = no_breakpoint | always | second_hit | if_rich | if_true | if_nonsense

// Returns what the game, Ann, Bo and a newcomer are sent, from this line on.
fn lines_after(line: [u8], situation: Situation, interest: Interest) -> List<List<Text>> {
  var lines = List<List<Text>>()
  with_team(() => {
    match interest {
      :no_breakpoint => {}
      :always => set("ann", 12)
      :second_hit => set("ann", 12, `,"skip":1`)
      :if_rich => set("ann", 12, `,"when":"gold > 5"`)
      :if_true => set("ann", 12, `,"when":"true or gold > 5"`)
      :if_nonsense => set("ann", 12, `,"when":"1 > true or gold > 5"`)
    }

    bring_about(situation)
    lines.push(send("game", line))
    lines.push(send("ann", list))
    lines.push(receive("bo"))
    lines.push(join_tool("cy"))
  })

  lines
}

test "a bad stop is the same as one with no variables, except that the game and a condition are told why" (
  situation: Situation,
  drawn: (Interest, messages.Cause),
  has_place: Bool,
  fault: Fault,
  seed: u64,
) {
  // Few draws would reach a condition that reads a variable.
  (interest, cause) = each(drawn, (:if_rich, :breakpoint))
  at = if has_place or cause == :breakpoint { ",{place(12)}" } else { "" }
  head = "\{\"type\":\"stopped\",\"cause\":\"{cause.name}\"{at}}"
  sent = lines_after(bad_lines.write(head, "variables", fault, seed), situation, interest)
  reply = sent[0].first() else panic("the game got no error")
  expect brief([reply]) == [error_for(fault)]

  var expected = lines_after(head, situation, interest)
  expected[0].insert(0, reply)
  for edit line in expected[1] {
    line = line.replace(json.quote(no_variables), json.quote(problem_after(reply)))
  }

  expect sent == expected
}
