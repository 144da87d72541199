// Each tool's own conditions and hit counts.
import server/scenarios { close }
import ./lines {
  about, ann, bo, brief, error, gold, hit, holders, let_go, list, listing, ok, reached, request,
  resume, stopped,
}
import ./team { join_game, receive, send, set, with_team }

with scenarios

test "each tool has its own condition and hit count, and a stop that meets neither is silent" {
  with_team(() => {
    set("ann", 12, `,"when":"gold >= 10"`)
    set("bo", 12, `,"skip":2`)
    expect send("game", reached(12, gold(3))) == [resume]
    expect receive("ann") == [] and receive("bo") == []

    expect send("game", reached(12, gold(10))) == []
    expect receive("ann") == [holders([ann]), stopped(1, "breakpoint", 12, gold(10) + hit(1))]
    expect receive("bo") == [holders([ann]), stopped(1, "breakpoint", 12, gold(10))]
    _ = send("ann", let_go)

    expect send("game", reached(12, gold(0))) == [resume]
    expect receive("bo")[2..] == [holders([bo]), stopped(2, "breakpoint", 12, gold(0) + hit(3))]
  })
}

test "setting a breakpoint again starts its count again, and so does a restart" {
  with_team(() => {
    for tool in ["ann", "bo"] { set(tool, 12, `,"when":"gold > 0","skip":9`) }
    _ = send("game", reached(12, gold(1)))
    set("ann", 12, `,"interval":5`)
    close("game")

    expect send("ann", list)[1].ends_with(`"state":"pending","skip":0,"interval":5,"hits":0}]}`)
    expect send("bo", list)[1].ends_with(`"when":"gold > 0","skip":9,"interval":1,"hits":1}]}`)
    _ = join_game()
    expect send("bo", list)[1].ends_with(`"when":"gold > 0","skip":9,"interval":1,"hits":0}]}`)
  })
}

test "a pause, a step or a jump that ends on a breakpoint's line isn't a hit" {
  with_team(() => {
    set("ann", 12)
    cause = each("pause", "step", "jump")
    expect send("game", about("stopped", 12, ",\"cause\":\"{cause}\"")) == [resume]
    [listing] = send("ann", list) else panic("it heard of the stop")
    expect listing.ends_with(`"hits":0}]}`)
  })
}

test "a malformed condition is refused, and one that can't be evaluated stops the game" {
  with_team(() => {
    set("ann", 12, `,"when":"glod > 1"`)
    expect send("ann", request("set", 12, `,"when":"gold = 1"`))
      == [error("bad_condition", id: 1, detail: "didn't expect `=`")]
    bad_option = each(`,"interval":0`, `,"skip":-1`, `,"wen":"gold > 1"`)
    expect brief(send("ann", request("set", 12, bad_option)))
      == [error("bad_message", id: 1, detail: "…")]

    expect send("game", reached(12, gold(3))) == []
    problem = hit(0, problem: "there's no variable glod")
    expect receive("ann") == [holders([ann]), stopped(1, "breakpoint", 12, gold(3) + problem)]
  })
}

fn padded_condition(size: Int) -> Text { `,"when":"` + "gold > 1".pad_end(size) + `"` }

test "a condition may have 1,000 bytes, counting its padding, and no more" {
  with_team(() => {
    expect send("ann", request("set", 2, padded_condition(1000))) == [ok]
    expect brief(send("ann", request("set", 2, padded_condition(1001))))
      == [error("bad_message", id: 1, detail: "…")]
  })
}

test "a condition can read a variable that has a dot in its name" {
  with_team(() => {
    set("ann", 2, `,"when":"inn.cellar >= 1"`)
    for unmet in [`{"inn":2,"inn.cellar":0}`, `{"inn":{"cellar":0},"inn.cellar":5}`] {
      expect send("game", reached(2, `,"variables":` + unmet)) == [resume]
    }

    met = `,"variables":{"inn.cellar":1}`
    expect send("game", reached(2, met)) == []
    expect receive("ann") == [holders([ann]), stopped(1, "breakpoint", 2, met + hit(1))]
    _ = send("ann", let_go)

    twice = `,"variables":{"inn.cellar":1,"inn.cellar":1}`
    problem = hit(1, problem: "there's more than one inn.cellar")
    expect send("game", reached(2, twice)) == [resume]
    expect receive("ann") == [holders([ann]), stopped(2, "breakpoint", 2, twice + problem)]
  })
}
